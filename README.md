# frost

Soft shadows and frosted panels for an interface's cards, as a Stet package. Both come from three
sliding box filters in each direction, which approximate a Gaussian blur.

Add it to your program with `stet add PATH/TO/THIS/FOLDER ui/frost`, and then:

```stet
import ui/frost { Card, Color, Frost, Image, Shadow }

fn main() {
  var screen = Image.filled(800, 600, Color { red: 90, green: 140, blue: 220 })
  card = Card { x: 200, y: 150, width: 400, height: 300, corner_radius: 24 }

  milk = Color { red: 255, green: 255, blue: 255, alpha: 100 }
  ink = Color { red: 0, green: 0, blue: 0, alpha: 120 }
  screen.draw_card(card, Frost { softness: 40, tint: milk, saturation: 180 }, [
    Shadow { softness: 32, color: ink, offset_y: 12 },
    Shadow { softness: 4, color: ink, offset_y: 2 },
  ])

  Console.print("{screen.pixel(400, 300)[0]} in the card, {screen.pixel(400, 455)[0]} below it")
}
```

Frost's `saturation` makes up for the color that a blur and a milky tint wash out. It's a percentage,
and 100 if it's left out. At 0 the glass shows gray, as for a window that has lost the focus.

A shadow may also have a `spread`, and be `inset`. This is a text field with a focus ring around it,
and an inner border:

```stet
field = Card { x: 40, y: 40, width: 240, height: 36, corner_radius: 8 }
paper = Frost { softness: 0, tint: Color { red: 255, green: 255, blue: 255 } }
ring = Shadow { softness: 0, color: Color { red: 28, green: 120, blue: 246 }, spread: 3 }
border = Shadow { softness: 0, color: Color { red: 0, green: 0, blue: 0 }, spread: 1, inset: true }
screen.draw_card(field, paper, [ring, border])
```

| Call | What it does |
|-|-|
| `Image { width, height, pixels }` | Takes your own `List<u8>`: premultiplied RGBA, row by row from the top. Read `pixels` to get the result. |
| `Image.filled(width, height, color)` | Makes an image of one color. |
| `image.draw_card(card, frost, shadows)` | Draws a frosted card with any number of shadows, outer and inset in any order. Of each kind, the last is on top. With none, it's the same as `frost_panel`. |
| `image.frost_panel(card, frost)` | Blurs, saturates and tints what's beneath the card. With a softness of 0 and a saturation of 100, it just paints the card. |
| `image.cast_shadow(card, shadow)` | Draws one shadow: an outer one except where the card itself is, or an inset one only there. |
| `image.blur(softness)` | Blurs the whole image. |
| `image.pixel(x, y)` | Returns a pixel's four bytes. |
| `card.coverage(x, y)` | Says how much of a pixel the card covers, from 0 to 255. |

A card may lie partly or wholly outside the image, and still casts its shadows into it.

Draw a card and all of its shadows with one call of `draw_card`. The separate calls, `frost_panel` and
`cast_shadow`, still leave a rim: up to a quarter of the background shows between the card and its
shadow along each rounded corner, and an inner border gets a fringe of the glass. If you do use them,
frost first, or the shadow is blurred into the glass.

Your own functions can claim `never panics` and `terminates` when they call `blur`, `frost_panel`,
`cast_shadow` or `draw_card`. Your program's first `stet prove --thorough` or release takes about two
minutes on four cores, since it proves some of this package's claims again.

## The demo

    stet build demo/main.stet -o tmp/demo
    tmp/demo tmp/screens

This renders 36 made-up screens of 1920 x 1080, and saves the first three as BMP files. On a shared
Xeon with AVX-512, the 36 take about 0.3 s on four cores, and 0.8 s on one.

## The benchmark

    stet build bench/main.stet -o tmp/bench
    tmp/bench screens
    tmp/bench odd

`screens` draws 300 of a toolkit's screens, each with about 200 panels and shadows, and a tenth of
them at 3840 x 2160. On the same machine, drawing them takes about 2.8 s on four cores, 7 s on one,
and 4 s on four without AVX-512. Memory peaks at about 104 MB, of which the caller's own wallpapers
and screen are 75 MB. `odd` times tiny and unusual calls.

`draw_card` takes about the memory of the separate calls, however many shadows it has, and on a large
card up to about a tenth more time. On a small one it adds a few microseconds, whatever the screen's
size. That's about a quarter for a pill with one shadow, and a half for a small disc with no blur.

An inset shadow takes about as long as an outer one of the same softness, or less, so a hairline around
a window of 1600 x 900 takes about 40 microseconds.

Dimming the screen with a spread takes up to about a quarter longer than painting it, if the shadow's
shape fully covers the screen and a margin around it. That margin is the blur's reach, and 15 pixels more
on the right. On 1920 x 1080, a spread of 3000 or more is always enough for a card that's on the screen,
with no offset. A card with a radius of 0 is cheap at any spread, at up to twice the time of painting.

Otherwise the shape's round corner, which grows with the spread, is worked out pixel by pixel, even if
its arc is just off the screen. That takes up to about 30 times as long as painting. These times are for
four cores and 1920 x 1080, with a card at (1600, 900), 300 x 160 with a radius of 24:

| Spread | Softness | The shape's edge | Time |
|-|-|-|-|
| 3000 | any | Beyond the margin | 0.1 ms, about the same as painting |
| 1500 | 0 | In sight | 1.6 ms |
| 1920 | 40 | Off the screen, but in the margin | 1.9 ms |
| 2300 | 255 | Off the screen, but in the margin | 2.7 ms |

A saturation other than 100 adds about a third to a blurred panel's time on one core, and about a fifth
on four. With a softness of 0 it takes the time and memory of a blurred panel too, which is 8 to 15 times
as long as painting the card: about 1 ms for a window of 1600 x 900. Under an opaque tint it's free.

A very thin image costs far more for each pixel. Blurring one of 1 x 2,000,000, or 2,000,000 x 1, takes
up to 200 MB. A shadow can need about 2 bytes for each pixel within its reach of the image, if its
corner is as large as that. On those two images, the softest shadow of a huge circle takes up to 3.4 GB.

## The exact rules

- **Softness** runs from 0 to 255. Like a CSS box-shadow's blur radius, it's about twice the standard
  deviation in pixels. An odd softness s gives boxes of widths s, s and s, and an even one gives
  s - 1, s + 1 and s + 1. The exceptions are 0, which doesn't blur, and 1, which gives 3, 1 and 1.
- **Reach.** Each box carries a color half of its width, rounded down. So a blur reaches about 1.5
  times its softness in each direction, and at most 381 pixels.
- **Rounding.** The three boxes run down the columns, and then along the rows. Each box's mean is
  rounded to the nearest byte, and so is each mix of two colors.
- **Borders** are mirrors, which repeat the edge pixel: `c b a | a b c`. For a panel, they're the
  sides of its rectangle, as far as that's in the image. A silhouette has no borders, so a shadow
  looks the same wherever the screen's edge cuts it.
- **Saturation** is a whole percentage from 0 to 400. It changes each blurred pixel just before the tint
  is laid on, at every softness, including 0. The colors of the tint and the shadows aren't saturated.
  - The pixel's *gray* is (54 x red + 183 x green + 19 x blue) / 256.
  - Each of red, green and blue becomes gray + (channel - gray) x saturation / 100. Alpha isn't changed.
  - The gray is rounded first, and then each channel. Both go to the nearest, and a half goes up.
  - A channel stops at the ends of its range. Since pixels are premultiplied, those are 0 and the
    pixel's alpha. If a channel was already brighter than its alpha, its own value is the top.
- **Corners** are smoothed. A pixel's coverage falls evenly from full to none as its center goes
  from half a pixel inside the arc to half a pixel outside. `frost_panel` mixes frost in by that
  coverage.
- **A shadow's shape** is what it blurs. That's the card with each side moved outward by the `spread`,
  or inward if the shadow is `inset`, and then moved by the offsets. A spread runs from -32768 to 32767,
  and a negative one goes the other way. If they're left out, the spread is 0 and the shadow is *outer*.
  - Its radius starts as the card's, which is at most half of the shorter side. That grows or shrinks by
    as much as each side moves, and stops at 0. It only stays 0 if the card was given a radius of 0, so a
    pill that's 1 pixel thick has a round ring.
  - A shape that has shrunk to no width or no height covers nothing. A card with no width or no height
    draws nothing, whatever the spread.
  - It's smoothed as a card is, and it may be larger, or lie farther out, than a card can.
- **A shadow's strength** at a pixel is its blurred shape, if it's outer. An inset one's is 255 less
  that, so it's full wherever the blur doesn't reach.
- **A sharp shadow,** with a softness of 0, draws nothing where it's *tucked* behind the card's edge,
  whether it's cast alone or drawn with its card. An outer one is tucked where its shape covers no more
  of the pixel than the card does, and an inset one where its shape covers at least as much.
- **A shadow cast alone** is cut off by the card itself, and not by its shape. An inset one's strength
  is multiplied by the card's coverage over 255, and an outer one's by the rest. That's rounded, and
  multiplied by the color's alpha over 255, to give the weight by which the color is mixed in.
- **A card with its shadows** is one mix, of the ground with the glass, by the card's coverage. The
  *glass* is what `frost_panel`, and then `cast_shadow` for each inset shadow in turn, would give a
  pixel that the card covered fully. It's blurred from the image as it was before the call, so none of
  these shadows gets into the blur. The *ground* is the old pixel with each outer shadow laid over it in
  turn, as `cast_shadow` would if the card covered none of it.

## How it works

- blur/slider.stet slides all three boxes down 64 columns of bytes at once, each with 16-bit running
  sums in its own vector lanes.
- blur/plane.stet runs that down a picture's strips, transposes them, and runs it along the rows, on
  all cores. A tall picture of over 8 MiB goes in slabs, so that it isn't copied whole.
- draw/silhouette.stet blurs just one corner of a shape, since the rest of a shadow repeats it. If a
  spread puts all of its edges beyond the blur's reach of the image, there's nothing to blur.
- draw/masks.stet gets the corners' coverage from one table of distances, up to a radius of 128.
- draw/panel.stet and draw/shadow.stet draw in tiles of 16 x 16. They skip the blur under an opaque
  tint, and the fringe or middle of a shadow that's too faint to change a pixel.
- draw/saturation.stet saturates 16 pixels at a time in 16-bit lanes, as they leave the blur.
- draw/layers.stet draws a card's glass and then its shadows in place, each with a hard edge.
  draw/rim.stet keeps a second color for the few partly covered pixels, and mixes those at the end.

Much of the source is proofs. `stet doc FILE --code` prints a file without them.

## What's proved, and what's tested

Proved, for every image, card, color, softness, saturation and list of shadows, of both kinds and any
spread. These claims are on the calls themselves, in frost.stet:
- Every pixel of a blur, a frosted panel, a shadow and a card with its shadows matches a plain version
  that adds up each window afresh, in arithmetic that can't overflow.
- An image that's gray all over looks the same at every saturation.
- On any image, a saturation of 100 leaves the blurred colors as they are, and alpha is the same at
  every saturation.
- With `draw_card` and an opaque tint, no background shows between the card and an outer shadow,
  wherever that shadow is opaque. Such a pixel is opaque, and the same whatever the image held.
- Wherever the card covers a pixel fully or not at all, `draw_card` gives just what `frost_panel` and
  then each `cast_shadow` give.
- `blur` leaves an image of one flat color unchanged, right up to the borders.
- Frosting changes no pixel outside its card. That's any pixel outside the rectangle, or whose center
  is half a pixel or more outside a corner's arc.
- An outer shadow changes no pixel that its card covers fully, and none beyond the blur's reach of its
  shape's rectangle. A card fully covers each pixel of its rectangle whose center is at least half a
  pixel inside the corners' arcs.
- An inset shadow changes no pixel outside its card. With `draw_card`, such a pixel is what the outer
  shadows alone would make it.
- A shadow with no softness, offset or spread changes no pixel, and no sharp shadow changes one where
  it's tucked. With `draw_card`, such a pixel is what it would be without that shadow.
- `blur`, `frost_panel`, `cast_shadow` and `draw_card` always end, and never panic.
- `Image.filled` gives every pixel its color, premultiplied.
- A premultiplied image stays premultiplied: no channel gets brighter than its pixel's alpha.

The shortcuts that those rest on are proved too:

| What | Where |
|-|-|
| Each running sum is its window's sum plus a fixed bias for rounding, so none wraps | `Slider.is_in_step` in blur/slider.stet |
| The multiply and shift give the mean, rounded to the nearest | `means_are_exact` in blur/boxes.stet |
| A mix of two bytes is their weighted mean, rounded to the nearest | `mix_lane` in draw/paint.stet |
| The 16-bit multiplies that saturate a channel give the exact answer | `Saturator.apply_to_lane` in draw/saturation.stet |
| The columns that are drawn without a mask, or that a shadow skips, are fully covered | `Card.solid_columns` in draw/card.stet |
| A tile's mask is the card's coverage, whether it comes from the table or from two pixels | `fill` in draw/masks.stet |
| Coverage never falls toward a card's middle | `coverage_grows_inward` in draw/card.stet |
| A blurred shape never fades toward its middle, so an outer shadow's faint fringe and an inset one's middle can be skipped | `strength_grows_inward` in draw/strength.stet |
| A shape's sides move by the spread, and its round corners keep their centers | `Card.grown` in draw/card.stet |
| A shape that covers all that its blur reads has full strength | `strength_is_full` in draw/strength.stet |
| The rest of a shadow repeats its top left corner | `strength_repeats` in draw/strength.stet |

Where the proofs stop:
- Their plain version is a definition, which could itself be wrong. That it follows "The exact rules",
  including the one for saturation, is only tested. It shares with the real code the few lines that
  limit a corner's radius, work out a shadow's shape and clip a card to the image. To read it, start from
  `Line.at` in blur/lines.stet, `Picture.blurred` in blur/plane.stet, `Shape.plain_coverage` in
  draw/card.stet, `saturated` in draw/saturation.stet, `saturated_beneath` and `frosted` in
  draw/panel.stet, `Shadow.is_tucked` and `shaded` in draw/shadow.stet and `layered` in draw/layers.stet.
- They're about the source, and not the vector instructions or threads that it's compiled to.
- They say nothing about time, or about running out of memory.

Only tested:
- That the results follow "The exact rules" above. tests/plain.stet is a second plain version, written
  from those, which shares only its records with the package. Every pixel is compared with it on
  generated images and cards, and in optimized builds at every softness and on whole screens, with
  AVX-512 allowed and without. For spread and inset shadows, that's at every fifth softness. Frost is
  compared at every saturation too. Those builds also blur every flat value across several strips, bands
  and slabs.
- A blurred straight edge, away from any corner or other edge, is within 2% of white of a Gaussian's,
  at every softness from 7 up. Narrower boxes are coarser: measured by hand, a softness of 1 is off by
  23% there, and those from 2 to 6 by up to about 5%.
- Where edges meet or are close, their errors add up. From a softness of 7 up, a shadow is within 3.5% of
  white of a Gaussian's at its corners, if each side of its shape is at least three times the softness.
  A smaller or thinner one is within 6%. Those two limits are tested on a sample of sizes, radii and
  softnesses. In a wider search by hand, the worst were 3.4% and 5.6%, both at a softness of 8.
- `draw_card` with no shadows is the same as `frost_panel`, and with an empty card it draws nothing,
  whatever the spread.
- Clear frost with a saturation of 100 leaves a flat color unchanged.
- The demo's 36 screens take under 10 s on one core, and the three that it saves are the same on many.
- A program that adds the package can prove that its calls that draw always end, and never panic.
  `stet test` doesn't run slow/caller.sh, which checks that, so run it after a change to the code or to
  Stet.
- The benchmark's screens have the same checksum as they did before tuning.

Checked at run time, with a panic: an image has 4 * width * height bytes, a card's numbers and a
shadow's offsets fit in signed 32 bits, its spread fits in signed 16, a saturation is from 0 to 400, no
size or radius is negative, and `pixel` is given a place in the image.
