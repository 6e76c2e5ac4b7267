# frost

This Stet package draws an interface's cards into an image in memory. A card is a rectangle with rounded
corners. It can frost the picture behind it like glass, and cast soft shadows around it or inside it.
Both effects come from three sliding box filters in each direction, which approximate a Gaussian blur.

## Drawing a card

Add the package to your program with `stet add PATH/TO/THIS/FOLDER ui/frost`. This program draws a milky
card with two shadows on a blue screen:

```stet
import ui/frost { Card, Color, Frost, Image, Shadow }

fn main() {
  var screen = Image.filled(800, 600, Color { red: 90, green: 140, blue: 220 })
  card = Card { x: 200, y: 150, width: 400, height: 300, corner_radius: 24 }

  milk = Color { red: 255, green: 255, blue: 255, alpha: 100 }
  ink = Color { red: 0, green: 0, blue: 0, alpha: 120 }
  screen.draw_card(card, Frost { softness: 40, tint: milk, saturation: 180 }, [
    Shadow { softness: 32, color: ink, offset_y: 12 },
    Shadow { softness: 4, color: ink, offset_y: 2 },
  ])

  Console.print("{screen.pixel(400, 300)[0]} in the card, {screen.pixel(400, 455)[0]} below it")
}
```

It prints how much red two pixels have:

```text
133 in the card, 60 below it
```

The `softness` says how wide a blur is. The `saturation` is a percentage, which makes up for the color
that a blur and a tint wash out. It's 100 if you leave it out, and at 0 the glass shows gray.

You can also draw on pixels of your own. They go row by row from the top, and each has four bytes: red,
green, blue and alpha, with the first three premultiplied by the alpha. This program draws a text field
on them. A shadow with a `spread` makes its focus ring, and an `inset` one makes its border.

```stet
import ui/frost { Card, Color, Frost, Image, Shadow }

fn main() {
  var pixels = List<u8>()
  for _ in 0..320 * 120 { pixels.extend([230, 230, 230, 255]) }
  var image = Image { width: 320, height: 120, pixels }

  field = Card { x: 40, y: 40, width: 240, height: 36, corner_radius: 8 }
  paper = Frost { softness: 0, tint: Color { red: 255, green: 255, blue: 255 } }
  ring = Shadow { softness: 0, color: Color { red: 28, green: 120, blue: 246 }, spread: 3 }
  border = Shadow { softness: 0, color: Color { red: 0, green: 0, blue: 0 }, spread: 1, inset: true }
  image.draw_card(field, paper, [ring, border])

  for x in [36, 37, 40, 41] {
    at = 4 * (58 * image.width + x)
    Console.print("{x}: {image.pixels[at]} {image.pixels[at + 1]} {image.pixels[at + 2]}")
  }
}
```

It prints the colors of the background, the ring, the border and the paper:

```text
36: 230 230 230
37: 28 120 246
40: 0 0 0
41: 255 255 255
```

| Call | What it does |
|-|-|
| `image.draw_card(card, frost, shadows)` | Draws a frosted card with any number of shadows, outer and inset in any order. Of each kind, the last is on top. |
| `image.frost_panel(card, frost)` | Blurs, saturates and tints what's beneath the card. With a softness of 0 and a saturation of 100, it just paints the card. |
| `image.cast_shadow(card, shadow)` | Draws one shadow. An outer one falls where the card isn't, and an inset one where it is. |
| `image.blur(softness)` | Blurs the whole image. |
| `image.pixel(x, y)` | Returns a pixel's four bytes. |
| `card.coverage(x, y)` | Says how much of a pixel the card covers, from 0 to 255. |

A card may lie partly or wholly outside the image, and still casts its shadows into it.

## Limits

- **Draw a card and its shadows in one call.** `frost_panel` and then `cast_shadow` leave a rim along each
  rounded corner, where up to a quarter of the background shows, and an inner border gets a fringe of the
  glass. If you do use them, frost first, or the shadow is blurred into the glass.
- **A sharp shadow can miss a pixel** where its arc meets its card's from the opposite side. For example,
  give a black disc at (20, 20), 30 wide, a sharp black shadow with both offsets at 21. On white, pixel
  (45, 45) comes out at 89, between two black ones.
- **A value that's out of range panics.** An image has to have 4 x width x height bytes, and `pixel` needs
  a place in it. A card's numbers and a shadow's offsets have to fit in signed 32 bits, and no size or
  radius may be negative. A spread runs from -32768 to 32767, and a saturation from 0 to 400.
- **A very thin image takes far more memory for each pixel.** Blurring one of 1 x 2,000,000, or
  2,000,000 x 1, takes up to 200 MB. A shadow with a large enough corner needs about 2 bytes for each
  pixel within its reach of the image, which comes to as much as 3.4 GB on those two.

## What calls cost

These times are for four cores of a shared Xeon with AVX-512, and a screen of 1920 x 1080.

- **`draw_card`** takes about the memory of the separate calls, however many shadows it has. It takes up
  to about a tenth more time on a large card. On a small one it adds a few microseconds, whatever the
  screen's size, which is about a quarter for a pill and a half for a small disc with no blur.
- **An inset shadow** takes about as long as an outer one of the same softness, or less. A hairline around
  a window of 1600 x 900 takes about 40 microseconds.
- **A saturation** other than 100 adds about a fifth to a blurred panel's time, or a third on one core.
  With a softness of 0 it still takes a blurred panel's time and memory, which is 8 to 15 times as long
  as painting the card, or about 1 ms for that window. Under an opaque tint it's free.
- **Dimming the screen with a spread** takes up to about a quarter longer than painting it, or about
  0.1 ms, if the shadow's shape fully covers the screen and a margin. The margin is the blur's reach, and
  15 pixels more on the right. A spread of 3000 or more is always enough for a card on the screen, with
  no offset. A card with a radius of 0 takes up to twice as long as painting, at any spread. Otherwise the
  shape's round corner is worked out pixel by pixel, even if its arc is just off the screen. That takes up
  to about 30 times as long as painting, or 2 to 4 ms.

The demo draws 36 screens in about 0.3 s, or 0.8 s on one core, and saves three as BMP files:

    stet build demo/main.stet -o tmp/demo && tmp/demo tmp/screens

The benchmark draws 300 screens of about 200 panels and shadows, a tenth of them at 3840 x 2160. That
takes about 2.8 s, or 7 s on one core and 4 s without AVX-512. Memory peaks at about 104 MB, of which
75 MB is the caller's own images. With `odd` in place of `screens`, it times tiny and unusual calls.

    stet build bench/main.stet -o tmp/bench && tmp/bench screens

## The exact rules

- **Softness** runs from 0 to 255. Like a CSS box-shadow's blur radius, it's about twice the standard
  deviation in pixels. An odd softness s gives boxes of widths s, s and s, and an even one gives
  s - 1, s + 1 and s + 1. The exceptions are 0, which doesn't blur, and 1, which gives 3, 1 and 1.
- **Reach.** Each box carries a color half of its width, rounded down. So a blur reaches about 1.5
  times its softness in each direction, and at most 381 pixels.
- **Rounding.** The three boxes run down the columns, and then along the rows. Each box's mean is
  rounded to the nearest byte, and so is each mix of two colors.
- **Borders** are mirrors, which repeat the edge pixel: `c b a | a b c`. For a panel, they're the
  sides of its rectangle, as far as that's in the image, so it picks up no color from outside. A shadow
  has no borders, so it looks the same wherever the screen's edge cuts it.
- **Saturation** is a whole percentage from 0 to 400. It changes each blurred pixel just before the tint
  is laid on, at every softness, including 0. The colors of the tint and the shadows aren't saturated.
  - The pixel's *gray* is (54 x red + 183 x green + 19 x blue) / 256.
  - Each of red, green and blue becomes gray + (channel - gray) x saturation / 100. Alpha isn't changed.
  - The gray is rounded first, and then each channel. Both go to the nearest, and a half goes up.
  - A channel stops at the ends of its range. Since pixels are premultiplied, those are 0 and the
    pixel's alpha. If a channel was already brighter than its alpha, its own value is the top.
- **Corners** are smoothed. A pixel's coverage falls evenly from full to none as its center goes
  from half a pixel inside the arc to half a pixel outside. `frost_panel` mixes frost in by that
  coverage.
- **A shadow's shape** is what it blurs. That's the card with each side moved outward by the `spread`,
  or inward if the shadow is `inset`, and then moved by the offsets. A negative spread goes the
  other way. Unless you say otherwise, the spread and offsets are 0 and the shadow is *outer*.
  - Its radius starts as the card's, which is at most half of the shorter side. That grows or shrinks by
    as much as each side moves, and stops at 0. It only stays 0 if the card was given a radius of 0, so a
    pill that's 1 pixel thick has a round ring.
  - A shape that has shrunk to no width or no height covers nothing. A card with no width or no height
    draws nothing, whatever the spread.
  - It's smoothed as a card is, and it may be larger, or lie farther out, than a card can.
- **A shadow's strength** at a pixel is its blurred shape, if it's outer. An inset one's is 255 less
  that, so it's full wherever the blur doesn't reach.
- **A sharp shadow,** with a softness of 0, draws nothing where it's *tucked* behind the card's edge,
  whether it's cast alone or drawn with its card. An outer one is tucked where its shape covers no more
  of the pixel than the card does, and an inset one where its shape covers at least as much.
- **A shadow cast alone** is cut off by the card itself, and not by its shape. An inset one's strength
  is multiplied by the card's coverage over 255, and an outer one's by the rest. That's rounded, and
  multiplied by the color's alpha over 255, to give the weight by which the color is mixed in.
- **A card with its shadows** is one mix, of the ground with the glass, by the card's coverage. The
  *glass* is what `frost_panel`, and then `cast_shadow` for each inset shadow in turn, would give a
  pixel that the card covered fully. It's blurred from the image as it was before the call, so none of
  these shadows gets into the blur. The *ground* is the old pixel with each outer shadow laid over it in
  turn, as `cast_shadow` would if the card covered none of it.

## What's proved

These rules are proved for every image, card, frost and list of shadows. Their claims are on the calls
themselves, in frost.stet.

- Every pixel of a blur, a panel, a shadow and a card with its shadows matches a *plain version*, which
  adds up each window afresh in arithmetic that can't overflow.
- `blur`, `frost_panel`, `cast_shadow` and `draw_card` always end, and never panic.
- `blur` leaves an image of one flat color unchanged, right up to the borders.
- `Image.filled` gives every pixel its color, premultiplied, and a premultiplied image stays so.
- Frost and inset shadows change no pixel outside their card. That's any pixel outside the rectangle, or
  whose center is half a pixel or more outside a corner's arc. With `draw_card`, such a pixel is what the
  outer shadows alone would make it.
- An outer shadow changes no pixel beyond the blur's reach of its shape's rectangle, and none that its
  card covers fully. A card fully covers each pixel of its rectangle whose center is at least half a
  pixel inside the corners' arcs.
- A shadow with no softness, offset or spread changes no pixel, and no sharp shadow changes one where
  it's tucked. With `draw_card`, such a pixel is what it would be without that shadow.
- With `draw_card` and an opaque tint, no background shows wherever an outer shadow is opaque. Such a
  pixel is opaque, and the same whatever the image held.
- Wherever the card covers a pixel fully or not at all, `draw_card` gives just what `frost_panel` and
  then each `cast_shadow` give.
- Saturation never changes an alpha. It changes nothing at 100, or in an image that's gray all over.

The plain version is a definition, which could itself be wrong. You can read it from frost_plain.stet.
It shares with the real code the few lines that limit a corner's radius, grow a shadow's shape and clip a
card to the image. The proofs are about the source, and not the vector instructions or threads that it's
compiled to. They say nothing about time, or about running out of memory.

## What's only tested

- The results follow "The exact rules". They're compared with tests/plain.stet, a second plain version
  that was written from those rules and shares only its records with the package. That's done on generated
  images and cards, and in optimized builds with and without AVX-512. Those builds try whole screens,
  every flat value, every saturation and every softness, or every fifth one for spread and inset shadows.
- From a softness of 7 up, a lone straight edge is within 2% of white of a Gaussian's. A shadow's corners
  are within 3.5% if each side of its shape is at least three times the softness, and a smaller or thinner
  shadow is within 6%. Those two limits are tested on a sample, and a wider search by hand found 3.4% and
  5.6%. Narrower blurs are coarser. Measured by hand, a straight edge is off by 23% at a softness of 1,
  and by up to about 5% from 2 to 6.
- `draw_card` with no shadows is the same as `frost_panel`, and with an empty card it draws nothing.
- Clear frost with a saturation of 100 leaves a flat color unchanged.
- The demo takes under 10 s on one core, and saves the same screens on many. The benchmark's screens keep
  their checksum, and the examples above print what's shown.
- Your own functions can claim `never panics` and `terminates` when they make the four calls that draw.
  Your program's first `stet prove --thorough` or release then takes about two minutes on four cores,
  since it proves some of this package's claims again. slow/caller.sh checks that it can.
