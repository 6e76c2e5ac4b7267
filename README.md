# frost

Soft shadows and frosted panels for an interface's cards, as a Stet package. Both come from three
sliding box filters in each direction, which approximate a Gaussian blur.

Add it to your program with `stet add PATH/TO/THIS/FOLDER ui/frost`, and then:

```stet
import ui/frost { Card, Color, Frost, Image, Shadow }

fn main() {
  var screen = Image.filled(800, 600, Color { red: 90, green: 140, blue: 220 })
  card = Card { x: 200, y: 150, width: 400, height: 300, corner_radius: 24 }

  milk = Color { red: 255, green: 255, blue: 255, alpha: 100 }
  screen.frost_panel(card, Frost { softness: 40, tint: milk })

  ink = Color { red: 0, green: 0, blue: 0, alpha: 120 }
  screen.cast_shadow(card, Shadow { softness: 32, color: ink, offset_y: 12 })

  Console.print("{screen.pixel(400, 300)[0]} in the card, {screen.pixel(400, 455)[0]} below it")
}
```

| Call | What it does |
|-|-|
| `Image { width, height, pixels }` | Takes your own `List<u8>`: premultiplied RGBA, row by row from the top. Read `pixels` to get the result. |
| `Image.filled(width, height, color)` | Makes an image of one color. |
| `image.frost_panel(card, frost)` | Blurs and tints what's beneath the card. With a softness of 0, it just paints the card. |
| `image.cast_shadow(card, shadow)` | Draws the card's blurred silhouette, except where the card itself is. |
| `image.blur(softness)` | Blurs the whole image. |
| `image.pixel(x, y)` | Returns a pixel's four bytes. |
| `card.coverage(x, y)` | Says how much of a pixel the card covers, from 0 to 255. |

A card may lie partly or wholly outside the image. Frost a card before you cast its shadow, or the
shadow in its corners is blurred into the glass.

## The demo

    stet build demo/main.stet -o tmp/demo
    tmp/demo tmp/screens

This renders 36 made-up screens of 1920 x 1080, and saves the first three as BMP files. On a 2.7 GHz
Xeon the 36 take about a second on four cores, and about two on one. Blurring one whole screen takes
about 3 ms or 10 ms, at any softness.

## The exact rules

- **Softness** runs from 0 to 255. Like a CSS box-shadow's blur radius, it's about twice the standard
  deviation in pixels. An odd softness s gives boxes of widths s, s and s, and an even one gives
  s - 1, s + 1 and s + 1. The exceptions are 0, which doesn't blur, and 1, which gives 1, 1 and 3.
- **Rounding.** The three boxes run down the columns, and then along the rows. Each box's mean is
  rounded to the nearest byte, and so is each mix of two colors.
- **Borders** are mirrors, which repeat the edge pixel: `c b a | a b c`. For a panel, they're the
  sides of its rectangle, as far as that's in the image. A silhouette has no borders, so a shadow
  looks the same wherever the screen's edge cuts it.
- **Corners** are smoothed. A pixel's coverage falls evenly from full to none as its center goes
  from half a pixel inside the arc to half a pixel outside. Frost is mixed in by that coverage, and
  a shadow by the rest.

## How it works

blur/strip.stet slides down 64 columns of bytes at once, each with a 16-bit running sum in its own
vector lane. blur/plane.stet runs that over a picture's strips, on all cores, and writes them out
transposed, so a second run does the rows. draw/ has the card's shape and the two effects.

## What's proved, and what's tested

Proved:
- Frosting changes no pixel outside the card's rectangle, nor one whose center is half a pixel or
  more outside a corner's arc.
- The multiply and shift that stand in for division give the rounded mean, for every box and every
  sum. That the running sums are right is only tested.
- A mix of two bytes lies between them, and is exactly one of them at a weight of 0 or 255.

Only tested:
- Every pixel of a blur, a panel and a shadow matches tests/plain.stet, which adds up each window
  afresh. That's tried on generated images and cards, and in optimized builds at every softness and
  on whole screens, with AVX-512 allowed and without.
- Blurring a flat color leaves it unchanged. That's tried for every byte value at every softness.
- No card makes a call panic, and a blurred edge is close to a Gaussian's.

Checked at run time, with a panic: an image has 4 * width * height bytes, a card's numbers and a
shadow's offsets fit in signed 32 bits, and `pixel` is given a place in the image.
