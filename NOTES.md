# Notes

## Open questions
None.

## Rules that must always hold
1. Every pixel matches a plain version that adds up each window afresh and rounds the same way.
2. Blurring an image of one flat color leaves it unchanged, right up to the borders.
3. Frosting a panel never alters a pixel outside it, even in its rounded corners.
4. An outer shadow never alters a pixel that its card covers fully, or one beyond its blur's reach
   of its shape's rectangle.
5. A card may be empty or huge, lie partly or wholly off the screen, and have any list of
   shadows, of either kind and any spread, without a crash.
6. A few dozen screens of about two million pixels render in seconds.
7. A premultiplied image stays premultiplied.
8. `draw_card` mixes the ground with the glass once, so no background shows between an opaque card and
   an outer shadow that's opaque there.
9. Wherever the card covers a pixel fully or not at all, `draw_card` gives just what `frost_panel` and
   then each `cast_shadow` give.
10. An inset shadow never alters a pixel outside its card, even in the rounded corners.
11. A gray picture looks the same at every saturation.
12. Every pixel of saturated frost matches a plain version of the rule for saturation, which comes
    after the blur and before the tint, at every softness.
13. A shadow with no softness, offset or spread changes no pixel.
14. A program that adds the package can prove that casting a shadow or drawing a card never panics.

## Other rules
- A corner radius beyond half of a card's shorter side counts as that half, rounded down.
- An image or a card with no width or no height is allowed. Such a card frosts nothing, and casts no
  shadow of either kind, whatever the spread.
- Colors are blurred and mixed as they're stored, with no gamma conversion.
- A panel blurs only its own rectangle, and picks up no color from outside it.
- An outer shadow isn't drawn where its card is, however large or small its shape.
- An inset shadow costs about what an outer one of the same softness does.
- Dimming with a spread costs about as much as painting the screen if the shape's edges are all beyond
  the blur's reach of it, with 15 pixels to spare on the right, or if its corners are square. Otherwise
  it may cost up to about 30 times as much, or 2 to 4 ms for 1920 x 1080 on four cores, which is accepted.
- The memory that a very thin image takes has no bound. README.md's warning is enough.
- Small softnesses are only a coarse Gaussian, and stay so.
- Frost whose saturation is 100, or left out, pays no time for it. Any other saturation adds only a
  modest part to a blurred panel's time.
