# Notes

## Open questions
None.

## Rules that must always hold
1. Every pixel matches a plain version that adds up each window afresh and rounds the same way. That
   includes saturation, which comes after the blur and before the tint, at every softness.
2. Blurring an image of one flat color leaves it unchanged, right up to the borders.
3. Frost and inset shadows never alter a pixel outside their card, even in its rounded corners.
4. An outer shadow never alters a pixel that its card covers fully, however large or small its shape,
   or one beyond its blur's reach of its shape's rectangle.
5. A shadow with no softness, offset or spread changes no pixel.
6. A premultiplied image stays premultiplied.
7. A gray picture looks the same at every saturation.
8. `draw_card` mixes the ground with the glass once, so no background shows between an opaque card and
   an outer shadow that's opaque there. Wherever the card covers a pixel fully or not at all, it gives
   just what `frost_panel` and then each `cast_shadow` give.
9. Drawing never panics, and a program that adds the package can prove that. A card may be empty or
   huge, lie partly or wholly off the screen, and have any list of shadows, of either kind and any spread.
10. A few dozen screens of about two million pixels render in seconds.

## Other rules
- A corner radius that's limited to half of a card's shorter side is rounded down.
- An image with no width or no height is allowed.
- Colors are blurred and mixed as they're stored, with no gamma conversion.
- Frost whose saturation is 100, or left out, pays no time for it.
