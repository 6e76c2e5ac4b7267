# Notes

## Open questions
- Should a frosted panel pick up colors from just outside it? SPEC.md says "the colors beneath it",
  so it doesn't: it blurs only its own rectangle, as far as that lies in the image.
- Should a shadow also darken the pixels that its card covers? SPEC.md says "under a card". It
  doesn't, since the shadow would show through a frosted card and turn it gray.
- Should one call draw a card and its shadow together? As two calls, they let some background through
  along a corner's smoothed edge: a black card on its own black shadow, over white, has gray pixels
  there, up to a quarter of white. The second call can't tell the card's share of such a pixel from
  the background's. One call could, but it would change those pixels, and SPEC.md doesn't say.

## Rules that must always hold
1. Every pixel matches a plain version that adds up each window afresh and rounds the same way.
2. Blurring an image of one flat color leaves it unchanged, right up to the borders.
3. Frosting a panel never alters a pixel outside it, even in its rounded corners.
4. A shadow never alters a pixel that its card covers fully, or one beyond its blur's reach.
5. A card may be empty or huge, and lie partly or wholly off the screen, without a crash.
6. A few dozen screens of about two million pixels render in seconds.
7. A premultiplied image stays premultiplied.

## Other rules
- A corner radius beyond half of a card's shorter side counts as that half, rounded down.
- An image or a card with no width or no height is allowed. Such a card frosts nothing, and casts no
  shadow.
- Colors are blurred and mixed as they're stored, with no gamma conversion.
