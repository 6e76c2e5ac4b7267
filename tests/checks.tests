// Ways to draw on a copy of an image, and to check what was drawn.

import frost { Card, Frost, Image, Shadow }
import ./plain
import ./samples { milk, screen, white, white_paint }

pub fn together(take image: Image, card: Card, frost: Frost, shadows: [Shadow]) -> Image {
  image.draw_card(card, frost, shadows)
  image
}

pub fn separately(take image: Image, card: Card, frost: Frost, shadows: [Shadow]) -> Image {
  image.frost_panel(card, frost)
  for shadow in shadows { image.cast_shadow(card, shadow) }
  image
}

pub fn alone(take image: Image, card: Card, shadow: Shadow) -> Image {
  image.cast_shadow(card, shadow)
  image
}

// Draws a shadow on a white screen. The test runs once with it cast alone, and once with it drawn
// in one call with its card in white.
pub fn each_way(card: Card, shadow: Shadow) -> Image {
  if each(true, false) { return alone(screen(white), card, shadow) }
  together(screen(white), card, white_paint, [shadow])
}

// Returns the levels of some pixels, which have to be gray and opaque.
pub fn grays(image: Image, places: [(Size, Size)]) -> List<u8> {
  places.map(((x, y)) => {
    level = image.pixel(x, y)[0]
    expect image.pixel(x, y) == [level, level, level, 255]
    level
  })
}

// Whether no channel is brighter than its pixel's alpha allows.
pub fn is_premultiplied(image: Image) -> Bool {
  image.pixels.chunks(4).all(pixel => pixel.all(channel => channel <= pixel[3]))
}

pub fn expect_plain_panel(image: Image, card: Card, frost: Frost) {
  frosted = separately(image, card, frost, [])
  expect frosted.pixels == plain.frosted(image, card, frost)
  expect is_premultiplied(frosted)
}

pub fn expect_plain_card(image: Image, card: Card, frost: Frost, shadows: [Shadow]) {
  drawn = together(image, card, frost, shadows)
  expect drawn.pixels == plain.with_card(image, card, frost, shadows)
  expect is_premultiplied(drawn)
}

// Checks both of the calls that take a shadow.
pub fn expect_plain_shadow(image: Image, card: Card, shadow: Shadow) {
  cast = alone(image, card, shadow)
  expect cast.pixels == plain.shadowed(image, card, shadow)
  expect is_premultiplied(cast)
  expect_plain_card(image, card, Frost { ..milk, softness: 0 }, [shadow])
}
