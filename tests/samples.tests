// Inputs that several tests share.

import frost { Card, Color, Frost, Image, Shadow }
import random
import sim
import ./plain

pub type Side = Int where 0 <= it <= 40

pub const black = Color { red: 0, green: 0, blue: 0 }
pub const white = Color { red: 255, green: 255, blue: 255 }

// Its bottom left corner crosses row 77 at columns 29 and 30.
pub const button = Card { x: 20, y: 20, width: 60, height: 60, corner_radius: 20 }

pub const black_paint = Frost { softness: 0, tint: black }
pub const white_paint = Frost { softness: 0, tint: white }

pub fn screen(color: Color) -> Image { Image.filled(100, 110, color) }

pub fn together(take image: Image, card: Card, frost: Frost, shadows: [Shadow]) -> Image {
  image.draw_card(card, frost, shadows)
  image
}

pub fn separately(take image: Image, card: Card, frost: Frost, shadows: [Shadow]) -> Image {
  image.frost_panel(card, frost)
  for shadow in shadows { image.cast_shadow(card, shadow) }
  image
}

pub fn alone(take image: Image, card: Card, shadow: Shadow) -> Image {
  image.cast_shadow(card, shadow)
  image
}

// Draws a shadow on 100 x 100 white pixels. The test runs once with it cast alone, and once with it
// drawn in one call with its card in white.
pub fn each_way(card: Card, shadow: Shadow) -> Image {
  image = Image.filled(100, 100, white)
  if each(true, false) { return alone(image, card, shadow) }
  together(image, card, white_paint, [shadow])
}

// Returns the levels of some pixels, which have to be gray and opaque.
pub fn grays(image: Image, places: [(Size, Size)]) -> List<u8> {
  places.map(((x, y)) => {
    level = image.pixel(x, y)[0]
    expect image.pixel(x, y) == [level, level, level, 255]
    level
  })
}

// Checks both of the calls that take a shadow.
pub fn expect_plain_shadow(image: Image, card: Card, shadow: Shadow) {
  cast = alone(image, card, shadow)
  expect cast.pixels == plain.shadowed(image, card, shadow) and is_premultiplied(cast)

  frost = Frost { softness: 0, tint: Color { ..white, alpha: 64 } }
  drawn = together(image, card, frost, [shadow])
  expect drawn.pixels == plain.with_card(image, card, frost, [shadow]) and is_premultiplied(drawn)
}

// Returns random pixels of every opacity, properly premultiplied.
pub fn noise(width: Size, height: Size) -> Image {
  var rng = random.new(width * 1000 + height), pixels = List<u8>()
  for _ in 0..width * height {
    alpha = if rng.below(2) == 0 { 255 } else { rng.below(256) }
    for _ in 0..3 { pixels.push(u8(rng.below(alpha + 1))) }
    pixels.push(u8(alpha))
  }

  Image { width, height, pixels }
}

// Returns a card that usually overlaps the image, and often hangs over its borders.
pub fn card_near(image: Image) -> Card {
  Card {
    x: Sim.below(image.width + 12) - 10,
    y: Sim.below(image.height + 12) - 10,
    width: Sim.below(image.width + 20),
    height: Sim.below(image.height + 20),
    corner_radius: Sim.below(sim.one_of([3, 12, 40])),
  }
}

// Whether no channel is brighter than its pixel's alpha allows.
pub fn is_premultiplied(image: Image) -> Bool {
  image.pixels.chunks(4).all(pixel => pixel.all(channel => channel <= pixel[3]))
}
