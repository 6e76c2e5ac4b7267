// Inputs that several tests share.

import frost { Card, Color, Frost, Image, Shadow }
import random
import sim

pub type Side = Int where 0 <= it <= 40

// The plain version's work on a shadow grows with the cube of its softness, so generated shadows
// stop here, and the softest have their own tests.
pub type ModestSoftness = u8 where it <= 24

pub const black = Color { red: 0, green: 0, blue: 0 }
pub const white = Color { red: 255, green: 255, blue: 255 }
pub const ink = Color { red: 20, green: 10, blue: 60, alpha: 230 }

// Its bottom left corner crosses row 77 at columns 29 and 30.
pub const button = Card { x: 20, y: 20, width: 60, height: 60, corner_radius: 20 }

pub const black_paint = Frost { softness: 0, tint: black }
pub const white_paint = Frost { softness: 0, tint: white }
pub const clear_frost = Frost { softness: 8, tint: Color { ..black, alpha: 0 } }
pub const milk = Frost { softness: 9, tint: Color { ..white, alpha: 64 } }
pub const cream = Frost { softness: 9, tint: Color { red: 255, green: 250, blue: 240, alpha: 90 } }

pub const sharp_shadow = Shadow { softness: 0, color: black }
pub const sharp_inset = Shadow { ..sharp_shadow, inset: true }
pub const soft_inset = Shadow { ..sharp_inset, softness: 8 }
pub const strong_shadow = Shadow { softness: 8, color: black, offset_y: 12 }
pub const weaker_shadow = Shadow { ..strong_shadow, color: Color { ..black, alpha: 200 } }

pub fn screen(color: Color) -> Image { Image.filled(100, 110, color) }

pub fn black_and_white_screen() -> Image {
  var image = screen(white)
  image.frost_panel(Card { x: 0, y: 0, width: 30, height: 110 }, black_paint)
  image
}

// Returns random pixels of every opacity, properly premultiplied.
pub fn noise(width: Size, height: Size) -> Image {
  var rng = random.new(width * 1000 + height), pixels = List<u8>()
  for _ in 0..width * height {
    alpha = if rng.below(2) == 0 { 255 } else { rng.below(256) }
    for _ in 0..3 { pixels.push(u8(rng.below(alpha + 1))) }
    pixels.push(u8(alpha))
  }

  Image { width, height, pixels }
}

// Returns a card that usually overlaps the image, and often hangs over its borders.
pub fn card_near(image: Image) -> Card {
  Card {
    x: Sim.below(image.width + 12) - 10,
    y: Sim.below(image.height + 12) - 10,
    width: Sim.below(image.width + 20),
    height: Sim.below(image.height + 20),
    corner_radius: Sim.below(sim.one_of([3, 12, 40])),
  }
}

// Returns a circle with a radius of 10^9, one of whose arcs passes through (10, 10), since 3, 4 and
// 5 make a right triangle. That's the arc of the corner that's asked for.
pub fn huge_circle(is_right: Bool, is_bottom: Bool) -> Card {
  Card {
    x: 10 - if is_right { 1_600_000_000 } else { 400_000_000 },
    y: 10 - if is_bottom { 1_800_000_000 } else { 200_000_000 },
    width: 2_000_000_000,
    height: 2_000_000_000,
    corner_radius: 1_000_000_000,
  }
}
