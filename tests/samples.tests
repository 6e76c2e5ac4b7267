// Inputs that several tests share.

import frost { Card, Image }
import random
import sim

pub type Side = Int where 0 <= it <= 40

// Returns random pixels of every opacity, properly premultiplied.
pub fn noise(width: Size, height: Size) -> Image {
  var rng = random.new(width * 1000 + height), pixels = List<u8>()
  for _ in 0..width * height {
    alpha = if rng.below(2) == 0 { 255 } else { rng.below(256) }
    for _ in 0..3 { pixels.push(u8(rng.below(alpha + 1))) }
    pixels.push(u8(alpha))
  }

  Image { width, height, pixels }
}

// Returns a card that usually overlaps the image, and often hangs over its borders.
pub fn card_near(image: Image) -> Card {
  Card {
    x: Sim.below(image.width + 12) - 10,
    y: Sim.below(image.height + 12) - 10,
    width: Sim.below(image.width + 20),
    height: Sim.below(image.height + 20),
    corner_radius: Sim.below(sim.one_of([3, 12, 40])),
  }
}

// Whether no channel is brighter than its pixel's alpha allows.
pub fn is_premultiplied(image: Image) -> Bool {
  image.pixels.chunks(4).all(pixel => pixel.all(channel => channel <= pixel[3]))
}
