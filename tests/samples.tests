// Inputs that several tests share.

import frost { Image }
import random

pub type Side = Int where 0 <= it <= 40

// Returns random pixels of every opacity, properly premultiplied.
pub fn noise(width: Size, height: Size) -> Image {
  var rng = random.new(width * 1000 + height), pixels = List<u8>()
  for _ in 0..width * height {
    alpha = if rng.below(2) == 0 { 255 } else { rng.below(256) }
    for _ in 0..3 { pixels.push(u8(rng.below(alpha + 1))) }
    pixels.push(u8(alpha))
  }

  Image { width, height, pixels }
}
