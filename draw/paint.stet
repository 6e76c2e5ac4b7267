// Colors, and how they're mixed into pixels.

// An alpha of 0 is clear and 255 is opaque. The other channels aren't premultiplied.
pub data Color { red: u8, green: u8, blue: u8, alpha: u8 = 255 }

// Returns the pixel that the color would be if it were opaque.
pub fn Color.opaque(self) -> [u8; 4] { [@red, @green, @blue, 255] }

// Goes weight / 255 of the way from one byte to another, and rounds to the nearest.
pub inline fn mix(from: u8, to: u8, weight: u8) -> u8 {
  claim min(from, to) <= result <= max(from, to)
  claim if weight == 0 { result == from }
  claim if weight == 255 { result == to }

  // The total is at most 255 * 255 + 127, so nothing wraps.
  total = u16(from) *% u16(255 - weight) +% u16(to) *% u16(weight) +% 127
  u8.wrap(total / 255)
}

// Sets a run of pixels to those of `source` with the color laid over them.
pub simd fn tint(source: [u8], color: Color, edit out: [u8]) {
  require out.size == source.size

  pixel = color.opaque()
  for i in 0..out.size { out[i] = mix(source[i], pixel[i % 4], color.alpha) }
}

// Lays the color over a run of pixels, with a strength from 0 to 255 for each.
pub simd fn shade(edit pixels: [u8], strengths: [u8], color: Color) {
  require pixels.size == 4 * strengths.size

  opaque = color.opaque()
  for x, strength in strengths {
    weight = mix(0, color.alpha, strength)
    for channel in 0..4 {
      pixels[4 * x + channel] = mix(pixels[4 * x + channel], opaque[channel], weight)
    }
  }
}
