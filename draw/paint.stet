// Colors, and how they're mixed into pixels.

import ../blur/vectors { Half, Wide, lanes, row_pixels }

// An alpha of 0 is clear and 255 is opaque. The other channels aren't premultiplied.
pub data Color { red: u8, green: u8, blue: u8, alpha: u8 = 255 }

// Returns the pixel that the color would be if it were opaque.
pub fn Color.opaque(self) -> [u8; 4] { [@red, @green, @blue, 255] }

// Goes weight / 255 of the way from one byte to another, and rounds to the nearest.
pub inline fn mix(from: u8, to: u8, weight: u8) -> u8 {
  claim result == (from * (255 - weight) + to * weight + 127) / 255
  claim min(from, to) <= result <= max(from, to)
  claim if weight == 0 { result == from }
  claim if weight == 255 { result == to }

  u8(mix_lane(from, to, weight))
}

// Does `mix` for bytes that are in 16-bit lanes. The claim shows that nothing wraps.
pub inline fn mix_lane(from: u16, to: u16, weight: u16) -> u16 {
  claim if from <= 255 and to <= 255 and weight <= 255 {
    result == (from * (255 - weight) + to * weight + 127) / 255
  }

  total = from *% (255 -% weight) +% (to *% weight +% 128)
  u16((u32(total) * 257) >> 16)
}

// Mixes 16 pixels, each by its own weight.
pub inline fn mix_pixels(from: Wide, to: Wide, weights: Half) -> Wide {
  var mixed = [[u16(0); 32]; 2]
  for half in 0..2 {
    for k in 0..32 {
      mixed[half][k] = mix_lane(from[half][k], to[half][k], weights[k])
    }
  }

  mixed
}

// Returns 16 pixels of the color, as if it were opaque.
internal inline fn Color.opaque_pixels(self) -> Wide {
  pixel = @opaque().load_le32(0)
  var row = [u8(0); lanes]
  for k in 0..row_pixels { row.store_le32(4 * k, pixel) }
  vectors.widen(row)
}
