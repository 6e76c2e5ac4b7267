// Colors, and how they're mixed into pixels.

import ../blur/vectors {
  Half, Lane, Row, RowChange, RowNumber, Wide, holds_bytes, lanes, row_pixels,
}

// An alpha of 0 is clear and 255 is opaque. The other channels aren't premultiplied.
pub data Color { red: u8, green: u8, blue: u8, alpha: u8 = 255 }

// Returns the pixel that the color would be if it were opaque.
pub fn Color.opaque(self) -> [u8; 4] { [@red, @green, @blue, 255] }

// One byte of the pixel that the color would be if it were opaque.
pub spec fn Color.channel(self, channel: Int) -> u8 {
  opaque

  match channel {
    0 => @red
    1 => @green
    2 => @blue
    else => 255
  }
}

// What `mix` returns. Anything but bytes gives 0.
pub spec fn mixed(from: Int, to: Int, weight: Int) -> u8 {
  opaque

  claim if 0 <= from <= 255 and 0 <= to <= 255 {
    (weight != 0 or result == from) and (weight != 255 or result == to)
  }

  if not (0 <= from <= 255 and 0 <= to <= 255 and 0 <= weight <= 255) { return 0 }
  u8((from * (255 - weight) + to * weight + 127) / 255)
}

pub proof fn mix_keeps_order(from: u8, to: u8, higher_from: u8, higher_to: u8, weight: u8) {
  claim if from <= higher_from and to <= higher_to {
    mixed(from, to, weight) <= mixed(higher_from, higher_to, weight)
  }
}

// Goes weight / 255 of the way from one byte to another, and rounds to the nearest.
pub inline fn mix(from: u8, to: u8, weight: u8) -> u8 {
  claim result == (from * (255 - weight) + to * weight + 127) / 255
  claim min(from, to) <= result <= max(from, to)
  claim if weight == 0 { result == from }
  claim if weight == 255 { result == to }

  u8(mix_lane(from, to, weight))
}

// Mixes two bytes that are in 16-bit lanes, as `mix` does. The claim shows that nothing wraps.
pub inline fn mix_lane(from: u16, to: u16, weight: u16) -> u16 {
  claim if from <= 255 and to <= 255 and weight <= 255 {
    result == (from * (255 - weight) + to * weight + 127) / 255
  }

  claim if from <= 255 and to <= 255 and weight <= 255 { result == mixed(from, to, weight) }

  total = from *% (255 -% weight) +% (to *% weight +% 128)
  u16((u32(total) * 257) >> 16)
}

// Mixes 16 pixels, each by its own weight.
pub inline fn mix_pixels(from: Wide, to: Wide, weights: Half) -> Wide {
  claim if holds_bytes(from) and holds_bytes(to) and are_weights(weights) {
    every half in 0..2 {
      every k in 0..32 {
        result[half][k] == mixed(from[half][k], to[half][k], weights[k])
      }
    }
  }

  var wide = [[u16(0); 32]; 2]
  for half in 0..2 {
    for k in 0..32 {
      wide[half][k] = mix_lane(from[half][k], to[half][k], weights[k])
    }
  }

  wide
}

pub spec fn are_weights(weights: Half) -> Bool {
  every k in 0..32 { weights[k] <= 255 }
}

// Lays 16 pixels over a row's, each by its own weight.
pub inline fn lay(under: Row, over: Wide, weights: Half) -> Row {
  claim if holds_bytes(over) and are_weights(weights) {
    every k in 0..lanes {
      result[k] == mixed(under[k], over[k % 2][k / 2], weights[k / 2])
    }
  }

  vectors.narrow(mix_pixels(vectors.widen(under), over, weights))
}

// Lays the same 16 pixels over each row, by the same weights.
internal data Tint { ink: read Wide, alphas: read Half }

pub Tint is RowChange {
  spec fn byte(self, _i: RowNumber, k: Lane, under: u8) -> u8 {
    mixed(under, @ink[k % 2][k / 2], @alphas[k / 2])
  }

  spec fn has_row(self, _i: RowNumber) -> Bool { holds_bytes(@ink) and are_weights(@alphas) }

  inline fn row(self, _i: RowNumber, under: Row) -> Row { lay(under, @ink, @alphas) }
}

// Returns 16 pixels of the color, as if it were opaque.
internal inline fn Color.opaque_pixels(self) -> Wide {
  claim every half in 0..2 {
    every k in 0..32 { result[half][k] == @channel((2 * k + half) % 4) }
  }

  pixel = @opaque().load_le32(0)
  var row = [u8(0); lanes]
  for k in 0..row_pixels {
    invariant every done in 0..4 * k { row[done] == @channel(done % 4) }

    row.store_le32(4 * k, pixel)
  }

  vectors.widen(row)
}
