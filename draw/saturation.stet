// Moves pixels' colors away from their gray, or toward it.

import ../blur/sites { Pixel }
import ../blur/slider { Unpacked }
import ../blur/vectors { Half }

// A percentage: 0 is gray, and 100 changes nothing.
pub type Saturation = Int where 0 <= it <= 400

// The plain version: what saturation makes of one of a pixel's bytes.
pub spec fn saturated(pixel: Pixel, saturation: Saturation, channel: Int) -> u8 {
  if not 0 <= channel < 3 { return pixel.alpha }

  gray = (54 * pixel.red + 183 * pixel.green + 19 * pixel.blue + 128) / 256
  value = pixel.byte(channel)
  wanted = gray + ((value - gray) * saturation + 50).floor_div(100)
  u8(wanted.clamp(0, max(pixel.alpha, value)))
}

// Has each lane's `Gain`. Alpha's is always that of 100.
pub type Saturator {
  pub readonly saturation: Saturation,
  wholes: Half,
  fractions: Half,
  biases: Half,
}

pub inline fn Saturator.new(saturation: Saturation) -> Saturator {
  var wholes = [u16(0); 32], fractions = [u16(0); 32], biases = [u16(0); 32]
  for k in 0..32 {
    gain = Gain(if k % 4 == 3 { 100 } else { saturation })
    wholes[k] = gain.whole
    fractions[k] = gain.fraction
    biases[k] = gain.bias
  }

  Saturator { saturation, wholes, fractions, biases }
}

// Saturates 16 pixels.
pub inline fn Saturator.apply(self, pixels: Unpacked) -> Unpacked {
  var out = vectors.filled(0)
  for half in 0..2 {
    grays = grays_of(pixels[half])
    var alphas = [u16(0); 32]
    for k in 0..32 { alphas[k] = pixels[half][k / 4 * 4 + 3] }
    for k in 0..32 {
      gain = Gain { whole: @wholes[k], fraction: @fractions[k], bias: @biases[k] }
      out[half][k] = gain.apply(pixels[half][k], grays[k], alphas[k])
    }
  }

  out
}

// Returns each pixel's gray, in all four of its lanes.
inline fn grays_of(pixels: Half) -> Half {
  weights: [u16; 4] = [54, 183, 19, 0]
  var shares = [u16(0); 32], pairs = [u16(0); 32], grays = [u16(0); 32]
  for k in 0..32 { shares[k] = pixels[k] *% weights[k % 4] }
  for k in 0..32 { pairs[k] = shares[k] +% shares[k ^ 1] }
  for k in 0..32 { grays[k] = (pairs[k] +% pairs[k ^ 2] +% 128) >> 8 }
  grays
}

// This is added to a channel's distance from the gray, to keep it positive. As a multiple of 100,
// it scales to a whole number, which can be taken off again.
const lift = 300

// Twice what a saturation multiplies by, as a whole number and 65,536ths. `bias` is the scaled
// `lift`.
data Gain { whole: u16, fraction: u16, bias: u16 }

inline fn Gain.new(saturation: Saturation) -> Gain {
  Gain {
    whole: u16(saturation / 50),
    fraction: u16((saturation % 50 * 65_536).ceil_div(50)),
    bias: u16(lift / 100 * saturation),
  }
}

// Saturates one channel. It stops at its alpha, or where it is if it's already brighter than that.
inline fn Gain.apply(self, value: u16, gray: u16, alpha: u16) -> u16 {
  distance = value +% lift -% gray
  part = u16((u32(distance) * u32(@fraction)) >> 16)

  // One instruction adds these and halves them, with a half going up.
  scaled = u16((u32(distance *% @whole) + u32(part) + 1) >> 1)
  min((gray +% scaled).saturating_sub(@bias), max(alpha, value))
}
