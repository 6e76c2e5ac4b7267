// Moves pixels' colors away from their gray, or toward it.

import ../blur/sites { Pixel }
import ../blur/slider { Unpacked }
import ../blur/vectors { Half, lanes }
import ../blur/windows { are_bytes, lane_of, pixel_of }

// A percentage: 0 is gray, and 100 changes nothing.
pub type Saturation = Int where 0 <= it <= 400

// The plain version: what saturation makes of one of a pixel's bytes.
pub spec fn saturated(pixel: Pixel, saturation: Saturation, channel: Int) -> u8 {
  opaque

  if not 0 <= channel < 3 { return pixel.alpha }
  gray = gray_of(pixel.red, pixel.green, pixel.blue)
  u8(moved(pixel.byte(channel), gray, pixel.alpha, saturation))
}

spec fn gray_of(red: Int, green: Int, blue: Int) -> Int {
  (54 * red + 183 * green + 19 * blue + 128) / 256
}

// A channel stops at its alpha, or where it is if it's already brighter than that.
spec fn moved(value: Int, gray: Int, alpha: Int, saturation: Int) -> Int {
  opaque

  claim if value >= 0 { 0 <= result <= max(alpha, value) }
  claim if value >= 0 and (saturation == 100 or value == gray) { result == value }

  wanted = gray + ((value - gray) * saturation + 50).floor_div(100)
  min(max(wanted, 0), max(alpha, value))
}

// `lift` is added to a channel's distance from the gray, to keep it positive. As a multiple of 100,
// it scales to a whole number, which can be taken off again.
const lift = 300

// For each lane, `wholes` and `fractions` are twice what its saturation multiplies by, and `biases`
// is the scaled `lift`.
pub type Saturator {
  pub readonly saturation: Saturation,
  wholes: Half,
  fractions: Half,
  biases: Half,
}
  claim every k in 0..32 {
    percent = lane_saturation(@saturation, k)
    @wholes[k] == percent / 50
      and @fractions[k] == fraction(percent % 50)
      and @biases[k] == lift / 100 * percent
  }

pub inline fn Saturator.new(saturation: Saturation) -> Saturator {
  claim result.saturation == saturation

  var wholes = [u16(0); 32], fractions = [u16(0); 32], biases = [u16(0); 32]
  for k in 0..32 {
    percent = lane_saturation(saturation, k)
    wholes[k] = u16(percent / 50)
    fractions[k] = fraction(percent % 50)
    biases[k] = u16(lift / 100 * percent)
  }

  Saturator { saturation, wholes, fractions, biases }
}

// Alpha's lanes are left as they are.
inline fn lane_saturation(saturation: Saturation, k: Int) -> Saturation {
  if k % 4 == 3 { 100 } else { saturation }
}

// Saturates 16 pixels.
pub inline fn Saturator.apply(self, pixels: Unpacked) -> Unpacked {
  claim every k in 0..lanes {
    if are_bytes(pixels) {
      lane_of(result, k) == saturated(pixel_of(pixels, k), @saturation, k % 4)
    }
  } by {
    (half, i) = (k / 8 % 2, k / 16 * 8 + k % 8)
    first = i / 4 * 4
    prove lane_of(pixels, k / 4 * 4) == pixels[half][first]
    prove lane_of(pixels, k / 4 * 4 + 1) == pixels[half][first + 1]
    prove lane_of(pixels, k / 4 * 4 + 2) == pixels[half][first + 2]
    prove lane_of(pixels, k / 4 * 4 + 3) == pixels[half][first + 3]
  }

  var out = vectors.filled(0)
  for half in 0..2 {
    invariant every done in 0..half { is_saturated(pixels[done], out[done], @saturation) }

    eight = @apply_to_half(pixels[half])
    for k in 0..32 { out[half][k] = eight[k] }
  }

  out
}

// Whether eight pixels have been saturated, as far as their lanes held bytes.
spec fn is_saturated(before: Half, after: Half, saturation: Saturation) -> Bool {
  every k in 0..32 {
    first = k / 4 * 4
    (red, green, blue, alpha) =
      (before[first], before[first + 1], before[first + 2], before[first + 3])
    max(max(red, green), max(blue, alpha)) > 255
      or after[k]
        == if k % 4 == 3 {
          alpha
        } else {
          moved(before[k], gray_of(red, green, blue), alpha, saturation)
        }
  }
}

inline fn Saturator.apply_to_half(self, pixels: Half) -> Half {
  claim is_saturated(pixels, result, @saturation)

  grays = grays_of(pixels)
  var alphas = [u16(0); 32], out = [u16(0); 32]
  for k in 0..32 { alphas[k] = pixels[k / 4 * 4 + 3] }
  for k in 0..32 { out[k] = @apply_to_lane(k, pixels[k], grays[k], alphas[k]) }

  out
}

// Returns each pixel's gray, in all four of its lanes.
inline fn grays_of(pixels: Half) -> Half {
  claim every k in 0..32 {
    (red, green, blue) = (pixels[k / 4 * 4], pixels[k / 4 * 4 + 1], pixels[k / 4 * 4 + 2])
    red > 255 or green > 255 or blue > 255 or result[k] == gray_of(red, green, blue)
  }

  weights: [u16; 4] = [54, 183, 19, 0]
  var shares = [u16(0); 32], pairs = [u16(0); 32], grays = [u16(0); 32]
  for k in 0..32 { shares[k] = pixels[k] *% weights[k % 4] }
  for k in 0..32 { pairs[k] = shares[k] +% shares[k ^ 1] }
  for k in 0..32 { grays[k] = (pairs[k] +% pairs[k ^ 2] +% 128) >> 8 }
  grays
}

// Saturates one channel. The claim shows that nothing wraps.
inline fn Saturator.apply_to_lane(self, k: Int, value: u16, gray: u16, alpha: u16) -> u16 {
  spec percent = lane_saturation(@saturation, k)

  require 0 <= k < 32
  claim if value <= 255 and gray <= 255 { result == moved(value, gray, alpha, percent) } by {
    fraction_is_exact(lift + value - gray, percent % 50)
  }

  distance = value +% lift -% gray
  part = u16((u32(distance) * u32(@fractions[k])) >> 16)

  // One instruction adds these and halves them, with a half going up.
  scaled = u16((u32(distance *% @wholes[k]) + u32(part) + 1) >> 1)
  min((gray +% scaled).saturating_sub(@biases[k]), max(alpha, value))
}

// Returns fiftieths as 65,536ths, rounded up.
inline fn fraction(fiftieths: Int) -> u16 {
  require 0 <= fiftieths < 50

  u16((fiftieths * 65_536 + 49) / 50)
}

proof fn fraction_is_exact(distance: Int, fiftieths: Int) {
  require 0 <= distance <= lift + 255, 0 <= fiftieths < 50
  claim distance * fraction(fiftieths) / 65_536 == distance * fiftieths / 50
}
