// Moves pixels' colors away from their gray, or toward it.

import ../blur/sites { Pixel }
import ../blur/slider { Unpacked }
import ../blur/vectors { Half }

// A percentage: 0 is gray, and 100 changes nothing.
pub type Saturation = Int where 0 <= it <= 400

// The plain version: what saturation makes of one of a pixel's bytes.
pub spec fn saturated(pixel: Pixel, saturation: Saturation, channel: Int) -> u8 {
  if not 0 <= channel < 3 { return pixel.alpha }

  gray = (54 * pixel.red + 183 * pixel.green + 19 * pixel.blue + 128) / 256
  value = pixel.byte(channel)
  wanted = gray + ((value - gray) * saturation + 50).floor_div(100)
  u8(wanted.clamp(0, max(pixel.alpha, value)))
}

// A saturation for each lane, split so that its products fit in 16 bits. Alpha's is always 100.
pub type Saturator { pub readonly saturation: Saturation, wholes: Half, hundredths: Half }

pub inline fn Saturator.new(saturation: Saturation) -> Saturator {
  var wholes = [u16(0); 32], hundredths = [u16(0); 32]
  for k in 0..32 {
    percent = if k % 4 == 3 { 100 } else { saturation }
    wholes[k] = u16(percent / 100)
    hundredths[k] = u16(percent % 100)
  }

  Saturator { saturation, wholes, hundredths }
}

// Saturates 16 pixels.
pub inline fn Saturator.apply(self, pixels: Unpacked) -> Unpacked {
  var out = vectors.filled(0)
  for half in 0..2 {
    grays = grays_of(pixels[half])
    var alphas = [u16(0); 32]
    for k in 0..32 { alphas[k] = pixels[half][k / 4 * 4 + 3] }
    for k in 0..32 {
      out[half][k] = saturate_lane(pixels[half][k], grays[k], alphas[k], @wholes[k], @hundredths[k])
    }
  }

  out
}

// Returns each pixel's gray, in all four of its lanes.
inline fn grays_of(pixels: Half) -> Half {
  weights: [u16; 4] = [54, 183, 19, 0]
  var shares = [u16(0); 32], pairs = [u16(0); 32], grays = [u16(0); 32]
  for k in 0..32 { shares[k] = pixels[k] *% weights[k % 4] }
  for k in 0..32 { pairs[k] = shares[k] +% shares[k ^ 1] }
  for k in 0..32 { grays[k] = (pairs[k] +% pairs[k ^ 2] +% 128) >> 8 }
  grays
}

// A premultiplied channel stops at its alpha. One that's already brighter stops where it is.
inline fn saturate_lane(value: u16, gray: u16, alpha: u16, wholes: u16, hundredths: u16) -> u16 {
  // Adding 255 wholes keeps the dividend positive, so that a half goes up on both sides of the
  // gray.
  offset = value -% gray
  part = (offset *% hundredths +% 25_550) / 100
  moved = i16.wrap(gray +% offset *% wholes +% part -% 255)
  min(u16(max(moved, 0)), max(alpha, value))
}
