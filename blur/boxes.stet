// The three box filters that stand in for a Gaussian, and how a box's sum becomes its mean.

// A box reaches this many pixels to each side. The widest box has 255 pixels, so its sum fits in a
// 16-bit lane.
pub type Radius = Int where 0 <= it <= 127

// The radius of box 0, 1 or 2, from the widths that README.md gives.
pub spec fn radius_of(softness: u8, box: Int) -> Radius {
  opaque

  width = match softness {
    0 => 1
    1 => if box == 0 { 3 } else { 1 }
    else => if softness % 2 == 1 {
      Int(softness)
    } else if box == 0 {
      Int(softness) - 1
    } else {
      Int(softness) + 1
    }
  }

  width / 2
}

// Returns the radii of the three boxes, in the order that they're applied. The last two are equal.
//
// Three boxes of width w have a standard deviation of about w / 2, so each is about `softness`
// wide. A box has to be odd to have a center, so an even softness mixes its two odd neighbors.
pub fn radii(softness: u8) -> [Radius; 3] {
  claim result[1] == result[2]
  claim result[0] == radius_of(softness, 0),
    result[1] == radius_of(softness, 1),
    result[2] == radius_of(softness, 2)

  half = Int(softness) / 2
  match softness {
    0 => [0, 0, 0]
    1 => [1, 0, 0]  // Three boxes of one pixel wouldn't blur at all.
    else => [(Int(softness) - 1) / 2, half, half]
  }
}

// Returns how many pixels a blur carries a color in each direction.
pub fn reach(softness: u8) -> Size {
  claim result == radius_of(softness, 0) + radius_of(softness, 1) + radius_of(softness, 2)

  [first, second, third] = radii(softness)
  first + second + third
}

// Divides by a box's width with a multiply and a shift, since vectors have no integer division. A
// running sum starts at `bias`, so rounding costs nothing for each pixel.
pub data Divider { bias: u16, multiplier: u16, shift: Int where 0 <= it <= 7 }

pub fn Divider.new(radius: Radius) -> Divider {
  width = 2 * radius + 1
  shift = width.bit_width() - 1
  scale = 1 << (16 + shift)

  // A 16-bit reciprocal is only exact enough if it's rounded to the nearer side. One that's rounded
  // down needs 1 more in the sum to make up for it (Robison, "N-Bit Unsigned Division via N-Bit
  // Multiply-Add"). Taking 1 from the scale keeps the reciprocal of 1 within 16 bits.
  below = (scale - 1) / width
  if width == 1 or scale - below * width <= radius {
    Divider { bias: u16(radius + 1), multiplier: u16(below), shift }
  } else {
    Divider { bias: u16(radius), multiplier: u16(below + 1), shift }
  }
}

// Returns a box's mean, rounded to the nearest, given its sum plus the bias.
pub inline fn Divider.mean(self, biased_sum: u16) -> u16 {
  u16((u32(biased_sum) * u32(@multiplier)) >> 16) >> @shift
}

// The multiply and shift give the mean rounded to the nearest, for every sum that a box can have.
pub proof fn means_are_exact(radius: Radius, sum: u16) {
  require sum <= 255 * (2 * radius + 1)

  spec divider = Divider(radius)

  claim sum + divider.bias <= 0xffff
  claim divider.mean(sum + divider.bias) == (sum + radius) / (2 * radius + 1) by { cases radius }
}
