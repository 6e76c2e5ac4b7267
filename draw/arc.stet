// How far a pixel is from the center of a corner's arc. This is worked out in whole numbers, so
// that it's exact however large the corner is.
//
// A pixel is named by how many columns and rows it lies beyond the card's straight ones.

// A shadow's spread makes a corner larger than its card's by at most this much.
pub const largest_spread = 1 << 15

// A corner's radius is within this range, so the square of a distance to its arc fits in an Int.
pub type Depth = Int where 0 <= it < (1 << 30) + largest_spread

// The square root, rounded down.
spec fn root(n: Int) -> Int {
  opaque

  claim result >= 0
  claim if n >= 0 { result * result <= n < (result + 1) * (result + 1) }

  if n <= 0 { return 0 }
  below = root(n - 1)
  if (below + 1) * (below + 1) <= n { below + 1 } else { below }
}

// The square of the distance to the center of a pixel in a corner, in half pixels.
pub spec fn squared_distance(column: Int, row: Int) -> Int {
  (2 * column - 1) * (2 * column - 1) + (2 * row - 1) * (2 * row - 1)
}

// A pixel's *extent* is the distance from the arc's center to its own, and half a pixel more. It's
// in 255ths of a pixel, rounded to the nearest.
pub spec fn plain_extent(column: Int, row: Int) -> Int {
  opaque

  if column <= 0 or row <= 0 { return 255 * max(column, row) }
  (root(255 * 255 * squared_distance(column, row)) + 256) / 2
}

// Returns a pixel's extent. The pixel has to be no farther out than some arc, or the square of its
// distance may overflow.
pub fn extent(column: Depth, row: Depth) -> Int {
  claim result == plain_extent(column, row)

  if column == 0 or row == 0 { return 255 * max(column, row) }
  (across, down) = (2 * column - 1, 2 * row - 1)
  (scaled_root(across * across + down * down) + 256) / 2
}

// Returns 255 times the square root, rounded down.
fn scaled_root(n: Int) -> Int {
  require n > 0
  claim result == root(255 * 255 * n), result < 1 << 40

  whole = n.isqrt()
  rest = n - whole * whole

  // A step of Newton's method never gives too little.
  var part = 255 * rest / (2 * whole)
  while part * (510 * whole + part) > 255 * 255 * rest {
    invariant 0 <= part <= 255

    // One more would be too much, so the first that fits is the root.
    invariant (part + 1) * (510 * whole + part + 1) > 255 * 255 * rest

    part -= 1
  }

  255 * whole + part
}

// How much of a pixel is inside an arc, from 0 for none to 255 for all.
pub spec fn plain_coverage(radius: Int, column: Int, row: Int) -> u8 {
  u8(max(0, min(255 * (radius + 1) - plain_extent(column, row), 255)))
}

pub fn coverage(radius: Depth, column: Depth, row: Depth) -> u8 {
  require column <= radius, row <= radius
  claim result == plain_coverage(radius, column, row)

  if column == 0 or row == 0 { return 255 }

  // Most pixels are well inside or outside the arc, and need no square root.
  proof compare_extent(column, row, radius)
  (across, down) = (2 * column - 1, 2 * row - 1)
  squared = u64(across * across) + u64(down * down)  // The very corner is too far out for an Int.
  if squared >= u64((2 * radius + 1) * (2 * radius + 1)) { return 0 }
  if squared <= u64((2 * radius - 1) * (2 * radius - 1)) { return 255 }
  u8(255 * (radius + 1) - extent(column, row))
}

// Returns how many of a row's columns are wholly inside the arc, and how many it touches at all.
pub fn crossing(radius: Depth, row: Depth) -> (Int, Int) {
  require 0 < row <= radius
  claim 0 <= result.0 <= result.1 <= radius + 1
  claim every column in 0..=radius {
    if 0 < plain_coverage(radius, column, row) < 255 { result.0 < column <= result.1 }
  } by {
    if column <= result.0 {
      extent_grows_outward(column, row, result.0, row)
      if result.0 > 0 { compare_extent(result.0, row, radius) }
    } else if column > result.1 {
      extent_grows_outward(result.1 + 1, row, column, row)
      compare_extent(result.1 + 1, row, radius + 1)
    }
  }

  (columns_within(2 * radius - 1, row), columns_within(2 * radius + 1, row))
}

// Returns how many of a row's columns have their centers within a distance, in half pixels.
fn columns_within(distance: Int, row: Depth) -> Int {
  require 0 <= distance < (1 << 31) + 2 * largest_spread
  claim 0 <= result <= (distance + 1) / 2
  claim result == 0 or squared_distance(result, row) <= distance * distance
  claim squared_distance(result + 1, row) > distance * distance

  (max(0, distance * distance - (2 * row - 1) * (2 * row - 1)).isqrt() + 1) / 2
}

// An extent can be compared with a whole number of pixels without taking the root.
pub proof fn compare_extent(column: Int, row: Int, pixels: Int) {
  require column > 0, row > 0, pixels > 0

  spec limit = (2 * pixels - 1) * (2 * pixels - 1)

  claim if squared_distance(column, row) >= limit { plain_extent(column, row) >= 255 * pixels }
  claim if squared_distance(column, row) <= limit { plain_extent(column, row) <= 255 * pixels }
}

// A pixel's extent is at least its column or its row, and at most both together.
pub proof fn bound_extent(column: Int, row: Int) {
  require column >= 0, row >= 0
  claim 255 * max(column, row) <= plain_extent(column, row) <= 255 * (column + row)
}

pub proof fn extent_grows_outward(column: Int, row: Int, outer_column: Int, outer_row: Int) {
  require 0 <= column <= outer_column, 0 <= row <= outer_row
  claim plain_extent(column, row) <= plain_extent(outer_column, outer_row)

  if column > 0 and row > 0 {
    product_grows(2 * column - 1, 2 * column - 1, 2 * outer_column - 1, 2 * outer_column - 1)
  }
}
