// The vectors that the hot loops work on, and how they get to and from memory.
//
// Everything here is copied a lane at a time. That becomes one vector instruction, whereas
// assigning a whole array would keep it in memory, and out of registers.

import ./sites { offset_of, row_of }

// A row is one cache line: 64 bytes, or 16 pixels.
pub const lanes = 64
pub const row_pixels = 16

pub type Row = [u8; lanes]
pub type Lane = Int where 0 <= it < lanes

// A square of pixels.
pub type Tile = [Row; row_pixels]
pub type RowNumber = Int where 0 <= it < row_pixels

pub inline fn blank_tile() -> Tile { [[u8(0); lanes]; row_pixels] }

// A row with 16 bits for each byte: first its even bytes, and then its odd ones. A pixel has two
// neighboring lanes in each half.
pub type Wide = [Half; 2]
pub type Half = [u16; 32]

pub inline fn filled(value: u16) -> Wide {
  claim every half in 0..2 {
    every k in 0..32 { result[half][k] == value }
  }

  var wide = [[u16(0); 32]; 2]
  for half in 0..2 {
    for k in 0..32 { wide[half][k] = value }
  }

  wide
}

pub inline fn copied(wide: Wide) -> Wide {
  claim result == wide

  var out = filled(0)
  for half in 0..2 {
    for k in 0..32 { out[half][k] = wide[half][k] }
  }

  out
}

pub inline fn widen(row: Row) -> Wide {
  claim every half in 0..2 {
    every k in 0..32 { result[half][k] == row[2 * k + half] }
  }

  var wide = [[u16(0); 32]; 2]
  for k in 0..32 { wide[0][k] = row.load_le16(2 * k) & 0xff }
  for k in 0..32 { wide[1][k] = row.load_le16(2 * k) >> 8 }
  wide
}

pub spec fn holds_bytes(wide: Wide) -> Bool {
  every half in 0..2 {
    every k in 0..32 { wide[half][k] <= 255 }
  }
}

// Undoes `widen`, so each lane has to hold a byte.
pub inline fn narrow(wide: Wide) -> Row {
  claim if holds_bytes(wide) {
    every k in 0..lanes { result[k] == wide[k % 2][k / 2] }
  }

  var row = [u8(0); lanes]
  for k in 0..32 { row.store_le16(2 * k, wide[0][k] | (wide[1][k] <<% 8)) }

  row
}

// Returns `value` in the lanes of the first `count` pixels, and 0 in the rest.
pub inline fn first_pixels(count: Int, value: u16) -> Half {
  proved require 0 <= count <= row_pixels
  claim every k in 0..32 {
    result[k] == if k < 2 * count { value } else { 0 }
  }

  lane_count = u16(2 * count)
  var half = [u16(0); 32]
  for k in 0..32 {
    half[k] = if u16(k) < lane_count { value } else { 0 }
  }

  half
}

pub inline fn load(bytes: [u8], at: Int) -> Row {
  require 0 <= at <= bytes.size - lanes
  claim every k in 0..lanes { result[k] == bytes[at + k] }

  var row = [u8(0); lanes]
  for k in 0..lanes { row[k] = bytes[at + k] }
  row
}

pub inline fn store(edit bytes: [u8], at: Int, row: Row) {
  require 0 <= at <= bytes.size - lanes
  claim every j in 0..bytes.size {
    bytes[j] == if at <= j < at + lanes { row[j - at] } else { (old bytes)[j] }
  }

  for k in 0..lanes { bytes[at + k] = row[k] }
}

// A change to each of a tile's rows.
pub trait RowChange {
  // What byte `k` of row `i` becomes.
  spec byte(self, i: RowNumber, k: Lane, under: u8) -> u8

  // Whether the change's own lanes are in range for row `i`.
  spec has_row(self, i: RowNumber) -> Bool

  // What all of row `i` becomes.
  row(self, i: RowNumber, under: Row) -> Row uses nothing
    claim if @has_row(i) {
      every k in 0..lanes { result[k] == @byte(i, k, under[k]) }
    }
}

// Changes `count` rows, which start at byte `first` and are `stride` apart. Rows may overlap, or
// run past the end of the bytes.
pub inline fn change_rows<C: RowChange>(
  edit bytes: [u8],
  first: Size,
  stride: Size,
  count: Int,
  change: C,
) {
  require count <= row_pixels
  proved require bytes.size == count * stride

  // The change has to keep the bytes by which a row overhangs the picture's right side.
  proved require stays_in_rows(change, first, stride, count)
  claim are_changed(change, old bytes, bytes, first, stride, count)

  var i = 0, at: Int = first
  while i < count and at <= bytes.size - lanes {
    invariant at == first + i * stride and 0 <= i <= max(count, 0)
    invariant are_changed(change, old bytes, bytes, first, stride, i)

    spec so_far = bytes
    bytes.prefetch(at + 2 * lanes)  // The processor doesn't follow so many rows by itself.
    store(edit bytes, at, change.row(i, load(bytes, at)))
    proof one_more_row(change, old bytes, so_far, bytes, first, stride, i)
    i += 1
    at += stride
  }

  while i < count {
    invariant at == first + i * stride and 0 <= i <= max(count, 0)

    spec so_far = bytes
    var padded = copy bytes[at..]
    padded.grow_to(lanes, 0)
    store(edit padded, 0, change.row(i, load(padded, 0)))
    bytes[at..].copy_from(padded[..bytes.size - at])
    proof one_more_row(change, old bytes, so_far, bytes, first, stride, i)
    i += 1
    at += stride
  }
}

pub spec fn stays_in_rows<C: RowChange>(change: C, first: Int, stride: Int, count: Int) -> Bool {
  0 <= first < stride and count <= row_pixels and every i in 0..count {
    change.has_row(i) and every k in stride - first..lanes {
      every under: u8 { change.byte(i, k, under) == under }
    }
  }
}

// Whether the first `count` rows have been changed, and nothing else.
pub spec fn are_changed<C: RowChange>(
  change: C,
  before: [u8],
  after: [u8],
  first: Int,
  stride: Int,
  count: Int,
) -> Bool {
  before.size == after.size and count <= row_pixels and every j in 0..after.size {
    (i, k) = (row_of(j, stride), offset_of(j, stride) - first)
    after[j] == if i < count and 0 <= k < lanes { change.byte(i, k, before[j]) } else { before[j] }
  }
}

proof fn one_more_row<C: RowChange>(
  change: C,
  before: [u8],
  so_far: [u8],
  after: [u8],
  first: Int,
  stride: Int,
  i: Int,
) {
  spec at = first + i * stride

  require i >= 0, after.size == so_far.size, stays_in_rows(change, first, stride, i + 1)
  require are_changed(change, before, so_far, first, stride, i)
  require every j in 0..after.size {
    after[j] == if at <= j < at + lanes { change.byte(i, j - at, so_far[j]) } else { so_far[j] }
  }

  claim are_changed(change, before, after, first, stride, i + 1)
}
