// The vectors that the hot loops work on, and how they get to and from memory.
//
// Everything here is copied a lane at a time. That becomes one vector instruction, whereas
// assigning a whole array would keep it in memory, and out of registers.

// A row is one cache line: 64 bytes, or 16 pixels.
pub const lanes = 64
pub const row_pixels = 16

pub type Row = [u8; lanes]

// A square of pixels.
pub type Tile = [Row; row_pixels]

pub inline fn blank_tile() -> Tile { [[u8(0); lanes]; row_pixels] }

// A row with 16 bits for each byte: first its even bytes, and then its odd ones. A pixel has two
// neighboring lanes in each half.
pub type Wide = [Half; 2]
pub type Half = [u16; 32]

pub inline fn filled(value: u16) -> Wide {
  var wide = [[u16(0); 32]; 2]
  for half in 0..2 {
    for k in 0..32 { wide[half][k] = value }
  }

  wide
}

pub inline fn copied(wide: Wide) -> Wide {
  var out = filled(0)
  for half in 0..2 {
    for k in 0..32 { out[half][k] = wide[half][k] }
  }

  out
}

pub inline fn widen(row: Row) -> Wide {
  var wide = [[u16(0); 32]; 2]
  for k in 0..32 { wide[0][k] = row.load_le16(2 * k) & 0xff }
  for k in 0..32 { wide[1][k] = row.load_le16(2 * k) >> 8 }
  wide
}

// Undoes `widen`, so each lane has to hold a byte.
pub inline fn narrow(wide: Wide) -> Row {
  var row = [u8(0); lanes]
  for k in 0..32 { row.store_le16(2 * k, wide[0][k] | (wide[1][k] <<% 8)) }
  row
}

// Returns `value` in the lanes of the first `count` pixels, and 0 in the rest.
pub inline fn first_pixels(count: Int, value: u16) -> Half {
  claim every k in 0..32 {
    result[k] == if k < 2 * count { value } else { 0 }
  }

  lane_count = u16(2 * count)
  var half = [u16(0); 32]
  for k in 0..32 {
    half[k] = if u16(k) < lane_count { value } else { 0 }
  }

  half
}

pub inline fn load(bytes: [u8], at: Int) -> Row {
  require 0 <= at <= bytes.size - lanes

  var row = [u8(0); lanes]
  for k in 0..lanes { row[k] = bytes[at + k] }
  row
}

pub inline fn store(edit bytes: [u8], at: Int, row: Row) {
  require 0 <= at <= bytes.size - lanes

  for k in 0..lanes { bytes[at + k] = row[k] }
}

// Replaces `count` rows, which start at byte `first` and are `stride` apart, with what `change`
// makes of each one's number and bytes. Rows may overlap, or run past the end of the bytes.
pub inline fn change_rows(
  edit bytes: [u8],
  first: Size,
  stride: Size,
  count: Int,
  change: fn(Int, Row) -> Row,
) {
  require count <= row_pixels

  var i = 0, at: Int = first
  while i < count and at <= bytes.size - lanes {
    bytes.prefetch(at + 2 * lanes)  // The processor doesn't follow so many rows by itself.
    store(edit bytes, at, change(i, load(bytes, at)))
    i += 1
    at += stride
  }

  while i < count {
    var padded = copy bytes[at..]
    padded.grow_to(lanes, 0)
    store(edit padded, 0, change(i, load(padded, 0)))
    bytes[at..].copy_from(padded[..bytes.size - at])
    i += 1
    at += stride
  }
}
