// Turns a strip's columns into rows, a square block at a time, in vector registers.

import ./vectors { Row, Tile, lanes }

pub const block_side = 16

// Whether a row has the pixels of a tile's column `x`.
pub spec fn is_column(column: Row, rows: Tile, x: Int) -> Bool {
  0 <= x < 16 and every k in 0..lanes { column[k] == rows[k / 4][4 * x + k % 4] }
}

// A tile with a word for each pixel.
pub type Words = [[u32; 16]; 16]

pub spec fn byte_of(word: u32, channel: Int) -> u8 {
  opaque

  word.le_bytes()[channel.floor_mod(4)]
}

// Returns a tile's columns. `row` gives the bytes of each.
pub inline fn colors(rows: Tile) -> Words {
  claim every x in 0..16 {
    every k in 0..lanes {
      byte_of(result[x][k / 4], k % 4) == rows[k / 4][4 * x + k % 4]
    }
  }

  var block = [[u32(0); 16]; 16], turned = [[u32(0); 16]; 16]
  for i in 0..16 {
    for k in 0..16 { block[i][k] = word(rows[i], k) }
  }

  for i in 0..16 {
    for k in 0..16 { turned[i][k] = block[k][i] }
  }

  turned
}

inline fn word(bytes: Row, x: Int) -> u32 {
  require 0 <= x < 16
  claim every channel in 0..4 { byte_of(result, channel) == bytes[4 * x + channel] } by {
    unfold byte_of(result, channel)
  }

  bytes.load_le32(4 * x)
}

pub inline fn row(words: [u32; 16]) -> Row {
  claim every k in 0..lanes { result[k] == byte_of(words[k / 4], k % 4) }

  var bytes = [u8(0); lanes]
  for x in 0..16 {
    invariant every k in 0..4 * x { bytes[k] == byte_of(words[k / 4], k % 4) }

    bytes.store_le32(4 * x, words[x])
    prove every channel in 0..4 { bytes[4 * x + channel] == byte_of(words[x], channel) } by {
      unfold byte_of(words[x], channel)
    }
  }

  bytes
}

pub inline fn tile(rows: Tile) -> Tile {
  claim every x in 0..16 { is_column(result[x], rows, x) }

  var columns = vectors.blank_tile()
  turned = colors(rows)
  for x in 0..16 {
    invariant every done in 0..x { is_column(columns[done], rows, done) }

    vectors.store(edit columns[x], 0, row(turned[x]))
  }

  columns
}

// Writes a strip's first columns of bytes as the rows of `out`. Both have a whole number of blocks.
pub simd fn bytes(rows: [Row], edit out: [u8], stride: Size) {
  quarters = out.size / (block_side * stride)
  for y in 0..rows.size by 16 {
    for quarter in 0..quarters {
      byte_block(rows[y..y + 16], 16 * quarter, edit out[16 * quarter * stride + y..], stride)
    }
  }
}

inline fn byte_block(rows: [Row], at: Size, edit out: [u8], stride: Size) {
  require rows.size == 16, at <= lanes - 16, 15 * stride + 16 <= out.size

  var block = [[u8(0); 16]; 16], turned = [[u8(0); 16]; 16]
  for i in 0..16 {
    for k in 0..16 { block[i][k] = rows[i][at + k] }
  }

  for i in 0..16 {
    for k in 0..16 { turned[i][k] = block[k][i] }
  }

  for i in 0..16 {
    for k in 0..16 { out[i * stride + k] = turned[i][k] }
  }
}
