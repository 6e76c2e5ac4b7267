// Turns a strip's columns into rows, a square block at a time, in vector registers.

import ./sites { offset_of, row_of }
import ./vectors { Row, Tile, lanes }

pub const block_side = 16

// Whether a row has the pixels of a tile's column `x`.
pub spec fn is_column(column: Row, rows: Tile, x: Int) -> Bool {
  0 <= x < 16 and every k in 0..lanes { column[k] == rows[k / 4][4 * x + k % 4] }
}

// A tile with a word for each pixel.
pub type Words = [[u32; 16]; 16]

pub spec fn byte_of(word: u32, channel: Int) -> u8 {
  opaque

  word.le_bytes()[channel.floor_mod(4)]
}

// Returns a tile's columns, with a word for each pixel.
pub inline fn columns(rows: Tile) -> Words {
  claim every x in 0..16 {
    every k in 0..lanes {
      byte_of(result[x][k / 4], k % 4) == rows[k / 4][4 * x + k % 4]
    }
  }

  var block = [[u32(0); 16]; 16], turned = [[u32(0); 16]; 16]
  for i in 0..16 {
    for k in 0..16 { block[i][k] = word(rows[i], k) }
  }

  for i in 0..16 {
    for k in 0..16 { turned[i][k] = block[k][i] }
  }

  turned
}

inline fn word(bytes: Row, x: Int) -> u32 {
  require 0 <= x < 16
  claim every channel in 0..4 { byte_of(result, channel) == bytes[4 * x + channel] }

  bytes.load_le32(4 * x)
}

// Returns the bytes of 16 words.
pub inline fn row(words: [u32; 16]) -> Row {
  claim every k in 0..lanes { result[k] == byte_of(words[k / 4], k % 4) }

  var bytes = [u8(0); lanes]
  for x in 0..16 { bytes.store_le32(4 * x, words[x]) }

  bytes
}

// Returns the tile transposed.
pub inline fn tile(rows: Tile) -> Tile {
  claim every x in 0..16 { is_column(result[x], rows, x) }

  var turned = vectors.blank_tile()
  words = columns(rows)
  for x in 0..16 { vectors.store(edit turned[x], 0, row(words[x])) }

  turned
}

// Writes a strip's first columns of bytes as the rows of `out`. Both have a whole number of blocks.
pub simd fn bytes(rows: [Row], edit out: [u8], column_count: Size, stride: Size) {
  proved require 0 < rows.size <= stride,
    rows.size % block_side == 0,
    out.size == column_count * stride
  proved require column_count <= lanes, column_count % block_side == 0
  claim every j in 0..out.size {
    row_of(j, stride) < column_count and is_turned(rows, out, stride, j)
  }

  for quarter in 0..column_count / block_side {
    invariant every j in 0..out.size {
      row_of(j, stride) >= 16 * quarter or is_turned(rows, out, stride, j)
    }

    x = 16 * quarter
    for block in 0..rows.size / block_side {
      invariant every j in 0..out.size {
        row_of(j, stride) >= (if offset_of(j, stride) < 16 * block { x + 16 } else { x })
          or is_turned(rows, out, stride, j)
      }

      y = 16 * block
      byte_block(rows[y..y + 16], x, edit out[x * stride + y..], stride)
    }
  }
}

pub spec fn is_turned(rows: [Row], out: [u8], stride: Int, j: Int) -> Bool {
  (x, y) = (row_of(j, stride), offset_of(j, stride))
  0 <= j < out.size and x < lanes and (y >= rows.size or out[j] == rows[y][x])
}

type Block = [[u8; 16]; 16]

inline fn byte_block(rows: [Row], at: Size, edit out: [u8], stride: Size) {
  require rows.size == 16, at <= lanes - 16, 15 * stride + 16 <= out.size
  proved require stride >= 16
  claim every j in 0..out.size {
    (x, y) = (row_of(j, stride), offset_of(j, stride))
    out[j] == if x < 16 and y < 16 { rows[y][at + x] } else { (old out)[j] }
  }

  turned = turned_block(rows, at)
  for i in 0..16 {
    invariant every j in 0..out.size {
      (x, y) = (row_of(j, stride), offset_of(j, stride))
      out[j] == if x < i and y < 16 { turned[x][y] } else { (old out)[j] }
    }

    store_run(edit out, i * stride, turned[i])
  }
}

inline fn turned_block(rows: [Row], at: Size) -> Block {
  require rows.size == 16, at <= lanes - 16
  claim every x in 0..16 {
    every y in 0..16 { result[x][y] == rows[y][at + x] }
  }

  var block = [[u8(0); 16]; 16], turned = [[u8(0); 16]; 16]
  for i in 0..16 {
    for k in 0..16 { block[i][k] = rows[i][at + k] }
  }

  for i in 0..16 {
    for k in 0..16 { turned[i][k] = block[k][i] }
  }

  turned
}

pub inline fn store_run(edit out: [u8], at: Int, run: [u8; 16]) {
  require 0 <= at <= out.size - 16
  claim every j in 0..out.size {
    out[j] == if at <= j < at + 16 { run[j - at] } else { (old out)[j] }
  }

  for k in 0..16 { out[at + k] = run[k] }
}
