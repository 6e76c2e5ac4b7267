// Turns a strip's columns into rows, a square block at a time, in vector registers.

import ./vectors { Row, Tile, lanes }

pub const block_side = 16

// Calls `put` with the number and the pixels of each of a tile's columns.
pub inline fn colors(rows: Tile, put: fn(Int, Row)) {
  var block = [[u32(0); 16]; 16], turned = [[u32(0); 16]; 16]
  for i in 0..16 {
    for k in 0..16 { block[i][k] = rows[i].load_le32(4 * k) }
  }

  for i in 0..16 {
    for k in 0..16 { turned[i][k] = block[k][i] }
  }

  for i in 0..16 {
    var column = [u8(0); lanes]
    for k in 0..16 { column.store_le32(4 * k, turned[i][k]) }
    put(i, column)
  }
}

pub inline fn tile(rows: Tile) -> Tile {
  var columns = vectors.blank_tile()
  colors(rows, (i, column) => vectors.store(edit columns[i], 0, column))
  columns
}

// Writes a strip's first columns of bytes as the rows of `out`. Both have a whole number of blocks.
pub simd fn bytes(rows: [Row], edit out: [u8], stride: Size) {
  quarters = out.size / (block_side * stride)
  for y in 0..rows.size by 16 {
    for quarter in 0..quarters {
      byte_block(rows[y..y + 16], 16 * quarter, edit out[16 * quarter * stride + y..], stride)
    }
  }
}

inline fn byte_block(rows: [Row], at: Size, edit out: [u8], stride: Size) {
  require rows.size == 16, at <= lanes - 16, 15 * stride + 16 <= out.size

  var block = [[u8(0); 16]; 16], turned = [[u8(0); 16]; 16]
  for i in 0..16 {
    for k in 0..16 { block[i][k] = rows[i][at + k] }
  }

  for i in 0..16 {
    for k in 0..16 { turned[i][k] = block[k][i] }
  }

  for i in 0..16 {
    for k in 0..16 { out[i * stride + k] = turned[i][k] }
  }
}
