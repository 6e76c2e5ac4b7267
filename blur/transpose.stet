// Turns a strip's columns into rows, a square block at a time, in vector registers.
//
// A pixel has `depth` bytes, which is 4 for a color and 1 for a silhouette.

import ./strip { Row, lanes }

pub const block_side = 16

// Writes each of the strip's lanes / depth columns of pixels as a row of `out`. The strip's height
// has to be a multiple of its width in pixels, so that there are no partial blocks.
pub fn columns_to_rows<depth>(rows: [Row], edit out: [u8], stride: Size) {
  require depth == 1 or depth == 4, rows.size % (lanes / depth) == 0
  require rows.size * depth <= stride, out.size == lanes / depth * stride

  if depth == 4 { colors(rows, edit out, stride) } else { bytes(rows, edit out, stride) }
}

simd fn colors(rows: [Row], edit out: [u8], stride: Size) {
  for y in 0..rows.size by 8 {
    for half in 0..2 {
      color_block(rows[y..y + 8], 32 * half, edit out[8 * half * stride + 4 * y..], stride)
    }
  }
}

inline fn color_block(rows: [Row], at: Size, edit out: [u8], stride: Size) {
  require rows.size == 8, at <= lanes - 32, 7 * stride + 32 <= out.size

  var block = [[u32(0); 8]; 8], turned = [[u32(0); 8]; 8]
  for i in 0..8 {
    for k in 0..8 { block[i][k] = rows[i].load_le32(at + 4 * k) }
  }

  for i in 0..8 {
    for k in 0..8 { turned[i][k] = block[k][i] }
  }

  for i in 0..8 {
    for k in 0..8 { out.store_le32(i * stride + 4 * k, turned[i][k]) }
  }
}

// Writes a strip's first columns of bytes as the rows of `out`. Both have a whole number of blocks.
pub simd fn bytes(rows: [Row], edit out: [u8], stride: Size) {
  quarters = out.size / (block_side * stride)
  for y in 0..rows.size by 16 {
    for quarter in 0..quarters {
      byte_block(rows[y..y + 16], 16 * quarter, edit out[16 * quarter * stride + y..], stride)
    }
  }
}

inline fn byte_block(rows: [Row], at: Size, edit out: [u8], stride: Size) {
  require rows.size == 16, at <= lanes - 16, 15 * stride + 16 <= out.size

  var block = [[u8(0); 16]; 16], turned = [[u8(0); 16]; 16]
  for i in 0..16 {
    for k in 0..16 { block[i][k] = rows[i][at + k] }
  }

  for i in 0..16 {
    for k in 0..16 { turned[i][k] = block[k][i] }
  }

  for i in 0..16 {
    for k in 0..16 { out[i * stride + k] = turned[i][k] }
  }
}
