// Words for claims about rows of pixels that are stored one after another, `stride` bytes apart.

// A byte's pixel, and its channel in that.
pub spec data Site { x: Int, y: Int, channel: Int }

// A pixel's four bytes.
pub spec data Pixel { red: u8, green: u8, blue: u8, alpha: u8 }

pub spec fn Pixel.byte(self, channel: Int) -> u8 {
  match channel {
    0 => @red
    1 => @green
    2 => @blue
    else => @alpha
  }
}

// How far into its row a byte is.
pub spec fn offset_of(at: Int, stride: Int) -> Int {
  opaque

  claim 0 <= result and (stride <= 0 or result < stride)

  if stride > 0 and at >= 0 { at % stride } else { 0 }
}

pub spec fn row_of(at: Int, stride: Int) -> Int {
  opaque

  claim result >= 0

  if stride > 0 and at >= 0 { at / stride } else { 0 }
}

// Where a byte is, in rows that start at row `top`.
pub spec fn site_of(at: Int, stride: Int, top: Int) -> Site {
  offset = offset_of(at, stride)
  Site { x: offset / 4, y: top + row_of(at, stride), channel: offset % 4 }
}

// Row `y` has just the `stride` bytes from `y * stride` on.
pub proof fn locate(at: Int, stride: Int, y: Int) {
  require at >= 0, stride > 0
  claim (row_of(at, stride) < y) == (at < y * stride)
  claim (row_of(at, stride) <= y) == (at < y * stride + stride)
  claim if row_of(at, stride) == y { offset_of(at, stride) == at - y * stride }
}

// A byte has the same site in a band as in the whole. The band has `size` bytes from row `top` on.
pub proof fn locate_band(top: Int, size: Int, stride: Int) {
  require top >= 0, stride > 0
  claim every at in top * stride..top * stride + size {
    row_of(at, stride) == top + row_of(at - top * stride, stride)
      and offset_of(at, stride) == offset_of(at - top * stride, stride)
  }
}

// Finds a pixel's four bytes in an image.
pub proof fn locate_pixel(x: Int, y: Int, width: Int, height: Int) {
  require 0 <= x < width, 0 <= y < height

  spec first = 4 * (y * width + x)

  claim 0 <= first and first + 4 <= 4 * width * height
  claim every at in first..first + 4 {
    row_of(at, 4 * width) == y and offset_of(at, 4 * width) == 4 * x + at - first
  }
}

// Cutting `height` rows into chunks of `count` rows' bytes gives whole bands.
pub proof fn locate_chunk(at: Int, size: Int, count: Int, height: Int, stride: Int) {
  require count > 0, stride > 0, 0 <= at < height * stride, at % (count * stride) == 0
  require size == min(count * stride, height * stride - at)

  spec top = at / stride

  claim top * stride == at,
    top % count == 0,
    0 <= top < height,
    size == min(count, height - top) * stride
}

pub proof fn locate_all(height: Int, stride: Int) {
  require stride > 0
  claim every at in 0..height * stride { row_of(at, stride) < height }
}

pub proof fn locate_in_image(at: Int, width: Size, height: Size) {
  require 0 <= at < 4 * width * height
  claim width > 0, row_of(at, 4 * width) < height
}
