// Blurs a rectangle of pixels in both directions. One routine blurs columns and writes them as
// rows, so running it twice blurs both ways and turns the picture upright again.
//
// A pixel has `depth` bytes, which is 4 for a color and 1 for a silhouette.

import ./boxes
import ./strip { Row, lanes }
import ./transpose

// The width and height are in pixels, and the stride is the number of bytes from row to row.
pub data Layout { width: Size, height: Size, stride: Size } where width > 0 and height > 0

// A picture that has been blurred down its columns, and transposed. It no longer needs the pixels
// that it came from, so `finish` can write over them.
pub type HalfBlurred<depth> { pixels: List<u8>, layout: Layout, softness: u8 }

pub fn start<depth>(pixels: [u8], layout: Layout, softness: u8) -> HalfBlurred<depth> {
  require pixels.size >= (layout.height - 1) * layout.stride + layout.width * depth

  stride = transposed_stride<depth>(layout)
  var turned = List.filled(layout.width.round_up(lanes / depth) * stride, u8(0))
  turned.parallel_chunks(lanes / depth * stride, (at, edit band) => {
    blur_strip<depth>(pixels, layout, at / stride, softness, edit band)
  })

  turned_layout = Layout { width: layout.height, height: layout.width, stride }
  HalfBlurred { pixels: turned, layout: turned_layout, softness }
}

// Blurs in the other direction, and calls `put` with each row's number, its blurred pixels, and the
// row of `out` that has that number. `out` has as many rows as the picture, of `out_stride` bytes.
pub fn HalfBlurred.finish(
  self,
  edit out: [u8],
  out_stride: Size,
  put: pure fn(Size, [u8], edit [u8]),
) {
  require out.size == @layout.width * out_stride

  stride = transposed_stride<depth>(@layout)
  out.parallel_chunks(lanes / depth * out_stride, (at, edit out_band) => {
    top = at / out_stride
    var band = List.filled(lanes / depth * stride, u8(0))
    blur_strip<depth>(@pixels, @layout, top, @softness, edit band)
    for i in 0..out_band.size / out_stride {
      put(
        top + i,
        band.chunk(i, stride)[..@layout.height * depth],
        edit out_band.chunk(i, out_stride),
      )
    }
  })
}

// A transposed row is padded to an odd number of cache lines. With a power of two, the rows of a
// strip would all compete for the same few places in the cache.
fn transposed_stride<depth>(layout: Layout) -> Size {
  ((layout.height * depth).ceil_div(lanes) | 1) * lanes
}

// Blurs the lanes / depth columns that start at `left`, and writes them as the rows of `band`.
// Whatever lies past the picture's edge there is padding, and is never shown.
fn blur_strip<depth>(pixels: [u8], layout: Layout, left: Size, softness: u8, edit band: [u8]) {
  margin = boxes.reach(softness)
  padded_height = layout.height.round_up(lanes / depth)
  var rows = List.filled(padded_height + 2 * margin, [u8(0); lanes])

  size = min(lanes, (layout.width - left) * depth)
  load(pixels[left * depth..], layout.stride, size, edit rows[margin..margin + layout.height])
  strip.blur(edit rows[..layout.height + 2 * margin], softness)
  transpose.columns_to_rows<depth>(
    rows[..padded_height],
    edit band,
    transposed_stride<depth>(layout),
  )
}

// Copies the first `size` bytes of each row of pixels.
simd fn load(pixels: [u8], stride: Size, size: Size, edit rows: [Row]) {
  require size <= lanes

  for y, edit row in rows {
    at = y * stride
    pixels.prefetch(at + 2 * lanes - 1)  // The next strip will want this.
    if size == lanes {
      row.copy_from(pixels[at..at + lanes])  // A fixed size makes this a vector move, not a call.
    } else {
      row[..size].copy_from(pixels[at..at + size])
    }
  }
}
