// Blurs a rectangle of pixels in both directions. The slider goes down strips of 16 columns, which
// are transposed a tile at a time. It then goes along each band of 16 rows of those tiles, which
// are transposed back. Strips run on all cores, and then bands do.
//
// A large picture is done in slabs of rows, so that there's never a whole transposed copy of it.

import ./slider { History, Slider, Unpacked }
import ./strip { ColumnReader, Strip }
import ./transpose
import ./vectors { Tile, lanes, row_pixels }

// The picture is `width` pixels of each row, from column `left` on. A row has `stride` bytes.
pub data Layout { left: Size, width: Size, height: Size, stride: Size }
  where width > 0 and height > 0 and 4 * (left + width) <= stride

// Where a tile's top left pixel is in the rows, and how many of its pixels are in the picture.
pub data Spot { x: Size, y: Size, width: Size, height: Size }
  where width <= row_pixels and height <= row_pixels

// Blurs the picture, and passes each run of blurred pixels through `recolor`. Then `put` gets each
// tile of them, still transposed, along with the whole of the rows that it belongs in.
pub fn blur(
  edit pixels: [u8],
  layout: Layout,
  softness: u8,
  recolor: pure fn(Unpacked) -> Unpacked,
  put: pure fn(Tile, Spot, edit [u8]),
  slab_bytes: Size = 8 << 20,
) {
  require pixels.size == layout.height * layout.stride, slab_bytes > 0

  // Strips start at multiples of 16 pixels, which in most images are the starts of cache lines.
  first_strip = layout.left / row_pixels
  strip_count = (layout.left + layout.width).ceil_div(row_pixels) - first_strip
  var strips = List.filled_by(strip_count, _ => Strip())
  bounds = slab_bounds(layout, softness, slab_bytes)
  for slab in 1..bounds.size {
    (top, bottom) = (bounds[slab - 1], bounds[slab])
    strips.parallel_each((i, edit each_strip) => {
      each_strip.blur_slab(
        pixels[(first_strip + i) * lanes..],
        layout.stride,
        softness,
        bottom - top,
      )
      if bottom == layout.height { each_strip.finish() }
    })

    edit slab_pixels = pixels[top * layout.stride..bottom * layout.stride]
    slab_pixels.parallel_chunks(row_pixels * layout.stride, (at, edit band) => {
      blur_band(strips, top, at / layout.stride, layout, softness, edit band, recolor, put)
    })
  }
}

// Returns the rows at which slabs start, and then the height. The first slab is the largest, so
// that the strips' lists never grow.
//
// The mirror below the picture shows its last `lag` rows, which therefore have to be in the last
// slab, or they'd be overwritten first.
fn slab_bounds(layout: Layout, softness: u8, slab_bytes: Size) -> List<Size> {
  bands = layout.height.ceil_div(row_pixels)
  most = bands / (slider.lag(softness).ceil_div(row_pixels) + 1)
  count = max(1, min((4 * layout.width * layout.height).ceil_div(slab_bytes), most))
  List.filled_by(count + 1, i => min((i * bands).ceil_div(count) * row_pixels, layout.height))
}

// Writes a transposed tile's pixels over those in its rows.
pub inline fn copy_tile(turned: Tile, spot: Spot, edit band: [u8], stride: Size) {
  if spot.width == row_pixels and spot.height == row_pixels {
    edit rows = band[4 * spot.x..][..(row_pixels - 1) * stride + lanes]
    transpose.colors(turned, (i, row) => vectors.store(edit rows, i * stride, row))
  } else {
    copy_partial_tile(turned, spot, edit band, stride)
  }
}

simd fn copy_partial_tile(turned: Tile, spot: Spot, edit band: [u8], stride: Size) {
  tile = transpose.tile(turned)
  size = u8(4 * spot.width)
  vectors.change_rows(edit band, 4 * spot.x, stride, spot.height, (i, under) => {
    var row = vectors.load(tile[i], 0)
    for k in 0..lanes {
      row[k] = if u8(k) < size { row[k] } else { under[k] }
    }

    row
  })
}

// Blurs along the rows of `band`, which start at row `top` of their slab.
simd fn blur_band(
  strips: [Strip],
  slab_top: Size,
  top: Size,
  layout: Layout,
  softness: u8,
  edit band: [u8],
  recolor: pure fn(Unpacked) -> Unpacked,
  put: pure fn(Tile, Spot, edit [u8]),
) {
  height = min(row_pixels, layout.height - slab_top - top)
  start = layout.left % row_pixels
  var reader = ColumnReader(strips, top, start, start + layout.width)
  var history = History(softness), tile = vectors.blank_tile()
  var sums = Slider.after_mirror(softness, edit history, () => reader.next())
  for x in 0..layout.width by row_pixels {
    spot = Spot {
      x: layout.left + x,
      y: slab_top + top,
      width: min(row_pixels, layout.width - x),
      height,
    }

    var wanted_soon = 4 * spot.x + 2 * lanes - 1
    for edit column in tile[..spot.width] {
      band.prefetch(wanted_soon)
      wanted_soon += layout.stride
      blurred = sums.slide(edit history, reader.next())
      vectors.store(edit column, 0, slider.pack(recolor(blurred)))
    }

    put(tile, spot, edit band)
  }
}
