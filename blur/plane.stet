// Blurs a rectangle of pixels in both directions. The slider goes down strips of 16 columns, which
// are transposed a tile at a time. It then goes along each band of 16 rows of those tiles, which
// are transposed back. Strips run on all cores, and then bands do.

import hint
import ./slider { History, Slider, Unpacked }
import ./transpose
import ./vectors { Row, Tile, lanes, row_pixels }

// The picture is `width` pixels of each row, from column `left` on. A row has `stride` bytes.
pub data Layout { left: Size, width: Size, height: Size, stride: Size }
  where width > 0 and height > 0 and 4 * (left + width) <= stride

// Where a tile's top left pixel is in the rows, and how many of its pixels are in the picture.
pub data Spot { x: Size, y: Size, width: Size, height: Size }
  where width <= row_pixels and height <= row_pixels

// Blurs the picture, and passes each run of blurred pixels through `recolor`. Then `put` gets each
// tile of them, still transposed, along with the whole of the rows that it belongs in.
pub fn blur(
  edit pixels: [u8],
  layout: Layout,
  softness: u8,
  recolor: pure fn(Unpacked) -> Unpacked,
  put: pure fn(Tile, Spot, edit [u8]),
) {
  require pixels.size == layout.height * layout.stride

  var strips = List.filled(layout.width.ceil_div(row_pixels), List<Row>())
  strips.parallel_each((i, edit strip) => {
    blur_strip(pixels[4 * layout.left + i * lanes..], layout, softness, edit strip)
  })

  pixels.parallel_chunks(row_pixels * layout.stride, (at, edit band) => {
    blur_band(strips, at / layout.stride, layout, softness, edit band, recolor, put)
  })
}

// Writes a transposed tile's pixels over those in its rows.
pub inline fn copy_tile(turned: Tile, spot: Spot, edit band: [u8], stride: Size) {
  if spot.width == row_pixels and spot.height == row_pixels {
    edit rows = band[4 * spot.x..][..(row_pixels - 1) * stride + lanes]
    transpose.colors(turned, (i, row) => vectors.store(edit rows, i * stride, row))
  } else {
    copy_partial_tile(turned, spot, edit band, stride)
  }
}

simd fn copy_partial_tile(turned: Tile, spot: Spot, edit band: [u8], stride: Size) {
  hint.no_inline()
  tile = transpose.tile(turned)
  size = u8(4 * spot.width)
  vectors.change_rows(edit band, 4 * spot.x, stride, spot.height, (i, under) => {
    var row = vectors.load(tile[i], 0)
    for k in 0..lanes {
      row[k] = if u8(k) < size { row[k] } else { under[k] }
    }

    row
  })
}

// Blurs down the 16 columns that `pixels` starts with, and adds their transposed tiles to `turned`.
simd fn blur_strip(pixels: [u8], layout: Layout, softness: u8, edit turned: List<Row>) {
  turned.reserve_exact(layout.height.round_up(row_pixels))
  var reader = RowReader { pixels, at: 0, step: layout.stride }
  var history = History(softness), tile = vectors.blank_tile()
  var sums = Slider.after_mirror(softness, edit history, () => reader.next())
  for y in 0..layout.height by row_pixels {
    for i, edit row in tile[..min(row_pixels, layout.height - y)] {
      turned.prefetch(y + i + 8)
      vectors.store(edit row, 0, slider.pack(sums.slide(edit history, reader.next())))
    }

    transpose.colors(tile, (_, column) => turned.push(column))
  }
}

// Reads a strip's rows from the top down. At either end it turns back, as a mirror would show them.
type RowReader { pixels: [u8], at: Int, step: Int where -(1 << 56) <= it <= 1 << 56 }

inline fn RowReader.next(edit self) -> Row {
  var row = [u8(0); lanes]
  if 0 <= @at <= @pixels.size - lanes {
    @pixels.prefetch(@at + 8 * @step)
    @pixels.prefetch(@at + 8 * @step + lanes - 1)
    for k in 0..lanes { row[k] = @pixels[@at + k] }
  } else {
    hint.cold_path()
    if not 0 <= @at < @pixels.size {
      @step = -@step
      @at += @step
    }

    var padded = [u8(0); lanes]
    for k, byte in @pixels[@at..].first_items(lanes) { padded[k] = byte }
    for k in 0..lanes { row[k] = padded[k] }
  }

  @at += @step
  row
}

// Blurs along the rows of `band`, which start at row `top`.
simd fn blur_band(
  strips: [List<Row>],
  top: Size,
  layout: Layout,
  softness: u8,
  edit band: [u8],
  recolor: pure fn(Unpacked) -> Unpacked,
  put: pure fn(Tile, Spot, edit [u8]),
) {
  height = min(row_pixels, layout.height - top)
  var reader = ColumnReader { strips, top, width: layout.width, tile: [], next_tile: [] }
  var history = History(softness), tile = vectors.blank_tile()
  var sums = Slider.after_mirror(softness, edit history, () => reader.next())
  for x in 0..layout.width by row_pixels {
    spot = Spot { x: layout.left + x, y: top, width: min(row_pixels, layout.width - x), height }
    var wanted_soon = 4 * spot.x + 2 * lanes - 1
    for edit column in tile[..spot.width] {
      band.prefetch(wanted_soon)
      wanted_soon += layout.stride
      blurred = sums.slide(edit history, reader.next())
      vectors.store(edit column, 0, slider.pack(recolor(blurred)))
    }

    put(tile, spot, edit band)
  }
}

// Reads a band's columns from left to right, and turns back at either end too. The next is number
// `at` of the tile that starts at column `left`.
type ColumnReader {
  strips: [List<Row>],
  top: Size,
  width: Size,
  tile: [Row],
  next_tile: [Row],
  left: Size = 0,
  at: Int = 0,
  step: Int where -1 <= it <= 1 = 1,
}

inline fn ColumnReader.next(edit self) -> Row {
  if not 0 <= @at < @tile.size { @change_tile() }

  @next_tile.prefetch(@at)
  column = vectors.load(@tile[@at], 0)
  @at += @step
  column
}

inline fn ColumnReader.change_tile(edit self) {
  var x = @left + @at
  if not 0 <= x < @width {
    @step = -@step
    x += @step
  }

  number = x / row_pixels
  @left = number * row_pixels
  @at = x - @left
  @tile = @strips[number][@top..@top + min(row_pixels, @width - @left)]
  @next_tile = @strips[min(number + 1, @strips.size - 1)][@top..]
}
