// Blurs a rectangle of pixels in both directions. The slider goes down strips of 16 columns, which
// are transposed a tile at a time. It then goes along each band of 16 rows of those tiles, which
// are transposed back. Strips run on all cores, and then bands do.

import hint
import ./slider { History, Slider }
import ./transpose
import ./vectors { Row, Tile, Wide, lanes, row_pixels }

// The picture is `width` pixels of each row, from column `left` on. A row has `stride` bytes.
pub data Layout { left: Size, width: Size, height: Size, stride: Size }
  where width > 0 and height > 0 and 4 * (left + width) <= stride

// Where a tile's top left pixel is in the rows, and how many of its pixels are in the picture.
pub data Spot { x: Size, y: Size, width: Size, height: Size }
  where width <= row_pixels and height <= row_pixels

// Blurs the picture, and passes each run of blurred pixels through `recolor`. Then `put` gets each
// tile of them, along with the whole of the rows that it belongs in.
pub fn blur(
  edit pixels: [u8],
  layout: Layout,
  softness: u8,
  recolor: pure fn(Wide) -> Wide,
  put: pure fn(Tile, Spot, edit [u8]),
) {
  require pixels.size == layout.height * layout.stride

  var strips = List.filled(layout.width.ceil_div(row_pixels), List<Row>())
  strips.parallel_each((i, edit strip) => {
    blur_strip(pixels[4 * layout.left + i * lanes..], layout, softness, edit strip)
  })

  pixels.parallel_chunks(row_pixels * layout.stride, (at, edit band) => {
    blur_band(strips, at / layout.stride, layout, softness, edit band, recolor, put)
  })
}

// Writes a tile's pixels over those in its rows.
pub inline fn copy_tile(tile: Tile, spot: Spot, edit band: [u8], stride: Size) {
  if spot.width == row_pixels {
    for i, row in tile[..spot.height] {
      vectors.store(edit band, 4 * spot.x + i * stride, vectors.load(row, 0))
    }
  } else {
    size = 4 * spot.width
    for i, row in tile[..spot.height] {
      band[4 * spot.x + i * stride..][..size].copy_from(row[..size])
    }
  }
}

// Blurs down the 16 columns that `pixels` starts with, and adds their transposed tiles to `turned`.
simd fn blur_strip(pixels: [u8], layout: Layout, softness: u8, edit turned: List<Row>) {
  turned.reserve_exact(layout.height.round_up(row_pixels))
  var reader = RowReader { pixels, at: 0, step: layout.stride }
  var history = History(softness), tile = vectors.blank_tile()
  var sums = Slider.after_mirror(softness, edit history, () => reader.next())
  for y in 0..layout.height by row_pixels {
    for edit row in tile[..min(row_pixels, layout.height - y)] {
      vectors.store(edit row, 0, vectors.narrow(sums.slide(edit history, reader.next())))
    }

    transpose.colors(tile, (_, column) => turned.push(column))
  }
}

// Reads a strip's rows from the top down. At either end it turns back, as a mirror would show them.
type RowReader { pixels: [u8], at: Int, step: Int }

inline fn RowReader.next(edit self) -> Wide {
  var row = [u8(0); lanes]
  if 0 <= @at <= @pixels.size - lanes {
    @pixels.prefetch(@at + 2 * lanes - 1)  // The next strip will want this.
    for k in 0..lanes { row[k] = @pixels[@at + k] }
  } else {
    hint.cold_path()
    if not 0 <= @at < @pixels.size {
      @step = -@step
      @at += @step
    }

    var padded = [u8(0); lanes]
    for k, byte in @pixels[@at..].first_items(lanes) { padded[k] = byte }
    for k in 0..lanes { row[k] = padded[k] }
  }

  @at += @step
  vectors.widen(row)
}

// Blurs along the rows of `band`, which start at row `top`.
simd fn blur_band(
  strips: [List<Row>],
  top: Size,
  layout: Layout,
  softness: u8,
  edit band: [u8],
  recolor: pure fn(Wide) -> Wide,
  put: pure fn(Tile, Spot, edit [u8]),
) {
  height = min(row_pixels, layout.height - top)
  var reader = ColumnReader { strips, top, width: layout.width, tile: [], next_tile: [] }
  var history = History(softness), tile = vectors.blank_tile(), upright = vectors.blank_tile()
  var sums = Slider.after_mirror(softness, edit history, () => reader.next())
  for x in 0..layout.width by row_pixels {
    spot = Spot { x: layout.left + x, y: top, width: min(row_pixels, layout.width - x), height }
    var wanted_soon = 4 * spot.x + 2 * lanes - 1
    for edit column in tile[..spot.width] {
      band.prefetch(wanted_soon)
      wanted_soon += layout.stride
      blurred = sums.slide(edit history, reader.next())
      vectors.store(edit column, 0, vectors.narrow(recolor(blurred)))
    }

    transpose.colors(tile, (i, row) => vectors.store(edit upright[i], 0, row))
    put(upright, spot, edit band)
  }
}

// Reads a band's columns from left to right, and turns back at either end too. The next is number
// `at` of the tile that starts at column `left`.
type ColumnReader {
  strips: [List<Row>],
  top: Size,
  width: Size,
  tile: [Row],
  next_tile: [Row],
  left: Size = 0,
  at: Int = 0,
  step: Int where -1 <= it <= 1 = 1,
}

inline fn ColumnReader.next(edit self) -> Wide {
  if not 0 <= @at < @tile.size { @change_tile() }

  @next_tile.prefetch(@at)
  column = vectors.load(@tile[@at], 0)
  @at += @step
  vectors.widen(column)
}

inline fn ColumnReader.change_tile(edit self) {
  var x = @left + @at
  if not 0 <= x < @width {
    @step = -@step
    x += @step
  }

  number = x / row_pixels
  @left = number * row_pixels
  @at = x - @left
  @tile = @strips[number][@top..@top + min(row_pixels, @width - @left)]
  @next_tile = @strips[min(number + 1, @strips.size - 1)][@top..]
}
