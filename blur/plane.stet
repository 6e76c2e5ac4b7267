// Blurs a rectangle of pixels in both directions. The slider goes down strips of 16 columns, which
// are transposed a tile at a time. It then goes along each band of 16 rows of those tiles, which
// are transposed back. Strips run on all cores, and then bands do.
//
// A large picture is done in slabs of rows, so that there's never a whole transposed copy of it.

part plane_plain, plane_proofs

import ./hills
import ./lines { Line }
import ./sites { Pixel, Site, site_of }
import ./slider { History, Slider, Source, Track, Unpacked }
import ./strip { ColumnReader, SlabStart, Strip }
import ./transpose
import ./vectors { Lane, Row, RowChange, RowNumber, Tile, lanes, row_pixels }
import ./windows { are_bytes, lane_of, pixel_of }

// The picture is `width` pixels of each row, from column `left` on. A row has `stride` bytes.
pub data Layout { left: Size, width: Size, height: Size, stride: Size }
  where width > 0 and height > 0 and 4 * (left + width) <= stride

// Where a tile's top left pixel is in the rows, and how many of its pixels are in the picture.
pub data Spot { x: Size, y: Size, width: Size, height: Size }
  where width <= row_pixels and height <= row_pixels

// What's done with the blurred pixels.
pub trait Finish {
  // What `recolor` makes of one of a pixel's bytes.
  spec recolored(self, channel: Int, blurred: Pixel) -> u8

  // What `put` makes of a byte, given the tile's.
  spec laid(self, site: Site, under: u8, over: u8) -> u8

  // Whether `put` may be given a tile that starts at a pixel.
  spec accepts(self, x: Int, y: Int) -> Bool

  // Changes a run of blurred pixels.
  recolor(self, blurred: Unpacked) -> Unpacked uses nothing
    claim if are_bytes(blurred) {
      every k in 0..lanes {
        lane_of(result, k) == @recolored(k % 4, pixel_of(blurred, k))
      }
    }

  // Takes a transposed tile of recolored pixels, and the whole of the rows that it belongs in.
  put(self, turned: Tile, spot: Spot, edit band: [u8], stride: Size) uses nothing
    proved require spot.fits(band.size, stride), @accepts(spot.x, spot.y)
    claim every j in 0..band.size {
      site = site_of(j, stride, spot.y)
      band[j]
        == if spot.has(site) {
          @laid(site, (old band)[j], spot.byte(turned, site))
        } else {
          (old band)[j]
        }
    }
}

// Puts the blurred pixels in place of the picture's.
pub data Overwrite {}

pub Overwrite is Finish {
  spec fn recolored(self, channel: Int, blurred: Pixel) -> u8 { blurred.byte(channel) }
  spec fn laid(self, _site: Site, _under: u8, over: u8) -> u8 { over }
  spec fn accepts(self, _x: Int, _y: Int) -> Bool { true }

  inline fn recolor(self, blurred: Unpacked) -> Unpacked { blurred }

  inline fn put(self, turned: Tile, spot: Spot, edit band: [u8], stride: Size) {
    copy_tile(turned, spot, edit band, stride)
  }
}

// Blurs the picture, and hands it to `finish` a tile at a time.
pub fn blur<F: Finish>(
  edit pixels: [u8],
  layout: Layout,
  softness: u8,
  finish: F,
  slab_bytes: Size = 8 << 20,
) {
  require pixels.size == layout.height * layout.stride, slab_bytes > 0
  proved require layout.suits(finish)
  claim Picture { pixels: old pixels, layout, softness }.is_finished(
    finish,
    old pixels,
    pixels,
    0,
    pixels.size,
  )

  picture: ProofOnly<Picture> = proof_only(Picture { pixels, layout, softness })
  var strips = List.filled_by(layout.strip_count(), _ => Strip())
  rows = slab_rows(layout, softness, slab_bytes)
  var top: Size = 0
  while top < layout.height {
    invariant top == layout.height or picture.is_ready(top, strips)
    invariant picture.is_finished(finish, old pixels, pixels, 0, top * layout.stride)

    // The mirror below the picture shows its last `lag` rows, which therefore have to be in the
    // last slab, or they'd be overwritten first.
    bottom = if top + rows + slider.lag(softness) <= layout.height {
      top + rows
    } else {
      layout.height
    }

    blur_strips(edit strips, top, bottom, layout, softness, pixels, picture)
    blur_bands(
      strips,
      top,
      layout,
      softness,
      edit pixels[top * layout.stride..bottom * layout.stride],
      finish,
      proof_only(Slab { picture, top, bottom }),
    )
    proof sites.locate_band(top, (bottom - top) * layout.stride, layout.stride)
    top = bottom
  }
}

// Strips start at multiples of 16 pixels, which in most images are the starts of cache lines.
fn Layout.first_strip(self) -> Size { @left / row_pixels }

fn Layout.strip_count(self) -> Size { (@left + @width).ceil_div(row_pixels) - @first_strip() }

// Blurs down the columns of the slab from row `top` to `bottom`.
fn blur_strips(
  edit strips: [Strip],
  top: Size,
  bottom: Size,
  layout: Layout,
  softness: u8,
  pixels: [u8],
  picture: ProofOnly<Picture>,
) {
  spec slab = Slab { picture, top, bottom }

  proved require picture.layout == layout,
    picture.softness == softness,
    picture.is_ready(top, strips)
  proved require top < bottom <= layout.height
  proved require pixels.size == picture.pixels.size, pixels.size == layout.height * layout.stride
  proved require every j in top * layout.stride..pixels.size { pixels[j] == picture.pixels[j] }
  claim every i in 0..strips.size { slab.are_in(strips[i].turned, i) }
  claim bottom == layout.height
    or every i in 0..strips.size { strips[i].is_at(picture.slab_start(i, bottom)) }

  strips.parallel_each((number, edit each_strip) => {
    invariant bottom == layout.height
      or every i in 0..number { strips[i].is_at(picture.slab_start(i, bottom)) }

    own_pixels = pixels[(layout.first_strip() + number) * lanes..]
    slab_start = start_of_slab(picture, number, top)
    prove slab_start.is_intact_in(own_pixels) by { unfold picture.strip_pixels(number) }

    each_strip.blur_slab(own_pixels, layout.stride, softness, bottom - top, slab_start)
    if bottom == layout.height { each_strip.finish() }
  })
}

// Blurs along the rows of a slab that starts at row `top`. `pixels` holds just those rows.
fn blur_bands<F: Finish>(
  strips: [Strip],
  top: Size,
  layout: Layout,
  softness: u8,
  edit pixels: [u8],
  finish: F,
  slab: ProofOnly<Slab>,
) {
  proved require layout.suits(finish)
  proved require slab.are_turned(strips, layout, softness, top),
    pixels.size == (slab.bottom - top) * layout.stride
  claim slab.picture.is_finished(finish, old pixels, pixels, top, pixels.size)

  pixels.parallel_chunks(row_pixels * layout.stride, (at, edit band) => {
    invariant slab.picture.is_finished(finish, old pixels, pixels, top, at)

    proof sites.locate_chunk(at, band.size, row_pixels, slab.bottom - top, layout.stride)
    proof sites.locate_band(at / layout.stride, band.size, layout.stride)
    blur_band(strips, top, at / layout.stride, layout, softness, edit band, finish, slab)
  })
}

// Returns how many rows a slab has. The slabs are about equal, and the last is seldom the largest,
// so that the strips' lists seldom grow.
fn slab_rows(layout: Layout, softness: u8, slab_bytes: Size) -> Size {
  require slab_bytes > 0
  claim result > 0, result % row_pixels == 0

  bands = layout.height.ceil_div(row_pixels)
  most = bands / (slider.lag(softness).ceil_div(row_pixels) + 1)
  count = max(1, min((4 * layout.width * layout.height).ceil_div(slab_bytes), most))
  bands.ceil_div(count) * row_pixels
}

// Blurs along the rows of `band`, which start at row `top` of their slab.
simd fn blur_band<F: Finish>(
  strips: [Strip],
  slab_top: Size,
  top: Size,
  layout: Layout,
  softness: u8,
  edit band: [u8],
  finish: F,
  slab: ProofOnly<Slab>,
) {
  proved require layout.suits(finish), slab.are_turned(strips, layout, softness, slab_top)
  proved require top % row_pixels == 0, slab_top + top < slab.bottom
  proved require band.size == min(row_pixels, layout.height - slab_top - top) * layout.stride
  claim slab.picture.is_finished(finish, old band, band, slab_top + top, band.size)

  height = min(row_pixels, layout.height - slab_top - top)
  start = layout.left % row_pixels
  spec band_lines = strip.row_lines(strips, top, start, start + layout.width)
  var reader = ColumnReader(strips, top, start, start + layout.width)
  var history = History(softness), tile = vectors.blank_tile()
  var sums = Slider.after_mirror(softness, edit history, edit reader)
  var x: Size = 0
  while x < layout.width {
    invariant every j in 0..band.size {
      band[j] == slab.picture.finished(
        finish,
        x,
        site_of(j, layout.stride, slab_top + top),
        (old band)[j],
      )
    }

    invariant is_sliding(sums, history, reader, Track { lines: band_lines, softness, position: x })

    spot = Spot {
      x: layout.left + x,
      y: slab_top + top,
      width: min(row_pixels, layout.width - x),
      height,
    }

    var wanted_soon = 4 * spot.x + 2 * lanes - 1
    for i in 0..spot.width {
      invariant wanted_soon == 4 * spot.x + 2 * lanes - 1 + i * layout.stride
      invariant is_sliding(sums, history, reader, Track {
        lines: band_lines,
        softness,
        position: x + i,
      })

      invariant every done in 0..i {
        slab.picture.is_column(finish, tile[done], spot.x + done, spot.y)
      }

      band.prefetch(wanted_soon)
      wanted_soon += layout.stride
      blurred = sums.slide(edit history, reader.next())
      proof band_has_rows(slab, strips, top, x + i)

      // Without this step, the proof takes several times as long.
      prove every k in 0..lanes {
        spot.y + k / 4 >= layout.height
          or pixel_of(blurred, k) == slab.picture.blurred_pixel(spot.x + i, spot.y + k / 4)
      }

      vectors.store(edit tile[i], 0, slider.pack(finish.recolor(blurred)))
    }

    prove every j in 0..band.size {
      site = site_of(j, layout.stride, spot.y)
      if spot.has(site) {
        spot.byte(tile, site)
          == finish.recolored(site.channel, slab.picture.blurred_pixel(site.x, site.y))
      }
    }

    finish.put(tile, spot, edit band, layout.stride)
    x += spot.width
  }
}

pub inline fn copy_tile(turned: Tile, spot: Spot, edit band: [u8], stride: Size) {
  proved require spot.fits(band.size, stride)
  claim is_copied(turned, spot, old band, band, stride)

  if spot.width == row_pixels and spot.height == row_pixels {
    copy_whole_tile(turned, edit band[4 * spot.x..][..(row_pixels - 1) * stride + lanes], stride)
  } else {
    copy_partial_tile(turned, spot, edit band, stride)
  }
}

// `rows` runs from the tile's first byte to its last.
inline fn copy_whole_tile(turned: Tile, edit rows: [u8], stride: Size) {
  require rows.size == (row_pixels - 1) * stride + lanes
  proved require stride >= lanes
  claim has_first_rows(turned, old rows, rows, stride, row_pixels)

  words = transpose.columns(turned)
  for i in 0..row_pixels {
    vectors.store(edit rows, i * stride, transpose.row(words[i]))
  }
}

simd fn copy_partial_tile(turned: Tile, spot: Spot, edit band: [u8], stride: Size) {
  proved require spot.fits(band.size, stride)
  claim is_copied(turned, spot, old band, band, stride)

  tile = transpose.tile(turned)
  vectors.change_rows(edit band, 4 * spot.x, stride, spot.height, Paste {
    tile,
    size: u8(4 * spot.width),
  })
}

// Replaces the first `size` bytes of each row with the tile's.
type Paste { tile: read Tile, size: u8 }

Paste is RowChange {
  spec fn byte(self, i: RowNumber, k: Lane, under: u8) -> u8 {
    if k < @size { @tile[i][k] } else { under }
  }

  spec fn has_row(self, _i: RowNumber) -> Bool { true }

  inline fn row(self, i: RowNumber, under: Row) -> Row {
    var row = vectors.load(@tile[i], 0)
    for k in 0..lanes {
      row[k] = if u8(k) < @size { row[k] } else { under[k] }
    }

    row
  }
}
