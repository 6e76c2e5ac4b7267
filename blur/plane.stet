// Blurs a rectangle of pixels in both directions. The slider goes down strips of 16 columns, which
// are transposed a tile at a time. It then goes along each band of 16 rows of those tiles, which
// are transposed back. Strips run on all cores, and then bands do.
//
// A large picture is done in slabs of rows, so that there's never a whole transposed copy of it.

import ./hills
import ./lines { Line }
import ./sites { Pixel, Site, site_of }
import ./slider { History, Slider, Source, Track, Unpacked }
import ./strip { ColumnReader, SlabStart, Strip }
import ./transpose
import ./vectors { Lane, Row, RowChange, RowNumber, Tile, lanes, row_pixels }
import ./windows { are_bytes, lane_of, pixel_of }

// The picture is `width` pixels of each row, from column `left` on. A row has `stride` bytes.
pub data Layout { left: Size, width: Size, height: Size, stride: Size }
  where width > 0 and height > 0 and 4 * (left + width) <= stride

// Where a tile's top left pixel is in the rows, and how many of its pixels are in the picture.
pub data Spot { x: Size, y: Size, width: Size, height: Size }
  where width <= row_pixels and height <= row_pixels

// Whether the spot has some pixels, and its rows make up a band of `size` bytes.
pub spec fn Spot.fits(self, size: Int, stride: Int) -> Bool {
  @width > 0 and @height > 0 and 4 * (@x + @width) <= stride and size == @height * stride
}

pub spec fn Spot.has(self, site: Site) -> Bool {
  @x <= site.x < @x + @width and @y <= site.y < @y + @height and 0 <= site.channel < 4
}

// The byte that a transposed tile has for a site.
pub spec fn Spot.byte(self, turned: Tile, site: Site) -> u8 {
  if @has(site) { turned[site.x - @x][4 * (site.y - @y) + site.channel] } else { 0 }
}

// What's done with the blurred pixels.
pub trait Finish {
  // What `recolor` makes of one of a pixel's bytes.
  spec recolored(self, channel: Int, blurred: Pixel) -> u8

  // What `put` makes of a byte, given the tile's.
  spec laid(self, site: Site, under: u8, over: u8) -> u8

  // Whether `put` may be given a tile that starts at a pixel.
  spec accepts(self, x: Int, y: Int) -> Bool

  // Changes a run of blurred pixels.
  recolor(self, blurred: Unpacked) -> Unpacked uses nothing
    claim if are_bytes(blurred) {
      every k in 0..lanes {
        lane_of(result, k) == @recolored(k % 4, pixel_of(blurred, k))
      }
    }

  // Takes a transposed tile of recolored pixels, and the whole of the rows that it belongs in.
  put(self, turned: Tile, spot: Spot, edit band: [u8], stride: Size) uses nothing
    proved require spot.fits(band.size, stride), @accepts(spot.x, spot.y)
    claim every j in 0..band.size {
      site = site_of(j, stride, spot.y)
      band[j]
        == if spot.has(site) {
          @laid(site, (old band)[j], spot.byte(turned, site))
        } else {
          (old band)[j]
        }
    }
}

pub spec fn Layout.suits<F: Finish>(self, finish: F) -> Bool {
  every x in @left..@left + @width {
    every y in 0..@height { finish.accepts(x, y) }
  }
}

// Puts the blurred pixels in place of the picture's.
pub data Overwrite {}

pub Overwrite is Finish {
  spec fn recolored(self, channel: Int, blurred: Pixel) -> u8 { blurred.byte(channel) }
  spec fn laid(self, _site: Site, _under: u8, over: u8) -> u8 { over }
  spec fn accepts(self, _x: Int, _y: Int) -> Bool { true }

  inline fn recolor(self, blurred: Unpacked) -> Unpacked { blurred }

  inline fn put(self, turned: Tile, spot: Spot, edit band: [u8], stride: Size) {
    copy_tile(turned, spot, edit band, stride)
  }
}

// Blurs the picture, and hands it to `finish` a tile at a time.
pub fn blur<F: Finish>(
  edit pixels: [u8],
  layout: Layout,
  softness: u8,
  finish: F,
  slab_bytes: Size = 8 << 20,
) {
  require pixels.size == layout.height * layout.stride, slab_bytes > 0
  proved require layout.suits(finish)
  claim Picture { pixels: old pixels, layout, softness }.is_finished(
    finish,
    old pixels,
    pixels,
    0,
    pixels.size,
  )

  picture: ProofOnly<Picture> = proof_only(Picture { pixels, layout, softness })
  var strips = List.filled_by(layout.strip_count(), _ => Strip())
  rows = slab_rows(layout, softness, slab_bytes)
  var top: Size = 0
  while top < layout.height {
    invariant top == layout.height or picture.is_ready(top, strips)
    invariant picture.is_finished(finish, old pixels, pixels, 0, top * layout.stride)

    // The mirror below the picture shows its last `lag` rows, which therefore have to be in the
    // last slab, or they'd be overwritten first.
    bottom = if top + rows + slider.lag(softness) <= layout.height {
      top + rows
    } else {
      layout.height
    }

    blur_strips(edit strips, top, bottom, layout, softness, pixels, picture)
    blur_bands(
      strips,
      top,
      layout,
      softness,
      edit pixels[top * layout.stride..bottom * layout.stride],
      finish,
      proof_only(Slab { picture, top, bottom }),
    )
    proof sites.locate_band(top, (bottom - top) * layout.stride, layout.stride)
    top = bottom
  }
}

// Strips start at multiples of 16 pixels, which in most images are the starts of cache lines.
fn Layout.first_strip(self) -> Size { @left / row_pixels }

fn Layout.strip_count(self) -> Size { (@left + @width).ceil_div(row_pixels) - @first_strip() }

// The pixels as they were before the blur.
pub spec data Picture { pixels: List<u8>, layout: Layout, softness: u8 }

// One channel of a column.
pub spec fn Picture.column(self, x: Int, channel: Int) -> Line {
  opaque

  Line.mirrored(range_list(0, @layout.height).map(y => @byte(Site { x, y, channel })))
}

// A byte after the blur down the columns.
pub spec fn Picture.half_blurred(self, x: Int, y: Int, channel: Int) -> u8 {
  opaque

  @column(x, channel).blurred(@softness).at(y)
}

// One channel of a row, after the blur down the columns.
pub spec fn Picture.row(self, y: Int, channel: Int) -> Line {
  opaque

  Line.mirrored(range_list(0, @layout.width).map(i => @half_blurred(@layout.left + i, y, channel)))
}

// The plain version: a byte after the blur down the columns, and then along the rows.
pub spec fn Picture.blurred(self, site: Site) -> u8 {
  opaque

  @row(site.y, site.channel).blurred(@softness).at(site.x - @layout.left)
}

pub spec fn Picture.blurred_pixel(self, x: Int, y: Int) -> Pixel {
  Pixel {
    red: @blurred(Site { x, y, channel: 0 }),
    green: @blurred(Site { x, y, channel: 1 }),
    blue: @blurred(Site { x, y, channel: 2 }),
    alpha: @blurred(Site { x, y, channel: 3 }),
  }
}

// What a byte becomes, once the first `width` columns are finished.
pub spec fn Picture.finished<F: Finish>(self, finish: F, width: Int, site: Site, under: u8) -> u8 {
  if not @layout.left <= site.x < @layout.left + width { return under }
  finish.laid(site, under, finish.recolored(site.channel, @blurred_pixel(site.x, site.y)))
}

// Whether the first `size` bytes are finished, and the rest untouched. They start at row `top`.
pub spec fn Picture.is_finished<F: Finish>(
  self,
  finish: F,
  before: [u8],
  after: [u8],
  top: Int,
  size: Int,
) -> Bool {
  before.size == after.size and every j in 0..after.size {
    after[j]
      == if j < size {
        @finished(finish, @layout.width, site_of(j, @layout.stride, top), before[j])
      } else {
        before[j]
      }
  }
}

// The rows of a picture from `top` up to but not including `bottom`.
spec data Slab { picture: Picture, top: Int, bottom: Int }

spec fn Picture.strip_pixels(self, number: Int) -> List<u8> {
  opaque

  @pixels[((@layout.first_strip() + number) * lanes).clamp(0, @pixels.size)..]
}

spec fn Picture.slab_start(self, number: Int, top: Int) -> SlabStart {
  SlabStart {
    pixels: @strip_pixels(number),
    stride: @layout.stride,
    height: @layout.height,
    softness: @softness,
    top,
  }
}

fn start_of_slab(picture: ProofOnly<Picture>, number: Int, top: Int) -> ProofOnly<SlabStart> {
  claim result == picture.slab_start(number, top)

  proof_only(picture.slab_start(number, top))
}

// Whether a slab can start at row `top`, and the strips have got that far.
spec fn Picture.is_ready(self, top: Int, strips: [Strip]) -> Bool {
  (top == 0 or top + slider.lag(@softness) <= @layout.height)
    and strips.size == @layout.strip_count()
    and every i in 0..strips.size { strips[i].is_at(@slab_start(i, top)) }
}

// Whether a strip has the slab's tiles, blurred down their columns.
spec fn Slab.are_in(self, turned: [Row], number: Int) -> Bool {
  opaque

  claim if result {
    turned.size == (@bottom - @top + row_pixels - 1) / row_pixels * row_pixels
  }

  turned.size == (@bottom - @top + row_pixels - 1) / row_pixels * row_pixels
    and strip.are_tiles(turned, @picture.slab_start(number, @top).track(), @bottom - @top)
}

spec fn Slab.are_turned(self, strips: [Strip], layout: Layout, softness: u8, top: Int) -> Bool {
  @picture.layout == layout
    and @picture.softness == softness
    and @top == top
    and @top < @bottom <= layout.height
    and (@bottom == layout.height or (@bottom - @top) % row_pixels == 0)
    and strips.size == layout.strip_count()
    and every i in 0..strips.size { @are_in(strips[i].turned, i) }
}

// Blurs down the columns of the slab from row `top` to `bottom`.
fn blur_strips(
  edit strips: [Strip],
  top: Size,
  bottom: Size,
  layout: Layout,
  softness: u8,
  pixels: [u8],
  picture: ProofOnly<Picture>,
) {
  spec slab = Slab { picture, top, bottom }

  proved require picture.layout == layout,
    picture.softness == softness,
    picture.is_ready(top, strips)
  proved require top < bottom <= layout.height
  proved require pixels.size == picture.pixels.size, pixels.size == layout.height * layout.stride
  proved require every j in top * layout.stride..pixels.size { pixels[j] == picture.pixels[j] }
  claim every i in 0..strips.size { slab.are_in(strips[i].turned, i) }
  claim bottom == layout.height
    or every i in 0..strips.size { strips[i].is_at(picture.slab_start(i, bottom)) }

  strips.parallel_each((number, edit each_strip) => {
    invariant bottom == layout.height
      or every i in 0..number { strips[i].is_at(picture.slab_start(i, bottom)) }

    own_pixels = pixels[(layout.first_strip() + number) * lanes..]
    slab_start = start_of_slab(picture, number, top)
    prove slab_start.is_intact_in(own_pixels) by { unfold picture.strip_pixels(number) }

    each_strip.blur_slab(own_pixels, layout.stride, softness, bottom - top, slab_start)
    if bottom == layout.height { each_strip.finish() }
  })
}

// Blurs along the rows of a slab that starts at row `top`. `pixels` holds just those rows.
fn blur_bands<F: Finish>(
  strips: [Strip],
  top: Size,
  layout: Layout,
  softness: u8,
  edit pixels: [u8],
  finish: F,
  slab: ProofOnly<Slab>,
) {
  proved require layout.suits(finish)
  proved require slab.are_turned(strips, layout, softness, top),
    pixels.size == (slab.bottom - top) * layout.stride
  claim slab.picture.is_finished(finish, old pixels, pixels, top, pixels.size)

  pixels.parallel_chunks(row_pixels * layout.stride, (at, edit band) => {
    invariant slab.picture.is_finished(finish, old pixels, pixels, top, at)

    proof sites.locate_chunk(at, band.size, row_pixels, slab.bottom - top, layout.stride)
    proof sites.locate_band(at / layout.stride, band.size, layout.stride)
    blur_band(strips, top, at / layout.stride, layout, softness, edit band, finish, slab)
  })
}

// Returns how many rows a slab has. The slabs are about equal, and the last is seldom the largest,
// so that the strips' lists seldom grow.
fn slab_rows(layout: Layout, softness: u8, slab_bytes: Size) -> Size {
  require slab_bytes > 0
  claim result > 0, result % row_pixels == 0

  bands = layout.height.ceil_div(row_pixels)
  most = bands / (slider.lag(softness).ceil_div(row_pixels) + 1)
  count = max(1, min((4 * layout.width * layout.height).ceil_div(slab_bytes), most))
  bands.ceil_div(count) * row_pixels
}

// Whether a transposed tile's pixels, and no others, have been written over those in its rows.
pub spec fn is_copied(turned: Tile, spot: Spot, before: [u8], after: [u8], stride: Int) -> Bool {
  before.size == after.size and every j in 0..after.size {
    site = site_of(j, stride, spot.y)
    after[j] == if spot.has(site) { spot.byte(turned, site) } else { before[j] }
  }
}

pub inline fn copy_tile(turned: Tile, spot: Spot, edit band: [u8], stride: Size) {
  proved require spot.fits(band.size, stride)
  claim is_copied(turned, spot, old band, band, stride)

  if spot.width == row_pixels and spot.height == row_pixels {
    copy_whole_tile(turned, edit band[4 * spot.x..][..(row_pixels - 1) * stride + lanes], stride)
  } else {
    copy_partial_tile(turned, spot, edit band, stride)
  }
}

// `rows` runs from the tile's first byte to its last.
inline fn copy_whole_tile(turned: Tile, edit rows: [u8], stride: Size) {
  require rows.size == (row_pixels - 1) * stride + lanes
  proved require stride >= lanes
  claim has_first_rows(turned, old rows, rows, stride, row_pixels)

  words = transpose.columns(turned)
  for i in 0..row_pixels {
    vectors.store(edit rows, i * stride, transpose.row(words[i]))
  }
}

spec fn has_first_rows(turned: Tile, before: [u8], after: [u8], stride: Int, count: Int) -> Bool {
  before.size == after.size and count <= row_pixels and every j in 0..after.size {
    (y, k) = (sites.row_of(j, stride), sites.offset_of(j, stride))
    after[j] == if y < count and k < lanes { turned[k / 4][4 * y + k % 4] } else { before[j] }
  }
}

simd fn copy_partial_tile(turned: Tile, spot: Spot, edit band: [u8], stride: Size) {
  proved require spot.fits(band.size, stride)
  claim is_copied(turned, spot, old band, band, stride)

  tile = transpose.tile(turned)
  vectors.change_rows(edit band, 4 * spot.x, stride, spot.height, Paste {
    tile,
    size: u8(4 * spot.width),
  })
}

// Replaces the first `size` bytes of each row with the tile's.
type Paste { tile: read Tile, size: u8 }

Paste is RowChange {
  spec fn byte(self, i: RowNumber, k: Lane, under: u8) -> u8 {
    if k < @size { @tile[i][k] } else { under }
  }

  spec fn has_row(self, _i: RowNumber) -> Bool { true }

  inline fn row(self, i: RowNumber, under: Row) -> Row {
    var row = vectors.load(@tile[i], 0)
    for k in 0..lanes {
      row[k] = if u8(k) < @size { row[k] } else { under[k] }
    }

    row
  }
}

// Blurs along the rows of `band`, which start at row `top` of their slab.
simd fn blur_band<F: Finish>(
  strips: [Strip],
  slab_top: Size,
  top: Size,
  layout: Layout,
  softness: u8,
  edit band: [u8],
  finish: F,
  slab: ProofOnly<Slab>,
) {
  proved require layout.suits(finish), slab.are_turned(strips, layout, softness, slab_top)
  proved require top % row_pixels == 0, slab_top + top < slab.bottom
  proved require band.size == min(row_pixels, layout.height - slab_top - top) * layout.stride
  claim slab.picture.is_finished(finish, old band, band, slab_top + top, band.size)

  height = min(row_pixels, layout.height - slab_top - top)
  start = layout.left % row_pixels
  spec band_lines = strip.row_lines(strips, top, start, start + layout.width)
  var reader = ColumnReader(strips, top, start, start + layout.width)
  var history = History(softness), tile = vectors.blank_tile()
  var sums = Slider.after_mirror(softness, edit history, edit reader)
  var x: Size = 0
  while x < layout.width {
    invariant every j in 0..band.size {
      band[j] == slab.picture.finished(
        finish,
        x,
        site_of(j, layout.stride, slab_top + top),
        (old band)[j],
      )
    }

    invariant is_sliding(sums, history, reader, Track { lines: band_lines, softness, position: x })

    spot = Spot {
      x: layout.left + x,
      y: slab_top + top,
      width: min(row_pixels, layout.width - x),
      height,
    }

    var wanted_soon = 4 * spot.x + 2 * lanes - 1
    for i in 0..spot.width {
      invariant wanted_soon == 4 * spot.x + 2 * lanes - 1 + i * layout.stride
      invariant is_sliding(sums, history, reader, Track {
        lines: band_lines,
        softness,
        position: x + i,
      })

      invariant every done in 0..i {
        slab.picture.is_column(finish, tile[done], spot.x + done, spot.y)
      }

      band.prefetch(wanted_soon)
      wanted_soon += layout.stride
      blurred = sums.slide(edit history, reader.next())
      proof band_has_rows(slab, strips, top, x + i)

      // Without this step, the proof takes several times as long.
      prove every k in 0..lanes {
        spot.y + k / 4 >= layout.height
          or pixel_of(blurred, k) == slab.picture.blurred_pixel(spot.x + i, spot.y + k / 4)
      }

      vectors.store(edit tile[i], 0, slider.pack(finish.recolor(blurred)))
    }

    prove every j in 0..band.size {
      site = site_of(j, layout.stride, spot.y)
      if spot.has(site) {
        spot.byte(tile, site)
          == finish.recolored(site.channel, slab.picture.blurred_pixel(site.x, site.y))
      }
    }

    finish.put(tile, spot, edit band, layout.stride)
    x += spot.width
  }
}

spec fn is_sliding(sums: Slider, history: History, reader: ColumnReader, track: Track) -> Bool {
  sums.is_in_step(history)
    and sums.track == track
    and slider.is_at(reader, track.lines, track.position + slider.lag(track.softness))
}

// Whether a row has the 16 blurred and recolored pixels of column `x`, from row `top` down.
spec fn Picture.is_column<F: Finish>(self, finish: F, column: Row, x: Int, top: Int) -> Bool {
  every k in 0..lanes {
    top + k / 4 >= @layout.height
      or column[k] == finish.recolored(k % 4, @blurred_pixel(x, top + k / 4))
  }
}

// A strip's lane is one of the picture's columns.
proof fn strip_has_column(picture: Picture, number: Int, k: Int) {
  require number >= 0, k >= 0

  spec layout = picture.layout
  spec x = (layout.first_strip() + number) * row_pixels + k / 4
  spec pixels = picture.strip_pixels(number)

  claim strip.column_line(pixels, layout.stride, layout.height, k) == picture.column(x, k % 4)
}

// The strips have each byte of the slab, blurred down its column.
proof fn strips_have_byte(slab: Slab, strips: [Strip], top: Int, i: Int, k: Lane) {
  spec picture = slab.picture
  spec layout = picture.layout
  spec x = layout.left % row_pixels + i

  require slab.are_turned(strips, layout, picture.softness, slab.top)
  require top >= 0,
    top % row_pixels == 0,
    slab.top + top + k / 4 < slab.bottom,
    0 <= i < layout.width

  claim strip.column_of(strips, top, x)[k]
    == picture.half_blurred(layout.left + i, slab.top + top + k / 4, k % 4)

  (number, n) = (x / row_pixels, top + x % row_pixels)
  lane = 4 * (x % row_pixels) + k % 4
  track = picture.slab_start(number, slab.top).track()
  unfold strip.is_tile_column(strips[number].turned[n], track, slab.bottom - slab.top, n)
  strip_has_column(picture, number, lane)
}

// Each lane of a band is one of the picture's rows, unless it's below the last.
proof fn band_has_row(slab: Slab, strips: [Strip], top: Int, k: Lane) {
  spec layout = slab.picture.layout
  spec start = layout.left % row_pixels
  spec y = slab.top + top + k / 4

  require slab.are_turned(strips, layout, slab.picture.softness, slab.top)
  require top >= 0, top % row_pixels == 0, y < slab.bottom

  claim strip.row_line(strips, top, start, start + layout.width, k) == slab.picture.row(y, k % 4)

  prove every i in 0..layout.width {
    strip.column_of(strips, top, start + i)[k]
      == slab.picture.half_blurred(layout.left + i, y, k % 4)
  } by {
    strips_have_byte(slab, strips, top, i, k)
  }
}

proof fn band_has_rows(slab: Slab, strips: [Strip], top: Int, i: Int) {
  spec picture = slab.picture
  spec start = picture.layout.left % row_pixels
  spec band = strip.row_lines(strips, top, start, start + picture.layout.width)

  require slab.are_turned(strips, picture.layout, picture.softness, slab.top),
    top >= 0,
    top % row_pixels == 0

  claim every k in 0..lanes {
    site = Site { x: picture.layout.left + i, y: slab.top + top + k / 4, channel: k % 4 }
    site.y >= slab.bottom or band.after_boxes(picture.softness, 3, k).at(i) == picture.blurred(site)
  } by {
    band_has_row(slab, strips, top, k)
  }
}

pub spec fn Picture.has(self, site: Site) -> Bool {
  @layout.left <= site.x < @layout.left + @layout.width and 0 <= site.y < @layout.height
}

pub spec fn Picture.byte(self, site: Site) -> u8 {
  opaque

  @pixels.get(site.y * @layout.stride + 4 * site.x + site.channel) else 0
}

// With a softness of 0, the plain version changes nothing.
pub proof fn sharp_is_unchanged(picture: Picture, site: Site) {
  claim if picture.softness == 0 and picture.has(site) {
    picture.blurred(site) == picture.byte(site)
  } by {
    (row, column) = (picture.row(site.y, site.channel), picture.column(site.x, site.channel))
    lines.sharp_is_unchanged(row, site.x - picture.layout.left)
    prove row.at(site.x - picture.layout.left) == picture.half_blurred(site.x, site.y, site.channel)

    lines.sharp_is_unchanged(column, site.y)
  }
}

// If one channel is the same all over the picture, the plain version leaves it so.
pub proof fn flat_is_unchanged(picture: Picture, site: Site, value: u8) {
  spec layout = picture.layout

  require every x in layout.left..layout.left + layout.width {
    every y in 0..layout.height { picture.byte(Site { x, y, channel: site.channel }) == value }
  }

  claim picture.blurred(site) == value

  prove every x in layout.left..layout.left + layout.width {
    picture.half_blurred(x, site.y, site.channel) == value
  } by {
    lines.mirror_keeps_flat(picture.column(x, site.channel), picture.softness, value, site.y)
  }

  lines.mirror_keeps_flat(
    picture.row(site.y, site.channel),
    picture.softness,
    value,
    site.x - layout.left,
  )
}

// Whether a channel is nowhere brighter than the alpha.
pub spec fn Picture.is_premultiplied(self, channel: Int) -> Bool {
  every x in @layout.left..@layout.left + @layout.width {
    every y in 0..@layout.height {
      @byte(Site { x, y, channel }) <= @byte(Site { x, y, channel: 3 })
    }
  }
}

pub proof fn stays_premultiplied(picture: Picture, site: Site) {
  spec layout = picture.layout

  require picture.is_premultiplied(site.channel)

  claim picture.blurred(site) <= picture.blurred(Site { ..site, channel: 3 })

  softness = picture.softness
  prove every x in layout.left..layout.left + layout.width {
    picture.half_blurred(x, site.y, site.channel) <= picture.half_blurred(x, site.y, 3)
  } by {
    hills.blur_keeps_order(picture.column(x, site.channel), picture.column(x, 3), softness, site.y)
  }

  (colors, alphas) = (picture.row(site.y, site.channel), picture.row(site.y, 3))
  hills.blur_keeps_order(colors, alphas, softness, site.x - layout.left)
}

// Whether a channel is everywhere the same as red.
pub spec fn Picture.matches_red(self, channel: Int) -> Bool {
  every x in @layout.left..@layout.left + @layout.width {
    every y in 0..@layout.height {
      @byte(Site { x, y, channel }) == @byte(Site { x, y, channel: 0 })
    }
  }
}

pub proof fn still_matches_red(picture: Picture, site: Site) {
  spec layout = picture.layout

  require picture.matches_red(site.channel)

  claim picture.blurred(site) == picture.blurred(Site { ..site, channel: 0 })

  prove every x in layout.left..layout.left + layout.width {
    picture.half_blurred(x, site.y, site.channel) == picture.half_blurred(x, site.y, 0)
  } by {
    prove picture.column(x, site.channel) == picture.column(x, 0)
  }

  prove picture.row(site.y, site.channel) == picture.row(site.y, 0)
}
