// What the strips and bands hold partway through a blur, and why that's what the plain version
// gives. None of this runs.

part of plane

// Whether the spot has some pixels, and its rows make up a band of `size` bytes.
pub spec fn Spot.fits(self, size: Int, stride: Int) -> Bool {
  @width > 0 and @height > 0 and 4 * (@x + @width) <= stride and size == @height * stride
}

pub spec fn Spot.has(self, site: Site) -> Bool {
  @x <= site.x < @x + @width and @y <= site.y < @y + @height and 0 <= site.channel < 4
}

// The byte that a transposed tile has for a site.
pub spec fn Spot.byte(self, turned: Tile, site: Site) -> u8 {
  if @has(site) { turned[site.x - @x][4 * (site.y - @y) + site.channel] } else { 0 }
}

// Whether a transposed tile's pixels, and no others, have been written over those in its rows.
pub spec fn is_copied(turned: Tile, spot: Spot, before: [u8], after: [u8], stride: Int) -> Bool {
  before.size == after.size and every j in 0..after.size {
    site = site_of(j, stride, spot.y)
    after[j] == if spot.has(site) { spot.byte(turned, site) } else { before[j] }
  }
}

spec fn has_first_rows(turned: Tile, before: [u8], after: [u8], stride: Int, count: Int) -> Bool {
  before.size == after.size and count <= row_pixels and every j in 0..after.size {
    (y, k) = (sites.row_of(j, stride), sites.offset_of(j, stride))
    after[j] == if y < count and k < lanes { turned[k / 4][4 * y + k % 4] } else { before[j] }
  }
}

pub spec fn Layout.suits<F: Finish>(self, finish: F) -> Bool {
  every x in @left..@left + @width {
    every y in 0..@height { finish.accepts(x, y) }
  }
}

// What a byte becomes, once the first `width` columns are finished.
pub spec fn Picture.finished<F: Finish>(self, finish: F, width: Int, site: Site, under: u8) -> u8 {
  if not @layout.left <= site.x < @layout.left + width { return under }
  finish.laid(site, under, finish.recolored(site.channel, @blurred_pixel(site.x, site.y)))
}

// Whether the first `size` bytes are finished, and the rest untouched. They start at row `top`.
pub spec fn Picture.is_finished<F: Finish>(
  self,
  finish: F,
  before: [u8],
  after: [u8],
  top: Int,
  size: Int,
) -> Bool {
  before.size == after.size and every j in 0..after.size {
    after[j]
      == if j < size {
        @finished(finish, @layout.width, site_of(j, @layout.stride, top), before[j])
      } else {
        before[j]
      }
  }
}

// Whether a row has the 16 blurred and recolored pixels of column `x`, from row `top` down.
spec fn Picture.is_column<F: Finish>(self, finish: F, column: Row, x: Int, top: Int) -> Bool {
  every k in 0..lanes {
    top + k / 4 >= @layout.height
      or column[k] == finish.recolored(k % 4, @blurred_pixel(x, top + k / 4))
  }
}

spec fn Picture.strip_pixels(self, number: Int) -> List<u8> {
  opaque

  @pixels[((@layout.first_strip() + number) * lanes).clamp(0, @pixels.size)..]
}

spec fn Picture.slab_start(self, number: Int, top: Int) -> SlabStart {
  SlabStart {
    pixels: @strip_pixels(number),
    stride: @layout.stride,
    height: @layout.height,
    softness: @softness,
    top,
  }
}

fn start_of_slab(picture: ProofOnly<Picture>, number: Int, top: Int) -> ProofOnly<SlabStart> {
  claim result == picture.slab_start(number, top)

  proof_only(picture.slab_start(number, top))
}

// Whether a slab can start at row `top`, and the strips have got that far.
spec fn Picture.is_ready(self, top: Int, strips: [Strip]) -> Bool {
  (top == 0 or top + slider.lag(@softness) <= @layout.height)
    and strips.size == @layout.strip_count()
    and every i in 0..strips.size { strips[i].is_at(@slab_start(i, top)) }
}

// The rows of a picture from `top` up to but not including `bottom`.
spec data Slab { picture: Picture, top: Int, bottom: Int }

// Whether a strip has the slab's tiles, blurred down their columns.
spec fn Slab.are_in(self, turned: [Row], number: Int) -> Bool {
  opaque

  claim if result {
    turned.size == (@bottom - @top + row_pixels - 1) / row_pixels * row_pixels
  }

  turned.size == (@bottom - @top + row_pixels - 1) / row_pixels * row_pixels
    and strip.are_tiles(turned, @picture.slab_start(number, @top).track(), @bottom - @top)
}

spec fn Slab.are_turned(self, strips: [Strip], layout: Layout, softness: u8, top: Int) -> Bool {
  @picture.layout == layout
    and @picture.softness == softness
    and @top == top
    and @top < @bottom <= layout.height
    and (@bottom == layout.height or (@bottom - @top) % row_pixels == 0)
    and strips.size == layout.strip_count()
    and every i in 0..strips.size { @are_in(strips[i].turned, i) }
}

spec fn is_sliding(sums: Slider, history: History, reader: ColumnReader, track: Track) -> Bool {
  sums.is_in_step(history)
    and sums.track == track
    and slider.is_at(reader, track.lines, track.position + slider.lag(track.softness))
}

// A strip's lane is one of the picture's columns.
proof fn strip_has_column(picture: Picture, number: Int, k: Int) {
  require number >= 0, k >= 0

  spec layout = picture.layout
  spec x = (layout.first_strip() + number) * row_pixels + k / 4
  spec pixels = picture.strip_pixels(number)

  claim strip.column_line(pixels, layout.stride, layout.height, k) == picture.column(x, k % 4)
}

// The strips have each byte of the slab, blurred down its column.
proof fn strips_have_byte(slab: Slab, strips: [Strip], top: Int, i: Int, k: Lane) {
  spec picture = slab.picture
  spec layout = picture.layout
  spec x = layout.left % row_pixels + i

  require slab.are_turned(strips, layout, picture.softness, slab.top)
  require top >= 0,
    top % row_pixels == 0,
    slab.top + top + k / 4 < slab.bottom,
    0 <= i < layout.width

  claim strip.column_of(strips, top, x)[k]
    == picture.half_blurred(layout.left + i, slab.top + top + k / 4, k % 4)

  (number, n) = (x / row_pixels, top + x % row_pixels)
  lane = 4 * (x % row_pixels) + k % 4
  track = picture.slab_start(number, slab.top).track()
  unfold strip.is_tile_column(strips[number].turned[n], track, slab.bottom - slab.top, n)
  strip_has_column(picture, number, lane)
}

// Each lane of a band is one of the picture's rows, unless it's below the last.
proof fn band_has_row(slab: Slab, strips: [Strip], top: Int, k: Lane) {
  spec layout = slab.picture.layout
  spec start = layout.left % row_pixels
  spec y = slab.top + top + k / 4

  require slab.are_turned(strips, layout, slab.picture.softness, slab.top)
  require top >= 0, top % row_pixels == 0, y < slab.bottom

  claim strip.row_line(strips, top, start, start + layout.width, k) == slab.picture.row(y, k % 4)

  prove every i in 0..layout.width {
    strip.column_of(strips, top, start + i)[k]
      == slab.picture.half_blurred(layout.left + i, y, k % 4)
  } by {
    strips_have_byte(slab, strips, top, i, k)
  }
}

proof fn band_has_rows(slab: Slab, strips: [Strip], top: Int, i: Int) {
  spec picture = slab.picture
  spec start = picture.layout.left % row_pixels
  spec band = strip.row_lines(strips, top, start, start + picture.layout.width)

  require slab.are_turned(strips, picture.layout, picture.softness, slab.top),
    top >= 0,
    top % row_pixels == 0

  claim every k in 0..lanes {
    site = Site { x: picture.layout.left + i, y: slab.top + top + k / 4, channel: k % 4 }
    site.y >= slab.bottom or band.after_boxes(picture.softness, 3, k).at(i) == picture.blurred(site)
  } by {
    band_has_row(slab, strips, top, k)
  }
}
