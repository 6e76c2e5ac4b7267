// Draws a card's shadow, a band of 16 rows at a time, and skips what wouldn't change.

part caster_proofs

import ../blur/boxes
import ../blur/sites { Site, site_of }
import ../blur/vectors { Wide, lanes, row_pixels }
import ./bands
import ./card { Card, Span }
import ./masks { Edge, Mask }
import ./shade { RowStarts, Shade, lane_order }
import ./shadow { Shadow, shaded, when_unshaded }
import ./silhouette { Silhouette, find_run }
import ./strength

pub fn draw(edit pixels: [u8], width: Size, height: Size, card: Card, edge: Edge, shadow: Shadow) {
  require pixels.size == 4 * width * height
  claim never panics
  claim terminates
  claim every j in 0..pixels.size {
    pixels[j] == shaded(shadow, card, edge, site_of(j, 4 * width, 0), (old pixels)[j])
  } by {
    sites.locate_in_image(j, width, height)
    when_unshaded(shadow, card, edge, site_of(j, 4 * width, 0), (old pixels)[j])
  }

  if shadow.color.alpha == 0 { return }

  shape = shadow.moved_shape(card)
  (across, down) = shadow.kind().bounds(card, shape, boxes.reach(shadow.softness))
  columns = across.inside(Span { start: 0, end: width })
  rows = down.inside(Span { start: 0, end: height })
  if columns.size() == 0 or rows.size() == 0 { return }

  silhouette = Silhouette(shape, shadow.softness, columns, rows)
  prove every x in columns.start..columns.end + row_pixels - 1, y in rows.start..rows.end {
    silhouette.strength(x, y) == shadow.blurred_shape(card, x, y)
  } by {
    strength.strength_moves(shape, shadow.shape(card), shadow.softness, x, y)
  }

  Caster { card, edge, shadow, silhouette, stride: 4 * width }.shade_image(edit pixels, height)
}

// A shadow that's ready to be drawn on rows of `stride` bytes.
type Caster { card: Card, edge: Edge, shadow: Shadow, silhouette: Silhouette, stride: Size }

fn Caster.shade_image(self, edit pixels: [u8], _height: Size) {
  spec rows = @silhouette.rows

  proved require @is_ready(), pixels.size == _height * @stride
  proved require 0 <= rows.start, rows.end <= _height
  claim every j in 0..pixels.size {
    pixels[j] == @shaded_if_wanted(site_of(j, @stride, 0), (old pixels)[j])
  }

  strong = @shadow.kind().rows_inside_fringe(@silhouette, @shadow.faint())
  @shade_band(edit pixels[strong.start * @stride..strong.end * @stride], strong)
  proof sites.locate_band(strong.start, strong.size() * @stride, @stride)
}

fn Caster.shade_band(self, edit band: [u8], rows: Span) {
  spec left = @silhouette.columns.start
  spec right = @silhouette.columns.end

  proved require @is_ready(), @has_band(band, rows)
  proved require @stride <= 1 << 48  // A row fits in a list, even if this band has none.
  claim never panics
  claim terminates
  claim @has_shaded(old band, band, band.size, rows.start, left, right)

  (shape, reach) = (@shadow.moved_shape(@card), boxes.reach(@shadow.softness))
  skipped = @shadow.kind().middle_size(@card, shape, reach, @silhouette.columns, rows)
  pixel_count = @silhouette.columns.size() * rows.size() - skipped
  bands.share_out(edit band, row_pixels * @stride, pixel_count, (at, edit part) => {
    invariant @has_shaded(old band, band, at, rows.start, left, right)

    proof sites.locate_chunk(at, part.size, row_pixels, rows.size(), @stride)
    proof sites.locate_band(at / @stride, part.size, @stride)
    @shade_strong_part(edit part, rows.tile_from(rows.start + at / @stride))
  })
}

// Shades at most 16 rows, and skips any fringe that's too faint to change a pixel.
fn Caster.shade_strong_part(self, edit band: [u8], rows: Span) {
  spec left = @silhouette.columns.start
  spec right = @silhouette.columns.end

  proved require @is_ready(), @has_band(band, rows), 0 < rows.size() <= row_pixels
  claim every j in 0..band.size {
    (site, under) = (site_of(j, @stride, rows.start), (old band)[j])
    band[j]
      == if left <= site.x < right { shaded(@shadow, @card, @edge, site, under) } else { under }
  } by {
    when_unshaded(@shadow, @card, @edge, site_of(j, @stride, rows.start), (old band)[j])
  }

  strong = @shadow.kind().columns_inside_fringe(@silhouette, rows, @shadow.faint())
  @shade_rows(edit band, strong, rows)
}

// Shades some columns of at most 16 rows, and skips the middle, where the shadow doesn't show.
simd fn Caster.shade_rows(self, edit band: [u8], columns: Span, rows: Span) {
  require rows.size() <= row_pixels
  proved require @is_ready(),
    @has_band(band, rows),
    @silhouette.columns.holds(columns),
    rows.size() > 0
  claim every j in 0..band.size {
    (site, under) = (site_of(j, @stride, rows.start), (old band)[j])
    band[j]
      == if columns.start <= site.x < columns.end {
        shaded(@shadow, @card, @edge, site, under)
      } else {
        under
      }
  } by {
    when_unshaded(@shadow, @card, @edge, site_of(j, @stride, rows.start), (old band)[j])
  }

  var mask = masks.blank()
  row_starts = @row_starts(rows)
  middle = @shadow.kind().middle(@card, @silhouette, rows, @shadow.faint())
  [left, right] = columns.around(middle.inside(columns))
  @shade_side(edit band, left, rows, row_starts, edit mask)
  @shade_side(edit band, right, rows, row_starts, edit mask)
}

inline fn Caster.row_starts(self, rows: Span) -> RowStarts {
  proved require @is_ready(), 0 < rows.size() <= row_pixels
  proved require @silhouette.rows.holds(rows)
  claim @are_row_starts(result, rows)

  corner = @silhouette.corner
  var starts = [0; row_pixels]
  for i in 0..rows.size() {
    starts[i] = corner.index(corner.columns.start, @silhouette.down.folded(rows.start + i, 1))
  }

  starts
}

// Shades the columns on one side of the middle. `mask` is only scratch space.
inline fn Caster.shade_side(
  self,
  edit band: [u8],
  side: Span,
  rows: Span,
  row_starts: RowStarts,
  edit mask: Mask,
) {
  proved require @is_ready(),
    @has_band(band, rows),
    @silhouette.columns.holds(side),
    @are_row_starts(row_starts, rows)
  claim @has_shaded(old band, band, band.size, rows.start, side.start, side.end)

  ink = @shadow.color.opaque_pixels()
  var x = side.start
  while x < side.end {
    invariant side.start <= x <= side.end,
      @has_shaded(old band, band, band.size, rows.start, side.start, x)

    tile = side.tile_from(x)
    @shade_tile(edit band, tile, rows, row_starts, ink, edit mask)
    x = tile.end
  }
}

inline fn Caster.shade_tile(
  self,
  edit band: [u8],
  tile: Span,
  rows: Span,
  row_starts: RowStarts,
  ink: Wide,
  edit mask: Mask,
) {
  proved require @is_ready(),
    @has_band(band, rows),
    @silhouette.columns.holds(tile),
    @are_row_starts(row_starts, rows)
  proved require 0 < tile.size() <= row_pixels
  proved require every half in 0..2 {
    every k in 0..32 { ink[half][k] == @shadow.color.channel((2 * k + half) % 4) }
  }

  claim @has_shaded(old band, band, band.size, rows.start, tile.start, tile.end)

  strengths = @silhouette.runs_from(tile.start)
  order = lane_order(is_reversed: @silhouette.across.folded(tile.start, row_pixels) != tile.start)
  alphas = vectors.first_pixels(tile.size(), @shadow.color.alpha)
  (kind, is_sharp) = (@shadow.kind(), @shadow.softness == 0)
  shade = Shade { strengths, row_starts, order, ink, alphas, kind, is_sharp }

  // The package's own proof can do without this step, but a caller's can't. See slow/caller.sh.
  prove every i in 0..rows.size() { shade.has_row(i) } by {
    // Each row's run is inside the corner.
    find_run(@silhouette, tile.start, rows.start + i, 0)
  }

  prove every i in 0..rows.size(), k in 0..lanes {
    shade.strength(i, k) == @shadow.strength(@card, tile.start + k / 4, rows.start + i)
  } by {
    find_run(@silhouette, tile.start, rows.start + i, k / 4)
    find_strength(self, tile.start, rows.start + i, k / 4)
  }

  shade.lay_tile(edit band, @stride, tile, rows, @card, @edge, proof_only(@shadow), edit mask)
}
