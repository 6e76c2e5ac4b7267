// A shape's coverage of a tile of 16 x 16 pixels.
//
// A pixel's extent from the center of a corner's arc doesn't depend on the radius, so one table of
// extents serves every card, and a coverage is one subtraction away.

import ../blur/vectors { Half, row_pixels }
import ./arc
import ./card { Card, Shape, Span, coverage_grows_inward, depth }

// Each pixel has two lanes, as it does in a half of a wide row.
pub type Mask = [Half; row_pixels]

// How a pixel is drawn if the card covers only part of it: by that share, as if the card covered
// all of it, or as if it covered none.
pub type Edge = smooth | covered | bare

pub spec fn Edge.counted(self, share: u8) -> u8 {
  match self {
    :smooth => share
    :covered => if share == 0 { 0 } else { 255 }
    :bare => if share == 255 { 255 } else { 0 }
  }
}

// Larger corners take a square root for each pixel near their arc.
const largest_tabled_radius = 128

// A line of the table has a left corner, a tile's width of the straight part, and a right corner.
// A corner has room for a tile that hangs over the card's side.
const corner_size = largest_tabled_radius + row_pixels
const line_size = 2 * corner_size + row_pixels

// Line 0 is for the rows between the corners, and line n for the nth row beyond those.
type Extents { lines: List<[u16; line_size]> } where lines.size == corner_size
  claim every row in 0..@lines.size { is_line(@lines[row], row) }

const extents: Extents = Extents()

fn Extents.new() -> Extents {
  Extents { lines: List.filled_by(corner_size, row => extents_in(row)) }
}

fn extents_in(row: Size) -> [u16; line_size] {
  claim is_line(result, row)

  straight = Span { start: corner_size, end: corner_size + row_pixels }
  var line = [u16(0); line_size]
  for i, edit item in line { item = u16(arc.extent(straight.distance_to(i), row)) }
  line
}

spec fn is_line(line: [u16; line_size], row: Int) -> Bool {
  every i in 0..line_size {
    line[i] == arc.plain_extent(depth(i, 0, line_size, corner_size), row)
  }
}

// Whether the lanes have the shape's coverage of some columns of row `y`, and then zeros.
internal spec fn is_mask_row(coverages: Half, shape: Shape, columns: Span, y: Int) -> Bool {
  every k in 0..32 {
    coverages[k]
      == if k / 2 < columns.size() { shape.plain_coverage(columns.start + k / 2, y) } else { 0 }
  }
}

pub inline fn blank() -> Mask { [[u16(0); 32]; row_pixels] }

// Writes the coverage of a tile that meets the shape's rectangle. Columns past the tile's get 0.
internal simd fn fill(edit mask: Mask, shape: Shape, columns: Span, rows: Span) {
  require columns.size() <= row_pixels, rows.size() <= row_pixels
  proved require columns.size() > 0, rows.size() > 0
  proved require columns.meets(shape.columns()), rows.meets(shape.rows())
  claim never panics
  claim terminates
  claim every i in 0..rows.size() { is_mask_row(mask[i], shape, columns, rows.start + i) }

  if shape.radius > largest_tabled_radius {
    fill_without_table(edit mask, shape, columns, rows)
    return
  }

  straight_rows = shape.straight_rows()
  left = corner_size + min(0, columns.start - shape.straight_columns().start)
  right = corner_size + max(0, columns.start + row_pixels - shape.straight_columns().end)
  limits = vectors.first_pixels(columns.size(), u16(255 * (shape.radius + 1)))
  for i, edit coverages in mask[..rows.size()] {
    invariant every done in 0..i { is_mask_row(mask[done], shape, columns, rows.start + done) }

    line = extents.lines[straight_rows.distance_to(rows.start + i)]
    (from_left, from_right) = (line[left..left + row_pixels], line[right..right + row_pixels])
    var row_extents = [u16(0); row_pixels]
    for k in 0..row_pixels { row_extents[k] = max(from_left[k], from_right[k]) }
    spec row = straight_rows.distance_to(rows.start + i)
    prove is_line(line, row)
    prove every k in 0..row_pixels {
      row_extents[k]
        == arc.plain_extent(depth(columns.start + k, shape.x, shape.width, shape.radius), row)
    } by {
      arc.extent_grows_outward(
        0,
        row,
        depth(columns.start + k, shape.x, shape.width, shape.radius),
        row,
      )
    }

    for k in 0..32 {
      coverages[k] = min(limits[k].saturating_sub(row_extents[k / 2]), 255)
    }

    prove every k in 0..2 * columns.size() {
      coverages[k] == shape.plain_coverage(columns.start + k / 2, rows.start + i)
    }
  }
}

// Writes a card's coverage of a tile that meets its rectangle, as the edge counts it.
internal inline fn Edge.fill(self, edit mask: Mask, card: Card, columns: Span, rows: Span) {
  require columns.size() <= row_pixels, rows.size() <= row_pixels
  proved require columns.size() > 0, rows.size() > 0
  proved require columns.meets(card.columns()), rows.meets(card.rows())
  claim every i in 0..rows.size() {
    every k in 0..32 {
      share = card.plain_coverage(columns.start + k / 2, rows.start + i)
      mask[i][k] == if k / 2 < columns.size() { @counted(share) } else { 0 }
    }
  }

  fill(edit mask, card.shape(), columns, rows)
  match self {
    :smooth => {}
    :covered => harden(edit mask, 1)
    :bare => harden(edit mask, 255)
  }
}

// Returns what the edge counts one lane's coverage as.
internal inline fn Edge.count(self, coverage: u16) -> u16 {
  claim if coverage <= 255 { result == @counted(u8(coverage)) }

  least: u16 = if self is :covered { 1 } else { 255 }
  hard: u16 = if coverage >= least { 255 } else { 0 }
  if self is :smooth { coverage } else { hard }
}

// Makes each coverage full if it's at least `least`, and none otherwise.
inline fn harden(edit mask: Mask, least: u16) {
  claim every i in 0..row_pixels {
    every k in 0..32 {
      mask[i][k] == if (old mask)[i][k] >= least { 255 } else { 0 }
    }
  }

  for i in 0..row_pixels {
    for k in 0..32 {
      mask[i][k] = if mask[i][k] >= least { 255 } else { 0 }
    }
  }
}

// Returns the coverage of one pixel of the card's rectangle. On an arc, the table makes this
// several times faster than `Card.coverage`.
internal inline fn coverage_at(card: Card, x: Int, y: Int) -> u8 {
  proved require card.encloses(x, y)
  claim result == card.plain_coverage(x, y)

  if card.radius() > largest_tabled_radius { return card.coverage(x, y) }

  line = extents.lines[card.straight_rows().distance_to(y)]
  extent = line[corner_size - card.straight_columns().distance_to(x)]
  u8((255 * (card.radius() + 1) - extent).clamp(0, 255))
}

// Coverage only falls from the shape's middle outward. So two pixels settle most tiles, and in the
// rest, most rows.
fn fill_without_table(edit mask: Mask, shape: Shape, columns: Span, rows: Span) {
  require columns.size() <= row_pixels, rows.size() <= row_pixels
  proved require columns.size() > 0, rows.size() > 0
  claim every i in 0..rows.size() { is_mask_row(mask[i], shape, columns, rows.start + i) }

  (inner_x, outer_x) = innermost_and_outermost(columns, shape.columns())
  (inner_y, outer_y) = innermost_and_outermost(rows, shape.rows())
  most = shape.coverage(inner_x, inner_y)
  if most == shape.coverage(outer_x, outer_y) {
    prove every y in rows.start..rows.end {
      every x in columns.start..columns.end { shape.plain_coverage(x, y) == most }
    } by {
      coverage_grows_inward(shape, x, y, inner_x, inner_y)
      coverage_grows_inward(shape, outer_x, outer_y, x, y)
    }

    mask.fill(vectors.first_pixels(columns.size(), most))
    return
  }

  for i, edit coverages in mask[..rows.size()] {
    y = rows.start + i
    most_in_row = shape.coverage(inner_x, y)
    coverages = vectors.first_pixels(columns.size(), most_in_row)
    if most_in_row == shape.coverage(outer_x, y) {
      prove every x in columns.start..columns.end { shape.plain_coverage(x, y) == most_in_row } by {
        coverage_grows_inward(shape, x, y, inner_x, y)
        coverage_grows_inward(shape, outer_x, y, x, y)
      }

      continue
    }

    for k in 0..columns.size() {
      invariant every lane in 0..2 * k {
        coverages[lane] == shape.plain_coverage(columns.start + lane / 2, y)
      }

      invariant every lane in 2 * columns.size()..32 { coverages[lane] == 0 }

      coverage = shape.coverage(columns.start + k, y)
      (coverages[2 * k], coverages[2 * k + 1]) = (coverage, coverage)
    }
  }
}

// Returns the columns or rows of a tile that are nearest to and farthest from a side's middle.
internal fn innermost_and_outermost(tile: Span, side: Span) -> (Int, Int) {
  proved require tile.size() > 0
  claim every at in tile.start..tile.end {
    side.is_nearer(result.0, at) and side.is_nearer(at, result.1)
  }

  innermost = (side.start + side.size() / 2).clamp(tile.start, tile.end - 1)
  (innermost, if tile.start - side.start < side.end - tile.end { tile.start } else { tile.end - 1 })
}
