// A card's coverage of a tile of 16 x 16 pixels.
//
// A pixel's distance from the center of a corner's arc doesn't depend on the radius, so one table
// of distances serves every card, and a coverage is one subtraction away.

import ../blur/vectors { Half, row_pixels }
import ./arc
import ./card { Card, Span }

// Each pixel has two lanes, as it does in a half of a wide row.
pub type Mask = [Half; row_pixels]

// Larger corners take a square root for each pixel near their arc.
const largest_tabled_radius = 128

// A line of the table has a left corner, a tile's width of the straight part, and a right corner.
// A corner has room for a tile that hangs over the card's side.
const corner_size = largest_tabled_radius + row_pixels
const line_size = 2 * corner_size + row_pixels

// Line 0 is for the rows between the corners, and line n for the nth row beyond those.
const distances: List<[u16; line_size]> = List.filled_by(corner_size, row => distances_in(row))

fn distances_in(row: Size) -> [u16; line_size] {
  straight = Span { start: corner_size, end: corner_size + row_pixels }
  var line = [u16(0); line_size]
  for i, edit item in line { item = u16(arc.reach(straight.distance_to(i), row)) }
  line
}

pub inline fn blank() -> Mask { [[u16(0); 32]; row_pixels] }

// Writes the coverage of a tile that meets the card's rectangle. Columns past the tile's get 0.
internal simd fn fill(edit mask: Mask, card: Card, columns: Span, rows: Span) {
  require columns.size() <= row_pixels, rows.size() <= row_pixels

  if card.radius() > largest_tabled_radius {
    fill_without_table(edit mask, card, columns, rows)
    return
  }

  straight_rows = card.straight_rows()
  left = corner_size + min(0, columns.start - card.straight_columns().start)
  right = corner_size + max(0, columns.start + row_pixels - card.straight_columns().end)
  limits = vectors.first_pixels(columns.size(), u16(255 * (card.radius() + 1)))
  for i, edit coverages in mask[..rows.size()] {
    line = distances[straight_rows.distance_to(rows.start + i)]
    (from_left, from_right) = (line[left..left + row_pixels], line[right..right + row_pixels])
    var reaches = [u16(0); row_pixels]
    for k in 0..row_pixels { reaches[k] = max(from_left[k], from_right[k]) }
    for k in 0..32 {
      coverages[k] = min(limits[k].saturating_sub(reaches[k / 2]), 255)
    }
  }
}

// Coverage only falls from the card's middle outward. So two pixels settle most tiles, and in the
// rest, most rows.
fn fill_without_table(edit mask: Mask, card: Card, columns: Span, rows: Span) {
  (inner_x, outer_x) = innermost_and_outermost(columns, card.columns())
  (inner_y, outer_y) = innermost_and_outermost(rows, card.rows())
  most = card.coverage(inner_x, inner_y)
  if most == card.coverage(outer_x, outer_y) {
    mask.fill(vectors.first_pixels(columns.size(), most))
    return
  }

  for i, edit coverages in mask[..rows.size()] {
    y = rows.start + i
    most_in_row = card.coverage(inner_x, y)
    coverages = vectors.first_pixels(columns.size(), most_in_row)
    if most_in_row == card.coverage(outer_x, y) { continue }
    for k in 0..columns.size() {
      coverage = card.coverage(columns.start + k, y)
      (coverages[2 * k], coverages[2 * k + 1]) = (coverage, coverage)
    }
  }
}

// Returns the columns or rows of a tile that are nearest to and farthest from a side's middle.
fn innermost_and_outermost(tile: Span, side: Span) -> (Int, Int) {
  innermost = (side.start + side.size() / 2).clamp(tile.start, tile.end - 1)
  (innermost, if tile.start - side.start < side.end - tile.end { tile.start } else { tile.end - 1 })
}
