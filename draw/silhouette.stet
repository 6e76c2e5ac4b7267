// A card's blurred silhouette, which gives its shadow's strength at each pixel.

import ../blur/boxes
import ../blur/plane { Layout }
import ./card { Card, Span }

// There's a byte for each of the columns in each of the rows.
internal type Silhouette { strengths: List<u8>, columns: Span, rows: Span }

// Works out the strengths in the wanted columns and rows, which have to be within the blur's reach
// of the card.
internal fn Silhouette.new(
  card: Card,
  softness: u8,
  wanted_columns: Span,
  wanted_rows: Span,
) -> Silhouette {
  // The blur puts a mirror at each edge. That does no harm where the edge is out of reach of what's
  // wanted, nor where it's out of the card's reach, since it then reflects only empty space.
  reach = boxes.reach(softness)
  columns = wanted_columns.grown(reach).inside(card.columns().grown(reach))
  rows = wanted_rows.grown(reach).inside(card.rows().grown(reach))

  var strengths = sharp(card, columns, rows)
  layout = Layout { width: columns.size(), height: rows.size(), stride: columns.size() }
  half = plane.start<1>(strengths, layout, softness)
  half.finish(edit strengths, columns.size(), (_, blurred, edit row) => row.copy_from(blurred))
  Silhouette { strengths, columns, rows }
}

// Returns the strengths in some of the wanted columns of a wanted row.
internal fn Silhouette.run(self, columns: Span, y: Int) -> edit [u8] {
  edit row = @strengths.chunk(y - @rows.start, @columns.size())
  row[columns.start - @columns.start..columns.end - @columns.start]
}

// Returns the card's coverage of each of the columns in each of the rows.
fn sharp(card: Card, columns: Span, rows: Span) -> List<u8> {
  var coverages = List.filled(columns.size() * rows.size(), u8(0))
  card_columns = card.columns().inside(columns)
  card_rows = card.rows().inside(rows)
  for y in card_rows.start..card_rows.end {
    edit row = coverages.chunk(y - rows.start, columns.size())
    solid = card.solid_columns(y).inside(card_columns)
    row[solid.start - columns.start..solid.end - columns.start].fill(255)
    for edge in card_columns.around(solid) {
      for x in edge.start..edge.end { row[x - columns.start] = card.coverage(x, y) }
    }
  }

  coverages
}
