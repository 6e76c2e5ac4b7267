// Draws a card's shadow around it.

import ../blur/boxes
import ./card { Card, Offset, Span }
import ./paint { Color }
import ./silhouette { Silhouette }

// Positive offsets move the shadow right and down.
pub data Shadow { softness: u8, color: Color, offset_x: Offset = 0, offset_y: Offset = 0 }

pub fn draw(edit pixels: [u8], width: Size, height: Size, card: Card, shadow: Shadow) {
  require pixels.size == 4 * width * height

  reach = boxes.reach(shadow.softness)
  columns = card.columns().grown(reach).moved(shadow.offset_x).inside(Span { start: 0, end: width })
  rows = card.rows().grown(reach).moved(shadow.offset_y).inside(Span { start: 0, end: height })
  if columns.size() == 0 or rows.size() == 0 { return }

  silhouette =
    Silhouette(card, shadow.softness, columns.moved(-shadow.offset_x), rows.moved(-shadow.offset_y))
  for y in rows.start..rows.end {
    edit row = pixels.chunk(y, 4 * width)
    strengths = silhouette.run(columns.moved(-shadow.offset_x), y - shadow.offset_y)
    draw_row(
      edit row[4 * columns.start..4 * columns.end],
      strengths,
      columns,
      y,
      card,
      shadow.color,
    )
  }
}

// `row` and `strengths` both hold the given columns of row y. The card hides what it covers.
fn draw_row(edit row: [u8], strengths: [u8], columns: Span, y: Int, card: Card, color: Color) {
  if not card.rows().has(y) {
    paint.shade(edit row, strengths, color)
    return
  }

  card_columns = card.columns().inside(columns)
  for side in columns.around(card_columns) {
    (from, to) = (side.start - columns.start, side.end - columns.start)
    paint.shade(edit row[4 * from..4 * to], strengths[from..to], color)
  }

  for edge in card_columns.around(card.solid_columns(y).inside(card_columns)) {
    for x in edge.start..edge.end {
      at = x - columns.start
      showing = paint.mix(strengths[at], 0, card.coverage(x, y))
      paint.shade(edit row.chunk(at, 4), [showing], color)
    }
  }
}
