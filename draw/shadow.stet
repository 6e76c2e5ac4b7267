// Draws a card's shadow around it.

import ../blur/boxes
import ./card { Card, Offset, Span }
import ./paint { Color }
import ./silhouette { Silhouette }

// Positive offsets move the shadow right and down.
pub data Shadow { softness: u8, color: Color, offset_x: Offset = 0, offset_y: Offset = 0 }

pub fn draw(edit pixels: [u8], width: Size, height: Size, card: Card, shadow: Shadow) {
  require pixels.size == 4 * width * height

  reach = boxes.reach(shadow.softness)
  columns = card.columns().grown(reach).moved(shadow.offset_x).inside(Span { start: 0, end: width })
  rows = card.rows().grown(reach).moved(shadow.offset_y).inside(Span { start: 0, end: height })
  if columns.size() == 0 or rows.size() == 0 { return }

  unmoved_columns = columns.moved(-shadow.offset_x)
  var silhouette = Silhouette(card, shadow.softness, unmoved_columns, rows.moved(-shadow.offset_y))
  for y in rows.start..rows.end {
    edit row = pixels.chunk(y, 4 * width)[4 * columns.start..4 * columns.end]
    edit strengths = silhouette.run(unmoved_columns, y - shadow.offset_y)
    draw_row(edit row, edit strengths, columns, y, card, shadow.color)
  }
}

// `row` and `strengths` both hold the given columns of row y. The card hides what it covers, so
// this weakens the strengths along its edge, and skips its solid part.
fn draw_row(edit row: [u8], edit strengths: [u8], columns: Span, y: Int, card: Card, color: Color) {
  if not card.rows().has(y) {
    paint.shade(edit row, strengths, color)
    return
  }

  card_columns = card.columns().inside(columns)
  solid = card.solid_columns(y).inside(card_columns)
  for edge in card_columns.around(solid) {
    for x in edge.start..edge.end {
      edit strength = strengths[x - columns.start]
      strength = paint.mix(strength, 0, card.coverage(x, y))
    }
  }

  for side in columns.around(solid) {
    (from, to) = (side.start - columns.start, side.end - columns.start)
    paint.shade(edit row[4 * from..4 * to], strengths[from..to], color)
  }
}
