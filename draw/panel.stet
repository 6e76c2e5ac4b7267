// Frosts the pixels beneath a card.

import ../blur/plane { Layout }
import ./card { Card, Span }
import ./paint { Color }

pub data Frost { softness: u8, tint: Color }

pub fn draw(edit pixels: [u8], width: Size, height: Size, card: Card, frost: Frost) {
  require pixels.size == 4 * width * height

  columns = card.columns().inside(Span { start: 0, end: width })
  rows = card.rows().inside(Span { start: 0, end: height })
  if columns.size() == 0 or rows.size() == 0 { return }

  stride = 4 * width
  edit band = pixels[rows.start * stride..rows.end * stride]
  layout = Layout { width: columns.size(), height: rows.size(), stride }
  half = plane.start<4>(band[4 * columns.start..], layout, frost.softness)
  half.finish(edit band, stride, (i, blurred, edit row) => {
    draw_row(
      edit row[4 * columns.start..4 * columns.end],
      blurred,
      columns,
      rows.start + i,
      card,
      frost.tint,
    )
  })
}

// `row` and `blurred` both hold the given columns of row y.
fn draw_row(edit row: [u8], blurred: [u8], columns: Span, y: Int, card: Card, tint: Color) {
  solid = card.solid_columns(y).inside(columns)
  (from, to) = (4 * (solid.start - columns.start), 4 * (solid.end - columns.start))
  paint.tint(blurred[from..to], tint, edit row[from..to])

  for edge in columns.around(solid) {
    for x in edge.start..edge.end {
      coverage = card.coverage(x, y)
      if coverage == 0 { continue }
      for channel, tint_byte in tint.opaque() {
        at = 4 * (x - columns.start) + channel
        row[at] = paint.mix(row[at], paint.mix(blurred[at], tint_byte, tint.alpha), coverage)
      }
    }
  }
}
