// Frosts the pixels beneath a card.

import ../blur/plane { Layout }
import ../blur/vectors { Wide, row_pixels }
import ./bands
import ./card { Card, Span }
import ./masks
import ./paint { Color }

pub data Frost { softness: u8, tint: Color }

pub fn draw(edit pixels: [u8], width: Size, height: Size, card: Card, frost: Frost) {
  require pixels.size == 4 * width * height
  tested claim is_kept_outside(card, old pixels, pixels, 4 * width, 0)

  columns = card.columns().inside(Span { start: 0, end: width })
  rows = card.rows().inside(Span { start: 0, end: height })
  if columns.size() == 0 or rows.size() == 0 { return }

  stride = 4 * width
  draw_band(edit pixels[rows.start * stride..rows.end * stride], stride, columns, rows, card, frost)
}

// `band` holds the whole of the given rows, each of `stride` bytes.
fn draw_band(edit band: [u8], stride: Size, columns: Span, rows: Span, card: Card, frost: Frost) {
  require stride > 0
  tested claim is_kept_outside(card, old band, band, stride, rows.start)

  // An opaque tint hides the blur.
  if frost.softness == 0 or frost.tint.alpha == 255 {
    bands.share_out(
      edit band,
      stride,
      rows,
      columns.size() * rows.size(),
      (some_rows, edit part) => {
        paint_rows(edit part, stride, columns, some_rows, card, frost.tint)
      },
    )

    return
  }

  layout = Layout { width: columns.size(), height: rows.size(), stride }
  half = plane.start<4>(band[4 * columns.start..], layout, frost.softness)
  half.finish(edit band, stride, (i, blurred, edit row) => {
    draw_row(
      edit row[4 * columns.start..4 * columns.end],
      blurred,
      columns,
      rows.start + i,
      card,
      frost.tint,
    )
  })
}

// Tints the card without blurring. `band` holds the whole of the given rows, which are at most 16.
simd fn paint_rows(
  edit band: [u8],
  stride: Size,
  columns: Span,
  rows: Span,
  card: Card,
  tint: Color,
) {
  ink = tint.opaque_pixels()
  alphas = [u16(tint.alpha); 32]
  solid = card.solid_columns(rows)
  var mask = masks.blank()
  for x in columns.start..columns.end by row_pixels {
    tile = columns.tile_from(x)
    if tile.size() == row_pixels and solid.holds(tile) {
      vectors.change_rows(edit band, 4 * x, stride, rows.size(), (_, row) => {
        vectors.narrow(paint.mix_pixels(vectors.widen(row), ink, alphas))
      })
    } else {
      masks.fill(edit mask, card, tile, rows)
      vectors.change_rows(edit band, 4 * x, stride, rows.size(), (i, row) => {
        under = vectors.widen(row)
        vectors.narrow(paint.mix_pixels(under, paint.mix_pixels(under, ink, alphas), mask[i]))
      })
    }
  }
}

// `row` and `blurred` both hold the given columns of row y.
fn draw_row(edit row: [u8], blurred: [u8], columns: Span, y: Int, card: Card, tint: Color) {
  tested claim every i in 0..row.size {
    card.touches(columns.start + i / 4, y) or row[i] == (old row)[i]
  }

  solid = card.solid_in_row(y).inside(columns)
  (from, to) = (4 * (solid.start - columns.start), 4 * (solid.end - columns.start))
  paint.tint(blurred[from..to], tint, edit row[from..to])

  for edge in columns.around(solid) {
    for x in edge.start..edge.end {
      coverage = card.coverage(x, y)
      if coverage == 0 { continue }
      for channel, tint_byte in tint.opaque() {
        at = 4 * (x - columns.start) + channel
        row[at] = paint.mix(row[at], paint.mix(blurred[at], tint_byte, tint.alpha), coverage)
      }
    }
  }
}

// Whether each byte that differs belongs to a pixel of the card. The bytes start at row `top`.
spec fn is_kept_outside(card: Card, before: [u8], after: [u8], stride: Int, top: Int) -> Bool {
  before.size == after.size and every i in 0..after.size {
    after[i] == before[i] or (stride > 0 and card.touches(i % stride / 4, top + i / stride))
  }
}
