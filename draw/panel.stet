// Frosts the pixels beneath a card.

import ../blur/plane { Layout, Spot }
import ../blur/slider { Unpacked }
import ../blur/transpose
import ../blur/vectors { Half, Tile, row_pixels }
import ./bands
import ./card { Card, Span }
import ./masks
import ./paint { Color }

pub data Frost { softness: u8, tint: Color }

pub fn draw(edit pixels: [u8], width: Size, height: Size, card: Card, frost: Frost) {
  require pixels.size == 4 * width * height
  tested claim is_kept_outside(card, old pixels, pixels, 4 * width, 0)

  columns = card.columns().inside(Span { start: 0, end: width })
  rows = card.rows().inside(Span { start: 0, end: height })
  if columns.size() == 0 or rows.size() == 0 { return }

  stride = 4 * width
  draw_band(edit pixels[rows.start * stride..rows.end * stride], stride, columns, rows, card, frost)
}

// `band` holds the whole of the given rows, each of `stride` bytes.
fn draw_band(edit band: [u8], stride: Size, columns: Span, rows: Span, card: Card, frost: Frost) {
  require stride > 0, band.size == rows.size() * stride
  require 0 <= columns.start, 4 * columns.end <= stride
  tested claim is_kept_outside(card, old band, band, stride, rows.start)

  // An opaque tint hides the blur.
  if frost.softness == 0 or frost.tint.alpha == 255 {
    bands.share_out(
      edit band,
      stride,
      rows,
      columns.size() * rows.size(),
      (some_rows, edit part) => {
        paint_rows(edit part, stride, columns, some_rows, card, frost.tint)
      },
    )

    return
  }

  layout = Layout { left: columns.start, width: columns.size(), height: rows.size(), stride }
  var ink = [u16(0); 32]
  for k, edit lane in ink { lane = frost.tint.opaque()[k % 4] }
  plane.blur(
    edit band,
    layout,
    frost.softness,
    blurred => tinted(blurred, ink, frost.tint.alpha),
    (glass, spot, edit part) => lay_tile(glass, spot, edit part, stride, rows.start, card),
  )
}

inline fn tinted(blurred: Unpacked, ink: Half, alpha: u8) -> Unpacked {
  var glass = vectors.filled(0)
  for half in 0..2 {
    for k in 0..32 {
      glass[half][k] = paint.mix_lane(blurred[half][k], ink[k], alpha)
    }
  }

  glass
}

// Lays a transposed tile of glass over its rows, as far as the card covers them. The spot counts
// from row `top`.
inline fn lay_tile(turned: Tile, spot: Spot, edit band: [u8], stride: Size, top: Size, card: Card) {
  columns = Span { start: spot.x, end: spot.x + spot.width }
  rows = Span { start: top + spot.y, end: top + spot.y + spot.height }
  if card.solid_columns(rows).holds(columns) {
    plane.copy_tile(turned, spot, edit band, stride)
  } else {
    lay_corner_tile(turned, columns, rows, edit band, stride, card)
  }
}

simd fn lay_corner_tile(
  turned: Tile,
  columns: Span,
  rows: Span,
  edit band: [u8],
  stride: Size,
  card: Card,
) {
  glass = transpose.tile(turned)
  var mask = masks.blank()
  masks.fill(edit mask, card, columns, rows)
  vectors.change_rows(edit band, 4 * columns.start, stride, rows.size(), (i, row) => {
    vectors.narrow(paint.mix_pixels(vectors.widen(row), vectors.widen(glass[i]), mask[i]))
  })
}

// Tints the card without blurring. `band` holds the whole of the given rows, which are at most 16.
simd fn paint_rows(
  edit band: [u8],
  stride: Size,
  columns: Span,
  rows: Span,
  card: Card,
  tint: Color,
) {
  ink = tint.opaque_pixels()
  alphas = [u16(tint.alpha); 32]
  solid = card.solid_columns(rows)
  var mask = masks.blank()
  for x in columns.start..columns.end by row_pixels {
    tile = columns.tile_from(x)
    if tile.size() == row_pixels and solid.holds(tile) {
      vectors.change_rows(edit band, 4 * x, stride, rows.size(), (_, row) => {
        vectors.narrow(paint.mix_pixels(vectors.widen(row), ink, alphas))
      })
    } else {
      masks.fill(edit mask, card, tile, rows)
      vectors.change_rows(edit band, 4 * x, stride, rows.size(), (i, row) => {
        under = vectors.widen(row)
        vectors.narrow(paint.mix_pixels(under, paint.mix_pixels(under, ink, alphas), mask[i]))
      })
    }
  }
}

// Whether each byte that differs belongs to a pixel of the card. The bytes start at row `top`.
spec fn is_kept_outside(card: Card, before: [u8], after: [u8], stride: Int, top: Int) -> Bool {
  before.size == after.size and every i in 0..after.size {
    after[i] == before[i] or (stride > 0 and card.touches(i % stride / 4, top + i / stride))
  }
}
