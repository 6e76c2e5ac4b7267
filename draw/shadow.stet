// Draws a card's shadow around it.

import ../blur/boxes
import ../blur/vectors { Half, lanes, row_pixels }
import ./bands
import ./card { Card, Offset, Span }
import ./masks
import ./paint { Color }
import ./silhouette { Silhouette }

// Positive offsets move the shadow right and down.
pub data Shadow { softness: u8, color: Color, offset_x: Offset = 0, offset_y: Offset = 0 }

pub fn draw(edit pixels: [u8], width: Size, height: Size, card: Card, shadow: Shadow) {
  require pixels.size == 4 * width * height

  if card.width == 0 or card.height == 0 or shadow.color.alpha == 0 { return }

  // The part of the silhouette that the offsets move into the image.
  reach = boxes.reach(shadow.softness)
  columns =
    card.columns().grown(reach).inside(Span { start: 0, end: width }.moved(-shadow.offset_x))
  rows = card.rows().grown(reach).inside(Span { start: 0, end: height }.moved(-shadow.offset_y))
  if columns.size() == 0 or rows.size() == 0 { return }

  // Up to this strength, a pixel's weight rounds to 0. That's about a fifth of the blur's reach.
  faint = 127 / shadow.color.alpha
  silhouette = Silhouette(card, shadow.softness, columns, rows)
  shaded_rows = silhouette.strong_rows(columns, rows, faint).moved(shadow.offset_y)

  hidden = card.columns().inside(columns.moved(shadow.offset_x)).size()
    * card.rows().inside(shaded_rows).size()
  pixel_count = columns.size() * shaded_rows.size() - hidden
  stride = 4 * width
  edit band = pixels[shaded_rows.start * stride..shaded_rows.end * stride]
  bands.share_out(edit band, stride, shaded_rows, pixel_count, (some_rows, edit part) => {
    strong = silhouette.strong_columns(columns, some_rows.moved(-shadow.offset_y), faint)
    shade_rows(
      edit part,
      stride,
      strong.moved(shadow.offset_x),
      some_rows,
      card,
      shadow,
      silhouette,
    )
  })
}

// `band` holds the whole of the given rows, which are at most 16. The card hides what it covers, so
// this skips its solid part, and weakens the shadow along its edge.
simd fn shade_rows(
  edit band: [u8],
  stride: Size,
  columns: Span,
  rows: Span,
  card: Card,
  shadow: Shadow,
  silhouette: Silhouette,
) {
  require rows.size() <= row_pixels

  corner = silhouette.corner
  var row_starts = [0; row_pixels], mask = masks.blank()
  for i in 0..rows.size() {
    y = silhouette.down.folded(rows.start + i - shadow.offset_y, 1)
    row_starts[i] = corner.index(corner.columns.start, y)
  }

  ink = shadow.color.opaque_pixels()
  for side in columns.around(card.solid_columns(rows).inside(columns)) {
    for x in side.start..side.end by row_pixels {
      tile = side.tile_from(x)
      folded = silhouette.across.folded(x - shadow.offset_x, row_pixels)
      strengths = corner.bytes[folded - corner.columns.start..]
      order = lane_order(is_reversed: folded != x - shadow.offset_x)
      alphas = vectors.first_pixels(tile.size(), shadow.color.alpha)
      if tile.meets(card.columns()) and rows.meets(card.rows()) {
        masks.fill(edit mask, card, tile, rows)
        vectors.change_rows(edit band, 4 * x, stride, rows.size(), (i, row) => {
          var weights = spread(strengths, row_starts[i], order)
          for k in 0..32 { weights[k] = paint.mix_lane(weights[k], 0, mask[i][k]) }
          for k in 0..32 { weights[k] = paint.mix_lane(0, alphas[k], weights[k]) }
          vectors.narrow(paint.mix_pixels(vectors.widen(row), ink, weights))
        })
      } else {
        vectors.change_rows(edit band, 4 * x, stride, rows.size(), (i, row) => {
          var weights = spread(strengths, row_starts[i], order)
          for k in 0..32 { weights[k] = paint.mix_lane(0, alphas[k], weights[k]) }
          vectors.narrow(paint.mix_pixels(vectors.widen(row), ink, weights))
        })
      }
    }
  }
}

// Returns which of 16 strengths belongs to each byte of a row.
inline fn lane_order(is_reversed: Bool) -> [u8; lanes] {
  flip: u8 = if is_reversed { 15 } else { 0 }
  var order = [u8(0); lanes]
  for k in 0..lanes { order[k] = u8(k / 4) ^ flip }
  order
}

// Returns the 16 strengths from `at` on, with each in its pixel's two lanes.
inline fn spread(strengths: [u8], at: Int, order: [u8; lanes]) -> Half {
  require 0 <= at <= strengths.size - row_pixels

  var run = [u8(0); row_pixels], bytes = [u8(0); lanes], half = [u16(0); 32]
  for k in 0..row_pixels { run[k] = strengths[at + k] }
  for k in 0..lanes { bytes[k] = run[order[k] % 16] }
  for k in 0..32 { half[k] = bytes.load_le16(2 * k) & 0xff }
  half
}
