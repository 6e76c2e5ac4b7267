// Draws a card's shadow around it.

import ../blur/boxes
import ../blur/sites { site_of }
import ../blur/vectors { Half, Lane, Row, RowChange, RowNumber, Wide, lanes, row_pixels }
import ./bands
import ./card { Card, Offset, Span }
import ./masks { Mask }
import ./paint { Color, mixed }
import ./silhouette { Silhouette }

// Positive offsets move the shadow right and down.
pub data Shadow { softness: u8, color: Color, offset_x: Offset = 0, offset_y: Offset = 0 }

// Whether a pixel is within the blur's reach of the card's rectangle, once that has been moved.
pub spec fn Shadow.reaches(self, card: Card, x: Int, y: Int) -> Bool {
  reach = boxes.reach(@softness)
  card.x - reach <= x - @offset_x < card.x + card.width + reach
    and card.y - reach <= y - @offset_y < card.y + card.height + reach
}

// Up to this strength, a pixel's weight rounds to 0. That's about a fifth of the blur's reach.
fn Shadow.faint(self) -> u8 {
  require @color.alpha > 0

  127 / @color.alpha
}

// Whether each byte that differs is in the shadow's reach, and not hidden by the card. The bytes
// start at row `top`.
spec fn is_only_around(
  card: Card,
  shadow: Shadow,
  before: [u8],
  after: [u8],
  stride: Int,
  top: Int,
) -> Bool {
  before.size == after.size and every j in 0..after.size {
    site = site_of(j, stride, top)
    after[j] == before[j]
      or (shadow.reaches(card, site.x, site.y) and card.plain_coverage(site.x, site.y) < 255)
  }
}

pub fn draw(edit pixels: [u8], width: Size, height: Size, card: Card, shadow: Shadow) {
  require pixels.size == 4 * width * height
  claim is_only_around(card, shadow, old pixels, pixels, 4 * width, 0)

  if card.width == 0 or card.height == 0 or shadow.color.alpha == 0 { return }

  // The part of the silhouette that the offsets move into the image.
  reach = boxes.reach(shadow.softness)
  columns =
    card.columns().grown(reach).inside(Span { start: 0, end: width }.moved(-shadow.offset_x))
  rows = card.rows().grown(reach).inside(Span { start: 0, end: height }.moved(-shadow.offset_y))
  if columns.size() == 0 or rows.size() == 0 { return }

  silhouette = Silhouette(card, shadow.softness, columns, rows)
  shaded_rows = silhouette.strong_rows(columns, rows, shadow.faint()).moved(shadow.offset_y)

  stride = 4 * width
  shade_band(
    edit pixels[shaded_rows.start * stride..shaded_rows.end * stride],
    stride,
    columns.moved(shadow.offset_x),
    shaded_rows,
    card,
    shadow,
    silhouette,
  )
  proof sites.locate_band(shaded_rows.start, shaded_rows.size() * stride, stride)
}

spec fn is_in_reach(card: Card, shadow: Shadow, columns: Span, rows: Span) -> Bool {
  columns.size() == 0
    or rows.size() == 0
    or (shadow.reaches(card, columns.start, rows.start)
      and shadow.reaches(card, columns.end - 1, rows.end - 1))
}

// `band` holds the whole of the given rows, each of `stride` bytes.
fn shade_band(
  edit band: [u8],
  stride: Size,
  columns: Span,
  rows: Span,
  card: Card,
  shadow: Shadow,
  silhouette: Silhouette,
) {
  require stride > 0, band.size == rows.size() * stride
  proved require 0 <= columns.start, 4 * columns.end <= stride
  proved require is_in_reach(card, shadow, columns, rows)
  claim is_only_around(card, shadow, old band, band, stride, rows.start)

  hidden = card.columns().inside(columns).size() * card.rows().inside(rows).size()
  bands.share_out(
    edit band,
    row_pixels * stride,
    columns.size() * rows.size() - hidden,
    (at, edit part) => {
      invariant is_only_around(card, shadow, old band, band, stride, rows.start)

      proof sites.locate_chunk(at, part.size, row_pixels, rows.size(), stride)
      some_rows = rows.tile_from(rows.start + at / stride)
      strong = silhouette.strong_columns(
        columns.moved(-shadow.offset_x),
        some_rows.moved(-shadow.offset_y),
        shadow.faint(),
      )
      proof sites.locate_band(some_rows.start - rows.start, part.size, stride)
      shade_rows(
        edit part,
        stride,
        strong.moved(shadow.offset_x),
        some_rows,
        card,
        shadow,
        silhouette,
      )
    },
  )
}

// `band` holds the whole of the given rows, which are at most 16. The card hides what it covers, so
// this skips its solid part, and weakens the shadow along its edge.
simd fn shade_rows(
  edit band: [u8],
  stride: Size,
  columns: Span,
  rows: Span,
  card: Card,
  shadow: Shadow,
  silhouette: Silhouette,
) {
  require rows.size() <= row_pixels
  proved require 0 <= columns.start, 4 * columns.end <= stride
  proved require is_in_reach(card, shadow, columns, rows)
  claim is_only_around(card, shadow, old band, band, stride, rows.start)

  corner = silhouette.corner
  var row_starts = [0; row_pixels], mask = masks.blank()
  for i in 0..rows.size() {
    y = silhouette.down.folded(rows.start + i - shadow.offset_y, 1)
    row_starts[i] = corner.index(corner.columns.start, y)
  }

  ink = shadow.color.opaque_pixels()
  for side in columns.around(card.solid_columns(rows).inside(columns)) {
    invariant is_only_around(card, shadow, old band, band, stride, rows.start)

    for x in side.start..side.end by row_pixels {
      invariant is_only_around(card, shadow, old band, band, stride, rows.start)

      tile = side.tile_from(x)
      folded = silhouette.across.folded(x - shadow.offset_x, row_pixels)
      strengths = corner.bytes[folded - corner.columns.start..]
      order = lane_order(is_reversed: folded != x - shadow.offset_x)
      alphas = vectors.first_pixels(tile.size(), shadow.color.alpha)
      shade = Shade { strengths, row_starts, order, ink, alphas }
      if tile.meets(card.columns()) and rows.meets(card.rows()) {
        masks.fill(edit mask, card, tile, rows)
        vectors.change_rows(edit band, 4 * x, stride, rows.size(), MaskedShade { shade, mask })
      } else {
        vectors.change_rows(edit band, 4 * x, stride, rows.size(), shade)
      }
    }
  }
}

type RowStarts = [Int; row_pixels]

// Shades a tile. Each row's 16 strengths start at its item of `row_starts`.
type Shade {
  strengths: [u8],
  row_starts: read RowStarts,
  order: read Row,
  ink: read Wide,
  alphas: read Half,
}

spec fn Shade.strength(self, i: RowNumber, k: Lane) -> u8 {
  @strengths.get(@row_starts[i] + @order[k / 2 * 2] % 16) else 0
}

spec fn Shade.shaded(self, k: Lane, under: u8, strength: u8) -> u8 {
  mixed(under, @ink[k % 2][k / 2], mixed(0, @alphas[k / 2], strength))
}

inline fn Shade.lay(self, under: Row, strengths: Half) -> Row {
  claim if vectors.holds_bytes(@ink)
      and paint.are_weights(@alphas)
      and paint.are_weights(strengths) {
    every k in 0..lanes { result[k] == @shaded(k, under[k], u8(strengths[k / 2])) }
  }

  var weights = [u16(0); 32]
  for k in 0..32 { weights[k] = paint.mix_lane(0, @alphas[k], strengths[k]) }
  paint.lay(under, @ink, weights)
}

Shade is RowChange {
  spec fn byte(self, i: RowNumber, k: Lane, under: u8) -> u8 { @shaded(k, under, @strength(i, k)) }

  spec fn has_row(self, _i: RowNumber) -> Bool {
    vectors.holds_bytes(@ink) and paint.are_weights(@alphas)
  }

  inline fn row(self, i: RowNumber, under: Row) -> Row {
    @lay(under, spread(@strengths, @row_starts[i], @order))
  }
}

// Shades a tile as far as the card doesn't cover it.
type MaskedShade { shade: read Shade, mask: read Mask }

MaskedShade is RowChange {
  spec fn byte(self, i: RowNumber, k: Lane, under: u8) -> u8 {
    @shade.shaded(k, under, mixed(@shade.strength(i, k), 0, @mask[i][k / 2]))
  }

  spec fn has_row(self, i: RowNumber) -> Bool { @shade.has_row(i) and paint.are_weights(@mask[i]) }

  inline fn row(self, i: RowNumber, under: Row) -> Row {
    strengths = spread(@shade.strengths, @shade.row_starts[i], @shade.order)
    var uncovered = [u16(0); 32]
    for k in 0..32 { uncovered[k] = paint.mix_lane(strengths[k], 0, @mask[i][k]) }
    @shade.lay(under, uncovered)
  }
}

// Returns which of 16 strengths belongs to each byte of a row.
inline fn lane_order(is_reversed: Bool) -> [u8; lanes] {
  flip: u8 = if is_reversed { 15 } else { 0 }
  var order = [u8(0); lanes]
  for k in 0..lanes { order[k] = u8(k / 4) ^ flip }
  order
}

// Returns the 16 strengths from `at` on, with each in its pixel's two lanes.
inline fn spread(strengths: [u8], at: Int, order: [u8; lanes]) -> Half {
  require 0 <= at <= strengths.size - row_pixels
  claim every k in 0..32 { result[k] == strengths[at + order[2 * k] % 16] }

  var run = [u8(0); row_pixels], bytes = [u8(0); lanes], half = [u16(0); 32]
  for k in 0..row_pixels { run[k] = strengths[at + k] }
  for k in 0..lanes { bytes[k] = run[order[k] % 16] }
  for k in 0..32 { half[k] = bytes.load_le16(2 * k) & 0xff }
  half
}
