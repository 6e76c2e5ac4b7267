// Lays a shadow's color on one tile of 16 x 16 pixels, in vector lanes.

import ../blur/sites { site_of }
import ../blur/vectors { Half, Lane, Row, RowChange, RowNumber, Wide, lanes, row_pixels }
import ./card { Card, Span }
import ./kind { Kind }
import ./masks { Edge, Mask }
import ./paint { Tint, mixed }
import ./shadow { Shadow, shaded, when_tucked }

internal type RowStarts = [Int; row_pixels]

// Shades a tile. Each row's 16 bytes of the silhouette start at its item of `row_starts`.
internal data Shade {
  strengths: [u8],
  row_starts: read RowStarts,
  order: read Row,
  ink: read Wide,
  alphas: read Half,
  kind: Kind,
  is_sharp: Bool,
}

// Cuts the shade off at the card's edge, if that may cross the tile. Only a partly covered pixel
// needs the rule for a tucked shadow, since any other is hidden or has no strength there.
internal inline fn Shade.lay_tile(
  self,
  edit band: [u8],
  stride: Size,
  tile: Span,
  rows: Span,
  card: Card,
  edge: Edge,
  shadow: ProofOnly<Shadow>,
  edit mask: Mask,
) {
  proved require 0 < tile.size() <= row_pixels, 0 <= tile.start, 4 * tile.end <= stride
  proved require 0 < rows.size() <= row_pixels, band.size == rows.size() * stride
  proved require every i in 0..rows.size() { @has_row(i) }
  proved require @kind == shadow.kind(), @is_sharp == (shadow.softness == 0)
  proved require @kind.may_draw_on(card, tile, rows)
  proved require every half in 0..2 {
    every k in 0..32 { @ink[half][k] == shadow.color.channel((2 * k + half) % 4) }
  }

  proved require every k in 0..32 {
    @alphas[k] == if k < 2 * tile.size() { shadow.color.alpha } else { 0 }
  }

  proved require every i in 0..rows.size() {
    every k in 0..lanes {
      @strength(i, k) == shadow.strength(card, tile.start + k / 4, rows.start + i)
    }
  }

  claim every j in 0..band.size {
    (site, under) = (site_of(j, stride, rows.start), (old band)[j])
    band[j]
      == if tile.start <= site.x < tile.end {
        shaded(shadow, card, edge, site, under)
      } else {
        under
      }
  } by {
    site = site_of(j, stride, rows.start)
    when_tucked(shadow, card, site.x, site.y)
  }

  proof sites.locate_all(rows.size(), stride)
  is_cut = @kind.may_be_cut(card, tile, rows)
  if is_cut and @is_sharp and not card.is_straight(tile, rows) {
    masks.fill(edit mask, card.shape(), tile, rows)
    corner = SharpCornerShade { shade: self, mask, edge }
    vectors.change_rows(edit band, 4 * tile.start, stride, rows.size(), corner)
  } else if is_cut {
    edge.fill(edit mask, card, tile, rows)
    masked = MaskedShade { shade: self, mask }
    vectors.change_rows(edit band, 4 * tile.start, stride, rows.size(), masked)
  } else if @row_starts == [@row_starts[0]; row_pixels] {
    // Between the corners all rows are alike, so shading them costs no more than painting.
    alphas = @weights(@row_strengths(0))
    vectors.change_rows(edit band, 4 * tile.start, stride, rows.size(), Tint { ink: @ink, alphas })
  } else {
    vectors.change_rows(edit band, 4 * tile.start, stride, rows.size(), self)
  }
}

internal spec fn Shade.strength(self, i: RowNumber, k: Lane) -> u8 {
  opaque

  blurred = @strengths.get(@row_starts[i] + @order[k / 2 * 2] % 16) else 0
  u8(@kind.strength(blurred))
}

inline fn Shade.row_strengths(self, i: RowNumber) -> Half {
  claim if @has_row(i) {
    every k in 0..32 {
      result[k] == @strength(i, 2 * k) and result[k] == @strength(i, 2 * k + 1)
    }
  }

  blurred = load_strengths(@strengths, @row_starts[i], @order)
  var half = [u16(0); 32]
  for k in 0..32 { half[k] = @kind.strength(blurred[k]) }

  half
}

spec fn Shade.shaded(self, k: Lane, under: u8, strength: u8) -> u8 {
  mixed(under, @ink[k % 2][k / 2], mixed(0, @alphas[k / 2], strength))
}

inline fn Shade.lay(self, under: Row, strengths: Half) -> Row {
  claim if vectors.holds_bytes(@ink)
      and paint.are_weights(@alphas)
      and paint.are_weights(strengths) {
    every k in 0..lanes { result[k] == @shaded(k, under[k], u8(strengths[k / 2])) }
  }

  paint.lay(under, @ink, @weights(strengths))
}

inline fn Shade.weights(self, strengths: Half) -> Half {
  claim if paint.are_weights(@alphas) and paint.are_weights(strengths) {
    every k in 0..32 { result[k] == mixed(0, @alphas[k], strengths[k]) }
  }

  var weights = [u16(0); 32]
  for k in 0..32 { weights[k] = paint.mix_lane(0, @alphas[k], strengths[k]) }
  weights
}

pub Shade is RowChange {
  spec fn byte(self, i: RowNumber, k: Lane, under: u8) -> u8 { @shaded(k, under, @strength(i, k)) }

  spec fn has_row(self, i: RowNumber) -> Bool {
    0 <= @row_starts[i] <= @strengths.size - row_pixels
      and vectors.holds_bytes(@ink)
      and paint.are_weights(@alphas)
  }

  inline fn row(self, i: RowNumber, under: Row) -> Row { @lay(under, @row_strengths(i)) }
}

// Shades a tile as far as the card lets the shadow show. `mask` is the card's coverage, as its edge
// counts it.
type MaskedShade { shade: read Shade, mask: read Mask }

MaskedShade is RowChange {
  spec fn byte(self, i: RowNumber, k: Lane, under: u8) -> u8 {
    (full, coverage) = (@shade.strength(i, k), @mask[i][k / 2])
    @shade.shaded(k, under, u8.wrap(@shade.kind.cut(full, coverage)))
  }

  spec fn has_row(self, i: RowNumber) -> Bool { @shade.has_row(i) and paint.are_weights(@mask[i]) }

  inline fn row(self, i: RowNumber, under: Row) -> Row {
    strengths = @shade.row_strengths(i)
    var shown = [u16(0); 32]
    for k in 0..32 { shown[k] = @shade.kind.cut(strengths[k], @mask[i][k]) }

    @shade.lay(under, shown)
  }
}

// Shades a tile where a sharp shadow meets one of the card's corners, and leaves out the pixels
// where it's tucked. That takes the card's true coverage, so `mask` has that, and the edge counts
// it here.
type SharpCornerShade { shade: read Shade, mask: read Mask, edge: Edge }

inline fn SharpCornerShade.shown(self, strength: u16, coverage: u16) -> u16 {
  cut = @shade.kind.cut(strength, @edge.count(coverage))
  if @shade.kind.is_tucked(strength, coverage) { 0 } else { cut }
}

SharpCornerShade is RowChange {
  spec fn byte(self, i: RowNumber, k: Lane, under: u8) -> u8 {
    @shade.shaded(k, under, u8.wrap(@shown(@shade.strength(i, k), @mask[i][k / 2])))
  }

  spec fn has_row(self, i: RowNumber) -> Bool { @shade.has_row(i) and paint.are_weights(@mask[i]) }

  inline fn row(self, i: RowNumber, under: Row) -> Row {
    strengths = @shade.row_strengths(i)
    var shown = [u16(0); 32]
    for k in 0..32 { shown[k] = @shown(strengths[k], @mask[i][k]) }
    @shade.lay(under, shown)
  }
}

// Returns which of 16 strengths belongs to each byte of a row.
internal inline fn lane_order(is_reversed: Bool) -> [u8; lanes] {
  flip: u8 = if is_reversed { 15 } else { 0 }
  var order = [u8(0); lanes]
  for k in 0..lanes { order[k] = u8(k / 4) ^ flip }
  order
}

// Returns the 16 strengths from `at` on, with each in its pixel's two lanes.
inline fn load_strengths(strengths: [u8], at: Int, order: [u8; lanes]) -> Half {
  require 0 <= at <= strengths.size - row_pixels
  claim every k in 0..32 { result[k] == strengths[at + order[2 * k] % 16] }

  var run = [u8(0); row_pixels], bytes = [u8(0); lanes], half = [u16(0); 32]
  for k in 0..row_pixels { run[k] = strengths[at + k] }
  for k in 0..lanes { bytes[k] = run[order[k] % 16] }
  for k in 0..32 { half[k] = bytes.load_le16(2 * k) & 0xff }
  half
}
