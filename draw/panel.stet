// Frosts the pixels beneath a card.

part panel_plain

import ../blur/plane { Finish, Layout, Picture, Spot }
import ../blur/sites { Pixel, Site, site_of }
import ../blur/slider { Unpacked }
import ../blur/transpose
import ../blur/vectors { Half, Lane, Row, RowChange, RowNumber, Tile, Wide, lanes, row_pixels }
import ../blur/windows { lane_of }
import ./bands
import ./card { Card, Span }
import ./masks { Edge, Mask }
import ./paint { Color, Tint, mixed }
import ./saturation { Saturation, Saturator, saturated }

pub data Frost { softness: u8, tint: Color, saturation: Saturation = 100 }

pub fn draw(edit pixels: [u8], width: Size, height: Size, card: Card, edge: Edge, frost: Frost) {
  require pixels.size == 4 * width * height
  claim never panics
  claim terminates
  claim every j in 0..pixels.size {
    site = site_of(j, 4 * width, 0)
    blurred = saturated_beneath(old pixels, width, height, card, frost, site)
    pixels[j] == frosted(card, edge, frost.tint, site, (old pixels)[j], blurred)
  } by {
    sites.locate_in_image(j, width, height)
  }

  columns = card.columns().inside(Span { start: 0, end: width })
  rows = card.rows().inside(Span { start: 0, end: height })
  if columns.size() == 0 or rows.size() == 0 { return }

  stride = 4 * width
  draw_band(
    edit pixels[rows.start * stride..rows.end * stride],
    stride,
    columns,
    rows,
    card,
    edge,
    frost,
  )
  proof sites.locate_band(rows.start, rows.size() * stride, stride)
}

// `band` holds the whole of the given rows, each of `stride` bytes.
fn draw_band(
  edit band: [u8],
  stride: Size,
  columns: Span,
  rows: Span,
  card: Card,
  edge: Edge,
  frost: Frost,
) {
  require band.size == rows.size() * stride, 0 <= rows.start < rows.end <= 1 << 56
  require 0 <= columns.start < columns.end, 4 * columns.end <= stride
  proved require card.columns().holds(columns), card.rows().holds(rows)

  spec picture = beneath(old band, stride, columns, rows, frost.softness)

  claim every j in 0..band.size {
    (site, under) = (site_of(j, stride, rows.start), (old band)[j])
    blurred =
      saturated(picture.blurred_pixel(site.x, site.y - rows.start), frost.saturation, site.channel)
    band[j]
      == if columns.start <= site.x < columns.end {
        frosted(card, edge, frost.tint, site, under, blurred)
      } else {
        under
      }
  } by {
    plane.sharp_is_unchanged(picture, site_of(j, stride, 0))
  }

  // An opaque tint hides the blur and the saturation. Only the blur's loop saturates, so it's also
  // run with a softness of 0.
  if (frost.softness == 0 and frost.saturation == 100) or frost.tint.alpha == 255 {
    paint_band(edit band, stride, columns, rows, card, edge, frost.tint)
    return
  }

  layout = Layout { left: columns.start, width: columns.size(), height: rows.size(), stride }
  glass = Glass(card, edge, rows.start, frost.tint)
  if frost.saturation == 100 {
    plane.blur(edit band, layout, frost.softness, glass)
  } else {
    saturator = Saturator(frost.saturation)
    plane.blur(edit band, layout, frost.softness, SaturatedGlass { glass, saturator })
  }
}

// Tints blurred pixels, and lays them where the card is. The picture starts at row `top`.
type Glass { card: Card, edge: Edge, top: Size, tint: Color, ink: Half }
  claim every k in 0..32 { @ink[k] == @tint.channel(k % 4) }

inline fn Glass.new(card: Card, edge: Edge, top: Size, tint: Color) -> Glass {
  claim result.card == card, result.edge == edge, result.top == top, result.tint == tint

  var ink = [u16(0); 32]
  for k, edit lane in ink { lane = tint.opaque()[k % 4] }
  Glass { card, edge, top, tint, ink }
}

Glass is Finish {
  spec fn recolored(self, channel: Int, blurred: Pixel) -> u8 {
    mixed(blurred.byte(channel), @tint.channel(channel), @tint.alpha)
  }

  spec fn laid(self, site: Site, under: u8, over: u8) -> u8 {
    mixed(under, over, @edge.counted(@card.plain_coverage(site.x, @top + site.y)))
  }

  spec fn accepts(self, x: Int, y: Int) -> Bool { @card.encloses(x, @top + y) }

  inline fn recolor(self, blurred: Unpacked) -> Unpacked { tinted(blurred, @ink, @tint.alpha) }

  inline fn put(self, turned: Tile, spot: Spot, edit band: [u8], stride: Size) {
    lay_tile(turned, spot, edit band, stride, @top, @card, @edge)
  }
}

// Glass that saturates the pixels before it tints them. As a type of its own it gets its own copy
// of the blur's loop, so other frost doesn't pay for it.
type SaturatedGlass { glass: Glass, saturator: Saturator }

SaturatedGlass is Finish {
  spec fn recolored(self, channel: Int, blurred: Pixel) -> u8 {
    tint = @glass.tint
    mixed(saturated(blurred, @saturator.saturation, channel), tint.channel(channel), tint.alpha)
  }

  spec fn laid(self, site: Site, under: u8, over: u8) -> u8 { @glass.laid(site, under, over) }
  spec fn accepts(self, x: Int, y: Int) -> Bool { @glass.accepts(x, y) }

  inline fn recolor(self, blurred: Unpacked) -> Unpacked {
    @glass.recolor(@saturator.apply(blurred))
  }

  inline fn put(self, turned: Tile, spot: Spot, edit band: [u8], stride: Size) {
    @glass.put(turned, spot, edit band, stride)
  }
}

inline fn tinted(blurred: Unpacked, ink: Half, alpha: u8) -> Unpacked {
  claim every k in 0..lanes {
    lane = ink[k / 16 * 8 + k % 8]
    lane_of(blurred, k) > 255
      or lane > 255
      or lane_of(result, k) == mixed(lane_of(blurred, k), lane, alpha)
  } by {
    unfold lane_of(blurred, k)
    unfold lane_of(result, k)
  }

  var glass = vectors.filled(0)
  for half in 0..2 {
    for k in 0..32 {
      glass[half][k] = paint.mix_lane(blurred[half][k], ink[k], alpha)
    }
  }

  glass
}

// Lays a transposed tile of glass over its rows, as far as the card covers them. The spot counts
// from row `top`.
inline fn lay_tile(
  turned: Tile,
  spot: Spot,
  edit band: [u8],
  stride: Size,
  top: Size,
  card: Card,
  edge: Edge,
) {
  proved require spot.fits(band.size, stride), card.encloses(spot.x, top + spot.y)
  claim is_laid(turned, spot, old band, band, stride, top, card, edge)

  (columns, rows) = spans(spot, top)
  if card.solid_columns(rows).holds(columns) {
    plane.copy_tile(turned, spot, edit band, stride)
  } else {
    lay_corner_tile(turned, spot, edit band, stride, top, card, edge)
  }
}

simd fn lay_corner_tile(
  turned: Tile,
  spot: Spot,
  edit band: [u8],
  stride: Size,
  top: Size,
  card: Card,
  edge: Edge,
) {
  proved require spot.fits(band.size, stride), card.encloses(spot.x, top + spot.y)
  claim is_laid(turned, spot, old band, band, stride, top, card, edge)

  glass = transpose.tile(turned)
  (columns, rows) = spans(spot, top)
  var mask = masks.blank()
  edge.fill(edit mask, card, columns, rows)
  vectors.change_rows(edit band, 4 * spot.x, stride, spot.height, MaskedGlass { glass, mask })
}

type MaskedGlass { glass: read Tile, mask: read Mask }

MaskedGlass is RowChange {
  spec fn byte(self, i: RowNumber, k: Lane, under: u8) -> u8 {
    mixed(under, @glass[i][k], @mask[i][k / 2])
  }

  spec fn has_row(self, i: RowNumber) -> Bool { paint.are_weights(@mask[i]) }

  inline fn row(self, i: RowNumber, under: Row) -> Row {
    paint.lay(under, vectors.widen(@glass[i]), @mask[i])
  }
}

// Returns a spot's columns and rows in the image.
inline fn spans(spot: Spot, top: Size) -> (Span, Span) {
  (
    Span { start: spot.x, end: spot.x + spot.width },
    Span { start: top + spot.y, end: top + spot.y + spot.height },
  )
}

spec fn is_laid(
  turned: Tile,
  spot: Spot,
  before: [u8],
  after: [u8],
  stride: Int,
  top: Int,
  card: Card,
  edge: Edge,
) -> Bool {
  before.size == after.size and every j in 0..after.size {
    site = site_of(j, stride, spot.y)
    after[j]
      == if spot.has(site) {
        mixed(
          before[j],
          spot.byte(turned, site),
          edge.counted(card.plain_coverage(site.x, top + site.y)),
        )
      } else {
        before[j]
      }
  }
}

// What a byte becomes if the card is tinted from column `left` to `right`, without blurring.
spec fn painted(
  card: Card,
  edge: Edge,
  tint: Color,
  left: Int,
  right: Int,
  site: Site,
  under: u8,
) -> u8 {
  if left <= site.x < right { frosted(card, edge, tint, site, under, under) } else { under }
}

// Tints the card without blurring. `band` holds the whole of the given rows.
fn paint_band(
  edit band: [u8],
  stride: Size,
  columns: Span,
  rows: Span,
  card: Card,
  edge: Edge,
  tint: Color,
) {
  proved require 0 <= columns.start < columns.end,
    4 * columns.end <= stride,
    band.size == rows.size() * stride
  proved require card.columns().holds(columns), card.rows().holds(rows), rows.size() > 0
  claim never panics
  claim terminates
  claim every j in 0..band.size {
    band[j] == painted(
      card,
      edge,
      tint,
      columns.start,
      columns.end,
      site_of(j, stride, rows.start),
      (old band)[j],
    )
  }

  bands.share_out(edit band, row_pixels * stride, columns.size() * rows.size(), (at, edit part) => {
    invariant every j in 0..band.size {
      (site, under) = (site_of(j, stride, rows.start), (old band)[j])
      band[j]
        == if j < at {
          painted(card, edge, tint, columns.start, columns.end, site, under)
        } else {
          under
        }
    }

    proof sites.locate_chunk(at, part.size, row_pixels, rows.size(), stride)
    proof sites.locate_band(at / stride, part.size, stride)
    paint_rows(
      edit part,
      stride,
      columns,
      rows.tile_from(rows.start + at / stride),
      card,
      edge,
      tint,
    )
  })
}

// Tints the card in at most 16 rows, without blurring.
simd fn paint_rows(
  edit band: [u8],
  stride: Size,
  columns: Span,
  rows: Span,
  card: Card,
  edge: Edge,
  tint: Color,
) {
  proved require 0 <= columns.start, 4 * columns.end <= stride, 0 < rows.size() <= row_pixels
  proved require stride > 0, band.size == rows.size() * stride
  proved require card.columns().holds(columns), card.rows().holds(rows)
  claim never panics
  claim terminates
  claim every j in 0..band.size {
    band[j] == painted(
      card,
      edge,
      tint,
      columns.start,
      columns.end,
      site_of(j, stride, rows.start),
      (old band)[j],
    )
  }

  ink = tint.opaque_pixels()
  alphas = [u16(tint.alpha); 32]
  solid = card.solid_columns(rows)
  var mask = masks.blank()
  var x = columns.start
  while x < columns.end {
    invariant columns.start <= x <= columns.end
    invariant every j in 0..band.size {
      band[j] == painted(
        card,
        edge,
        tint,
        columns.start,
        x,
        site_of(j, stride, rows.start),
        (old band)[j],
      )
    }

    tile = columns.tile_from(x)
    if tile.size() == row_pixels and solid.holds(tile) {
      vectors.change_rows(edit band, 4 * x, stride, rows.size(), Tint { ink, alphas })
    } else {
      edge.fill(edit mask, card, tile, rows)
      vectors.change_rows(edit band, 4 * x, stride, rows.size(), MaskedTint { ink, alphas, mask })
    }

    x = tile.end
  }
}

type MaskedTint { ink: read Wide, alphas: read Half, mask: read Mask }

MaskedTint is RowChange {
  spec fn byte(self, i: RowNumber, k: Lane, under: u8) -> u8 {
    mixed(under, mixed(under, @ink[k % 2][k / 2], @alphas[k / 2]), @mask[i][k / 2])
  }

  spec fn has_row(self, i: RowNumber) -> Bool {
    vectors.holds_bytes(@ink) and paint.are_weights(@alphas) and paint.are_weights(@mask[i])
  }

  inline fn row(self, i: RowNumber, under: Row) -> Row {
    paint.lay(under, paint.mix_pixels(vectors.widen(under), @ink, @alphas), @mask[i])
  }
}
