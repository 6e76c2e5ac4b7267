// Draws a card's shadow around it, or inside it.

part shadow_plain

import ../blur/boxes
import ../blur/sites { Site, site_of }
import ../blur/vectors { Half, Lane, Row, RowChange, RowNumber, Wide, lanes, row_pixels }
import ./bands
import ./card { Card, Offset, Shape, Span }
import ./masks { Edge, Mask }
import ./paint { Color, Tint, mixed }
import ./silhouette { Silhouette, find_run }
import ./strength { strength_at, strength_ends }

pub type Spread = Int where -(1 << 15) <= it < 1 << 15

// Positive offsets move the shadow right and down. An *outer* shadow falls around its card, and an
// inset one inside it. Either way, a positive spread makes the shadow wider.
pub data Shadow {
  softness: u8,
  color: Color,
  offset_x: Offset = 0,
  offset_y: Offset = 0,
  spread: Spread = 0,
  inset: Bool = false,
}

// Returns what the shadow blurs, before the offsets move it.
internal fn Shadow.shape(self, card: Card) -> Shape {
  card.grown(if @inset { -@spread } else { @spread })
}

// Returns what the shadow blurs, where the offsets put it in the image. The code that draws only
// uses this, so all of its columns and rows are the image's.
fn Shadow.moved_shape(self, card: Card) -> Shape {
  shape = @shape(card)
  Shape { ..shape, x: shape.x + @offset_x, y: shape.y + @offset_y }
}

// Returns the greatest strength at which a pixel's weight still rounds to 0.
fn Shadow.faint(self) -> u8 {
  require @color.alpha > 0

  127 / @color.alpha
}

pub fn draw(edit pixels: [u8], width: Size, height: Size, card: Card, edge: Edge, shadow: Shadow) {
  require pixels.size == 4 * width * height
  claim never panics
  claim terminates
  claim every j in 0..pixels.size {
    pixels[j] == shaded(shadow, card, edge, site_of(j, 4 * width, 0), (old pixels)[j])
  } by {
    sites.locate_in_image(j, width, height)
    when_unshaded(shadow, card, edge, site_of(j, 4 * width, 0), (old pixels)[j])
  }

  shape = shadow.moved_shape(card)
  if (shape.is_empty() and not shadow.inset) or shadow.color.alpha == 0 { return }

  // The part of the image where the shadow may show.
  reach = boxes.reach(shadow.softness)
  (across, down) = if shadow.inset {
    (card.columns(), card.rows())
  } else {
    (shape.columns().grown(reach), shape.rows().grown(reach))
  }

  columns = across.inside(Span { start: 0, end: width })
  rows = down.inside(Span { start: 0, end: height })
  if columns.size() == 0 or rows.size() == 0 { return }

  silhouette = Silhouette(shape, shadow.softness, columns, rows)
  prove every x in columns.start..columns.end + row_pixels - 1, y in rows.start..rows.end {
    silhouette.strength(x, y) == shadow.blurred_shape(card, x, y)
  } by {
    strength.strength_moves(shape, shadow.shape(card), shadow.softness, x, y)
  }

  Caster { card, edge, shadow, silhouette, stride: 4 * width }.shade_image(edit pixels, height)
}

// A shadow that's ready to be drawn on rows of `stride` bytes.
type Caster { card: Card, edge: Edge, shadow: Shadow, silhouette: Silhouette, stride: Size }

spec fn Caster.is_ready(self) -> Bool {
  @silhouette.is_plain()
    and @has_strengths()
    and @shadow.color.alpha > 0
    and (not @shadow.inset or @is_inside_card())
    and 0 <= @silhouette.columns.start
    and 4 * @silhouette.columns.end <= @stride
}

// Whether the silhouette is the shadow's, in each tile that starts at a wanted pixel.
spec fn Caster.has_strengths(self) -> Bool {
  (columns, rows) = (@silhouette.columns, @silhouette.rows)
  every x in columns.start..columns.end + row_pixels - 1, y in rows.start..rows.end {
    @silhouette.strength(x, y) == @shadow.blurred_shape(@card, x, y)
  }
}

spec fn Caster.is_inside_card(self) -> Bool {
  @card.columns().holds(@silhouette.columns) and @card.rows().holds(@silhouette.rows)
}

// Whether `band` holds the whole of the given rows, and the silhouette has those.
spec fn Caster.has_band(self, band: [u8], rows: Span) -> Bool {
  band.size == rows.size() * @stride and @silhouette.rows.holds(rows)
}

// Whether the first `size` bytes are shaded from column `left` to `right`, and the rest untouched.
// They start at row `top`.
spec fn Caster.has_shaded(
  self,
  before: [u8],
  after: [u8],
  size: Int,
  top: Int,
  left: Int,
  right: Int,
) -> Bool {
  before.size == after.size and every j in 0..after.size {
    site = site_of(j, @stride, top)
    after[j]
      == if j < size and left <= site.x < right {
        shaded(@shadow, @card, @edge, site, before[j])
      } else {
        before[j]
      }
  }
}

fn Caster.shade_image(self, edit pixels: [u8], _height: Size) {
  spec rows = @silhouette.rows

  proved require @is_ready(), pixels.size == _height * @stride
  proved require 0 <= rows.start, rows.end <= _height
  claim every j in 0..pixels.size {
    pixels[j] == @shaded_if_wanted(site_of(j, @stride, 0), (old pixels)[j])
  }

  strong = if @shadow.inset { @silhouette.rows } else { @silhouette.strong_rows(@shadow.faint()) }
  @shade_band(edit pixels[strong.start * @stride..strong.end * @stride], strong)
  proof sites.locate_band(strong.start, strong.size() * @stride, @stride)
  prove every j in 0..pixels.size {
    pixels[j] == @shaded_if_wanted(site_of(j, @stride, 0), (old pixels)[j])
  } by {
    sites.locate(j, @stride, strong.start)
    sites.locate(j, @stride, strong.end)
  }
}

spec fn Caster.shaded_if_wanted(self, site: Site, under: u8) -> u8 {
  is_wanted = @silhouette.columns.start <= site.x < @silhouette.columns.end
    and @silhouette.rows.start <= site.y < @silhouette.rows.end
  if is_wanted { shaded(@shadow, @card, @edge, site, under) } else { under }
}

fn Caster.shade_band(self, edit band: [u8], rows: Span) {
  spec left = @silhouette.columns.start
  spec right = @silhouette.columns.end

  proved require @is_ready(), @has_band(band, rows)
  proved require @stride <= 1 << 48  // A row fits in a list, even if this band has none.
  claim never panics
  claim terminates
  claim @has_shaded(old band, band, band.size, rows.start, left, right)

  pixel_count = @silhouette.columns.size() * rows.size() - @skipped_count(rows)
  bands.share_out(edit band, row_pixels * @stride, pixel_count, (at, edit part) => {
    invariant @has_shaded(old band, band, at, rows.start, left, right)

    proof sites.locate_chunk(at, part.size, row_pixels, rows.size(), @stride)
    proof sites.locate_band(at / @stride, part.size, @stride)
    @shade_strong_part(edit part, rows.tile_from(rows.start + at / @stride))
  })
}

// Returns about how many pixels `shade_rows` will skip in the middle.
fn Caster.skipped_count(self, rows: Span) -> Int {
  if not @shadow.inset {
    return @card.columns().inside(@silhouette.columns).size() * @card.rows().inside(rows).size()
  }

  (shape, blurred) = (@shadow.moved_shape(@card), 2 * boxes.reach(@shadow.softness))
  across = shape.columns().inside(@silhouette.columns).size()
  down = shape.rows().inside(rows).size()
  max(0, across - blurred) * max(0, down - blurred)
}

// Shades at most 16 rows, and skips an outer fringe that's too faint to change a pixel.
fn Caster.shade_strong_part(self, edit band: [u8], rows: Span) {
  spec left = @silhouette.columns.start
  spec right = @silhouette.columns.end

  proved require @is_ready(), @has_band(band, rows), 0 < rows.size() <= row_pixels
  claim every j in 0..band.size {
    (site, under) = (site_of(j, @stride, rows.start), (old band)[j])
    band[j]
      == if left <= site.x < right { shaded(@shadow, @card, @edge, site, under) } else { under }
  } by {
    when_unshaded(@shadow, @card, @edge, site_of(j, @stride, rows.start), (old band)[j])
  }

  strong = if @shadow.inset {
    @silhouette.columns
  } else {
    @silhouette.strong_columns(rows, @shadow.faint())
  }

  @shade_rows(edit band, strong, rows)
}

// Skips the middle, where the card hides an outer shadow, and an inset one has faded away.
simd fn Caster.shade_rows(self, edit band: [u8], columns: Span, rows: Span) {
  require rows.size() <= row_pixels
  proved require @is_ready(),
    @has_band(band, rows),
    @silhouette.columns.holds(columns),
    rows.size() > 0
  claim every j in 0..band.size {
    (site, under) = (site_of(j, @stride, rows.start), (old band)[j])
    band[j]
      == if columns.start <= site.x < columns.end {
        shaded(@shadow, @card, @edge, site, under)
      } else {
        under
      }
  } by {
    when_unshaded(@shadow, @card, @edge, site_of(j, @stride, rows.start), (old band)[j])
  }

  var mask = masks.blank()
  row_starts = @row_starts(rows)
  skipped = if @shadow.inset {
    @silhouette.full_columns(rows, @shadow.faint())
  } else {
    @card.solid_columns(rows)
  }

  [left, right] = columns.around(skipped.inside(columns))
  @shade_side(edit band, left, rows, row_starts, edit mask)
  @shade_side(edit band, right, rows, row_starts, edit mask)
}

spec fn Caster.are_row_starts(self, starts: RowStarts, rows: Span) -> Bool {
  0 < rows.size() <= row_pixels
    and every i in 0..rows.size() { starts[i] == @silhouette.row_start(rows.start + i) }
}

inline fn Caster.row_starts(self, rows: Span) -> RowStarts {
  proved require @is_ready(), 0 < rows.size() <= row_pixels
  proved require @silhouette.rows.holds(rows)
  claim @are_row_starts(result, rows)

  corner = @silhouette.corner
  var starts = [0; row_pixels]
  for i in 0..rows.size() {
    starts[i] = corner.index(corner.columns.start, @silhouette.down.folded(rows.start + i, 1))
  }

  starts
}

// `mask` is only scratch space.
inline fn Caster.shade_side(
  self,
  edit band: [u8],
  side: Span,
  rows: Span,
  row_starts: RowStarts,
  edit mask: Mask,
) {
  proved require @is_ready(),
    @has_band(band, rows),
    @silhouette.columns.holds(side),
    @are_row_starts(row_starts, rows)
  claim @has_shaded(old band, band, band.size, rows.start, side.start, side.end)

  ink = @shadow.color.opaque_pixels()
  var x = side.start
  while x < side.end {
    invariant side.start <= x <= side.end,
      @has_shaded(old band, band, band.size, rows.start, side.start, x)

    tile = side.tile_from(x)
    @shade_tile(edit band, tile, rows, row_starts, ink, edit mask)
    x = tile.end
  }
}

inline fn Caster.shade_tile(
  self,
  edit band: [u8],
  tile: Span,
  rows: Span,
  row_starts: RowStarts,
  ink: Wide,
  edit mask: Mask,
) {
  proved require @is_ready(),
    @has_band(band, rows),
    @silhouette.columns.holds(tile),
    @are_row_starts(row_starts, rows)
  proved require 0 < tile.size() <= row_pixels
  proved require every half in 0..2 {
    every k in 0..32 { ink[half][k] == @shadow.color.channel((2 * k + half) % 4) }
  }

  claim @has_shaded(old band, band, band.size, rows.start, tile.start, tile.end)

  x = tile.start
  folded = @silhouette.across.folded(x, row_pixels)
  strengths = @silhouette.runs_from(x)
  order = lane_order(is_reversed: folded != x)
  alphas = vectors.first_pixels(tile.size(), @shadow.color.alpha)
  (is_inset, is_sharp) = (@shadow.inset, @shadow.softness == 0)
  shade = Shade { strengths, row_starts, order, ink, alphas, is_inset, is_sharp }

  prove every i in 0..rows.size() {
    every k in 0..lanes {
      shade.strength(i, k) == @shadow.strength(@card, tile.start + k / 4, rows.start + i)
    }
  } by {
    find_run(@silhouette, x, rows.start + i, k / 4)
  }

  shade.lay_tile(edit band, @stride, tile, rows, @card, @edge, proof_only(@shadow), edit mask)
}

// Cuts the shade off at the card's edge, if that may cross the tile. Only a partly covered pixel
// needs the rule for a tucked shadow, since any other is hidden or has no strength there.
inline fn Shade.lay_tile(
  self,
  edit band: [u8],
  stride: Size,
  tile: Span,
  rows: Span,
  card: Card,
  edge: Edge,
  shadow: ProofOnly<Shadow>,
  edit mask: Mask,
) {
  proved require 0 < tile.size() <= row_pixels, 0 <= tile.start, 4 * tile.end <= stride
  proved require 0 < rows.size() <= row_pixels, band.size == rows.size() * stride
  proved require every i in 0..rows.size() { @has_row(i) }
  proved require @is_inset == shadow.inset, @is_sharp == (shadow.softness == 0)
  proved require not @is_inset or (card.columns().holds(tile) and card.rows().holds(rows))
  proved require every half in 0..2 {
    every k in 0..32 { @ink[half][k] == shadow.color.channel((2 * k + half) % 4) }
  }

  proved require every k in 0..32 {
    @alphas[k] == if k < 2 * tile.size() { shadow.color.alpha } else { 0 }
  }

  proved require every i in 0..rows.size() {
    every k in 0..lanes {
      @strength(i, k) == shadow.strength(card, tile.start + k / 4, rows.start + i)
    }
  }

  claim every j in 0..band.size {
    (site, under) = (site_of(j, stride, rows.start), (old band)[j])
    band[j]
      == if tile.start <= site.x < tile.end {
        shaded(shadow, card, edge, site, under)
      } else {
        under
      }
  } by {
    site = site_of(j, stride, rows.start)
    when_tucked(shadow, card, site.x, site.y)
  }

  proof sites.locate_all(rows.size(), stride)
  is_cut = if @is_inset {
    not card.solid_columns(rows).holds(tile)
  } else {
    tile.meets(card.columns()) and rows.meets(card.rows())
  }

  if is_cut {
    masks.fill(edit mask, card.shape(), tile, rows)
    if @is_sharp and not card.is_straight(tile, rows) { @hide_tucked(edit mask, rows.size()) }
    edge.count(edit mask)
    vectors.change_rows(edit band, 4 * tile.start, stride, rows.size(), MaskedShade {
      shade: self,
      mask,
    })
  } else if @row_starts == [@row_starts[0]; row_pixels] {
    // Between the corners all rows are alike, so shading them costs no more than painting.
    alphas = @weights(@row_strengths(0))
    vectors.change_rows(edit band, 4 * tile.start, stride, rows.size(), Tint { ink: @ink, alphas })
  } else {
    vectors.change_rows(edit band, 4 * tile.start, stride, rows.size(), self)
  }
}

type RowStarts = [Int; row_pixels]

// Shades a tile. Each row's 16 bytes of the silhouette start at its item of `row_starts`.
type Shade {
  strengths: [u8],
  row_starts: read RowStarts,
  order: read Row,
  ink: read Wide,
  alphas: read Half,
  is_inset: Bool,
  is_sharp: Bool,
}

spec fn Shade.strength(self, i: RowNumber, k: Lane) -> u8 {
  opaque

  blurred = @strengths.get(@row_starts[i] + @order[k / 2 * 2] % 16) else 0
  if @is_inset { 255 - blurred } else { blurred }
}

inline fn Shade.row_strengths(self, i: RowNumber) -> Half {
  claim if @has_row(i) {
    every k in 0..32 {
      result[k] == @strength(i, 2 * k) and result[k] == @strength(i, 2 * k + 1)
    }
  }

  blurred = load_strengths(@strengths, @row_starts[i], @order)
  var half = [u16(0); 32]
  for k in 0..32 {
    half[k] = if @is_inset { 255 - blurred[k] } else { blurred[k] }
  }

  half
}

// Changes the card's coverage in the first `count` rows, so that it hides all of a sharp shadow
// wherever that's tucked behind it. Such a shadow's strength is just its shape's coverage.
inline fn Shade.hide_tucked(self, edit mask: Mask, count: Int) {
  require 0 <= count <= row_pixels
  proved require every i in 0..count { @has_row(i) }
  claim every i in 0..count {
    every k in 0..32 {
      mask[i][k] == @untucked(@strength(i, 2 * k), (old mask)[i][k])
    }
  }

  for i in 0..count {
    strengths = @row_strengths(i)
    for k in 0..32 { mask[i][k] = @untucked(strengths[k], mask[i][k]) }
  }
}

// Returns a pixel's coverage, or one that hides the shadow if that's tucked there.
inline fn Shade.untucked(self, strength: u16, coverage: u16) -> u16 {
  if @is_inset {
    if 255 - strength >= coverage { 0 } else { coverage }
  } else {
    if strength <= coverage { 255 } else { coverage }
  }
}

spec fn Shade.shaded(self, k: Lane, under: u8, strength: u8) -> u8 {
  mixed(under, @ink[k % 2][k / 2], mixed(0, @alphas[k / 2], strength))
}

inline fn Shade.lay(self, under: Row, strengths: Half) -> Row {
  claim if vectors.holds_bytes(@ink)
      and paint.are_weights(@alphas)
      and paint.are_weights(strengths) {
    every k in 0..lanes { result[k] == @shaded(k, under[k], u8(strengths[k / 2])) }
  }

  paint.lay(under, @ink, @weights(strengths))
}

inline fn Shade.weights(self, strengths: Half) -> Half {
  claim if paint.are_weights(@alphas) and paint.are_weights(strengths) {
    every k in 0..32 { result[k] == mixed(0, @alphas[k], strengths[k]) }
  }

  var weights = [u16(0); 32]
  for k in 0..32 { weights[k] = paint.mix_lane(0, @alphas[k], strengths[k]) }
  weights
}

Shade is RowChange {
  spec fn byte(self, i: RowNumber, k: Lane, under: u8) -> u8 { @shaded(k, under, @strength(i, k)) }

  spec fn has_row(self, i: RowNumber) -> Bool {
    0 <= @row_starts[i] <= @strengths.size - row_pixels
      and vectors.holds_bytes(@ink)
      and paint.are_weights(@alphas)
  }

  inline fn row(self, i: RowNumber, under: Row) -> Row { @lay(under, @row_strengths(i)) }
}

// Shades a tile as far as the card doesn't cover it, or for an inset shadow, as far as it does.
type MaskedShade { shade: read Shade, mask: read Mask }

MaskedShade is RowChange {
  spec fn byte(self, i: RowNumber, k: Lane, under: u8) -> u8 {
    (full, coverage) = (@shade.strength(i, k), @mask[i][k / 2])
    @shade.shaded(
      k,
      under,
      if @shade.is_inset { mixed(0, full, coverage) } else { mixed(full, 0, coverage) },
    )
  }

  spec fn has_row(self, i: RowNumber) -> Bool { @shade.has_row(i) and paint.are_weights(@mask[i]) }

  inline fn row(self, i: RowNumber, under: Row) -> Row {
    strengths = @shade.row_strengths(i)
    var shown = [u16(0); 32]
    for k in 0..32 {
      shown[k] = if @shade.is_inset {
        paint.mix_lane(0, strengths[k], @mask[i][k])
      } else {
        paint.mix_lane(strengths[k], 0, @mask[i][k])
      }
    }

    @shade.lay(under, shown)
  }
}

// Returns which of 16 strengths belongs to each byte of a row.
inline fn lane_order(is_reversed: Bool) -> [u8; lanes] {
  flip: u8 = if is_reversed { 15 } else { 0 }
  var order = [u8(0); lanes]
  for k in 0..lanes { order[k] = u8(k / 4) ^ flip }
  order
}

// Returns the 16 strengths from `at` on, with each in its pixel's two lanes.
inline fn load_strengths(strengths: [u8], at: Int, order: [u8; lanes]) -> Half {
  require 0 <= at <= strengths.size - row_pixels
  claim every k in 0..32 { result[k] == strengths[at + order[2 * k] % 16] }

  var run = [u8(0); row_pixels], bytes = [u8(0); lanes], half = [u16(0); 32]
  for k in 0..row_pixels { run[k] = strengths[at + k] }
  for k in 0..lanes { bytes[k] = run[order[k] % 16] }
  for k in 0..32 { half[k] = bytes.load_le16(2 * k) & 0xff }
  half
}
