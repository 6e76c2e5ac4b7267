// A shape's blurred silhouette, which gives a shadow's strength at each pixel.
//
// Its four corners are mirror images, and between them all its rows are alike, as are its columns.
// So only the top left corner is ever blurred, and every other pixel is *folded* onto that.

import ../blur/boxes
import ../blur/hills
import ../blur/lines { Line, reach_of }
import ../blur/sites { offset_of, row_of }
import ../blur/slider { History, Slider, Track }
import ../blur/transpose { block_side }
import ../blur/vectors { Half, Row, lanes, row_pixels }
import ../blur/windows { Lines }
import ./bands
import ./card { Place, Shape, Span, coverage_grows_inward, longest_shape }
import ./masks { Mask }
import ./strength { half_blurred, strength_at }

// How columns or rows are folded. `side` is the shape's. Those before `first` are all empty, and
// those from `level` on are all alike.
internal data Fold { side: Span, first: Place, level: Place }

// Returns where a run of `size` columns or rows starts in the mirror image.
internal fn Fold.mirrored(self, start: Place, size: Size) -> Int {
  @side.start + @side.end - start - size
}

// Where a run starts once it's folded.
internal spec fn Fold.run_place(self, start: Int, size: Int) -> Int {
  opaque

  claim result
    == max(min(min(start, @side.start + @side.end - start - size), @level), @first - size)

  max(min(min(start, @side.start + @side.end - start - size), @level), @first - size)
}

internal spec fn Fold.place(self, at: Int) -> Int { @run_place(at, 1) }

internal fn Fold.folded(self, start: Place, size: Size) -> Int {
  claim result == @run_place(start, size)

  max(min(min(start, @mirrored(start, size)), @level), @first - size)
}

// Returns the start of the run that's nearest to the middle.
fn Fold.innermost(self, starts: Span, size: Int) -> Int {
  require starts.size() > 0, 0 < size <= row_pixels

  (@mirrored(0, size) >> 1).clamp(starts.start, starts.end - 1)
}

// Whether a column or row stays where it is when it's folded.
spec fn Fold.is_folded(self, at: Int) -> Bool { at <= @level and 2 * at < @side.start + @side.end }

// Whether some run lands at each end of `target`.
internal spec fn Fold.is_tight(self, starts: Span, size: Int, target: Span) -> Bool {
  require starts.size() > 0, 0 < size <= row_pixels

  target.start == min(@run_place(starts.start, size), @run_place(starts.end - 1, size))
    and target.end == @run_place(@innermost(starts, size), size) + size
}

// Returns what's covered by folding each run of `size` that starts in a span, which isn't empty.
internal fn Fold.all_folded(self, starts: Span, size: Int) -> Span {
  require starts.size() > 0, 0 < size <= row_pixels
  claim @folds_into(starts.start, starts.end, size, result)
  claim @is_tight(starts, size, result), result.size() >= size

  last = starts.end - 1
  Span {
    start: min(@folded(starts.start, size), @folded(last, size)),
    end: @folded(@innermost(starts, size), size) + size,
  }
}

// A byte for each of the columns in each of the rows, padded to whole vectors and blocks.
internal data Patch { bytes: List<u8>, stride: Size, columns: Span, rows: Span }

// The longest side of a shape, with room at each end for the softest blur's reach and a tile.
const longest_side = longest_shape + 2 * (3 * 127 + row_pixels)

fn Patch.new(columns: Span, rows: Span) -> Patch {
  proved require columns.size() <= longest_side, rows.size() <= longest_side
  claim never panics
  claim terminates
  claim result.spans(columns, rows), every byte in result.bytes { byte == 0 }

  stride = columns.size().round_up(lanes)
  Patch { bytes: List.filled(rows.size().round_up(block_side) * stride, 0), stride, columns, rows }
}

internal fn Patch.index(self, x: Int, y: Int) -> Int {
  (y - @rows.start) * @stride + (x - @columns.start)
}

internal spec fn Patch.spans(self, columns: Span, rows: Span) -> Bool {
  @columns == columns
    and @rows == rows
    and @stride == (columns.size() + lanes - 1) / lanes * lanes
    and @bytes.size == @padded_height() * @stride
}

spec fn Patch.padded_height(self) -> Int {
  (@rows.size() + block_side - 1) / block_side * block_side
}

internal spec fn Patch.byte(self, x: Int, y: Int) -> u8 {
  opaque

  @bytes.get((y - @rows.start) * @stride + (x - @columns.start)) else 0
}

fn Patch.get(self, x: Int, y: Int) -> u8 {
  proved require @spans(@columns, @rows), @columns.has(x), @rows.has(y)
  claim result == @byte(x, y)

  @bytes[@index(x, y)]
}

internal proof fn find_byte(patch: Patch, x: Int, y: Int) {
  require patch.spans(patch.columns, patch.rows)
  require patch.columns.start <= x < patch.columns.end, patch.rows.start <= y < patch.rows.end

  spec first = (y - patch.rows.start) * patch.stride
  spec at = first + (x - patch.columns.start)

  claim 0 <= first, first + patch.stride <= patch.bytes.size, patch.byte(x, y) == patch.bytes[at]
  claim row_of(at, patch.stride) == y - patch.rows.start,
    offset_of(at, patch.stride) == x - patch.columns.start
}

// `columns` and `rows` are the wanted ones.
internal data Silhouette {
  columns: Span,
  rows: Span,
  corner: Patch,
  across: Fold,
  down: Fold,
  source: ProofOnly<Source>,
}

internal spec data Source { shape: Shape, softness: u8 }

internal spec fn Silhouette.strength(self, x: Int, y: Int) -> u8 {
  strength_at(@source.shape, @source.softness, x, y)
}

// Whether every tile that starts at a wanted pixel has the strengths of the given blurred shape.
internal spec fn Silhouette.shows(self, shape: Shape, softness: u8) -> Bool {
  every x in @columns.start..@columns.end + row_pixels - 1 {
    every y in @rows.start..@rows.end { @strength(x, y) == strength_at(shape, softness, x, y) }
  }
}

// Folds a side that has corners of the given radius, after a blur of the given reach.
fn Fold.new(side: Span, radius: Int, reach: Int = 0) -> Fold {
  Fold { side, first: side.start - reach, level: side.start + radius + reach }
}

// Whether the corner has the plain strengths, for every tile that starts at a wanted pixel.
internal spec fn Silhouette.is_plain(self) -> Bool {
  (shape, softness) = (@source.shape, @source.softness)
  reach = reach_of(softness)
  @columns.size() > 0
    and @rows.size() > 0
    and @across.side == shape.columns()
    and @across.first == shape.x - reach
    and @across.level == shape.x + shape.radius + reach
    and @down.side == shape.rows()
    and @down.first == shape.y - reach
    and @down.level == shape.y + shape.radius + reach
    and @corner.spans(@corner.columns, @corner.rows)
    and @across.folds_into(@columns.start, @columns.end, row_pixels, @corner.columns)
    and @down.folds_into(@rows.start, @rows.end, 1, @corner.rows)
    and @corner.has_strengths(shape, softness)
}

// Whether each run that starts in `from..to` lands inside `target`.
internal spec fn Fold.folds_into(self, from: Int, to: Int, size: Int, target: Span) -> Bool {
  opaque

  every at in from..to { target.start <= @run_place(at, size) <= target.end - size }
}

internal proof fn fold_one(fold: Fold, starts: Span, size: Int, target: Span, at: Int) {
  require fold.folds_into(starts.start, starts.end, size, target), starts.start <= at < starts.end
  claim target.start <= fold.run_place(at, size) <= target.end - size
}

internal spec fn Patch.has_strengths(self, shape: Shape, softness: u8) -> Bool {
  every x in @columns.start..@columns.end {
    every y in @rows.start..@rows.end { @byte(x, y) == strength_at(shape, softness, x, y) }
  }
}

// Works out the strengths for every tile that starts in the wanted columns, in the wanted rows.
internal fn Silhouette.new(shape: Shape, softness: u8, columns: Span, rows: Span) -> Silhouette {
  proved require columns.size() > 0, rows.size() > 0
  claim result.is_plain(), result.shows(shape, softness)
  claim result.columns == columns, result.rows == rows

  // A huge spread makes a corner that fills the image, though none of its arc is in sight. A sharp
  // rectangle then has the same strengths, and it folds down to a single run.
  tiles = Span { ..columns, end: columns.end + row_pixels - 1 }
  if not is_solid(shape, softness, tiles, rows) {
    return Silhouette.blurred(shape, softness, columns, rows)
  }

  rectangle = Shape { ..shape, radius: 0 }
  prove every x in tiles.start..tiles.end {
    every y in rows.start..rows.end {
      strength_at(rectangle, 0, x, y) == 255 and strength_at(shape, softness, x, y) == 255
    }
  } by {
    strength.strength_is_full(rectangle, 0, x, y)
    strength.strength_is_full(shape, softness, x, y)
  }

  Silhouette.blurred(rectangle, 0, columns, rows)
}

// Whether the shape fully covers all that a blur of some columns and rows reads.
fn is_solid(shape: Shape, softness: u8, columns: Span, rows: Span) -> Bool {
  spec reach = reach_of(softness)

  proved require columns.size() > 0, rows.size() > 0
  claim if result {
    every x in columns.start - reach..columns.end + reach {
      every y in rows.start - reach..rows.end + reach { shape.plain_coverage(x, y) == 255 }
    }
  }

  (across, down) = (columns.grown(boxes.reach(softness)), rows.grown(boxes.reach(softness)))
  (_, outer_x) = masks.innermost_and_outermost(across, shape.columns())
  (_, outer_y) = masks.innermost_and_outermost(down, shape.rows())
  prove every x in across.start..across.end {
    every y in down.start..down.end {
      shape.plain_coverage(outer_x, outer_y) <= shape.plain_coverage(x, y)
    }
  } by {
    coverage_grows_inward(shape, outer_x, outer_y, x, y)
  }

  shape.coverage(outer_x, outer_y) == 255
}

fn Silhouette.blurred(
  shape: Shape,
  softness: u8,
  wanted_columns: Span,
  wanted_rows: Span,
) -> Silhouette {
  proved require wanted_columns.size() > 0, wanted_rows.size() > 0
  claim result.is_plain(), result.source == Source { shape, softness }
  claim result.columns == wanted_columns, result.rows == wanted_rows

  across = Fold(shape.columns(), shape.radius, boxes.reach(softness))
  down = Fold(shape.rows(), shape.radius, boxes.reach(softness))
  columns = across.all_folded(wanted_columns, row_pixels)
  rows = down.all_folded(wanted_rows, 1)
  Silhouette {
    columns: wanted_columns,
    rows: wanted_rows,
    corner: strengths(shape, softness, columns, rows),
    across,
    down,
    source: proof_only(Source { shape, softness }),
  }
}

// Whether a span isn't empty, and goes at most a tile beyond the blur's reach of a side.
spec fn is_around(span: Span, side: Span, softness: u8) -> Bool {
  margin = reach_of(softness) + row_pixels
  side.start - margin <= span.start < span.end <= side.end + margin
}

// Whether neither span is empty, and the blur reaches some of the first from the second.
spec fn is_near(span: Span, side: Span, softness: u8) -> Bool {
  (first, end) = (side.start - reach_of(softness), side.end + reach_of(softness))
  side.start < side.end
    and is_around(span, side, softness)
    and span.start < end
    and first < span.end
}

fn strengths(shape: Shape, softness: u8, columns: Span, rows: Span) -> Patch {
  proved require is_around(columns, shape.columns(), softness),
    is_around(rows, shape.rows(), softness)
  claim result.spans(columns, rows), result.has_strengths(shape, softness)

  reach = boxes.reach(softness)
  is_reached = columns.meets(shape.columns().grown(reach)) and rows.meets(shape.rows().grown(reach))
  if shape.is_empty() or not is_reached {
    blank = Patch(columns, rows)
    prove every x in columns.start..columns.end {
      every y in rows.start..rows.end { blank.byte(x, y) == strength_at(shape, softness, x, y) }
    } by {
      strength.strength_ends(shape, softness, x, y)
    }

    return blank
  }

  across = Fold(shape.columns(), shape.radius)
  turned = half_strengths(shape, softness, across.sources(columns, softness), rows)
  corner = blur_and_turn(turned, across, columns, softness)
  prove every x in columns.start..columns.end {
    every y in rows.start..rows.end { corner.byte(x, y) == strength_at(shape, softness, x, y) }
  } by {
    line = strength.row(shape, softness, y)
    prove every i in x - reach_of(softness)..=x + reach_of(softness) {
      line.at(i) == turned.unfolded(across, y, i)
    } by {
      strength.half_blur_repeats_across(shape, softness, i, across.place(i), y)
    }

    blur_of_patch(turned, across, columns, softness, y, x, line)
  }

  corner
}

// Returns some of the shape's own columns, blurred down and transposed.
fn half_strengths(shape: Shape, softness: u8, columns: Span, rows: Span) -> Patch {
  proved require shape.columns().holds(columns),
    columns.size() > 0,
    is_near(rows, shape.rows(), softness)
  claim result.spans(rows, columns)
  claim every x in columns.start..columns.end {
    every y in rows.start..rows.end { result.byte(y, x) == half_blurred(shape, softness, x, y) }
  }

  down = Fold(shape.rows(), shape.radius)
  sharp = coverages(shape, columns, down.sources(rows, softness))
  turned = blur_and_turn(sharp, down, rows, softness)
  prove every x in columns.start..columns.end {
    every y in rows.start..rows.end { turned.byte(y, x) == half_blurred(shape, softness, x, y) }
  } by {
    line = strength.column(shape, x)
    prove every i in y - reach_of(softness)..=y + reach_of(softness) {
      line.at(i) == sharp.unfolded(down, x, i)
    } by {
      strength.coverage_repeats(shape, x, i, x, down.place(i))
    }

    blur_of_patch(sharp, down, rows, softness, x, y, line)
  }

  turned
}

// Returns the folded columns or rows that a blur of the wanted ones reads.
fn Fold.sources(self, wanted: Span, softness: u8) -> Span {
  proved require is_near(wanted, @side, softness), @first == @side.start, @level >= @side.start
  claim @side.holds(result), result.size() > 0, @has_sources(wanted, softness, result)

  @all_folded(wanted.grown(slider.lag(softness)).inside(@side), 1)
}

spec fn Fold.has_sources(self, wanted: Span, softness: u8, sources: Span) -> Bool {
  lag = slider.lag(softness)
  @folds_into(max(wanted.start - lag, @side.start), min(wanted.end + lag, @side.end), 1, sources)
}

// Narrows the wanted columns to those with more than a `faint` strength in some of the wanted rows.
// Strength never falls on the way in to the middle, so only the innermost row has to be searched.
internal fn Silhouette.strong_columns(self, rows: Span, faint: u8) -> Span {
  proved require @is_plain(), @rows.holds(rows), rows.size() > 0
  claim @columns.holds(result)
  claim every x in @columns.start..@columns.end {
    every y in rows.start..rows.end { result.start <= x < result.end or @strength(x, y) <= faint }
  }

  (folded, folded_rows) = (@across.all_folded(@columns, 1), @down.all_folded(rows, 1))
  innermost = folded_rows.end - 1
  proof folds_are_in_corner(self, rows, folded, folded_rows)
  proof find_byte(@corner, folded.start, innermost)
  at = @corner.index(folded.start, innermost)
  first =
    folded.start + @corner.bytes[at..at + folded.size()].partition_point(byte => byte <= faint)

  prove every x in @columns.start..@columns.end {
    every y in rows.start..rows.end {
      if min(x, @across.mirrored(x, 1)) < first { @strength(x, y) <= faint }
    }
  } by {
    if min(x, @across.mirrored(x, 1)) < @across.first {
      strength.strength_ends(@source.shape, @source.softness, x, y)
    } else {
      is_weaker(self, x, y, first - 1, innermost)
    }
  }

  Span { start: first, end: max(first, @across.mirrored(first, 0)) }.inside(@columns)
}

// Narrows the wanted rows to those with more than a `faint` strength in some wanted column.
internal fn Silhouette.strong_rows(self, faint: u8) -> Span {
  proved require @is_plain()
  claim @rows.holds(result)
  claim every x in @columns.start..@columns.end {
    every y in @rows.start..@rows.end { result.start <= y < result.end or @strength(x, y) <= faint }
  }

  (folded_columns, folded) = (@across.all_folded(@columns, 1), @down.all_folded(@rows, 1))
  innermost = folded_columns.end - 1
  proof folds_are_in_corner(self, @rows, folded_columns, folded)
  var first = folded.start
  while first < folded.end and @corner.get(innermost, first) <= faint {
    // The last row that was passed is faint, and those above it are no stronger.
    invariant folded.start <= first <= folded.end,
      first == folded.start or @strength(innermost, first - 1) <= faint

    first += 1
  }

  prove every x in @columns.start..@columns.end {
    every y in @rows.start..@rows.end {
      if min(y, @down.mirrored(y, 1)) < first { @strength(x, y) <= faint }
    }
  } by {
    if min(y, @down.mirrored(y, 1)) < @down.first {
      strength.strength_ends(@source.shape, @source.softness, x, y)
    } else {
      is_weaker(self, x, y, innermost, first - 1)
    }
  }

  Span { start: first, end: max(first, @down.mirrored(first, 0)) }.inside(@rows)
}

// Returns wanted columns whose strength is within `faint` of full in all of the given rows. Only
// the outermost row has to be searched.
internal fn Silhouette.full_columns(self, rows: Span, faint: u8) -> Span {
  proved require @is_plain(), @rows.holds(rows), rows.size() > 0
  claim @columns.holds(result)
  claim every x in result.start..result.end {
    every y in rows.start..rows.end { @strength(x, y) >= 255 - faint }
  }

  (folded, folded_rows) = (@across.all_folded(@columns, 1), @down.all_folded(rows, 1))
  outermost = folded_rows.start
  proof folds_are_in_corner(self, rows, folded, folded_rows)
  proof find_byte(@corner, folded.start, outermost)
  at = @corner.index(folded.start, outermost)
  first =
    folded.start + @corner.bytes[at..at + folded.size()].partition_point(byte => byte < 255 - faint)
  if first == folded.end { return Span { ..@columns, end: @columns.start } }

  full = Span { start: first, end: @across.mirrored(first, 0) }.inside(@columns)
  proof find_byte(@corner, first, outermost)
  prove every x in full.start..full.end {
    every y in rows.start..rows.end { @strength(first, outermost) <= @strength(x, y) }
  } by {
    if outermost < @down.first {
      strength.strength_ends(@source.shape, @source.softness, first, outermost)
    } else {
      strength.strength_grows_inward(@source.shape, @source.softness, first, outermost, x, y)
    }
  }

  full
}

proof fn folds_are_in_corner(
  silhouette: Silhouette,
  rows: Span,
  folded_columns: Span,
  folded_rows: Span,
) {
  require silhouette.is_plain(), silhouette.rows.holds(rows), rows.size() > 0
  require silhouette.across.is_tight(silhouette.columns, 1, folded_columns),
    silhouette.down.is_tight(rows, 1, folded_rows)
  claim silhouette.corner.columns.holds(folded_columns), silhouette.corner.rows.holds(folded_rows)
  claim silhouette.across.is_folded(folded_columns.end - 1),
    silhouette.down.is_folded(folded_rows.end - 1)

  (across, corner, columns) = (silhouette.across, silhouette.corner, silhouette.columns)
  fold_one(across, columns, row_pixels, corner.columns, across.innermost(columns, 1))
}

// A pixel is no stronger than one in the corner that's at least as far in.
proof fn is_weaker(silhouette: Silhouette, x: Int, y: Int, inner_x: Int, inner_y: Int) {
  require silhouette.is_plain()
  require silhouette.across.place(x) <= inner_x, silhouette.across.is_folded(inner_x)
  require silhouette.down.place(y) <= inner_y, silhouette.down.is_folded(inner_y)
  claim silhouette.strength(x, y) <= silhouette.strength(inner_x, inner_y)

  (shape, softness) = (silhouette.source.shape, silhouette.source.softness)
  (folded_x, folded_y) = (silhouette.across.place(x), silhouette.down.place(y))
  strength.strength_repeats(shape, softness, x, y, folded_x, folded_y)
  strength.strength_grows_inward(shape, softness, folded_x, folded_y, inner_x, inner_y)
}

// The 16 strengths from a wanted pixel on are side by side in the corner, and reversed if they were
// folded.
internal proof fn find_run(silhouette: Silhouette, x: Int, y: Int, k: Int) {
  require silhouette.is_plain(), 0 <= k < row_pixels
  require silhouette.columns.start <= x < silhouette.columns.end,
    silhouette.rows.start <= y < silhouette.rows.end

  spec corner = silhouette.corner
  spec folded = silhouette.across.run_place(x, row_pixels)
  spec left = folded - corner.columns.start
  spec step = if folded == x { k } else { row_pixels - 1 - k }

  claim left >= 0,
    silhouette.row_start(y) >= 0,
    silhouette.row_start(y) + left + row_pixels <= corner.bytes.size
  claim corner.bytes[silhouette.row_start(y) + left + step] == silhouette.strength(x + k, y)

  folded_y = silhouette.down.place(y)
  find_byte(corner, folded + step, folded_y)
  strength.strength_repeats(
    silhouette.source.shape,
    silhouette.source.softness,
    x + k,
    y,
    folded + step,
    folded_y,
  )
}

// Returns the corner's bytes from where the tile at a wanted column is, once it's folded.
//
// A program that adds the package proves again that this slice is in range, and only manages that
// in a function as small as this. slow/caller.sh checks that it can.
internal inline fn Silhouette.runs_from(self, x: Int) -> [u8] {
  proved require @is_plain(), @columns.has(x)
  claim result == @corner.bytes[@across.run_place(x, row_pixels) - @corner.columns.start..]

  // The tile's first row is in the corner, so its start is too.
  proof find_run(self, x, @rows.start, 0)
  @corner.bytes[@across.folded(x, row_pixels) - @corner.columns.start..]
}

// Where a row starts in the corner's bytes, once it's folded.
internal spec fn Silhouette.row_start(self, y: Int) -> Int {
  opaque

  (@down.place(y) - @corner.rows.start) * @corner.stride
}

// Returns the shape's coverage of some of its own columns and rows.
simd fn coverages(shape: Shape, columns: Span, rows: Span) -> Patch {
  proved require shape.columns().holds(columns), shape.rows().holds(rows), columns.size() > 0
  claim result.spans(columns, rows)
  claim every x in columns.start..columns.end {
    every y in rows.start..rows.end { result.byte(x, y) == shape.plain_coverage(x, y) }
  } by {
    find_byte(result, x, y)
  }

  var patch = Patch(columns, rows), mask = masks.blank(), y = rows.start
  while y < rows.end {
    tile_rows = rows.tile_from(y)
    var x = columns.start
    while x < columns.end {
      invariant patch.spans(columns, rows), patch.is_covered(shape, y, tile_rows.end, x)
      invariant columns.start <= x <= columns.end,
        x == columns.end or (x - columns.start) % row_pixels == 0

      tile = columns.tile_from(x)
      masks.fill(edit mask, shape, tile, tile_rows)
      patch.put_mask(mask, x, tile_rows)
      x = tile.end
    }

    y = tile_rows.end
  }

  patch
}

// Whether the coverage is there for the rows above `top`, and those above `bottom` up to column
// `right`.
spec fn Patch.is_covered(self, shape: Shape, top: Int, bottom: Int, right: Int) -> Bool {
  every j in 0..@bytes.size {
    (x, y) = (@columns.start + offset_of(j, @stride), @rows.start + row_of(j, @stride))
    if x < @columns.end and (y < top or (y < bottom and x < right)) {
      @bytes[j] == shape.plain_coverage(x, y)
    }
  }
}

// Writes a mask's 16 columns from `x` on.
inline fn Patch.put_mask(edit self, mask: Mask, x: Int, rows: Span) {
  spec left = x - old @columns.start
  spec top = rows.start - old @rows.start

  proved require @spans(@columns, @rows),
    @rows.holds(rows),
    rows.size() <= row_pixels,
    0 <= left <= @stride - row_pixels
  claim @spans(old @columns, old @rows)
  claim every j in 0..@bytes.size {
    @bytes[j] == masked(
      mask,
      rows.size(),
      row_of(j, @stride) - top,
      offset_of(j, @stride) - left,
      (old @bytes)[j],
    )
  }

  for i in 0..rows.size() {
    invariant every j in 0..@bytes.size {
      @bytes[j]
        == masked(mask, i, row_of(j, @stride) - top, offset_of(j, @stride) - left, (old @bytes)[j])
    }

    at = @index(x, rows.start + i)
    transpose.store_run(edit @bytes, at, undoubled(mask[i]))
  }
}

// Pixel `k` of row `i` of a mask that has `count` rows, or else `under`.
spec fn masked(mask: Mask, count: Int, i: Int, k: Int, under: u8) -> u8 {
  if 0 <= i < min(count, row_pixels) and 0 <= k < row_pixels {
    u8(mask[i][2 * k] % 256)
  } else {
    under
  }
}

inline fn undoubled(doubled: Half) -> [u8; row_pixels] {
  claim every k in 0..row_pixels { result[k] == doubled[2 * k] % 256 }

  var run = [u8(0); row_pixels]
  for k in 0..row_pixels { run[k] = doubled[2 * k].le_bytes()[0] }
  run
}

// Blurs down the columns of a patch whose rows are folded, and returns the wanted rows transposed.
// So running this twice blurs both ways, and turns the picture upright again.
fn blur_and_turn(patch: Patch, fold: Fold, wanted: Span, softness: u8) -> Patch {
  proved require patch.spans(patch.columns, patch.rows),
    fold.has_sources(wanted, softness, patch.rows),
    wanted.size() > 0
  proved require patch.columns.size() <= longest_side, wanted.size() <= longest_side
  claim never panics
  claim terminates
  claim result.spans(wanted, patch.columns)
  claim every x in patch.columns.start..patch.columns.end {
    every y in wanted.start..wanted.end {
      result.byte(y, x) == patch.blurred(fold, wanted, softness, x, y)
    }
  } by {
    find_byte(result, y, x)
  }

  var turned = Patch(wanted, patch.columns)
  stride = turned.stride
  spec height = turned.padded_height()
  size = turned.bytes.size
  bands.share_out(edit turned.bytes, lanes * stride, size, (at, edit band) => {
    invariant every j in 0..min(at, turned.bytes.size) {
      patch.is_blurred(
        fold,
        wanted,
        softness,
        row_of(j, stride),
        offset_of(j, stride),
        turned.bytes[j],
      )
    }

    proof sites.locate_chunk(at, band.size, lanes, height, stride)
    proof sites.locate_band(at / stride, band.size, stride)
    blur_strip(patch, at / stride, fold, wanted, softness, edit band, stride)
  })

  turned
}

// Whether a byte is the right one for column `k` of the patch, in wanted row `i`, if there is one.
spec fn Patch.is_blurred(
  self,
  fold: Fold,
  wanted: Span,
  softness: u8,
  k: Int,
  i: Int,
  byte: u8,
) -> Bool {
  i >= wanted.size()
    or byte == @blurred(fold, wanted, softness, @columns.start + k, wanted.start + i)
}

// Blurs the 64 columns from byte `left` on, and writes them as the rows of `band`.
simd fn blur_strip(
  patch: Patch,
  left: Size,
  fold: Fold,
  wanted: Span,
  softness: u8,
  edit band: [u8],
  stride: Size,
) {
  proved require patch.spans(patch.columns, patch.rows),
    fold.has_sources(wanted, softness, patch.rows)
  proved require 0 < wanted.size() <= stride,
    stride % lanes == 0,
    left % lanes == 0,
    left < patch.columns.size()
  proved require band.size
    == min(lanes, (patch.columns.size() + block_side - 1) / block_side * block_side - left) * stride
  claim every j in 0..band.size {
    patch.is_blurred(
      fold,
      wanted,
      softness,
      left + row_of(j, stride),
      offset_of(j, stride),
      band[j],
    )
  }

  column_count = min(lanes, patch.columns.size().round_up(block_side) - left)
  transpose.bytes(
    blurred_rows(patch, left, fold, wanted, softness),
    edit band,
    column_count,
    stride,
  )
}

inline fn blurred_rows(
  patch: Patch,
  left: Size,
  fold: Fold,
  wanted: Span,
  softness: u8,
) -> List<Row> {
  proved require patch.spans(patch.columns, patch.rows),
    fold.has_sources(wanted, softness, patch.rows),
    left + lanes <= patch.stride
  claim result.size == (wanted.size() + block_side - 1) / block_side * block_side
  claim every i in 0..result.size {
    every k in 0..lanes {
      patch.is_blurred(fold, wanted, softness, left + k, i, result[i][k])
    }
  }

  lag = slider.lag(softness)
  (first, end) = (max(wanted.start - lag, fold.side.start), wanted.end + lag)
  spec x = patch.columns.start + left
  spec columns = patch.lines(fold, x, first, end)
  var blurred = List.filled(wanted.size().round_up(block_side), [u8(0); lanes])
  var history = History(softness)
  var sums = Slider.after_zeros(
    softness,
    history,
    proof_only(Track { lines: columns, softness, position: first - lag }),
  )
  prove every y in wanted.start..first - lag {
    every k in 0..lanes { patch.blurred(fold, wanted, softness, x + k, y) == 0 }
  } by {
    zero_before_side(patch, fold, wanted, softness, x + k, y)
  }

  for y in first..end {
    invariant sums.is_in_step(history),
      sums.track == Track { lines: columns, softness, position: y - lag }

    row = patch.row(fold, left, y)
    prove every k in 0..lanes { row[k] == patch.line(fold, x + k, first, end).at(y) } by {
      read_line(patch, fold, x + k, first, end, y)
    }

    means = slider.pack(sums.slide(edit history, row))
    prove every k in 0..lanes {
      means[k] == patch.blurred(fold, wanted, softness, x + k, y - lag)
    } by {
      unfold columns.after_boxes(softness, 3, k)
    }

    if y - lag >= wanted.start {
      vectors.store(edit blurred[y - lag - wanted.start], 0, means)
    }
  }

  blurred
}

// Returns the 64 bytes from `left` on, of a row that's at or below the fold's start.
inline fn Patch.row(self, fold: Fold, left: Size, y: Int) -> Row {
  proved require @spans(@columns, @rows), left + lanes <= @stride, y >= fold.side.start
  proved require y >= fold.side.end or @rows.start <= fold.place(y) < @rows.end
  claim every k in 0..lanes { result[k] == @unfolded(fold, @columns.start + left + k, y) }

  var row = [u8(0); lanes]
  if y < fold.side.end {
    at = (fold.folded(y, 1) - @rows.start) * @stride + left
    vectors.store(edit row, 0, vectors.load(@bytes, at))
  }

  row
}

// The byte that any row has once it's folded, with zeros beyond the fold's side.
spec fn Patch.unfolded(self, fold: Fold, x: Int, y: Int) -> u8 {
  opaque

  if fold.side.start <= y < fold.side.end { @byte(x, fold.place(y)) } else { 0 }
}

// One column of the unfolded rows from `first` to `end`.
spec fn Patch.line(self, fold: Fold, x: Int, first: Int, end: Int) -> Line {
  opaque

  claim result is :padded(_, start) and start == first

  Line.padded(range_list(first, end).map(y => @unfolded(fold, x, y)), first)
}

spec fn Patch.lines(self, fold: Fold, x: Int, first: Int, end: Int) -> Lines {
  opaque

  claim every k in 0..lanes { result.lane(k) == @line(fold, x + k, first, end) } by {
    unfold result.lane(k)
  }

  Lines { each: range_list(0, lanes).map(k => @line(fold, x + k, first, end)) }
}

proof fn read_line(patch: Patch, fold: Fold, x: Int, first: Int, end: Int, y: Int) {
  spec line = patch.line(fold, x, first, end)

  claim line.at(y) == if first <= y < end { patch.unfolded(fold, x, y) } else { 0 }
}

// The plain blur of as much of a column as is read for the wanted rows.
spec fn Patch.blurred(self, fold: Fold, wanted: Span, softness: u8, x: Int, y: Int) -> u8 {
  opaque

  lag = slider.lag(softness)
  @line(fold, x, max(wanted.start - lag, fold.side.start), wanted.end + lag).blurred(softness).at(y)
}

// A patch's plain blur is that of any line that has the same bytes nearby.
proof fn blur_of_patch(
  patch: Patch,
  fold: Fold,
  wanted: Span,
  softness: u8,
  x: Int,
  y: Int,
  line: Line,
) {
  require wanted.start <= y < wanted.end
  require every i in y - reach_of(softness)..=y + reach_of(softness) {
    line.at(i) == patch.unfolded(fold, x, i)
  }

  claim patch.blurred(fold, wanted, softness, x, y) == line.blurred(softness).at(y)

  lag = slider.lag(softness)
  (first, end) = (max(wanted.start - lag, fold.side.start), wanted.end + lag)

  hills.blur_is_local(line, patch.line(fold, x, first, end), softness, y)
}

proof fn zero_before_side(patch: Patch, fold: Fold, wanted: Span, softness: u8, x: Int, y: Int) {
  require y + reach_of(softness) < fold.side.start
  claim patch.blurred(fold, wanted, softness, x, y) == 0

  lag = slider.lag(softness)
  (first, end) = (max(wanted.start - lag, fold.side.start), wanted.end + lag)

  lines.blur_keeps_flat(patch.line(fold, x, first, end), softness, 0, y)
}
