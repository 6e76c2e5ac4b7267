// A shape's blurred silhouette, which gives a shadow's strength at each pixel. Only its top left
// corner is ever blurred, and every other pixel is folded onto that.

part silhouette_proofs

import ../blur/boxes
import ../blur/lines { reach_of }
import ../blur/vectors { row_pixels }
import ./card { Shape, Span, coverage_grows_inward }
import ./fold { Fold, fold_one, is_around, is_near }
import ./masks
import ./patch { Patch, blur_and_turn, blur_of_patch, coverages, find_byte }
import ./strength { half_blurred, strength_at }

// `columns` and `rows` are the *wanted* ones, whose strengths it has.
//
// `stand_in` is the shape and softness that were really blurred. They're usually the ones that were
// asked for, but `Silhouette.new` may pick a cheaper pair with the same strengths at the wanted
// pixels. So it takes two facts to say that a silhouette is right. `is_plain` says that the corner
// is the stand-in's, which is all that the methods here need. `shows` says that the stand-in has
// the strengths of the shape that was asked for, which is what a caller needs.
internal data Silhouette {
  columns: Span,
  rows: Span,
  corner: Patch,
  across: Fold,
  down: Fold,
  stand_in: ProofOnly<StandIn>,
}

// Works out the strengths for every tile that starts in the wanted columns, in the wanted rows.
internal fn Silhouette.new(shape: Shape, softness: u8, columns: Span, rows: Span) -> Silhouette {
  proved require columns.size() > 0, rows.size() > 0
  claim result.is_plain(), result.shows(shape, softness)
  claim result.columns == columns, result.rows == rows

  // A huge spread makes a corner that fills the image, though none of its arc is in sight. A sharp
  // rectangle then stands in for it, which has the same strengths and folds down to a single run.
  tiles = Span { ..columns, end: columns.end + row_pixels - 1 }
  if not is_solid(shape, softness, tiles, rows) {
    return Silhouette.blurred(shape, softness, columns, rows)
  }

  rectangle = Shape { ..shape, radius: 0 }
  prove every x in tiles.start..tiles.end {
    every y in rows.start..rows.end {
      strength_at(rectangle, 0, x, y) == 255 and strength_at(shape, softness, x, y) == 255
    }
  } by {
    strength.strength_is_full(rectangle, 0, x, y)
    strength.strength_is_full(shape, softness, x, y)
  }

  Silhouette.blurred(rectangle, 0, columns, rows)
}

// Whether the shape fully covers all that a blur of some columns and rows reads.
fn is_solid(shape: Shape, softness: u8, columns: Span, rows: Span) -> Bool {
  spec reach = reach_of(softness)

  proved require columns.size() > 0, rows.size() > 0
  claim if result {
    every x in columns.start - reach..columns.end + reach {
      every y in rows.start - reach..rows.end + reach { shape.plain_coverage(x, y) == 255 }
    }
  }

  (across, down) = (columns.grown(boxes.reach(softness)), rows.grown(boxes.reach(softness)))
  (_, outer_x) = masks.innermost_and_outermost(across, shape.columns())
  (_, outer_y) = masks.innermost_and_outermost(down, shape.rows())
  prove every x in across.start..across.end {
    every y in down.start..down.end {
      shape.plain_coverage(outer_x, outer_y) <= shape.plain_coverage(x, y)
    }
  } by {
    coverage_grows_inward(shape, outer_x, outer_y, x, y)
  }

  shape.coverage(outer_x, outer_y) == 255
}

// Blurs just the shape that it's given, which is then its own stand-in.
fn Silhouette.blurred(
  shape: Shape,
  softness: u8,
  wanted_columns: Span,
  wanted_rows: Span,
) -> Silhouette {
  proved require wanted_columns.size() > 0, wanted_rows.size() > 0
  claim result.is_plain(), result.stand_in == StandIn { shape, softness }
  claim result.columns == wanted_columns, result.rows == wanted_rows

  across = Fold(shape.columns(), shape.radius, boxes.reach(softness))
  down = Fold(shape.rows(), shape.radius, boxes.reach(softness))
  columns = across.all_folded(wanted_columns, row_pixels)
  rows = down.all_folded(wanted_rows, 1)
  Silhouette {
    columns: wanted_columns,
    rows: wanted_rows,
    corner: strengths(shape, softness, columns, rows),
    across,
    down,
    stand_in: proof_only(StandIn { shape, softness }),
  }
}

// Returns the blurred shape's strengths in some of its corner's columns and rows.
fn strengths(shape: Shape, softness: u8, columns: Span, rows: Span) -> Patch {
  proved require is_around(columns, shape.columns(), softness),
    is_around(rows, shape.rows(), softness)
  claim result.spans(columns, rows), has_strengths(result, shape, softness)

  reach = boxes.reach(softness)
  is_reached = columns.meets(shape.columns().grown(reach)) and rows.meets(shape.rows().grown(reach))
  if shape.is_empty() or not is_reached {
    blank = Patch(columns, rows)
    prove every x in columns.start..columns.end {
      every y in rows.start..rows.end { blank.byte(x, y) == strength_at(shape, softness, x, y) }
    } by {
      strength.strength_ends(shape, softness, x, y)
    }

    return blank
  }

  across = Fold(shape.columns(), shape.radius)
  turned = half_strengths(shape, softness, across.inputs(columns, softness), rows)
  corner = blur_and_turn(turned, across, columns, softness)
  prove every x in columns.start..columns.end {
    every y in rows.start..rows.end { corner.byte(x, y) == strength_at(shape, softness, x, y) }
  } by {
    line = strength.row(shape, softness, y)
    prove every i in x - reach_of(softness)..=x + reach_of(softness) {
      line.at(i) == turned.unfolded(across, y, i)
    } by {
      strength.half_blur_repeats_across(shape, softness, i, across.place(i), y)
    }

    blur_of_patch(turned, across, columns, softness, y, x, line)
  }

  corner
}

// Returns some of the shape's own columns, blurred down and transposed.
fn half_strengths(shape: Shape, softness: u8, columns: Span, rows: Span) -> Patch {
  proved require shape.columns().holds(columns),
    columns.size() > 0,
    is_near(rows, shape.rows(), softness)
  claim result.spans(rows, columns)
  claim every x in columns.start..columns.end {
    every y in rows.start..rows.end { result.byte(y, x) == half_blurred(shape, softness, x, y) }
  }

  down = Fold(shape.rows(), shape.radius)
  sharp = coverages(shape, columns, down.inputs(rows, softness))
  turned = blur_and_turn(sharp, down, rows, softness)
  prove every x in columns.start..columns.end {
    every y in rows.start..rows.end { turned.byte(y, x) == half_blurred(shape, softness, x, y) }
  } by {
    line = strength.column(shape, x)
    prove every i in y - reach_of(softness)..=y + reach_of(softness) {
      line.at(i) == sharp.unfolded(down, x, i)
    } by {
      strength.coverage_repeats(shape, x, i, x, down.place(i))
    }

    blur_of_patch(sharp, down, rows, softness, x, y, line)
  }

  turned
}

// Narrows the wanted rows to those with more than a `faint` strength in some wanted column.
internal fn Silhouette.strong_rows(self, faint: u8) -> Span {
  proved require @is_plain()
  claim @rows.holds(result)
  claim every x in @columns.start..@columns.end {
    every y in @rows.start..@rows.end { result.start <= y < result.end or @strength(x, y) <= faint }
  }

  (folded_columns, folded) = (@across.all_folded(@columns, 1), @down.all_folded(@rows, 1))
  innermost = folded_columns.end - 1
  proof columns_are_in_corner(self, folded_columns)
  var first = folded.start
  while first < folded.end and @corner.get(innermost, first) <= faint {
    // The last row that was passed is faint, and those above it are no stronger.
    invariant folded.start <= first <= folded.end,
      first == folded.start or @strength(innermost, first - 1) <= faint

    first += 1
  }

  prove every x in @columns.start..@columns.end {
    every y in @rows.start..@rows.end {
      if min(y, @down.mirrored(y, 1)) < first { @strength(x, y) <= faint }
    }
  } by {
    if min(y, @down.mirrored(y, 1)) < @down.first {
      strength.strength_ends(@stand_in.shape, @stand_in.softness, x, y)
    } else {
      is_weaker(self, x, y, innermost, first - 1)
    }
  }

  Span { start: first, end: max(first, @down.mirrored(first, 0)) }.inside(@rows)
}

// Narrows the wanted columns to those with more than a `faint` strength in some of the given rows.
// Strength never falls on the way in to the middle, so only the innermost row has to be searched.
internal fn Silhouette.strong_columns(self, rows: Span, faint: u8) -> Span {
  proved require @is_plain(), @rows.holds(rows), rows.size() > 0
  claim @columns.holds(result)
  claim every x in @columns.start..@columns.end, y in rows.start..rows.end {
    result.start <= x < result.end or @strength(x, y) <= faint
  }

  (innermost, _) = masks.innermost_and_outermost(rows, @down.side)
  proof rows_grow_inward(self, rows)
  @columns_above(innermost, faint)
}

// Narrows the wanted columns to those that are within `faint` of full strength in all of the given
// rows. Only the outermost row has to be searched.
internal fn Silhouette.full_columns(self, rows: Span, faint: u8) -> Span {
  proved require @is_plain(), @rows.holds(rows), rows.size() > 0, faint < 255
  claim @columns.holds(result)
  claim every x in result.start..result.end, y in rows.start..rows.end {
    @strength(x, y) >= 255 - faint
  }

  (_, outermost) = masks.innermost_and_outermost(rows, @down.side)
  proof rows_grow_inward(self, rows)
  @columns_above(outermost, 254 - faint)
}

// Returns the wanted columns in which row `y` is stronger than a limit. They run from the first
// such column in the corner to its mirror image.
fn Silhouette.columns_above(self, y: Int, limit: u8) -> Span {
  proved require @is_plain(), @rows.has(y)
  claim @columns.holds(result)
  claim every x in @columns.start..@columns.end {
    (result.start <= x < result.end) == (@strength(x, y) > limit)
  }

  (folded, folded_y) = (@across.all_folded(@columns, 1), @down.folded(y, 1))
  proof columns_are_in_corner(self, folded)
  proof fold_one(@down, @rows, 1, @corner.rows, y)
  at = @corner.index(folded.start, folded_y)
  first =
    folded.start + @corner.bytes[at..at + folded.size()].partition_point(byte => byte <= limit)
  proof if first > folded.start { find_byte(@corner, first - 1, folded_y) }
  proof row_crosses_limit(self, y, limit, folded, first)
  if first == folded.end { return Span { ..@columns, end: @columns.start } }

  Span { start: first, end: @across.mirrored(first, 0) }.inside(@columns)
}

// Returns the corner's bytes from where the tile at a wanted column is, once it's folded.
//
// A program that adds the package proves again that this slice is in range, and only manages that
// in a function as small as this. slow/caller.sh checks that it can.
internal inline fn Silhouette.runs_from(self, x: Int) -> [u8] {
  proved require @is_plain(), @columns.has(x)
  claim result == @corner.bytes[@across.run_place(x, row_pixels) - @corner.columns.start..]

  // The tile's first row is in the corner, so its start is too.
  proof find_run(self, x, @rows.start, 0)
  @corner.bytes[@across.folded(x, row_pixels) - @corner.columns.start..]
}
