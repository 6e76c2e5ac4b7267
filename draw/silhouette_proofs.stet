// What a silhouette's corner stands for, and how the other pixels' strengths follow from it. None
// of this runs.

part of silhouette

// What a silhouette really blurred, which may not be what it was asked for.
internal spec data StandIn { shape: Shape, softness: u8 }

internal spec fn Silhouette.strength(self, x: Int, y: Int) -> u8 {
  strength_at(@stand_in.shape, @stand_in.softness, x, y)
}

// Whether the corner has the stand-in's plain strengths, for each tile that starts at a wanted
// pixel.
internal spec fn Silhouette.is_plain(self) -> Bool {
  (shape, softness) = (@stand_in.shape, @stand_in.softness)
  reach = reach_of(softness)
  @columns.size() > 0
    and @rows.size() > 0
    and @across.side == shape.columns()
    and @across.first == shape.x - reach
    and @across.level == shape.x + shape.radius + reach
    and @down.side == shape.rows()
    and @down.first == shape.y - reach
    and @down.level == shape.y + shape.radius + reach
    and @corner.spans(@corner.columns, @corner.rows)
    and @across.folds_into(@columns.start, @columns.end, row_pixels, @corner.columns)
    and @down.folds_into(@rows.start, @rows.end, 1, @corner.rows)
    and has_strengths(@corner, shape, softness)
}

spec fn has_strengths(corner: Patch, shape: Shape, softness: u8) -> Bool {
  every x in corner.columns.start..corner.columns.end {
    every y in corner.rows.start..corner.rows.end {
      corner.byte(x, y) == strength_at(shape, softness, x, y)
    }
  }
}

// Whether the stand-in has the given blurred shape's strengths, in each tile that starts at a
// wanted pixel.
internal spec fn Silhouette.shows(self, shape: Shape, softness: u8) -> Bool {
  every x in @columns.start..@columns.end + row_pixels - 1 {
    every y in @rows.start..@rows.end { @strength(x, y) == strength_at(shape, softness, x, y) }
  }
}

// Where a row starts in the corner's bytes, once it's folded.
internal spec fn Silhouette.row_start(self, y: Int) -> Int {
  opaque

  (@down.place(y) - @corner.rows.start) * @corner.stride
}

// The 16 strengths from a wanted pixel on are side by side in the corner, and reversed if they were
// folded.
internal proof fn find_run(silhouette: Silhouette, x: Int, y: Int, k: Int) {
  require silhouette.is_plain(), 0 <= k < row_pixels
  require silhouette.columns.start <= x < silhouette.columns.end,
    silhouette.rows.start <= y < silhouette.rows.end

  spec corner = silhouette.corner
  spec folded = silhouette.across.run_place(x, row_pixels)
  spec left = folded - corner.columns.start
  spec step = if folded == x { k } else { row_pixels - 1 - k }

  claim left >= 0,
    silhouette.row_start(y) >= 0,
    silhouette.row_start(y) + left + row_pixels <= corner.bytes.size
  claim corner.bytes[silhouette.row_start(y) + left + step] == silhouette.strength(x + k, y)

  folded_y = silhouette.down.place(y)
  find_byte(corner, folded + step, folded_y)
  strength.strength_repeats(
    silhouette.stand_in.shape,
    silhouette.stand_in.softness,
    x + k,
    y,
    folded + step,
    folded_y,
  )
}

proof fn columns_are_in_corner(silhouette: Silhouette, folded: Span) {
  require silhouette.is_plain(), silhouette.across.is_tight(silhouette.columns, 1, folded)
  claim silhouette.corner.columns.holds(folded), silhouette.across.is_folded(folded.end - 1)

  (across, corner, columns) = (silhouette.across, silhouette.corner, silhouette.columns)
  fold_one(across, columns, row_pixels, corner.columns, across.innermost(columns, 1))
}

// A pixel is no stronger than one in the corner that's at least as far in.
proof fn is_weaker(silhouette: Silhouette, x: Int, y: Int, inner_x: Int, inner_y: Int) {
  require silhouette.is_plain()
  require silhouette.across.place(x) <= inner_x, silhouette.across.is_folded(inner_x)
  require silhouette.down.place(y) <= inner_y, silhouette.down.is_folded(inner_y)
  claim silhouette.strength(x, y) <= silhouette.strength(inner_x, inner_y)

  (shape, softness) = (silhouette.stand_in.shape, silhouette.stand_in.softness)
  (folded_x, folded_y) = (silhouette.across.place(x), silhouette.down.place(y))
  strength.strength_repeats(shape, softness, x, y, folded_x, folded_y)
  strength.strength_grows_inward(shape, softness, folded_x, folded_y, inner_x, inner_y)
}

// In each wanted column, a row is no stronger than one that's nearer to the middle.
proof fn rows_grow_inward(silhouette: Silhouette, rows: Span) {
  spec columns = silhouette.columns

  require silhouette.is_plain()

  claim every x in columns.start..columns.end, y in rows.start..rows.end, inner_y in rows.start..rows.end {
    if silhouette.down.side.is_nearer(inner_y, y) {
      silhouette.strength(x, y) <= silhouette.strength(x, inner_y)
    }
  } by {
    (shape, softness) = (silhouette.stand_in.shape, silhouette.stand_in.softness)
    if shape.rows().is_nearer(inner_y, y) {
      strength.strength_grows_inward(shape, softness, x, y, x, inner_y)
    }
  }
}

// If a row of the corner passes a limit at column `first` of the `folded` ones, then the wanted
// columns that are above the limit are those from `first` to its mirror image.
proof fn row_crosses_limit(silhouette: Silhouette, y: Int, limit: u8, folded: Span, first: Int) {
  spec across = silhouette.across
  spec folded_y = silhouette.down.place(y)

  require silhouette.is_plain(),
    folded.start <= first <= folded.end,
    across.is_folded(folded.end - 1)
  require across.folds_into(silhouette.columns.start, silhouette.columns.end, 1, folded)
  require first == folded.start or silhouette.strength(first - 1, folded_y) <= limit
  require first == folded.end or silhouette.strength(first, folded_y) > limit

  claim every x in silhouette.columns.start..silhouette.columns.end {
    is_between = first <= x < across.side.start + across.side.end - first
    (silhouette.strength(x, y) > limit) == (first < folded.end and is_between)
  } by {
    (shape, softness) = (silhouette.stand_in.shape, silhouette.stand_in.softness)
    folded_x = across.place(x)
    fold_one(across, silhouette.columns, 1, folded, x)
    strength.strength_repeats(shape, softness, x, y, folded_x, folded_y)
    if folded_x < across.first { strength.strength_ends(shape, softness, folded_x, folded_y) }
    if folded_x < first {
      strength.strength_grows_inward(shape, softness, folded_x, folded_y, first - 1, folded_y)
    } else {
      strength.strength_grows_inward(shape, softness, first, folded_y, folded_x, folded_y)
    }
  }
}
