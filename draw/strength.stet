// The plain version of a shadow's strength, which is its shape's coverage after a blur down the
// columns and then along the rows, and the facts that let the real one skip work. None of this
// runs.

import ../blur/hills
import ../blur/lines { Line, reach_of }
import ./card { Shape, Span, coverage_grows_inward }

internal spec fn column(shape: Shape, x: Int) -> Line {
  opaque

  Line.padded(
    range_list(shape.y, shape.y + shape.height).map(y => shape.plain_coverage(x, y)),
    shape.y,
  )
}

internal spec fn half_blurred(shape: Shape, softness: u8, x: Int, y: Int) -> u8 {
  opaque

  column(shape, x).blurred(softness).at(y)
}

internal spec fn row(shape: Shape, softness: u8, y: Int) -> Line {
  opaque

  Line.padded(
    range_list(shape.x, shape.x + shape.width).map(x => half_blurred(shape, softness, x, y)),
    shape.x,
  )
}

internal spec fn strength_at(shape: Shape, softness: u8, x: Int, y: Int) -> u8 {
  opaque

  row(shape, softness, y).blurred(softness).at(x)
}

internal proof fn read_column(shape: Shape, x: Int, y: Int) {
  claim column(shape, x).at(y) == shape.plain_coverage(x, y)
}

internal proof fn read_row(shape: Shape, softness: u8, x: Int, y: Int) {
  claim row(shape, softness, y).at(x)
    == if shape.x <= x < shape.x + shape.width { half_blurred(shape, softness, x, y) } else { 0 }
}

proof fn half_blur_grows_inward(
  shape: Shape,
  softness: u8,
  x: Int,
  y: Int,
  inner_x: Int,
  inner_y: Int,
) {
  require shape.columns().is_nearer(inner_x, x), shape.rows().is_nearer(inner_y, y)
  claim half_blurred(shape, softness, x, y) <= half_blurred(shape, softness, inner_x, inner_y)

  (line, reach, axis) = (column(shape, inner_x), reach_of(softness), 2 * shape.y + shape.height - 1)
  prove every i in y - reach..=y + reach { column(shape, x).at(i) <= line.at(i) } by {
    coverage_grows_inward(shape, x, i, inner_x, i)
  }

  hills.blur_keeps_order(column(shape, x), line, softness, y)

  from = min(y, axis - y) - reach
  prove every outer in from..=axis - from {
    every inner in from..=axis - from {
      if hills.is_nearer(axis, inner, outer) { line.at(outer) <= line.at(inner) }
    }
  } by {
    coverage_grows_inward(shape, inner_x, outer, inner_x, inner)
  }

  hills.blur_keeps_hill(line, softness, axis, y, inner_y)
}

// Strength never falls on the way in to the middle. So it's also the same in a mirror image.
internal proof fn strength_grows_inward(
  shape: Shape,
  softness: u8,
  x: Int,
  y: Int,
  inner_x: Int,
  inner_y: Int,
) {
  require shape.columns().is_nearer(inner_x, x), shape.rows().is_nearer(inner_y, y)
  claim strength_at(shape, softness, x, y) <= strength_at(shape, softness, inner_x, inner_y)

  (line, reach, axis) =
    (row(shape, softness, inner_y), reach_of(softness), 2 * shape.x + shape.width - 1)
  prove every i in x - reach..=x + reach { row(shape, softness, y).at(i) <= line.at(i) } by {
    half_blur_grows_inward(shape, softness, i, y, i, inner_y)
  }

  hills.blur_keeps_order(row(shape, softness, y), line, softness, x)

  from = min(x, axis - x) - reach
  prove every outer in from..=axis - from {
    every inner in from..=axis - from {
      if hills.is_nearer(axis, inner, outer) { line.at(outer) <= line.at(inner) }
    }
  } by {
    half_blur_grows_inward(shape, softness, outer, inner_y, inner, inner_y)
  }

  hills.blur_keeps_hill(line, softness, axis, x, inner_x)
}

// Whether two columns or rows are the same, are mirror images, or are both `margin` or more inside
// a side.
internal spec fn are_alike(side: Span, margin: Int, a: Int, b: Int) -> Bool {
  a == b
    or a + b == side.start + side.end - 1
    or (side.start + margin <= min(a, b) and max(a, b) < side.end - margin)
}

// Whether two columns or rows are both more than `reach` outside a side.
internal spec fn are_beyond(side: Span, reach: Int, a: Int, b: Int) -> Bool {
  not side.start - reach <= a < side.end + reach and not side.start - reach <= b < side.end + reach
}

internal proof fn coverage_repeats(shape: Shape, x: Int, y: Int, other_x: Int, other_y: Int) {
  require are_alike(shape.columns(), shape.radius, x, other_x),
    are_alike(shape.rows(), shape.radius, y, other_y)
  claim shape.plain_coverage(x, y) == shape.plain_coverage(other_x, other_y)
}

internal proof fn half_blur_repeats_across(
  shape: Shape,
  softness: u8,
  x: Int,
  other_x: Int,
  y: Int,
) {
  require are_alike(shape.columns(), shape.radius, x, other_x)
  claim half_blurred(shape, softness, x, y) == half_blurred(shape, softness, other_x, y)

  // The two columns have the same coverage, as far as the blur looks.
  prove every i in y - reach_of(softness)..=y + reach_of(softness) {
    column(shape, x).at(i) == column(shape, other_x).at(i)
  }

  hills.blur_is_local(column(shape, x), column(shape, other_x), softness, y)
}

proof fn half_blur_repeats_down(shape: Shape, softness: u8, x: Int, y: Int, other_y: Int) {
  require are_alike(shape.rows(), shape.radius + reach_of(softness), y, other_y)
  claim half_blurred(shape, softness, x, y) == half_blurred(shape, softness, x, other_y)

  if y + other_y == 2 * shape.y + shape.height - 1 {
    half_blur_grows_inward(shape, softness, x, y, x, other_y)
    half_blur_grows_inward(shape, softness, x, other_y, x, y)
  } else if y != other_y {
    (straight, level) = (shape.straight_rows(), shape.plain_coverage(x, y))
    prove every i in straight.start..straight.end { column(shape, x).at(i) == level }

    lines.blur_keeps_flat(column(shape, x), softness, level, y)
    lines.blur_keeps_flat(column(shape, x), softness, level, other_y)
  }
}

// Pixels that fold onto each other have the same strength, so only one corner has to be blurred.
internal proof fn strength_repeats(
  shape: Shape,
  softness: u8,
  x: Int,
  y: Int,
  other_x: Int,
  other_y: Int,
) {
  spec reach = reach_of(softness)
  spec are_unreached =
    are_beyond(shape.columns(), reach, x, other_x) or are_beyond(shape.rows(), reach, y, other_y)

  require are_unreached or are_alike(shape.columns(), shape.radius + reach, x, other_x)
  require are_unreached or are_alike(shape.rows(), shape.radius + reach, y, other_y)

  claim strength_at(shape, softness, x, y) == strength_at(shape, softness, other_x, other_y)

  if are_unreached {
    // Neither pixel has any strength.
    strength_ends(shape, softness, x, y)
    strength_ends(shape, softness, other_x, other_y)
    return
  }

  line = row(shape, softness, other_y)
  prove every i in x - reach_of(softness)..=x + reach_of(softness) {
    row(shape, softness, y).at(i) == line.at(i)
  } by {
    read_row(shape, softness, i, y)
    half_blur_repeats_down(shape, softness, i, y, other_y)
  }

  hills.blur_is_local(row(shape, softness, y), line, softness, x)
  if x + other_x == 2 * shape.x + shape.width - 1 {
    strength_grows_inward(shape, softness, x, other_y, other_x, other_y)
    strength_grows_inward(shape, softness, other_x, other_y, x, other_y)
  } else if x != other_x {
    (straight, level) = (shape.straight_columns(), half_blurred(shape, softness, x, other_y))
    prove every i in straight.start..straight.end { line.at(i) == level } by {
      half_blur_repeats_across(shape, softness, i, x, other_y)
    }

    lines.blur_keeps_flat(line, softness, level, x)
    lines.blur_keeps_flat(line, softness, level, other_x)
  }
}

// With no softness, the strength is just the shape's coverage.
internal proof fn sharp_strength_is_coverage(shape: Shape, x: Int, y: Int) {
  claim strength_at(shape, 0, x, y) == shape.plain_coverage(x, y)

  // Neither the blur down the column nor the one along the row changes it.
  lines.sharp_is_unchanged(column(shape, x), y)
  read_row(shape, 0, x, y)
  lines.sharp_is_unchanged(row(shape, 0, y), x)
}

// The strength is full where the shape fully covers all that the blur reads.
internal proof fn strength_is_full(shape: Shape, softness: u8, x: Int, y: Int) {
  spec reach = reach_of(softness)

  require every i in x - reach..=x + reach {
    every j in y - reach..=y + reach { shape.plain_coverage(i, j) == 255 }
  }

  claim strength_at(shape, softness, x, y) == 255

  prove every i in x - reach..=x + reach { row(shape, softness, y).at(i) == 255 } by {
    prove shape.plain_coverage(i, y) == 255
    lines.blur_keeps_flat(column(shape, i), softness, 255, y)
  }

  lines.blur_keeps_flat(row(shape, softness, y), softness, 255, x)
}

// An empty shape has no shadow, and no shadow goes beyond the blur's reach.
internal proof fn strength_ends(shape: Shape, softness: u8, x: Int, y: Int) {
  spec reach = reach_of(softness)

  require shape.width == 0
    or shape.height == 0
    or not shape.x - reach <= x < shape.x + shape.width + reach
    or not shape.y - reach <= y < shape.y + shape.height + reach

  claim strength_at(shape, softness, x, y) == 0

  prove every i in x - reach..=x + reach { row(shape, softness, y).at(i) == 0 } by {
    if shape.x <= i < shape.x + shape.width {
      lines.blur_keeps_flat(column(shape, i), softness, 0, y)
    }
  }

  lines.blur_keeps_flat(row(shape, softness, y), softness, 0, x)
}

// Moving a shape moves its strengths by as much.
internal proof fn strength_moves(moved: Shape, shape: Shape, softness: u8, x: Int, y: Int) {
  spec across = moved.x - shape.x
  spec down = moved.y - shape.y
  spec reach = reach_of(softness)

  require moved == Shape { ..shape, x: moved.x, y: moved.y }

  claim strength_at(moved, softness, x, y) == strength_at(shape, softness, x - across, y - down)

  prove every i in x - reach..=x + reach {
    row(moved, softness, y).at(i) == row(shape, softness, y - down).at(i - across)
  } by {
    lines.blur_moves(column(moved, i), column(shape, i - across), down, softness, y)
    read_row(moved, softness, i, y)
    read_row(shape, softness, i - across, y - down)
  }

  lines.blur_moves(row(moved, softness, y), row(shape, softness, y - down), across, softness, x)
}
