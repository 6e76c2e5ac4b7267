// The plain version of a shadow's strength, which is the card's coverage after a blur down the
// columns and then along the rows, and the facts that let the real one skip work. None of this
// runs.

import ../blur/hills
import ../blur/lines { Line, reach_of }
import ./card { Card, Span, coverage_grows_inward }

internal spec fn column(card: Card, x: Int) -> Line {
  opaque

  Line.padded(range_list(card.y, card.y + card.height).map(y => card.plain_coverage(x, y)), card.y)
}

internal spec fn half_blurred(card: Card, softness: u8, x: Int, y: Int) -> u8 {
  opaque

  column(card, x).blurred(softness).at(y)
}

internal spec fn row(card: Card, softness: u8, y: Int) -> Line {
  opaque

  Line.padded(
    range_list(card.x, card.x + card.width).map(x => half_blurred(card, softness, x, y)),
    card.x,
  )
}

internal spec fn strength_at(card: Card, softness: u8, x: Int, y: Int) -> u8 {
  opaque

  row(card, softness, y).blurred(softness).at(x)
}

internal proof fn read_column(card: Card, x: Int, y: Int) {
  claim column(card, x).at(y) == card.plain_coverage(x, y)
}

internal proof fn read_row(card: Card, softness: u8, x: Int, y: Int) {
  claim row(card, softness, y).at(x)
    == if card.x <= x < card.x + card.width { half_blurred(card, softness, x, y) } else { 0 }
}

proof fn half_blur_grows_inward(
  card: Card,
  softness: u8,
  x: Int,
  y: Int,
  inner_x: Int,
  inner_y: Int,
) {
  require card.columns().is_nearer(inner_x, x), card.rows().is_nearer(inner_y, y)
  claim half_blurred(card, softness, x, y) <= half_blurred(card, softness, inner_x, inner_y)

  (line, reach, axis) = (column(card, inner_x), reach_of(softness), 2 * card.y + card.height - 1)
  prove every i in y - reach..=y + reach { column(card, x).at(i) <= line.at(i) } by {
    coverage_grows_inward(card, x, i, inner_x, i)
  }

  hills.blur_keeps_order(column(card, x), line, softness, y)

  from = min(y, axis - y) - reach
  prove every outer in from..=axis - from {
    every inner in from..=axis - from {
      if hills.is_nearer(axis, inner, outer) { line.at(outer) <= line.at(inner) }
    }
  } by {
    coverage_grows_inward(card, inner_x, outer, inner_x, inner)
  }

  hills.blur_keeps_hill(line, softness, axis, y, inner_y)
}

// Strength never falls on the way in to the middle. So it's also the same in a mirror image.
internal proof fn strength_grows_inward(
  card: Card,
  softness: u8,
  x: Int,
  y: Int,
  inner_x: Int,
  inner_y: Int,
) {
  require card.columns().is_nearer(inner_x, x), card.rows().is_nearer(inner_y, y)
  claim strength_at(card, softness, x, y) <= strength_at(card, softness, inner_x, inner_y)

  (line, reach, axis) =
    (row(card, softness, inner_y), reach_of(softness), 2 * card.x + card.width - 1)
  prove every i in x - reach..=x + reach { row(card, softness, y).at(i) <= line.at(i) } by {
    half_blur_grows_inward(card, softness, i, y, i, inner_y)
  }

  hills.blur_keeps_order(row(card, softness, y), line, softness, x)

  from = min(x, axis - x) - reach
  prove every outer in from..=axis - from {
    every inner in from..=axis - from {
      if hills.is_nearer(axis, inner, outer) { line.at(outer) <= line.at(inner) }
    }
  } by {
    half_blur_grows_inward(card, softness, outer, inner_y, inner, inner_y)
  }

  hills.blur_keeps_hill(line, softness, axis, x, inner_x)
}

// Whether two columns or rows are the same, are mirror images, or are both `margin` or more inside
// a side.
internal spec fn are_alike(side: Span, margin: Int, a: Int, b: Int) -> Bool {
  a == b
    or a + b == side.start + side.end - 1
    or (side.start + margin <= min(a, b) and max(a, b) < side.end - margin)
}

internal proof fn coverage_repeats(card: Card, x: Int, y: Int, other_x: Int, other_y: Int) {
  require are_alike(card.columns(), card.radius(), x, other_x),
    are_alike(card.rows(), card.radius(), y, other_y)
  claim card.plain_coverage(x, y) == card.plain_coverage(other_x, other_y)
}

internal proof fn half_blur_repeats_across(card: Card, softness: u8, x: Int, other_x: Int, y: Int) {
  require are_alike(card.columns(), card.radius(), x, other_x)
  claim half_blurred(card, softness, x, y) == half_blurred(card, softness, other_x, y)

  // The two columns have the same coverage, as far as the blur looks.
  prove every i in y - reach_of(softness)..=y + reach_of(softness) {
    column(card, x).at(i) == column(card, other_x).at(i)
  }

  hills.blur_is_local(column(card, x), column(card, other_x), softness, y)
}

proof fn half_blur_repeats_down(card: Card, softness: u8, x: Int, y: Int, other_y: Int) {
  require are_alike(card.rows(), card.radius() + reach_of(softness), y, other_y)
  claim half_blurred(card, softness, x, y) == half_blurred(card, softness, x, other_y)

  if y + other_y == 2 * card.y + card.height - 1 {
    half_blur_grows_inward(card, softness, x, y, x, other_y)
    half_blur_grows_inward(card, softness, x, other_y, x, y)
  } else if y != other_y {
    (straight, level) = (card.straight_rows(), card.plain_coverage(x, y))
    prove every i in straight.start..straight.end { column(card, x).at(i) == level }

    lines.blur_keeps_flat(column(card, x), softness, level, y)
    lines.blur_keeps_flat(column(card, x), softness, level, other_y)
  }
}

// This is why only one corner has to be blurred.
internal proof fn strength_repeats(
  card: Card,
  softness: u8,
  x: Int,
  y: Int,
  other_x: Int,
  other_y: Int,
) {
  require are_alike(card.columns(), card.radius() + reach_of(softness), x, other_x)
  require are_alike(card.rows(), card.radius() + reach_of(softness), y, other_y)
  claim strength_at(card, softness, x, y) == strength_at(card, softness, other_x, other_y)

  line = row(card, softness, other_y)
  prove every i in x - reach_of(softness)..=x + reach_of(softness) {
    row(card, softness, y).at(i) == line.at(i)
  } by {
    read_row(card, softness, i, y)
    half_blur_repeats_down(card, softness, i, y, other_y)
  }

  hills.blur_is_local(row(card, softness, y), line, softness, x)
  if x + other_x == 2 * card.x + card.width - 1 {
    strength_grows_inward(card, softness, x, other_y, other_x, other_y)
    strength_grows_inward(card, softness, other_x, other_y, x, other_y)
  } else if x != other_x {
    (straight, level) = (card.straight_columns(), half_blurred(card, softness, x, other_y))
    prove every i in straight.start..straight.end { line.at(i) == level } by {
      half_blur_repeats_across(card, softness, i, x, other_y)
    }

    lines.blur_keeps_flat(line, softness, level, x)
    lines.blur_keeps_flat(line, softness, level, other_x)
  }
}

// An empty card has no shadow, and no shadow goes beyond the blur's reach.
internal proof fn strength_ends(card: Card, softness: u8, x: Int, y: Int) {
  spec reach = reach_of(softness)

  require card.width == 0
    or card.height == 0
    or not card.x - reach <= x < card.x + card.width + reach
    or not card.y - reach <= y < card.y + card.height + reach

  claim strength_at(card, softness, x, y) == 0

  prove every i in x - reach..=x + reach { row(card, softness, y).at(i) == 0 } by {
    if card.x <= i < card.x + card.width { lines.blur_keeps_flat(column(card, i), softness, 0, y) }
  }

  lines.blur_keeps_flat(row(card, softness, y), softness, 0, x)
}
