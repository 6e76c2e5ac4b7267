// What the plain blur does to the order of bytes. None of this runs.

import ./boxes { radius_of }
import ./lines { Line, reach_of }

// Whether each of some bytes is at most the one at the same position of another line.
pub spec fn is_below(low: Line, high: Line, from: Int, to: Int) -> Bool {
  every i in from..to { low.at(i) <= high.at(i) }
}

proof fn mean_keeps_order(low: Int, high: Int, radius: Int) {
  require radius >= 0, 0 <= low <= high <= 255 * (2 * radius + 1)
  claim lines.mean(low, radius) <= lines.mean(high, radius)
}

proof fn box_keeps_order(low: Line, high: Line, radius: Int, from: Int, to: Int) {
  require radius >= 0, is_below(low, high, from - radius, to + radius)
  claim every i in from..to {
    Line.boxed(low, radius).at(i) <= Line.boxed(high, radius).at(i)
  }
}

pub proof fn blur_keeps_order(low: Line, high: Line, softness: u8, at: Int) {
  require is_below(low, high, at - reach_of(softness), at + reach_of(softness) + 1)
  claim low.blurred(softness).at(at) <= high.blurred(softness).at(at)

  (second, third) = (radius_of(softness, 1), radius_of(softness, 2))
  box_keeps_order(low, high, radius_of(softness, 0), at - second - third, at + second + third + 1)
  box_keeps_order(
    low.after_boxes(softness, 1),
    high.after_boxes(softness, 1),
    second,
    at - third,
    at + third + 1,
  )
  box_keeps_order(low.after_boxes(softness, 2), high.after_boxes(softness, 2), third, at, at + 1)
}

// A blurred byte only depends on those within the blur's reach.
pub proof fn blur_is_local(a: Line, b: Line, softness: u8, at: Int) {
  require every i in at - reach_of(softness)..at + reach_of(softness) + 1 { a.at(i) == b.at(i) }
  claim a.blurred(softness).at(at) == b.blurred(softness).at(at)

  blur_keeps_order(a, b, softness, at)
  blur_keeps_order(b, a, softness, at)
}

// Whether one position is at least as near to the middle as another. The middle is `axis / 2`.
pub spec fn is_nearer(axis: Int, inner: Int, outer: Int) -> Bool {
  outer <= inner <= axis - outer or axis - outer <= inner <= outer
}

// Whether a line never falls on the way in to the middle, from position `from` or its mirror image.
pub spec fn is_hill(line: Line, axis: Int, from: Int) -> Bool {
  every outer in from..=axis - from {
    every inner in from..=axis - from {
      not is_nearer(axis, inner, outer) or line.at(outer) <= line.at(inner)
    }
  }
}

// As a window moves toward the middle, the byte that enters is nearer than the one that leaves.
proof fn sum_rises(line: Line, axis: Int, radius: Int, outer: Int, inner: Int) {
  require radius >= 0, outer <= inner, 2 * inner <= axis, is_hill(line, axis, outer - radius)
  decreases inner - outer
  claim line.sum(outer - radius, outer + radius + 1) <= line.sum(inner - radius, inner + radius + 1)

  if outer < inner { sum_rises(line, axis, radius, outer, inner - 1) }
}

proof fn box_rises(line: Line, axis: Int, radius: Int, outer: Int, inner: Int) {
  require radius >= 0,
    is_nearer(axis, inner, outer),
    is_hill(line, axis, min(outer, axis - outer) - radius)
  claim Line.boxed(line, radius).at(outer) <= Line.boxed(line, radius).at(inner)

  from = min(outer, axis - outer)
  lines.reverse_sum(line, axis, outer - radius, outer + radius + 1)
  lines.reverse_sum(line, axis, inner - radius, inner + radius + 1)
  sum_rises(line, axis, radius, from, min(inner, axis - inner))
  mean_keeps_order(
    line.sum(outer - radius, outer + radius + 1),
    line.sum(inner - radius, inner + radius + 1),
    radius,
  )
  lines.box_is_mean(line, radius, outer)
}

proof fn box_keeps_hill(line: Line, axis: Int, radius: Int, from: Int) {
  require radius >= 0, is_hill(line, axis, from - radius)
  claim is_hill(Line.boxed(line, radius), axis, from)

  boxed = Line.boxed(line, radius)
  prove every outer in from..=axis - from {
    every inner in from..=axis - from {
      if is_nearer(axis, inner, outer) { boxed.at(outer) <= boxed.at(inner) }
    }
  } by {
    box_rises(line, axis, radius, outer, inner)
  }
}

// A blurred hill is a hill, despite the rounding.
pub proof fn blur_keeps_hill(line: Line, softness: u8, axis: Int, outer: Int, inner: Int) {
  require is_nearer(axis, inner, outer),
    is_hill(line, axis, min(outer, axis - outer) - reach_of(softness))
  claim line.blurred(softness).at(outer) <= line.blurred(softness).at(inner)

  (from, second, third) = (min(outer, axis - outer), radius_of(softness, 1), radius_of(softness, 2))
  box_keeps_hill(line, axis, radius_of(softness, 0), from - second - third)
  box_keeps_hill(line.after_boxes(softness, 1), axis, second, from - third)
  box_rises(line.after_boxes(softness, 2), axis, third, outer, inner)
}
