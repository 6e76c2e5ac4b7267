// The plain version of a blur in one direction, for claims to compare with. It adds up each window
// afresh, with no limit on a sum.

import ./boxes { radius_of }

// A byte at every position, going on forever in both directions.
pub spec type Line =
  | mirrored(List<u8>)     // The bytes from position 0 on, with a mirror at each end.
  | padded(List<u8>, Int)  // The bytes from the given position on, with zeros around them.
  | boxed(Line, Int)       // Another line, after a box of the given radius.

pub spec fn Line.at(self, position: Int) -> u8 {
  opaque

  match self {
    :mirrored(bytes) => bytes.get(reflected(position, bytes.size)) else 0
    :padded(bytes, start) => bytes.get(position - start) else 0
    :boxed(line, radius) =>
      mean(range_list(position - radius, position + radius + 1).sum(i => line.at(i)), radius)
  }
}

// The line after the first `count` of a blur's three boxes.
pub spec fn Line.after_boxes(self, softness: u8, count: Int) -> Line {
  once = Line.boxed(self, radius_of(softness, 0))
  twice = Line.boxed(once, radius_of(softness, 1))
  match count {
    0 => self
    1 => once
    2 => twice
    else => Line.boxed(twice, radius_of(softness, 2))
  }
}

pub spec fn Line.blurred(self, softness: u8) -> Line { @after_boxes(softness, 3) }

// The index that a position shows, where `size` items have a mirror at each end.
pub spec fn reflected(position: Int, size: Int) -> Int {
  opaque

  claim if size > 0 { 0 <= result < size }
  claim if 0 <= position < size { result == position }
  claim if size <= position < 2 * size { result == 2 * size - 1 - position }

  if size <= 0 { return 0 }
  turn = position.floor_mod(2 * size)
  if turn < size { turn } else { 2 * size - 1 - turn }
}

// A box's mean, rounded to the nearest. A sum that no box could have gives 0.
pub spec fn mean(sum: Int, radius: Int) -> u8 {
  opaque

  if radius < 0 or not 0 <= sum <= 255 * (2 * radius + 1) { return 0 }
  u8((sum + radius) / (2 * radius + 1))
}

// The sum from one position up to but not including another.
pub spec fn Line.sum(self, from: Int, to: Int) -> Int {
  opaque

  decreases to - from
  claim 0 <= result <= 255 * max(to - from, 0)

  if to <= from { 0 } else { @sum(from, to - 1) + @at(to - 1) }
}

pub proof fn add_first(line: Line, from: Int, to: Int) {
  decreases to - from
  claim if from <= to {
    line.sum(from - 1, to) == line.at(from - 1) + line.sum(from, to)
  }

  if from < to { add_first(line, from, to - 1) }
}

pub proof fn box_is_mean(line: Line, radius: Int, center: Int) {
  require radius >= 0
  claim Line.boxed(line, radius).at(center)
    == mean(line.sum(center - radius, center + radius + 1), radius)
}

// Whether positions that add up to `axis` have the same byte, within some distance of `center`.
pub spec fn Line.is_symmetric(self, axis: Int, center: Int, distance: Int) -> Bool {
  every i in center - distance..=center + distance { @at(i) == @at(axis - i) }
}

pub proof fn reverse_sum(line: Line, axis: Int, from: Int, to: Int) {
  require every i in from..to { line.at(i) == line.at(axis - i) }
  decreases to - from
  claim line.sum(from, to) == line.sum(axis - to + 1, axis - from + 1)

  if from < to { reverse_sum(line, axis, from, to - 1) }
}

pub proof fn box_keeps_symmetry(line: Line, radius: Int, axis: Int, center: Int, distance: Int) {
  require radius >= 0, line.is_symmetric(axis, center, distance + radius)

  spec boxed = Line.boxed(line, radius)

  claim every i in center - distance..=center + distance { boxed.at(i) == boxed.at(axis - i) } by {
    reverse_sum(line, axis, i - radius, i + radius + 1)
    box_is_mean(line, radius, i)
  }
}

// Each box turns a mirrored line into a mirrored line.
pub proof fn boxes_keep_the_mirror(line: Line, softness: u8, count: Int, position: Int) {
  require line is :mirrored(_), 0 <= count < 3
  claim line.after_boxes(softness, count).at(position)
    == line.after_boxes(softness, count).at(-1 - position)

  (first, second) = (radius_of(softness, 0), radius_of(softness, 1))

  box_keeps_symmetry(line, first, -1, position, second)
  box_keeps_symmetry(Line.boxed(line, first), second, -1, position, 0)
  once = Line.boxed(line, first)
  prove once.at(position) == once.at(-1 - position)
}

// Where a reader is that turns back at either end of some items. It may be a step outside them.
pub spec data Walk { at: Int, step: Int }

// The walk that has read everything before a position.
pub spec fn Walk.before(position: Int, size: Int) -> Walk {
  opaque

  claim result.step == 1 or result.step == -1
  claim size <= 0 or -1 <= result.at <= size
  claim if position == 0 { result.at == 0 and result.step == 1 }

  if position == 0 or size <= 0 { return Walk { at: 0, step: 1 } }
  step = if (position - 1).floor_mod(2 * size) < size { 1 } else { -1 }
  Walk { at: reflected(position - 1, size) + step, step }
}

// Turning back at the ends visits the items in the order that the mirrors show them.
pub proof fn walk_on(position: Int, size: Int) {
  require position >= 0, size > 0

  spec walk = Walk.before(position, size)
  spec next = Walk.before(position + 1, size)

  claim next.at == reflected(position, size) + next.step
  claim if 0 <= walk.at < size {
    next.step == walk.step and reflected(position, size) == walk.at
  } else {
    next.step == -walk.step and reflected(position, size) == walk.at + next.step
  }
}

pub spec fn Line.is_flat(self, value: u8, from: Int, to: Int) -> Bool {
  every i in from..to { @at(i) == value }
}

pub proof fn flat_sum(line: Line, value: u8, from: Int, to: Int) {
  require from <= to, line.is_flat(value, from, to)
  decreases to - from
  claim line.sum(from, to) == value * (to - from)

  if from < to { flat_sum(line, value, from, to - 1) }
}

pub proof fn box_keeps_flat(line: Line, radius: Int, value: u8, from: Int, to: Int) {
  require radius >= 0, line.is_flat(value, from - radius, to + radius)
  claim every i in from..to { Line.boxed(line, radius).at(i) == value } by {
    flat_sum(line, value, i - radius, i + radius + 1)
    box_is_mean(line, radius, i)
  }
}

pub proof fn sharp_is_unchanged(line: Line, position: Int) {
  claim line.blurred(0).at(position) == line.at(position)

  blur_keeps_flat(line, 0, line.at(position), position)
}

pub spec fn reach_of(softness: u8) -> Int {
  radius_of(softness, 0) + radius_of(softness, 1) + radius_of(softness, 2)
}

pub proof fn blur_keeps_flat(line: Line, softness: u8, value: u8, position: Int) {
  require line.is_flat(value, position - reach_of(softness), position + reach_of(softness) + 1)
  claim line.blurred(softness).at(position) == value

  (second, third) = (radius_of(softness, 1), radius_of(softness, 2))
  box_keeps_flat(
    line,
    radius_of(softness, 0),
    value,
    position - second - third,
    position + second + third + 1,
  )
  box_keeps_flat(
    line.after_boxes(softness, 1),
    second,
    value,
    position - third,
    position + third + 1,
  )
  box_keeps_flat(line.after_boxes(softness, 2), third, value, position, position + 1)
}

pub proof fn mirror_keeps_flat(line: Line, softness: u8, value: u8, position: Int) {
  require line is :mirrored(bytes)
    and bytes.size > 0
    and every i in 0..bytes.size { bytes[i] == value }
  claim line.blurred(softness).at(position) == value

  blur_keeps_flat(line, softness, value, position)
}

proof fn box_moves(moved: Line, line: Line, offset: Int, radius: Int, from: Int, to: Int) {
  require radius >= 0, every i in from - radius..to + radius { moved.at(i) == line.at(i - offset) }
  claim every i in from..to {
    Line.boxed(moved, radius).at(i) == Line.boxed(line, radius).at(i - offset)
  }
}

// Moving a line moves its blur by as much.
pub proof fn blur_moves(moved: Line, line: Line, offset: Int, softness: u8, at: Int) {
  spec reach = reach_of(softness)

  require every i in at - reach..=at + reach { moved.at(i) == line.at(i - offset) }

  claim moved.blurred(softness).at(at) == line.blurred(softness).at(at - offset)

  (first, second, third) = (radius_of(softness, 0), radius_of(softness, 1), radius_of(softness, 2))
  box_moves(moved, line, offset, first, at - second - third, at + second + third + 1)
  (moved_once, once) = (moved.after_boxes(softness, 1), line.after_boxes(softness, 1))
  box_moves(moved_once, once, offset, second, at - third, at + third + 1)
  box_moves(
    moved.after_boxes(softness, 2),
    line.after_boxes(softness, 2),
    offset,
    third,
    at,
    at + 1,
  )
}
