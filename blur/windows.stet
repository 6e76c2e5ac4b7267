// What a box's running sums and ring stand for, and why exchanging one row at a time keeps them
// right. None of this runs.

import ./boxes { Divider, radius_of }
import ./lines { Line }
import ./sites { Pixel }
import ./slider { Unpacked }
import ./vectors { Row, lanes }

// A line for each lane.
pub spec data Lines { each: List<Line> }

pub spec fn Lines.lane(self, k: Int) -> Line {
  opaque

  @each.get(k) else Line.mirrored([])
}

pub spec fn Lines.are_mirrored(self) -> Bool {
  every k in 0..lanes { @lane(k) is :mirrored(_) }
}

// Lane `k` after the first `count` boxes.
pub spec fn Lines.after_boxes(self, softness: u8, count: Int, k: Int) -> Line {
  opaque

  claim if count == 0 { result == @lane(k) }

  @lane(k).after_boxes(softness, count)
}

// Whether a row has what the first `count` boxes give at a position.
pub spec fn Lines.give(self, softness: u8, count: Int, position: Int, row: Row) -> Bool {
  every k in 0..lanes { row[k] == @after_boxes(softness, count, k).at(position) }
}

// The 16 bits that an unpacked row has for byte `k`.
pub spec fn lane_of(unpacked: Unpacked, k: Int) -> u16 {
  opaque

  if 0 <= k < lanes { unpacked[k / 8 % 2][k / 16 * 8 + k % 8] } else { 0 }
}

// The pixel that byte `k` is part of, if the lanes hold bytes.
pub spec fn pixel_of(unpacked: Unpacked, k: Int) -> Pixel {
  first = k / 4 * 4
  Pixel {
    red: u8.wrap(lane_of(unpacked, first)),
    green: u8.wrap(lane_of(unpacked, first + 1)),
    blue: u8.wrap(lane_of(unpacked, first + 2)),
    alpha: u8.wrap(lane_of(unpacked, first + 3)),
  }
}

pub spec fn are_bytes(unpacked: Unpacked) -> Bool {
  every k in 0..lanes { lane_of(unpacked, k) <= 255 }
}

// The positions that box 0, 1 or 2 sees from `center`. The first is in slot `oldest` of its ring.
// While it's filling, it only has those in `from..to`, and zeros for the rest.
pub spec data Window {
  lines: Lines,
  softness: u8,
  box: Int,
  center: Int,
  oldest: Int,
  from: Int,
  to: Int,
}

pub spec fn Window.full(lines: Lines, softness: u8, box: Int, center: Int, oldest: Int) -> Window {
  radius = radius_of(softness, box)
  Window { lines, softness, box, center, oldest, from: center - radius, to: center + radius + 1 }
}

// A window at position 0 that has the first `count` rows, and as much of their reflection as fits.
pub spec fn Window.filling(
  lines: Lines,
  softness: u8,
  box: Int,
  oldest: Int,
  count: Int,
) -> Window {
  Window {
    lines,
    softness,
    box,
    center: 0,
    oldest,
    from: -min(count, radius_of(softness, box)),
    to: count,
  }
}

pub spec fn Window.radius(self) -> boxes.Radius { radius_of(@softness, @box) }

pub spec fn Window.width(self) -> Int { 2 * @radius() + 1 }

pub spec fn Window.input(self, k: Int) -> Line { @lines.after_boxes(@softness, @box, k) }

pub spec fn Window.position_in(self, slot: Int) -> Int {
  @center - @radius() + slot - @oldest + if slot < @oldest { @width() } else { 0 }
}

pub spec fn divider_of(radius: boxes.Radius) -> Divider {
  opaque

  claim result.bias <= 128

  Divider(radius)
}

pub spec fn Window.byte_in(self, at: Int) -> u8 {
  position = @position_in(at / lanes)
  if @from <= position < @to { @input(at % lanes).at(position) } else { 0 }
}

// Whether the ring has the window's rows, and each running sum is exactly its lane's sum plus the
// bias. So no sum has wrapped.
pub spec fn Window.is_in(self, sums: Unpacked, ring: [u8]) -> Bool {
  opaque

  ring.size == @width() * lanes
    and 0 <= @oldest <= @width()
    and @center - @radius() <= @from <= @to <= @center + @radius() + 1
    and (every at in 0..ring.size { ring[at] == @byte_in(at) })
    and every k in 0..lanes {
      lane_of(sums, k) == divider_of(@radius()).bias + @input(k).sum(@from, @to)
    }
}

// A box's running sums, and its ring's rows one after another.
pub spec data Contents { sums: Unpacked, ring: List<u8> }

pub spec fn Contents.has(self, window: Window) -> Bool { window.is_in(@sums, @ring) }

// Whether `row` has taken the place of the one in a slot, with sums that wrap at 16 bits.
pub spec fn is_exchanged(before: Contents, after: Contents, slot: Int, row: Row) -> Bool {
  opaque

  0 <= slot
    and (slot + 1) * lanes <= before.ring.size
    and after.ring.size == before.ring.size
    and (every at in 0..after.ring.size {
      after.ring[at] == if at / lanes == slot { row[at % lanes] } else { before.ring[at] }
    })
    and every k in 0..lanes {
      sum = Int(lane_of(before.sums, k)) + row[k] - before.ring[slot * lanes + k]
      lane_of(after.sums, k) == sum or not 0 <= sum <= 0xffff
    }
}

// Whether a box has had no rows yet.
pub spec fn Contents.is_empty(self, radius: boxes.Radius) -> Bool {
  opaque

  @ring.size == (2 * radius + 1) * lanes
    and (every at in 0..@ring.size { @ring[at] == 0 })
    and every k in 0..lanes { lane_of(@sums, k) == divider_of(radius).bias }
}

// An empty box has any window that's all zeros.
pub proof fn start(window: Window, contents: Contents) {
  require contents.is_empty(window.radius()), 0 <= window.oldest <= window.width()
  require window.center - window.radius()
    <= window.from
    <= window.to
    <= window.center + window.radius() + 1
  require every k in 0..lanes { window.input(k).is_flat(0, window.from, window.to) }
  claim contents.has(window)
}

// Whether every line has only zeros before a position.
pub spec fn Lines.start_at(self, position: Int) -> Bool {
  every k in 0..lanes { @lane(k) is :padded(_, first) and first == position }
}

// Before a line starts, a box's input is zero until the earlier boxes reach that start.
pub proof fn zeros_pass(all: Lines, softness: u8, first: Int, from: Int) {
  require all.start_at(first)

  spec second = first - radius_of(softness, 0)
  spec third = second - radius_of(softness, 1)

  claim every k in 0..lanes {
    all.after_boxes(softness, 0, k).is_flat(0, from, first)
      and all.after_boxes(softness, 1, k).is_flat(0, from, second)
      and all.after_boxes(softness, 2, k).is_flat(0, from, third)
  } by {
    (near, far) = (radius_of(softness, 1), radius_of(softness, 0) + radius_of(softness, 1))
    prove every i in from - far..first { all.lane(k).at(i) == 0 }
    lines.box_keeps_flat(all.after_boxes(softness, 1, k), near, 0, from, third)
  }
}

// A filling window grows by a row at either end.
pub proof fn grow(window: Window, before: Contents, after: Contents, slot: Int, row: Row) {
  spec position = window.position_in(slot)
  spec grown = Window {
    ..window,
    from: min(window.from, position),
    to: max(window.to, position + 1),
  }

  require before.has(window), is_exchanged(before, after, slot, row)
  require position == window.to or position == window.from - 1
  require window.lines.give(window.softness, window.box, position, row)

  claim after.has(grown)
}

// A full window moves on when the next row takes the place of the oldest.
pub proof fn slide(window: Window, before: Contents, after: Contents, row: Row) {
  spec slot = if window.oldest == window.width() { 0 } else { window.oldest }
  spec moved = Window.full(window.lines, window.softness, window.box, window.center + 1, slot + 1)

  require before.has(window), is_exchanged(before, after, slot, row)
  require window.to - window.from == window.width()
  require window.lines.give(window.softness, window.box, window.to, row)

  claim after.has(moved)

  unfold window.is_in(before.sums, before.ring)
  unfold is_exchanged(before, after, slot, row)

  // The new row has taken the oldest one's slot, and each sum has gained one and lost the other.
  prove every at in 0..after.ring.size { after.ring[at] == moved.byte_in(at) }
  prove every k in 0..lanes {
    lane_of(after.sums, k)
      == divider_of(window.radius()).bias + window.input(k).sum(moved.from, moved.to)
  } by {
    lines.add_first(window.input(k), moved.from, moved.to)
  }
}

// A full window's sums are in the range where the divider is exact, so they give the box's output.
pub proof fn divide(window: Window, contents: Contents) {
  require 0 <= window.box < 3, contents.has(window), window.to - window.from == window.width()
  claim every k in 0..lanes {
    quotient(divider_of(window.radius()), lane_of(contents.sums, k))
      == window.lines.after_boxes(window.softness, window.box + 1, k).at(window.center)
  } by {
    sum = window.input(k).sum(window.from, window.to)
    quotient_is_mean(window.radius(), sum)
    next_box(window.lines, window.softness, window.box, k)
    lines.box_is_mean(window.input(k), window.radius(), window.center)
  }
}

pub spec fn quotient(divider: Divider, biased_sum: u16) -> u16 {
  opaque

  divider.mean(biased_sum)
}

proof fn quotient_is_mean(radius: boxes.Radius, sum: Int) {
  require 0 <= sum <= 255 * (2 * radius + 1)
  claim quotient(divider_of(radius), u16(divider_of(radius).bias + sum)) == lines.mean(sum, radius)

  boxes.means_are_exact(radius, u16(sum))
}

pub proof fn next_box(all: Lines, softness: u8, box: Int, k: Int) {
  require 0 <= box < 3
  claim all.after_boxes(softness, box + 1, k)
    == Line.boxed(all.after_boxes(softness, box, k), radius_of(softness, box))
}

// A box's input has the same row on the other side of the mirror.
pub proof fn reflect(all: Lines, softness: u8, box: Int, position: Int, row: Row) {
  require all.are_mirrored(), 0 <= box < 3, all.give(softness, box, position, row)
  claim every k in 0..lanes {
    row[k] == all.after_boxes(softness, box, k).at(-1 - position)
  } by {
    lines.boxes_keep_the_mirror(all.lane(k), softness, box, position)
  }
}
