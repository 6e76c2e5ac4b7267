// Slides three boxes down 64 columns of bytes at once, with each column's running sums in their own
// vector lanes. Each box feeds its means straight to the next, without leaving registers.

import ./boxes { Divider }
import ./vectors { Half, Row, lanes }

// A row with 16 bits for each byte, in the order that processors unpack them: of every 16 bytes,
// the first 8 are in the first half. So lane k of either half holds channel k % 4 of a pixel.
pub type Unpacked = [Half; 2]

// The rows that are inside the boxes, in two rings. The second and third boxes are equally wide, so
// they share a ring, whose slots have a row for each. Unpacked rows would save some instructions,
// but cost more in cache misses.
pub type History { first: List<u8>, later: List<u8> }

pub fn History.new(softness: u8) -> History {
  [first, later, _] = boxes.radii(softness)
  History {
    first: List.filled((2 * first + 1) * lanes, 0),
    later: List.filled((2 * later + 1) * 2 * lanes, 0),
  }
}

// Moves the rows out, and leaves none.
pub fn History.take(edit self) -> History { History { first: @first.take(), later: @later.take() } }

// The running sums, and where each ring's oldest slot starts. This is kept apart from the history,
// so that it can stay in registers.
pub type Slider {
  first_sums: Unpacked,
  second_sums: Unpacked,
  third_sums: Unpacked,
  first_divider: Divider,
  later_divider: Divider,
  first_oldest: Size = 0,
  later_oldest: Size = 0,
}

// Returns how many rows later than it went in a row comes out. Each box waits one row more than it
// has to, so that the three can work at the same time.
pub fn lag(softness: u8) -> Size { boxes.reach(softness) + 3 }

// Returns a slider that has only seen zeros, to go with a new history.
pub inline fn Slider.new(softness: u8) -> Slider {
  [first, later, _] = boxes.radii(softness)
  (first_divider, later_divider) = (Divider(first), Divider(later))
  Slider {
    first_sums: vectors.filled(first_divider.bias),
    second_sums: vectors.filled(later_divider.bias),
    third_sums: vectors.filled(later_divider.bias),
    first_divider,
    later_divider,
  }
}

// Returns a slider that has taken a line's first `lag` rows from `next`, and has seen their
// reflection before them. So it's about to return the first blurred row. The history has to be new.
//
// A box turns mirrored rows into mirrored rows, so each box reflects what the one before gives it,
// and none has to slide through the mirror.
pub inline fn Slider.after_mirror(
  softness: u8,
  edit history: History,
  next: fn() -> Row,
) -> Slider {
  [first, later, _] = boxes.radii(softness)
  var slider = Slider(softness)
  for i in 0..=first {
    row = next()
    exchange(edit slider.first_sums, edit history.first, (first + i) * lanes, row)
    if i == first { break }
    exchange(edit slider.first_sums, edit history.first, (first - 1 - i) * lanes, row)
  }

  for i in 0..=later {
    row = slider.slide_first(edit history, next())
    exchange(edit slider.second_sums, edit history.later, (later + i) * 2 * lanes, row)
    if i == later { break }
    exchange(edit slider.second_sums, edit history.later, (later - 1 - i) * 2 * lanes, row)
  }

  // The second box moves on meanwhile, so the third's oldest row goes where that will have got to.
  for i in 0..=later {
    row = pack(means(slider.second_sums, slider.later_divider))
    once = slider.slide_first(edit history, next())
    exchange(edit slider.second_sums, edit history.later, i * 2 * lanes, once)
    exchange(edit slider.third_sums, edit history.later, i * 2 * lanes + lanes, row)
    if i == later { break }
    exchange(edit slider.third_sums, edit history.later, (2 * later - i) * 2 * lanes + lanes, row)
  }

  slider.later_oldest = (later + 1) * 2 * lanes
  slider
}

// Returns a copy that's made a lane at a time, so that either one can be in registers.
pub inline fn Slider.copied(self) -> Slider {
  Slider {
    ..self,
    first_sums: vectors.copied(@first_sums),
    second_sums: vectors.copied(@second_sums),
    third_sums: vectors.copied(@third_sums),
  }
}

// Takes the next row, and returns the blurred row that's `lag` rows before it.
pub inline fn Slider.slide(edit self, edit history: History, row: Row) -> Unpacked {
  blurred = means(@third_sums, @later_divider)
  twice = pack(means(@second_sums, @later_divider))
  once = @slide_first(edit history, row)

  if @later_oldest > history.later.size - 2 * lanes { @later_oldest = 0 }
  exchange(edit @second_sums, edit history.later, @later_oldest, once)
  exchange(edit @third_sums, edit history.later, @later_oldest + lanes, twice)
  @later_oldest += 2 * lanes
  blurred
}

// Returns the first box's means, and then moves it on by a row.
inline fn Slider.slide_first(edit self, edit history: History, row: Row) -> Row {
  once = pack(means(@first_sums, @first_divider))
  if @first_oldest > history.first.size - lanes { @first_oldest = 0 }
  exchange(edit @first_sums, edit history.first, @first_oldest, row)
  @first_oldest += lanes
  once
}

inline fn means(sums: Unpacked, divider: Divider) -> Unpacked {
  var row = vectors.filled(0)
  for half in 0..2 {
    for k in 0..32 { row[half][k] = divider.mean(sums[half][k]) }
  }

  row
}

// Puts a row in a box, in place of the one at byte `at` of its ring.
inline fn exchange(edit sums: Unpacked, edit ring: [u8], at: Int, row: Row) {
  leaving = vectors.load(ring, at)
  vectors.store(edit ring, at, row)
  for half in 0..2 {
    var pairs = [u8(0); lanes]
    for k in 0..lanes {
      byte = k / 16 * 16 + 8 * half + k % 16 / 2
      pairs[k] = if k % 2 == 0 { row[byte] } else { leaving[byte] }
    }

    // A sum is at most 255 * 255 + 128, so wrapping is just how a negative change is added to it.
    changes = differences(pairs)
    for k in 0..32 { sums[half][k] = sums[half][k] +% u16.wrap(changes[k]) }
  }
}

// Returns each even byte less the one after it. The clamp never changes anything, but this is what
// one multiply-add instruction does, and it has to be spelled out in full to get that.
inline fn differences(pairs: Row) -> [i16; 32] {
  var signs = [i8(0); lanes], out = [i16(0); 32]
  for k in 0..lanes {
    signs[k] = if k % 2 == 0 { 1 } else { -1 }
  }

  for k in 0..32 {
    total = i32(pairs[2 * k]) * i32(signs[2 * k]) + i32(pairs[2 * k + 1]) * i32(signs[2 * k + 1])
    out[k] = i16(total.clamp(-32_768, 32_767))
  }

  out
}

// Returns the bytes that the lanes hold. This too spells out one instruction, with its clamp.
pub inline fn pack(unpacked: Unpacked) -> Row {
  var bytes = [u8(0); lanes], row = [u8(0); lanes]
  for k in 0..lanes {
    bytes[k] = u8(i16.wrap(unpacked[k / 32][k % 32]).clamp(0, 255))
  }

  for k in 0..lanes { row[k] = bytes[k / 8 % 2 * 32 + k / 16 * 8 + k % 8] }
  row
}
