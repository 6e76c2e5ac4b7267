// Slides three boxes down 64 columns of bytes at once, with one column in each vector lane. Each
// box feeds its means straight to the next, so a row goes through all three without leaving
// registers.

import ./boxes { Divider }
import ./vectors { Wide, lanes }

// The rows that are inside the boxes, in two rings. The second and third boxes are equally wide, so
// they share a ring, whose slots have a row for each.
pub type History { first: List<u16>, later: List<u16> }

pub fn History.new(softness: u8) -> History {
  [first, later, _] = boxes.radii(softness)
  History {
    first: List.filled((2 * first + 1) * lanes, 0),
    later: List.filled((2 * later + 1) * 2 * lanes, 0),
  }
}

// The running sums, and where each ring's oldest slot starts. This is kept apart from the history,
// so that it can stay in registers.
pub type Slider {
  first_sums: Wide,
  second_sums: Wide,
  third_sums: Wide,
  first_divider: Divider,
  later_divider: Divider,
  first_oldest: Size = 0,
  later_oldest: Size = 0,
}

// Returns how many rows later than it went in a row comes out. Each box waits one row more than it
// has to, so that the three can work at the same time.
pub fn lag(softness: u8) -> Size { boxes.reach(softness) + 3 }

// Returns a slider that has only seen zeros, to go with a new history.
pub inline fn Slider.new(softness: u8) -> Slider {
  [first, later, _] = boxes.radii(softness)
  (first_divider, later_divider) = (Divider(first), Divider(later))
  Slider {
    first_sums: vectors.filled(first_divider.bias),
    second_sums: vectors.filled(later_divider.bias),
    third_sums: vectors.filled(later_divider.bias),
    first_divider,
    later_divider,
  }
}

// Returns a slider that has taken a line's first `lag` rows from `next`, and has seen their
// reflection before them. So it's about to return the first blurred row. The history has to be new.
//
// A box turns mirrored rows into mirrored rows, so each box reflects what the one before gives it,
// and none has to slide through the mirror.
pub inline fn Slider.after_mirror(
  softness: u8,
  edit history: History,
  next: fn() -> Wide,
) -> Slider {
  [first, later, _] = boxes.radii(softness)
  var slider = Slider(softness)
  for i in 0..=first {
    row = next()
    exchange(edit slider.first_sums, edit history.first.chunk(first + i, lanes), row)
    if i < first {
      exchange(edit slider.first_sums, edit history.first.chunk(first - 1 - i, lanes), row)
    }
  }

  for i in 0..=later {
    row = slider.slide_first(edit history, next())
    exchange(edit slider.second_sums, edit history.later.chunk(2 * (later + i), lanes), row)
    if i < later {
      exchange(edit slider.second_sums, edit history.later.chunk(2 * (later - 1 - i), lanes), row)
    }
  }

  // The second box moves on meanwhile, so the third's oldest row goes where that will have got to.
  for i in 0..=later {
    row = means(slider.second_sums, slider.later_divider)
    once = slider.slide_first(edit history, next())
    exchange(edit slider.second_sums, edit history.later.chunk(2 * i, lanes), once)
    exchange(edit slider.third_sums, edit history.later.chunk(2 * i + 1, lanes), row)
    if i < later {
      exchange(
        edit slider.third_sums,
        edit history.later.chunk(2 * (2 * later - i) + 1, lanes),
        row,
      )
    }
  }

  slider.later_oldest = (later + 1) * 2 * lanes
  slider
}

// Takes the next row, and returns the blurred row that's `lag` rows before it.
pub inline fn Slider.slide(edit self, edit history: History, row: Wide) -> Wide {
  blurred = means(@third_sums, @later_divider)
  twice = means(@second_sums, @later_divider)
  once = @slide_first(edit history, row)

  if @later_oldest > history.later.size - 2 * lanes { @later_oldest = 0 }
  edit slot = history.later[@later_oldest..@later_oldest + 2 * lanes]
  exchange(edit @second_sums, edit slot[..lanes], once)
  exchange(edit @third_sums, edit slot[lanes..], twice)
  @later_oldest += 2 * lanes
  blurred
}

// Returns the first box's means, and then moves it on by a row.
inline fn Slider.slide_first(edit self, edit history: History, row: Wide) -> Wide {
  once = means(@first_sums, @first_divider)
  if @first_oldest > history.first.size - lanes { @first_oldest = 0 }
  exchange(edit @first_sums, edit history.first[@first_oldest..@first_oldest + lanes], row)
  @first_oldest += lanes
  once
}

inline fn means(sums: Wide, divider: Divider) -> Wide {
  var row = vectors.filled(0)
  for half in 0..2 {
    for k in 0..32 { row[half][k] = divider.mean(sums[half][k]) }
  }

  row
}

// Puts a row in a box, in place of the one in the slot. A sum is at most 255 * 255 + 128, so the
// wrapping operators give its true value.
inline fn exchange(edit sums: Wide, edit slot: [u16], row: Wide) {
  require slot.size == lanes

  for half in 0..2 {
    for k in 0..32 {
      sums[half][k] = sums[half][k] -% slot[32 * half + k] +% row[half][k]
    }

    for k in 0..32 { slot[32 * half + k] = row[half][k] }
  }
}
