// Blurs down a strip of a picture, a slab at a time, and keeps the result transposed, to be read a
// column at a time.

import ./slider { History, Slider }
import ./transpose
import ./vectors { Row, lanes, row_pixels }

// The processor doesn't foresee the jump from one row to the next, so this many are prefetched.
const rows_ahead = 8

// The bytes from one row to the next, which is negative in a mirror.
type Step = Int where -(1 << 56) <= it <= 1 << 56

// Sixteen columns of the picture. `turned` has their transposed tiles in the current slab.
pub type Strip { turned: List<Row>, progress: Progress? }

pub fn Strip.new() -> Strip { Strip { turned: [], progress: none } }

// How far a blur has got down a strip. `at` and `step` are its reader's.
type Progress { slider: Slider, history: History, at: Int, step: Step }

// Blurs the next `height` rows of the strip that `pixels` starts with.
pub fn Strip.blur_slab(edit self, pixels: [u8], stride: Size, softness: u8, height: Size) {
  if @progress is none { @progress = Progress.new(pixels, stride, softness) }
  if edit @progress is some(progress) { progress.advance(pixels, height, edit @turned) }
}

// Frees the history, so that the next strip can have the same memory while it's in the cache.
pub fn Strip.finish(edit self) { @progress = none }

simd fn Progress.new(pixels: [u8], stride: Size, softness: u8) -> Progress {
  var reader = RowReader { pixels, at: 0, step: stride }, history = History(softness)
  sums = Slider.after_mirror(softness, edit history, () => reader.next())
  Progress { slider: sums.copied(), history, at: reader.at, step: reader.step }
}

// This works on local variables, which can stay in registers, and then puts them back.
simd fn Progress.advance(edit self, pixels: [u8], height: Size, edit tiles: List<Row>) {
  var reader = RowReader { pixels, at: @at, step: @step }, sums = @slider.copied()
  var history = @history.take(), turned = tiles.take(), tile = vectors.blank_tile()
  turned.clear()
  turned.reserve_exact(height.round_up(row_pixels))
  for y in 0..height by row_pixels {
    for i, edit row in tile[..min(row_pixels, height - y)] {
      turned.prefetch(y + i + rows_ahead)
      vectors.store(edit row, 0, slider.pack(sums.slide(edit history, reader.next())))
    }

    columns = transpose.colors(tile)
    for x in 0..row_pixels { turned.push(transpose.row(columns[x])) }
  }

  self = Progress { slider: sums.copied(), history, at: reader.at, step: reader.step }
  tiles = turned
}

// Reads a strip's rows from the top down. At either end it turns back, as a mirror would show them.
type RowReader { pixels: [u8], at: Int, step: Step }

inline fn RowReader.next(edit self) -> Row {
  var row = [u8(0); lanes]
  if 0 <= @at <= @pixels.size - lanes {
    @pixels.prefetch(@at + rows_ahead * @step)
    @pixels.prefetch(@at + rows_ahead * @step + lanes - 1)
    for k in 0..lanes { row[k] = @pixels[@at + k] }
  } else {
    if not 0 <= @at < @pixels.size {
      @step = -@step
      @at += @step
    }

    // The last row may stop short of 16 pixels.
    var padded = [u8(0); lanes]
    if @at <= @pixels.size - lanes {
      vectors.store(edit padded, 0, vectors.load(@pixels, @at))
    } else {
      for k, byte in @pixels[@at..] { padded[k] = byte }
    }

    for k in 0..lanes { row[k] = padded[k] }
  }

  @at += @step
  row
}

// Reads the columns from `start` to `end` of the 16 rows that are `top` rows into the strips' slab,
// and turns back at either end too. The next is number `at` of `run`, which starts at column
// `left`.
pub type ColumnReader {
  strips: [Strip],
  top: Size,
  start: Size,
  end: Size,
  left: Size,
  run: [Row],
  next_run: [Row],
  at: Int = 0,
  step: Int where -1 <= it <= 1 = 1,
}

pub inline fn ColumnReader.new(strips: [Strip], top: Size, start: Size, end: Size) -> ColumnReader {
  ColumnReader { strips, top, start, end, left: start, run: [], next_run: [] }
}

pub inline fn ColumnReader.next(edit self) -> Row {
  if not 0 <= @at < @run.size { @change_run() }

  @next_run.prefetch(@at)
  column = vectors.load(@run[@at], 0)
  @at += @step
  column
}

inline fn ColumnReader.change_run(edit self) {
  var x = @left + @at
  if not @start <= x < @end {
    @step = -@step
    x += @step
  }

  number = x / row_pixels
  first = number * row_pixels
  @left = max(first, @start)
  @at = x - @left
  @run = @strips[number].turned[@top + @left - first..@top + min(row_pixels, @end - first)]
  @next_run = @strips[min(number + 1, @strips.size - 1)].turned[@top..]
}
