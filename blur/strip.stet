// Blurs down a strip of a picture, a slab at a time, and keeps the result transposed, to be read a
// column at a time.

import ./lines { Line, Walk, reflected }
import ./slider { History, Slider, Source, Track }
import ./transpose
import ./vectors { Row, Tile, lanes, row_pixels }
import ./windows { Lines }

// The processor doesn't foresee the jump from one row to the next, so this many are prefetched.
const rows_ahead = 8

// The bytes from one row to the next, which is negative in a mirror.
type Step = Int where -(1 << 56) <= it <= 1 << 56

// Sixteen columns of the picture. `turned` has their transposed tiles in the current slab.
pub type Strip { pub readonly turned: List<Row>, progress: Progress? }

pub fn Strip.new() -> Strip { Strip { turned: [], progress: none } }

// How far a blur has got down a strip. `at` and `step` are its reader's.
type Progress { slider: Slider, history: History, at: Int, step: Step }

// Where a slab starts in a strip. `pixels` are as they were before any slab was overwritten.
pub spec data SlabStart { pixels: List<u8>, stride: Int, height: Int, softness: u8, top: Int }

// The column of bytes that starts at byte `k`, with zeros past the end.
pub spec fn column_line(pixels: [u8], stride: Int, height: Int, k: Int) -> Line {
  opaque

  claim result is :mirrored(_)

  Line.mirrored(range_list(0, height).map(y => pixels.get(y * stride + k) else 0))
}

pub spec fn column_lines(pixels: [u8], stride: Int, height: Int) -> Lines {
  opaque

  claim every k in 0..lanes { result.lane(k) == column_line(pixels, stride, height, k) } by {
    unfold result.lane(k)
  }

  Lines { each: range_list(0, lanes).map(k => column_line(pixels, stride, height, k)) }
}

pub spec fn SlabStart.track(self) -> Track {
  Track { lines: column_lines(@pixels, @stride, @height), softness: @softness, position: @top }
}

// Whether the rows that are still to be read, even in the mirror, are as they were.
pub spec fn SlabStart.is_intact_in(self, pixels: [u8]) -> Bool {
  opaque

  claim if result { @stride > 0 and @height > 0 and @top >= 0 }

  @stride > 0
    and @height > 0
    and @top >= 0
    and (@top == 0 or @top + slider.lag(@softness) <= @height)
    and pixels.size == @pixels.size
    and (@height - 1) * @stride < pixels.size <= @height * @stride
    and every j in @top * @stride..pixels.size { pixels[j] == @pixels[j] }
}

spec fn Progress.is_at(self, start: SlabStart) -> Bool {
  walk = Walk.before(start.top + slider.lag(start.softness), start.height)
  @slider.is_in_step(@history)
    and @slider.track == start.track()
    and @at == walk.at * start.stride
    and @step == walk.step * start.stride
}

pub spec fn Strip.is_at(self, start: SlabStart) -> Bool {
  opaque

  claim if @progress is none and start.top == 0 { result }

  if @progress is some(progress) { progress.is_at(start) } else { start.top == 0 }
}

// Whether `turned` has the transposed tiles of `height` blurred rows, from the track's position on.
pub spec fn are_tiles(turned: [Row], track: Track, height: Int) -> Bool {
  every n in 0..turned.size { is_tile_column(turned[n], track, height, n) }
}

pub spec fn is_tile_column(column: Row, track: Track, height: Int, n: Int) -> Bool {
  opaque

  every k in 0..lanes {
    y = n / row_pixels * row_pixels + k / 4
    y >= height
      or column[k] == track.lines.after_boxes(track.softness, 3, 4 * (n % row_pixels) + k % 4)
        .at(track.position + y)
  }
}

// Blurs the next `height` rows of the strip that `pixels` starts with.
pub fn Strip.blur_slab(
  edit self,
  pixels: [u8],
  stride: Size,
  softness: u8,
  height: Size,
  start: ProofOnly<SlabStart>,
) {
  proved require start.stride == stride,
    start.softness == softness,
    start.top + height <= start.height
  proved require start.is_intact_in(pixels), @is_at(start)
  claim @is_at(SlabStart { ..start, top: start.top + height })
  claim @turned.size == height.round_up(row_pixels), are_tiles(@turned, start.track(), height)

  if @progress is none { @progress = Progress.new(pixels, stride, softness, start) }
  if edit @progress is some(progress) { progress.advance(pixels, height, edit @turned, start) }
}

// Frees the history, so that the next strip can have the same memory while it's in the cache.
pub fn Strip.finish(edit self) { @progress = none }

simd fn Progress.new(
  pixels: [u8],
  stride: Size,
  softness: u8,
  start: ProofOnly<SlabStart>,
) -> Progress {
  proved require start.stride == stride,
    start.softness == softness,
    start.top == 0,
    start.is_intact_in(pixels)
  claim result.is_at(start)

  var reader = RowReader {
    pixels,
    at: 0,
    step: stride,
    start,
    taken: proof_only(Count { rows: 0 }),
  }

  var history = History(softness)
  sums = Slider.after_mirror(softness, edit history, edit reader)
  Progress { slider: sums.copied(), history, at: reader.at, step: reader.step }
}

// Blurs the next `height` rows into `tiles`. This works on local variables, which can stay in
// registers, and then puts them back.
simd fn Progress.advance(
  edit self,
  pixels: [u8],
  height: Size,
  edit tiles: List<Row>,
  start: ProofOnly<SlabStart>,
) {
  proved require start.top + height <= start.height, start.is_intact_in(pixels), @is_at(start)
  claim @is_at(SlabStart { ..start, top: start.top + height })
  claim tiles.size == height.round_up(row_pixels), are_tiles(tiles, start.track(), height)

  var reader = RowReader {
    pixels,
    at: @at,
    step: @step,
    start,
    taken: proof_only(Count { rows: start.top + slider.lag(start.softness) }),
  }

  var sums = @slider.copied()
  var history = @history.take(), turned = tiles.take(), tile = vectors.blank_tile()
  turned.clear()
  turned.reserve_exact(height.round_up(row_pixels))
  for number in 0..height.ceil_div(row_pixels) {
    invariant sums.track == start.track().moved(min(number * row_pixels, height))
    invariant turned.size == number * row_pixels, are_tiles(turned, start.track(), height)

    y = number * row_pixels
    for i in 0..min(row_pixels, height - y) {
      invariant sums.track == start.track().moved(y + i)
      invariant has_rows(tile, start.track().moved(y), i)

      turned.prefetch(y + i + rows_ahead)
      vectors.store(edit tile[i], 0, reader.next_blurred(edit sums, edit history))
    }

    push_columns(edit turned, tile)
  }

  self = Progress { slider: sums.copied(), history, at: reader.at, step: reader.step }
  tiles = turned
}

// Whether a tile starts with `count` blurred rows, from the track's position on.
spec fn has_rows(tile: Tile, track: Track, count: Int) -> Bool {
  count <= row_pixels and every i in 0..count {
    track.lines.give(track.softness, 3, track.position + i, tile[i])
  }
}

inline fn push_columns(edit turned: List<Row>, tile: Tile) {
  spec first = old turned.size

  claim turned.size == first + row_pixels
  claim every n in 0..first { turned[n] == (old turned)[n] }
  claim every n in first..turned.size { transpose.is_column(turned[n], tile, n - first) }

  columns = transpose.columns(tile)
  for x in 0..row_pixels { turned.push(transpose.row(columns[x])) }
}

spec data Count { rows: Int }

// Reads a strip's rows from the top down. At either end it turns back, as a mirror would show them.
type RowReader {
  pixels: [u8],
  at: Int,
  step: Step,
  start: ProofOnly<SlabStart>,
  taken: ProofOnly<Count>,
}

spec fn RowReader.is_walking(self) -> Bool {
  walk = Walk.before(@taken.rows, @start.height)
  @start.is_intact_in(@pixels)
    and @taken.rows >= @start.top
    and @at == walk.at * @start.stride
    and @step == walk.step * @start.stride
}

// Whether the reader has the row that a slider needs next.
spec fn RowReader.feeds(self, sums: Slider, history: History) -> Bool {
  @is_walking()
    and sums.is_in_step(history)
    and sums.track
      == Track { ..@start.track(), position: @taken.rows - slider.lag(@start.softness) }
}

inline fn RowReader.next_blurred(edit self, edit sums: Slider, edit history: History) -> Row {
  spec track = old sums.track

  proved require @feeds(sums, history), track.position < @start.height
  claim @feeds(sums, history), @start == old @start, sums.track == track.moved(1)
  claim track.lines.give(track.softness, 3, track.position, result)

  slider.pack(sums.slide(edit history, @next_row()))
}

RowReader is Source {
  spec fn is_ready(self) -> Bool { @is_walking() and @start.top == 0 }
  spec fn lines(self) -> Lines { @start.track().lines }
  spec fn position(self) -> Int { @taken.rows }
  spec fn is_same(self, other: RowReader) -> Bool { @start == other.start }

  inline fn next(edit self) -> Row { @next_row() }
}

inline fn RowReader.next_row(edit self) -> Row {
  spec start = old @start
  spec position = old @taken.rows

  proved require @is_walking(),
    start.top == 0 or position < start.height + slider.lag(start.softness)
  claim @is_walking(), @start == start, @taken.rows == position + 1
  claim every k in 0..lanes { result[k] == start.track().lines.lane(k).at(position) }

  proof find_row(start, @pixels, position)
  var row = [u8(0); lanes]
  if 0 <= @at <= @pixels.size - lanes {
    @pixels.prefetch(@at + rows_ahead * @step)
    @pixels.prefetch(@at + rows_ahead * @step + lanes - 1)
    for k in 0..lanes { row[k] = @pixels[@at + k] }
  } else {
    if not 0 <= @at < @pixels.size {
      @step = -@step
      @at += @step
    }

    // The last row may stop short of 16 pixels.
    var padded = [u8(0); lanes]
    if @at <= @pixels.size - lanes {
      vectors.store(edit padded, 0, vectors.load(@pixels, @at))
    } else {
      for k, byte in @pixels[@at..] { padded[k] = byte }
    }

    for k in 0..lanes { row[k] = padded[k] }
  }

  @at += @step
  @taken = proof_only(Count { rows: position + 1 })
  row
}

// Says in bytes where a reader's next step takes it, and that the row there is still intact.
proof fn find_row(start: SlabStart, pixels: [u8], position: Int) {
  require start.is_intact_in(pixels), position >= start.top
  require start.top == 0 or position < start.height + slider.lag(start.softness)

  spec at = Walk.before(position, start.height).at * start.stride
  spec step = Walk.before(position, start.height).step * start.stride
  spec next = Walk.before(position + 1, start.height)
  spec first = reflected(position, start.height) * start.stride

  claim 0 <= first < pixels.size, next.at * start.stride == first + next.step * start.stride
  claim if 0 <= at < pixels.size {
    first == at and next.step * start.stride == step
  } else {
    first == at - step and next.step * start.stride == -step
  }

  claim every k in 0..lanes {
    (pixels.get(first + k) else 0) == start.track().lines.lane(k).at(position)
  }

  prove every k in 0..lanes {
    (pixels.get(first + k) else 0)
      == column_line(start.pixels, start.stride, start.height, k).at(position)
  }
}

// Reads the columns from `start` to `end` of the 16 rows that are `top` rows into the strips' slab,
// and turns back at either end. The next is number `at` of `run`, which starts at column
// `left`.
pub type ColumnReader {
  strips: [Strip],
  top: Size,
  start: Size,
  end: Size,
  left: Size,
  run: [Row],
  next_run: [Row],
  at: Int = 0,
  step: Int where -1 <= it <= 1 = 1,
  taken: ProofOnly<Count> = proof_only(Count { rows: 0 }),
}

// The 16 pixels of column `x` that start `top` rows into the strips' slab.
pub spec fn column_of(strips: [Strip], top: Int, x: Int) -> Row {
  opaque

  each_strip = strips.get(x / row_pixels) else return [0; lanes]
  each_strip.turned.get(top + x % row_pixels) else [0; lanes]
}

// Byte `k` of what `column_of` gives for each column from `start` to `end`.
pub spec fn row_line(strips: [Strip], top: Int, start: Int, end: Int, k: Int) -> Line {
  opaque

  claim result is :mirrored(_)

  Line.mirrored(
    range_list(0, end - start).map(i => column_of(strips, top, start + i).get(k) else 0)
  )
}

pub spec fn row_lines(strips: [Strip], top: Int, start: Int, end: Int) -> Lines {
  opaque

  claim every k in 0..lanes { result.lane(k) == row_line(strips, top, start, end, k) } by {
    unfold result.lane(k)
  }

  Lines { each: range_list(0, lanes).map(k => row_line(strips, top, start, end, k)) }
}

pub spec fn have_band(strips: [Strip], top: Int, end: Int) -> Bool {
  end <= strips.size * row_pixels
    and every i in 0..strips.size { top + row_pixels <= strips[i].turned.size }
}

pub inline fn ColumnReader.new(strips: [Strip], top: Size, start: Size, end: Size) -> ColumnReader {
  proved require start < end, have_band(strips, top, end)
  claim slider.is_at(result, row_lines(strips, top, start, end), 0)

  ColumnReader { strips, top, start, end, left: start, run: [], next_run: [] }
}

spec fn ColumnReader.has_run(self) -> Bool {
  @start < @end
    and have_band(@strips, @top, @end)
    and @start <= @left
    and @left + @run.size <= @end
    and every i in 0..@run.size { @run[i] == column_of(@strips, @top, @left + i) }
}

spec fn ColumnReader.is_walking(self) -> Bool {
  opaque

  walk = Walk.before(@taken.rows, @end - @start)
  @has_run() and @taken.rows >= 0 and @left + @at == @start + walk.at and @step == walk.step
}

pub ColumnReader is Source {
  spec fn is_ready(self) -> Bool { @is_walking() }
  spec fn lines(self) -> Lines { row_lines(@strips, @top, @start, @end) }
  spec fn position(self) -> Int { @taken.rows }
  spec fn is_same(self, other: ColumnReader) -> Bool { @lines() == other.lines() }

  inline fn next(edit self) -> Row {
    spec position = @taken.rows
    proof unfold @is_walking()
    proof lines.walk_on(position, @end - @start)
    if not 0 <= @at < @run.size { @change_run() }

    @next_run.prefetch(@at)
    column = vectors.load(@run[@at], 0)
    prove @run[@at] == column_of(@strips, @top, @start + reflected(position, @end - @start))
    prove every k in 0..lanes {
      column[k] == row_line(@strips, @top, @start, @end, k).at(position)
    } by {
      unfold row_line(@strips, @top, @start, @end, k)
      unfold row_line(@strips, @top, @start, @end, k).at(position)
    }

    @at += @step
    @taken = proof_only(Count { rows: position + 1 })
    proof unfold @is_walking()
    column
  }
}

inline fn ColumnReader.change_run(edit self) {
  var x = @left + @at
  if not @start <= x < @end {
    @step = -@step
    x += @step
  }

  @move_to(x)
}

inline fn ColumnReader.move_to(edit self, x: Int) {
  proved require @has_run(), @start <= x < @end
  claim identical(self, ColumnReader {
    ..old self,
    left: @left,
    at: @at,
    run: @run,
    next_run: @next_run,
  })

  claim @has_run(), @left + @at == x, 0 <= @at < @run.size

  number = x / row_pixels
  first = number * row_pixels
  @left = max(first, @start)
  @at = x - @left
  @run = @strips[number].turned[@top + @left - first..@top + min(row_pixels, @end - first)]
  @next_run = @strips[min(number + 1, @strips.size - 1)].turned[@top..]
}
