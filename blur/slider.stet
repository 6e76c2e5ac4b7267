// Slides three boxes down 64 columns of bytes at once, with each column's running sums in their own
// vector lanes. Each box feeds its means straight to the next, without leaving registers.

import ./boxes { Divider, radius_of }
import ./vectors { Half, Row, lanes }
import ./windows { Contents, Lines, Window, divider_of, lane_of }

// A row with 16 bits for each byte, in the order that processors unpack them: of every 16 bytes,
// the first 8 are in the first half. So lane k of either half holds channel k % 4 of a pixel.
pub type Unpacked = [Half; 2]

// The rows that are inside the boxes, in two rings. The second and third boxes are equally wide, so
// they share a ring, whose slots have a row for each. Unpacked rows would save some instructions,
// but cost more in cache misses.
pub type History { first: List<u8>, later: List<u8> }

pub fn History.new(softness: u8) -> History {
  claim result.is_new(softness)

  [first, later, _] = boxes.radii(softness)
  History {
    first: List.filled((2 * first + 1) * lanes, 0),
    later: List.filled((2 * later + 1) * 2 * lanes, 0),
  }
}

pub spec fn History.is_new(self, softness: u8) -> Bool {
  @fits(softness)
    and (every at in 0..@first.size { @first[at] == 0 })
    and every at in 0..@later.size { @later[at] == 0 }
}

spec fn History.fits(self, softness: u8) -> Bool {
  @first.size == (2 * radius_of(softness, 0) + 1) * lanes
    and @later.size == (2 * radius_of(softness, 1) + 1) * 2 * lanes
}

// The rows of box 0, 1 or 2, one after another.
spec fn History.ring(self, box: Int) -> List<u8> {
  opaque

  claim result.size == if box == 0 { @first.size } else { @later.size / (2 * lanes) * lanes }

  if box == 0 { return @first }
  offset = if box == 1 { 0 } else { lanes }
  range_list(0, @later.size / (2 * lanes) * lanes)
    .map(at => @later[at + at / lanes * lanes + offset])
}

// Puts a row in a box, in place of the one in the slot that starts at byte `at` of its ring.
inline fn History.exchange(edit self, box: Int, at: Int, edit sums: Unpacked, row: Row) {
  spec slot_size = if box == 0 { lanes } else { 2 * lanes }
  spec slot = if box == 0 { at / lanes } else { at / (2 * lanes) }

  proved require 0 <= box < 3, at == slot * slot_size, @later.size % (2 * lanes) == 0
  claim @differs_only_in(old self, box)
  claim windows.is_exchanged(
    Contents { sums: old sums, ring: (old self).ring(box) },
    Contents { sums, ring: @ring(box) },
    slot,
    row,
  )

  proof open_rings(self)
  if box == 0 {
    exchange(edit sums, edit @first, at, row)
  } else {
    exchange(edit sums, edit @later, at + (box - 1) * lanes, row)
  }

  proof open_rings(self)
  proof unfold windows.is_exchanged(
    Contents { sums: old sums, ring: (old self).ring(box) },
    Contents { sums, ring: @ring(box) },
    slot,
    row,
  )
}

proof fn open_rings(history: History) {
  claim history.ring(0) == history.first
  claim every at in 0..history.ring(1).size {
    history.ring(1)[at] == history.later[at + at / lanes * lanes]
  }

  claim every at in 0..history.ring(2).size {
    history.ring(2)[at] == history.later[at + at / lanes * lanes + lanes]
  }
}

// Moves the rows out, and leaves none.
pub fn History.take(edit self) -> History { History { first: @first.take(), later: @later.take() } }

// The running sums, and where each ring's oldest slot starts. This is kept apart from the history,
// so that it can stay in registers.
pub type Slider {
  first_sums: Unpacked,
  second_sums: Unpacked,
  third_sums: Unpacked,
  first_divider: Divider,
  later_divider: Divider,
  first_oldest: Size = 0,
  later_oldest: Size = 0,
  pub readonly track: ProofOnly<Track>,
}

// What a slider is blurring, and the position of the next row that it will return.
pub spec data Track { lines: Lines, softness: u8, position: Int }

pub spec fn Track.moved(self, rows: Int) -> Track { Track { ..self, position: @position + rows } }

// Whether each box has just the rows of its window, and each running sum is exactly their sum.
pub spec fn Slider.is_in_step(self, history: History) -> Bool {
  opaque

  later = radius_of(@track.softness, 1)
  @fits(history)
    and @has_window(history, 0, @track.position + 2 * later + 2, @first_oldest / lanes)
    and @has_window(history, 1, @track.position + later + 1, @later_oldest / (2 * lanes))
    and @has_window(history, 2, @track.position, @later_oldest / (2 * lanes))
}

spec fn Slider.fits(self, history: History) -> Bool {
  history.fits(@track.softness)
    and radius_of(@track.softness, 2) == radius_of(@track.softness, 1)
    and @first_divider == divider_of(radius_of(@track.softness, 0))
    and @later_divider == divider_of(radius_of(@track.softness, 1))
    and @first_oldest % lanes == 0
    and @first_oldest <= history.first.size
    and @later_oldest % (2 * lanes) == 0
    and @later_oldest <= history.later.size
}

spec fn Slider.contents(self, history: History, box: Int) -> Contents {
  sums = match box {
    0 => @first_sums
    1 => @second_sums
    else => @third_sums
  }

  Contents { sums, ring: history.ring(box) }
}

spec fn Track.window(self, box: Int, center: Int, oldest: Int) -> Window {
  Window.full(@lines, @softness, box, center, oldest)
}

spec fn Slider.has_window(self, history: History, box: Int, center: Int, oldest: Int) -> Bool {
  @contents(history, box).has(@track.window(box, center, oldest))
}

// Gives the rows of some mirrored lines in order.
pub trait Source {
  // Whether it's about to give the row at `position`.
  spec is_ready(self) -> Bool
  spec lines(self) -> Lines
  spec position(self) -> Int

  // Whether another source differs at most in its position.
  spec is_same(self, other: Self) -> Bool

  next(edit self) -> Row uses nothing
    proved require @is_ready()
    claim @is_ready(),
      @is_same(old self),
      @lines() == (old self).lines(),
      @position() == (old self).position() + 1
    claim every k in 0..lanes { result[k] == @lines().lane(k).at((old self).position()) }
}

// Returns how many rows later than it went in a row comes out. Each box waits one row more than it
// has to, so that the three can work at the same time.
pub fn lag(softness: u8) -> Size { boxes.reach(softness) + 3 }

inline fn Slider.new(softness: u8, track: ProofOnly<Track>) -> Slider {
  proved require track.softness == softness
  claim result.is_new(), result.track == track

  [first, later, _] = boxes.radii(softness)
  (first_divider, later_divider) = (Divider(first), Divider(later))
  Slider {
    first_sums: biases(first_divider),
    second_sums: biases(later_divider),
    third_sums: biases(later_divider),
    first_divider,
    later_divider,
    track,
  }
}

inline fn biases(divider: Divider) -> Unpacked {
  claim every k in 0..lanes { lane_of(result, k) == divider.bias }

  vectors.filled(divider.bias)
}

spec fn Slider.is_new(self) -> Bool {
  @first_divider == divider_of(radius_of(@track.softness, 0))
    and @later_divider == divider_of(radius_of(@track.softness, 1))
    and radius_of(@track.softness, 2) == radius_of(@track.softness, 1)
    and @first_oldest == 0
    and @later_oldest == 0
    and (every k in 0..lanes { lane_of(@first_sums, k) == @first_divider.bias })
    and (every k in 0..lanes { lane_of(@second_sums, k) == @later_divider.bias })
    and every k in 0..lanes { lane_of(@third_sums, k) == @later_divider.bias }
}

proof fn new_boxes_are_empty(slider: Slider, history: History) {
  require slider.is_new(), history.is_new(slider.track.softness)
  claim slider.fits(history)
  claim slider.contents(history, 0).is_empty(radius_of(slider.track.softness, 0))
  claim slider.contents(history, 1).is_empty(radius_of(slider.track.softness, 1))
  claim slider.contents(history, 2).is_empty(radius_of(slider.track.softness, 2))
}

// Returns a slider that has only seen zeros, to go with a new history.
pub inline fn Slider.after_zeros(
  softness: u8,
  _history: History,
  track: ProofOnly<Track>,
) -> Slider {
  proved require _history.is_new(softness), track.softness == softness
  proved require track.lines.start_at(track.position + lag(softness))
  claim result.is_in_step(_history), result.track == track

  slider = Slider(softness, track)
  proof {
    later = radius_of(softness, 1)
    new_boxes_are_empty(slider, _history)
    windows.zeros_pass(
      track.lines,
      softness,
      track.position + lag(softness),
      track.position - later,
    )
    windows.start(track.window(0, track.position + 2 * later + 2, 0), slider.contents(_history, 0))
    windows.start(track.window(1, track.position + later + 1, 0), slider.contents(_history, 1))
    windows.start(track.window(2, track.position, 0), slider.contents(_history, 2))
  }

  slider
}

// Returns a slider that has taken a line's first `lag` rows from the source, and has seen their
// reflection before them. So it's about to return the first blurred row. The history has to be new.
//
// A box turns mirrored rows into mirrored rows, so each box reflects what the one before gives it,
// and none has to slide through the mirror.
pub inline fn Slider.after_mirror<S: Source>(
  softness: u8,
  edit history: History,
  edit source: S,
) -> Slider {
  spec track = Track { lines: (old source).lines(), softness, position: 0 }

  proved require history.is_new(softness), is_at(source, track.lines, 0), track.lines.are_mirrored()
  claim result.is_in_step(history), result.track == track
  claim source.is_same(old source), is_at(source, track.lines, lag(softness))

  [first, later, _] = boxes.radii(softness)
  var slider = Slider(softness, proof_only(Track { lines: source.lines(), softness, position: 0 }))
  proof new_boxes_are_empty(slider, history)
  slider.fill_first(edit history, edit source, first)
  slider.fill_second(edit history, edit source, later)
  slider.fill_third(edit history, edit source, later)
  slider.later_oldest = (later + 1) * 2 * lanes
  slider
}

pub spec fn is_at<S: Source>(source: S, lines: Lines, position: Int) -> Bool {
  source.is_ready() and source.lines() == lines and source.position() == position
}

spec fn Track.filling(self, box: Int, oldest: Int, count: Int) -> Window {
  Window.filling(@lines, @softness, box, oldest, count)
}

// Whether the first box is full and has its center at a position, and the source has its next row.
spec fn Slider.is_fed<S: Source>(self, history: History, source: S, center: Int) -> Bool {
  @fits(history)
    and @has_window(history, 0, center, @first_oldest / lanes)
    and is_at(source, @track.lines, center + radius_of(@track.softness, 0) + 1)
}

inline fn Slider.fill_first<S: Source>(
  edit self,
  edit history: History,
  edit source: S,
  radius: boxes.Radius,
) {
  proved require radius == radius_of(@track.softness, 0), @first_oldest == 0
  proved require @track.lines.are_mirrored()
  proved require @fits(history),
    is_at(source, @track.lines, 0),
    @contents(history, 0).is_empty(radius)
  claim @track == old @track, source.is_same(old source), @is_fed(history, source, 0)
  claim @contents(history, 1) == (old self).contents(old history, 1)
  claim @contents(history, 2) == (old self).contents(old history, 2)

  for i in 0..radius + 1 {
    invariant @fits(history), source.is_same(old source), is_at(source, @track.lines, i)
    invariant @contents(history, 0).has(@track.filling(0, 0, i))

    history.add_mirrored(
      0,
      radius + i,
      radius - 1 - i,
      i < radius,
      edit @first_sums,
      source.next(),
      proof_only(@track.filling(0, 0, i)),
    )
  }
}

inline fn Slider.fill_second<S: Source>(
  edit self,
  edit history: History,
  edit source: S,
  radius: boxes.Radius,
) {
  proved require radius == radius_of(@track.softness, 1), @track.lines.are_mirrored()
  proved require @is_fed(history, source, 0), @contents(history, 1).is_empty(radius)
  claim @track == old @track,
    source.is_same(old source),
    @is_fed(history, source, radius + 1),
    @has_window(history, 1, 0, 0)
  claim @contents(history, 2) == (old self).contents(old history, 2)

  for i in 0..radius + 1 {
    invariant @track == old @track, source.is_same(old source), @is_fed(history, source, i)
    invariant @contents(history, 1).has(@track.filling(1, 0, i))

    row = @slide_first(edit history, source.next(), proof_only(Track { ..@track, position: i }))
    history.add_mirrored(
      1,
      radius + i,
      radius - 1 - i,
      i < radius,
      edit @second_sums,
      row,
      proof_only(@track.filling(1, 0, i)),
    )
  }
}

// The second box moves on meanwhile, so the third's oldest row goes where that will have got to.
inline fn Slider.fill_third<S: Source>(
  edit self,
  edit history: History,
  edit source: S,
  radius: boxes.Radius,
) {
  proved require radius == radius_of(@track.softness, 2), @track.lines.are_mirrored()
  proved require @is_fed(history, source, radius + 1), @has_window(history, 1, 0, 0)
  proved require @contents(history, 2).is_empty(radius)
  claim @track == old @track, source.is_same(old source), @is_fed(history, source, 2 * radius + 2)
  claim @has_window(history, 1, radius + 1, radius + 1), @has_window(history, 2, 0, radius + 1)

  proof windows.start(@track.filling(2, radius + 1, 0), @contents(history, 2))
  for i in 0..radius + 1 {
    invariant @track == old @track,
      source.is_same(old source),
      @is_fed(history, source, radius + 1 + i),
      @has_window(history, 1, i, i)
    invariant @contents(history, 2).has(@track.filling(2, radius + 1, i))

    proof windows.divide(@track.window(1, i, i), @contents(history, 1))
    row = pack(means(@second_sums, @later_divider))
    prove @track.lines.give(@track.softness, 2, i, row)
    once = @slide_first(
      edit history,
      source.next(),
      proof_only(Track { ..@track, position: radius + 1 + i }),
    )
    history.move_on(1, i * 2 * lanes, edit @second_sums, once, proof_only(@track.window(1, i, i)))
    history.add_mirrored(
      2,
      i,
      2 * radius - i,
      i < radius,
      edit @third_sums,
      row,
      proof_only(@track.filling(2, radius + 1, i)),
    )
  }
}

// Whether the sizes and the other boxes' rows are as they were.
spec fn History.differs_only_in(self, before: History, box: Int) -> Bool {
  @first.size == before.first.size
    and @later.size == before.later.size
    and (box == 0 or @ring(0) == before.ring(0))
    and (box == 1 or @ring(1) == before.ring(1))
    and (box == 2 or @ring(2) == before.ring(2))
}

// Adds the next row to a box that's filling, and its reflection if the box reaches that far back.
inline fn History.add_mirrored(
  edit self,
  box: Int,
  slot: Int,
  reflected_slot: Int,
  is_reflected: Bool,
  edit sums: Unpacked,
  row: Row,
  window: ProofOnly<Window>,
) {
  spec count = window.to

  proved require 0 <= box < 3, box == window.box, @later.size % (2 * lanes) == 0
  proved require window.is_in(sums, @ring(box)), window.from == -count, count >= 0
  proved require window.position_in(slot) == count
  proved require not is_reflected or window.position_in(reflected_slot) == -1 - count
  proved require window.lines.are_mirrored(), window.lines.give(window.softness, box, count, row)
  claim @differs_only_in(old self, box)
  claim Window {
    ..window,
    from: if is_reflected { -1 - count } else { -count },
    to: count + 1,
  }.is_in(sums, @ring(box))

  slot_size = if box == 0 { lanes } else { 2 * lanes }
  spec before = Contents { sums, ring: @ring(box) }
  @exchange(box, slot * slot_size, edit sums, row)
  spec between = Contents { sums, ring: @ring(box) }
  proof windows.grow(window, before, between, slot, row)
  if not is_reflected { return }

  @exchange(box, reflected_slot * slot_size, edit sums, row)
  proof windows.reflect(window.lines, window.softness, box, count, row)
  proof windows.grow(
    Window { ..window, to: count + 1 },
    between,
    Contents { sums, ring: @ring(box) },
    reflected_slot,
    row,
  )
}

// Puts the next row in a full box, in place of the oldest, whose slot starts at byte `at`.
inline fn History.move_on(
  edit self,
  box: Int,
  at: Int,
  edit sums: Unpacked,
  row: Row,
  window: ProofOnly<Window>,
) {
  spec slot = if window.oldest == window.width() { 0 } else { window.oldest }

  proved require 0 <= box < 3, box == window.box, @later.size % (2 * lanes) == 0
  proved require at == if box == 0 { slot * lanes } else { slot * 2 * lanes }
  proved require window.is_in(sums, @ring(box)), window.to - window.from == window.width()
  proved require window.lines.give(window.softness, box, window.to, row)
  claim @differs_only_in(old self, box)
  claim Window.full(window.lines, window.softness, box, window.center + 1, slot + 1)
    .is_in(sums, @ring(box))

  spec before = Contents { sums, ring: @ring(box) }
  @exchange(box, at, edit sums, row)
  proof windows.slide(window, before, Contents { sums, ring: @ring(box) }, row)
}

// Returns a copy that's made a lane at a time, so that either one can be in registers.
pub inline fn Slider.copied(self) -> Slider {
  claim identical(result, self)

  Slider {
    ..self,
    first_sums: vectors.copied(@first_sums),
    second_sums: vectors.copied(@second_sums),
    third_sums: vectors.copied(@third_sums),
  }
}

// Takes the next row, and returns the blurred row that's `lag` rows before it.
pub inline fn Slider.slide(edit self, edit history: History, row: Row) -> Unpacked {
  spec track = old @track

  proved require @is_in_step(history)
  proved require every k in 0..lanes {
    row[k] == track.lines.lane(k).at(track.position + lag(track.softness))
  }

  claim @is_in_step(history), @track == track.moved(1)
  claim every k in 0..lanes {
    lane_of(result, k) == track.lines.after_boxes(track.softness, 3, k).at(track.position)
  }

  spec delay = radius_of(track.softness, 1) + 1
  spec third = track.window(2, track.position, @later_oldest / (2 * lanes))
  spec second = track.window(1, track.position + delay, third.oldest)
  proof windows.divide(third, @contents(history, 2))
  proof windows.divide(second, @contents(history, 1))

  blurred = means(@third_sums, @later_divider)
  twice = pack(means(@second_sums, @later_divider))
  once = @slide_first(edit history, row, proof_only(@track.moved(2 * delay)))

  if @later_oldest > history.later.size - 2 * lanes { @later_oldest = 0 }
  history.move_on(1, @later_oldest, edit @second_sums, once, proof_only(second))
  history.move_on(2, @later_oldest, edit @third_sums, twice, proof_only(third))
  @later_oldest += 2 * lanes
  @track = proof_only(@track.moved(1))
  blurred
}

// Returns the first box's means, and then moves it on by a row. `own` has that box's position.
inline fn Slider.slide_first(
  edit self,
  edit history: History,
  row: Row,
  own: ProofOnly<Track>,
) -> Row {
  spec window = (old @track).window(0, own.position, old @first_oldest / lanes)

  proved require @fits(history), @contents(history, 0).has(window)
  proved require window.lines.give(window.softness, 0, window.to, row)
  claim identical(self, Slider { ..old self, first_sums: @first_sums, first_oldest: @first_oldest })
  claim @fits(history), history.differs_only_in(old history, 0)
  claim @has_window(history, 0, own.position + 1, @first_oldest / lanes)
  claim window.lines.give(window.softness, 1, own.position, result)

  proof windows.divide(window, @contents(history, 0))
  once = pack(means(@first_sums, @first_divider))
  if @first_oldest > history.first.size - lanes { @first_oldest = 0 }
  history.move_on(0, @first_oldest, edit @first_sums, row, proof_only(window))
  @first_oldest += lanes
  once
}

inline fn means(sums: Unpacked, divider: Divider) -> Unpacked {
  claim every k in 0..lanes {
    lane_of(result, k) == windows.quotient(divider, lane_of(sums, k))
  }

  var row = vectors.filled(0)
  for half in 0..2 {
    for k in 0..32 { row[half][k] = divider.mean(sums[half][k]) }
  }

  prove every half in 0..2 {
    every k in 0..32 { row[half][k] == divider.mean(sums[half][k]) }
  }

  row
}

// Puts a row in a box, in place of the one at byte `at` of its ring.
inline fn exchange(edit sums: Unpacked, edit ring: [u8], at: Int, row: Row) {
  claim 0 <= at <= ring.size - lanes
  claim every j in 0..ring.size {
    ring[j] == if at <= j < at + lanes { row[j - at] } else { (old ring)[j] }
  }

  claim every k in 0..lanes {
    is_sum(lane_of(sums, k), lane_of(old sums, k), Int(row[k]) - (old ring)[at + k])
  }

  leaving = vectors.load(ring, at)
  vectors.store(edit ring, at, row)
  add(edit sums[0], differences(paired(row, leaving, 0)))
  add(edit sums[1], differences(paired(row, leaving, 1)))
}

// Whether a change has been added exactly, or else the sum doesn't fit.
spec fn is_sum(after: u16, before: u16, change: Int) -> Bool {
  after == before + change or not 0 <= before + change <= 0xffff
}

// Wrapping is just how a negative change is added. `Slider.is_in_step` says that no sum overflows.
inline fn add(edit sums: Half, changes: [i16; 32]) {
  claim every k in 0..32 { is_sum(sums[k], (old sums)[k], changes[k]) }

  for k in 0..32 { sums[k] = sums[k] +% u16.wrap(changes[k]) }
}

// Returns the bytes that belong in one half, with each entering byte before the one that leaves.
inline fn paired(entering: Row, leaving: Row, half: Int) -> Row {
  require 0 <= half < 2
  claim every k in 0..lanes {
    result[k]
      == if k % 2 == 0 {
        entering[k / 16 * 16 + 8 * half + k % 16 / 2]
      } else {
        leaving[k / 16 * 16 + 8 * half + k % 16 / 2]
      }
  }

  var pairs = [u8(0); lanes]
  for k in 0..lanes {
    byte = k / 16 * 16 + 8 * half + k % 16 / 2
    pairs[k] = if k % 2 == 0 { entering[byte] } else { leaving[byte] }
  }

  pairs
}

// Returns each even byte less the one after it. The clamp never changes anything, but this is what
// one multiply-add instruction does, and it has to be spelled out in full to get that.
inline fn differences(pairs: Row) -> [i16; 32] {
  claim every k in 0..32 { result[k] == Int(pairs[2 * k]) - pairs[2 * k + 1] }

  var signs = [i8(0); lanes], out = [i16(0); 32]
  for k in 0..lanes {
    signs[k] = if k % 2 == 0 { 1 } else { -1 }
  }

  for k in 0..32 {
    total = i32(pairs[2 * k]) * i32(signs[2 * k]) + i32(pairs[2 * k + 1]) * i32(signs[2 * k + 1])
    out[k] = i16(total.clamp(-32_768, 32_767))
  }

  out
}

// Returns the bytes that the lanes hold. This spells out one instruction, with its clamp.
pub inline fn pack(unpacked: Unpacked) -> Row {
  claim every k in 0..lanes {
    lane_of(unpacked, k) > 255 or result[k] == lane_of(unpacked, k)
  }

  var bytes = [u8(0); lanes], row = [u8(0); lanes]
  for k in 0..lanes {
    bytes[k] = u8(i16.wrap(unpacked[k / 32][k % 32]).clamp(0, 255))
  }

  for k in 0..lanes { row[k] = bytes[k / 8 % 2 * 32 + k / 16 * 8 + k % 8] }
  row
}
