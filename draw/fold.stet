// A shape's corners are mirror images, and between them all its rows are alike, as are its columns.
// So each column or row can be *folded* onto one in the top left corner that's just like it.

import ../blur/lines { reach_of }
import ../blur/slider
import ../blur/vectors { row_pixels }
import ./card { Place, Span }

// How columns or rows are folded. `side` is the shape's. Those before `first` are all empty, and
// those from `level` on are all alike.
internal data Fold { side: Span, first: Place, level: Place }

// Folds a side that has corners of the given radius, after a blur of the given reach.
internal fn Fold.new(side: Span, radius: Int, reach: Int = 0) -> Fold {
  Fold { side, first: side.start - reach, level: side.start + radius + reach }
}

// Returns where a run of `size` columns or rows starts in the mirror image.
internal fn Fold.mirrored(self, start: Place, size: Size) -> Int {
  @side.start + @side.end - start - size
}

// Where a run starts once it's folded.
internal spec fn Fold.run_place(self, start: Int, size: Int) -> Int {
  opaque

  claim result
    == max(min(min(start, @side.start + @side.end - start - size), @level), @first - size)

  max(min(min(start, @side.start + @side.end - start - size), @level), @first - size)
}

internal spec fn Fold.place(self, at: Int) -> Int { @run_place(at, 1) }

internal fn Fold.folded(self, start: Place, size: Size) -> Int {
  claim result == @run_place(start, size)

  max(min(min(start, @mirrored(start, size)), @level), @first - size)
}

// Returns the start of the run that's nearest to the middle.
internal fn Fold.innermost(self, starts: Span, size: Int) -> Int {
  require starts.size() > 0, 0 < size <= row_pixels

  (@mirrored(0, size) >> 1).clamp(starts.start, starts.end - 1)
}

// Whether a column or row stays where it is when it's folded.
internal spec fn Fold.is_folded(self, at: Int) -> Bool {
  at <= @level and 2 * at < @side.start + @side.end
}

// Whether some run lands at each end of `target`.
internal spec fn Fold.is_tight(self, starts: Span, size: Int, target: Span) -> Bool {
  require starts.size() > 0, 0 < size <= row_pixels

  target.start == min(@run_place(starts.start, size), @run_place(starts.end - 1, size))
    and target.end == @run_place(@innermost(starts, size), size) + size
}

// Whether each run that starts in `from..to` lands inside `target`.
internal spec fn Fold.folds_into(self, from: Int, to: Int, size: Int, target: Span) -> Bool {
  opaque

  every at in from..to { target.start <= @run_place(at, size) <= target.end - size }
}

internal proof fn fold_one(fold: Fold, starts: Span, size: Int, target: Span, at: Int) {
  require fold.folds_into(starts.start, starts.end, size, target), starts.start <= at < starts.end
  claim target.start <= fold.run_place(at, size) <= target.end - size
}

// Returns what's covered by folding each run of `size` that starts in a span, which isn't empty.
internal fn Fold.all_folded(self, starts: Span, size: Int) -> Span {
  require starts.size() > 0, 0 < size <= row_pixels
  claim @folds_into(starts.start, starts.end, size, result)
  claim @is_tight(starts, size, result), result.size() >= size

  last = starts.end - 1
  Span {
    start: min(@folded(starts.start, size), @folded(last, size)),
    end: @folded(@innermost(starts, size), size) + size,
  }
}

// Whether a span isn't empty, and goes at most a tile beyond the blur's reach of a side.
internal spec fn is_around(span: Span, side: Span, softness: u8) -> Bool {
  margin = reach_of(softness) + row_pixels
  side.start - margin <= span.start < span.end <= side.end + margin
}

// Whether neither span is empty, and the blur reaches some of the first from the second.
internal spec fn is_near(span: Span, side: Span, softness: u8) -> Bool {
  (first, end) = (side.start - reach_of(softness), side.end + reach_of(softness))
  side.start < side.end
    and is_around(span, side, softness)
    and span.start < end
    and first < span.end
}

// Returns the folded columns or rows that a blur of the wanted ones reads.
internal fn Fold.inputs(self, wanted: Span, softness: u8) -> Span {
  proved require is_near(wanted, @side, softness), @first == @side.start, @level >= @side.start
  claim @side.holds(result), result.size() > 0, @has_inputs(wanted, softness, result)

  @all_folded(wanted.grown(slider.lag(softness)).inside(@side), 1)
}

internal spec fn Fold.has_inputs(self, wanted: Span, softness: u8, inputs: Span) -> Bool {
  lag = slider.lag(softness)
  @folds_into(max(wanted.start - lag, @side.start), min(wanted.end + lag, @side.end), 1, inputs)
}
