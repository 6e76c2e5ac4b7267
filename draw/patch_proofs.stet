// What a patch's bytes stand for, and why its blur is the plain one. None of this runs.

part of patch

internal spec fn Patch.spans(self, columns: Span, rows: Span) -> Bool {
  @columns == columns
    and @rows == rows
    and @stride == (columns.size() + lanes - 1) / lanes * lanes
    and @bytes.size == @padded_height() * @stride
}

spec fn Patch.padded_height(self) -> Int {
  (@rows.size() + block_side - 1) / block_side * block_side
}

internal spec fn Patch.byte(self, x: Int, y: Int) -> u8 {
  opaque

  @bytes.get((y - @rows.start) * @stride + (x - @columns.start)) else 0
}

internal proof fn find_byte(patch: Patch, x: Int, y: Int) {
  require patch.spans(patch.columns, patch.rows)
  require patch.columns.start <= x < patch.columns.end, patch.rows.start <= y < patch.rows.end

  spec first = (y - patch.rows.start) * patch.stride
  spec at = first + (x - patch.columns.start)

  claim 0 <= first, first + patch.stride <= patch.bytes.size, patch.byte(x, y) == patch.bytes[at]
  claim row_of(at, patch.stride) == y - patch.rows.start,
    offset_of(at, patch.stride) == x - patch.columns.start
}

// Whether the coverage is there for the rows above `top`, and those above `bottom` up to column
// `right`.
spec fn Patch.is_covered(self, shape: Shape, top: Int, bottom: Int, right: Int) -> Bool {
  every j in 0..@bytes.size {
    (x, y) = (@columns.start + offset_of(j, @stride), @rows.start + row_of(j, @stride))
    if x < @columns.end and (y < top or (y < bottom and x < right)) {
      @bytes[j] == shape.plain_coverage(x, y)
    }
  }
}

// Pixel `k` of row `i` of a mask that has `count` rows, or else `under`.
spec fn masked(mask: Mask, count: Int, i: Int, k: Int, under: u8) -> u8 {
  if 0 <= i < min(count, row_pixels) and 0 <= k < row_pixels {
    u8(mask[i][2 * k] % 256)
  } else {
    under
  }
}

// The byte that any row has once it's folded, with zeros beyond the fold's side.
internal spec fn Patch.unfolded(self, fold: Fold, x: Int, y: Int) -> u8 {
  opaque

  if fold.side.start <= y < fold.side.end { @byte(x, fold.place(y)) } else { 0 }
}

// One column of the unfolded rows from `first` to `end`.
spec fn Patch.line(self, fold: Fold, x: Int, first: Int, end: Int) -> Line {
  opaque

  claim result is :padded(_, start) and start == first

  Line.padded(range_list(first, end).map(y => @unfolded(fold, x, y)), first)
}

spec fn Patch.lines(self, fold: Fold, x: Int, first: Int, end: Int) -> Lines {
  opaque

  claim every k in 0..lanes { result.lane(k) == @line(fold, x + k, first, end) } by {
    unfold result.lane(k)
  }

  Lines { each: range_list(0, lanes).map(k => @line(fold, x + k, first, end)) }
}

proof fn read_line(patch: Patch, fold: Fold, x: Int, first: Int, end: Int, y: Int) {
  spec line = patch.line(fold, x, first, end)

  claim line.at(y) == if first <= y < end { patch.unfolded(fold, x, y) } else { 0 }
}

// The plain blur of as much of a column as is read for the wanted rows.
internal spec fn Patch.blurred(self, fold: Fold, wanted: Span, softness: u8, x: Int, y: Int) -> u8 {
  opaque

  lag = slider.lag(softness)
  @line(fold, x, max(wanted.start - lag, fold.side.start), wanted.end + lag).blurred(softness).at(y)
}

// Whether a byte is the right one for column `k` of the patch, in wanted row `i`, if there is one.
spec fn Patch.is_blurred(
  self,
  fold: Fold,
  wanted: Span,
  softness: u8,
  k: Int,
  i: Int,
  byte: u8,
) -> Bool {
  i >= wanted.size()
    or byte == @blurred(fold, wanted, softness, @columns.start + k, wanted.start + i)
}

// A patch's plain blur is that of any line that has the same bytes nearby.
internal proof fn blur_of_patch(
  patch: Patch,
  fold: Fold,
  wanted: Span,
  softness: u8,
  x: Int,
  y: Int,
  line: Line,
) {
  require wanted.start <= y < wanted.end
  require every i in y - reach_of(softness)..=y + reach_of(softness) {
    line.at(i) == patch.unfolded(fold, x, i)
  }

  claim patch.blurred(fold, wanted, softness, x, y) == line.blurred(softness).at(y)

  lag = slider.lag(softness)
  (first, end) = (max(wanted.start - lag, fold.side.start), wanted.end + lag)

  hills.blur_is_local(line, patch.line(fold, x, first, end), softness, y)
}

proof fn zero_before_side(patch: Patch, fold: Fold, wanted: Span, softness: u8, x: Int, y: Int) {
  require y + reach_of(softness) < fold.side.start
  claim patch.blurred(fold, wanted, softness, x, y) == 0

  lag = slider.lag(softness)
  (first, end) = (max(wanted.start - lag, fold.side.start), wanted.end + lag)

  lines.blur_keeps_flat(patch.line(fold, x, first, end), softness, 0, y)
}
