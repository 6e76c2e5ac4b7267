// A card's blurred silhouette, which gives its shadow's strength at each pixel.
//
// Its four corners are mirror images, and between them all its rows are alike, as are its columns.
// So only the top left corner is ever blurred, and every other pixel is *folded* onto that.

import ../blur/boxes
import ../blur/lines { Line }
import ../blur/slider { History, Slider, Track }
import ../blur/transpose { block_side }
import ../blur/vectors { Row, lanes, row_pixels }
import ../blur/windows { Lines }
import ./card { Card, Place, Span }
import ./masks

// With fewer bytes than this to blur, one core is done before the others have started.
const least_shared_bytes = 16_384

// How columns or rows are folded. `side` is the card's, and those from `level` on are all alike.
internal data Fold { side: Span, level: Place }

// Returns where a run of `size` columns or rows starts in the mirror image.
internal fn Fold.mirrored(self, start: Int, size: Int) -> Int {
  @side.start + @side.end - start - size
}

// Returns where a run starts once it's folded.
internal fn Fold.folded(self, start: Int, size: Int) -> Int {
  min(min(start, @mirrored(start, size)), @level)
}

// Returns what's covered by folding each run of `size` that starts in a span, which isn't empty.
internal fn Fold.all_folded(self, starts: Span, size: Int) -> Span {
  last = starts.end - 1
  innermost = (@mirrored(0, size) >> 1).clamp(starts.start, last)
  Span {
    start: min(@folded(starts.start, size), @folded(last, size)),
    end: @folded(innermost, size) + size,
  }
}

// A byte for each of the columns in each of the rows, padded to whole vectors and blocks.
internal data Patch { bytes: List<u8>, stride: Size, columns: Span, rows: Span }

fn Patch.new(columns: Span, rows: Span) -> Patch {
  stride = columns.size().round_up(lanes)
  Patch { bytes: List.filled(rows.size().round_up(block_side) * stride, 0), stride, columns, rows }
}

internal fn Patch.index(self, x: Int, y: Int) -> Int {
  (y - @rows.start) * @stride + (x - @columns.start)
}

internal data Silhouette { corner: Patch, across: Fold, down: Fold }

// Works out the strengths for every tile that starts in the wanted columns, in the wanted rows.
// Those have to be within the blur's reach of the card, which mustn't be empty.
internal fn Silhouette.new(
  card: Card,
  softness: u8,
  wanted_columns: Span,
  wanted_rows: Span,
) -> Silhouette {
  (reach, lag) = (boxes.reach(softness), slider.lag(softness))
  sharp_across = Fold { side: card.columns(), level: card.straight_columns().start }
  sharp_down = Fold { side: card.rows(), level: card.straight_rows().start }
  across = Fold { ..sharp_across, level: sharp_across.level + reach }
  down = Fold { ..sharp_down, level: sharp_down.level + reach }

  columns = across.all_folded(wanted_columns, row_pixels)
  rows = down.all_folded(wanted_rows, 1)
  sharp = coverages(
    card,
    sharp_across.all_folded(columns.grown(lag).inside(card.columns()), 1),
    sharp_down.all_folded(rows.grown(lag).inside(card.rows()), 1),
  )

  turned = blur_and_turn(sharp, sharp_down, rows, softness)
  Silhouette { corner: blur_and_turn(turned, sharp_across, columns, softness), across, down }
}

// Narrows some of the wanted columns to those with more than a `faint` strength in the given rows.
// Like the card's coverage, strength never falls on the way in from an edge to the middle.
internal fn Silhouette.strong_columns(self, columns: Span, rows: Span, faint: u8) -> Span {
  claim columns.holds(result)

  folded = @across.all_folded(columns, 1)
  at = @corner.index(folded.start, @down.all_folded(rows, 1).end - 1)
  first =
    folded.start + @corner.bytes[at..at + folded.size()].partition_point(byte => byte <= faint)
  Span { start: first, end: max(first, @across.mirrored(first, 0)) }.inside(columns)
}

// Does the same for rows.
internal fn Silhouette.strong_rows(self, columns: Span, rows: Span, faint: u8) -> Span {
  folded = @down.all_folded(rows, 1)
  innermost = @across.all_folded(columns, 1).end - 1
  var first = folded.start
  while first < folded.end and @corner.bytes[@corner.index(innermost, first)] <= faint {
    first += 1
  }

  Span { start: first, end: max(first, @down.mirrored(first, 0)) }.inside(rows)
}

// Returns the card's coverage of some of its own columns and rows.
simd fn coverages(card: Card, columns: Span, rows: Span) -> Patch {
  var patch = Patch(columns, rows), mask = masks.blank()
  for y in rows.start..rows.end by row_pixels {
    tile_rows = rows.tile_from(y)
    for x in columns.start..columns.end by row_pixels {
      masks.fill(edit mask, card, columns.tile_from(x), tile_rows)
      for i, doubled in mask[..tile_rows.size()] {
        at = patch.index(x, y + i)
        edit run = patch.bytes[at..at + row_pixels]
        for k in 0..row_pixels { run[k] = doubled[2 * k].le_bytes()[0] }
      }
    }
  }

  patch
}

// Blurs down the columns of a patch whose rows are folded, and returns the wanted rows transposed.
// So running this twice blurs both ways, and turns the picture upright again.
fn blur_and_turn(patch: Patch, fold: Fold, wanted: Span, softness: u8) -> Patch {
  var turned = Patch(wanted, patch.columns)
  stride = turned.stride
  if turned.bytes.size < least_shared_bytes {
    for strip in 0..patch.stride / lanes {
      blur_strip(
        patch,
        strip * lanes,
        fold,
        wanted,
        softness,
        edit turned.bytes.chunk_up_to(strip, lanes * stride),
        stride,
      )
    }
  } else {
    turned.bytes.parallel_chunks(lanes * stride, (at, edit band) => {
      blur_strip(patch, at / stride, fold, wanted, softness, edit band, stride)
    })
  }

  turned
}

// Blurs the 64 columns from byte `left` on, and writes them as the rows of `band`.
simd fn blur_strip(
  patch: Patch,
  left: Size,
  fold: Fold,
  wanted: Span,
  softness: u8,
  edit band: [u8],
  stride: Size,
) {
  lag = slider.lag(softness)
  (first, end) = (max(wanted.start - lag, fold.side.start), wanted.end + lag)
  spec lines = patch.lines(fold, left, first, end)
  var blurred = List.filled(wanted.size().round_up(block_side), [u8(0); lanes])
  var history = History(softness)
  var sums = Slider.after_zeros(
    softness,
    history,
    proof_only(Track { lines, softness, position: first - lag }),
  )
  for y in first..end {
    invariant sums.is_in_step(history), sums.track == Track { lines, softness, position: y - lag }

    row = patch.row(fold, left, y)
    prove every k in 0..lanes { row[k] == patch.line(fold, left + k, first, end).at(y) } by {
      read_line(patch, fold, left + k, first, end, y)
    }

    means = slider.pack(sums.slide(edit history, row))
    if y - lag >= wanted.start {
      vectors.store(edit blurred[y - lag - wanted.start], 0, means)
    }
  }

  transpose.bytes(blurred, edit band, stride)
}

// Returns the 64 bytes from `left` on, of a row that's at or below the fold's start.
inline fn Patch.row(self, fold: Fold, left: Size, y: Int) -> Row {
  claim every k in 0..lanes { result[k] == @unfolded(fold, left + k, y) } by {
    unfold @unfolded(fold, left + k, y)
  }

  var row = [u8(0); lanes]
  if y < fold.side.end {
    at = (fold.folded(y, 1) - @rows.start) * @stride + left
    vectors.store(edit row, 0, vectors.load(@bytes, at))
  }

  row
}

// Where one column or row goes.
internal spec fn Fold.place(self, at: Int) -> Int {
  min(min(at, @side.start + @side.end - 1 - at), @level)
}

spec fn Patch.unfolded(self, fold: Fold, offset: Int, y: Int) -> u8 {
  opaque

  if y >= fold.side.end { return 0 }
  @bytes.get((fold.place(y) - @rows.start) * @stride + offset) else 0
}

// One column of the unfolded rows from `first` to `end`.
spec fn Patch.line(self, fold: Fold, offset: Int, first: Int, end: Int) -> Line {
  opaque

  claim result is :padded(_, start) and start == first

  Line.padded(range_list(first, end).map(y => @unfolded(fold, offset, y)), first)
}

spec fn Patch.lines(self, fold: Fold, left: Int, first: Int, end: Int) -> Lines {
  opaque

  claim every k in 0..lanes { result.lane(k) == @line(fold, left + k, first, end) } by {
    unfold result.lane(k)
  }

  Lines { each: range_list(0, lanes).map(k => @line(fold, left + k, first, end)) }
}

proof fn read_line(patch: Patch, fold: Fold, offset: Int, first: Int, end: Int, y: Int) {
  spec line = patch.line(fold, offset, first, end)

  claim line.at(y) == if first <= y < end { patch.unfolded(fold, offset, y) } else { 0 }

  unfold patch.line(fold, offset, first, end)
  unfold line.at(y)
}
