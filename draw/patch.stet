// A *patch* has a byte for each pixel of a rectangle. It's filled with a shape's coverage, and then
// blurred one direction at a time.

part patch_proofs

import ../blur/hills
import ../blur/lines { Line, reach_of }
import ../blur/sites { offset_of, row_of }
import ../blur/slider { History, Slider, Track }
import ../blur/transpose { block_side }
import ../blur/vectors { Half, Row, lanes, row_pixels }
import ../blur/windows { Lines }
import ./bands
import ./card { Shape, Span, longest_shape }
import ./fold { Fold }
import ./masks { Mask }

// A byte for each of the columns in each of the rows, padded to whole vectors and blocks.
internal data Patch { bytes: List<u8>, stride: Size, columns: Span, rows: Span }

// The longest side of a shape, with room at each end for the softest blur's reach and a tile.
const longest_side = longest_shape + 2 * (3 * 127 + row_pixels)

internal fn Patch.new(columns: Span, rows: Span) -> Patch {
  proved require columns.size() <= longest_side, rows.size() <= longest_side
  claim never panics
  claim terminates
  claim result.spans(columns, rows), every byte in result.bytes { byte == 0 }

  stride = columns.size().round_up(lanes)
  Patch { bytes: List.filled(rows.size().round_up(block_side) * stride, 0), stride, columns, rows }
}

internal fn Patch.index(self, x: Int, y: Int) -> Int {
  (y - @rows.start) * @stride + (x - @columns.start)
}

internal fn Patch.get(self, x: Int, y: Int) -> u8 {
  proved require @spans(@columns, @rows), @columns.has(x), @rows.has(y)
  claim result == @byte(x, y)

  @bytes[@index(x, y)]
}

// Returns the shape's coverage of some of its own columns and rows.
internal simd fn coverages(shape: Shape, columns: Span, rows: Span) -> Patch {
  proved require shape.columns().holds(columns), shape.rows().holds(rows), columns.size() > 0
  claim result.spans(columns, rows)
  claim every x in columns.start..columns.end {
    every y in rows.start..rows.end { result.byte(x, y) == shape.plain_coverage(x, y) }
  } by {
    find_byte(result, x, y)
  }

  var patch = Patch(columns, rows), mask = masks.blank(), y = rows.start
  while y < rows.end {
    tile_rows = rows.tile_from(y)
    var x = columns.start
    while x < columns.end {
      invariant patch.spans(columns, rows), patch.is_covered(shape, y, tile_rows.end, x)
      invariant columns.start <= x <= columns.end,
        x == columns.end or (x - columns.start) % row_pixels == 0

      tile = columns.tile_from(x)
      masks.fill(edit mask, shape, tile, tile_rows)
      patch.put_mask(mask, x, tile_rows)
      x = tile.end
    }

    y = tile_rows.end
  }

  patch
}

// Writes a mask's 16 columns from `x` on.
inline fn Patch.put_mask(edit self, mask: Mask, x: Int, rows: Span) {
  spec left = x - old @columns.start
  spec top = rows.start - old @rows.start

  proved require @spans(@columns, @rows),
    @rows.holds(rows),
    rows.size() <= row_pixels,
    0 <= left <= @stride - row_pixels
  claim @spans(old @columns, old @rows)
  claim every j in 0..@bytes.size {
    @bytes[j] == masked(
      mask,
      rows.size(),
      row_of(j, @stride) - top,
      offset_of(j, @stride) - left,
      (old @bytes)[j],
    )
  }

  for i in 0..rows.size() {
    invariant every j in 0..@bytes.size {
      @bytes[j]
        == masked(mask, i, row_of(j, @stride) - top, offset_of(j, @stride) - left, (old @bytes)[j])
    }

    at = @index(x, rows.start + i)
    transpose.store_run(edit @bytes, at, undoubled(mask[i]))
  }
}

inline fn undoubled(doubled: Half) -> [u8; row_pixels] {
  claim every k in 0..row_pixels { result[k] == doubled[2 * k] % 256 }

  var run = [u8(0); row_pixels]
  for k in 0..row_pixels { run[k] = doubled[2 * k].le_bytes()[0] }
  run
}

// Blurs down the columns of a patch whose rows are folded, and returns the wanted rows transposed.
// So running this twice blurs both ways, and turns the picture upright again.
internal fn blur_and_turn(patch: Patch, fold: Fold, wanted: Span, softness: u8) -> Patch {
  proved require patch.spans(patch.columns, patch.rows),
    fold.has_inputs(wanted, softness, patch.rows),
    wanted.size() > 0
  proved require patch.columns.size() <= longest_side, wanted.size() <= longest_side
  claim never panics
  claim terminates
  claim result.spans(wanted, patch.columns)
  claim every x in patch.columns.start..patch.columns.end {
    every y in wanted.start..wanted.end {
      result.byte(y, x) == patch.blurred(fold, wanted, softness, x, y)
    }
  } by {
    find_byte(result, y, x)
  }

  var turned = Patch(wanted, patch.columns)
  stride = turned.stride
  spec height = turned.padded_height()
  size = turned.bytes.size
  bands.share_out(edit turned.bytes, lanes * stride, size, (at, edit band) => {
    invariant every j in 0..min(at, turned.bytes.size) {
      patch.is_blurred(
        fold,
        wanted,
        softness,
        row_of(j, stride),
        offset_of(j, stride),
        turned.bytes[j],
      )
    }

    proof sites.locate_chunk(at, band.size, lanes, height, stride)
    proof sites.locate_band(at / stride, band.size, stride)
    blur_strip(patch, at / stride, fold, wanted, softness, edit band, stride)
  })

  turned
}

// Blurs the 64 columns from byte `left` on, and writes them as the rows of `band`.
simd fn blur_strip(
  patch: Patch,
  left: Size,
  fold: Fold,
  wanted: Span,
  softness: u8,
  edit band: [u8],
  stride: Size,
) {
  proved require patch.spans(patch.columns, patch.rows),
    fold.has_inputs(wanted, softness, patch.rows)
  proved require 0 < wanted.size() <= stride,
    stride % lanes == 0,
    left % lanes == 0,
    left < patch.columns.size()
  proved require band.size
    == min(lanes, (patch.columns.size() + block_side - 1) / block_side * block_side - left) * stride
  claim every j in 0..band.size {
    patch.is_blurred(
      fold,
      wanted,
      softness,
      left + row_of(j, stride),
      offset_of(j, stride),
      band[j],
    )
  }

  column_count = min(lanes, patch.columns.size().round_up(block_side) - left)
  transpose.bytes(
    blurred_rows(patch, left, fold, wanted, softness),
    edit band,
    column_count,
    stride,
  )
}

inline fn blurred_rows(
  patch: Patch,
  left: Size,
  fold: Fold,
  wanted: Span,
  softness: u8,
) -> List<Row> {
  proved require patch.spans(patch.columns, patch.rows),
    fold.has_inputs(wanted, softness, patch.rows),
    left + lanes <= patch.stride
  claim result.size == (wanted.size() + block_side - 1) / block_side * block_side
  claim every i in 0..result.size {
    every k in 0..lanes {
      patch.is_blurred(fold, wanted, softness, left + k, i, result[i][k])
    }
  }

  lag = slider.lag(softness)
  (first, end) = (max(wanted.start - lag, fold.side.start), wanted.end + lag)
  spec x = patch.columns.start + left
  spec columns = patch.lines(fold, x, first, end)
  var blurred = List.filled(wanted.size().round_up(block_side), [u8(0); lanes])
  var history = History(softness)
  var sums = Slider.after_zeros(
    softness,
    history,
    proof_only(Track { lines: columns, softness, position: first - lag }),
  )
  prove every y in wanted.start..first - lag {
    every k in 0..lanes { patch.blurred(fold, wanted, softness, x + k, y) == 0 }
  } by {
    zero_before_side(patch, fold, wanted, softness, x + k, y)
  }

  for y in first..end {
    invariant sums.is_in_step(history),
      sums.track == Track { lines: columns, softness, position: y - lag }

    row = patch.row(fold, left, y)
    prove every k in 0..lanes { row[k] == patch.line(fold, x + k, first, end).at(y) } by {
      read_line(patch, fold, x + k, first, end, y)
    }

    means = slider.pack(sums.slide(edit history, row))
    prove every k in 0..lanes {
      means[k] == patch.blurred(fold, wanted, softness, x + k, y - lag)
    } by {
      unfold columns.after_boxes(softness, 3, k)
    }

    if y - lag >= wanted.start {
      vectors.store(edit blurred[y - lag - wanted.start], 0, means)
    }
  }

  blurred
}

// Returns the 64 bytes from `left` on, of a row that's at or below the fold's start.
inline fn Patch.row(self, fold: Fold, left: Size, y: Int) -> Row {
  proved require @spans(@columns, @rows), left + lanes <= @stride, y >= fold.side.start
  proved require y >= fold.side.end or @rows.start <= fold.place(y) < @rows.end
  claim every k in 0..lanes { result[k] == @unfolded(fold, @columns.start + left + k, y) }

  var row = [u8(0); lanes]
  if y < fold.side.end {
    at = (fold.folded(y, 1) - @rows.start) * @stride + left
    vectors.store(edit row, 0, vectors.load(@bytes, at))
  }

  row
}
