// Shares out rows of pixels among the cores.

import ../blur/vectors { row_pixels }
import ./card { Span }

// With fewer pixels than this, one core is done before the others have started.
const least_shared_pixels = 16_384

// Calls `draw` with up to 16 of the rows at a time, and their bytes. `band` holds the
// whole of the given rows, and about `pixel_count` of its pixels will be drawn.
internal inline fn share_out(
  edit band: [u8],
  stride: Size,
  rows: Span,
  pixel_count: Int,
  draw: pure fn(Span, edit [u8]),
) {
  if pixel_count < least_shared_pixels {
    for start in rows.start..rows.end by row_pixels {
      end = min(start + row_pixels, rows.end)
      draw(
        Span { start, end },
        edit band[(start - rows.start) * stride..(end - rows.start) * stride],
      )
    }

    return
  }

  band.parallel_chunks(row_pixels * stride, (at, edit part) => {
    start = rows.start + at / stride
    draw(Span { start, end: min(start + row_pixels, rows.end) }, edit part)
  })
}
