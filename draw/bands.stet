// Shares out rows of pixels among the cores.

// With fewer pixels than this, one core is done before the others have started.
const least_shared_pixels = 16_384

// Calls `draw` with `band_size` of the bytes at a time, and where they start. About `pixel_count`
// of the pixels will be drawn.
internal inline fn share_out(
  edit bytes: [u8],
  band_size: Size,
  pixel_count: Int,
  draw: pure fn(Int, edit [u8]),
) {
  require band_size > 0

  if pixel_count >= least_shared_pixels {
    bytes.parallel_chunks(band_size, draw)
    return
  }

  for at in 0..bytes.size by band_size { draw(at, edit bytes[at..min(at + band_size, bytes.size)]) }
}
