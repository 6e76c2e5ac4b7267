import /blur/slider
import /tests/plain

fn saturated_by_vectors(pixel: [u8; 4], saturation: Saturation) -> List<u8> {
  var pixels = vectors.filled(0)
  for k in 0..4 { pixels[0][k] = pixel[k] }
  copy slider.pack(Saturator(saturation).apply(pixels))[..4]
}

test "each of 16 pixels matches the plain version" (pixels: [[u8; 4]; 16], saturation: Saturation) {
  var unpacked = vectors.filled(0)
  for k in 0..64 {
    unpacked[k / 8 % 2][k / 16 * 8 + k % 8] = pixels[k / 4][k % 4]
  }

  row = slider.pack(Saturator(saturation).apply(unpacked))
  for i, pixel in pixels { expect row.chunk(i, 4) == plain.saturated(pixel, saturation) }
}

test "the strongest colors match the plain version at every saturation" {
  pixel: [u8; 4] = [each(0, 255), each(0, 255), each(0, 255), 255]
  for saturation in 0..=400 {
    expect saturated_by_vectors(pixel, saturation) == plain.saturated(pixel, saturation)
  }
}

test "a half goes up, on both sides of the gray" {
  // The gray is 135, so red is 22.5 below it, and the others are 2.5 and 42.5 above.
  expect saturated_by_vectors([90, 140, 220, 255], 50) == [113, 138, 178, 255]

  // This one's gray is 13.5.
  expect saturated_by_vectors([64, 0, 0, 255], 0) == [14, 14, 14, 255]
}

test "a translucent pixel's channels stop at its alpha" {
  expect saturated_by_vectors([45, 70, 110, 128], 400) == [0, 76, 128, 128]
}

test "a channel that's already brighter than its alpha gets no brighter" {
  expect saturated_by_vectors([90, 140, 220, 128], 180) == [54, 140, 220, 128]
}
