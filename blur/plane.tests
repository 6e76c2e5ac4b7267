import random
import /tests/plain

// The picture has two columns to its left and one to its right, which have to stay as they are.
fn expect_plain(width: Size, height: Size, softness: u8) {
  layout = Layout { left: 2, width, height, stride: 4 * (width + 3) }
  var rng = random.new(width * 1000 + height)
  var pixels = rng.bytes(layout.stride * height)
  picture = pixels.chunks(layout.stride).map(row => row[8..8 + 4 * width].list()).flatten()
  soft = plain.blurred(picture, width, height, 4, softness)
  var expected = copy pixels
  for y in 0..height {
    expected.chunk(y, layout.stride)[8..8 + 4 * width].copy_from(soft.chunk(y, 4 * width))
  }

  blur(
    edit pixels,
    layout,
    softness,
    blurred => blurred,
    (tile, spot, edit band) => { copy_tile(tile, spot, edit band, layout.stride) },
  )

  expect pixels == expected
}

test "colors match the plain version at sizes around a tile" {
  expect_plain(each(1, 7, 8, 15, 16, 17, 33), each(1, 7, 8, 15, 16, 17, 33), 4)
}

type Side = Int where 1 <= it <= 40

test "any size and softness matches the plain version" (width: Side, height: Side, softness: u8) {
  expect_plain(width, height, softness)
}
