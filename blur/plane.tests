import random
import /tests/plain

// The picture has `left` columns before it and `right` after it, which have to stay as they are.
fn expect_plain(
  left: Size,
  width: Size,
  right: Size,
  height: Size,
  softness: u8,
  slab_bytes: Size,
) {
  layout = Layout { left, width, height, stride: 4 * (left + width + right) }
  (from, to) = (4 * left, 4 * (left + width))
  var rng = random.new(width * 1000 + height)
  var pixels = rng.bytes(layout.stride * height)
  picture = pixels.chunks(layout.stride).map(row => row[from..to].list()).flatten()
  soft = plain.blurred(picture, width, height, 4, softness)
  var expected = copy pixels
  for y in 0..height {
    expected.chunk(y, layout.stride)[from..to].copy_from(soft.chunk(y, 4 * width))
  }

  blur(edit pixels, layout, softness, Overwrite {}, slab_bytes)
  expect pixels == expected
}

test "colors match the plain version at sizes around a tile" {
  expect_plain(
    each(0, 15),
    each(1, 7, 8, 15, 16, 17, 33),
    0,
    each(1, 7, 8, 15, 16, 17, 33),
    4,
    1 << 20,
  )
}

type Side = Int where 1 <= it <= 40
type Margin = Int where 0 <= it <= 20

test "any size, place and softness matches the plain version" (
  left: Margin,
  width: Side,
  right: Margin,
  height: Side,
  softness: u8,
) {
  expect_plain(left, width, right, height, softness, 1 << 20)
}

test "the smallest slabs match the plain version at every height" {
  softness = each(1, 9, 10, 20)
  for height in 1..=130 { expect_plain(13, 5, 0, height, u8(softness), 1) }
}
