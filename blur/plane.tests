import random
import /tests/plain

fn expect_plain<depth>(width: Size, height: Size, softness: u8) {
  var rng = random.new(width * 1000 + height)
  var pixels = List<u8>()
  for _ in 0..width * height * depth { pixels.push(u8(rng.below(256))) }
  expected = plain.blurred(pixels, width, height, u8(depth), softness)

  half = start<depth>(pixels, Layout { width, height, stride: width * depth }, softness)
  half.finish(edit pixels, width * depth, (_, blurred, edit row) => row.copy_from(blurred))
  expect pixels == expected
}

test "colors match the plain version at sizes around a block and a strip" {
  expect_plain<4>(each(1, 7, 8, 15, 16, 17, 33), each(1, 7, 8, 15, 16, 17, 33), 4)
}

test "silhouettes match the plain version at sizes around a block and a strip" {
  expect_plain<1>(each(1, 15, 17, 63, 64, 65, 129), each(1, 15, 17, 63, 64, 65, 129), 4)
}

type Side = Int where 1 <= it <= 40

test "any size and softness matches the plain version" (width: Side, height: Side, softness: u8) {
  expect_plain<4>(width, height, softness)
  expect_plain<1>(width, height, softness)
}
