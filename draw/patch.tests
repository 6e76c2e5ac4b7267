import random
import /blur/boxes
import /tests/plain

// Takes random bytes as the top half of a shape, with nothing above or below it.
fn expect_plain_columns(width: Size, height: Size, softness: u8) {
  var rng = random.new(width * 1000 + height)
  var patch = Patch(Span { start: 0, end: width }, Span { start: 0, end: height })
  patch.bytes = rng.bytes(patch.bytes.size)

  fold = Fold { side: Span { start: 0, end: 2 * height }, first: 0, level: height }
  wanted = fold.side.grown(boxes.reach(softness))
  turned = blur_and_turn(patch, fold, wanted, softness)
  margin = List.filled(boxes.reach(softness), u8(0))
  for x in 0..width {
    half = List.filled_by(height, y => patch.bytes[patch.index(x, y)])
    expect turned.bytes[turned.index(wanted.start, x)..][..wanted.size()]
      == plain.blurred_line(margin + half + half.reversed() + margin, softness)
  }
}

test "a patch matches the plain version at sizes around a block and a strip" {
  expect_plain_columns(each(1, 15, 17, 63, 64, 65, 129), each(1, 3, 15, 17, 27, 63, 64, 65, 129), 4)
}

type Side = Int where 1 <= it <= 40

test "any size and softness matches the plain version" (width: Side, height: Side, softness: u8) {
  expect_plain_columns(width, height, softness)
}
