import random
import /tests/plain
import ./card { Card }

test "folding a span covers just what folding each of its runs does" {
  size = each(1, row_pixels)
  side = Span { start: -9, end: each(-9, -8, -7, 12, 31) }
  fold = Fold { side, first: each(-40, -11), level: each(-9, -2, 50) }
  for start in -14..36 {
    for end in start + 1..=36 {
      folded = List.filled_by(end - start, i => fold.folded(start + i, size))
      all = fold.all_folded(Span { start, end }, size)
      expect folded.min() == all.start and folded.max() == all.end - size
    }
  }
}

// Takes random bytes as the top half of a shape, with nothing above or below it.
fn expect_plain_columns(width: Size, height: Size, softness: u8) {
  var rng = random.new(width * 1000 + height)
  var patch = Patch(Span { start: 0, end: width }, Span { start: 0, end: height })
  patch.bytes = rng.bytes(patch.bytes.size)

  fold = Fold { side: Span { start: 0, end: 2 * height }, first: 0, level: height }
  wanted = fold.side.grown(boxes.reach(softness))
  turned = blur_and_turn(patch, fold, wanted, softness)
  margin = List.filled(boxes.reach(softness), u8(0))
  for x in 0..width {
    half = List.filled_by(height, y => patch.bytes[patch.index(x, y)])
    expect turned.bytes[turned.index(wanted.start, x)..][..wanted.size()]
      == plain.blurred_line(margin + half + half.reversed() + margin, softness)
  }
}

test "a patch matches the plain version at sizes around a block and a strip" {
  expect_plain_columns(each(1, 15, 17, 63, 64, 65, 129), each(1, 3, 15, 17, 27, 63, 64, 65, 129), 4)
}

type Side = Int where 1 <= it <= 40

test "any size and softness matches the plain version" (width: Side, height: Side, softness: u8) {
  expect_plain_columns(width, height, softness)
}

test "what's beyond the blur's reach has no strength, and folds down to a single run" {
  shape = Shape { x: 0, y: 0, width: each(0, 30), height: 30, radius: 0 }

  // The blur reaches 11 pixels, and a tile goes 15 beyond its start.
  far = each(Span { start: -5000, end: -11 - 15 }, Span { start: 30 + 11, end: 5000 })
  corner = Silhouette(shape, 8, far, far).corner
  expect corner.columns.size() == row_pixels and corner.rows.size() == 1
  expect corner.bytes.all(byte => byte == 0)
}

test "a huge spread folds down to a single run" {
  shape = Card { x: 1600, y: 900, width: 300, height: 160, corner_radius: 24 }.grown(32767)
  corner = Silhouette(shape, 255, Span { start: 0, end: 1920 }, Span { start: 0, end: 1080 }).corner
  expect corner.columns.size() == row_pixels and corner.rows.size() == 1
  expect corner.get(corner.columns.start, corner.rows.start) == 255
}

test "a spread of 3000 from anywhere on a screen of 1920 x 1080 folds down to a single run" {
  card = Card { x: each(0, 1919), y: each(0, 1079), width: 1, height: 1, corner_radius: 1 }
  (columns, rows) = (Span { start: 0, end: 1920 }, Span { start: 0, end: 1080 })
  corner = Silhouette(card.grown(3000), 255, columns, rows).corner
  expect corner.columns.size() == row_pixels and corner.rows.size() == 1
}

test "all of a hairline's middle is full, so that it's skipped" {
  window = Card { x: 0, y: 0, width: 1600, height: 900, corner_radius: 12 }
  silhouette = Silhouette(window.grown(-1), 0, window.columns(), window.rows())
  expect silhouette.full_columns(Span { start: 16, end: 32 }, 0) == Span { start: 1, end: 1599 }
  expect silhouette.full_columns(Span { start: 0, end: 16 }, 0).size() == 0
}
