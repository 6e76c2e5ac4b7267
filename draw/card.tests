test "a corner is round, with a smooth edge" {
  card = Card { x: 10, y: 20, width: 9, height: 8, corner_radius: 3 }
  expect List.filled_by(11, i => card.coverage(9 + i, 20))
    == [0, 0, 149, 242, 255, 255, 255, 242, 149, 0, 0]
  expect List.filled_by(10, i => card.coverage(10, 19 + i))
    == [0, 0, 149, 242, 255, 255, 242, 149, 0, 0]
}

test "too large a radius makes a circle" {
  card = Card { x: 0, y: 0, width: 100, height: 100, corner_radius: 9999 }
  var total = 0
  for y in 0..100 {
    for x in 0..100 { total += card.coverage(x, y) }
  }

  // That's 7,855.7 whole pixels, where a true circle has 7,854.0.
  expect total == 2_003_200
}

test "solid columns are fully covered, and leave out only the corners" {
  for corner_radius in 0..=40 {
    card = Card { x: -7, y: 3, width: 81, height: 80, corner_radius }
    for start in 0..86 {
      for height in [1, 3] {
        solid = card.solid_columns(Span { start, end: start + height })
        for y in start..start + height {
          for x in solid.start..solid.end { expect card.coverage(x, y) == 255 }
        }

        margin = min(start - 3, 83 - (start + height))
        if margin >= 0 {
          expect solid.size() == if margin >= corner_radius { 81 } else { 81 - 2 * corner_radius }
        }
      }
    }
  }
}

test "the largest card's corners don't overflow" {
  most = (1 << 31) - 1
  card = Card { x: most, y: most, width: most, height: most, corner_radius: most }
  expect card.coverage(most, most) == 0 and card.coverage(2 * most - 1, 2 * most - 1) == 0
  expect card.solid_columns(Span { start: most, end: most + 1 }).size() == 1
}

test "the largest shape's corners don't overflow" {
  (side, radius) = (longest_shape - 1, longest_shape / 2 - 1)
  shape = Shape { x: 0, y: 0, width: side, height: side, radius }
  expect shape.coverage(0, 0) == 0 and shape.coverage(side - 1, side - 1) == 0

  // The arc crosses the diagonal at (1 - sqrt(1/2)) * radius, which is 314,501,296.2.
  expect List.filled_by(3, i => shape.coverage(314_501_295 + i, 314_501_295 + i)) == [0, 222, 255]
}
