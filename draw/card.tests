test "a corner is round, with a smooth edge" {
  card = Card { x: 10, y: 20, width: 9, height: 8, corner_radius: 3 }
  expect List.filled_by(11, i => card.coverage(9 + i, 20))
    == [0, 0, 149, 242, 255, 255, 255, 242, 149, 0, 0]
  expect List.filled_by(10, i => card.coverage(10, 19 + i))
    == [0, 0, 149, 242, 255, 255, 242, 149, 0, 0]
}

test "too large a radius makes a circle" {
  card = Card { x: 0, y: 0, width: 100, height: 100, corner_radius: 9999 }
  var total = 0
  for y in 0..100 {
    for x in 0..100 { total += card.coverage(x, y) }
  }

  // That's 7,855.7 whole pixels, where a true circle has 7,854.0.
  expect total == 2_003_200
}

test "solid columns are fully covered, and leave out only the edge" {
  for corner_radius in 0..=40 {
    card = Card { x: -7, y: 3, width: 81, height: 80, corner_radius }
    for y in 3..83 {
      solid = card.solid_in_row(y)
      for x in solid.start..solid.end { expect card.coverage(x, y) == 255 }
      expect List.filled_by(81, i => card.coverage(i - 7, y)).count(c => c == 255)
        <= solid.size() + 4
    }
  }
}

test "the largest card's corners don't overflow" {
  most = (1 << 31) - 1
  card = Card { x: most, y: most, width: most, height: most, corner_radius: most }
  expect card.coverage(most, most) == 0 and card.coverage(2 * most - 1, 2 * most - 1) == 0
  expect card.solid_in_row(most).size() == 1
}
