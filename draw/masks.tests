import /tests/plain

fn expect_plain(card: Card, x: Int, y: Int, width: Int, height: Int) {
  var mask = [[u16(99); 32]; row_pixels]
  fill(
    edit mask,
    card.shape(),
    Span { start: x, end: x + width },
    Span { start: y, end: y + height },
  )
  for i in 0..height {
    for k in 0..row_pixels {
      expected: u16 = if k < width { plain.coverage(card, x + k, y + i) } else { 0 }
      expect mask[i][2 * k] == expected and mask[i][2 * k + 1] == expected
    }
  }
}

test "every tabled corner, and the next few, matches the plain version" {
  for corner_radius in 0..=largest_tabled_radius + 3 {
    side = 2 * corner_radius + 1
    card = Card { x: -7, y: 3, width: side, height: side, corner_radius }
    for y in 3 - 15..4 + corner_radius by row_pixels {
      for x in -7 - 15..-7 + side by row_pixels { expect_plain(card, x, y, row_pixels, row_pixels) }
    }
  }
}

test "a tile of any size may be anywhere that it meets the card" {
  corner_radius = each(0, 1, 5, largest_tabled_radius, largest_tabled_radius + 1)
  height = 2 * corner_radius + 1
  card = Card { x: 4, y: 0, width: 2 * corner_radius + each(0, 1, 20), height, corner_radius }
  if card.width == 0 { return }

  for y in [-15, corner_radius / 2, corner_radius, height - 1] {
    for x in 4 - 15..4 + card.width {
      expect_plain(card, x, y, row_pixels, row_pixels)
      expect_plain(card, x, y, 1 + x.floor_mod(16), 1 + x.floor_mod(7))
    }
  }
}
