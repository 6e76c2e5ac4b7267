import /tests/plain

test "the rim has each pixel that's partly covered, and no other" {
  corner_radius = each(0, 1, 2, 3, 20, 127, 128, 129)
  side = 2 * corner_radius + each(0, 1)
  card = Card { x: 0, y: 0, width: side, height: side, corner_radius }
  rim = Rim(List.filled(4 * side * side, u8(0)), side, side, card)

  all = List.filled_by(side * side, n => (4 * n, plain.coverage(card, n % side, n / side)))
  found = rim.pixels.map(pixel => (Int(pixel.at), pixel.coverage))
  expect found == all.filter(pixel => 0 < pixel.1 < 255)
  expect found.size <= 8 * corner_radius
}
