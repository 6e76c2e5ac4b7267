import frost { Card, Color, Frost, Image }
import ./plain
import ./samples { Side, black, black_paint, grays, separately, white }

const milk = Frost { softness: 9, tint: Color { red: 255, green: 250, blue: 240, alpha: 90 } }

fn expect_plain(take image: Image, card: Card, frost: Frost) {
  expected = plain.frosted(image, card, frost)
  image.frost_panel(card, frost)
  expect image.pixels == expected
  expect samples.is_premultiplied(image)
}

test "a panel matches the plain version" (width: Side, height: Side, frost: Frost) {
  image = samples.noise(width, height)
  card = samples.card_near(image)
  expect_plain(image, card, frost)
  expect_plain(image, card, Frost { ..frost, saturation: 100 })
}

test "a card that needs no blur matches the plain version" (
  width: Side,
  height: Side,
  frost: Frost,
) {
  image = samples.noise(width, height)
  card = samples.card_near(image)
  expect_plain(image, card, Frost { ..frost, softness: 0 })
  expect_plain(image, card, Frost { ..frost, softness: 0, saturation: 100 })
  expect_plain(image, card, Frost { ..frost, tint: Color { ..frost.tint, alpha: 255 } })
}

test "a panel of any size and place matches the plain version" (card: Card, frost: Frost) {
  expect_plain(samples.noise(21, 18), card, frost)
  expect_plain(samples.noise(21, 18), card, Frost { ..frost, saturation: 100 })
}

test "a panel may be over any border or corner, or beyond it" {
  card = Card {
    x: each(-30, -9, 2, 20, 35),
    y: each(-25, -9, 3, 20, 30),
    width: 30,
    height: 25,
    corner_radius: 11,
  }

  expect_plain(samples.noise(35, 30), card, milk)
}

test "a corner of a huge circle may cross the image" {
  // The arc passes through (10, 10), since 3, 4 and 5 make a right triangle.
  card = Card {
    x: 10 - 400_000_000,
    y: 10 - 200_000_000,
    width: 2_000_000_000,
    height: 2_000_000_000,
    corner_radius: 1_000_000_000,
  }

  expect plain.coverage(card, 5, 5) == 0 and plain.coverage(card, 15, 15) == 255
  expect_plain(samples.noise(20, 20), card, milk)
}

test "no pixel outside a panel changes" (width: Side, height: Side, frost: Frost) {
  before = samples.noise(width, height)
  card = samples.card_near(before)
  var image = copy before
  image.frost_panel(card, frost)
  for y in 0..height {
    for x in 0..width {
      if plain.coverage(card, x, y) == 0 { expect image.pixel(x, y) == before.pixel(x, y) }
    }
  }
}

test "clear frost leaves a flat color unchanged" (color: Color, softness: u8) {
  var image = Image.filled(30, 20, color)
  clear = Color { red: 9, green: 99, blue: 199, alpha: 0 }
  image.frost_panel(samples.card_near(image), Frost { softness, tint: clear })
  expect image == Image.filled(30, 20, color)
}

test "a tint is laid over what's beneath" {
  var image = Image.filled(3, 1, Color { red: 0, green: 100, blue: 200 })
  tint = Color { red: 255, green: 0, blue: 100, alpha: 51 }
  image.frost_panel(Card { x: 1, y: 0, width: 1, height: 1 }, Frost { softness: 20, tint })
  expect image.pixels == [0, 100, 200, 255, 51, 80, 180, 255, 0, 100, 200, 255]
}

test "a panel picks up no color from outside it" {
  var halves = Image.filled(100, 100, white)
  halves.frost_panel(Card { x: 0, y: 0, width: 50, height: 100 }, black_paint)
  clear = Frost { softness: 8, tint: Color { ..black, alpha: 0 } }
  card = Card { x: 50, y: 20, width: 40, height: 60 }
  expect separately(halves, card, clear, []) == halves

  image = separately(halves, Card { ..card, x: 49 }, clear, [])
  expect grays(image, [(48, 50), (49, 50), (50, 50), (55, 50)]) == [0, 209, 211, 239]
}
