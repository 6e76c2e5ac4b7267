// A frosted panel's blur and tint.

import frost { Card, Color, Frost, Image }
import ./checks { expect_plain_panel, grays, separately }
import ./plain
import ./samples { Side, black_paint, card_near, clear_frost, noise, white }

test "a panel matches the plain version" (width: Side, height: Side, frost: Frost) {
  image = noise(width, height)
  card = card_near(image)
  expect_plain_panel(image, card, frost)
  expect_plain_panel(image, card, Frost { ..frost, saturation: 100 })
}

test "a card that needs no blur matches the plain version" (
  width: Side,
  height: Side,
  frost: Frost,
) {
  image = noise(width, height)
  card = card_near(image)
  expect_plain_panel(image, card, Frost { ..frost, softness: 0 })
  expect_plain_panel(image, card, Frost { ..frost, softness: 0, saturation: 100 })
  expect_plain_panel(image, card, Frost { ..frost, tint: Color { ..frost.tint, alpha: 255 } })
}

test "a panel of any size and place matches the plain version" (card: Card, frost: Frost) {
  expect_plain_panel(noise(21, 18), card, frost)
  expect_plain_panel(noise(21, 18), card, Frost { ..frost, saturation: 100 })
}

test "no pixel outside a panel changes" (width: Side, height: Side, frost: Frost) {
  before = noise(width, height)
  card = card_near(before)
  var image = copy before
  image.frost_panel(card, frost)
  for y in 0..height {
    for x in 0..width {
      if plain.coverage(card, x, y) == 0 { expect image.pixel(x, y) == before.pixel(x, y) }
    }
  }
}

test "clear frost leaves a flat color unchanged" (color: Color, softness: u8) {
  var image = Image.filled(30, 20, color)
  clear = Color { red: 9, green: 99, blue: 199, alpha: 0 }
  image.frost_panel(card_near(image), Frost { softness, tint: clear })
  expect image == Image.filled(30, 20, color)
}

test "a tint is laid over what's beneath" {
  var image = Image.filled(3, 1, Color { red: 0, green: 100, blue: 200 })
  tint = Color { red: 255, green: 0, blue: 100, alpha: 51 }
  image.frost_panel(Card { x: 1, y: 0, width: 1, height: 1 }, Frost { softness: 20, tint })
  expect image.pixels == [0, 100, 200, 255, 51, 80, 180, 255, 0, 100, 200, 255]
}

test "a panel picks up no color from outside it" {
  var halves = Image.filled(100, 100, white)
  halves.frost_panel(Card { x: 0, y: 0, width: 50, height: 100 }, black_paint)
  card = Card { x: 50, y: 20, width: 40, height: 60 }
  expect separately(halves, card, clear_frost, []) == halves

  image = separately(halves, Card { ..card, x: 49 }, clear_frost, [])
  expect grays(image, [(48, 50), (49, 50), (50, 50), (55, 50)]) == [0, 209, 211, 239]
}
