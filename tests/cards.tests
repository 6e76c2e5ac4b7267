// A card that's drawn in one call with its shadows.

import frost { Card, Color, Frost, Image, Shadow }
import sim
import ./checks { expect_plain_card, separately, together }
import ./plain
import ./samples {
  Side, black, black_and_white_screen, black_paint, button, card_near, milk, noise, screen,
  sharp_inset, strong_shadow, weaker_shadow, white, white_paint,
}

fn reds_in_row_77(image: Image, first: Size, last: Size) -> List<u8> {
  List.filled_by(last + 1 - first, i => image.pixel(first + i, 77)[0])
}

test "a vivid, milky card has two shadows on a blue screen" {
  var image = Image.filled(800, 600, Color { red: 90, green: 140, blue: 220 })
  card = Card { x: 200, y: 150, width: 400, height: 300, corner_radius: 24 }
  frost = Frost { softness: 40, tint: Color { ..white, alpha: 100 }, saturation: 180 }
  color = Color { ..black, alpha: 120 }
  image.draw_card(card, frost, [
    Shadow { softness: 32, color, offset_y: 12 },
    Shadow { softness: 4, color, offset_y: 2 },
  ])

  expect image.pixel(400, 300) == [133, 188, 255, 255]
  expect image.pixel(400, 455) == [60, 94, 149, 255]
}

test "no pale line shows between a blue button and its solid shadow" {
  blue = Frost { softness: 0, tint: Color { red: 28, green: 120, blue: 246 } }
  shadow = Shadow { softness: 0, color: Color { red: 16, green: 80, blue: 180 }, offset_y: 4 }
  expect separately(screen(white), button, blue, [shadow]).pixel(30, 77) == [78, 136, 221, 255]

  image = together(screen(white), button, blue, [shadow])
  expect image.pixel(28, 77) == [16, 80, 180, 255]
  expect image.pixel(30, 77) == [23, 104, 219, 255]
  expect image.pixel(31, 77) == [28, 120, 246, 255]
}

test "a black card on a strong, soft shadow has no light rim" {
  rimmed = separately(screen(white), button, black_paint, [strong_shadow])
  expect reds_in_row_77(rimmed, 27, 31) == [21, 13, 27, 63, 0]

  image = together(screen(white), button, black_paint, [strong_shadow])
  expect reds_in_row_77(image, 27, 31) == [21, 13, 7, 2, 0]
}

test "a card and its shadow leave no crack in a transparent layer" {
  layer = screen(Color { ..black, alpha: 0 })
  paint = Frost { softness: 0, tint: white }
  shadow = Shadow { ..strong_shadow, softness: 0 }
  expect separately(layer, button, paint, [shadow]).pixel(30, 77) == [88, 88, 88, 193]
  expect together(layer, button, paint, [shadow]).pixel(30, 77) == [150, 150, 150, 255]
}

test "a border leaves no fringe" {
  border = Shadow { ..sharp_inset, spread: 2 }
  image = together(screen(black), button, white_paint, [border])
  for x in 19..=21 { expect image.pixel(x, 50) == black.opaque() }
  expect image.pixel(22, 50) == white.opaque()
  expect image.pixel(30, 77) == black.opaque()
  expect separately(screen(black), button, white_paint, [border]).pixel(30, 77) == [62, 62, 62, 255]
}

test "the last shadow in the list is on top" {
  red = Shadow { softness: 0, color: Color { ..black, red: 255, alpha: 128 }, offset_y: 6 }
  blue = Shadow { ..red, color: Color { ..black, blue: 255, alpha: 128 } }

  blue_on_top = together(screen(white), button, black_paint, [red, blue])
  expect blue_on_top.pixel(50, 82) == [127, 63, 191, 255]
  expect blue_on_top.pixel(30, 77) == [52, 26, 79, 255]

  red_on_top = together(screen(white), button, black_paint, [blue, red])
  expect red_on_top.pixel(50, 82) == [191, 63, 127, 255]
  expect red_on_top.pixel(30, 77) == [79, 26, 52, 255]
}

test "a list may hold both kinds, and the last of each is on top" {
  red = Shadow { ..sharp_inset, color: Color { ..black, red: 255, alpha: 128 }, spread: 4 }
  green = Shadow { softness: 0, color: Color { ..black, green: 255 }, spread: 2 }
  blue = Shadow { ..sharp_inset, color: Color { ..black, blue: 255, alpha: 128 }, spread: 2 }

  image = together(screen(white), button, white_paint, [red, green, blue])
  expect image.pixel(19, 50) == [0, 255, 0, 255]
  expect image.pixel(20, 50) == [127, 63, 191, 255]
  expect image.pixel(22, 50) == [255, 127, 127, 255]
  expect image.pixel(24, 50) == white.opaque()
  expect image.pixel(30, 77) == [75, 142, 112, 255]

  reversed = together(screen(white), button, white_paint, [blue, green, red])
  expect reversed.pixel(20, 50) == [191, 63, 127, 255]
  expect reversed.pixel(30, 77) == [112, 142, 75, 255]
}

test "a card's own shadow doesn't get into its glass" {
  image = together(black_and_white_screen(), button, milk, [weaker_shadow])
  expect reds_in_row_77(image, 28, 33) == [0, 14, 122, 183, 198, 212]
}

test "a card with no shadows is just a frosted panel" {
  image = black_and_white_screen()
  expect together(image, button, milk, []) == separately(image, button, milk, [])
}

// The plain version's work grows with the cube of a shadow's softness, so tests/built.stet compares
// the softest.
fn shadows_nearby(colors: [Color]) -> List<Shadow> {
  colors.map(color => Shadow {
    softness: u8(Sim.below(8)),
    color,
    offset_x: Sim.below(21) - 10,
    offset_y: Sim.below(21) - 10,
    spread: sim.one_of([0, Sim.below(21) - 10]),
    inset: Sim.below(3) == 0,
  })
}

type FewColors = List<Color> where it.size <= 4

test "a card and its shadows match the plain version" (
  width: Side,
  height: Side,
  frost: Frost,
  colors: FewColors,
) {
  set_time_limit(120s)
  image = noise(width, height)
  (card, shadows) = (card_near(image), shadows_nearby(colors))
  expect_plain_card(image, card, frost, shadows)
  expect_plain_card(image, card, Frost { ..frost, saturation: 100 }, shadows)
}

test "no background shows between an opaque card and an opaque shadow" (tint: Color, color: Color) {
  noise = noise(30, 30)
  card = card_near(noise)
  paint = Frost { softness: 0, tint: Color { ..tint, alpha: 255 } }
  shadow = Shadow { softness: 0, color: Color { ..color, alpha: 255 }, offset_y: Sim.below(9) - 4 }

  on_noise = together(noise, card, paint, [shadow])
  on_white = together(Image.filled(30, 30, white), card, paint, [shadow])
  for y in 0..30 {
    for x in 0..30 {
      if plain.coverage(card, x, y - shadow.offset_y) == 255 {
        expect on_noise.pixel(x, y) == on_white.pixel(x, y)
      }
    }
  }
}

test "the separate calls differ only where the card covers part of a pixel" (
  any_card: Card,
  frost: Frost,
  any_shadows: List<Shadow>,
  colors: FewColors,
) {
  set_time_limit(120s)
  image = noise(21, 18)
  card = sim.one_of([any_card, card_near(image)])
  shadows = any_shadows + shadows_nearby(colors)
  (drawn, rimmed) = (together(image, card, frost, shadows), separately(image, card, frost, shadows))
  for y in 0..image.height {
    for x in 0..image.width {
      expect 0 < plain.coverage(card, x, y) < 255 or drawn.pixel(x, y) == rimmed.pixel(x, y)
    }
  }
}

test "a card may have hundreds of shadows" {
  shadows = List.filled_by(300, i => Shadow {
    softness: u8(i % 3),
    color: Color { ..black, red: u8(i % 256), alpha: u8(i % 5) },
    offset_y: i % 7 - 3,
  })

  card = Card { x: 2, y: 2, width: 8, height: 8, corner_radius: 4 }
  expect_plain_card(noise(12, 12), card, milk, shadows)
}
