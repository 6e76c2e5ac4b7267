import frost { Card, Color, Frost, Image, Shadow }
import sim
import ./checks { alone, each_way, expect_plain_shadow, grays, together }
import ./samples {
  ModestSoftness, Side, black, black_paint, button, card_near, clear_frost, ink, noise, screen,
  sharp_shadow, white, white_paint,
}

test "a spread makes a focus ring" {
  ring = Shadow { ..sharp_shadow, color: Color { red: 28, green: 120, blue: 246 }, spread: 3 }
  image = together(screen(white), button, black_paint, [ring])
  expect image.pixel(16, 50) == white.opaque()
  expect image.pixel(each(17, 18, 19), 50) == [28, 120, 246, 255]
  expect image.pixel(20, 50) == black.opaque()
  expect image.pixel(30, 77) == [12, 49, 101, 255]
  expect image.pixel(29, 80) == [149, 192, 251, 255]
  expect image.pixel(17, 17) == white.opaque()

  square = together(screen(white), Card { ..button, corner_radius: 0 }, black_paint, [ring])
  expect square.pixel(17, 17) == [28, 120, 246, 255]
}

const thin_pill = Card { x: 15, y: 10, width: 1, height: 20, corner_radius: 999 }

test "a pill that's 1 pixel wide has a round ring, unless its radius is 0" {
  (corner_radius, expected) =
    each((999, [255, 9, 79, 0, 0]), (1, [255, 9, 79, 0, 0]), (0, [0, 0, 0, 0, 0]))
  image = each_way(Card { ..thin_pill, corner_radius }, Shadow { ..sharp_shadow, spread: 4 })
  expect grays(image, [(11, 6), (12, 7), (13, 6), (15, 6), (11, 20)]) == expected.map(n => u8(n))
}

test "so has a pill that's 1 pixel high" {
  card = Card { ..thin_pill, x: 10, y: 15, width: 20, height: 1 }
  expect grays(each_way(card, Shadow { ..sharp_shadow, spread: 4 }), [(6, 11), (7, 12)]) == [255, 9]
}

test "a thin pill's soft shadow is round too" {
  expect grays(each_way(thin_pill, Shadow { ..sharp_shadow, softness: 4, spread: 4 }), [(11, 6)])
    == [190]
}

// This doesn't use the plain version. From a radius of 3 up, an arc misses the very corner.
test "a ring's corners are square just when its card was given no radius" {
  (width, height) = (each(1, 2, 3, 9), each(1, 2, 3, 9))
  card = Card { x: 6, y: 6, width, height, corner_radius: each(0, 1, 2, 999) }
  spread = each(3, 6)
  image = alone(Image.filled(21, 21, white), card, Shadow { ..sharp_shadow, spread })
  (left, top, right, bottom) = (6 - spread, 6 - spread, 5 + width + spread, 5 + height + spread)
  expect grays(image, [(left, top), (right, top), (left, bottom), (right, bottom)])
    == List.filled(4, if card.corner_radius == 0 { u8(0) } else { u8(255) })
}

test "a negative spread draws a shadow in" {
  shadow = Shadow { ..sharp_shadow, softness: 8, offset_y: 12, spread: -6 }
  image = together(screen(white), button, white_paint, [shadow])
  expect [80, 83, 86, 89, 92].map(y => image.pixel(50, y)[0]) == [25, 72, 139, 202, 239]
}

test "a shape's corners shrink until they're square" {
  image = alone(screen(white), button, Shadow { ..sharp_shadow, offset_y: 40, spread: -25 })
  for y in 0..image.height {
    for x in 0..image.width {
      color = if 45 <= x <= 54 and 85 <= y <= 94 { black } else { white }
      expect image.pixel(x, y) == color.opaque()
    }
  }
}

test "a shape that has shrunk away casts nothing" {
  shadow = Shadow {
    ..sharp_shadow,
    softness: each(0, 8),
    offset_y: 40,
    spread: each(-30, -31, -32768),
  }

  expect alone(screen(white), button, shadow) == screen(white)
}

test "a card that's off the image spreads its shadow into it" {
  card = Card { ..button, y: -100 }
  image = together(screen(white), card, white_paint, [Shadow { ..sharp_shadow, spread: 45 }])
  expect image.pixel(50, 4) == black.opaque() and image.pixel(50, 5) == white.opaque()
}

test "the largest spread dims all but the card" {
  clear = Frost { ..clear_frost, softness: 0 }
  dimming = Shadow { ..sharp_shadow, color: Color { ..black, alpha: 128 }, spread: 32767 }
  image = together(screen(white), button, clear, [dimming])
  expect image.pixel(0, 0) == [127, 127, 127, 255] and image.pixel(99, 109) == [127, 127, 127, 255]
  expect image.pixel(50, 50) == white.opaque()
}

test "a shape may be larger than any card" {
  card = Card { x: 50, y: 20, width: 2147483647, height: 2147483647 }
  image = together(screen(white), card, white_paint, [Shadow { ..sharp_shadow, spread: 10 }])
  for (x, y) in [(40, 10), (40, 50), (49, 50)] { expect image.pixel(x, y) == black.opaque() }
  for x in [39, 50] { expect image.pixel(x, 50) == white.opaque() }
}

test "the largest shape's arc, or its very corner, may be in the image" {
  most = (1 << 31) - 1

  // The first puts the shape's top left arc through (10, 10), and the second its corner at (4, 4).
  start = each(-314_468_519, 32_767 + 4)
  card = Card { x: start, y: start, width: most, height: most, corner_radius: most }
  image = noise(20, 20)
  shadow = Shadow { softness: each(0, 3), color: ink, spread: 32767 }
  expect_plain_shadow(image, card, shadow)
  expect (alone(image, card, shadow) == image) == (start > 0)
}

test "a shape may lie farther out than any card" {
  most = (1 << 31) - 1
  (start, offset) = each((-most - 1, most), (most, -most - 1))
  card = Card { x: start, y: start, width: 9, height: 9, corner_radius: 3 }
  shadow = Shadow { softness: 2, color: ink, offset_x: offset, offset_y: offset, spread: 6 }
  expect_plain_shadow(noise(20, 20), card, shadow)
}

// Nothing is blurred once the shape's edges are out of the blur's reach of the image.
test "a spread may just fail to fill the image, or just fill it" {
  card = Card { x: 27, y: 16, width: 8, height: 8, corner_radius: each(0, 3) }
  shadow = Shadow { softness: 3, color: ink, spread: each(27..=39) }
  expect_plain_shadow(noise(36, 26), card, shadow)
}

test "a shadow of either kind with a spread matches the plain version" (
  width: Side,
  height: Side,
  softness: ModestSoftness,
  color: Color,
  inset: Bool,
) {
  set_time_limit(120s)
  image = noise(width, height)
  expect_plain_shadow(image, card_near(image), Shadow {
    softness,
    color,
    offset_x: Sim.below(31) - 15,
    offset_y: Sim.below(31) - 15,
    spread: Sim.below(41) - 20,
    inset,
  })
}

test "a thin card's shadows of either kind match the plain version" (color: Color, inset: Bool) {
  set_time_limit(120s)
  (thin, long) = (Sim.below(3) + 1, Sim.below(9) + 1)
  (width, height) = sim.one_of([(thin, long), (long, thin)])
  card = Card { x: 6, y: 6, width, height, corner_radius: sim.one_of([0, 1, 999]) }
  expect_plain_shadow(noise(21, 21), card, Shadow {
    softness: u8(Sim.below(5)),
    color,
    offset_x: Sim.below(13) - 6,
    offset_y: Sim.below(13) - 6,
    spread: Sim.below(13) - 6,
    inset,
  })
}

test "any card, offset and spread match the plain version" (
  any_card: Card,
  shadow: Shadow,
  softness: ModestSoftness,
) {
  set_time_limit(120s)
  image = noise(21, 18)
  card = sim.one_of([any_card, card_near(image)])
  expect_plain_shadow(image, card, Shadow { ..shadow, softness })
}
