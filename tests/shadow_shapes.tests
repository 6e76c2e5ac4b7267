// The shape that a shadow blurs, as its spread grows or shrinks it.

import frost { Card, Color, Frost, Image, Shadow }
import ./checks { alone, each_way, grays, separately, together }
import ./samples {
  black, black_paint, button, clear_frost, screen, sharp_inset, sharp_shadow, soft_inset, white,
  white_paint,
}

test "a spread makes a focus ring" {
  ring = Shadow { ..sharp_shadow, color: Color { red: 28, green: 120, blue: 246 }, spread: 3 }
  image = together(screen(white), button, black_paint, [ring])
  expect image.pixel(16, 50) == white.opaque()
  expect image.pixel(each(17, 18, 19), 50) == [28, 120, 246, 255]
  expect image.pixel(20, 50) == black.opaque()
  expect image.pixel(30, 77) == [12, 49, 101, 255]
  expect image.pixel(29, 80) == [149, 192, 251, 255]
  expect image.pixel(17, 17) == white.opaque()

  square = together(screen(white), Card { ..button, corner_radius: 0 }, black_paint, [ring])
  expect square.pixel(17, 17) == [28, 120, 246, 255]
}

const thin_pill = Card { x: 15, y: 10, width: 1, height: 20, corner_radius: 999 }

test "a pill that's 1 pixel wide has a round ring, unless its radius is 0" {
  (corner_radius, expected) =
    each((999, [255, 9, 79, 0, 0]), (1, [255, 9, 79, 0, 0]), (0, [0, 0, 0, 0, 0]))
  image = each_way(Card { ..thin_pill, corner_radius }, Shadow { ..sharp_shadow, spread: 4 })
  expect grays(image, [(11, 6), (12, 7), (13, 6), (15, 6), (11, 20)]) == expected.map(n => u8(n))
}

test "a pill that's 1 pixel high has a round ring" {
  card = Card { ..thin_pill, x: 10, y: 15, width: 20, height: 1 }
  expect grays(each_way(card, Shadow { ..sharp_shadow, spread: 4 }), [(6, 11), (7, 12)]) == [255, 9]
}

test "a thin pill's soft shadow is round" {
  expect grays(each_way(thin_pill, Shadow { ..sharp_shadow, softness: 4, spread: 4 }), [(11, 6)])
    == [190]
}

// This doesn't use the plain version. From a radius of 3 up, an arc misses the very corner.
test "a ring's corners are square just when its card was given no radius" {
  (width, height) = (each(1, 2, 3, 9), each(1, 2, 3, 9))
  card = Card { x: 6, y: 6, width, height, corner_radius: each(0, 1, 2, 999) }
  spread = each(3, 6)
  image = alone(Image.filled(21, 21, white), card, Shadow { ..sharp_shadow, spread })
  (left, top, right, bottom) = (6 - spread, 6 - spread, 5 + width + spread, 5 + height + spread)
  expect grays(image, [(left, top), (right, top), (left, bottom), (right, bottom)])
    == List.filled(4, if card.corner_radius == 0 { u8(0) } else { u8(255) })
}

test "a negative spread draws a shadow in" {
  shadow = Shadow { ..sharp_shadow, softness: 8, offset_y: 12, spread: -6 }
  image = together(screen(white), button, white_paint, [shadow])
  expect [80, 83, 86, 89, 92].map(y => image.pixel(50, y)[0]) == [25, 72, 139, 202, 239]
}

test "a shape's corners shrink until they're square" {
  image = alone(screen(white), button, Shadow { ..sharp_shadow, offset_y: 40, spread: -25 })
  for y in 0..image.height {
    for x in 0..image.width {
      color = if 45 <= x <= 54 and 85 <= y <= 94 { black } else { white }
      expect image.pixel(x, y) == color.opaque()
    }
  }
}

test "a shape that has shrunk away casts nothing" {
  shadow = Shadow {
    ..sharp_shadow,
    softness: each(0, 8),
    offset_y: 40,
    spread: each(-30, -31, -32768),
  }

  expect alone(screen(white), button, shadow) == screen(white)
}

test "the largest spread dims all but the card" {
  clear = Frost { ..clear_frost, softness: 0 }
  dimming = Shadow { ..sharp_shadow, color: Color { ..black, alpha: 128 }, spread: 32767 }
  image = together(screen(white), button, clear, [dimming])
  expect image.pixel(0, 0) == [127, 127, 127, 255] and image.pixel(99, 109) == [127, 127, 127, 255]
  expect image.pixel(50, 50) == white.opaque()
}

test "a negative spread leaves an inset shadow only on the side that it's moved from" {
  image =
    alone(Image.filled(100, 100, white), button, Shadow { ..sharp_inset, offset_y: 5, spread: -2 })
  expect grays(image, [(50, 19), (50, 20), (50, 21), (50, 22), (50, 23)]) == [255, 0, 0, 0, 255]
  expect grays(image, [(20, 50), (50, 79)]) == [255, 255]
}

test "an inset shadow fills its card if its shape has shrunk or moved away" {
  shadow = each(
    Shadow { ..soft_inset, spread: 30 },
    Shadow { ..soft_inset, spread: 32767 },
    Shadow { ..soft_inset, offset_x: 500 },
  )
  expect together(screen(white), button, white_paint, [shadow])
    == separately(screen(white), button, black_paint, [])
}
