// Cards and shadows that are empty, huge, or partly or wholly off the image.

import frost { Card, Frost, Shadow }
import ./checks {
  alone, expect_plain_card, expect_plain_panel, expect_plain_shadow, separately, together,
}
import ./plain
import ./samples {
  black, black_and_white_screen, black_paint, button, cream, huge_circle, ink, milk, noise, screen,
  sharp_inset, sharp_shadow, soft_inset, strong_shadow, weaker_shadow, white, white_paint,
}

test "an empty card draws nothing" {
  image = black_and_white_screen()
  card = each(Card { ..button, width: 0 }, Card { ..button, height: 0 })
  expect together(image, card, milk, [weaker_shadow]) == image
}

test "an empty card draws nothing, whatever the spread" {
  card = each(Card { ..button, width: 0 }, Card { ..button, height: 0 })
  spread = each(10, -10)
  shadows = [Shadow { ..sharp_inset, spread, inset: false }, Shadow { ..sharp_inset, spread }]
  expect together(screen(white), card, white_paint, shadows) == screen(white)
  expect separately(screen(white), card, white_paint, shadows) == screen(white)
}

test "a card with no width or no height casts no shadow" {
  (width, height) = each((0, 9), (9, 0), (0, 0))
  var image = noise(20, 20)
  image.cast_shadow(Card { x: 5, y: 5, width, height }, Shadow { softness: 4, color: ink })
  expect image == noise(20, 20)
}

test "a panel may be over any border or corner, or beyond it" {
  card = Card {
    x: each(-30, -9, 2, 20, 35),
    y: each(-25, -9, 3, 20, 30),
    width: 30,
    height: 25,
    corner_radius: 11,
  }

  expect_plain_panel(noise(35, 30), card, cream)
}

test "saturated frost may be over any border or corner, blurred or not" {
  image = noise(35, 30)
  card = Card { x: each(-9, 2, 20), y: each(-9, 3, 20), width: 30, height: 25, corner_radius: 11 }
  frost = Frost { ..milk, softness: each(0, 4), saturation: 180 }
  expect separately(image, card, frost, []).pixels == plain.frosted(image, card, frost)
}

test "a card may be over any border or corner, or beyond it" {
  set_time_limit(120s)
  card = Card {
    x: each(-30, -9, 2, 30, 35),
    y: each(-25, -9, 3, 25, 30),
    width: 30,
    height: 25,
    corner_radius: 11,
  }

  shadow = Shadow { ..weaker_shadow, softness: 2, offset_y: 3 }
  expect_plain_card(noise(35, 30), card, Frost { ..milk, softness: each(0, 4) }, [shadow])
}

test "a card may be over any border or corner, or cast its shadow from beyond it" {
  card = Card {
    x: each(-60, -42, -9, 10, 40, 62),
    y: each(-50, -37, -9, 8, 30, 52),
    width: 40,
    height: 35,
    corner_radius: 5,
  }

  expect_plain_shadow(noise(60, 50), card, Shadow {
    softness: 6,
    color: ink,
    offset_x: -2,
    offset_y: 3,
  })
}

test "a card that's off the image casts its shadow into it" {
  card = Card { ..button, y: -60 }
  image = together(screen(white), card, black_paint, [strong_shadow])
  expect image.pixel(50, 5) == [16, 16, 16, 255]
  expect image == separately(screen(white), card, black_paint, [strong_shadow])
}

test "a card that's off the image spreads its shadow into it" {
  card = Card { ..button, y: -100 }
  image = together(screen(white), card, white_paint, [Shadow { ..sharp_shadow, spread: 45 }])
  expect image.pixel(50, 4) == black.opaque() and image.pixel(50, 5) == white.opaque()
}

test "a corner of a huge circle may cross the image" {
  card = huge_circle(is_right: false, is_bottom: false)
  expect plain.coverage(card, 5, 5) == 0 and plain.coverage(card, 15, 15) == 255
  expect_plain_panel(noise(20, 20), card, cream)
}

test "any corner of a huge circle may cross the image" {
  card = huge_circle(is_right: each(false, true), is_bottom: each(false, true))
  expect_plain_card(noise(20, 20), card, milk, [Shadow { ..weaker_shadow, offset_y: 2 }])
}

test "any corner of a huge circle may cast its shadow across the image" {
  card = huge_circle(is_right: each(false, true), is_bottom: each(false, true))
  expect_plain_shadow(noise(20, 20), card, Shadow { softness: 6, color: ink, offset_y: 2 })
}

test "a huge card far away can cast its shadow on the image" {
  card = Card {
    x: -(1 << 31),
    y: -(1 << 31),
    width: (1 << 31) - 1,
    height: (1 << 31) - 1,
    corner_radius: 6,
  }

  shadow = Shadow {
    softness: 5,
    color: ink,
    offset_x: each(12, (1 << 31) - 1),
    offset_y: each(12, (1 << 31) - 1),
  }

  expect_plain_shadow(noise(20, 20), card, shadow)
}

test "a shape may be larger than any card" {
  card = Card { x: 50, y: 20, width: 2147483647, height: 2147483647 }
  image = together(screen(white), card, white_paint, [Shadow { ..sharp_shadow, spread: 10 }])
  for (x, y) in [(40, 10), (40, 50), (49, 50)] { expect image.pixel(x, y) == black.opaque() }
  for x in [39, 50] { expect image.pixel(x, 50) == white.opaque() }
}

test "the largest shape's arc, or its very corner, may be in the image" {
  most = (1 << 31) - 1

  // The first puts the shape's top left arc through (10, 10), and the second its corner at (4, 4).
  start = each(-314_468_519, 32_767 + 4)
  card = Card { x: start, y: start, width: most, height: most, corner_radius: most }
  image = noise(20, 20)
  shadow = Shadow { softness: each(0, 3), color: ink, spread: 32767 }
  expect_plain_shadow(image, card, shadow)
  expect (alone(image, card, shadow) == image) == (start > 0)
}

test "a shape may lie farther out than any card" {
  most = (1 << 31) - 1
  (start, offset) = each((-most - 1, most), (most, -most - 1))
  card = Card { x: start, y: start, width: 9, height: 9, corner_radius: 3 }
  shadow = Shadow { softness: 2, color: ink, offset_x: offset, offset_y: offset, spread: 6 }
  expect_plain_shadow(noise(20, 20), card, shadow)
}

test "the most negative spread leaves no inset shadow, even on the largest card" {
  most = (1 << 31) - 1
  card = each(button, Card {
    x: -314_491_690,
    y: -314_491_690,
    width: most,
    height: most,
    corner_radius: most,
  })

  expect alone(screen(white), card, Shadow { ..soft_inset, spread: -32768 }) == screen(white)
}
