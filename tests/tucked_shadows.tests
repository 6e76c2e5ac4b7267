// Sharp shadows, where their shapes run along their cards' own edges or cross them.

import frost { Card, Color, Frost, Image, Shadow }
import sim
import ./checks { alone, each_way, grays, together }
import ./samples {
  black, black_paint, button, card_near, milk, noise, screen, sharp_shadow, white, white_paint,
}

test "a ring or a border with a spread of 0 leaves no arcs" {
  expect each_way(button, Shadow { ..sharp_shadow, inset: each(false, true) }) == screen(white)
}

test "a button's bottom edge leaves its top corners clean" {
  image = each_way(button, Shadow { ..sharp_shadow, offset_y: 1 })
  expect image.pixels[..60 * 400] == screen(white).pixels[..60 * 400]
  expect grays(image, [(50, 80), (30, 77), (20, 63)]) == [0, 150, 189]
}

test "an inset top edge leaves the bottom corners clean" {
  image = each_way(button, Shadow { ..sharp_shadow, offset_y: 1, inset: true })
  expect image.pixels[41 * 400..] == screen(white).pixels[41 * 400..]
  expect grays(image, [(50, 20), (30, 22), (20, 36)]) == [0, 105, 165]
}

test "the least spread or softness still shows along a corner" {
  (shadow, gray) = each(
    (Shadow { ..sharp_shadow, spread: 1 }, 124),
    (Shadow { ..sharp_shadow, spread: 1, inset: true }, 131),
    (Shadow { ..sharp_shadow, softness: 1 }, 191),
  )

  expect grays(each_way(button, shadow), [(35, 20)]) == [u8(gray)]
}

test "a shadow of no size changes no pixel, wherever it is in a card's list" (
  any_card: Card,
  color: Color,
  inset: Bool,
) {
  set_time_limit(120s)
  image = noise(21, 18)
  card = sim.one_of([any_card, card_near(image)])
  hidden = Shadow { softness: 0, color, inset }
  expect alone(image, card, hidden) == image

  frost = Frost { ..milk, softness: 2 }
  other = Shadow { softness: 3, color: Color { ..black, alpha: 99 }, inset: Sim.below(2) == 0 }
  expect together(image, card, frost, [hidden]) == together(image, card, frost, [])
  expect together(image, card, frost, [hidden, other, hidden])
    == together(image, card, frost, [other])
}

// This doesn't use the plain version, so it would catch a mistake that the two share.
test "a sharp shadow that's moved down leaves the far half of its card alone" (inset: Bool) {
  set_time_limit(120s)
  image = noise(24, 24)
  (width, half) = (Sim.below(25), Sim.below(13))
  card = Card { x: 0, y: 12 - half, width, height: 2 * half, corner_radius: Sim.below(13) }
  shadow = Shadow { ..sharp_shadow, offset_y: Sim.below(4), inset }

  // An inset shadow shows above the middle of its shape, and an outer one below its card's.
  (start, end) = if inset { (96 * (12 + shadow.offset_y), 96 * 24) } else { (0, 96 * 12) }
  expect alone(image, card, shadow).pixels[start..end] == image.pixels[start..end]
  expect together(image, card, white_paint, [shadow]).pixels[start..end]
    == together(image, card, white_paint, []).pixels[start..end]
}

// The rule only compares how much of the pixel each covers, and not which part of it.
test "a pixel can be left out where a shadow's arc meets its card's from the opposite side" {
  disc = Card { x: 20, y: 20, width: 30, height: 30, corner_radius: 15 }
  shadow = Shadow { ..sharp_shadow, offset_x: 21, offset_y: 21 }
  image = together(Image.filled(100, 100, white), disc, black_paint, [shadow])
  expect grays(image, [(44, 44), (45, 45), (46, 46)]) == [0, 89, 0]
}
