// Compares shadows of both kinds with the plain version, on generated inputs and around each
// shortcut that the package takes.

import frost { Card, Color, Offset, Shadow }
import sim
import ./checks { expect_plain_shadow }
import ./samples { ModestSoftness, Side, card_near, ink, noise }

test "a shadow matches the plain version" (
  width: Side,
  height: Side,
  softness: ModestSoftness,
  color: Color,
) {
  image = noise(width, height)
  shadow = Shadow { softness, color, offset_x: Sim.below(31) - 15, offset_y: Sim.below(31) - 15 }
  expect_plain_shadow(image, card_near(image), shadow)
}

test "any card and offset match the plain version" (
  card: Card,
  offset_x: Offset,
  offset_y: Offset,
  softness: ModestSoftness,
) {
  expect_plain_shadow(noise(21, 18), card, Shadow { softness, color: ink, offset_x, offset_y })
}

test "a shadow of either kind with a spread matches the plain version" (
  width: Side,
  height: Side,
  softness: ModestSoftness,
  color: Color,
  inset: Bool,
) {
  set_time_limit(120s)
  image = noise(width, height)
  expect_plain_shadow(image, card_near(image), Shadow {
    softness,
    color,
    offset_x: Sim.below(31) - 15,
    offset_y: Sim.below(31) - 15,
    spread: Sim.below(41) - 20,
    inset,
  })
}

test "any card, offset and spread match the plain version" (
  any_card: Card,
  shadow: Shadow,
  softness: ModestSoftness,
) {
  set_time_limit(120s)
  image = noise(21, 18)
  card = sim.one_of([any_card, card_near(image)])
  expect_plain_shadow(image, card, Shadow { ..shadow, softness })
}

test "a thin card's shadows of either kind match the plain version" (color: Color, inset: Bool) {
  set_time_limit(120s)
  (thin, long) = (Sim.below(3) + 1, Sim.below(9) + 1)
  (width, height) = sim.one_of([(thin, long), (long, thin)])
  card = Card { x: 6, y: 6, width, height, corner_radius: sim.one_of([0, 1, 999]) }
  expect_plain_shadow(noise(21, 21), card, Shadow {
    softness: u8(Sim.below(5)),
    color,
    offset_x: Sim.below(13) - 6,
    offset_y: Sim.below(13) - 6,
    spread: Sim.below(13) - 6,
    inset,
  })
}

test "a sharp shadow near its card's edge matches the plain version" (color: Color, inset: Bool) {
  set_time_limit(120s)
  image = noise(36, 34)
  expect_plain_shadow(image, card_near(image), Shadow {
    softness: 0,
    color,
    offset_x: Sim.below(5) - 2,
    offset_y: Sim.below(5) - 2,
    spread: Sim.below(5) - 2,
    inset,
  })
}

test "the softest shadows match the plain version" {
  set_time_limit(120s)
  card = Card { x: 8, y: -200, width: 300, height: 206, corner_radius: 30 }
  expect_plain_shadow(noise(16, 12), card, Shadow {
    softness: each(100, 255),
    color: ink,
    offset_y: 5,
  })
}

// Only one corner is blurred, so these try the sizes at which the straight part starts to matter.
test "a card may be just too narrow or just wide enough to have a level middle" {
  size = each(16..=40)
  shadow = Shadow { softness: 5, color: ink, offset_x: 9, offset_y: 11 }
  card = Card { x: 7, y: 6, width: size, height: size, corner_radius: 3 }
  expect_plain_shadow(noise(64, 64), card, shadow)
}

test "a tall card's sides match the plain version, where whole tiles have rows that are alike" {
  card = Card { x: 20, y: each(-40, 3), width: 9, height: 70, corner_radius: 4 }
  expect_plain_shadow(noise(45, 80), card, Shadow { softness: 7, color: ink, offset_x: -2 })
}

// Nothing is blurred once the shape's edges are out of the blur's reach of the image.
test "a spread may just fail to fill the image, or just fill it" {
  card = Card { x: 27, y: 16, width: 8, height: 8, corner_radius: each(0, 3) }
  shadow = Shadow { softness: 3, color: ink, spread: each(27..=39) }
  expect_plain_shadow(noise(36, 26), card, shadow)
}

test "an inset shadow's shape may be anywhere in its card, or beyond its blur's reach" {
  set_time_limit(120s)
  card = Card { x: -3, y: 2, width: 50, height: 40, corner_radius: 9 }
  expect_plain_shadow(noise(44, 45), card, Shadow {
    softness: 3,
    color: ink,
    offset_x: each(-60, -41, -25, 0, 20, 38, 60),
    offset_y: each(-36, 0, 9, 50),
    spread: 11,
    inset: true,
  })
}

test "an outer shadow's faintest and strongest inks match the plain version" {
  color = Color { red: 255, green: 0, blue: 0, alpha: each(0, 1, 2, 63, 64, 127, 128, 255) }
  card = Card { x: 12, y: 10, width: 20, height: 21, corner_radius: 6 }
  expect_plain_shadow(noise(48, 48), card, Shadow { softness: each(0, 1, 7), color, offset_y: 8 })
}

// The fainter the ink, the more of the middle is skipped.
test "an inset shadow's faintest and strongest inks match the plain version" {
  set_time_limit(120s)
  color = Color { red: 255, green: 0, blue: 0, alpha: each(0, 1, 2, 63, 64, 127, 128, 255) }
  card = Card { x: 1, y: 2, width: 41, height: 56, corner_radius: 6 }
  shadow = Shadow { softness: each(0, 1, 5), color, offset_x: 2, spread: 1, inset: true }
  expect_plain_shadow(noise(44, 60), card, shadow)
}
