import frost { Card, Color, Image, Offset, Shadow }
import sim
import ./checks { alone, expect_plain_shadow }
import ./plain
import ./samples { ModestSoftness, Side, black, button, card_near, huge_circle, ink, noise, white }

test "a shadow matches the plain version" (
  width: Side,
  height: Side,
  softness: ModestSoftness,
  color: Color,
) {
  image = noise(width, height)
  shadow = Shadow { softness, color, offset_x: Sim.below(31) - 15, offset_y: Sim.below(31) - 15 }
  expect_plain_shadow(image, card_near(image), shadow)
}

test "any card and offset match the plain version" (
  card: Card,
  offset_x: Offset,
  offset_y: Offset,
  softness: ModestSoftness,
) {
  expect_plain_shadow(noise(21, 18), card, Shadow { softness, color: ink, offset_x, offset_y })
}

test "the softest shadows match the plain version" {
  set_time_limit(120s)
  card = Card { x: 8, y: -200, width: 300, height: 206, corner_radius: 30 }
  expect_plain_shadow(noise(16, 12), card, Shadow {
    softness: each(100, 255),
    color: ink,
    offset_y: 5,
  })
}

test "a card may be over any border or corner, or cast its shadow from beyond it" {
  card = Card {
    x: each(-60, -42, -9, 10, 40, 62),
    y: each(-50, -37, -9, 8, 30, 52),
    width: 40,
    height: 35,
    corner_radius: 5,
  }

  expect_plain_shadow(noise(60, 50), card, Shadow {
    softness: 6,
    color: ink,
    offset_x: -2,
    offset_y: 3,
  })
}

test "a huge card far away can cast its shadow on the image" {
  card = Card {
    x: -(1 << 31),
    y: -(1 << 31),
    width: (1 << 31) - 1,
    height: (1 << 31) - 1,
    corner_radius: 6,
  }

  shadow = Shadow {
    softness: 5,
    color: ink,
    offset_x: each(12, (1 << 31) - 1),
    offset_y: each(12, (1 << 31) - 1),
  }

  expect_plain_shadow(noise(20, 20), card, shadow)
}

test "a shadow fades away from its card, and leaves the card's own pixels alone" {
  var image = Image.filled(12, 1, Color { red: 255, green: 255, blue: 255 })
  card = Card { x: 3, y: -50, width: 4, height: 100 }
  image.cast_shadow(card, Shadow {
    softness: 3,
    color: Color { red: 0, green: 0, blue: 0 },
    offset_x: 1,
  })

  expect List.filled_by(12, x => image.pixel(x, 0)[0])
    == [255, 246, 217, 255, 255, 255, 255, 94, 161, 217, 246, 255]
}

// Only one corner is blurred, so these try the sizes at which the straight part starts to matter.
test "a card may be just too narrow or just wide enough to have a level middle" {
  size = each(16..=40)
  shadow = Shadow { softness: 5, color: ink, offset_x: 9, offset_y: 11 }
  card = Card { x: 7, y: 6, width: size, height: size, corner_radius: 3 }
  expect_plain_shadow(noise(64, 64), card, shadow)
}

test "a tall card's sides match the plain version, where whole tiles have rows that are alike" {
  card = Card { x: 20, y: each(-40, 3), width: 9, height: 70, corner_radius: 4 }
  expect_plain_shadow(noise(45, 80), card, Shadow { softness: 7, color: ink, offset_x: -2 })
}

test "the faintest and the strongest inks match the plain version" {
  color = Color { red: 255, green: 0, blue: 0, alpha: each(0, 1, 2, 63, 64, 127, 128, 255) }
  card = Card { x: 12, y: 10, width: 20, height: 21, corner_radius: 6 }
  expect_plain_shadow(noise(48, 48), card, Shadow { softness: each(0, 1, 7), color, offset_y: 8 })
}

test "any corner of a huge circle may cast its shadow across the image" {
  card = huge_circle(is_right: each(false, true), is_bottom: each(false, true))
  expect_plain_shadow(noise(20, 20), card, Shadow { softness: 6, color: ink, offset_y: 2 })
}

// Returns how far a card's blurred shape gets from a true Gaussian's blur, as a percentage of
// white.
fn gaussian_error(width: Size, height: Size, corner_radius: Size, softness: u8) -> F64 {
  reach = 2 * Int(softness)
  bell = List.filled_by(2 * reach + 1, i => (-2.0 * (F64(i - reach) / F64(softness)).powi(2)).exp())
  total = bell.sum()

  // The image has the top left quarter of the shadow, and the card is clear of it.
  shape = Card { x: reach, y: reach, width, height, corner_radius }
  shadow = Shadow { softness, color: white, offset_x: 5000 }
  blank = Image.filled(reach + width / 2 + 1, reach + height / 2 + 1, black)
  image = alone(blank, Card { ..shape, x: reach - 5000 }, shadow)

  columns = List.filled_by(image.width + 2 * reach, x => {
    List.filled_by(image.height + 2 * reach, y => F64(plain.coverage(shape, x - reach, y - reach)))
  })

  var worst = 0.0
  for y in 0..image.height {
    row = columns.map(column => weighted(column[y..], bell) / total)
    for x in 0..image.width {
      worst = max(worst, (weighted(row[x..], bell) / total - F64(image.pixel(x, y)[0])).abs())
    }
  }

  100.0 * worst / 255.0
}

fn weighted(values: [F64], weights: [F64]) -> F64 {
  var sum = 0.0
  for i, weight in weights { sum += weight * values[i] }
  sum
}

// A search by hand found the worst to be 3.4%, at a softness of 8 with a radius of 2.
test "a corner's shadow is within 3.5% of white of a Gaussian's" {
  set_time_limit(120s)
  softness: u8 = each(7, 8, 9, 10, 12, 16, 25)
  side = each(3, 8) * Int(softness)
  expect gaussian_error(side, side, each(0, 2, softness, side), softness) < 3.5
}

// It found 5.6% here, at a softness of 8 on a pill of 11 x 9.
test "a small card's shadow is within 6% of white of a Gaussian's" {
  set_time_limit(120s)
  softness: u8 = each(7, 8, 9, 10, 12, 16, 25)
  (width, height) = (softness + each(0, 3, softness), each(1, softness, softness + 1))
  expect gaussian_error(width, height, each(0, 999), softness) < 6.0
}

test "a card with no width or no height casts no shadow" {
  (width, height) = each((0, 9), (9, 0), (0, 0))
  var image = noise(20, 20)
  image.cast_shadow(Card { x: 5, y: 5, width, height }, Shadow { softness: 4, color: ink })
  expect image == noise(20, 20)
}

test "a shadow on a clear image is premultiplied" {
  layer = Image.filled(100, 100, Color { ..black, alpha: 0 })
  color = Color { red: 200, green: 100, blue: 0, alpha: 128 }
  image = alone(layer, button, Shadow { softness: 8, color, offset_y: 10 })
  expect image.pixel(50, 79) == [0, 0, 0, 0]
  expect image.pixel(50, 80) == [100, 50, 0, 127]
  expect image.pixel(50, 90) == [45, 23, 0, 58]
  expect image.pixel(50, 99) == [1, 0, 0, 1]
}
