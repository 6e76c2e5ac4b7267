import frost { Card, Color, Frost, Image, Shadow }
import sim
import ./checks { alone, expect_plain_shadow, grays, separately, together }
import ./plain
import ./samples {
  black, black_paint, button, card_near, ink, noise, screen, sharp_inset, soft_inset, white,
  white_paint,
}

fn on_white(card: Card, shadows: [Shadow]) -> Image {
  together(screen(white), card, white_paint, shadows)
}

test "an inset shadow makes a sunken field" {
  shadow = Shadow { ..soft_inset, offset_y: 4 }
  for image in [on_white(button, [shadow]), alone(screen(white), button, shadow)] {
    expect [19, 20, 23, 26, 29, 50, 79, 80].map(y => image.pixel(50, y)[0])
      == [255, 53, 116, 183, 230, 255, 217, 255]
    expect image.pixel(30, 22)[0] == 132
  }
}

test "a border leaves no fringe" {
  border = Shadow { ..sharp_inset, spread: 2 }
  image = together(screen(black), button, white_paint, [border])
  for x in 19..=21 { expect image.pixel(x, 50) == black.opaque() }
  expect image.pixel(22, 50) == white.opaque()
  expect image.pixel(30, 77) == black.opaque()
  expect separately(screen(black), button, white_paint, [border]).pixel(30, 77) == [62, 62, 62, 255]
}

test "a list may hold both kinds, and the last of each is on top" {
  red = Shadow { ..sharp_inset, color: Color { ..black, red: 255, alpha: 128 }, spread: 4 }
  green = Shadow { softness: 0, color: Color { ..black, green: 255 }, spread: 2 }
  blue = Shadow { ..sharp_inset, color: Color { ..black, blue: 255, alpha: 128 }, spread: 2 }

  image = on_white(button, [red, green, blue])
  expect image.pixel(19, 50) == [0, 255, 0, 255]
  expect image.pixel(20, 50) == [127, 63, 191, 255]
  expect image.pixel(22, 50) == [255, 127, 127, 255]
  expect image.pixel(24, 50) == white.opaque()
  expect image.pixel(30, 77) == [75, 142, 112, 255]

  reversed = on_white(button, [blue, green, red])
  expect reversed.pixel(20, 50) == [191, 63, 127, 255]
  expect reversed.pixel(30, 77) == [112, 142, 75, 255]
}

test "an inset shadow fills its card if its shape has shrunk or moved away" {
  shadow = each(
    Shadow { ..soft_inset, spread: 30 },
    Shadow { ..soft_inset, spread: 32767 },
    Shadow { ..soft_inset, offset_x: 500 },
  )
  expect on_white(button, [shadow]) == separately(screen(white), button, black_paint, [])
}

test "an empty card draws nothing, whatever the spread" {
  card = each(Card { ..button, width: 0 }, Card { ..button, height: 0 })
  spread = each(10, -10)
  shadows = [Shadow { ..sharp_inset, spread, inset: false }, Shadow { ..sharp_inset, spread }]
  expect on_white(card, shadows) == screen(white)
  expect separately(screen(white), card, white_paint, shadows) == screen(white)
}

test "the screen's edge casts no inset shadow" {
  image = on_white(Card { ..button, x: -50, width: 200 }, [soft_inset])
  expect image.pixel(0, 50) == white.opaque() and image.pixel(99, 50) == white.opaque()
  expect image.pixel(0, 20)[0] == 139 and image.pixel(50, 20)[0] == 139
}

test "the most negative spread leaves no inset shadow, even on the largest card" {
  most = (1 << 31) - 1
  card = each(button, Card {
    x: -314_491_690,
    y: -314_491_690,
    width: most,
    height: most,
    corner_radius: most,
  })

  expect alone(screen(white), card, Shadow { ..soft_inset, spread: -32768 }) == screen(white)
}

test "an inset shadow's shape may be anywhere in its card, or beyond its blur's reach" {
  set_time_limit(120s)
  card = Card { x: -3, y: 2, width: 50, height: 40, corner_radius: 9 }
  expect_plain_shadow(noise(44, 45), card, Shadow {
    softness: 3,
    color: ink,
    offset_x: each(-60, -41, -25, 0, 20, 38, 60),
    offset_y: each(-36, 0, 9, 50),
    spread: 11,
    inset: true,
  })
}

// The fainter the ink, the more of the middle is skipped.
test "the faintest and the strongest inks match the plain version" {
  set_time_limit(120s)
  color = Color { red: 255, green: 0, blue: 0, alpha: each(0, 1, 2, 63, 64, 127, 128, 255) }
  card = Card { x: 1, y: 2, width: 41, height: 56, corner_radius: 6 }
  shadow = Shadow { softness: each(0, 1, 5), color, offset_x: 2, spread: 1, inset: true }
  expect_plain_shadow(noise(44, 60), card, shadow)
}

type FewShadows = List<Shadow> where it.size <= 4

test "inset shadows change no pixel outside their card" (any_card: Card, any_shadows: FewShadows) {
  set_time_limit(120s)
  image = noise(21, 18)
  card = sim.one_of([any_card, card_near(image)])
  near = Shadow { ..soft_inset, offset_x: Sim.below(21) - 10, spread: Sim.below(21) - 10 }
  shadows = any_shadows.map(shadow => Shadow { ..shadow, inset: true }) + [near]
  frost = Frost { softness: 3, tint: ink }
  for drawn in [together(image, card, frost, shadows), separately(image, card, frost, shadows)] {
    for y in 0..image.height {
      for x in 0..image.width {
        expect plain.coverage(card, x, y) > 0 or drawn.pixel(x, y) == image.pixel(x, y)
      }
    }
  }
}

test "a negative spread leaves an inset shadow only on the side that it's moved from" {
  image =
    alone(Image.filled(100, 100, white), button, Shadow { ..sharp_inset, offset_y: 5, spread: -2 })
  expect grays(image, [(50, 19), (50, 20), (50, 21), (50, 22), (50, 23)]) == [255, 0, 0, 0, 255]
  expect grays(image, [(20, 50), (50, 79)]) == [255, 255]
}
