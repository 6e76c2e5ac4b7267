// Where outer and inset shadows fall, and what they leave alone.

import frost { Card, Color, Frost, Image, Shadow }
import sim
import ./checks { alone, separately, together }
import ./plain
import ./samples { black, button, card_near, ink, noise, screen, soft_inset, white, white_paint }

test "a shadow fades away from its card, and leaves the card's own pixels alone" {
  var image = Image.filled(12, 1, white)
  card = Card { x: 3, y: -50, width: 4, height: 100 }
  image.cast_shadow(card, Shadow { softness: 3, color: black, offset_x: 1 })
  expect List.filled_by(12, x => image.pixel(x, 0)[0])
    == [255, 246, 217, 255, 255, 255, 255, 94, 161, 217, 246, 255]
}

test "a shadow on a clear image is premultiplied" {
  layer = Image.filled(100, 100, Color { ..black, alpha: 0 })
  color = Color { red: 200, green: 100, blue: 0, alpha: 128 }
  image = alone(layer, button, Shadow { softness: 8, color, offset_y: 10 })
  expect image.pixel(50, 79) == [0, 0, 0, 0]
  expect image.pixel(50, 80) == [100, 50, 0, 127]
  expect image.pixel(50, 90) == [45, 23, 0, 58]
  expect image.pixel(50, 99) == [1, 0, 0, 1]
}

test "an inset shadow makes a sunken field" {
  shadow = Shadow { ..soft_inset, offset_y: 4 }
  drawn = together(screen(white), button, white_paint, [shadow])
  for image in [drawn, alone(screen(white), button, shadow)] {
    expect [19, 20, 23, 26, 29, 50, 79, 80].map(y => image.pixel(50, y)[0])
      == [255, 53, 116, 183, 230, 255, 217, 255]
    expect image.pixel(30, 22)[0] == 132
  }
}

test "the screen's edge casts no inset shadow" {
  wide = Card { ..button, x: -50, width: 200 }
  image = together(screen(white), wide, white_paint, [soft_inset])
  expect image.pixel(0, 50) == white.opaque() and image.pixel(99, 50) == white.opaque()
  expect image.pixel(0, 20)[0] == 139 and image.pixel(50, 20)[0] == 139
}

type FewShadows = List<Shadow> where it.size <= 4

test "inset shadows change no pixel outside their card" (any_card: Card, any_shadows: FewShadows) {
  set_time_limit(120s)
  image = noise(21, 18)
  card = sim.one_of([any_card, card_near(image)])
  near = Shadow { ..soft_inset, offset_x: Sim.below(21) - 10, spread: Sim.below(21) - 10 }
  shadows = any_shadows.map(shadow => Shadow { ..shadow, inset: true }) + [near]
  frost = Frost { softness: 3, tint: ink }
  for drawn in [together(image, card, frost, shadows), separately(image, card, frost, shadows)] {
    for y in 0..image.height {
      for x in 0..image.width {
        expect plain.coverage(card, x, y) > 0 or drawn.pixel(x, y) == image.pixel(x, y)
      }
    }
  }
}
