// What frost's saturation does to the colors beneath it.

import frost { Card, Color, Frost, Image, Saturation, Shadow }
import random
import ./checks { separately, together }
import ./samples { Side, black, button, card_near, clear_frost, screen, white }

const sky = Color { red: 90, green: 140, blue: 220 }

fn frosted(image: Image, frost: Frost) -> Image { separately(image, button, frost, []) }

test "saturation grays or brightens what's behind the glass, blurred or not" {
  (saturation, expected) =
    each((0, [135, 135, 135, 255]), (50, [113, 138, 178, 255]), (120, [81, 141, 237, 255]))

  image = frosted(screen(sky), Frost { ..clear_frost, softness: each(8, 0), saturation })
  expect image.pixel(50, 50).map(byte => Int(byte)) == expected
}

test "a saturation of 100 changes nothing, and is the default" {
  expect clear_frost.saturation == 100
  expect frosted(screen(sky), Frost { ..clear_frost, softness: each(8, 0) }) == screen(sky)
}

test "a saturation is from 0 to 400" {
  expect [-1, 0, 400, 401].filter(n => Saturation.of(n) is not none) == [0, 400]
}

test "a channel stops at the end of its range" {
  expect frosted(screen(sky), Frost { ..clear_frost, saturation: 180 }).pixel(50, 50)
    == [54, 144, 255, 255]
  expect frosted(screen(sky), Frost { ..clear_frost, saturation: 400 }).pixel(50, 50)
    == [0, 155, 255, 255]
}

test "on a translucent image, the range ends at the alpha" {
  image = screen(Color { ..sky, alpha: 128 })
  frost = Frost { ..clear_frost, softness: each(8, 0), saturation: 400 }
  expect frosted(image, frost).pixel(50, 50) == [0, 76, 128, 128]
}

test "saturated frost has smooth corners, and stays inside them" {
  image = frosted(screen(sky), Frost { ..clear_frost, saturation: 180 })
  expect image.pixel(30, 77) == [69, 142, 241, 255]
  expect image.pixel(19, 50) == sky.opaque() and image.pixel(21, 21) == sky.opaque()
}

test "the tint comes after the saturation" {
  milky = Frost { ..clear_frost, tint: Color { ..white, alpha: 100 }, saturation: 180 }
  expect frosted(screen(sky), milky).pixel(50, 50) == [133, 188, 255, 255]

  red = Frost { ..clear_frost, tint: Color { ..black, red: 255, alpha: 128 }, saturation: 0 }
  expect frosted(screen(sky), red).pixel(50, 50) == [195, 67, 67, 255]
}

test "the blur comes before the saturation" {
  var halves = screen(Color { ..black, blue: 255 })
  red_paint = Frost { softness: 0, tint: Color { ..black, red: 255 } }
  halves.frost_panel(Card { x: 0, y: 0, width: 50, height: 110 }, red_paint)

  image = frosted(halves, Frost { ..clear_frost, saturation: 200 })
  expect image.pixel(47, 50) == [255, 0, 100, 255]
  expect image.pixel(49, 50) == [240, 0, 194, 255]
  expect image.pixel(50, 50) == [197, 0, 243, 255]
}

test "a card's shadows aren't saturated" {
  ring = Shadow { softness: 0, color: Color { red: 28, green: 120, blue: 246 }, spread: 3 }
  border = Shadow {
    softness: 0,
    color: Color { ..black, red: 255, alpha: 128 },
    spread: 2,
    inset: true,
  }

  image = together(screen(sky), button, Frost { ..clear_frost, saturation: 0 }, [ring, border])
  expect image.pixel(16, 50) == sky.opaque()
  expect image.pixel(19, 50) == [28, 120, 246, 255]
  expect image.pixel(20, 50) == [195, 67, 67, 255]
  expect image.pixel(22, 50) == [135, 135, 135, 255]
  expect image.pixel(30, 77) == [126, 89, 141, 255]
}

test "a gray of a half is rounded up" {
  image = frosted(screen(Color { ..black, red: 64 }), Frost { ..clear_frost, saturation: 0 })
  expect image.pixel(50, 50) == [14, 14, 14, 255]
}

test "a flat gray is unchanged" {
  image = screen(Color { red: 77, green: 77, blue: 77 })
  expect frosted(image, Frost { ..clear_frost, saturation: each(0, 400) }) == image
}

// The alphas are random too, so many of the pixels aren't even premultiplied.
test "a gray picture looks the same at every saturation" (width: Side, height: Side, frost: Frost) {
  var rng = random.new(width * 1000 + height)
  var pixels = rng.bytes(4 * width * height)
  for i in 0..width * height { pixels.chunk(i, 4)[..3].fill(u8(rng.below(256))) }

  image = Image { width, height, pixels }
  card = card_near(image)
  expect separately(image, card, frost, [])
    == separately(image, card, Frost { ..frost, saturation: 100 }, [])
}
