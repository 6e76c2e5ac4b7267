// Shadows with a softness of 0, where their shapes run along their cards' own edges.

import frost { Image, Shadow }
import ./samples { black, button, each_way, grays, white }

const hard = Shadow { softness: 0, color: black }
const blank = Image.filled(100, 100, white)

test "a ring or a border with a spread of 0 leaves no arcs" {
  expect each_way(button, Shadow { ..hard, inset: each(false, true) }) == blank
}

test "a button's bottom edge leaves its top corners clean" {
  image = each_way(button, Shadow { ..hard, offset_y: 1 })
  expect image.pixels[..60 * 400] == blank.pixels[..60 * 400]
  expect grays(image, [(50, 80), (30, 77), (20, 63)]) == [0, 150, 189]
}

test "an inset top edge leaves the bottom corners clean" {
  image = each_way(button, Shadow { ..hard, offset_y: 1, inset: true })
  expect image.pixels[41 * 400..] == blank.pixels[41 * 400..]
  expect grays(image, [(50, 20), (30, 22), (20, 36)]) == [0, 105, 165]
}

test "the least spread or softness still shows along a corner" {
  (shadow, gray) = each(
    (Shadow { ..hard, spread: 1 }, 124),
    (Shadow { ..hard, spread: 1, inset: true }, 131),
    (Shadow { ..hard, softness: 1 }, 191),
  )

  expect grays(each_way(button, shadow), [(35, 20)]) == [u8(gray)]
}
