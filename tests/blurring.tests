// Blurring a whole image.

import frost { Color, Image }
import ./checks { is_premultiplied }
import ./plain
import ./samples { Side, noise }

test "a blur matches the plain version" (width: Side, height: Side, softness: u8) {
  var image = noise(width, height)
  expected = plain.blurred(image.pixels, width, height, 4, softness)
  image.blur(softness)
  expect image.pixels == expected
  expect is_premultiplied(image)
}

test "a flat color is unchanged" (width: Side, height: Side, color: Color, softness: u8) {
  var image = Image.filled(width, height, color)
  image.blur(softness)
  expect image == Image.filled(width, height, color)
}

test "every flat value is unchanged at every softness" {
  set_time_limit(480s)

  // The 64 images have each of the 256 values in one of their channels.
  for softness in 0..=255 {
    for n in 0..64 {
      pixels = List.filled_by(4 * 4, i => u8(4 * n + i % 4))
      var image = Image { width: 2, height: 2, pixels }
      image.blur(u8(softness))
      expect image.pixels == pixels
    }
  }
}

test "every flat value is unchanged across several strips and bands" {
  softness = each(1, 8, 31)
  for n in 0..64 {
    pixels = List.filled_by(4 * 35 * 34, i => u8(4 * n + i % 4))
    var image = Image { width: 35, height: 34, pixels }
    image.blur(u8(softness))
    expect image.pixels == pixels
  }
}

test "a softness of 0 changes nothing" {
  var image = noise(19, 21)
  image.blur(0)
  expect image == noise(19, 21)
}

// Returns an opaque image that has the given levels of gray, row by row.
fn gray_image(width: Size, levels: [u8]) -> Image {
  pixels = List.filled_by(4 * levels.size, i => if i % 4 == 3 { u8(255) } else { levels[i / 4] })
  Image { width, height: levels.size / width, pixels }
}

test "a border is a mirror" {
  (softness, expected) = each(
    (1, [170, 85, 0, 0, 0]),
    (2, [142, 85, 28, 0, 0]),
    (4, [85, 71, 51, 31, 17]),
    (255, [51, 51, 51, 51, 51]),
  )

  var image = gray_image(5, [255, 0, 0, 0, 0])
  image.blur(u8(softness))
  expect image == gray_image(5, expected.map(level => u8(level)))
}

// The other order would give 135 and 51 at the ends.
test "columns are blurred before rows" {
  var image = gray_image(2, [255, 100, 0, 0])
  image.blur(1)
  expect image == gray_image(2, [136, 101, 68, 50])
}
