// Making an image, and reading its pixels.

import frost { Color, Image }
import sim
import tasks

expect Image.filled(2, 1, Color { red: 255, green: 100, blue: 0, alpha: 51 }).pixels
  == [51, 20, 0, 51, 51, 20, 0, 51]

// Whether it panics to make an image of 2 x 2 from `size` bytes, and then read one of its pixels.
fn panics(size: Size, x: Size, y: Size) -> Bool {
  _ = tasks.isolated(
    () => Image { width: 2, height: 2, pixels: List.filled(size, 0) }.pixel(x, y)
  ) catch _ {
    return true
  }

  false
}

test "an image has to have four bytes for each pixel" {
  sim.allow_panics(2)
  expect panics(15, 0, 0) and panics(17, 0, 0)
  expect not panics(16, 0, 0)
}

test "a pixel has to be in the image" {
  sim.allow_panics(2)
  expect panics(16, 2, 0) and panics(16, 0, 2)
  expect not panics(16, 1, 1)
}
