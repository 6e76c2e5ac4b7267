// How near the blur is to a true Gaussian. These don't use the plain version's blur, so they would
// catch a mistake that it shares with the package.

import frost { Card, Image, Shadow }
import ./checks { alone }
import ./plain
import ./samples { black, white }

// Below a softness of 7, the boxes can be too coarse to come this close.
test "a sharp edge becomes a Gaussian's slope, to within 2% of white" {
  set_time_limit(480s)
  softness = each(7..=255)
  width = 8 * softness
  pixels = List.filled_by(4 * width, i => if i / 4 < width / 2 { u8(0) } else { u8(255) })
  var image = Image { width, height: 1, pixels }
  image.blur(u8(softness))

  bell = List.filled_by(width + 1, i => (-2.0 * (F64(i - width / 2) / F64(softness)).powi(2)).exp())
  total = bell.sum()
  var expected = 0.0
  for x in 0..width {
    expected += 255.0 * bell[x] / total
    expect (F64(image.pixel(x, 0)[0]) - expected).abs() < 0.02 * 255.0
  }
}

// Returns how far a card's blurred shape gets from a true Gaussian's blur, as a percentage of
// white.
fn gaussian_error(width: Size, height: Size, corner_radius: Size, softness: u8) -> F64 {
  reach = 2 * Int(softness)
  bell = List.filled_by(2 * reach + 1, i => (-2.0 * (F64(i - reach) / F64(softness)).powi(2)).exp())
  total = bell.sum()

  // The image has the top left quarter of the shadow, and the card is clear of it.
  shape = Card { x: reach, y: reach, width, height, corner_radius }
  shadow = Shadow { softness, color: white, offset_x: 5000 }
  blank = Image.filled(reach + width / 2 + 1, reach + height / 2 + 1, black)
  image = alone(blank, Card { ..shape, x: reach - 5000 }, shadow)

  columns = List.filled_by(image.width + 2 * reach, x => {
    List.filled_by(image.height + 2 * reach, y => F64(plain.coverage(shape, x - reach, y - reach)))
  })

  var worst = 0.0
  for y in 0..image.height {
    row = columns.map(column => weighted(column[y..], bell) / total)
    for x in 0..image.width {
      worst = max(worst, (weighted(row[x..], bell) / total - F64(image.pixel(x, y)[0])).abs())
    }
  }

  100.0 * worst / 255.0
}

fn weighted(values: [F64], weights: [F64]) -> F64 {
  var sum = 0.0
  for i, weight in weights { sum += weight * values[i] }
  sum
}

// A search by hand found the worst to be 3.4%, at a softness of 8 with a radius of 2.
test "a corner's shadow is within 3.5% of white of a Gaussian's" {
  set_time_limit(120s)
  softness: u8 = each(7, 8, 9, 10, 12, 16, 25)
  side = each(3, 8) * Int(softness)
  expect gaussian_error(side, side, each(0, 2, softness, side), softness) < 3.5
}

// A search by hand found the worst to be 5.6%, at a softness of 8 on a pill of 11 x 9.
test "a small card's shadow is within 6% of white of a Gaussian's" {
  set_time_limit(120s)
  softness: u8 = each(7, 8, 9, 10, 12, 16, 25)
  (width, height) = (softness + each(0, 3, softness), each(1, softness, softness + 1))
  expect gaussian_error(width, height, each(0, 999), softness) < 6.0
}
