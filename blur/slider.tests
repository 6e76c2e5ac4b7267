import random
import /tests/plain

// Blurs each column of a picture that has a mirror above and below it.
fn blurred(picture: [Row], softness: u8) -> List<Row> {
  period = picture + picture.reversed()
  var history = History(softness), taken = 0
  var slider = Slider.after_mirror(softness, edit history, () => {
    taken += 1
    period[(taken - 1) % period.size]
  })

  expect taken == lag(softness)
  List.filled_by(picture.size, y => {
    pack(slider.slide(edit history, period[(taken + y) % period.size]))
  })
}

fn expect_plain_lanes(picture: [Row], softness: u8) {
  rows = blurred(picture, softness)
  for k in 0..lanes {
    expect rows.map(row => row[k]) == plain.blurred_line(picture.map(row => row[k]), softness)
  }
}

fn noise(height: Size, seed: u8) -> List<vectors.Row> {
  var rng = random.new(seed), rows = List.filled(height, [u8(0); lanes])
  for edit row in rows {
    for edit byte in row { byte = u8(rng.below(256)) }
  }

  rows
}

test "a bright row spreads into a bell" {
  var rows = List.filled(9, [u8(0); lanes])
  rows[4] = [243; lanes]
  expect blurred(rows, 3).map(row => row[0]) == [0, 9, 27, 54, 63, 54, 27, 9, 0]
}

type Height = Int where 1 <= it <= 40

test "each lane matches the plain version" (height: Height, softness: u8, seed: u8) {
  expect_plain_lanes(noise(height, seed), softness)
}

test "every softness matches the plain version, on a picture much shorter than its boxes" {
  for softness in 0..=255 { expect_plain_lanes(noise(3, u8(softness)), u8(softness)) }
}

test "the largest sums fit in their lanes" {
  expect_plain_lanes(List.filled(5, [u8(255); lanes]), 255)
}
