import random
import /tests/plain

// Blurs a picture between margins of junk, and compares each lane with the plain version.
fn expect_plain_lanes(picture: [Row], softness: u8) {
  margin = List.filled(boxes.reach(softness), [u8(0xa5); lanes])
  var rows = margin + picture + margin
  blur(edit rows, softness)
  for k in 0..lanes {
    column = picture.map(row => row[k])
    expect rows[..picture.size].map(row => row[k]) == plain.blurred_line(column, softness)
  }
}

fn noise(height: Size, seed: u8) -> List<Row> {
  var rng = random.new(seed), rows = List.filled(height, [u8(0); lanes])
  for edit row in rows {
    for edit byte in row { byte = u8(rng.below(256)) }
  }

  rows
}

test "a bright row spreads into a bell" {
  var rows = List.filled(3 + 9 + 3, [u8(0); lanes])
  rows[3 + 4] = [243; lanes]
  blur(edit rows, 3)
  expect rows[..9].map(row => row[0]) == [0, 9, 27, 54, 63, 54, 27, 9, 0]
}

type Height = Int where 1 <= it <= 40

test "each lane matches the plain version" (height: Height, softness: u8, seed: u8) {
  expect_plain_lanes(noise(height, seed), softness)
}

test "every softness matches the plain version, on a picture much shorter than its boxes" {
  for softness in 0..=255 { expect_plain_lanes(noise(3, u8(softness)), u8(softness)) }
}

test "the largest sums fit in their lanes" {
  expect_plain_lanes(List.filled(5, [u8(255); lanes]), 255)
}
