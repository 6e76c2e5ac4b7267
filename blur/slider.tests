import random
import /tests/plain

// Goes round and round some rows.
type Cycle { rows: List<Row>, taken: Size = 0 }

Cycle is Source {
  // The trait asks for these four, but only proofs use them.
  spec fn is_ready(self) -> Bool { false }
  spec fn lines(self) -> Lines { Lines { each: [] } }
  spec fn position(self) -> Int { @taken }
  spec fn is_same(self, other: Cycle) -> Bool { @rows == other.rows }

  fn next(edit self) -> Row {
    @taken += 1
    @rows[(@taken - 1) % @rows.size]
  }
}

// Blurs each column of a picture that has a mirror above and below it.
fn blurred(picture: [Row], softness: u8) -> List<Row> {
  var history = History(softness), source = Cycle { rows: picture + picture.reversed() }
  var slider = Slider.after_mirror(softness, edit history, edit source)
  expect source.taken == lag(softness)
  List.filled_by(picture.size, _ => pack(slider.slide(edit history, source.next())))
}

fn expect_plain_lanes(picture: [Row], softness: u8) {
  rows = blurred(picture, softness)
  for k in 0..lanes {
    expect rows.map(row => row[k]) == plain.blurred_line(picture.map(row => row[k]), softness)
  }
}

fn noise(height: Size, seed: u8) -> List<vectors.Row> {
  var rng = random.new(seed), rows = List.filled(height, [u8(0); lanes])
  for edit row in rows {
    for edit byte in row { byte = u8(rng.below(256)) }
  }

  rows
}

test "a bright row spreads into a bell" {
  var rows = List.filled(9, [u8(0); lanes])
  rows[4] = [243; lanes]
  expect blurred(rows, 3).map(row => row[0]) == [0, 9, 27, 54, 63, 54, 27, 9, 0]
}

type Height = Int where 1 <= it <= 40

test "each lane matches the plain version" (height: Height, softness: u8, seed: u8) {
  expect_plain_lanes(noise(height, seed), softness)
}

test "every softness matches the plain version, on a picture much shorter than its boxes" {
  for softness in 0..=255 { expect_plain_lanes(noise(3, u8(softness)), u8(softness)) }
}

test "the largest sums fit in their lanes" {
  expect_plain_lanes(List.filled(5, [u8(255); lanes]), 255)
}
