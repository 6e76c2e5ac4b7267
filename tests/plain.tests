// The plain version, which adds up each window afresh. It's written from README.md, and must share
// no code with the package.

pub fn box_widths(softness: Int) -> [Int; 3] {
  if softness == 0 { return [1, 1, 1] }
  if softness == 1 { return [1, 1, 3] }
  if softness % 2 == 1 { return [softness, softness, softness] }
  [softness - 1, softness + 1, softness + 1]
}

// Returns the nearest whole number to a / b. Each b here is odd, so there are no ties.
fn rounded(a: Int, b: Int) -> u8 { u8((2 * a + b) / (2 * b)) }

// Returns the index that `i` shows in a line that has a mirror at each end.
fn mirrored(i: Int, size: Int) -> Int {
  turn = i.floor_mod(2 * size)
  if turn < size { turn } else { 2 * size - 1 - turn }
}

fn box(line: [u8], width: Int) -> List<u8> {
  List.filled_by(line.size, center => {
    var sum = 0
    for i in center - width / 2..=center + width / 2 { sum += line[mirrored(i, line.size)] }
    rounded(sum, width)
  })
}

pub fn blurred_line(line: [u8], softness: u8) -> List<u8> {
  [first, second, third] = box_widths(softness)
  box(box(box(line, first), second), third)
}

// Blurs every column and then every row, of a picture that has `depth` bytes to a pixel.
pub fn blurred(pixels: [u8], width: Int, height: Int, depth: Int, softness: u8) -> List<u8> {
  var out = copy pixels
  for channel in 0..depth {
    for x in 0..width {
      column = List.filled_by(height, y => out[(y * width + x) * depth + channel])
      for y, byte in blurred_line(column, softness) {
        out[(y * width + x) * depth + channel] = byte
      }
    }

    for y in 0..height {
      row = List.filled_by(width, x => out[(y * width + x) * depth + channel])
      for x, byte in blurred_line(row, softness) { out[(y * width + x) * depth + channel] = byte }
    }
  }

  out
}
