// Blurs a strip of 64 columns of bytes from top to bottom, with one column in each vector lane.

import ./boxes { Divider, Radius }

// A row is one cache line, and a strip as tall as a screen fits in a core's own cache.
pub const lanes = 64

pub type Row = [u8; lanes]

// Blurs each column. The caller leaves a margin of `boxes.reach(softness)` rows above and below the
// picture, whose contents don't matter. The blurred picture ends up at the very start of `rows`.
pub fn blur(edit rows: [Row], softness: u8) {
  require rows.size > 2 * boxes.reach(softness)

  // A box turns mirrored rows into mirrored rows, so mirroring once serves all three boxes.
  mirror(edit rows, boxes.reach(softness))

  var size = rows.size
  for radius in boxes.radii(softness) {
    if radius > 0 { slide(edit rows[..size], radius) }
    size -= 2 * radius
  }
}

// Fills both margins with the picture's reflection. They grow together, so that where a margin is
// taller than the picture, it goes on to reflect the other margin.
simd fn mirror(edit rows: [Row], margin: Size) {
  require rows.size > 2 * margin

  end = rows.size - margin
  for i in 0..margin {
    rows[margin - 1 - i] = rows[margin + i]
    rows[end + i] = rows[end - 1 - i]
  }
}

// Replaces each row with the mean of the box that starts there, apart from the last 2 * radius,
// where no whole box starts. That works in place, since a row is replaced as it leaves the box.
simd fn slide(edit rows: [Row], radius: Radius) {
  require rows.size > 2 * radius

  // A sum is at most 255 * 255 + 128, so the wrapping operators never wrap. They only spare the
  // loop its guards.
  divider = Divider(radius)
  var sums = [divider.bias; lanes]
  for y in 0..2 * radius {
    for k in 0..lanes { sums[k] = sums[k] +% u16(rows[y][k]) }
  }

  for y in 0..rows.size - 2 * radius {
    var means = [u8(0); lanes]
    for k in 0..lanes { sums[k] = sums[k] +% u16(rows[y + 2 * radius][k]) }
    for k in 0..lanes { means[k] = u8.wrap(divider.mean(sums[k])) }
    for k in 0..lanes { sums[k] = sums[k] -% u16(rows[y][k]) }
    rows[y] = means
  }
}
