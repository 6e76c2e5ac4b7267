expect radii(0) == [0, 0, 0]
expect radii(9) == [4, 4, 4]
expect radii(10) == [4, 5, 5]
expect radii(255) == [127, 127, 127]

test "each step of softness reaches farther" {
  for softness in 0..255 { expect reach(u8(softness)) < reach(u8(softness + 1)) }
}

test "the standard deviation is within a third of a pixel of half the softness" {
  for softness in 0..=255 {
    variance = F64(radii(u8(softness)).sum(radius => radius * (radius + 1))) / 3.0
    expect (variance.sqrt() - F64(softness) / 2.0).abs() < 1.0 / 3.0
  }
}

test "a divider rounds every sum of every box to the nearest" {
  for radius in 0..=127 {
    width = 2 * radius + 1
    divider = Divider(radius)
    for sum in 0..=255 * width {
      expect Int(divider.mean(u16(sum) + divider.bias)) == (2 * sum + width) / (2 * width)
    }
  }
}
