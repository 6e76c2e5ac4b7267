test "whole numbers give what the formula does in floats" {
  radius = each(1, 2, 3, 24, 128, 129, 500)
  for column in 1..=radius {
    for row in 1..=radius {
      (across, down) = (F64(column) - 0.5, F64(row) - 0.5)
      share = F64(radius) + 0.5 - (across * across + down * down).sqrt()
      expect F64(coverage(radius, column, row)) == (255.0 * share.clamp(0.0, 1.0)).round()
    }
  }
}
