test "folding a span covers just what folding each of its runs does" {
  size = each(1, row_pixels)
  side = Span { start: -9, end: each(-9, -8, -7, 12, 31) }
  fold = Fold { side, first: each(-40, -11), level: each(-9, -2, 50) }
  for start in -14..36 {
    for end in start + 1..=36 {
      folded = List.filled_by(end - start, i => fold.folded(start + i, size))
      all = fold.all_folded(Span { start, end }, size)
      expect folded.min() == all.start and folded.max() == all.end - size
    }
  }
}
