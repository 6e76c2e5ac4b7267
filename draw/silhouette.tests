import ./card { Card }

test "what's beyond the blur's reach has no strength, and folds down to a single run" {
  shape = Shape { x: 0, y: 0, width: each(0, 30), height: 30, radius: 0 }

  // The blur reaches 11 pixels, and a tile goes 15 beyond its start.
  far = each(Span { start: -5000, end: -11 - 15 }, Span { start: 30 + 11, end: 5000 })
  corner = Silhouette(shape, 8, far, far).corner
  expect corner.columns.size() == row_pixels and corner.rows.size() == 1
  expect corner.bytes.all(byte => byte == 0)
}

test "a huge spread folds down to a single run" {
  shape = Card { x: 1600, y: 900, width: 300, height: 160, corner_radius: 24 }.grown(32767)
  corner = Silhouette(shape, 255, Span { start: 0, end: 1920 }, Span { start: 0, end: 1080 }).corner
  expect corner.columns.size() == row_pixels and corner.rows.size() == 1
  expect corner.get(corner.columns.start, corner.rows.start) == 255
}

test "a spread of 3000 from anywhere on a screen of 1920 x 1080 folds down to a single run" {
  card = Card { x: each(0, 1919), y: each(0, 1079), width: 1, height: 1, corner_radius: 1 }
  (columns, rows) = (Span { start: 0, end: 1920 }, Span { start: 0, end: 1080 })
  corner = Silhouette(card.grown(3000), 255, columns, rows).corner
  expect corner.columns.size() == row_pixels and corner.rows.size() == 1
}

test "all of a hairline's middle is full, so that it's skipped" {
  window = Card { x: 0, y: 0, width: 1600, height: 900, corner_radius: 12 }
  silhouette = Silhouette(window.grown(-1), 0, window.columns(), window.rows())
  expect silhouette.full_columns(Span { start: 16, end: 32 }, 0) == Span { start: 1, end: 1599 }
  expect silhouette.full_columns(Span { start: 0, end: 16 }, 0).size() == 0
}
