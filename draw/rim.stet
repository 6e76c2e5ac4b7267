// A card's *rim* is the pixels along its corners that it covers only in part.

import ./card { Card, Span }
import ./masks
import ./paint

// `at` is where the pixel's bytes start in the image.
data RimPixel { at: Size, coverage: u8, kept: [u8; 4] }

// Keeps a second color for each of the rim's pixels that's in the image.
internal type Rim { pixels: List<RimPixel> }

// Starts by keeping the image's own colors.
internal fn Rim.new(image: [u8], width: Size, height: Size, card: Card) -> Rim {
  require image.size == 4 * width * height

  var rim = Rim { pixels: [] }
  columns = card.columns().inside(Span { start: 0, end: width })
  rows = card.rows().inside(Span { start: 0, end: height })
  if columns.size() == 0 { return rim }

  // An arc crosses about two pixels for each of its rows, so the list seldom has to grow.
  rim.pixels.reserve(8 * min(card.radius(), rows.size()))
  for y in rows.start..rows.end {
    if card.straight_rows().has(y) { continue }
    [left, right] = card.rim_columns(y)
    rim.add_run(image, width, card, left.inside(columns), y)
    rim.add_run(image, width, card, right.inside(columns), y)
  }

  rim
}

inline fn Rim.add_run(edit self, image: [u8], width: Size, card: Card, columns: Span, y: Int) {
  for x in columns.start..columns.end {
    at = 4 * (y * width + x)
    @pixels.push(RimPixel { at, coverage: masks.coverage_at(card, x, y), kept: load(image, at) })
  }
}

// Trades the kept colors for the image's.
internal fn Rim.swap_with(edit self, edit image: [u8]) {
  for edit pixel in @pixels {
    shown = load(image, pixel.at)
    store(edit image, pixel.at, pixel.kept)
    pixel.kept = shown
  }
}

// Mixes the kept colors into the image, by the card's coverage.
internal simd fn Rim.lay_over(self, edit image: [u8]) {
  for pixel in @pixels {
    var color = load(image, pixel.at)
    for k in 0..4 {
      color[k] = paint.mix(color[k], pixel.kept[k], pixel.coverage)
    }

    store(edit image, pixel.at, color)
  }
}

inline fn load(image: [u8], at: Size) -> [u8; 4] { image.load_le32(at).le_bytes() }

inline fn store(edit image: [u8], at: Size, color: [u8; 4]) {
  image.store_le32(at, color.load_le32(0))
}
