// A card's *rim* is the pixels along its corners that it covers only in part.

import ../blur/sites { site_of }
import ./card { Card, Span }
import ./masks
import ./paint { mixed }

// Keeps a second color for each of the rim's pixels that's in the image. For the proofs, `snapshot`
// is the whole image that those colors came from.
internal type Rim { pixels: List<RimPixel>, pub readonly snapshot: ProofOnly<Snapshot> }
  claim @snapshot.is_listed(@pixels, @snapshot.bytes.size)

// `at` is where the pixel's bytes start in the image.
data RimPixel { at: Size, coverage: u8, kept: [u8; 4] }

// The whole of the image that a card is being drawn on, as it was at one moment.
internal spec data Snapshot { bytes: List<u8>, width: Size, card: Card }

// How much the card covers of a byte's pixel.
internal spec fn coverage_of(card: Card, width: Int, at: Int) -> u8 {
  opaque

  site = site_of(at, 4 * width, 0)
  card.plain_coverage(site.x, site.y)
}

internal spec fn Snapshot.coverage(self, at: Int) -> u8 { coverage_of(@card, @width, at) }

internal spec fn Snapshot.is_on_rim(self, at: Int) -> Bool { 0 < @coverage(at) < 255 }

// Whether the list has just the rim's pixels that come before byte `end`, in order.
spec fn Snapshot.is_listed(self, pixels: [RimPixel], end: Int) -> Bool {
  @is_gap(end_of(pixels, pixels.size), end)
    and every i in 0..pixels.size { @is_gap(end_of(pixels, i), pixels[i].at) and @has(pixels[i]) }
}

spec fn Snapshot.is_gap(self, start: Int, end: Int) -> Bool {
  start <= end and every j in start..end { not @is_on_rim(j) }
}

spec fn Snapshot.has(self, pixel: RimPixel) -> Bool {
  0 < pixel.coverage < 255 and pixel.at + 4 <= @bytes.size and every j in pixel.at..pixel.at + 4 {
    @coverage(j) == pixel.coverage and @bytes[j] == pixel.kept[j - pixel.at]
  }
}

// The byte after the first `count` of the pixels.
spec fn end_of(pixels: [RimPixel], count: Int) -> Int {
  if 0 < count <= pixels.size { pixels[count - 1].at + 4 } else { 0 }
}

// Starts by keeping the image's own colors.
internal fn Rim.new(image: [u8], width: Size, height: Size, card: Card) -> Rim {
  require image.size == 4 * width * height
  claim never panics
  claim terminates
  claim result.snapshot == Snapshot { bytes: image, width, card }

  snapshot: ProofOnly<Snapshot> = proof_only(Snapshot { bytes: image, width, card })
  columns = card.columns().inside(Span { start: 0, end: width })
  rows = card.rows().inside(Span { start: 0, end: height })
  if columns.size() == 0 { return Rim { pixels: [], snapshot } }

  // An arc crosses about two pixels for each of its rows, so the list seldom has to grow.
  var pixels = List<RimPixel>()
  pixels.reserve(8 * min(card.radius(), rows.size()))

  // None of the rim is below the card.
  prove every j in 4 * width * rows.end..image.size { not snapshot.is_on_rim(j) }

  for y in rows.start..rows.end {
    invariant snapshot.is_listed(pixels, 4 * width * y), pixels.size <= width * y

    proof locate_row(snapshot, y)
    if card.straight_rows().has(y) { continue }
    [left, right] = card.rim_columns(y)
    add_run(edit pixels, image, width, card, left.inside(columns), y)
    add_run(edit pixels, image, width, card, right.inside(columns), y)
  }

  Rim { pixels, snapshot }
}

proof fn locate_row(snapshot: Snapshot, y: Int) {
  require y >= 0, snapshot.width > 0

  spec first = 4 * snapshot.width * y

  claim every j in first..first + 4 * snapshot.width {
    snapshot.coverage(j) == snapshot.card.plain_coverage((j - first) / 4, y)
  }
}

// Lists the rim's pixels in some columns of row `y`.
inline fn add_run(
  edit pixels: List<RimPixel>,
  image: [u8],
  width: Size,
  card: Card,
  columns: Span,
  y: Int,
) {
  spec snapshot = Snapshot { bytes: image, width, card }
  spec first = 4 * width * y

  proved require card.columns().holds(columns), card.rows().has(y)
  proved require 0 <= columns.start,
    columns.end <= width,
    width > 0,
    y >= 0,
    first + 4 * width <= image.size
  proved require snapshot.is_listed(pixels, first + 4 * columns.start),
    pixels.size <= width * y + columns.start
  claim never panics
  claim snapshot.is_listed(pixels, first + 4 * columns.end), pixels.size <= width * y + columns.end

  proof locate_row(snapshot, y)
  for x in columns.start..columns.end {
    invariant snapshot.is_listed(pixels, first + 4 * x), pixels.size <= width * y + x

    (at, coverage) = (4 * width * y + 4 * x, masks.coverage_at(card, x, y))
    if 0 < coverage < 255 {
      pixels.push(RimPixel { at, coverage, kept: load(image, at) })
    }
  }
}

// Trades the kept colors for the image's.
internal fn Rim.swap_with(edit self, edit image: [u8]) {
  spec before = old @snapshot

  proved require image.size == @snapshot.bytes.size
  claim never panics
  claim @snapshot == Snapshot { ..before, bytes: old image }
  claim every j in 0..image.size {
    image[j] == if before.is_on_rim(j) { before.bytes[j] } else { (old image)[j] }
  }

  after: ProofOnly<Snapshot> = proof_only(Snapshot { ..@snapshot, bytes: image })
  for i, edit pixel in @pixels {
    // The pixels stay where they are, so the list is still the rim's once they have the new colors.
    invariant every done in 0..i {
      @pixels[done].at == (old @pixels)[done].at and after.has(@pixels[done])
    }

    invariant every j in 0..image.size {
      is_done = j < end_of(old @pixels, i) and before.is_on_rim(j)
      image[j] == if is_done { before.bytes[j] } else { (old image)[j] }
    }

    shown = load(image, pixel.at)
    store(edit image, pixel.at, pixel.kept)
    pixel.kept = shown
  }

  @snapshot = after
}

// Mixes the kept colors into the image, by the card's coverage.
internal simd fn Rim.lay_over(self, edit image: [u8]) {
  proved require image.size == @snapshot.bytes.size
  claim never panics
  claim @snapshot.is_laid(old image, image, image.size)

  for i, pixel in @pixels {
    invariant @snapshot.is_laid(old image, image, end_of(@pixels, i))

    var color = load(image, pixel.at)
    for k in 0..4 {
      color[k] = paint.mix(color[k], pixel.kept[k], pixel.coverage)
    }

    store(edit image, pixel.at, color)
  }
}

// Whether the rim has been mixed in before byte `end`, and nothing else has changed.
internal spec fn Snapshot.is_laid(self, before: [u8], after: [u8], end: Int) -> Bool {
  before.size == @bytes.size and after.size == @bytes.size and every j in 0..after.size {
    after[j]
      == if j < end and @is_on_rim(j) {
        mixed(before[j], @bytes[j], @coverage(j))
      } else {
        before[j]
      }
  }
}

inline fn load(image: [u8], at: Size) -> [u8; 4] {
  require at + 4 <= image.size
  claim every k in 0..4 { result[k] == image[at + k] }

  image.load_le32(at).le_bytes()
}

inline fn store(edit image: [u8], at: Size, color: [u8; 4]) {
  require at + 4 <= image.size
  claim every j in 0..image.size {
    image[j] == if at <= j < at + 4 { color[j - at] } else { (old image)[j] }
  }

  image.store_le32(at, color.load_le32(0))
}
