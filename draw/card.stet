// A card, and the *shapes* of it and its shadows, which are rectangles with rounded corners.

import ../blur/vectors { row_pixels }
import ./arc

// An offset and a length have 32 bits, so that the square of a distance fits in an Int.
pub type Offset = Int where -(1 << 31) <= it < 1 << 31
pub type Length = Int where 0 <= it < 1 << 31

// x and y are the top left pixel. A corner radius beyond half of the shorter side counts as that
// half, rounded down.
pub data Card { x: Offset, y: Offset, width: Length, height: Length, corner_radius: Length = 0 }

// A shadow's shape may be larger than any card by its spread, and lie farther out by its offsets.
internal data Shape {
  x: Int where -(1 << 33) <= it <= 1 << 33,
  y: Int where -(1 << 33) <= it <= 1 << 33,
  width: Int where 0 <= it <= longest_shape,
  height: Int where 0 <= it <= longest_shape,
  radius: arc.Depth,
} where 2 * radius <= min(width, height)

internal const longest_shape = (1 << 31) + 2 * arc.largest_spread

internal type Margin = Int where -arc.largest_spread <= it <= arc.largest_spread

// A column or row of any image, card or shadow. The range spares sums of these their guards.
internal type Place = Int where -(1 << 57) <= it <= 1 << 57

// The columns or rows from `start` up to but not including `end`.
internal data Span { start: Place, end: Place } where start <= end

internal fn Span.size(self) -> Int { @end - @start }

internal fn Span.has(self, at: Int) -> Bool { @start <= at < @end }

internal fn Span.holds(self, inner: Span) -> Bool { @start <= inner.start and inner.end <= @end }

// Returns how many steps outside the span a column or row is, or 0 if it's inside.
internal fn Span.distance_to(self, at: Int) -> Int { max(0, max(@start - at, at + 1 - @end)) }

internal fn Span.meets(self, other: Span) -> Bool { @start < other.end and other.start < @end }

// Returns a tile's worth of the span from `start` on, or as much as is left.
internal fn Span.tile_from(self, start: Int) -> Span {
  Span { start, end: min(start + row_pixels, @end) }
}

internal fn Span.grown(self, margin: Size) -> Span {
  Span { start: @start - margin, end: @end + margin }
}

// Returns the part that's inside the bounds. Even if it's empty, it lies within them.
internal fn Span.inside(self, bounds: Span) -> Span {
  Span { start: @start.clamp(bounds.start, bounds.end), end: @end.clamp(bounds.start, bounds.end) }
}

// Returns the parts that come before and after an inner span.
internal fn Span.around(self, inner: Span) -> [Span; 2] {
  [Span { start: @start, end: inner.start }, Span { start: inner.end, end: @end }]
}

internal fn Shape.is_empty(self) -> Bool { @width == 0 or @height == 0 }

internal fn Shape.columns(self) -> Span { Span { start: @x, end: @x + @width } }

internal fn Shape.rows(self) -> Span { Span { start: @y, end: @y + @height } }

// Returns the columns between the corners.
internal fn Shape.straight_columns(self) -> Span {
  Span { start: @x + @radius, end: @x + @width - @radius }
}

internal fn Shape.straight_rows(self) -> Span {
  Span { start: @y + @radius, end: @y + @height - @radius }
}

internal fn Card.radius(self) -> arc.Depth { min(@corner_radius, min(@width, @height) / 2) }

internal fn Card.shape(self) -> Shape {
  Shape { x: @x, y: @y, width: @width, height: @height, radius: @radius() }
}

// Moves each side outward by the margin, or inward if that's negative.
internal fn Card.grown(self, margin: Margin) -> Shape {
  spec remains = @width > 0 and @height > 0 and min(@width, @height) + 2 * margin > 0

  claim remains == not result.is_empty()
  claim if remains {
    result.columns() == Span { start: @x - margin, end: @x + @width + margin }
      and result.rows() == Span { start: @y - margin, end: @y + @height + margin }
  }

  // A round corner keeps its center until it has shrunk away, however thin the card is. One that
  // was given no radius stays square.
  claim if remains and @corner_radius > 0 and @radius() + margin > 0 {
    result.straight_columns() == @straight_columns() and result.straight_rows() == @straight_rows()
  } else {
    result.radius == 0
  }

  if @width == 0 or @height == 0 { return @shape() }

  Shape {
    x: @x - margin,
    y: @y - margin,
    width: max(0, @width + 2 * margin),
    height: max(0, @height + 2 * margin),
    radius: if @corner_radius == 0 { 0 } else { max(0, @radius() + margin) },
  }
}

internal fn Card.columns(self) -> Span { @shape().columns() }

internal fn Card.rows(self) -> Span { @shape().rows() }

internal fn Card.straight_columns(self) -> Span { @shape().straight_columns() }

internal fn Card.straight_rows(self) -> Span { @shape().straight_rows() }

// Whether a pixel is in the card's rectangle.
internal spec fn Card.encloses(self, x: Int, y: Int) -> Bool {
  @x <= x < @x + @width and @y <= y < @y + @height
}

// Whether a pixel is in the card's rectangle, with its center less than half a pixel outside any
// corner's arc. Lengths here are in half pixels.
pub spec fn Card.touches(self, x: Int, y: Int) -> Bool {
  radius = min(@corner_radius, min(@width, @height) / 2)
  across = max(0, (2 * (x - @x) + 1 - @width).abs() - (@width - 2 * radius))
  down = max(0, (2 * (y - @y) + 1 - @height).abs() - (@height - 2 * radius))
  @x <= x < @x + @width
    and @y <= y < @y + @height
    and across * across + down * down < (2 * radius + 1) * (2 * radius + 1)
}

// Whether a pixel is in the card's rectangle, with its center at least half a pixel inside any
// corner's arc. Like `touches`, this shares nothing with the code.
pub spec fn Card.surrounds(self, x: Int, y: Int) -> Bool {
  radius = min(@corner_radius, min(@width, @height) / 2)
  across = max(0, (2 * (x - @x) + 1 - @width).abs() - (@width - 2 * radius))
  down = max(0, (2 * (y - @y) + 1 - @height).abs() - (@height - 2 * radius))
  @encloses(x, y) and across * across + down * down <= (2 * radius - 1) * (2 * radius - 1)
}

// How many columns or rows beyond the straight part of a side a pixel is, or 0 if it's in that.
internal spec fn depth(at: Int, start: Int, size: Int, radius: Int) -> Int {
  max(0, max(start + radius - at, at + 1 - (start + size - radius)))
}

// What `coverage` returns, for a pixel at any distance.
internal spec fn Shape.plain_coverage(self, x: Int, y: Int) -> u8 {
  opaque

  claim result == 0 or (@x <= x < @x + @width and @y <= y < @y + @height)

  (column, row) = (depth(x, @x, @width, @radius), depth(y, @y, @height, @radius))
  proof arc.bound_extent(column, row)
  arc.plain_coverage(@radius, column, row)
}

internal fn Shape.coverage(self, x: Int, y: Int) -> u8 {
  claim never panics
  claim terminates
  claim result == @plain_coverage(x, y)

  if not @columns().has(x) or not @rows().has(y) { return 0 }

  arc.coverage(@radius, @straight_columns().distance_to(x), @straight_rows().distance_to(y))
}

pub spec fn Card.plain_coverage(self, x: Int, y: Int) -> u8 { @shape().plain_coverage(x, y) }

// Returns how much of a pixel the card covers, from 0 for none to 255 for all. In a corner, that
// falls evenly as the pixel's center goes from half a pixel inside the arc to half a pixel outside.
pub fn Card.coverage(self, x: Int, y: Int) -> u8 {
  claim never panics
  claim terminates
  claim result == @plain_coverage(x, y)
  claim @touches(x, y) or result == 0
  claim if @surrounds(x, y) { result == 255 }

  @shape().coverage(x, y)
}

pub proof fn covers_only_what_it_touches(card: Card, x: Int, y: Int) {
  claim card.touches(x, y) or card.plain_coverage(x, y) == 0

  radius = card.radius()
  column = depth(x, card.x, card.width, radius)
  row = depth(y, card.y, card.height, radius)
  if column > 0 and row > 0 { arc.compare_extent(column, row, radius + 1) }
}

// Whether a column or row is at least as near to a side's middle as another is.
internal spec fn Span.is_nearer(self, inner: Int, outer: Int) -> Bool {
  (2 * inner + 1 - @start - @end).abs() <= (2 * outer + 1 - @start - @end).abs()
}

// Coverage never falls on the way in to the middle. So it's also the same in a mirror image.
internal proof fn coverage_grows_inward(shape: Shape, x: Int, y: Int, inner_x: Int, inner_y: Int) {
  claim if shape.columns().is_nearer(inner_x, x) and shape.rows().is_nearer(inner_y, y) {
    shape.plain_coverage(x, y) <= shape.plain_coverage(inner_x, inner_y)
  } by {
    arc.extent_grows_outward(
      depth(inner_x, shape.x, shape.width, shape.radius),
      depth(inner_y, shape.y, shape.height, shape.radius),
      depth(x, shape.x, shape.width, shape.radius),
      depth(y, shape.y, shape.height, shape.radius),
    )
  }
}

// Returns columns that the card covers completely in all of the given rows.
internal fn Card.solid_columns(self, rows: Span) -> Span {
  claim every y in rows.start..rows.end {
    every x in result.start..result.end { @plain_coverage(x, y) == 255 }
  }

  // Only the corners are left out.
  claim if @rows().holds(rows) { result.holds(@straight_columns()) }

  if @straight_rows().holds(rows) { return @columns() }
  if @rows().holds(rows) { return @straight_columns() }
  Span { start: 0, end: 0 }
}

// Whether some columns and rows lie between the corners, where no pixel is covered only in part.
internal fn Card.is_straight(self, columns: Span, rows: Span) -> Bool {
  claim every y in rows.start..rows.end {
    every x in columns.start..columns.end {
      if result { @plain_coverage(x, y) == 0 or @plain_coverage(x, y) == 255 }
    }
  }

  @straight_columns().holds(columns) or @straight_rows().holds(rows)
}

// Returns the columns where the left and the right arc cross one of the corners' rows.
internal fn Card.rim_columns(self, y: Int) -> [Span; 2] {
  proved require @rows().has(y), not @straight_rows().has(y)
  claim never panics
  claim result[0].end <= result[1].start
  claim every x in @x..@x + @width {
    if 0 < @plain_coverage(x, y) < 255 { result[0].has(x) or result[1].has(x) }
  }

  (solid, touched) = arc.crossing(@radius(), @straight_rows().distance_to(y))
  @straight_columns().grown(touched).around(@straight_columns().grown(solid))
}
