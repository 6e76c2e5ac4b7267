// How an outer shadow and an inset one differ. The code that draws a shadow is the same for both,
// and gets each difference from here.

import ./card { Card, Margin, Shape, Span }
import ./paint { mix_lane }
import ./silhouette { Silhouette }

// An outer shadow is its blurred shape, wherever the card isn't. An inset one is all that its
// blurred shape leaves out, wherever the card is.
internal type Kind = outer | inset

// Returns how far a spread moves the shape's sides outward.
internal fn Kind.margin(self, spread: Margin) -> Margin {
  match self {
    :outer => spread
    :inset => -spread
  }
}

// Returns the columns and rows where the shadow may show, after a blur of the given reach.
internal inline fn Kind.bounds(self, card: Card, shape: Shape, reach: Size) -> (Span, Span) {
  match self {
    :outer if shape.is_empty() => (shape.columns(), shape.rows())
    :outer => (shape.columns().grown(reach), shape.rows().grown(reach))
    :inset => (card.columns(), card.rows())
  }
}

// Whether a shadow may be drawn on some columns and rows. An inset one stays in its card's
// rectangle.
internal spec fn Kind.may_draw_on(self, card: Card, columns: Span, rows: Span) -> Bool {
  self is :outer or (card.columns().holds(columns) and card.rows().holds(rows))
}

// Returns the silhouette's rows without their *fringe*, where an outer shadow is no more than
// `faint`. An inset shadow is strongest there, so it has none.
internal inline fn Kind.rows_inside_fringe(self, silhouette: Silhouette, faint: u8) -> Span {
  proved require silhouette.is_plain()

  match self {
    :outer => silhouette.strong_rows(faint)
    :inset => silhouette.rows
  }
}

// Returns the silhouette's columns without those that are in the fringe in all of the given rows.
internal inline fn Kind.columns_inside_fringe(
  self,
  silhouette: Silhouette,
  rows: Span,
  faint: u8,
) -> Span {
  proved require silhouette.is_plain(), silhouette.rows.holds(rows), rows.size() > 0

  match self {
    :outer => silhouette.strong_columns(rows, faint)
    :inset => silhouette.columns
  }
}

// Returns the columns of the *middle* in some rows, where the card hides an outer shadow, and an
// inset one is no more than `faint`.
internal inline fn Kind.middle(
  self,
  card: Card,
  silhouette: Silhouette,
  rows: Span,
  faint: u8,
) -> Span {
  proved require silhouette.is_plain(), silhouette.rows.holds(rows), rows.size() > 0, faint < 255

  match self {
    :outer => card.solid_columns(rows)
    :inset => silhouette.full_columns(rows, faint)
  }
}

// Returns about how many pixels of some columns and rows are in the middle.
internal inline fn Kind.middle_size(
  self,
  card: Card,
  shape: Shape,
  reach: Size,
  columns: Span,
  rows: Span,
) -> Int {
  (middle, lost) = match self {
    :outer => (card.shape(), 0)
    :inset => (shape, 2 * reach)
  }

  (across, down) = (middle.columns().inside(columns), middle.rows().inside(rows))
  max(0, across.size() - lost) * max(0, down.size() - lost)
}

// Whether the card's edge may cut off some of the shadow in a tile.
internal inline fn Kind.may_be_cut(self, card: Card, columns: Span, rows: Span) -> Bool {
  match self {
    :outer => columns.meets(card.columns()) and rows.meets(card.rows())
    :inset => not card.solid_columns(rows).holds(columns)
  }
}

// Returns the shadow's strength at a pixel, given its blurred shape's.
internal inline fn Kind.strength(self, blurred: u16) -> u16 {
  require blurred <= 255

  match self {
    :outer => blurred
    :inset => 255 - blurred
  }
}

// Returns as much of a pixel's strength as the card lets show, given the card's coverage of it.
internal inline fn Kind.cut(self, strength: u16, coverage: u16) -> u16 {
  match self {
    :outer => mix_lane(strength, 0, coverage)
    :inset => mix_lane(0, strength, coverage)
  }
}

// Whether a sharp shadow is tucked behind the card's edge at a pixel. Its strength is enough to
// tell, since that comes straight from its shape's coverage.
internal inline fn Kind.is_tucked(self, strength: u16, coverage: u16) -> Bool {
  match self {
    :outer => strength <= coverage
    :inset => 255 - strength >= coverage
  }
}
