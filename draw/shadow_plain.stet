// The plain version of a shadow, and where it leaves a pixel as it was. None of this runs.

part of shadow

// Whether a pixel is within the blur's reach of an outer shadow's shape's rectangle.
pub spec fn Shadow.reaches(self, card: Card, x: Int, y: Int) -> Bool {
  reach = boxes.reach(@softness) + @spread
  card.x - reach <= x - @offset_x < card.x + card.width + reach
    and card.y - reach <= y - @offset_y < card.y + card.height + reach
}

// Whether a shadow has no softness, offset or spread.
pub spec fn Shadow.has_no_size(self) -> Bool {
  @softness == 0 and @offset_x == 0 and @offset_y == 0 and @spread == 0
}

// A sharp shadow is *tucked* behind its card's edge at a pixel where it doesn't get past that edge,
// outward or, if it's inset, inward. It draws nothing there.
pub spec fn Shadow.is_tucked(self, card: Card, x: Int, y: Int) -> Bool {
  opaque

  covered = @shape(card).plain_coverage(x - @offset_x, y - @offset_y)
  own = card.plain_coverage(x, y)
  @softness == 0 and if @inset { covered >= own } else { covered <= own }
}

internal spec fn Shadow.blurred_shape(self, card: Card, x: Int, y: Int) -> u8 {
  strength_at(@shape(card), @softness, x - @offset_x, y - @offset_y)
}

internal spec fn Shadow.strength(self, card: Card, x: Int, y: Int) -> u8 {
  blurred = @blurred_shape(card, x, y)
  if @inset { 255 - blurred } else { blurred }
}

// How opaque the shadow is at a pixel, if the card's edge cuts none of it off.
pub spec fn Shadow.weight(self, card: Card, x: Int, y: Int) -> u8 {
  mixed(0, @color.alpha, @strength(card, x, y))
}

// The plain version: what a shadow makes of a byte.
pub spec fn shaded(shadow: Shadow, card: Card, edge: Edge, site: Site, under: u8) -> u8 {
  opaque

  if shadow.is_tucked(card, site.x, site.y) { return under }

  (full, coverage) = (shadow.strength(card, site.x, site.y), card.plain_coverage(site.x, site.y))
  shown = if shadow.inset {
    mixed(0, full, edge.counted(coverage))
  } else {
    mixed(full, 0, edge.counted(coverage))
  }

  mixed(under, shadow.color.channel(site.channel), mixed(0, shadow.color.alpha, shown))
}

// A byte is unchanged if the card hides it, or the shadow doesn't reach it or is too faint there.
pub proof fn when_unshaded(shadow: Shadow, card: Card, edge: Edge, site: Site, under: u8) {
  spec is_hidden = card.plain_coverage(site.x, site.y) == if shadow.inset { 0 } else { 255 }
  spec is_unreached =
    not shadow.inset and (shadow.shape(card).is_empty() or not shadow.reaches(card, site.x, site.y))
  spec is_faint = shadow.color.alpha == 0 or shadow.strength(card, site.x, site.y) <= shadow.faint()

  claim if is_hidden or is_unreached or is_faint {
    shaded(shadow, card, edge, site, under) == under
  }

  if is_unreached {
    strength_ends(
      shadow.shape(card),
      shadow.softness,
      site.x - shadow.offset_x,
      site.y - shadow.offset_y,
    )
  }
}

// A sharp shadow's strength is enough to tell where it's tucked, and one of no size always is.
pub proof fn when_tucked(shadow: Shadow, card: Card, x: Int, y: Int) {
  spec full = shadow.strength(card, x, y)
  spec own = card.plain_coverage(x, y)

  claim shadow.is_tucked(card, x, y)
    == (shadow.softness == 0 and if shadow.inset { 255 - full >= own } else { full <= own })
  claim if shadow.has_no_size() { shadow.is_tucked(card, x, y) }

  strength.sharp_strength_is_coverage(shadow.shape(card), x - shadow.offset_x, y - shadow.offset_y)
}
