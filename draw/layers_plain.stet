// The plain version of a card with its shadows, and what follows from it. None of this runs.

part of layers

// The plain version: what a card and its shadows make of a byte, given the blurred and saturated
// one.
pub spec fn layered(
  card: Card,
  tint: Color,
  shadows: [Shadow],
  site: Site,
  under: u8,
  blurred: u8,
) -> u8 {
  tinted = mixed(blurred, tint.channel(site.channel), tint.alpha)
  ground = stacked(card, shadows, false, site, under)
  glass = stacked(card, shadows, true, site, tinted)
  mixed(ground, glass, card.plain_coverage(site.x, site.y))
}

// A byte with each shadow of one kind laid over it in full, unless it's tucked behind the card.
pub spec fn stacked(card: Card, shadows: [Shadow], inset: Bool, site: Site, under: u8) -> u8 {
  top = shadows.last() else return under
  below = stacked(card, shadows[..shadows.size - 1], inset, site, under)
  if top.inset != inset or top.is_tucked(card, site.x, site.y) { return below }
  mixed(below, top.color.channel(site.channel), top.weight(card, site.x, site.y))
}

// What a call of `cast_shadow` for each shadow makes of a byte.
pub spec fn shaded_in_turn(card: Card, shadows: [Shadow], site: Site, under: u8) -> u8 {
  top = shadows.last() else return under
  shading.shaded(
    top,
    card,
    :smooth,
    site,
    shaded_in_turn(card, shadows[..shadows.size - 1], site, under),
  )
}

pub proof fn opaque_shadow_hides(card: Card, shadows: [Shadow], site: Site, under: u8) {
  spec ground = stacked(card, shadows, false, site, under)

  require any shadow in shadows {
    not shadow.inset and shadow.weight(card, site.x, site.y) == 255
  }

  // An opaque shadow is only tucked where the card hides the ground.
  require card.plain_coverage(site.x, site.y) < 255

  claim ground == stacked(card, shadows, false, site, 0)
  claim if site.channel == 3 { ground == 255 }

  top = shadows[shadows.size - 1]
  shading.when_tucked(top, card, site.x, site.y)
  if top.inset or top.weight(card, site.x, site.y) < 255 {
    opaque_shadow_hides(card, shadows[..shadows.size - 1], site, under)
  }
}

pub proof fn glass_stays_opaque(card: Card, shadows: [Shadow], site: Site) {
  require site.channel == 3
  claim stacked(card, shadows, true, site, 255) == 255

  if shadows.size > 0 { glass_stays_opaque(card, shadows[..shadows.size - 1], site) }
}

pub proof fn when_shaded_in_turn(card: Card, shadows: [Shadow], site: Site, under: u8) {
  spec coverage = card.plain_coverage(site.x, site.y)
  spec shaded = shaded_in_turn(card, shadows, site, under)

  claim if coverage == 255 { shaded == stacked(card, shadows, true, site, under) }
  claim if coverage == 0 { shaded == stacked(card, shadows, false, site, under) }

  if shadows.size > 0 {
    when_shaded_in_turn(card, shadows[..shadows.size - 1], site, under)
  }
}

pub proof fn ground_ignores_insets(card: Card, shadows: [Shadow], site: Site, under: u8) {
  claim stacked(card, shadows, false, site, under)
    == stacked(card, shadows.filter(shadow => not shadow.inset), false, site, under)

  if shadows.size > 0 {
    ground_ignores_insets(card, shadows[..shadows.size - 1], site, under)
  }
}

pub proof fn stack_ignores_tucked(
  card: Card,
  shadows: [Shadow],
  inset: Bool,
  site: Site,
  under: u8,
) {
  spec rest = shadows.filter(
    shadow => not shadow.has_no_size() and not shadow.is_tucked(card, site.x, site.y)
  )

  claim stacked(card, shadows, inset, site, under) == stacked(card, rest, inset, site, under)

  if shadows.last() is some(top) {
    stack_ignores_tucked(card, shadows[..shadows.size - 1], inset, site, under)
  }
}

// `under` is the site's pixel, and `color` and `alpha` are two of its bytes once it's blurred and
// saturated.
pub proof fn layers_stay_premultiplied(
  card: Card,
  tint: Color,
  shadows: [Shadow],
  site: Site,
  under: [u8; 4],
  color: u8,
  alpha: u8,
) {
  spec alpha_site = Site { ..site, channel: 3 }
  spec tinted = mixed(color, tint.channel(site.channel), tint.alpha)
  spec tinted_alpha = mixed(alpha, 255, tint.alpha)

  require 0 <= site.channel < 3, under[site.channel] <= under[3], tinted <= tinted_alpha

  claim layered(card, tint, shadows, site, under[site.channel], color)
    <= layered(card, tint, shadows, alpha_site, under[3], alpha)

  stack_stays_premultiplied(card, shadows, false, site, under[site.channel], under[3])
  stack_stays_premultiplied(card, shadows, true, site, tinted, tinted_alpha)
  paint.mix_keeps_order(
    stacked(card, shadows, false, site, under[site.channel]),
    stacked(card, shadows, true, site, tinted),
    stacked(card, shadows, false, alpha_site, under[3]),
    stacked(card, shadows, true, alpha_site, tinted_alpha),
    card.plain_coverage(site.x, site.y),
  )
}

proof fn stack_stays_premultiplied(
  card: Card,
  shadows: [Shadow],
  inset: Bool,
  site: Site,
  under: u8,
  alpha: u8,
) {
  require under <= alpha
  claim stacked(card, shadows, inset, site, under)
    <= stacked(card, shadows, inset, Site { ..site, channel: 3 }, alpha)

  if shadows.size > 0 {
    stack_stays_premultiplied(card, shadows[..shadows.size - 1], inset, site, under, alpha)
  }
}
