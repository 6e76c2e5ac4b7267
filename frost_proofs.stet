// Why the claims in frost.stet hold. Each call's code is proved to give the plain version's bytes,
// so each call has a lemma here that says what follows for those. None of this runs.

part of frost

proof fn when_card_is_drawn(image: Image, card: Card, frost: Frost, shadows: [Shadow]) {
  // No background shows.
  claim every y in 0..image.height, x in 0..image.width, channel in 0..4 {
    site = Site { x, y, channel }
    if frost.tint.alpha == 255 and is_backed(card, shadows, x, y) {
      image.with_card(card, frost, shadows, site) == card_on_clear(card, frost.tint, shadows, site)
        and (channel < 3 or image.with_card(card, frost, shadows, site) == 255)
    }
  } by {
    site = Site { x, y, channel }
    if is_backed(card, shadows, x, y) and card.plain_coverage(x, y) < 255 {
      layers.opaque_shadow_hides(card, shadows, site, image.byte(site))
    }

    if channel == 3 { layers.glass_stays_opaque(card, shadows, site) }
  }

  // Only outer shadows fall outside the card.
  claim every y in 0..image.height, x in 0..image.width, channel in 0..4 {
    (site, outer) = (Site { x, y, channel }, shadows.filter(shadow => not shadow.inset))
    card.touches(x, y)
      or image.with_card(card, frost, shadows, site) == image.with_shadows(card, outer, site)
  } by {
    (site, outer) = (Site { x, y, channel }, shadows.filter(shadow => not shadow.inset))
    cards.covers_only_what_it_touches(card, x, y)
    layers.ground_ignores_insets(card, shadows, site, image.byte(site))
    layers.when_shaded_in_turn(card, outer, site, image.byte(site))
  }

  // Tucked shadows make no difference.
  claim every y in 0..image.height, x in 0..image.width, channel in 0..4 {
    site = Site { x, y, channel }
    rest = shadows.filter(shadow => not shadow.has_no_size() and not shadow.is_tucked(card, x, y))
    image.with_card(card, frost, shadows, site) == image.with_card(card, frost, rest, site)
  } by {
    (site, tint) = (Site { x, y, channel }, frost.tint)
    tinted =
      paint.mixed(image.saturated_beneath(card, frost, site), tint.channel(channel), tint.alpha)

    // The ground ignores them.
    layers.stack_ignores_tucked(card, shadows, false, site, image.byte(site))

    // The glass ignores them.
    layers.stack_ignores_tucked(card, shadows, true, site, tinted)
  }

  // The separate calls only differ on the rim.
  claim every y in 0..image.height, x in 0..image.width, channel in 0..4 {
    site = Site { x, y, channel }
    0 < card.plain_coverage(x, y) < 255
      or image.with_card(card, frost, shadows, site)
        == image.with_panel_and_shadows(card, frost, shadows, site)
  } by {
    site = Site { x, y, channel }
    layers.when_shaded_in_turn(card, shadows, site, image.with_panel(card, frost, site))
  }

  // A premultiplied image stays so.
  claim every y in 0..image.height, x in 0..image.width, channel in 0..3 {
    if image.is_premultiplied() {
      image.with_card(card, frost, shadows, Site { x, y, channel })
        <= image.with_card(card, frost, shadows, Site { x, y, channel: 3 })
    }
  } by {
    (site, under) = (Site { x, y, channel }, image.pixel(x, y))
    if image.is_premultiplied() {
      picture_is_premultiplied(image, 0, channel)
      panel.frost_stays_premultiplied(image.picture(0), card, frost, site, under)
      color = image.saturated_beneath(card, frost, site)
      alpha = image.saturated_beneath(card, frost, Site { ..site, channel: 3 })
      layers.layers_stay_premultiplied(card, frost.tint, shadows, site, under, color, alpha)
    }
  }
}

proof fn when_frosted(image: Image, card: Card, frost: Frost) {
  // Nothing outside the card changes.
  claim every y in 0..image.height, x in 0..image.width {
    card.touches(x, y) or card.plain_coverage(x, y) == 0
  } by {
    cards.covers_only_what_it_touches(card, x, y)
  }

  // A premultiplied image stays so.
  claim every y in 0..image.height, x in 0..image.width, channel in 0..3 {
    if image.is_premultiplied() {
      image.with_panel(card, frost, Site { x, y, channel })
        <= image.with_panel(card, frost, Site { x, y, channel: 3 })
    }
  } by {
    if image.is_premultiplied() {
      (site, under) = (Site { x, y, channel }, image.pixel(x, y))
      picture_is_premultiplied(image, 0, channel)
      panel.frost_stays_premultiplied(image.picture(0), card, frost, site, under)
    }
  }
}

proof fn when_shadow_is_cast(image: Image, card: Card, shadow: Shadow) {
  // Nothing changes where the shadow is hidden, out of reach or tucked.
  claim every y in 0..image.height, x in 0..image.width, channel in 0..4 {
    site = Site { x, y, channel }
    is_unshown = if shadow.inset {
      not card.touches(x, y)
    } else {
      card.plain_coverage(x, y) == 255 or not shadow.reaches(card, x, y)
    }

    if is_unshown or shadow.has_no_size() or shadow.is_tucked(card, x, y) {
      image.with_shadow(card, shadow, site) == image.byte(site)
    }
  } by {
    site = Site { x, y, channel }
    cards.covers_only_what_it_touches(card, x, y)
    shading.when_unshaded(shadow, card, :smooth, site, image.byte(site))
  }

  // A premultiplied image stays so.
  claim every y in 0..image.height, x in 0..image.width, channel in 0..3 {
    if image.is_premultiplied() {
      image.with_shadow(card, shadow, Site { x, y, channel })
        <= image.with_shadow(card, shadow, Site { x, y, channel: 3 })
    }
  }
}

proof fn when_blurred(image: Image, softness: u8) {
  // A softness of 0 changes nothing.
  claim every y in 0..image.height, x in 0..image.width, channel in 0..4 {
    if softness == 0 {
      image.plainly_blurred(softness, x, y, channel) == image.pixel(x, y)[channel]
    }
  } by {
    plane.sharp_is_unchanged(image.picture(softness), Site { x, y, channel })
  }

  // One flat color is unchanged.
  claim every at in 0..image.pixels.size {
    if image.is_flat() {
      image.picture(softness).blurred(sites.site_of(at, 4 * image.width, 0)) == image.pixels[at]
    }
  } by {
    if image.is_flat() { flat_is_unchanged(image, softness, at) }
  }

  // A premultiplied image stays so.
  claim every y in 0..image.height, x in 0..image.width, channel in 0..3 {
    if image.is_premultiplied() {
      image.plainly_blurred(softness, x, y, channel) <= image.plainly_blurred(softness, x, y, 3)
    }
  } by {
    if image.is_premultiplied() {
      picture_is_premultiplied(image, softness, channel)
      plane.stays_premultiplied(image.picture(softness), Site { x, y, channel })
    }
  }
}

// Saturation changes nothing at 100 or in a gray picture, and never changes an alpha.
proof fn saturation_is_idle(image: Image, card: Card, frost: Frost) {
  claim every y in 0..image.height, x in 0..image.width, channel in 0..4 {
    site = Site { x, y, channel }
    if frost.saturation == 100 or image.is_gray() or channel == 3 {
      image.saturated_beneath(card, frost, site) == image.blurred_beneath(card, frost, site)
    }
  } by {
    picture_is_gray(image)
    panel.when_saturation_is_idle(image.picture(0), card, frost, Site { x, y, channel })
  }
}

proof fn flat_is_unchanged(image: Image, softness: u8, at: Int) {
  require image.width > 0, image.height > 0, image.is_flat(), 0 <= at < image.pixels.size

  spec site = sites.site_of(at, 4 * image.width, 0)
  spec picture = image.picture(softness)

  claim picture.blurred(site) == image.pixels[at]

  plane.flat_is_unchanged(picture, site, image.pixels[at])
}

proof fn picture_is_premultiplied(image: Image, softness: u8, channel: Int) {
  require image.width > 0, image.height > 0, image.is_premultiplied(), 0 <= channel < 3

  spec picture = image.picture(softness)

  claim picture.is_premultiplied(channel)
}

proof fn picture_is_gray(image: Image) {
  require image.width > 0, image.height > 0

  spec picture = image.picture(0)

  claim if image.is_gray() { picture.matches_red(1) and picture.matches_red(2) }
}
