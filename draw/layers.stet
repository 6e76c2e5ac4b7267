// Draws a card's glass over its *ground*, which is the image with the card's shadows on it.

import ../blur/sites { Site, site_of }
import ./card { Card }
import ./paint { Color, mixed }
import ./panel { Frost }
import ./rim { Rim }
import ./shadow as shading { Shadow }

// The plain version: what a card and its shadows make of a byte, given the blurred one.
pub spec fn layered(
  card: Card,
  tint: Color,
  shadows: [Shadow],
  site: Site,
  under: u8,
  blurred: u8,
) -> u8 {
  glass = mixed(blurred, tint.channel(site.channel), tint.alpha)
  mixed(ground(card, shadows, site, under), glass, card.plain_coverage(site.x, site.y))
}

// A byte with each shadow laid over it, as if the card covered none of its pixel.
pub spec fn ground(card: Card, shadows: [Shadow], site: Site, under: u8) -> u8 {
  top = shadows.last() else return under
  mixed(
    ground(card, shadows[..shadows.size - 1], site, under),
    top.color.channel(site.channel),
    top.weight(card, site.x, site.y),
  )
}

// What a call of `cast_shadow` for each shadow makes of a byte.
pub spec fn shaded_in_turn(card: Card, shadows: [Shadow], site: Site, under: u8) -> u8 {
  top = shadows.last() else return under
  shading.shaded(
    top,
    card,
    :smooth,
    site,
    shaded_in_turn(card, shadows[..shadows.size - 1], site, under),
  )
}

// Only the rim's pixels need both a glass and a ground. So each layer is drawn in place with a hard
// edge, while the rim keeps the other, and then the two are mixed once.
pub fn draw(
  edit pixels: [u8],
  width: Size,
  height: Size,
  card: Card,
  frost: Frost,
  shadows: [Shadow],
) {
  require pixels.size == 4 * width * height
  claim every j in 0..pixels.size {
    site = site_of(j, 4 * width, 0)
    blurred = panel.blurred_beneath(old pixels, width, height, card, frost.softness, site)
    pixels[j] == layered(card, frost.tint, shadows, site, (old pixels)[j], blurred)
  }

  // With no shadows, the image is the ground already.
  if shadows.is_empty() {
    panel.draw(edit pixels, width, height, card, :smooth, frost)
    return
  }

  var rim = Rim(pixels, width, height, card)
  panel.draw(edit pixels, width, height, card, :covered, frost)
  rim.swap_with(edit pixels)
  spec unshaded = pixels
  for i, shadow in shadows {
    invariant every j in 0..pixels.size {
      site = site_of(j, 4 * width, 0)
      is_hidden = card.plain_coverage(site.x, site.y) == 255
      pixels[j]
        == if is_hidden { unshaded[j] } else { ground(card, shadows[..i], site, (old pixels)[j]) }
    }

    shading.draw(edit pixels, width, height, card, :bare, shadow)
  }

  rim.lay_over(edit pixels)
}

pub proof fn opaque_shadow_hides(card: Card, shadows: [Shadow], site: Site, under: u8) {
  require any shadow in shadows { shadow.weight(card, site.x, site.y) == 255 }
  claim ground(card, shadows, site, under) == ground(card, shadows, site, 0)
  claim if site.channel == 3 { ground(card, shadows, site, under) == 255 }

  if shadows[shadows.size - 1].weight(card, site.x, site.y) < 255 {
    opaque_shadow_hides(card, shadows[..shadows.size - 1], site, under)
  }
}

pub proof fn when_shaded_in_turn(card: Card, shadows: [Shadow], site: Site, under: u8) {
  spec coverage = card.plain_coverage(site.x, site.y)
  spec shaded = shaded_in_turn(card, shadows, site, under)

  claim if coverage == 255 { shaded == under }
  claim if coverage == 0 { shaded == ground(card, shadows, site, under) }

  if shadows.size > 0 {
    when_shaded_in_turn(card, shadows[..shadows.size - 1], site, under)
  }
}

pub proof fn ground_stays_premultiplied(
  card: Card,
  shadows: [Shadow],
  site: Site,
  under: u8,
  alpha: u8,
) {
  require under <= alpha
  claim ground(card, shadows, site, under)
    <= ground(card, shadows, Site { ..site, channel: 3 }, alpha)

  if shadows.size > 0 {
    ground_stays_premultiplied(card, shadows[..shadows.size - 1], site, under, alpha)
  }
}
