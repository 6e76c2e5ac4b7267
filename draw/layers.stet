// Draws a card's *glass*, which has its inset shadows on it, over its *ground*, which is the image
// with its outer shadows on it.

part layers_plain

import ../blur/sites { Site, site_of }
import ./card { Card }
import ./caster
import ./masks { Edge }
import ./paint { Color, mixed }
import ./panel { Frost }
import ./rim { Rim }
import ./shadow as shading { Shadow }

// Only the rim's pixels need both a glass and a ground. So each layer is drawn in place with a hard
// edge, while the rim keeps the other, and then the two are mixed once.
pub fn draw(
  edit pixels: [u8],
  width: Size,
  height: Size,
  card: Card,
  frost: Frost,
  shadows: [Shadow],
) {
  require pixels.size == 4 * width * height

  // Each layer claims for itself that it ends and never panics.
  // Otherwise `stet prove` takes minutes longer.
  claim never panics
  claim terminates

  claim every j in 0..pixels.size {
    site = site_of(j, 4 * width, 0)
    blurred = panel.saturated_beneath(old pixels, width, height, card, frost, site)
    pixels[j] == layered(card, frost.tint, shadows, site, (old pixels)[j], blurred)
  }

  // With no shadows, the image is the ground already.
  if shadows.is_empty() {
    panel.draw(edit pixels, width, height, card, :smooth, frost)
    return
  }

  var rim = Rim(pixels, width, height, card)
  panel.draw(edit pixels, width, height, card, :covered, frost)
  stack(edit pixels, width, height, card, shadows, inset: true)
  rim.swap_with(edit pixels)
  stack(edit pixels, width, height, card, shadows, inset: false)
  rim.lay_over(edit pixels)
}

// Draws the shadows of one kind, in full on every pixel where any of them would show.
fn stack(edit pixels: [u8], width: Size, height: Size, card: Card, shadows: [Shadow], inset: Bool) {
  spec hiding = if inset { 0 } else { 255 }

  require pixels.size == 4 * width * height
  claim never panics
  claim terminates
  claim every j in 0..pixels.size {
    (site, under) = (site_of(j, 4 * width, 0), (old pixels)[j])
    is_hidden = card.plain_coverage(site.x, site.y) == hiding
    pixels[j] == if is_hidden { under } else { stacked(card, shadows, inset, site, under) }
  }

  edge: Edge = if inset { :covered } else { :bare }
  for i, shadow in shadows {
    invariant every j in 0..pixels.size {
      (site, under) = (site_of(j, 4 * width, 0), (old pixels)[j])
      is_hidden = card.plain_coverage(site.x, site.y) == hiding
      pixels[j] == if is_hidden { under } else { stacked(card, shadows[..i], inset, site, under) }
    }

    if shadow.inset == inset { caster.draw(edit pixels, width, height, card, edge, shadow) }
  }
}
