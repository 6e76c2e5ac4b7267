// Soft shadows and frosted panels for an interface's cards.
//
// Each effect has a softness from 0 to 255, which is about twice the standard deviation of its blur
// in pixels, like the blur radius of a CSS box-shadow.
//
// The claims compare each call with a *plain version*, which adds up each window afresh. That's in
// frost_plain.stet, along with the other words that they use.

pub module

part frost_plain, frost_proofs

import ./blur/plane { Layout, Picture }
import ./blur/sites { Site }
import ./draw/card as cards
import ./draw/caster
import ./draw/layers
import ./draw/paint
import ./draw/panel
import ./draw/saturation
import ./draw/shadow as shading

pub type Card = cards.Card
pub type Offset = cards.Offset
pub type Length = cards.Length
pub type Color = paint.Color
pub type Frost = panel.Frost
pub type Saturation = saturation.Saturation
pub type Shadow = shading.Shadow
pub type Spread = shading.Spread

// Rows from the top down, with nothing between them. A pixel is four bytes: red, green, blue and
// alpha, with the first three premultiplied by the alpha. That's plain RGBA if it's opaque.
pub data Image { width: Size, height: Size, pixels: List<u8> }
  where pixels.size == 4 * width * height

pub fn Image.filled(width: Size, height: Size, color: Color) -> Image {
  claim result.width == width, result.height == height, result.is_flat()

  // Each byte is the nearest to its channel's share of the alpha.
  claim every j in 0..result.pixels.size {
    -127 <= 255 * result.pixels[j] - color.channel(j % 4) * color.alpha <= 127
  }

  pixel = color.opaque().map(channel => paint.mix(0, channel, color.alpha))
  Image { width, height, pixels: List.filled_by(4 * width * height, i => pixel[i % 4]) }
}

pub fn Image.pixel(self, x: Size, y: Size) -> [u8; 4] {
  require x < @width, y < @height

  at = 4 * (y * @width + x)
  [@pixels[at], @pixels[at + 1], @pixels[at + 2], @pixels[at + 3]]
}

// Draws a frosted card over its outer shadows and under its inset ones. Of each kind, the last is
// on top. Unlike `frost_panel` and then `cast_shadow`, this leaves no fringe along the corners.
pub fn Image.draw_card(edit self, card: Card, frost: Frost, shadows: [Shadow]) {
  spec before = old self

  claim never panics
  claim terminates
  claim @width == old @width and @height == old @height

  // Every pixel matches the plain version.
  claim every y in 0..@height, x in 0..@width, channel in 0..4 {
    @pixel(x, y)[channel] == before.with_card(card, frost, shadows, Site { x, y, channel })
  } by {
    sites.locate_pixel(x, y, @width, @height)
  }

  // No background shows between an opaque card and an outer shadow that's opaque there. The pixel
  // is what it would be on a clear image, and it's opaque.
  claim every y in 0..@height, x in 0..@width, channel in 0..4 {
    on_clear = card_on_clear(card, frost.tint, shadows, Site { x, y, channel })
    if frost.tint.alpha == 255 and is_backed(card, shadows, x, y) {
      @pixel(x, y)[channel] == on_clear and @pixel(x, y)[3] == 255
    }
  }

  // Outside the card, a pixel is what the outer shadows alone would make it.
  claim every y in 0..@height, x in 0..@width, channel in 0..4 {
    (site, outer) = (Site { x, y, channel }, shadows.filter(shadow => not shadow.inset))
    card.touches(x, y) or @pixel(x, y)[channel] == before.with_shadows(card, outer, site)
  }

  // A pixel is the same without the shadows that have no size, or are tucked behind the card there.
  claim every y in 0..@height, x in 0..@width, channel in 0..4 {
    rest = shadows.filter(shadow => not shadow.has_no_size() and not shadow.is_tucked(card, x, y))
    @pixel(x, y)[channel] == before.with_card(card, frost, rest, Site { x, y, channel })
  }

  // Where the card covers all of a pixel or none, the separate calls give the same.
  claim every y in 0..@height, x in 0..@width, channel in 0..4 {
    separately = before.with_panel_and_shadows(card, frost, shadows, Site { x, y, channel })
    0 < card.coverage(x, y) < 255 or @pixel(x, y)[channel] == separately
  }

  // Saturation changes nothing at 100 or in a gray picture, and never changes an alpha.
  claim every y in 0..@height, x in 0..@width, channel in 0..4 {
    unsaturated = before.with_unsaturated_card(card, frost, shadows, Site { x, y, channel })
    if frost.saturation == 100 or before.is_gray() or channel == 3 {
      @pixel(x, y)[channel] == unsaturated
    }
  }

  // A premultiplied image stays so.
  claim if before.is_premultiplied() { @is_premultiplied() }

  layers.draw(edit @pixels, @width, @height, card, frost, shadows)
  proof when_card_is_drawn(before, card, frost, shadows)
  proof saturation_is_idle(before, card, frost)
}

// Blurs and saturates what's beneath the card, and lays the tint over it. The blur reads only the
// part of the card's rectangle that's in the image, as if there were a mirror along each side of
// that.
pub fn Image.frost_panel(edit self, card: Card, frost: Frost) {
  spec before = old self

  claim never panics
  claim terminates
  claim @width == old @width and @height == old @height

  // Every pixel matches the plain version.
  claim every y in 0..@height, x in 0..@width, channel in 0..4 {
    @pixel(x, y)[channel] == before.with_panel(card, frost, Site { x, y, channel })
  } by {
    sites.locate_pixel(x, y, @width, @height)
  }

  // No pixel outside the card changes.
  claim every y in 0..@height, x in 0..@width {
    card.touches(x, y) or @pixel(x, y) == before.pixel(x, y)
  }

  // Saturation changes nothing at 100 or in a gray picture, and never changes an alpha.
  claim every y in 0..@height, x in 0..@width, channel in 0..4 {
    unsaturated = before.with_unsaturated_panel(card, frost, Site { x, y, channel })
    if frost.saturation == 100 or before.is_gray() or channel == 3 {
      @pixel(x, y)[channel] == unsaturated
    }
  }

  // A premultiplied image stays so.
  claim if before.is_premultiplied() { @is_premultiplied() }

  panel.draw(edit @pixels, @width, @height, card, :smooth, frost)
  proof when_frosted(before, card, frost)
  proof saturation_is_idle(before, card, frost)
}

// Draws the shadow's blurred shape in its color. What the card itself covers is left alone, so that
// the shadow doesn't show through a frosted card. An inset shadow is the opposite: it's all that
// its blurred shape leaves out, and it's only drawn where the card is.
pub fn Image.cast_shadow(edit self, card: Card, shadow: Shadow) {
  spec before = old self

  claim never panics
  claim terminates
  claim @width == old @width and @height == old @height

  // Every pixel matches the plain version.
  claim every y in 0..@height, x in 0..@width, channel in 0..4 {
    @pixel(x, y)[channel] == before.with_shadow(card, shadow, Site { x, y, channel })
  } by {
    sites.locate_pixel(x, y, @width, @height)
  }

  // An outer shadow changes no pixel that the card covers fully, or that's beyond its reach.
  claim every y in 0..@height, x in 0..@width {
    if card.surrounds(x, y) or card.coverage(x, y) == 255 or not shadow.reaches(card, x, y) {
      shadow.inset or @pixel(x, y) == before.pixel(x, y)
    }
  }

  // An inset shadow changes no pixel outside the card.
  claim every y in 0..@height, x in 0..@width {
    if shadow.inset and not card.touches(x, y) { @pixel(x, y) == before.pixel(x, y) }
  }

  // A shadow of no size changes no pixel, and no sharp one does where it's tucked behind the card.
  claim every y in 0..@height, x in 0..@width {
    if shadow.has_no_size() or shadow.is_tucked(card, x, y) { @pixel(x, y) == before.pixel(x, y) }
  }

  // A premultiplied image stays so.
  claim if before.is_premultiplied() { @is_premultiplied() }

  caster.draw(edit @pixels, @width, @height, card, :smooth, shadow)
  proof when_shadow_is_cast(before, card, shadow)
}

// Blurs the whole image, as if there were a mirror along each border.
pub fn Image.blur(edit self, softness: u8) {
  spec before = old self

  claim never panics
  claim terminates
  claim @width == old @width and @height == old @height

  // Every pixel matches the plain version.
  claim every y in 0..@height, x in 0..@width, channel in 0..4 {
    @pixel(x, y)[channel] == before.plainly_blurred(softness, x, y, channel)
  } by {
    sites.locate_pixel(x, y, @width, @height)
  }

  // One flat color is unchanged.
  claim if before.is_flat() { @pixels == old @pixels }

  // A premultiplied image stays so.
  claim if before.is_premultiplied() { @is_premultiplied() }

  proof when_blurred(before, softness)
  if @width == 0 or @height == 0 or softness == 0 { return }

  layout = Layout { left: 0, width: @width, height: @height, stride: 4 * @width }
  plane.blur(edit @pixels, layout, softness, plane.Overwrite {})
}
