// Soft shadows and frosted panels for an interface's cards.
//
// Each effect has a softness from 0 to 255, which is about twice the standard deviation of its blur
// in pixels, like the blur radius of a CSS box-shadow.

pub module

import ./blur/plane { Layout, Picture }
import ./blur/sites { Site }
import ./draw/card as cards
import ./draw/layers
import ./draw/paint
import ./draw/panel
import ./draw/saturation
import ./draw/shadow as shading

pub type Card = cards.Card
pub type Offset = cards.Offset
pub type Length = cards.Length
pub type Color = paint.Color
pub type Frost = panel.Frost
pub type Saturation = saturation.Saturation
pub type Shadow = shading.Shadow
pub type Spread = shading.Spread

// Rows from the top down, with nothing between them. A pixel is four bytes: red, green, blue and
// alpha, with the first three premultiplied by the alpha. That's plain RGBA if it's opaque.
pub data Image { width: Size, height: Size, pixels: List<u8> }
  where pixels.size == 4 * width * height

pub fn Image.filled(width: Size, height: Size, color: Color) -> Image {
  claim result.width == width, result.height == height, result.is_flat()

  // Each byte is the nearest to its channel's share of the alpha.
  claim every j in 0..result.pixels.size {
    -127 <= 255 * result.pixels[j] - color.channel(j % 4) * color.alpha <= 127
  }

  pixel = color.opaque().map(channel => paint.mix(0, channel, color.alpha))
  Image { width, height, pixels: List.filled_by(4 * width * height, i => pixel[i % 4]) }
}

pub fn Image.pixel(self, x: Size, y: Size) -> [u8; 4] {
  require x < @width, y < @height

  at = 4 * (y * @width + x)
  [@pixels[at], @pixels[at + 1], @pixels[at + 2], @pixels[at + 3]]
}

spec fn Image.picture(self, softness: u8) -> Picture {
  require @width > 0, @height > 0

  Picture {
    pixels: @pixels,
    layout: Layout { left: 0, width: @width, height: @height, stride: 4 * @width },
    softness,
  }
}

// A byte of the plain version's blur, which adds up each window afresh.
pub spec fn Image.plainly_blurred(self, softness: u8, x: Int, y: Int, channel: Int) -> u8 {
  require 0 <= x < @width, 0 <= y < @height

  @picture(softness).blurred(Site { x, y, channel })
}

// Whether every pixel is the same as the first.
pub spec fn Image.is_flat(self) -> Bool {
  every j in 0..@pixels.size { @pixels[j] == @pixels[j % 4] }
}

// Whether each pixel's red, green and blue are the same.
pub spec fn Image.is_gray(self) -> Bool {
  every y in 0..@height {
    every x in 0..@width { @pixel(x, y)[0] == @pixel(x, y)[1] == @pixel(x, y)[2] }
  }
}

// Whether no channel is brighter than its pixel's alpha allows.
pub spec fn Image.is_premultiplied(self) -> Bool {
  every y in 0..@height {
    every x in 0..@width {
      every channel in 0..3 { @pixel(x, y)[channel] <= @pixel(x, y)[3] }
    }
  }
}

// Blurs the whole image, as if there were a mirror along each border.
pub fn Image.blur(edit self, softness: u8) {
  claim never panics
  claim terminates

  // Every pixel matches the plain version.
  claim @width == old @width and @height == old @height
  claim every y in 0..@height {
    every x in 0..@width {
      every channel in 0..4 {
        @pixel(x, y)[channel] == (old self).plainly_blurred(softness, x, y, channel)
      }
    }
  } by {
    sites.locate_pixel(x, y, @width, @height)
    plane.sharp_is_unchanged((old self).picture(softness), Site { x, y, channel })
  }

  // One flat color is unchanged.
  claim if (old self).is_flat() { @pixels == old @pixels }

  // A premultiplied image stays so.
  claim every y in 0..@height {
    every x in 0..@width {
      every channel in 0..3 {
        if (old self).is_premultiplied() { @pixel(x, y)[channel] <= @pixel(x, y)[3] }
      }
    }
  } by {
    if (old self).is_premultiplied() {
      picture_is_premultiplied(old self, softness, channel)
      plane.stays_premultiplied((old self).picture(softness), Site { x, y, channel })
    }
  }

  if @width == 0 or @height == 0 or softness == 0 { return }

  layout = Layout { left: 0, width: @width, height: @height, stride: 4 * @width }
  plane.blur(edit @pixels, layout, softness, plane.Overwrite {})
  proof if (old self).is_flat() {
    prove every j in 0..@pixels.size { @pixels[j] == (old @pixels)[j] } by {
      flat_is_unchanged(old self, softness, j)
    }
  }
}

proof fn flat_is_unchanged(image: Image, softness: u8, at: Int) {
  require image.width > 0, image.height > 0, image.is_flat(), 0 <= at < image.pixels.size

  spec site = sites.site_of(at, 4 * image.width, 0)
  spec picture = image.picture(softness)

  claim picture.blurred(site) == image.pixels[at]

  plane.flat_is_unchanged(picture, site, image.pixels[at])
}

proof fn picture_is_premultiplied(image: Image, softness: u8, channel: Int) {
  require image.width > 0, image.height > 0, image.is_premultiplied(), 0 <= channel < 3

  spec picture = image.picture(softness)

  claim picture.is_premultiplied(channel)
}

proof fn picture_is_gray(image: Image) {
  require image.width > 0, image.height > 0

  spec picture = image.picture(0)

  claim if image.is_gray() { picture.matches_red(1) and picture.matches_red(2) }
}

// Blurs and saturates what's beneath the card, and lays the tint over it. The blur reads only the
// part of the card's rectangle that's in the image, as if there were a mirror along each side of
// that.
pub fn Image.frost_panel(edit self, card: Card, frost: Frost) {
  claim never panics
  claim terminates

  // No pixel outside the card changes.
  claim @width == old @width and @height == old @height
  claim every y in 0..@height {
    every x in 0..@width { card.touches(x, y) or @pixel(x, y) == (old self).pixel(x, y) }
  } by {
    cards.covers_only_what_it_touches(card, x, y)
    sites.locate_pixel(x, y, @width, @height)
  }

  // Every pixel matches the plain version.
  claim every y in 0..@height {
    every x in 0..@width {
      every channel in 0..4 {
        (site, under) = (Site { x, y, channel }, (old self).pixel(x, y)[channel])
        blurred = panel.saturated_beneath(old @pixels, @width, @height, card, frost, site)
        @pixel(x, y)[channel] == panel.frosted(card, :smooth, frost.tint, site, under, blurred)
      }
    }
  } by {
    sites.locate_pixel(x, y, @width, @height)
  }

  // Saturation changes nothing at 100 or in a gray picture, and never changes an alpha.
  claim every y in 0..@height {
    every x in 0..@width {
      every channel in 0..4 {
        (site, under) = (Site { x, y, channel }, (old self).pixel(x, y)[channel])
        blurred = panel.blurred_beneath(old @pixels, @width, @height, card, frost.softness, site)
        if frost.saturation == 100 or (old self).is_gray() or channel == 3 {
          @pixel(x, y)[channel] == panel.frosted(card, :smooth, frost.tint, site, under, blurred)
        }
      }
    }
  } by {
    picture_is_gray(old self)
    panel.when_saturation_is_idle((old self).picture(0), card, frost, Site { x, y, channel })
  }

  // A premultiplied image stays so.
  claim every y in 0..@height {
    every x in 0..@width {
      every channel in 0..3 {
        if (old self).is_premultiplied() { @pixel(x, y)[channel] <= @pixel(x, y)[3] }
      }
    }
  } by {
    (site, under) = (Site { x, y, channel }, (old self).pixel(x, y))
    if (old self).is_premultiplied() {
      picture_is_premultiplied(old self, 0, channel)
      panel.frost_stays_premultiplied((old self).picture(0), card, frost, site, under)
    }
  }

  panel.draw(edit @pixels, @width, @height, card, :smooth, frost)
}

// Draws the shadow's blurred shape in its color. What the card itself covers is left alone, so that
// the shadow doesn't show through a frosted card. An inset shadow is the opposite: it's all that
// its blurred shape leaves out, and it's only drawn where the card is.
pub fn Image.cast_shadow(edit self, card: Card, shadow: Shadow) {
  claim never panics
  claim terminates

  // An outer shadow changes no pixel that the card covers fully, or that's beyond its reach.
  claim @width == old @width and @height == old @height
  claim every y in 0..@height {
    every x in 0..@width {
      if card.surrounds(x, y) or card.coverage(x, y) == 255 or not shadow.reaches(card, x, y) {
        shadow.inset or @pixel(x, y) == (old self).pixel(x, y)
      }
    }
  } by {
    sites.locate_pixel(x, y, @width, @height)
    prove every channel in 0..4 {
      @pixel(x, y)[channel] == (old self).pixel(x, y)[channel]
        or shadow.inset
        or (card.plain_coverage(x, y) < 255 and shadow.reaches(card, x, y))
    } by {
      shading.when_unshaded(
        shadow,
        card,
        :smooth,
        Site { x, y, channel },
        (old self).pixel(x, y)[channel],
      )
    }
  }

  // An inset shadow changes no pixel outside the card.
  claim every y in 0..@height {
    every x in 0..@width {
      if shadow.inset and not card.touches(x, y) { @pixel(x, y) == (old self).pixel(x, y) }
    }
  } by {
    cards.covers_only_what_it_touches(card, x, y)
    sites.locate_pixel(x, y, @width, @height)
  }

  // A shadow of no size changes no pixel, and no sharp one does where it's tucked behind the card.
  claim every y in 0..@height {
    every x in 0..@width {
      if shadow.has_no_size() or shadow.is_tucked(card, x, y) {
        @pixel(x, y) == (old self).pixel(x, y)
      }
    }
  } by {
    sites.locate_pixel(x, y, @width, @height)
    shading.when_tucked(shadow, card, x, y)
  }

  // Every pixel matches the plain version.
  claim every y in 0..@height {
    every x in 0..@width {
      every channel in 0..4 {
        @pixel(x, y)[channel] == shading.shaded(
          shadow,
          card,
          :smooth,
          Site { x, y, channel },
          (old self).pixel(x, y)[channel],
        )
      }
    }
  } by {
    sites.locate_pixel(x, y, @width, @height)
  }

  // A premultiplied image stays so.
  claim every y in 0..@height {
    every x in 0..@width {
      every channel in 0..3 {
        if (old self).is_premultiplied() { @pixel(x, y)[channel] <= @pixel(x, y)[3] }
      }
    }
  } by {
    under = (old self).pixel(x, y)
    shading.shade_stays_premultiplied(
      shadow,
      card,
      Site { x, y, channel },
      under[channel],
      under[3],
    )
  }

  shading.draw(edit @pixels, @width, @height, card, :smooth, shadow)
}

// Draws a frosted card over its outer shadows and under its inset ones. Of each kind, the last is
// on top. Unlike `frost_panel` and then `cast_shadow`, this leaves no fringe along the corners.
pub fn Image.draw_card(edit self, card: Card, frost: Frost, shadows: [Shadow]) {
  claim never panics
  claim terminates

  // Every pixel matches the plain version.
  claim @width == old @width and @height == old @height
  claim every y in 0..@height {
    every x in 0..@width {
      every channel in 0..4 {
        (site, under) = (Site { x, y, channel }, (old self).pixel(x, y)[channel])
        blurred = panel.saturated_beneath(old @pixels, @width, @height, card, frost, site)
        @pixel(x, y)[channel] == layers.layered(card, frost.tint, shadows, site, under, blurred)
      }
    }
  } by {
    sites.locate_pixel(x, y, @width, @height)
  }

  // No background shows between an opaque card and an outer shadow that's opaque there. The pixel
  // is what it would be on a clear image, and it's opaque.
  claim every y in 0..@height {
    every x in 0..@width {
      every channel in 0..4 {
        is_backed = any shadow in shadows { not shadow.inset and shadow.weight(card, x, y) == 255 }
        if frost.tint.alpha == 255 and is_backed {
          on_clear = layers.layered(card, frost.tint, shadows, Site { x, y, channel }, 0, 0)
          @pixel(x, y)[channel] == on_clear and @pixel(x, y)[3] == 255
        }
      }
    }
  } by {
    if any shadow in shadows { not shadow.inset and shadow.weight(card, x, y) == 255 } {
      under = (old self).pixel(x, y)
      if card.plain_coverage(x, y) < 255 {
        layers.opaque_shadow_hides(card, shadows, Site { x, y, channel }, under[channel])
        layers.opaque_shadow_hides(card, shadows, Site { x, y, channel: 3 }, under[3])
      }

      layers.glass_stays_opaque(card, shadows, Site { x, y, channel: 3 })
    }
  }

  // Outside the card, a pixel is what the outer shadows alone would make it.
  claim every y in 0..@height {
    every x in 0..@width {
      every channel in 0..4 {
        (site, under) = (Site { x, y, channel }, (old self).pixel(x, y)[channel])
        outer = shadows.filter(shadow => not shadow.inset)
        card.touches(x, y)
          or @pixel(x, y)[channel] == layers.shaded_in_turn(card, outer, site, under)
      }
    }
  } by {
    (site, under) = (Site { x, y, channel }, (old self).pixel(x, y)[channel])
    cards.covers_only_what_it_touches(card, x, y)
    layers.ground_ignores_insets(card, shadows, site, under)
    layers.when_shaded_in_turn(card, shadows.filter(shadow => not shadow.inset), site, under)
  }

  // A pixel is the same without the shadows that have no size, or are tucked behind the card there.
  claim every y in 0..@height {
    every x in 0..@width {
      every channel in 0..4 {
        (site, under) = (Site { x, y, channel }, (old self).pixel(x, y)[channel])
        blurred = panel.saturated_beneath(old @pixels, @width, @height, card, frost, site)
        rest =
          shadows.filter(shadow => not shadow.has_no_size() and not shadow.is_tucked(card, x, y))
        @pixel(x, y)[channel] == layers.layered(card, frost.tint, rest, site, under, blurred)
      }
    }
  } by {
    (site, under) = (Site { x, y, channel }, (old self).pixel(x, y)[channel])
    blurred = panel.saturated_beneath(old @pixels, @width, @height, card, frost, site)
    tinted = paint.mixed(blurred, frost.tint.channel(channel), frost.tint.alpha)
    layers.stack_ignores_tucked(card, shadows, false, site, under)
    layers.stack_ignores_tucked(card, shadows, true, site, tinted)
  }

  // Where the card covers all of a pixel or none, the separate calls give the same.
  claim every y in 0..@height {
    every x in 0..@width {
      every channel in 0..4 {
        (site, under) = (Site { x, y, channel }, (old self).pixel(x, y)[channel])
        blurred = panel.saturated_beneath(old @pixels, @width, @height, card, frost, site)
        frosted = panel.frosted(card, :smooth, frost.tint, site, under, blurred)
        0 < card.coverage(x, y) < 255
          or @pixel(x, y)[channel] == layers.shaded_in_turn(card, shadows, site, frosted)
      }
    }
  } by {
    (site, under) = (Site { x, y, channel }, (old self).pixel(x, y)[channel])
    blurred = panel.saturated_beneath(old @pixels, @width, @height, card, frost, site)
    frosted = panel.frosted(card, :smooth, frost.tint, site, under, blurred)
    layers.when_shaded_in_turn(card, shadows, site, frosted)
  }

  // Saturation changes nothing at 100 or in a gray picture, and never changes an alpha.
  claim every y in 0..@height {
    every x in 0..@width {
      every channel in 0..4 {
        (site, under) = (Site { x, y, channel }, (old self).pixel(x, y)[channel])
        blurred = panel.blurred_beneath(old @pixels, @width, @height, card, frost.softness, site)
        if frost.saturation == 100 or (old self).is_gray() or channel == 3 {
          @pixel(x, y)[channel] == layers.layered(card, frost.tint, shadows, site, under, blurred)
        }
      }
    }
  } by {
    picture_is_gray(old self)
    panel.when_saturation_is_idle((old self).picture(0), card, frost, Site { x, y, channel })
  }

  // A premultiplied image stays so.
  claim every y in 0..@height {
    every x in 0..@width {
      every channel in 0..3 {
        if (old self).is_premultiplied() { @pixel(x, y)[channel] <= @pixel(x, y)[3] }
      }
    }
  } by {
    (site, under) = (Site { x, y, channel }, (old self).pixel(x, y))
    if (old self).is_premultiplied() {
      picture_is_premultiplied(old self, 0, channel)
      panel.frost_stays_premultiplied((old self).picture(0), card, frost, site, under)
      alpha_site = Site { ..site, channel: 3 }
      color = panel.saturated_beneath(old @pixels, @width, @height, card, frost, site)
      alpha = panel.saturated_beneath(old @pixels, @width, @height, card, frost, alpha_site)
      layers.layers_stay_premultiplied(card, frost.tint, shadows, site, under, color, alpha)
    }
  }

  layers.draw(edit @pixels, @width, @height, card, frost, shadows)
}
