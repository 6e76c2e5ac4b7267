// The words that the claims in frost.stet use. Each `with_` function gives the byte that the plain
// version would leave at a site of the image. None of this runs.

part of frost

// Whether every pixel is the same as the first.
pub spec fn Image.is_flat(self) -> Bool {
  every j in 0..@pixels.size { @pixels[j] == @pixels[j % 4] }
}

// Whether each pixel's red, green and blue are the same.
pub spec fn Image.is_gray(self) -> Bool {
  every y in 0..@height {
    every x in 0..@width { @pixel(x, y)[0] == @pixel(x, y)[1] == @pixel(x, y)[2] }
  }
}

// Whether no channel is brighter than its pixel's alpha allows.
pub spec fn Image.is_premultiplied(self) -> Bool {
  every y in 0..@height {
    every x in 0..@width {
      every channel in 0..3 { @pixel(x, y)[channel] <= @pixel(x, y)[3] }
    }
  }
}

// Whether some outer shadow is opaque at a pixel.
spec fn is_backed(card: Card, shadows: [Shadow], x: Int, y: Int) -> Bool {
  any shadow in shadows { not shadow.inset and shadow.weight(card, x, y) == 255 }
}

spec fn Image.has(self, site: Site) -> Bool {
  0 <= site.x < @width and 0 <= site.y < @height and 0 <= site.channel < 4
}

spec fn Image.byte(self, site: Site) -> u8 {
  require @has(site)

  @pixel(site.x, site.y)[site.channel]
}

spec fn Image.picture(self, softness: u8) -> Picture {
  require @width > 0, @height > 0

  Picture {
    pixels: @pixels,
    layout: Layout { left: 0, width: @width, height: @height, stride: 4 * @width },
    softness,
  }
}

// A byte of the plain version's blur, which adds up each window afresh.
pub spec fn Image.plainly_blurred(self, softness: u8, x: Int, y: Int, channel: Int) -> u8 {
  require 0 <= x < @width, 0 <= y < @height

  @picture(softness).blurred(Site { x, y, channel })
}

// A byte of the card's rectangle once it's blurred.
spec fn Image.blurred_beneath(self, card: Card, frost: Frost, site: Site) -> u8 {
  panel.blurred_beneath(@pixels, @width, @height, card, frost.softness, site)
}

// A byte of the card's rectangle once it's blurred and saturated.
spec fn Image.saturated_beneath(self, card: Card, frost: Frost, site: Site) -> u8 {
  panel.saturated_beneath(@pixels, @width, @height, card, frost, site)
}

spec fn Image.with_panel(self, card: Card, frost: Frost, site: Site) -> u8 {
  require @has(site)

  panel.frosted(card, :smooth, frost.tint, site, @byte(site), @saturated_beneath(card, frost, site))
}

spec fn Image.with_unsaturated_panel(self, card: Card, frost: Frost, site: Site) -> u8 {
  require @has(site)

  panel.frosted(card, :smooth, frost.tint, site, @byte(site), @blurred_beneath(card, frost, site))
}

spec fn Image.with_shadow(self, card: Card, shadow: Shadow, site: Site) -> u8 {
  require @has(site)

  shading.shaded(shadow, card, :smooth, site, @byte(site))
}

// Each shadow is cast by a call of its own.
spec fn Image.with_shadows(self, card: Card, shadows: [Shadow], site: Site) -> u8 {
  require @has(site)

  layers.shaded_in_turn(card, shadows, site, @byte(site))
}

// The panel and then each shadow are drawn by calls of their own.
spec fn Image.with_panel_and_shadows(
  self,
  card: Card,
  frost: Frost,
  shadows: [Shadow],
  site: Site,
) -> u8 {
  require @has(site)

  layers.shaded_in_turn(card, shadows, site, @with_panel(card, frost, site))
}

spec fn Image.with_card(self, card: Card, frost: Frost, shadows: [Shadow], site: Site) -> u8 {
  require @has(site)

  layers.layered(
    card,
    frost.tint,
    shadows,
    site,
    @byte(site),
    @saturated_beneath(card, frost, site),
  )
}

spec fn Image.with_unsaturated_card(
  self,
  card: Card,
  frost: Frost,
  shadows: [Shadow],
  site: Site,
) -> u8 {
  require @has(site)

  layers.layered(card, frost.tint, shadows, site, @byte(site), @blurred_beneath(card, frost, site))
}

// The byte that a card and its shadows would leave on a clear image.
spec fn card_on_clear(card: Card, tint: Color, shadows: [Shadow], site: Site) -> u8 {
  layers.layered(card, tint, shadows, site, 0, 0)
}
