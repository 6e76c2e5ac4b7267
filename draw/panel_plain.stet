// The plain version of frost, and what it leaves as it was. None of this runs.

part of panel

// What frost makes of a byte, given the blurred and saturated one.
pub spec fn frosted(card: Card, edge: Edge, tint: Color, site: Site, under: u8, blurred: u8) -> u8 {
  mixed(
    under,
    mixed(blurred, tint.channel(site.channel), tint.alpha),
    edge.counted(card.plain_coverage(site.x, site.y)),
  )
}

// A byte of the plain blur of the card's rectangle, as far as that's in the image.
pub spec fn blurred_beneath(
  pixels: [u8],
  width: Size,
  height: Size,
  card: Card,
  softness: u8,
  site: Site,
) -> u8 {
  require pixels.size == 4 * width * height

  columns = card.columns().inside(Span { start: 0, end: width })
  rows = card.rows().inside(Span { start: 0, end: height })
  if columns.size() == 0 or rows.size() == 0 or 4 * width > 1 << 56 { return 0 }

  stride = 4 * width
  beneath(pixels[rows.start * stride..rows.end * stride], stride, columns, rows, softness)
    .blurred(Site { ..site, y: site.y - rows.start })
}

// A byte of the card's rectangle once it's blurred and saturated, ready for the tint.
pub spec fn saturated_beneath(
  pixels: [u8],
  width: Size,
  height: Size,
  card: Card,
  frost: Frost,
  site: Site,
) -> u8 {
  require pixels.size == 4 * width * height

  blurred = pixel_beneath(pixels, width, height, card, frost.softness, site)
  saturated(blurred, frost.saturation, site.channel)
}

spec fn pixel_beneath(
  pixels: [u8],
  width: Size,
  height: Size,
  card: Card,
  softness: u8,
  site: Site,
) -> Pixel {
  require pixels.size == 4 * width * height

  Pixel {
    red: blurred_beneath(pixels, width, height, card, softness, Site { ..site, channel: 0 }),
    green: blurred_beneath(pixels, width, height, card, softness, Site { ..site, channel: 1 }),
    blue: blurred_beneath(pixels, width, height, card, softness, Site { ..site, channel: 2 }),
    alpha: blurred_beneath(pixels, width, height, card, softness, Site { ..site, channel: 3 }),
  }
}

spec fn beneath(band: [u8], stride: Size, columns: Span, rows: Span, softness: u8) -> Picture {
  require 0 <= columns.start < columns.end,
    4 * columns.end <= stride,
    0 <= rows.start < rows.end <= 1 << 56

  Picture {
    pixels: band,
    layout: Layout { left: columns.start, width: columns.size(), height: rows.size(), stride },
    softness,
  }
}

// Where a channel is nowhere brighter than the alpha, or everywhere the same as red, that's still
// so in the blur beneath a card. `whole` is the whole image.
proof fn blur_beneath_keeps(whole: Picture, card: Card, softness: u8, site: Site) {
  spec pixels = whole.pixels
  spec width = whole.layout.width
  spec height = whole.layout.height

  require pixels.size == 4 * width * height, whole.layout.stride == 4 * width, 0 <= site.channel < 3

  spec blurred = pixel_beneath(pixels, width, height, card, softness, site)

  claim if whole.is_premultiplied(site.channel) { blurred.byte(site.channel) <= blurred.alpha }
  claim if whole.matches_red(site.channel) { blurred.byte(site.channel) == blurred.red }

  columns = card.columns().inside(Span { start: 0, end: width })
  rows = card.rows().inside(Span { start: 0, end: height })
  if columns.size() == 0 or rows.size() == 0 { return }

  stride = 4 * width
  picture = beneath(pixels[rows.start * stride..rows.end * stride], stride, columns, rows, softness)
  prove every x in columns.start..columns.end, y in 0..rows.size(), channel in 0..4 {
    picture.byte(Site { x, y, channel }) == whole.byte(Site { x, y: rows.start + y, channel })
  }

  own = Site { ..site, y: site.y - rows.start }
  if whole.is_premultiplied(site.channel) { plane.stays_premultiplied(picture, own) }
  if whole.matches_red(site.channel) { plane.still_matches_red(picture, own) }
}

// Frost keeps a premultiplied image so. `whole` is the whole image, and `under` is the site's
// pixel.
pub proof fn frost_stays_premultiplied(
  whole: Picture,
  card: Card,
  frost: Frost,
  site: Site,
  under: [u8; 4],
) {
  spec pixels = whole.pixels
  spec width = whole.layout.width
  spec height = whole.layout.height

  require pixels.size == 4 * width * height, whole.layout.stride == 4 * width
  require 0 <= site.channel < 3,
    whole.is_premultiplied(site.channel),
    under[site.channel] <= under[3]

  spec alpha_site = Site { ..site, channel: 3 }
  spec color = saturated_beneath(pixels, width, height, card, frost, site)
  spec alpha = saturated_beneath(pixels, width, height, card, frost, alpha_site)

  claim mixed(color, frost.tint.channel(site.channel), frost.tint.alpha)
    <= mixed(alpha, 255, frost.tint.alpha)
  claim frosted(card, :smooth, frost.tint, site, under[site.channel], color)
    <= frosted(card, :smooth, frost.tint, alpha_site, under[3], alpha)

  blur_beneath_keeps(whole, card, frost.softness, site)

  // The tint, and then the coverage, mix the color and the alpha by the same weight.
  paint.mix_keeps_order(color, frost.tint.channel(site.channel), alpha, 255, frost.tint.alpha)
}

// Saturation changes nothing at 100, in an alpha or in a gray image. `whole` is the whole image.
pub proof fn when_saturation_is_idle(whole: Picture, card: Card, frost: Frost, site: Site) {
  spec pixels = whole.pixels
  spec width = whole.layout.width
  spec height = whole.layout.height
  spec is_gray = whole.matches_red(1) and whole.matches_red(2)

  require pixels.size == 4 * width * height, whole.layout.stride == 4 * width, 0 <= site.channel < 4

  claim if frost.saturation == 100 or site.channel == 3 or is_gray {
    saturated_beneath(pixels, width, height, card, frost, site)
      == blurred_beneath(pixels, width, height, card, frost.softness, site)
  }

  // The blur keeps a gray picture gray, so each channel is its pixel's gray already.
  if is_gray {
    blur_beneath_keeps(whole, card, frost.softness, Site { ..site, channel: 1 })
    blur_beneath_keeps(whole, card, frost.softness, Site { ..site, channel: 2 })
  }
}
