// Made-up screens: a wallpaper, a frosted sidebar and a grid of cards, and sometimes a dialog.

import frost { Card, Color, Frost, Image, Shadow }
import random { Rng }

pub const width = 1920
pub const height = 1080

const white = Color { red: 255, green: 255, blue: 255 }
const navy = Color { red: 16, green: 18, blue: 48 }

const hairline = Shadow {
  softness: 0,
  color: Color { ..white, alpha: 130 },
  spread: 1,
  inset: true,
}

const brights = [
  Color { red: 255, green: 94, blue: 120 },
  Color { red: 255, green: 184, blue: 76 },
  Color { red: 64, green: 214, blue: 190 },
  Color { red: 84, green: 140, blue: 255 },
  Color { red: 170, green: 110, blue: 255 },
]

// The same number always gives the same screen.
pub fn render(number: Size) -> Image {
  var rng = random.new(number)
  var image = wallpaper(edit rng)

  sidebar = Card { x: 40, y: 40, width: 320, height: 1000, corner_radius: 28 }
  glass(edit image, sidebar, vivid(80, Color { ..navy, alpha: 150 }), 24)
  for i in 0..12 {
    fill(edit image, pill(76, 88 + 64 * i, 28, 28), bright(edit rng))
    fill(edit image, pill(124, 96 + 64 * i, rng.between(90, 190), 12), Color {
      ..white,
      alpha: 190,
    })
  }

  search_field(edit image, Card { x: 72, y: 960, width: 256, height: 48, corner_radius: 14 })

  for row in 0..3 {
    for column in 0..4 {
      card = Card {
        x: 410 + 376 * column,
        y: 60 + 332 * row,
        width: 336,
        height: 292,
        corner_radius: 24,
      }

      tint = Color { ..white, alpha: if rng.chance(0.2) { 255 } else { u8(rng.between(70, 150)) } }
      glass(edit image, card, vivid(u8(rng.between(12, 60)), tint), 14)
      contents(edit image, card, edit rng)
    }
  }

  if number % 3 == 2 {
    image.blur(12)
    dialog = Card { x: 560, y: 310, width: 800, height: 460, corner_radius: 36 }
    dimming = Shadow { softness: 0, color: Color { ..navy, alpha: 90 }, spread: 32767 }
    frost = vivid(120, Color { ..white, alpha: 170 })
    image.draw_card(dialog, frost, [dimming, drop_shadow(40), hairline])
    contents(edit image, dialog, edit rng)
  }

  image
}

// Soft washes of color, with sharp discs on top to show off the frost.
fn wallpaper(edit rng: Rng) -> Image {
  var image = Image.filled(width, height, Color { red: 196, green: 204, blue: 244 })
  discs(edit image, 9, 900, 170, edit rng)
  image.blur(255)
  discs(edit image, 40, 220, 235, edit rng)
  image
}

fn discs(edit image: Image, count: Size, largest: Size, alpha: u8, edit rng: Rng) {
  for _ in 0..count {
    size = rng.between(largest / 5, largest)
    disc = pill(rng.below(width) - size / 2, rng.below(height) - size / 2, size, size)
    fill(edit image, disc, Color { ..bright(edit rng), alpha })
  }
}

// The saturation makes up for the color that the blur and the tint wash out.
fn vivid(softness: u8, tint: Color) -> Frost { Frost { softness, tint, saturation: 180 } }

// A frosted card with a bright hairline, which floats `lift` pixels above what's behind it.
fn glass(edit image: Image, card: Card, frost: Frost, lift: u8) {
  image.draw_card(card, frost, [drop_shadow(lift), hairline])
}

// The negative spread keeps it from darkening the card's top and sides.
fn drop_shadow(lift: u8) -> Shadow {
  color = Color { ..navy, alpha: 110 }
  Shadow { softness: 3 * lift, color, offset_y: lift, spread: -Int(lift) / 3 }
}

// A sunken text field, with a focus ring.
fn search_field(edit image: Image, card: Card) {
  hollow = Shadow { softness: 8, color: Color { ..navy, alpha: 140 }, offset_y: 3, inset: true }
  ring = Shadow { softness: 0, color: Color { red: 28, green: 120, blue: 246 }, spread: 3 }
  image.draw_card(card, Frost { softness: 0, tint: white }, [hollow, ring])
  fill(edit image, pill(card.x + 20, card.y + 19, 110, 12), Color { ..navy, alpha: 100 })
}

// An icon, a title, and bars that stand for lines of text.
fn contents(edit image: Image, card: Card, edit rng: Rng) {
  (left, top) = (card.x + 28, card.y + 28)
  icon = Card { x: left, y: top, width: 56, height: 56, corner_radius: 16 }
  glass(edit image, icon, Frost { softness: 0, tint: bright(edit rng) }, 3)
  fill(edit image, pill(left + 76, top + 19, card.width / 2, 18), Color { ..navy, alpha: 220 })
  for y in top + 92..card.y + card.height - 36 by 32 {
    line = pill(left, y, rng.between(card.width / 2, card.width - 56), 11)
    fill(edit image, line, Color { ..navy, alpha: 100 })
  }
}

// With no softness, frosting just paints.
fn fill(edit image: Image, card: Card, color: Color) {
  image.frost_panel(card, Frost { softness: 0, tint: color })
}

fn pill(x: Int, y: Int, pill_width: Int, pill_height: Int) -> Card {
  Card { x, y, width: pill_width, height: pill_height, corner_radius: pill_height }
}

fn bright(edit rng: Rng) -> Color { brights[rng.below(brights.size)] }
