// Compares an optimized build with the plain version. The other tests run vector code a lane at a
// time, on one thread, so only this one tries the real instructions and whole screens. Its
// argument picks one of three runs, and each has a script in test/.

import frost { Card, Color, Frost, Image, Shadow }
import random { Rng }
import ./plain

data Mismatch { call: Text, width: Size, height: Size }

// This is large enough to be blurred in slabs.
const tall = Card { x: 3, y: 5, width: 1090, height: 1980, corner_radius: 70 }

fn main() {
  match Env.args().map(arg => "{arg}") {
    ["effects"] => compare_effects()
    ["spread"] => compare_spreads()
    ["saturation"] => compare_saturations()
    else => panic("usage: built effects|spread|saturation")
  }

  Console.print("every pixel matches")
}

// Every call at every softness, with no spread or saturation.
fn compare_effects() {
  var rng = random.new(1)
  for softness in 0..=255 {
    (width, height) = (rng.between(1, 90), rng.between(1, 90))
    card = small_card(width, height, edit rng)
    compare_each_call(noise(width, height, edit rng), card, u8(softness), any_color(edit rng))
  }

  // Corners on both sides of the largest that has a table, and cards that are painted unblurred.
  for _ in 0..24 {
    (width, height) = (rng.between(200, 420), rng.between(200, 420))
    card = Card {
      x: rng.between(-150, 100),
      y: rng.between(-150, 100),
      width: rng.between(260, 400),
      height: rng.between(260, 400),
      corner_radius: rng.between(100, 160),
    }

    softness = if rng.chance(0.3) { 0 } else { rng.below(20) }
    compare_each_call(noise(width, height, edit rng), card, u8(softness), any_color(edit rng))
  }

  compare_each_call(noise(1101, 1999, edit rng), tall, 6, any_color(edit rng))

  screen = noise(1920, 1080, edit rng)
  for card in [
    Card { x: 101, y: 67, width: 1703, height: 931, corner_radius: 48 },
    Card { x: -300, y: 500, width: 2000, height: 900, corner_radius: 450 },
  ] {
    compare_each_call(screen, card, u8(rng.between(10, 30)), any_color(edit rng))
  }

  check_flat_colors()
}

fn compare_each_call(image: Image, card: Card, softness: u8, color: Color) {
  frost = Frost { softness, tint: color }
  shadow = Shadow { softness, color, offset_x: -3, offset_y: softness / 4 }
  glow = Shadow { softness: 2, color: Color { ..color, red: 255 - color.red }, offset_x: 2 }
  compare_blur(image, softness)
  compare_panel(image, card, frost)
  compare_shadow(image, card, shadow)
  compare_card(image, card, frost, [shadow, glow])
}

// Shadows of both kinds, with a spread.
fn compare_spreads() {
  var rng = random.new(2)
  for softness in 0..=255 by 5 {
    compare_near(rng.between(1, 90), rng.between(1, 90), softness, edit rng)
  }

  // A spread may take a corner to either side of the largest that has a table.
  for _ in 0..150 {
    compare_near(
      rng.between(100, 400),
      rng.between(100, 400),
      rng.below(3) * rng.below(8),
      edit rng,
    )
  }

  screen = noise(1920, 1080, edit rng)
  window = Card { x: 101, y: 67, width: 1703, height: 931, corner_radius: 48 }
  dialog = Card { x: 1300, y: 700, width: 500, height: 300, corner_radius: 32 }
  compare_shadows(screen, window, [
    Shadow { softness: 0, color: any_color(edit rng), spread: 1, inset: true },
    Shadow { softness: 20, color: any_color(edit rng), offset_y: 9, spread: 30, inset: true },
  ])
  compare_shadows(screen, dialog, [
    Shadow { softness: 8, color: any_color(edit rng), spread: 32767 },
    Shadow { softness: 8, color: any_color(edit rng), spread: 1350 },
  ])
}

fn compare_near(width: Size, height: Size, softness: Int, edit rng: Rng) {
  card = Card {
    x: rng.between(-40, width / 2),
    y: rng.between(-40, height / 2),
    width: rng.between(41, width + 80),
    height: rng.between(41, height + 80),
    corner_radius: rng.below(160),
  }

  var shadows = List<Shadow>()
  for inset in [true, false] {
    most = [3, 30, 300][rng.below(3)]
    shadows.push(Shadow {
      softness: u8(softness),
      color: any_color(edit rng),
      offset_x: rng.between(-most, most),
      offset_y: rng.between(-most, most),
      spread: rng.between(-most, most),
      inset,
    })
  }

  compare_shadows(noise(width, height, edit rng), card, shadows)
}

fn compare_shadows(image: Image, card: Card, shadows: [Shadow]) {
  for shadow in shadows { compare_shadow(image, card, shadow) }

  frost = Frost { softness: 3, tint: Color { red: 250, green: 240, blue: 230, alpha: 90 } }
  compare_card(image, card, frost, shadows)
}

// Frost at every saturation.
fn compare_saturations() {
  var rng = random.new(3)
  clear = Color { red: 0, green: 0, blue: 0, alpha: 0 }
  for saturation in 0..=400 {
    (width, height) = (rng.between(1, 90), rng.between(1, 90))
    card = small_card(width, height, edit rng)

    // With no blur and no tint, strong colors come through, and so would the least error.
    sharp = Frost { softness: 0, tint: clear, saturation }
    compare_frost(noise(100, 100, edit rng), Card { x: 0, y: 0, width: 100, height: 100 }, sharp)

    frost = Frost { softness: u8(saturation % 256), tint: any_color(edit rng), saturation }
    compare_frost(noise(width, height, edit rng), card, frost)
  }

  for softness in [0, 6] {
    frost = Frost { softness: u8(softness), tint: any_color(edit rng), saturation: 180 }
    compare_frost(noise(1101, 1999, edit rng), tall, frost)
  }
}

fn compare_frost(image: Image, card: Card, frost: Frost) {
  ring = Shadow { softness: 0, color: Color { red: 28, green: 120, blue: 246 }, spread: 3 }
  compare_panel(image, card, frost)
  compare_card(image, card, frost, [ring])
}

// The 64 colors have each of the 256 values in one of their channels.
fn check_flat_colors() {
  for n in 0..64 {
    pixel = [0, 1, 2, 3].map(channel => u8(4 * n + channel))
    for softness in 0..=255 { check_flat(pixel, 35, 34, u8(softness)) }

    // This takes three slabs.
    check_flat(pixel, 2101, 2003, u8(4 * n + n % 4))
  }
}

fn check_flat(pixel: [u8], width: Size, height: Size, softness: u8) {
  pixels = List.filled_by(4 * width * height, i => pixel[i % 4])
  flat = Image { width, height, pixels }
  compare("flat blur({softness})", flat, pixels, (edit drawn) => drawn.blur(softness))
}

fn compare_blur(image: Image, softness: u8) {
  expected = plain.blurred(image.pixels, image.width, image.height, 4, softness)
  compare("blur({softness})", image, expected, (edit drawn) => drawn.blur(softness))
}

fn compare_panel(image: Image, card: Card, frost: Frost) {
  (call, expected) = ("frost_panel({card}, {frost})", plain.frosted(image, card, frost))
  compare(call, image, expected, (edit drawn) => drawn.frost_panel(card, frost))
}

fn compare_shadow(image: Image, card: Card, shadow: Shadow) {
  (call, expected) = ("cast_shadow({card}, {shadow})", plain.shadowed(image, card, shadow))
  compare(call, image, expected, (edit drawn) => drawn.cast_shadow(card, shadow))
}

fn compare_card(image: Image, card: Card, frost: Frost, shadows: [Shadow]) {
  call = "draw_card({card}, {frost}, {shadows})"
  expected = plain.with_card(image, card, frost, shadows)
  compare(call, image, expected, (edit drawn) => drawn.draw_card(card, frost, shadows))
}

// Draws on a copy of the image, and fails unless that gives the expected pixels.
fn compare(call: Str, take image: Image, expected: [u8], draw: fn(edit Image)) {
  draw(edit image)
  if image.pixels != expected {
    fail Mismatch { call, width: image.width, height: image.height }
  }
}

// Returns a card that overlaps an image of the given size.
fn small_card(width: Size, height: Size, edit rng: Rng) -> Card {
  Card {
    x: rng.between(-20, width / 2),
    y: rng.between(-20, height / 2),
    width: rng.between(21, 120),
    height: rng.between(21, 120),
    corner_radius: rng.below(40),
  }
}

// Random bytes over large squares of dark and light, which a wide blur doesn't turn to a flat gray.
fn noise(width: Size, height: Size, edit rng: Rng) -> Image {
  var pixels = rng.bytes(4 * width * height)
  for i, edit byte in pixels {
    (x, y) = (i / 4 % width, i / 4 / width)
    if (x / 37 + y / 29 + i % 4) % 3 == 0 {
      byte = if i % 2 == 0 { 0 } else { 255 }
    }
  }

  Image { width, height, pixels }
}

fn any_color(edit rng: Rng) -> Color {
  bytes = rng.bytes(4)
  Color { red: bytes[0], green: bytes[1], blue: bytes[2], alpha: bytes[3] }
}
