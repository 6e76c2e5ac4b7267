// Tiny and unusual calls, which tuning for whole screens could make slower.

import frost { Card, Color, Frost, Image, Shadow, Spread }
import random

const color = Color { red: 20, green: 40, blue: 90, alpha: 120 }

pub fn time_all() {
  tiny = Card { x: 1, y: 1, width: 5, height: 4, corner_radius: 2 }
  time("blur 8 x 8", 8, 8, (edit image) => image.blur(3))
  time("blur 8 x 8, softest", 8, 8, (edit image) => image.blur(255))
  time_card("tiny card", 8, 8, tiny, 3)
  time("blur one row", 500_000, 1, (edit image) => image.blur(30))
  time("blur one column", 1, 500_000, (edit image) => image.blur(30))
  time("blur 2048 x 2048, softness 1", 2048, 2048, (edit image) => image.blur(1))
  time("blur 2048 x 2048, softest", 2048, 2048, (edit image) => image.blur(255))

  pill = Card { x: 20, y: 20, width: 120, height: 40, corner_radius: 20 }
  time_card("pill on 160 x 80", 160, 80, pill, 6)
  time_card("pill on 3840 x 2160", 3840, 2160, pill, 6)

  circle = Card { x: 460, y: 40, width: 1000, height: 1000, corner_radius: 500 }
  time_card("large circle", 1920, 1080, circle, 255)

  side = 2_000_000_000
  arc = Card { x: -399_999_000, y: -199_999_500, width: side, height: side, corner_radius: side }
  time_card("arc of a huge circle", 1920, 1080, arc, 40)
  time_card("hairline", 1920, 1080, Card { x: 900, y: 0, width: 1, height: 1080 }, 8)

  window = Card { x: 160, y: 90, width: 1600, height: 900, corner_radius: 16 }
  time_both_kinds("window's hairline", window, 0, 1)
  time_both_kinds("window, softness 8", window, 8, 0)
  time_both_kinds("window, softness 60", window, 60, 0)
  time_both_kinds("large circle's hairline", circle, 0, 1)
  time_both_kinds("large circle, softest", circle, 255, 0)
  time_both_kinds("pill", pill, 6, 0)

  screen = Card { x: 0, y: 0, width: 1920, height: 1080 }
  paint = Frost { softness: 0, tint: color }
  time("paint the screen", 1920, 1080, (edit image) => image.frost_panel(screen, paint))
  time_dimming("dim around the middle", 560, 310)
  time_dimming("dim around a corner", 1600, 900)

  time_saturations("window", window, 0)
  time_saturations("window", window, 40)
  time_saturations("card", Card { x: 410, y: 60, width: 336, height: 292, corner_radius: 24 }, 40)
  time_saturations("pill", pill, 6)
}

// Saturating a blurred panel should add only a modest part to its time.
fn time_saturations(name: Str, card: Card, softness: u8) {
  for saturation in [100, 180] {
    frost = Frost { softness, tint: color, saturation }
    label = "{name}, softness {softness}, {saturation}%"
    time(label, 1920, 1080, (edit image) => image.frost_panel(card, frost))
  }
}

// An inset shadow should take about as long as an outer one.
fn time_both_kinds(name: Str, card: Card, softness: u8, spread: Spread) {
  for (kind, inset) in [("outer", false), ("inset", true)] {
    shadow = Shadow { softness, color, spread, inset }
    time("{name}, {kind}", 1920, 1080, (edit image) => image.cast_shadow(card, shadow))
  }
}

// A spread of 3000 or more should take about as long as painting the screen does. Around a corner,
// the others leave the shape's arc in sight or within the blur's reach, and take far longer.
fn time_dimming(name: Str, x: Int, y: Int) {
  dialog = Card { x, y, width: 300, height: 160, corner_radius: 24 }
  for (spread, softness) in [
    (1500, 0),
    (1920, 40),
    (2300, 255),
    (3000, 0),
    (32767, 0),
    (32767, 255),
  ] {
    shadow = Shadow { softness: u8(softness), color, spread }
    time(
      "{name}, {spread}/{softness}",
      1920,
      1080,
      (edit image) => image.cast_shadow(dialog, shadow),
    )
  }
}

fn time_card(name: Str, width: Size, height: Size, card: Card, softness: u8) {
  frost = Frost { softness, tint: color }
  shadow = Shadow { softness, color, offset_y: 2 }
  time("{name}, frost", width, height, (edit image) => image.frost_panel(card, frost))
  time("{name}, shadow", width, height, (edit image) => image.cast_shadow(card, shadow))
  time("{name}, both", width, height, (edit image) => image.draw_card(card, frost, [shadow]))
}

// The image is noise of every opacity.
fn time(name: Str, width: Size, height: Size, draw: fn(edit Image)) {
  var rng = random.new(1), calls = 0
  var image = Image { width, height, pixels: rng.bytes(4 * width * height) }
  start = Clock.monotonic()
  while Clock.monotonic() - start < 200ms {
    draw(edit image)
    calls += 1
  }

  micros = 1e6 * (Clock.monotonic() - start).float_seconds() / F64(calls)
  Console.print("{name.pad_end(36)}{micros.to_fixed(1).pad_start(10)} us")
}
