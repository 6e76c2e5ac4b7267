// A toolkit's screens: bars, windows, cards and small controls over a wallpaper, and on every third
// screen a dialog. Lengths and softnesses are for 1920 x 1080, and are multiplied by a scale.

import frost { Card, Color, Frost, Image, Shadow }
import random { Rng }

const width = 1920
const height = 1080

pub type Scale = Int where 1 <= it <= 2

// The parts of a screen, from the back to the front.
pub type Layer = bars | windows | cards | controls | dialog

// Gradients, a checkerboard and grain, so that no two neighbors are alike.
pub fn wallpaper(scale: Scale) -> List<u8> {
  var rng = random.new(scale)
  var pixels = rng.bytes(4 * scale * width * scale * height)
  for y in 0..scale * height {
    for x in 0..scale * width {
      edit pixel = pixels.chunk(y * scale * width + x, 4)
      pixel[0] = pixel[0] / 4 + u8(x / 10 % 192)
      pixel[1] = pixel[1] / 4 + u8(y / 6 % 192)
      pixel[2] = pixel[2] / 4 + u8((x / 97 + y / 61) % 2 * 190)
      pixel[3] = 255
    }
  }

  pixels
}

pub type Screen { pub readonly image: Image, scale: Scale, has_dialog: Bool, rng: Rng }

// The same number always gives the same screen.
pub fn Screen.new(number: Size, scale: Scale, take pixels: List<u8>) -> Screen {
  image = Image { width: scale * width, height: scale * height, pixels }
  Screen { image, scale, has_dialog: number % 3 == 2, rng: random.new(number) }
}

pub fn Screen.draw(edit self, layer: Layer) {
  match layer {
    :bars => @bars()
    :windows => @windows()
    :cards => @cards()
    :controls => @controls()
    :dialog => if @has_dialog { @dialog() }
  }
}

fn Screen.bars(edit self) {
  sidebar = @card(0, 0, @rng.between(240, 360), height, 0)
  top_bar = @card(0, 0, width, @rng.between(48, 80), 0)
  for bar in [sidebar, top_bar] { @frost(bar, @rng.between(40, 80), 150) }
}

fn Screen.windows(edit self) {
  for i in 0..@rng.between(2, 3) {
    (across, down) = (@rng.between(900, 1600), @rng.between(550, 900))
    x = if i == 0 { width - across + @rng.between(100, 500) } else { @rng.below(width - across) }
    window = @card(x, @rng.below(height - down), across, down, @rng.between(10, 24))
    @frost(window, @rng.between(24, 96), @rng.between(120, 220))
    @shadow(window, @rng.between(24, 96))
  }
}

fn Screen.cards(edit self) {
  for _ in 0..@rng.between(12, 24) {
    (across, down) = (@rng.between(320, 360), @rng.between(270, 310))
    (x, y) = (@rng.below(width - across), @rng.below(height - down))
    card = @card(x, y, across, down, @rng.between(12, 32))
    @frost(card, @rng.between(12, 60), if @rng.chance(0.2) { 255 } else { @rng.between(70, 150) })
    @shadow(card, @rng.between(12, 60))
  }
}

// Buttons, pills and round avatars.
fn Screen.controls(edit self) {
  for i in 0..@rng.between(90, 110) {
    down = @rng.between(24, 56)
    across = if i % 3 == 2 { down } else { @rng.between(60, 180) }
    (x, y) = (@rng.below(width - across), @rng.below(height - down))
    control = @card(x, y, across, down, if i % 3 == 0 { 8 } else { down })
    @frost(control, 0, if @rng.chance(0.5) { 255 } else { @rng.between(100, 230) })
    if i % 2 == 0 { @shadow(control, @rng.between(2, 12)) }
  }
}

fn Screen.dialog(edit self) {
  @image.blur(u8(@scale * @rng.between(12, 40)))
  (across, down) = (@rng.between(760, 840), @rng.between(430, 490))
  dialog = @card((width - across) / 2, (height - down) / 2, across, down, 32)
  @frost(dialog, 120, 170)
  @shadow(dialog, 120)
}

fn Screen.card(self, x: Int, y: Int, across: Int, down: Int, radius: Int) -> Card {
  Card {
    x: @scale * x,
    y: @scale * y,
    width: @scale * across,
    height: @scale * down,
    corner_radius: @scale * radius,
  }
}

fn Screen.frost(edit self, card: Card, softness: Int, alpha: Int) {
  tint = @color(256, alpha)
  @image.frost_panel(card, Frost { softness: u8(@scale * softness), tint })
}

fn Screen.shadow(edit self, card: Card, softness: Int) {
  color = @color(48, @rng.between(70, 140))
  offset_y = @scale * softness / 3
  @image.cast_shadow(card, Shadow { softness: u8(@scale * softness), color, offset_y })
}

fn Screen.color(edit self, limit: Int, alpha: Int) -> Color {
  Color {
    red: u8(@rng.below(limit)),
    green: u8(@rng.below(limit)),
    blue: u8(@rng.below(limit)),
    alpha: u8(alpha),
  }
}
