#!/bin/sh
set -e
# A program that adds the package has to be able to prove that each call that draws always ends, and
# never panics. It proves that for itself, so the package's own claims don't show it. Run this from
# the package's folder.
package=$(pwd)
work=$(mktemp -d)
trap 'rm -rf "$work"' EXIT

cd "$work"
stet new . tool empty
stet add "$package" ui/frost
cat > src/main.stet <<'END'
import ui/frost { Card, Color, Frost, Image, Shadow }

pub fn blur(edit image: Image, softness: u8) {
  claim never panics
  claim terminates

  image.blur(softness)
}

pub fn frost_panel(edit image: Image, card: Card, frost: Frost) {
  claim never panics
  claim terminates

  image.frost_panel(card, frost)
}

pub fn cast_shadow(edit image: Image, card: Card, shadow: Shadow) {
  claim never panics
  claim terminates

  image.cast_shadow(card, shadow)
}

pub fn draw_card(edit image: Image, card: Card, frost: Frost, shadows: [Shadow]) {
  claim never panics
  claim terminates

  image.draw_card(card, frost, shadows)
}

fn main() {
  black = Color { red: 0, green: 0, blue: 0 }
  card = Card { x: 2, y: 2, width: 5, height: 5 }
  (frost, shadow) = (Frost { softness: 2, tint: black }, Shadow { softness: 3, color: black })
  var image = Image.filled(10, 10, black)
  blur(edit image, 2)
  frost_panel(edit image, card, frost)
  cast_shadow(edit image, card, shadow)
  draw_card(edit image, card, frost, [shadow])
}
END

stet prove --thorough
