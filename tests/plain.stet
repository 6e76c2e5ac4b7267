// The plain version, which adds up each window afresh. It's written from README.md, and must share
// no code with the package, apart from its records.

import frost { Card, Color, Frost, Image, Shadow }

pub fn box_widths(softness: Int) -> [Int; 3] {
  if softness == 0 { return [1, 1, 1] }
  if softness == 1 { return [3, 1, 1] }
  if softness % 2 == 1 { return [softness, softness, softness] }
  [softness - 1, softness + 1, softness + 1]
}

// Returns the nearest whole number to a / b. Each b here is odd, so there are no ties.
fn rounded(a: Int, b: Int) -> u8 { u8((2 * a + b) / (2 * b)) }

// Returns the index that `i` shows in a line that has a mirror at each end.
fn mirrored(i: Int, size: Int) -> Int {
  turn = i.floor_mod(2 * size)
  if turn < size { turn } else { 2 * size - 1 - turn }
}

fn box(line: [u8], width: Int) -> List<u8> {
  List.filled_by(line.size, center => {
    var sum = 0
    for i in center - width / 2..=center + width / 2 { sum += line[mirrored(i, line.size)] }
    rounded(sum, width)
  })
}

pub fn blurred_line(line: [u8], softness: u8) -> List<u8> {
  [first, second, third] = box_widths(softness)
  box(box(box(line, first), second), third)
}

// Blurs every column and then every row, of a picture that has `depth` bytes to a pixel.
pub fn blurred(pixels: [u8], width: Size, height: Size, depth: u8, softness: u8) -> List<u8> {
  require pixels.size == width * height * depth

  var out = copy pixels
  for channel in 0..depth {
    for x in 0..width {
      column = List.filled_by(height, y => out[(y * width + x) * depth + channel])
      for y, byte in blurred_line(column, softness) {
        out[(y * width + x) * depth + channel] = byte
      }
    }

    for y in 0..height {
      row = List.filled_by(width, x => out[(y * width + x) * depth + channel])
      for x, byte in blurred_line(row, softness) { out[(y * width + x) * depth + channel] = byte }
    }
  }

  out
}

fn mixed(from: u8, to: u8, weight: u8) -> u8 {
  rounded(Int(from) * (255 - Int(weight)) + Int(to) * Int(weight), 255)
}

fn channels(color: Color) -> [u8; 4] { [color.red, color.green, color.blue, 255] }

// A rounded rectangle. It covers nothing if two of its sides have met or crossed.
data Outline { left: Int, top: Int, right: Int, bottom: Int, radius: Int }

fn outline(card: Card) -> Outline {
  Outline {
    left: card.x,
    top: card.y,
    right: card.x + card.width,
    bottom: card.y + card.height,
    radius: min(card.corner_radius, min(card.width / 2, card.height / 2)),
  }
}

fn shape(card: Card, shadow: Shadow) -> Outline {
  (own, outward) = (outline(card), if shadow.inset { -shadow.spread } else { shadow.spread })
  Outline {
    left: own.left - outward + shadow.offset_x,
    top: own.top - outward + shadow.offset_y,
    right: own.right + outward + shadow.offset_x,
    bottom: own.bottom + outward + shadow.offset_y,
    radius: if card.corner_radius == 0 or own.radius + outward < 0 {
      0
    } else {
      own.radius + outward
    },
  }
}

pub fn coverage(card: Card, x: Int, y: Int) -> u8 { outline(card).coverage(x, y) }

fn Outline.coverage(self, x: Int, y: Int) -> u8 {
  if x < @left or x >= @right or y < @top or y >= @bottom { return 0 }

  // Find the nearest point of the rectangle that joins the centers of the corners' arcs. Lengths
  // are in half pixels.
  radius = i128(2 * @radius)
  (center_x, center_y) = (2 * x + 1, 2 * y + 1)
  dx = i128(center_x - center_x.clamp(2 * (@left + @radius), 2 * (@right - @radius)))
  dy = i128(center_y - center_y.clamp(2 * (@top + @radius), 2 * (@bottom - @radius)))
  if dx == 0 or dy == 0 { return 255 }
  if dx * dx + dy * dy >= (radius + 1) * (radius + 1) { return 0 }

  // Round 255 * (radius + 1 - distance) / 2 to the nearest, by comparing squares.
  for share in reverse 1..=255 {
    limit = 255 * (radius + 1) - (2 * share - 1)
    if 255 * 255 * (dx * dx + dy * dy) <= limit * limit { return u8(share) }
  }

  0
}

// Returns the nearest whole number to a / b. A half goes up, even below zero.
fn half_up(a: Int, b: Int) -> Int { (2 * a + b).floor_div(2 * b) }

pub fn saturated(pixel: [u8], saturation: Int) -> List<u8> {
  require pixel.size == 4

  gray = half_up(54 * Int(pixel[0]) + 183 * Int(pixel[1]) + 19 * Int(pixel[2]), 256)
  var out = copy pixel
  for edit channel in out[..3] {
    wanted = half_up(100 * gray + (Int(channel) - gray) * saturation, 100)
    channel = u8(wanted.clamp(0, max(pixel[3], channel)))
  }

  out
}

pub fn frosted(image: Image, card: Card, frost: Frost) -> List<u8> {
  frosted_by(image, card, frost, (x, y) => coverage(card, x, y))
}

fn frosted_by(image: Image, card: Card, frost: Frost, covered: fn(Int, Int) -> u8) -> List<u8> {
  xs = List.filled_by(image.width, x => x).filter(x => card.x <= x < card.x + card.width)
  ys = List.filled_by(image.height, y => y).filter(y => card.y <= y < card.y + card.height)
  var beneath = List<u8>()
  for y in ys {
    for x in xs { beneath.extend(image.pixels.chunk(y * image.width + x, 4)) }
  }

  soft = blurred(beneath, xs.size, ys.size, 4, frost.softness)
  var out = copy image.pixels
  for j, y in ys {
    for i, x in xs {
      pixel = saturated(soft.chunk(j * xs.size + i, 4), frost.saturation)
      for c, tint in channels(frost.tint) {
        glass = mixed(pixel[c], tint, frost.tint.alpha)
        at = 4 * (y * image.width + x) + c
        out[at] = mixed(out[at], glass, covered(x, y))
      }
    }
  }

  out
}

// Returns the middle of a line after the three boxes, which is all that they can see whole.
fn blurred_middle(line: [u8], softness: u8) -> List<u8> {
  var out = copy line
  for width in box_widths(softness) {
    out = List.filled_by(
      out.size - width + 1,
      i => rounded(out[i..i + width].sum(byte => Int(byte)), width),
    )
  }

  out
}

pub fn shadowed(image: Image, card: Card, shadow: Shadow) -> List<u8> {
  shadowed_by(image, card, shadow, (x, y) => coverage(card, x, y))
}

// A silhouette goes on forever, so this uses no mirrors, and looks beyond the image instead.
fn shadowed_by(image: Image, card: Card, shadow: Shadow, covered: fn(Int, Int) -> u8) -> List<u8> {
  if card.width == 0 or card.height == 0 { return image.pixels }

  sharp = shape(card, shadow)
  margin = box_widths(shadow.softness).sum(width => width / 2)
  columns = List.filled_by(image.width + 2 * margin, i => {
    column = List.filled_by(image.height + 2 * margin, j => sharp.coverage(i - margin, j - margin))
    blurred_middle(column, shadow.softness)
  })

  var out = copy image.pixels
  for y in 0..image.height {
    for x, soft in blurred_middle(columns.map(column => column[y]), shadow.softness) {
      if shadow.softness == 0 {
        (its, cards) = (sharp.coverage(x, y), coverage(card, x, y))
        if (shadow.inset and its >= cards) or (not shadow.inset and its <= cards) { continue }
      }

      (strength, share) = if shadow.inset {
        (255 - soft, covered(x, y))
      } else {
        (soft, 255 - covered(x, y))
      }

      weight = mixed(0, shadow.color.alpha, rounded(Int(strength) * Int(share), 255))
      for c, byte in channels(shadow.color) {
        at = 4 * (y * image.width + x) + c
        out[at] = mixed(out[at], byte, weight)
      }
    }
  }

  out
}

pub fn with_card(image: Image, card: Card, frost: Frost, shadows: [Shadow]) -> List<u8> {
  var glass = Image { ..image, pixels: frosted_by(image, card, frost, (_, _) => 255) }
  var ground = copy image
  for shadow in shadows {
    if shadow.inset {
      glass.pixels = shadowed_by(glass, card, shadow, (_, _) => 255)
    } else {
      ground.pixels = shadowed_by(ground, card, shadow, (_, _) => 0)
    }
  }

  List.filled_by(image.pixels.size, at => {
    (x, y) = (at / 4 % image.width, at / 4 / image.width)
    mixed(ground.pixels[at], glass.pixels[at], coverage(card, x, y))
  })
}
