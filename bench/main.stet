// Times the package. `screens` draws 300 of a toolkit's screens, `checksum` also hashes them so
// that two builds can be compared, and `odd` times tiny and unusual calls.

import ./desktop { Layer, Screen }
import ./odd

const screen_count = 300

fn main() -> u8 {
  match Env.args().map(arg => "{arg}") {
    ["screens"] => time_screens(false)
    ["checksum"] => time_screens(true)
    ["odd"] => odd.time_all()
    else => {
      Log.line("usage: bench screens|checksum|odd")
      return 2
    }
  }

  0
}

fn time_screens(wants_checksum: Bool) {
  wallpapers = [desktop.wallpaper(1), desktop.wallpaper(2)]
  var copying = 0s, drawing = Layer.all.map(_ => 0s), checksum = u64(0)
  for number in 0..screen_count {
    scale = if number % 10 == 9 { 2 } else { 1 }
    var start = Clock.monotonic()
    var screen = Screen(number, scale, wallpapers[scale - 1])
    copying += Clock.monotonic() - start
    for i, layer in Layer.all {
      start = Clock.monotonic()
      screen.draw(layer)
      drawing[i] += Clock.monotonic() - start
    }

    if wants_checksum { checksum = hashed(checksum, screen.image.pixels) }
  }

  layers = Layer.all.map(layer => "{layer.name} {drawing[Int(layer)].ms()}").join(", ")
  total = drawing.sum(time => time.micros()) / 1000
  Console.print("drawing {total} ms ({layers}), copying wallpapers {copying.ms()} ms")
  if wants_checksum { Console.print("checksum {checksum}") }
}

fn hashed(seed: u64, bytes: [u8]) -> u64 {
  var hash = seed
  for at in 0..bytes.size by 8 {
    hash = (hash ^ bytes.load_le64(at)).rotate_left(29) *% 0x9e37_79b9_7f4a_7c15
  }

  hash
}
