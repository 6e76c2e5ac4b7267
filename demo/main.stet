// Renders 36 made-up screens and says how long that took. Given a folder, it also saves the first
// few there.

import io
import ./bmp
import ./screens

const screen_count = 36
const saved_count = 3

fn main() -> u8 {
  args = Env.args()
  if args.size > 1 {
    Log.line("usage: demo [FOLDER]")
    return 2
  }

  var spent = 0s
  for number in 0..screen_count {
    start = Clock.monotonic()
    image = screens.render(number)
    spent += Clock.monotonic() - start
    if number < saved_count and args is [folder] {
      io.make_folders("{folder}")
      io.save("{folder}/screen-{number.zero_pad(2)}.bmp", bmp.encode(image), durable: false)
    }
  }

  Console.print("{screen_count} screens of {screens.width} x {screens.height} in {spent.ms()} ms")
  0
}
