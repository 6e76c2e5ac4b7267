# Reviews

## 2027-01-07, at bd7f80b: no bug found

### What was tried
A program outside this repository added the package, and its pixels were compared with a new plain
version in C, written from README.md's exact rules. None differed.
- 55,250 random calls of `blur`, `frost_panel`, `cast_shadow` and `draw_card`, on 1 and 4 cores with
  AVX-512, and on 3 without. A release and a development build each ran 35,250 of them. They had empty,
  thin, 4K, gray, translucent and badly premultiplied images, the arcs of cards up to 2^31 - 1 wide, and
  the ends of every range.
- All 16.7 million opaque colors at saturations 0, 1, 50, 99, 101, 180, 399 and 400.
- A card with 2,000 shadows, and a panel down the side of a 33,000 x 33,000 image, which is over 4 GiB.

These behaved too: README.md's examples, the demo (36 screens in 0.3 s), the benchmark's checksum,
16 images drawn at the same time, images of 0 x 2^40 and 2^50 x 0, and the refusal of a saturation,
spread, place or size that's out of range. Only x86-64 was tried.

### For the owner to decide
None of these breaks a rule about pixels.
1. **A shadow of no size still shows in rounded corners, even with `draw_card`.** On a white image of
   100 x 100, draw an opaque white card at (20, 20), 60 x 60 with a radius of 20. Give it a black shadow
   with no softness, offset or spread, outer or inset. The straight sides stay white, but 120 pixels
   along the corners turn gray, down to 191 at (35, 20). That follows the exact rules, but a toolkit that
   hides a focus ring or a border by setting its spread to 0 would be left with four faint arcs. Should
   such a shadow draw nothing?
2. **Some large spreads cost 8 to 12 times as much as painting the screen.** NOTES.md says that a huge
   spread costs about the same as painting, and README.md says so if no edge is in sight. On 1920 x 1080,
   take a card at (1600, 900), 300 x 160 with a radius of 24. Painting the screen takes 0.2 ms on four
   cores, and so does a spread of 3000. A spread of 1500, whose edge is in sight, takes 1.7 to 2.2 ms.
   A spread of 1920 at softness 40 takes 1.8 ms, and 2300 at softness 255 takes 2.5 ms, though their
   edges are just off the screen. Is it enough to reword the two sentences?
3. **The separate calls leave a rim** of up to a quarter of the background, as README.md warns.
4. **A very thin image can take gigabytes.** The softest shadow of a huge circle took 3.4 GB and 2 s on
   1 x 2,000,000, and an ordinary card took 130 to 200 MB. README.md says so, and NOTES.md accepts it.
5. **Graying a panel without blurring it costs 8 to 9 times as much as painting it,** or 1.7 ms for
   1920 x 1080 on four cores. README.md says so.

## 2027-01-07, at d17564a: no bug found

### What was tried
This looked where the review above didn't. The callers were outside this repository.
- **Other targets and hosts.** 8,440 random calls, on images of up to 2,500 a side, matched
  tests/plain.stet natively. They gave the same hashes as Wasm, WASI, 64-bit and 32-bit Go, `--min` and
  `--debug`, from a forked Python, from 16 C threads with small stacks, and with `STET_CORES` at 2 and 64.
  So did the 8,412 that were run as JavaScript, which is far slower. No arm64, Mac or Windows build
  could be made here, so those are still untried.
- **Memory.** Valgrind found no bad access or leak in 1,500 calls. The peak was 14 MB after 5,000 calls,
  and the same after 300,000.
- **Known answers.** 4,000 cards with shadows came out the same when everything was turned upside down,
  and their opaque images stayed opaque. Shadows were compared with a true Gaussian in both directions.
- **A caller's mistakes.** Changing an image's width or pixels so that they disagree, or putting a card's
  width or a saturation out of range, stops the program at the caller's own line.
- **Times.** Saturation, inset shadows and `draw_card` were timed on six cards, with and without AVX-512,
  and blurs on 11 shapes of image. They were noisy, but in line with README.md, and none had a cliff.
- **Shipping.** The package's `stet release` passes, and so does one of README.md's example. The demo
  refuses a bad folder, and the screen that was looked at is right.

### For the owner to decide
The five points above still stand. None of these breaks a rule either.
1. **A caller can't build on the proof that shadows never panic.** In a program that adds the package,
   write a function that claims `never panics` and only calls `cast_shadow` or `draw_card`.
   `stet prove --thorough` says "it may panic", at 11 places in the package. The same claim passes for
   `blur` and `frost_panel`. README.md's example is also refused under `must not panic`, partly for its
   call of `draw_card`. No panic was seen, and the package's own claims pass, so this may be the
   toolchain's limit. Should such callers be supported, or warned?
2. **The faint arcs of point 1 above also show when a sharp shadow is moved.** Give that card's shadow an
   `offset_y` of 1, as for a button's bottom edge. 20 pixels of the *top* corners turn gray, down to 217
   at (20, 36), and at 4 they've nearly gone. So skipping a shadow of no size wouldn't cure them all.
3. **A pill that's 1 pixel wide gets a square ring,** since its radius is limited to 0, which stays 0. On
   white, take a card at (15, 10), 1 x 20 with a radius of 999, and a sharp black shadow with a spread of
   4. The corner (11, 6) is black, but at a width of 2 it's white. A growing progress bar would show that.
4. **README.md's 2% from a Gaussian is for a straight edge.** At a softness of 8, a large card's shadow
   is off by up to 3.2% of white, and an 8 x 8 card's by 5.1%. Should it say so?
