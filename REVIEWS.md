# Reviews

## 2027-01-07, at bd7f80b: no bug found

### What was tried
A program outside this repository added the package, and its pixels were compared with a new plain
version in C, written from README.md's exact rules. None differed.
- 55,250 random calls of `blur`, `frost_panel`, `cast_shadow` and `draw_card`, on 1 and 4 cores with
  AVX-512, and on 3 without. A release and a development build each ran 35,250 of them. They had empty,
  thin, 4K, gray, translucent and badly premultiplied images, the arcs of cards up to 2^31 - 1 wide, and
  the ends of every range.
- All 16.7 million opaque colors at saturations 0, 1, 50, 99, 101, 180, 399 and 400.
- A card with 2,000 shadows, and a panel down the side of a 33,000 x 33,000 image, which is over 4 GiB.

These behaved too: README.md's examples, the demo (36 screens in 0.3 s), the benchmark's checksum,
16 images drawn at the same time, images of 0 x 2^40 and 2^50 x 0, and the refusal of a saturation,
spread, place or size that's out of range. Only x86-64 was tried.

### For the owner to decide
None of these breaks a rule about pixels.
1. **A shadow of no size still shows in rounded corners, even with `draw_card`.** On a white image of
   100 x 100, draw an opaque white card at (20, 20), 60 x 60 with a radius of 20. Give it a black shadow
   with no softness, offset or spread, outer or inset. The straight sides stay white, but 120 pixels
   along the corners turn gray, down to 191 at (35, 20). That follows the exact rules, but a toolkit that
   hides a focus ring or a border by setting its spread to 0 would be left with four faint arcs. Should
   such a shadow draw nothing?
2. **Some large spreads cost 8 to 12 times as much as painting the screen.** NOTES.md says that a huge
   spread costs about the same as painting, and README.md says so if no edge is in sight. On 1920 x 1080,
   take a card at (1600, 900), 300 x 160 with a radius of 24. Painting the screen takes 0.2 ms on four
   cores, and so does a spread of 3000. A spread of 1500, whose edge is in sight, takes 1.7 to 2.2 ms.
   A spread of 1920 at softness 40 takes 1.8 ms, and 2300 at softness 255 takes 2.5 ms, though their
   edges are just off the screen. Is it enough to reword the two sentences?
3. **The separate calls leave a rim** of up to a quarter of the background, as README.md warns.
4. **A very thin image can take gigabytes.** The softest shadow of a huge circle took 3.4 GB and 2 s on
   1 x 2,000,000, and an ordinary card took 130 to 200 MB. README.md says so, and NOTES.md accepts it.
5. **Graying a panel without blurring it costs 8 to 9 times as much as painting it,** or 1.7 ms for
   1920 x 1080 on four cores. README.md says so.
