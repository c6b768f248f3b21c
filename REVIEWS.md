# Reviews

## 2027-01-07, at f163b5c
Scenes use hosts/c/cameras.h at 640 by 480, with a noise of 4, 64 shifts, the demo's cameras and the default settings. I called the release build from C.

### Bugs
**1. A repeating texture gets a confident wrong distance: a wall at 1.2 m reads as 6 m.**
- Input: a textured wall, `{.width = 800, .height = 480, .shift = 50.5}`, whose texture repeats every 40.5 pixels, like a row of identical 10 cm packs. To draw it, copy cameras.h and put `across = fmod(across, 40.5);` before the last `return` in `brightness`.
- Right answer: 1,188 mm, or unknown. Shifts of 10 and 50.5 explain the two images equally well, and SPEC.md says that ambiguous pixels are unknown. README.md admits only "a few" wrong ones, and its worst striped wall is 1.6% wrong.
- What it did: **68% of the frame (209,551 pixels) got a wrong distance, and none the right one.** Their medians are shift 10, 6,000 mm and a confidence of 404.
- A smooth, seamless texture with that period is 95% wrong. The first is still 26% wrong with a lens blur of 0.7 pixels (sigma), and 10% with 1. With just three repeats in front of an ordinary wall, 25% of their pixels read as 6 m.
- Of 200 such walls, with random periods from 5 to 60 and shifts from 3 to 62, 17 were over 10% wrong. It goes both ways: with a period of 32.5 at shift 23.5, 59% of a wall at 2.6 m reads as 1.1 m.
- Stricter settings don't remove it. It's 59% wrong with `min_confidence` 350, 53% with `min_neighbors` 18, and 6% with `min_support` 100.

**2. README.md's steps for finding `shift_correction` give a wrong value for a near wall,** as at a charging dock. They say that the answer "can be one off", and set no nearest distance.
- Input: an ordinary textured wall that's truly at 1,000 mm (shift 60), with the drifts below. In the first row, the wall is still within the shifts that are tried. In the last, README.md does call the wall unknown, but the steps say to leave the unknown pixels out, and a few remain.

| Pixels too much | Pixels with a distance | Their median | Right correction | The steps give | A wall at 8,219 mm then reads as |
|-|-|-|-|-|-|
| 2.5 | 196,140 | 952 mm | -40 | -48 | 8,807 mm |
| 4 | 57,152 | 952 mm | -64 | -48 | 7,273 mm |
| 6 | 16 | 2,143 mm | -96 | 512 | 1,326 mm |

### Known gaps, for the owner to decide
Each follows from what README.md or NOTES.md says, and could hurt the robot.
- **Something that's too near isn't always unknown.** README.md has 0.08% of such a wall getting a shift. With bug 1's texture at shift 70.5, 93% of a wall at 0.85 m reads as 2 m.
- **A small or striped obstacle can get only the distance of the wall behind it,** even after `min_neighbors`. With that wall at 15 m, over 10 m was read on 5 pixels of an 8 by 8 box, 52 of a 4 by 300 post and 389 of the striped crate, all at 1.5 m, and on 25 of a 32 by 32 box at 0.67 m. None got its real distance. Hidden wall gets a shift too, on 28% of a small area.
- **Leaving `min_support` out of a C initializer is accepted,** and then 60 of that box's 64 pixels read as the wall.
- **Something within `max_distance` can read as far.** README.md warns of that for much smaller cameras, but a correction brings it to the demo's too. A wall at 19 m is far with a true correction from 43 to 47.
- **A mistaken negative correction makes obstacles far, and not unknown** (NOTES.md's open question). With -1,024, a wall at 1.0 m is far.

### Tried, with no fault found
- hosts/c/compare.c with nine new seeds: 1,812 frames each with AVX-512, with AVX2, and with the code for x86 without AVX2, chosen by hand. Every shift, confidence and distance was the plain matcher's.
- Each of the 14 numbers in a call at 24 values, including its limits and those of an int64. The refusals were right, and changed no buffer.
- Known shifts, with both images side by side in one buffer, at 65,535 by 1,200, at 1,200 by 65,535, in 4K with 512 shifts, and at 20,000 by 12 with a shift of 15,000. Those take 4 to 7 GB of workspace and 6 to 12 seconds. A byte less was refused with the exact size.
- Every eighth correction from -1,024 to 1,024. No shift, confidence or unknown pixel changed, and no distance grew.
- README.md's steps for drift, on six walls from 1.0 to 8.2 m, with up to a pixel of drift each way. They were never more than one off.
- 200 walls each of smooth stripes, bars, diagonals, mesh, holes and a smooth checkerboard. The worst was 2% wrong.
- README.md's sample, the demo, and the tests of threads and overlapping buffers.

I didn't try ARM or a real camera's images.

## 2027-01-07, a second look, at e555306
The code is as it was above, and so are the scenes' settings. I looked at what that review didn't: thin and level things, the flaws of real cameras, and the boundary with C.

### Bugs
**3. A blank patch isn't all unknown inside its outer two pixels, if there's any sensor noise.** This one is minor.
- Input: a textured wall, `{.width = 800, .height = 480, .shift = 7}`, and a plain box at 1.5 m, `{.x = 200, .y = 200, .width = 100, .height = 100, .shift = 40, .finish = BLANK}`.
- Right answer: unknown from (202, 202) to (297, 297). README.md says that "a blank patch is unknown, but for its outer two pixels, whether it's an overexposed doorway or a small label".
- What it did: nine of those pixels got shift 6 or 7, the wall's, as deep in as (257, 273). Five got a distance too, such as 8,421 mm at (253, 296), with a confidence of 227.
- With the box in 50 places, 16 had such distances. So did 44 of 50 labels of that size on the wall itself, and all 50 with a noise of 1. With no noise, as in hosts/c/check.c's test of a label, none did.

### Known gaps, for the owner to decide
- **A thin, plain, level barrier reads as the wall behind it, and hardly shows as unknown.** That's README.md's "outer two pixels of a blank patch", but for a rope or a wire they're all that there is. Its table of small things has only textured ones, at 8% or less. The figures below are for `{.y = 200, .width = 800, .height = 2, .shift = 40, .finish = BLANK}` and other heights, in front of that wall. It's at 1.5 m, and reads as 8.6 m, with median confidences from 274 to 363.

  | Height in pixels | 1 (3 mm) | 2 | 3 | 4 (12 mm) | 8 |
  |-|-|-|-|-|-|
  | Reads as the wall | 98% | 97% | 74% | 43% | 12% |

  At 2 pixels, it's still 96% with `min_neighbors` 18, and 45% with `min_support` 100. A nearly black or white one is about 70%, or 23% with a lens blur of 0.7 pixels.
- **A knock that tilts a camera up or down gives wrong distances, which README.md's steps for drift don't find.** SPEC.md asks for aligned images, but nothing says how exactly. With the right image half a row low, an ordinary wall at 8.2 m still reads as 8.2 m. One with a straight grain 14 degrees from level reads as 11.3 m on 39% of the frame, and as 18 m when it's a whole row. The rest is unknown.
- **The same image passed twice reads as all clear.** It's accepted, and 98% of a wall at 1.5 m is far. The images can't be told from those of a distant scene, except that their noise is identical. Swapped cameras are safer, with all but 12 pixels unknown.
- **Low cameras hardly see the floor.** README.md's "steep floor" is that of cameras 0.6 m up, where I got 86% of it. It's 55% at 0.4 m, 9% at 0.3 m (a `slope` of 0.4) and under 1% at 0.2 m. The rest is unknown, but for up to three pixels. At 0.3 m, `min_support` 0 gives 11%, and `min_confidence` 50 gives 57%.

### Tried, with no fault found
- Blank and textured walls with vignetting, column and row noise, smoothed noise, hot pixels, uneven light, bad exposure and black borders. The worst was 0.08% wrong.
- Walls along an aisle, 0.25 to 2 m to either side. They were under 0.01% wrong, though nearly all unknown at 0.25 m.
- 2,400 striped walls, with periods from 2.5 to 60. With a noise of 4 the worst was 1.6% wrong, as README.md says. Cleaner cameras do worse: 5.5% with a noise of 1.
- 1,500 frames made for ties and extreme costs, such as checkerboards, two shades and negatives, with the penalties at their limits. All matched the plain matcher.
- Known shifts of 32,767, 32,768 and 32,999, in 9 GB of workspace, with `min_confidence` 1.
- 100 scenes with a correction of 0, against a build from before that setting. The answers were the same, and so was the benchmark's time.
- The time for 9 widths, 10 numbers of shifts, 8 alignments and 3 odd images. None was out of line.
- README.md's sample as C99, C11 and C++, and with LTO, static linking and sanitizers. The demo in a shared library and under Valgrind. A null workspace is refused with the exact size, and a call takes 1.5 KB of stack, as depth.h says.

I didn't try ARM or a real camera's images either.
