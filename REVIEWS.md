# Reviews

## 2027-01-07, at f163b5c
Scenes use hosts/c/cameras.h at 640 by 480, with a noise of 4, 64 shifts, the demo's cameras and the default settings. I called the release build from C.

### Bugs
**1. A repeating texture gets a confident wrong distance: a wall at 1.2 m reads as 6 m.**
- Input: a textured wall, `{.width = 800, .height = 480, .shift = 50.5}`, whose texture repeats every 40.5 pixels, like a row of identical 10 cm packs. To draw it, copy cameras.h and put `across = fmod(across, 40.5);` before the last `return` in `brightness`.
- Right answer: 1,188 mm, or unknown. Shifts of 10 and 50.5 explain the two images equally well, and SPEC.md says that ambiguous pixels are unknown. README.md admits only "a few" wrong ones, and its worst striped wall is 1.6% wrong.
- What it did: **68% of the frame (209,551 pixels) got a wrong distance, and none the right one.** Their medians are shift 10, 6,000 mm and a confidence of 404.
- A smooth, seamless texture with that period is 95% wrong. The first is still 26% wrong with a lens blur of 0.7 pixels (sigma), and 10% with 1. With just three repeats in front of an ordinary wall, 25% of their pixels read as 6 m.
- Of 200 such walls, with random periods from 5 to 60 and shifts from 3 to 62, 17 were over 10% wrong. It goes both ways: with a period of 32.5 at shift 23.5, 59% of a wall at 2.6 m reads as 1.1 m.
- Stricter settings don't remove it. It's 59% wrong with `min_confidence` 350, 53% with `min_neighbors` 18, and 6% with `min_support` 100.

**2. README.md's steps for finding `shift_correction` give a wrong value for a near wall,** as at a charging dock. They say that the answer "can be one off", and set no nearest distance.
- Input: an ordinary textured wall that's truly at 1,000 mm (shift 60), with the drifts below. In the first row, the wall is still within the shifts that are tried. In the last, README.md does call the wall unknown, but the steps say to leave the unknown pixels out, and a few remain.

| Pixels too much | Pixels with a distance | Their median | Right correction | The steps give | A wall at 8,219 mm then reads as |
|-|-|-|-|-|-|
| 2.5 | 196,140 | 952 mm | -40 | -48 | 8,807 mm |
| 4 | 57,152 | 952 mm | -64 | -48 | 7,273 mm |
| 6 | 16 | 2,143 mm | -96 | 512 | 1,326 mm |

### Known gaps, for the owner to decide
Each follows from what README.md or NOTES.md says, and could hurt the robot.
- **Something that's too near isn't always unknown.** README.md has 0.08% of such a wall getting a shift. With bug 1's texture at shift 70.5, 93% of a wall at 0.85 m reads as 2 m.
- **A small or striped obstacle can get only the distance of the wall behind it,** even after `min_neighbors`. With that wall at 15 m, over 10 m was read on 5 pixels of an 8 by 8 box, 52 of a 4 by 300 post and 389 of the striped crate, all at 1.5 m, and on 25 of a 32 by 32 box at 0.67 m. None got its real distance. Hidden wall gets a shift too, on 28% of a small area.
- **Leaving `min_support` out of a C initializer is accepted,** and then 60 of that box's 64 pixels read as the wall.
- **Something within `max_distance` can read as far.** README.md warns of that for much smaller cameras, but a correction brings it to the demo's too. A wall at 19 m is far with a true correction from 43 to 47.
- **A mistaken negative correction makes obstacles far, and not unknown** (NOTES.md's open question). With -1,024, a wall at 1.0 m is far.

### Tried, with no fault found
- hosts/c/compare.c with nine new seeds: 1,812 frames each with AVX-512, with AVX2, and with the code for x86 without AVX2, chosen by hand. Every shift, confidence and distance was the plain matcher's.
- Each of the 14 numbers in a call at 24 values, including its limits and those of an int64. The refusals were right, and changed no buffer.
- Known shifts, with both images side by side in one buffer, at 65,535 by 1,200, at 1,200 by 65,535, in 4K with 512 shifts, and at 20,000 by 12 with a shift of 15,000. Those take 4 to 7 GB of workspace and 6 to 12 seconds. A byte less was refused with the exact size.
- Every eighth correction from -1,024 to 1,024. No shift, confidence or unknown pixel changed, and no distance grew.
- README.md's steps for drift, on six walls from 1.0 to 8.2 m, with up to a pixel of drift each way. They were never more than one off.
- 200 walls each of smooth stripes, bars, diagonals, mesh, holes and a smooth checkerboard. The worst was 2% wrong.
- README.md's sample, the demo, and the tests of threads and overlapping buffers.

I didn't try ARM or a real camera's images.
