# Depth from two cameras
A library for C that matches [aligned](#aligning-the-rows) left and right grayscale images, and writes each left pixel's shift, confidence and [distance in millimeters](#distances) into your buffers. It allocates nothing, starts no threads and keeps nothing between calls.

Most hidden and ambiguous pixels are marked unknown, but [some get a confident wrong shift](#where-a-shift-can-be-wrong), and **that can be nearly all of a surface.** A [repeating texture](#repeating-textures) reads as farther than it is when it's too near for the shifts that are tried, or at the image's left edge, and [some ropes](#what-still-gets-through) read as the wall behind them.

It compares 5 by 5 neighborhood patterns at each shift, sums those costs along eight directions (semi-global matching), and picks the cheapest shift in each view. It reports a shift that clearly wins in both, if the patterns near its own pixel [support](#support) it and its row has some [contrast](#contrast).

## Measure a frame
This program measures a wall of random dots that's 1.5 m away. Save it as example.c, in this folder.

```c
#include <stdio.h>
#include <stdlib.h>
#include "depth.h"

enum { WIDTH = 640, HEIGHT = 480, PIXELS = WIDTH * HEIGHT };
static uint8_t left[PIXELS], right[PIXELS];
static uint16_t shifts[PIXELS], confidences[PIXELS], distances[PIXELS];

// Stands in for your cameras. Each dot is 40 pixels farther left in the right image.
static void capture(void) {
  uint32_t noise = 1;
  for (int i = 0; i < PIXELS; i++) {
    noise = noise * 1664525 + 1013904223;
    left[i] = noise >> 24;
  }
  for (int i = 0; i < PIXELS; i++) right[i] = left[(i + 40) % PIXELS];
}

static void report(int x, int y) {
  int i = y * WIDTH + x;
  printf("(%d, %d) is ", x, y);
  if (distances[i] == depth_unknown_distance) puts("unknown");
  else if (distances[i] == depth_far_distance) puts("far");
  else printf("%d mm away, with shift %d and confidence %d\n", distances[i], shifts[i], confidences[i]);
}

int main(void) {
  depth_Settings settings = depth_default_settings(64);  // Tries shifts 0 to 63.
  // A focal length of 500 pixels, in thousandths, and cameras 12 cm apart, in micrometers.
  depth_DistanceSettings distance_settings = depth_default_distance_settings(500000, 120000);

  // One workspace serves for every frame of this size.
  depth_IntOrProblem size = depth_workspace_size(WIDTH, HEIGHT, settings.shift_count);
  if (size.kind != depth_IntOrProblem_ok) return 1;
  depth_MutableBytes workspace = {malloc(size.ok), size.ok};
  if (!workspace.data) return 1;

  capture();
  depth_Frame frame = {
    .width = WIDTH,
    .height = HEIGHT,
    .left = {.pixels = {left, PIXELS}, .stride = WIDTH},
    .right = {.pixels = {right, PIXELS}, .stride = WIDTH},
  };
  depth_NothingOrProblem result = depth_measure_frame(&frame, &settings, &distance_settings, workspace,
    (depth_MutableU16Slice){shifts, PIXELS}, (depth_MutableU16Slice){confidences, PIXELS},
    (depth_MutableU16Slice){distances, PIXELS});
  free(workspace.data);
  if (result.kind != depth_NothingOrProblem_ok) {
    fprintf(stderr, "The frame was refused, with problem %d.\n", result.failed.kind);
    return 1;
  }

  report(320, 240);
  report(20, 240);  // The right camera can't see this part of the wall.
}
```

Build the library and the program, and run it.

```sh
stet release --lib c depth.stet -o dist/c
cc -O2 -iquote dist/c example.c dist/c/libdepth.a -lm -o dist/example
dist/example
```

It prints this.

```text
(320, 240) is 1500 mm away, with shift 40 and confidence 490
(20, 240) is unknown
```

hosts/c/daemon.c is a larger demo, which builds in the same way. dist/c/depth.h describes each call and each reason for a refusal.

- `distances[y * WIDTH + x]` is in millimeters, or is `depth_unknown_distance` (0) or `depth_far_distance` (65,535). **Don't compare a distance with `depth_unknown`,** which is for shifts, and is the same number as far.
- `depth_match_frame` is the same call without the distances and their settings.
- `shifts[y * WIDTH + x]` is `depth_unknown`, or says that the left pixel (x, y) matches the right pixel (x - shift, y). A shift of 0 is too far away to measure, unless the cameras have [drifted](#correcting-for-drift). **Unknown doesn't mean empty.**
- A confidence is how much cheaper the shift was than any that's more than a pixel from it, in whichever view that lead was smaller. It's 0 for an unknown pixel, and never over 696. By default a shift needs 130. Raise `min_confidence` for fewer mistakes, or lower it for fewer unknown pixels.
- An undersized workspace is refused with `depth_Problem_workspace_too_small`, and `result.failed.workspace_too_small` has the bytes needed. For a camera's frame, that's about one for each pixel and shift. Exactly, it's `(r + min(r, 5) + 1)*c*n + 3*(c + r)*(n + 32) + 14*c + 24*n + 32`, where c and r are the width and height less 4, and n is the smaller of c and the number of shifts, rounded up to a multiple of 32. It's 0 if c or r is under 1.
- The workspace and the outputs mustn't overlap each other or an image. That's checked on every call, and aborts the process.

These are the best times for hosts/c/bench.c's scene, on one core of a shared EPYC. **On a busy machine, a frame has taken up to twice as long,** and 30 frames a second allow 33 ms, so time it on yours.

| Frame | Workspace | Call | With AVX-512 | With AVX2 only | Those two with `min_support` 0 |
|-|-|-|-|-|-|
| 640 by 480, 64 shifts | 20 MB | Match | 22 ms | 24 ms | 19 and 20 ms |
| | | Measure | 24 ms | 27 ms | 22 and 24 ms |
| 1280 by 720, 128 shifts | 119 MB | Match | 104 ms | 125 ms | 81 and 93 ms |
| | | Measure | 111 ms | 133 ms | 98 and 108 ms |

## Distances
| Setting | Range | Default | Refused as |
|-|-|-|-|
| `focal_length`, in thousandths of a pixel | 1 to 100,000,000 | none | `bad_cameras` |
| `baseline`, in micrometers | 1 to 10,000,000 | none | `bad_cameras` |
| `max_distance`, in millimeters | 1 to 65,534 | 20,000 | `bad_max_distance` |
| `min_neighbors` | 0 to 24 | 6 | `bad_min_neighbors` |
| `shift_correction`, in sixteenths of a pixel | -1,024 to 1,024 | 0 | `bad_shift_correction` |

- A distance is *unknown* if its pixel has no shift, or has fewer than `min_neighbors` neighbors. Those are the other pixels of the 5 by 5 around it whose reported shift is within 1 of its own. Such a pixel keeps any shift and confidence.
- Any other pixel has a *fine shift*, in sixteenths: 16 times its shift, plus an offset. If `own` is its shift's [local cost](#support), and `below` and `above` are those of the shifts beside it, the offset is `8 * (below - above) / (max(below, above) - own)`, rounded with halves away from zero and limited to -8 to 8. It's 0 if that divisor isn't positive, or if the shift is the first or last that the pixel chooses from.
- Its *corrected shift* is its fine shift plus `shift_correction`.
- Its distance is `16 * focal_length * baseline / (1,000,000 * corrected shift)`, rounded with halves up, and at least 1.
- It's *far* if that's over `max_distance`, or if the corrected shift is 0 or less. With no correction, that's when the shift is 0. Half a pixel of shift is 120 m with the cameras above, but with much smaller ones, something within `max_distance` can have a shift of 0.

### Correcting for drift
A knock can turn one camera a little, and then every shift in the frame is off by the same amount. `shift_correction` takes that out of the distances. It's negative for cameras that see too much shift, and so read things as too near, and positive for those that see too little. The shifts that you're given aren't corrected.

To find it, let K be `16 * focal_length * baseline / 1,000,000`, and keep all distances in millimeters.
1. Face a flat wall squarely, so that it fills the view. Its texture mustn't repeat, or have [a grain](#aligning-the-rows).
2. **Stand at least `K / (8 * shift_count)` from it, and at least `2 * sqrt(K)`.** The first keeps the wall in the lower half of the shifts, which leaves room for the drift. The second keeps a millimeter from mattering much.
3. Measure it with a correction of 0. Of the pixels whose distance isn't unknown, take the median distance and the median shift.
4. **Don't trust the reading** in any of these cases.
   - Fewer than half of the frame's pixels got a distance. The wall may have drifted out of the shifts that are tried, and then those that are left are chance matches. Try another distance, or more light.
   - The median shift is over `shift_count - 3`. Move farther away.
   - The median shift is under 2, or the median distance is far. Move closer, or try more shifts if step 2 doesn't let you.
5. Otherwise the correction is `K / true distance - K / median distance`, rounded to the nearest whole number.

With the cameras above and 64 shifts, K is 960,000, so the wall has to be at least 1,875 mm and 1,960 mm away. At 2,000 mm, the answer is at most one off for any drift of up to 6 pixels either way. Measure the true distance with care, since 4 mm there changes the answer by one.

For example, a wall that's truly 8,219 mm away reads as 7,273 mm, with a median shift of 8. Its fine shift should be `960,000 / 8,219`, which is 116.8, and the cameras see `960,000 / 7,273`, which is 132.0. The difference is -15.2, so set `distance_settings.shift_correction = -15`. The wall then reads as 8,205 mm.

Fine shifts are whole sixteenths, so the answer can be one off. These simulated cameras had drifted by exactly a pixel, which is -16. The median error is 57 mm with either value, and 946 mm with none.

**A correction doesn't change which shifts are tried, so it can't bring back what has drifted out of their range.** With the cameras above, 64 shifts and the default `max_distance`:
- Cameras that see too much shift lose the nearest things. With 6 pixels too much, a wall at 1.0 m is unknown.
- Those that see too little lose the farthest. A positive correction gives a shift of 0 a distance, nothing reads as farther than that, and so from 48 up nothing is far. With 4 pixels too little and a correction of 64, a wall at 17 m reads as 15 m, and one at 30 m is unknown.

### Aligning the rows
**Each point has to be on the same row in both images, to within a twentieth of a row, all over the frame.** A slanted grain that's moved down looks just like one that's moved sideways, so the images can't show a tilt. If a grain rises one row in n columns, its shift is wrong by n times the tilt. It reads as too far or too near, by which way each leans, and as confidently as ever.

These are the median distances of two walls at 8,219 mm, with a noise of 4, and the shares of the frame that get one.

| The right image is low by | A straight grain that rises one row in four columns | An ordinary texture |
|-|-|-|
| Nothing | 8,276 mm, 41% | 8,276 mm, 97% |
| A twentieth of a row | 8,421 mm, 48% | 8,276 mm, 97% |
| A tenth | 8,727 mm, 48% | 8,276 mm, 97% |
| Half a row | 11,429 mm, 42% | 8,205 mm, 90% |
| A whole row | 18,462 mm, 41% | 8,276 mm, 24% |

**The steps for drift neither find a tilt nor correct it.** An ordinary wall still reads correctly, and a correction that suited one grain would be wrong for everything else. So after a knock, calibrate the cameras again, with a target such as a checkerboard, and align the images before you pass them in.

### How accurate they are
These figures are for simulated 640 by 480 frames, with 64 shifts, the cameras above and the default settings. Each cell has the share of the frame that gets a distance, the median error, and the error that 95% are within. The noise is the most gray levels that the sensor adds or takes.

| Textured surface | Noise 4 | Noise 16 | Noise 32 |
|-|-|-|-|
| A wall at 1.0 m (shift 60.3) | 88%, 1 and 3 mm | 65%, 2 and 6 mm | 11%, 3 and 10 mm |
| At 2.0 m (30.3) | 93%, 3 and 12 mm | 69%, 8 and 24 mm | 11%, 12 and 41 mm |
| At 3.9 m (15.3) | 95%, 12 and 45 mm | 70%, 29 and 95 mm | 12%, 45 and 163 mm |
| At 8.2 m (7.3) | 97%, 57 and 202 mm | 72%, 129 and 430 mm | 12%, 202 and 753 mm |
| A floor, from 12 to 1.1 m | 89%, 4 and 71 mm | 59%, 9 and 154 mm | 8%, 14 and 239 mm |

Whole shifts miss the wall at 8.2 m by 352 mm. **The error grows with the square of the distance:** at 18.2 m with a noise of 4, it's 280 and 1,018 mm. Less of a wall is found when it's midway between two shifts, such as 70% at 7.5.

### What `min_neighbors` removes
| What still gets a distance | `min_neighbors` 0 | 3 | 6 | 12 | 18 |
|-|-|-|-|-|-|
| **Pixels with a wrong shift, with a noise of 4** | | | | | |
| A wall at shift 30.6, with a stripe every 9.4 pixels | 3 | 0 | 0 | 0 | 0 |
| A wall that's nearer than the largest shift | 219 | 35 | 8 | 0 | 0 |
| A striped crate in front of a wall | 368 | 368 | 368 | 324 | 30 |
| **Good pixels, as a share of the frame** | | | | | |
| The floor, with a noise of 4 | 88.9% | 88.8% | 88.8% | 88.5% | 87.6% |
| With a noise of 16 | 59.6% | 59.5% | 59.2% | 54.7% | 35.1% |
| With a noise of 32 | 10.9% | 10.0% | 8.2% | 3.2% | 0.5% |

**It removes lone wrong pixels, but not clumps of them,** like the crate's. It can't tell them from lone good ones, so by default a real thing on which only six pixels have a shift gets no distance.

## Support
A path carries a shift for any distance, so one can win on stripes, on a small obstacle or on a blank patch just because it's right somewhere else. So a shift also has to win near its own pixel.
- Its *local cost* is its pattern cost (0 to 24, with no penalties), summed over the 5 by 5 left pixels centered there. Near an edge, one that has no cost at that shift counts as the nearest that has.
- Its *lead alone* is the lowest local cost among the pixel's shifts that are more than a pixel from it, less its own.
- A *pair* is two of the pixel's shifts in a row, such as 50 and 51, and costs the sum of their local costs. It stands for the alternatives that lie between them. A match at 50.5 makes neither shift very cheap, but their pair costs about what it would with a match at 50.
- A shift's *lead in a pair* is the lowest cost among the pairs that it isn't in, less the lowest among the one or two that it's in.
- Its *support* is the smaller of those two leads. It's 0 if the pixel's 5 by 5 neighborhood in the left image is all one shade.
- A pixel whose shift has less support than `min_support` is unknown. That setting is from 0 to 600, and is 40 by default. **0 turns the whole rule off,** and is what C gives a field that you leave out, so start from `depth_default_settings`.

**On noisy images, support costs good pixels too.** This is how much of a simulated 640 by 480 frame gets its shift, with 64 shifts, for a textured wall and for a floor.

| Noise | `min_support` 0 | 1 | 20 | 40 |
|-|-|-|-|-|
| 4 | 97% and 89% | 97% and 89% | 97% and 89% | 97% and 89% |
| 8 | 97% and 87% | 97% and 87% | 97% and 86% | 96% and 85% |
| 16 | 97% and 76% | 95% and 74% | 91% and 70% | 82% and 60% |
| 32 | 87% and 40% | 58% and 29% | 40% and 20% | 21% and 11% |

**Lower `min_support` if textured surfaces turn unknown in dim light or at a high gain,** and no farther than you need to, since repeating textures and stripes are the first to go wrong again. The packs below are 7% wrong at 20. The striped wall is 0.3% wrong at 20, 2% at 10 and 9% at 1. Even 1 keeps patches of one shade unknown.

## Contrast
Only a change along a row can show a shift. A plain, level rope has none, so its patterns match at the shift of the wall above and below it.
- A pixel's *contrast* is the brightest less the darkest of the 15 left pixels of its own row that are centered on it, leaving out any beyond the image's width.
- A pixel with less contrast than `min_contrast` is unknown, whatever `min_support` is. No other shift takes its place, and it's nobody's neighbor.
- That setting is from 0 to 255, and is 9 by default. **0 turns the rule off,** and is what C gives a field that you leave out. A value out of that range is refused as `bad_min_contrast`, which comes after all other refusals.

So a blank patch is unknown, but for the seven pixels at each end of its rows, whether it's a level rope, a plain box or a small label. That holds with sensor noise, as long as `min_contrast` is set for it. With no noise at all, as in an overexposed doorway, support narrows those seven to two, except in the top two rows and the bottom two.

**Set `min_contrast` to twice the noise, plus 1,** where the noise is the most gray levels that the sensor adds or takes. To measure it, fill the left camera's view with a plain, evenly lit surface, at the highest gain that you use. Take the highest contrast of any pixel in a few frames, and add 1. Anything whose texture is fainter than that turns unknown too.

| Noise | `min_contrast` | A plain rope at 1.5 m, 2 rows high, that reads as the wall | A textured wall at 8.2 m that's found |
|-|-|-|-|
| 4 | 9 | none | 97% |
| 8 | 9 | 80% | 95% |
| 8 | 17 | none | 95% |
| 16 | 9 | 52% | 72% |
| 16 | 33 | none | 71% |

### What still gets through
**Contrast doesn't tell whose it is, so a thin thing can still read as the wall behind it.** These are shares of that rope, with a noise of 4 and the default settings.
- A lens that blurs the wall's texture into the rope's rows: 93%, if each row is a quarter the one above and a quarter the one below.
- A rope that slopes, so that the wall is within seven pixels along the row: 57%, if it drops one row in five columns.
- An upright rope, 2 pixels wide: 42%. The last seven pixels at each end of a level one can get through too.
- A rope with a texture of its own: 41%.

## Where a shift can be wrong
These figures are for simulated 640 by 480 frames, with a noise of 4, 64 shifts and the default settings. A wrong shift's confidence can be about 400, as high as that of a good match, so **a high confidence doesn't rule these out.** Don't act on one pixel alone.

| Share of pixels | By default | With `min_support` 0 |
|-|-|-|
| **Stripes that get a wrong shift** | | |
| A wall at shift 30.6, with a stripe every 9.4 pixels | under 0.01% | 83% |
| A striped crate in front of a wall | 1.0% | 48% |
| **Small things that get the shift of the wall behind them** | | |
| A box of 8 by 8 pixels | 8% | 94% |
| A post that's 4 pixels wide | 2.0% | 35% |
| A 32 by 32 box that's nearer than the largest shift | 2.7% | 36% |
| An 8-pixel post that only the left camera sees | 8% | 30% |
| **Areas with nothing to match that get a shift** | | |
| 8 by 8 pixels of wall that are hidden from the right camera | 28% | 100% |
| A wall that's nearer than the largest shift | 0.07% | 0.17% |
| A noisy blank wall | none | none |
| That wall with `min_contrast` 0 | under 0.01% | 0.02% |
| With that and only 8 shifts | 0.3% | 1.1% |
| With that and only 4 shifts | 6.4% | 9.6% |

In a trial of 200 walls, with stripes 5 to 30 pixels apart and random shifts, the average was 0.1% wrong and the worst 1.3%.

Support makes a pixel unknown, and doesn't find its real shift. **The small box and the thin post show only as unknown pixels,** apart from the few that get the wall's shift. The ends of a blank patch's rows can take the shift around it too. A camera that's covered but noisy can give a few shifts by chance, unless it's the left one and `min_contrast` is set for its noise.

### Repeating textures
A row of identical packs matches at its true shift, and again at each repeat. It's unknown if [support](#support) sees both matches. These packs repeat every 40.5 pixels, and are at 1.2 m (shift 50.5) but for the last row. A wrong distance is one whose shift is over a pixel from the true one.

| Share that gets a wrong distance | Reads as | By default | With `min_support` 80 |
|-|-|-|-|
| **From column 65 on, where all 64 shifts are in view** | | | |
| With a noise of 4 | 6 m | 0.3% | 0.0% |
| With a noise of 1 | 6 m | 2.2% | 0.0% |
| With a noise of 16 | 6 m | 2.8% | 0.0% |
| Speckled with dots of one pixel, and with no lens blur | 6 m | 53% | 29% |
| **Where the true shift isn't among those that a pixel chooses from** | | | |
| Columns 12 to 51, at the left edge | 6 m | 90% | 89% |
| The whole frame, with the packs too near, at 0.85 m (shift 70.5) | 2 m | 93% | 92% |

Of 200 walls with random periods from 5 to 60 and shifts from 3 to 62, the worst is 0.4% wrong from column 65 on. Of 63 that are midway between two shifts, with a repeat at a whole one, the worst is 1.3%. A `min_support` of 80 suits only clean images: it finds 90% of an ordinary wall at 8.2 m with a noise of 4, and 24% with 16.

**If the true shift isn't among those that a pixel chooses from, the images can't settle it,** and the repeat is reported with full confidence. Column x chooses from the shifts up to x - 2, so don't take a distance in the first `shift_count + 1` columns to mean that nothing is nearer. Try enough shifts for the nearest thing that the robot can meet. With the cameras above, 64 reach to 0.95 m.

## What's proved
**The proofs say that the library follows its rules, and not that a shift or a distance is the scene's real one.** [It may not be](#where-a-shift-can-be-wrong), and it isn't proved that hidden or ambiguous pixels are unknown. A wall whose texture repeats can meet every rule below, and still get a wrong distance on [most of its pixels](#repeating-textures).

The rules are written out in src/model.stet, the *model*, in exact arithmetic and without the library's code. For every frame and all settings, an accepted call writes the model's answer for every pixel. The claims are in depth.stet and proved.stet.

**Shifts**
- **A pixel gets a shift exactly when that shift clearly beats the alternatives in both views, and has the support and the contrast asked for.** In each view it has to be cheaper than every other shift, and cheaper by `min_confidence` than those more than a pixel away, of which there has to be at least one. Both views choose from the same summed costs.
- Its confidence is the smaller of its leads in the two views, and is never over 696.
- No match points outside the right image, has either end within two pixels of an edge, or has a shift that wasn't asked for.
- No two left pixels match the same right pixel.
- Raising `min_support` or `min_contrast` only turns pixels unknown. It never adds or changes a shift, or changes the confidence or the fine shift of one that stays, or gives it more neighbors. With both at 0, a shift only has to win in both views.
- A pixel with less contrast than `min_contrast` never gets a shift. So neither does one whose row is one shade but for noise, for seven pixels on each side, if `min_contrast` is over twice that noise.
- With `min_support` above 0, a pixel whose 5 by 5 neighborhood in the left image is all exactly one shade is unknown. So a left image of exactly one shade then gives no shifts.
- A right image of exactly one shade gives no shifts, whatever `min_support` is.

**Distances**
- Measuring writes exactly the shifts and confidences that matching does.
- **A distance is unknown exactly when its pixel has no shift or too few neighbors.** Every other is the one [defined above](#distances), or far.
- A fine shift is within half a pixel of its shift, and never outside the range of shifts that its pixel chooses from.
- Rounding moves the formula's distance by at most half a millimeter, except that anything under 1 mm reads as 1.
- A corrected shift of 0 or less is far. Any other is far only if the formula puts it beyond `max_distance`.
- A smaller fine shift never reads as nearer than a larger one, and lowering the correction never makes a pixel read as nearer.
- A correction never changes a shift, a confidence, or which pixels' distances are unknown. With a correction of 0, a distance is that of the fine shift alone.

**Calls**
- Summed costs and distances never wrap around. A call never panics, reads or writes outside its buffers, allocates or loops forever.
- A call is refused exactly when it has one of the problems that depth.h lists, and is told the first of them. An undersized workspace is refused with the size in [the formula above](#measure-a-frame), which is also what `depth_workspace_size` returns.
- A refused call leaves the buffers as they were, and an accepted one leaves their spare room as it was.
- What the workspace and the outputs held before a call can't affect its answer.

The proofs stop at the Stet source, so they don't cover the machine code or the generated C header. They assume that Stet's standard library is right, that your pointers and sizes are true, and that your buffers don't overlap. They also assume that **nothing else changes a buffer during the call,** such as a camera that's writing its next frame.

## What's checked at run time
That the workspace and the outputs don't overlap each other or an image. The header checks it on every call, and **aborts the process** if they do.

## What's only tested
- **That the built vector code gives those answers.** hosts/c/compare.c compares it, pixel for pixel, with a plain matcher in C, matching and measuring 605 generated frames. They include every width up to 300, 640 by 480, the widest and the tallest, with blank patches, padded rows and workspaces at any alignment. It runs on builds with and without AVX-512, as far as the testing machine has it. The tests don't run the code for x86 without AVX2. Its sweeps have passed when chosen by hand, but its checks of support, contrast and neighbors haven't been run. The code for ARM hasn't been run.
- **That the model is ordinary semi-global matching.** Stet's tests also compare the library with the plain matcher in tests/plain.tests.
- **That the workspace has no idle bytes,** in that a call with `min_support` above 0 writes all of those that it asks for.
- **That threads can call it at the same time,** each with its own buffers (hosts/c/sharing.c).
- **How often the shifts are the real ones.** hosts/c/scenes/ uses the default settings on simulated scenes. It finds over 98% of a scene of upright things and 88% of a steep floor. It also has the [table of noisy images](#support), and a case of each [wrong shift](#where-a-shift-can-be-wrong) above.
- **How much of a repeating texture or a rope is unknown.** hosts/c/scenes/ has the figures for [repeats](#repeating-textures) and for [contrast](#contrast).
- **How near the distances are to the real ones.** hosts/c/scenes/ has both tables of [measured figures](#how-accurate-they-are), and the figures for [drifted](#correcting-for-drift) and [tilted](#aligning-the-rows) cameras. It follows the steps for drift with 100 random cameras, walls and numbers of shifts.

No real camera's images have been tried, so check the default settings against yours.
