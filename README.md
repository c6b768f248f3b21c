# Depth from two cameras
This library tells a robot how far away things are. Your C program gives it aligned grayscale images from two cameras that stand side by side. A nearer thing is shifted farther between the two images, so the library finds each left pixel's shift, and from that its distance in millimeters. It writes into your buffers, allocates nothing, starts no threads and keeps nothing between calls.

Most pixels that are hidden or ambiguous are marked unknown, which doesn't mean that nothing is there. **Some get a confident wrong distance, and that can be nearly all of a surface.** Read [where a distance can be wrong](#where-a-distance-can-be-wrong) before you steer by one. No real camera's images have been tried, so check the default settings against yours.

## Measure a frame
This program measures a wall of random dots that's 1.5 m away. Save it as example.c, in this folder.

```c
#include <stdio.h>
#include <stdlib.h>
#include "depth.h"

enum { WIDTH = 640, HEIGHT = 480, PIXELS = WIDTH * HEIGHT };
static uint8_t left[PIXELS], right[PIXELS];
static uint16_t shifts[PIXELS], confidences[PIXELS], distances[PIXELS];

// Stands in for your cameras. Each dot is 40 pixels farther left in the right image.
static void capture(void) {
  uint32_t noise = 1;
  for (int i = 0; i < PIXELS; i++) {
    noise = noise * 1664525 + 1013904223;
    left[i] = noise >> 24;
  }
  for (int i = 0; i < PIXELS; i++) right[i] = left[(i + 40) % PIXELS];
}

static void report(int x, int y) {
  int i = y * WIDTH + x;
  printf("(%d, %d) is ", x, y);
  if (distances[i] == depth_unknown_distance) puts("unknown");
  else if (distances[i] == depth_far_distance) puts("far");
  else printf("%d mm away, with shift %d and confidence %d\n", distances[i], shifts[i], confidences[i]);
}

int main(void) {
  depth_Settings settings = depth_default_settings(64);  // Tries shifts 0 to 63.
  // A focal length of 500 pixels, in thousandths, and cameras 12 cm apart, in micrometers.
  depth_DistanceSettings distance_settings = depth_default_distance_settings(500000, 120000);

  // One workspace serves for every frame of this size.
  depth_IntOrProblem size = depth_workspace_size(WIDTH, HEIGHT, settings.shift_count);
  if (size.kind != depth_IntOrProblem_ok) return 1;
  depth_MutableBytes workspace = {malloc(size.ok), size.ok};
  if (!workspace.data) return 1;

  capture();
  depth_Frame frame = {
    .width = WIDTH,
    .height = HEIGHT,
    .left = {.pixels = {left, PIXELS}, .stride = WIDTH},
    .right = {.pixels = {right, PIXELS}, .stride = WIDTH},
  };
  depth_NothingOrProblem result = depth_measure_frame(&frame, &settings, &distance_settings, workspace,
    (depth_MutableU16Slice){shifts, PIXELS}, (depth_MutableU16Slice){confidences, PIXELS},
    (depth_MutableU16Slice){distances, PIXELS});
  free(workspace.data);
  if (result.kind != depth_NothingOrProblem_ok) {
    fprintf(stderr, "The frame was refused, with problem %d.\n", result.failed.kind);
    return 1;
  }

  report(320, 240);
  report(20, 240);  // The right camera can't see this part of the wall.
}
```

Build the library and the program, and run it.

```sh
stet release --lib c depth.stet -o dist/c
cc -O2 -iquote dist/c example.c dist/c/libdepth.a -lm -o dist/example
dist/example
```

It prints this.

```text
(320, 240) is 1500 mm away, with shift 40 and confidence 490
(20, 240) is unknown
```

hosts/c/daemon.c is a larger demo that builds in the same way, and draws a simulated aisle's distances as text.

### What you get
Each output has the left pixel (x, y) at `y * width + x`.
- A distance is in millimeters, or is `depth_unknown_distance` (0) or `depth_far_distance` (65,535). Don't compare a distance with `depth_unknown`, which is for shifts, and is the same number as far.
- A shift is `depth_unknown`, or is a whole number of pixels, and says that the left pixel (x, y) matches the right pixel (x - shift, y). A shift of 0 is too far away to measure, unless the cameras have [drifted](#correcting-for-drift).
- A confidence says how clearly the shift won. It's 0 if the shift is unknown, and is never over 696.

`depth_match_frame` is the same call without the distances and their settings.

### What a call needs
- The width and the height are each from 1 to 65,535. Each point of the scene has to be on the same row in both images, to within a twentieth of a row, all over the frame.
- The workspace takes about a byte for each pixel and shift, which is 20 MB in the example. One that's too small is refused with `depth_Problem_workspace_too_small`, and `result.failed.workspace_too_small` has the bytes needed.
- The workspace and the outputs mustn't overlap each other or an image. That's checked on every call, and aborts the process. The two images may lie side by side in one buffer.
- The example's frame takes [about 25 ms](FIGURES.md#time-and-memory) on one core, and up to twice that on a busy machine. Thirty frames a second allow 33 ms, so time it on yours.

A call that's refused writes nothing. dist/c/depth.h lists the reasons for a refusal, in the order that they're checked.

## Settings
Start from `depth_default_settings` and `depth_default_distance_settings`. C sets a field that you leave out to 0, and that turns off the rules for support, contrast and neighbors. A value that's out of its range is refused.

| Setting | Range | Default | What it does |
|-|-|-|-|
| `shift_count` | 1 to 65,535 | none | The shifts from 0 to one less than this are tried. More of them reach nearer things, and take more time and workspace. With the example's cameras, 64 reach to 0.95 m. |
| `step_penalty` | 0 to `jump_penalty` | 20 | This is the cost of changing the shift by one between adjacent pixels, as a sloping surface does. |
| `jump_penalty` | `step_penalty` to 63 | 60 | This is the cost of changing it by more, as at the edge of a thing. Higher penalties favor smoother answers. |
| `min_confidence` | 1 to 65,535 | 130 | A shift needs this lead over the alternatives. Raise it for fewer mistakes, or lower it for fewer unknown pixels. |
| `min_support` | 0 to 600 | 40 | A shift also needs this lead near its own pixel, so that it can't win just by being right somewhere else. |
| `min_contrast` | 0 to 255 | 9 | A pixel's row has to vary by this many gray levels near it, since only a change along a row can show a shift. |
| `focal_length` | 1 to 100,000,000 | none | This is the cameras' focal length, in thousandths of a pixel. |
| `baseline` | 1 to 10,000,000 | none | This is the distance between the cameras, in micrometers. |
| `max_distance` | 1 to 65,534 | 20,000 | Anything beyond this many millimeters is far. |
| `min_neighbors` | 0 to 24 | 6 | A pixel only gets a distance if this many of the 24 around it agree with its shift. |
| `shift_correction` | -1,024 to 1,024 | 0 | This many sixteenths of a pixel are added to each shift when its distance is worked out, to [correct for drift](#correcting-for-drift). |

The first six are in `depth_Settings`, and the rest are in `depth_DistanceSettings`. Three of them may need tuning for your cameras.
- Set `min_contrast` to [twice the noise, plus 1](FIGURES.md#what-min_contrast-removes), where the noise is the most gray levels that the sensor adds or takes. To measure it, fill the left camera's view with a plain, evenly lit surface, at the highest gain that you use. Take the highest contrast of any pixel in a few frames, and add 1. Anything with a fainter texture turns unknown too.
- Lower `min_support` if [textured surfaces turn unknown](FIGURES.md#what-min_support-costs) in dim light or at a high gain. Go no farther than you need to, since repeating textures and stripes are the first to go wrong again. Even 1 keeps patches of one shade unknown.
- `min_neighbors` [removes lone wrong pixels](FIGURES.md#what-min_neighbors-removes), but not clumps of them. It can't tell them from lone good ones, so by default a real thing on which only six pixels have a shift gets no distance.

## Where a distance can be wrong
The worst come first. A wrong shift's confidence can be about 400, as high as a good one's, so a high confidence doesn't rule these out. Don't act on one pixel alone. The figures are for simulated scenes with a noise of 4, and the example's cameras and settings.

1. **A repeating texture can read as much farther than it is.** A row of identical packs matches at its true shift, and again at each repeat. It's [nearly all unknown](FIGURES.md#repeating-packs) if both are among the shifts that a pixel chooses from, but otherwise the repeat is reported with full confidence.
   - Packs at 0.85 m are too near for 64 shifts, and 93% of them read as 2 m. Try enough shifts for the nearest thing that the robot can meet.
   - At the image's left edge, 90% of packs at 1.2 m read as 6 m. Column x only chooses from the shifts up to x - 2, so don't take a distance in the first `shift_count + 1` columns to mean that nothing is nearer.
   - If those packs are speckled with dots of one pixel, and the lens has no blur, 53% read as 6 m even away from the edge.
2. **A rope can read as the wall behind it.** A plain, level, sharp rope is unknown, but for the last seven pixels at each end. Contrast doesn't tell whose it is, though, and these all get through on a rope that's 2 pixels thick.
   - If the lens blurs a quarter of the rows above and below into each row, 93% of it reads as the wall.
   - If the noise is 8 and `min_contrast` is left at 9, 80% does.
   - If the rope drops one row in five columns, 57% does.
   - If it's upright, 42% does, and if it has a texture of its own, 41% does.
3. **One image that's passed for both cameras reads as all clear.** The call is accepted. With a wall at 1.5 m, 98% of the frame is far, and no other pixel has a distance. Swapping the two images is safer, and leaves all but 10 distances unknown.
4. **A correction can make something within `max_distance` read as far.** With a mistaken correction of -1,024, every distance on a wall at 1.0 m is far. A true one can do it too. If the cameras need a correction from 43 to 47, over 90% of a wall at 19 m is far, though with 42 or 48 it's under 1%, and the wall reads as 18,824 or 20,000 mm. With much smaller cameras it can happen with no correction, since a shift of 0 is then far. Half a pixel of shift is 120 m with the example's cameras, but may be within `max_distance` with yours.
5. **A camera that's tilted up or down misreads a slanted grain.** A grain that's moved down looks just like one that's moved sideways. If it rises one row in n columns, its shift is wrong by n times the tilt, and it reads as too far or too near. A tilt of one row can make [a grained wall at 8.2 m read as 18 m](FIGURES.md#rows-that-arent-aligned), while an ordinary wall still reads correctly. The steps for drift neither find a tilt nor correct it. So after a knock, calibrate the cameras again with a target such as a checkerboard, and align the images before you pass them in.
6. **A camera that's turned sideways puts every distance off.** With one pixel of drift, a wall at 8.2 m reads as 7.3 m. You can [correct that](#correcting-for-drift), but a correction doesn't change which shifts are tried, so it can't bring back what has drifted out of their range.
   - Cameras that see too much shift lose the nearest things. With 6 pixels too much, a wall at 1.0 m is unknown.
   - Those that see too little lose the farthest. A positive correction gives a shift of 0 a distance, nothing reads as farther than that, and so from 48 up nothing is far. With 4 pixels too little and a correction of 64, a wall at 17 m reads as 15 m, and one at 30 m is unknown.
7. **A small obstacle may never get its own distance.** A box of 8 by 8 pixels, or a post that's 4 wide, shows only as unknown pixels, apart from [up to 8%](FIGURES.md#stripes-small-things-and-chance-matches) that get the shift of the wall behind. The same goes for a box that's too near, and a post that only the left camera sees.
8. **Some pixels get a shift where there's nothing to match.** That's 28% of a small area that's hidden from the right camera, and 1% of a striped crate. The seven pixels at each end of a blank patch's rows can take the shift around it. With no noise, as in an overexposed doorway, that narrows to two, except in the patch's top two rows and bottom two. A camera that's covered but noisy can give a few shifts by chance, unless it's the left one and `min_contrast` is set for its noise.
9. **Low cameras hardly see the floor.** They find 86% of it from 0.6 m up, 53% from 0.4 m, 8% from 0.3 m and under 1% from 0.2 m. A `min_confidence` of 50 [raises those](FIGURES.md#low-cameras) to 90%, 81%, 58% and 14%.
10. **Even a good match has an error, which grows with the square of the distance.** [Its median](FIGURES.md#how-accurate-distances-are) is 3 mm at 2 m, 57 mm at 8.2 m and 280 mm at 18.2 m. Noise makes it larger, and less of a wall is found when it's midway between two shifts.

## Correcting for drift
A knock can turn one camera a little, and then every shift in the frame is off by the same amount. `shift_correction` takes that out of the distances, though not out of the shifts that you're given. It's negative for cameras that see too much shift, and so read things as too near, and positive for those that see too little.

To find it, let K be `16 * focal_length * baseline / 1,000,000`, and keep all distances in millimeters.
1. Face a flat wall squarely, so that it fills the view. Its texture mustn't repeat, or have a slanted grain.
2. Stand at least `K / (8 * shift_count)` from it, and at least `2 * sqrt(K)`. The first keeps the wall in the lower half of the shifts, which leaves room for the drift. The second keeps a millimeter from mattering much.
3. Measure it with a correction of 0. Of the pixels whose distance isn't unknown, take the median distance and the median shift.
4. Don't trust the reading in any of these cases.
   - Fewer than half of the frame's pixels got a distance. The wall may have drifted out of the shifts that are tried, and then those that are left are chance matches. Try another distance, or more light.
   - The median shift is over `shift_count - 3`. Move farther away.
   - The median shift is under 2, or the median distance is far. Move closer, or try more shifts if step 2 doesn't let you.
5. Otherwise the correction is `K / true distance - K / median distance`, rounded to the nearest whole number.

With the example's cameras and 64 shifts, K is 960,000, so the wall has to be at least 1,875 mm and 1,960 mm away. At 2,000 mm, the answer is at most one off for any drift of up to 6 pixels either way. Measure the true distance with care, since 4 mm there changes the answer by one.

For example, a wall that's truly 8,219 mm away reads as 7,273 mm, with a median shift of 8. Its fine shift should be `960,000 / 8,219`, which is 116.8, and the cameras see `960,000 / 7,273`, which is 132.0. The difference is -15.2, so set `distance_settings.shift_correction = -15`. The wall then reads as 8,205 mm.

Fine shifts are whole sixteenths, so the answer can be one off. These simulated cameras had drifted by exactly a pixel, which is -16. The median error is 57 mm with either value, and 946 mm with none.

## The exact rules
The method is semi-global matching. src/model.stet, the *model*, has these rules in exact arithmetic.

### Shifts
- A pixel's *pattern* says which of the other 24 pixels in the 5 by 5 around it are darker than it is. A pixel within two of an image's edge has no pattern, and is never matched.
- A shift's *cost* is the number of places, from 0 to 24, where the left pattern differs from the right one at that shift.
- Its *summed cost* adds up eight straight paths that end at the pixel. Each has the costs along it, and the penalties for changing shift on the way.
- In the left *view*, each left pixel chooses among its shifts, and in the right view each right pixel does, by those same summed costs. A shift *wins* in a view if it's cheaper than every other, and cheaper by `min_confidence` than those more than a pixel from it, of which there has to be at least one. So it takes three shifts to report any.
- A pixel gets a shift exactly when that shift wins in both views, its support is at least `min_support`, and the pixel's contrast is at least `min_contrast`. Setting either of those to 0 turns its rule off. No other shift takes the place of one that fails.
- Its confidence is its lead over the shifts more than a pixel from it, in whichever view that lead is smaller.

### Support and contrast
- A shift's *local cost* is its cost, with no penalties, summed over the 5 by 5 left pixels centered on its own. Near an edge, one that has no cost at that shift counts as the nearest that has.
- Its *lead alone* is the lowest local cost among the pixel's shifts that are more than a pixel from it, less its own.
- A *pair* is two of the pixel's shifts in a row, such as 50 and 51, and costs the sum of their local costs. It stands for the alternatives that lie between them. A match at 50.5 makes neither shift very cheap, but their pair costs about what it would with a match at 50.
- A shift's *lead in a pair* is the lowest cost among the pairs that it isn't in, less the lowest among the one or two that it's in.
- Its *support* is the smaller of those two leads. It's 0 if the pixel's 5 by 5 neighborhood in the left image is all one shade.
- A pixel's *contrast* is the brightest less the darkest of the 15 left pixels of its own row that are centered on it, leaving out any beyond the image's width.

### Distances
- A distance is *unknown* if its pixel has no shift, or has fewer than `min_neighbors` neighbors. Those are the other pixels of the 5 by 5 around it whose reported shift is within 1 of its own. Such a pixel keeps any shift and confidence.
- Any other pixel has a *fine shift*, in sixteenths: 16 times its shift, plus an offset. If `own` is its shift's local cost, and `below` and `above` are those of the shifts beside it, the offset is `8 * (below - above) / (max(below, above) - own)`, rounded with halves away from zero and limited to -8 to 8. It's 0 if that divisor isn't positive, or if the shift is the first or last that the pixel chooses from.
- Its *corrected shift* is its fine shift plus `shift_correction`.
- Its distance is `16 * focal_length * baseline / (1,000,000 * corrected shift)`, rounded with halves up, and at least 1.
- It's *far* if that's over `max_distance`, or if the corrected shift is 0 or less. With no correction, the latter is when the shift is 0.

### The workspace
It takes `(r + min(r, 5) + 1)*c*n + 3*(c + r)*(n + 32) + 14*c + 24*n + 32` bytes, where c and r are the width and height less 4, and n is the smaller of c and the number of shifts, rounded up to a multiple of 32. It takes none if c or r is under 1.

## What's proved
The proofs say that the library follows its rules, and not that a shift or a distance is the scene's real one. It isn't proved that hidden or ambiguous pixels are unknown. The claims are in depth.stet and proved.stet.

For every frame and all settings, an accepted call writes the model's answer for every pixel, so it follows the exact rules above. These things are proved of shifts.
- A confidence is never over 696.
- No match points outside the right image, has either end within two pixels of an edge, or has a shift that wasn't asked for.
- No two left pixels match the same right pixel.
- Raising `min_support` or `min_contrast` only turns pixels unknown. It never adds or changes a shift, or changes the confidence or the fine shift of one that stays, or gives it more neighbors. With both at 0, a shift only has to win in both views.
- A pixel with less contrast than `min_contrast` never gets a shift. So neither does one whose row is one shade but for noise, for seven pixels on each side, if `min_contrast` is over twice that noise.
- With `min_support` above 0, a pixel whose 5 by 5 neighborhood in the left image is all exactly one shade is unknown. So a left image of exactly one shade then gives no shifts.
- A right image of exactly one shade gives no shifts, whatever `min_support` is.

These are proved of distances.
- Measuring writes exactly the shifts and confidences that matching does.
- A distance is unknown exactly when its pixel has no shift or too few neighbors.
- A fine shift is within half a pixel of its shift, and never outside the range of shifts that its pixel chooses from.
- Rounding moves the formula's distance by at most half a millimeter, except that anything under 1 mm reads as 1.
- A corrected shift of 0 or less is far. Any other is far only if the formula puts it beyond `max_distance`.
- A smaller fine shift never reads as nearer than a larger one, and lowering the correction never makes a pixel read as nearer.
- A correction never changes a shift, a confidence, or which pixels' distances are unknown. With a correction of 0, a distance is that of the fine shift alone.

These are proved of calls.
- Summed costs and distances never wrap around. A call never panics, reads or writes outside its buffers, allocates or loops forever.
- A call is refused exactly when it has one of the problems that depth.h lists, and is told the first of them. An undersized workspace is refused with the size in [the formula above](#the-workspace), which is also what `depth_workspace_size` returns.
- A refused call leaves the buffers as they were, and an accepted one leaves their spare room as it was.
- What the workspace and the outputs held before a call can't affect its answer.

The proofs stop at the Stet source, so they don't cover the machine code or the generated C header. They assume that Stet's standard library is right, that your pointers and sizes are true, and that your buffers don't overlap. They also assume that nothing else changes a buffer during the call, such as a camera that's writing its next frame.

## What's only tested
- hosts/c/compare.c checks that the built vector code gives the model's answers. It compares it, pixel for pixel, with a plain matcher in C on 605 generated frames. They include every width up to 300, the widest and the tallest, padded rows and workspaces at any alignment. It runs on builds with and without AVX-512, as far as the testing machine has it.
- The tests don't run the code for x86 without AVX2. Its sweeps have passed when chosen by hand, but its checks of support, contrast and neighbors haven't been run. The code for ARM hasn't been run.
- Stet's tests compare the library with the plain matcher in tests/plain.tests, to show that the model is ordinary semi-global matching. They also check that a call with `min_support` above 0 uses every byte of the workspace that it asks for.
- hosts/c/sharing.c checks that threads can call the library at the same time, each with its own buffers, and that overlapping buffers abort the process.
- How often the shifts and distances are the real ones is only tested, on the simulated scenes in hosts/c/scenes/. The library finds over 98% of a scene of upright things, and 88% of a floor. Those tests have a case of each of the ten limits above, and most of the figures in [FIGURES.md](FIGURES.md), and they follow the steps for drift with 100 random cameras, walls and numbers of shifts.

To run the proofs and the tests, run `stet prove --thorough` and then `stet test --thorough --scripts`.
