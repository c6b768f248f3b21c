# Depth from two cameras
A library for C that matches aligned left and right grayscale images, and writes each left pixel's shift and confidence into your buffers. Hidden and ambiguous pixels are marked unknown, apart from [blank patches](#blank-patches-get-a-guess). It allocates nothing, starts no threads and keeps nothing between calls.

It compares 5 by 5 neighborhood patterns at each shift, sums those costs along eight directions (semi-global matching), and picks the cheapest shift in each view.

## Build it and run the demo
    stet release --lib c depth.stet -o dist/c
    cc -O2 -iquote dist/c hosts/c/daemon.c dist/c/libdepth.a -lm -o dist/daemon
    dist/daemon

The demo, hosts/c/daemon.c, draws a simulated aisle's distances as text. dist/c/depth.h describes each call and each reason for a refusal.

## Call it
```c
#include <stdlib.h>
#include "depth.h"

enum { WIDTH = 640, HEIGHT = 480, PIXELS = WIDTH * HEIGHT };
static uint8_t left[PIXELS], right[PIXELS];  // Filled by your cameras.
static uint16_t shifts[PIXELS], confidences[PIXELS];

int main(void) {
  depth_Settings settings = depth_default_settings(64);  // Tries shifts 0 to 63.
  depth_IntOrProblem size = depth_workspace_size(WIDTH, HEIGHT, settings.shift_count);
  if (size.kind != depth_IntOrProblem_ok) return 1;
  depth_MutableBytes workspace = {malloc(size.ok), size.ok};
  if (!workspace.data) return 1;

  depth_Frame frame = {
    .width = WIDTH,
    .height = HEIGHT,
    .left = {.pixels = {left, PIXELS}, .stride = WIDTH},
    .right = {.pixels = {right, PIXELS}, .stride = WIDTH},
  };
  depth_NothingOrProblem result = depth_match_frame(&frame, &settings, workspace,
    (depth_MutableU16Slice){shifts, PIXELS}, (depth_MutableU16Slice){confidences, PIXELS});
  free(workspace.data);
  return result.kind != depth_NothingOrProblem_ok;
}
```
- `shifts[y * WIDTH + x]` is `depth_unknown`, or says that the left pixel (x, y) matches the right pixel (x - shift, y). Its distance is the focal length in pixels, times the baseline, over the shift. A shift of 0 is too far away to measure. **Unknown doesn't mean empty.**
- A confidence is how much cheaper the shift was than any that's more than a pixel from it, in whichever view that lead was smaller. It's 0 for an unknown pixel, and never over 696. By default a shift needs 130. Raise `min_confidence` for fewer mistakes, or lower it for fewer unknown pixels.
- An undersized workspace is refused with `depth_Problem_workspace_too_small`, and `result.failed.workspace_too_small` has the bytes needed. For a camera's frame, that's about one for each pixel and shift. Exactly, it's `r*c*n + 3*(c + r)*(n + 32) + 14*c + 20*n + 32`, where c and r are the width and height less 4, and n is the smaller of c and the number of shifts, rounded up to a multiple of 32. It's 0 if c or r is under 1.
- The workspace and the two outputs mustn't overlap each other or an image. That's checked on every call, and aborts the process.

On one core of a shared Xeon, hosts/c/bench.c takes 25 to 40 ms for 640 by 480 pixels and 64 shifts, in a 20 MB workspace. It takes about 120 ms for 1280 by 720 and 128 shifts, in 118 MB.

## Blank patches get a guess
**A blank patch of any size can take the shift of the textured surface around it, and isn't marked unknown.** In a 640 by 480 frame, an overexposed doorway of 240 by 150 pixels in a textured wall got the wall's shift on 80% to 100% of its pixels, depending on the scene. So did every pixel of one that filled most of the frame. An opening can therefore look like a wall, and a blank obstacle may look as far away as what surrounds it.

The confidence won't warn you. It's often above 230 there, and can be over 400, as high as that of a good match. If this matters, find the overexposed and featureless areas in the left image yourself, and treat their shifts as unknown.

## What's proved
For every frame and all settings:
- No match points outside the right image. Each pixel is either unknown, or has a shift that was asked for and at least the minimum confidence.
- Summed costs never wrap around. A match never panics, reads or writes outside its buffers, allocates or loops forever.
- A call that's otherwise valid is refused exactly when its workspace is smaller than `depth_workspace_size` says, and the refusal carries that size. Any refused call leaves the buffers as they were.
- The left view picks a shift with the lowest sum, and never overstates its lead over a tie or over a shift that's more than a pixel away.
- Given both views' choices, a match is accepted exactly when they have the same sum and each leads by the minimum.

## What's only tested
The patterns, the values of the sums, the right view's choice, and the code that carries the choices to the cross-check. So as a whole, "a shift is reported only when it clearly beats the alternatives and both views agree" is tested, as is that old contents of the buffers don't matter.

- Generated frames are compared, pixel for pixel, with the plain matcher in tests/plain.tests.
- hosts/c/check.c runs the built library, with and without AVX-512, on simulated scenes whose true shifts are known. It finds 99% of a scene of upright things and 89% of a sloping floor. Sensor noise can still win by chance: under 0.1% of a blank or striped wall gets a shift, and about 0.2% of a wall that's nearer than the largest shift.

No real camera's images have been tried, so check the default settings against yours.
