# Depth from two cameras
A library for C that matches aligned left and right grayscale images, and writes each left pixel's shift and confidence into your buffers. Most hidden and ambiguous pixels are marked unknown, but [some scenes get a confident wrong shift](#where-a-shift-can-be-wrong). It allocates nothing, starts no threads and keeps nothing between calls.

It compares 5 by 5 neighborhood patterns at each shift, sums those costs along eight directions (semi-global matching), and picks the cheapest shift in each view.

## Build it and run the demo
    stet release --lib c depth.stet -o dist/c
    cc -O2 -iquote dist/c hosts/c/daemon.c dist/c/libdepth.a -lm -o dist/daemon
    dist/daemon

The demo, hosts/c/daemon.c, draws a simulated aisle's distances as text. dist/c/depth.h describes each call and each reason for a refusal.

## Call it
```c
#include <stdlib.h>
#include "depth.h"

enum { WIDTH = 640, HEIGHT = 480, PIXELS = WIDTH * HEIGHT };
static uint8_t left[PIXELS], right[PIXELS];  // Filled by your cameras.
static uint16_t shifts[PIXELS], confidences[PIXELS];

int main(void) {
  depth_Settings settings = depth_default_settings(64);  // Tries shifts 0 to 63.
  depth_IntOrProblem size = depth_workspace_size(WIDTH, HEIGHT, settings.shift_count);
  if (size.kind != depth_IntOrProblem_ok) return 1;
  depth_MutableBytes workspace = {malloc(size.ok), size.ok};
  if (!workspace.data) return 1;

  depth_Frame frame = {
    .width = WIDTH,
    .height = HEIGHT,
    .left = {.pixels = {left, PIXELS}, .stride = WIDTH},
    .right = {.pixels = {right, PIXELS}, .stride = WIDTH},
  };
  depth_NothingOrProblem result = depth_match_frame(&frame, &settings, workspace,
    (depth_MutableU16Slice){shifts, PIXELS}, (depth_MutableU16Slice){confidences, PIXELS});
  free(workspace.data);
  return result.kind != depth_NothingOrProblem_ok;
}
```
- `shifts[y * WIDTH + x]` is `depth_unknown`, or says that the left pixel (x, y) matches the right pixel (x - shift, y). Its distance is the focal length in pixels, times the baseline, over the shift. A shift of 0 is too far away to measure. **Unknown doesn't mean empty.**
- A confidence is how much cheaper the shift was than any that's more than a pixel from it, in whichever view that lead was smaller. It's 0 for an unknown pixel, and never over 696. By default a shift needs 130. Raise `min_confidence` for fewer mistakes, or lower it for fewer unknown pixels.
- An undersized workspace is refused with `depth_Problem_workspace_too_small`, and `result.failed.workspace_too_small` has the bytes needed. For a camera's frame, that's about one for each pixel and shift. Exactly, it's `r*c*n + 3*(c + r)*(n + 32) + 14*c + 20*n + 32`, where c and r are the width and height less 4, and n is the smaller of c and the number of shifts, rounded up to a multiple of 32. It's 0 if c or r is under 1.
- The workspace and the two outputs mustn't overlap each other or an image. That's checked on every call, and aborts the process.

On one core of a shared Xeon, hosts/c/bench.c takes 25 to 40 ms for 640 by 480 pixels and 64 shifts, in a 20 MB workspace. It takes about 120 ms for 1280 by 720 and 128 shifts, in 118 MB.

## Where a shift can be wrong
These figures are for simulated 640 by 480 frames, with 64 shifts and the default settings. A wrong shift's confidence can be over 400, as high as that of a good match, so **a high confidence doesn't rule these out.**

### Stripes
**A pattern that repeats, such as a corrugated wall, can be matched to the wrong stripe.** That happens when another stripe's shift is nearer to a whole number of pixels than the true one is. A wall with a stripe every 9.4 pixels and a true shift of 30.6 got the shift 40 on over 80% of its pixels. In a trial of 200 walls, with stripes 5 to 30 pixels apart and random shifts, a third were wrong on over 10% of their pixels.

Stripes can also take the shift around them. Nearly half of a striped crate at shift 40 got the shift 4, from the wall behind it.

### Small and thin things
**A small obstacle can be reported as the wall behind it,** even if it has a good texture. The wall's shift went to over 90% of a box of 8 by 8 pixels, and to a third of a post that's 4 pixels wide.

Larger things are missed if they can't be matched. The wall's shift went to over a third of a 32 by 32 box that was nearer than the largest shift, and to over a quarter of an 8-pixel post that only the left camera saw. A small area that's hidden from the right camera is filled in the same way.

### Blank patches
**A blank patch of any size can take the shift of the textured surface around it, and isn't marked unknown.** In a 640 by 480 frame, an overexposed doorway of 240 by 150 pixels in a textured wall got the wall's shift on 80% to 100% of its pixels, depending on the scene. So did every pixel of one that filled most of the frame. An opening can therefore look like a wall, and a blank obstacle may look as far away as what surrounds it.

The confidence is often above 230 there. If this matters, find the overexposed and featureless areas in the left image yourself, and treat their shifts as unknown.

### Chance
A few scattered pixels get a shift where there's nothing to match, so don't act on one pixel alone. That's under 0.1% of a noisy blank wall that fills the frame, and about 0.2% of a wall that's too near for the largest shift. Fewer shifts make it worse: the blank wall gets about 1% with 8 shifts, and 10% with 4. A blinded left camera can give a few as well, and so can either camera if it's covered but noisy.

## What's proved
src/model.stet defines the patterns, the eight paths' summed costs and each pixel's answer, in exact arithmetic and without the library's code. For every frame and all settings:
- An accepted call writes the model's answer for every pixel. So **a pixel gets a shift exactly when that shift clearly beats the alternatives in both views.** In each view it has to be cheaper than every other shift, and cheaper by `min_confidence` than those more than a pixel away, of which there has to be one. Its confidence is the smaller of the two leads.
- No match points outside the right image, or has a shift that wasn't asked for.
- Summed costs never wrap around. A match never panics, reads or writes outside its buffers, allocates or loops forever.
- A call is refused exactly when it has one of the problems that depth.h lists, and is told the first of them. An undersized workspace is refused with the size in the formula above, which is also what `depth_workspace_size` returns.
- A refused call leaves the buffers as they were, and an accepted one leaves their spare room as it was.

proved.stet shows that these follow from the model:
- A frame has just one answer, so what the buffers held before can't affect it.
- No two left pixels match the same right pixel, and neither end of a match is within two pixels of an edge.
- If the right image is all exactly one shade, as from a blinded camera, every pixel is unknown. That isn't so for the left image.
- No confidence is over 696.

The proofs stop at the Stet source. They don't cover the machine code or the generated C header, and they assume Stet's standard library, and that your pointers and sizes are true. Nor do they say that a shift is the scene's real one, and [it may not be](#where-a-shift-can-be-wrong).

## What's checked at run time
That the buffers don't overlap. The header checks it on every call.

## What's only tested
- **That the built vector code gives those answers.** hosts/c/compare.c compares it, pixel for pixel, with a plain matcher in C on 604 generated frames. They include every width up to 300, 640 by 480, the widest and the tallest, with padded rows and workspaces at any alignment. It runs on builds with and without AVX-512, as far as the testing machine has it. The code for x86 without AVX2 has passed it when chosen by hand, but the tests don't run that. The code for ARM hasn't been run.
- **That the model is ordinary semi-global matching.** Stet's tests also compare the library with the plain matcher in tests/plain.tests.
- **That the workspace has no idle bytes,** in that a call writes all of those that it asks for.
- **That threads can call it at the same time,** each with its own buffers (hosts/c/sharing.c).
- **How often the shifts are the real ones.** hosts/c/check.c uses the default settings on simulated scenes. It finds 99% of a scene of upright things and 89% of a sloping floor. It also has a case of each [wrong shift](#where-a-shift-can-be-wrong) above.

No real camera's images have been tried, so check the default settings against yours.
