# Notes

## Rules that must always hold
1. A pixel gets a shift exactly when that shift clearly beats the alternatives in both views, and has both the contrast and the support asked for. Support counts whole shifts and the alternatives between them.
2. Raising `min_support` or `min_contrast` only turns pixels unknown. It never adds or changes a shift, a confidence or a distance.
3. With `min_support` above 0, a pixel whose left neighborhood is all one shade is unknown, and either camera blinded to one shade gives no shifts.
4. No match points outside the other image. A fine shift is within half a pixel of its shift, and never outside the range of shifts that its pixel chooses from.
5. Whatever the correction, measuring writes exactly the shifts and confidences that matching does, and a distance is unknown exactly when its pixel has no shift or too few neighbors. Every other distance is the one that README.md defines, or far.
6. Summed costs and distances never wrap around, so a far thing never reads as near.
7. An undersized workspace is refused with the exact size needed, and a refused call changes none of the daemon's buffers.
8. What the buffers held before a call has no effect on its answer.
9. No frame crashes or hangs the daemon, and no call allocates.

## Other rules
- The number of shifts may be more than the width. Those that can't fit are ignored.
- A frame that's under 5 pixels wide or high is accepted, and is all unknown.
- The summed costs that both views choose from are made along paths through the left image.
- A shift that comes into view partway along a path starts level with the best, so the image's left edge doesn't favor small shifts on a blank or striped wall.
- Support is judged in the left view alone, after the cross-check. A pixel that lacks it changes no other pixel's shift.
