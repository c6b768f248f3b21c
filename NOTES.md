# Notes

## Open questions about the spec
- The ticket for `min_contrast` asks that a noisy blank patch be unknown but for its outer two pixels. Its rule reaches seven along a row, and its case checks from the eighth column in. The rule is as the ticket gives it, and README.md says seven.

## Rules that must always hold
1. A shift is reported only when it clearly beats the alternatives.
2. A shift is reported only when both views agree on it.
3. No match points outside the other image.
4. Summed costs never wrap around.
5. An undersized workspace is refused with the exact size needed, and a refused call changes none of the daemon's buffers.
6. No frame crashes or hangs the daemon, and no call allocates.
7. What the buffers held before a call has no effect on its answer.
8. A pixel gets a shift exactly when it clearly wins in both views, has the contrast asked for, and has the support asked for, both over whole shifts and over the alternatives between them.
9. Raising `min_support` or `min_contrast` only turns pixels unknown. It never adds or changes a shift, a confidence or a distance. With both at 0, a shift only has to clearly win in both views.
10. With `min_support` above 0, a pixel whose left neighborhood is all one shade is unknown, so either camera blinded to one shade gives no shifts.
11. Measuring writes exactly the shifts and confidences that matching does, and a pixel's distance is unknown exactly when it has no shift or too few neighbors.
12. A fine shift is within half a pixel of its shift, and never outside the range of shifts that its pixel chooses from.
13. Every distance that isn't unknown is the one that README.md defines, or far. None wraps around, so a far thing never reads as near.
14. With a `shift_correction` of 0, every distance is that of the fine shift alone.
15. A correction never changes a shift, a confidence, or which pixels' distances are unknown.
16. A pixel with less contrast than `min_contrast` never gets a shift, whatever `min_support` is.

## Other rules
- Both calls report shifts in whole pixels. A fine shift shows only in its distance.
- The two views have to pick exactly the same shift.
- A winner has to be strictly cheaper than the shifts next to it, but needs no margin over them, since a true shift of 7.5 makes both 7 and 8 good.
- The width, the height and the number of shifts are each at most 65,535.
- A pixel within two of an image's edge has no whole neighborhood. In the left image it's unknown, and in the right image nothing matches it. A frame that's all such pixels is accepted, and needs no workspace.
- A shift that has no alternative more than a pixel away hasn't beaten anything, and is unknown. So it takes at least three shifts to report any.
- Both views choose from the same sums, which are made along paths through the left image.
- A shift that comes into view partway along a path starts level with the best, so the image's left edge doesn't favor small shifts on a blank or striped wall.
- Support is judged in the left view alone, after the cross-check. No other shift takes the place of one that lacks it, and no other pixel's answer changes.
- The number of shifts may be more than the width. Those that can't fit are ignored, and take no workspace.
- Room in the buffers beyond what's needed is left as it was.
