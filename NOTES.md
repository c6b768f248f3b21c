# Notes

## Open questions about the spec
- **Should a shift also have to win on the patterns near its own pixel?** The spec says that hidden and ambiguous pixels are unknown, but a shift is judged only by its summed cost, which paths build up from far away. So stripes, small obstacles and small hidden areas can get a confident wrong shift, as README.md warns. They're left that way, because the cure that was found would also make blank patches unknown (below). The cure is to report a shift only if its patterns' cost, averaged over the 5 by 5 pixels around it, is at least 2 below that of every shift more than a pixel away. It would need more time and workspace, and its margin hasn't been tried on real images. These are its results as a prototype, on simulated 640 by 480 frames, beside those of lower penalties, which a caller can choose today:

  | Share of pixels | Today | With the cure | With penalties of 10 and 30 |
  |-|-|-|-|
  | Wrong on 100 striped walls, on average | 15% | 0.1% | 1.6% |
  | Wrong on the worst of those | 83% | 1.7% | 22% |
  | Wrong on a post that's 4 pixels wide | 35% | 1% | 1% |
  | Found on a floor | 94% | 93% | 77% |
  | Found on that floor with four times the noise | 80% | 55% | 44% |

- **Should a large blank patch be unknown?** The spec says that ambiguous pixels are, but a path carries its shift across a blank patch for any distance. So an overexposed doorway is reported as part of the wall, with a high confidence. The answers are left that way, as the owner asked, and README.md warns of it.
- **Does "depth grid" mean distances?** The spec gives no focal length or baseline, and says that shifts are written. So the grid holds shifts, in whole pixels, and the daemon turns them into distances.
- **How closely must the two views agree?** They have to pick exactly the same shift. Many matchers allow a difference of one pixel, which leaves fewer unknown pixels on sloping surfaces, but lets two left pixels claim one right pixel.
- **Are the shifts next to the winner "alternatives"?** The winner has to be strictly cheaper than them, but needs no margin over them, since a true shift of 7.5 makes both 7 and 8 good. It needs the margin over every other shift.
- **How large can a frame be?** The spec gives no limit. Shifts are written in 16 bits, so the width, the height and the number of shifts are each at most 65,535.

## Rules that must always hold
1. A shift is reported only when it clearly beats the alternatives.
2. A shift is reported only when both views agree on it.
3. No match points outside the other image.
4. Summed costs never wrap around.
5. An undersized workspace is refused with the exact size needed, and a refused call changes none of the daemon's buffers.
6. No frame crashes or hangs the daemon, and no call allocates.
7. What the buffers held before a call has no effect on its answer.

## Other rules
- A pixel within two of an image's edge has no whole neighborhood. In the left image it's unknown, and in the right image nothing matches it. A frame that's all such pixels is accepted, and needs no workspace.
- A shift that has no alternative more than a pixel away hasn't beaten anything, and is unknown. So it takes at least three shifts to report any.
- Both views choose from the same sums, which are made along paths through the left image.
- A shift that comes into view partway along a path starts level with the best, so the image's left edge doesn't favor small shifts on a blank or striped wall.
- A blank patch of any size can take the shift of the textured surface around it, with a high confidence, whatever its real distance. That includes an overexposed doorway.
- The number of shifts may be more than the width. Those that can't fit are ignored, and take no workspace.
- Room in the buffers beyond what's needed is left as it was.
