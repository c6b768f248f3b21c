// Pictures for the tests to match.

import random
import ./plain { Picture }

// Random dots, in `levels` shades of gray. Few shades make many ties.
pub fn dots(width: Int, height: Int, seed: u64, levels: Int = 256) -> Picture {
  var rng = random.new(seed), pixels = List<u8>()
  for _ in 0..width * height { pixels.push(u8(rng.below(levels))) }
  Picture { width, height, pixels }
}
