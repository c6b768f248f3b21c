// Pictures for the tests to match.

import random
import ./plain { Picture }

// Random dots, in `levels` shades of gray. Few shades make many ties.
pub fn dots(width: Int, height: Int, seed: u64, levels: Int = 256) -> Picture {
  var rng = random.new(seed), pixels = List<u8>()
  for _ in 0..width * height { pixels.push(u8(rng.below(levels))) }
  Picture { width, height, pixels }
}

// A crate that stands in front of a wall. Its position is in the left picture.
pub data Crate { from_x: Int, to_x: Int, from_y: Int, to_y: Int, shift: Int }

pub fn Crate.covers(self, x: Int, y: Int) -> Bool { @from_x <= x < @to_x and @from_y <= y < @to_y }

// The left and right pictures of a dotted crate in front of a dotted wall.
pub fn crate_and_wall(
  width: Int,
  height: Int,
  wall_shift: Int,
  crate: Crate,
  seed: u64,
  levels: Int = 256,
) -> (Picture, Picture) {
  wall = dots(width + wall_shift, height, seed, levels)
  face = dots(width + crate.shift, height, ~seed, levels)
  var left = List<u8>(), right = List<u8>()
  for y in 0..height {
    for x in 0..width {
      left.push(if crate.covers(x, y) { face.at(x, y) } else { wall.at(x, y) })
      sees_crate = crate.covers(x + crate.shift, y)
      right.push(if sees_crate { face.at(x + crate.shift, y) } else { wall.at(x + wall_shift, y) })
    }
  }

  (Picture { width, height, pixels: left }, Picture { width, height, pixels: right })
}

// The same picture with glare, which turns a square of 7 by 7 pixels white from (x, y) on.
pub fn with_glare(take picture: Picture, x: Int, y: Int) -> Picture {
  for v in y..min(y + 7, picture.height) {
    for u in x..min(x + 7, picture.width) { picture.pixels[v * picture.width + u] = 255 }
  }

  picture
}

// A picture in which each digit is a pixel's value.
pub fn digits(rows: [Str]) -> Picture {
  pixels = rows.join("").bytes.map(digit => digit - '0')
  Picture { width: rows[0].size, height: rows.size, pixels }
}
