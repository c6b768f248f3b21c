import random
import /tests/plain

type Length = Int where 5 <= it <= 12

test "a frame keeps the distances of the pixels that have the plain count of neighbors" (
  width: Length,
  height: Length,
  min_neighbors: NeighborCount,
  seed: u64,
) {
  var rng = random.new(seed), found = List<Int?>.filled(width * height, none)
  for y in 2..height - 2 {
    for x in 2..width - 2 {
      if rng.below(5) > 0 { found[y * width + x] = rng.below(4) }
    }
  }

  var distances = found.map(shift => if shift is none { unknown_distance } else { 7 })
  drop_lone(width, min_neighbors, found.map(shift => u16(shift else 65_535)), edit distances)
  for i, distance in distances {
    has_enough = plain.neighbors(found, width, i % width, i / width) >= min_neighbors
    expect distance == if found[i] is not none and has_enough { 7 } else { 0 }
  }
}

test "each of the 24 neighbors counts, if its shift is within 1" {
  place = each(0..25)
  if place == 12 { return }
  var shifts = List.filled(25, u16(0))
  shifts[place] = 1
  expect count(shifts, 5, 12) == 24
  shifts[place] = each(2, unknown_shift)
  expect count(shifts, 5, 12) == 23
}
