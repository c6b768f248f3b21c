// Measures a small frame whose answers the owner worked out.

import ./plain { DistanceRules, Rules }
import ./scenes

const left = scenes.digits([
  "40970491754205",
  "69468812764737",
  "22149652624843",
  "91329944667083",
  "44463287197151",
  "85591762299399",
])

const right = scenes.digits([
  "97649111754265",
  "46301269764737",
  "14965269629813",
  "32064460987063",
  "43328768597559",
  "59776912639399",
])

// A pixel that has a shift. Its local costs are those of the shift below, its own and the one
// above.
data Pixel { at: (Int, Int), shift: Int, costs: [Int?; 3], fine: Int, mm: Int, neighbors: Int }

const pixels = [
  Pixel { at: (4, 2), shift: 2, costs: [267, 207, none], fine: 32, mm: 2500, neighbors: 4 },
  Pixel { at: (5, 2), shift: 2, costs: [270, 186, 360], fine: 28, mm: 2857, neighbors: 6 },
  Pixel { at: (6, 2), shift: 2, costs: [267, 178, 350], fine: 28, mm: 2857, neighbors: 7 },
  Pixel { at: (7, 2), shift: 2, costs: [273, 211, 342], fine: 28, mm: 2857, neighbors: 7 },
  Pixel { at: (8, 2), shift: 2, costs: [265, 229, 345], fine: 26, mm: 3077, neighbors: 5 },
  Pixel { at: (9, 2), shift: 0, costs: [none, 213, 242], fine: 0, mm: 65_535, neighbors: 1 },
  Pixel { at: (11, 2), shift: 4, costs: [385, 129, none], fine: 64, mm: 1250, neighbors: 1 },
  Pixel { at: (5, 3), shift: 2, costs: [255, 229, 385], fine: 25, mm: 3200, neighbors: 6 },
  Pixel { at: (6, 3), shift: 2, costs: [268, 202, 370], fine: 27, mm: 2963, neighbors: 7 },
  Pixel { at: (7, 3), shift: 2, costs: [272, 209, 353], fine: 27, mm: 2963, neighbors: 7 },
  Pixel { at: (9, 3), shift: 1, costs: [202, 258, 282], fine: 8, mm: 10_000, neighbors: 4 },
  Pixel { at: (11, 3), shift: 4, costs: [400, 121, none], fine: 64, mm: 1250, neighbors: 1 },
]

// Returns the frame's distances, given those of the pixels that have a shift.
fn distances_by(distance: fn(Pixel) -> Int) -> List<Int> {
  var distances = List.filled(14 * 6, 0)
  for pixel in pixels { distances[pixel.at.1 * 14 + pixel.at.0] = distance(pixel) }
  distances
}

test "the plain matcher gets the owner's numbers at each step" {
  rules = Rules { shift_count: 5, step: 20, jump: 60, min_confidence: 1 }
  volume = plain.costs(left, right, 5)
  shifts = plain.matches(left, right, rules).map(found => found?.shift)
  expect shifts.count(shift => shift is not none) == 12
  for pixel in pixels {
    (x, y) = pixel.at
    expect shifts[y * 14 + x] == pixel.shift
    for i, cost in pixel.costs {
      expect plain.local_cost(left, volume, x, y, pixel.shift - 1 + i) == cost
    }

    expect plain.fine_shift(left, volume, x, y, pixel.shift) == pixel.fine
    expect plain.neighbors(shifts, 14, x, y) == pixel.neighbors
  }

  more = DistanceRules { focal_length: 100_000, baseline: 50_000, max_distance: 20_000 }
  expect plain.distances(left, right, rules, more) == distances_by(pixel => pixel.mm)
}
