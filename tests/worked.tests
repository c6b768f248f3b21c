// A small frame whose answers the owner worked out.

import /depth { Settings }
import ./calls { Call }
import ./scenes

pub const left = scenes.digits([
  "40970491754205",
  "69468812764737",
  "22149652624843",
  "91329944667083",
  "44463287197151",
  "85591762299399",
])

pub const right = scenes.digits([
  "97649111754265",
  "46301269764737",
  "14965269629813",
  "32064460987063",
  "43328768597559",
  "59776912639399",
])

// A pixel that has a shift. Its local costs are those of the shift below, its own and the one
// above.
pub data Pixel { at: (Int, Int), shift: Int, costs: [Int?; 3], fine: Int, mm: Int, neighbors: Int }

pub const pixels = [
  Pixel { at: (4, 2), shift: 2, costs: [267, 207, none], fine: 32, mm: 2500, neighbors: 4 },
  Pixel { at: (5, 2), shift: 2, costs: [270, 186, 360], fine: 28, mm: 2857, neighbors: 6 },
  Pixel { at: (6, 2), shift: 2, costs: [267, 178, 350], fine: 28, mm: 2857, neighbors: 7 },
  Pixel { at: (7, 2), shift: 2, costs: [273, 211, 342], fine: 28, mm: 2857, neighbors: 7 },
  Pixel { at: (8, 2), shift: 2, costs: [265, 229, 345], fine: 26, mm: 3077, neighbors: 5 },
  Pixel { at: (9, 2), shift: 0, costs: [none, 213, 242], fine: 0, mm: 65_535, neighbors: 1 },
  Pixel { at: (11, 2), shift: 4, costs: [385, 129, none], fine: 64, mm: 1250, neighbors: 1 },
  Pixel { at: (5, 3), shift: 2, costs: [255, 229, 385], fine: 25, mm: 3200, neighbors: 6 },
  Pixel { at: (6, 3), shift: 2, costs: [268, 202, 370], fine: 27, mm: 2963, neighbors: 7 },
  Pixel { at: (7, 3), shift: 2, costs: [272, 209, 353], fine: 27, mm: 2963, neighbors: 7 },
  Pixel { at: (9, 3), shift: 1, costs: [202, 258, 282], fine: 8, mm: 10_000, neighbors: 4 },
  Pixel { at: (11, 3), shift: 4, costs: [400, 121, none], fine: 64, mm: 1250, neighbors: 1 },
]

pub fn index(x: Int, y: Int) -> Int { y * left.width + x }

// Returns the frame's distances, given those of the pixels that have a shift.
pub fn distances_by(distance: fn(Pixel) -> Int) -> List<Int> {
  var distances = List.filled(left.pixels.size, 0)
  for pixel in pixels { distances[index(pixel.at.0, pixel.at.1)] = distance(pixel) }
  distances
}

// The owner's frames are faint, so they only ask that a shift wins.
pub const lenient = Settings {
  ..depth.default_settings(5),
  min_confidence: 1,
  min_support: 0,
  min_contrast: 0,
}

// The call that gives those answers.
pub fn call() -> Call {
  var made = Call(left, right, lenient)
  made.distance_settings.min_neighbors = 0
  made
}
