// Measures a small frame whose answers the owner worked out.

import /depth { DistanceSettings, Frame, Image, Problem, Settings }
import ./plain { DistanceRules, Rules }
import ./scenes

const left = scenes.digits([
  "40970491754205",
  "69468812764737",
  "22149652624843",
  "91329944667083",
  "44463287197151",
  "85591762299399",
])

const right = scenes.digits([
  "97649111754265",
  "46301269764737",
  "14965269629813",
  "32064460987063",
  "43328768597559",
  "59776912639399",
])

// A pixel that has a shift. Its local costs are those of the shift below, its own and the one
// above.
data Pixel { at: (Int, Int), shift: Int, costs: [Int?; 3], fine: Int, mm: Int, neighbors: Int }

const pixels = [
  Pixel { at: (4, 2), shift: 2, costs: [267, 207, none], fine: 32, mm: 2500, neighbors: 4 },
  Pixel { at: (5, 2), shift: 2, costs: [270, 186, 360], fine: 28, mm: 2857, neighbors: 6 },
  Pixel { at: (6, 2), shift: 2, costs: [267, 178, 350], fine: 28, mm: 2857, neighbors: 7 },
  Pixel { at: (7, 2), shift: 2, costs: [273, 211, 342], fine: 28, mm: 2857, neighbors: 7 },
  Pixel { at: (8, 2), shift: 2, costs: [265, 229, 345], fine: 26, mm: 3077, neighbors: 5 },
  Pixel { at: (9, 2), shift: 0, costs: [none, 213, 242], fine: 0, mm: 65_535, neighbors: 1 },
  Pixel { at: (11, 2), shift: 4, costs: [385, 129, none], fine: 64, mm: 1250, neighbors: 1 },
  Pixel { at: (5, 3), shift: 2, costs: [255, 229, 385], fine: 25, mm: 3200, neighbors: 6 },
  Pixel { at: (6, 3), shift: 2, costs: [268, 202, 370], fine: 27, mm: 2963, neighbors: 7 },
  Pixel { at: (7, 3), shift: 2, costs: [272, 209, 353], fine: 27, mm: 2963, neighbors: 7 },
  Pixel { at: (9, 3), shift: 1, costs: [202, 258, 282], fine: 8, mm: 10_000, neighbors: 4 },
  Pixel { at: (11, 3), shift: 4, costs: [400, 121, none], fine: 64, mm: 1250, neighbors: 1 },
]

// The distances with corrections of 7 and 1,024.
table corrected(fine: Int) -> (Int, Int) {
  0    => (11_429, 78)
  8    => (5333, 78)
  25   => (2500, 76)
  26   => (2424, 76)
  27   => (2353, 76)
  28   => (2286, 76)
  32   => (2051, 76)
  64   => (1127, 74)
  else => panic("no pixel has that fine shift")
}

// Returns the frame's distances, given those of the pixels that have a shift.
fn distances_by(distance: fn(Pixel) -> Int) -> List<Int> {
  var distances = List.filled(14 * 6, 0)
  for pixel in pixels { distances[pixel.at.1 * 14 + pixel.at.0] = distance(pixel) }
  distances
}

test "the plain matcher gets the owner's numbers at each step" {
  rules = Rules { shift_count: 5, step: 20, jump: 60, min_confidence: 1 }
  volume = plain.costs(left, right, 5)
  shifts = plain.matches(left, right, rules).map(found => found?.shift)
  expect shifts.count(shift => shift is not none) == 12
  for pixel in pixels {
    (x, y) = pixel.at
    expect shifts[y * 14 + x] == pixel.shift
    for i, cost in pixel.costs {
      expect plain.local_cost(left, volume, x, y, pixel.shift - 1 + i) == cost
    }

    expect plain.fine_shift(left, volume, x, y, pixel.shift) == pixel.fine
    expect plain.neighbors(shifts, 14, x, y) == pixel.neighbors
  }

  more = DistanceRules { focal_length: 100_000, baseline: 50_000, max_distance: 20_000 }
  expect plain.distances(left, right, rules, more) == distances_by(pixel => pixel.mm)
  expect plain.distances(left, right, rules, DistanceRules { ..more, shift_correction: 7 })
    == distances_by(pixel => corrected(pixel.fine).0)
  expect plain.distances(left, right, rules, DistanceRules { ..more, shift_correction: 1024 })
    == distances_by(pixel => corrected(pixel.fine).1)
}

// A call's arguments. Its buffers start full of junk.
data Call {
  width: Int = 14,
  settings: Settings = Settings {
    ..depth.default_settings(5),
    min_confidence: 1,
    min_support: 0,
    min_contrast: 0,
  },
  more: DistanceSettings = DistanceSettings {
    focal_length: 100_000,
    baseline: 50_000,
    max_distance: 20_000,
    min_neighbors: 0,
    shift_correction: 0,
  },
  workspace: List<u8> = List.filled(needed, 7),
  shifts: List<u16> = List.filled(84, 7),
  confidences: List<u16> = List.filled(84, 7),
  distances: List<u16> = List.filled(84, 7),
}

const needed = 4844
const far = 65_535

fn Call.run(edit self) {
  depth.measure_frame(
    frame(@width),
    @settings,
    @more,
    edit @workspace,
    edit @shifts,
    edit @confidences,
    edit @distances,
  )
}

fn frame(width: Int) -> Frame {
  Frame {
    width,
    height: 6,
    left: Image { pixels: left.pixels, stride: 14 },
    right: Image { pixels: right.pixels, stride: 14 },
  }
}

// Returns the distances, and expects the shifts and confidences that matching gives.
fn Call.measured(self) -> List<Int> {
  var found = copy self, matched = copy self
  found.run()
  depth.match_frame(
    frame(@width),
    @settings,
    edit matched.workspace,
    edit matched.shifts,
    edit matched.confidences,
  )
  expect found.shifts == matched.shifts and found.confidences == matched.confidences
  found.distances.map(distance => Int(distance))
}

// Returns why the call is refused, and expects that it wrote nothing.
fn Call.refusal(self) -> Problem? {
  var call = copy self
  call.run() catch problem {
    expect call == self
    return problem
  }

  none
}

expect depth.unknown_distance == 0 and depth.far_distance == far

expect depth.default_distance_settings(500_000, 120_000) == DistanceSettings {
  focal_length: 500_000,
  baseline: 120_000,
  max_distance: 20_000,
  min_neighbors: 6,
  shift_correction: 0,
}

test "a pixel has its distance until more neighbors are asked for than it has" {
  var call = Call {}
  call.more.min_neighbors = each(0..25)
  expect call.measured()
    == distances_by(pixel => if pixel.neighbors >= call.more.min_neighbors { pixel.mm } else { 0 })
}

test "a pixel that lacks support isn't a neighbor" {
  var call = Call {}
  (call.settings.min_support, call.more.min_neighbors) = (50, 6)
  expect call.measured() == distances_by(pixel => if pixel.at.0 is 5 | 6 { pixel.mm } else { 0 })
  call.run()
  expect call.shifts.count(shift => shift != depth.unknown) == 7
}

fn contrast(pixel: Pixel) -> Int {
  if pixel.at == (11, 2) { 7 } else if pixel.at.1 == 2 { 8 } else { 9 }
}

test "a pixel keeps its answers until more contrast is asked for than it has" {
  var expected = Call {}, call = Call {}
  expected.run()
  call.settings.min_contrast = each(0, 7, 8, 9, 10, 255)
  for pixel in pixels {
    (x, y) = pixel.at
    expect plain.contrast(left, x, y) == contrast(pixel)
    if contrast(pixel) >= call.settings.min_contrast { continue }
    at = y * 14 + x
    (expected.shifts[at], expected.confidences[at], expected.distances[at]) = (depth.unknown, 0, 0)
  }

  expect call.measured() == expected.distances.map(distance => Int(distance))
  call.run()
  expect call.shifts == expected.shifts and call.confidences == expected.confidences
}

test "a pixel that lacks contrast isn't a neighbor" {
  var call = Call {}
  (call.settings.min_contrast, call.more.min_neighbors) = (9, 3)
  expect call.measured() == distances_by(pixel => if pixel.at == (7, 3) { 2963 } else { 0 })
}

test "only a distance that's over the largest is far" {
  var call = Call {}
  call.more.max_distance = 2857
  expect call.measured() == distances_by(pixel => if pixel.mm >= 2963 { far } else { pixel.mm })
}

test "half a millimeter rounds up" {
  var call = Call {}
  call.more.baseline = 50_020
  expect call.measured()[2 * 14 + 11] == 1251
}

test "the largest cameras don't wrap around" {
  var call = Call {}
  (call.more.focal_length, call.more.baseline) = (100_000_000, 10_000_000)
  call.more.max_distance = 65_534
  expect call.measured() == distances_by(_ => far)
}

test "the smallest cameras don't round a distance down to unknown" {
  var call = Call {}
  (call.more.focal_length, call.more.baseline) = (1, 1)
  expect call.measured() == distances_by(pixel => if pixel.at == (9, 2) { far } else { 1 })
}

test "a correction is added to each fine shift" {
  var call = Call {}
  call.more.shift_correction = 7
  expect call.measured() == distances_by(pixel => corrected(pixel.fine).0)
  call.more.shift_correction = 1024
  expect call.measured() == distances_by(pixel => corrected(pixel.fine).1)
}

test "a shift of 0 is far until its correction brings it within the largest distance" {
  var call = Call {}
  call.more.shift_correction = 3
  expect call.measured()[2 * 14 + 9] == far
  call.more.shift_correction = 4
  expect call.measured()[2 * 14 + 9] == 20_000
}

test "it's the corrected distance that's compared with the largest" {
  var call = Call {}
  (call.more.shift_correction, call.more.max_distance) = (7, 2400)
  beyond = [(9, 2), (9, 3), (5, 3), (8, 2)]
  expect call.measured()
    == distances_by(pixel => if beyond.has(pixel.at) { far } else { corrected(pixel.fine).0 })
}

test "a fine shift that's corrected to 0 or less is far" {
  var call = Call {}
  (call.more.shift_correction, call.more.max_distance) = (-32, 65_534)
  expect call.measured() == distances_by(pixel => if pixel.fine == 64 { 2500 } else { far })
  call.more.shift_correction = each(-64, -65, -1024)
  expect call.measured() == distances_by(_ => far)
}

test "a correction doesn't change which distances are unknown" {
  var call = Call {}
  call.more.min_neighbors = each(0, 6)
  were_unknown = call.measured().map(distance => distance == 0)
  call.more.shift_correction = each(-1024, -28, -1, 1, 1024)
  expect call.measured().map(distance => distance == 0) == were_unknown
}

test "a number that's out of its range is refused" {
  good = Call {}.more
  beyond = each(1, 65_536, 1 << 32, 1 << 62)
  outside = each(
    (1 - beyond, 1 - beyond, 1 - beyond, -beyond, -1024 - beyond),
    (100_000_000 + beyond, 10_000_000 + beyond, 65_534 + beyond, 24 + beyond, 1024 + beyond),
  )

  expect Call { more: DistanceSettings { ..good, focal_length: outside.0 } }.refusal()
    == :bad_cameras
  expect Call { more: DistanceSettings { ..good, baseline: outside.1 } }.refusal() == :bad_cameras
  expect Call { more: DistanceSettings { ..good, max_distance: outside.2 } }.refusal()
    == :bad_max_distance
  expect Call { more: DistanceSettings { ..good, min_neighbors: outside.3 } }.refusal()
    == :bad_min_neighbors
  expect Call { more: DistanceSettings { ..good, shift_correction: outside.4 } }.refusal()
    == :bad_shift_correction

  var call = Call {}
  call.settings.min_contrast = each(-beyond, 255 + beyond)
  expect call.refusal() == :bad_min_contrast
}

test "of several reasons for a refusal, the first is given" {
  reasons: List<Problem> = [
    :bad_size,
    :bad_shift_count,
    :bad_penalties,
    :bad_min_confidence,
    :bad_min_support,
    :bad_image,
    :output_too_small,
    :workspace_too_small(needed),
    :bad_cameras,
    :bad_max_distance,
    :bad_min_neighbors,
    :bad_shift_correction,
    :bad_min_contrast,
  ]

  // The call has this reason and all of the later ones.
  first = each(0..13)
  var call = Call {}
  call.settings.min_contrast = 256
  if first <= 11 { call.more.shift_correction = 1025 }
  if first <= 10 { call.more.min_neighbors = 25 }
  if first <= 9 { call.more.max_distance = 65_535 }
  if first <= 8 { call.more.baseline = 0 }
  if first <= 7 { call.workspace.truncate(each(0, needed - 1)) }
  if first <= 6 { call.distances.truncate(83) }
  if first <= 5 { call.width = 15 }
  if first <= 4 { call.settings.min_support = 601 }
  if first <= 3 { call.settings.min_confidence = 0 }
  if first <= 2 { call.settings.jump_penalty = 64 }
  if first <= 1 { call.settings.shift_count = 0 }
  if first <= 0 { call.width = 65_536 }
  expect call.refusal() == reasons[first]
}

test "the spare room in larger buffers is left alone" {
  var call = Call { workspace: List.filled(needed + 2, 7), distances: List.filled(86, 7) }
  call.run()
  expect call.workspace[needed..] == [7, 7] and call.distances[84..] == [7, 7]
}

test "a frame that's all border has no distances, and its numbers are still checked" {
  var call = Call { width: 4, workspace: [] }
  expect call.measured() == List.filled(24, 0) + List.filled(60, 7)
  call.settings.min_contrast = 256
  expect call.refusal() == :bad_min_contrast
  call.more.shift_correction = 1025
  expect call.refusal() == :bad_shift_correction
  call.more.baseline = 0
  expect call.refusal() == :bad_cameras
}
