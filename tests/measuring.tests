// Tests the distances of the frame in worked.tests.

import /depth { DistanceSettings }
import ./calls { Answers }
import ./plain { DistanceRules, Rules }
import ./worked { distances_by, index, left, pixels, right }

const far = 65_535

// A fine shift's distance with each of two corrections.
data Corrected { by_7: Int, by_1024: Int }

table corrected(fine: Int) -> Corrected {
  0    => Corrected { by_7: 11_429, by_1024: 78 }
  8    => Corrected { by_7: 5333, by_1024: 78 }
  25   => Corrected { by_7: 2500, by_1024: 76 }
  26   => Corrected { by_7: 2424, by_1024: 76 }
  27   => Corrected { by_7: 2353, by_1024: 76 }
  28   => Corrected { by_7: 2286, by_1024: 76 }
  32   => Corrected { by_7: 2051, by_1024: 76 }
  64   => Corrected { by_7: 1127, by_1024: 74 }
  else => panic("no pixel has that fine shift")
}

test "the plain matcher gets the owner's numbers at each step" {
  rules = Rules { shift_count: 5, step: 20, jump: 60, min_confidence: 1 }
  volume = plain.costs(left, right, 5)
  shifts = plain.matches(left, right, rules).map(found => found?.shift)
  expect shifts.count(shift => shift is not none) == 12
  for pixel in pixels {
    (x, y) = pixel.at
    expect shifts[index(x, y)] == pixel.shift
    for i, cost in pixel.costs {
      expect plain.local_cost(left, volume, x, y, pixel.shift - 1 + i) == cost
    }

    expect plain.fine_shift(left, volume, x, y, pixel.shift) == pixel.fine
    expect plain.neighbors(shifts, left.width, x, y) == pixel.neighbors
  }

  more = DistanceRules { focal_length: 100_000, baseline: 50_000, max_distance: 20_000 }
  expect plain.distances(left, right, rules, more) == distances_by(pixel => pixel.mm)
  expect plain.distances(left, right, rules, DistanceRules { ..more, shift_correction: 7 })
    == distances_by(pixel => corrected(pixel.fine).by_7)
  expect plain.distances(left, right, rules, DistanceRules { ..more, shift_correction: 1024 })
    == distances_by(pixel => corrected(pixel.fine).by_1024)
}

expect depth.unknown_distance == 0 and depth.far_distance == far

expect depth.default_distance_settings(500_000, 120_000) == DistanceSettings {
  focal_length: 500_000,
  baseline: 120_000,
  max_distance: 20_000,
  min_neighbors: 6,
  shift_correction: 0,
}

test "a pixel has its distance until more neighbors are asked for than it has" {
  var call = worked.call()
  call.distance_settings.min_neighbors = each(0..25)
  expect call.answers().distances
    == distances_by(pixel => if pixel.neighbors >= call.distance_settings.min_neighbors {
      pixel.mm
    } else {
      0
    })
}

test "a pixel that lacks support isn't a neighbor" {
  var call = worked.call()
  (call.settings.min_support, call.distance_settings.min_neighbors) = (50, 6)
  expect call.answers().distances
    == distances_by(pixel => if pixel.at.0 is 5 | 6 { pixel.mm } else { 0 })
  expect call.answers().shifts.count(shift => shift != depth.unknown) == 7
}

test "a pixel that lacks contrast isn't a neighbor" {
  var call = worked.call()
  (call.settings.min_contrast, call.distance_settings.min_neighbors) = (9, 3)
  expect call.answers().distances
    == distances_by(pixel => if pixel.at == (7, 3) { 2963 } else { 0 })
}

test "only a distance that's over the largest is far" {
  var call = worked.call()
  call.distance_settings.max_distance = 2857
  expect call.answers().distances
    == distances_by(pixel => if pixel.mm >= 2963 { far } else { pixel.mm })
}

test "half a millimeter rounds up" {
  var call = worked.call()
  call.distance_settings.baseline = 50_020
  expect call.answers().distances[index(11, 2)] == 1251
}

test "the largest cameras don't wrap around" {
  var call = worked.call()
  (call.distance_settings.focal_length, call.distance_settings.baseline) = (100_000_000, 10_000_000)
  call.distance_settings.max_distance = 65_534
  expect call.answers().distances == distances_by(_ => far)
}

test "the smallest cameras don't round a distance down to unknown" {
  var call = worked.call()
  (call.distance_settings.focal_length, call.distance_settings.baseline) = (1, 1)
  expect call.answers().distances == distances_by(pixel => if pixel.at == (9, 2) { far } else { 1 })
}

test "a correction is added to each fine shift" {
  var call = worked.call()
  call.distance_settings.shift_correction = 7
  expect call.answers().distances == distances_by(pixel => corrected(pixel.fine).by_7)
  call.distance_settings.shift_correction = 1024
  expect call.answers().distances == distances_by(pixel => corrected(pixel.fine).by_1024)
}

test "a shift of 0 is far until its correction brings it within the largest distance" {
  var call = worked.call()
  call.distance_settings.shift_correction = 3
  expect call.answers().distances[index(9, 2)] == far
  call.distance_settings.shift_correction = 4
  expect call.answers().distances[index(9, 2)] == 20_000
}

test "it's the corrected distance that's compared with the largest" {
  var call = worked.call()
  (call.distance_settings.shift_correction, call.distance_settings.max_distance) = (7, 2400)
  beyond = [(9, 2), (9, 3), (5, 3), (8, 2)]
  expect call.answers().distances
    == distances_by(pixel => if beyond.has(pixel.at) { far } else { corrected(pixel.fine).by_7 })
}

test "a fine shift that's corrected to 0 or less is far" {
  var call = worked.call()
  (call.distance_settings.shift_correction, call.distance_settings.max_distance) = (-32, 65_534)
  expect call.answers().distances
    == distances_by(pixel => if pixel.fine == 64 { 2500 } else { far })
  call.distance_settings.shift_correction = each(-64, -65, -1024)
  expect call.answers().distances == distances_by(_ => far)
}

test "a correction doesn't change which distances are unknown" {
  var call = worked.call()
  call.distance_settings.min_neighbors = each(0, 6)
  were_unknown = call.answers().distances.map(distance => distance == 0)
  call.distance_settings.shift_correction = each(-1024, -28, -1, 1, 1024)
  expect call.answers().distances.map(distance => distance == 0) == were_unknown
}

test "all of the rules apply at once" {
  var call = worked.call()
  (call.settings.min_support, call.settings.min_contrast) = (40, 8)
  call.distance_settings = DistanceSettings {
    ..call.distance_settings,
    min_neighbors: 6,
    shift_correction: 7,
    max_distance: 2400,
  }

  zeros = List.filled(left.pixels.size, 0)
  var expected = Answers {
    shifts: zeros.map(_ => Int(depth.unknown)),
    confidences: zeros,
    distances: zeros,
  }

  for (x, y, confidence, distance) in [
    (4, 2, 95, 0),
    (5, 2, 81, 2286),
    (6, 2, 60, 2286),
    (7, 2, 35, 2286),
    (8, 2, 19, 0),
    (5, 3, 42, far),
    (6, 3, 26, 2353),
    (7, 3, 30, 2353),
  ] {
    at = index(x, y)
    (expected.shifts[at], expected.confidences[at], expected.distances[at]) =
      (2, confidence, distance)
  }

  expect call.answers() == expected
}

test "a frame that's all border has no distances" {
  var call = worked.call()
  (call.width, call.workspace) = (4, [])
  expect call.answers().distances == List.filled(24, 0) + List.filled(60, Int(calls.usual_junk))
}
