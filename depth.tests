// Tests the shifts and confidences of both calls, and the memory that they use. Their refusals and
// distances are tested in tests/.

import ./tests/calls { Call, Entry, padded }
import ./tests/plain { Picture, Rules }
import ./tests/scenes { Crate }
import ./tests/worked { Pixel }

type Length = Int where 1 <= it <= 16
type Padding = Int where 0 <= it <= 3

test "any small frame gets the plain answers" (
  width: Length,
  height: Length,
  shift_count: Length,
  min_support: u8,
  min_contrast: u8,
  padding: (Padding, Padding),
  junk: u8,
  seed: u64,
) {
  crate = Crate { from_x: 8, to_x: 14, from_y: 3, to_y: 9, shift: 4 }
  (left, right) = scenes.crate_and_wall(width, height, 1, crate, seed)
  settings = Settings {
    shift_count,
    step_penalty: 9,
    jump_penalty: 41,
    min_confidence: 50,
    min_support,
    min_contrast,
  }

  var call = Call(left, right, settings, junk)
  (call.left, call.right) = (padded(left, padding.0, 0xee), padded(right, padding.1, 0xee))
  found = call.answers()
  rules = Rules { shift_count, step: 9, jump: 41, min_confidence: 50, min_support, min_contrast }
  expected = plain.matches(left, right, rules)
  expect found.shifts == expected.map(pixel => pixel?.shift else 65_535)
  expect found.confidences == expected.map(pixel => pixel?.confidence else 0)
}

test "a shift stays, with its confidence, until more support is asked for than it has" {
  left = scenes.digits([
    "98796170732117",
    "11930062054035",
    "44286212113066",
    "34622736469073",
    "46485722184790",
    "81550782478205",
  ])
  right = scenes.digits([
    "79617099768980",
    "93006212420715",
    "28621231617092",
    "62273626958348",
    "48572237244063",
    "55078262678660",
  ])

  // Both views pick shift 2 in columns 4 to 11 of rows 2 and 3, and nothing elsewhere.
  confidences = [[129, 108, 69, 79, 5, 22, 50, 14], [170, 150, 138, 97, 84, 71, 63, 5]]
  supports = [[338, 289, 221, 169, 142, 63, 15, -25], [342, 291, 224, 171, 143, 62, 10, -30]]
  for min_support in 0..=600 {
    var expected = List.filled(14 * 6, (Int(unknown), 0))
    for row in 0..2 {
      for column in 0..8 {
        if min_support == 0 or supports[row][column] >= min_support {
          expected[(row + 2) * 14 + column + 4] = (2, confidences[row][column])
        }
      }
    }

    found = Call(left, right, Settings { ..worked.lenient, min_support }).answers()
    expect List.filled_by(14 * 6, i => (found.shifts[i], found.confidences[i])) == expected
  }
}

test "a lead in a pair can decide whether a shift stays" {
  left =
    scenes.digits(["820134244518", "252342800251", "273961585825", "617334363421", "045292209857"])
  right =
    scenes.digits(["137673313954", "954362172111", "844967053371", "350089744758", "566664774444"])

  // In row 2, column 5 leads by 75 alone and by 30 in a pair, and column 9 by 80 and by 95.
  costs = plain.costs(left, right, 5)
  shifts = [0, 1, 2, 3, 4]
  expect shifts.filter_map(d => plain.local_cost(left, costs, 5, 2, d)) == [310, 310, 355, 235]
  expect shifts.filter_map(d => plain.local_cost(left, costs, 9, 2, d)) == [340, 400, 170, 415, 250]

  for min_support in 0..=600 {
    var expected = List.filled(12 * 5, (Int(unknown), 0))
    if min_support <= 30 { expected[2 * 12 + 5] = (3, 27) }
    if min_support <= 80 { expected[2 * 12 + 9] = (2, 33) }
    found = Call(left, right, Settings { ..worked.lenient, min_support }).answers()
    expect List.filled_by(12 * 5, i => (found.shifts[i], found.confidences[i])) == expected
  }
}

fn contrast(pixel: Pixel) -> Int {
  if pixel.at == (11, 2) { 7 } else if pixel.at.1 == 2 { 8 } else { 9 }
}

test "a pixel keeps its answers until more contrast is asked for than it has" {
  var call = worked.call()
  var expected = call.answers()
  call.settings.min_contrast = each(0, 7, 8, 9, 10, 255)
  for pixel in worked.pixels {
    (x, y) = pixel.at
    expect plain.contrast(worked.left, x, y) == contrast(pixel)
    if contrast(pixel) >= call.settings.min_contrast { continue }
    at = worked.index(x, y)
    (expected.shifts[at], expected.confidences[at], expected.distances[at]) = (unknown, 0, 0)
  }

  expect call.answers() == expected
}

test "padding gives no contrast" {
  var call = worked.call()
  var expected = call.answers().shifts
  (call.left, call.right) = (padded(worked.left, 6, 255), padded(worked.right, 6, 255))

  call.settings.min_contrast = 8
  expected[worked.index(11, 2)] = unknown
  expect call.answers().shifts == expected
  expect expected.count(shift => shift != unknown) == 11

  call.settings.min_contrast = 10
  expect call.answers().shifts.all(shift => shift == unknown)
}

// The figures in README.md and FIGURES.md were measured with these, and callers filter by the
// confidences they give.
expect default_settings(64) == Settings {
  shift_count: 64,
  step_penalty: 20,
  jump_penalty: 60,
  min_confidence: 130,
  min_support: 40,
  min_contrast: 9,
}

test workspace_size {
  5, 5, 1        => 1294
  12, 10, 8      => 6672
  14, 6, 5       => 4844
  36, 5, 32      => 10_656
  36, 5, 65_535  => 10_656
  37, 5, 33      => 18_158
  640, 480, 64   => 19_950_056
  1280, 720, 128 => 118_899_944
}

expect workspace_size(65_535, 65_535, 65_535) > 65_531 * 65_531 * 65_531

test "every byte that's asked for is used" {
  // A byte that's never written would keep its junk, and differ between the two runs.
  (picture, settings) = (scenes.dots(each(5, 40), each(5, 8), 1), default_settings(each(3, 33, 99)))
  var a = Call(picture, picture, settings, 0x00), b = Call(picture, picture, settings, 0xff)
  entry = each(Entry.all)
  a.run(entry)
  b.run(entry)
  expect a.workspace == b.workspace and a.shifts == b.shifts and a.confidences == b.confidences
}

test "the spare room in larger buffers is left alone" {
  var call = worked.call()
  call.settings = each(worked.lenient, default_settings(5))
  (bytes, pixels) = (call.workspace.size, call.shifts.size)
  call.workspace += [1, 2]
  call.shifts += [3, 4]
  call.confidences += [5, 6]
  call.distances += [7, 8]
  call.run(each(Entry.all))
  expect call.workspace[bytes..] == [1, 2] and call.shifts[pixels..] == [3, 4]
  expect call.confidences[pixels..] == [5, 6] and call.distances[pixels..] == [7, 8]
}

test "a frame that's all border needs no workspace" {
  (width, height) = each((1, 1), (4, 9), (9, 4))
  expect workspace_size(width, height, 8) == 0
}

// hosts/c/check.c expects the same number from the built library.
test "the plain matcher's fingerprint" {
  var state = 1, left = List<u8>(), fingerprint = 0
  for _ in 0..1200 {
    state = state * 48_271 % 2_147_483_647
    left.push(u8(state % 7))
  }

  right = List.filled_by(1200, i => left[(i + if i % 100 < 20 { 66 } else { 15 + i / 400 }) % 1200])
  found = plain.matches(
    Picture { width: 100, height: 12, pixels: left },
    Picture { width: 100, height: 12, pixels: right },
    Rules { shift_count: 70, step: 12, jump: 60, min_confidence: 1 },
  )

  for pixel in found {
    both = (pixel?.shift else 65_535) * 1000 + (pixel?.confidence else 0)
    fingerprint = (fingerprint * 48_271 + both) % 2_147_483_647
  }

  expect found.count(pixel => pixel is not none) > 300
  expect fingerprint == 215_382_555
}
