import ./tests/plain { Picture, Rules }
import ./tests/scenes { Crate }

fn frame_of(left: Picture, right: Picture) -> Frame {
  Frame {
    width: left.width,
    height: left.height,
    left: Image { pixels: left.pixels, stride: left.width },
    right: Image { pixels: right.pixels, stride: right.width },
  }
}

// The caller's memory. It starts full of junk.
data Buffers { workspace: List<u8>, shifts: List<u16>, confidences: List<u16> }

fn Buffers.new(workspace_size: Int, pixel_count: Int, junk: u8 = 7) -> Buffers {
  Buffers {
    workspace: List.filled(workspace_size, junk),
    shifts: List.filled(pixel_count, u16(junk)),
    confidences: List.filled(pixel_count, u16(junk)),
  }
}

fn Buffers.fill_from(edit self, frame: Frame, settings: Settings) {
  match_frame(frame, settings, edit @workspace, edit @shifts, edit @confidences)
}

fn matched(frame: Frame, settings: Settings, junk: u8 = 7) -> Buffers {
  size = workspace_size(frame.width, frame.height, settings.shift_count)
  var buffers = Buffers(size, frame.width * frame.height, junk)
  buffers.fill_from(frame, settings)
  buffers
}

// Returns why a call is refused, and expects that it wrote nothing.
fn refusal(frame: Frame, settings: Settings, before: Buffers = Buffers(20_000, 120)) -> Problem? {
  var buffers = copy before
  buffers.fill_from(frame, settings) catch problem {
    expect buffers == before
    return problem
  }

  none
}

const picture = scenes.dots(12, 10, 1)
const usual = default_settings(8)

type Length = Int where 1 <= it <= 16
type Padding = Int where 0 <= it <= 3

fn padded(source: Picture, padding: Int) -> List<u8> {
  var pixels = List<u8>()
  for y in 0..source.height {
    if y > 0 { pixels.grow_by(padding, 0xee) }
    pixels.extend(source.pixels[y * source.width..][..source.width])
  }

  pixels
}

test "any small frame gets the plain answers" (
  width: Length,
  height: Length,
  shift_count: Length,
  min_support: u8,
  min_contrast: u8,
  padding: (Padding, Padding),
  junk: u8,
  seed: u64,
) {
  crate = Crate { from_x: 8, to_x: 14, from_y: 3, to_y: 9, shift: 4 }
  (left, right) = scenes.crate_and_wall(width, height, 1, crate, seed)
  (left_pixels, right_pixels) = (padded(left, padding.0), padded(right, padding.1))
  frame = Frame {
    width,
    height,
    left: Image { pixels: left_pixels, stride: width + padding.0 },
    right: Image { pixels: right_pixels, stride: width + padding.1 },
  }

  settings = Settings {
    shift_count,
    step_penalty: 9,
    jump_penalty: 41,
    min_confidence: 50,
    min_support,
    min_contrast,
  }

  found = matched(frame, settings, junk)
  rules = Rules { shift_count, step: 9, jump: 41, min_confidence: 50, min_support, min_contrast }
  expected = plain.matches(left, right, rules)
  expect found.shifts == expected.map(pixel => u16(pixel?.shift else 65_535))
  expect found.confidences == expected.map(pixel => u16(pixel?.confidence else 0))
}

test "a shift stays, with its confidence, until more support is asked for than it has" {
  left = scenes.digits([
    "98796170732117",
    "11930062054035",
    "44286212113066",
    "34622736469073",
    "46485722184790",
    "81550782478205",
  ])
  right = scenes.digits([
    "79617099768980",
    "93006212420715",
    "28621231617092",
    "62273626958348",
    "48572237244063",
    "55078262678660",
  ])

  // Both views pick shift 2 in columns 4 to 11 of rows 2 and 3, and nothing elsewhere.
  confidences = [[129, 108, 69, 79, 5, 22, 50, 14], [170, 150, 138, 97, 84, 71, 63, 5]]
  supports = [[338, 289, 221, 169, 142, 63, 15, -25], [342, 291, 224, 171, 143, 62, 10, -30]]
  for min_support in 0..=600 {
    var expected = List.filled(14 * 6, (unknown, u16(0)))
    for row in 0..2 {
      for column in 0..8 {
        if min_support == 0 or supports[row][column] >= min_support {
          expected[(row + 2) * 14 + column + 4] = (2, u16(confidences[row][column]))
        }
      }
    }

    settings = Settings { ..default_settings(5), min_confidence: 1, min_support, min_contrast: 0 }
    found = matched(frame_of(left, right), settings)
    expect List.filled_by(14 * 6, i => (found.shifts[i], found.confidences[i])) == expected
  }
}

test "an undersized workspace is refused with the size that's just enough" {
  frame = frame_of(picture, picture)
  needed = workspace_size(12, 10, 8)
  short = Buffers(each(0, 1, needed - 1), 120)
  expect refusal(frame, usual, short) == :workspace_too_small(needed)
  expect refusal(frame, usual, Buffers(needed, 120)) is none
}

// README.md's figures were measured with these, and callers filter by the confidences they give.
expect default_settings(64) == Settings {
  shift_count: 64,
  step_penalty: 20,
  jump_penalty: 60,
  min_confidence: 130,
  min_support: 40,
  min_contrast: 9,
}

test workspace_size {
  5, 5, 1        => 1294
  36, 5, 32      => 10_656
  36, 5, 65_535  => 10_656
  37, 5, 33      => 18_158
  640, 480, 64   => 19_950_056
  1280, 720, 128 => 118_899_944
}

test "every byte that's asked for is used" {
  // A byte that's never written would keep its junk, and differ between the two runs.
  source = scenes.dots(each(5, 40), each(5, 8), 1)
  (frame, settings) = (frame_of(source, source), default_settings(each(3, 33, 99)))
  expect matched(frame, settings, 0x00) == matched(frame, settings, 0xff)
}

test "the spare room in larger buffers is left alone" {
  needed = workspace_size(12, 10, 8)
  var buffers = Buffers(needed + 2, 122)
  buffers.fill_from(frame_of(picture, picture), usual)
  expect buffers.workspace[needed..] == [7, 7]
  expect buffers.shifts[120..] == [7, 7] and buffers.confidences[120..] == [7, 7]
}

test "sizes are limited to 16 bits" {
  frame = frame_of(picture, picture)
  bad = each(Int.min_value(), -1, 0, 65_536, Int.max_value())
  expect refusal(Frame { ..frame, width: bad }, usual) == :bad_size
  expect refusal(Frame { ..frame, height: bad }, usual) == :bad_size
  expect refusal(frame, Settings { ..usual, shift_count: bad }) == :bad_shift_count
  expect refusal(frame, Settings { ..usual, min_confidence: bad }) == :bad_min_confidence
  expect workspace_size(65_535, 65_535, 65_535) > 65_531 * 65_531 * 65_531
}

test "penalties have to be in order and in range" {
  frame = frame_of(picture, picture)
  (step_penalty, jump_penalty) = each((-1, 5), (6, 5), (5, 64), (261, 261))
  expect refusal(frame, Settings { ..usual, step_penalty, jump_penalty }) == :bad_penalties
  expect refusal(frame, Settings { ..usual, step_penalty: 0, jump_penalty: 0 }) is none
  expect refusal(frame, Settings { ..usual, step_penalty: 63, jump_penalty: 63 }) is none
}

test "the minimum support is from 0 to 600" {
  frame = frame_of(picture, picture)
  bad = each(Int.min_value(), -1, 601, 65_576, Int.max_value())
  expect refusal(frame, Settings { ..usual, min_support: bad }) == :bad_min_support
  expect refusal(frame, Settings { ..usual, min_support: each(0, 600) }) is none
}

test "the minimum contrast is from 0 to 255" {
  frame = frame_of(picture, picture)
  bad = each(Int.min_value(), -1, 256, 265, Int.max_value())
  expect refusal(frame, Settings { ..usual, min_contrast: bad }) == :bad_min_contrast
  expect refusal(Frame { ..frame, width: 4 }, Settings { ..usual, min_contrast: bad })
    == :bad_min_contrast
  expect refusal(frame, Settings { ..usual, min_contrast: each(0, 255) }) is none
}

test "an image that doesn't hold its rows is refused" {
  frame = frame_of(picture, picture)
  (size, stride) = each((119, 12), (120, 11), (120, 13), (120, -12), (120, Int.max_value()))
  image = Image { pixels: picture.pixels[..size], stride }
  expect refusal(Frame { ..frame, left: image }, usual) == :bad_image
  expect refusal(Frame { ..frame, right: image }, usual) == :bad_image
}

test "a short output is refused" {
  frame = frame_of(picture, picture)
  (enough, short) = (Buffers(20_000, 120), List.filled(119, u16(7)))
  expect refusal(frame, usual, Buffers { ..enough, shifts: short }) == :output_too_small
  expect refusal(frame, usual, Buffers { ..enough, confidences: short }) == :output_too_small
}

test "of several reasons for a refusal, the first is given" {
  reasons: List<Problem> = [
    :bad_size,
    :bad_shift_count,
    :bad_penalties,
    :bad_min_confidence,
    :bad_min_support,
    :bad_image,
    :output_too_small,
    :workspace_too_small(6672),
    :bad_min_contrast,
  ]

  // The call has this reason and all of the later ones.
  first = each(0..9)
  var frame = frame_of(picture, picture), settings = Settings { ..usual, min_contrast: 256 }
  if first <= 0 { frame.height = 0 }
  if first <= 1 { settings.shift_count = 0 }
  if first <= 2 { settings.jump_penalty = 64 }
  if first <= 3 { settings.min_confidence = 0 }
  if first <= 4 { settings.min_support = each(-1, 601) }
  if first <= 5 { frame.right.stride = 11 }
  buffers =
    Buffers(if first <= 7 { each(0, 6671) } else { 6672 }, if first <= 6 { 119 } else { 120 })
  expect refusal(frame, settings, buffers) == reasons[first]
}

test "a frame that's all border needs no workspace" {
  (width, height) = each((1, 1), (4, 9), (9, 4))
  expect workspace_size(width, height, 8) == 0
}

// hosts/c/check.c expects the same number from the built library.
test "the plain matcher's fingerprint" {
  var state = 1, left = List<u8>(), fingerprint = 0
  for _ in 0..1200 {
    state = state * 48_271 % 2_147_483_647
    left.push(u8(state % 7))
  }

  right = List.filled_by(1200, i => left[(i + if i % 100 < 20 { 66 } else { 15 + i / 400 }) % 1200])
  found = plain.matches(
    Picture { width: 100, height: 12, pixels: left },
    Picture { width: 100, height: 12, pixels: right },
    Rules { shift_count: 70, step: 12, jump: 60, min_confidence: 1 },
  )

  for pixel in found {
    both = (pixel?.shift else 65_535) * 1000 + (pixel?.confidence else 0)
    fingerprint = (fingerprint * 48_271 + both) % 2_147_483_647
  }

  expect found.count(pixel => pixel is not none) > 300
  expect fingerprint == 215_382_555
}
