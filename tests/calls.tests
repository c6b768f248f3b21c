// A call to the library, with all of the memory that its caller would own.

import /depth { DistanceSettings, Frame, Image, Problem, Settings }
import ./plain { Picture }

pub type Entry = match_frame | measure_frame

pub data OwnedImage { pixels: List<u8>, stride: Int }

pub data Call {
  width: Int,
  height: Int,
  left: OwnedImage,
  right: OwnedImage,
  settings: Settings,
  distance_settings: DistanceSettings,
  workspace: List<u8>,
  shifts: List<u16>,
  confidences: List<u16>,
  distances: List<u16>,
}

pub const usual_junk: u8 = 7

// The buffers are just large enough, and start full of junk.
pub fn Call.new(left: Picture, right: Picture, settings: Settings, junk: u8 = usual_junk) -> Call {
  output = List.filled(left.pixels.size, u16(junk))
  size = depth.workspace_size(left.width, left.height, settings.shift_count)
  Call {
    width: left.width,
    height: left.height,
    left: padded(left, 0, 0),
    right: padded(right, 0, 0),
    settings,
    distance_settings: depth.default_distance_settings(100_000, 50_000),
    workspace: List.filled(size, junk),
    shifts: output,
    confidences: output,
    distances: output,
  }
}

// An image with `padding` bytes of one shade between its rows.
pub fn padded(picture: Picture, padding: Int, shade: u8) -> OwnedImage {
  var pixels = List<u8>()
  for y in 0..picture.height {
    if y > 0 { pixels.grow_by(padding, shade) }
    pixels.extend(picture.pixels[y * picture.width..][..picture.width])
  }

  OwnedImage { pixels, stride: picture.width + padding }
}

pub fn Call.run(edit self, entry: Entry) {
  frame = Frame {
    width: @width,
    height: @height,
    left: Image { pixels: @left.pixels, stride: @left.stride },
    right: Image { pixels: @right.pixels, stride: @right.stride },
  }

  match entry {
    :match_frame =>
      depth.match_frame(frame, @settings, edit @workspace, edit @shifts, edit @confidences)
    :measure_frame => depth.measure_frame(
      frame,
      @settings,
      @distance_settings,
      edit @workspace,
      edit @shifts,
      edit @confidences,
      edit @distances,
    )
  }
}

pub data Answers { shifts: List<Int>, confidences: List<Int>, distances: List<Int> }

// Returns what measuring writes, and expects the same shifts and confidences from matching.
pub fn Call.answers(self) -> Answers {
  var measured = copy self, matched = copy self
  measured.run(:measure_frame)
  matched.run(:match_frame)
  expect measured.shifts == matched.shifts and measured.confidences == matched.confidences
  Answers {
    shifts: measured.shifts.map(shift => Int(shift)),
    confidences: measured.confidences.map(confidence => Int(confidence)),
    distances: measured.distances.map(distance => Int(distance)),
  }
}

// Returns why the call is refused, and expects that it wrote nothing.
pub fn Call.refusal(self, entry: Entry) -> Problem? {
  var call = copy self
  call.run(entry) catch problem {
    expect call == self
    return problem
  }

  none
}
