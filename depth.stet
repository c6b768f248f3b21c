// Finds how far each pixel of a left image is shifted in a right image, by semi-global matching,
// and from that how far away it is.
//
// Every number that comes from the caller is a plain Int, and is checked here, so that a bad one is
// a Problem that C can handle and not a stopped call.

must not panic

import ./src/census { radius }
import ./src/grid { Grid, Side }
import ./src/matcher { Job, Rows }
import ./src/model { Model, Photo, Scale, neighbor_count }
import ./src/neighbors { NeighborCount }
import ./src/paths { Penalties }
import ./src/ruler { Baseline, Correction, FocalLength, Millimeters, Ruler }
import ./src/support
import ./src/views

// The shift of a pixel that's hidden, ambiguous, plain or within two pixels of an edge. Its
// confidence is 0.
export const unknown: u16 = views.unknown_shift

// The distance of a pixel that has no shift, or too few neighbors.
export const unknown_distance: u16 = ruler.unknown_distance

// The distance of a pixel that's beyond max_distance, or whose corrected fine shift is 0 or less.
export const far_distance: u16 = ruler.far_distance

// An 8-bit grayscale image, whose rows start `stride` bytes apart. The last row needs no padding.
pub data Image { pixels: [u8], stride: Int }

// Two images of one size, aligned so that each point of the scene is on the same row in both.
pub data Frame { width: Int, height: Int, left: Image, right: Image }

pub data Settings {
  // Shifts from 0 to shift_count - 1 are tried. From 1 to 65,535.
  shift_count: Int,
  // What a path pays to change its shift by one pixel. From 0 to jump_penalty.
  step_penalty: Int,
  // What a path pays to change its shift by more. At most 63.
  jump_penalty: Int,
  // The lead in summed cost that a shift needs over the alternatives. From 1 to 65,535.
  min_confidence: Int,
  // The lead that a shift needs in its patterns' cost alone, summed over the 5 by 5 pixels around
  // its own, over both whole shifts and those between. From 0 to 600. With 0, a shift needs none.
  min_support: Int,
  // The gray levels that a pixel needs between the brightest and the darkest of the 15 left pixels
  // of its row that are centered on it. From 0 to 255. With 0, a plain rope can read as the wall.
  min_contrast: Int,
}

pub data DistanceSettings {
  // In thousandths of a pixel. From 1 to 100,000,000.
  focal_length: Int,
  // The micrometers between the cameras. From 1 to 10,000,000.
  baseline: Int,
  // The most millimeters that are reported. Anything beyond is far. From 1 to 65,534.
  max_distance: Int,
  // For a pixel to get a distance, this many others of the 5 by 5 around it need a shift within 1
  // of its own. From 0 to 24.
  min_neighbors: Int,
  // The sixteenths of a pixel to add to each shift when its distance is worked out. It's negative
  // for cameras that have drifted to see too much shift. From -1,024 to 1,024.
  shift_correction: Int,
}

// Why a call was refused. If several apply, it's the first of them.
pub type Problem =
  // The width or the height isn't from 1 to 65,535.
  | bad_size
  | bad_shift_count
  | bad_penalties
  | bad_min_confidence
  | bad_min_support
  // An image's stride is less than the width, or it has too few bytes for its rows.
  | bad_image
  // The shifts, the confidences or the distances have fewer than width * height items.
  | output_too_small
  // Holds the exact number of bytes that's needed.
  | workspace_too_small(Int)
  // The focal length or the baseline is out of range.
  | bad_cameras
  | bad_max_distance
  | bad_min_neighbors
  | bad_shift_correction
  | bad_min_contrast

// Returns settings that suit most scenes.
export fn default_settings(shift_count: Int) -> Settings {
  Settings {
    shift_count,
    step_penalty: 20,
    jump_penalty: 60,
    min_confidence: 130,
    min_support: 40,
    min_contrast: 9,
  }
}

// Returns settings for measuring with these cameras that suit most scenes.
export fn default_distance_settings(focal_length: Int, baseline: Int) -> DistanceSettings {
  DistanceSettings {
    focal_length,
    baseline,
    max_distance: 20_000,
    min_neighbors: 6,
    shift_correction: 0,
  }
}

// Returns the exact number of bytes of workspace that `match_frame` or `measure_frame` needs.
export fn workspace_size(width: Int, height: Int, shift_count: Int) -> Int fails Problem {
  claim if size_problem(width, height, shift_count) is some(first) {
    fails first
  } else {
    succeeds and result == bytes_needed(width, height, shift_count)
  }

  grid = inner_grid(width, height, shift_count) else return 0
  matcher.workspace_size(grid)
}

// Writes the shift and confidence of the left pixel (x, y) at y * width + x. A shift says that the
// pixel matches the right pixel (x - shift, y). The workspace may hold anything, at any alignment.
// A call that's refused writes nothing.
export fn match_frame(
  frame: Frame,
  settings: Settings,
  edit workspace: [u8],
  edit shifts: [u16],
  edit confidences: [u16],
) fails Problem {
  // No frame crashes or hangs the daemon, and no sum overflows.
  claim never panics
  claim terminates
  claim never allocates

  // A call is refused exactly when it has a problem, and is told the first that it has.
  claim if first_problem(frame, settings, none, workspace.size, min(shifts.size, confidences.size))
      is some(first) {
    fails first
  } else {
    succeeds
  }

  claim if fails {
    workspace == old workspace and shifts == old shifts and confidences == old confidences
  }

  // Spare room in the buffers is left as it was.
  claim if succeeds {
    used = bytes_needed(frame.width, frame.height, settings.shift_count)
    pixels = frame.width * frame.height
    workspace[used..] == (old workspace)[used..]
      and shifts[pixels..] == (old shifts)[pixels..]
      and confidences[pixels..] == (old confidences)[pixels..]
  }

  // A pixel gets a shift exactly when that clearly beats the alternatives in both views and has
  // the support and contrast asked for, as src/model.stet defines them. Its confidence is the
  // smaller of its two leads.
  claim if succeeds {
    every i in 0..frame.width * frame.height {
      model_of(frame, settings).is_answer_at(i, shifts[i], confidences[i])
    }
  }

  // No match points outside the right image, and none has less than the minimum confidence.
  claim if succeeds {
    every i in 0..frame.width * frame.height {
      is_sound(shifts[i], confidences[i], i % frame.width, settings)
    }
  } by {
    answer_is_sound(frame, settings, i, shifts[i], confidences[i])
  }

  output_size = min(shifts.size, confidences.size)
  accepted = checked_job(frame, settings, none, workspace.size, output_size)

  pixel_count = frame.width * frame.height
  shifts[..pixel_count].fill(unknown)
  confidences[..pixel_count].fill(0)
  job = accepted else return
  var no_distances: [u16; 0] = []
  matcher.run(
    job,
    edit workspace,
    edit shifts[..pixel_count],
    edit confidences[..pixel_count],
    edit no_distances,
  )
}

// Does all that `match_frame` does, in a workspace of the same size, and also writes each pixel's
// distance at y * width + x. That's in millimeters, or else `unknown_distance` or `far_distance`.
export fn measure_frame(
  frame: Frame,
  settings: Settings,
  distance_settings: DistanceSettings,
  edit workspace: [u8],
  edit shifts: [u16],
  edit confidences: [u16],
  edit distances: [u16],
) fails Problem {
  claim never panics
  claim terminates
  claim never allocates

  // A call is refused exactly when it has a problem, and is told the first that it has.
  claim if first_problem(
    frame,
    settings,
    distance_settings,
    workspace.size,
    min(min(shifts.size, confidences.size), distances.size),
  ) is some(first) {
    fails first
  } else {
    succeeds
  }

  claim if fails {
    workspace == old workspace
      and shifts == old shifts
      and confidences == old confidences
      and distances == old distances
  }

  // Spare room in the buffers is left as it was.
  claim if succeeds {
    used = bytes_needed(frame.width, frame.height, settings.shift_count)
    pixels = frame.width * frame.height
    workspace[used..] == (old workspace)[used..]
      and shifts[pixels..] == (old shifts)[pixels..]
      and confidences[pixels..] == (old confidences)[pixels..]
      and distances[pixels..] == (old distances)[pixels..]
  }

  // The shifts and confidences are those of `match_frame`, since the model has just one answer.
  claim if succeeds {
    every i in 0..frame.width * frame.height {
      model_of(frame, settings).is_answer_at(i, shifts[i], confidences[i])
    }
  }

  // No match points outside the right image, and none has less than the minimum confidence.
  claim if succeeds {
    every i in 0..frame.width * frame.height {
      is_sound(shifts[i], confidences[i], i % frame.width, settings)
    }
  } by {
    answer_is_sound(frame, settings, i, shifts[i], confidences[i])
  }

  // A distance is unknown exactly when its pixel has no shift or too few neighbors. Any other is
  // the one that src/model.stet defines.
  claim if succeeds {
    pixels = frame.width * frame.height
    every i in 0..pixels {
      is_lone = neighbor_count(shifts[..pixels], frame.width, i) < distance_settings.min_neighbors
      if shifts[i] == unknown or is_lone {
        distances[i] == 0
      } else {
        distances[i] != 0
          and distances[i]
            == model_of(frame, settings).distance_at(scale_of(distance_settings), i, shifts[i])
      }
    }
  }

  output_size = min(min(shifts.size, confidences.size), distances.size)
  accepted = checked_job(frame, settings, distance_settings, workspace.size, output_size)

  pixel_count = frame.width * frame.height
  shifts[..pixel_count].fill(unknown)
  confidences[..pixel_count].fill(0)
  distances[..pixel_count].fill(unknown_distance)
  job = accepted else return
  matcher.run(
    job,
    edit workspace,
    edit shifts[..pixel_count],
    edit confidences[..pixel_count],
    edit distances[..pixel_count],
  )

  // Each pixel that has a shift has its whole neighborhood inside the frame.
  spec margin = neighbors.margin(frame.width)
  prove every i in 0..pixel_count {
    shifts[i] == unknown or margin <= i < pixel_count - margin
  } by {
    prove job.model().is_answer_at(i, shifts[i], confidences[i])
    prove shifts[i] == unknown
      or job.model().has_pixel(i % frame.width - radius, i / frame.width - radius)
  }

  neighbors.drop_lone(
    frame.width,
    NeighborCount(distance_settings.min_neighbors),
    shifts[..pixel_count],
    edit distances[..pixel_count],
  )
}

// Makes all of a call's checks, in the order of their Problems, given the sizes of its workspace
// and its smallest output. A call that only matches has no `distance_settings`. Returns none if the
// frame is all border.
fn checked_job(
  frame: Frame,
  settings: Settings,
  distance_settings: DistanceSettings?,
  room: Size,
  output_size: Size,
) -> Job? fails Problem {
  needed = workspace_size(frame.width, frame.height, settings.shift_count)
  (step, jump) = (settings.step_penalty, settings.jump_penalty)
  if not 0 <= step <= jump <= paths.max_penalty { fail :bad_penalties }
  if not 1 <= settings.min_confidence <= 65_535 { fail :bad_min_confidence }
  if not 0 <= settings.min_support <= support.max_support { fail :bad_min_support }
  if not frame.left.holds(frame.width, frame.height) { fail :bad_image }
  if not frame.right.holds(frame.width, frame.height) { fail :bad_image }
  if output_size < frame.width * frame.height { fail :output_too_small }
  if room < needed { fail :workspace_too_small(needed) }
  given: Ruler? = if distance_settings is some(unchecked) { checked_ruler(unchecked) } else { none }
  min_contrast = u8.of(settings.min_contrast) else fail :bad_min_contrast

  Job {
    grid: try inner_grid(frame.width, frame.height, settings.shift_count),
    left: Rows { pixels: frame.left.pixels, stride: frame.left.stride },
    right: Rows { pixels: frame.right.pixels, stride: frame.right.stride },
    penalties: Penalties { step: u8(step), jump: u8(jump) },
    min_confidence: u16(settings.min_confidence),
    min_support: u16(settings.min_support),
    min_contrast,
    ruler: given,
  }
}

fn checked_ruler(settings: DistanceSettings) -> Ruler fails Problem {
  focal_length = FocalLength.of(settings.focal_length) else fail :bad_cameras
  baseline = Baseline.of(settings.baseline) else fail :bad_cameras
  max_distance = Millimeters.of(settings.max_distance) else fail :bad_max_distance
  if NeighborCount.of(settings.min_neighbors) is none { fail :bad_min_neighbors }
  shift_correction = Correction.of(settings.shift_correction) else fail :bad_shift_correction
  Ruler { focal_length, baseline, max_distance, shift_correction }
}

// Returns the pixels that have a pattern, or none if the frame is all border.
fn inner_grid(width: Int, height: Int, shift_count: Int) -> Grid? fails Problem {
  if Side.of(width) is none or Side.of(height) is none { fail :bad_size }
  count = Side.of(shift_count) else fail :bad_shift_count
  Grid(try Side.of(width - 2 * radius), try Side.of(height - 2 * radius), count)
}

fn Image.holds(self, width: Side, height: Side) -> Bool {
  @stride >= width and i128(height - 1) * i128(@stride) + i128(width) <= i128(@pixels.size)
}

// The model leaves out the two pixels at each edge, and the shifts that can't fit between them.
spec fn model_of(frame: Frame, settings: Settings) -> Model {
  Model {
    left: Photo { pixels: frame.left.pixels, stride: frame.left.stride },
    right: Photo { pixels: frame.right.pixels, stride: frame.right.stride },
    columns: frame.width - 4,
    rows: frame.height - 4,
    shift_count: min(settings.shift_count, frame.width - 4),
    step_penalty: settings.step_penalty,
    jump_penalty: settings.jump_penalty,
    min_confidence: settings.min_confidence,
    min_support: settings.min_support,
    min_contrast: settings.min_contrast,
  }
}

// Whether a pixel in column x is unknown, or has a confident match inside the right image. The
// model's answer implies this, but a reader can check it without reading the model.
spec fn is_sound(shift: Int, confidence: Int, x: Int, settings: Settings) -> Bool {
  if shift == 65_535 { return confidence == 0 }
  shift <= x and shift < settings.shift_count and confidence >= settings.min_confidence
}

proof fn answer_is_sound(
  frame: Frame,
  settings: Settings,
  index: Int,
  shift: Int,
  confidence: Int,
) {
  require model_of(frame, settings).is_answer_at(index, shift, confidence)
  claim is_sound(shift, confidence, index % frame.width, settings)
}

spec fn scale_of(settings: DistanceSettings) -> Scale {
  Scale {
    focal_length: settings.focal_length,
    baseline: settings.baseline,
    max_distance: settings.max_distance,
    shift_correction: settings.shift_correction,
  }
}

// The size that README.md gives. It's written out in numbers, and takes nothing from the code that
// lays out the workspace, so that a slip there can't change both.
spec fn bytes_needed(width: Int, height: Int, shift_count: Int) -> Int {
  (columns, rows) = (width - 4, height - 4)
  if columns < 1 or rows < 1 { return 0 }
  lanes = (min(shift_count, columns) + 31) / 32 * 32
  (rows + min(rows, 5) + 1) * columns * lanes
    + 3 * (columns + rows) * (lanes + 32)
    + 14 * columns
    + 24 * lanes
    + 32
}

spec fn size_problem(width: Int, height: Int, shift_count: Int) -> Problem? {
  if not (1 <= width <= 65_535 and 1 <= height <= 65_535) { return :bad_size }
  if not 1 <= shift_count <= 65_535 { return :bad_shift_count }
  none
}

// Looks for each Problem, in the order that they're declared.
spec fn first_problem(
  frame: Frame,
  settings: Settings,
  distance_settings: DistanceSettings?,
  room: Int,
  output_size: Int,
) -> Problem? {
  (width, height) = (frame.width, frame.height)
  if size_problem(width, height, settings.shift_count) is some(problem) { return problem }
  if not 0 <= settings.step_penalty <= settings.jump_penalty <= 63 { return :bad_penalties }
  if not 1 <= settings.min_confidence <= 65_535 { return :bad_min_confidence }
  if not 0 <= settings.min_support <= 600 { return :bad_min_support }
  if not is_whole(frame.left, width, height) { return :bad_image }
  if not is_whole(frame.right, width, height) { return :bad_image }
  if output_size < width * height { return :output_too_small }
  needed = bytes_needed(width, height, settings.shift_count)
  if room < needed { return :workspace_too_small(needed) }
  if distance_settings is some(given) {
    if not 1 <= given.focal_length <= 100_000_000 { return :bad_cameras }
    if not 1 <= given.baseline <= 10_000_000 { return :bad_cameras }
    if not 1 <= given.max_distance <= 65_534 { return :bad_max_distance }
    if not 0 <= given.min_neighbors <= 24 { return :bad_min_neighbors }
    if not -1024 <= given.shift_correction <= 1024 { return :bad_shift_correction }
  }

  if not 0 <= settings.min_contrast <= 255 { return :bad_min_contrast }
  none
}

spec fn is_whole(image: Image, width: Int, height: Int) -> Bool {
  image.stride >= width and image.pixels.size >= (height - 1) * image.stride + width
}
