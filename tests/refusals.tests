// Tests which calls are refused, and why. `Call.refusal` also expects that they write nothing.

import /depth { Problem }
import ./calls { Call, Entry, OwnedImage }
import ./worked

const good = worked.call()

// Returns why a good call is refused after a change. Both entries have to give the same reason.
fn refusal_after(change: fn(edit Call)) -> Problem? {
  var call = copy good
  change(edit call)
  expect call.refusal(:match_frame) == call.refusal(:measure_frame)
  call.refusal(:match_frame)
}

// The same for a change to what only `measure_frame` is given.
fn measuring_refusal_after(change: fn(edit Call)) -> Problem? {
  var call = copy good
  change(edit call)
  call.refusal(:measure_frame)
}

// Each of some numbers outside a range. A narrower type would wrap several of them back into it.
fn outside(lowest: Int, highest: Int) -> Int {
  var numbers: List<Int> = [Int.min_value(), Int.max_value()]
  for gap in [1, 2, 10, 65_536, 1 << 32, 1 << 62] { numbers += [lowest - gap, highest + gap] }
  each(numbers)
}

test "sizes are limited to 16 bits" {
  bad = outside(1, 65_535)
  expect refusal_after(call => { call.width = bad }) == :bad_size
  expect refusal_after(call => { call.height = bad }) == :bad_size
  expect refusal_after(call => { call.settings.shift_count = bad }) == :bad_shift_count
  expect refusal_after(call => { call.settings.min_confidence = bad }) == :bad_min_confidence
}

fn refusal_of_penalties(step: Int, jump: Int) -> Problem? {
  refusal_after(call => {
    (call.settings.step_penalty, call.settings.jump_penalty) = (step, jump)
  })
}

test refusal_of_penalties {
  0, 0     => none
  63, 63   => none
  -1, 5    => :bad_penalties
  6, 5     => :bad_penalties
  5, 64    => :bad_penalties
  261, 261 => :bad_penalties
}

test "the minimum support is from 0 to 600" {
  (bad, limit) = (outside(0, 600), each(0, 600))
  expect refusal_after(call => { call.settings.min_support = bad }) == :bad_min_support
  expect refusal_after(call => { call.settings.min_support = limit }) is none
}

test "the minimum contrast is from 0 to 255" {
  (bad, limit) = (outside(0, 255), each(0, 255))
  expect refusal_after(call => { call.settings.min_contrast = bad }) == :bad_min_contrast
  expect refusal_after(call => { call.settings.min_contrast = limit }) is none
}

test "a focal length is from 1 to 100,000,000" {
  bad = outside(1, 100_000_000)
  expect measuring_refusal_after(call => { call.distance_settings.focal_length = bad })
    == :bad_cameras
}

test "a baseline is from 1 to 10,000,000" {
  bad = outside(1, 10_000_000)
  expect measuring_refusal_after(call => { call.distance_settings.baseline = bad }) == :bad_cameras
}

test "the largest distance is from 1 to 65,534" {
  bad = outside(1, 65_534)
  expect measuring_refusal_after(call => { call.distance_settings.max_distance = bad })
    == :bad_max_distance
}

test "the minimum of neighbors is from 0 to 24" {
  bad = outside(0, 24)
  expect measuring_refusal_after(call => { call.distance_settings.min_neighbors = bad })
    == :bad_min_neighbors
}

test "a correction is from -1,024 to 1,024" {
  bad = outside(-1024, 1024)
  expect measuring_refusal_after(call => { call.distance_settings.shift_correction = bad })
    == :bad_shift_correction
}

test "an image that doesn't hold its rows is refused" {
  (pixels, width) = (good.left.pixels, good.width)
  image = each(
    OwnedImage { pixels: pixels[1..], stride: width },
    OwnedImage { pixels, stride: each(width - 1, width + 1, -width, Int.max_value()) },
  )

  expect refusal_after(call => { call.left = image }) == :bad_image
  expect refusal_after(call => { call.right = image }) == :bad_image
}

test "a short output is refused" {
  short = good.shifts.size - 1
  expect refusal_after(call => call.shifts.truncate(short)) == :output_too_small
  expect refusal_after(call => call.confidences.truncate(short)) == :output_too_small
  expect measuring_refusal_after(call => call.distances.truncate(short)) == :output_too_small
}

test "an undersized workspace is refused with the size that's just enough" {
  needed = depth.workspace_size(good.width, good.height, good.settings.shift_count)
  short = each(0, 1, needed - 1)
  expect refusal_after(call => call.workspace.truncate(short)) == :workspace_too_small(needed)
  expect refusal_after(call => call.workspace.truncate(needed)) is none
}

// Returns an entry's reasons for a refusal, in the order that it has to give them.
fn reasons(entry: Entry) -> List<Problem> {
  of_frame: List<Problem> = [
    :bad_size,
    :bad_shift_count,
    :bad_penalties,
    :bad_min_confidence,
    :bad_min_support,
    :bad_image,
    :output_too_small,
    :workspace_too_small(good.workspace.size),
  ]

  of_distances: List<Problem> = match entry {
    :match_frame => []
    :measure_frame => [:bad_cameras, :bad_max_distance, :bad_min_neighbors, :bad_shift_correction]
  }

  of_frame + of_distances + [Problem.bad_min_contrast]
}

// Gives a call to this entry a reason to be refused.
fn spoil(edit call: Call, entry: Entry, reason: Problem) {
  match reason {
    :bad_size => if each(true, false) { call.height = 0 } else { call.width = 65_536 }
    :bad_shift_count => call.settings.shift_count = 0
    :bad_penalties => call.settings.jump_penalty = 64
    :bad_min_confidence => call.settings.min_confidence = 0
    :bad_min_support => call.settings.min_support = each(-1, 601)
    :bad_image => if each(true, false) { call.right.stride -= 1 } else { call.width += 1 }
    :output_too_small => match entry {
      :match_frame => _ = call.confidences.pop()
      :measure_frame => _ = call.distances.pop()
    }
    :workspace_too_small(needed) => call.workspace.truncate(each(0, needed - 1))
    :bad_cameras => call.distance_settings.baseline = 0
    :bad_max_distance => call.distance_settings.max_distance = 65_535
    :bad_min_neighbors => call.distance_settings.min_neighbors = 25
    :bad_shift_correction => call.distance_settings.shift_correction = 1025
    :bad_min_contrast => call.settings.min_contrast = 256
  }
}

// Adds each reason in turn, from the last to the first, and expects it to outrank all of those so
// far.
fn expect_in_order(take call: Call, entry: Entry, in_order: [Problem]) {
  for _, reason in reverse in_order {
    spoil(edit call, entry, reason)
    expect call.refusal(entry) == reason
  }
}

test "of several reasons for a refusal, the first is given" {
  entry = each(Entry.all)
  expect_in_order(good, entry, reasons(entry))
}

test "a frame that's all border still has its numbers checked" {
  border = Call { ..good, width: 4, workspace: [] }
  expect_in_order(border, :measure_frame, [:bad_cameras, :bad_shift_correction, :bad_min_contrast])

  bad = outside(0, 255)
  expect refusal_after(call => { (call.width, call.settings.min_contrast) = (4, bad) })
    == :bad_min_contrast
}
