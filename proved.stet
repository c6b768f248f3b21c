// What must never happen to the robot. Both calls claim that they write the model's answers, so
// these hold for them too. They'd also catch a mistake that the code and the model share.

import ./src/model { Model, Photo, Scale, neighbor_count }

const unknown_shift = 65_535
const far_distance = 65_535

// What's written for one pixel.
pub spec data Answer { shift: Int, confidence: Int }

// Whether this is the model's answer for its pixel (x, y), which is an image's (x + 2, y + 2).
spec fn Answer.is_given_by(self, model: Model, x: Int, y: Int) -> Bool {
  model.is_answer(x, y, @shift, @confidence)
}

// ---- Shifts and confidences ----

// The images and settings allow just one answer, so what the buffers held can't affect it.
pub proof fn has_one_answer(model: Model, index: Int, a: Answer, b: Answer) {
  require model.min_confidence >= 1
  require model.is_answer_at(index, a.shift, a.confidence),
    model.is_answer_at(index, b.shift, b.confidence)
  claim a == b
}

// Both ends of a match have their whole neighborhoods inside the images.
pub proof fn matches_stay_inside(model: Model, x: Int, y: Int, answer: Answer) {
  require answer.shift != unknown_shift, answer.is_given_by(model, x, y)
  claim model.has_pixel(x, y) and model.has_pixel(x - answer.shift, y)
}

// One point is never seen in two places: no two left pixels match the same right pixel.
pub proof fn no_right_pixel_is_shared(model: Model, right_x: Int, y: Int, a: Answer, b: Answer) {
  require model.min_confidence >= 1
  require a.shift != unknown_shift, a.is_given_by(model, right_x + a.shift, y)
  require b.shift != unknown_shift, b.is_given_by(model, right_x + b.shift, y)
  claim a.shift == b.shift
}

// A confidence is never over 696.
pub proof fn confidence_is_limited(model: Model, x: Int, y: Int, answer: Answer) {
  require has_valid_settings(model), answer.is_given_by(model, x, y)
  claim answer.confidence <= 696

  if answer.shift != unknown_shift {
    matches_stay_inside(model, x, y, answer)
    prove every d in 0..model.shifts_in_view(x) { 0 <= model.total(x, y, d) <= 696 } by {
      prove every dx in -1..2, dy in -1..2 {
        if dx != 0 or dy != 0 { 0 <= model.path(x, y, dx, dy)[d] <= 24 + 63 }
      }
    }
  }
}

// ---- Asking for more or less ----

// Asking for more support or more contrast only turns pixels unknown. It never adds or changes a
// shift, or changes the confidence or the fine shift of one that stays.
pub proof fn asking_more_only_removes(
  model: Model,
  min_support: Int,
  min_contrast: Int,
  x: Int,
  y: Int,
  before: Answer,
  after: Answer,
) {
  spec strict = Model { ..model, min_support, min_contrast }

  require model.min_confidence >= 1, 0 <= model.min_support <= min_support
  require model.min_contrast <= min_contrast
  require before.is_given_by(model, x, y)
  require after.is_given_by(strict, x, y)

  claim after == before or after == Answer { shift: unknown_shift, confidence: 0 }
  claim strict.fine_shift(x, y, after.shift) == model.fine_shift(x, y, after.shift)

  prove every u: Int, v: Int, d: Int { strict.cost(u, v, d) == model.cost(u, v, d) }
  prove every u: Int, d: Int { strict.column_cost(u, y, d) == model.column_cost(u, y, d) }
  prove every d: Int { strict.local_cost(x, y, d) == model.local_cost(x, y, d) }
  prove every d: Int { strict.pair_cost(x, y, d) == model.pair_cost(x, y, d) }
  if after.shift != unknown_shift {
    prove model.has_support(x, y, after.shift)
    prove model.has_contrast(x, y)
    prove after.is_given_by(model, x, y)
  }
}

// A pixel that keeps its shift gains no neighbors when others lose theirs, so it gains no distance.
pub proof fn fewer_shifts_add_no_neighbors(before: [u16], after: [u16], width: Int, center: Int) {
  require after.size == before.size, after.get(center) == before.get(center)
  require every i in 0..after.size { after[i] == before[i] or after[i] == unknown_shift }
  claim neighbor_count(after, width, center) <= neighbor_count(before, width, center)
}

// With neither support nor contrast asked for, a pixel's answer is just what the views make of it.
pub proof fn asking_nothing_removes_nothing(model: Model, x: Int, y: Int, answer: Answer) {
  require model.min_support == 0, model.min_contrast == 0
  claim answer.is_given_by(model, x, y) == model.is_pick(x, y, answer.shift, answer.confidence)
}

// ---- Blank patches and blinded cameras ----

// Where a row is one shade but for the sensor's noise, for seven pixels on each side of the image's
// pixel (x, y), that pixel is unknown. Nothing in the rows around it can lend it a shift.
pub proof fn plain_row_is_unknown(
  model: Model,
  shade: Int,
  noise: Int,
  x: Int,
  y: Int,
  answer: Answer,
) {
  require model.min_contrast > 2 * noise, answer.is_given_by(model, x - 2, y - 2)
  require every u in 0..model.columns + 4 {
    if (u - x).abs() <= 7 { (Int(model.left.at(u, y)) - shade).abs() <= noise }
  }

  claim answer.shift == unknown_shift
}

// If any support is asked for, a pixel whose neighborhood in the left image is all one shade, as in
// an overexposed doorway, is unknown.
pub proof fn blank_patch_is_unknown(model: Model, shade: u8, x: Int, y: Int, answer: Answer) {
  require model.min_support > 0, answer.is_given_by(model, x, y)
  require every u in x..x + 5, v in y..y + 5 { model.left.at(u, v) == shade }
  claim answer.shift == unknown_shift
}

// So a left camera that's covered or blinded, and sees one shade, then gives no depth at all.
pub proof fn blind_left_camera_matches_nothing(model: Model, x: Int, y: Int, answer: Answer) {
  require model.min_support > 0, answer.is_given_by(model, x, y)
  require is_one_shade(model, model.left)
  claim answer.shift == unknown_shift
}

// So does a right camera that sees one shade, whatever support is asked for.
pub proof fn blind_right_camera_matches_nothing(model: Model, x: Int, y: Int, answer: Answer) {
  require has_valid_settings(model),
    is_one_shade(model, model.right),
    answer.is_given_by(model, x, y)
  claim answer.shift == unknown_shift

  if answer.shift != unknown_shift {
    matches_stay_inside(model, x, y, answer)
    prove every dx in -1..2, dy in -1..2 {
      if dx != 0 or dy != 0 { is_flat(model.path(x, y, dx, dy), model.cost(x, y, 0)) }
    } by {
      blank_paths_are_flat(model, x, y, dx, dy)
    }

    prove is_flat(model.left_totals(x, y), 8 * model.cost(x, y, 0))
  }
}

// ---- Distances ----

// A fine shift is within half a pixel of its shift, and among the shifts that its pixel chooses
// from, so it doesn't point outside the right image either.
pub proof fn fine_shift_stays_close(model: Model, x: Int, y: Int, answer: Answer) {
  require answer.shift != unknown_shift, answer.is_given_by(model, x, y)

  spec fine = model.fine_shift(x, y, answer.shift)
  claim (fine - 16 * answer.shift).abs() <= 8
  claim 0 <= fine <= 16 * min(x, model.shift_count - 1)
}

// A measured pixel never reads as unknown. A number of millimeters is within a half of the exact
// distance, or is 1 for less than that, and only what's beyond the largest distance reads as far.
pub proof fn distance_is_true(scale: Scale, fine: Int) {
  require is_valid_scale(scale), fine >= 0

  // The exact distance is dividend / divisor. A divisor of 0 or less is beyond every distance.
  spec dividend = 16 * scale.focal_length * scale.baseline
  spec divisor = 1_000_000 * (fine + scale.shift_correction)
  spec distance = scale.distance(fine)
  claim if distance == far_distance {
    dividend > scale.max_distance * divisor
  } else {
    1 <= distance <= scale.max_distance
      and (2 * (distance * divisor - dividend).abs() <= divisor
        or (distance == 1 and dividend < divisor))
  }
}

// Of two things, the one with the smaller fine shift never reads as the nearer.
pub proof fn farther_never_reads_nearer(scale: Scale, smaller: Int, larger: Int) {
  require is_valid_scale(scale), 0 <= smaller <= larger
  claim scale.distance(smaller) >= scale.distance(larger)
}

// ---- Corrections for drift ----

// With no correction, a distance is that of the fine shift alone.
pub proof fn no_correction_changes_nothing(scale: Scale, fine: Int) {
  require is_valid_scale(scale), scale.shift_correction == 0, fine >= 0
  claim if fine == 0 {
    scale.distance(fine) == far_distance
  } else {
    rounded = (16 * scale.focal_length * scale.baseline + 500_000 * fine) / (1_000_000 * fine)
    scale.distance(fine)
      == if rounded > scale.max_distance { far_distance } else { max(rounded, 1) }
  }
}

// Lowering the correction never brings a thing nearer, even if that takes its shift below 0. So
// raising it never turns an obstacle into far.
pub proof fn lower_correction_never_reads_nearer(scale: Scale, lower: Int, fine: Int) {
  require is_valid_scale(scale), lower <= scale.shift_correction
  claim Scale { ..scale, shift_correction: lower }.distance(fine) >= scale.distance(fine)
}

// ---- Terms and a lemma for the claims above ----

spec fn has_valid_settings(model: Model) -> Bool {
  0 <= model.step_penalty <= model.jump_penalty <= 63 and model.min_confidence >= 1
}

spec fn is_valid_scale(scale: Scale) -> Bool {
  scale.focal_length >= 1 and scale.baseline >= 1 and 1 <= scale.max_distance <= 65_534
}

spec fn is_one_shade(model: Model, photo: Photo) -> Bool {
  every x in 0..model.columns + 4, y in 0..model.rows + 4 { photo.at(x, y) == photo.at(0, 0) }
}

spec fn is_flat(costs: [Int], level: Int) -> Bool {
  every d in 0..costs.size { costs[d] == level }
}

proof fn blank_paths_are_flat(model: Model, x: Int, y: Int, dx: Int, dy: Int) {
  require has_valid_settings(model), is_one_shade(model, model.right), dx != 0 or dy != 0
  decreases 2
    + (if dx > 0 { x } else { model.columns - x })
    + (if dy > 0 { y } else { model.rows - y })
  claim is_flat(model.path(x, y, dx, dy), model.cost(x, y, 0))

  if model.has_pixel(x, y) {
    blank_paths_are_flat(model, x - dx, y - dy, dx, dy)
    before = model.path(x - dx, y - dy, dx, dy)
    prove every d in 0..model.shifts_in_view(x) { model.penalty(before, x, d) == 0 }
    prove every u in 0..model.columns, n in 0..24 { not model.right.is_darker(u, y, n) }
    prove every d in 0..model.shifts_in_view(x) { model.cost(x, y, d) == model.cost(x, y, 0) }
  }
}
