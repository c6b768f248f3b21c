import sim
import /tests/plain { DistanceRules, Match, Picture, Rules }
import /tests/scenes { Crate }

data Outputs { matches: List<Match?>, distances: List<Int> }

fn outputs(left: Picture, right: Picture, rules: Rules, ruler: Ruler? = none) -> Outputs {
  job = Job {
    grid: Grid(left.width - 4, left.height - 4, rules.shift_count),
    left: Rows { pixels: left.pixels, stride: left.width },
    right: Rows { pixels: right.pixels, stride: right.width },
    penalties: Penalties { step: u8(rules.step), jump: u8(rules.jump) },
    min_confidence: u16(rules.min_confidence),
    min_support: u16(rules.min_support),
    min_contrast: u8(rules.min_contrast),
    ruler,
  }

  size = left.pixels.size
  var workspace = scenes.dots(workspace_size(job.grid), 1, 9).pixels
  var shifts = List.filled(size, unknown_shift), confidences = List.filled(size, u16(0))
  var distances = List.filled(if ruler is none { 0 } else { size }, u16(0))
  run(job, edit workspace, edit shifts, edit confidences, edit distances)
  matches = List.filled_by(size, i => {
    if shifts[i] == unknown_shift { return none }
    Match { shift: shifts[i], confidence: confidences[i] }
  })

  Outputs { matches, distances: distances.map(distance => Int(distance)) }
}

// Expects the plain answers, both with a ruler and without, and returns the matches.
fn checked_matches(
  left: Picture,
  right: Picture,
  rules: Rules,
  shift_correction: Int = 0,
) -> List<Match?> {
  matches = plain.matches(left, right, rules)
  expect outputs(left, right, rules).matches == matches

  (focal_length, baseline, max_distance) = (500_000, 120_000, 65_534)
  more = DistanceRules { focal_length, baseline, max_distance, shift_correction }
  given = Ruler { focal_length, baseline, max_distance, shift_correction }
  expect outputs(left, right, rules, given)
    == Outputs { matches, distances: plain.distances(left, right, rules, more) }
  matches
}

type Width = Int where 5 <= it <= 20
type Height = Int where 5 <= it <= 10
type Shift = Int where 0 <= it <= 9

test "a frame's matches and distances are the plain ones" (
  width: Width,
  height: Height,
  far: Shift,
  near: Shift,
  penalties: Penalties,
  seed: u64,
) {
  crate = Crate { from_x: 9, to_x: 16, from_y: 3, to_y: 8, shift: near }
  (clear, right) = scenes.crate_and_wall(width, height, far, crate, seed, sim.one_of([2, 256]))
  left = scenes.with_glare(clear, Sim.below(20), Sim.below(4))
  rules = Rules {
    shift_count: 1 + Sim.below(20),
    step: penalties.step,
    jump: penalties.jump,
    min_confidence: sim.one_of([1, 20, 130]),
    min_support: sim.one_of([0, 1, 40, Sim.below(300)]),
    min_contrast: sim.one_of([0, 1, 200 + Sim.below(56)]),
  }

  _ = checked_matches(left, right, rules, sim.one_of([0, Sim.below(65) - 32]))
}

test "so are those of shifts on both sides of a block's edge" {
  crate = Crate { from_x: 66, to_x: 82, from_y: 0, to_y: 8, shift: 64 }
  (left, right) = scenes.crate_and_wall(90, 8, 31, crate, 1)
  rules = Rules {
    shift_count: each(32, 33, 64, 65),
    step: 12,
    jump: 60,
    min_confidence: 1,
    min_support: each(0, 40),
  }

  found = checked_matches(left, right, rules)
  expect found.any(pixel => pixel?.shift == 31)
  expect found.any(pixel => pixel?.shift == 64) == (rules.shift_count == 65)
}
