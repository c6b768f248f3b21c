import random
import /tests/plain { Match, Volume }

// Runs one row through both views. `totals` has those of each pixel's shifts that are in view.
fn judge_row(totals: [List<u8>], min_confidence: Confidence) -> List<Match?> {
  grid = Grid(totals.size, 1, totals[totals.size - 1].size)
  zeros = List.filled(grid.lanes(), u8(0))
  var tally = List.filled(tally_size(grid), u8(7))
  var shifts = List.filled(grid.columns, u16(7)), confidences = List.filled(grid.columns, u16(7))
  begin_row(edit tally)
  for x, in_view in reverse totals {
    // The lanes that are out of view get the most tempting total.
    padded = in_view + zeros[in_view.size..]
    observe(grid, x, zeros, padded, zeros, edit tally, edit shifts, edit confidences)
  }

  cross_check(grid, min_confidence, tally, edit shifts, edit confidences)
  List.filled_by(grid.columns, x => {
    if shifts[x] == unknown_shift { return none }
    Match { shift: shifts[x], confidence: confidences[x] }
  })
}

// Judges five pixels with three shifts each, and returns what's reported for the middle one. Its
// totals are `left`, and those of the right pixel at its shift 0 are `left[0]` and then `right`.
fn judge_middle(left: [u8; 3], right: [u8; 2]) -> Match? {
  judge_row([[99], [99, 99], copy left[..], [99, right[0], 99], [99, 99, right[1]]], 10)[2]
}

test "a match needs the minimum lead in both views, and its confidence is the smaller lead" {
  expect judge_middle([5, 50, 15], [50, 40]) == Match { shift: 0, confidence: 10 }
  expect judge_middle([5, 50, 40], [50, 15]) == Match { shift: 0, confidence: 10 }
  expect judge_middle([5, 50, 14], [50, 40]) is none
  expect judge_middle([5, 50, 40], [50, 14]) is none
}

test "a neighboring shift may come close, but may not tie" {
  expect judge_middle([5, 6, 40], [6, 40]) == Match { shift: 0, confidence: 35 }
  expect judge_middle([5, 5, 40], [6, 40]) is none
  expect judge_middle([5, 6, 40], [5, 40]) is none
}

test "a match is dropped if the right view prefers another, even the next one" {
  expect judge_middle([5, 50, 40], [4, 40]) is none
  expect judge_middle([5, 50, 40], [50, 4]) is none
}

test "a winner with no rival isn't reported" {
  expect judge_row([[0], [0, 99], [0, 99]], 1).all(found => found is none)
}

type Side = Int where 1 <= it <= 70
type Spread = Int where 1 <= it <= 256

test "a row's matches are the plain ones" (
  columns: Side,
  shift_count: Side,
  spread: Spread,
  seed: u64,
) {
  var rng = random.new(seed), totals = List<List<u8>>(), volume = Volume()
  for x in 0..columns {
    var in_view = List<u8>()
    for _ in 0..min(x + 1, shift_count) { in_view.push(u8(rng.below(spread))) }
    volume[(x, 0)] = in_view.map(total => Int(total))
    totals.push(in_view)
  }

  min_confidence = each(1, 3)
  expected = List.filled_by(columns, x => plain.reported(volume, x, 0, min_confidence))
  expect judge_row(totals, u16(min_confidence)) == expected
}
