// Shows that observing a row's pixels, and then cross-checking them, gives the model's picks.

part of views

// What both views have kept of a row so far.
pub spec data Row { tally: List<u8>, shifts: List<u16>, rivals: List<u16> }

spec fn Row.fits(self, model: Model, grid: Grid, y: Int) -> Bool {
  model.columns == grid.columns
    and model.shift_count == grid.shift_count
    and 0 <= y < model.rows
    and @shifts.size == grid.columns
    and @rivals.size == grid.columns
}

spec fn Row.has_left_choice(self, model: Model, grid: Grid, x: Int, y: Int) -> Bool {
  require 0 <= x < @shifts.size, x < @rivals.size

  is_choice(model.left_totals(x, y), @shifts[x], left_total_at(grid, @tally, x), @rivals[x])
}

spec fn Row.track(self, grid: Grid, x: Int) -> Track {
  track_at(grid, @tally, grid.columns - 1 - x)
}

// Whether both views have been shown the model's totals for the left pixels from column `from` on.
pub spec fn Row.is_observed(self, model: Model, grid: Grid, from: Int, y: Int) -> Bool {
  opaque

  @fits(model, grid, y) and every x in 0..grid.columns {
    (x < from or @has_left_choice(model, grid, x, y))
      and @track(grid, x) == tracked(model.right_totals(x, y), max(from - x, 0))
  }
}

proof fn observes_another_pixel(model: Model, grid: Grid, x: Int, y: Int, before: Row, after: Row) {
  spec totals = model.left_totals(x, y)

  require model.has_pixel(x, y), before.fits(model, grid, y), after.fits(model, grid, y)
  require before.is_observed(model, grid, x + 1, y), after.has_left_choice(model, grid, x, y)
  require every u in 0..grid.columns {
    was = before.track(grid, u)
    after.track(grid, u)
      == if 0 <= x - u < grid.lanes() { was.next(totals.get(x - u) else Int(absent)) } else { was }
  }

  require every u in x + 1..grid.columns {
    after.shifts[u] == before.shifts[u]
      and after.rivals[u] == before.rivals[u]
      and left_total_at(grid, after.tally, u) == left_total_at(grid, before.tally, u)
  }

  claim after.is_observed(model, grid, x, y)
}

// Whether this is what the cross-check makes of a left pixel's choice and its right pixel's.
spec fn Row.is_verdict(
  self,
  grid: Grid,
  x: Int,
  minimum: Int,
  shift: Int,
  confidence: Int,
) -> Bool {
  require 0 <= x < @shifts.size, x < @rivals.size

  (best, right) = (left_total_at(grid, @tally, x), @track(grid, x - @shifts[x]))
  lead = min(@rivals[x], right.rival) - best
  if best == right.best() and @rivals[x] != absent and right.rival != absent and lead >= minimum {
    shift == @shifts[x] and confidence == lead
  } else {
    shift == unknown_shift and confidence == 0
  }
}

// A choice says all that matters of its totals: which shift beats the rest, and by how much.
proof fn choice_decides(
  totals: [Int],
  winner: Int,
  best: Int,
  rival: Int,
  shift: Int,
  margin: Int,
) {
  require is_choice(totals, winner, best, rival), margin >= 1
  claim beats_all(totals, shift, margin)
    == (shift == winner and rival != absent and best + margin <= rival)
  claim if totals.get(shift) == best and best < rival { shift == winner }
}

proof fn views_pick(model: Model, grid: Grid, x: Int, y: Int, row: Row, shift: Int, margin: Int) {
  require row.fits(model, grid, y), row.is_observed(model, grid, 0, y)
  require 0 <= x < grid.columns, margin >= 1

  spec best = left_total_at(grid, row.tally, x)
  spec right = row.track(grid, x - row.shifts[x])
  claim model.both_views_pick(x, y, shift, margin)
    == (shift == row.shifts[x]
      and best == right.best()
      and row.rivals[x] != absent
      and right.rival != absent
      and best + margin <= min(row.rivals[x], right.rival))

  choice_decides(model.left_totals(x, y), row.shifts[x], best, row.rivals[x], shift, margin)
  if shift == row.shifts[x] {
    totals = model.right_totals(x - shift, y)
    prove every d in 0..totals.size { totals[d] < absent } by {
      prove row.has_left_choice(model, grid, x - shift + d, y)
    }

    track_ends_in_choice(totals)
    choice_decides(totals, leader(totals, 0), right.best(), right.rival, shift, margin)
  }
}

proof fn verdict_is_pick(
  model: Model,
  grid: Grid,
  x: Int,
  y: Int,
  row: Row,
  shift: Int,
  confidence: Int,
) {
  require row.fits(model, grid, y), row.is_observed(model, grid, 0, y), 0 <= x < grid.columns
  require model.min_confidence >= 1,
    row.is_verdict(grid, x, model.min_confidence, shift, confidence)
  claim model.is_pick(x, y, shift, confidence)

  if shift == unknown_shift {
    prove every other in 0..model.shift_count {
      not model.both_views_pick(x, y, other, model.min_confidence)
    } by {
      views_pick(model, grid, x, y, row, other, model.min_confidence)
    }
  } else {
    views_pick(model, grid, x, y, row, shift, confidence)
    views_pick(model, grid, x, y, row, shift, confidence + 1)
  }
}
