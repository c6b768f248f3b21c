import random
import sim
import /tests/plain { Picture, Volume }
import /tests/scenes

// Returns which of row y's shifts are kept, given each pixel's costs.
fn kept(
  grid: Grid,
  left: Picture,
  costs: Volume,
  y: Int,
  winners: [u16],
  min_support: Support,
) -> List<Bool> {
  // The lanes that are out of view get the most tempting cost.
  var recent = List.filled(recent_size(grid), u8(0))
  var column_costs = List.filled(column_costs_size(grid), u8(0))
  for (u, v), by_shift in costs {
    if (v - 2 - y).abs() > reach { continue }
    start = row_start(grid, v - 2) + (u - 2) * grid.lanes()
    for shift, cost in by_shift { recent[start + shift] = u8(cost) }
  }

  var shifts = copy winners, confidences = List.filled(grid.columns, u16(7))
  pixels = left.pixels[y * left.width..]
  sum_columns(grid, y, recent, edit column_costs)
  drop_unsupported(
    grid,
    min_support,
    pixels,
    left.width,
    column_costs,
    edit shifts,
    edit confidences,
  )
  for x, shift in shifts {
    expect (shift, confidences[x]) == (winners[x], 7)
      or (shift, confidences[x]) == (unknown_shift, 0)
  }

  shifts.map(shift => shift != unknown_shift)
}

fn costs_by(grid: Grid, cost: fn(Int) -> Int) -> Volume {
  var costs = Volume()
  for y in 0..grid.rows {
    for x in 0..grid.columns {
      costs[(x + 2, y + 2)] = List.filled_by(grid.shifts_in_view(x), shift => cost(shift))
    }
  }

  costs
}

type Columns = Int where 3 <= it <= 40
type Rows = Int where 1 <= it <= 8
type Slight = u16 where 1 <= it <= 60

test "a row keeps the shifts that have the plain support" (
  columns: Columns,
  rows: Rows,
  shift_count: Columns,
  min_support: Slight,
  seed: u64,
) {
  (grid, y) = (Grid(columns, rows, shift_count), Sim.below(rows))
  left = scenes.with_glare(scenes.dots(columns + 4, rows + 4, seed), Sim.below(columns), 0)

  // One shift tends to be cheaper, so that its support falls on both sides of the minimum.
  favorite = Sim.below(grid.shift_count)
  var rng = random.new(seed)
  costs = costs_by(grid, shift => rng.below(if shift == favorite { 18 } else { 25 }))
  winners = List.filled_by(columns, x => u16(min(x, favorite)))
  for x, is_kept in kept(grid, left, costs, y, winners, min_support) {
    lead = plain.support(left, costs, x + 2, y + 2, winners[x]) else continue
    expect is_kept == (lead >= min_support)
  }
}

test "a perfect match has the most support, unless all 25 of its pixels are one shade" {
  grid = Grid(3, 1, 3)
  costs = costs_by(grid, shift => if shift == 0 { 0 } else { 24 })
  var left = Picture { width: 7, height: 5, pixels: List.filled(35, u8(9)) }
  expect not kept(grid, left, costs, 0, [0, 0, 0], 1)[2]
  left.pixels[each(0..5) * 7 + each(2..7)] = each(8, 10)
  expect kept(grid, left, costs, 0, [0, 0, 0], 600)[2]
}

test "a match between two shifts counts against a winner at a whole one" {
  // These include the first pair, the last, and the one across a block's edge.
  (winner, lower) = each((20, 0), (20, 31), (20, 38), (20, 17), (20, 22), (0, 31), (39, 0))
  grid = Grid(40, 1, 40)
  costs = costs_by(grid, shift => {
    if shift == winner { 0 } else if lower <= shift <= lower + 1 { 7 } else { 12 }
  })

  // Each local cost is 25 of those, so the winner leads by 175 alone and by 350 - 300 in a pair.
  (left, winners) = (scenes.dots(44, 5, 1), List.filled(39, unknown_shift) + [u16(winner)])
  expect kept(grid, left, costs, 0, winners, 50)[39]
  expect not kept(grid, left, costs, 0, winners, 51)[39]
}
