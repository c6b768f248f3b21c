// Describes what `advance` does to the bytes of a sweep's state, for one pixel.

part of paths

spec fn start_of(grid: Grid, slot: Int) -> Int { gap_size + slot * (grid.lanes() + gap_size) }

// Where the scratch space has a lane's new cost.
spec fn new_cost_at(line: Int, lane: Int) -> Int {
  (lane / block_size * lines_per_pixel + line) * block_size + lane % block_size
}

// Whether four slots are in order, with a gap on each side of each one.
spec fn are_apart(starts: [Int], lanes: Int, size: Int) -> Bool {
  starts.size == lines_per_pixel
    and 0 < starts[0]
    and starts[0] + lanes < starts[1]
    and starts[1] + lanes < starts[2]
    and starts[2] + lanes < starts[3]
    and starts[3] + lanes < size
}

// Which slot belongs to each of a pixel's four lines.
spec fn slot_of(grid: Grid, line: Int, x: Int, y: Int) -> Int {
  match line {
    0 => y
    1 => grid.rows + x
    2 => grid.columns + 2 * grid.rows + x - y
    else => 2 * (grid.columns + grid.rows) + x + y
  }
}

// How far a sweep moves along each of a pixel's four lines, in columns and in rows.
spec fn heading(sweep: Sweep, line: Int) -> (Int, Int) {
  sign = if sweep is :down { 1 } else { -1 }
  match line {
    0 => (sign, 0)
    1 => (0, sign)
    2 => (sign, sign)
    else => (-sign, sign)
  }
}

// Whether the patterns have three planes for the left row, and three for the right.
spec fn has_both_rows(grid: Grid, patterns: [u8]) -> Bool { patterns.size == 6 * grid.plane_size() }

spec fn lane_cost(grid: Grid, patterns: [u8], x: Int, shift: Int) -> Int {
  opaque

  require has_both_rows(grid, patterns), x < grid.columns, shift >= 0

  if shift > x or shift >= grid.shift_count { return out_of_view_cost }
  differences(grid, patterns, x, shift)
}

// The penalty for the cheapest way to arrive at the shift whose lane is at `at`.
spec fn arrival_penalty(slots: [u8], at: Int, penalties: Penalties) -> Int {
  require 0 < at < slots.size - 1

  min(min(slots[at], penalties.jump), min(slots[at - 1], slots[at + 1]) + penalties.step)
}

// Each lane's cost, once the path in the slot at `start` has moved on to column x.
spec fn new_costs(
  grid: Grid,
  penalties: Penalties,
  x: Int,
  patterns: [u8],
  slots: [u8],
  start: Int,
) -> List<Int> {
  require has_both_rows(grid, patterns), x < grid.columns
  require 0 < start < slots.size - grid.lanes()

  range_list(0, grid.lanes())
    .map(d => lane_cost(grid, patterns, x, d) + arrival_penalty(slots, start + d, penalties))
}

spec fn penalty_sum(slots: [u8], starts: [Int], lane: Int, penalties: Penalties) -> Int {
  require starts.size == lines_per_pixel
  require every line in 0..lines_per_pixel { 0 < starts[line] + lane < slots.size - 1 }

  arrival_penalty(slots, starts[0] + lane, penalties)
    + arrival_penalty(slots, starts[1] + lane, penalties)
    + arrival_penalty(slots, starts[2] + lane, penalties)
    + arrival_penalty(slots, starts[3] + lane, penalties)
}

// Where a pixel's four slots start.
spec fn slot_starts(grid: Grid, x: Int, y: Int) -> List<Int> {
  require 0 <= x < grid.columns, 0 <= y < grid.rows
  claim are_apart(result, grid.lanes(), slots_size(grid))

  range_list(0, lines_per_pixel).map(line => start_of(grid, slot_of(grid, line, x, y)))
}

// Whether a pixel's four slots have moved on to it, and the others are as they were.
spec fn is_advanced(
  grid: Grid,
  penalties: Penalties,
  sweep: Sweep,
  x: Int,
  y: Int,
  patterns: [u8],
  before: [u8],
  after: [u8],
) -> Bool {
  require 0 <= x < grid.columns, 0 <= y < grid.rows, has_both_rows(grid, patterns)
  require before.size == slots_size(grid), after.size >= before.size

  starts = slot_starts(grid, x, y)
  has_moved = every line in 0..lines_per_pixel, d in 0..grid.lanes() {
    path = new_costs(grid, penalties, x, patterns, before, starts[line])
    comes_into_view = heading(sweep, line).0 == 1 and d == x + 1 and d < grid.shift_count
    after[starts[line] + d] == if comes_into_view { 0 } else { path[d] - lowest_of(path) }
  }

  has_moved and every i in 0..before.size {
    is_in_slots(i, starts, grid.lanes()) or after[i] == before[i]
  }
}

spec fn is_in_slots(at: Int, starts: [Int], lanes: Int) -> Bool {
  require starts.size == lines_per_pixel

  any line in 0..lines_per_pixel { starts[line] <= at < starts[line] + lanes }
}
