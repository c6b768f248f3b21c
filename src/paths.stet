// Favors shifts that agree along straight paths through the image. A shift's cost on a path is its
// pattern's cost, plus a penalty for the cheapest way to arrive at it from the pixel before.
//
// Each pixel lies on four lines: a row, a column and two diagonals. A sweep down the image follows
// each line one way, and a sweep back up follows it the other, which makes eight paths.

import ./grid { Block, Grid, Position, block_size }

// The four penalties of a sweep are added up in one byte, which is what limits each of them.
pub const max_penalty = 63
pub type Penalty = u8 where it <= max_penalty

// What a path pays to change its shift by one pixel, and by more.
pub data Penalties { step: Penalty, jump: Penalty } where step <= jump

// A sweep down takes each row from left to right, and a sweep up from right to left.
pub type Sweep = down | up

pub const lines_per_pixel = 4

// The cost of a shift that's out of view. It's more than any other shift's cost with two jumps
// added, so no path goes through it, and it still leaves room in a byte for its own penalty.
const out_of_view_cost: u8 = 160

// Each line has a slot, with the path's cost for each shift at its latest pixel, less the lowest of
// them. The gaps around slots hold the highest cost, so that the first and last shifts can read two
// neighbors like any other.
const gap_size = block_size

inline fn slot_start(grid: Grid, line: Int) -> Int { gap_size + line * (grid.lanes() + gap_size) }

inline fn line_count(grid: Grid) -> Int { lines_per_pixel * (grid.columns + grid.rows) }

pub inline fn slots_size(grid: Grid) -> Int { slot_start(grid, line_count(grid)) }

pub inline fn scratch_size(grid: Grid) -> Int { lines_per_pixel * grid.lanes() }

// Gets ready for a sweep. A path starts with no preference among the shifts.
pub fn begin_sweep(grid: Grid, edit slots: [u8]) {
  require slots.size == slots_size(grid)

  slots.fill(255)
  for line in 0..line_count(grid) {
    start = slot_start(grid, line)
    slots[start..start + grid.lanes()].fill(0)
  }
}

// Moves the four paths of a sweep on to the pixel (x, y), whose row's patterns are `left` and,
// mirrored, `right`. For each shift, it writes the patterns' cost and the sum of the four
// penalties.
pub inline fn advance(
  grid: Grid,
  penalties: Penalties,
  sweep: Sweep,
  x: Position,
  y: Position,
  left: [u8],
  right: [u8],
  edit slots: [u8],
  edit scratch: [u8],
  edit costs: [u8],
  edit sums: [u8],
) {
  require x < grid.columns, y < grid.rows
  require left.size == 3 * grid.plane_size(), right.size == 3 * grid.plane_size()
  require slots.size == slots_size(grid), scratch.size == scratch_size(grid)
  require costs.size == grid.lanes(), sums.size == grid.lanes()

  lanes = grid.lanes()
  span = grid.columns + grid.rows
  along_row = slot_start(grid, y)
  along_column = slot_start(grid, span + x)
  falling = slot_start(grid, 2 * span + grid.rows + x - y)
  rising = slot_start(grid, 3 * span + x + y)
  starts = [along_row, along_column, falling, rising]

  var lowest = [[u8(255); block_size]; lines_per_pixel]
  for block in 0..grid.blocks {
    at = block * block_size
    cost = block_costs(grid, x, at, left, right)
    var sum = [u8(0); block_size]
    for line in 0..lines_per_pixel {
      penalty = arrival_penalties(slots, starts[line] + at, penalties)
      for k in 0..block_size { scratch[line * lanes + at + k] = cost[k] + penalty[k] }
      for k in 0..block_size { lowest[line][k] = min(lowest[line][k], cost[k] + penalty[k]) }
      for k in 0..block_size { sum[k] += penalty[k] }
    }

    for k in 0..block_size { costs[at + k] = cost[k] }
    for k in 0..block_size { sums[at + k] = sum[k] }
  }

  var floors = [u8(255); lines_per_pixel]
  for line in 0..lines_per_pixel {
    var floor: u8 = 255
    for k in 0..block_size { floor = min(floor, lowest[line][k]) }
    floors[line] = floor
  }

  for block in 0..grid.blocks {
    at = block * block_size
    for line in 0..lines_per_pixel {
      for k in 0..block_size {
        slots[starts[line] + at + k] = scratch[line * lanes + at + k].saturating_sub(floors[line])
      }
    }
  }

  // A path that's heading right sees one more shift at its next pixel. That shift starts level with
  // the best, or else a blank wall would seem to have the shift that came into view first.
  if x + 1 < grid.shift_count {
    match sweep {
      :down => {
        slots[along_row + x + 1] = 0
        slots[falling + x + 1] = 0
      }
      :up => slots[rising + x + 1] = 0
    }
  }
}

// For the block of shifts that starts at `at`, counts the bits in which the patterns differ.
inline fn block_costs(grid: Grid, x: Position, at: Size, left: [u8], right: [u8]) -> Block {
  size = grid.plane_size()
  mirrored = grid.columns - 1 - x + at
  in_view = u8((grid.shifts_in_view(x) - at).clamp(0, block_size))
  (low, middle, high) = (left[x], left[size + x], left[2 * size + x])
  var cost = [u8(0); block_size]
  for k in 0..block_size {
    differences = u8((low ^ right[mirrored + k]).count_ones())
      + u8((middle ^ right[size + mirrored + k]).count_ones())
      + u8((high ^ right[2 * size + mirrored + k]).count_ones())

    cost[k] = if u8(k) < in_view { differences } else { out_of_view_cost }
  }

  cost
}

// For a block of a slot, finds the cheapest of keeping a shift, stepping to it and jumping to it.
inline fn arrival_penalties(slots: [u8], at: Size, penalties: Penalties) -> Block {
  var penalty = [u8(0); block_size]
  for k in 0..block_size {
    neighbor = min(slots[at + k - 1], slots[at + k + 1])
    penalty[k] = min(slots[at + k], min(neighbor, penalties.jump - penalties.step) + penalties.step)
  }

  penalty
}
