// Favors shifts that agree along straight paths through the image. A shift's cost on a path is its
// pattern's cost, plus a penalty for the cheapest way to arrive at it from the pixel before.
//
// Each pixel lies on four lines: a row, a column and two diagonals. A sweep down the image follows
// each line one way, and a sweep back up follows it the other, which makes eight paths.

import ./grid { Block, Grid, Position, block_size, load_block, store_block }

// The four penalties of a sweep are added up in one byte, which is what limits each of them.
pub const max_penalty = 63
pub type Penalty = u8 where it <= max_penalty

// What a path pays to change its shift by one pixel, and by more.
pub data Penalties { step: Penalty, jump: Penalty } where step <= jump

// A sweep down takes each row from left to right, and a sweep up from right to left.
pub type Sweep = down | up

pub const lines_per_pixel = 4

// The cost of a shift that's out of view. It's more than any other shift's cost with two jumps
// added, so no path goes through it, and it still leaves room in a byte for its own penalty.
const out_of_view_cost: u8 = 160

// Each line has a slot, with the path's cost for each shift at its latest pixel, less the lowest of
// them. The gaps around slots hold the highest cost, so that the first and last shifts can read two
// neighbors like any other.
const gap_size = block_size

inline fn slot_start(grid: Grid, line: Int) -> Int { gap_size + line * (grid.lanes() + gap_size) }

inline fn line_count(grid: Grid) -> Int { lines_per_pixel * (grid.columns + grid.rows) }

// A sweep's state has the slots, and then scratch space for the current pixel. That has a plane for
// each line's new costs, one for the patterns' costs, and one for the sums of the four penalties.
const costs_plane = lines_per_pixel
const sums_plane = costs_plane + 1

inline fn slots_size(grid: Grid) -> Int { slot_start(grid, line_count(grid)) }

inline fn scratch_size(grid: Grid) -> Int { (sums_plane + 1) * grid.lanes() }

pub inline fn state_size(grid: Grid) -> Int { slots_size(grid) + scratch_size(grid) }

// For each shift of the latest pixel, the number of bits in which its patterns differ.
pub inline fn costs(grid: Grid, state: [u8]) -> [u8] {
  state[slots_size(grid) + costs_plane * grid.lanes()..][..grid.lanes()]
}

// For each shift of the latest pixel, the sum of its penalties on the sweep's four paths.
pub inline fn sums(grid: Grid, state: [u8]) -> [u8] {
  state[slots_size(grid) + sums_plane * grid.lanes()..][..grid.lanes()]
}

// Gets ready for a sweep. A path starts with no preference among the shifts.
pub fn begin_sweep(grid: Grid, edit state: [u8]) {
  require state.size == state_size(grid)

  state.fill(255)
  for line in 0..line_count(grid) {
    start = slot_start(grid, line)
    state[start..start + grid.lanes()].fill(0)
  }
}

// Moves the four paths of a sweep on to the pixel (x, y). `patterns` has those of the left row, and
// then those of the right row, mirrored.
pub inline fn advance(
  grid: Grid,
  penalties: Penalties,
  sweep: Sweep,
  x: Position,
  y: Position,
  patterns: [u8],
  edit state: [u8],
) {
  require x < grid.columns, y < grid.rows
  require patterns.size == 6 * grid.plane_size(), state.size == state_size(grid)

  lanes = grid.lanes()
  scratch = slots_size(grid)
  span = grid.columns + grid.rows
  along_row = slot_start(grid, y)
  along_column = slot_start(grid, span + x)
  falling = slot_start(grid, 2 * span + grid.rows + x - y)
  rising = slot_start(grid, 3 * span + x + y)
  starts = [along_row, along_column, falling, rising]

  var lowest = [[u8(255); block_size]; lines_per_pixel]
  for block in 0..grid.blocks {
    at = block * block_size
    cost = block_costs(grid, x, at, patterns)
    var sum = [u8(0); block_size]
    for line in 0..lines_per_pixel {
      penalty = arrival_penalties(state, starts[line] + at, penalties)
      var path = copy cost
      for k in 0..block_size {
        path[k] += penalty[k]
        sum[k] += penalty[k]
        lowest[line][k] = min(lowest[line][k], path[k])
      }

      store_block(path, scratch + line * lanes + at, edit state)
    }

    store_block(cost, scratch + costs_plane * lanes + at, edit state)
    store_block(sum, scratch + sums_plane * lanes + at, edit state)
  }

  var floors = [u8(255); lines_per_pixel]
  for line in 0..lines_per_pixel {
    var floor: u8 = 255
    for k in 0..block_size { floor = min(floor, lowest[line][k]) }
    floors[line] = floor
  }

  for block in 0..grid.blocks {
    at = block * block_size
    for line in 0..lines_per_pixel {
      var path = load_block(state, scratch + line * lanes + at)
      for k in 0..block_size { path[k] = path[k].saturating_sub(floors[line]) }
      store_block(path, starts[line] + at, edit state)
    }
  }

  // A path that's heading right sees one more shift at its next pixel. That shift starts level with
  // the best, or else a blank wall would seem to have the shift that came into view first.
  if x + 1 < grid.shift_count {
    match sweep {
      :down => {
        state[along_row + x + 1] = 0
        state[falling + x + 1] = 0
      }
      :up => state[rising + x + 1] = 0
    }
  }
}

// For the block of shifts that starts at `at`, counts the bits in which the patterns differ.
inline fn block_costs(grid: Grid, x: Position, at: Size, patterns: [u8]) -> Block {
  size = grid.plane_size()
  (left, right) = (patterns[..3 * size], patterns[3 * size..])
  mirrored = grid.columns - 1 - x + at
  in_view = u8((grid.shifts_in_view(x) - at).clamp(0, block_size))
  (low, middle, high) = (left[x], left[size + x], left[2 * size + x])
  var cost = [u8(0); block_size]
  for k in 0..block_size {
    differences = u8((low ^ right[mirrored + k]).count_ones())
      + u8((middle ^ right[size + mirrored + k]).count_ones())
      + u8((high ^ right[2 * size + mirrored + k]).count_ones())

    cost[k] = if u8(k) < in_view { differences } else { out_of_view_cost }
  }

  cost
}

// For a block of a slot, finds the cheapest of keeping a shift, stepping to it and jumping to it.
inline fn arrival_penalties(slots: [u8], at: Size, penalties: Penalties) -> Block {
  var penalty = [u8(0); block_size]
  for k in 0..block_size {
    neighbor = min(slots[at + k - 1], slots[at + k + 1])
    penalty[k] = min(slots[at + k], min(neighbor, penalties.jump - penalties.step) + penalties.step)
  }

  penalty
}
