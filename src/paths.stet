// Favors shifts that agree along straight paths through the image. A shift's cost on a path is its
// pattern's cost, plus a penalty for the cheapest way to arrive at it from the pixel before.
//
// Each pixel lies on four lines: a row, a column and two diagonals. A sweep down the image follows
// each line one way, and a sweep back up follows it the other, which makes eight paths.

part proofs/paths, proofs/sweeps

import ./census { plane_count }
import ./grid { Block, BlockCount, Grid, Position, block_size, load_block, store_block }
import ./model { Model, lowest_of }

// The four penalties of a sweep are added up in one byte, which is what limits each of them.
pub const max_penalty = 63
pub type Penalty = u8 where it <= max_penalty
type PenaltyBlock = [Penalty; block_size]

// What a path pays to change its shift by one pixel, and by more.
pub data Penalties { step: Penalty, jump: Penalty } where step <= jump

// A sweep down takes each row from left to right, and a sweep up from right to left.
pub type Sweep = down | up

pub const lines_per_pixel = 4

// The cost of a shift that's out of view. It's more than any other shift's cost with two jumps
// added, so no path goes through it, and it still leaves room in a byte for its own penalty.
const out_of_view_cost: u8 = 160

// Each line has a slot, with the path's cost for each shift at its latest pixel, less the lowest of
// them. The gaps around slots hold the highest cost, so that the first and last shifts can read two
// neighbors like any other.
const gap_size = block_size

inline fn slot_start(grid: Grid, line: Int) -> Int { gap_size + line * (grid.lanes() + gap_size) }

// The rows and columns come first, and then the two kinds of diagonal, with as many slots for each.
inline fn line_count(grid: Grid) -> Int { 3 * (grid.columns + grid.rows) }

// A sweep's state has the slots, and then scratch space for the current pixel. That has the four
// paths' new costs for one block after another, then the patterns' costs, and then the sums of the
// four penalties.
inline fn slots_size(grid: Grid) -> Int { slot_start(grid, line_count(grid)) }

inline fn new_costs_start(block: Position, line: Position) -> Int {
  (block * lines_per_pixel + line) * block_size
}

inline fn costs_start(grid: Grid) -> Int { lines_per_pixel * grid.lanes() }

inline fn penalty_sums_start(grid: Grid) -> Int { costs_start(grid) + grid.lanes() }

inline fn scratch_size(grid: Grid) -> Int { penalty_sums_start(grid) + grid.lanes() }

pub inline fn state_size(grid: Grid) -> Int { slots_size(grid) + scratch_size(grid) }

// The patterns have the left row's planes, and then the right row's, mirrored.
pub inline fn patterns_size(grid: Grid) -> Int { 2 * plane_count * grid.plane_size() }

// For each shift of the latest pixel, the number of bits in which its patterns differ.
pub inline fn costs(grid: Grid, state: [u8]) -> [u8] {
  require state.size == state_size(grid)

  state[slots_size(grid) + costs_start(grid)..][..grid.lanes()]
}

// For each shift of the latest pixel, the sum of its penalties on the sweep's four paths.
pub inline fn penalty_sums(grid: Grid, state: [u8]) -> [u8] {
  require state.size == state_size(grid)

  state[slots_size(grid) + penalty_sums_start(grid)..][..grid.lanes()]
}

// Gets ready for a sweep. A path starts with no preference among the shifts.
pub fn begin_sweep(grid: Grid, edit state: [u8]) {
  require state.size == state_size(grid)
  claim every model: Model {
    if model.columns == grid.columns and model.rows == grid.rows {
      is_ready(model, grid, :down, 0, 0, state)
        and is_ready(model, grid, :up, grid.columns - 1, grid.rows - 1, state)
    }
  } by {
    slots = state[..slots_size(grid)]

    // Slots that are all level suit the first pixel of either sweep.
    level_slots_are_ready(model, grid, :down, 0, 0, slots)
    level_slots_are_ready(model, grid, :up, grid.columns - 1, grid.rows - 1, slots)
  }

  state.fill(255)
  for line in 0..line_count(grid) {
    start = slot_start(grid, line)
    state[start..start + grid.lanes()].fill(0)
  }
}

// Moves the four paths of a sweep on to the pixel (x, y).
pub inline fn advance(
  grid: Grid,
  penalties: Penalties,
  sweep: Sweep,
  x: Position,
  y: Position,
  patterns: [u8],
  edit state: [u8],
) {
  require x < grid.columns, y < grid.rows
  require patterns.size == patterns_size(grid), state.size == state_size(grid)

  // A sweep that has followed the model's paths so far goes on doing so.
  claim every model: Model {
    if is_model_of(model, grid, penalties)
        and gives_costs(model, grid, y, patterns)
        and is_ready(model, grid, sweep, x, y, old state) {
      is_ready(model, grid, sweep, x + heading(sweep, 0).0, y, state)
        and are_costs(model, x, y, costs(grid, state))
        and are_penalty_sums(model, sweep, x, y, penalty_sums(grid, state))
    }
  } by {
    (before, after) = ((old state)[..slots_size(grid)], state[..slots_size(grid)])
    move = Move { model, grid, penalties, sweep, x, y, patterns, before, after }
    move_is_right(move)
    penalty_sums_are_right(move, penalty_sums(grid, state))
  }

  move_slots(grid, penalties, sweep, x, y, patterns, edit state)
}

// Does the work of `advance`. Its claims are about the state's bytes, and leave the model out.
inline fn move_slots(
  grid: Grid,
  penalties: Penalties,
  sweep: Sweep,
  x: Position,
  y: Position,
  patterns: [u8],
  edit state: [u8],
) {
  require x < grid.columns, y < grid.rows
  require patterns.size == patterns_size(grid), state.size == state_size(grid)

  spec before = (old state)[..slots_size(grid)]
  claim is_advanced(grid, penalties, sweep, x, y, patterns, before, state[..slots_size(grid)])
  claim every d in 0..grid.lanes() {
    costs(grid, state)[d] == lane_cost(grid, patterns, x, d)
      and penalty_sums(grid, state)[d] == penalty_sum(before, slot_starts(grid, x, y), d, penalties)
  }

  span = grid.columns + grid.rows
  along_row = slot_start(grid, y)
  along_column = slot_start(grid, grid.rows + x)
  falling = slot_start(grid, span + grid.rows + x - y)
  rising = slot_start(grid, 2 * span + x + y)
  starts = [along_row, along_column, falling, rising]
  prove starts[..] == slot_starts(grid, x, y)

  split = slots_size(grid)
  floors = extend_paths(grid, penalties, x, patterns, starts, state[..split], edit state[split..])
  save_paths(grid, floors, state[split..], starts, edit state[..split])
  prove every line in 0..lines_per_pixel, d in 0..grid.lanes() {
    path = new_costs(grid, penalties, x, patterns, before, starts[line])
    state[starts[line] + d] == path[d] - lowest_of(path)
  }

  // A path that's heading right sees one more shift at its next pixel. That shift starts level with
  // the best, or else a blank wall would seem to have the shift that came into view first.
  if x + 1 < grid.shift_count {
    match sweep {
      :down => {
        state[along_row + x + 1] = 0
        state[falling + x + 1] = 0
      }
      :up => state[rising + x + 1] = 0
    }
  }
}

// Fills the scratch space from the slots at `starts`, and returns each path's lowest new cost.
inline fn extend_paths(
  grid: Grid,
  penalties: Penalties,
  x: Position,
  patterns: [u8],
  starts: [Int; lines_per_pixel],
  slots: [u8],
  edit scratch: [u8],
) -> Floors {
  require scratch.size == scratch_size(grid)
  proved require patterns.size == patterns_size(grid), x < grid.columns
  proved require are_apart(starts, grid.lanes(), slots.size)
  claim are_floors(result, scratch, grid.blocks)

  spec paths = range_list(0, lines_per_pixel)
    .map(line => new_costs(grid, penalties, x, patterns, slots, starts[line]))
  claim every line in 0..lines_per_pixel { result[line] == lowest_of(paths[line]) }
  claim every line in 0..lines_per_pixel, d in 0..grid.lanes() {
    scratch[new_cost_at(line, d)] == paths[line][d]
  }

  claim every d in 0..grid.lanes() {
    scratch[costs_start(grid) + d] == lane_cost(grid, patterns, x, d)
      and scratch[penalty_sums_start(grid) + d] == penalty_sum(slots, starts, d, penalties)
  }

  var lowest = [[u8(255); block_size]; lines_per_pixel]
  for block in 0..grid.blocks {
    invariant every d in 0..block * block_size {
      scratch[costs_start(grid) + d] == lane_cost(grid, patterns, x, d)
        and scratch[penalty_sums_start(grid) + d] == penalty_sum(slots, starts, d, penalties)
    }

    at = block * block_size
    cost = block_costs(grid, x, at, patterns)
    var paid: [PenaltyBlock; lines_per_pixel] = [[0; block_size]; lines_per_pixel]
    for line in 0..lines_per_pixel {
      invariant every l in 0..lines_per_pixel, d in 0..(block + Int(l < line)) * block_size {
        lowest[l][d % block_size] <= paths[l][d]
      }

      invariant every l in 0..lines_per_pixel, d in 0..(block + Int(l < line)) * block_size {
        scratch[new_cost_at(l, d)] == paths[l][d]
      }

      invariant every l in 0..lines_per_pixel, k in 0..block_size {
        lowest[l][k] >= min(255, lowest_of(paths[l]))
      }

      invariant every l in 0..line, k in 0..block_size {
        paid[l][k] == arrival_penalty(slots, starts[l] + at + k, penalties)
      }

      paid[line] = arrival_penalties(slots, starts[line] + at, penalties)
      var path = copy cost
      for k in 0..block_size { path[k] += paid[line][k] }
      prove every k in 0..block_size { path[k] == paths[line][at + k] }
      store_block(path, new_costs_start(block, line), edit scratch)
      lowest[line] = lower_of(lowest[line], path)
    }

    var sum = [u8(0); block_size]
    for k in 0..block_size { sum[k] = paid[0][k] + paid[1][k] + paid[2][k] + paid[3][k] }
    store_block(cost, costs_start(grid) + at, edit scratch)
    store_block(sum, penalty_sums_start(grid) + at, edit scratch)
  }

  prove every l in 0..lines_per_pixel, d in 0..grid.lanes() { floor(lowest[l]) <= paths[l][d] }
  [floor(lowest[0]), floor(lowest[1]), floor(lowest[2]), floor(lowest[3])]
}

inline fn lower_of(a: Block, b: Block) -> Block {
  claim every k in 0..block_size { result[k] == min(a[k], b[k]) }

  var lower = [u8(0); block_size]
  for k in 0..block_size { lower[k] = min(a[k], b[k]) }
  lower
}

inline fn floor(block: Block) -> u8 {
  claim every k in 0..block_size { result <= block[k] }
  claim any k in 0..block_size { result == block[k] }

  var lowest: u8 = 255
  for k in 0..block_size { lowest = min(lowest, block[k]) }
  lowest
}

type Floors = [u8; lines_per_pixel]

spec fn are_floors(floors: Floors, scratch: [u8], blocks: BlockCount) -> Bool {
  require scratch.size >= blocks * lines_per_pixel * block_size

  every line in 0..lines_per_pixel, d in 0..blocks * block_size {
    floors[line] <= scratch[new_cost_at(line, d)]
  }
}

// Writes each path's new costs back to its slot. Taking off the lowest keeps them within a byte,
// however long the path is.
inline fn save_paths(
  grid: Grid,
  floors: Floors,
  scratch: [u8],
  starts: [Int; lines_per_pixel],
  edit slots: [u8],
) {
  require scratch.size == scratch_size(grid)
  proved require are_floors(floors, scratch, grid.blocks)
  proved require are_apart(starts, grid.lanes(), slots.size)

  // Each saved cost is the exact difference, so the `-%=` below never wraps around.
  claim every line in 0..lines_per_pixel, d in 0..grid.lanes() {
    slots[starts[line] + d] == scratch[new_cost_at(line, d)] - floors[line]
  }

  claim every i in 0..slots.size {
    is_in_slots(i, starts, grid.lanes()) or slots[i] == (old slots)[i]
  }

  for block in 0..grid.blocks {
    for line in 0..lines_per_pixel {
      invariant every l in 0..lines_per_pixel, d in 0..(block + Int(l < line)) * block_size {
        slots[starts[l] + d] == scratch[new_cost_at(l, d)] - floors[l]
      }

      var path = load_block(scratch, new_costs_start(block, line))
      prove every k in 0..block_size {
        path[k] == scratch[new_cost_at(line, block * block_size + k)]
      }

      for k in 0..block_size {
        // A plain `-` would keep a guard here, in one of the hottest loops.
        prove floors[line] <= path[k]
        path[k] -%= floors[line]
      }

      store_block(path, starts[line] + block * block_size, edit slots)
    }
  }
}

// The number of bits in which the left pattern at x differs from the right one at a shift.
pub spec fn differences(grid: Grid, patterns: [u8], x: Int, shift: Int) -> Int {
  require has_both_rows(grid, patterns), 0 <= shift <= x < grid.columns

  (size, mirrored) = (grid.plane_size(), grid.columns - 1 - x + shift)
  (patterns[x] ^ patterns[3 * size + mirrored]).count_ones()
    + (patterns[size + x] ^ patterns[4 * size + mirrored]).count_ones()
    + (patterns[2 * size + x] ^ patterns[5 * size + mirrored]).count_ones()
}

// Whether comparing these patterns gives the model's costs for row y.
pub spec fn gives_costs(model: Model, grid: Grid, y: Int, patterns: [u8]) -> Bool {
  has_both_rows(grid, patterns) and every x in 0..grid.columns, shift in 0..x + 1 {
    differences(grid, patterns, x, shift) == model.cost(x, y, shift)
  }
}

// For the block of shifts that starts at `at`, counts the bits in which the patterns differ.
inline fn block_costs(grid: Grid, x: Position, at: Size, patterns: [u8]) -> Block {
  proved require patterns.size == patterns_size(grid), x < grid.columns
  claim every k in 0..block_size { result[k] == lane_cost(grid, patterns, x, at + k) }

  size = grid.plane_size()
  (left, right) = (patterns[..plane_count * size], patterns[plane_count * size..])
  mirrored = grid.columns - 1 - x + at
  in_view = u8((grid.shifts_in_view(x) - at).clamp(0, block_size))
  (low, middle, high) = (left[x], left[size + x], left[2 * size + x])
  var cost = [u8(0); block_size]
  for k in 0..block_size {
    count = u8((low ^ right[mirrored + k]).count_ones())
      + u8((middle ^ right[size + mirrored + k]).count_ones())
      + u8((high ^ right[2 * size + mirrored + k]).count_ones())

    cost[k] = if u8(k) < in_view { count } else { out_of_view_cost }
  }

  cost
}

// For a block of a slot, finds the cheapest of keeping a shift, stepping to it and jumping to it.
inline fn arrival_penalties(slots: [u8], at: Size, penalties: Penalties) -> PenaltyBlock {
  proved require 0 < at < slots.size - block_size
  claim every k in 0..block_size { result[k] == arrival_penalty(slots, at + k, penalties) }

  var penalty: PenaltyBlock = [0; block_size]
  for k in 0..block_size {
    neighbor = min(slots[at + k - 1], slots[at + k + 1])
    penalty[k] = min(slots[at + k], min(neighbor, penalties.jump - penalties.step) + penalties.step)
  }

  penalty
}
