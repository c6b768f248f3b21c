// Shows that a sweep's slots follow the model's paths, from each pixel to the next.

part of paths

pub spec fn is_model_of(model: Model, grid: Grid, penalties: Penalties) -> Bool {
  model.columns == grid.columns
    and model.rows == grid.rows
    and model.shift_count == grid.shift_count
    and model.step_penalty == penalties.step
    and model.jump_penalty == penalties.jump
}

// The costs that a line's path has as it arrives at (x, y).
spec fn arriving(model: Model, sweep: Sweep, line: Int, x: Int, y: Int) -> List<Int> {
  (dx, dy) = heading(sweep, line)
  model.path(x - dx, y - dy, dx, dy)
}

// Whether the slot at `start` has a path's costs, ready for a pixel with this many shifts in view.
spec fn holds_path(state: [u8], start: Int, lanes: Int, path: [Int], in_view: Int) -> Bool {
  opaque

  0 < start < start + lanes < state.size
    and state[start - 1] == 255
    and state[start + lanes] == 255
    and every d in 0..lanes {
      if d < path.size {
        state[start + d] == path[d] - lowest_of(path)
      } else if d < in_view {
        state[start + d] == 0
      } else {
        path.size == 0 or state[start + d] >= max_penalty
      }
    }
}

spec fn awaits(
  model: Model,
  grid: Grid,
  sweep: Sweep,
  line: Int,
  x: Int,
  y: Int,
  state: [u8],
) -> Bool {
  start = start_of(grid, slot_of(grid, line, x, y))
  holds_path(
    state,
    start,
    grid.lanes(),
    arriving(model, sweep, line, x, y),
    model.shifts_in_view(x),
  )
}

// Whether a sweep takes the pixel (u, v) before (x, y).
spec fn is_earlier(sweep: Sweep, u: Int, v: Int, x: Int, y: Int) -> Bool {
  if sweep is :down { v < y or (v == y and u < x) } else { v > y or (v == y and u > x) }
}

// Whether (u, v) is the next pixel on its line, when (x, y) is the sweep's next.
spec fn is_next(model: Model, sweep: Sweep, line: Int, u: Int, v: Int, x: Int, y: Int) -> Bool {
  (dx, dy) = heading(sweep, line)
  not is_earlier(sweep, u, v, x, y)
    and (not model.has_pixel(u - dx, v - dy) or is_earlier(sweep, u - dx, v - dy, x, y))
}

// Whether the state is right for a sweep whose next pixel is (x, y).
pub spec fn is_ready(model: Model, grid: Grid, sweep: Sweep, x: Int, y: Int, state: [u8]) -> Bool {
  opaque

  state.size == state_size(grid) and all_await(model, grid, sweep, x, y, state[..slots_size(grid)])
}

spec fn all_await(model: Model, grid: Grid, sweep: Sweep, x: Int, y: Int, state: [u8]) -> Bool {
  opaque

  every line in 0..lines_per_pixel, u in 0..grid.columns, v in 0..grid.rows {
    if is_next(model, sweep, line, u, v, x, y) { awaits(model, grid, sweep, line, u, v, state) }
  }
}

pub spec fn are_costs(model: Model, x: Int, y: Int, costs: [u8]) -> Bool {
  opaque

  model.shifts_in_view(x) <= costs.size
    and every d in 0..model.shifts_in_view(x) { costs[d] == model.cost(x, y, d) }
}

// Whether these are the model's penalties for a pixel, added up over a sweep's four paths.
pub spec fn are_penalty_sums(
  model: Model,
  sweep: Sweep,
  x: Int,
  y: Int,
  penalty_sums: [u8],
) -> Bool {
  opaque

  model.shifts_in_view(x) <= penalty_sums.size and every d in 0..model.shifts_in_view(x) {
    penalty_sums[d]
      == model.penalty(arriving(model, sweep, 0, x, y), x, d)
        + model.penalty(arriving(model, sweep, 1, x, y), x, d)
        + model.penalty(arriving(model, sweep, 2, x, y), x, d)
        + model.penalty(arriving(model, sweep, 3, x, y), x, d)
  }
}

proof fn slots_are_apart(grid: Grid, a: Int, b: Int) {
  claim if a < b {
    start_of(grid, a) + grid.lanes() + gap_size <= start_of(grid, b)
  }

  claim if b < a {
    start_of(grid, b) + grid.lanes() + gap_size <= start_of(grid, a)
  }
}

// One call of `advance`, with the slots before and after it.
spec data Move {
  model: Model,
  grid: Grid,
  penalties: Penalties,
  sweep: Sweep,
  x: Int,
  y: Int,
  patterns: List<u8>,
  before: List<u8>,
  after: List<u8>,
}

spec fn Move.is_valid(self) -> Bool {
  is_model_of(@model, @grid, @penalties)
    and @model.has_pixel(@x, @y)
    and gives_costs(@model, @grid, @y, @patterns)
    and @before.size == slots_size(@grid)
    and @after.size == slots_size(@grid)
    and is_advanced(@grid, @penalties, @sweep, @x, @y, @patterns, @before, @after)
}

spec fn Move.start(self, line: Int) -> Int { start_of(@grid, slot_of(@grid, line, @x, @y)) }

proof fn penalties_are_right(
  model: Model,
  penalties: Penalties,
  slots: [u8],
  start: Int,
  lanes: Int,
  path: [Int],
  x: Int,
) {
  require model.step_penalty == penalties.step, model.jump_penalty == penalties.jump
  require path.size <= lanes, model.shifts_in_view(x) <= lanes, 0 < start < slots.size - lanes
  require holds_path(slots, start, lanes, path, model.shifts_in_view(x))
  claim every d in 0..model.shifts_in_view(x) {
    arrival_penalty(slots, start + d, penalties) == model.penalty(path, x, d)
  }
}

// The lanes in view get the model's costs, and the others are too dear to matter.
proof fn costs_are_right(m: Move, line: Int) {
  require m.is_valid(), 0 <= line < lines_per_pixel
  require awaits(m.model, m.grid, m.sweep, line, m.x, m.y, m.before)

  spec way = heading(m.sweep, line)
  spec path = m.model.path(m.x, m.y, way.0, way.1)
  spec lanes = new_costs(m.grid, m.penalties, m.x, m.patterns, m.before, m.start(line))
  claim every d in 0..path.size { lanes[d] == path[d] }
  claim every d in path.size..lanes.size { lanes[d] >= lowest_of(path) + max_penalty }
  claim lowest_of(lanes) == lowest_of(path)

  before = arriving(m.model, m.sweep, line, m.x, m.y)
  penalties_are_right(m.model, m.penalties, m.before, m.start(line), m.grid.lanes(), before, m.x)

  // A path's cost is its pattern's cost plus that penalty.
  prove every d in 0..path.size {
    path[d] == m.model.cost(m.x, m.y, d) + m.model.penalty(before, m.x, d)
  } by {
    unfold m.model.path(m.x, m.y, way.0, way.1)
  }

  // The lanes have the same patterns' costs.
  prove every d in 0..path.size {
    lane_cost(m.grid, m.patterns, m.x, d) == m.model.cost(m.x, m.y, d)
  }
}

proof fn line_moves_on(m: Move, line: Int) {
  spec way = heading(m.sweep, line)

  require m.is_valid(), 0 <= line < lines_per_pixel
  require awaits(m.model, m.grid, m.sweep, line, m.x, m.y, m.before)

  claim awaits(m.model, m.grid, m.sweep, line, m.x + way.0, m.y + way.1, m.after)

  costs_are_right(m, line)
  (slot, start, lanes) = (slot_of(m.grid, line, m.x, m.y), m.start(line), m.grid.lanes())
  starts = slot_starts(m.grid, m.x, m.y)
  prove starts[line] == start
  path = m.model.path(m.x, m.y, way.0, way.1)
  prove holds_path(m.after, start, lanes, path, m.model.shifts_in_view(m.x + way.0))
}

proof fn other_slots_stay(m: Move, slot: Int, path: [Int], in_view: Int) {
  spec start = start_of(m.grid, slot)

  require m.is_valid(), holds_path(m.before, start, m.grid.lanes(), path, in_view)
  require every line in 0..lines_per_pixel { slot != slot_of(m.grid, line, m.x, m.y) }

  claim holds_path(m.after, start, m.grid.lanes(), path, in_view)

  (starts, lanes) = (slot_starts(m.grid, m.x, m.y), m.grid.lanes())
  prove every line in 0..lines_per_pixel {
    start + lanes < starts[line] or starts[line] + lanes < start
  } by {
    slots_are_apart(m.grid, slot, slot_of(m.grid, line, m.x, m.y))
  }
}

proof fn move_is_right(m: Move) {
  require m.is_valid(), all_await(m.model, m.grid, m.sweep, m.x, m.y, m.before)
  claim all_await(m.model, m.grid, m.sweep, m.x + heading(m.sweep, 0).0, m.y, m.after)

  (model, grid, sweep, x, y) = (m.model, m.grid, m.sweep, m.x, m.y)
  prove every line in 0..lines_per_pixel, u in 0..grid.columns, v in 0..grid.rows {
    if is_next(model, sweep, line, u, v, x + heading(sweep, 0).0, y) {
      awaits(model, grid, sweep, line, u, v, m.after)
    }
  } by {
    if (u - x, v - y) == heading(sweep, line) {
      line_moves_on(m, line)
    } else {
      path = arriving(model, sweep, line, u, v)
      other_slots_stay(m, slot_of(grid, line, u, v), path, model.shifts_in_view(u))
    }
  }
}

proof fn next_is_awaited(m: Move, line: Int, u: Int, v: Int) {
  require 0 <= line < lines_per_pixel, 0 <= u < m.grid.columns, 0 <= v < m.grid.rows
  require all_await(m.model, m.grid, m.sweep, m.x, m.y, m.before)
  require (u == m.x and v == m.y) or is_next(m.model, m.sweep, line, u, v, m.x, m.y)
  claim awaits(m.model, m.grid, m.sweep, line, u, v, m.before)
}

proof fn penalty_sums_are_right(m: Move, found: [u8]) {
  require m.is_valid(), all_await(m.model, m.grid, m.sweep, m.x, m.y, m.before)

  spec starts = slot_starts(m.grid, m.x, m.y)

  require found.size == m.grid.lanes()
  require every d in 0..found.size { found[d] == penalty_sum(m.before, starts, d, m.penalties) }

  claim are_penalty_sums(m.model, m.sweep, m.x, m.y, found)

  prove every line in 0..lines_per_pixel, d in 0..m.model.shifts_in_view(m.x) {
    arrival_penalty(m.before, starts[line] + d, m.penalties)
      == m.model.penalty(arriving(m.model, m.sweep, line, m.x, m.y), m.x, d)
  } by {
    next_is_awaited(m, line, m.x, m.y)
  }
}

spec fn is_level(slots: [u8], start: Int, lanes: Int) -> Bool {
  0 < start < start + lanes < slots.size
    and slots[start - 1] == 255
    and slots[start + lanes] == 255
    and every i in start..start + lanes { slots[i] == 0 }
}

proof fn level_slots_are_ready(
  model: Model,
  grid: Grid,
  sweep: Sweep,
  x: Int,
  y: Int,
  slots: [u8],
) {
  require model.columns == grid.columns, model.rows == grid.rows
  require every slot in 0..line_count(grid) { is_level(slots, start_of(grid, slot), grid.lanes()) }
  require if sweep is :down {
    x == 0 and y == 0
  } else {
    x == grid.columns - 1 and y == grid.rows - 1
  }

  claim all_await(model, grid, sweep, x, y, slots)
}

// A sweep that has gone past the end of a row is ready for the start of the next.
pub proof fn turns_to_next_row(model: Model, grid: Grid, y: Int, state: [u8]) {
  require model.columns == grid.columns, state.size == state_size(grid)
  claim if is_ready(model, grid, :down, grid.columns, y, state) {
    is_ready(model, grid, :down, 0, y + 1, state)
  }

  claim if is_ready(model, grid, :up, -1, y, state) {
    is_ready(model, grid, :up, grid.columns - 1, y - 1, state)
  }
}

proof fn paths_add_penalties(model: Model, sweep: Sweep, x: Int, y: Int, d: Int) {
  require model.has_pixel(x, y), 0 <= d < model.shifts_in_view(x)
  claim every line in 0..lines_per_pixel {
    (dx, dy) = heading(sweep, line)
    model.path(x, y, dx, dy)[d]
      == model.cost(x, y, d) + model.penalty(arriving(model, sweep, line, x, y), x, d)
  }
}

// Each of the eight paths has the pattern's cost, and one of the two sweeps has its penalty.
pub proof fn sweeps_give_totals(model: Model, x: Int, y: Int, costs: [u8], down: [u8], up: [u8]) {
  require model.has_pixel(x, y), are_costs(model, x, y, costs)
  require are_penalty_sums(model, :down, x, y, down), are_penalty_sums(model, :up, x, y, up)
  claim every d in 0..model.shifts_in_view(x) {
    8 * costs[d] + down[d] + up[d] == model.total(x, y, d)
  } by {
    paths_add_penalties(model, :down, x, y, d)
    paths_add_penalties(model, :up, x, y, d)
  }
}
