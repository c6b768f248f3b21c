// Matches a whole frame in the caller's workspace. A sweep down the image saves each pixel's
// penalties, and a sweep back up adds its own to them and picks the shifts, a row at a time. Two
// rows later it has the costs on both sides of that row, and drops the shifts that lack support or
// contrast. If the job has a ruler, the same costs then give the row its distances.

part proofs/matcher

import ./census { radius }
import ./contrast
import ./grid { Grid, Position, block_size, load_block, store_block }
import ./model { Model, Photo }
import ./paths { Penalties, patterns_size }
import ./ruler { Ruler, unknown_distance }
import ./support { Support }
import ./views { Confidence, Row, unknown_shift }

// An image's pixels, whose rows start `stride` bytes apart.
pub data Rows { pixels: [u8], stride: Size }

spec fn Rows.covers(self, grid: Grid) -> Bool {
  (grid.rows + 2 * radius - 1) * @stride + grid.columns + 2 * radius <= @pixels.size
}

// Two images that are as large as the grid with its border, and the settings to match them by.
pub data Job {
  grid: Grid,
  left: Rows,
  right: Rows,
  penalties: Penalties,
  min_confidence: Confidence,
  min_support: Support,
  min_contrast: u8,
  // Without one, the job only matches, and needs no room for distances.
  ruler: Ruler?,
}

pub spec fn Job.has_pixels(self) -> Bool { @left.covers(@grid) and @right.covers(@grid) }

pub spec fn Job.model(self) -> Model {
  Model {
    left: Photo { pixels: @left.pixels, stride: @left.stride },
    right: Photo { pixels: @right.pixels, stride: @right.stride },
    columns: @grid.columns,
    rows: @grid.rows,
    shift_count: @grid.shift_count,
    step_penalty: @penalties.step,
    jump_penalty: @penalties.jump,
    min_confidence: @min_confidence,
    min_support: @min_support,
    min_contrast: @min_contrast,
  }
}

// The number of pixels in the grid with its border.
pub spec fn pixel_count(grid: Grid) -> Int {
  (grid.columns + 2 * radius) * (grid.rows + 2 * radius)
}

// The workspace has every row's saved penalties, a sweep's state, one row's patterns and tally, and
// the recent rows' costs and their column costs.
pub fn workspace_size(grid: Grid) -> Int {
  saved_size(grid)
    + paths.state_size(grid)
    + patterns_size(grid)
    + views.tally_size(grid)
    + support.recent_size(grid)
    + support.column_costs_size(grid)
}

inline fn saved_size(grid: Grid) -> Int { grid.rows * grid.row_size() }

// Where the grid's row y starts in the outputs, which count the border too.
inline fn output_start(grid: Grid, y: Position) -> Int {
  (y + radius) * (grid.columns + 2 * radius) + radius
}

// Writes the outputs of each pixel in the grid, and leaves the border as it is.
pub fn run(
  job: Job,
  edit workspace: [u8],
  edit shifts: [u16],
  edit confidences: [u16],
  edit distances: [u16],
) {
  require workspace.size >= workspace_size(job.grid)
  proved require job.has_pixels()
  proved require shifts.size == pixel_count(job.grid), confidences.size == shifts.size
  proved require job.ruler is none or distances.size == shifts.size
  proved require every i in 0..shifts.size { shifts[i] == unknown_shift and confidences[i] == 0 }
  proved require every i in 0..distances.size { distances[i] == unknown_distance }
  claim every i in 0..shifts.size { job.model().is_answer_at(i, shifts[i], confidences[i]) }
  claim if job.ruler is some(given) {
    every i in 0..shifts.size {
      distances[i] == job.model().distance_at(given.scale(), i, shifts[i])
    }
  }

  state = saved_size(job.grid)
  patterns = state + paths.state_size(job.grid)
  tally = patterns + patterns_size(job.grid)
  recent = tally + views.tally_size(job.grid)
  column_costs = recent + support.recent_size(job.grid)
  end = column_costs + support.column_costs_size(job.grid)
  sweep_down(
    job,
    edit workspace[..state],
    edit workspace[state..patterns],
    edit workspace[patterns..tally],
  )
  sweep_up(
    job,
    workspace[..state],
    edit workspace[state..patterns],
    edit workspace[patterns..tally],
    edit workspace[tally..recent],
    edit workspace[recent..column_costs],
    edit workspace[column_costs..end],
    edit shifts,
    edit confidences,
    edit distances,
  )
}

simd fn sweep_down(job: Job, edit saved: [u8], edit state: [u8], edit patterns: [u8]) {
  require saved.size == saved_size(job.grid), state.size == paths.state_size(job.grid)
  require patterns.size == patterns_size(job.grid)
  proved require job.has_pixels()
  claim has_saved_rows(job.model(), job.grid, job.grid.rows, saved)

  grid = job.grid
  spec model = job.model()
  paths.begin_sweep(grid, edit state)
  for y in 0..grid.rows {
    // The paths have reached this row, and the rows above it are saved.
    invariant paths.is_ready(model, grid, :down, 0, y, state), has_saved_rows(model, grid, y, saved)

    describe_rows(job, y, edit patterns)
    spec before = saved
    save_row(job, y, patterns, edit state, edit saved[y * grid.row_size()..][..grid.row_size()])
    proof saves_another_row(model, grid, y, before, saved)
  }
}

// Takes row y of the sweep down, and saves each pixel's penalties in `row`.
inline fn save_row(job: Job, y: Position, patterns: [u8], edit state: [u8], edit row: [u8]) {
  require y < job.grid.rows, row.size == job.grid.row_size()
  require patterns.size == patterns_size(job.grid), state.size == paths.state_size(job.grid)
  proved require paths.gives_costs(job.model(), job.grid, y, patterns)
  proved require paths.is_ready(job.model(), job.grid, :down, 0, y, state)
  claim paths.is_ready(job.model(), job.grid, :down, 0, y + 1, state)
  claim has_saved_pixels(job.model(), job.grid, y, job.grid.columns, row)

  grid = job.grid
  spec model = job.model()
  for x in 0..grid.columns {
    // The paths have reached this pixel, and the pixels to its left are saved.
    invariant paths.is_ready(model, grid, :down, x, y, state),
      has_saved_pixels(model, grid, y, x, row)

    paths.advance(grid, job.penalties, :down, x, y, patterns, edit state)
    spec before = row
    copy_lanes(grid, paths.penalty_sums(grid, state), edit row[x * grid.lanes()..][..grid.lanes()])
    proof saves_another_pixel(model, grid, x, y, before, row)
  }
}

inline fn copy_lanes(grid: Grid, from: [u8], edit to: [u8]) {
  require from.size == grid.lanes(), to.size == grid.lanes()
  claim to == from

  for block in 0..grid.blocks {
    store_block(load_block(from, block * block_size), block * block_size, edit to)
  }
}

simd fn sweep_up(
  job: Job,
  saved: [u8],
  edit state: [u8],
  edit patterns: [u8],
  edit tally: [u8],
  edit recent: [u8],
  edit column_costs: [u8],
  edit shifts: [u16],
  edit confidences: [u16],
  edit distances: [u16],
) {
  require saved.size == saved_size(job.grid), state.size == paths.state_size(job.grid)
  require patterns.size == patterns_size(job.grid), tally.size == views.tally_size(job.grid)
  require recent.size == support.recent_size(job.grid),
    column_costs.size == support.column_costs_size(job.grid)
  proved require job.has_pixels(), has_saved_rows(job.model(), job.grid, job.grid.rows, saved)
  proved require shifts.size == pixel_count(job.grid), confidences.size == shifts.size
  proved require job.ruler is none or distances.size == shifts.size
  proved require every i in 0..shifts.size { shifts[i] == unknown_shift and confidences[i] == 0 }
  proved require every i in 0..distances.size { distances[i] == unknown_distance }
  claim every i in 0..shifts.size { job.model().is_answer_at(i, shifts[i], confidences[i]) }
  claim if job.ruler is some(given) {
    every i in 0..shifts.size {
      distances[i] == job.model().distance_at(given.scale(), i, shifts[i])
    }
  }

  grid = job.grid
  spec model = job.model()
  paths.begin_sweep(grid, edit state)
  for y in reverse 0..grid.rows {
    // The paths have come up through row y. The rows from there down have their picks, and all but
    // the top two of them have been checked and measured.
    invariant paths.is_ready(model, grid, :up, grid.columns - 1, y - 1, state),
      support.has_rows(model, grid, y, recent),
      are_at_stage(model, y, min(y + support.reach, grid.rows), shifts, confidences),
      are_measured(job, min(y + support.reach, grid.rows), shifts, distances)

    describe_rows(job, y, edit patterns)
    start = output_start(grid, y)
    end = start + grid.columns
    spec before = recent
    spec checked = min(y + 1 + support.reach, grid.rows)
    pick_row(
      job,
      y,
      saved,
      patterns,
      edit state,
      edit tally,
      edit recent[support.row_start(grid, y)..][..grid.row_size()],
      edit shifts[start..end],
      edit confidences[start..end],
    )
    proof support.keeps_another_row(model, grid, y, before, recent)
    prove every i in 0..shifts.size {
      is_at_stage(model, y, checked, i, shifts[i], confidences[i])
    } by {
      finds_index(grid, y, i)
    }

    if y + support.reach < grid.rows {
      finish_row(
        job,
        y + support.reach,
        recent,
        edit column_costs,
        edit shifts,
        edit confidences,
        edit distances,
      )
    }
  }

  // The top rows have no more to wait for.
  for y in reverse 0..min(support.reach, grid.rows) {
    // Every row has its picks, and those from row y down have been checked and measured.
    invariant are_at_stage(model, 0, y, shifts, confidences),
      are_measured(job, y, shifts, distances)

    finish_row(job, y, recent, edit column_costs, edit shifts, edit confidences, edit distances)
  }
}

// Takes row y of the sweep up, and writes its patterns' costs, and the shifts and confidences that
// both views pick.
inline fn pick_row(
  job: Job,
  y: Position,
  saved: [u8],
  patterns: [u8],
  edit state: [u8],
  edit tally: [u8],
  edit row_costs: [u8],
  edit shifts: [u16],
  edit confidences: [u16],
) {
  require y < job.grid.rows, shifts.size == job.grid.columns, confidences.size == shifts.size
  require row_costs.size == job.grid.row_size()
  require saved.size == saved_size(job.grid), state.size == paths.state_size(job.grid)
  require patterns.size == patterns_size(job.grid), tally.size == views.tally_size(job.grid)
  proved require has_saved_rows(job.model(), job.grid, job.grid.rows, saved)
  proved require paths.gives_costs(job.model(), job.grid, y, patterns)
  proved require paths.is_ready(job.model(), job.grid, :up, job.grid.columns - 1, y, state)
  claim paths.is_ready(job.model(), job.grid, :up, job.grid.columns - 1, y - 1, state)
  claim support.has_costs(job.model(), job.grid, 0, y, row_costs)
  claim every x in 0..job.grid.columns { job.model().is_pick(x, y, shifts[x], confidences[x]) }

  grid = job.grid
  spec model = job.model()
  row = saved[y * grid.row_size()..][..grid.row_size()]
  views.begin_row(edit tally)
  prove row == chunk(saved, grid.row_size(), y)
  for x in reverse 0..grid.columns {
    invariant paths.is_ready(model, grid, :up, x - 1, y, state)
    invariant Row { tally, shifts, rivals: confidences }.is_observed(model, grid, x, y)

    // The costs from column x on are kept, for the rows that will need them for their support.
    invariant support.has_costs(model, grid, x, y, row_costs)

    // The saved penalties are too large for the cache, so fetch those of the row above early.
    above = (y - 1) * grid.row_size() + x * grid.lanes()
    for block in 0..grid.blocks { saved.prefetch(above + block * block_size) }

    paths.advance(grid, job.penalties, :up, x, y, patterns, edit state)
    down = row[x * grid.lanes()..][..grid.lanes()]
    (costs, up) = (paths.costs(grid, state), paths.penalty_sums(grid, state))
    prove down == chunk(row, grid.lanes(), x)
    proof paths.sweeps_give_totals(model, x, y, costs, down, up)
    prove views.totals_in_view(grid, x, costs, down, up) == model.left_totals(x, y)
    views.observe(grid, x, costs, down, up, edit tally, edit shifts, edit confidences)
    spec before = row_costs
    copy_lanes(grid, costs, edit row_costs[x * grid.lanes()..][..grid.lanes()])
    proof support.keeps_another_pixel(model, grid, x, y, before, row_costs)
  }

  proof paths.turns_to_next_row(model, grid, y, state)
  views.cross_check(grid, job.min_confidence, tally, edit shifts, edit confidences)
}

// Turns row y's picks into its answers, once `recent` has the costs on both sides of it.
fn finish_row(
  job: Job,
  y: Position,
  recent: [u8],
  edit column_costs: [u8],
  edit shifts: [u16],
  edit confidences: [u16],
  edit distances: [u16],
) {
  require y < job.grid.rows
  require recent.size == support.recent_size(job.grid),
    column_costs.size == support.column_costs_size(job.grid)
  proved require job.has_pixels()
  proved require shifts.size == pixel_count(job.grid), confidences.size == shifts.size
  proved require job.ruler is none or distances.size == shifts.size

  spec model = job.model()
  spec picked = max(y - support.reach, 0)
  proved require support.has_rows(model, job.grid, picked, recent)
  proved require are_at_stage(model, picked, y + 1, shifts, confidences)
  proved require are_measured(job, y + 1, shifts, distances)
  claim are_measured(job, y, shifts, distances)
  claim are_at_stage(model, picked, y, shifts, confidences) by {
    prove every i in 0..shifts.size {
      is_at_stage(model, picked, y, i, shifts[i], confidences[i])
    } by {
      finds_index(job.grid, y, i)
      x = i - output_start(job.grid, y)
      if 0 <= x < job.grid.columns {
        checks_give_answer(model, x, y, (old shifts)[i], (old confidences)[i])
      }
    }
  }

  grid = job.grid
  start = output_start(grid, y)
  end = start + grid.columns
  prove every x in 0..grid.columns {
    shifts[start + x] == unknown_shift or shifts[start + x] < grid.shifts_in_view(x)
  } by {
    finds_index(grid, y, start + x)
  }

  // Support and distances both come from local costs.
  if job.min_support > 0 or job.ruler is not none {
    support.sum_columns(grid, y, recent, edit column_costs)
  }

  check_contrast(job, y, edit shifts[start..end], edit confidences[start..end])
  check_support(job, y, column_costs, edit shifts[start..end], edit confidences[start..end])
  if job.ruler is some(given) {
    given.measure_row(grid, column_costs, shifts[start..end], edit distances[start..end])
  }
}

// Makes the pixels of row y unknown if they lack the contrast that's asked for.
inline fn check_contrast(job: Job, y: Position, edit shifts: [u16], edit confidences: [u16]) {
  require y < job.grid.rows, shifts.size == job.grid.columns, confidences.size == shifts.size
  proved require job.has_pixels()

  if job.min_contrast == 0 { return }
  row = job.left.pixels[(y + radius) * job.left.stride..][..job.grid.columns + 2 * radius]
  contrast.drop_plain(job.min_contrast, row, edit shifts, edit confidences)
}

// Makes the pixels of row y unknown if they lack the support that's asked for.
inline fn check_support(
  job: Job,
  y: Position,
  column_costs: [u8],
  edit shifts: [u16],
  edit confidences: [u16],
) {
  require y < job.grid.rows, shifts.size == job.grid.columns, confidences.size == shifts.size
  require column_costs.size == support.column_costs_size(job.grid)
  proved require job.has_pixels()
  proved require every x in 0..job.grid.columns {
    shifts[x] == unknown_shift or shifts[x] < job.grid.shifts_in_view(x)
  }

  if job.min_support == 0 { return }
  pixels = job.left.pixels[y * job.left.stride..]
  support.drop_unsupported(
    job.grid,
    job.min_support,
    pixels,
    job.left.stride,
    column_costs,
    edit shifts,
    edit confidences,
  )
}

// Writes the patterns of the left image's row y, and then those of the right's, mirrored.
fn describe_rows(job: Job, y: Position, edit patterns: [u8]) {
  require y < job.grid.rows, patterns.size == patterns_size(job.grid)
  proved require job.has_pixels()
  claim paths.gives_costs(job.model(), job.grid, y, patterns)

  (left, right, columns) = (job.left, job.right, job.grid.columns)
  half = patterns.size / 2
  census.describe_row(left.pixels[y * left.stride..], left.stride, columns, edit patterns[..half])
  census.describe_row(
    right.pixels[y * right.stride..],
    right.stride,
    columns,
    edit patterns[half..],
  )
  census.mirror_row(columns, edit patterns[half..])

  spec model = job.model()
  spec size = job.grid.plane_size()
  proof census.rows_start_anywhere(left.pixels, left.stride, y, columns)
  proof census.rows_start_anywhere(right.pixels, right.stride, y, columns)
  prove every plane in 0..3, x in 0..columns {
    census.is_pattern_byte(patterns[plane * size + x], model.left, x, y, plane)
  }

  prove every plane in 0..3, x in 0..columns {
    census.is_pattern_byte(
      patterns[half + plane * size + columns - 1 - x],
      model.right,
      x,
      y,
      plane,
    )
  }

  prove every x in 0..columns, shift in 0..x + 1 {
    paths.differences(job.grid, patterns, x, shift) == model.cost(x, y, shift)
  } by {
    at = half + columns - 1 - x + shift
    here = [patterns[x], patterns[size + x], patterns[2 * size + x]]
    there = [patterns[at], patterns[size + at], patterns[2 * size + at]]
    census.bits_give_cost(model, x, y, shift, here, there)
  }
}
