// Describes what the recent rows and their column costs hold.

part of support

spec fn is_model_of(model: Model, grid: Grid) -> Bool {
  model.columns == grid.columns
    and model.rows == grid.rows
    and model.shift_count == grid.shift_count
}

spec fn lane_at(grid: Grid, row: [u8], x: Int, shift: Int) -> Int {
  opaque

  row.get(x * grid.lanes() + shift) else 0
}

spec fn column_cost_at(grid: Grid, column_costs: [u8], x: Int, shift: Int) -> Int {
  opaque

  column_costs.get((x + reach) * grid.lanes() + shift) else 0
}

// Whether a row has the model's costs for the pixels from column `from` on.
pub spec fn has_costs(model: Model, grid: Grid, from: Int, y: Int, row: [u8]) -> Bool {
  opaque

  every x in from..grid.columns, d in 0..model.shifts_in_view(x) {
    lane_at(grid, row, x, d) == model.cost(x, y, d)
  }
}

spec fn has_row(model: Model, grid: Grid, y: Int, recent: [u8]) -> Bool {
  opaque

  start = y % window_size * grid.row_size()
  0 <= start <= recent.size - grid.row_size()
    and has_costs(model, grid, 0, y, recent[start..][..grid.row_size()])
}

// Whether the recent rows are the five from row `from` down, or as many of those as there are.
pub spec fn has_rows(model: Model, grid: Grid, from: Int, recent: [u8]) -> Bool {
  is_model_of(model, grid)
    and every y in from..min(from + window_size, grid.rows) { has_row(model, grid, y, recent) }
}

// Whether the column costs are the model's for row y, as far as the windows of each shift can
// reach.
pub spec fn are_column_costs(model: Model, grid: Grid, y: Int, column_costs: [u8]) -> Bool {
  opaque

  is_model_of(model, grid)
    and every d in 0..grid.shift_count, x in d - reach..grid.columns + reach {
      column_cost_at(grid, column_costs, x, d) == model.column_cost(x, y, d)
    }
}

spec fn local_cost_at(grid: Grid, column_costs: [u8], x: Int, shift: Int) -> Int {
  opaque

  column_cost_at(grid, column_costs, x - 2, shift)
    + column_cost_at(grid, column_costs, x - 1, shift)
    + column_cost_at(grid, column_costs, x, shift)
    + column_cost_at(grid, column_costs, x + 1, shift)
    + column_cost_at(grid, column_costs, x + 2, shift)
}

spec fn paired_cost(grid: Grid, column_costs: [u8], x: Int, shift: Int, partner: Int) -> Int {
  opaque

  lower = local_cost_at(grid, column_costs, x, shift - 1)
  local_cost_at(grid, column_costs, x, shift)
    + if shift > 0 { min(lower, partner) } else { partner }
}

spec fn leads_by(grid: Grid, column_costs: [u8], x: Int, winner: Int, margin: Int) -> Bool {
  opaque

  count = min(x + 1, grid.shift_count)
  below = local_cost_at(grid, column_costs, x, if winner > 0 { winner - 1 } else { winner + 1 })
  above =
    local_cost_at(grid, column_costs, x, if winner + 1 < count { winner + 1 } else { winner - 1 })
  partner = min(below, above)
  every d in 0..count {
    lead = paired_cost(grid, column_costs, x, d, partner)
      - (local_cost_at(grid, column_costs, x, winner) + partner)
    if (d - winner).abs() > 1 { lead >= margin }
  }
}

// Whether `pixels` is the left image from row y on.
spec fn starts_at_row(model: Model, y: Int, pixels: [u8], stride: Int) -> Bool {
  stride == model.left.stride
    and 0 <= y * stride <= model.left.pixels.size
    and pixels == model.left.pixels[y * stride..]
}

proof fn column_costs_give_support(
  model: Model,
  grid: Grid,
  x: Int,
  y: Int,
  shift: Int,
  column_costs: [u8],
) {
  require are_column_costs(model, grid, y, column_costs), model.min_support > 0
  require x < grid.columns, 0 <= shift < min(x + 1, grid.shift_count)
  claim model.has_support(x, y, shift)
    == (not model.left.is_blank(x, y) and leads_by(grid, column_costs, x, shift, model.min_support))
}

proof fn blank_from_any_row(model: Model, x: Int, y: Int, pixels: [u8], stride: Int) {
  require x >= 0, stride >= 0, starts_at_row(model, y, pixels, stride)

  spec rest = Photo { pixels, stride }
  claim rest.is_blank(x, 0) == model.left.is_blank(x, y)
}

pub proof fn keeps_another_pixel(
  model: Model,
  grid: Grid,
  x: Int,
  y: Int,
  before: [u8],
  after: [u8],
) {
  spec start = x * grid.lanes()

  require is_model_of(model, grid), 0 <= x < grid.columns
  require before.size == grid.row_size(), after.size == before.size
  require every i in start + grid.lanes()..after.size { after[i] == before[i] }
  require has_costs(model, grid, x + 1, y, before)
  require every d in 0..model.shifts_in_view(x) { after[start + d] == model.cost(x, y, d) }

  claim has_costs(model, grid, x, y, after)
}

pub proof fn keeps_another_row(model: Model, grid: Grid, y: Position, before: [u8], after: [u8]) {
  spec start = row_start(grid, y)
  spec size = grid.row_size()

  require start + size <= after.size, before.size == after.size
  require every i in 0..after.size { start <= i < start + size or after[i] == before[i] }
  require has_rows(model, grid, y + 1, before), has_costs(model, grid, 0, y, after[start..][..size])

  claim has_rows(model, grid, y, after)
}
