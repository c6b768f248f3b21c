// Takes back the shifts that the patterns near their own pixel don't bear out. A path carries a
// shift for any distance, so one can win on stripes, on a small obstacle or on a blank patch just
// because it's right somewhere else.

part proofs/support

import ./census { diameter, radius }
import ./grid { Grid, Position, block_size }
import ./model { Model, Photo }
import ./views { absent, unknown_shift }

// How far a local cost's window reaches from its center.
pub const reach = 2
const window_size = 2 * reach + 1

// The highest local cost: each pixel of the window differs on all 24 of its neighbors.
pub const max_support = 600
pub type Support = u16 where it <= max_support

// Only the latest rows' pattern costs are kept, and each row takes the place of the oldest.
pub inline fn recent_size(grid: Grid) -> Int { min(grid.rows, window_size) * grid.row_size() }

pub inline fn row_start(grid: Grid, y: Position) -> Int { y % window_size * grid.row_size() }

// A column's cost is the sum of its five rows' pattern costs. These have the lanes of each column
// that a window can reach, from column -2 on.
pub inline fn column_costs_size(grid: Grid) -> Int { (grid.columns + 2 * reach) * grid.lanes() }

inline fn place(grid: Grid, x: Int, shift: Int) -> Int { (x + reach) * grid.lanes() + shift }

// Adds up each column's costs at each shift, over the five rows that are centered on row y.
pub simd fn sum_columns(grid: Grid, y: Position, recent: [u8], edit column_costs: [u8]) {
  require y < grid.rows,
    recent.size == recent_size(grid),
    column_costs.size == column_costs_size(grid)
  claim every model: Model {
    if has_rows(model, grid, max(y - reach, 0), recent) {
      are_column_costs(model, grid, y, column_costs)
    }
  } by {
    prove every d in 0..grid.shift_count, x in d - reach..grid.columns + reach {
      column_cost_at(grid, column_costs, x, d) == model.column_cost(x, y, d)
    } by {
      prove column_cost_at(grid, column_costs, x, d)
        == model.column_cost(x.clamp(d, grid.columns - 1), y, d)
    }
  }

  add_rows(grid, y, recent, edit column_costs[place(grid, 0, 0)..][..grid.row_size()])
  spec inner = column_costs[place(grid, 0, 0)..][..grid.row_size()]
  prove every x in 0..grid.columns, d in 0..grid.lanes() {
    column_cost_at(grid, column_costs, x, d) == lane_at(grid, inner, x, d)
  }

  repeat_edges(grid, edit column_costs)
}

inline fn add_rows(grid: Grid, y: Position, recent: [u8], edit column_costs: [u8]) {
  require recent.size == recent_size(grid), column_costs.size == grid.row_size(), y < grid.rows

  // The costs of the shifts that are in view are exact.
  claim every model: Model, x: Position, d: Position {
    if x < grid.columns
        and d < grid.shifts_in_view(x)
        and has_rows(model, grid, max(y - reach, 0), recent) {
      lane_at(grid, column_costs, x, d) == model.column_cost(x, y, d)
    }
  } by {
    prove every v in y - reach..y + reach + 1 {
      nearest_row(grid, v, recent)[x * grid.lanes() + d] == model.nearest_cost(x, v, d)
    } by {
      prove has_row(model, grid, v.clamp(0, grid.rows - 1), recent)
      prove lane_at(grid, nearest_row(grid, v, recent), x, d) == model.nearest_cost(x, v, d)
    }
  }

  for i in 0..column_costs.size {
    // Five real costs fit in a byte. Only the lanes that are out of view saturate.
    var cost: u8 = 0
    for k in 0..window_size {
      cost = cost.saturating_add(nearest_row(grid, y - reach + k, recent)[i])
    }

    column_costs[i] = cost
  }
}

inline fn nearest_row(grid: Grid, y: Int, recent: [u8]) -> [u8] {
  require recent.size == recent_size(grid)

  recent[row_start(grid, y.clamp(0, grid.rows - 1))..][..grid.row_size()]
}

// A shift has costs from the column where it comes into view to the last. This gives the two
// columns beyond each of those ends the cost of the nearest.
fn repeat_edges(grid: Grid, edit column_costs: [u8]) {
  require column_costs.size == column_costs_size(grid)
  claim every d in 0..grid.shift_count, x in d - reach..grid.columns + reach {
    column_cost_at(grid, column_costs, x, d)
      == column_cost_at(grid, old column_costs, x.clamp(d, grid.columns - 1), d)
  }

  // First fill the columns that lie outside the grid.
  last = grid.columns - 1
  for lane in 0..grid.lanes() {
    invariant every d in 0..grid.lanes(), x in -reach..grid.columns + reach {
      column_cost_at(grid, column_costs, x, d)
        == column_cost_at(grid, old column_costs, if d < lane { x.clamp(0, last) } else { x }, d)
    }

    repeat_cost(grid, lane, 0, -reach, edit column_costs)
    repeat_cost(grid, lane, last, last + 1, edit column_costs)
  }

  // Every shift but 0 comes into view farther in.
  for shift in 1..grid.shift_count {
    invariant every d in 0..grid.shift_count, x in d - reach..grid.columns + reach {
      column_cost_at(grid, column_costs, x, d)
        == column_cost_at(grid, old column_costs, x.clamp(if d < shift { d } else { 0 }, last), d)
    }

    repeat_cost(grid, shift, shift, shift - reach, edit column_costs)
  }
}

// Copies a lane's cost from the column `from` to the column `to` and the one after it.
inline fn repeat_cost(grid: Grid, lane: Size, from: Position, to: Int, edit column_costs: [u8]) {
  require column_costs.size == column_costs_size(grid), lane < grid.lanes()
  require from < grid.columns, -reach <= to <= grid.columns
  claim every d in 0..grid.lanes(), x in -reach..grid.columns + reach {
    source = if d == lane and to <= x <= to + 1 { from } else { x }
    column_cost_at(grid, column_costs, x, d) == column_cost_at(grid, old column_costs, source, d)
  }

  cost = column_costs[place(grid, from, lane)]
  column_costs[place(grid, to, lane)] = cost
  column_costs[place(grid, to + 1, lane)] = cost
}

// Makes each pixel of a row unknown if its shift has less than the minimum support. `pixels` has
// the five rows of the left image around it, which start `stride` bytes apart.
pub simd fn drop_unsupported(
  grid: Grid,
  min_support: Support,
  pixels: [u8],
  stride: Size,
  column_costs: [u8],
  edit shifts: [u16],
  edit confidences: [u16],
) {
  require min_support > 0, column_costs.size == column_costs_size(grid)
  require pixels.size >= 2 * radius * stride + grid.columns + 2 * radius
  require shifts.size == grid.columns, confidences.size == grid.columns
  proved require every x in 0..grid.columns {
    shifts[x] == unknown_shift or shifts[x] < grid.shifts_in_view(x)
  }

  // Given the model's column costs, a shift stays exactly when the model says that it has support.
  claim every model: Model, x: Position, y: Int {
    if x < grid.columns
        and are_column_costs(model, grid, y, column_costs)
        and starts_at_row(model, y, pixels, stride)
        and model.min_support == min_support {
      if (old shifts)[x] == unknown_shift or model.has_support(x, y, (old shifts)[x]) {
        shifts[x] == (old shifts)[x] and confidences[x] == (old confidences)[x]
      } else {
        shifts[x] == unknown_shift and confidences[x] == 0
      }
    }
  } by {
    blank_from_any_row(model, x, y, pixels, stride)
    if (old shifts)[x] != unknown_shift {
      column_costs_give_support(model, grid, x, y, (old shifts)[x], column_costs)
    }
  }

  spec photo = Photo { pixels, stride }
  for x in 0..grid.columns {
    invariant every u in 0..grid.columns {
      was = (old shifts)[u]
      if u >= x
          or was == unknown_shift
          or (not photo.is_blank(u, 0) and leads_by(grid, column_costs, u, was, min_support)) {
        shifts[u] == was and confidences[u] == (old confidences)[u]
      } else {
        shifts[u] == unknown_shift and confidences[u] == 0
      }
    }

    if shifts[x] == unknown_shift { continue }
    if is_blank(pixels, stride, x) or local_lead(grid, x, shifts[x], column_costs) < min_support {
      (shifts[x], confidences[x]) = (unknown_shift, 0)
    }
  }
}

// Whether all of a pixel's pattern window is one shade.
inline fn is_blank(pixels: [u8], stride: Size, x: Position) -> Bool {
  require 2 * radius * stride + x + 2 * radius < pixels.size
  claim result == Photo { pixels, stride }.is_blank(x, 0)

  shade = pixels[radius * stride + x + radius]
  for dy in 0..diameter {
    for dx in 0..diameter {
      if pixels[dy * stride + x + dx] != shade { return false }
    }
  }

  true
}

// The smaller of the winner's two leads: alone over the shifts more than a pixel from it, and in a
// pair over the other pairs of adjacent shifts. A match that lies between two shifts makes neither
// of them very cheap, but a pair costs about the same wherever in it the match lies.
inline fn local_lead(grid: Grid, x: Position, winner: u16, column_costs: [u8]) -> Int {
  require x < grid.columns,
    winner < grid.shifts_in_view(x),
    column_costs.size == column_costs_size(grid)
  claim every margin: Support {
    (result >= margin) == leads_by(grid, column_costs, x, winner, margin)
  }

  in_view = u16(grid.shifts_in_view(x))
  if in_view == 1 { return absent }

  // The winner's partner is the cheaper shift beside it. Each rival is paired with that partner,
  // which then cancels out, or with the shift below its own if that's cheaper. So one pass finds
  // both leads.
  below = local_cost(grid, x, if winner > 0 { winner - 1 } else { winner + 1 }, column_costs)
  above =
    local_cost(grid, x, if winner + 1 < in_view { winner + 1 } else { winner - 1 }, column_costs)
  partner = min(below, above)

  (first_near, last_near) = (max(winner, 1) - 1, winner + 1)
  var rivals = [absent; block_size]
  for block in 0..grid.blocks {
    invariant every d in 0..min(block * block_size, in_view) {
      if (d - winner).abs() > 1 {
        rivals[d % block_size] <= paired_cost(grid, column_costs, x, d, partner)
      }
    }

    invariant every k in 0..block_size {
      rivals[k] == absent or any d in 0..Int(in_view) {
        (d - winner).abs() > 1 and rivals[k] == paired_cost(grid, column_costs, x, d, partner)
      }
    }

    // Shift 0 has none below it, so its `lower` is from another column, and isn't used.
    at = block * block_size
    for k in 0..block_size {
      (shift, lower) = (u16(at) + u16(k), local_cost(grid, x, at + k - 1, column_costs))
      cost = local_cost(grid, x, at + k, column_costs)
        + if shift > 0 { min(lower, partner) } else { partner }
      is_rival = (shift < first_near) | ((shift > last_near) & (shift < in_view))
      rivals[k] = if is_rival { min(rivals[k], cost) } else { rivals[k] }
    }
  }

  var rival = absent
  for k in 0..block_size { rival = min(rival, rivals[k]) }
  Int(rival) - Int(local_cost(grid, x, winner, column_costs) + partner)
}

pub inline fn local_cost(grid: Grid, x: Position, shift: Int, column_costs: [u8]) -> u16 {
  claim result == local_cost_at(grid, column_costs, x, shift)

  var cost: u16 = 0
  for k in 0..window_size { cost += u16(column_costs[place(grid, x - reach + k, shift)]) }
  cost
}
