// Takes back the shifts that the patterns near their own pixel don't bear out. A path carries a
// shift for any distance, so one can win on stripes, on a small obstacle or on a blank patch just
// because it's right somewhere else.

part proofs/support

import ./census { diameter, radius }
import ./grid { Grid, Position, block_size }
import ./model { Model, Photo }
import ./views { absent, unknown_shift }

// How far a local cost's window reaches from its center.
pub const reach = 2
const window_size = 2 * reach + 1

// The highest local cost: each pixel of the window differs on all 24 of its neighbors.
pub const max_support = 600
pub type Support = u16 where it <= max_support

// Only the latest rows' pattern costs are kept, and each row takes the place of the oldest.
pub inline fn recent_size(grid: Grid) -> Int { min(grid.rows, window_size) * grid.row_size() }

pub inline fn row_start(grid: Grid, y: Position) -> Int { y % window_size * grid.row_size() }

// The sums have the lanes of each column that a window can reach, from column -2 on.
pub inline fn sums_size(grid: Grid) -> Int { (grid.columns + 2 * reach) * grid.lanes() }

inline fn place(grid: Grid, x: Int, shift: Int) -> Int { (x + reach) * grid.lanes() + shift }

// Adds up each column's costs at each shift, over the five rows that are centered on row y.
pub simd fn sum_columns(grid: Grid, y: Position, recent: [u8], edit sums: [u8]) {
  require y < grid.rows, recent.size == recent_size(grid), sums.size == sums_size(grid)
  claim every model: Model {
    if has_rows(model, grid, max(y - reach, 0), recent) { are_sums(model, grid, y, sums) }
  } by {
    prove every d in 0..grid.shift_count, x in d - reach..grid.columns + reach {
      sum_at(grid, sums, x, d) == model.column_cost(x, y, d)
    } by {
      prove sum_at(grid, sums, x, d) == model.column_cost(x.clamp(d, grid.columns - 1), y, d)
    }
  }

  add_rows(grid, y, recent, edit sums[place(grid, 0, 0)..][..grid.row_size()])
  spec inner = sums[place(grid, 0, 0)..][..grid.row_size()]
  prove every x in 0..grid.columns, d in 0..grid.lanes() {
    sum_at(grid, sums, x, d) == lane_at(grid, inner, x, d)
  }

  repeat_edges(grid, edit sums)
}

inline fn add_rows(grid: Grid, y: Position, recent: [u8], edit sums: [u8]) {
  require recent.size == recent_size(grid), sums.size == grid.row_size(), y < grid.rows

  // The sums of the shifts that are in view are exact.
  claim every model: Model, x: Position, d: Position {
    if x < grid.columns
        and d < grid.shifts_in_view(x)
        and has_rows(model, grid, max(y - reach, 0), recent) {
      lane_at(grid, sums, x, d) == model.column_cost(x, y, d)
    }
  } by {
    prove 0 <= x * grid.lanes() + d < grid.row_size()
    prove every v in y - reach..y + reach + 1 {
      nearest_row(grid, v, recent)[x * grid.lanes() + d] == model.nearest_cost(x, v, d)
    } by {
      prove has_row(model, grid, v.clamp(0, grid.rows - 1), recent)
      prove has_costs(model, grid, 0, v.clamp(0, grid.rows - 1), nearest_row(grid, v, recent))
      prove lane_at(grid, nearest_row(grid, v, recent), x, d) == model.nearest_cost(x, v, d)
    }
  }

  for i in 0..sums.size {
    // Five real costs fit in a byte. Only the lanes that are out of view saturate.
    var sum: u8 = 0
    for k in 0..window_size {
      sum = sum.saturating_add(nearest_row(grid, y - reach + k, recent)[i])
    }

    sums[i] = sum
  }
}

inline fn nearest_row(grid: Grid, y: Int, recent: [u8]) -> [u8] {
  require recent.size == recent_size(grid)

  recent[row_start(grid, y.clamp(0, grid.rows - 1))..][..grid.row_size()]
}

// A shift has costs from the column where it comes into view to the last. This gives the two
// columns beyond each of those ends the sum of the nearest.
fn repeat_edges(grid: Grid, edit sums: [u8]) {
  require sums.size == sums_size(grid)
  claim every d in 0..grid.shift_count, x in d - reach..grid.columns + reach {
    sum_at(grid, sums, x, d) == sum_at(grid, old sums, x.clamp(d, grid.columns - 1), d)
  }

  // First fill the columns that lie outside the grid.
  last = grid.columns - 1
  for lane in 0..grid.lanes() {
    invariant every d in 0..grid.lanes(), x in -reach..grid.columns + reach {
      sum_at(grid, sums, x, d)
        == sum_at(grid, old sums, if d < lane { x.clamp(0, last) } else { x }, d)
    }

    repeat_sum(grid, lane, 0, -reach, edit sums)
    repeat_sum(grid, lane, last, last + 1, edit sums)
  }

  // Every shift but 0 comes into view farther in.
  for shift in 1..grid.shift_count {
    invariant every d in 0..grid.shift_count, x in d - reach..grid.columns + reach {
      sum_at(grid, sums, x, d)
        == sum_at(grid, old sums, x.clamp(if d < shift { d } else { 0 }, last), d)
    }

    repeat_sum(grid, shift, shift, shift - reach, edit sums)
  }
}

// Copies a lane's sum from the column `from` to the column `to` and the one after it.
inline fn repeat_sum(grid: Grid, lane: Size, from: Position, to: Int, edit sums: [u8]) {
  require sums.size == sums_size(grid), lane < grid.lanes()
  require from < grid.columns, -reach <= to <= grid.columns
  claim every d in 0..grid.lanes(), x in -reach..grid.columns + reach {
    source = if d == lane and to <= x <= to + 1 { from } else { x }
    sum_at(grid, sums, x, d) == sum_at(grid, old sums, source, d)
  }

  sum = sums[place(grid, from, lane)]
  sums[place(grid, to, lane)] = sum
  sums[place(grid, to + 1, lane)] = sum
}

// Makes each pixel of a row unknown if its shift has less than the minimum support. `pixels` has
// the five rows of the left image around it, which start `stride` bytes apart.
pub simd fn drop_unsupported(
  grid: Grid,
  min_support: Support,
  pixels: [u8],
  stride: Size,
  sums: [u8],
  edit shifts: [u16],
  edit confidences: [u16],
) {
  require min_support > 0, sums.size == sums_size(grid)
  require pixels.size >= 2 * radius * stride + grid.columns + 2 * radius
  require shifts.size == grid.columns, confidences.size == grid.columns
  proved require every x in 0..grid.columns {
    shifts[x] == unknown_shift or shifts[x] < grid.shifts_in_view(x)
  }

  // Given the model's sums, a shift stays exactly when the model says that it has support.
  claim every model: Model, x: Position, y: Int {
    if x < grid.columns
        and are_sums(model, grid, y, sums)
        and starts_at_row(model, y, pixels, stride)
        and model.min_support == min_support {
      if (old shifts)[x] == unknown_shift or model.has_support(x, y, (old shifts)[x]) {
        shifts[x] == (old shifts)[x] and confidences[x] == (old confidences)[x]
      } else {
        shifts[x] == unknown_shift and confidences[x] == 0
      }
    }
  } by {
    blank_from_any_row(model, x, y, pixels, stride)
    if (old shifts)[x] != unknown_shift {
      sums_give_support(model, grid, x, y, (old shifts)[x], sums)
    }
  }

  spec photo = Photo { pixels, stride }
  for x in 0..grid.columns {
    invariant every u in 0..grid.columns {
      was = (old shifts)[u]
      if u >= x
          or was == unknown_shift
          or (not photo.is_blank(u, 0) and leads_by(grid, sums, u, was, min_support)) {
        shifts[u] == was and confidences[u] == (old confidences)[u]
      } else {
        shifts[u] == unknown_shift and confidences[u] == 0
      }
    }

    if shifts[x] == unknown_shift { continue }
    if is_blank(pixels, stride, x) or local_lead(grid, x, shifts[x], sums) < min_support {
      (shifts[x], confidences[x]) = (unknown_shift, 0)
    }
  }
}

// Whether all of a pixel's pattern window is one shade.
inline fn is_blank(pixels: [u8], stride: Size, x: Position) -> Bool {
  require 2 * radius * stride + x + 2 * radius < pixels.size
  claim result == Photo { pixels, stride }.is_blank(x, 0)

  shade = pixels[radius * stride + x + radius]
  for dy in 0..diameter {
    for dx in 0..diameter {
      if pixels[dy * stride + x + dx] != shade { return false }
    }
  }

  true
}

// The smaller of the winner's two leads: alone over the shifts more than a pixel from it, and in a
// pair over the other pairs of adjacent shifts. A match that lies between two shifts makes neither
// of them very cheap, but a pair costs about the same wherever in it the match lies.
inline fn local_lead(grid: Grid, x: Position, winner: u16, sums: [u8]) -> Int {
  require x < grid.columns, winner < grid.shifts_in_view(x), sums.size == sums_size(grid)
  claim every margin: Support {
    (result >= margin) == leads_by(grid, sums, x, winner, margin)
  }

  in_view = u16(grid.shifts_in_view(x))
  if in_view == 1 { return absent }

  // The winner's partner is the cheaper shift beside it. Each rival is paired with that partner,
  // which then cancels out, or with the shift below its own if that's cheaper. So one pass finds
  // both leads.
  below = local_cost(grid, x, if winner > 0 { winner - 1 } else { winner + 1 }, sums)
  above = local_cost(grid, x, if winner + 1 < in_view { winner + 1 } else { winner - 1 }, sums)
  partner = min(below, above)

  (first_near, last_near) = (max(winner, 1) - 1, winner + 1)
  var rivals = [absent; block_size]
  for block in 0..grid.blocks {
    invariant every d in 0..min(block * block_size, in_view) {
      if (d - winner).abs() > 1 {
        rivals[d % block_size] <= paired_sum(grid, sums, x, d, partner)
      }
    }

    invariant every k in 0..block_size {
      rivals[k] == absent or any d in 0..Int(in_view) {
        (d - winner).abs() > 1 and rivals[k] == paired_sum(grid, sums, x, d, partner)
      }
    }

    // Shift 0 has none below it, so its `lower` is from another column, and isn't used.
    at = block * block_size
    for k in 0..block_size {
      (shift, lower) = (u16(at) + u16(k), local_cost(grid, x, at + k - 1, sums))
      cost = local_cost(grid, x, at + k, sums)
        + if shift > 0 { min(lower, partner) } else { partner }
      is_rival = (shift < first_near) | ((shift > last_near) & (shift < in_view))
      rivals[k] = if is_rival { min(rivals[k], cost) } else { rivals[k] }
    }
  }

  var rival = absent
  for k in 0..block_size { rival = min(rival, rivals[k]) }
  Int(rival) - Int(local_cost(grid, x, winner, sums) + partner)
}

pub inline fn local_cost(grid: Grid, x: Position, shift: Int, sums: [u8]) -> u16 {
  claim result == window_sum(grid, sums, x, shift)

  var cost: u16 = 0
  for k in 0..window_size { cost += u16(sums[place(grid, x - reach + k, shift)]) }
  cost
}
