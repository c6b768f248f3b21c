// Takes back the shifts that the patterns near their own pixel don't bear out. A path carries a
// shift for any distance, so one can win on stripes, on a small obstacle or on a blank patch just
// because it's right somewhere else.

import ./grid { Grid, Position, block_size }
import ./views { absent, unknown }

// How far a local cost's window reaches from its center.
pub const reach = 2
const window_size = 2 * reach + 1

// The highest local cost: each pixel of the window differs on all 24 of its neighbors.
pub const max_support = 600
pub type Support = u16 where it <= max_support

// Only the latest rows' pattern costs are kept, and each row takes the place of the oldest.
pub inline fn recent_size(grid: Grid) -> Int { min(grid.rows, window_size) * grid.row_size() }

pub inline fn row_start(grid: Grid, y: Position) -> Int { y % window_size * grid.row_size() }

// The sums have the lanes of each column that a window can reach, from column -2 on.
pub inline fn sums_size(grid: Grid) -> Int { (grid.columns + 2 * reach) * grid.lanes() }

inline fn place(grid: Grid, x: Int, shift: Int) -> Int { (x + reach) * grid.lanes() + shift }

// Adds up each column's costs at each shift, over the five rows that are centered on row y.
pub simd fn sum_columns(grid: Grid, y: Position, recent: [u8], edit sums: [u8]) {
  require y < grid.rows, recent.size == recent_size(grid), sums.size == sums_size(grid)

  add_rows(grid, y, recent, edit sums[place(grid, 0, 0)..][..grid.row_size()])
  repeat_edges(grid, edit sums)
}

inline fn add_rows(grid: Grid, y: Position, recent: [u8], edit sums: [u8]) {
  require recent.size == recent_size(grid), sums.size == grid.row_size()

  (top, above) = (nearest_row(grid, y - 2, recent), nearest_row(grid, y - 1, recent))
  middle = nearest_row(grid, y, recent)
  (below, bottom) = (nearest_row(grid, y + 1, recent), nearest_row(grid, y + 2, recent))
  for i in 0..sums.size {
    // Five real costs fit in a byte. Only the lanes that are out of view saturate.
    upper = top[i].saturating_add(above[i])
    lower = below[i].saturating_add(bottom[i])
    sums[i] = upper.saturating_add(middle[i]).saturating_add(lower)
  }
}

inline fn nearest_row(grid: Grid, y: Int, recent: [u8]) -> [u8] {
  require recent.size == recent_size(grid)

  recent[row_start(grid, y.clamp(0, grid.rows - 1))..][..grid.row_size()]
}

// A shift has costs from the column where it comes into view to the last. This gives the two
// columns beyond each of those ends the sum of the nearest.
fn repeat_edges(grid: Grid, edit sums: [u8]) {
  require sums.size == sums_size(grid)

  last = grid.columns - 1
  for lane in 0..grid.lanes() {
    (leftmost, rightmost) = (sums[place(grid, 0, lane)], sums[place(grid, last, lane)])
    sums[place(grid, -2, lane)] = leftmost
    sums[place(grid, -1, lane)] = leftmost
    sums[place(grid, last + 1, lane)] = rightmost
    sums[place(grid, last + 2, lane)] = rightmost
  }

  for shift in 1..grid.shift_count {
    leftmost = sums[place(grid, shift, shift)]
    sums[place(grid, shift - 2, shift)] = leftmost
    sums[place(grid, shift - 1, shift)] = leftmost
  }
}

// Makes each pixel of a row unknown if its shift has less than the minimum support. `pixels` has
// the five rows of the left image around it, which start `stride` bytes apart.
pub simd fn drop_unsupported(
  grid: Grid,
  min_support: Support,
  pixels: [u8],
  stride: Size,
  sums: [u8],
  edit shifts: [u16],
  edit confidences: [u16],
) {
  require min_support > 0, sums.size == sums_size(grid)
  require pixels.size >= 2 * reach * stride + grid.columns + 2 * reach
  require shifts.size == grid.columns, confidences.size == grid.columns

  for x in 0..grid.columns {
    if shifts[x] == unknown { continue }
    if is_blank(pixels, stride, x) or local_lead(grid, x, shifts[x], sums) < min_support {
      (shifts[x], confidences[x]) = (unknown, 0)
    }
  }
}

inline fn is_blank(pixels: [u8], stride: Size, x: Position) -> Bool {
  shade = pixels[reach * stride + x + reach]
  for dy in 0..window_size {
    for dx in 0..window_size {
      if pixels[dy * stride + x + dx] != shade { return false }
    }
  }

  true
}

// The lowest local cost among the shifts more than a pixel from the winner, less the winner's own.
inline fn local_lead(grid: Grid, x: Position, winner: u16, sums: [u8]) -> Int {
  require x < grid.columns, winner < grid.shift_count, sums.size == sums_size(grid)

  in_view = u16(grid.shifts_in_view(x))
  (first_near, last_near) = (max(winner, 1) - 1, winner + 1)
  var rivals = [absent; block_size]
  for block in 0..grid.blocks {
    at = block * block_size
    for k in 0..block_size {
      (shift, cost) = (u16(at) + u16(k), local_cost(grid, x, at + k, sums))
      is_rival = (shift < first_near) | ((shift > last_near) & (shift < in_view))
      rivals[k] = if is_rival { min(rivals[k], cost) } else { rivals[k] }
    }
  }

  var rival = absent
  for k in 0..block_size { rival = min(rival, rivals[k]) }
  Int(rival) - Int(local_cost(grid, x, winner, sums))
}

inline fn local_cost(grid: Grid, x: Position, shift: Int, sums: [u8]) -> u16 {
  u16(sums[place(grid, x - 2, shift)])
    + u16(sums[place(grid, x - 1, shift)])
    + u16(sums[place(grid, x, shift)])
    + u16(sums[place(grid, x + 1, shift)])
    + u16(sums[place(grid, x + 2, shift)])
}
