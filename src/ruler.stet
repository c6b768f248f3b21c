// Turns shifts into millimeters. Each is first refined to a sixteenth of a pixel, by how its local
// cost compares with those of the shifts on either side, and then corrected for the cameras' drift.

import ./grid { Grid, Position }
import ./model { Model, Scale, offset_of }
import ./support
import ./views { unknown_shift }

// The distance of a pixel that has none, and that of one which is beyond the largest asked for.
pub const unknown_distance: u16 = 0
pub const far_distance: u16 = 65_535

pub type FocalLength = Int where 1 <= it <= 100_000_000  // In thousandths of a pixel.
pub type Baseline = Int where 1 <= it <= 10_000_000      // In micrometers.
pub type Millimeters = Int where unknown_distance < it < far_distance
pub type Correction = Int where -1024 <= it <= 1024  // In sixteenths of a pixel.

// A fine shift is in sixteenths of a pixel, and so is its offset from the whole shift.
const steps_per_pixel = 16
const max_offset = steps_per_pixel / 2
type Offset = Int where -max_offset <= it <= max_offset
type FineShift = Int where 0 <= it <= steps_per_pixel * 65_535

pub data Ruler {
  focal_length: FocalLength,
  baseline: Baseline,
  max_distance: Millimeters,
  shift_correction: Correction,
}

pub spec fn Ruler.scale(self) -> Scale {
  Scale {
    focal_length: @focal_length,
    baseline: @baseline,
    max_distance: @max_distance,
    shift_correction: @shift_correction,
  }
}

// Writes the distance of each pixel in a row, given the row's column costs.
pub fn Ruler.measure_row(
  self,
  grid: Grid,
  column_costs: [u8],
  shifts: [u16],
  edit distances: [u16],
) {
  require column_costs.size == support.column_costs_size(grid)
  require shifts.size == grid.columns, distances.size == grid.columns

  // Given the model's column costs, each pixel gets the model's distance.
  claim every model: Model, x: Position, y: Int {
    if x < grid.columns and support.are_column_costs(model, grid, y, column_costs) {
      distances[x]
        == if shifts[x] == unknown_shift {
          0
        } else {
          @scale().distance(model.fine_shift(x, y, shifts[x]))
        }
    }
  }

  for x, shift in shifts {
    distances[x] = if shift == unknown_shift {
      unknown_distance
    } else {
      @distance(fine_shift(grid, x, shift, column_costs))
    }
  }
}

inline fn fine_shift(grid: Grid, x: Position, shift: Position, column_costs: [u8]) -> FineShift {
  require x < grid.columns, column_costs.size == support.column_costs_size(grid)
  claim every model: Model, y: Int {
    if support.are_column_costs(model, grid, y, column_costs) {
      result == model.fine_shift(x, y, shift)
    }
  }

  whole = steps_per_pixel * shift
  if shift == 0 or shift + 1 >= grid.shifts_in_view(x) { return whole }
  below = support.local_cost(grid, x, shift - 1, column_costs)
  own = support.local_cost(grid, x, shift, column_costs)
  above = support.local_cost(grid, x, shift + 1, column_costs)
  whole + offset(below, own, above)
}

inline fn Ruler.distance(self, fine: FineShift) -> u16 {
  claim result == @scale().distance(fine)

  // A negative correction can take the shift of a very distant thing below 0.
  corrected = fine + @shift_correction
  if corrected <= 0 { return far_distance }

  // This is twice the distance, rounded down, which is enough to round its halves up exactly.
  doubled = 2 * steps_per_pixel * @focal_length * @baseline / 1_000_000 / corrected
  spec divisor = 1_000_000 * corrected
  prove (doubled + 1) / 2 == (32 * @focal_length * @baseline + divisor) / (2 * divisor)
  rounded = max((doubled + 1) / 2, 1)
  if rounded > @max_distance { far_distance } else { u16(rounded) }
}

// Finds the tip of the V that passes through the local costs of three shifts in a row.
inline fn offset(below: u16, own: u16, above: u16) -> Offset {
  claim result == offset_of(below, own, above)

  slope = Int(max(below, above)) - Int(own)
  if slope <= 0 { return 0 }
  gap = Int(max(below, above) - min(below, above))
  size = min((2 * max_offset * gap + slope) / (2 * slope), max_offset)
  if below < above { -size } else { size }
}
