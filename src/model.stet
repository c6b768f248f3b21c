// Defines a frame's answers, in exact arithmetic and with no thought for speed. None of it is
// compiled. Claims compare the library with it, so it mustn't use the library's code or constants.

// An image's pixels, whose rows start `stride` bytes apart.
pub spec data Photo { pixels: List<u8>, stride: Int }

// Two images and the settings to match them by. Columns and rows are those of the pixels that have
// a whole 5 by 5 window, so the model's (0, 0) is an image's (2, 2).
pub spec data Model {
  left: Photo,
  right: Photo,
  columns: Int,
  rows: Int,
  shift_count: Int,
  step_penalty: Int,
  jump_penalty: Int,
  min_confidence: Int,
  min_support: Int,
  min_contrast: Int,
}

pub spec fn Photo.at(self, x: Int, y: Int) -> u8 { @pixels.get(y * @stride + x) else 0 }

// Whether one of a pixel's 24 neighbors, counted in reading order, is darker than it is.
pub spec fn Photo.is_darker(self, x: Int, y: Int, neighbor: Int) -> Bool {
  place = if neighbor < 12 { neighbor } else { neighbor + 1 }
  @at(x + place % 5, y + place / 5) < @at(x + 2, y + 2)
}

pub spec fn Model.differs(self, x: Int, y: Int, shift: Int, neighbor: Int) -> Bool {
  @left.is_darker(x, y, neighbor) != @right.is_darker(x - shift, y, neighbor)
}

// The number of neighbors on which the left pixel (x, y) differs from the right pixel at a shift.
pub spec fn Model.cost(self, x: Int, y: Int, shift: Int) -> Int {
  opaque

  claim 0 <= result <= 24

  range_list(0, 24).count(neighbor => @differs(x, y, shift, neighbor))
}

pub spec fn Model.has_pixel(self, x: Int, y: Int) -> Bool { 0 <= x < @columns and 0 <= y < @rows }

// How many shifts, counting from 0, keep a match for column x inside the right image.
pub spec fn Model.shifts_in_view(self, x: Int) -> Int { min(x + 1, @shift_count) }

// Each shift's cost at (x, y), on the straight path that gets there by moves of (dx, dy).
pub spec fn Model.path(self, x: Int, y: Int, dx: Int, dy: Int) -> List<Int> {
  opaque

  require dx != 0 or dy != 0
  decreases 2 + (if dx > 0 { x } else { @columns - x }) + (if dy > 0 { y } else { @rows - y })
  claim result.size == if @has_pixel(x, y) { max(@shifts_in_view(x), 0) } else { 0 }

  if not @has_pixel(x, y) { return [] }
  before = @path(x - dx, y - dy, dx, dy)
  range_list(0, @shifts_in_view(x)).map(shift => @cost(x, y, shift) + @penalty(before, x, shift))
}

// The cheapest of keeping a shift, stepping to it and jumping to it, for a path that arrives at
// column x with the costs `before`.
pub spec fn Model.penalty(self, before: [Int], x: Int, shift: Int) -> Int {
  opaque

  step = min(@lag(before, x, shift - 1), @lag(before, x, shift + 1)) + @step_penalty
  min(@lag(before, x, shift), min(step, @jump_penalty))
}

// How far a shift is behind the path's best. One that has just come into view is level with it, and
// one that's out of view is no better than a jump.
spec fn Model.lag(self, before: [Int], x: Int, shift: Int) -> Int {
  if 0 <= shift < before.size { return before[shift] - lowest_of(before) }
  if 0 <= shift < @shifts_in_view(x) { 0 } else { @jump_penalty }
}

// A shift's summed cost: its costs on all eight paths.
pub spec fn Model.total(self, x: Int, y: Int, shift: Int) -> Int {
  opaque

  require @has_pixel(x, y), 0 <= shift < @shifts_in_view(x)

  @path(x, y, 1, 0)[shift]
    + @path(x, y, -1, 0)[shift]
    + @path(x, y, 0, 1)[shift]
    + @path(x, y, 0, -1)[shift]
    + @path(x, y, 1, 1)[shift]
    + @path(x, y, -1, -1)[shift]
    + @path(x, y, 1, -1)[shift]
    + @path(x, y, -1, 1)[shift]
}

// The totals that the left pixel (x, y) chooses from, by shift.
pub spec fn Model.left_totals(self, x: Int, y: Int) -> List<Int> {
  if not @has_pixel(x, y) { return [] }
  range_list(0, @shifts_in_view(x)).map(shift => @total(x, y, shift))
}

// The same for the right pixel (x, y), which each shift pairs with the left pixel (x + shift, y).
pub spec fn Model.right_totals(self, x: Int, y: Int) -> List<Int> {
  if not @has_pixel(x, y) { return [] }
  range_list(0, min(@columns - x, @shift_count)).map(shift => @total(x + shift, y, shift))
}

// Whether a shift clearly beats the alternatives. It has to be cheaper than every other, and
// cheaper by `margin` than those more than a pixel away, of which there has to be at least one.
pub spec fn beats_all(totals: [Int], shift: Int, margin: Int) -> Bool {
  opaque

  0 <= shift < totals.size
    and (shift - 2 >= 0 or shift + 2 < totals.size)
    and every other in 0..totals.size {
      lead = totals[other] - totals[shift]
      other == shift or lead >= if (other - shift).abs() > 1 { margin } else { 1 }
    }
}

// Whether a shift clearly wins both at the left pixel (x, y) and at the right pixel it points to.
pub spec fn Model.both_views_pick(self, x: Int, y: Int, shift: Int, margin: Int) -> Bool {
  beats_all(@left_totals(x, y), shift, margin)
    and beats_all(@right_totals(x - shift, y), shift, margin)
}

// Whether this is what the views make of a pixel. It's unknown (65,535) exactly when no shift wins
// by the minimum in both views. Otherwise its confidence is the smaller of the two leads.
pub spec fn Model.is_pick(self, x: Int, y: Int, shift: Int, confidence: Int) -> Bool {
  opaque

  if shift == 65_535 {
    confidence == 0
      and every other in 0..@shift_count { not @both_views_pick(x, y, other, @min_confidence) }
  } else {
    confidence >= @min_confidence
      and @both_views_pick(x, y, shift, confidence)
      and not @both_views_pick(x, y, shift, confidence + 1)
  }
}

// Whether all of a pixel's 5 by 5 window is one shade.
pub spec fn Photo.is_blank(self, x: Int, y: Int) -> Bool {
  every dx in 0..5, dy in 0..5 { @at(x + dx, y + dy) == @at(x + 2, y + 2) }
}

// A shift's cost at the pixel nearest to (x, y) that has one.
pub spec fn Model.nearest_cost(self, x: Int, y: Int, shift: Int) -> Int {
  @cost(max(shift, min(x, @columns - 1)), max(0, min(y, @rows - 1)), shift)
}

// A shift's cost over the five pixels of a column that are centered on (x, y).
pub spec fn Model.column_cost(self, x: Int, y: Int, shift: Int) -> Int {
  opaque

  @nearest_cost(x, y - 2, shift)
    + @nearest_cost(x, y - 1, shift)
    + @nearest_cost(x, y, shift)
    + @nearest_cost(x, y + 1, shift)
    + @nearest_cost(x, y + 2, shift)
}

// A shift's cost over the 5 by 5 pixels that are centered on (x, y), with no penalties.
pub spec fn Model.local_cost(self, x: Int, y: Int, shift: Int) -> Int {
  opaque

  @column_cost(x - 2, y, shift)
    + @column_cost(x - 1, y, shift)
    + @column_cost(x, y, shift)
    + @column_cost(x + 1, y, shift)
    + @column_cost(x + 2, y, shift)
}

// Whether a shift's local cost is lower by `margin` than those more than a pixel away.
pub spec fn Model.beats_shifts(self, x: Int, y: Int, shift: Int, margin: Int) -> Bool {
  opaque

  every other in 0..@shifts_in_view(x) {
    lead = @local_cost(x, y, other) - @local_cost(x, y, shift)
    if (other - shift).abs() > 1 { lead >= margin }
  }
}

// The cost of the pair of shifts `upper - 1` and `upper`, which stands for all that lie between.
pub spec fn Model.pair_cost(self, x: Int, y: Int, upper: Int) -> Int {
  opaque

  @local_cost(x, y, upper - 1) + @local_cost(x, y, upper)
}

// Whether a shift is in a pair that's cheaper by `margin` than every pair that it isn't in.
pub spec fn Model.beats_pairs(self, x: Int, y: Int, shift: Int, margin: Int) -> Bool {
  opaque

  count = @shifts_in_view(x)
  (below, above) = (@pair_cost(x, y, shift), @pair_cost(x, y, shift + 1))
  own = if shift == 0 { above } else if shift == count - 1 { below } else { min(below, above) }
  every upper in 1..count {
    if upper - 1 != shift and upper != shift { @pair_cost(x, y, upper) - own >= margin }
  }
}

// Whether a shift has the support that's asked for, if any is. It needs that lead both alone and
// in a pair, and a blank pixel has no support.
pub spec fn Model.has_support(self, x: Int, y: Int, shift: Int) -> Bool {
  opaque

  if @min_support == 0 { return true }
  not @left.is_blank(x, y)
    and @beats_shifts(x, y, shift, @min_support)
    and @beats_pairs(x, y, shift, @min_support)
}

// Whether the brightest of some shades, less the darkest, is at least `contrast`.
pub spec fn spans(shades: [u8], contrast: Int) -> Bool {
  opaque

  any i in 0..shades.size, j in 0..shades.size { Int(shades[i]) - Int(shades[j]) >= contrast }
}

// Whether the 15 left pixels of a row that are centered on (x, y) have the contrast that's asked
// for, leaving out any beyond the image's width.
pub spec fn Model.has_contrast(self, x: Int, y: Int) -> Bool {
  opaque

  columns = range_list(max(x + 2 - 7, 0), min(x + 2 + 8, @columns + 4))
  spans(columns.map(u => @left.at(u, y + 2)), @min_contrast)
}

// Whether this is what has to be written for a pixel. It's unknown exactly when it lacks contrast,
// or no shift both wins by the minimum in both views and has support.
pub spec fn Model.is_answer(self, x: Int, y: Int, shift: Int, confidence: Int) -> Bool {
  opaque

  if shift == 65_535 {
    confidence == 0 and every other in 0..@shift_count {
      not (@both_views_pick(x, y, other, @min_confidence)
        and @has_support(x, y, other)
        and @has_contrast(x, y))
    }
  } else {
    @is_pick(x, y, shift, confidence) and @has_support(x, y, shift) and @has_contrast(x, y)
  }
}

// The same for the pixel at an index of the outputs, which count the border too.
pub spec fn Model.is_answer_at(self, index: Int, shift: Int, confidence: Int) -> Bool {
  opaque

  width = @columns + 4
  width > 0 and @is_answer(index % width - 2, index / width - 2, shift, confidence)
}

// How many of the other 24 pixels in a 5 by 5 neighborhood have a shift within 1 of its center's.
// The center is an index of a frame's reported shifts, and isn't within two pixels of an edge.
pub spec fn neighbor_count(shifts: [u16], width: Int, center: Int) -> Int {
  opaque

  range_list(0, 25).count(place => is_neighbor(shifts, width, center, place % 5 - 2, place / 5 - 2))
}

spec fn is_neighbor(shifts: [u16], width: Int, center: Int, dx: Int, dy: Int) -> Bool {
  own = shifts.get(center) else return false
  other = shifts.get(center + dy * width + dx) else return false
  (dx != 0 or dy != 0) and other != 65_535 and (Int(other) - Int(own)).abs() <= 1
}

// A shift in sixteenths of a pixel, moved toward whichever shift beside it has the lower local
// cost.
pub spec fn Model.fine_shift(self, x: Int, y: Int, shift: Int) -> Int {
  opaque

  if shift - 1 < 0 or shift + 1 >= @shifts_in_view(x) { return 16 * shift }
  (below, above) = (@local_cost(x, y, shift - 1), @local_cost(x, y, shift + 1))
  16 * shift + offset_of(below, @local_cost(x, y, shift), above)
}

pub spec fn offset_of(below: Int, own: Int, above: Int) -> Int {
  divisor = max(below, above) - own
  if divisor <= 0 { 0 } else { max(-8, min(nearest(8 * (below - above), divisor), 8)) }
}

// The cameras, in thousandths of a pixel and micrometers, the most millimeters to report, and the
// sixteenths of a pixel to add to each fine shift.
pub spec data Scale { focal_length: Int, baseline: Int, max_distance: Int, shift_correction: Int }

// A fine shift's distance in millimeters, or far (65,535).
pub spec fn Scale.distance(self, fine: Int) -> Int {
  opaque

  sum = fine + @shift_correction
  if sum <= 0 { return 65_535 }
  rounded = max(nearest(16 * @focal_length * @baseline, 1_000_000 * sum), 1)
  if rounded > @max_distance { 65_535 } else { rounded }
}

// The distance of the pixel at an index of the outputs, if it has enough neighbors. It's unknown
// (0) if its shift is.
pub spec fn Model.distance_at(self, scale: Scale, index: Int, shift: Int) -> Int {
  opaque

  width = @columns + 4
  if shift == 65_535 or width < 1 { return 0 }
  scale.distance(@fine_shift(index % width - 2, index / width - 2, shift))
}

// The whole number that's nearest to a fraction, with halves away from zero.
spec fn nearest(dividend: Int, divisor: Int) -> Int {
  require divisor > 0

  size = (2 * dividend.abs() + divisor) / (2 * divisor)
  if dividend < 0 { -size } else { size }
}

// The lowest of some numbers, or 0 if there are none.
pub spec fn lowest_of(numbers: [Int]) -> Int {
  opaque

  claim every i in 0..numbers.size { result <= numbers[i] }
  claim numbers.size == 0 or any i in 0..numbers.size { result == numbers[i] }

  last = numbers.last() else return 0
  if numbers.size == 1 { last } else { min(lowest_of(numbers[..numbers.size - 1]), last) }
}
