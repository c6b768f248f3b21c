// Keeps track of what the sweeps have written so far.

part of matcher

// Whether a row of the saved penalties is right for its first `count` pixels.
spec fn has_saved_pixels(model: Model, grid: Grid, y: Int, count: Int, row: [u8]) -> Bool {
  opaque

  every x in 0..count {
    paths.are_penalty_sums(model, :down, x, y, chunk(row, grid.lanes(), x))
  }
}

spec fn has_saved_rows(model: Model, grid: Grid, count: Int, saved: [u8]) -> Bool {
  opaque

  every y in 0..count {
    has_saved_pixels(model, grid, y, grid.columns, chunk(saved, grid.row_size(), y))
  }
}

spec fn chunk(bytes: [u8], size: Int, index: Int) -> [u8] {
  opaque

  start = index * size
  if 0 <= start <= start + size <= bytes.size { bytes[start..start + size] } else { [] }
}

proof fn saves_another_pixel(model: Model, grid: Grid, x: Int, y: Int, before: [u8], after: [u8]) {
  spec start = x * grid.lanes()

  require x >= 0, start + grid.lanes() <= after.size, before.size == after.size
  require every i in 0..start { after[i] == before[i] }
  require has_saved_pixels(model, grid, y, x, before)
  require paths.are_penalty_sums(model, :down, x, y, after[start..][..grid.lanes()])

  claim has_saved_pixels(model, grid, y, x + 1, after)
}

proof fn saves_another_row(model: Model, grid: Grid, y: Int, before: [u8], after: [u8]) {
  spec size = grid.row_size()

  require y >= 0, y * size + size <= after.size, before.size == after.size
  require every i in 0..y * size { after[i] == before[i] }
  require has_saved_rows(model, grid, y, before)
  require has_saved_pixels(model, grid, y, grid.columns, after[y * size..][..size])

  claim has_saved_rows(model, grid, y + 1, after)
}

// Whether a pixel has its answer if it's in a row from `checked` on, the views' pick if it's in one
// from `picked` on, and is otherwise unknown.
spec fn is_at_stage(
  model: Model,
  picked: Int,
  checked: Int,
  index: Int,
  shift: Int,
  confidence: Int,
) -> Bool {
  opaque

  width = model.columns + 2 * radius
  if width < 1 { return false }
  (x, y) = (index % width - radius, index / width - radius)
  if not model.has_pixel(x, y) or y < picked { return shift == unknown_shift and confidence == 0 }
  if y < checked {
    model.is_pick(x, y, shift, confidence)
  } else {
    model.is_answer(x, y, shift, confidence)
  }
}

spec fn are_at_stage(
  model: Model,
  picked: Int,
  checked: Int,
  shifts: [u16],
  confidences: [u16],
) -> Bool {
  opaque

  shifts.size == confidences.size and every i in 0..shifts.size {
    is_at_stage(model, picked, checked, i, shifts[i], confidences[i])
  }
}

// Whether the pixels from row `from` on have their shifts' distances, and the others have none.
// That asks nothing of a job without a ruler.
spec fn are_measured(job: Job, from: Int, shifts: [u16], distances: [u16]) -> Bool {
  opaque

  scale = job.ruler?.scale() else return true
  width = job.grid.columns + 2 * radius
  shifts.size == distances.size and every i in 0..shifts.size {
    distances[i]
      == if i / width - radius < from { 0 } else { job.model().distance_at(scale, i, shifts[i]) }
  }
}

// A pick is the answer if it has support and contrast, and otherwise no other shift takes its
// place.
proof fn checks_give_answer(model: Model, x: Int, y: Int, shift: Int, confidence: Int) {
  require model.min_confidence >= 1, model.is_pick(x, y, shift, confidence)
  claim shift == unknown_shift or shift < model.shifts_in_view(x)
  claim if shift == unknown_shift or (model.has_support(x, y, shift) and model.has_contrast(x, y)) {
    model.is_answer(x, y, shift, confidence)
  } else {
    model.is_answer(x, y, unknown_shift, 0)
  }
}

proof fn finds_index(grid: Grid, y: Position, index: Int) {
  spec width = grid.columns + 2 * radius
  spec x = index - output_start(grid, y)

  require index >= 0

  claim (0 <= x < grid.columns)
    == (index / width - radius == y and 0 <= index % width - radius < grid.columns)
  claim if 0 <= x < grid.columns { index % width - radius == x }
}
