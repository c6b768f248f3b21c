// Keeps track of what the sweeps have written so far.

part of matcher

// Whether a row of the saved penalties is right for its first `count` pixels.
spec fn has_saved_pixels(model: Model, grid: Grid, y: Int, count: Int, row: [u8]) -> Bool {
  opaque

  every x in 0..count {
    paths.are_sums(model, :down, x, y, chunk(row, grid.lanes(), x))
  }
}

spec fn has_saved_rows(model: Model, grid: Grid, count: Int, saved: [u8]) -> Bool {
  opaque

  every y in 0..count {
    has_saved_pixels(model, grid, y, grid.columns, chunk(saved, grid.row_size(), y))
  }
}

spec fn chunk(bytes: [u8], size: Int, index: Int) -> [u8] {
  opaque

  start = index * size
  if 0 <= start <= start + size <= bytes.size { bytes[start..start + size] } else { [] }
}

proof fn saves_another_pixel(model: Model, grid: Grid, x: Int, y: Int, before: [u8], after: [u8]) {
  spec start = x * grid.lanes()

  require x >= 0, start + grid.lanes() <= after.size, before.size == after.size
  require every i in 0..start { after[i] == before[i] }
  require has_saved_pixels(model, grid, y, x, before)
  require paths.are_sums(model, :down, x, y, after[start..][..grid.lanes()])

  claim has_saved_pixels(model, grid, y, x + 1, after)
}

proof fn saves_another_row(model: Model, grid: Grid, y: Int, before: [u8], after: [u8]) {
  spec size = grid.row_size()

  require y >= 0, y * size + size <= after.size, before.size == after.size
  require every i in 0..y * size { after[i] == before[i] }
  require has_saved_rows(model, grid, y, before)
  require has_saved_pixels(model, grid, y, grid.columns, after[y * size..][..size])

  claim has_saved_rows(model, grid, y + 1, after)
}

spec fn is_inside(model: Model, from_row: Int, index: Int) -> Bool {
  opaque

  width = model.columns + 2 * border
  width > 0
    and model.has_pixel(index % width - border, index / width - border)
    and index / width - border >= from_row
}

// Whether the rows from `from_row` on have their answers, and all other pixels are unknown.
spec fn has_answers(model: Model, from_row: Int, shifts: [u16], confidences: [u16]) -> Bool {
  shifts.size == confidences.size and every i in 0..shifts.size {
    if is_inside(model, from_row, i) {
      model.is_answer_at(i, shifts[i], confidences[i])
    } else {
      shifts[i] == views.unknown and confidences[i] == 0
    }
  }
}

proof fn border_is_unknown(model: Model, index: Int) {
  require model.columns + 2 * border > 0
  claim if model.columns < 1 or model.rows < 1 or not is_inside(model, 0, index) {
    model.is_answer_at(index, views.unknown, 0)
  }
}
