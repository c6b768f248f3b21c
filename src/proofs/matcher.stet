// Keeps track of what the sweeps have written so far.

part of matcher

// Whether a row of the saved penalties is right for its first `count` pixels.
spec fn has_saved_pixels(model: Model, grid: Grid, y: Int, count: Int, row: [u8]) -> Bool {
  opaque

  every x in 0..count {
    paths.are_sums(model, :down, x, y, chunk(row, grid.lanes(), x))
  }
}

spec fn has_saved_rows(model: Model, grid: Grid, count: Int, saved: [u8]) -> Bool {
  opaque

  every y in 0..count {
    has_saved_pixels(model, grid, y, grid.columns, chunk(saved, saved_row_size(grid), y))
  }
}

spec fn chunk(bytes: [u8], size: Int, index: Int) -> [u8] {
  opaque

  start = index * size
  if 0 <= start <= start + size <= bytes.size { bytes[start..start + size] } else { [] }
}

proof fn earlier_chunks_stay(before: [u8], after: [u8], size: Int, count: Int) {
  require size >= 0, count >= 0, count * size <= before.size, before.size == after.size
  require every i in 0..count * size { after[i] == before[i] }
  claim every index in 0..count { chunk(after, size, index) == chunk(before, size, index) } by {
    prove 0 <= index * size and index * size + size <= count * size
  }
}

proof fn saves_another_pixel(model: Model, grid: Grid, x: Int, y: Int, before: [u8], after: [u8]) {
  spec start = x * grid.lanes()

  require x >= 0, start + grid.lanes() <= after.size, before.size == after.size
  require every i in 0..start { after[i] == before[i] }
  require has_saved_pixels(model, grid, y, x, before)
  require paths.are_sums(model, :down, x, y, after[start..][..grid.lanes()])

  claim has_saved_pixels(model, grid, y, x + 1, after)

  earlier_chunks_stay(before, after, grid.lanes(), x)
  prove chunk(after, grid.lanes(), x) == after[start..][..grid.lanes()]
}

proof fn saves_another_row(model: Model, grid: Grid, y: Int, before: [u8], after: [u8]) {
  spec size = saved_row_size(grid)

  require y >= 0, y * size + size <= after.size, before.size == after.size
  require every i in 0..y * size { after[i] == before[i] }
  require has_saved_rows(model, grid, y, before)
  require has_saved_pixels(model, grid, y, grid.columns, after[y * size..][..size])

  claim has_saved_rows(model, grid, y + 1, after)

  earlier_chunks_stay(before, after, size, y)
  prove chunk(after, size, y) == after[y * size..][..size]
}
