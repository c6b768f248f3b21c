import ./census
import /tests/plain { Picture, Volume }
import /tests/scenes

// Adds what one sweep finds to each pixel's totals.
fn add_sweep(
  grid: Grid,
  penalties: Penalties,
  sweep: Sweep,
  left: Picture,
  right: Picture,
  edit totals: Volume,
) {
  size = patterns_size(grid) / 2
  var state = List.filled(state_size(grid), u8(7)), patterns = List.filled(2 * size, u8(7))
  begin_sweep(grid, edit state)
  for row in 0..grid.rows {
    y = if sweep is :down { row } else { grid.rows - 1 - row }
    start = y * left.width
    census.describe_row(left.pixels[start..], left.width, grid.columns, edit patterns[..size])
    census.describe_row(right.pixels[start..], left.width, grid.columns, edit patterns[size..])
    census.mirror_row(grid.columns, edit patterns[size..])
    for column in 0..grid.columns {
      x = if sweep is :down { column } else { grid.columns - 1 - column }
      advance(grid, penalties, sweep, x, y, patterns, edit state)
      edit total = totals.get_or_insert((x + 2, y + 2), List.filled(grid.shifts_in_view(x), 0))
      for shift in 0..total.size {
        total[shift] += 4 * Int(costs(grid, state)[shift]) + Int(penalty_sums(grid, state)[shift])
      }
    }
  }
}

fn has_plain_totals(left: Picture, right: Picture, shift_count: Int, penalties: Penalties) -> Bool {
  grid = Grid(left.width - 4, left.height - 4, shift_count)
  var totals = Volume()
  add_sweep(grid, penalties, :down, left, right, edit totals)
  add_sweep(grid, penalties, :up, left, right, edit totals)
  totals == plain.totals(plain.costs(left, right, shift_count), penalties.step, penalties.jump)
}

type Small = Int where 1 <= it <= 9

test "two sweeps give the plain totals" (
  columns: Small,
  rows: Small,
  shift_count: Small,
  penalties: Penalties,
  seed: u32,
) {
  left = scenes.dots(columns + 4, rows + 4, seed)
  right = scenes.dots(columns + 4, rows + 4, u64(seed) + 1)
  expect has_plain_totals(left, right, shift_count, penalties)
}

test "paths cross from one block of shifts to the next" {
  (left, right) = (scenes.dots(74, 7, 1), scenes.dots(74, 7, 2))
  expect has_plain_totals(left, right, each(31, 32, 33, 64, 65), Penalties { step: 5, jump: 40 })
}

test "the highest penalties don't wrap around" {
  // One shift is right everywhere, so the others pay for a jump on every path.
  picture = scenes.dots(30, 24, 1)
  expect has_plain_totals(picture, picture, 8, Penalties { step: 63, jump: 63 })
}
