import sim
import /tests/plain
import /tests/scenes

type Width = Int where 5 <= it <= 90

test "a row keeps the shifts that have the plain contrast" (width: Width, seed: u64) {
  // Rare specks make it matter exactly where each stretch ends.
  var left = scenes.dots(width, 1, seed, 3)
  for _ in 0..Sim.below(5) { left.pixels[Sim.below(width)] = sim.one_of([9, 255]) }
  min_contrast = sim.one_of([0, 2, 3, 9, 10, 255])

  var shifts = List.filled(width - 4, u16(3)), confidences = List.filled(width - 4, u16(7))
  drop_plain(u8(min_contrast), left.pixels, edit shifts, edit confidences)
  for x, shift in shifts {
    is_kept = plain.contrast(left, x + 2, 0) >= min_contrast
    expect (shift, confidences[x]) == if is_kept { (3, 7) } else { (unknown_shift, 0) }
  }
}
