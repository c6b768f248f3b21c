import /tests/plain
import /tests/scenes

type Columns = Int where 1 <= it <= 70
type Padding = Int where 0 <= it <= 3

test "a row's patterns are the plain ones" (columns: Columns, padding: Padding, seed: u64) {
  picture = scenes.dots(columns + 4 + padding, 5, seed, each(3, 256))
  plane_size = columns + padding
  var patterns = List.filled(3 * plane_size, u8(0xff))
  describe_row(picture.pixels, picture.width, columns, edit patterns)
  for x in 0..columns {
    bits = List.filled_by(24, bit => ((patterns[bit / 8 * plane_size + x] >> (bit % 8)) & 1) == 1)
    expect bits == plain.pattern(picture, x + 2, 2)
  }
}

test "mirroring reverses each plane, and leaves its padding at the end" {
  var patterns: List<u8> = [1, 2, 0, 3, 4, 0, 5, 6, 0]
  mirror_row(2, edit patterns)
  expect patterns == [2, 1, 0, 4, 3, 0, 6, 5, 0]
}
