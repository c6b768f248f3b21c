// Defines a frame's answers, in exact arithmetic and with no thought for speed. None of it is
// compiled. Claims compare the library with it, so it mustn't use the library's code or constants.

// An image's pixels, whose rows start `stride` bytes apart.
pub spec data Photo { pixels: List<u8>, stride: Int }

// Two images and the settings to match them by. Columns and rows are those of the pixels that have
// a whole 5 by 5 window, so the model's (0, 0) is an image's (2, 2).
pub spec data Model {
  left: Photo,
  right: Photo,
  columns: Int,
  rows: Int,
  shift_count: Int,
  step_penalty: Int,
  jump_penalty: Int,
  min_confidence: Int,
}

pub spec fn Photo.at(self, x: Int, y: Int) -> u8 { @pixels.get(y * @stride + x) else 0 }

// Whether one of a pixel's 24 neighbors, counted in reading order, is darker than it is.
pub spec fn Photo.is_darker(self, x: Int, y: Int, neighbor: Int) -> Bool {
  place = if neighbor < 12 { neighbor } else { neighbor + 1 }
  @at(x + place % 5, y + place / 5) < @at(x + 2, y + 2)
}

pub spec fn Model.differs(self, x: Int, y: Int, shift: Int, neighbor: Int) -> Bool {
  @left.is_darker(x, y, neighbor) != @right.is_darker(x - shift, y, neighbor)
}

// The number of neighbors on which the left pixel (x, y) differs from the right pixel at a shift.
pub spec fn Model.cost(self, x: Int, y: Int, shift: Int) -> Int {
  opaque

  claim 0 <= result <= 24

  range_list(0, 24).count(neighbor => @differs(x, y, shift, neighbor))
}

// The lowest of some numbers, or 0 if there are none.
pub spec fn lowest_of(numbers: [Int]) -> Int {
  opaque

  claim every i in 0..numbers.size { result <= numbers[i] }
  claim numbers.size == 0 or any i in 0..numbers.size { result == numbers[i] }

  last = numbers.last() else return 0
  if numbers.size == 1 { last } else { min(lowest_of(numbers[..numbers.size - 1]), last) }
}
