// Shows that comparing two stored patterns gives the model's cost.

part of census

pub proof fn rows_start_anywhere(pixels: [u8], stride: Int, y: Int, columns: Int) {
  require stride >= 0, y >= 0, y * stride <= pixels.size

  spec rest = Photo { pixels: pixels[y * stride..], stride }
  spec whole = Photo { pixels, stride }
  claim every x in 0..columns, n in 0..24 { rest.is_darker(x, 0, n) == whole.is_darker(x, y, n) }
}

proof fn counts_differing_bits(a: u8, b: u8) {
  claim (a ^ b).count_ones() == range_list(0, 8).count(bit => has_bit(a, bit) != has_bit(b, bit))
}

proof fn byte_gives_cost(model: Model, x: Int, y: Int, shift: Int, plane: Int, a: u8, b: u8) {
  require is_pattern_byte(a, model.left, x, y, plane)
  require is_pattern_byte(b, model.right, x - shift, y, plane)
  claim (a ^ b).count_ones()
    == range_list(8 * plane, 8 * plane + 8).count(n => model.differs(x, y, shift, n))

  counts_differing_bits(a, b)
  prove every end in 0..9 {
    range_list(0, end).count(bit => has_bit(a, bit) != has_bit(b, bit))
      == range_list(8 * plane, 8 * plane + end).count(n => model.differs(x, y, shift, n))
  }
}

pub proof fn bits_give_cost(model: Model, x: Int, y: Int, shift: Int, a: [u8; 3], b: [u8; 3]) {
  require every plane in 0..3 { is_pattern_byte(a[plane], model.left, x, y, plane) }
  require every plane in 0..3 { is_pattern_byte(b[plane], model.right, x - shift, y, plane) }
  claim model.cost(x, y, shift)
    == (a[0] ^ b[0]).count_ones() + (a[1] ^ b[1]).count_ones() + (a[2] ^ b[2]).count_ones()

  prove every plane in 0..3 {
    (a[plane] ^ b[plane]).count_ones()
      == range_list(8 * plane, 8 * plane + 8).count(n => model.differs(x, y, shift, n))
  } by {
    byte_gives_cost(model, x, y, shift, plane, a[plane], b[plane])
  }
}
