// Describes each pixel by its pattern: which of its 24 neighbors in a 5 by 5 window are darker than
// it is. This is the census transform. A pattern doesn't change with a camera's gain or exposure.

part proofs/census

import ./model { Model, Photo }

// How far a pattern's window reaches from its center. The pixels that are nearer than this to an
// edge of the image have no pattern, and are its border.
pub const radius = 2
pub const diameter = 2 * radius + 1

// The center's place in its window, in reading order.
const center_place = diameter * diameter / 2

// A row of patterns is stored as three planes, one after another, each with one byte of every
// pattern. That lets a vector compare 32 patterns at a time.
pub const plane_count = 3

spec fn has_bit(byte: u8, bit: Int) -> Bool { 0 <= bit < 8 and ((byte >> bit) & 1) == 1 }

// Whether this is the byte that a plane should have for the pixel (x, y).
pub spec fn is_pattern_byte(byte: u8, photo: Photo, x: Int, y: Int, plane: Int) -> Bool {
  every bit in 0..8 { has_bit(byte, bit) == photo.is_darker(x, y, 8 * plane + bit) }
}

// Writes the pattern of each pixel in the middle one of five rows, which start `stride` bytes apart
// in `pixels`. Each plane is a third of `patterns`, and gets `columns` bytes at its start.
pub simd fn describe_row(pixels: [u8], stride: Size, columns: Size, edit patterns: [u8]) {
  require pixels.size >= 2 * radius * stride + columns + 2 * radius
  require patterns.size >= plane_count * columns

  spec photo = Photo { pixels, stride }
  claim every plane in 0..plane_count, x in 0..columns {
    is_pattern_byte(patterns[plane * (patterns.size / plane_count) + x], photo, x, 0, plane)
  }

  plane_size = patterns.size / plane_count
  centers = pixels[radius * stride + radius..]
  patterns.fill(0)
  for bit in 0..8 * plane_count {
    invariant every plane in 0..plane_count, x in 0..columns, b in 0..8 {
      has_bit(patterns[plane * plane_size + x], b)
        == (8 * plane + b < bit and photo.is_darker(x, 0, 8 * plane + b))
    }

    place = if bit < center_place { bit } else { bit + 1 }  // The center isn't its own neighbor.
    neighbors = pixels[place / diameter * stride + place % diameter..]
    start = bit / 8 * plane_size
    mark_darker(neighbors, centers, u8(1) << (bit % 8), edit patterns[start..start + columns])
  }
}

inline fn mark_darker(neighbors: [u8], centers: [u8], mask: u8, edit plane: [u8]) {
  require neighbors.size >= plane.size, centers.size >= plane.size
  claim every x in 0..plane.size {
    plane[x] == if neighbors[x] < centers[x] { (old plane)[x] | mask } else { (old plane)[x] }
  }

  for x in 0..plane.size {
    plane[x] |= if neighbors[x] < centers[x] { mask } else { 0 }
  }
}

// Puts a row's patterns in order from right to left. A larger shift looks farther to the left in
// the right image, so its patterns then lie in the order of their shifts.
pub fn mirror_row(columns: Size, edit patterns: [u8]) {
  require patterns.size >= plane_count * columns
  claim every plane in 0..plane_count, x in 0..columns {
    start = plane * (patterns.size / plane_count)
    patterns[start + columns - 1 - x] == (old patterns)[start + x]
  }

  plane_size = patterns.size / plane_count
  for plane in 0..plane_count {
    patterns[plane * plane_size..plane * plane_size + columns].reverse()
  }
}
