// The size of a job, and the blocks in which its shifts are handled.

pub const max_side = 65_535
pub type Side = Int where 1 <= it <= max_side
pub type Position = Int where 0 <= it < max_side

// A pixel's shifts lie side by side in memory, one in each lane, and are handled a block at a time.
pub const block_size = 32
pub type Block = [u8; block_size]
pub type BlockCount = Int where 1 <= it <= 2048

// The pixels that have a pattern, which is all but an image's border, and the shifts to try on
// them. Columns and rows are counted from the first such pixel.
pub data Grid { columns: Side, rows: Side, shift_count: Side, blocks: BlockCount }
  where shift_count <= columns,
    blocks * block_size - block_size < shift_count <= blocks * block_size

// Shifts that no pixel could have, because they're wider than the grid, are left out.
pub fn Grid.new(columns: Side, rows: Side, shift_count: Side) -> Grid {
  possible = min(shift_count, columns)
  Grid { columns, rows, shift_count: possible, blocks: (possible + block_size - 1) / block_size }
}

// The number of shifts, rounded up to whole blocks.
pub inline fn Grid.lanes(self) -> Int { @blocks * block_size }

// The size of a row that has a byte for each lane of each pixel.
pub inline fn Grid.row_size(self) -> Int { @columns * @lanes() }

// How many shifts, counting from 0, keep a match for column x inside the right image.
pub inline fn Grid.shifts_in_view(self, x: Position) -> Side {
  claim every shift: Size {
    (shift < result) == (shift < @shift_count and x - shift >= 0)
  }

  min(x + 1, @shift_count)
}

// The size of a row's patterns. Each plane has room after it for the lanes that are out of view.
pub inline fn Grid.plane_size(self) -> Int { @columns + @lanes() }

pub inline fn load_block(bytes: [u8], at: Size) -> Block {
  require at + block_size <= bytes.size

  var block = [u8(0); block_size]
  for k in 0..block_size { block[k] = bytes[at + k] }
  block
}

pub inline fn store_block(block: Block, at: Size, edit bytes: [u8]) {
  require at + block_size <= bytes.size
  claim every i in 0..bytes.size {
    bytes[i] == if at <= i < at + block_size { block[i - at] } else { (old bytes)[i] }
  }

  for k in 0..block_size { bytes[at + k] = block[k] }
}
