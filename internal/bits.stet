// A row with one bit for each pixel.

import masks

// A block's bits make a word, and a group's make the widest vector.
pub const block_size = 64
pub const group_blocks = 8
pub const group_size = group_blocks * block_size

// The fewest bits that `window` returns.
pub const window_size = 57

pub type Group = [u64; group_blocks]

// The bits are kept in bytes, so that a word can be read from any column. There's a whole number of
// groups, with a block of zeros on either side.
pub type BitRow { bytes: List<u8> }

pub fn BitRow.new(width: Size) -> BitRow {
  BitRow { bytes: List.filled((width.round_up(group_size) + 2 * block_size) / 8, u8(0)) }
}

pub inline fn BitRow.group_count(self) -> Size { @bytes.size / (group_size / 8) }

pub inline fn BitRow.block(self, block: Int) -> u64 { @bytes.load_le64(8 * (block + 1)) }

pub inline fn BitRow.set_block(edit self, block: Size, bits: u64) {
  @bytes.store_le64(8 * (block + 1), bits)
}

// Returns a group's bits, after moving the whole row by up to one column. With an offset of -1,
// each pixel has its left neighbor's bit, and with 1 its right neighbor's.
pub inline fn BitRow.group(self, group: Size, offset: Int = 0) -> Group {
  at = group * group_size / 8
  bytes = @bytes[at..at + group_size / 8 + 16]
  var bits = [u64(0); group_blocks]
  for k in 0..group_blocks {
    here = bytes.load_le64(8 * k + 8)
    bits[k] = match offset {
      -1 => (here <<% 1) | (bytes.load_le64(8 * k) >> 63)
      1 => (here >> 1) | (bytes.load_le64(8 * k + 16) <<% 63)
      else => here
    }
  }

  bits
}

// Returns the bits from column x on, which can be -1. Only the lowest `window_size` are reliable.
pub inline fn BitRow.window(self, x: Int) -> u64 { @bytes.load_le64((x >> 3) + 8) >> (x & 7) }

pub inline fn BitRow.set(edit self, x: Size) { @bytes[x / 8 + 8] |= u8(1) << (x % 8) }

pub inline fn BitRow.clear(edit self, x: Size) { @bytes[x / 8 + 8] &= ~(u8(1) << (x % 8)) }

pub fn BitRow.clear_all(edit self) { @bytes.fill(0) }

// Sets the bits from `start` up to but not including `end`.
pub fn BitRow.set_range(edit self, start: Size, end: Size) {
  for block in start / block_size..end.ceil_div(block_size) {
    @set_block(block, @block(block) | columns_in(block, start, end))
  }
}

// Says whether any bit is set from `start`, which can be -1, up to but not including `end`.
pub fn BitRow.has_any(self, start: Int, end: Size) -> Bool {
  for block in max(start, 0) / block_size..end.ceil_div(block_size) {
    if @block(block) & columns_in(block, start, end) != 0 { return true }
  }

  false
}

// Returns a block's bits for those columns, of which it must have at least one.
fn columns_in(block: Size, start: Int, end: Int) -> u64 {
  (at, all) = (block * block_size, u64.max_value())
  (all <<% max(start - at, 0)) & (all >> max(at + block_size - end, 0))
}

// Returns the first column after x whose bit is clear. The bit at x must be set.
pub fn BitRow.run_end(self, x: Size) -> Size {
  var block = x / block_size, gaps = ~@block(block) & (u64.max_value() <<% (x % block_size))
  while gaps == 0 {
    block += 1
    gaps = ~@block(block)
  }

  block * block_size + masks.first_set_bit(gaps)
}

// A run is a stretch of set bits.
pub inline fn BitRow.run_count(self) -> Size {
  var counts = [u64(0); group_blocks]
  for group in 0..@group_count() {
    (here, left) = (@group(group), @group(group, -1))
    for k in 0..group_blocks { counts[k] += u64((here[k] & ~left[k]).count_ones()) }
  }

  var total: u64 = 0
  for k in 0..group_blocks { total += counts[k] }
  Int(total)
}

// Returns the column where a run starts, given how many come before it.
pub inline fn BitRow.run_start(self, run: Size) -> Size {
  var to_skip = run
  for block in 0..@group_count() * group_blocks {
    here = @block(block)
    var starts = here & ~((here <<% 1) | (@block(block - 1) >> 63))
    if starts.count_ones() > to_skip {
      for _ in 0..to_skip { starts = masks.clear_first_set_bit(starts) }
      return block * block_size + masks.first_set_bit(starts)
    }

    to_skip -= starts.count_ones()
  }

  panic("the row has fewer runs than that")
}
