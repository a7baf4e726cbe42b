// A row with one bit for each pixel.

import masks

// A block's bits make a word, and a group's make the widest vector.
pub const block_size = 64
pub const group_blocks = 8
pub const group_size = group_blocks * block_size

// The fewest bits that `window` returns.
pub const window_size = 57

pub type Group = [u64; group_blocks]

// The bits are kept in bytes, so that a word can be read from any column. There's a whole number of
// groups, with a block of zeros on either side.
pub type BitRow { bytes: List<u8> } where bytes.size <= (1 << 27) + 16

pub inline fn BitRow.size(self) -> Size { @bytes.size }

pub fn BitRow.new(width: Size) -> BitRow {
  BitRow { bytes: List.filled((width.round_up(group_size) + 2 * block_size) / 8, u8(0)) }
}

pub inline fn BitRow.group_count(self) -> Size { @bytes.size / (group_size / 8) }

pub inline fn BitRow.block(self, block: Int) -> u64 { @bytes.load_le64(8 * (block + 1)) }

pub inline fn BitRow.set_block(edit self, block: Size, bits: u64) {
  @bytes.store_le64(8 * (block + 1), bits)
}

// Returns a group's blocks, or with an offset of -1 or 1, the block before or after each of them.
pub inline fn BitRow.blocks(self, group: Size, offset: Int) -> Group {
  at = group * (group_size / 8)
  bytes = @bytes[at..at + group_size / 8 + 16]
  var bits = [u64(0); group_blocks]
  for k in 0..group_blocks { bits[k] = bytes.load_le64(8 * (k + 1 + offset)) }
  bits
}

pub inline fn BitRow.set_blocks(edit self, group: Size, bits: Group) {
  edit bytes = @bytes_of(group)
  for k in 0..group_blocks { bytes.store_le64(8 * k, bits[k]) }
}

pub inline fn BitRow.bytes_of(self, group: Size) -> edit [u8] {
  at = group * (group_size / 8) + 8
  @bytes[at..at + group_size / 8]
}

// A group's blocks, with the block before and the block after each of them.
pub data Around { before: Group, blocks: Group, after: Group }

pub inline fn BitRow.around(self, group: Size) -> Around {
  Around { before: @blocks(group, -1), blocks: @blocks(group, 0), after: @blocks(group, 1) }
}

// For each pixel of block k, returns its left neighbor's bit, its own and its right neighbor's.
pub inline fn Around.neighbors(self, k: Size) -> (u64, u64, u64) {
  block = @blocks[k]
  (from_left(@before[k], block), block, from_right(block, @after[k]))
}

// These give each pixel of a block its left or right neighbor's bit.
pub inline fn from_left(before: u64, block: u64) -> u64 { (block <<% 1) | (before >> 63) }
pub inline fn from_right(block: u64, after: u64) -> u64 { (block >> 1) | (after <<% 63) }

// Clears the bits that `other` lacks. It returns a bound on the number of runs that are left, in
// which a run counts once for each block that it's in.
pub inline fn BitRow.keep_only(edit self, other: BitRow) -> Size {
  require other.size() == @size()

  var pieces: Size = 0
  for block in 0..@bytes.size / 8 - 2 {
    bits = @block(block) & other.block(block)
    @set_block(block, bits)
    pieces += (bits & ~(bits <<% 1)).count_ones()
  }

  pieces
}

// Returns the bits from column x on, which can be -1. Only the lowest `window_size` are reliable.
pub inline fn BitRow.window(self, x: Int) -> u64 { @bytes.load_le64((x >> 3) + 8) >> (x & 7) }

pub inline fn BitRow.set(edit self, x: Size) { @bytes[x / 8 + 8] |= u8(1) << (x % 8) }

pub inline fn BitRow.clear(edit self, x: Size) { @bytes[x / 8 + 8] &= ~(u8(1) << (x % 8)) }

pub fn BitRow.clear_all(edit self) { @bytes.fill(0) }

// Sets the bits from `start` up to but not including `end`.
pub fn BitRow.set_range(edit self, start: Size, end: Size) {
  for block in start / block_size..end.ceil_div(block_size) {
    @set_block(block, @block(block) | columns_in(block, start, end))
  }
}

// Says whether any bit is set from `start`, which can be -1, up to but not including `end`.
pub fn BitRow.has_any(self, start: Int, end: Size) -> Bool {
  for block in max(start, 0) / block_size..end.ceil_div(block_size) {
    if @block(block) & columns_in(block, start, end) != 0 { return true }
  }

  false
}

// Returns a block's bits for those columns, of which it must have at least one.
fn columns_in(block: Size, start: Int, end: Int) -> u64 {
  (at, all) = (block * block_size, u64.max_value())
  (all <<% max(start - at, 0)) & (all >> max(at + block_size - end, 0))
}

// Returns the first column after x whose bit is clear. The bit at x must be set.
pub fn BitRow.run_end(self, x: Size) -> Size {
  var block = x / block_size, gaps = ~@block(block) & (u64.max_value() <<% (x % block_size))
  while gaps == 0 {
    block += 1
    gaps = ~@block(block)
  }

  block * block_size + masks.first_set_bit(gaps)
}

// Returns the column where a run starts, given how many come before it, if the row has that run.
pub inline fn BitRow.run_start(self, run: Size) -> Size? {
  var to_skip = run
  for block in 0..@group_count() * group_blocks {
    here = @block(block)
    var starts = here & ~((here <<% 1) | (@block(block - 1) >> 63))
    if starts.count_ones() > to_skip {
      for _ in 0..to_skip { starts = masks.clear_first_set_bit(starts) }
      return block * block_size + masks.first_set_bit(starts)
    }

    to_skip -= starts.count_ones()
  }

  none
}

// The blocks that one word can have a bit for.
const section_blocks = 64
const section_groups = section_blocks / group_blocks

type SectionBlock = Int where 0 <= it <= section_blocks

// Visits the column of each set bit, from left to right.
pub inline fn BitRow.each_set(self, visit: fn(Size)) {
  // The last of these stays 0, and is what comes after a section's last busy block.
  var section = [u64(0); section_blocks + 1]
  for first_group in 0..@group_count() by section_groups {
    invariant section[section_blocks] == 0

    var busy: u64 = 0
    for group in 0..min(@group_count() - first_group, section_groups) {
      blocks = @blocks(first_group + group, 0)
      for k in 0..group_blocks { section[group * group_blocks + k] = blocks[k] }
      var nonzero: u8 = 0
      for k in 0..group_blocks {
        nonzero |= if blocks[k] != 0 { u8(1) << k } else { 0 }
      }

      busy |= u64(nonzero) << (group * group_blocks)
    }

    // One loop visits every bit, since a loop for each block would end unpredictably. It reads the
    // next busy block on every pass, whether or not it moves on to it.
    var block: SectionBlock = masks.first_set_bit(busy), bits = section[block]
    busy = masks.clear_first_set_bit(busy)
    while bits != 0 {
      decreases (busy, bits)

      x = first_group * group_size + block * block_size + masks.first_set_bit(bits)
      (rest, next) = (masks.clear_first_set_bit(bits), masks.first_set_bit(busy))
      (next_bits, later) = (section[next], masks.clear_first_set_bit(busy))
      bits = if rest == 0 { next_bits } else { rest }
      block = if rest == 0 { next } else { block }
      busy = if rest == 0 { later } else { busy }
      visit(x)
    }
  }
}
