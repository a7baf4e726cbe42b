// A row with one bit for each pixel.

part set_bits, proofs/bits

import masks
import ./limits { max_side }
import ./rising { is_rising, splits_at }

// A block's bits make a word, and a group's make the widest vector.
pub const block_size = 64
pub const group_blocks = 8
pub const group_size = group_blocks * block_size

// A section is as many blocks as one word can have a bit for.
const section_blocks = 64
const section_groups = section_blocks / group_blocks
pub const section_size = section_blocks * block_size

const block_bytes = block_size / 8
const group_bytes = group_size / 8

// A row has a block of zeros on either side, so that the neighbors of any block can be read. That's
// its margin, and the two margins together are its padding.
const margin_blocks = 1
const margin_bytes = margin_blocks * block_bytes
const padding_bytes = 2 * margin_bytes

// The fewest bits that `window` returns. It reads a word from a byte's edge, and drops up to 7.
pub const window_size = 57

pub type Group = [u64; group_blocks]

// The bits are kept in bytes, so that a word can be read from any column. There's a whole number of
// groups between the margins.
pub type BitRow { bytes: List<u8> }
  where bytes.size <= max_side / 8 + padding_bytes and bytes.size % group_bytes == padding_bytes

// Whether the bit for column x is set. The claims below describe a row by this alone.
pub spec fn BitRow.has(self, x: Int) -> Bool { bit_at(@bytes, 8 * margin_bytes + x) }

pub spec fn bit_at(bytes: [u8], at: Int) -> Bool {
  opaque

  0 <= at < 8 * bytes.size and has_bit(bytes[at / 8], at % 8)
}

// The number of columns in its groups.
pub spec fn BitRow.columns(self) -> Int { 8 * (@bytes.size - padding_bytes) }

pub spec fn BitRow.is_within(self, width: Int) -> Bool {
  every x: Int {
    if @has(x) { 0 <= x < width }
  }
}

// Whether a word holds the bits from column `at` on.
pub spec fn BitRow.has_word(self, at: Int, word: u64) -> Bool {
  every k in 0..64 { has_bit(word, k) == @has(at + k) }
}

pub spec fn BitRow.starts_run(self, x: Int) -> Bool { @has(x) and not @has(x - 1) }

// The number of runs that start before column x.
pub spec fn BitRow.runs_before(self, x: Int) -> Int {
  claim result >= 0

  if x <= 0 { 0 } else { @runs_before(x - 1) + Int(@starts_run(x - 1)) }
}

// The number of set bits before column x.
pub spec fn BitRow.set_before(self, x: Int) -> Int {
  if x <= 0 { 0 } else { @set_before(x - 1) + Int(@has(x - 1)) }
}

pub inline fn BitRow.size(self) -> Size { @bytes.size }

// The size of a row of this width, in bytes.
pub inline fn size_for(width: Size) -> Int {
  width.ceil_div(group_size) * group_bytes + padding_bytes
}

pub fn BitRow.new(width: Size) -> BitRow {
  require width <= max_side
  claim result.size() == size_for(width)
  claim every x: Int { not result.has(x) }

  BitRow { bytes: List.filled(size_for(width), u8(0)) }
}

pub inline fn BitRow.group_count(self) -> Size { @bytes.size / group_bytes }

inline fn BitRow.block_count(self) -> Int { @bytes.size / block_bytes - 2 * margin_blocks }

pub inline fn BitRow.block(self, block: Int) -> u64 {
  proved require -1 <= block <= @columns() / block_size
  claim @has_word(block * block_size, result)

  @bytes.load_le64(block_bytes * (block + margin_blocks))
}

pub inline fn BitRow.set_block(edit self, block: Size, bits: u64) {
  spec at = block * block_size

  proved require at < @columns()
  claim @size() == (old self).size()
  claim every x: Int {
    @has(x) == if at <= x < at + block_size { has_bit(bits, x - at) } else { (old self).has(x) }
  }

  store_word(edit @bytes, block_bytes * (block + margin_blocks), bits)
}

inline fn store_word(edit bytes: [u8], at: Int, word: u64) {
  proved require 0 <= at <= bytes.size - 8
  claim every i in 0..8 * bytes.size {
    bit_at(bytes, i)
      == if 8 * at <= i < 8 * at + 64 { has_bit(word, i - 8 * at) } else { bit_at(old bytes, i) }
  }

  bytes.store_le64(at, word)
  prove bytes.load_le64(at) == word
}

pub inline fn store_half_word(edit bytes: [u8], at: Int, word: u32) {
  proved require 0 <= at <= bytes.size - 4
  claim every i in 0..8 * bytes.size {
    bit_at(bytes, i)
      == if 8 * at <= i < 8 * at + 32 { has_bit(word, i - 8 * at) } else { bit_at(old bytes, i) }
  }

  bytes.store_le32(at, word)
}

// Returns a group's blocks, or with an offset of -1 or 1, the block before or after each of them.
pub inline fn BitRow.blocks(self, group: Size, offset: Int) -> Group {
  proved require group * group_size < @columns(), -1 <= offset <= 1
  claim every k in 0..group_blocks {
    @has_word(group * group_size + (k + offset) * block_size, result[k])
  }

  // These begin a margin's width before the group, and end as far after it.
  at = group * group_bytes
  bytes = @bytes[at..at + group_bytes + padding_bytes]
  var bits = [u64(0); group_blocks]
  for k in 0..group_blocks {
    bits[k] = bytes.load_le64(block_bytes * (k + margin_blocks + offset))
  }

  prove every k in 0..group_blocks {
    @has_word(group * group_size + (k + offset) * block_size, bits[k])
  } by {
    load_has_bits(@bytes, at + block_bytes * (k + margin_blocks + offset))
  }

  bits
}

pub inline fn BitRow.set_blocks(edit self, group: Size, bits: Group) {
  spec at = group * group_size

  require group < @group_count()
  claim @size() == (old self).size()
  claim every x in at..at + group_size { @has(x) == has_bit(bits[(x - at) / 64], x % 64) }
  claim every x: Int { at <= x < at + group_size or @has(x) == (old self).has(x) }

  spec before = self
  edit bytes = @bytes_of(group)
  for k in 0..group_blocks {
    invariant every i in 0..64 * k { bit_at(bytes, i) == has_bit(bits[i / 64], i % 64) }

    store_word(edit bytes, k * block_bytes, bits[k])
  }
}

pub inline fn BitRow.bytes_of(self, group: Size) -> edit [u8] {
  at = margin_bytes + group * group_bytes
  @bytes[at..at + group_bytes]
}

// A group's blocks, with the block before and the block after each of them.
pub data Around { before: Group, blocks: Group, after: Group }

pub inline fn BitRow.around(self, group: Size) -> Around {
  proved require group * group_size < @columns()
  claim every k in 0..group_blocks {
    @has_neighbors(group * group_size + k * block_size, result.neighbors(k))
  }

  Around { before: @blocks(group, -1), blocks: @blocks(group, 0), after: @blocks(group, 1) }
}

// For each pixel of a block, its left neighbor's bit, its own and its right neighbor's.
pub type Neighbors = (u64, u64, u64)

pub spec fn BitRow.has_neighbors(self, at: Int, words: Neighbors) -> Bool {
  @has_word(at - 1, words.0) and @has_word(at, words.1) and @has_word(at + 1, words.2)
}

pub inline fn Around.neighbors(self, k: Size) -> Neighbors {
  require k < group_blocks

  block = @blocks[k]
  (from_left(@before[k], block), block, from_right(block, @after[k]))
}

// These give each pixel of a block its left or right neighbor's bit.
pub inline fn from_left(before: u64, block: u64) -> u64 {
  claim every k in 0..64 {
    has_bit(result, k) == if k == 0 { has_bit(before, 63) } else { has_bit(block, k - 1) }
  }

  (block <<% 1) | (before >> 63)
}

pub inline fn from_right(block: u64, after: u64) -> u64 {
  claim every k in 0..64 {
    has_bit(result, k) == if k == 63 { has_bit(after, 0) } else { has_bit(block, k + 1) }
  }

  (block >> 1) | (after <<% 63)
}

// Clears the bits that `other` lacks. It returns a bound on the number of runs that are left, in
// which a run counts once for each block that it's in.
pub inline fn BitRow.keep_only(edit self, other: BitRow) -> Size {
  require other.size() == @size()
  proved require @is_within(@columns())
  claim @size() == (old self).size()
  claim every x: Int { @has(x) == ((old self).has(x) and other.has(x)) }
  claim result >= @runs_before(@columns())
  claim if result == 0 { @is_within(0) }

  var pieces: Size = 0
  for block in 0..@block_count() {
    invariant every x: Int {
      @has(x) == ((old self).has(x) and (x >= block * block_size or other.has(x)))
    }

    invariant pieces >= @runs_before(block * block_size)
    invariant if pieces == 0 {
      every x in 0..block * block_size { not @has(x) }
    }

    spec before = self
    bits = @block(block) & other.block(block)
    @set_block(block, bits)
    firsts = bits & ~(bits <<% 1)
    pieces += firsts.count_ones()
    proof {
      prove if firsts.count_ones() == 0 { bits == 0 } by bits
      same_bits_same_runs(self, before, block * block_size)

      marks_bound_runs(self, block * block_size, firsts, 64)
      ones_are_counted(firsts)
    }
  }

  pieces
}

// Returns the bits from column x on, which can be -1. Only the lowest `window_size` are reliable.
pub inline fn BitRow.window(self, x: Int) -> u64 {
  proved require -1 <= x < @columns()
  claim every k in 0..window_size { has_bit(result, k) == @has(x + k) }

  proof load_has_bits(@bytes, (x >> 3) + margin_bytes)
  @bytes.load_le64((x >> 3) + margin_bytes) >> (x & 7)
}

pub inline fn BitRow.is_set(self, x: Size) -> Bool {
  proved require x <= @columns()
  claim result == @has(x)

  (@bytes[x / 8 + margin_bytes] >> (x % 8)) & 1 == 1
}

pub inline fn BitRow.set(edit self, x: Size) {
  proved require x < @columns()
  claim @size() == (old self).size()
  claim every other: Int { @has(other) == (other == x or (old self).has(other)) }

  @bytes[x / 8 + margin_bytes] |= u8(1) << (x % 8)
}

pub inline fn BitRow.clear(edit self, x: Size) {
  proved require x < @columns()
  claim @size() == (old self).size()
  claim every other: Int { @has(other) == (other != x and (old self).has(other)) }

  @bytes[x / 8 + margin_bytes] &= ~(u8(1) << (x % 8))
}

pub fn BitRow.clear_all(edit self) {
  claim @size() == (old self).size()
  claim @is_within(0)

  @bytes.fill(0)
}

// Sets the bits from `start` up to but not including `end`.
pub fn BitRow.set_range(edit self, start: Size, end: Size) {
  proved require start < end <= @columns()
  claim @size() == (old self).size()
  claim every x: Int { @has(x) == (start <= x < end or (old self).has(x)) }

  for block in start / block_size..end.ceil_div(block_size) {
    invariant every x: Int {
      @has(x) == (start <= x < min(end, block * block_size) or (old self).has(x))
    }

    @set_block(block, @block(block) | columns_in(block, start, end))
  }
}

// Clears the bits from `start` up to but not including `end`.
pub fn BitRow.clear_range(edit self, start: Size, end: Size) {
  proved require start < end <= @columns()
  claim @size() == (old self).size()
  claim every x: Int { @has(x) == (not start <= x < end and (old self).has(x)) }

  for block in start / block_size..end.ceil_div(block_size) {
    invariant every x: Int {
      @has(x) == (not start <= x < min(end, block * block_size) and (old self).has(x))
    }

    @set_block(block, @block(block) & ~columns_in(block, start, end))
  }
}

// Sets just the bits that `other` lacks, up to the end of the last group.
pub inline fn BitRow.set_to_opposite(edit self, other: BitRow) {
  require other.size() == @size()
  proved require @is_within(@columns())
  claim @size() == (old self).size()
  claim every x: Int { @has(x) == (0 <= x < @columns() and not other.has(x)) }

  for block in 0..@block_count() {
    invariant every x: Int {
      @has(x) == if 0 <= x < block * block_size { not other.has(x) } else { (old self).has(x) }
    }

    @set_block(block, ~other.block(block))
  }
}

// Says whether any bit is set from `start`, which can be -1, up to but not including `end`.
pub fn BitRow.has_any(self, start: Int, end: Size) -> Bool {
  proved require -1 <= start < end <= @columns() + 1
  claim result == any x in max(start, 0)..end { @has(x) }

  for block in max(start, 0) / block_size..end.ceil_div(block_size) {
    found = @block(block) & columns_in(block, start, end)

    if found != 0 { return true }
  }

  false
}

// Returns a bit for each block of a section in which the two rows have a set bit in common.
pub inline fn BitRow.blocks_shared_with(self, other: BitRow, section: Size) -> u64 {
  spec at = section * section_size

  require other.size() == @size()
  proved require at < @columns(), @is_within(@columns())
  claim every k in 0..64 {
    has_bit(result, k) == @shares_block(other, at + k * block_size)
  }

  first_group = section * section_groups
  var shared: u64 = 0
  for group in 0..min(@group_count() - first_group, section_groups) {
    invariant every k in 0..64 {
      has_bit(shared, k) == (k < group * group_blocks and @shares_block(other, at + k * block_size))
    }

    shared |= u64(@shared_in_group(other, first_group + group)) << (group * group_blocks)
  }

  shared
}

inline fn BitRow.shared_in_group(self, other: BitRow, group: Size) -> u8 {
  proved require other.size() == @size(), group * group_size < @columns()
  claim every k in 0..group_blocks {
    has_bit(result, k) == @shares_block(other, group * group_size + k * block_size)
  }

  (ours, theirs) = (@blocks(group, 0), other.blocks(group, 0))
  var both = [u64(0); group_blocks]
  for k in 0..group_blocks { both[k] = ours[k] & theirs[k] }
  nonzero(both)
}

pub spec fn BitRow.shares_block(self, other: BitRow, at: Int) -> Bool {
  opaque

  any x in at..at + block_size { @has(x) and other.has(x) }
}

// Returns a bit for each of a group's blocks that isn't 0.
pub inline fn nonzero(blocks: Group) -> u8 {
  claim every k in 0..group_blocks { has_bit(result, k) == (blocks[k] != 0) }

  var bits: u8 = 0
  for k in 0..group_blocks {
    bits |= if blocks[k] != 0 { u8(1) << k } else { 0 }
  }

  bits
}

// Counts the set bits from `start` up to but not including `end`.
pub fn BitRow.count_set(self, start: Size, end: Size) -> Size {
  proved require start < end <= @columns()
  claim result == @set_before(end) - @set_before(start)

  var count: Size = 0
  for block in start / block_size..end.ceil_div(block_size) {
    invariant count <= block * block_size
    invariant count == @set_before(min(max(block * block_size, start), end)) - @set_before(start)

    found = @block(block) & columns_in(block, start, end)
    proof word_counts_set(self, found, block * block_size, start, end)
    count += found.count_ones()
  }

  count
}

// Returns a block's bits for those columns, of which it must have at least one.
fn columns_in(block: Size, start: Int, end: Int) -> u64 {
  proved require -1 <= start < (block + 1) * block_size, block * block_size < end
  claim every k in 0..64 {
    has_bit(result, k) == (start <= block * block_size + k < end)
  }

  (at, all) = (block * block_size, u64.max_value())
  (all <<% max(start - at, 0)) & (all >> max(at + block_size - end, 0))
}

// Returns the first column after x whose bit is clear. The bit at x must be set.
pub fn BitRow.run_end(self, x: Size) -> Size {
  proved require @has(x), @is_within(@columns())
  claim x < result <= @columns() and not @has(result)
  claim every lit in x..result { @has(lit) }

  var block = x / block_size, clear = ~@block(block) & (u64.max_value() <<% (x % block_size))
  while clear == 0 {
    invariant x / block_size <= block <= @columns() / block_size
    invariant every lit in x..block * block_size { @has(lit) }
    invariant every k in 0..64 {
      has_bit(clear, k) == (block * block_size + k >= x and not @has(block * block_size + k))
    }

    block += 1
    clear = ~@block(block)
  }

  block * block_size + masks.first_set_bit(clear)
}

// Returns the column where a run starts, given how many come before it, if the row has that run.
pub inline fn BitRow.run_start(self, run: Size) -> Size? {
  claim if result is some(x) { x < @columns() and @starts_run(x) and @runs_before(x) == run }
  claim if result is none { @runs_before(@columns()) <= run }

  var to_skip = run
  for block in 0..@group_count() * group_blocks {
    invariant 0 <= to_skip and to_skip == run - @runs_before(block * block_size)

    here = @block(block)
    starts = here & ~from_left(@block(block - 1), here)
    proof {
      marks_count_runs(self, block * block_size, starts, 64)
      ones_are_counted(starts)
    }

    if starts.count_ones() > to_skip {
      k = set_bit_after(starts, to_skip)
      proof marks_count_runs(self, block * block_size, starts, k)
      return block * block_size + k
    }

    to_skip -= starts.count_ones()
  }

  none
}

// Returns the position of the set bit that has `skipped` others below it.
inline fn set_bit_after(word: u64, skipped: Size) -> Size {
  proved require skipped < ones_below(word, 64)
  claim has_bit(word, result) and ones_below(word, result) == skipped

  var rest = word
  spec var from = 0
  for done in 0..skipped {
    invariant 0 <= from <= 64 and ones_below(word, from) == done
    invariant every k in 0..64 { has_bit(rest, k) == (k >= from and has_bit(word, k)) }

    proof zeros_add_nothing(word, from, masks.first_set_bit(rest))
    spec from = masks.first_set_bit(rest) + 1
    rest = masks.clear_first_set_bit(rest)
  }

  proof zeros_add_nothing(word, from, masks.first_set_bit(rest))
  masks.first_set_bit(rest)
}
