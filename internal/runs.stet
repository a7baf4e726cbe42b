// Turns a row of pixels into runs, 64 pixels at a time.
//
// A pixel is lit if it's at least faint. The first pass compares every pixel, with no branches, and
// lists the blocks that have something in them. Most of the sky is dark, so the second pass, which
// finds the runs' boundaries and their bright pixels, has few blocks to visit.

import masks

// The most columns or rows in a picture. It keeps x + y within 32 bits.
pub const max_side = 1 << 30

const block_size = 64

pub type Width = Int where 1 <= it <= max_side

// A stretch of lit pixels in one row, from `start` up to but not including `end`. An overflow
// stands for all the runs that didn't fit, and covers the rest of the row, dark pixels included.
pub data Run { start: u32, end: u32, has_bright: Bool, is_overflow: Bool = false }

pub type Scanner {
  pub readonly width: Width,
  faint: u16,
  bright: u16,
  // A bit for each pixel of the row. The last block is never full, so every run ends in some block.
  lit: List<u64>,
  // The first `busy_count` are the blocks that may have a lit pixel or the end of a run.
  busy: List<u32>,
  busy_count: Size = 0,
}

pub fn Scanner.new(width: Width, faint: u16, bright: u16) -> Scanner {
  require faint <= bright

  blocks = width / block_size + 1
  Scanner {
    width,
    faint,
    bright,
    lit: List.filled(blocks, u64(0)),
    busy: List.filled(blocks, u32(0)),
  }
}

// The first pass, which marks the row's lit pixels.
pub simd fn Scanner.mark(edit self, row: [u16]) {
  require row.size == @width

  faint = @faint
  var count: Size = 0, previous: u64 = 0
  for block in 0..@lit.size {
    // Rows often lie end to end, and a processor doesn't read far enough ahead by itself.
    row.prefetch(row.size + block * block_size)
    row.prefetch(row.size + block * block_size + block_size / 2)

    lit = at_least(row, block * block_size, faint)
    @lit[block] = lit
    @busy[count] = u32(block)
    count += Int((lit | (previous >> 63)) != 0)
    previous = lit
  }

  @busy_count = count
}

// Makes a pixel of the marked row dark, whatever its value.
pub fn Scanner.exclude(edit self, x: Size) {
  require x < @width

  @lit[x / block_size] &= ~(u64(1) << (x % block_size))
}

// The second pass. It writes the marked row's runs from left to right, and returns their number.
// The last place in `runs` is kept for an overflow.
pub simd fn Scanner.find_runs(self, row: [u16], edit runs: [Run]) -> Size {
  require row.size == @width, runs.size > 0

  var count: Size = 0, start = 0, carry = Carry {}
  for block in @busy[..@busy_count] {
    at = Int(block) * block_size
    lit = @lit[block]
    edges = find_edges(lit, lit & at_least(row, at, @bright), carry)
    var starts = edges.starts, ends = edges.ends
    if not carry.is_lit { start = at + pop_first(edit starts) }
    while ends != 0 {
      if count == runs.size - 1 {
        runs[count] = Run {
          start: u32(start),
          end: u32(@width),
          has_bright: false,
          is_overflow: true,
        }

        return runs.size
      }

      has_bright = (edges.bright_ends & (ends ^ (ends - 1)) & ends) != 0
      runs[count] = Run { start: u32(start), end: u32(at + pop_first(edit ends)), has_bright }
      count += 1
      start = at + pop_first(edit starts)
    }

    carry = edges.carry
  }

  count
}

// Returns a bit for each of the 64 pixels from `at` on. Those past the row's end are 0.
inline fn at_least(row: [u16], at: Size, threshold: u16) -> u64 {
  require at <= row.size
  claim every k in 0..64 {
    has_bit(result, k) == (at + k < row.size and row[at + k] >= threshold)
  }

  if at + block_size <= row.size { return masks.bitmask_x64(k => row[at + k] >= threshold) }
  var bits: u64 = 0
  for k in 0..row.size - at { bits |= u64(Int(row[at + k] >= threshold)) << k }
  bits
}

// Says whether a run reaches a block's last pixel, and whether it has had a bright pixel so far.
data Carry { is_lit: Bool = false, has_bright: Bool = false }

// A run's bit in `starts` is its first pixel, and in `ends` it's the dark pixel that follows it.
data Edges { starts: u64, ends: u64, bright_ends: u64, carry: Carry }

inline fn find_edges(lit: u64, bright: u64, carry: Carry) -> Edges {
  claim if bright & ~lit == 0 and (carry.is_lit or not carry.has_bright) {
    result == plain_edges(lit, bright, carry)
  } by bits

  after_lit = (lit <<% 1) | u64(Int(carry.is_lit))

  // Adding a bright bit to a run of ones starts a carry, which ripples to the end of that run and
  // stops there. So one addition finds all the runs that have a bright pixel.
  rippled = lit +% bright +% u64(Int(carry.has_bright))
  overflows = (bright | (lit & ~rippled)) >> 63 != 0

  Edges {
    starts: lit & ~after_lit,
    ends: after_lit & ~lit,
    bright_ends: rippled & ~lit,
    carry: Carry { is_lit: lit >> 63 != 0, has_bright: overflows },
  }
}

// What `find_edges` has to return, worked out one pixel at a time.
spec fn plain_edges(lit: u64, bright: u64, carry: Carry) -> Edges {
  var starts: u64 = 0, ends: u64 = 0, bright_ends: u64 = 0
  var in_run = carry.is_lit, has_bright = carry.has_bright
  for k in 0..64 {
    bit = u64(1) << k
    is_lit = lit & bit != 0
    if is_lit and not in_run { starts |= bit }
    if in_run and not is_lit { ends |= bit }
    if in_run and not is_lit and has_bright { bright_ends |= bit }
    in_run = is_lit
    has_bright = is_lit and (has_bright or bright & bit != 0)
  }

  Edges { starts, ends, bright_ends, carry: Carry { is_lit: in_run, has_bright } }
}

// Clears the lowest bit that's set, and returns its position, or 64 if there's none.
inline fn pop_first(edit bits: u64) -> Int {
  position = masks.first_set_bit(bits)
  bits = masks.clear_first_set_bit(bits)
  position
}
