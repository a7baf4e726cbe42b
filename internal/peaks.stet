// Keeps the values of a row's bright pixels until its runs are listed, and finds each run's peak.
//
// Every shape that's kept has a bright pixel, so no other can be its peak. A bad pixel is never
// bright, even if it's bridged, so what the camera sent for it is never chosen.

import masks
import ./bits { BitRow, block_size, section_size }

// The number of values that are compared at once.
pub const lanes = 16

const lane_bits: [u16; lanes] = [
  0x0001, 0x0002, 0x0004, 0x0008, 0x0010, 0x0020, 0x0040, 0x0080,
  0x0100, 0x0200, 0x0400, 0x0800, 0x1000, 0x2000, 0x4000, 0x8000,
]

// Copies the blocks that have a pixel that's both lit and bright. Few do, and copying the whole row
// makes a sky take about 15% longer.
pub simd fn copy_bright(edit values: [u16], row: [u16], lit: BitRow, bright: BitRow) {
  proved require row.size <= values.size, lit.size() == bright.size()
  proved require row.size <= lit.columns(), lit.is_within(row.size)
  claim every x, value in row {
    if lit.has(x) and bright.has(x) { values[x] == value }
  }

  for section in 0..row.size.ceil_div(section_size) {
    invariant every x, value in row {
      if x < section * section_size and lit.has(x) and bright.has(x) { values[x] == value }
    }

    (first, chosen) = (section * section_size, lit.blocks_shared_with(bright, section))
    copy_blocks(edit values, row, first, chosen)
  }
}

// `chosen` has a bit for each block to copy, counting from column `first`.
inline fn copy_blocks(edit values: [u16], row: [u16], first: Size, chosen: u64) {
  proved require row.size <= values.size
  proved require every k in 0..64 {
    if has_bit(chosen, k) { first + k * block_size <= row.size }
  }

  claim every x, value in row {
    is_chosen = x >= first and has_bit(chosen, (x - first) / block_size)
    values[x] == if is_chosen { value } else { (old values)[x] }
  }

  var waiting = chosen
  spec var from = 0
  while waiting != 0 {
    invariant every k in 0..64 { has_bit(waiting, k) == (k >= from and has_bit(chosen, k)) }
    invariant every x, value in row {
      is_done = first <= x < first + from * block_size and has_bit(chosen, (x - first) / block_size)
      values[x] == if is_done { value } else { (old values)[x] }
    }

    block = masks.first_set_bit(waiting)
    copy_block(edit values, row, first + block * block_size)
    spec from = block + 1
    waiting = masks.clear_first_set_bit(waiting)
  }
}

inline fn copy_block(edit values: [u16], row: [u16], at: Size) {
  proved require at <= row.size <= values.size
  claim every x, value in row {
    values[x] == if at <= x < at + block_size { value } else { (old values)[x] }
  }

  // A copy of a fixed size takes just a few vector moves.
  if at + block_size <= row.size {
    values[at..at + block_size].copy_from(row[at..at + block_size])
  } else {
    values[at..row.size].copy_from(row[at..])
  }
}

// Whether it's the highest value from `start` up to `end` that `bright` has a bit for, or else 0.
pub spec fn is_highest(peak: u16, values: [u16], bright: BitRow, start: Int, end: Int) -> Bool {
  0 <= start
    and end <= values.size
    and (every x in start..end {
      if bright.has(x) { values[x] <= peak }
    })
    and (peak == 0 or any x in start..end { bright.has(x) and values[x] == peak })
}

// Returns the peak of a run of any length.
pub fn of_run(values: [u16], bright: BitRow, start: Size, end: Size) -> u16 {
  proved require start <= end <= bright.columns(), end + lanes <= values.size
  claim is_highest(result, values, bright, start, end)

  var peak: u16 = 0, at = start
  while at < end {
    invariant start <= at <= end and is_highest(peak, values, bright, start, at)

    count = min(end - at, lanes)
    chosen = u16.wrap(bright.window(at)) & (u16.max_value() >> (lanes - count))
    peak = max(peak, of_chosen(values, at, chosen))
    at += count
  }

  peak
}

// Returns the highest of the values from column `at` on that `chosen` has a bit for, or else 0.
pub inline fn of_chosen(values: [u16], at: Size, chosen: u16) -> u16 {
  proved require at + lanes <= values.size
  claim every x in at..at + lanes {
    if has_bit(chosen, x - at) { values[x] <= result }
  }

  claim result == 0 or any x in at..at + lanes { has_bit(chosen, x - at) and values[x] == result }

  nearby = values[at..at + lanes]
  var kept = [u16(0); lanes], peak: u16 = 0
  for k in 0..lanes { kept[k] = nearby[k] }
  for k in 0..lanes {
    kept[k] = if chosen & lane_bits[k] != 0 { kept[k] } else { 0 }
  }

  for k in 0..lanes { peak = max(peak, kept[k]) }
  peak
}
