// Lights the narrow gaps that bad pixels leave between the lit pixels of a row.

import masks
import ./bits { BitRow, block_size, from_left, group_blocks }

// Lights each run of `bad` that's at most `max_bridge` wide and has a lit pixel on both sides, and
// makes it not bright. No bad pixel may be lit yet.
pub inline fn bridge_gaps(edit lit: BitRow, edit bright: BitRow, bad: BitRow, max_bridge: Int) {
  for block in 0..bad.group_count() * group_blocks {
    // Few gaps have a lit pixel on their left, and only those are measured.
    here = bad.block(block)
    gap_starts = here & ~from_left(bad.block(block - 1), here)
    var starts = gap_starts & from_left(lit.block(block - 1), lit.block(block))
    while starts != 0 {
      start = block * block_size + masks.first_set_bit(starts)
      bridge_gap(edit lit, edit bright, bad, max_bridge, start)
      starts = masks.clear_first_set_bit(starts)
    }
  }
}

// The pixel before `start` is lit.
fn bridge_gap(edit lit: BitRow, edit bright: BitRow, bad: BitRow, max_bridge: Int, start: Size) {
  end = bad.run_end(start)
  if end - start <= max_bridge and lit.is_set(end) {
    lit.set_range(start, end)
    bright.clear_range(start, end)
  }
}
