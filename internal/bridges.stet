// Lights the narrow gaps that bad pixels leave between the lit pixels of a row.

import masks
import ./bits { BitRow, Group, block_size, group_blocks, group_size }

// Lights each run of `bad` that's at most `max_bridge` wide and has a lit pixel on both sides, and
// makes it not bright. No bad pixel may be lit yet.
pub inline fn bridge_gaps(edit lit: BitRow, edit bright: BitRow, bad: BitRow, max_bridge: Int) {
  for group in 0..bad.group_count() {
    // Few gaps have a lit pixel on their left, and only those are measured.
    blocks = gaps_after_lit(lit, bad, group)
    if bits.nonzero(blocks) == 0 { continue }

    for k, starts in blocks {
      bridge_in_block(
        edit lit,
        edit bright,
        bad,
        max_bridge,
        group * group_size + k * block_size,
        starts,
      )
    }
  }
}

// Returns a bit for the first pixel of each such gap in a group.
inline fn gaps_after_lit(lit: BitRow, bad: BitRow, group: Size) -> Group {
  (lit_around, bad_around) = (lit.around(group), bad.around(group))
  var starts = [u64(0); group_blocks]
  for k in 0..group_blocks {
    (lit_left, _, _) = lit_around.neighbors(k)
    (bad_left, bad_here, _) = bad_around.neighbors(k)
    starts[k] = bad_here & ~bad_left & lit_left
  }

  starts
}

// `starts` has a bit for each of those gaps in the block that begins in column `at`.
fn bridge_in_block(
  edit lit: BitRow,
  edit bright: BitRow,
  bad: BitRow,
  max_bridge: Int,
  at: Size,
  starts: u64,
) {
  var waiting = starts
  while waiting != 0 {
    start = at + masks.first_set_bit(waiting)
    end = bad.run_end(start)
    if end - start <= max_bridge and lit.is_set(end) {
      lit.set_range(start, end)
      bright.clear_range(start, end)
    }

    waiting = masks.clear_first_set_bit(waiting)
  }
}
