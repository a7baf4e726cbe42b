// Lights the narrow gaps that bad pixels leave between the lit pixels of a row.

part proofs/bridges

import masks
import ./bits { BitRow, Group, block_size, group_blocks, group_size }
import ./gaps { GappedRow }
import ./picture { mark_in }

// Lights each run of `bad` that's at most `max_bridge` wide and has a lit pixel on both sides, and
// makes it not bright. No bad pixel may be lit yet.
pub inline fn bridge_gaps(
  edit lit: BitRow,
  edit bright: BitRow,
  bad: BitRow,
  max_bridge: Int,
  row: ProofOnly<GappedRow>,
) {
  proved require are_laid_out(lit, bright, bad, row), max_bridge == row.max_bridge
  proved require every x: Int { lit.has(x) == row.is_lit(x) }
  proved require every x: Int {
    not lit.has(x) or bright.has(x) == (mark_in(row.marks, x) is :bright(_))
  }

  claim lit.size() == bad.size() and bright.size() == bad.size()
  claim every x: Int { lit.has(x) == (row.is_lit(x) or row.is_bridged(x)) }
  claim every x: Int {
    not lit.has(x) or bright.has(x) == (mark_in(row.marks, x) is :bright(_))
  }

  for group in 0..bad.group_count() {
    invariant is_bridged_up_to(lit, bright, row, group * group_size)

    // Few gaps have a lit pixel on their left, and only those are measured.
    blocks = gaps_after_lit(lit, bad, group)
    prove every k in 0..group_blocks {
      has_starts(blocks[k], group * group_size + k * block_size, bad, row)
    }

    if bits.nonzero(blocks) == 0 {
      prove every start in group * group_size..(group + 1) * group_size {
        every end: Int { not row.has_bridge(start, end) }
      } by {
        no_bridge_is_skipped(
          blocks[start % group_size / block_size],
          start - start % block_size,
          bad,
          row,
        )
      }

      continue
    }

    for k, starts in blocks {
      // A bridge is lit whole from the block that it starts in, however far it reaches.
      invariant is_bridged_up_to(lit, bright, row, group * group_size + k * block_size)

      at = group * group_size + k * block_size
      bridge_in_block(edit lit, edit bright, bad, max_bridge, at, starts, row)
    }
  }
}

// Returns a bit for each gap that starts in a group, just after a lit pixel.
inline fn gaps_after_lit(lit: BitRow, bad: BitRow, group: Size) -> Group {
  proved require group * group_size < bad.columns(), lit.size() == bad.size()
  claim every k in 0..group_blocks {
    at = group * group_size + k * block_size
    every i in 0..64 {
      has_bit(result[k], i) == (bad.starts_run(at + i) and lit.has(at + i - 1))
    }
  }

  (lit_around, bad_around) = (lit.around(group), bad.around(group))
  var starts = [u64(0); group_blocks]
  for k in 0..group_blocks {
    (lit_left, _, _) = lit_around.neighbors(k)
    (bad_left, bad_here, _) = bad_around.neighbors(k)
    starts[k] = bad_here & ~bad_left & lit_left
  }

  starts
}

// `starts` has a bit for each of those gaps in the block that begins in column `at`.
fn bridge_in_block(
  edit lit: BitRow,
  edit bright: BitRow,
  bad: BitRow,
  max_bridge: Int,
  at: Size,
  starts: u64,
  _row: ProofOnly<GappedRow>,
) {
  proved require are_laid_out(lit, bright, bad, _row), max_bridge == _row.max_bridge
  proved require has_starts(starts, at, bad, _row), is_bridged_up_to(lit, bright, _row, at)
  claim lit.size() == bad.size() and bright.size() == bad.size()
  claim is_bridged_up_to(lit, bright, _row, at + block_size)

  proof no_bridge_is_skipped(starts, at, bad, _row)
  var waiting = starts
  while waiting != 0 {
    invariant every k in 0..64 {
      has_bit(waiting, k) == (k >= masks.first_set_bit(waiting) and has_bit(starts, k))
    }

    invariant is_bridged_up_to(lit, bright, _row, at + masks.first_set_bit(waiting))

    start = at + masks.first_set_bit(waiting)
    end = bad.run_end(start)
    prove every other: Int {
      _row.has_bridge(start, other) == (other == end and end - start <= max_bridge and lit.has(end))
    }

    if end - start <= max_bridge and lit.is_set(end) {
      prove _row.has_bridge(start, end)
      lit.set_range(start, end)
      bright.clear_range(start, end)
    }

    waiting = masks.clear_first_set_bit(waiting)
  }
}
