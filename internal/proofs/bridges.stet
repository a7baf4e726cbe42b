// What a row's bits hold while its gaps are bridged.

part of bridges

// Whether the three are the same size, and `bad` has the row's bad pixels.
spec fn are_laid_out(lit: BitRow, bright: BitRow, bad: BitRow, row: GappedRow) -> Bool {
  lit.size() == bad.size()
    and bright.size() == bad.size()
    and row.marks.size <= bad.columns()
    and bad.is_within(bad.columns())
    and (every x in 0..row.marks.size { bad.has(x) == row.is_bad(x) })
    and every x: Int { not (bad.has(x) and row.is_lit(x)) }
}

// Nothing has changed but bridged pixels, and each bridge that starts before `from` is lit.
spec fn is_bridged_up_to(lit: BitRow, bright: BitRow, row: GappedRow, from: Int) -> Bool {
  (every x: Int {
    if row.is_lit(x) {
      lit.has(x) and bright.has(x) == (mark_in(row.marks, x) is :bright(_))
    } else {
      not lit.has(x) or row.is_bridged(x) and not bright.has(x)
    }
  })
    and every start: Int {
      every end: Int {
        if row.has_bridge(start, end) and start < from {
          every x in start..end { lit.has(x) }
        }
      }
    }
}

// Whether a word has a bit for each gap that starts in its block, just after a lit pixel.
spec fn has_starts(starts: u64, at: Int, bad: BitRow, row: GappedRow) -> Bool {
  every k in 0..64 {
    has_bit(starts, k) == (bad.has(at + k) and row.is_lit(at + k - 1))
  }
}

proof fn no_bridge_is_skipped(starts: u64, at: Int, bad: BitRow, row: GappedRow) {
  require has_starts(starts, at, bad, row),
    every x in 0..row.marks.size { bad.has(x) == row.is_bad(x) }
  claim every start: Int {
    every end: Int {
      if row.has_bridge(start, end) and at <= start < at + 64 { has_bit(starts, start - at) }
    }
  }
}
