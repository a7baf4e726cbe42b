// Claims about `add_row` and `finish`. Those return a place in the finder, so they can't have
// claims of their own. Each function here just calls one, as a user would. Users can't import this
// file.

import ./streaks { Finder, RowError, max_side }

// Returns the number of findings.
pub fn add_row(edit finder: Finder, row: [u16]) -> Size fails RowError {
  claim fails == (row.size != (old finder).width() or old finder.row_count == max_side)
  claim if fails { identical(finder, old finder) }
  claim if succeeds { finder.row_count == old finder.row_count + 1 }
  claim finder.width() == (old finder).width()
  claim never allocates
  claim terminates

  finder.add_row(row).size
}

// Returns the number of findings.
pub fn finish(edit finder: Finder) -> Size {
  claim finder.row_count == 0 and finder.width() == (old finder).width()
  claim never allocates
  claim terminates

  finder.finish().size
}
