// What's proved about the calls that a user makes. Users can't import this file.
//
// `add_row` and `finish` return a place in the finder, so they can't have claims of their own. The
// functions here just call them, as a user would.

import ./internal/picture { fitted }
import ./internal/shapes { tell_all }
import ./streaks { Finder, Finding, RowError, max_side }

pub fn add_row(edit finder: Finder, row: [u16]) -> ProofOnly<List<Finding>> fails RowError {
  spec settings = old finder.settings
  spec y = old finder.row_count

  claim fails == (row.size != settings.width or y == max_side)
  claim if fails { identical(finder, old finder) } else { finder.row_count == y + 1 }
  claim identical(finder.settings, settings)
  claim if succeeds {
    finder.seen() == (old finder).seen().with_row(fitted(settings.marks(row, y), settings.max_runs))
  }

  // It returns what ended in the row before.
  claim if succeeds { tell_all(result, finder.ended(), finder.seen(), y - 1) }
  claim never allocates
  claim terminates

  _found = finder.add_row(row)
  proof_only(_found)
}

pub fn finish(edit finder: Finder) -> ProofOnly<List<Finding>> {
  claim finder.row_count == 0 and identical(finder.settings, old finder.settings)
  claim tell_all(result, finder.ended(), (old finder).seen().with_row([]), old finder.row_count - 1)
  claim never allocates
  claim terminates

  _found = finder.finish()
  proof_only(_found)
}
