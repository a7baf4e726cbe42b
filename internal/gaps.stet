// Says which of a row's bad pixels are bridged. None of this exists when the program runs.

import ./picture { Mark, mark_in }

// A row before it's bridged, in which every bad pixel is dark.
pub spec data GappedRow { marks: List<Mark> = [], bad: List<Bool> = [], max_bridge: Int = 0 }

pub spec fn GappedRow.is_lit(self, x: Int) -> Bool { mark_in(@marks, x) is not :dark }

pub spec fn GappedRow.is_bad(self, x: Int) -> Bool { 0 <= x < @bad.size and @bad[x] }

// Whether the pixels from `start` up to but not including `end` are a gap that's bridged.
pub spec fn GappedRow.has_bridge(self, start: Int, end: Int) -> Bool {
  opaque

  claim if result { 0 < start < end < @marks.size }

  1 <= end - start <= @max_bridge
    and @is_lit(start - 1)
    and @is_lit(end)
    and every x in start..end { @is_bad(x) }
}

pub spec fn GappedRow.is_bridged(self, x: Int) -> Bool {
  opaque

  claim if result { 0 < x < @marks.size and @is_bad(x) and @max_bridge > 0 }

  any start: Int {
    any end: Int { @has_bridge(start, end) and start <= x < end }
  }
}

pub spec fn GappedRow.with_bridges(self) -> [Mark] {
  opaque

  claim result.size == @marks.size
  claim every x, mark in result {
    mark == if @is_bridged(x) { Mark.bridged } else { @marks[x] }
  }

  range_list(0, @marks.size).map(x => if @is_bridged(x) { Mark.bridged } else { @marks[x] })
}

pub proof fn bridge_starts_no_run(row: GappedRow, x: Int) {
  require row.is_bridged(x)
  claim row.is_lit(x - 1) or row.is_bridged(x - 1)
}
