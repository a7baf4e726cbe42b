// What the scanner's rows hold at each stage, and the lemmas that take it from one to the next.

part of runs

// Between one row and the next.
pub spec fn Scanner.is_resting(self) -> Bool {
  y = @seen.height() - 1
  y <= max_side
    and @has_row(@below, @bright_below, @bad_below, @below_holds, y)
    and (@below_holds is :nothing or has_lit(@middle, @seen, y - 1))
    and has_tips(@tips, @seen, y - 1)
    and @middle.is_within(@width)
    and @can_be_bad(@bad_middle)
    and @above.is_within(@width)
}

// After `mark`.
pub spec fn Scanner.is_marking(self) -> Bool {
  @has_upper_rows(@seen.height() - 1)
    and @below.is_within(@width)
    and @below_holds is :nothing
    and @has_dark_gaps()
}

spec fn Scanner.has_dark_gaps(self) -> Bool {
  @can_be_bad(@bad_below) and every x: Int { not @is_in_gap(x) or @newest_at(x) is :dark }
}

spec fn Scanner.can_be_bad(self, bad: BitRow) -> Bool {
  bad.is_within(if @max_bridge > 0 { bad.columns() } else { 0 })
}

spec fn Scanner.is_marked_up_to(self, row: [u16], end: Int) -> Bool {
  @is_marking()
    and (every x in 0..end { @below.has(x) == reaches(row, x, @faint) })
    and every x in 0..end { @bright_below.has(x) == reaches(row, x, @bright) }
}

// After `settle` or `mark_dark_row`.
pub spec fn Scanner.is_settled(self) -> Bool {
  y = @middle_row()
  -1 <= y < max_side
    and @has_upper_rows(y)
    and @has_row(@below, @bright_below, @bad_below, @below_holds, y + 1)
}

pub spec fn Scanner.middle_row(self) -> Int { @seen.height() - 2 }

pub spec fn Scanner.ends_dark(self) -> Bool { @below_holds is :nothing }

// Before a picture's first row, `above` still has the last picture's, but then it's never read.
spec fn Scanner.has_upper_rows(self, y: Int) -> Bool {
  @has_row(@middle, @bright_middle, @bad_middle, @middle_holds, y)
    and (@middle_holds is :nothing or has_lit(@above, @seen, y - 1))
    and has_tips(@tips, @seen, y - 1)
    and @above.is_within(@width)
}

spec fn Scanner.has_row(
  self,
  lit: BitRow,
  bright: BitRow,
  bad: BitRow,
  holds: Contents,
  y: Int,
) -> Bool {
  has_lit(lit, @seen, y)
    and has_bright(bright, @seen, y)
    and has_bridged(bad, @seen, y)
    and @can_be_bad(bad)
    and starts_no_run_with_a_bridge(@seen, y)
    and @fits(lit, holds)
    and @seen.is_within(y, @width)
    and (y >= 0 or holds is :nothing)
    and picture.gives_up_last_run(@seen, y, @width, holds is :runs_and_overflow)
}

spec fn Scanner.fits(self, lit: BitRow, holds: Contents) -> Bool {
  lit.is_within(@width)
    and (holds is not :nothing or lit.is_within(0))
    and lit.runs_before(lit.columns()) <= @max_runs + 1
}

spec fn has_lit(lit: BitRow, seen: Picture, y: Int) -> Bool {
  every x: Int { lit.has(x) == seen.is_lit(x, y) }
}

spec fn has_bright(bright: BitRow, seen: Picture, y: Int) -> Bool {
  every x: Int {
    if seen.is_lit(x, y) { bright.has(x) == seen.may_be_bright(x, y) }
  }
}

spec fn has_bridged(bad: BitRow, seen: Picture, y: Int) -> Bool {
  every x: Int {
    if seen.is_lit(x, y) { bad.has(x) == seen.is_bridged(x, y) }
  }
}

// So a tip is never a bridged pixel.
spec fn starts_no_run_with_a_bridge(seen: Picture, y: Int) -> Bool {
  opaque

  every x: Int {
    every before in x - 1..x {
      if seen.is_bridged(x, y) { seen.is_lit(before, y) }
    }
  }
}

spec fn has_tips(tips: BitRow, seen: Picture, y: Int) -> Bool {
  every x: Int { tips.has(x) == is_tip(seen, x, y) }
}

// The same as `has_row`, for a row that's not yet in the picture.
spec fn Scanner.has_newest(self, row: [Mark]) -> Bool {
  overflows = @below_holds is :runs_and_overflow
  row.size == @width
    and @fits(@below, @below_holds)
    and (every x, mark in row { @below.has(x) == (mark is not :dark) })
    and (every x, mark in row {
      mark is :dark or @bright_below.has(x) == (mark is :bright(_) | :given_up)
    })
    and @can_be_bad(@bad_below)
    and (every x, mark in row { mark is :dark or @bad_below.has(x) == (mark is :bridged) })
    and (every x, mark in row {
      if mark is :bridged { x > 0 and row[x - 1] is not :dark }
    })
    and (row[@width - 1] is :given_up) == overflows
    and (every x, mark in row {
      if mark is :given_up { x == 0 or row[x - 1] is :dark | :given_up }
    })
    and every x, mark in row {
      if mark is :given_up {
        every later in x..@width { row[later] is :given_up }
      }
    }
}

proof fn upper_rows_stay(before: Scanner, after: Scanner) {
  spec y = before.seen.height() - 1

  require before.has_upper_rows(y), y <= max_side, after.seen.extends(before.seen)
  require after.width == before.width, after.max_runs == before.max_runs
  require after.middle == before.middle, after.bright_middle == before.bright_middle
  require after.above == before.above, after.tips == before.tips
  require after.middle_holds == before.middle_holds
  require after.max_bridge == before.max_bridge, after.bad_middle == before.bad_middle

  claim after.has_upper_rows(y)

  prove every x: Int {
    is_tip(after.seen, x, y - 1) == is_tip(before.seen, x, y - 1)
  }
}

proof fn bridges_add_no_runs(before: BitRow, after: BitRow, row: GappedRow) {
  require every x: Int { before.has(x) == row.is_lit(x) }
  require every x: Int { after.has(x) == (row.is_lit(x) or row.is_bridged(x)) }
  claim after.runs_before(after.columns()) <= before.runs_before(after.columns())
  claim if before.is_within(0) { after.is_within(0) }
}

proof fn fitted_by_bits(row: [Mark], lit: BitRow, max_runs: Int) {
  require row.size <= lit.columns(),
    every x: Int { lit.has(x) == (picture.mark_in(row, x) is not :dark) }
  claim every x, mark in fitted(row, max_runs) {
    mark == if lit.runs_before(x + 1) > max_runs { Mark.given_up } else { row[x] }
  }

  claim if lit.runs_before(lit.columns()) <= max_runs { fitted(row, max_runs) == row }
}

proof fn overflow_is_one_run(whole: BitRow, cut: BitRow, start: Int, width: Int) {
  require whole.starts_run(start),
    whole.is_within(width),
    width <= cut.columns(),
    0 <= start < width
  require every x: Int { cut.has(x) == (start <= x < width or whole.has(x)) }
  claim cut.runs_before(cut.columns()) == whole.runs_before(start) + 1
  claim every x in 0..width + 1 {
    (whole.runs_before(x) > whole.runs_before(start)) == (x > start)
  } by {
    if x > start {} else { bits.runs_only_grow(whole, x, start) }
  }
}
