// What the scanner has chosen, and what that tells the joiner about a row's runs.

part of runs

// After `choose_runs`.
pub spec fn Scanner.is_chosen(self) -> Bool {
  @is_resting() and @is_chosen_up_to(@middle.columns())
}

spec fn Scanner.is_chosen_up_to(self, end: Int) -> Bool {
  y = @middle_row()
  @has_lower_rows()
    and has_lit(@above, @seen, y - 1)
    and (every x in 0..end { @is_chosen_at(x) })
    and every x: Int { 0 <= x < end or @tips.has(x) == is_tip(@seen, x, y - 1) }
}

spec fn Scanner.is_chosen_at(self, x: Int) -> Bool {
  y = @middle_row()
  @starts.has(x) == starts_listed_run(@seen, x, y)
    and @tips.has(x) == is_tip(@seen, x, y)
    and @kept_tips.has(x) == is_kept_tip(@seen, x, y - 1)
}

spec fn Scanner.has_lower_rows(self) -> Bool {
  y = @middle_row()
  -1 <= y < max_side
    and @has_row(@middle, @bright_middle, @bad_middle, @middle_holds, y)
    and @has_row(@below, @bright_below, @bad_below, @below_holds, y + 1)
}

spec fn Site.has_words(
  self,
  above: Neighbors,
  middle: Neighbors,
  below: Neighbors,
  bright: u64,
  tips_above: u64,
) -> Bool {
  @has_neighbors(above, @y - 1)
    and @has_neighbors(middle, @y)
    and @has_neighbors(below, @y + 1)
    and @has_tips(tips_above, @y - 1)
    and @has_lit_before_bridges()
    and every k in 0..64 {
      if @seen.is_lit(@x + k, @y) { has_bit(bright, k) == @seen.may_be_bright(@x + k, @y) }
    }
}

spec fn Site.has_neighbors(self, words: Neighbors, y: Int) -> Bool {
  (every k in 0..64 { has_bit(words.0, k) == @seen.is_lit(@x + k - 1, y) })
    and (every k in 0..64 { has_bit(words.1, k) == @seen.is_lit(@x + k, y) })
    and every k in 0..64 { has_bit(words.2, k) == @seen.is_lit(@x + k + 1, y) }
}

spec fn Site.has_tips(self, tips: u64, y: Int) -> Bool {
  every k in 0..64 { has_bit(tips, k) == is_tip(@seen, @x + k, y) }
}

spec fn Site.has_lit_before_bridges(self) -> Bool {
  every k in 0..64 {
    if @seen.is_bridged(@x + k, @y) { @seen.is_lit(@x + k - 1, @y) }
  }
}

proof fn bridges_follow_lit_pixels(site: Site) {
  require starts_no_run_with_a_bridge(site.seen, site.y), site.x <= max_side
  claim site.has_lit_before_bridges()
}

spec fn Site.has_under_tip(self, under_tip: u64) -> Bool {
  every k in 0..64 {
    has_bit(under_tip, k) == shortcuts.is_under_tip(@seen, @x + k, @y)
  }
}

spec fn Site.has_held(self, held: u64) -> Bool {
  every k in 0..64 {
    if @seen.is_lit(@x + k, @y) {
      has_bit(held, k)
        == (@seen.may_be_bright(@x + k, @y) or shortcuts.is_under_solid(@seen, @x + k, @y))
    }
  }
}

spec fn Site.has_tied(self, tied: u64) -> Bool {
  every k in 0..64 {
    if @seen.is_lit(@x + k, @y) {
      has_bit(tied, k) == not shortcuts.is_loose(@seen, @x + k, @y)
    }
  }
}

proof fn choice_at(starts: u64, tips: u64, kept_tips: u64, site: Site, k: Int) {
  require is_choice(starts, tips, kept_tips, site), 0 <= k < 64
  claim has_bit(starts, k) == starts_listed_run(site.seen, site.x + k, site.y)
  claim has_bit(tips, k) == is_tip(site.seen, site.x + k, site.y)
  claim has_bit(kept_tips, k) == is_kept_tip(site.seen, site.x + k, site.y - 1)
}

proof fn bad_bits_count_bridges(bad: BitRow, seen: Picture, y: Int, start: Int, end: Int) {
  require has_bridged(bad, seen, y), 0 <= start <= end <= max_side
  require every x in start..end { seen.is_lit(x, y) }
  decreases end - start
  claim Region.of_run(y, start, end).bridged_count(seen)
    == bad.set_before(end) - bad.set_before(start)

  if start < end {
    bad_bits_count_bridges(bad, seen, y, start, end - 1)

    // The last pixel adds the same to both counts.
    region.run_counts_its_last(seen, y, start, end)
  }
}

proof fn highest_is_peak(
  peak: u16,
  values: [u16],
  bright: BitRow,
  seen: Picture,
  y: Int,
  start: Int,
  end: Int,
) {
  spec run = Region.of_run(y, start, end)

  require peaks.is_highest(peak, values, bright, start, end)
  require has_bright(bright, seen, y), seen.has_values(y, values)
  require end <= max_side, every x in start..end { seen.is_lit(x, y) }

  claim run.has_peak(seen, peak)
}

pub spec fn Scanner.chosen_starts(self) -> [Int] { @starts.set_columns() }

pub spec fn Scanner.is_walking_runs(self, walk: Walk) -> Bool { walk.is_over(@starts) }

pub spec fn Scanner.chosen_tips(self) -> [Int] { @kept_tips.set_columns() }

// Whether these are the first few runs that `next_run` gives.
pub spec fn Scanner.begins_with(self, runs: [Run]) -> Bool {
  runs.size <= @chosen_starts().size and every i, run in runs {
    run.start == @chosen_starts()[i] and run.is_in(@seen, @middle_row())
  }
}

// Whether these are the listed runs of row y. If it overflows, the last of them is the overflow.
pub spec fn are_listed(runs: [Run], seen: Picture, y: Int, overflows: Bool) -> Bool {
  are_in_order(runs)
    and cover_row(runs, seen, y)
    and (runs.size > 0 or not overflows)
    and (every run in runs { run.counts_bridges_in(seen, y) and run.has_peak_in(seen, y) })
    and every i, run in runs {
      pixels = Region.of_run(y, run.start, run.end)
      state = growth.state_with(run.has_bright, overflows and i == runs.size - 1, run.continues)
      growth.is_part(pixels, seen, y) and growth.state_of(pixels, seen, y) == state
    }
}

pub spec fn are_in_order(runs: [Run]) -> Bool {
  (every run in runs { 0 <= run.start < run.end <= max_side }) and every j in 0..runs.size {
    every i in 0..j { runs[i].end < runs[j].start }
  }
}

pub spec fn cover_row(runs: [Run], seen: Picture, y: Int) -> Bool {
  opaque

  every p: Place {
    if p.y == y and is_listed(seen, p.x, p.y) { run_with(runs, p.x) < runs.size }
  }
}

// The position of the run that has column x, or else the number of runs.
pub spec fn run_with(runs: [Run], x: Int) -> Int {
  opaque

  claim 0 <= result <= runs.size
  claim result == runs.size or runs[result].start <= x < runs[result].end
  claim every run in runs {
    if run.start <= x < run.end { result < runs.size }
  }

  runs.find_where(run => run.start <= x < run.end) else runs.size
}

pub proof fn chosen_runs_fit(scanner: Scanner) {
  require scanner.is_chosen()
  claim scanner.chosen_starts().size <= scanner.max_runs + 1

  bits.starts_are_few(scanner.starts, scanner.middle)
}

pub proof fn chosen_tips_are_kept(scanner: Scanner) {
  spec y = scanner.middle_row() - 1

  require scanner.is_chosen()

  claim every x in scanner.chosen_tips() { 0 <= x < max_side and is_kept_tip(scanner.seen, x, y) }
  claim every p: Place {
    if p.y == y and is_kept_tip(scanner.seen, p.x, p.y) { scanner.chosen_tips().has(p.x) }
  }
}

pub proof fn chosen_runs_are_listed(scanner: Scanner, runs: [Run]) {
  spec y = scanner.middle_row()
  spec overflows = scanner.middle_holds is :runs_and_overflow

  require scanner.is_chosen(), scanner.begins_with(runs), runs.size == scanner.chosen_starts().size

  claim are_listed(runs, scanner.seen, y, overflows)

  prove every x in 0..scanner.width {
    if starts_listed_run(scanner.seen, x, y) {
      any run in runs { run.start == x }
    }
  }

  plain_runs_are_listed(runs, scanner.seen, y, scanner.width, overflows)
}

proof fn plain_runs_are_listed(runs: [Run], seen: Picture, y: Int, width: Int, overflows: Bool) {
  require seen.is_within(y, width), picture.gives_up_last_run(seen, y, width, overflows)
  require every run in runs { run.is_in(seen, y) and is_listed(seen, run.start, y) }
  require every j in 0..runs.size {
    every i in 0..j { runs[i].start < runs[j].start }
  }

  require every x in 0..width {
    if starts_listed_run(seen, x, y) {
      any run in runs { run.start == x }
    }
  }

  claim are_listed(runs, seen, y, overflows)

  prove every j in 0..runs.size {
    every i in 0..j { runs[i].end < runs[j].start }
  }

  prove every p: Place {
    if p.y == y and is_listed(seen, p.x, p.y) { run_with(runs, p.x) < runs.size }
  } by {
    listed_pixel_is_in_a_run(runs, seen, p.x, y, width)
  }

  if overflows { listed_pixel_is_in_a_run(runs, seen, width - 1, y, width) }

  prove not overflows or runs[runs.size - 1].end == width
  prove every i, run in runs {
    pixels = Region.of_run(y, run.start, run.end)
    state = growth.state_with(run.has_bright, overflows and i == runs.size - 1, run.continues)
    growth.is_part(pixels, seen, y) and growth.state_of(pixels, seen, y) == state
  } by {
    plain_run_is_part(run, seen, y, width, overflows)
  }
}

proof fn listed_pixel_is_in_a_run(runs: [Run], seen: Picture, x: Int, y: Int, width: Int) {
  require every run in runs { run.is_in(seen, y) }
  require every start in 0..width {
    if starts_listed_run(seen, start, y) {
      any run in runs { run.start == start }
    }
  }

  require x < width, is_listed(seen, x, y)
  decreases x
  claim run_with(runs, x) < runs.size

  if seen.is_lit(x - 1, y) { listed_pixel_is_in_a_run(runs, seen, x - 1, y, width) }
}

proof fn plain_run_is_part(run: Run, seen: Picture, y: Int, width: Int, overflows: Bool) {
  spec pixels = Region.of_run(y, run.start, run.end)

  require seen.is_within(y, width), picture.gives_up_last_run(seen, y, width, overflows)
  require run.is_in(seen, y), is_listed(seen, run.start, y)

  claim run.end <= width and growth.is_part(pixels, seen, y)
  claim growth.state_of(pixels, seen, y)
    == growth.state_with(run.has_bright, overflows and run.end == width, run.continues)

  growth.run_is_part(seen, y, run.start, run.end)
}

// A row with nothing in it needs no choosing.
pub proof fn dark_row_has_no_runs(scanner: Scanner) {
  require scanner.is_settled(), scanner.middle_holds is :nothing
  claim scanner.is_resting() and scanner.seen.is_within(scanner.middle_row(), 0)

  y = scanner.middle_row()

  prove every x: Int { not is_tip(scanner.seen, x, y - 1) }
}
