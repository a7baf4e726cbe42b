// Lists the runs of the scanner's middle row.

part of runs

// Whether a plain scan of row y finds this run.
pub spec fn Run.is_in(self, seen: Picture, y: Int) -> Bool {
  opaque

  claim if result { 0 <= @start < @end <= max_side }

  0 <= @start < @end <= max_side
    and (every x in Int(@start)..Int(@end) { seen.is_lit(x, y) })
    and not (seen.is_lit(@start - 1, y) or seen.is_lit(@end, y))
    and @counts_bridges_in(seen, y)
    and @has_peak_in(seen, y)
    and @has_bright == (any x in Int(@start)..Int(@end) { seen.may_be_bright(x, y) })
    and @continues == any x in Int(@start) - 1..Int(@end) + 1 { seen.is_lit(x, y + 1) }
}

pub spec fn Run.counts_bridges_in(self, seen: Picture, y: Int) -> Bool {
  @bridged_count == Region.of_run(y, @start, @end).bridged_count(seen)
}

pub spec fn Run.has_peak_in(self, seen: Picture, y: Int) -> Bool {
  Region.of_run(y, @start, @end).has_peak(seen, @peak)
}

// Decides which of the middle row's runs to list. It leaves out tips, and runs of one or two pixels
// that aren't bright and are alone. It must be called once for each row that holds anything.
pub inline fn Scanner.choose_runs(edit self) {
  proved require @is_settled(), @middle_holds is not :nothing
  claim @is_chosen()

  for group in 0..@middle.group_count() { @choose_in_group(group) }
}

pub inline fn Scanner.walk_runs(self) -> Walk {
  claim @is_walking_runs(result) and result.count == 0

  @starts.walk()
}

// Returns each run that was chosen, from left to right.
pub inline fn Scanner.next_run(self, edit walk: Walk) -> Run? {
  proved require @is_chosen(), @has_values_of(@middle_row()), @is_walking_runs(walk)
  claim @is_walking_runs(walk) and (result is none) == (old walk.count == @chosen_starts().size)
  claim if result is some(run) {
    walk.count == old walk.count + 1
      and run.start == @chosen_starts()[old walk.count]
      and run.is_in(@seen, @middle_row())
  }

  @run_at(try @starts.next_set(edit walk))
}

inline fn Scanner.choose_in_group(edit self, group: Size) {
  spec at = group * group_size

  proved require at < @middle.columns(), @is_chosen_up_to(at)
  claim @is_chosen_up_to(at + group_size)

  (above, middle, below) = (@above.around(group), @middle.around(group), @below.around(group))
  (bright, tips_above) = (@bright_middle.blocks(group, 0), @tips.blocks(group, 0))
  var starts = [u64(0); group_blocks], tips = [u64(0); group_blocks]
  var kept_tips = [u64(0); group_blocks]
  spec y = @middle_row()
  for k in 0..group_blocks {
    proof bridges_follow_lit_pixels(Site { seen: @seen, x: at + 64 * k, y })
    (starts[k], tips[k], kept_tips[k]) = choose_in_block(
      above.neighbors(k),
      middle.neighbors(k),
      below.neighbors(k),
      bright[k],
      tips_above[k],
      proof_only(Site { seen: @seen, x: at + 64 * k, y }),
    )
  }

  @starts.set_blocks(group, starts)
  @tips.set_blocks(group, tips)
  @kept_tips.set_blocks(group, kept_tips)
  prove every x in at..at + group_size { @is_chosen_at(x) } by {
    k = (x - at) / 64
    choice_at(starts[k], tips[k], kept_tips[k], Site { seen: @seen, x: at + 64 * k, y }, x % 64)
  }
}

// A tip is never within two columns of a block's edge, so all that it affects is in its own block.
const tip_columns: u64 = 0x3fff_ffff_ffff_fffc

// Where a block begins in the picture.
spec data Site { seen: Picture, x: Int, y: Int } where x >= 0 and x % 64 == 0

// Whether these are a block's starts of listed runs, its tips, and the tips above it that are kept.
spec fn is_choice(starts: u64, tips: u64, kept_tips: u64, site: Site) -> Bool {
  opaque

  Site { seen, x, y } = site
  (every k in 0..64 { has_bit(starts, k) == starts_listed_run(seen, x + k, y) })
    and (every k in 0..64 { has_bit(tips, k) == is_tip(seen, x + k, y) })
    and every k in 0..64 { has_bit(kept_tips, k) == is_kept_tip(seen, x + k, y - 1) }
}

inline fn choose_in_block(
  above: Neighbors,
  middle: Neighbors,
  below: Neighbors,
  bright: u64,
  tips_above: u64,
  site: ProofOnly<Site>,
) -> (u64, u64, u64) {
  proved require site.has_words(above, middle, below, bright, tips_above)
  claim is_choice(result.0, result.1, result.2, site)

  (up_left, up, up_right) = above
  (left, lit, right) = middle
  (down_left, down, down_right) = below
  (tip_left, tip_right) = (tips_above <<% 1, tips_above >> 1)
  under_tip = tip_left | tips_above | tip_right

  // A pixel is held if it's bright or touches a listed run above, and tied if it's held or touches
  // a pixel below.
  held = bright | (up_left & ~tip_left) | (up & ~tips_above) | (up_right & ~tip_right)
  tied = held | down_left | down | down_right
  one_below = (down_left ^ down ^ down_right) & ~(down_left & down & down_right)

  tips = tips_of(middle, held, under_tip, one_below, site)
  starts = starts_of(middle, tied, under_tip, tips, site)
  (starts, tips, kept_of(tips_above, lit & (tied | left | right), site))
}

inline fn tips_of(
  middle: Neighbors,
  held: u64,
  under_tip: u64,
  one_below: u64,
  site: ProofOnly<Site>,
) -> u64 {
  proved require site.has_neighbors(middle, site.y),
    site.has_lit_before_bridges(),
    site.has_held(held),
    site.has_under_tip(under_tip)
  proved require every k in 0..64 {
    has_bit(one_below, k) == shortcuts.has_one_near(site.seen, site.x + k, site.y + 1)
  }

  claim site.has_tips(result, site.y)

  (left, lit, right) = middle
  alone = lit & ~(left | right | held | under_tip)
  prove every k in 0..64 {
    is_tip(site.seen, site.x + k, site.y)
      == (has_bit(alone, k) and has_bit(one_below, k) and has_bit(tip_columns, k))
  }

  alone & one_below & tip_columns
}

inline fn starts_of(
  middle: Neighbors,
  tied: u64,
  under_tip: u64,
  tips: u64,
  site: ProofOnly<Site>,
) -> u64 {
  proved require site.has_neighbors(middle, site.y),
    site.has_tied(tied),
    site.has_under_tip(under_tip)
  proved require site.has_tips(tips, site.y)
  claim every k in 0..64 {
    has_bit(result, k) == starts_listed_run(site.seen, site.x + k, site.y)
  }

  // A run of two or more is listed if a tip touches it, or if its second pixel is tied, has a third
  // or is in the next block.
  (left, lit, right) = middle
  seconds = under_tip | tied | right
  kept = tied | (right & (under_tip | from_right(seconds, 1)))
  prove every k in 0..64 {
    if site.seen.is_lit(site.x + k, site.y) and not site.seen.is_lit(site.x + k - 1, site.y) {
      has_bit(kept, k) == not shortcuts.is_noise(site.seen, site.x + k, site.y)
    }
  }

  lit & ~left & kept & ~tips
}

// Under a tip, the listed pixels are those that are tied or have a neighbor in their row.
inline fn kept_of(tips_above: u64, listed: u64, site: ProofOnly<Site>) -> u64 {
  spec seen = site.seen
  spec x = site.x
  spec y = site.y

  proved require site.has_tips(tips_above, y - 1)
  proved require every k in 0..64 {
    has_bit(listed, k) == (seen.is_lit(x + k, y) and not shortcuts.is_single(seen, x + k, y))
  }

  claim every k in 0..64 { has_bit(result, k) == is_kept_tip(seen, x + k, y - 1) }

  prove every k in 0..64 {
    if shortcuts.is_under_tip(seen, x + k, y) { has_bit(listed, k) == is_listed(seen, x + k, y) }
  }

  tips_above & widened(listed)
}

inline fn widened(block: u64) -> u64 {
  claim every k in 0..64 {
    has_bit(result, k) == (has_bit(block, k - 1) or has_bit(block, k) or has_bit(block, k + 1))
  }

  block | (block <<% 1) | (block >> 1)
}

inline fn Scanner.run_at(self, start: Size) -> Run {
  proved require @has_lower_rows(), @has_values_of(@middle_row()), @middle.starts_run(start)
  claim result.start == start and result.is_in(@seen, @middle_row())

  // The windows begin a column early, since pixels that meet at a corner touch.
  lit = @middle.window(start - 1)
  (stop, nearby) = first_clear_bit(lit)
  if stop >= window_size { return @long_run_at(start) }

  brights = @bright_middle.window(start - 1) & lit & nearby
  touched = @below.window(start - 1) & nearby
  bridged = @bad_middle.window(start - 1) & lit & nearby
  end = start - 1 + stop
  proof {
    prove @middle.has(end - 1) and not @middle.has(end)
    bits.word_has_any(@bright_middle, brights, start - 1, start, end)
    bits.word_counts_set(@bad_middle, bridged, start - 1, start, end)
    bad_bits_count_bridges(@bad_middle, @seen, @middle_row(), start, end)
  }

  // Both ways give the same peak. Nearly every run fits in one vector, and `brights` already says
  // which of its lanes count, so it can skip the loop and the reading of bits that `of_run` does.
  // With only `of_run`, a crowded sky takes about 4% longer. The window begins a column early,
  // which is the reason for the `+ 1` and the shift.
  peak = if stop <= peaks.lanes + 1 {
    peaks.of_chosen(@values, start, u16.wrap(brights >> 1))
  } else {
    peaks.of_run(@values, @bright_middle, start, end)
  }

  proof highest_is_peak(peak, @values, @bright_middle, @seen, @middle_row(), start, end)
  Run {
    start: i32(start),
    end: i32(end),
    has_bright: brights != 0,
    continues: touched != 0,
    bridged_count: i32(bridged.count_ones()),
    peak,
  }
}

// For a run that starts at bit 1, returns the first clear bit after it, and a mask of all the bits
// up to that one.
inline fn first_clear_bit(lit: u64) -> (Int, u64) {
  proved require not has_bit(lit, 0), has_bit(lit, 1)
  claim 2 <= result.0 <= 64 and not has_bit(lit, result.0)
  claim every k in 0..64 {
    if 1 <= k < result.0 { has_bit(lit, k) }
  }

  claim every k in 0..64 { has_bit(result.1, k) == (k <= result.0) }

  // Adding the run's first bit starts a carry, which clears the run and stops at its end.
  carried = lit +% 2
  (masks.first_set_bit(carried), carried ^ (carried -% 1))
}

fn Scanner.long_run_at(self, start: Size) -> Run {
  proved require @has_lower_rows(), @has_values_of(@middle_row()), @middle.starts_run(start)
  claim result.start == start and result.is_in(@seen, @middle_row())

  end = @middle.run_end(start)
  peak = peaks.of_run(@values, @bright_middle, start, end)
  proof highest_is_peak(peak, @values, @bright_middle, @seen, @middle_row(), start, end)
  proof bad_bits_count_bridges(@bad_middle, @seen, @middle_row(), start, end)

  Run {
    start: i32(start),
    end: i32(end),
    has_bright: @bright_middle.has_any(start, end),
    continues: @below.has_any(start - 1, end + 1),
    bridged_count: if @max_bridge > 0 { i32(@bad_middle.count_set(start, end)) } else { 0 },
    peak,
  }
}
