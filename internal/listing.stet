// Lists the runs of the scanner's middle row.

part of runs

// Lists the middle row's runs from left to right. It leaves out tips, and runs of one or two pixels
// that aren't bright and are alone. It must be called once for each row that holds anything.
pub inline fn Scanner.find_runs(edit self, visit: fn(Run)) {
  for group in 0..@middle.group_count() { @choose_runs(group) }
  @starts.each_set((_, start) => visit(@run_at(start)))
}

// Visits the column of each tip in the row above that touches one of the runs that were just found.
pub inline fn Scanner.each_kept_tip(self, visit: fn(Size)) {
  @kept_tips.each_set((_, x) => visit(x))
}

// A tip is never within two columns of a block's edge, so all that it affects is in its own block.
const tip_columns: u64 = 0x3fff_ffff_ffff_fffc

inline fn Scanner.choose_runs(edit self, group: Size) {
  (above, middle, below) = (@above.around(group), @middle.around(group), @below.around(group))
  (bright, tips_above) = (@bright_middle.blocks(group, 0), @tips.blocks(group, 0))
  var starts = [u64(0); group_blocks], tips = [u64(0); group_blocks]
  var kept_tips = [u64(0); group_blocks]
  for k in 0..group_blocks {
    (left, lit, right) = middle.neighbors(k)
    (down_left, down, down_right) = below.neighbors(k)
    up = above.blocks[k] & ~tips_above[k]
    under_tip = widened(tips_above[k])

    // A pixel is held if it's bright or touches a listed run above, and tied if it's held or
    // touches a pixel below.
    held = bright[k] | up | from_left(above.before[k], up) | from_right(up, above.after[k])
    tied = held | down_left | down | down_right
    one_below = (down_left ^ down ^ down_right) & ~(down_left & down & down_right)
    firsts = lit & ~left
    tips[k] = firsts & ~(right | held | under_tip) & one_below & tip_columns

    // A run of two or more is listed if a tip touches it, or if its second pixel is tied, has a
    // third or is in the next block.
    longer = right & (under_tip | from_right(under_tip | tied | right, 1))
    starts[k] = firsts & (tied | longer) & ~tips[k]
    kept_tips[k] = tips_above[k] & widened(lit & (tied | left | right))
  }

  @starts.set_blocks(group, starts)
  @tips.set_blocks(group, tips)
  @kept_tips.set_blocks(group, kept_tips)
}

inline fn widened(block: u64) -> u64 { block | (block <<% 1) | (block >> 1) }

inline fn Scanner.run_at(self, start: Size) -> Run {
  // The windows begin a column early, since pixels that meet at a corner touch. Adding the run's
  // first bit starts a carry, which clears the run and stops at its end.
  lit = @middle.window(start - 1)
  carried = lit +% 2
  stop = masks.first_set_bit(carried)
  if stop >= window_size { return @long_run_at(start) }

  reach = carried ^ (carried - 1)
  Run {
    start: i32(start),
    end: i32(start - 1 + stop),
    has_bright: @bright_middle.window(start - 1) & lit & reach != 0,
    continues: @below.window(start - 1) & reach != 0,
  }
}

fn Scanner.long_run_at(self, start: Size) -> Run {
  end = @middle.run_end(start)
  Run {
    start: i32(start),
    end: i32(end),
    has_bright: @bright_middle.has_any(start, end),
    continues: @below.has_any(start - 1, end + 1),
  }
}
