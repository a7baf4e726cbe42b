// Takes a row through the scanner, the bad pixels, the joiner and the measuring.

part of streaks

type Stages {
  scanner: Scanner,
  defects: Defects,
  joiner: Joiner,
  batch: Batch = Batch.new(),
  criteria: Criteria,
  ended: ProofOnly<List<Region>> = proof_only([]),
}

spec fn Stages.follow(self, settings: Settings) -> Bool {
  @scanner.width == settings.width
    and @scanner.max_runs == min(settings.max_runs, settings.width.ceil_div(2))
    and @scanner.max_bridge == settings.max_bridge
    and (every x in 0..settings.width { @scanner.is_bad_column(x) == settings.bad_columns.has(x) })
    and @defects.pixels() == settings.bad_pixels
    and moments.is_small(settings.width, @joiner.first_wide_row)
    and every x in 0..settings.width {
      every value: u16 {
        @scanner.mark_for(x, value) == runs.mark_of(
          not settings.bad_columns.has(x) and value >= settings.faint,
          value >= settings.bright,
          value,
        )
      }
    }
}

spec fn Stages.are_at_row(self, y: Int) -> Bool {
  @scanner.seen.height() == y
    and @defects.is_at_row(y)
    and @defects.width() == @scanner.width
    and @are_resting()
}

spec fn Stages.are_resting(self) -> Bool {
  @scanner.is_resting()
    and @scanner.has_values_of(@scanner.middle_row() + 1)
    and @joiner.is_ready()
    and @joiner.y == @scanner.middle_row() + 1
    and @agree()
}

spec fn Stages.agree(self) -> Bool {
  @joiner.seen == @scanner.seen and @joiner.capacity() == @scanner.max_runs + 1 and @batch.size == 0
}

// `row` is settled, and the one before it, which is row y, has yet to be joined.
spec fn Stages.can_join(self, row: [u16], y: Int) -> Bool {
  @scanner.is_settled()
    and @scanner.has_values_of(y)
    and @scanner.seen.has_values(y + 1, row)
    and (@scanner.ends_dark() or row.size == @scanner.width)
    and @joiner.is_ready()
    and @joiner.y == y
    and @scanner.middle_row() == y
    and @agree()
}

inline fn Stages.new(settings: Settings, max_runs: Size) -> Stages {
  proved require settings.make_sense(),
    max_runs == min(settings.max_runs, settings.width.ceil_div(2))
  claim result.follow(settings) and result.are_at_row(0)

  // This comes first, so that the memory it sorts in is free again for the workspace.
  bad_pixels = Defects.new(settings.bad_pixels, settings.width)
  Stages {
    scanner: Scanner.new(
      settings.width, settings.faint, settings.bright, max_runs, settings.bad_columns,
      settings.max_bridge,
    ),
    defects: bad_pixels,
    joiner: Joiner.new(settings.width, max_runs + 1),
    criteria: settings.criteria,
  }
}

// The functions that are given `found` return the number of items that they put at its front.

inline fn Stages.take_row(
  edit self,
  row: [u16],
  y: RowCount,
  edit found: [Finding],
  _settings: ProofOnly<Settings>,
) -> Size {
  spec gapped = _settings.gapped(row, y)
  spec marks = _settings.marks(row, y)

  proved require @follow(_settings), @are_at_row(y), y < max_side, row.size == @scanner.width
  claim @are_at_row(y + 1)
  claim @scanner.seen == (old @scanner.seen).with_row(fitted(marks, _settings.max_runs))
  claim result <= found.size and tell_all(found[..result], @ended, @scanner.seen, y - 1)
  proved require found.size == @joiner.capacity()

  @scanner.mark(row)
  spec marked = @scanner
  @defects.exclude(y, edit @scanner)
  prove every x in 0..row.size { @scanner.newest_at(x) == gapped.marks[x] } by {
    prove marked.newest_at(x) == (old @scanner).mark_for(x, row[x])
  }

  prove @scanner.newest().with_bridges() == marks by {
    prove @scanner.newest().marks == gapped.marks
    prove if _settings.max_bridge > 0 { @scanner.newest().bad == gapped.bad }
  }

  proof if @scanner.max_runs != _settings.max_runs {
    picture.half_is_enough(marks, @scanner.max_runs)
  }

  @scanner.settle()
  @joiner.see(@scanner.seen)
  @join(row, RowNumber(y - 1), edit found)
}

inline fn Stages.end_picture(edit self, row_count: RowCount, edit found: [Finding]) -> Size {
  spec whole = (old @scanner.seen).with_row([])

  proved require @are_at_row(row_count), found.size == @joiner.capacity()
  claim @are_at_row(0)
  claim result <= found.size and tell_all(found[..result], @ended, whole, row_count - 1)

  @scanner.mark_dark_row()
  @joiner.see(@scanner.seen)
  count = @join([], RowNumber(row_count - 1), edit found)
  @scanner.forget()
  @joiner.forget()
  @defects.rewind()
  count
}

// Joins the runs of row y. The row that's passed is the one after it, which was just marked.
inline fn Stages.join(edit self, row: [u16], y: RowNumber, edit found: [Finding]) -> Size {
  proved require @can_join(row, y), found.size == @joiner.capacity()
  claim @are_resting()
  claim result <= found.size and tell_all(found[..result], @ended, @scanner.seen, y)

  if @scanner.middle_holds is not :nothing { return @join_runs(row, y, edit found) }

  // A dark row has no runs to choose, so the scanner is already at rest.
  proof runs.dark_row_has_no_runs(@scanner)
  proof growth.nothing_ends_in_a_dark_row(@scanner.seen, y)
  @scanner.keep_values(row)
  @joiner.skip_row()
  @ended = proof_only([])
  0
}

simd fn Stages.join_runs(edit self, row: [u16], y: RowNumber, edit found: [Finding]) -> Size {
  proved require @can_join(row, y),
    found.size == @joiner.capacity(),
    @scanner.middle_holds is not :nothing
  claim @are_resting()
  claim result <= found.size and tell_all(found[..result], @ended, @scanner.seen, y)

  @scanner.choose_runs()
  add_runs(@scanner, edit @joiner, row)
  @scanner.keep_values(row)  // Leaving this until last slows a crowded sky by about 2%.

  run_count = @joiner.run_count()
  overflows = @scanner.middle_holds is :runs_and_overflow
  @joiner.join(y, overflows, run => read_ahead.while_joining(row, run_count, run))
  add_tips(@scanner, edit @joiner, y)

  count = @describe_ended(y, edit found)
  @joiner.end_row()

  // The processor gets here while it's still waiting for the measurements.
  read_ahead.while_measuring(row, run_count)
  count
}

inline fn add_runs(scanner: Scanner, edit joiner: Joiner, row: [u16]) {
  proved require scanner.is_chosen(), joiner.is_ready(), joiner.capacity() == scanner.max_runs + 1
  proved require scanner.has_values_of(scanner.middle_row())
  claim joiner.is_taking_runs()
  claim runs.are_listed(
    joiner.added,
    scanner.seen,
    scanner.middle_row(),
    scanner.middle_holds is :runs_and_overflow,
  )

  proof runs.chosen_runs_fit(scanner)
  var walk = scanner.walk_runs()
  loop {
    invariant scanner.is_walking_runs(walk) and walk.count == joiner.added.size

    // The joiner has the first few chosen runs, each as a plain scan finds it.
    invariant joiner.is_taking_runs() and scanner.begins_with(joiner.added)

    run = scanner.next_run(edit walk) else break
    read_ahead.while_listing(row, joiner.run_count())
    joiner.add(run)
  }

  proof runs.chosen_runs_are_listed(scanner, joiner.added)
}

inline fn add_tips(scanner: Scanner, edit joiner: Joiner, y: RowNumber) {
  proved require scanner.is_chosen(), joiner.is_joined(), joiner.tips_from == 0
  proved require joiner.seen == scanner.seen, joiner.y == y, scanner.middle_row() == y
  claim joiner.is_whole()

  spec tips = scanner.chosen_tips()
  proof runs.chosen_tips_are_kept(scanner)
  var runs_passed: Size = 0
  var walk = scanner.kept_tips.walk()

  // The tips run out first, but counting them shows that the loop ends.
  for _added in 0..max_side {
    invariant walk.is_over(scanner.kept_tips) and walk.count == _added
    invariant joiner.is_joined() and joiner.has_passed(runs_passed)
    invariant _added <= tips.size
      and joiner.tips_from == if _added == 0 { 0 } else { tips[_added - 1] + 1 }

    x = scanner.kept_tips.next_set(edit walk) else break
    proof shortcuts.no_tip_is_skipped(tips, _added, scanner.seen, y - 1)
    joiner.add_tip(i32(x), y, edit runs_passed)
  }
}

inline fn Stages.describe_ended(edit self, y: RowNumber, edit found: [Finding]) -> Size {
  proved require @joiner.is_whole(),
    @joiner.y == y,
    @batch.size == 0,
    found.size == @joiner.capacity()
  claim @batch.size == 0 and @ended == @joiner.ended_shapes()
  claim result <= found.size and tell_all(found[..result], @ended, @joiner.seen, y)

  @ended = proof_only(@joiner.ended_shapes())
  proof joining.ended_shapes_are_all(@joiner)
  prove every shape in @ended { shape.has_bottom(y) }

  var count: Size = 0
  origin = @joiner.origin_at(y)
  @joiner.each_ended(y, (_before, shape) => {
    invariant count + @batch.size == _before
      and are_told_or_waiting(@ended, @joiner.seen, found, count, @batch)

    if @batch.is_full() {
      count = @batch.describe(y, origin, @criteria, edit found, count)
    }

    @batch.add(shape)
  })

  if not @batch.is_empty() {
    count = @batch.describe(y, origin, @criteria, edit found, count)
  }

  count
}

// Whether the first few shapes are in `found`, and the next few in the batch.
spec fn are_told_or_waiting(
  ended: [Region],
  seen: Picture,
  found: [Finding],
  count: Int,
  batch: Batch,
) -> Bool {
  0 <= count
    and count + batch.size <= ended.size <= found.size
    and (every i in 0..count { tells_of(found[i], ended[i], seen) })
    and every i in count..count + batch.size {
      batch.outline(i - count)
          .is_of(ended[i], ended[i].bridged_count(seen), ended[i].has_mark(seen, :given_up))
        and ended[i].has_peak(seen, batch.outline(i - count).peak)
    }
}
