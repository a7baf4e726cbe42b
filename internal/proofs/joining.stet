// What the joiner's slots hold at each stage of a row, and the lemmas that lead from one to the
// next. The stages are: ready, taking runs, joining, joined and whole.

part of joining

pub spec fn Joiner.is_ready(self) -> Bool { @is_taking_runs() and @added.size == 0 }

pub spec fn Joiner.is_taking_runs(self) -> Bool {
  opaque

  claim if result { @run_count() == @added.size }

  @has_parts()
    and @trees.end == @current
    and @has_wide_sums_above()
    and every slot in Int(@current)..Int(@next) {
      run = @added[slot - @current]
      @states[slot] == growth.state_with(run.has_bright, false, run.continues)
        and @bridged_counts[slot] == run.bridged_count
        and @peaks[slot] == run.peak
    }
}

// The runs before `trees.end` are in trees, and the rest are waiting.
spec fn Joiner.is_joining(self) -> Bool {
  @has_parts() and @has_all_runs() and every slot in @trees.end..Int(@next) {
    growth.is_part(@run_in(slot), @seen, @y)
      and @states[slot] == state_of(@run_in(slot), @seen, @y)
      and @bridged_counts[slot] == @run_in(slot).bridged_count(@seen)
      and @run_in(slot).has_peak(@seen, @peaks[slot])
  }
}

// Only the tips from `tips_from` on are missing.
pub spec fn Joiner.is_joined(self) -> Bool {
  opaque

  @has_shapes()
    and @has_all_runs()
    and @trees.end == @next
    and @trees.above_end == @above
    and 0 <= @tips_from <= max_side
    and @has_wide_sums(@tips_from)
    and every slot: Int {
      if @trees.is_root(slot) { growth.is_grown(@pixels_of(slot), @seen, @y, @tips_from) }
    }
}

pub spec fn Joiner.is_whole(self) -> Bool {
  @is_joined() and growth.has_no_tip_from(@seen, @y - 1, @tips_from)
}

pub spec fn Joiner.capacity(self) -> Int { @wide.capacity() }

spec fn Joiner.has_layout(self) -> Bool {
  capacity = @capacity()
  capacity <= max_side / 2 + 1
    and @starts.size == 2 * capacity + 3
    and (@above == 1 and @current == capacity + 2 or @current == 1 and @above == capacity + 2)
    and @added.size <= capacity
    and @next == @current + @added.size
    and @trees.above == @above
    and @trees.above_end <= @above + capacity
    and @trees.current == @current
    and @trees.end <= @next
    and @trees.has_parents(@parents)
    and @holds(@current, @added)
    and @states[0] == 0
    and @pixels_of(0).size() == 0
    and @blobs[0].peak == 0
}

spec fn Joiner.holds(self, first: Int, row: [Run]) -> Bool {
  0 <= first and first + row.size < @starts.size and every slot in first..first + row.size {
    @starts[slot] == row[slot - first].start and @ends[slot] == row[slot - first].end
  }
}

spec fn Joiner.is_closed_at(self, slot: Int) -> Bool {
  0 <= slot < @starts.size and @starts[slot] == far_right and @ends[slot] == far_right
}

spec fn Joiner.has_all_runs(self) -> Bool {
  0 <= @y < max_side
    and runs.are_in_order(@added)
    and runs.cover_row(@added, @seen, @y)
    and @is_closed_at(@next)
}

// Each run's pixels are in its root's blob and in no other root's, and the states, the peaks and
// the counts of bridged pixels are up to date.
spec fn Joiner.has_shapes(self) -> Bool {
  @has_layout()
    and (every slot: Int {
      if @trees.has(slot) { @pixels_of(@trees.root(slot)).has_all(@run_in(slot)) }
    })
    and (every slot in 0..@blobs.size {
      if @trees.is_root(slot) {
        @blobs[slot].bridged_count == @pixels_of(slot).bridged_count(@seen)
          and @pixels_of(slot).has_peak(@seen, @blobs[slot].peak)
      }
    })
    and (every a: Int {
      every b: Int {
        if @trees.is_root(a) and @trees.is_root(b) and a != b {
          @pixels_of(a).is_apart(@pixels_of(b))
        }
      }
    })
    and (every slot in @trees.current..@trees.end {
      @states[slot] == if @trees.is_root(slot) { state_of(@pixels_of(slot), @seen, @y) } else { 0 }
    })
    and every slot in @trees.above..@trees.above_end {
      if @trees.is_root(slot) {
        @states[slot] & lasting == state_of(@pixels_of(slot), @seen, @y)
      }
    }
}

spec fn Joiner.has_parts(self) -> Bool {
  @has_shapes()
    and @trees.above_end == @above + @added_above.size
    and @holds(@above, @added_above)
    and @is_closed_at(@trees.above_end)
    and runs.are_in_order(@added_above)
    and runs.cover_row(@added_above, @seen, @y - 1)
    and every slot: Int {
      if @trees.is_root(slot) {
        growth.is_part(@pixels_of(slot), @seen, @y)
          and growth.stops_at(@pixels_of(slot), @y, @so_far())
      }
    }
}

spec fn Joiner.pixels_of(self, slot: Int) -> Region {
  if 0 <= slot < @blobs.size { @blobs[slot].pixels } else { Region {} }
}

spec fn Joiner.run_in(self, slot: Int) -> Region {
  if not 0 <= slot < @starts.size { return Region {} }
  Region.of_run(if @trees.is_above(slot) { @y - 1 } else { @y }, @starts[slot], @ends[slot])
}

spec fn Joiner.end_before(self, slot: Int) -> Int {
  if @current < slot <= @ends.size { @ends[slot - 1] } else { 0 }
}

// The column that the joining has reached.
spec fn Joiner.so_far(self) -> Int { @end_before(@trees.end) }

spec fn Joiner.runs_touch(self, upper: Int, lower: Int) -> Bool {
  0 <= upper < @starts.size
    and 0 <= lower < @starts.size
    and @starts[upper] <= @ends[lower]
    and @starts[lower] <= @ends[upper]
}

// Whether each run before `end` is in one tree with all those that it touches.
spec fn Joiner.is_linked_up_to(self, end: Int) -> Bool {
  every lower in Int(@current)..end {
    every upper in @trees.above..@trees.above_end {
      if @runs_touch(upper, lower) { @trees.root(upper) == @trees.root(lower) }
    }
  }
}

// Whether the runs above that come before this slot can touch none that's waiting.
spec fn Joiner.is_passed(self, slot: Int) -> Bool {
  @above <= slot <= @trees.above_end < @starts.size
    and every passed in Int(@above)..slot { @ends[passed] < @so_far() }
}

spec fn Joiner.is_nearest(self, nearest: Int, slot: Int) -> Bool {
  @above <= nearest <= @trees.above_end < @starts.size
    and 0 <= slot < @starts.size
    and @ends[nearest] >= @starts[slot]
    and every passed in Int(@above)..nearest { @ends[passed] < @starts[slot] }
}

// Whether the row's first few runs can touch no tip that's waiting.
pub spec fn Joiner.has_passed(self, count: Int) -> Bool {
  0 <= count <= @added.size and every i in 0..count { @added[i].end < @tips_from }
}

pub spec fn Joiner.is_next_tip(self, x: Int) -> Bool {
  @tips_from <= x < max_side
    and is_kept_tip(@seen, x, @y - 1)
    and every skipped in @tips_from..x { not is_kept_tip(@seen, skipped, @y - 1) }
}

// The most that the wide sums can weigh above row y: what they started with, and then each row's
// runs and tips.
spec fn weight_above(y: Int) -> Int {
  (max_side / 2 + 1) * (1 << 93) + y * 2 * max_side * pixel_weight
}

spec fn Joiner.has_wide_sums_above(self) -> Bool {
  @y < @first_wide_row
    or @wide.is_valid()
      and @wide.run_count == @trees.above_end - @above
      and @wide.weight() <= weight_above(@y)
}

spec fn Joiner.has_wide_sums(self, tips_from: Int) -> Bool {
  @y + 1 < @first_wide_row
    or @has_wide_roots(@next)
      and @wide.weight() <= weight_above(@y) + (max_side + tips_from) * pixel_weight
}

spec fn Joiner.has_wide_roots(self, end: Int) -> Bool {
  @wide.is_valid() and @wide.run_count == @added.size and every slot in Int(@current)..end {
    if @trees.is_root(slot) { @wide.has(slot - @current) }
  }
}

spec fn Joiner.has_ended(self, slot: Int) -> Bool {
  opaque

  claim if result { @current <= slot < @next }

  @current <= slot < @next <= @states.size and 0 < @states[slot] <= lasting
}

spec fn Joiner.ended_roots(self) -> [Int] {
  opaque

  claim rising.is_rising(result) and result.size <= max(@run_count(), 0)
  claim every slot in result { @current <= slot < @next and @has_ended(slot) }
  claim every slot in Int(@current)..Int(@next) {
    if @has_ended(slot) { result.has(slot) }
  }

  slots = range_list(@current, max(@current, @next))
  prove every slot in Int(@current)..Int(@next) {
    if @has_ended(slot) { slots[slot - @current] == slot }
  }

  slots.filter(slot => @has_ended(slot))
}

// The pixels of each shape that `each_ended` visits.
pub spec fn Joiner.ended_shapes(self) -> [Region] {
  opaque

  claim result.size == @ended_roots().size
  claim if @is_joined() { result.size <= @capacity() }

  @ended_roots().map(root => @pixels_of(root))
}

proof fn shapes_stay(joiner: Joiner, later: Picture) {
  spec y = joiner.y

  require joiner.is_ready(), later.extends(joiner.seen), y < joiner.seen.height()

  claim every slot: Int {
    pixels = joiner.pixels_of(slot)
    if joiner.trees.is_root(slot) {
      growth.is_part(pixels, later, y)
        and state_of(pixels, later, y) == state_of(pixels, joiner.seen, y)
    }
  }

  claim runs.cover_row(joiner.added_above, later, y - 1)
  claim every slot: Int {
    if joiner.trees.is_root(slot) {
      joiner.pixels_of(slot).bridged_count(later)
        == joiner.pixels_of(slot).bridged_count(joiner.seen)
    }
  } by {
    region.same_bridges_same_count(joiner.pixels_of(slot), later, joiner.seen)
  }

  claim every slot, shape in joiner.blobs {
    if joiner.trees.is_root(slot) { shape.pixels.has_peak(later, shape.peak) }
  } by {
    region.same_marks_same_peak(shape.pixels, joiner.seen, later, shape.peak)
  }

  prove every p: Place {
    if p.y == y - 1 {
      is_listed(later, p.x, p.y) == is_listed(joiner.seen, p.x, p.y)
    }
  }
}

proof fn shapes_touch(joiner: Joiner, upper: Int, lower: Int) {
  spec a = joiner.pixels_of(joiner.trees.root(upper))
  spec b = joiner.pixels_of(joiner.trees.root(lower))

  require joiner.is_joining(), joiner.trees.is_above(upper), joiner.trees.is_current(lower)
  require joiner.runs_touch(upper, lower)

  claim a.touches(b) and b.touches(a)

  region.runs_touch(a, b, joiner.y, joiner.columns_of(upper), joiner.columns_of(lower))
}

spec fn Joiner.columns_of(self, slot: Int) -> (Int, Int) {
  require 0 <= slot < @starts.size

  (@starts[slot], @ends[slot])
}

proof fn run_extends(joiner: Joiner, slot: Int, source: Int) {
  spec seen = joiner.seen
  spec y = joiner.y
  spec run = joiner.run_in(slot)
  spec from = joiner.pixels_of(source)
  spec both = from.joined(run)

  require joiner.is_joining(), slot == joiner.trees.end, slot < joiner.next
  require source == 0
    or joiner.trees.is_above(source)
      and joiner.trees.is_root(source)
      and joiner.runs_touch(source, slot)

  claim from.is_apart(run) and (from.size() == 0 or from.touches(run))
  claim growth.is_part(both, seen, y) and growth.stops_at(both, y, joiner.ends[slot])
  claim state_of(both, seen, y) == joiner.states[slot] | (joiner.states[source] & lasting)
  claim both.bridged_count(seen) == from.bridged_count(seen) + joiner.bridged_counts[slot]
  claim both.has_peak(seen, max(joiner.blobs[source].peak, joiner.peaks[slot]))
  claim both.has_all(run) and every part: Region {
    if from.has_all(part) { both.has_all(part) }
  }

  claim every other: Int {
    pixels = joiner.pixels_of(other)
    if joiner.trees.is_root(other) and other != source {
      growth.stops_at(pixels, y, joiner.ends[slot])
        and both.is_apart(pixels)
        and pixels.is_apart(both)
    }
  }

  if source == 0 {
    growth.nothing_is_a_part(from, seen, y, joiner.so_far())
  } else {
    region.runs_touch(from, run, y, joiner.columns_of(source), joiner.columns_of(slot))
  }

  growth.later_run_is_apart(from, y, joiner.so_far(), joiner.starts[slot], joiner.ends[slot])
  growth.states_combine(from, run, seen, y)
  region.joined_has_peak(from, run, seen, joiner.blobs[source].peak, joiner.peaks[slot])
}

// A listed pixel is in the blob of its run's root, and in no other root's.
proof fn pixel_has_one_root(joiner: Joiner, slot: Int, p: Place) {
  require joiner.has_shapes(), joiner.trees.has(slot), joiner.run_in(slot).has(p)
  claim every root: Int {
    if joiner.trees.is_root(root) {
      joiner.pixels_of(root).has(p) == (root == joiner.trees.root(slot))
    }
  }
}

proof fn shapes_are_grown(joiner: Joiner) {
  require joiner.is_joining(), joiner.trees.end == joiner.next, joiner.is_linked_up_to(joiner.next)
  claim every root: Int {
    if joiner.trees.is_root(root) {
      growth.is_grown(joiner.pixels_of(root), joiner.seen, joiner.y, 0)
    }
  } by {
    pixels = joiner.pixels_of(root)
    prove every p: Place {
      every q: Place {
        if growth.is_link(joiner.seen, joiner.y, p, q) { pixels.has(p) == pixels.has(q) }
      }
    } by {
      link_is_in_one_shape(joiner, root, p, q)
    }

    growth.linked_part_is_grown(pixels, joiner.seen, joiner.y)
  }
}

proof fn link_is_in_one_shape(joiner: Joiner, root: Int, p: Place, q: Place) {
  require joiner.is_joining(), joiner.trees.end == joiner.next, joiner.is_linked_up_to(joiner.next)
  require joiner.trees.is_root(root), growth.is_link(joiner.seen, joiner.y, p, q)
  claim joiner.pixels_of(root).has(p) == joiner.pixels_of(root).has(q)

  upper = joiner.above + runs.run_with(joiner.added_above, p.x)
  lower = joiner.current + runs.run_with(joiner.added, q.x)
  pixel_has_one_root(joiner, upper, p)
  pixel_has_one_root(joiner, lower, q)
}

// The slot is the first whose end reaches the tip.
proof fn tip_extends(joiner: Joiner, x: Int, slot: Int) {
  spec seen = joiner.seen
  spec y = joiner.y
  spec root = joiner.trees.root(slot)
  spec from = joiner.pixels_of(root)
  spec tip = Region.of_run(y - 1, x, x + 1)
  spec both = from.joined(tip)

  require joiner.is_joined(),
    joiner.is_next_tip(x),
    joiner.current <= slot <= joiner.next < joiner.starts.size
  require joiner.ends[slot] >= x,
    every passed in Int(joiner.current)..slot { joiner.ends[passed] < x }

  claim slot < joiner.next and y >= 1 and from.is_apart(tip) and from.touches(tip)
  claim growth.is_grown(both, seen, y, x + 1) and state_of(both, seen, y) == state_of(from, seen, y)
  claim both.bridged_count(seen) == from.bridged_count(seen)
  claim both.has_peak(seen, joiner.blobs[root].peak)
  claim every part: Region {
    if from.has_all(part) { both.has_all(part) }
  }

  claim every other: Int {
    pixels = joiner.pixels_of(other)
    if joiner.trees.is_root(other) and other != root {
      growth.is_grown(pixels, seen, y, x + 1) and both.is_apart(pixels) and pixels.is_apart(both)
    }
  }

  prove slot < joiner.next and joiner.starts[slot] <= x + 1

  // That run has a pixel that touches the tip, and only one pixel does.
  touched = Place { x: max(Int(joiner.starts[slot]), x - 1), y }
  pixel_has_one_root(joiner, slot, touched)
  prove every other: Int {
    pixels = joiner.pixels_of(other)
    if joiner.trees.is_root(other) and other != root {
      growth.is_grown(pixels, seen, y, x + 1) and tip.is_apart(pixels) and pixels.is_apart(tip)
    }
  } by {
    if joiner.trees.is_root(other) {
      growth.next_tip(joiner.pixels_of(other), seen, joiner.tips_from, x, touched)
    }
  }

  growth.next_tip(from, seen, joiner.tips_from, x, touched)
  growth.states_combine(from, tip, seen, y)
  region.joined_sets(from, tip)

  // A tip is never bright, so its value isn't needed.
  region.joined_has_peak(from, tip, seen, joiner.blobs[root].peak, 0)
}

proof fn shapes_are_whole(joiner: Joiner) {
  spec y = joiner.y

  require joiner.is_whole()

  claim every root: Int {
    pixels = joiner.pixels_of(root)
    if joiner.trees.is_root(root) {
      growth.is_part(pixels, joiner.seen, y + 1)
        and growth.stops_at(pixels, y + 1, 0)
        and state_of(pixels, joiner.seen, y + 1) == state_of(pixels, joiner.seen, y) & lasting
    }
  }
}

proof fn ended_shape_is(joiner: Joiner, i: Int) {
  spec root = joiner.ended_roots()[i]
  spec pixels = joiner.pixels_of(root)

  require joiner.is_whole(), 0 <= i < joiner.ended_roots().size

  claim joiner.trees.is_root(root) and 0 <= root < joiner.starts.size
  claim joiner.ended_shapes()[i] == pixels and growth.ends_in(pixels, joiner.seen, joiner.y)
  claim (joiner.states[root] & is_overflow != 0) == pixels.has_mark(joiner.seen, :given_up)
  claim joiner.blobs[root].bridged_count == pixels.bridged_count(joiner.seen)
  claim pixels.has_peak(joiner.seen, joiner.blobs[root].peak)

  unfold joiner.is_joined()
  unfold joiner.has_ended(root)
  unfold joiner.ended_shapes()
  unfold state_of(pixels, joiner.seen, joiner.y)
  growth.grown_is_whole(pixels, joiner.seen, joiner.y, joiner.tips_from)
  pixel_has_one_root(joiner, root, Place { x: joiner.starts[root], y: joiner.y })
  prove pixels.has(Place { x: joiner.starts[root], y: joiner.y })
  prove pixels.has_bottom(joiner.y)
}

pub proof fn ended_shapes_are_all(joiner: Joiner) {
  spec shapes = joiner.ended_shapes()

  require joiner.is_whole()

  claim growth.are_all_that_end(shapes, joiner.seen, joiner.y)

  prove every i, shape in shapes { growth.ends_in(shape, joiner.seen, joiner.y) } by {
    ended_shape_is(joiner, i)
  }

  prove every shape: Region {
    if growth.ends_in(shape, joiner.seen, joiner.y) { shape.is_among(shapes) }
  } by {
    prove every last: Place {
      if shape.has(last) and last.y == joiner.y { shape.is_among(shapes) }
    } by {
      shape_has_ended(joiner, shape, last)
    }
  }
}

proof fn shape_has_ended(joiner: Joiner, shape: Region, last: Place) {
  spec seen = joiner.seen
  spec y = joiner.y

  require joiner.is_whole(), growth.ends_in(shape, seen, y), shape.has(last), last.y == y

  claim shape.is_among(joiner.ended_shapes())

  unfold joiner.is_joined()
  growth.last_row_is_listed(shape, seen, last)
  slot = joiner.current + runs.run_with(joiner.added, last.x)
  root = joiner.trees.root(slot)
  pixels = joiner.pixels_of(root)
  growth.grown_is_the_shape(pixels, shape, seen, last, joiner.tips_from)
  prove joiner.has_ended(root)
}
