// Joins each row's runs to the shapes that reach the row above. Only those two rows are kept.
//
// Each run has a slot, and the slots of one shape form a tree (a union-find). Its root is the
// leftmost run in the newest row, and holds the shape's blob. A shape that continues passes its
// blob down to the new row, so nothing is ever allocated or freed.
//
// Whether a run starts a shape or extends one can't be predicted, so both take the same steps, with
// no branch. Forks and merges are rare enough to take one.

part proofs/joining

import masks
import ./blob { Blob, Row, RowNumber }
import ./ended { Ended }
import ./forest { Forest, root_of }
import ./growth { state_of }
import ./limits { max_side }
import ./moments { Origin, WideMoments, pixel_weight }
import ./picture { Picture, Place }
import ./region { Region }
import ./rising { splits_at }
import ./runs { Run }
import ./shape_state { continues, is_bright, is_overflow, lasting }
import ./shortcuts { is_kept_tip, is_listed }
import ./wide { WideSums }

// The numbers of ends and of states that are compared at once.
const ends_at_once = 16
const states_at_once = 64

// The start and end of the slot after a row's last run. It's past every column.
const far_right = i32.max_value()

// The most slots that any picture can need.
const max_slots = max_side + 8

// Slot 0 is always empty, and it's what a new shape starts from.
type Slot = u32 where it <= max_slots

pub type Joiner {
  // These have an item for each slot, and two have room to read a vector from any slot.
  starts: List<i32>,
  ends: List<i32>,
  bridged_counts: List<i32>,
  peaks: List<u16>,
  parents: List<u32>,
  // In the current row, a root has its shape's state, and any other slot has 0.
  states: List<u8>,
  blobs: List<Blob>,
  // The first slot of each row. The two rows swap places each time.
  above: Slot,
  current: Slot,
  // The slot after the current row's last run.
  next: Slot,
  // The blobs' moments are exact above this row, and `wide` has them from there on.
  pub readonly first_wide_row: Int,
  wide: WideSums,
  // The rest are only for proofs. `y` is the current row's number.
  pub readonly seen: ProofOnly<Picture> = proof_only(Picture {}),
  pub readonly y: ProofOnly<Int> = proof_only(-1),
  pub readonly added: ProofOnly<List<Run>> = proof_only([]),
  added_above: ProofOnly<List<Run>> = proof_only([]),
  trees: ProofOnly<Forest>,
  // The tips before this column have been added.
  pub readonly tips_from: ProofOnly<Int> = proof_only(0),
}
  where starts.size <= max_slots
    and bridged_counts.size == starts.size
    and peaks.size == starts.size
    and parents.size == starts.size
    and blobs.size == starts.size
    and ends.size == starts.size + ends_at_once
    and states.size == starts.size + states_at_once

// The capacity is the most runs that a row can have.
pub fn Joiner.new(width: Int, capacity: Size) -> Joiner {
  require width >= 1, capacity <= max_side / 2 + 1
  claim result.capacity() == capacity and result.is_ready()
  claim result.seen == Picture {} and result.y == -1
  claim moments.is_small(width, result.first_wide_row)

  slots = 1 + 2 * (capacity + 1)
  Joiner {
    starts: List.filled(slots, far_right),
    ends: List.filled(slots + ends_at_once, far_right),
    bridged_counts: List.filled(slots, i32(0)),
    peaks: List.filled(slots, u16(0)),
    parents: List.filled_by(slots, slot => u32(slot)),
    states: List.filled(slots + states_at_once, u8(0)),
    blobs: List.filled(slots, Blob.empty()),
    above: u32(capacity + 2),
    current: 1,
    next: 1,
    first_wide_row: moments.exact_rows(width),
    wide: WideSums.new(capacity),
    trees: proof_only(forest.empty(range_list(0, slots), capacity + 2, 1)),
  }
}

// Tells the proofs of a row that has come. It does nothing when the program runs.
pub inline fn Joiner.see(edit self, seen: ProofOnly<Picture>) {
  proved require @is_ready(), seen.extends(@seen), @y < @seen.height()
  claim @is_ready() and @seen == seen

  proof shapes_stay(self, seen)
  @seen = seen
}

// Takes the current row's next run, from left to right.
pub inline fn Joiner.add(edit self, run: Run) {
  proved require @is_taking_runs(), @added.size < @capacity()
  claim @is_taking_runs() and @added == old @added + [run]

  slot = @next
  @starts[slot] = run.start
  @ends[slot] = run.end
  @bridged_counts[slot] = run.bridged_count
  @peaks[slot] = run.peak
  @states[slot] = u8(Int(run.has_bright)) * is_bright + u8(Int(run.continues)) * continues
  @next = slot + 1
  @added = proof_only(@added + [run])
}

pub inline fn Joiner.run_count(self) -> Int { Int(@next) - Int(@current) }

// Joins the runs that were added, as row y. The last of them may be an overflow. The caller can use
// `on_each_run` to spread some work of its own over this loop.
pub inline fn Joiner.join(edit self, y: RowNumber, overflows: Bool, on_each_run: fn(Size)) {
  proved require @is_taking_runs(), y == @y, y >= 0, runs.are_listed(@added, @seen, y, overflows)
  claim @is_joined() and @tips_from == 0

  row = Row.new(y)
  @close_list(overflows)

  // Each search begins where the last but one ended, so that it needn't wait for the last.
  var from: Size = @above, next_from: Size = @above
  for slot in Int(@current)..Int(@next) {
    invariant @is_joining() and @trees.end == slot and @is_linked_up_to(slot)
    invariant @is_passed(from) and @is_passed(next_from)

    on_each_run(slot - @current)
    nearest = @first_to_reach(@starts[slot], from, proof_only(@trees.above_end))
    (from, next_from) = (next_from, nearest)
    @join_run(slot, nearest, row)
  }

  if y + 1 >= @first_wide_row { @sum_widely(y) }
  @drop_row_above()
}

inline fn Joiner.close_list(edit self, overflows: Bool) {
  proved require @is_taking_runs(),
    0 <= @y < max_side,
    runs.are_listed(@added, @seen, @y, overflows)
  claim @is_joining()

  @starts[@next] = far_right
  @ends[@next] = far_right
  if overflows { @states[@next - 1] |= is_overflow }
}

// An end is one past a run's last pixel, so a run that starts at another's end meets it at a
// corner, which counts as touching.
inline fn Joiner.join_run(edit self, slot: Size, nearest: Size, row: Row) {
  proved require @is_joining(), slot == @trees.end, slot < @next, row.y == @y
  proved require @is_linked_up_to(slot), @is_nearest(nearest, slot)
  claim @is_joining() and @trees.end == slot + 1 and @is_linked_up_to(slot + 1)

  // Without these, the proof of `join` is too long for a user's `stet prove`.
  claim @is_passed(nearest)
  claim every other: Int {
    if (old self).is_passed(other) { @is_passed(other) }
  }

  prove @so_far() <= @starts[slot] < @ends[slot]
  end = @ends[slot]
  var touched = nearest + @start_tree(slot, nearest, row), root = slot
  while @starts[touched] <= end {
    invariant @is_joining() and @trees.end == slot + 1 and @is_linked_up_to(slot)
    invariant nearest <= touched <= @trees.above_end and root == @trees.root(slot)
    invariant every done in nearest..touched { @trees.root(done) == root }

    theirs = @root_of(touched)
    proof shapes_touch(self, touched, slot)
    root = @unite(root, theirs)
    touched += 1
  }
}

// The run takes over from the nearest one above if it touches it and that's still a root, and
// otherwise from slot 0. This returns 1 in the first case, and 0 in the second.
inline fn Joiner.start_tree(edit self, slot: Size, nearest: Size, row: Row) -> Size {
  spec alone = (old @trees).with_slot()

  proved require @is_joining(), slot == @trees.end, slot < @next, row.y == @y
  proved require @is_nearest(nearest, slot)
  claim @is_joining()
  claim result == 0 and @trees == alone
    or result == 1
      and alone.is_above(nearest)
      and alone.is_root(nearest)
      and @trees == alone.merged(nearest, slot)

  (start, end) = (@starts[slot], @ends[slot])
  inherits = Int(@starts[nearest] <= end) & Int(@parents[nearest] == nearest)
  source = nearest & -inherits
  prove source == if inherits == 1 { nearest } else { 0 }
  proof run_extends(self, slot, source)

  @parents[source] = u32(slot)
  @parents[slot] = u32(slot)
  @states[slot] |= @states[source] & lasting
  @blobs[slot] = @blobs[source].with_run(row, start, end, @bridged_counts[slot], @peaks[slot])
  @trees = proof_only(if inherits == 1 { alone.merged(nearest, slot) } else { alone })
  proof forest.slot_takes_over(old @trees, old @parents, source, u32(slot))
  inherits
}

inline fn Joiner.root_of(edit self, slot: Size) -> Size {
  proved require @trees.has_parents(@parents), @trees.has(slot)
  claim @trees.has_parents(@parents) and result == @trees.root(slot)

  root_of(edit @parents, slot, @trees)
}

// Tells the proofs that the runs are all joined. It does nothing when the program runs.
inline fn Joiner.drop_row_above(edit self) {
  proved require @is_joining(), @trees.end == @next, @is_linked_up_to(@next), @has_wide_sums(0)
  claim @is_joined() and @tips_from == 0

  proof shapes_are_grown(self)
  proof forest.rows_are_dropped(@trees, @parents)
  @trees = proof_only(@trees.without_above())
  @tips_from = proof_only(0)
}

// Once row y is joined, this adds a kept tip from the row above. Take them from left to right, and
// keep `runs_passed` between calls.
pub inline fn Joiner.add_tip(edit self, x: i32, y: RowNumber, edit runs_passed: Size) {
  proved require @is_joined(), y == @y, @has_passed(runs_passed), @is_next_tip(x)
  claim @is_joined() and @tips_from == x + 1 and @has_passed(runs_passed)

  slot = @first_to_reach(x, @current + runs_passed, proof_only(@next))
  runs_passed = slot - @current
  proof tip_extends(self, x, slot)
  root = @root_of(slot)
  @blobs[root] = @blobs[root].with_run(Row.new(y - 1), x, x + 1)
  @tips_from = proof_only(x + 1)
  if y + 1 >= @first_wide_row {
    @wide.add(u32(root) - @current, WideMoments.of_run(x, x + 1, y - 1))
  }
}

inline fn Joiner.first_to_reach(self, column: i32, from: Size, _last: ProofOnly<Int>) -> Size {
  proved require from <= _last < @starts.size, @ends[_last] == far_right
  claim from <= result <= _last and @ends[result] >= column
  claim every slot in from..result { @ends[slot] < column }

  var slot = from
  loop {
    ends = @ends[slot..slot + ends_at_once]
    reaching = masks.bitmask_x16(k => ends[k] >= column)
    if reaching != 0 { return slot + masks.first_set_bit(reaching) }
    slot += ends_at_once
  }
}

// Makes one shape of two, and returns its root. Ours is in the current row.
inline fn Joiner.unite(edit self, ours: Size, theirs: Size) -> Size {
  proved require @is_joining(),
    @trees.is_root(ours),
    @trees.is_root(theirs),
    @trees.is_current(ours)
  proved require @pixels_of(ours).touches(@pixels_of(theirs)),
    @pixels_of(theirs).touches(@pixels_of(ours))
  claim @is_joining() and @trees.end == old @trees.end
  claim every slot: Int {
    was = (old @trees).root(slot)
    @trees.root(slot) == if was == ours or was == theirs { result } else { was }
  }

  if ours == theirs { return ours }
  (root, child) = if @current <= theirs < ours { (theirs, ours) } else { (ours, theirs) }
  @put_under(root, child)
  root
}

inline fn Joiner.put_under(edit self, root: Size, child: Size) {
  proved require @is_joining(), @trees.is_root(root), @trees.is_root(child), @trees.is_current(root)
  proved require @trees.is_above(child) or root < child, @pixels_of(root).touches(@pixels_of(child))
  claim @is_joining() and @trees == (old @trees).merged(child, root)

  proof {
    forest.trees_are_merged(@trees, @parents, child, u32(root))
    growth.parts_combine(@pixels_of(root), @pixels_of(child), @seen, @y, @so_far())
    growth.states_combine(@pixels_of(root), @pixels_of(child), @seen, @y)
    region.joined_sets(@pixels_of(root), @pixels_of(child))
    region.bridged_counts_add(@pixels_of(root), @pixels_of(child), @seen)
    region.joined_has_peak(
      @pixels_of(root),
      @pixels_of(child),
      @seen,
      @blobs[root].peak,
      @blobs[child].peak,
    )
  }

  @parents[child] = u32(root)
  @blobs[root].absorb(@blobs[child])
  state = replace(edit @states[child], 0)
  @states[root] |= if @current <= child < @next { state } else { state & lasting }
  @trees = proof_only(@trees.merged(child, root))
}

// Visits each shape that ends in row y and is bright or has an overflow, from left to right. It
// also gives the number that came before it.
pub inline fn Joiner.each_ended(self, y: RowNumber, visit: fn(Int, Ended)) {
  proved require @is_whole(), y == @y

  var count = 0
  spec all = @ended_roots()
  spec var from = Int(@current)
  for chunk in 0..@run_count().ceil_div(states_at_once) {
    invariant from == @current + chunk * states_at_once and splits_at(all, count, from)

    first = @current + chunk * states_at_once
    var roots = @ended_from(first)
    while roots != 0 {
      invariant first <= from <= first + states_at_once and splits_at(all, count, from)
      invariant every k in 0..64 {
        has_bit(roots, k) == (first + k >= from and @has_ended(first + k))
      }

      root = first + masks.first_set_bit(roots)
      proof rising.next_is(all, count, from, root)
      proof ended_shape_is(self, count)
      spec from = root + 1
      roots = masks.clear_first_set_bit(roots)
      visit(count, @ended_at(root, y))
      count +%= 1  // The invariants show that this never wraps.
    }

    spec from = first + states_at_once
  }
}

inline fn Joiner.ended_at(self, root: Size, y: RowNumber) -> Ended {
  proved require @is_joined(), y == @y, @trees.is_root(root)

  Ended {
    blob: @blobs[root],
    wide_sums: if y < @first_wide_row { none } else { @wide.of(u32(root) - @current) },
    has_overflow: @states[root] & is_overflow != 0,
  }
}

inline fn Joiner.ended_from(self, first: Size) -> u64 {
  proved require @current <= first < @next < @starts.size
  claim every k in 0..64 { has_bit(result, k) == @has_ended(first + k) }

  states = @states[first..first + states_at_once]
  in_row = u64.max_value() >> max(first + states_at_once - @next, 0)
  masks.bitmask_x64(k => 0 < states[k] <= lasting) & in_row
}

// Makes the current row the one above.
pub inline fn Joiner.end_row(edit self) {
  proved require @is_whole()
  claim @is_ready() and @y == old @y + 1

  proof shapes_are_whole(self)
  proof forest.rows_are_dropped(@trees, @parents)
  swap(edit @above, edit @current)
  @next = @current
  @trees = proof_only(@trees.moved_down())
  (@added_above, @added) = (@added, proof_only([]))
  @y = proof_only(@y + 1)
}

// Passes over a row with no runs. No shape reaches it, so the row above can be forgotten.
pub inline fn Joiner.skip_row(edit self) {
  proved require @is_ready(), -1 <= @y < max_side, @seen.is_within(@y, 0)
  claim @is_ready() and @seen == old @seen and @y == old @y + 1

  @forget_shapes(@seen, proof_only(@y + 1))
}

// Starts a new picture.
pub inline fn Joiner.forget(edit self) {
  proved require @is_ready()
  claim @is_ready() and @seen == Picture {} and @y == -1

  @forget_shapes(proof_only(Picture {}), proof_only(-1))
}

inline fn Joiner.forget_shapes(edit self, seen: ProofOnly<Picture>, y: ProofOnly<Int>) {
  proved require @is_ready(), y >= -1, seen.is_within(y - 1, 0)
  claim @is_ready() and @seen == seen and @y == y

  @starts[@above] = far_right
  @ends[@above] = far_right
  _ = @wide.start_row(0)
  (@seen, @y, @added_above) = (seen, y, proof_only([]))
  @trees = proof_only(forest.empty(@trees.roots, @above, @current))
}

// Says where the moments of the shapes that end in row y are measured from.
pub inline fn Joiner.origin_at(self, y: RowNumber) -> Origin {
  if y < @first_wide_row { :picture_corner } else { :own_corner }
}

// Brings `wide` up to row y.
fn Joiner.sum_widely(edit self, y: RowNumber) {
  proved require @is_joining(), @trees.end == @next, y == @y, @has_wide_sums_above()
  claim @trees.has_parents(@parents) and @has_wide_sums(0)

  if y < @first_wide_row {
    @start_wide_sums()
  } else {
    @pass_wide_sums_down()
    @add_wide_runs(y)
  }
}

// In the last row where the blobs' moments are exact, `wide` starts afresh from them.
inline fn Joiner.start_wide_sums(edit self) {
  proved require @has_layout(), @trees.end == @next, @y >= 0
  claim @has_wide_sums(0)

  _ = @wide.start_row(@run_count())
  for slot in @current..@next {
    invariant @has_wide_roots(slot) and @wide.weight() <= (slot - @current) * (1 << 93)

    if @parents[slot] == slot {
      @wide.add(slot - @current, WideMoments.of(@blobs[slot].moments))
    }
  }
}

inline fn Joiner.pass_wide_sums_down(edit self) {
  proved require @has_layout(), @trees.end == @next, @has_wide_sums_above()
  proved require @first_wide_row <= @y < max_side
  claim @trees.has_parents(@parents)
    and @has_wide_roots(@current)
    and @wide.weight() <= weight_above(@y)

  shapes_above = @wide.start_row(@run_count())
  for place in 0..shapes_above {
    invariant @trees.has_parents(@parents) and @wide.run_count == @added.size
    invariant @wide.is_passing(place, shapes_above, @trees.above_end - @above, weight_above(@y))

    root = @root_of(@above + @wide.root_at(place))
    if @current <= root < @next { @wide.pass_down(place, u32(root) - @current) }
  }
}

inline fn Joiner.add_wide_runs(edit self, y: RowNumber) {
  proved require @has_layout(), @trees.end == @next, y == @y, y >= 0, runs.are_in_order(@added)
  proved require @has_wide_roots(@current), @wide.weight() <= weight_above(y)
  claim @trees.has_parents(@parents) and @has_wide_sums(0)

  for slot in Int(@current)..Int(@next) {
    invariant @trees.has_parents(@parents) and @has_wide_roots(slot)
    invariant @wide.weight() <= weight_above(y) + @end_before(slot) * pixel_weight

    root = @root_of(slot)
    @wide.add(u32(root) - @current, WideMoments.of_run(@starts[slot], @ends[slot], y))
  }
}
