// Joins each row's runs to the shapes that reach the row above. Only those two rows are kept.
//
// Each run has a slot, and the slots of one shape form a tree (a union-find). Its root is the
// leftmost run in the newest row, and holds the shape's blob. A shape that continues passes its
// blob down to the new row, so nothing is ever allocated or freed.
//
// Whether a run starts a shape or extends one can't be predicted, so both take the same steps, with
// no branch. Forks and merges are rare enough to take one.

import masks
import ./blob { Blob, Row, RowNumber, max_side, by_x, by_y }
import ./moments { Moments, Origin, WideMoments }
import ./runs { Run }
import ./wide { WideSums }

// In the current row, a root's state has these bits, and any other slot's is 0.
const is_bright: u8 = 1
const is_overflow: u8 = 2
const continues: u8 = 4

// The bits that a shape keeps from one row to the next.
const lasting = is_bright | is_overflow

// The numbers of ends and of states that are compared at once.
const ends_at_once = 16
const states_at_once = 64

// The start and end of the slot after a row's last run. It's past every column.
const far_right = i32.max_value()

// The most slots that any picture can need.
const max_slots = max_side + 8

// Slot 0 is always empty, and it's what a new shape starts from.
type Slot = u32 where it <= max_slots

pub type Joiner {
  // These have an item for each slot, and two have room to read a vector from any slot.
  starts: List<i32>,
  ends: List<i32>,
  parents: List<u32>,
  states: List<u8>,
  blobs: List<Blob>,
  // The first slot of each row. The two rows swap places each time.
  above: Slot,
  current: Slot,
  // The slot after the current row's last run.
  next: Slot,
  // The blobs' moments are exact above this row, and `wide` has them from there on.
  first_wide_row: Int,
  wide: WideSums,
}
  where starts.size <= max_slots
    and parents.size == starts.size
    and blobs.size == starts.size
    and ends.size == starts.size + ends_at_once
    and states.size == starts.size + states_at_once

// The capacity is the most runs that a row can have.
pub fn Joiner.new(width: Int, capacity: Size) -> Joiner {
  slots = 1 + 2 * (capacity + 1)
  Joiner {
    starts: List.filled(slots, far_right),
    ends: List.filled(slots + ends_at_once, far_right),
    parents: List.filled_by(slots, slot => u32(slot)),
    states: List.filled(slots + states_at_once, u8(0)),
    blobs: List.filled(slots, Blob.empty()),
    above: u32(capacity + 2),
    current: 1,
    next: 1,
    first_wide_row: moments.exact_rows(width),
    wide: WideSums.new(capacity),
  }
}

// Takes the current row's next run, from left to right.
pub inline fn Joiner.add(edit self, run: Run) {
  slot = @next
  @starts[slot] = run.start
  @ends[slot] = run.end
  @states[slot] = u8(Int(run.has_bright)) * is_bright + u8(Int(run.continues)) * continues
  @next = slot + 1
}

pub inline fn Joiner.run_count(self) -> Int { Int(@next) - Int(@current) }

// Joins the runs that were added, as row y. An end is one past a run's last pixel, so a run that
// starts at another's end meets it at a corner, which counts as touching. The caller can use
// `on_each_run` to spread some work of its own over this loop.
pub inline fn Joiner.join(edit self, y: RowNumber, on_each_run: fn(Int)) {
  row = Row.new(y)
  @starts[@next] = far_right
  @ends[@next] = far_right

  // Each search begins where the last but one ended, so that it needn't wait for the last.
  var from: Size = @above, next_from: Size = @above
  for slot in Int(@current)..Int(@next) {
    on_each_run(slot - @current)
    (start, end) = (@starts[slot], @ends[slot])
    nearest = @first_to_reach(start, from)
    (from, next_from) = (next_from, nearest)

    // The run takes over from the nearest one above if it touches it and that's still a root, and
    // otherwise from slot 0.
    inherits = Int(@starts[nearest] <= end) & Int(@parents[nearest] == nearest)
    source = nearest & -inherits
    @parents[source] = u32(slot)
    @parents[slot] = u32(slot)
    @states[slot] |= @states[source] & lasting
    @blobs[slot] = @blobs[source].with_run(row, start, end)

    var touched = nearest + inherits, root = slot
    while @starts[touched] <= end {
      root = @unite(root, root_of(edit @parents, touched))
      touched += 1
    }
  }

  if y + 1 >= @first_wide_row { @sum_widely(y) }
}

// Once row y is joined, this adds a pixel from the row above that was held back. It must touch just
// one of the row's runs. Take them from left to right, and keep `runs_passed` between calls.
pub inline fn Joiner.add_pixel_above(edit self, x: i32, y: RowNumber, edit runs_passed: Size) {
  slot = @first_to_reach(x, @current + runs_passed)
  runs_passed = slot - @current
  root = root_of(edit @parents, slot)
  @blobs[root] = @blobs[root].with_run(Row.new(y - 1), x, x + 1)
  if y + 1 >= @first_wide_row {
    @wide.add(root - @current, WideMoments.of_run(x, x + 1, y - 1))
  }
}

inline fn Joiner.first_to_reach(self, column: i32, from: Size) -> Size {
  var slot = from
  loop {
    ends = @ends[slot..slot + ends_at_once]
    reaching = masks.bitmask_x16(k => ends[k] >= column)
    if reaching != 0 { return slot + masks.first_set_bit(reaching) }
    slot += ends_at_once
  }
}

// Makes one shape of two, and returns its root. Ours is in the current row.
inline fn Joiner.unite(edit self, ours: Size, theirs: Size) -> Size {
  if ours == theirs { return ours }
  (root, child) = if @current <= theirs < ours { (theirs, ours) } else { (ours, theirs) }
  @parents[child] = u32(root)
  @blobs[root].absorb(@blobs[child])
  state = replace(edit @states[child], 0)
  @states[root] |= if @current <= child < @next { state } else { state & lasting }
  root
}

// Within a row, a parent is never to the right. So the only step that can lead to a later slot is
// the one from the row above to the current one.
inline fn root_of(edit parents: [u32], slot: Size) -> u32 {
  top = climb(edit parents, u32(slot))
  if parents[top] == top { top } else { climb(edit parents, parents[top]) }
}

inline fn climb(edit parents: [u32], slot: u32) -> u32 {
  var at = slot
  while parents[at] < at {
    // Pointing each slot on the way at its grandparent keeps a comb's trees shallow.
    parent = parents[at]
    parents[at] = parents[parent]
    at = parent
  }

  at
}

// Ends the row, whose last run may be an overflow. It calls `finish` for each shape that ends here
// and is bright or has an overflow, from left to right, with its moments and whether it has one.
pub inline fn Joiner.end_row(
  edit self,
  y: RowNumber,
  overflows: Bool,
  finish: fn(Blob, Moments, Bool),
) {
  if overflows { @states[root_of(edit @parents, @next - 1)] |= is_overflow }

  for first in Int(@current)..Int(@next) by states_at_once {
    states = @states[first..first + states_at_once]
    var ended = masks.bitmask_x64(k => 0 < states[k] <= lasting)
    ended &= u64.max_value() >> max(first + states_at_once - @next, 0)
    while ended != 0 {
      root = first + masks.first_set_bit(ended)
      ended = masks.clear_first_set_bit(ended)
      finish(@blobs[root], @moments_at(root, y), @states[root] & is_overflow != 0)
    }
  }

  swap(edit @above, edit @current)
  @next = @current
}

// Passes over a row with no runs. No shape reaches it, so the row above can be forgotten.
pub inline fn Joiner.skip_row(edit self) {
  @starts[@above] = far_right
  @ends[@above] = far_right
  _ = @wide.start_row(0)
}

// Says where the moments of the shapes that end in row y are measured from.
pub inline fn Joiner.origin_at(self, y: RowNumber) -> Origin {
  if y < @first_wide_row { :picture_corner } else { :own_corner }
}

inline fn Joiner.moments_at(self, root: Size, y: RowNumber) -> Moments {
  blob = @blobs[root]
  if y < @first_wide_row { return blob.moments }
  @wide.of(u32(root) - @current).from_corner(blob.pixel_count, blob.reach[by_x], blob.reach[by_y])
}

// Brings `wide` up to row y.
fn Joiner.sum_widely(edit self, y: RowNumber) {
  shapes_above = @wide.start_row(@next - @current)

  // In the last row where the blobs' moments are exact, it starts afresh from them.
  if y < @first_wide_row {
    for slot in @current..@next {
      if @parents[slot] == slot {
        @wide.add(slot - @current, WideMoments.of(@blobs[slot].moments))
      }
    }

    return
  }

  for place in 0..shapes_above {
    root = root_of(edit @parents, @above + @wide.root_at(place))
    if @current <= root < @next { @wide.pass_down(place, root - @current) }
  }

  for slot in @current..@next {
    @wide.add(
      root_of(edit @parents, slot) - @current,
      WideMoments.of_run(@starts[slot], @ends[slot], y),
    )
  }
}
