// Joins each row's runs to the shapes that reach the row above. Only those two rows are kept.
//
// Each run has a slot, and the slots of one shape form a tree (a union-find). Its root is the
// leftmost run in the newest row, and holds the shape's blob. A shape that continues passes its
// blob down to the new row, so nothing is ever allocated or freed.
//
// Whether a run starts a shape, extends one or is a second leg of one can't be predicted, so all
// three take the same steps, with no branch.

import hint
import masks
import ./blob { Blob, Column, Row, RowNumber, by_x, by_y }
import ./moments { Moments, Origin, WideMoments }
import ./runs { Run }
import ./wide { WideSums }

// A root's state has these bits, and any other slot's is 0. The last two say that the shape
// continues below an even or an odd row. They take turns, so that each row can clear the other's.
const is_bright: u8 = 1
const is_overflow: u8 = 2
const continues_even: u8 = 4
const continues_odd: u8 = 8

// This slot is always empty, and it's what a new shape starts from.
const no_shape = 0

// The numbers of ends and of states that are compared at once.
const ends_at_once = 16
const states_at_once = 64

// The start and end of the slot after a row's last run. It's past every column.
const far_right = i32.max_value()

pub type Joiner {
  // These have an item for each slot. The two rows swap places each time.
  starts: List<i32>,
  ends: List<i32>,
  parents: List<u32>,
  states: List<u8>,
  blobs: List<Blob>,
  // The first slot of each row.
  above: u32,
  current: u32,
  // The blobs' moments are exact above this row, and `wide` has them from there on.
  first_wide_row: Int,
  wide: WideSums,
}

// The capacity is the most runs that a row can have.
pub fn Joiner.new(width: Int, capacity: Size) -> Joiner {
  slots = 1 + 2 * (capacity + 2)
  Joiner {
    starts: List.filled(slots, far_right),
    ends: List.filled(slots + ends_at_once, far_right),
    parents: List.filled_by(slots, slot => u32(slot)),
    states: List.filled(slots + states_at_once, u8(0)),
    blobs: List.filled(slots, Blob.empty()),
    above: 1,
    current: u32(capacity + 3),
    first_wide_row: moments.exact_rows(width),
    wide: WideSums.new(capacity),
  }
}

// Where a row has got to: the slot for its next run, and the first slot above that it may touch.
pub type Cursor { row: Row, next: u32, candidate: u32 }

pub inline fn Joiner.start_row(self, y: RowNumber) -> Cursor {
  Cursor { row: Row.new(y), next: @current, candidate: @above }
}

// Takes the row's next run, from left to right. An end is one past a run's last pixel, so a run
// that starts at another's end meets it at a corner, which counts as touching.
pub inline fn Joiner.add(edit self, edit cursor: Cursor, run: Run) {
  (slot, start, end) = (cursor.next, Column(run.start), Column(run.end))
  var touched = @first_to_reach(start, cursor.candidate)
  source = if @starts[touched] <= end { root_of(edit @parents, touched) } else { u32(no_shape) }
  var root = if @current <= source < slot { source } else { slot }

  continues = if cursor.row.y & 1 == 0 { continues_even } else { continues_odd }
  state = (@states[source] & (is_bright | is_overflow | continues))
    | (u8(Int(run.has_bright)) * is_bright)
    | (u8(Int(run.continues)) * continues)
  grown = @blobs[source].with_run(cursor.row, start, end)

  @starts[slot] = start
  @ends[slot] = end
  @states[slot] = 0
  @parents[slot] = root
  @parents[source] = root
  @states[root] = state
  @blobs[root] = grown

  while @starts[touched + 1] <= end {
    hint.cold_path()
    touched += 1
    root = @unite(root, root_of(edit @parents, touched), continues)
  }

  cursor.next = slot + 1
  cursor.candidate = touched
}

inline fn Joiner.first_to_reach(self, column: i32, from: u32) -> u32 {
  var slot = from
  loop {
    ends = @ends[slot..slot + ends_at_once]
    reaching = masks.bitmask_x16(k => ends[k] >= column)
    if reaching != 0 { return slot + u32(reaching.trailing_zeros()) }
    slot += ends_at_once
  }
}

inline fn root_of(edit parents: [u32], slot: u32) -> u32 {
  // Two steps are nearly always enough.
  var at = parents[parents[slot]]
  while parents[at] != at {
    // Pointing each slot on the way at its grandparent keeps a comb's trees shallow.
    hint.cold_path()
    parent = parents[at]
    parents[at] = parents[parent]
    at = parent
  }

  at
}

// Makes one shape of two, and returns its root. Ours is in the current row.
inline fn Joiner.unite(edit self, ours: u32, theirs: u32, continues: u8) -> u32 {
  if ours == theirs { return ours }
  (root, child) = if @current <= theirs < ours { (theirs, ours) } else { (ours, theirs) }
  @parents[child] = root
  @blobs[root].absorb(@blobs[child])
  @states[root] |= replace(edit @states[child], 0) & (is_bright | is_overflow | continues)
  root
}

// Ends the row, whose last run may be an overflow. It calls `finish` for each shape that ends here
// and is bright or has an overflow, from left to right, with its moments and whether it has one.
pub inline fn Joiner.end_row(
  edit self,
  cursor: Cursor,
  overflows: Bool,
  finish: fn(Blob, Moments, Bool),
) {
  if overflows {
    @states[root_of(edit @parents, cursor.next - 1)] |= is_overflow
  }

  if cursor.row.y + 1 >= @first_wide_row { @sum_widely(cursor.row.y, cursor.next) }

  for first in Int(@current)..Int(cursor.next) by states_at_once {
    states = @states[first..first + states_at_once]
    var ended = masks.bitmask_x64(k => 0 < states[k] <= is_bright | is_overflow)
    ended &= u64.max_value() >> max(first + states_at_once - cursor.next, 0)
    while ended != 0 {
      root = first + masks.first_set_bit(ended)
      ended = masks.clear_first_set_bit(ended)
      finish(@blobs[root], @moments_at(root, cursor.row.y), @states[root] & is_overflow != 0)
    }
  }

  @starts[cursor.next] = far_right
  @starts[cursor.next + 1] = far_right
  @ends[cursor.next] = far_right
  @parents[cursor.next] = cursor.next
  swap(edit @above, edit @current)
}

// Says where the moments of the shapes that end in row y are measured from.
pub inline fn Joiner.origin_at(self, y: RowNumber) -> Origin {
  if y < @first_wide_row { :picture_corner } else { :own_corner }
}

inline fn Joiner.moments_at(self, root: Size, y: RowNumber) -> Moments {
  blob = @blobs[root]
  if y < @first_wide_row { return blob.moments }
  hint.cold_path()
  @wide.of(u32(root) - @current).from_corner(blob.pixel_count, blob.reach[by_x], blob.reach[by_y])
}

// Brings `wide` up to row y, whose slots stop at `end`.
fn Joiner.sum_widely(edit self, y: RowNumber, end: u32) {
  hint.no_inline()

  // In the last row where the blobs' moments are exact, it starts afresh from them.
  if y < @first_wide_row {
    @wide.pass_down(end - @current, _ => none)
    for slot in @current..end {
      if @parents[slot] == slot {
        @wide.add(slot - @current, WideMoments.of(@blobs[slot].moments))
      }
    }

    return
  }

  @wide.pass_down(end - @current, old_root => {
    root = root_of(edit @parents, @above + old_root)
    if @current <= root < end { root - @current } else { none }
  })

  for slot in @current..end {
    @wide.add(
      root_of(edit @parents, slot) - @current,
      WideMoments.of_run(@starts[slot], @ends[slot], y),
    )
  }
}
