// Keeps each shape's moments in 128-bit integers, once a picture is too large for floats.
//
// It follows the joiner, a row at a time. A shape is known by its root, which is the number of its
// leftmost run in the newest row. Shapes merge before any begin, so one row's room is enough.

import ./moments { WideMoments }

const no_place = u32.max_value()

pub type WideSums {
  // The first `count` items of these two are the shapes, in no particular order.
  sums: List<WideMoments>,
  roots: List<u32>,
  count: u32 = 0,
  // For each run, the position of the shape whose root it is, or `no_place`.
  places: List<u32>,
}

// The capacity is the most runs that a row can have.
pub fn WideSums.new(capacity: Size) -> WideSums {
  WideSums {
    sums: List.filled(capacity, WideMoments.of([0.0; 4])),
    roots: List.filled(capacity, u32(0)),
    places: List.filled(capacity, no_place),
  }
}

// Moves to the next row. `heir` gives each shape's new root, or none if it has ended.
pub inline fn WideSums.pass_down(edit self, run_count: Size, heir: fn(u32) -> u32?) {
  @places[..run_count].fill(no_place)
  for place in 0..replace(edit @count, 0) {
    if heir(@roots[place]) is some(root) { @add(root, @sums[place]) }
  }
}

pub inline fn WideSums.add(edit self, root: u32, part: WideMoments) {
  if @places[root] != no_place {
    @sums[@places[root]].add(part)
    return
  }

  @places[root] = @count
  @roots[@count] = root
  @sums[@count] = part
  @count += 1
}

pub inline fn WideSums.of(self, root: u32) -> WideMoments { @sums[@places[root]] }
