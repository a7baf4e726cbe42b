// Keeps each shape's moments in 128-bit integers, once a picture is too large for floats.
//
// It follows the joiner, a row at a time. A shape is known by its root, which is the number of its
// leftmost run in the newest row. Shapes merge before any begin, so one row's room is enough.

import ./moments { WideMoments }

const no_place = u32.max_value()

pub type WideSums {
  // The first `count` items of these two are the shapes, in no particular order.
  sums: List<WideMoments>,
  roots: List<u32>,
  count: u32 = 0,
  // For each run, the position of the shape whose root it is, or `no_place`.
  places: List<u32>,
}

// The capacity is the most runs that a row can have.
pub fn WideSums.new(capacity: Size) -> WideSums {
  WideSums {
    sums: List.filled(capacity, WideMoments.of([0.0; 4])),
    roots: List.filled(capacity, u32(0)),
    places: List.filled(capacity, no_place),
  }
}

// Moves to the next row, and returns how many shapes the last one had. Before anything is added,
// call `pass_down` for those that continue, in the order of their places.
pub inline fn WideSums.start_row(edit self, run_count: Size) -> u32 {
  @places[..run_count].fill(no_place)
  replace(edit @count, 0)
}

pub inline fn WideSums.root_at(self, place: u32) -> u32 { @roots[place] }

pub inline fn WideSums.pass_down(edit self, place: u32, new_root: u32) {
  @add(new_root, @sums[place])
}

pub inline fn WideSums.add(edit self, root: u32, part: WideMoments) {
  if @places[root] != no_place {
    @sums[@places[root]].add(part)
    return
  }

  @places[root] = @count
  @roots[@count] = root
  @sums[@count] = part
  @count += 1
}

pub inline fn WideSums.of(self, root: u32) -> WideMoments { @sums[@places[root]] }
