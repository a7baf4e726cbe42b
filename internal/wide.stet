// Keeps each shape's moments in 128-bit integers, once a picture is too large for floats.
//
// It follows the joiner, a row at a time. A shape is known by its root, which is the number of its
// leftmost run in the newest row. Shapes merge before any begin, so one row's room is enough.

import ./moments { WideMoments, max_weight }

const no_place = u32.max_value()

pub type WideSums {
  // The first `count` items of these two are the shapes, in no particular order.
  sums: List<WideMoments>,
  roots: List<u32>,
  count: u32 = 0,
  // For each run, the position of the shape whose root it is, or `no_place`.
  places: List<u32>,
  pub readonly run_count: ProofOnly<Int> = proof_only(0),
} where roots.size == sums.size and places.size == sums.size and sums.size < no_place

pub spec fn WideSums.capacity(self) -> Int { @sums.size }

pub spec fn WideSums.is_valid(self) -> Bool {
  0 <= @run_count <= @capacity()
    and @count == @places[..@run_count].count(place => place != no_place)
    and (every root in 0..@run_count { @places[root] == no_place or @places[root] < @count })
    and every place in 0..Int(@count) { @roots[place] < @run_count }
}

pub spec fn WideSums.has(self, root: Int) -> Bool {
  0 <= root < min(@run_count, @places.size) and @places[root] != no_place
}

// The weight of all its shapes. A limit on this is what shows that no sum overflows.
pub spec fn WideSums.weight(self) -> Int { @weight_of(0, @count) }

spec fn WideSums.weight_of(self, from: Int, to: Int) -> Int {
  claim result >= 0

  if 0 <= from <= to <= @sums.size { @sums[from..to].sum(sums => sums.weight()) } else { 0 }
}

// Whether the last row's shapes from `place` up to `end` are still where they were. That row had
// `runs_above` runs, and `most` was its weight.
pub spec fn WideSums.is_passing(self, place: Int, end: Int, runs_above: Int, most: Int) -> Bool {
  @is_valid()
    and @count <= place <= end <= @capacity()
    and (every waiting in place..end { @roots[waiting] < runs_above })
    and @weight() + @weight_of(place, end) <= most
}

// The capacity is the most runs that a row can have.
pub fn WideSums.new(capacity: Size) -> WideSums {
  require capacity < no_place
  claim result.capacity() == capacity

  WideSums {
    sums: List.filled(capacity, WideMoments.zero()),
    roots: List.filled(capacity, u32(0)),
    places: List.filled(capacity, no_place),
  }
}

// Moves to the next row, and returns how many shapes the last one had. Before anything is added,
// call `pass_down` for those that continue, in the order of their places.
pub inline fn WideSums.start_row(edit self, run_count: Size) -> u32 {
  proved require run_count <= @capacity()
  claim @is_valid() and @run_count == run_count and @weight() == 0
  claim if (old self).is_valid() { @is_passing(0, result, old @run_count, (old self).weight()) }

  @run_count = proof_only(run_count)
  @places[..run_count].fill(no_place)
  replace(edit @count, 0)
}

pub inline fn WideSums.root_at(self, place: u32) -> u32 {
  proved require place < @capacity()

  @roots[place]
}

pub inline fn WideSums.pass_down(edit self, place: u32, new_root: u32) {
  proved require @is_valid(), place < @capacity(), new_root < @run_count
  proved require @weight() + @sums[place].weight() <= max_weight

  @add(new_root, @sums[place])
}

pub inline fn WideSums.add(edit self, root: u32, part: WideMoments) {
  proved require @is_valid(), root < @run_count, @weight() + part.weight() <= max_weight
  claim @is_valid() and @weight() <= (old self).weight() + part.weight()
  claim every other: Int { @has(other) == (other == root or (old self).has(other)) }
  claim old @count <= @count <= old @count + 1
  claim @sums[@count..] == (old @sums)[@count..] and @roots[@count..] == (old @roots)[@count..]

  if @places[root] != no_place {
    @sums[@places[root]].add(part)
    return
  }

  @places[root] = @count
  @roots[@count] = root
  @sums[@count] = part
  @count += 1
}

pub inline fn WideSums.of(self, root: u32) -> WideMoments {
  proved require @is_valid(), @has(root)
  claim result.weight() <= @weight()

  @sums[@places[root]]
}
