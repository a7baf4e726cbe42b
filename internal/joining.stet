// Joins each row's runs to the shapes that reach the row above. Only those two rows are kept.
//
// The runs of a row that belong to one shape form a tree (a union-find). Its root is the leftmost
// of them, and holds the shape's blob. A shape that continues passes its blob down to the new row,
// so nothing is ever allocated or freed, and a row can't have more shapes than it has runs.

import ./blob { Blob }
import ./runs { Run }

// The three lists have an item for each run. A run's parent is never to its right.
type Layer { runs: List<Run>, parents: List<u32>, blobs: List<Blob>, count: Size = 0 }

fn Layer.new(capacity: Size) -> Layer {
  Layer {
    runs: List.filled(capacity, Run { start: 0, end: 0, has_bright: false, continues: false }),
    parents: List.filled(capacity, u32(0)),
    blobs: List.filled(capacity, Blob {}),
  }
}

inline fn Layer.root_of(edit self, run: u32) -> u32 {
  var at = run
  while @parents[at] < at {
    // Pointing each run on the way at its grandparent keeps a comb's trees shallow.
    parent = @parents[at]
    @parents[at] = @parents[parent]
    at = parent
  }

  at
}

// Makes one shape of the two that have these roots, and returns its root.
inline fn Layer.unite(edit self, a: u32, b: u32) -> u32 {
  (left, right) = (min(a, b), max(a, b))
  if left < right {
    @parents[right] = left
    @blobs[left].absorb(@blobs[right])
  }

  left
}

// Points every run straight at its root.
fn Layer.flatten(edit self) {
  for run in 0..@count { @parents[run] = @parents[@parents[run]] }
}

const no_heir = u32.max_value()

pub type Joiner {
  above: Layer,
  current: Layer,
  // For each root above, the first run of the current row that touched its shape, or `no_heir`.
  heirs: List<u32>,
}

// The capacity is the most runs that a row can have.
pub fn Joiner.new(capacity: Size) -> Joiner {
  Joiner {
    above: Layer.new(capacity),
    current: Layer.new(capacity),
    heirs: List.filled(capacity, no_heir),
  }
}

// Takes the next run of the current row, from left to right.
pub inline fn Joiner.add(edit self, run: Run) {
  @current.runs[@current.count] = run
  @current.count += 1
}

// Ends row y, whose last run may be an overflow. It calls `finish` for each shape that doesn't
// continue, from left to right.
pub fn Joiner.join(edit self, y: i32, overflows: Bool, finish: fn(Blob)) {
  @heirs[..@above.count].fill(no_heir)
  inherit(@above, edit @current, edit @heirs, y)
  @current.flatten()
  if overflows {
    @current.blobs[@current.parents[@current.count - 1]].has_overflow = true
  }

  // A root now continues if any of its shape's runs does.
  for run in 0..@current.count {
    if @current.runs[run].continues { @current.runs[@current.parents[run]].continues = true }
  }

  for run in 0..@current.count {
    if (@current.parents[run] == run) & (not @current.runs[run].continues) {
      finish(@current.blobs[run])
    }
  }

  swap(edit @above, edit @current)
  @current.count = 0
}

// Walks along both rows together. An end is one past a run's last pixel, so a run that starts at
// another's end meets it at a corner, which counts as touching.
fn inherit(above: Layer, edit current: Layer, edit heirs: [u32], y: i32) {
  runs_above = above.runs[..above.count]
  var first: Size = 0
  for index in 0..u32(current.count) {
    run = current.runs[index]
    current.parents[index] = index
    current.blobs[index] = Blob.of_run(run, y)

    while first < runs_above.size and runs_above[first].end < run.start { first += 1 }
    var root = index
    for touched in first..runs_above.size {
      if runs_above[touched].start > run.end { break }
      shape = above.parents[touched]
      if heirs[shape] == no_heir {
        heirs[shape] = index
        current.blobs[root].absorb(above.blobs[shape])
      } else {
        root = current.unite(root, current.root_of(heirs[shape]))
      }
    }
  }
}
