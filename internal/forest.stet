// The trees that the slots of two rows form (a union-find). The program keeps only each slot's
// parent, and the proofs also keep its root.

// The slots in use are those from `above` up to `above_end`, and from `current` up to `end`.
pub spec data Forest { roots: List<Int>, above: Int, above_end: Int, current: Int, end: Int }

pub spec fn Forest.is_above(self, slot: Int) -> Bool { @above <= slot < @above_end }

pub spec fn Forest.is_current(self, slot: Int) -> Bool { @current <= slot < @end }

pub spec fn Forest.has(self, slot: Int) -> Bool { @is_above(slot) or @is_current(slot) }

pub spec fn Forest.root(self, slot: Int) -> Int {
  if 0 <= slot < @roots.size { @roots[slot] } else { 0 }
}

pub spec fn Forest.is_root(self, slot: Int) -> Bool { @has(slot) and @root(slot) == slot }

pub spec fn Forest.is_valid(self) -> Bool {
  0 < @above <= @above_end < @roots.size
    and 0 < @current <= @end < @roots.size < 1 << 31
    and (@above_end < @current or @end < @above)
    and every slot, root in @roots {
      if @has(slot) {
        @is_root(root) and (@is_above(slot) or @current <= root <= slot)
      }
    }
}

// Whether these parents lead each slot to its root.
pub spec fn Forest.has_parents(self, parents: [u32]) -> Bool {
  opaque

  claim if result { @is_valid() and parents.size == @roots.size }
  claim every slot, parent in parents {
    if result and @has(slot) { (parent == slot) == @is_root(slot) }
  }

  @is_valid() and parents.size == @roots.size and every slot, parent in parents {
    if @has(slot) { @may_link(slot, parent) }
  }
}

// Within a row, a parent is never to the right. So the only step that can lead to a later slot is
// the one from the row above to the current one.
spec fn Forest.may_link(self, slot: Int, parent: Int) -> Bool {
  @root(parent) == @root(slot)
    and (parent == slot) == @is_root(slot)
    and if @is_current(slot) {
      @current <= parent <= slot
    } else {
      @above <= parent <= slot or @is_current(parent)
    }
}

// Adds the current row's next slot, as a tree by itself.
pub spec fn Forest.with_slot(self) -> Forest {
  if not 0 <= @end < @roots.size { return self }
  Forest { ..self, roots: @roots.with_item_at(@end, @end), end: @end + 1 }
}

// Puts one tree under the root of another.
pub spec fn Forest.merged(self, child: Int, root: Int) -> Forest {
  Forest { ..self, roots: @roots.map(other => if other == child { root } else { other }) }
}

pub spec fn Forest.without_above(self) -> Forest { Forest { ..self, above_end: @above } }

// The current row becomes the one above, and the next will use the other row's slots.
pub spec fn Forest.moved_down(self) -> Forest {
  Forest { roots: @roots, above: @current, above_end: @end, current: @above, end: @above }
}

pub spec fn empty(roots: [Int], above: Int, current: Int) -> Forest {
  Forest { roots, above, above_end: above, current, end: current }
}

pub proof fn rows_are_dropped(forest: Forest, parents: [u32]) {
  require forest.has_parents(parents)
  claim forest.without_above().has_parents(parents) and forest.moved_down().has_parents(parents)
}

// The source is a root in the row above, or else slot 0, whose parent means nothing.
pub proof fn slot_takes_over(forest: Forest, parents: [u32], source: Int, slot: u32) {
  spec alone = forest.with_slot()

  require forest.has_parents(parents), slot == forest.end, slot + 1 < parents.size
  require forest.above_end < forest.current or slot + 1 < forest.above
  require source == 0 or forest.is_above(source) and forest.is_root(source)

  claim (if source == 0 { alone } else { alone.merged(source, slot) }).has_parents(
    parents.with_item_at(source, slot).with_item_at(slot, slot)
  )
}

pub proof fn trees_are_merged(forest: Forest, parents: [u32], child: Int, root: u32) {
  require forest.has_parents(parents), forest.is_root(child), forest.is_root(root)
  require forest.is_current(root), forest.is_above(child) or root < child
  claim forest.merged(child, root).has_parents(parents.with_item_at(child, root))
}

pub inline fn root_of(edit parents: [u32], slot: Size, forest: ProofOnly<Forest>) -> u32 {
  proved require forest.has_parents(parents), forest.has(slot)
  claim forest.has_parents(parents) and result == forest.root(slot)

  top = climb(edit parents, u32(slot), forest)
  if parents[top] == top { top } else { climb(edit parents, parents[top], forest) }
}

inline fn climb(edit parents: [u32], slot: u32, forest: ProofOnly<Forest>) -> u32 {
  proved require forest.has_parents(parents), forest.has(slot)
  claim forest.has_parents(parents) and forest.has(result)
  claim forest.root(result) == forest.root(slot)
  claim parents[result] == result or forest.is_above(slot) and forest.is_current(parents[result])

  var at = slot
  while parents[at] < at {
    invariant forest.has_parents(parents)
      and forest.has(at)
      and forest.root(at) == forest.root(slot)
    invariant forest.is_above(slot) or forest.is_current(at)

    // Pointing each slot on the way at its grandparent keeps a comb's trees shallow.
    parent = parents[at]
    parents[at] = parents[parent]
    at = parent
  }

  at
}
