// Walks over the set bits of a row, a section of 4,096 columns at a time.

part of bits

type SectionBlock = Int where 0 <= it <= section_blocks

// The columns of the set bits, from left to right.
pub spec fn BitRow.set_columns(self) -> [Int] {
  opaque

  claim is_rising(result) and result.size <= @columns()
  claim every x in result { 0 <= x < @columns() and @has(x) }
  claim every x in 0..@columns() {
    if @has(x) { result.has(x) }
  }

  range_list(0, @columns()).filter(x => @has(x))
}

// How far a walk over a row's set bits has got.
pub type Walk {
  // A copy of the latest section. Its last word stays 0, and comes after the last busy block.
  section: Section = [0; section_blocks + 1],
  sections_read: SectionCount = 0,
  cursor: Cursor = Cursor { block: 0, bits: 0, busy: 0 },
  // It has given `count` columns, which are those before `from`.
  pub readonly count: ProofOnly<Int> = proof_only(0),
  from: ProofOnly<Int> = proof_only(0),
}

type SectionCount = Int where 0 <= it <= max_side / section_size

pub inline fn BitRow.walk(self) -> Walk {
  claim result.is_over(self) and result.count == 0

  Walk {}
}

pub spec fn Walk.is_over(self, row: BitRow) -> Bool {
  at = (@sections_read - 1) * section_size
  @cursor.is_valid(@section)
    and max(at, 0) <= @from <= at + section_size
    and splits_at(row.set_columns(), @count, @from)
    and every x in at..at + section_size {
      @cursor.has(@section, x - at) == (@from <= x < row.columns() and row.has(x))
    }
}

// Returns each of `set_columns` in turn.
pub inline fn BitRow.next_set(self, edit walk: Walk) -> Size? {
  proved require walk.is_over(self)
  claim walk.is_over(self) and result == @set_columns().get(old walk.count)
  claim walk.count == old walk.count + Int(result is not none)

  // Within a section there's no branch, since a loop for each block would end unpredictably.
  while walk.cursor.bits == 0 {
    invariant walk.is_over(self)
    decreases @group_count() - walk.sections_read * section_groups

    first_group = walk.sections_read * section_groups
    spec at = first_group * group_size
    prove every x in 0..section_size { not walk.cursor.has(walk.section, x) }
    if first_group >= @group_count() { return none }

    busy = @read_section(first_group, edit walk.section)
    walk.cursor = Cursor.new(walk.section, busy)
    walk.sections_read += 1
    walk.from = proof_only(at)
  }

  x = (walk.sections_read - 1) * section_size + walk.cursor.column()
  proof column_is_first(walk.cursor, walk.section)
  walk.cursor = walk.cursor.next(walk.section)
  prove walk.from <= x < @columns() and @has(x)
  (walk.count, walk.from) = (proof_only(walk.count + 1), proof_only(x + 1))
  x
}

type Section = [u64; section_blocks + 1]

// Copies a section's blocks, and returns a bit for each one that's busy, which means that it isn't
// 0. Past the row's end, the blocks are leftovers and none is busy.
inline fn BitRow.read_section(self, first_group: Size, edit section: Section) -> u64 {
  spec at = first_group * group_size

  proved require at < @columns()
  claim section[section_blocks] == (old section)[section_blocks]
  claim every k in 0..64 {
    if has_bit(result, k) { section[k] != 0 }
  }

  claim every x in at..at + section_size {
    (x < @columns() and @has(x)) == is_waiting(section, result, x - at)
  }

  var busy: u64 = 0
  for group in 0..min(@group_count() - first_group, section_groups) {
    invariant every k in 0..64 {
      has_bit(busy, k) == (k < group * group_blocks and section[k] != 0)
    }

    invariant every k in 0..group * group_blocks { @has_word(at + k * block_size, section[k]) }

    blocks = @blocks(first_group + group, 0)
    for k in 0..group_blocks { section[group * group_blocks + k] = blocks[k] }
    busy |= u64(nonzero(blocks)) << (group * group_blocks)
  }

  busy
}

// Whether column x of a section is set, in one of the blocks that `busy` has a bit for.
spec fn is_waiting(section: Section, busy: u64, x: Int) -> Bool {
  opaque

  0 <= x < section_size and has_bit(busy, x / 64) and has_bit(section[x / 64], x % 64)
}

// What's left to visit of a section: some bits of one block, and the busy blocks after it.
data Cursor { block: SectionBlock, bits: u64, busy: u64 }

spec fn Cursor.has(self, section: Section, x: Int) -> Bool {
  opaque

  has_bit(@bits, x - @block * block_size) or is_waiting(section, @busy, x)
}

spec fn Cursor.is_valid(self, section: Section) -> Bool {
  opaque

  section[section_blocks] == 0
    and (if @bits == 0 { @busy == 0 } else { @block < section_blocks })
    and every k in 0..64 {
      if has_bit(@busy, k) { k > @block and section[k] != 0 }
    }
}

inline fn Cursor.new(section: Section, busy: u64) -> Cursor {
  proved require section[section_blocks] == 0
  proved require every k in 0..64 {
    if has_bit(busy, k) { section[k] != 0 }
  }

  claim result.is_valid(section)
  claim every x in 0..section_size { result.has(section, x) == is_waiting(section, busy, x) }

  block = masks.first_set_bit(busy)
  Cursor { block, bits: section[block], busy: masks.clear_first_set_bit(busy) }
}

inline fn Cursor.column(self) -> Size { @block * block_size + masks.first_set_bit(@bits) }

proof fn column_is_first(cursor: Cursor, section: Section) {
  require cursor.is_valid(section), cursor.bits != 0
  claim cursor.column() < section_size and cursor.has(section, cursor.column())
  claim every x in 0..cursor.column() { not cursor.has(section, x) }
}

// This reads the next busy block whether or not it moves on to it, so that it needs no branch.
inline fn Cursor.next(self, section: Section) -> Cursor {
  proved require @is_valid(section), @bits != 0
  claim result.is_valid(section)
  claim every x in 0..section_size {
    result.has(section, x) == (@has(section, x) and x != @column())
  }

  (rest, later) = (masks.clear_first_set_bit(@bits), Cursor.new(section, @busy))
  Cursor {
    block: if rest == 0 { later.block } else { @block },
    bits: if rest == 0 { later.bits } else { rest },
    busy: if rest == 0 { later.busy } else { @busy },
  }
}
