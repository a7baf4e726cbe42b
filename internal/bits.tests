type Length = Int where 1 <= it <= 140

// Stretches that are set and clear in turn.
fn flags_of(first: Bool, lengths: [Length]) -> List<Bool> {
  var flags: List<Bool> = [first]
  for i, length in lengths { flags.grow_by(length, (i % 2 == 0) == first) }
  flags
}

fn row_of(flags: [Bool]) -> BitRow {
  var row = BitRow.new(flags.size)
  for x, is_set in flags {
    if is_set { row.set_range(x, x + 1) }
  }

  row
}

fn is_set(flags: [Bool], x: Int) -> Bool { flags.get(x) else false }

test "groups and windows hold the row's bits, and zeros outside it" (
  first: Bool,
  lengths: List<Length>,
) {
  flags = flags_of(first, lengths)
  row = row_of(flags)
  for x in 0..flags.size {
    (left, here, right) = row.around(x / group_size).neighbors(x % group_size / block_size)
    for (offset, word) in [(-1, left), (0, here), (1, right)] {
      expect ((word >> (x % block_size)) & 1 == 1) == is_set(flags, x + offset)
    }

    for k in [0, 1, window_size - 1] {
      expect ((row.window(x - 1) >> k) & 1 == 1) == is_set(flags, x - 1 + k)
    }
  }
}

test "runs are counted and found as by a plain loop" (first: Bool, lengths: List<Length>) {
  flags = flags_of(first, lengths)
  row = row_of(flags)
  var count = 0
  for x in 0..flags.size {
    if flags[x] and not is_set(flags, x - 1) {
      expect row.run_start(count) == x
      expect row.run_end(x) == x + (flags[x..].find(false) else flags.size - x)
      count += 1
    }
  }

  expect row.run_start(count) is none

  var masked = row_of(List.filled(flags.size, true))
  expect count <= masked.keep_only(row) <= count + flags.size / block_size
  expect masked == row
}

test "each set bit is visited in order, across sections" (
  first: Bool,
  lengths: List<Length>,
  clear_count: u16,
) {
  flags =
    flags_of(first, lengths) + List.filled(clear_count % 9000, false) + flags_of(true, lengths)
  row = row_of(flags)
  var visited = List<Int>(), walk = row.walk()
  while row.next_set(edit walk) is some(x) { visited.push(x) }
  expect visited == List.filled_by(flags.size, x => x).filter(x => flags[x])
}

test "a range is set and tested exactly, wherever it lies among the blocks" {
  places = [0, 1, 63, 64, 65, 128, 511, 512]
  for start in places {
    for end in places.filter(x => x > start) {
      var row = BitRow.new(512)
      row.set_range(start, end)
      expect row == row_of(List.filled_by(512, x => start <= x < end))
      expect row.has_any(-1, start + 1) and row.has_any(end - 1, 513)
      expect not row.has_any(-1, start) and not row.has_any(end, 513)
    }
  }
}

test "a range is counted and cleared exactly, wherever it lies among the blocks" {
  places = [0, 1, 63, 64, 65, 128, 511, 512]
  for start in places {
    for end in places.filter(x => x > start) {
      var row = row_of(List.filled(512, true))
      expect row.count_set(start, end) == end - start
      row.clear_range(start, end)
      expect row.count_set(0, 512) == 512 - (end - start)
      expect row == row_of(List.filled_by(512, x => not start <= x < end))
    }
  }
}

test "single bits are set, turned to their opposites and read" (
  first: Bool,
  lengths: List<Length>,
) {
  flags = flags_of(first, lengths)
  var row = BitRow.new(flags.size), opposite = row_of(flags)
  for x, flag in flags {
    if flag { row.set(x) }
  }

  expect row == row_of(flags)
  opposite.set_to_opposite(row)
  for x, flag in flags { expect row.is_set(x) == flag and opposite.is_set(x) != flag }
  expect not opposite.is_set(flags.size.round_up(group_size))
}
