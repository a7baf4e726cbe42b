// Lemmas that tie a row's bytes and words to its columns.

part of bits

proof fn load_has_bits(bytes: [u8], at: Int) {
  require 0 <= at, at + 8 <= bytes.size
  claim every k in 0..64 { has_bit(bytes.load_le64(at), k) == bit_at(bytes, 8 * at + k) }
}

// Says what a write through `bytes_of` does to the row.
pub proof fn one_group_changed(before: BitRow, after: BitRow, group: Size) {
  spec at = group * group_size
  spec first = at / 8 + margin_bytes

  require at < before.columns(), after.size() == before.size()
  require every i, byte in after.bytes {
    first <= i < first + group_bytes or byte == before.bytes[i]
  }

  claim every x in at..at + group_size { before.has(x) == bit_at(before.bytes_of(group), x - at) }
  claim every x in at..at + group_size { after.has(x) == bit_at(after.bytes_of(group), x - at) }
  claim every x: Int { at <= x < at + group_size or after.has(x) == before.has(x) }
}

// A word that holds just the row's bits from `start` up to `end` says whether any of those is set.
pub proof fn word_has_any(row: BitRow, word: u64, at: Int, start: Int, end: Int) {
  require at <= start, end <= at + 64
  require every k in 0..64 {
    has_bit(word, k) == (start <= at + k < end and row.has(at + k))
  }

  claim (word != 0) == any x in start..end { row.has(x) }
}

// How many of a word's lowest n bits are set.
spec fn ones_below(word: u64, n: Int) -> Int {
  claim result >= 0

  if n <= 0 { 0 } else { ones_below(word, n - 1) + Int(has_bit(word, n - 1)) }
}

proof fn ones_are_counted(word: u64) { claim ones_below(word, 64) == word.count_ones() }

// A word that holds just the row's bits from `start` up to `end` counts those that are within it.
pub proof fn word_counts_set(row: BitRow, word: u64, at: Int, start: Int, end: Int) {
  require 0 <= start <= end, start <= at + 64, at <= end
  require every k in 0..64 {
    has_bit(word, k) == (start <= at + k < end and row.has(at + k))
  }

  claim word.count_ones() == row.set_before(min(at + 64, end)) - row.set_before(max(at, start))

  (from, to) = (max(at, start) - at, min(at + 64, end) - at)
  zeros_add_nothing(word, 0, from)
  same_bits_same_count(row, word, at, from, to)
  zeros_add_nothing(word, to, 64)
}

proof fn same_bits_same_count(row: BitRow, word: u64, at: Int, from: Int, to: Int) {
  require 0 <= from <= to,
    at + from >= 0,
    every k in from..to { has_bit(word, k) == row.has(at + k) }
  decreases to - from
  claim ones_below(word, to) - ones_below(word, from)
    == row.set_before(at + to) - row.set_before(at + from)

  if from < to { same_bits_same_count(row, word, at, from, to - 1) }
}

proof fn zeros_add_nothing(word: u64, from: Int, to: Int) {
  require 0 <= from <= to, every k in from..to { not has_bit(word, k) }
  decreases to - from
  claim ones_below(word, to) == ones_below(word, from)

  if from < to { zeros_add_nothing(word, from, to - 1) }
}

// A word that marks at least the starts of the runs from `at` on counts at least those runs.
proof fn marks_bound_runs(row: BitRow, at: Int, marks: u64, n: Int) {
  require 0 <= at, 0 <= n <= 64
  require every k in 0..n {
    if row.starts_run(at + k) { has_bit(marks, k) }
  }

  decreases n
  claim row.runs_before(at + n) <= row.runs_before(at) + ones_below(marks, n)

  if n > 0 { marks_bound_runs(row, at, marks, n - 1) }
}

proof fn marks_count_runs(row: BitRow, at: Int, marks: u64, n: Int) {
  require 0 <= at, 0 <= n <= 64
  require every k in 0..n { has_bit(marks, k) == row.starts_run(at + k) }
  decreases n
  claim row.runs_before(at + n) == row.runs_before(at) + ones_below(marks, n)

  if n > 0 { marks_count_runs(row, at, marks, n - 1) }
}

pub proof fn starts_are_few(starts: BitRow, row: BitRow) {
  require every x in 0..starts.columns() {
    if starts.has(x) { row.starts_run(x) }
  }

  claim starts.set_columns().size <= row.runs_before(starts.columns())

  prove every n in 0..starts.columns() + 1 {
    range_list(0, n).count(x => starts.has(x)) <= row.runs_before(n)
  }
}

pub proof fn same_bits_same_runs(a: BitRow, b: BitRow, end: Int) {
  require every x in -1..end { a.has(x) == b.has(x) }
  decreases max(end, 0)
  claim a.runs_before(end) == b.runs_before(end)

  if end > 0 { same_bits_same_runs(a, b, end - 1) }
}

pub proof fn no_start_no_run(row: BitRow, from: Int, to: Int) {
  require 0 <= from <= to, every x in from..to { not row.starts_run(x) }
  decreases to - from
  claim row.runs_before(to) == row.runs_before(from)

  if from < to { no_start_no_run(row, from, to - 1) }
}

pub proof fn runs_only_grow(row: BitRow, from: Int, to: Int) {
  require from <= to
  decreases to - from
  claim row.runs_before(from) <= row.runs_before(to)

  if from < to { runs_only_grow(row, from, to - 1) }
}
