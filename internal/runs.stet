// Turns rows of pixels into runs.
//
// A pixel is lit if it's at least faint. Each row is first reduced to bits, by vector comparisons.
// Its runs are only listed when the next row has come, since most of a noisy sky's lit pixels then
// turn out to be alone, and can be left out 512 columns at a time.
//
// Most of the noise that's left is two pixels, one above the other. So a *tip* is held back for one
// more row. That's a single faint pixel with nothing above it, and just one pixel below. If that
// one's run is listed, the tip is then given by itself, and otherwise both are left out.

part listing, proofs/runs, proofs/listing

import masks
import ./bits { BitRow, Neighbors, Walk, bit_at, from_right, group_blocks, group_size, window_size }
import ./bridges
import ./gaps { GappedRow }
import ./growth
import ./limits { max_side }
import ./peaks
import ./picture { Mark, Picture, Place, fitted }
import ./read_ahead { line_size }
import ./region { Region }
import ./shortcuts { is_kept_tip, is_listed, is_tip, starts_listed_run }

pub type Width = Int where 1 <= it <= max_side

// A stretch of lit pixels in one row, from `start` up to but not including `end`. It continues if
// it touches a lit pixel in the next row.
pub data Run {
  start: i32,
  end: i32,
  has_bright: Bool,
  continues: Bool,
  bridged_count: i32 = 0,
  // The highest value of its bright pixels, or 0 if it has none. An overflow's means nothing.
  peak: u16 = 0,
}

// If a row has too many runs, its last one is an overflow. That stands for all those that didn't
// fit, and covers the rest of the row, dark pixels included.
pub type Contents = nothing | runs | runs_and_overflow

pub type Scanner {
  pub readonly width: Width,
  faint: u16,
  bright: u16,
  pub readonly max_runs: Size,
  pub readonly max_bridge: Int,
  good_columns: BitRow,
  // The lit pixels of three rows. `below` is the newest, and it's `middle` whose runs are listed.
  above: BitRow,
  middle: BitRow,
  below: BitRow,
  // These only mean anything where a pixel is lit.
  bright_middle: BitRow,
  bright_below: BitRow,
  // The bad pixels, with those of the bad columns. Once a row is settled, one that's also lit is
  // bridged. These stay empty if `max_bridge` is 0.
  bad_middle: BitRow,
  bad_below: BitRow,
  // What the camera sent for the bright pixels of the next row to be listed. The rest are
  // leftovers, and there's room to read a vector from any column.
  values: List<u16>,
  pub readonly middle_holds: Contents = :nothing,
  below_holds: Contents = :nothing,
  // Where the middle row's listed runs start.
  starts: BitRow,
  // The middle row's tips. Until its runs have been found, they're still those of the row above.
  tips: BitRow,
  // The tips of the row above that touch a listed run.
  pub readonly kept_tips: BitRow,
  // The row that was last marked.
  sent: ProofOnly<List<u16>> = proof_only([]),
  // Every row that has been settled.
  pub readonly seen: ProofOnly<Picture> = proof_only(Picture {}),
}
  where good_columns.size() == bits.size_for(width)
    and above.size() == good_columns.size()
    and middle.size() == good_columns.size()
    and below.size() == good_columns.size()
    and bright_middle.size() == good_columns.size()
    and bright_below.size() == good_columns.size()
    and bad_middle.size() == good_columns.size()
    and bad_below.size() == good_columns.size()
    and values.size == width + peaks.lanes
    and starts.size() == good_columns.size()
    and tips.size() == good_columns.size()
    and kept_tips.size() == good_columns.size()

// What a pixel of this value counts as in column x, unless it's a bad pixel.
pub spec fn Scanner.mark_for(self, x: Int, value: u16) -> Mark {
  mark_of(@good_columns.has(x) and value >= @faint, value >= @bright, value)
}

// What the newest row has in column x, until it's settled.
pub spec fn Scanner.newest_at(self, x: Int) -> Mark {
  mark_of(@good_columns.has(x) and @below.has(x), @bright_below.has(x), @sent.get(x) else 0)
}

pub spec fn Scanner.has_values_of(self, y: Int) -> Bool { @seen.has_values(y, @values) }

pub spec fn Scanner.is_bad_column(self, x: Int) -> Bool { not @good_columns.has(x) }

// Whether column x of the newest row is noted as bad. None is if `max_bridge` is 0.
pub spec fn Scanner.is_in_gap(self, x: Int) -> Bool { @bad_below.has(x) }

pub spec fn Scanner.newest(self) -> GappedRow {
  GappedRow {
    marks: range_list(0, @width).map(x => @newest_at(x)),
    bad: range_list(0, @width).map(x => @is_in_gap(x)),
    max_bridge: @max_bridge,
  }
}

pub spec fn mark_of(is_lit: Bool, is_bright: Bool, value: u16) -> Mark {
  if not is_lit { :dark } else if is_bright { :bright(value) } else { :faint }
}

pub fn Scanner.new(
  width: Width,
  faint: u16,
  bright: u16,
  max_runs: Size,
  bad_columns: [Int] = [],
  max_bridge: Int = 0,
) -> Scanner {
  require faint <= bright
  proved require every x in bad_columns { 0 <= x < width }
  claim result.width == width and result.max_runs == max_runs and result.max_bridge == max_bridge
  claim every x in 0..width { result.is_bad_column(x) == bad_columns.has(x) }
  claim result.is_resting() and result.seen == Picture {}
  claim every x in 0..width {
    every value: u16 {
      result.mark_for(x, value)
        == mark_of(not bad_columns.has(x) and value >= faint, value >= bright, value)
    }
  }

  var good_columns = BitRow.new(width)
  good_columns.set_range(0, width)
  for bad in bad_columns { good_columns.clear(bad) }

  Scanner {
    width,
    faint,
    bright,
    max_runs,
    max_bridge,
    good_columns,
    above: BitRow.new(width),
    middle: BitRow.new(width),
    below: BitRow.new(width),
    bright_middle: BitRow.new(width),
    bright_below: BitRow.new(width),
    bad_middle: BitRow.new(width),
    bad_below: BitRow.new(width),
    values: List.filled(width + peaks.lanes, u16(0)),
    starts: BitRow.new(width),
    tips: BitRow.new(width),
    kept_tips: BitRow.new(width),
  }
}

inline fn Scanner.move_down(edit self) {
  swap(edit @above, edit @middle)
  swap(edit @middle, edit @below)
  swap(edit @bright_middle, edit @bright_below)
  swap(edit @bad_middle, edit @bad_below)
  @middle_holds = replace(edit @below_holds, :nothing)
}

// Takes the next row, and marks its lit and bright pixels.
pub simd fn Scanner.mark(edit self, row: [u16]) {
  require row.size == @width
  proved require @is_resting()
  claim @is_marking()
  claim every x, value in row { @newest_at(x) == @mark_for(x, value) }
  claim every x in 0..@width { @is_in_gap(x) == (@max_bridge > 0 and @is_bad_column(x)) }

  @move_down()
  @sent = proof_only(row)
  if @max_bridge > 0 { @bad_below.set_to_opposite(@good_columns) }

  whole_groups = row.size / group_size
  for group in 0..whole_groups {
    invariant @is_marked_up_to(row, group * group_size)

    @mark_group(group, row[group * group_size..(group + 1) * group_size], group_size / line_size)
  }

  rest = row[whole_groups * group_size..]
  if not rest.is_empty() {
    @mark_group(whole_groups, rest, rest.size.ceil_div(line_size))
  }
}

// The number of lines is passed in so that, for a whole group, the loop is unrolled.
inline fn Scanner.mark_group(edit self, group: Size, pixels: [u16], lines: Size) {
  spec from = group * group_size
  spec to = from + lines * line_size

  require group < @below.group_count()
  proved require pixels.size <= group_size, lines == pixels.size.ceil_div(line_size)
  claim every x: Int {
    @below.has(x)
      == if from <= x < to { reaches(pixels, x - from, @faint) } else { (old @below).has(x) }
  }

  claim every x: Int {
    @bright_below.has(x)
      == if from <= x < to {
        reaches(pixels, x - from, @bright)
      } else {
        (old @bright_below).has(x)
      }
  }

  (faint, bright, width) = (@faint, @bright, @width)
  edit lit = @below.bytes_of(group)
  edit brights = @bright_below.bytes_of(group)
  spec (old_lit, old_brights) = (lit, brights)
  for line in 0..lines {
    invariant every i in 0..group_size {
      bit_at(lit, i)
        == if i < line * line_size { reaches(pixels, i, faint) } else { bit_at(old_lit, i) }
    }

    invariant every i in 0..group_size {
      bit_at(brights, i)
        == if i < line * line_size { reaches(pixels, i, bright) } else { bit_at(old_brights, i) }
    }

    at = line * line_size
    pixels.prefetch(width + at)  // See read_ahead.stet.
    (lit_bits, bright_bits) = at_least(pixels, at, faint, bright)
    bits.store_half_word(edit lit, at / 8, lit_bits)
    bits.store_half_word(edit brights, at / 8, bright_bits)
  }

  proof bits.one_group_changed(old @below, @below, group)
  proof bits.one_group_changed(old @bright_below, @bright_below, group)
}

spec fn reaches(pixels: [u16], x: Int, threshold: u16) -> Bool {
  0 <= x < pixels.size and pixels[x] >= threshold
}

// Takes a row with nothing lit, as if it came after the picture's last.
pub fn Scanner.mark_dark_row(edit self) {
  proved require @is_resting(), @seen.height() <= max_side
  claim @is_settled() and @ends_dark() and @seen == (old @seen).with_row([])

  @move_down()
  @below.clear_all()
  spec marking = self
  @seen = proof_only(@seen.with_row([]))
  proof bits.no_start_no_run(@below, 0, @below.columns())
  proof upper_rows_stay(marking, self)
}

// Makes a bad pixel of the newest row dark, whatever its value. `settle` may yet bridge it.
pub inline fn Scanner.exclude(edit self, x: Size) {
  require x < @width
  claim if (old self).is_marking() { @is_marking() }
  claim every other in 0..@width {
    @newest_at(other) == if other == x { Mark.dark } else { (old self).newest_at(other) }
  }

  claim every other in 0..@width {
    @is_in_gap(other) == (other == x and @max_bridge > 0 or (old self).is_in_gap(other))
  }

  @below.clear(x)
  if @max_bridge > 0 { @bad_below.set(x) }
}

// Darkens the newest row's bad columns, bridges its gaps, and then gives up the rest of the row if
// it has too many runs. Its bad pixels must be out by now.
pub simd fn Scanner.settle(edit self) {
  spec row = fitted((old self).newest().with_bridges(), old @max_runs)

  proved require @is_marking(), @seen.height() < max_side
  claim @is_settled() and @seen == (old @seen).with_row(row)

  @fit_newest()
  @seen = proof_only(@seen.with_row(row))
  proof upper_rows_stay(old self, self)
}

inline fn Scanner.fit_newest(edit self) {
  spec gapped = (old self).newest()
  spec marks = gapped.with_bridges()

  proved require @below.is_within(@width), @below_holds is :nothing, @has_dark_gaps()
  claim @has_newest(fitted(marks, @max_runs))

  most_runs = @below.keep_only(@good_columns)

  // Bridges only join runs, so that's still a bound on their number.
  if @max_bridge > 0 {
    spec unbridged = @below
    bridges.bridge_gaps(
      edit @below,
      edit @bright_below,
      @bad_below,
      @max_bridge,
      proof_only(gapped),
    )
    proof bridges_add_no_runs(unbridged, @below, gapped)
  }

  prove every x in 0..@width {
    if gapped.is_bridged(x) { marks[x - 1] is not :dark }
  } by {
    gaps.bridge_starts_no_run(gapped, x)
  }

  proof fitted_by_bits(marks, @below, @max_runs)
  if most_runs > 0 { @below_holds = :runs }
  if most_runs <= @max_runs { return }

  // The overflow counts as bright, so that it's listed even if it's a single pixel.
  start = @below.run_start(@max_runs) else return
  spec whole = @below
  @below.set_range(start, @width)
  @bright_below.set_range(start, @width)
  @bad_below.clear_range(start, @width)
  @below_holds = :runs_and_overflow
  proof overflow_is_one_run(whole, @below, start, @width)
}

// Keeps the newest row's values in place of the middle row's, whose runs must have been listed.
pub inline fn Scanner.keep_values(edit self, row: [u16]) {
  proved require @is_resting(), @ends_dark() or row.size == @width
  proved require @seen.has_values(@middle_row() + 1, row)
  claim @has_values_of(@middle_row() + 1)

  if @below_holds is not :nothing { peaks.copy_bright(edit @values, row, @below, @bright_below) }
}

// Starts a new picture, after a dark row.
pub inline fn Scanner.forget(edit self) {
  proved require @is_resting(), @ends_dark()
  claim @is_resting() and @seen == Picture {}

  @seen = proof_only(Picture {})
}

// For each threshold, returns a bit for each of the 32 pixels from `at` on, which is set if the
// pixel reaches it. Those past the row's end are 0. Doing both at once reads the pixels only once.
inline fn at_least(row: [u16], at: Size, faint: u16, bright: u16) -> (u32, u32) {
  require at <= row.size
  claim every k in 0..32 {
    has_bit(result.0, k) == (at + k < row.size and row[at + k] >= faint)
  }

  claim every k in 0..32 {
    has_bit(result.1, k) == (at + k < row.size and row[at + k] >= bright)
  }

  if at + 32 > row.size { return (last_few(row, at, faint), last_few(row, at, bright)) }
  (masks.bitmask_x32(k => row[at + k] >= faint), masks.bitmask_x32(k => row[at + k] >= bright))
}

inline fn last_few(row: [u16], at: Size, threshold: u16) -> u32 {
  require at <= row.size < at + 32
  claim every k in 0..32 {
    has_bit(result, k) == (at + k < row.size and row[at + k] >= threshold)
  }

  var mask: u32 = 0
  for k in 0..row.size - at { mask |= u32(Int(row[at + k] >= threshold)) << k }
  mask
}
