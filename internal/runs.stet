// Turns rows of pixels into runs.
//
// A pixel is lit if it's at least faint. Each row is first reduced to bits, by vector comparisons.
// Its runs are only listed when the next row has come, since most of a noisy sky's lit pixels then
// turn out to be alone, and can be left out 512 columns at a time.
//
// Most of the noise that's left is two pixels, one above the other. So a *tip* is held back for one
// more row. That's a single faint pixel with nothing above it, and just one pixel below. If that
// one's run is listed, the tip is then given by itself, and otherwise both are left out.

import masks
import ./bits { BitRow, from_left, from_right, group_blocks, group_size, window_size }
import ./blob { max_side }
import ./read_ahead { line_size }

pub type Width = Int where 1 <= it <= max_side

// A stretch of lit pixels in one row, from `start` up to but not including `end`. It continues if
// it touches a lit pixel in the next row.
pub data Run { start: i32, end: i32, has_bright: Bool, continues: Bool }

// If a row has too many runs, its last one is an overflow. That stands for all those that didn't
// fit, and covers the rest of the row, dark pixels included.
pub type Contents = nothing | runs | runs_and_overflow

pub type Scanner {
  pub readonly width: Width,
  faint: u16,
  bright: u16,
  max_runs: Size,
  good_columns: BitRow,
  // The lit pixels of three rows. `below` is the newest, and it's `middle` whose runs are listed.
  above: BitRow,
  middle: BitRow,
  below: BitRow,
  // These only mean anything where a pixel is lit.
  bright_middle: BitRow,
  bright_below: BitRow,
  pub readonly middle_holds: Contents = :nothing,
  below_holds: Contents = :nothing,
  // Where the middle row's listed runs start.
  starts: BitRow,
  // The middle row's tips. Until its runs have been found, they're still those of the row above.
  tips: BitRow,
  // The tips of the row above that touch a listed run.
  kept_tips: BitRow,
}
  where above.size() == good_columns.size()
    and middle.size() == good_columns.size()
    and below.size() == good_columns.size()
    and bright_middle.size() == good_columns.size()
    and bright_below.size() == good_columns.size()
    and starts.size() == good_columns.size()
    and tips.size() == good_columns.size()
    and kept_tips.size() == good_columns.size()

pub fn Scanner.new(
  width: Width,
  faint: u16,
  bright: u16,
  max_runs: Size,
  bad_columns: [Int] = [],
) -> Scanner {
  require faint <= bright

  var good_columns = BitRow.new(width)
  good_columns.set_range(0, width)
  for x in bad_columns { good_columns.clear(x) }
  Scanner {
    width,
    faint,
    bright,
    max_runs,
    good_columns,
    above: BitRow.new(width),
    middle: BitRow.new(width),
    below: BitRow.new(width),
    bright_middle: BitRow.new(width),
    bright_below: BitRow.new(width),
    starts: BitRow.new(width),
    tips: BitRow.new(width),
    kept_tips: BitRow.new(width),
  }
}

inline fn Scanner.move_down(edit self) {
  swap(edit @above, edit @middle)
  swap(edit @middle, edit @below)
  swap(edit @bright_middle, edit @bright_below)
  @middle_holds = replace(edit @below_holds, :nothing)
}

// Takes the next row, and marks its lit and bright pixels.
pub simd fn Scanner.mark(edit self, row: [u16]) {
  require row.size == @width

  @move_down()
  whole_groups = row.size / group_size
  for group in 0..whole_groups {
    @mark_group(group, row[group * group_size..(group + 1) * group_size], group_size / line_size)
  }

  rest = row[whole_groups * group_size..]
  if not rest.is_empty() {
    @mark_group(whole_groups, rest, rest.size.ceil_div(line_size))
  }
}

// The number of lines is passed in so that, for a whole group, the loop is unrolled.
inline fn Scanner.mark_group(edit self, group: Size, pixels: [u16], lines: Size) {
  (faint, bright, width) = (@faint, @bright, @width)
  edit lit = @below.bytes_of(group)
  edit brights = @bright_below.bytes_of(group)
  for line in 0..lines {
    at = line * line_size
    pixels.prefetch(width + at)  // See read_ahead.stet.
    (lit_bits, bright_bits) = at_least(pixels, at, faint, bright)
    lit.store_le32(at / 8, lit_bits)
    brights.store_le32(at / 8, bright_bits)
  }
}

// Takes a row with nothing lit, as if it came after the picture's last.
pub fn Scanner.mark_dark_row(edit self) {
  @move_down()
  @below.clear_all()
}

// Makes a pixel of the newest row dark, whatever its value.
pub inline fn Scanner.exclude(edit self, x: Size) {
  require x < @width

  @below.clear(x)
}

// Darkens the newest row's bad columns, and gives up the rest of the row if it has too many runs.
// Its bad pixels must be out by now.
pub simd fn Scanner.settle(edit self) {
  most_runs = @below.keep_only(@good_columns)
  if most_runs > 0 { @below_holds = :runs }
  if most_runs <= @max_runs { return }

  // The overflow counts as bright, so that it's listed even if it's a single pixel.
  start = @below.run_start(@max_runs) else return
  @below.set_range(start, @width)
  @bright_below.set(start)
  @below_holds = :runs_and_overflow
}

// Lists the middle row's runs from left to right. It leaves out tips, and runs of one or two pixels
// that aren't bright and are alone. It must be called once for each row that holds anything.
pub inline fn Scanner.find_runs(edit self, visit: fn(Run)) {
  for group in 0..@middle.group_count() { @choose_runs(group) }
  @starts.each_set((_, start) => visit(@run_at(start)))
}

// Visits the column of each tip in the row above that touches one of the runs that were just found.
pub inline fn Scanner.each_kept_tip(self, visit: fn(Size)) {
  @kept_tips.each_set((_, x) => visit(x))
}

// A tip is never within two columns of a block's edge, so all that it affects is in its own block.
const tip_columns: u64 = 0x3fff_ffff_ffff_fffc

inline fn Scanner.choose_runs(edit self, group: Size) {
  (above, middle, below) = (@above.around(group), @middle.around(group), @below.around(group))
  (bright, tips_above) = (@bright_middle.blocks(group, 0), @tips.blocks(group, 0))
  var starts = [u64(0); group_blocks], tips = [u64(0); group_blocks]
  var kept_tips = [u64(0); group_blocks]
  for k in 0..group_blocks {
    (left, lit, right) = middle.neighbors(k)
    (down_left, down, down_right) = below.neighbors(k)
    up = above.blocks[k] & ~tips_above[k]
    under_tip = widened(tips_above[k])

    // A pixel is held if it's bright or touches a listed run above, and tied if it's held or
    // touches a pixel below.
    held = bright[k] | up | from_left(above.before[k], up) | from_right(up, above.after[k])
    tied = held | down_left | down | down_right
    one_below = (down_left ^ down ^ down_right) & ~(down_left & down & down_right)
    firsts = lit & ~left
    tips[k] = firsts & ~(right | held | under_tip) & one_below & tip_columns

    // A run of two or more is listed if a tip touches it, or if its second pixel is tied, has a
    // third or is in the next block.
    longer = right & (under_tip | from_right(under_tip | tied | right, 1))
    starts[k] = firsts & (tied | longer) & ~tips[k]
    kept_tips[k] = tips_above[k] & widened(lit & (tied | left | right))
  }

  @starts.set_blocks(group, starts)
  @tips.set_blocks(group, tips)
  @kept_tips.set_blocks(group, kept_tips)
}

inline fn widened(block: u64) -> u64 { block | (block <<% 1) | (block >> 1) }

inline fn Scanner.run_at(self, start: Size) -> Run {
  // The windows begin a column early, since pixels that meet at a corner touch. Adding the run's
  // first bit starts a carry, which clears the run and stops at its end.
  lit = @middle.window(start - 1)
  carried = lit +% 2
  stop = masks.first_set_bit(carried)
  if stop >= window_size { return @long_run_at(start) }

  reach = carried ^ (carried - 1)
  Run {
    start: i32(start),
    end: i32(start - 1 + stop),
    has_bright: @bright_middle.window(start - 1) & lit & reach != 0,
    continues: @below.window(start - 1) & reach != 0,
  }
}

fn Scanner.long_run_at(self, start: Size) -> Run {
  end = @middle.run_end(start)
  Run {
    start: i32(start),
    end: i32(end),
    has_bright: @bright_middle.has_any(start, end),
    continues: @below.has_any(start - 1, end + 1),
  }
}

// For each threshold, returns a bit for each of the 32 pixels from `at` on, which is set if the
// pixel reaches it. Those past the row's end are 0. Doing both at once reads the pixels only once.
inline fn at_least(row: [u16], at: Size, faint: u16, bright: u16) -> (u32, u32) {
  require at <= row.size
  claim every k in 0..32 {
    has_bit(result.0, k) == (at + k < row.size and row[at + k] >= faint)
  }

  claim every k in 0..32 {
    has_bit(result.1, k) == (at + k < row.size and row[at + k] >= bright)
  }

  if at + 32 > row.size { return (last_few(row, at, faint), last_few(row, at, bright)) }
  (masks.bitmask_x32(k => row[at + k] >= faint), masks.bitmask_x32(k => row[at + k] >= bright))
}

inline fn last_few(row: [u16], at: Size, threshold: u16) -> u32 {
  require at <= row.size < at + 32
  claim every k in 0..32 {
    has_bit(result, k) == (at + k < row.size and row[at + k] >= threshold)
  }

  var mask: u32 = 0
  for k in 0..row.size - at { mask |= u32(Int(row[at + k] >= threshold)) << k }
  mask
}
