// Turns rows of pixels into runs.
//
// A pixel is lit if it's at least faint. Each row is first reduced to bits, by vector comparisons.
// Its runs are only listed when the next row has come, since most of a noisy sky's lit pixels then
// turn out to be alone, and can be left out 512 columns at a time.

import hint
import masks
import ./bits { BitRow, Group, block_size, group_blocks, window_size }
import ./blob { max_side }

pub type Width = Int where 1 <= it <= max_side

// A stretch of lit pixels in one row, from `start` up to but not including `end`. It continues if
// it touches a lit pixel in the next row.
pub data Run { start: Int, end: Int, has_bright: Bool, continues: Bool }

// The blocks that one word can have a bit for.
const section_blocks = 64

pub type Scanner {
  pub readonly width: Width,
  faint: u16,
  bright: u16,
  max_runs: Size,
  good_columns: BitRow,
  // The lit pixels of three rows. `below` is the newest, and it's `middle` whose runs are listed.
  above: BitRow,
  middle: BitRow,
  below: BitRow,
  bright_middle: BitRow,
  bright_below: BitRow,
  // If a row has too many runs, its last one is an overflow. That stands for all those that didn't
  // fit, and covers the rest of the row, dark pixels included.
  pub readonly middle_overflows: Bool = false,
  below_overflows: Bool = false,
  // Where the runs start, in one section of the middle row.
  starts: [u64; section_blocks] = [0; section_blocks],
}

pub fn Scanner.new(
  width: Width,
  faint: u16,
  bright: u16,
  max_runs: Size,
  bad_columns: [Int] = [],
) -> Scanner {
  require faint <= bright

  var good_columns = BitRow.new(width)
  good_columns.set_range(0, width)
  for x in bad_columns { good_columns.clear(x) }
  Scanner {
    width,
    faint,
    bright,
    max_runs,
    good_columns,
    above: BitRow.new(width),
    middle: BitRow.new(width),
    below: BitRow.new(width),
    bright_middle: BitRow.new(width),
    bright_below: BitRow.new(width),
  }
}

inline fn Scanner.move_down(edit self) {
  swap(edit @above, edit @middle)
  swap(edit @middle, edit @below)
  swap(edit @bright_middle, edit @bright_below)
  @middle_overflows = replace(edit @below_overflows, false)
}

// Takes the next row, and marks its lit and bright pixels.
pub simd fn Scanner.mark(edit self, row: [u16]) {
  require row.size == @width

  @move_down()
  (faint, bright) = (@faint, @bright)
  for block in 0..row.size.ceil_div(block_size) {
    // Rows often lie end to end, and a processor doesn't read far enough ahead by itself.
    at = block * block_size
    row.prefetch(row.size + at)
    row.prefetch(row.size + at + block_size / 2)

    good = @good_columns.block(block)
    @below.set_block(block, at_least(row, at, faint) & good)
    @bright_below.set_block(block, at_least(row, at, bright) & good)
  }
}

// Takes a row with nothing lit, as if it came after the picture's last.
pub fn Scanner.mark_dark_row(edit self) {
  @move_down()
  @below.clear_all()
  @bright_below.clear_all()
}

// Makes a pixel of the newest row dark, whatever its value.
pub inline fn Scanner.exclude(edit self, x: Size) {
  require x < @width

  @below.clear(x)
  @bright_below.clear(x)
}

// Gives up the rest of the newest row, if it has too many runs. Its bad pixels must be out by now.
pub simd fn Scanner.limit_runs(edit self) {
  if @below.run_count() <= @max_runs { return }

  // The overflow counts as bright, so that it's listed even if it's a single pixel.
  start = @below.run_start(@max_runs)
  @below.set_range(start, @width)
  @bright_below.set(start)
  @below_overflows = true
}

// Lists the middle row's runs from left to right, apart from single pixels that aren't bright and
// touch nothing. There are at most `max_runs`, and an overflow.
pub inline fn Scanner.find_runs(edit self, visit: fn(Run)) {
  groups = @middle.group_count()
  for first_group in 0..groups by section_blocks / group_blocks {
    var busy: u64 = 0
    for group in 0..min(groups - first_group, section_blocks / group_blocks) {
      starts = @starts_in(first_group + group)
      for k in 0..group_blocks { @starts[group * group_blocks + k] = starts[k] }
      var nonzero: u8 = 0
      for k in 0..group_blocks {
        nonzero |= if starts[k] != 0 { u8(1) << k } else { 0 }
      }

      busy |= u64(nonzero) << (group * group_blocks)
    }

    // One loop visits every start, since a loop for each block would end unpredictably.
    while busy != 0 {
      block = masks.first_set_bit(busy)
      starts = @starts[block]
      rest = masks.clear_first_set_bit(starts)
      @starts[block] = rest
      busy &= busy - u64(Int(rest == 0))
      visit(
        @run_at((first_group * group_blocks + block) * block_size + masks.first_set_bit(starts))
      )
    }
  }
}

inline fn Scanner.starts_in(self, group: Size) -> Group {
  (left, here, right) = (@middle.group(group, -1), @middle.group(group), @middle.group(group, 1))
  var wanted = @bright_middle.group(group)
  for offset in -1..=1 {
    (above, below) = (@above.group(group, offset), @below.group(group, offset))
    for k in 0..group_blocks { wanted[k] |= above[k] | below[k] }
  }

  var starts = here
  for k in 0..group_blocks { starts[k] &= ~left[k] & (wanted[k] | right[k]) }
  starts
}

inline fn Scanner.run_at(self, start: Size) -> Run {
  // The windows begin a column early, since pixels that meet at a corner touch.
  length = masks.first_set_bit(~(@middle.window(start - 1) >> 1))
  if length + 2 > window_size {
    hint.cold_path()
    return @long_run_at(start)
  }

  reach = (u64(4) << length) - 1
  Run {
    start,
    end: start + length,
    has_bright: @bright_middle.window(start - 1) & reach != 0,
    continues: @below.window(start - 1) & reach != 0,
  }
}

fn Scanner.long_run_at(self, start: Size) -> Run {
  end = @middle.run_end(start)
  Run {
    start,
    end,
    has_bright: @bright_middle.has_any(start, end),
    continues: @below.has_any(start - 1, end + 1),
  }
}

// Returns a bit for each of the 64 pixels from `at` on. Those past the row's end are 0.
inline fn at_least(row: [u16], at: Size, threshold: u16) -> u64 {
  require at <= row.size
  claim every k in 0..64 {
    has_bit(result, k) == (at + k < row.size and row[at + k] >= threshold)
  }

  if at + block_size <= row.size { return masks.bitmask_x64(k => row[at + k] >= threshold) }
  var mask: u64 = 0
  for k in 0..row.size - at { mask |= u64(Int(row[at + k] >= threshold)) << k }
  mask
}
