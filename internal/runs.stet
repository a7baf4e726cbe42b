// Turns rows of pixels into runs.
//
// A pixel is lit if it's at least faint. Each row is first reduced to bits, by vector comparisons.
// Its runs are only listed when the next row has come, since most of a noisy sky's lit pixels then
// turn out to be alone, and can be left out 512 columns at a time.

import hint
import masks
import ./bits {
  BitRow, Group, block_size, from_left, from_right, group_blocks, group_size, window_size,
}
import ./blob { max_side }
import ./read_ahead { line_size }

pub type Width = Int where 1 <= it <= max_side

// A stretch of lit pixels in one row, from `start` up to but not including `end`. It continues if
// it touches a lit pixel in the next row.
pub data Run { start: i32, end: i32, has_bright: Bool, continues: Bool }

// The blocks that one word can have a bit for.
const section_blocks = 64

type SectionBlock = Int where 0 <= it <= section_blocks

pub type Scanner {
  pub readonly width: Width,
  faint: u16,
  bright: u16,
  max_runs: Size,
  good_columns: BitRow,
  // The lit pixels of three rows. `below` is the newest, and it's `middle` whose runs are listed.
  above: BitRow,
  middle: BitRow,
  below: BitRow,
  // These only mean anything where a pixel is lit.
  bright_middle: BitRow,
  bright_below: BitRow,
  // If a row has too many runs, its last one is an overflow. That stands for all those that didn't
  // fit, and covers the rest of the row, dark pixels included.
  pub readonly middle_overflows: Bool = false,
  below_overflows: Bool = false,
  // Where the runs start, in one section of the middle row. The last word is always 0.
  starts: [u64; section_blocks + 1] = [0; section_blocks + 1],
}
  where above.size() == good_columns.size()
    and middle.size() == good_columns.size()
    and below.size() == good_columns.size()
    and bright_middle.size() == good_columns.size()
    and bright_below.size() == good_columns.size()

pub fn Scanner.new(
  width: Width,
  faint: u16,
  bright: u16,
  max_runs: Size,
  bad_columns: [Int] = [],
) -> Scanner {
  require faint <= bright

  var good_columns = BitRow.new(width)
  good_columns.set_range(0, width)
  for x in bad_columns { good_columns.clear(x) }
  Scanner {
    width,
    faint,
    bright,
    max_runs,
    good_columns,
    above: BitRow.new(width),
    middle: BitRow.new(width),
    below: BitRow.new(width),
    bright_middle: BitRow.new(width),
    bright_below: BitRow.new(width),
  }
}

inline fn Scanner.move_down(edit self) {
  swap(edit @above, edit @middle)
  swap(edit @middle, edit @below)
  swap(edit @bright_middle, edit @bright_below)
  @middle_overflows = replace(edit @below_overflows, false)
}

// Takes the next row, and marks its lit and bright pixels.
pub simd fn Scanner.mark(edit self, row: [u16]) {
  require row.size == @width

  @move_down()
  (faint, bright) = (@faint, @bright)
  whole_groups = row.size / group_size
  for group in 0..whole_groups {
    pixels = row[group * group_size..(group + 1) * group_size]
    edit lit = @below.bytes_of(group)
    edit brights = @bright_below.bytes_of(group)
    for line in 0..group_size / line_size {
      at = line * line_size
      pixels.prefetch(row.size + at)  // See read_ahead.stet.
      lit.store_le32(at / 8, masks.bitmask_x32(k => pixels[at + k] >= faint))
      brights.store_le32(at / 8, masks.bitmask_x32(k => pixels[at + k] >= bright))
    }
  }

  for block in whole_groups * group_blocks..row.size.ceil_div(block_size) {
    @below.set_block(block, at_least(row, block * block_size, faint))
    @bright_below.set_block(block, at_least(row, block * block_size, bright))
  }
}

// Takes a row with nothing lit, as if it came after the picture's last.
pub fn Scanner.mark_dark_row(edit self) {
  @move_down()
  @below.clear_all()
}

// Makes a pixel of the newest row dark, whatever its value.
pub inline fn Scanner.exclude(edit self, x: Size) {
  require x < @width

  @below.clear(x)
}

// Darkens the newest row's bad columns, and gives up the rest of the row if it has too many runs.
// Its bad pixels must be out by now.
pub simd fn Scanner.settle(edit self) {
  if @below.keep_only(@good_columns) <= @max_runs { return }

  // The overflow counts as bright, so that it's listed even if it's a single pixel.
  start = @below.run_start(@max_runs) else return
  @below.set_range(start, @width)
  @bright_below.set(start)
  @below_overflows = true
}

// Lists the middle row's runs from left to right, apart from those of one or two pixels that aren't
// bright and touch nothing. There are at most `max_runs`, and an overflow.
pub inline fn Scanner.find_runs(edit self, visit: fn(Run)) {
  groups = @middle.group_count()
  for first_group in 0..groups by section_blocks / group_blocks {
    var busy: u64 = 0
    for group in 0..min(groups - first_group, section_blocks / group_blocks) {
      starts = @starts_in(first_group + group)
      for k in 0..group_blocks { @starts[group * group_blocks + k] = starts[k] }
      var nonzero: u8 = 0
      for k in 0..group_blocks {
        nonzero |= if starts[k] != 0 { u8(1) << k } else { 0 }
      }

      busy |= u64(nonzero) << (group * group_blocks)
    }

    // One loop visits every start, since a loop for each block would end unpredictably. It reads
    // the next busy block on every pass, whether or not it moves on to it.
    var block: SectionBlock = masks.first_set_bit(busy), starts = @starts[block]
    busy = masks.clear_first_set_bit(busy)
    while starts != 0 {
      start = (first_group * group_blocks + block) * block_size + masks.first_set_bit(starts)
      (rest, next) = (masks.clear_first_set_bit(starts), masks.first_set_bit(busy))
      (next_starts, later) = (@starts[next], masks.clear_first_set_bit(busy))
      starts = if rest == 0 { next_starts } else { rest }
      block = if rest == 0 { next } else { block }
      busy = if rest == 0 { later } else { busy }
      visit(@run_at(start))
    }
  }
}

inline fn Scanner.starts_in(self, group: Size) -> Group {
  (before, here, after) =
    (@middle.blocks(group, -1), @middle.blocks(group, 0), @middle.blocks(group, 1))
  (near_before, near, near_after) = (@near(group, -1), @near(group, 0), @near(group, 1))
  var starts = @bright_middle.blocks(group, 0)
  for k in 0..group_blocks {
    left = from_left(before[k], here[k])
    right = from_right(here[k], after[k])

    // A pixel is tied if it's bright or touches another row.
    tied =
      starts[k] | near[k] | from_left(near_before[k], near[k]) | from_right(near[k], near_after[k])

    // A second pixel keeps the run if it's tied or has a third. In the next block, it always does.
    second = right & from_right(tied | right, 1)
    starts[k] = here[k] & ~left & (tied | second)
  }

  starts
}

inline fn Scanner.near(self, group: Size, offset: Int) -> Group {
  var near = @above.blocks(group, offset)
  below = @below.blocks(group, offset)
  for k in 0..group_blocks { near[k] |= below[k] }
  near
}

inline fn Scanner.run_at(self, start: Size) -> Run {
  // The windows begin a column early, since pixels that meet at a corner touch. Adding the run's
  // first bit starts a carry, which clears the run and stops at its end.
  lit = @middle.window(start - 1)
  carried = lit +% 2
  stop = masks.first_set_bit(carried)
  if stop >= window_size {
    hint.cold_path()
    return @long_run_at(start)
  }

  reach = carried ^ (carried - 1)
  Run {
    start: i32(start),
    end: i32(start - 1 + stop),
    has_bright: @bright_middle.window(start - 1) & lit & reach != 0,
    continues: @below.window(start - 1) & reach != 0,
  }
}

fn Scanner.long_run_at(self, start: Size) -> Run {
  end = @middle.run_end(start)
  Run {
    start: i32(start),
    end: i32(end),
    has_bright: @bright_middle.has_any(start, end),
    continues: @below.has_any(start - 1, end + 1),
  }
}

// Returns a bit for each of the 64 pixels from `at` on. Those past the row's end are 0.
inline fn at_least(row: [u16], at: Size, threshold: u16) -> u64 {
  require at <= row.size
  claim every k in 0..64 {
    has_bit(result, k) == (at + k < row.size and row[at + k] >= threshold)
  }

  if at + block_size <= row.size { return masks.bitmask_x64(k => row[at + k] >= threshold) }
  var mask: u64 = 0
  for k in 0..row.size - at { mask |= u64(Int(row[at + k] >= threshold)) << k }
  mask
}
