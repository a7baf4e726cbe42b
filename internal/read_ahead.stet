// Asks for the memory that follows a row, since that's often where the next rows are. It's only a
// hint to the processor: nothing is read, and a wrong guess changes no answer.
//
// Fetching a row takes about as long as all the work on it, and only so much can be asked for at
// once. So the scanner asks for the next row, and the steps that come after it ask for the one
// after that, a few lines at a time. Each step carries on from the line where the last one stopped.

import ./limits { max_side }

// The pixels in a cache line.
pub const line_size = 32

// How many lines each step asks for. These were tuned on bench/stream.stet, and any would give the
// same answers. Joining a run takes longer than listing it, so more can come meanwhile. Measuring
// takes few instructions but a long time, so many can.
const lines_per_listed_run = 1
const lines_per_joined_run = 2
const lines_while_measuring = 48

// In these, `run` is a run's position in its row, and `run_count` is how many runs that has.

pub inline fn while_listing(row: [u16], run: Int) {
  fetch(row, lines_per_listed_run * run, lines_per_listed_run)
}

pub inline fn while_joining(row: [u16], run_count: Int, run: Size) {
  proved require 0 <= run_count <= max_side, run <= max_side

  fetch(row, lines_per_listed_run * run_count + lines_per_joined_run * run, lines_per_joined_run)
}

// A narrow row asks for no more lines than it has itself.
pub inline fn while_measuring(row: [u16], run_count: Int) {
  proved require 0 <= run_count <= max_side

  lines = min(lines_while_measuring, row.size / line_size)
  fetch(row, (lines_per_listed_run + lines_per_joined_run) * run_count, lines)
}

// Asks for some lines of the row that's two after this one, counting from its start.
inline fn fetch(row: [u16], first_line: Int, lines: Size) {
  // Any address will do for a hint, so this may wrap.
  for line in 0..lines {
    row.prefetch(2 * row.size +% (first_line +% line) *% line_size)
  }
}
