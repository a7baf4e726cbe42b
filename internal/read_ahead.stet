// Asks for the memory that follows a row, since that's often where the next rows are. It's only a
// hint to the processor: nothing is read, and a wrong guess changes no answer.
//
// Fetching a row takes about as long as all the work on it, and only so much can be asked for at
// once. So the scanner asks for the next row, and the loops that come after it use this to ask for
// the one after that, a little on each pass.

// The pixels in a cache line.
pub const line_size = 32

pub type ReadAhead { row: [u16], at: Int }

pub inline fn ReadAhead.new(row: [u16]) -> ReadAhead { ReadAhead { row, at: 2 * row.size } }

pub inline fn ReadAhead.fetch(edit self, lines: Size) {
  for line in 0..lines { @row.prefetch(@at + line * line_size) }
  @at += lines * line_size
}
