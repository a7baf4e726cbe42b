// Asks for the memory that follows a row, since that's often where the next rows are. It's only a
// hint to the processor: nothing is read, and a wrong guess changes no answer.
//
// Fetching a row takes about as long as all the work on it, and only so much can be asked for at
// once. So the scanner asks for the next row, and the loops that come after it use this to ask for
// the one after that, a little on each pass.

// The pixels in a cache line.
pub const line_size = 32

// Asks for some lines of the row that's two after this one, counting from its start.
pub inline fn fetch(row: [u16], first_line: Int, lines: Size) {
  // Any address will do for a hint, so this may wrap.
  for line in 0..lines {
    row.prefetch(2 * row.size +% (first_line +% line) *% line_size)
  }
}
