// The sensor's known bad pixels, in the order that the rows will need them.
//
// A pixel's position is the number of pixels that come before it in the picture. Only the gap from
// one position to the next is kept, which usually takes two bytes.

import ./blob { max_side }
import ./runs { Scanner, Width }

// Columns and rows are counted from 0, starting at the top left.
pub data Pixel { x: Int, y: Int }

// A gap of at least this is written as this, followed by eight bytes.
const long_gap = 0xffff

// No picture gets this far.
const no_more = Int.max_value()

pub type Defects {
  gaps: List<u8>,
  // The position of the next bad pixel, and where the gap after it is written.
  position: Int = 0,
  next_gap: Size = 0,
}

// The pixels must be inside the largest picture of this width.
pub fn Defects.new(pixels: [Pixel], width: Width) -> Defects {
  var steps = pixels.map(pixel => pixel.y * width + pixel.x), gaps = List<u8>()
  steps.sort()
  for i in reverse 1..steps.size { steps[i] -= steps[i - 1] }

  gaps.reserve(2 * steps.size + 8 * steps.count(gap => gap >= long_gap))
  for gap in steps {
    gaps.put_le16(u16(min(gap, long_gap)))
    if gap >= long_gap { gaps.put_le64(u64(gap)) }
  }

  var defects = Defects { gaps }
  defects.rewind()
  defects
}

// Darkens the bad pixels of row y, which the scanner has marked. It must be called for every row in
// turn, starting with 0.
pub inline fn Defects.exclude(edit self, y: Int, edit scanner: Scanner) {
  require 0 <= y < max_side

  row_start = y * scanner.width
  while @position - row_start < scanner.width {
    decreases max(@gaps.size - @next_gap, 0) + Int(@position != no_more)

    scanner.exclude(@position - row_start)
    @advance()
  }
}

inline fn Defects.advance(edit self) {
  if @next_gap == @gaps.size {
    @position = no_more
    return
  }

  gap = @gaps.load_le16(@next_gap)
  if gap < long_gap {
    @position += gap
    @next_gap += 2
  } else {
    @position += Int(@gaps.load_le64(@next_gap + 2))
    @next_gap += 10
  }
}

// Goes back to row 0, for the next picture.
pub fn Defects.rewind(edit self) {
  (@position, @next_gap) = (0, 0)
  @advance()
}
