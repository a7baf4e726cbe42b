// The sensor's known bad pixels, in the order that the rows will need them.

import ./runs { Scanner }

// Columns and rows are counted from 0, starting at the top left.
pub data Pixel { x: Int, y: Int }

pub type Defects {
  // These are sorted by row, and those before `next` are in rows that have been passed.
  pixels: List<Pixel>,
  next: Size = 0,
}

pub fn Defects.new(pixels: [Pixel]) -> Defects {
  Defects { pixels: pixels.sorted_by(pixel => pixel.y) }
}

// Darkens the bad pixels of row y, which the scanner has marked. It must be called for every row in
// turn, starting with 0.
pub fn Defects.exclude(edit self, y: Int, edit scanner: Scanner) {
  for pixel in @pixels[@next..] {
    if pixel.y != y { break }
    scanner.exclude(pixel.x)
    @next += 1
  }
}

// Goes back to row 0, for the next picture.
pub fn Defects.rewind(edit self) { @next = 0 }
