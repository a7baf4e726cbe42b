// The sensor's known bad pixels, in the order that the rows will need them.
//
// A pixel's position is the number of pixels that come before it in the picture. Only the distance
// from one position to the next is kept, which usually takes two bytes.

part proofs/defects

import ./limits { max_side }
import ./picture { Mark }
import ./runs { Scanner, Width }

// Columns and rows are counted from 0, starting at the top left.
pub data Pixel { x: Int, y: Int }

// A distance of at least this is written as this, followed by eight bytes.
const long_distance = 0xffff

// No picture gets this far.
const no_more = Int.max_value()

pub type Defects {
  distances: List<u8>,
  // The position of the next bad pixel, and where the distance after it is written.
  position: Int = 0,
  next_distance: Size = 0,
  packed: ProofOnly<Packed>,
  // How many of the positions have been read.
  read_count: ProofOnly<Int> = proof_only(0),
}

pub spec fn Defects.pixels(self) -> [Pixel] { @packed.pixels }

pub spec fn Defects.width(self) -> Int { @packed.width }

pub fn Defects.new(pixels: [Pixel], width: Width) -> Defects {
  proved require every pixel in pixels { 0 <= pixel.x < width and 0 <= pixel.y < max_side }
  claim result.pixels() == pixels and result.width() == width and result.is_at_row(0)

  var positions = pixels.map(pixel => pixel.y * width + pixel.x)
  positions.sort()
  proof positions_are_pixels(positions, pixels, width)

  var distances = List<u8>(), long_count: Size = 0
  for i in 0..positions.size {
    long_count += Int(distance_before(positions, i) >= long_distance)
  }

  distances.reserve(2 * positions.size + 8 * long_count)

  spec var offsets: List<Int> = [0]
  for i in 0..positions.size {
    spec before = distances
    put_distance(edit distances, distance_before(positions, i))
    proof one_more_distance(before, distances, offsets, positions, i)
    spec offsets = offsets + [distances.size]
  }

  var defects = Defects {
    distances,
    packed: proof_only(Packed { width, pixels, positions, offsets }),
  }

  defects.rewind()
  defects
}

inline fn distance_before(positions: [Int], i: Size) -> Int {
  if i == 0 { positions[0] } else { positions[i] - positions[i - 1] }
}

inline fn put_distance(edit distances: List<u8>, distance: Int) {
  proved require distance >= 0
  claim (old distances).is_prefix_of(distances)
    and has_distance(distances, old distances.size, distances.size, distance)

  distances.put_le16(u16(min(distance, long_distance)))
  if distance >= long_distance { distances.put_le64(u64(distance)) }
}

// Darkens the bad pixels of row y, which the scanner has marked. It must be called for every row in
// turn, starting with 0.
pub inline fn Defects.exclude(edit self, y: Int, edit scanner: Scanner) {
  require 0 <= y < max_side
  proved require @is_at_row(y), @width() == scanner.width, scanner.is_marking()
  claim @is_at_row(y + 1) and scanner.is_marking()
  claim every x in 0..scanner.width {
    scanner.newest_at(x)
      == if @pixels().has(Pixel { x, y }) { Mark.dark } else { (old scanner).newest_at(x) }
  }

  claim every x in 0..scanner.width {
    scanner.is_in_gap(x)
      == (scanner.max_bridge > 0 and @pixels().has(Pixel { x, y }) or (old scanner).is_in_gap(x))
  }

  row_start = y * scanner.width
  while @position - row_start < scanner.width {
    invariant @is_valid() and scanner.is_marking() and @position >= row_start
    invariant every x in 0..scanner.width {
      scanner.newest_at(x)
        == if @has_passed(row_start + x) { Mark.dark } else { (old scanner).newest_at(x) }
    }

    invariant every x in 0..scanner.width {
      scanner.is_in_gap(x)
        == (scanner.max_bridge > 0 and @has_passed(row_start + x) or (old scanner).is_in_gap(x))
    }

    decreases max(@distances.size - @next_distance, 0) + Int(@position != no_more)

    scanner.exclude(@position - row_start)
    @advance()
  }

  prove every x in 0..scanner.width { @has_passed(row_start + x) == @pixels().has(Pixel { x, y }) }
}

inline fn Defects.advance(edit self) {
  proved require @is_packed(), 0 <= @read_count <= @packed.positions.size, @has_read(@read_count)
  claim @is_valid() and @read_count == old @read_count + 1

  @read_count = proof_only(@read_count + 1)
  if @next_distance == @distances.size {
    @position = no_more
    return
  }

  distance = @distances.load_le16(@next_distance)
  if distance < long_distance {
    @position += distance
    @next_distance += 2
  } else {
    @position += Int(@distances.load_le64(@next_distance + 2))
    @next_distance += 10
  }
}

// Goes back to row 0, for the next picture.
pub fn Defects.rewind(edit self) {
  proved require @is_packed()
  claim @is_at_row(0)

  (@position, @next_distance, @read_count) = (0, 0, proof_only(0))
  @advance()
}
