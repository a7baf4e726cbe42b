// What the packed distances mean, and how far they've been read.

part of defects

// Position i's distance is in the bytes from `offsets[i]` up to `offsets[i + 1]`.
spec data Packed { width: Int, pixels: List<Pixel>, positions: List<Int>, offsets: List<Int> }

// Whether it has passed the bad pixels of the rows above y, and no others.
pub spec fn Defects.is_at_row(self, y: Int) -> Bool {
  opaque

  claim if result { @is_packed() }

  @is_valid()
    and @position >= y * @width()
    and every i in 0..@read_count - 1 { @packed.positions[i] < y * @width() }
}

pub spec fn Defects.is_packed(self) -> Bool {
  positions = @packed.positions
  positions.size <= 1 << 56
    and are_packed(@distances, @packed.offsets, positions, positions.size)
    and (every j in 0..positions.size {
      every i in 0..j { positions[i] <= positions[j] }
    })
    and (every position in positions { 0 <= position < 1 << 60 })
    and are_positions_of(positions, @packed.pixels, @packed.width)
}

// `no_more` is read after the last position.
spec fn Defects.is_valid(self) -> Bool {
  count = @packed.positions.size
  @is_packed()
    and 1 <= @read_count <= count + 1
    and if @read_count <= count { @has_read(@read_count) } else { @position == no_more }
}

spec fn Defects.has_read(self, count: Int) -> Bool {
  require @is_packed(), 0 <= count <= @packed.positions.size

  @next_distance == @packed.offsets[count]
    and @position == if count == 0 { 0 } else { @packed.positions[count - 1] }
}

spec fn Defects.has_passed(self, position: Int) -> Bool {
  any i, other in @packed.positions { i < @read_count - 1 and other == position }
}

spec fn are_positions_of(positions: [Int], pixels: [Pixel], width: Int) -> Bool {
  opaque

  every pixel: Pixel {
    if 0 <= pixel.x < width {
      positions.has(pixel.y * width + pixel.x) == pixels.has(pixel)
    }
  }
}

// Whether the bytes hold the distances before the first `count` positions, and nothing else.
spec fn are_packed(distances: [u8], offsets: [Int], positions: [Int], count: Int) -> Bool {
  0 <= count <= positions.size
    and offsets.size == count + 1
    and offsets[0] == 0
    and offsets[count] == distances.size
    and every i in 0..count { has_distance_before(distances, offsets, positions, i) }
}

spec fn has_distance_before(distances: [u8], offsets: [Int], positions: [Int], i: Int) -> Bool {
  opaque

  require 0 <= i < positions.size, i + 1 < offsets.size

  has_distance(
    distances,
    offsets[i],
    offsets[i + 1],
    positions[i] - if i == 0 { 0 } else { positions[i - 1] },
  )
}

spec fn has_distance(distances: [u8], from: Int, to: Int, distance: Int) -> Bool {
  0 <= from
    and to == from + (if distance < long_distance { 2 } else { 10 })
    and to <= distances.size <= 1 << 48
    and distances.load_le16(from) == min(distance, long_distance)
    and (distance < long_distance or distances.load_le64(from + 2) == distance)
}

proof fn one_more_distance(
  before: [u8],
  after: [u8],
  offsets: [Int],
  positions: [Int],
  count: Int,
) {
  require are_packed(before, offsets, positions, count),
    count < positions.size,
    before.is_prefix_of(after)
  require has_distance(
    after,
    before.size,
    after.size,
    positions[count] - if count == 0 { 0 } else { positions[count - 1] },
  )
  claim are_packed(after, offsets + [after.size], positions, count + 1)
}

proof fn positions_are_pixels(positions: [Int], pixels: [Pixel], width: Width) {
  require every pixel in pixels { 0 <= pixel.x < width and 0 <= pixel.y < max_side }
  require is_permutation(positions, pixels.map(pixel => pixel.y * width + pixel.x))
  claim every position in positions { 0 <= position < 1 << 60 }
  claim are_positions_of(positions, pixels, width)
}
