// What's remembered about the runs that have been joined so far. It's the same size for any shape,
// and is mostly two vectors.

import ./moments { Moments, RowTerms }

// How far a shape reaches is kept as the least value of each of these, over its pixels:
//     x, x + y, x - y, y, -x, -x - y, y - x
// There's no need for -y, since a shape is only read in its last row.
pub const reach_size = 8

pub type Reach = [i32; reach_size]

// The positions of those that aren't negated, and how much further on their negations are.
pub const by_x = 0
pub const by_sum = 1
pub const by_difference = 2
pub const by_y = 3
pub const negated = 4

pub type Blob {
  pub readonly moments: Moments = [0.0; 4],
  pub readonly reach: Reach = [i32.max_value(); reach_size],
  pub readonly pixel_count: Int = 0,
}

pub fn Blob.empty() -> Blob { Blob {} }

// The most columns or rows in a picture. It keeps x + y within 32 bits.
pub const max_side = 1 << 30

// A picture begins with an empty row above its first.
pub type RowNumber = i32 where -1 <= it < max_side

// What all the runs of one row have in common.
pub type Row { pub readonly y: RowNumber, terms: RowTerms }

pub inline fn Row.new(y: RowNumber) -> Row { Row { y, terms: RowTerms.new(F64(y)) } }

// Returns the blob with the pixels from `start` up to but not including `end` added.
pub inline fn Blob.with_run(self, row: Row, start: i32, end: i32) -> Blob {
  require 0 <= start < end <= max_side

  var edges: Reach = [0; reach_size], moments = @moments, reach = @reach
  for k in 0..reach_size {
    edges[k] = if k < negated { start } else { end }
  }

  y = row.y
  signs: Reach = [1, 1, 1, 0, -1, -1, -1, 0]
  offsets: Reach = [0, y, -y, y, 1, 1 - y, 1 + y, 0]
  for k in 0..reach_size { reach[k] = min(reach[k], signs[k] * edges[k] + offsets[k]) }

  added = row.terms.of_run(edges)
  for k in 0..4 { moments[k] += added[k] }
  Blob { moments, reach, pixel_count: @pixel_count + Int(end - start) }
}

// Adds the pixels of another blob, which has none in common with this one.
pub inline fn Blob.absorb(edit self, other: Blob) {
  for k in 0..4 { @moments[k] += other.moments[k] }
  for k in 0..reach_size { @reach[k] = min(@reach[k], other.reach[k]) }
  @pixel_count += other.pixel_count
}
