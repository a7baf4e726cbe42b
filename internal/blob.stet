// What's remembered about the runs that have been joined so far. It's the same size for any shape,
// and is mostly two vectors.

import ./limits { max_side }
import ./moments { Moments, RowTerms }
import ./picture { Place }
import ./region { Region }

// How far a shape reaches is kept as the least value of each of these, over its pixels:
//     x, x + y, x - y, y, -x, -x - y, y - x
// There's no need for -y, since a shape is only read in its last row.
pub const reach_size = 8

pub type Reach = [i32; reach_size]

// The positions of those that aren't negated, and how much further on their negations are.
pub const by_x = 0
pub const by_x_plus_y = 1
pub const by_x_minus_y = 2
pub const by_y = 3
pub const negated = 4

pub type Blob {
  pub readonly reach: Reach = [i32.max_value(); reach_size],
  pub readonly moments: Moments = Moments.zero(),
  pub readonly pixel_count: Int = 0,
  pub readonly bridged_count: Int = 0,
  // The highest value of its bright pixels, or 0 if it has none.
  pub readonly peak: u16 = 0,
  pub readonly pixels: ProofOnly<Region> = proof_only(Region {}),
}
  claim @pixel_count == @pixels.size() and @pixels.has_no_repeats()
  claim 0 <= @bridged_count <= @pixel_count
  claim @pixels.is_connected() and @pixels.is_in_range()
  claim is_reach_of(@pixels, @reach)

pub spec fn is_reach_of(pixels: Region, reach: Reach) -> Bool {
  opaque

  every k in 0..reach_size - 1 {
    if pixels.size() == 0 { reach[k] == i32.max_value() } else { pixels.has_least(k, reach[k]) }
  }
}

pub fn Blob.empty() -> Blob {
  claim result.pixels == Region {} and result.peak == 0

  Blob {}
}

// A picture begins with an empty row above its first.
pub type RowNumber = i32 where -1 <= it < max_side

// What all the runs of one row have in common.
pub type Row { pub readonly y: RowNumber, terms: RowTerms }

pub inline fn Row.new(y: RowNumber) -> Row {
  claim result.y == y

  Row { y, terms: RowTerms.new(F64(y)) }
}

// Returns the blob with the pixels from `start` up to but not including `end` added.
pub inline fn Blob.with_run(
  self,
  row: Row,
  start: i32,
  end: i32,
  bridged_count: i32 = 0,
  peak: u16 = 0,
) -> Blob {
  spec run = Region.of_run(row.y, start, end)

  require 0 <= start < end <= max_side
  proved require row.y >= 0, @pixels.is_apart(run), @pixels.size() == 0 or @pixels.touches(run)
  proved require 0 <= bridged_count <= end - start
  claim result.pixels == @pixels.joined(run)
  claim result.bridged_count == @bridged_count + bridged_count
  claim result.peak == max(@peak, peak)

  y = row.y
  edges: Reach = [start, start, start, start, end, end, end, end]
  signs: Reach = [1, 1, 1, 0, -1, -1, -1, 0]
  offsets: Reach = [0, y, -y, y, 1, 1 - y, 1 + y, 0]
  var reach = @reach
  for k in 0..reach_size { reach[k] = min(reach[k], signs[k] * edges[k] + offsets[k]) }

  moments = @moments.plus(row.terms.of_run(edges, end - start))
  proof {
    region.run_is_connected(y, start, end)
    stays_valid(@pixels, run)
    prove every k in 0..reach_size - 1 { @pixels.joined(run).has_least(k, reach[k]) } by {
      outermost = Place { x: if k < negated { start } else { end - 1 }, y }
      prove reach[k] == min(Int(@reach[k]), outermost.along(k))
      region.joined_has_least(@pixels, run, k, @reach[k], outermost.along(k))
    }
  }

  Blob {
    reach,
    moments,
    pixel_count: @pixel_count + Int(end - start),
    bridged_count: @bridged_count + Int(bridged_count),
    peak: max(@peak, peak),
    pixels: proof_only(@pixels.joined(run)),
  }
}

// Adds the pixels of another blob, which has none in common with this one.
pub inline fn Blob.absorb(edit self, other: Blob) {
  proved require @pixels.is_apart(other.pixels), @pixels.touches(other.pixels)
  claim @pixels == (old @pixels).joined(other.pixels)
  claim @bridged_count == old @bridged_count + other.bridged_count
  claim @peak == max(old @peak, other.peak)

  proof stays_valid(@pixels, other.pixels)
  @moments = @moments.plus(other.moments)
  for k in 0..reach_size { @reach[k] = min(@reach[k], other.reach[k]) }
  @pixel_count += other.pixel_count
  @bridged_count += other.bridged_count
  @peak = max(@peak, other.peak)
  @pixels = proof_only(@pixels.joined(other.pixels))
}

proof fn stays_valid(a: Region, b: Region) {
  spec both = a.joined(b)

  require a.has_no_repeats(), a.is_connected(), a.is_in_range()
  require b.has_no_repeats(), b.is_connected(), b.is_in_range()
  require a.is_apart(b), a.size() == 0 or a.touches(b)

  claim both.has_no_repeats() and both.is_connected() and both.is_in_range()
  claim both.size() <= 1 << 60

  region.size_is_bounded(both)
}

pub proof fn corner_is_in_range(shape: Blob) {
  require shape.pixels.size() > 0
  claim 0 <= shape.reach[by_x] < max_side and 0 <= shape.reach[by_y] < max_side
  claim 0 < shape.pixel_count <= 1 << 60

  region.size_is_bounded(shape.pixels)
}
