// What the joiner hands over about a shape that has ended.

import ./blob { Blob, by_x, by_y }
import ./moments { Moments, WideMoments, max_weight }

pub data Ended {
  blob: Blob,
  // In the rows that floats can't reach, these take the place of the blob's own sums.
  wide_sums: WideMoments?,
  // If so, it's no real shape, but covers every shape that the overflow had a part of.
  has_overflow: Bool,
}

// Returns the sums that its axis is found from. `Joiner.origin_at` says where their origin is.
pub inline fn Ended.float_sums(self) -> Moments {
  proved require @blob.pixels.size() > 0
  proved require if @wide_sums is some(sums) { sums.weight() <= max_weight }

  proof blob.corner_is_in_range(@blob)
  sums = @wide_sums else return @blob.moments
  sums.from_corner(@blob.pixel_count, @blob.reach[by_x], @blob.reach[by_y])
}
