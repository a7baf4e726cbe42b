// The sums that give a shape's center, its long axis and its spread.
//
// They are integrals over the shape's area, taking each pixel as the square from (x, y) to
// (x + 1, y + 1). There are five, and their factors make them whole numbers:
//     x        of 2x
//     y        of 2y
//     squares  of 3x² - 3y²
//     xy       of 4xy
//     yy       of 3y², which only the spread needs

part proofs/moments

import ./limits { max_side }

// The sums in floats, which are exact as long as they stay within 2^53. The first four are kept as
// one vector. As separate fields they're added one at a time, and a checkerboard takes 15% longer.
pub type Moments { vector: [F64; 4], last: F64 }

pub inline fn Moments.new(x: F64, y: F64, squares: F64, xy: F64, yy: F64) -> Moments {
  Moments { vector: [x, y, squares, xy], last: yy }
}

pub inline fn Moments.zero() -> Moments { Moments.new(0.0, 0.0, 0.0, 0.0, 0.0) }

pub inline fn Moments.x(self) -> F64 { @vector[0] }
pub inline fn Moments.y(self) -> F64 { @vector[1] }
pub inline fn Moments.squares(self) -> F64 { @vector[2] }
pub inline fn Moments.xy(self) -> F64 { @vector[3] }
pub inline fn Moments.yy(self) -> F64 { @last }

pub inline fn Moments.plus(self, other: Moments) -> Moments {
  var vector = @vector
  for k in 0..4 { vector[k] += other.vector[k] }
  Moments { vector, last: @last + other.last }
}

// Returns the number of rows from the top for which every shape's float sums are exact. The sums of
// a whole picture are at most its area times the square of its longer side, and `from_corner` may
// need twice that. exactness.stet has the proof.
pub fn exact_rows(width: Int) -> Int {
  require width >= 1
  claim is_small(width, result)

  budget = (1 << 52) / width
  var rows = min(budget / width / width, width)
  if rows < width { return rows }

  for step in reverse 0..18 {
    invariant width <= rows < 1 << 18 and rows * rows * rows <= budget

    more = rows + (1 << step)
    if more * more * more <= budget { rows = more }
  }

  rows
}

pub spec fn is_small(width: Int, rows: Int) -> Bool {
  side = max(width, rows)
  rows >= 0 and width * rows * side * side <= 1 << 52
}

// In one row, each sum from column 0 up to x is `linear` x + `square` x² + `cube` x³. The terms of
// the first four sums are there twice, so that one vector can work on both ends of a run. There's
// no lane left for `yy`, but it needs none, since each pixel of the row adds the same to it.
pub type RowTerms { linear: [F64; 8], square: [F64; 8], yy_per_pixel: F64 }

const cube = [0.0, 0.0, 1.0, 0.0, 0.0, 0.0, 1.0, 0.0]

pub inline fn RowTerms.new(y: F64) -> RowTerms {
  (twice_y, thrice_yy) = (2.0 * y + 1.0, 3.0 * y * y + 3.0 * y + 1.0)
  RowTerms {
    linear: [0.0, twice_y, -thrice_yy, 0.0, 0.0, twice_y, -thrice_yy, 0.0],
    square: [1.0, 0.0, 0.0, twice_y, 1.0, 0.0, 0.0, twice_y],
    yy_per_pixel: thrice_yy,
  }
}

// The edges are the run's start four times, and then its end four times.
pub inline fn RowTerms.of_run(self, edges: [i32; 8], pixel_count: i32) -> Moments {
  var values = [0.0; 8], vector = [0.0; 4]
  for k in 0..8 {
    x = F64(edges[k])
    values[k] = cube[k].mul_add(x, @square[k]).mul_add(x, @linear[k]) * x
  }

  for k in 0..4 { vector[k] = values[k + 4] - values[k] }
  Moments { vector, last: @yy_per_pixel * F64(pixel_count) }
}

// Where moments are measured from.
pub type Origin = picture_corner | own_corner

// Moves the origin to the shape's own corner. That has to be done while the sums are exact, or a
// small shape that's far from (0, 0) would be lost in the rounding.
pub inline fn Moments.from_corner(self, area: F64, left: F64, top: F64) -> Moments {
  (x, y) = (@x() - 2.0 * left * area, @y() - 2.0 * top * area)
  (x_shift, y_shift) = (3.0 * left * (x + left * area), 3.0 * top * (y + top * area))
  xy = @xy() - 2.0 * left * y - 2.0 * top * @x()
  Moments.new(x, y, @squares() - x_shift + y_shift, xy, @yy() - y_shift)
}

// The same sums, for the rows that floats can't reach. The largest picture's are under 2^121.
pub data WideMoments { x: i128, y: i128, squares: i128, xy: i128, yy: i128 }

pub inline fn WideMoments.zero() -> WideMoments {
  WideMoments { x: 0, y: 0, squares: 0, xy: 0, yy: 0 }
}

// A bound on all five sums, in which x and y count as if they'd been multiplied by a coordinate.
pub spec fn WideMoments.weight(self) -> Int {
  max(
    max(size_of(@x), size_of(@y)) * max_side,
    max(size_of(@squares), max(size_of(@xy), size_of(@yy))),
  )
}

spec fn size_of(sum: Int) -> Int { max(sum, -sum) }

pub const pixel_weight = 1 << 62
pub const max_weight: i128 = 13 << 120

pub fn WideMoments.of(exact: Moments) -> WideMoments {
  claim result.weight() <= 1 << 93

  WideMoments {
    x: whole(exact.x()),
    y: whole(exact.y()),
    squares: whole(exact.squares()),
    xy: whole(exact.xy()),
    yy: whole(exact.yy()),
  }
}

fn whole(sum: F64) -> Int { sum.to_int() else panic("an exact sum is within 2^53") }

pub inline fn WideMoments.of_run(start: Int, end: Int, y: Int) -> WideMoments {
  require 0 <= start < end <= max_side, 0 <= y < max_side
  claim result.weight() <= (end - start) * pixel_weight

  count = end - start
  twice_x = count * (start + end)
  thrice_yy = 3 * y * y + 3 * y + 1
  excess = start * start + start * end + end * end - thrice_yy
  proof product_is_bounded(count, excess, pixel_weight)
  proof product_is_bounded(count, start + end, 1 << 31)
  proof product_is_bounded(count, 2 * y + 1, 1 << 31)
  proof product_is_bounded(twice_x, 2 * y + 1, 1 << 31)
  WideMoments {
    x: twice_x,
    y: count * (2 * y + 1),
    squares: i128(count) * i128(excess),
    xy: i128(twice_x) * i128(2 * y + 1),
    yy: i128(count) * i128(thrice_yy),
  }
}

pub inline fn WideMoments.add(edit self, other: WideMoments) {
  proved require @weight() + other.weight() <= max_weight
  claim @weight() <= (old self).weight() + other.weight()

  @x += other.x
  @y += other.y
  @squares += other.squares
  @xy += other.xy
  @yy += other.yy
}

pub fn WideMoments.from_corner(self, area: Int, left: Int, top: Int) -> Moments {
  proved require @weight() <= max_weight, 0 <= area <= 1 << 60
  proved require 0 <= left < max_side, 0 <= top < max_side

  // A product of two Ints always fits, so these need no check for overflow.
  (left_area, top_area) = (i128(left) * i128(area), i128(top) * i128(area))
  (x, y) = (@x - 2 * left_area, @y - 2 * top_area)
  proof {
    product_is_bounded(left, area, 1 << 60)
    product_is_bounded(top, area, 1 << 60)
    product_is_bounded(left, x + left_area, 14 << 90)
    product_is_bounded(top, y + top_area, 14 << 90)
    product_is_bounded(left, y, 15 << 90)
    product_is_bounded(top, @x, 13 << 90)
  }

  (x_shift, y_shift) = (3 * left * (x + left_area), 3 * top * (y + top_area))
  xy = @xy - 2 * left * y - 2 * top * @x
  Moments.new(F64(x), F64(y), F64(@squares - x_shift + y_shift), F64(xy), F64(@yy - y_shift))
}
