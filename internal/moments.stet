// The sums that give a shape's center and its long axis.

// A place in the picture. The center of the pixel in column x and row y is exactly (x, y).
pub data Point { x: F64, y: F64 }

// Integrals over a shape's area, taking each pixel as the square from (x, y) to (x + 1, y + 1).
// They are multiplied by 2 for x and y, 3 for xx and yy, and 4 for xy, which makes them whole
// numbers. So they're exact, and the largest picture's are under 2^121.
pub type Moments { x: i128 = 0, y: i128 = 0, xx: i128 = 0, yy: i128 = 0, xy: i128 = 0 }

pub fn Moments.empty() -> Moments { Moments {} }

pub inline fn Moments.of_run(start: Int, end: Int, y: Int) -> Moments {
  count = end - start
  twice_x = count * (start + end)
  Moments {
    x: twice_x,
    y: count * (2 * y + 1),
    xx: i128(count) * i128(start * start + start * end + end * end),
    yy: i128(count) * i128(3 * y * y + 3 * y + 1),
    xy: i128(twice_x) * i128(2 * y + 1),
  }
}

pub inline fn Moments.add(edit self, other: Moments) {
  @x += other.x
  @y += other.y
  @xx += other.xx
  @yy += other.yy
  @xy += other.xy
}

// A line through `center` that goes `dx` across for every `dy` down. Those aren't both 0.
pub data Axis { center: Point, dx: F64, dy: F64 }

// Returns the line that the shape's pixels lie closest to. The origin is first moved to the shape's
// own corner, in whole numbers, since floats would lose a small shape that's far from (0, 0).
pub fn Moments.axis(self, pixel_count: Int, left: Int, top: Int) -> Axis {
  (n, a, b) = (i128(pixel_count), i128(left), i128(top))
  x = @x - 2 * a * n
  y = @y - 2 * b * n
  xx = @xx - 3 * a * (x + a * n)
  yy = @yy - 3 * b * (y + b * n)
  xy = @xy - 2 * a * y - 2 * b * @x

  area = F64(pixel_count)
  (mean_x, mean_y) = (F64(x) / (2.0 * area), F64(y) / (2.0 * area))
  center = Point { x: F64(left) + (mean_x - 0.5), y: F64(top) + (mean_y - 0.5) }

  // The axis is the larger eigenvector of the covariance matrix. Of its two forms, we take the one
  // that doesn't subtract nearly equal numbers.
  excess = (F64(xx - yy) / (3.0 * area) - (mean_x * mean_x - mean_y * mean_y)) / 2.0
  covariance = F64(xy) / (4.0 * area) - mean_x * mean_y
  spread = (excess * excess + covariance * covariance).sqrt()
  if spread == 0.0 { return Axis { center, dx: 1.0, dy: 0.0 } }
  if excess >= 0.0 { return Axis { center, dx: spread + excess, dy: covariance } }
  Axis { center, dx: covariance, dy: spread - excess }
}
