// Measures a finished blob, and judges what it is.

import ./blob { Blob }
import ./moments { Moments }

// A place in the picture. The center of the pixel in column x and row y is exactly (x, y).
pub data Point { x: F64, y: F64 }

// The smallest box that holds a shape. All four sides are included.
pub data Bounds { left: Int, top: Int, right: Int, bottom: Int }

// A streak holds its two ends. One picture can't tell which of them the object started from.
pub type Kind = star | streak(Point, Point) | speck

pub data Shape {
  kind: Kind,
  pixel_count: Int,
  bounds: Bounds,
  // The mean of its pixels' positions.
  center: Point,
  // The distance between its ends. Those are level with the centers of its outermost pixels, so a
  // single pixel's length is 0.
  length: F64,
}

// A shape that's long enough and thin enough is a streak. Any other is a star if it's large enough,
// and a speck if it isn't.
pub data Criteria {
  min_streak_length: F64 = 5.0,
  // The least ratio of a streak's length to its average thickness. A disk's is about 1.3.
  min_streak_elongation: F64 = 3.0,
  min_star_pixels: Int = 4,
}

fn Criteria.judge(self, pixel_count: Int, length: F64, a: Point, b: Point) -> Kind {
  // From the outer edges of its end pixels, a shape is one pixel longer. Its average thickness is
  // its area divided by that.
  full_length = length + 1.0
  elongation = full_length * full_length / F64(pixel_count)
  if length >= @min_streak_length and elongation >= @min_streak_elongation { return :streak(a, b) }
  if pixel_count >= @min_star_pixels { :star } else { :speck }
}

// A line through `center` that goes `dx` across for every `dy` down. Those aren't both 0.
data Axis { center: Point, dx: F64, dy: F64 }

// Returns the line that the shape's pixels lie closest to.
fn axis_of(sums: Moments, area: F64, left: F64, top: F64) -> Axis {
  (mean_x, mean_y) = (sums[0] / (2.0 * area), sums[1] / (2.0 * area))
  center = Point { x: left + (mean_x - 0.5), y: top + (mean_y - 0.5) }

  // The axis is the larger eigenvector of the covariance matrix. Of its two forms, we take the one
  // that doesn't subtract nearly equal numbers.
  excess = (sums[2] / (3.0 * area) - (mean_x * mean_x - mean_y * mean_y)) / 2.0
  covariance = sums[3] / (4.0 * area) - mean_x * mean_y
  spread = (excess * excess + covariance * covariance).sqrt()
  if spread == 0.0 { return Axis { center, dx: 1.0, dy: 0.0 } }
  if excess >= 0.0 { return Axis { center, dx: spread + excess, dy: covariance } }
  Axis { center, dx: covariance, dy: spread - excess }
}

// The sums are the blob's moments, as measured from its own corner.
pub fn describe(blob: Blob, sums: Moments, bottom: Int, criteria: Criteria) -> Shape {
  bounds = Bounds { left: blob.left(), top: blob.top(), right: blob.right(), bottom }
  axis = axis_of(sums, F64(blob.pixel_count), F64(bounds.left), F64(bounds.top))
  (a, b) = ends(blob, bounds, axis)
  length = ((b.x - a.x) * (b.x - a.x) + (b.y - a.y) * (b.y - a.y)).sqrt()
  kind = criteria.judge(blob.pixel_count, length, a, b)
  Shape { kind, pixel_count: blob.pixel_count, bounds, center: axis.center, length }
}

// The tangent of 22.5 degrees, which is halfway from a row or a column to a diagonal.
const halfway_slope = 0.41421356237309503

// Returns the points where the axis leaves the shape. The blob knows how far it reaches in four
// directions, and we use the one that's nearest the axis. The moments alone would cut short a
// streak that's thicker in the middle, as when it crosses a star.
fn ends(blob: Blob, bounds: Bounds, axis: Axis) -> (Point, Point) {
  (reach, per_x, per_y) = if axis.dy.abs() <= halfway_slope * axis.dx.abs() {
    ((bounds.left, bounds.right), 1.0, 0.0)
  } else if axis.dx.abs() <= halfway_slope * axis.dy.abs() {
    ((bounds.top, bounds.bottom), 0.0, 1.0)
  } else if axis.dx * axis.dy > 0.0 {
    ((Int(blob.sums().0), Int(blob.sums().1)), 1.0, 1.0)
  } else {
    ((Int(blob.differences().0), Int(blob.differences().1)), 1.0, -1.0)
  }

  middle = per_x * axis.center.x + per_y * axis.center.y
  step = per_x * axis.dx + per_y * axis.dy
  (
    point_along(bounds, axis, (F64(reach.0) - middle) / step),
    point_along(bounds, axis, (F64(reach.1) - middle) / step),
  )
}

// A bent shape's axis can leave its box by a side, so the point is brought back inside.
fn point_along(bounds: Bounds, axis: Axis, steps: F64) -> Point {
  Point {
    x: (axis.center.x + steps * axis.dx).clamp(F64(bounds.left), F64(bounds.right)),
    y: (axis.center.y + steps * axis.dy).clamp(F64(bounds.top), F64(bounds.bottom)),
  }
}
