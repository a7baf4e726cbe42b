// Measures a finished blob, and judges what it is.

import ./blob { Blob, Span }
import ./moments { Axis, Point }

// The smallest box that holds a shape. All four sides are included.
pub data Bounds { left: Int, top: Int, right: Int, bottom: Int }

// A streak holds its two ends. One picture can't tell which of them the object started from.
pub type Kind = star | streak(Point, Point) | speck

pub data Shape {
  kind: Kind,
  pixel_count: Int,
  bounds: Bounds,
  // The mean of its pixels' positions.
  center: Point,
  // The distance between its ends. Those are level with the centers of its outermost pixels, so a
  // single pixel's length is 0.
  length: F64,
}

// A shape that's long enough and thin enough is a streak. Any other is a star if it's large enough,
// and a speck if it isn't.
pub data Criteria {
  min_streak_length: F64 = 5.0,
  // The least ratio of a streak's length to its average thickness. A disk's is about 1.3.
  min_streak_elongation: F64 = 3.0,
  min_star_pixels: Int = 4,
}

fn Criteria.judge(self, pixel_count: Int, length: F64, a: Point, b: Point) -> Kind {
  // From the outer edges of its end pixels, a shape is one pixel longer. Its average thickness is
  // its area divided by that.
  full_length = length + 1.0
  elongation = full_length * full_length / F64(pixel_count)
  if length >= @min_streak_length and elongation >= @min_streak_elongation { return :streak(a, b) }
  if pixel_count >= @min_star_pixels { :star } else { :speck }
}

pub fn describe(blob: Blob, criteria: Criteria) -> Shape {
  bounds = Bounds {
    left: blob.columns.first,
    top: blob.rows.first,
    right: blob.columns.last,
    bottom: blob.rows.last,
  }

  axis = blob.moments.axis(blob.pixel_count, bounds.left, bounds.top)
  (a, b) = ends(blob, axis)
  length = ((b.x - a.x) * (b.x - a.x) + (b.y - a.y) * (b.y - a.y)).sqrt()
  kind = criteria.judge(blob.pixel_count, length, a, b)
  Shape { kind, pixel_count: blob.pixel_count, bounds, center: axis.center, length }
}

// The tangent of 22.5 degrees, which is halfway from a row or a column to a diagonal.
const halfway_slope = 0.41421356237309503

// Returns the points where the axis leaves the shape. The blob knows how far it reaches in four
// directions, and we use the one that's nearest the axis. The moments alone would cut short a
// streak that's thicker in the middle, as when it crosses a star.
fn ends(blob: Blob, axis: Axis) -> (Point, Point) {
  (reach, per_x, per_y) = if axis.dy.abs() <= halfway_slope * axis.dx.abs() {
    (blob.columns, 1.0, 0.0)
  } else if axis.dx.abs() <= halfway_slope * axis.dy.abs() {
    (blob.rows, 0.0, 1.0)
  } else if axis.dx * axis.dy > 0.0 {
    (blob.sums, 1.0, 1.0)
  } else {
    (blob.differences, 1.0, -1.0)
  }

  middle = per_x * axis.center.x + per_y * axis.center.y
  step = per_x * axis.dx + per_y * axis.dy
  (
    point_along(blob, axis, (F64(reach.first) - middle) / step),
    point_along(blob, axis, (F64(reach.last) - middle) / step),
  )
}

// A bent shape's axis can leave its box by a side, so the point is brought back inside.
fn point_along(blob: Blob, axis: Axis, steps: F64) -> Point {
  Point {
    x: within(blob.columns, axis.center.x + steps * axis.dx),
    y: within(blob.rows, axis.center.y + steps * axis.dy),
  }
}

fn within(span: Span, position: F64) -> F64 { position.clamp(F64(span.first), F64(span.last)) }
