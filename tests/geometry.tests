// Plain geometry, for checking a shape's ends and spread. It shares no formula with the finder or
// the plain version: it turns the pixels so that their best-fitting line is level.

import streaks { Kind, Pixel, Point }
import ./pictures { plain_center }

pub fn distance(a: Point, b: Point) -> F64 { (a.x - b.x).hypot(a.y - b.y) }

pub fn moved(point: Point, angle: F64, by: F64) -> Point {
  Point { x: point.x + by * angle.cos(), y: point.y + by * angle.sin() }
}

pub fn has_ends_near(kind: Kind, a: Point, b: Point, tolerance: F64) -> Bool {
  :streak(p, q) = kind else return false
  min(max(distance(p, a), distance(q, b)), max(distance(p, b), distance(q, a))) <= tolerance
}

// Returns how far a point is along a line through `center`, and how far to one side of it.
pub fn turned(point: Point, center: Point, angle: F64) -> (F64, F64) {
  (x, y) = (point.x - center.x, point.y - center.y)
  (x * angle.cos() + y * angle.sin(), y * angle.cos() - x * angle.sin())
}

// Returns the angle of the least-squares line, or none if every line fits as well, as in a square.
pub fn best_angle(points: [Point], center: Point) -> F64? {
  var sine = 0.0, cosine = 0.0
  for point in points {
    (x, y) = (point.x - center.x, point.y - center.y)
    sine += 2.0 * x * y
    cosine += x * x - y * y
  }

  if sine.hypot(cosine) < 1e-6 { none } else { sine.atan2(cosine) / 2.0 }
}

// Returns a shape's spread, from each pixel's own distance to the line.
pub fn measured_spread(pixels: [Pixel]) -> F64 {
  center = plain_center(pixels)
  points = pixels.map(pixel => Point { x: F64(pixel.x), y: F64(pixel.y) })
  angle = best_angle(points, center) else 0.0
  (points.sum(point => turned(point, center, angle).1.powi(2)) / F64(points.size)).sqrt()
}

// Returns how far a point is from a shape's best-fitting line.
pub fn distance_from_line(point: Point, pixels: [Pixel]) -> F64 {
  center = plain_center(pixels)
  points = pixels.map(pixel => Point { x: F64(pixel.x), y: F64(pixel.y) })
  turned(point, center, best_angle(points, center) else 0.0).1.abs()
}
