// Measures the shapes that have ended, and writes a finding for each.
//
// One shape takes a long chain of divisions and square roots, with choices that can't be predicted.
// So a row's shapes are measured side by side, one in each lane of a vector.

import ./blob { RowNumber, by_x_minus_y, by_x_plus_y, by_x, by_y, negated, reach_size }
import ./ended { Ended }
import ./growth
import ./kinds { Criteria, Kind, Measures, Point, kind_of }
import ./moments { Moments, Origin, WideMoments }
import ./picture { Picture }
import ./region { Region }
import ./spread { spread_of }

// The smallest box that holds a shape. All four sides are included.
pub data Bounds { left: Int, top: Int, right: Int, bottom: Int }

pub data Shape {
  kind: Kind,
  pixel_count: Int,
  bounds: Bounds,
  // The mean of its pixels' positions.
  center: Point,
  // The distance between its ends. Those are near the centers of its outermost pixels (NOTES.md
  // says how near), so a single pixel's length is 0.
  length: F64,
  // How many of its pixels are bad ones that were bridged, and so only guessed to be lit.
  bridged_count: Int = 0,
  // The highest value that the camera sent for any of its pixels, apart from bridged ones.
  peak: u16 = 0,
}

// Some of a picture's rows, including the first and the last.
pub data Rows { first: Int, last: Int }

// `incomplete` says that the workspace filled, and that shapes within those rows may be missing.
// The shapes that are reported there are still exact. Two such ranges can overlap.
pub type Finding = shape(Shape) | incomplete(Rows)

// Whether there's one finding for each shape whose last row is y, if it's bright or was partly
// given up, and no other. `shapes` has the pixels of each finding.
pub spec fn tell_all(findings: [Finding], shapes: [Region], seen: Picture, y: Int) -> Bool {
  growth.are_all_that_end(shapes, seen, y)
    and findings.size == shapes.size
    and every i, shape in shapes { tells_of(findings[i], shape, seen) }
}

// Whether this is the finding for a shape with these pixels.
pub spec fn tells_of(finding: Finding, pixels: Region, seen: Picture) -> Bool {
  opaque

  is_lost = pixels.has_mark(seen, :given_up)
  match finding {
    :shape(shape) => not is_lost and outlines(shape, pixels, seen)
    :incomplete(rows) => is_lost and pixels.has_top(rows.first) and pixels.has_bottom(rows.last)
  }
}

// Whether it has the counts, the peak and the bounds of these pixels.
pub spec fn outlines(shape: Shape, pixels: Region, picture: Picture) -> Bool {
  shape.pixel_count == pixels.size()
    and shape.bridged_count == pixels.bridged_count(picture)
    and pixels.has_peak(picture, shape.peak)
    and pixels.has_left(shape.bounds.left)
    and pixels.has_top(shape.bounds.top)
    and pixels.has_right(shape.bounds.right)
    and pixels.has_bottom(shape.bounds.bottom)
}

const lanes = 8

type Lane = Int where 0 <= it < lanes
type LaneCount = Int where 0 <= it <= lanes
type Floats = [F64; lanes]

// Each sum is a vector of its own, because a loop over an array of `Moments` isn't vectorized.
data MomentLanes {
  x: Floats = [0.0; lanes],
  y: Floats = [0.0; lanes],
  squares: Floats = [0.0; lanes],
  xy: Floats = [0.0; lanes],
  yy: Floats = [0.0; lanes],
}

inline fn MomentLanes.get(self, lane: Lane) -> Moments {
  Moments.new(@x[lane], @y[lane], @squares[lane], @xy[lane], @yy[lane])
}

inline fn MomentLanes.set(edit self, lane: Lane, sums: Moments) {
  @x[lane] = sums.x()
  @y[lane] = sums.y()
  @squares[lane] = sums.squares()
  @xy[lane] = sums.xy()
  @yy[lane] = sums.yy()
}

// The blobs that are waiting to be measured. The lanes from `size` on hold leftovers.
pub type Batch {
  pub readonly size: LaneCount = 0,
  pixel_counts: [Int; lanes] = [1; lanes],
  bridged_counts: [Int; lanes] = [0; lanes],
  peaks: [u16; lanes] = [0; lanes],
  sums: MomentLanes = MomentLanes {},
  // These are leftovers unless the shape has wide sums.
  wide_sums: [WideMoments; lanes] = [WideMoments.zero(); lanes],
  reach: [[i32; lanes]; reach_size - 1] = [[0; lanes]; reach_size - 1],
  has_overflow: [Bool; lanes] = [false; lanes],
}

// The whole numbers in a lane.
pub spec data Outline {
  pixel_count: Int,
  bridged_count: Int,
  peak: u16,
  left: Int,
  top: Int,
  right: Int,
  has_overflow: Bool,
}

pub spec fn Batch.outline(self, lane: Int) -> Outline {
  require 0 <= lane < lanes

  Outline {
    pixel_count: @pixel_counts[lane],
    bridged_count: @bridged_counts[lane],
    peak: @peaks[lane],
    left: @reach[by_x][lane],
    top: @reach[by_y][lane],
    right: -@reach[by_x + negated][lane],
    has_overflow: @has_overflow[lane],
  }
}

pub spec fn Outline.is_of(self, pixels: Region, bridged_count: Int, has_overflow: Bool) -> Bool {
  @has_overflow == has_overflow
    and @pixel_count == pixels.size()
    and @bridged_count == bridged_count
    and pixels.has_left(@left)
    and pixels.has_top(@top)
    and pixels.has_right(@right)
}

pub spec fn Outline.is_told_by(self, finding: Finding, bottom: Int) -> Bool {
  match finding {
    :incomplete(rows) => @has_overflow and rows.first == @top and rows.last == bottom
    :shape(shape) => {
      Bounds { left, top, right, bottom: last } = shape.bounds
      not @has_overflow
        and shape.pixel_count == @pixel_count
        and shape.bridged_count == @bridged_count
        and shape.peak == @peak
        and left == @left
        and top == @top
        and right == @right
        and last == bottom
    }
  }
}

pub fn Batch.new() -> Batch { Batch {} }

pub inline fn Batch.is_empty(self) -> Bool { @size == 0 }

pub inline fn Batch.is_full(self) -> Bool { @size == lanes }

pub inline fn Batch.add(edit self, shape: Ended) {
  require @size < lanes
  proved require shape.blob.pixels.size() > 0
  proved require if shape.wide_sums is some(sums) { sums.weight() <= moments.max_weight }
  claim @size == old @size + 1
  claim every lane in 0..old @size { @outline(lane) == (old self).outline(lane) }
  claim @outline(old @size).peak == shape.blob.peak
  claim @outline(old @size).is_of(shape.blob.pixels, shape.blob.bridged_count, shape.has_overflow)

  (lane, blob) = (@size, shape.blob)
  @pixel_counts[lane] = blob.pixel_count
  @bridged_counts[lane] = blob.bridged_count
  @peaks[lane] = blob.peak
  @sums.set(lane, shape.float_sums())
  if shape.wide_sums is some(wide) { @wide_sums[lane] = wide }
  for k in 0..reach_size - 1 { @reach[k][lane] = blob.reach[k] }
  @has_overflow[lane] = shape.has_overflow
  @size = lane + 1
}

// Empties the batch into `found`, from position `at` on, and returns the position after the last.
// All of its shapes end in the row `bottom`, and their float sums are measured from `origin`.
pub simd fn Batch.describe(
  edit self,
  bottom: RowNumber,
  origin: Origin,
  criteria: Criteria,
  edit found: [Finding],
  at: Size = 0,
) -> Size {
  proved require at + @size <= found.size
  claim result == at + old @size and @size == 0
  claim every i in 0..at { identical(found[i], (old found)[i]) }
  claim every i in at..result { (old self).outline(i - at).is_told_by(found[i], bottom) }

  lines = @measure(bottom, origin)
  count = replace(edit @size, 0)
  for k, edit finding in found[at..at + count] {
    bounds = Bounds {
      left: @reach[by_x][k],
      top: @reach[by_y][k],
      right: -Int(@reach[by_x + negated][k]),
      bottom,
    }

    if @has_overflow[k] {
      finding = :incomplete(Rows { first: bounds.top, last: bottom })
      continue
    }

    (pixel_count, length) = (@pixel_counts[k], lines.lengths[k])
    measures = Measures { pixel_count, length, ends: lines.ends(k) }
    finding = :shape(Shape {
      kind: kind_of(measures, criteria, () => @spread(k, origin)),
      pixel_count,
      bounds,
      center: lines.center(k),
      length,
      bridged_count: @bridged_counts[k],
      peak: @peaks[k],
    })
  }

  at + count
}

// Each lane's center and two ends, in that order, and the distance between the ends. They're plain
// arrays because with a record for each point, `describe` gets no version for AVX-512.
data Lines { xs: [Floats; 3], ys: [Floats; 3], lengths: Floats }

inline fn Lines.center(self, lane: Lane) -> Point { Point { x: @xs[0][lane], y: @ys[0][lane] } }

inline fn Lines.ends(self, lane: Lane) -> (Point, Point) {
  (Point { x: @xs[1][lane], y: @ys[1][lane] }, Point { x: @xs[2][lane], y: @ys[2][lane] })
}

inline fn Batch.measure(self, bottom: RowNumber, origin: Origin) -> Lines {
  var xs = [[0.0; lanes]; 3], ys = [[0.0; lanes]; 3], lengths = [0.0; lanes]
  for k in 0..lanes {
    area = F64(@pixel_counts[k])
    extent = @extent(k, bottom)
    (left, top) = (extent.columns.first, extent.rows.first)
    (shift_x, shift_y) = if origin is :picture_corner { (left, top) } else { (0.0, 0.0) }
    axis = axis_of(@sums.get(k).from_corner(area, shift_x, shift_y), area, left, top)
    (a, b) = ends(extent, axis)
    (xs[0][k], xs[1][k], xs[2][k]) = (axis.center.x, a.x, b.x)
    (ys[0][k], ys[1][k], ys[2][k]) = (axis.center.y, a.y, b.y)
    lengths[k] = ((b.x - a.x) * (b.x - a.x) + (b.y - a.y) * (b.y - a.y)).sqrt()
  }

  Lines { xs, ys, lengths }
}

// A spread needs exact sums. The floats are exact unless they were rounded from wide ones.
fn Batch.spread(self, lane: Lane, origin: Origin) -> F64 {
  exact = match origin {
    :picture_corner => WideMoments.of(@sums.get(lane))
    :own_corner => @wide_sums[lane]
  }

  spread_of(exact, @pixel_counts[lane])
}

// The first and last of some columns, rows or diagonals.
data Span { first: F64, last: F64 }

// The diagonals are numbered by x + y and by x - y.
data Extent { columns: Span, rows: Span, x_plus_y: Span, x_minus_y: Span }

inline fn Batch.extent(self, lane: Lane, bottom: RowNumber) -> Extent {
  Extent {
    columns: @span(lane, by_x),
    rows: Span { first: F64(@reach[by_y][lane]), last: F64(bottom) },
    x_plus_y: @span(lane, by_x_plus_y),
    x_minus_y: @span(lane, by_x_minus_y),
  }
}

// Subtracting from 0 never gives -0, which negating would.
inline fn Batch.span(self, lane: Lane, by: Size) -> Span {
  Span { first: F64(@reach[by][lane]), last: 0.0 - F64(@reach[by + negated][lane]) }
}

// A line through `center` that goes `dx` across for every `dy` down. Those aren't both 0.
data Axis { center: Point, dx: F64, dy: F64 }

// Returns the line that the shape's pixels lie closest to. The sums are from the shape's own
// corner.
inline fn axis_of(sums: Moments, area: F64, left: F64, top: F64) -> Axis {
  (mean_x, mean_y) = (sums.x() / (2.0 * area), sums.y() / (2.0 * area))
  center = Point { x: left + (mean_x - 0.5), y: top + (mean_y - 0.5) }

  // The axis is the larger eigenvector of the covariance matrix. Of its two forms, we take the one
  // that doesn't subtract nearly equal numbers. A shape with no long axis gets a level one.
  // `half_difference` is half the difference between the two eigenvalues.
  excess = (sums.squares() / (3.0 * area) - (mean_x * mean_x - mean_y * mean_y)) / 2.0
  covariance = sums.xy() / (4.0 * area) - mean_x * mean_y
  half_difference = (excess * excess + covariance * covariance).sqrt()
  larger = if half_difference == 0.0 { 1.0 } else { half_difference + excess.abs() }
  (dx, dy) = if excess >= 0.0 { (larger, covariance) } else { (covariance, larger) }
  Axis { center, dx, dy }
}

// The tangent of 22.5 degrees, which is halfway from a row or a column to a diagonal.
const halfway_slope = 0.41421356237309503

// Returns the points where the axis leaves the shape. The blob knows how far it reaches in four
// directions, and we use the one that's nearest the axis. The moments alone would cut short a
// streak that's thicker in the middle, as when it crosses a star.
inline fn ends(extent: Extent, axis: Axis) -> (Point, Point) {
  (reach, per_x, per_y) = if axis.dy.abs() <= halfway_slope * axis.dx.abs() {
    (extent.columns, 1.0, 0.0)
  } else if axis.dx.abs() <= halfway_slope * axis.dy.abs() {
    (extent.rows, 0.0, 1.0)
  } else if axis.dx * axis.dy > 0.0 {
    (extent.x_plus_y, 1.0, 1.0)
  } else {
    (extent.x_minus_y, 1.0, -1.0)
  }

  middle = per_x * axis.center.x + per_y * axis.center.y
  step = per_x * axis.dx + per_y * axis.dy
  (
    point_along(extent, axis, (reach.first - middle) / step),
    point_along(extent, axis, (reach.last - middle) / step),
  )
}

// A bent shape's axis can leave its box by a side, so the point is brought back inside.
inline fn point_along(extent: Extent, axis: Axis, steps: F64) -> Point {
  Point {
    x: within(extent.columns, axis.center.x + steps * axis.dx),
    y: within(extent.rows, axis.center.y + steps * axis.dy),
  }
}

inline fn within(span: Span, position: F64) -> F64 {
  raised = if position < span.first { span.first } else { position }
  if raised > span.last { span.last } else { raised }
}
