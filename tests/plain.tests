// A plain version of the finder, which holds the whole picture and looks at one pixel at a time.
// It calls nothing of the package's, and the real one has to agree with it to the last bit.

import streaks { Bounds, Criteria, Finder, Finding, Kind, Pixel, Point, Rows, Settings, Shape }
import ./pictures { Picture, bad_map, flood, has_good_bright_pixel, lit_pixels, plain_outline }

// What each call returns: a list for each row, and then one for `finish`.
pub type Replies = List<List<Finding>>

pub fn replies(edit finder: Finder, picture: Picture) -> Replies {
  var all = Replies()
  for row in picture { all.push(finder.add_row(row).list()) }
  all.push(finder.finish().list())
  all
}

// The picture's first row is numbered `top`, which doesn't apply to the bad pixels.
pub fn plain_replies(picture: Picture, settings: Settings, top: Int = 0) -> Replies {
  bad = bad_map(picture, settings)
  var waiting = lit_pixels(picture, settings), given_up = List<Int>()
  for edit row in waiting {
    given_up.push(give_up_extra_runs(edit row, settings.max_runs))
  }

  // Going upward, a shape is first met at the leftmost pixel of its last row.
  var all = List.filled(picture.size + 1, List<Finding>())
  for y in reverse 0..picture.size {
    for x in 0..settings.width {
      if not waiting[y][x] { continue }
      pixels = flood(edit waiting, Pixel { x, y })
      placed = pixels.map(pixel => Pixel { x: pixel.x, y: pixel.y + top })
      if pixels.any(pixel => pixel.x >= given_up[pixel.y]) {
        all[y + 1].push(:incomplete(Rows { first: plain_outline(placed).1, last: y + top }))
      } else if has_good_bright_pixel(pixels, picture, bad, settings) {
        bridged_count = pixels.count(pixel => bad[pixel.y][pixel.x])
        good = pixels.filter(pixel => not bad[pixel.y][pixel.x])
        peak = good.map(pixel => picture[pixel.y][pixel.x]).max() else panic("one is bright")
        all[y + 1].push(:shape(plain_shape(placed, bridged_count, peak, settings.criteria)))
      }
    }
  }

  all
}

// Lights the row from the first run that doesn't fit, and returns that column, or else the width.
fn give_up_extra_runs(edit row: [Bool], max_runs: Int) -> Int {
  var count = 0
  for x in 0..row.size {
    if row[x] and (x == 0 or not row[x - 1]) { count += 1 }
    if count > max_runs {
      row[x..].fill(true)
      return x
    }
  }

  row.size
}

fn plain_shape(pixels: [Pixel], bridged_count: Int, peak: u16, criteria: Criteria) -> Shape {
  (left, top, right, bottom, pixel_count) = plain_outline(pixels)
  (center, dx, dy) = plain_axis(pixels, left, top)

  tangent = 0.41421356237309503
  (per_x, per_y) = if dy.abs() <= tangent * dx.abs() {
    (1, 0)
  } else if dx.abs() <= tangent * dy.abs() {
    (0, 1)
  } else if dx * dy > 0.0 {
    (1, 1)
  } else {
    (1, -1)
  }

  reach = pixels.map(pixel => per_x * pixel.x + per_y * pixel.y).sorted()
  middle = F64(per_x) * center.x + F64(per_y) * center.y
  ends = [reach[0], reach[reach.size - 1]].map(end => {
    steps = (F64(end) - middle) / (F64(per_x) * dx + F64(per_y) * dy)
    Point {
      x: (center.x + steps * dx).clamp(F64(left), F64(right)),
      y: (center.y + steps * dy).clamp(F64(top), F64(bottom)),
    }
  })

  (a, b) = (ends[0], ends[1])
  length = ((b.x - a.x) * (b.x - a.x) + (b.y - a.y) * (b.y - a.y)).sqrt()
  longest = length + 1e-5
  is_long_and_thin = longest >= criteria.min_streak_length
    and (longest + 1.0) * (longest + 1.0) / F64(pixel_count) >= criteria.min_streak_elongation
  kind: Kind = if is_long_and_thin {
    allowed = criteria.max_streak_spread * F64(pixel_count) / (length + 1.0)
    if plain_spread(pixels, center, dx, dy) - 1e-5 > allowed { :tangle } else { :streak(a, b) }
  } else if pixel_count >= criteria.min_star_pixels {
    :star
  } else {
    :speck
  }

  Shape {
    kind,
    pixel_count,
    bounds: Bounds { left, top, right, bottom },
    center,
    length,
    bridged_count,
    peak,
  }
}

// Returns the root mean square of the pixels' distances from the axis.
fn plain_spread(pixels: [Pixel], center: Point, dx: F64, dy: F64) -> F64 {
  distances = pixels.map(pixel => {
    ((F64(pixel.y) - center.y) * dx - (F64(pixel.x) - center.x) * dy) / dx.hypot(dy)
  })

  (distances.sum(distance => distance * distance) / F64(pixels.size)).sqrt()
}

// Returns the center, and the direction of the long axis.
fn plain_axis(pixels: [Pixel], left: Int, top: Int) -> (Point, F64, F64) {
  var sum_x = 0, sum_y = 0, squares = 0, products = 0
  for pixel in pixels {
    (x, y) = (pixel.x - left, pixel.y - top)
    sum_x += 2 * x + 1
    sum_y += 2 * y + 1
    squares += 3 * x * (x + 1) - 3 * y * (y + 1)
    products += (2 * x + 1) * (2 * y + 1)
  }

  area = F64(pixels.size)
  (mean_x, mean_y) = (F64(sum_x) / (2.0 * area), F64(sum_y) / (2.0 * area))
  center = Point { x: F64(left) + (mean_x - 0.5), y: F64(top) + (mean_y - 0.5) }
  excess = (F64(squares) / (3.0 * area) - (mean_x * mean_x - mean_y * mean_y)) / 2.0
  covariance = F64(products) / (4.0 * area) - mean_x * mean_y
  half_difference = (excess * excess + covariance * covariance).sqrt()
  if half_difference == 0.0 { return (center, 1.0, 0.0) }
  if excess >= 0.0 { return (center, half_difference + excess, covariance) }
  (center, covariance, half_difference - excess)
}
