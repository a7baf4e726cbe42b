// Proves that within `exact_rows`, every number that moments.stet works out in floats is a whole
// one of at most 2^53. Floats hold those exactly, but the prover doesn't know that. So this follows
// the same steps in integers, and moments.tests compares the floats with integers.

import ./moments { is_small }
import ./picture { Place }
import ./region { Region }

spec fn fit(numbers: [Int]) -> Bool {
  every n in numbers { -(1 << 53) <= n <= 1 << 53 }
}

// The steps of `RowTerms.new` and `of_run`, for a run's edge at x, or for `yy`, a run of x pixels.
pub proof fn a_run_fits(width: Int, rows: Int, x: Int, y: Int) {
  spec twice_y = 2 * y + 1
  spec thrice_yy = 3 * y * y + 3 * y + 1

  require width >= 1, is_small(width, rows), 0 <= x <= width, 0 <= y < rows

  claim fit([twice_y, thrice_yy, x * x, x * x - thrice_yy, (x * x - thrice_yy) * x])
  claim fit([twice_y * x, twice_y * x * x, thrice_yy * x])

  term_is_small(width, rows, 1, y, 1, 3)
  term_is_small(width, rows, x, y, 3, 1)
  term_is_small(width, rows, x, y, 1, 3)
  term_is_small(width, rows, x, y, 2, 2)
}

// The moments of any set of pixels, so of each run and each blob, and the steps of `from_corner`.
pub proof fn a_shape_fits(width: Int, rows: Int, shape: Region, left: Int, top: Int) {
  spec area = shape.size()
  spec x = integral(shape, 2, 1)
  spec y = integral(shape, 1, 2)
  spec squares = integral(shape, 3, 1) - integral(shape, 1, 3)
  spec xy = integral(shape, 2, 2)
  spec yy = integral(shape, 1, 3)
  spec x_shift = 3 * left * (x - left * area)
  spec y_shift = 3 * top * (y - top * area)
  spec xy_shift = 2 * left * (y - 2 * top * area)

  require width >= 1, is_small(width, rows), shape.has_no_repeats(), left >= 0, top >= 0
  require every p in shape.places { left <= p.x < width and top <= p.y < rows }

  claim fit([x, y, squares, xy, yy])
  claim fit([2 * left * area, x - 2 * left * area, x - left * area])
  claim fit([2 * top * area, y - 2 * top * area, y - top * area])
  claim fit([x_shift, y_shift, squares - x_shift, squares - x_shift + y_shift, yy - y_shift])
  claim fit([xy_shift, 2 * top * x, xy - xy_shift, xy - xy_shift - 2 * top * x])

  integral_is_small(width, rows, shape, 2, 1)
  integral_is_small(width, rows, shape, 1, 2)
  integral_is_small(width, rows, shape, 3, 1)
  integral_is_small(width, rows, shape, 1, 3)
  integral_is_small(width, rows, shape, 2, 2)
  shifts_are_smaller(shape, left, top)
}

// The integral over the pixels of the function whose integral from (0, 0) to (x, y) is x^a y^b.
pub spec fn integral(shape: Region, a: Int, b: Int) -> Int {
  shape.places.sum(p => term(p.x, p.y, a, b))
}

spec fn term(x: Int, y: Int, a: Int, b: Int) -> Int { step(x, a) * step(y, b) }

spec fn step(n: Int, exponent: Int) -> Int {
  claim if n >= 0 { result >= 0 }

  raised(n + 1, exponent) - raised(n, exponent)
}

// For an exponent of 1, 2 or 3.
spec fn raised(n: Int, exponent: Int) -> Int {
  claim if n >= 0 { result >= 0 }

  if exponent == 1 { n } else if exponent == 2 { n * n } else { n * n * n }
}

proof fn products_grow(a: Int, larger_a: Int, b: Int, larger_b: Int) {
  require 0 <= a <= larger_a, 0 <= b <= larger_b
  claim 0 <= a * b <= larger_a * larger_b
}

proof fn powers_grow(n: Int, larger: Int, exponent: Int) {
  require 0 <= n <= larger
  claim raised(n, exponent) <= raised(larger, exponent)
}

proof fn picture_is_small(width: Int, rows: Int, a: Int, b: Int) {
  require width >= 1, is_small(width, rows), a >= 1, b >= 1, a + b <= 4
  claim raised(width, a) * raised(rows, b) <= 1 << 52

  side = max(width, rows)
  first = if a > 1 { width } else if b > 2 { rows } else { 1 }
  second = if b > 1 { rows } else if a > 2 { width } else { 1 }
  products_grow(first, side, second, side)
}

proof fn term_is_small(width: Int, rows: Int, x: Int, y: Int, a: Int, b: Int) {
  require width >= 1,
    is_small(width, rows),
    0 <= x <= width,
    0 <= y < rows,
    a >= 1,
    b >= 1,
    a + b <= 4
  claim 0 <= raised(x, a) * step(y, b) <= 1 << 52

  picture_is_small(width, rows, a, b)
  powers_grow(x, width, a)
  powers_grow(y + 1, rows, b)
}

proof fn integral_is_small(width: Int, rows: Int, shape: Region, a: Int, b: Int) {
  require width >= 1, is_small(width, rows), shape.has_no_repeats(), a >= 1, b >= 1, a + b <= 4
  require every p in shape.places { 0 <= p.x < width and 0 <= p.y < rows }
  claim 0 <= integral(shape, a, b) <= 1 << 52

  picture_is_small(width, rows, a, b)
  part_is_smaller(width, shape, 0, rows, a, b)
}

// The same over just the pixels that the camera sends before (x, y).
spec fn integral_before(shape: Region, x: Int, y: Int, a: Int, b: Int) -> Int {
  shape.places.sum(p => if p.y < y or p.y == y and p.x < x { term(p.x, p.y, a, b) } else { 0 })
}

proof fn part_is_smaller(width: Int, shape: Region, x: Int, y: Int, a: Int, b: Int) {
  require shape.has_no_repeats(), 0 <= x <= width, 0 <= y
  require every p in shape.places { 0 <= p.x < width and 0 <= p.y }
  decreases (y, x)
  claim integral_before(shape, x, y, a, b)
    <= raised(width, a) * raised(y, b) + raised(x, a) * step(y, b)

  if x > 0 {
    part_is_smaller(width, shape, x - 1, y, a, b)
    pixel_counts_once(shape, Place { x: x - 1, y }, a, b)
  } else {
    if y > 0 { part_is_smaller(width, shape, width, y - 1, a, b) }
  }
}

proof fn pixel_counts_once(shape: Region, pixel: Place, a: Int, b: Int) {
  spec added = integral_before(shape, pixel.x + 1, pixel.y, a, b)
    - integral_before(shape, pixel.x, pixel.y, a, b)

  require shape.has_no_repeats()
  decreases shape.size()

  claim added == if shape.places.has(pixel) { term(pixel.x, pixel.y, a, b) } else { 0 }

  if shape.size() > 0 {
    pixel_counts_once(Region { places: shape.places[1..] }, pixel, a, b)
  }
}

proof fn shifts_are_smaller(shape: Region, left: Int, top: Int) {
  spec area = shape.size()
  spec x = integral(shape, 2, 1)
  spec y = integral(shape, 1, 2)

  require left >= 0, top >= 0, every p in shape.places { left <= p.x and top <= p.y }
  decreases shape.size()

  claim 0 <= 2 * left * area <= x and 0 <= 3 * left * (x - left * area) <= integral(shape, 3, 1)
  claim 0 <= 2 * top * area <= y and 0 <= 3 * top * (y - top * area) <= integral(shape, 1, 3)
  claim 0 <= 2 * left * (y - 2 * top * area) <= integral(shape, 2, 2)
  claim 0 <= 2 * top * x <= integral(shape, 2, 2)

  if shape.size() > 0 {
    p = shape.places[0]
    rest = Region { places: shape.places[1..] }
    shifts_are_smaller(rest, left, top)
    pixel_shifts_are_smaller(p.x, p.y, left, top)
    pixel_shifts_are_smaller(p.y, p.x, top, 0)
    prove x == integral(rest, 2, 1) + 2 * p.x + 1
    prove y == integral(rest, 1, 2) + 2 * p.y + 1
    prove integral(shape, 3, 1) == integral(rest, 3, 1) + 3 * p.x * p.x + 3 * p.x + 1
    prove integral(shape, 1, 3) == integral(rest, 1, 3) + 3 * p.y * p.y + 3 * p.y + 1
    prove integral(shape, 2, 2) == integral(rest, 2, 2) + (2 * p.x + 1) * (2 * p.y + 1)
  }
}

proof fn pixel_shifts_are_smaller(x: Int, y: Int, left: Int, top: Int) {
  require 0 <= left <= x, 0 <= top <= y
  claim 0 <= 3 * left * (2 * x + 1 - left) <= 3 * x * x + 3 * x + 1
  claim 0 <= 2 * left * (2 * y + 1 - 2 * top) <= (2 * x + 1) * (2 * y + 1)
}
