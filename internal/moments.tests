import random

expect exact_rows(1) == 165_140
expect exact_rows(4096) == 10_321
expect exact_rows(8192) == 8192
expect exact_rows(16_384) == 1024
expect exact_rows(max_side) == 0

// Sums a box a row at a time, both in floats and in wide integers.
fn box_sums(x0: Int, y0: Int, x1: Int, y1: Int) -> (Moments, WideMoments) {
  var floats = Moments.zero(), wide = WideMoments.zero()
  for y in y0..y1 {
    (start, end) = (i32(x0), i32(x1))
    edges = [start, start, start, start, end, end, end, end]
    floats = floats.plus(RowTerms.new(F64(y)).of_run(edges, end - start))
    wide.add(WideMoments.of_run(x0, x1, y))
  }

  (floats, wide)
}

test "floats are exact for the heaviest shapes that they're used for" {
  width = each(1, 4095, 8191, 8193, 70_001, 165_139)
  (rows, left) = (exact_rows(width), each(0, width / 3, width - 1))
  top = each(0, rows / 2, rows - 1)
  (floats, wide) = box_sums(left, top, width, rows)
  area = (width - left) * (rows - top)
  expect WideMoments.of(floats) == wide
  expect floats.from_corner(F64(area), F64(left), F64(top)) == wide.from_corner(area, left, top)
}

test "floats are exact for any box that they're used for, and so are wide sums" (seed: u64) {
  var rng = random.new(seed)
  width = rng.between(1, try rng.choice([100, 8192, 20_000, 165_140]))
  rows = exact_rows(width)
  (left, top) = (rng.below(width) >> rng.below(8), rng.below(rows) >> rng.below(8))
  (floats, wide) = box_sums(left, top, width, rows)
  expect WideMoments.of(floats) == box_integrals(left, top, width, rows)
  expect WideMoments.of(floats) == wide

  moved = floats.from_corner(F64((width - left) * (rows - top)), F64(left), F64(top))
  expect WideMoments.of(moved) == box_integrals(0, 0, width - left, rows - top)
}

// The integrals over a box, by calculus.
fn box_integrals(x0: Int, y0: Int, x1: Int, y1: Int) -> WideMoments {
  WideMoments {
    x: (x1.pow(2) - x0.pow(2)) * (y1 - y0),
    y: (x1 - x0) * (y1.pow(2) - y0.pow(2)),
    squares: (x1.pow(3) - x0.pow(3)) * (y1 - y0) - (x1 - x0) * (y1.pow(3) - y0.pow(3)),
    xy: (x1.pow(2) - x0.pow(2)) * (y1.pow(2) - y0.pow(2)),
    yy: (x1 - x0) * (y1.pow(3) - y0.pow(3)),
  }
}
