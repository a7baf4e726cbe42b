import ./blob { Blob, Row }
import ./limits { max_side }
import ./moments { WideMoments }

fn shape_of(blob: Blob, sums: WideMoments, bottom: Int) -> Shape {
  var batch = Batch.new(), found = [Finding.incomplete(Rows { first: 0, last: 0 })]
  batch.add(Ended { blob, wide_sums: sums, has_overflow: false })
  expect batch.describe(i32(bottom), :own_corner, Criteria {}, edit found) == 1
  :shape(shape) = found[0] else panic("it has no overflow")
  shape
}

// Describes a shape that has one run in each row, given as its start and end.
fn shape_at(left: Int, top: Int, rows: [(Int, Int)]) -> Shape {
  var blob = Blob.empty(), sums = WideMoments.zero()
  for y, (start, end) in rows {
    blob = blob.with_run(Row.new(i32(top + y)), i32(left + start), i32(left + end))
    sums.add(WideMoments.of_run(left + start, left + end, top + y))
  }

  shape_of(blob, sums, top + rows.size - 1)
}

test "a single pixel is its own center, and has no length" {
  shape = shape_at(7, 3, [(0, 1)])
  expect shape.center == Point { x: 7.0, y: 3.0 } and shape.length == 0.0
}

test "a line is measured between the centers of its end pixels" {
  expect shape_at(0, 0, [(0, 10), (0, 10)]).length.is_near(9.0, 1e-9)
  expect shape_at(0, 0, [(0, 1), (0, 1), (0, 1)]).length.is_near(2.0, 1e-9)
  expect shape_at(0, 0, [(0, 1), (1, 2), (2, 3)]).length.is_near(F64(8).sqrt(), 1e-9)
  expect shape_at(0, 0, [(2, 3), (1, 2), (0, 1)]).length.is_near(F64(8).sqrt(), 1e-9)
}

test "a small shape measures the same in every corner of the largest picture" {
  rows = [(0, 3), (1, 5), (4, 6), (5, 9)]
  (left, top) = (each(0, max_side - 9), each(0, max_side - 4))
  (near, far) = (shape_at(0, 0, rows), shape_at(left, top, rows))
  expect (far.length - near.length).abs() < 1e-5
  expect (far.center.x - F64(left) - near.center.x).abs() < 1e-5
  expect (far.center.y - F64(top) - near.center.y).abs() < 1e-5
}

test "a slanted streak right across the largest picture ends in its corners" {
  (height, stride) = (1024, max_side / 1024)
  stairs = List.filled_by(height, y => (y * stride, (y + 1) * stride))
  top = each(0, max_side - height)
  bottom = top + height - 1
  for (rows, left_y, right_y) in [(stairs, top, bottom), (stairs.reversed(), bottom, top)] {
    expect shape_at(0, top, rows).kind
      == :streak(Point { x: 0.0, y: F64(left_y) }, Point { x: F64(max_side - 1), y: F64(right_y) })
  }
}

test "the sums of the heaviest possible shape fit" {
  // The last row, added 2^30 times, outweighs a whole picture.
  var blob = Blob.empty().with_run(Row.new(max_side - 1), 0, max_side)
  var sums = WideMoments.of_run(0, max_side, max_side - 1)
  for _ in 0..30 {
    blob.absorb(blob)
    sums.add(sums)
  }

  shape = shape_of(blob, sums, max_side - 1)
  expect shape.pixel_count == 1 << 60 and shape.length == F64(max_side - 1)
}
