import ./runs { Run, max_side }

// Describes a shape that has one run in each row, given as its start and end.
fn shape_at(left: Int, top: Int, rows: [(Int, Int)]) -> Shape {
  blobs = List.filled_by(rows.size, y => {
    run = Run { start: left + rows[y].0, end: left + rows[y].1, has_bright: true, continues: false }
    Blob.of_run(run, i32(top + y))
  })

  var whole = copy blobs[0]
  for part in blobs[1..] { whole.absorb(part) }
  describe(whole, Criteria {})
}

test "a single pixel is its own center, and has no length" {
  shape = shape_at(7, 3, [(0, 1)])
  expect shape.center == Point { x: 7.0, y: 3.0 } and shape.length == 0.0
}

test "a line is measured between the centers of its end pixels" {
  expect shape_at(0, 0, [(0, 10), (0, 10)]).length.is_near(9.0, 1e-9)
  expect shape_at(0, 0, [(0, 1), (0, 1), (0, 1)]).length.is_near(2.0, 1e-9)
  expect shape_at(0, 0, [(0, 1), (1, 2), (2, 3)]).length.is_near(F64(8).sqrt(), 1e-9)
  expect shape_at(0, 0, [(2, 3), (1, 2), (0, 1)]).length.is_near(F64(8).sqrt(), 1e-9)
}

test "a small shape measures the same in every corner of the largest picture" {
  rows = [(0, 3), (1, 5), (4, 6), (5, 9)]
  (left, top) = (each(0, max_side - 9), each(0, max_side - 4))
  (near, far) = (shape_at(0, 0, rows), shape_at(left, top, rows))
  expect (far.length - near.length).abs() < 1e-5
  expect (far.center.x - F64(left) - near.center.x).abs() < 1e-5
  expect (far.center.y - F64(top) - near.center.y).abs() < 1e-5
}

test "the sums of the heaviest possible shape fit" {
  // The last row, added 2^30 times, outweighs a whole picture.
  var blob =
    Blob.of_run(Run { start: 0, end: max_side, has_bright: true, continues: false }, max_side - 1)
  for _ in 0..30 { blob.absorb(blob) }
  shape = describe(blob, Criteria {})
  expect shape.pixel_count == 1 << 60 and shape.length == F64(max_side - 1)
}
