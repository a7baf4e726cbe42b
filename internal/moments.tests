expect exact_rows(1) == 165_140
expect exact_rows(4096) == 10_321
expect exact_rows(8192) == 8192
expect exact_rows(16_384) == 1024
expect exact_rows(1 << 30) == 0

test "floats are exact for the heaviest shapes that they're used for" {
  width = each(1, 4095, 8191, 8193, 70_001, 165_139)
  (rows, left) = (exact_rows(width), each(0, width / 3, width - 1))
  top = each(0, rows / 2, rows - 1)
  var floats: Moments = [0.0; 4], wide = WideMoments.of([0.0; 4])
  for y in top..rows {
    (start, end) = (i32(left), i32(width))
    added = RowTerms.new(F64(y)).of_run([start, start, start, start, end, end, end, end])
    for k in 0..4 { floats[k] += added[k] }
    wide.add(WideMoments.of_run(left, width, y))
  }

  area = (width - left) * (rows - top)
  expect WideMoments.of(floats) == wide
  expect from_corner(floats, F64(area), F64(left), F64(top)) == wide.from_corner(area, left, top)
}
