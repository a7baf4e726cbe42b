// Joins a picture's rows, each a list of starts and ends. It returns the row after each shape's
// last, and its pixel count.
fn join_rows(rows: [List<(i32, i32)>]) -> List<(Int, Int)> {
  var joiner = Joiner.new(8, 4), finished = List<(Int, Int)>()
  for y, row in rows[..rows.size - 1] {
    for (start, end) in row {
      goes_on = rows[y + 1].any(below => below.0 <= end and start <= below.1)
      joiner.add(Run { start, end, has_bright: true, continues: goes_on })
    }

    joiner.join(i32(y), false, _ => {})
    joiner.each_ended(i32(y), (_, shape) => finished.push((y + 1, shape.blob.pixel_count)))
    joiner.end_row()
  }

  finished
}

test "runs touch at a corner, but not across a dark column" {
  expect join_rows([[(2, 4)], [(4, 5)], []]) == [(2, 3)]
  expect join_rows([[(2, 4)], [(1, 2)], []]) == [(2, 3)]
  expect join_rows([[(2, 4)], [(0, 1), (5, 8)], []]) == [(1, 2), (2, 1), (2, 3)]
}

test "the arms of a U become one shape, and an arch's legs stay one" {
  expect join_rows([[(0, 1), (4, 5)], [(0, 5)], []]) == [(2, 7)]
  expect join_rows([[(0, 5)], [(0, 1), (4, 5)], [(4, 5)], []]) == [(3, 8)]
}

test "a ring's pixels are counted once, and the dot inside it is apart" {
  sides: List<(i32, i32)> = [(0, 1), (4, 5)]
  dotted: List<(i32, i32)> = [(0, 1), (2, 3), (4, 5)]
  expect join_rows([[(0, 5)], sides, dotted, sides, [(0, 5)], []]) == [(3, 1), (5, 16)]
}
