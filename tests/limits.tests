// Worked examples of the limits that README.md gives, where the rules can mislead a caller.

import streaks { Bounds, Criteria, Finder, Settings, Shape }
import ./pictures { Picture, find, lit_where }

fn roomy(picture: Picture) -> Settings {
  Settings { width: picture[0].size, faint: 3, bright: 8, max_runs: 8 }
}

fn only_shape(picture: Picture, criteria: Criteria = Criteria {}) -> Shape {
  report = find(picture, Settings { ..roomy(picture), criteria })
  expect report.shapes.size == 1 and report.incomplete.is_empty()
  report.shapes[0]
}

fn is_in_disk(x: Int, y: Int, center: (Int, Int), radius: F64) -> Bool {
  F64((x - center.0).pow(2) + (y - center.1).pow(2)) <= radius * radius
}

fn star_at(center: (Int, Int)) -> Picture {
  lit_where(100, 20, (x, y) => is_in_disk(x, y, center, 4.5))
}

test "a star on the picture's edge is judged by the part that's inside" {
  cut = only_shape(star_at((50, -2)))
  expect cut.kind is :streak(_, _) and cut.pixel_count == 21 and cut.length == 8.0
  expect cut.bounds == Bounds { left: 46, top: 0, right: 54, bottom: 2 }

  whole = only_shape(star_at((50, 10)))
  expect whole.kind is :star and whole.pixel_count == 69
}

test "a shape's bounds say which edge it touches, and `finish` gives those on the last row" {
  (center, edge) = each(
    ((-2, 10), "left"),
    ((50, -2), "top"),
    ((101, 10), "right"),
    ((50, 21), "bottom"),
    ((5, 5), "none"),
    ((94, 14), "none"),
  )

  picture = star_at(center)
  Bounds { left, top, right, bottom } = only_shape(picture).bounds
  expect (left == 0, top == 0, right == 99, bottom == 19)
    == (edge == "left", edge == "top", edge == "right", edge == "bottom")

  var finder = Finder.new(roomy(picture))
  for row in picture { _ = finder.add_row(row) }
  expect finder.finish().size == Int(edge == "bottom")
}
