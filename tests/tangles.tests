// Worked examples of what's a tangle and what's a streak. judging.tests has the generated ones.

import streaks { Bounds, Criteria, Finder, Point, Rows, Settings, Shape }
import ./examples { level_streak, lit_where, only_shape, roomy }
import ./pictures { Picture, Report, find }

fn limit(max_streak_spread: F64) -> Criteria { Criteria { max_streak_spread } }

fn crossing() -> Picture { lit_where(100, 50, (x, y) => y == x / 2 or y == 49 - x / 2) }

test "two streaks that cross aren't given as one streak" {
  expect only_shape(crossing()) == Shape {
    kind: :tangle,
    pixel_count: 200,
    bounds: Bounds { left: 0, top: 0, right: 99, bottom: 49 },
    center: Point { x: 49.5, y: 24.5 },
    length: 99.0,
    peak: 9,
  }

  alone = only_shape(lit_where(100, 50, (x, y) => y == x / 2))
  expect alone.kind is :streak(_, _) and alone.pixel_count == 100
}

test "the caller's limit decides between a streak and a tangle" {
  tangle = only_shape(crossing())
  expect only_shape(crossing(), limit(7.2)) == tangle
  expect only_shape(crossing(), limit(each(7.25, F64.max_value(), F64.infinity())))
    == Shape { ..tangle, kind: level_streak(0.0, 99.0, 24.5) }
}

test "a limit that's NaN or below 0 is refused" {
  settings = roomy(crossing())
  expect Finder.new(Settings { ..settings, criteria: limit(F64.nan()) }) fails :criterion_is_nan

  criteria = limit(each(-1.0, -1e-300, -F64.infinity()))
  expect Finder.new(Settings { ..settings, criteria }) fails :negative_spread_limit
}

test "a bar that's exactly at the limit is a streak, wherever it is" {
  (left, top) = each((0, 0), (1, 7), (4000, 4000))
  bar = lit_where(left + 20, 2, (x, _) => x >= left)
  picture = List.filled(top, List.filled(left + 20, u16(0))) + bar
  expect only_shape(picture, limit(0.25)).kind
    == level_streak(F64(left), F64(left + 19), F64(top) + 0.5)
  expect only_shape(picture, limit(0.24)).kind is :tangle
}

test "a streak that runs over a star keeps its ends" {
  shape = only_shape(lit_where(100, 15, (x, y) => 9 <= y <= 11 or 46 <= x <= 54 and y >= 6))
  expect shape.kind == level_streak(0.0, 99.0, 10.0) and shape.pixel_count == 354
}

test "the outline of a box is a tangle" {
  shape = only_shape(lit_where(30, 20, (x, y) => x is 0 | 29 or y is 0 | 19))
  expect shape.kind is :tangle and shape.pixel_count == 96
}

test "a limit of 0 leaves stars, specks and perfect lines as they are" {
  expect only_shape(lit_where(5, 4, (_, _) => true), limit(0.0)).kind is :star
  expect only_shape(lit_where(2, 2, (x, y) => x + y < 2), limit(0.0)).kind is :speck
  expect only_shape(lit_where(20, 1, (_, _) => true), limit(0.0)).kind is :streak(_, _)
  expect only_shape(lit_where(20, 20, (x, y) => x + y == 19), limit(0.0)).kind is :streak(_, _)
}

test "a tangle needs a bright pixel, and room in the workspace" {
  faint = crossing().map(row => row.map(value => min(value, 5)))
  expect find(faint, roomy(faint)) == Report {}
  expect find(crossing(), Settings { ..roomy(crossing()), max_runs: 1 })
    == Report { incomplete: [Rows { first: 0, last: 49 }] }
}
