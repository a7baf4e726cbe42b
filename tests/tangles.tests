// Worked examples of what's a tangle and what's a streak. judging.tests has the generated ones.

import streaks { Bounds, Criteria, Finder, Kind, Point, Settings, Shape }
import ./pictures { Picture, find }

fn picture_of(width: Size, height: Size, is_lit: fn(Int, Int) -> Bool) -> Picture {
  List.filled_by(height, y => List.filled_by(width, x => if is_lit(x, y) { u16(9) } else { 0 }))
}

fn roomy(picture: Picture) -> Settings {
  Settings { width: picture[0].size, faint: 3, bright: 8, max_runs: 4 }
}

fn only_shape(picture: Picture, criteria: Criteria = Criteria {}) -> Shape {
  report = find(picture, Settings { ..roomy(picture), criteria })
  expect report.shapes.size == 1 and report.incomplete.is_empty()
  report.shapes[0]
}

fn limit(max_streak_spread: F64) -> Criteria { Criteria { max_streak_spread } }

fn level_streak(left: F64, right: F64, y: F64) -> Kind {
  :streak(Point { x: left, y }, Point { x: right, y })
}

fn crossing() -> Picture { picture_of(100, 50, (x, y) => y == x / 2 or y == 49 - x / 2) }

test "two streaks that cross aren't given as one streak" {
  expect only_shape(crossing()) == Shape {
    kind: :tangle,
    pixel_count: 200,
    bounds: Bounds { left: 0, top: 0, right: 99, bottom: 49 },
    center: Point { x: 49.5, y: 24.5 },
    length: 99.0,
  }

  alone = only_shape(picture_of(100, 50, (x, y) => y == x / 2))
  expect alone.kind is :streak(_, _) and alone.pixel_count == 100
}

test "the caller's limit decides between a streak and a tangle" {
  tangle = only_shape(crossing())
  expect only_shape(crossing(), limit(7.2)) == tangle
  expect only_shape(crossing(), limit(each(7.25, F64.max_value(), F64.infinity())))
    == Shape { ..tangle, kind: level_streak(0.0, 99.0, 24.5) }
}

test "a limit that's NaN or below 0 is refused" {
  settings = roomy(crossing())
  expect Finder.new(Settings { ..settings, criteria: limit(F64.nan()) }) fails :criterion_is_nan

  criteria = limit(each(-1.0, -1e-300, -F64.infinity()))
  expect Finder.new(Settings { ..settings, criteria }) fails :negative_spread_limit
}
