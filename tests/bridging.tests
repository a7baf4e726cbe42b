// Examples of which gaps are bridged, and of what the caller then gets.

import streaks { Bounds, Finder, Finding, Pixel, Point, Settings }
import ./examples { level_streak, lit_where }
import ./pictures { Picture, feed, find }
import ./plain { replies }

// What the camera sends for a bad pixel.
const hot: u16 = 65535

fn sensor(width: Int, take bad_columns: List<Int>, max_bridge: Int = 1) -> Settings {
  Settings { width, faint: 3, bright: 8, max_runs: width, bad_columns, max_bridge }
}

fn all_lit(width: Size, height: Size) -> Picture { lit_where(width, height, (_, _) => true) }

fn summary(finding: Finding) -> Text {
  match finding {
    :incomplete(rows) => "rows {rows.first} to {rows.last}"
    :shape(shape) => {
      kind = match shape.kind {
        :star => "star"
        :streak(_, _) => "streak"
        :speck => "speck"
        :tangle => "tangle"
      }

      "{kind} of {shape.pixel_count}, {shape.bridged_count} bridged"
    }
  }
}

// Sums up all of a picture's findings, in the order that they came.
fn told(picture: Picture, settings: Settings) -> Text {
  var finder = Finder.new(settings)
  replies(edit finder, picture).flat_map(reply => reply.map(summary)).join("; ")
}

test "a streak across a bad column is whole, whatever the camera sends there" {
  var picture = all_lit(40, 3), finder = Finder.new(sensor(40, [20]))
  sent: u16 = each(0, 9, hot)
  for edit row in picture { row[20] = sent }
  for _ in 0..2 {
    report = feed(edit finder, picture)
    expect report.incomplete.is_empty()
    expect report.shapes is [shape]
      and (shape.pixel_count, shape.bridged_count) == (120, 3)
      and shape.kind == level_streak(0.0, 39.0, 1.0)
  }

  expect told(picture, sensor(40, [20], 0)) == "streak of 60, 0 bridged; streak of 57, 0 bridged"
}

test "bad columns and bad pixels share a gap, and one that's named twice counts once" {
  bad_pixels = [64, 65, 64].map(x => Pixel { x, y: 0 })
  settings = Settings { ..sensor(200, [63, 65], 2), bad_pixels }
  expect told(all_lit(200, 1), settings) == "streak of 63, 0 bridged; streak of 134, 0 bridged"

  max_bridge = each(3, Int.max_value())
  expect told(all_lit(200, 1), Settings { ..settings, max_bridge }) == "streak of 200, 3 bridged"
}

test "a bridged pixel is never bright, but joins a faint part to a bright one" {
  expect told([[5, 5, 5, hot, 5, 5, 5]], sensor(7, [3])) == ""

  picture: Picture = [[9, 5, 5, hot, 5, 5, 5]]
  expect told(picture, sensor(7, [3])) == "streak of 7, 1 bridged"
  expect find(picture, sensor(7, [3])).shapes[0].kind == level_streak(0.0, 6.0, 0.0)
  expect told(picture, sensor(7, [3], 0)) == "speck of 3, 0 bridged"
}

test "a gap isn't bridged unless its own row is lit on both sides of it" {
  expect told(all_lit(10, 2), sensor(10, [0, 9], 5)) == "streak of 16, 0 bridged"
  expect told([[9, hot, 2, 9]], sensor(4, [1], 5)) == "speck of 1, 0 bridged; speck of 1, 0 bridged"

  halves = "streak of 10, 0 bridged; streak of 10, 0 bridged"
  expect told(lit_where(21, 21, (x, y) => x == y), sensor(21, [10], 5)) == halves

  one_bad_pixel = Settings { ..sensor(3, [], 5), bad_pixels: [Pixel { x: 1, y: 10 }] }
  expect told(lit_where(3, 21, (x, _) => x == 1), one_bad_pixel) == halves
}

test "stars and tangles are bridged too" {
  expect told(all_lit(5, 5), sensor(5, [2])) == "star of 25, 5 bridged"
  expect find(all_lit(5, 5), sensor(5, [2])).shapes[0].center == Point { x: 2.0, y: 2.0 }

  box = lit_where(30, 20, (x, y) => x is 0 | 29 or y is 0 | 19)
  expect told(box, sensor(30, [10, 20])) == "tangle of 96, 4 bridged"
}

test "runs are counted after bridging" {
  picture: Picture = [[9, hot, 9, hot, 9, 0, 9]]
  expect told(picture, Settings { ..sensor(7, [1, 3]), max_runs: 2 })
    == "star of 5, 2 bridged; speck of 1, 0 bridged"
  expect told(picture, Settings { ..sensor(7, [1, 3]), max_runs: 1 })
    == "star of 5, 2 bridged; rows 0 to 0"
  expect told(picture, Settings { ..sensor(7, [1, 3], 0), max_runs: 2 })
    == "speck of 1, 0 bridged; speck of 1, 0 bridged; rows 0 to 0"
}

test "parts that a bridge joins come once, when the last of them has ended" {
  picture = lit_where(3, 12, (x, y) => x == 0 and y <= 1 or x == 2 and y <= 9)
  var finder = Finder.new(sensor(3, [1]))
  joined = replies(edit finder, picture)
  expect joined.sum(reply => reply.size) == 1
  expect joined[10].map(summary) == ["streak of 14, 2 bridged"]
  expect joined[10] is [:shape(shape)]
    and shape.bounds == Bounds { left: 0, top: 0, right: 2, bottom: 9 }

  finder = Finder.new(sensor(3, [1], 0))
  apart = replies(edit finder, picture)
  expect apart.sum(reply => reply.size) == 2
  expect apart[2].map(summary) == ["speck of 2, 0 bridged"]
  expect apart[10].map(summary) == ["streak of 10, 0 bridged"]
}
