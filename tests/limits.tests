// Worked examples of the limits that README.md gives, where the rules can mislead a caller.

import streaks { Bounds, Criteria, Finder, Finding, Pixel, Point, Rows, Settings, Shape }
import ./examples { level_streak, lit_where, only_shape, roomy }
import ./pictures { Picture, find }
import ./plain { replies }

fn is_in_disk(x: Int, y: Int, center: (Int, Int), radius: F64) -> Bool {
  F64((x - center.0).pow(2) + (y - center.1).pow(2)) <= radius * radius
}

fn star_at(center: (Int, Int)) -> Picture {
  lit_where(100, 20, (x, y) => is_in_disk(x, y, center, 4.5))
}

test "a star on the picture's edge is judged by the part that's inside" {
  cut = only_shape(star_at((50, -2)))
  expect cut.kind is :streak(_, _) and cut.pixel_count == 21 and cut.length == 8.0
  expect cut.bounds == Bounds { left: 46, top: 0, right: 54, bottom: 2 }

  whole = only_shape(star_at((50, 10)))
  expect whole.kind is :star and whole.pixel_count == 69
}

test "a shape's bounds say which edge it touches, and `finish` gives those on the last row" {
  (center, edge) = each(
    ((-2, 10), "left"),
    ((50, -2), "top"),
    ((101, 10), "right"),
    ((50, 21), "bottom"),
    ((5, 5), "none"),
    ((94, 14), "none"),
  )

  picture = star_at(center)
  Bounds { left, top, right, bottom } = only_shape(picture).bounds
  expect (left == 0, top == 0, right == 99, bottom == 19)
    == (edge == "left", edge == "top", edge == "right", edge == "bottom")

  var finder = Finder.new(roomy(picture))
  for row in picture { _ = finder.add_row(row) }
  expect finder.finish().size == Int(edge == "bottom")
}

fn rounded(point: Point) -> Text { "{point.x.to_fixed(2)}, {point.y.to_fixed(2)}" }

test "a streak that ends on a star has the whole shape's ends, or is a tangle at a lower limit" {
  alone = lit_where(120, 30, (x, y) => x <= 99 and 9 <= y <= 11)
  expect only_shape(alone, Criteria { max_streak_spread: each(1.0, 0.5) }).kind
    == level_streak(0.0, 99.0, 10.0)

  picture = lit_where(120, 30, (x, y) => alone[y][x] > 0 or is_in_disk(x, y, (100, 19), 8.0))
  shape = only_shape(picture)
  expect shape.pixel_count == 497
  expect shape.kind is :streak(a, b) and (rounded(a), rounded(b)) == ("0.00, 9.00", "108.00, 17.36")
  expect only_shape(picture, Criteria { max_streak_spread: 0.5 })
    == Shape { ..shape, kind: :tangle }
}

test "a thin streak that grazes stars is a tangle" {
  picture = lit_where(70, 21, (x, y) => {
    y == 10 or [(15, 7), (35, 13), (55, 7)].any(center => is_in_disk(x, y, center, 3.0))
  })

  shape = only_shape(picture)
  expect shape.kind is :tangle and shape.pixel_count == 154
}

test "a long, thin streak through one wide star is a tangle" {
  picture = lit_where(200, 11, (x, y) => y == 5 or is_in_disk(x, y, (100, 5), 5.5))
  expect only_shape(picture).kind is :tangle
}

test "streaks that cross at a shallow angle can pass as one" {
  for (degrees, is_caught) in [(10.0, false), (15.0, true)] {
    slope = (degrees / 2.0).to_radians().tan()
    shallow = lit_where(200, 41, (x, y) => {
      (F64(y - 20).abs() - slope * F64(x - 100).abs()).abs() <= 1.5
    })

    kind = only_shape(shallow).kind
    expect if is_caught { kind is :tangle } else { kind is :streak(_, _) }
  }
}

test "a short streak that crosses a much longer one passes as part of it" {
  uneven = lit_where(1000, 40, (x, y) => 19 <= y <= 21 or 499 <= x <= 501)
  expect only_shape(uneven).kind is :streak(_, _)
}

test "a short streak on a large star is a star" {
  on_a_star = lit_where(100, 65, (x, y) => 31 <= y <= 33 or is_in_disk(x, y, (50, 32), 32.5))
  expect only_shape(on_a_star).kind is :star
}

test "a slanted shape's length can be less than the distance between its end pixels" {
  picture = lit_where(5, 4, (x, y) => [(0, 0), (1, 1), (2, 2), (3, 2), (4, 3)].has((x, y)))
  shape = only_shape(picture)
  expect shape.kind is :star and shape.length.to_fixed(2) == "4.93"
  expect only_shape(picture, Criteria { min_streak_length: 4.9 }).kind is :streak(_, _)
}

test "a hot pixel in a star's middle isn't its peak, even if it's bridged" {
  picture: Picture = [[20, 20, 20], [20, 65535, 20], [20, 20, 20]]
  (max_bridge, pixel_count, bridged_count) = each((0, 8, 0), (1, 9, 1))
  settings = Settings { ..roomy(picture), bad_pixels: [Pixel { x: 1, y: 1 }], max_bridge }
  expect find(picture, settings).shapes is [star]
    and star.kind is :star
    and (star.pixel_count, star.bridged_count, star.peak) == (pixel_count, bridged_count, 20)

  dim = picture.map(row => row.map(value => if value == 20 { 5 } else { value }))
  expect all_findings(dim, settings).is_empty()
}

fn all_findings(picture: Picture, settings: Settings) -> List<Finding> {
  var finder = Finder.new(settings)
  replies(edit finder, picture).flat_map(reply => reply)
}

test "a full row loses its right side" {
  var picture = lit_where(100, 8, (x, y) => y == 6 and x >= 50)
  for x in [0, 2, 4] { picture[5][x] = 5 }
  settings = Settings { ..roomy(picture), max_runs: 2 }
  expect all_findings(picture, settings) == [Finding.incomplete(Rows { first: 5, last: 6 })]

  mirrored = picture.map(row => row.reversed())
  expect all_findings(mirrored, settings) is [:incomplete(rows), :shape(streak)]
    and rows == Rows { first: 5, last: 5 }
    and streak.kind == level_streak(0.0, 49.0, 6.0)
    and streak.pixel_count == 50
}

test "a dazzled camera sees one huge star" {
  row = List.filled(1280, u16(65535))
  var finder = Finder.new(roomy([row]))
  for _ in 0..960 { expect finder.add_row(row).is_empty() }
  expect finder.finish() is [:shape(star)]
    and star.kind is :star
    and star.pixel_count == 1_228_800
    and star.center == Point { x: 639.5, y: 479.5 }
    and star.length == 1279.0
    and star.peak == 65535
}

test "blinking debris comes as stars" {
  picture = lit_where(200, 3, (x, _) => x % 10 < 8)
  report = find(picture, Settings { ..roomy(picture), max_runs: 20 })
  expect report.incomplete.is_empty()
  expect report.shapes.all(shape => shape.kind is :star and shape.pixel_count == 24)
  expect report.shapes.map(shape => shape.center)
    == List.filled_by(20, i => Point { x: 3.5 + F64(10 * i), y: 1.0 })
}

test "a bridge can join two stars into a streak" {
  picture = lit_where(9, 3, (x, _) => x != 4)
  settings = Settings { ..roomy(picture), bad_columns: [4] }
  expect all_findings(picture, settings) is [:shape(left), :shape(right)]
    and [left, right].all(star => star.kind is :star and star.pixel_count == 12)

  joined = find(picture, Settings { ..settings, max_bridge: 1 }).sole_shape()
  expect joined.kind == level_streak(0.0, 8.0, 1.0)
  expect (joined.pixel_count, joined.bridged_count) == (27, 3)
}

test "a sliver that a bad column cuts off a star is a streak, unless it's bridged" {
  picture = lit_where(100, 100, (x, y) => is_in_disk(x, y, (50, 50), 4.5))
  settings = Settings { ..roomy(picture), bad_columns: [52] }
  expect all_findings(picture, settings) is [:shape(sliver), :shape(rest)]
    and sliver.kind is :streak(_, _)
    and (sliver.pixel_count, sliver.length) == (12, 6.0)
    and rest.kind is :star
    and rest.pixel_count == 48

  star = find(picture, Settings { ..settings, max_bridge: 1 }).sole_shape()
  expect star.kind is :star and (star.pixel_count, star.bridged_count) == (67, 7)
}

test "very short streaks that cross are a star" {
  arm = only_shape(lit_where(15, 15, (x, y) => -1 <= x - y <= 1))
  expect arm.kind is :streak(_, _) and arm.pixel_count == 43

  cross = only_shape(lit_where(15, 15, (x, y) => -1 <= x - y <= 1 or 13 <= x + y <= 15))
  expect cross.kind is :star and cross.pixel_count == 81
  expect cross.center == Point { x: 7.0, y: 7.0 }
}
