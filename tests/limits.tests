// Worked examples of the limits that README.md gives, where the rules can mislead a caller.

import streaks { Bounds, Criteria, Finder, Pixel, Point, Settings, Shape }
import ./examples { level_streak, lit_where, only_shape, roomy }
import ./pictures { Picture, find }

fn is_in_disk(x: Int, y: Int, center: (Int, Int), radius: F64) -> Bool {
  F64((x - center.0).pow(2) + (y - center.1).pow(2)) <= radius * radius
}

fn star_at(center: (Int, Int)) -> Picture {
  lit_where(100, 20, (x, y) => is_in_disk(x, y, center, 4.5))
}

test "a star on the picture's edge is judged by the part that's inside" {
  cut = only_shape(star_at((50, -2)))
  expect cut.kind is :streak(_, _) and cut.pixel_count == 21 and cut.length == 8.0
  expect cut.bounds == Bounds { left: 46, top: 0, right: 54, bottom: 2 }

  whole = only_shape(star_at((50, 10)))
  expect whole.kind is :star and whole.pixel_count == 69
}

test "a shape's bounds say which edge it touches, and `finish` gives those on the last row" {
  (center, edge) = each(
    ((-2, 10), "left"),
    ((50, -2), "top"),
    ((101, 10), "right"),
    ((50, 21), "bottom"),
    ((5, 5), "none"),
    ((94, 14), "none"),
  )

  picture = star_at(center)
  Bounds { left, top, right, bottom } = only_shape(picture).bounds
  expect (left == 0, top == 0, right == 99, bottom == 19)
    == (edge == "left", edge == "top", edge == "right", edge == "bottom")

  var finder = Finder.new(roomy(picture))
  for row in picture { _ = finder.add_row(row) }
  expect finder.finish().size == Int(edge == "bottom")
}

fn rounded(point: Point) -> Text { "{point.x.to_fixed(2)}, {point.y.to_fixed(2)}" }

test "a streak that ends on a star has the whole shape's ends, or is a tangle at a lower limit" {
  alone = lit_where(120, 30, (x, y) => x <= 99 and 9 <= y <= 11)
  expect only_shape(alone, Criteria { max_streak_spread: each(1.0, 0.5) }).kind
    == level_streak(0.0, 99.0, 10.0)

  picture = lit_where(120, 30, (x, y) => alone[y][x] > 0 or is_in_disk(x, y, (100, 19), 8.0))
  shape = only_shape(picture)
  expect shape.pixel_count == 497
  expect shape.kind is :streak(a, b) and (rounded(a), rounded(b)) == ("0.00, 9.00", "108.00, 17.36")
  expect only_shape(picture, Criteria { max_streak_spread: 0.5 })
    == Shape { ..shape, kind: :tangle }
}

test "a thin streak that grazes stars is a tangle" {
  picture = lit_where(70, 21, (x, y) => {
    y == 10 or [(15, 7), (35, 13), (55, 7)].any(center => is_in_disk(x, y, center, 3.0))
  })

  shape = only_shape(picture)
  expect shape.kind is :tangle and shape.pixel_count == 154
}

test "streaks that cross at a shallow angle can pass as one" {
  for (degrees, is_caught) in [(10.0, false), (15.0, true)] {
    slope = (degrees / 2.0).to_radians().tan()
    shallow = lit_where(200, 41, (x, y) => {
      (F64(y - 20).abs() - slope * F64(x - 100).abs()).abs() <= 1.5
    })

    kind = only_shape(shallow).kind
    expect if is_caught { kind is :tangle } else { kind is :streak(_, _) }
  }
}

test "a short streak that crosses a much longer one passes as part of it" {
  uneven = lit_where(1000, 40, (x, y) => 19 <= y <= 21 or 499 <= x <= 501)
  expect only_shape(uneven).kind is :streak(_, _)
}

test "a short streak on a large star is a star" {
  on_a_star = lit_where(100, 65, (x, y) => 31 <= y <= 33 or is_in_disk(x, y, (50, 32), 32.5))
  expect only_shape(on_a_star).kind is :star
}

test "a slanted shape's length can be less than the distance between its end pixels" {
  picture = lit_where(5, 4, (x, y) => [(0, 0), (1, 1), (2, 2), (3, 2), (4, 3)].has((x, y)))
  shape = only_shape(picture)
  expect shape.kind is :star and shape.length.to_fixed(2) == "4.93"
  expect only_shape(picture, Criteria { min_streak_length: 4.9 }).kind is :streak(_, _)
}

test "a hot pixel in a star's middle isn't its peak, even if it's bridged" {
  picture: Picture = [[20, 20, 20], [20, 65535, 20], [20, 20, 20]]
  (max_bridge, pixel_count, bridged_count) = each((0, 8, 0), (1, 9, 1))
  settings = Settings { ..roomy(picture), bad_pixels: [Pixel { x: 1, y: 1 }], max_bridge }
  expect find(picture, settings).shapes is [star]
    and star.kind is :star
    and (star.pixel_count, star.bridged_count, star.peak) == (pixel_count, bridged_count, 20)
}
