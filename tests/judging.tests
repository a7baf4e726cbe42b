// Checks the kinds and ends of drawn, painted and noisy shapes against plain geometry.

import math { pi }
import random
import streaks { Bounds, Criteria, Finding, Kind, Point, Settings, Shape }
import ./geometry {
  best_angle, distance, distance_from_line, has_ends_near, measured_spread, moved, turned,
}
import ./painting { Star, Track, any_track, cluttered_sky, dark_sky, near_middle, paint, sky_with }
import ./pictures {
  Picture, all_streaks, drawn, find, flood_fill, noise, outline, plain_center, plain_outline,
  settings_for,
}
import ./plain { plain_replies }

// Returns the one shape in a picture that was drawn or painted.
fn judged(picture: Picture, criteria: Criteria = Criteria {}) -> Shape {
  find(picture, Settings { ..settings_for(picture), criteria }).sole_shape()
}

test "the default criteria, on each side of their limits" {
  expect judged(drawn(["#+", "+."])).kind is :speck
  expect judged(drawn(["#+", "++"])).kind is :star
  expect judged(drawn(["#++++"])).kind is :star
  expect judged(drawn(["#+++++"])).kind
    == :streak(Point { x: 0.0, y: 0.0 }, Point { x: 5.0, y: 0.0 })
  expect judged(drawn(["#+++++++", "++++++++", "++++++++"])).kind is :star
  expect judged(drawn(["#++++++++", "+++++++++", "+++++++++"])).kind is :streak(_, _)
}

test "the caller's criteria are used, and a thin streak isn't a speck however few its pixels" {
  line = drawn(["#+++++"])
  expect judged(line, Criteria { min_streak_length: 5.5 }).kind is :star
  expect judged(line, Criteria { min_streak_elongation: 6.5 }).kind is :star
  expect judged(line, Criteria { min_streak_length: 9.0, min_star_pixels: 7 }).kind is :speck
  expect judged(line, Criteria { min_star_pixels: 7 }).kind is :streak(_, _)
}

test "a fading streak that's just long and thin enough is a streak in every column" {
  streak = drawn([
    "+.....",
    "++....",
    "#+++++",
    "++....",
    "+.....",
  ])

  margin = List.filled(each(0..8), u16(0))
  expect judged(streak.map(row => margin + row)).kind is :streak(_, _)
}

test "a disk of any size is a star" (seed: u64) {
  var rng = random.new(seed), picture = dark_sky()
  center = near_middle(edit rng)
  paint(edit picture, center, center, 1.5 + 40.0 * rng.float().powi(3))
  shape = judged(picture)
  expect shape.kind is :star

  // A small disk's pixels can be lopsided by over half a pixel, so it's their mean that's compared.
  pixels = flood_fill(picture, settings_for(picture))[0]
  expect distance(shape.center, plain_center(pixels)) < 1e-9
}

test "a moving point at any angle is a streak, which ends where its light does" (seed: u64) {
  var rng = random.new(seed), picture = dark_sky()
  (center, angle) = (near_middle(edit rng), pi * rng.float())
  (radius, half) = (0.75 + 2.25 * rng.float(), 10.0 + 30.0 * rng.float())
  paint(edit picture, moved(center, angle, -half), moved(center, angle, half), radius)

  // The last lit pixel's center is up to a pixel's diagonal short of where the light ends.
  (a, b) = (moved(center, angle, -half - radius), moved(center, angle, half + radius))
  expect has_ends_near(judged(picture).kind, a, b, 1.5)
}

test "a streak that crosses a star keeps its ends" {
  var picture = dark_sky()
  (center, angle) = (Point { x: 44.0, y: 44.0 }, F64(each(0..12)) * pi / 12.0)
  star = moved(center, angle, 12.0)
  paint(edit picture, moved(center, angle, -39.0), moved(center, angle, 39.0), 1.0)
  paint(edit picture, star, star, 9.0)
  expect has_ends_near(
    judged(picture).kind,
    moved(center, angle, -40.0),
    moved(center, angle, 40.0),
    1.5,
  )
}

test "two streaks that cross at right angles are a tangle, and not a star" {
  var picture = dark_sky()
  (center, angle) = (Point { x: 44.0, y: 44.0 }, F64(each(0..6)) * pi / 12.0)
  for arm in [angle, angle + pi / 2.0] {
    paint(edit picture, moved(center, arm, -30.0), moved(center, arm, 30.0), 1.5)
  }

  expect judged(picture).kind is :tangle
}

test "any shape's ends are inside its bounds, and its length apart" (seed: u64) {
  var rng = random.new(seed)
  picture = noise(edit rng, 60, 30, 0.35, 0.5)
  criteria = all_streaks
  for shape in find(picture, Settings { ..settings_for(picture), criteria }).shapes {
    :streak(a, b) = shape.kind else panic("these criteria make every shape a streak")
    expect (distance(a, b) - shape.length).abs() < 1e-9
    for end in [a, b] {
      expect F64(shape.bounds.left) <= end.x <= F64(shape.bounds.right)
      expect F64(shape.bounds.top) <= end.y <= F64(shape.bounds.bottom)
    }
  }
}

// Checks NOTES.md's rule about ends on each shape of a picture.
fn expect_ends_near_outermost_pixels(picture: Picture) {
  criteria = all_streaks
  settings = Settings { ..settings_for(picture), criteria }
  shapes = find(picture, settings).shapes
  for pixels in flood_fill(picture, settings) {
    shape = shapes.first_where(found => outline(found) == plain_outline(pixels))
      else panic("it wasn't found")
    :streak(a, b) = shape.kind else panic("these criteria make every shape a streak")
    center = plain_center(pixels)
    points = pixels.map(pixel => Point { x: F64(pixel.x), y: F64(pixel.y) })
    angle = best_angle(points, center) else continue

    var first = 0.0, last = 0.0, reach = 0.0
    for point in points {
      (along, across) = turned(point, center, angle)
      (first, last, reach) = (min(first, along), max(last, along), max(reach, across.abs()))
    }

    is_in_order = turned(a, center, angle).0 <= turned(b, center, angle).0
    for (end, outermost) in if is_in_order {
      [(a, first), (b, last)]
    } else {
      [(b, first), (a, last)]
    } {
      (along, across) = turned(end, center, angle)
      if across.abs() < 1e-7 {
        expect (along - outermost).abs() <= 0.42 * reach + 1e-6
      } else {
        Bounds { left, top, right, bottom } = shape.bounds
        expect [F64(left), F64(right)].has(end.x) or [F64(top), F64(bottom)].has(end.y)
        expect max(across.abs(), (along - outermost).abs()) <= 1.2 * reach
      }
    }
  }
}

test "the ends of a thick streak, or of two that cross, are near the outermost pixels" (seed: u64) {
  var rng = random.new(seed), picture = dark_sky()
  for _ in 0..2 {
    (center, angle) = (near_middle(edit rng), pi * rng.float())
    start = moved(center, angle, -40.0 * (try rng.choice([1.0, rng.float()])))
    paint(edit picture, start, moved(center, angle, 40.0), 0.75 + 4.25 * rng.float())
    expect_ends_near_outermost_pixels(picture)
  }
}

test "the ends of any clump of noise are near its outermost pixels" (seed: u64) {
  var rng = random.new(seed)
  expect_ends_near_outermost_pixels(noise(edit rng, 60, 30, try rng.choice([0.2, 0.35, 0.45]), 1.0))
}

test "a long, thin shape is a streak just if its pixels are near one line" (seed: u64) {
  var rng = random.new(seed)
  for picture in [cluttered_sky(edit rng), noise(edit rng, 60, 30, 0.3, 1.0)] {
    settings = settings_for(picture)
    shapes = find(picture, settings).shapes
    for pixels in flood_fill(picture, settings) {
      shape = try shapes.first_where(found => outline(found) == plain_outline(pixels))
      length = shape.length + 1e-5
      is_long_and_thin = length >= 5.0 and (length + 1.0).powi(2) >= 3.0 * F64(pixels.size)
      thickness = F64(pixels.size) / (shape.length + 1.0)
      is_straight = measured_spread(pixels) <= thickness + 1e-5
      expect (shape.kind is :streak(_, _)) == (is_long_and_thin and is_straight)
    }
  }
}

test "any shape is a streak at exactly its own limit, and a tangle just below it" (seed: u64) {
  var rng = random.new(seed)
  sky = cluttered_sky(edit rng)
  for pixels in flood_fill(sky, settings_for(sky)) {
    picture = sky_with(pixels)
    spread = measured_spread(pixels)
    thickness = F64(pixels.size) / (judged(picture).length + 1.0)
    just_met = Criteria { ..all_streaks, max_streak_spread: spread / thickness }
    expect judged(picture, just_met).kind is :streak(_, _)

    if spread < 2e-5 { continue }  // No limit is below a perfect line's.
    stricter = Criteria { ..all_streaks, max_streak_spread: (spread - 2e-5) / thickness }
    expect judged(picture, stricter).kind is :tangle
  }
}

test "any shape is a streak at exactly the length that it's given, and not just above it" (
  seed: u64,
) {
  var rng = random.new(seed)
  sky = cluttered_sky(edit rng)
  for pixels in flood_fill(sky, settings_for(sky)) {
    picture = sky_with(pixels)
    length = judged(picture).length
    elongation = (length + 1.0).powi(2) / F64(pixels.size)
    just_met = Criteria {
      ..all_streaks,
      min_streak_length: length,
      min_streak_elongation: elongation,
    }

    expect judged(picture, just_met).kind is :streak(_, _)

    longer = Criteria { ..just_met, min_streak_length: length + 2e-5 }
    thinner = Criteria {
      ..just_met,
      min_streak_elongation: (length + 1.0 + 2e-5).powi(2) / F64(pixels.size),
    }

    expect judged(picture, longer).kind is :star | :speck
    expect judged(picture, thinner).kind is :star | :speck
  }
}

// Paints a track, checks that it's judged as the rules say, and returns its kind.
fn checked_kind(track: Track) -> Kind {
  Track { center, angle, radius, half, .. } = track
  picture = track.painted()

  // The plain version says just where the ends are.
  (shape, settings) = (judged(picture), settings_for(picture))
  expect plain_replies(picture, settings).flat_map(reply => reply) == [Finding.shape(shape)]

  pixels = flood_fill(picture, settings)[0]
  thickness = F64(pixels.size) / (shape.length + 1.0)
  if measured_spread(pixels) > thickness + 1e-5 {
    expect shape.kind is :tangle
    return shape.kind
  }

  expect shape.kind is :streak(_, _)

  // Stars to one side pull the best-fitting line toward them, and the ends go with it.
  (a, b) = (moved(center, angle, -half - radius), moved(center, angle, half + radius))
  if [a, b].all(end => distance_from_line(end, pixels) <= 1.5) {
    expect has_ends_near(shape.kind, a, b, 3.0)
  }

  shape.kind
}

test "a streak that runs over small stars stays a streak, at any angle, if its spread allows" (
  seed: u64,
) {
  _ = checked_kind(any_track(seed))
}

// The test above seldom draws these, which are the likeliest to be near the limit on spread.
test "the thinnest streaks that graze the largest of those stars are judged by the rules" (
  seed: u64,
) {
  var rng = random.new(seed)
  (center, angle) = (near_middle(edit rng), pi * rng.float())
  (radius, half) = (0.75 + 0.1 * rng.float(), 30.0 + 10.0 * rng.float())
  stars = List.filled_by(3, _ => Star {
    along: (half - 5.0) * (2.0 * rng.float() - 1.0),
    across: if rng.chance(0.5) { 3.0 } else { -3.0 },
    radius: 3.0,
  })

  _ = checked_kind(Track { center, angle, radius, half, stars })
}

test "small stars can pull a thin streak far enough from its line to be a tangle" {
  expect checked_kind(any_track(each(522220, 671791))) is :tangle
}

test "small stars can pull a thin streak's end 4 pixels off, and leave it a streak" {
  (center, angle) = (Point { x: 44.7668, y: 44.4212 }, 0.3516 * pi)
  stars = [(-24.8, -3.0), (12.0, 3.0), (6.0, 3.0)].map(((along, across)) => Star {
    along,
    across,
    radius: 3.0,
  })

  kind = checked_kind(Track { center, angle, radius: 0.77, half: 30.07, stars })
  expect kind is :streak(_, _)
  expect not has_ends_near(kind, moved(center, angle, -30.84), moved(center, angle, 30.84), 4.0)
}

test "two streaks that plainly cross are a tangle, at any angle" (seed: u64) {
  var rng = random.new(seed), picture = List.filled(130, List.filled(130, u16(0)))
  crossing = Point { x: 64.0 + rng.float(), y: 64.0 + rng.float() }
  (angle, between) = (2.0 * pi * rng.float(), (30.0 + 120.0 * rng.float()).to_radians())
  for arm in [angle, angle + between] {
    (length, share) = (80.0 + 10.0 * rng.float(), (1.0 + rng.float()) / 3.0)
    start = moved(crossing, arm, -share * length)
    paint(edit picture, start, moved(start, arm, length), 0.75 + 0.5 * rng.float())
  }

  expect judged(picture).kind is :tangle
}
