// Every call returns just what the plain version's does, in the same order.

import random
import streaks { Criteria, Finder, Pixel, Point, Settings }
import ../demo/camera { Camera, Light, background, star }
import ./pictures { Picture, all_streaks, bright, faint, noise, settings_for, worn_sensor }
import ./plain { plain_replies, replies }

fn any_pixels(edit rng: random.Rng, count: Size, width: Size, height: Size) -> List<Pixel> {
  List.filled_by(count, _ => Pixel { x: rng.below(width), y: rng.below(height) })
}

test "noise of any density, with any room" (seed: u64) {
  var rng = random.new(seed)
  width = try rng.choice([1, 2, 9, 63, 64, 65, 128, 200, 511, 512, 513, 700])
  height = rng.between(1, 12)
  settings = Settings {
    ..settings_for(noise(edit rng, width, 1, 0.0, 0.0)),
    max_runs: try rng.choice([1, 3, width / 20 + 1, width / 4 + 1, width]),
    bad_pixels: any_pixels(edit rng, rng.below(40), width, 14),
    bad_columns: List.filled_by(rng.below(3), _ => rng.below(width)),
    criteria: try rng.choice([
      Criteria {},
      all_streaks,
      Criteria { ..all_streaks, max_streak_spread: rng.float() },
    ]),
  }

  var finder = Finder.new(settings)
  for lit_share in [0.02, 0.08, 0.2, 0.4, 0.6, 0.99] {
    picture = noise(edit rng, width, height, lit_share, try rng.choice([0.003, 0.1, 0.3, 1.0]))
    expect replies(edit finder, picture) == plain_replies(picture, settings)
  }
}

test "noise with bridges, with any room" (seed: u64) {
  var rng = random.new(seed)
  height = rng.between(1, 10)
  sensor = worn_sensor(edit rng, height)
  width = sensor.width
  max_runs = try rng.choice([1, 3, width / 20 + 1, width / 5 + 1, width])
  settings = Settings { ..sensor, max_runs, criteria: try rng.choice([Criteria {}, all_streaks]) }

  var finder = Finder.new(settings)
  for lit_share in [0.02, 0.2, 0.4, 0.7, 0.99] {
    var picture = noise(edit rng, width, height, lit_share, try rng.choice([0.003, 0.1, 1.0]))
    if rng.chance(0.3) { picture[rng.below(height)].fill(0) }
    expect replies(edit finder, picture) == plain_replies(picture, settings)
  }
}

test "every faint pattern of 4 by 3 pixels above a bright one, at and near a block's edge" {
  set_time_limit(120s)
  left = each(0, 59, 62)
  var picture: Picture = List.filled(4, List.filled(left + 4, u16(0)))
  picture[3][left + 1] = bright
  settings = Settings { ..settings_for(picture), criteria: all_streaks }
  var finder = Finder.new(settings)
  for bits in 0..1 << 12 {
    for i in 0..12 {
      picture[i / 4][left + i % 4] = if (bits >> i) & 1 == 1 { faint } else { 0 }
    }

    expect replies(edit finder, picture) == plain_replies(picture, settings)
  }
}

test "very wide rows" {
  set_time_limit(120s)
  width = each(4095, 4096, 4097, 9000, 70_000, 300_000)
  var rng = random.new(u64(width))
  height = 600_000 / width
  var picture = noise(edit rng, width, height, 0.1, 0.2)
  picture[height / 2][width / 3..].fill(bright)
  settings = Settings {
    ..settings_for(picture),
    bad_pixels: any_pixels(edit rng, 5, width, height),
    criteria: all_streaks,
  }

  var finder = Finder.new(settings)
  expect replies(edit finder, picture) == plain_replies(picture, settings)
}

fn any_point(edit rng: random.Rng, width: Size, height: Size) -> Point {
  Point { x: F64(width) * rng.float(), y: F64(height) * rng.float() }
}

test "a noisy sky from the simulated camera" {
  set_time_limit(120s)
  (width, height, tenths) = (4096, 100, each(20, 25, 30))
  var rng = random.new(u64(tenths)), lights = List<Light>()
  for _ in 0..500 {
    place = any_point(edit rng, width, height)
    lights.push(star(place.x, place.y, 60.0 + 3000.0 * rng.float().powi(4)))
  }

  for _ in 0..4 {
    start = any_point(edit rng, width, height)
    end = Point { x: start.x + 300.0 * rng.normal(), y: start.y + 30.0 * rng.normal() }
    lights.push(Light { start, end, peak: 100.0 })
  }

  hot_pixels = any_pixels(edit rng, 130, width, height)
  settings = Settings {
    width,
    faint: u16(background + tenths * camera.noise / 10),
    bright: background + 8 * camera.noise,
    max_runs: each(150, 256),
    bad_pixels: hot_pixels[..120].list(),
    bad_columns: List.filled_by(8, _ => rng.below(width)),
    max_bridge: each(0, 1),
  }

  var sensor = Camera { lights, hot_pixels, rng }
  var picture: Picture = List.filled(height, List.filled(width, u16(0)))
  for y, edit row in picture { sensor.read_row(y, edit row) }

  var finder = Finder.new(settings)
  expect replies(edit finder, picture) == plain_replies(picture, settings)
}
