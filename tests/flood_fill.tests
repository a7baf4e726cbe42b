import random
import streaks { Finder, Pixel, Settings }
import ./pictures {
  Outline, Picture, drawn, feed, find, flood_fill, noise, outline, plain_center, plain_outline,
  settings_for,
}

fn found(picture: Picture, settings: Settings) -> List<Outline> {
  find(picture, settings).outlines()
}

fn expected(picture: Picture, settings: Settings) -> List<Outline> {
  flood_fill(picture, settings).map(pixels => plain_outline(pixels)).sorted()
}

test "a faint shape is kept only if it has a bright pixel, however far away" {
  picture = drawn([
    "+.+..+.#",
    "+.+..+.+",
    "+++..+.+",
    "......+.",
  ])

  expect found(picture, settings_for(picture)) == [(5, 0, 7, 3, 7)]
}

test "a bad pixel doesn't add to a shape, join two or make one bright" {
  picture = drawn([
    "#+#..+#..#",
    ".....+....",
  ])

  bad_pixels: List<Pixel> = [Pixel { x: 9, y: 0 }, Pixel { x: 6, y: 0 }]
  settings = Settings { ..settings_for(picture), bad_pixels, bad_columns: [1] }
  expect found(picture, settings) == [(0, 0, 0, 0, 1), (2, 0, 2, 0, 1)]
}

test "every picture of 5 by 3 pixels matches a flood fill" {
  set_time_limit(120s)
  var picture = drawn([".....", ".....", "....."])
  settings = settings_for(picture)
  var finder = Finder.new(settings)
  for bits in 0..1 << 15 {
    for i in 0..15 {
      picture[i / 5][i % 5] = if (bits >> i) & 1 == 1 { settings.bright } else { 0 }
    }

    expect feed(edit finder, picture).outlines() == expected(picture, settings)
  }
}

test "noise with bad pixels matches a flood fill, picture after picture" (seed: u64) {
  var rng = random.new(seed)
  width = try rng.choice([1, 2, 9, 63, 64, 65, 128, 150, 200])
  height = rng.between(1, 24)
  settings = Settings {
    ..settings_for(noise(edit rng, width, 1, 0.0, 0.0)),
    bad_pixels: List.filled_by(rng.below(40), _ => Pixel { x: rng.below(width), y: rng.below(30) }),
    bad_columns: List.filled_by(rng.below(3), _ => rng.below(width)),
  }

  var finder = Finder.new(settings)
  for lit_share in [0.01, 0.25, 0.4, 0.55, 0.99] {
    picture = noise(edit rng, width, height, lit_share, try rng.choice([0.003, 0.1, 1.0]))
    expect feed(edit finder, picture).outlines() == expected(picture, settings)
  }
}

test "a shape's center is the mean of its pixels" (seed: u64) {
  var rng = random.new(seed)
  picture = noise(edit rng, 70, 20, 0.35, 0.2)
  shapes = find(picture, settings_for(picture)).shapes
  for pixels in flood_fill(picture, settings_for(picture)) {
    center = try shapes.first_where(shape => outline(shape) == plain_outline(pixels))?.center
    mean = plain_center(pixels)
    expect center.x.is_near(mean.x, 1e-9) and center.y.is_near(mean.y, 1e-9)
  }
}
