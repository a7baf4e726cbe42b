// What must hold of bridging on any picture. None of these says which gaps are bridged.

import random
import sim
import streaks { Finder, Settings }
import ./pictures {
  all_streaks, bad_map, bright, faint, find, flood_fill, noise, plain_outline, worn_sensor,
}
import ./plain { replies }

const height = 8

test "what the camera sends for a bad pixel changes nothing" (seed: u64) {
  var rng = random.new(seed)
  sensor = worn_sensor(edit rng, height)
  settings = Settings { ..sensor, max_runs: rng.between(1, sensor.width), criteria: all_streaks }
  var picture = noise(edit rng, sensor.width, height, rng.float(), 0.1)
  var finder = Finder.new(settings)
  expected = replies(edit finder, picture)

  for y, row in bad_map(picture, settings) {
    for x, is_bad in row {
      if is_bad { picture[y][x] = try rng.choice([0, faint, bright, 0xffff]) }
    }
  }

  expect replies(edit finder, picture) == expected
}

// If every lit pixel is bright then no shape is dropped, so each good one is in a shape.
test "the pixels that aren't counted as bridged are just the good ones" (seed: u64) {
  var rng = random.new(seed)
  settings = worn_sensor(edit rng, height)
  picture = noise(edit rng, settings.width, height, rng.float(), 1.0)
  var good_count = 0
  for y, row in bad_map(picture, settings) {
    for x, is_bad in row { good_count += Int(not is_bad and picture[y][x] >= faint) }
  }

  shapes = find(picture, settings).shapes
  expect shapes.sum(shape => shape.pixel_count - shape.bridged_count) == good_count
}

test "with room, bridging only joins" (seed: u64) {
  var rng = random.new(seed)
  settings = Settings { ..worn_sensor(edit rng, height), criteria: all_streaks }
  unbridged = Settings { ..settings, max_bridge: 0 }
  picture = noise(edit rng, settings.width, height, rng.float(), 0.1)
  (wholes, parts) = (find(picture, settings), find(picture, unbridged))
  for shape in wholes.shapes { expect parts.shapes.has(shape) == (shape.bridged_count == 0) }

  // A shape doesn't list its pixels, so they come from the flood fills that match it.
  (whole_fills, part_fills) = (flood_fill(picture, settings), flood_fill(picture, unbridged))
  expect wholes.outlines() == whole_fills.map(pixels => plain_outline(pixels)).sorted()
  expect parts.outlines() == part_fills.map(pixels => plain_outline(pixels)).sorted()

  var owners = picture.map(row => row.map(_ => -1))
  for i, pixels in whole_fills {
    for pixel in pixels { owners[pixel.y][pixel.x] = i }
  }

  for pixels in part_fills {
    owner = owners[pixels[0].y][pixels[0].x]
    expect owner >= 0 and pixels.all(pixel => owners[pixel.y][pixel.x] == owner)
  }
}

fn bytes_for(settings: Settings) -> Int {
  sim.bytes_allocated(() => { _ = Finder.new(settings) })
}

test "the workspace doesn't grow with max_bridge, or while it bridges" (seed: u64) {
  var rng = random.new(seed)
  settings = Settings { ..worn_sensor(edit rng, height), max_runs: 22 }
  expect bytes_for(settings) == bytes_for(Settings { ..settings, max_bridge: 0 })

  picture = noise(edit rng, settings.width, height, 0.6, 0.3)
  var finder = Finder.new(settings)
  expect sim.bytes_allocated(() => {
    for row in picture { _ = finder.add_row(row) }
    _ = finder.finish()
  }) == 0
}

test "a refused row leaves the bridges as they were" (seed: u64) {
  var rng = random.new(seed)
  settings = worn_sensor(edit rng, height)
  picture = noise(edit rng, settings.width, height, 0.6, 0.3)
  var finder = Finder.new(settings)
  expected = replies(edit finder, picture)
  for y, row in picture {
    expect finder.add_row(row[1..]) fails :wrong_width(_)
    expect finder.add_row(row) == expected[y]
  }

  expect finder.finish() == expected[height]
}
