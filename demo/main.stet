// Looks for debris in one picture from a simulated camera, holding only one row of it at a time.

import random
import streaks { Finder, Finding, Pixel, Point, Settings }
import ./camera { Camera, Light, star }

const width = 1280
const height = 960

// The first of these is in the sensor's calibration. The second has only just failed.
const known_hot_pixel = Pixel { x: 700, y: 50 }
const new_hot_pixel = Pixel { x: 90, y: 800 }

fn sky() -> List<Light> {
  [
    star(200.3, 100.6, 4000.0),
    star(1000.0, 250.5, 300.0),
    star(640.7, 700.2, 900.0),
    star(300.0, 500.0, 45.0),  // This one is never bright, so it's left out.
    Light { start: Point { x: 400.0, y: 200.0 }, end: Point { x: 900.0, y: 420.0 }, peak: 90.0 },
    Light { start: Point { x: 1100.0, y: 880.0 }, end: Point { x: 1090.0, y: 900.0 }, peak: 500.0 },
  ]
}

fn place(point: Point) -> Text { "({point.x.to_fixed(1)}, {point.y.to_fixed(1)})" }

fn describe(finding: Finding) -> Text {
  match finding {
    :incomplete(rows) => "rows {rows.first} to {rows.last} are incomplete"
    :shape(shape) => {
      what = match shape.kind {
        :star => "star at {place(shape.center)}"
        :speck => "speck at {place(shape.center)}"
        :tangle => "tangle around {place(shape.center)}"
        :streak(a, b) => "streak from {place(a)} to {place(b)}, {shape.length.to_fixed(1)} long"
      }

      "{what}, {shape.pixel_count.with_noun("pixel", "pixels")}"
    }
  }
}

fn main() {
  var sensor = Camera {
    lights: sky(),
    hot_pixels: [known_hot_pixel, new_hot_pixel],
    rng: random.new(1),
  }

  var finder = Finder.new(Settings {
    width,
    faint: camera.background + 3 * camera.noise,
    bright: camera.background + 8 * camera.noise,
    max_runs: 32,
    bad_pixels: [known_hot_pixel],
  })

  var row = List.filled(width, u16(0))
  for y in 0..height {
    sensor.read_row(y, edit row)

    // A burst of interference stripes two rows, with more runs than the workspace holds.
    if y is 600 | 601 {
      for x in 0..width by 4 { row[x] += 5 * camera.noise }
    }

    for finding in finder.add_row(row) { Console.print(describe(finding)) }
  }

  for finding in finder.finish() { Console.print(describe(finding)) }
}
