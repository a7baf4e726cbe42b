// Times one finder on a stream of noisy skies, from sparse to crowded, at three faint thresholds.
// The digest covers every finding and the row that it came with, so two builds can be compared.
// To time bridging, give it a `max_bridge` as its argument.

import math { pi }
import random
import streaks { Finder, Finding, Pixel, Point, Settings }
import ../demo/camera { Camera, Light, background, noise, star }

const side = 4096
const star_counts = [2000, 8000, 14_000, 20_000]
const rounds = 100

fn any_pixel(edit rng: random.Rng) -> Pixel { Pixel { x: rng.below(side), y: rng.below(side) } }

fn any_point(edit rng: random.Rng) -> Point {
  Point { x: F64(side) * rng.float(), y: F64(side) * rng.float() }
}

// Most stars are dim, and they're from 3 to 8 pixels across.
fn any_star(edit rng: random.Rng) -> Light {
  place = any_point(edit rng)
  star(place.x, place.y, 80.0 * F64(40).pow(rng.float().powi(2)))
}

fn any_streak(edit rng: random.Rng) -> Light {
  (start, angle, length) = (any_point(edit rng), 2.0 * pi * rng.float(), F64(rng.between(20, 2000)))
  end = Point { x: start.x + length * angle.cos(), y: start.y + length * angle.sin() }
  Light { start, end, peak: 200.0 }
}

// Returns a picture with its rows end to end.
fn sky(star_count: Size, sensor: Settings) -> List<u16> {
  var rng = random.new(u64(star_count))
  lights = List.filled_by(star_count, _ => any_star(edit rng))
    + List.filled_by(20, _ => any_streak(edit rng))
  specks = List.filled_by(300, _ => any_pixel(edit rng))

  var source = Camera { lights, hot_pixels: sensor.bad_pixels + specks, rng }
  var pixels = List.filled(side * side, u16(0))
  for y in 0..side {
    edit row = pixels[y * side..(y + 1) * side]
    source.read_row(y, edit row)
    for x in sensor.bad_columns { row[x] = 0xffff }
  }

  pixels
}

fn stream(edit finder: Finder, pixels: [u16], use: fn(Int, Finding)) {
  for y in 0..side {
    for finding in finder.add_row(pixels[y * side..(y + 1) * side]) { use(y, finding) }
  }

  for finding in finder.finish() { use(side, finding) }
}

fn digest(edit finder: Finder, pictures: [List<u16>]) -> u64 {
  var hash: u64 = 0
  for pixels in pictures {
    stream(edit finder, pixels, (y, finding) => {
      for byte in "{y} {finding}".bytes { hash = (hash ^ u64(byte)) *% 0x100_0000_01b3 }
    })
  }

  hash
}

fn measure(pictures: [List<u16>], sensor: Settings, sigmas: F64) {
  faint = u16(background + (sigmas * F64(noise)).to_int_clamped(0, 1000))
  var finder = Finder.new(Settings { ..sensor, faint })
  var times = List.filled(pictures.size, List<F64>()), lit = 0
  for _ in 0..rounds {
    for i, pixels in pictures {
      start = Clock.monotonic()
      stream(edit finder, pixels, (_, finding) => {
        if finding is :shape(shape) { lit += shape.pixel_count }
      })

      times[i].push((Clock.monotonic() - start).float_seconds() * 1000.0)
    }
  }

  medians = times.map(all => all.sorted_by(time => time)[rounds / 2].to_fixed(2).pad_start(8))
  hash = digest(edit finder, pictures).hex(16)
  Console.print("{sigmas.to_fixed(1)} sigma{medians.join("")}  {lit} pixels, digest {hash}")
}

type BadArguments {}

BadArguments is Shown {
  fn text(self) -> LogLine { "usage: stream [MAX_BRIDGE]" }
}

fn main() {
  max_bridge = match Env.args() {
    [] => 0
    [number] => number.to_int() else fail BadArguments {}
    else => fail BadArguments {}
  }

  var rng = random.new(1)
  sensor = Settings {
    width: side,
    faint: background,
    bright: background + 8 * noise,
    max_runs: 256,
    bad_pixels: List.filled_by(5000, _ => any_pixel(edit rng)),
    bad_columns: List.filled_by(8, _ => rng.below(side)),
    max_bridge,
  }

  pictures = star_counts.map(count => sky(count, sensor))
  Console.print("stars    {star_counts.map(count => "{count}".pad_start(8)).join("")}  (median ms)")
  for sigmas in [2.0, 2.5, 3.0] { measure(pictures, sensor, sigmas) }
}
