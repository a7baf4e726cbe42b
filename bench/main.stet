// Times the finder on pictures of 4096 by 4096 pixels, from an easy one to the worst there is.

import random
import streaks { Finder, Point, Settings }
import ../demo/camera { Camera, Light, background, noise, star }

const side = 4096

// Returns a picture of 2,000 stars and 20 streaks, with its rows end to end.
fn sky() -> List<u16> {
  var rng = random.new(1)
  var lights = List.filled_by(
    2000,
    _ => star(F64(side) * rng.float(), F64(side) * rng.float(), 50.0 + 2000.0 * rng.float()),
  )
  for _ in 0..20 {
    start = Point { x: F64(side) * rng.float(), y: F64(side) * rng.float() }
    end = Point { x: start.x + 200.0 * rng.normal(), y: start.y + 200.0 * rng.normal() }
    lights.push(Light { start, end, peak: 200.0 })
  }

  var sensor = Camera { lights, rng }, pixels = List.filled(side * side, u16(0))
  for y in 0..side { sensor.read_row(y, edit pixels[y * side..(y + 1) * side]) }
  pixels
}

// Prints the best of several times. If `pixels` has too few rows, they're repeated. A narrower
// picture is taller, so that it has as many pixels.
fn measure(name: Str, pixels: [u16], faint: Int, width: Size = side) {
  var finder = Finder.new(Settings {
    width,
    faint: u16(faint),
    bright: background + 8 * noise,
    max_runs: side,
  })

  var best = 1h, count = 0
  for _ in 0..20 {
    start = Clock.monotonic()
    count = 0
    var at = 0
    for _ in 0..side * side / width {
      count += finder.add_row(pixels[at..at + width]).size
      at = if at + width == pixels.size { 0 } else { at + width }
    }

    count += finder.finish().size
    best = min(best, Clock.monotonic() - start)
  }

  rate = F64(side * side) / best.float_seconds() / 1e9
  time = (best.float_seconds() * 1000.0).to_fixed(2)
  Console.print(
    "{name.pad_end(34)}{time.pad_start(7)} ms {rate.to_fixed(2).pad_start(6)} Gpixel/s  {count} shapes"
  )
}

fn main() {
  pixels = sky()
  for sigmas in [5, 3, 2, 1] {
    measure("sky, faint at {sigmas} sigma", pixels, background + sigmas * noise)
  }

  measure("the same 16 rows, at 3 sigma", pixels[..16 * side], background + 3 * noise)
  measure("one row again and again", pixels[..side], background + 3 * noise)
  for width in [8, 64, 256, 65_536] {
    measure("rows of {width}, at 3 sigma", pixels, background + 3 * noise, width)
  }

  measure("all lit", pixels, 0)

  checkerboard = List.filled_by(2 * side, i => u16((i + i / side) % 2 * 0xffff))
  measure("checkerboard", checkerboard, background)

  dots = List.filled_by(2 * side, i => u16(Int(i < side and i % 2 == 0) * 0xffff))
  measure("separate bright dots", dots, background)
}
