// Pictures for the tests, and a plain flood fill that says what's in one.

import random
import streaks { Bounds, Criteria, Finder, Finding, Pixel, Point, Rows, Settings, Shape }

pub type Picture = List<List<u16>>

pub const faint: u16 = 100
pub const bright: u16 = 200

// With these, every shape shows its ends.
pub const all_streaks = Criteria {
  min_streak_length: 0.0,
  min_streak_elongation: 0.0,
  max_streak_spread: F64.infinity(),
}

// Reads a drawing in which + is faint, # is bright, and anything else is dark.
pub fn drawn(lines: [Str]) -> Picture {
  lines.map(line => line.bytes.map(c => match c {
    '#' => bright
    '+' => faint
    else => faint - 1
  }))
}

// The shares are the chance that a pixel is lit, and that a lit pixel is bright.
pub fn noise(
  edit rng: random.Rng,
  width: Size,
  height: Size,
  lit_share: F64,
  bright_share: F64,
) -> Picture {
  List.filled_by(height, _ => List.filled_by(width, _ => {
    if not rng.chance(lit_share) { return u16(rng.below(faint)) }
    if not rng.chance(bright_share) { return u16(rng.between(faint, bright - 1)) }
    if rng.chance(0.5) { bright } else { u16(rng.between(bright, 0xffff)) }
  }))
}

pub fn settings_for(picture: Picture) -> Settings {
  Settings { width: picture[0].size, faint, bright, max_runs: Int.max_value() }
}

// A sensor with many gaps. Bad columns and bad pixels share some, and a few are wider than a block.
pub fn worn_sensor(edit rng: random.Rng, height: Size) -> Settings {
  width = rng.choice([1, 3, 9, 63, 64, 65, 200, 512, 513, 700]) else panic("there are choices")
  bad_columns = List.filled_by(rng.below(width / 8 + 2), _ => rng.below(width))
  var bad_pixels = List<Pixel>()
  for _ in 0..rng.below(width * height / 16 + 2) {
    (start, y) = (rng.below(width), rng.below(height))
    length = rng.between(1, if rng.chance(0.02) { 140 } else { 3 })
    for x in start..min(start + length, width) { bad_pixels.push(Pixel { x, y }) }
  }

  max_bridge = rng.choice([1, 2, 3, 70, Int.max_value()]) else panic("there are choices")
  Settings { width, faint, bright, max_runs: width, bad_pixels, bad_columns, max_bridge }
}

pub data Report { shapes: List<Shape> = [], incomplete: List<Rows> = [] }

fn Report.add(edit self, findings: [Finding]) {
  for finding in findings {
    match finding {
      :shape(shape) => @shapes.push(shape)
      :incomplete(rows) => @incomplete.push(rows)
    }
  }
}

pub fn Report.outlines(self) -> List<Outline> { @shapes.map(outline).sorted() }

// Checks that one shape was found and nothing else, and returns it.
pub fn Report.sole_shape(self) -> Shape {
  expect @shapes.size == 1 and @incomplete.is_empty()
  @shapes[0]
}

pub fn feed(edit finder: Finder, picture: Picture) -> Report {
  var report = Report {}
  for row in picture { report.add(finder.add_row(row)) }
  report.add(finder.finish())
  report
}

pub fn find(picture: Picture, settings: Settings) -> Report {
  var finder = Finder.new(settings)
  feed(edit finder, picture)
}

// Says which pixels are known to be bad.
pub fn bad_map(picture: Picture, settings: Settings) -> List<List<Bool>> {
  var bad = picture.map(row => row.map(_ => false))
  for y, edit row in bad {
    for x in settings.bad_columns { row[x] = true }
    for pixel in settings.bad_pixels {
      if pixel.y == y { row[pixel.x] = true }
    }
  }

  bad
}

// Says which pixels are good and at least faint, or bad and bridged.
pub fn lit_pixels(picture: Picture, settings: Settings) -> List<List<Bool>> {
  bad = bad_map(picture, settings)
  List.filled_by(picture.size, y => List.filled_by(settings.width, x => {
    if bad[y][x] {
      is_bridged(picture[y], bad[y], x, settings)
    } else {
      picture[y][x] >= settings.faint
    }
  }))
}

// Looks for the nearest good pixel on each side of the bad one in column x.
fn is_bridged(row: [u16], bad: [Bool], x: Int, settings: Settings) -> Bool {
  left = bad[..x].find_last_where(is_bad => not is_bad) else return false
  further = bad[x..].find(false) else return false
  right = x + further
  right - left - 1 <= settings.max_bridge and min(row[left], row[right]) >= settings.faint
}

pub fn has_good_bright_pixel(
  pixels: [Pixel],
  picture: Picture,
  bad: [List<Bool>],
  settings: Settings,
) -> Bool {
  pixels.any(pixel => not bad[pixel.y][pixel.x] and picture[pixel.y][pixel.x] >= settings.bright)
}

// Returns the pixels of each shape that should be kept. It calls nothing of the package's.
pub fn flood_fill(picture: Picture, settings: Settings) -> List<List<Pixel>> {
  bad = bad_map(picture, settings)
  var waiting = lit_pixels(picture, settings)
  var kept = List<List<Pixel>>()
  for y in 0..picture.size {
    for x in 0..settings.width {
      if not waiting[y][x] { continue }
      shape = flood(edit waiting, Pixel { x, y })
      if has_good_bright_pixel(shape, picture, bad, settings) { kept.push(shape) }
    }
  }

  kept
}

pub fn flood(edit waiting: List<List<Bool>>, seed: Pixel) -> List<Pixel> {
  var shape = List<Pixel>(), stack: List<Pixel> = [seed]
  waiting[seed.y][seed.x] = false
  while stack.pop() is some(pixel) {
    shape.push(pixel)
    for y in pixel.y - 1..=pixel.y + 1 {
      for x in pixel.x - 1..=pixel.x + 1 {
        if 0 <= y < waiting.size and 0 <= x < waiting[y].size and waiting[y][x] {
          waiting[y][x] = false
          stack.push(Pixel { x, y })
        }
      }
    }
  }

  shape
}

// A shape's left, top, right, bottom and pixel count, in a form that sorts.
pub type Outline = (Int, Int, Int, Int, Int)

pub fn outline(shape: Shape) -> Outline {
  Bounds { left, top, right, bottom } = shape.bounds
  (left, top, right, bottom, shape.pixel_count)
}

pub fn plain_outline(pixels: [Pixel]) -> Outline {
  xs = pixels.map(pixel => pixel.x).sorted()
  ys = pixels.map(pixel => pixel.y).sorted()
  (xs[0], ys[0], xs[xs.size - 1], ys[ys.size - 1], pixels.size)
}

pub fn plain_center(pixels: [Pixel]) -> Point {
  count = F64(pixels.size)
  Point {
    x: F64(pixels.sum(pixel => pixel.x)) / count,
    y: F64(pixels.sum(pixel => pixel.y)) / count,
  }
}
