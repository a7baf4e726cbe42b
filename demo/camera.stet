// A simulated camera, which works out one row at a time.

import random
import streaks { Pixel, Point }

// An empty sky reads `background`, give or take a standard deviation of `noise`.
pub const background = 1000
pub const noise = 10

// A blurred point of light that moved from `start` to `end` during the exposure. A star stays put.
pub data Light { start: Point, end: Point, peak: F64 }

pub fn star(x: F64, y: F64, peak: F64) -> Light {
  Light { start: Point { x, y }, end: Point { x, y }, peak }
}

// A light fades as a bell curve, one pixel wide, and is too weak to see from this far away.
const reach = 6.0

fn Light.value_at(self, x: F64, y: F64) -> F64 {
  (dx, dy) = (@end.x - @start.x, @end.y - @start.y)
  along = if @start == @end {
    0.0
  } else {
    ((x - @start.x) * dx + (y - @start.y) * dy) / (dx * dx + dy * dy)
  }

  share = along.clamp(0.0, 1.0)
  distance = (x - @start.x - share * dx).hypot(y - @start.y - share * dy)
  @peak * (-distance * distance / 2.0).exp()
}

fn Light.add_to(self, y: F64, edit row: [u16]) {
  if y < min(@start.y, @end.y) - reach or y > max(@start.y, @end.y) + reach { return }
  left = (min(@start.x, @end.x) - reach).to_int_clamped(0, row.size)
  right = (max(@start.x, @end.x) + reach).to_int_clamped(0, row.size)
  for x in left..right { row[x] = reading(F64(row[x]) + @value_at(F64(x), y)) }
}

// The sensor saturates.
fn reading(light: F64) -> u16 { u16(light.round().to_int_clamped(0, 0xffff)) }

pub data Camera { lights: List<Light>, hot_pixels: List<Pixel> = [], rng: random.Rng }

pub fn Camera.read_row(edit self, y: Int, edit row: [u16]) {
  for edit value in row {
    value = reading(F64(background) + F64(noise) * @rng.normal())
  }

  for light in @lights { light.add_to(F64(y), edit row) }
  for pixel in @hot_pixels {
    if pixel.y == y { row[pixel.x] = 0xffff }
  }
}
