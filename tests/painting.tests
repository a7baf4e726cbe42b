// Paints stars and streaks of any size, at any place and angle.

import math { pi }
import random
import streaks { Pixel, Point }
import ./geometry { distance, moved }
import ./pictures { Picture, bright }

pub fn dark_sky() -> Picture { List.filled(90, List.filled(90, u16(0))) }

pub fn near_middle(edit rng: random.Rng) -> Point {
  Point { x: 44.0 + rng.float(), y: 44.0 + rng.float() }
}

// Lights every pixel within `radius` of the line from a to b, as a moving point of light would.
pub fn paint(edit picture: Picture, a: Point, b: Point, radius: F64) {
  (dx, dy) = (b.x - a.x, b.y - a.y)
  for y, edit row in picture {
    for x, edit value in row {
      pixel = Point { x: F64(x), y: F64(y) }
      along = if a == b {
        0.0
      } else {
        ((pixel.x - a.x) * dx + (pixel.y - a.y) * dy) / (dx * dx + dy * dy)
      }

      share = along.clamp(0.0, 1.0)
      if distance(pixel, Point { x: a.x + share * dx, y: a.y + share * dy }) <= radius {
        value = bright
      }
    }
  }
}

// Paints a few streaks and stars, which often cross, meet or overlap.
pub fn cluttered_sky(edit rng: random.Rng) -> Picture {
  var picture = dark_sky()
  for _ in 0..rng.between(2, 6) {
    start = Point { x: 90.0 * rng.float(), y: 90.0 * rng.float() }
    end = Point { x: 90.0 * rng.float(), y: 90.0 * rng.float() }
    paint(edit picture, start, if rng.chance(0.7) { end } else { start }, 0.75 + 3.0 * rng.float())
  }

  picture
}

// Returns a sky in which just these pixels are lit.
pub fn sky_with(pixels: [Pixel]) -> Picture {
  var picture = dark_sky()
  for pixel in pixels { picture[pixel.y][pixel.x] = bright }
  picture
}

// Its place is measured from the middle of a streak.
pub data Star { along: F64, across: F64, radius: F64 }

// A streak that reaches `half` each way from its center, and the stars that it runs over.
pub data Track { center: Point, angle: F64, radius: F64, half: F64, stars: List<Star> }

// The streak's line passes through each star, anywhere from its middle to its edge.
pub fn any_track(seed: u64) -> Track {
  var rng = random.new(seed)
  (center, angle) = (near_middle(edit rng), pi * rng.float())
  (radius, half) = (0.75 + 1.25 * rng.float(), 30.0 + 10.0 * rng.float())
  stars = List.filled_by(rng.between(1, 3), _ => {
    star_radius = 1.5 + 1.5 * rng.float()
    along = (half - 5.0) * (2.0 * rng.float() - 1.0)
    Star { along, across: star_radius * (2.0 * rng.float() - 1.0), radius: star_radius }
  })

  Track { center, angle, radius, half, stars }
}

pub fn Track.painted(self) -> Picture {
  var picture = dark_sky()
  paint(edit picture, moved(@center, @angle, -@half), moved(@center, @angle, @half), @radius)
  for star in @stars {
    middle = moved(moved(@center, @angle, star.along), @angle + pi / 2.0, star.across)
    paint(edit picture, middle, middle, star.radius)
  }

  picture
}
