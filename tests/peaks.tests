// Examples of a shape's peak, and what must hold of it on any picture.

import random
import streaks { Finder, Finding, Pixel, Point, Rows, Settings, Shape }
import ./examples { lit_where, only_shape, roomy }
import ./pictures { Picture, all_streaks, bright, feed, find, noise, worn_sensor }
import ./plain { replies }

fn peaks_of_specks(picture: Picture, settings: Settings) -> List<u16> {
  report = find(picture, settings)
  expect report.shapes.all(shape => shape.kind is :speck) and report.incomplete.is_empty()
  report.shapes.map(shape => shape.peak)
}

// Two arms with these values at their tops, which only meet in the last row.
fn cup(left: u16, right: u16) -> Picture {
  var picture = lit_where(5, 6, (x, y) => x is 0 | 4 or y == 5)
  picture[0][0] = left
  picture[0][4] = right
  picture
}

test "a star's peak doesn't move its center" {
  star = only_shape([[4, 5, 4], [5, 6, 700], [4, 9, 4]])
  expect star.kind is :star and star.pixel_count == 9 and star.peak == 700
  expect star.center == Point { x: 1.0, y: 1.0 }
}

test "a peak can be anything from 0 to 65535" {
  picture: Picture = [[8, 0, 3, 65535, 32767, 0, 7, 7, 0, 32768, 32768]]
  expect peaks_of_specks(picture, roomy(picture)) == [8, 65535, 32768]

  zeros: Picture = [[0, 0], [0, 0]]
  expect find(zeros, Settings { ..roomy(zeros), faint: 0, bright: 0 }).shapes is [star]
    and star.kind is :star
    and star.pixel_count == 4
    and star.peak == 0
}

test "parts that meet late have the highest of their peaks" {
  shape = only_shape(each(cup(400, 500), cup(500, 400)))
  expect shape.pixel_count == 15 and shape.peak == 500
}

test "a brighter shape inside another's bounds lends it nothing" {
  var picture = cup(400, 500), finder = Finder.new(roomy(picture))
  picture[1][2] = 9000
  told = replies(edit finder, picture)
  expect told[2] is [:shape(speck)] and speck.kind is :speck and speck.peak == 9000
  expect told[6] is [:shape(shape)] and shape.pixel_count == 15 and shape.peak == 500
}

test "the peak can be anywhere along a streak" {
  var picture: Picture = [List.filled(1_000_000, u16(5))]
  picture[0][each(0, 63, 64, 511, 512, 999_999)] = 1234
  streak = only_shape(picture)
  expect streak.kind is :streak(_, _) and streak.peak == 1234
}

test "a run of any length has its own peak, between brighter ones" {
  (start, length) = (each(2, 61), each(1, 2, 15, 16, 17, 32, 33, 55, 56, 57, 65))
  for spot in start..start + length {
    var picture = lit_where(start + length + 2, 1, (x, _) => start <= x < start + length)
    picture[0][start - 2] = 1000
    picture[0][spot] = 10
    picture[0][start + length + 1] = 2000
    expect find(picture, roomy(picture)).shapes.map(shape => shape.peak) == [1000, 10, 2000]
  }
}

test "a tangle has a peak, and lends the next picture nothing" {
  box = lit_where(30, 20, (x, y) => x is 0 | 29 or y is 0 | 19)
  var glinting = copy box, finder = Finder.new(roomy(box))
  glinting[0][29] = 300
  expect feed(edit finder, glinting).shapes is [tangle]
    and tangle.kind is :tangle
    and tangle.pixel_count == 96
    and tangle.peak == 300
  expect feed(edit finder, box).shapes is [next] and next.peak == 9
}

test "the runs that fit in a full row have their own peaks" {
  picture: Picture = [[20, 0, 30, 0, 900]]
  var finder = Finder.new(Settings { ..roomy(picture), max_runs: 2 })
  expect finder.add_row(picture[0]).is_empty()
  expect finder.finish() is [:shape(first), :shape(second), :incomplete(rows)]
    and first.kind is :speck
    and first.peak == 20
    and second.kind is :speck
    and second.peak == 30
    and rows == Rows { first: 0, last: 0 }
}

test "a bad column or pixel is never the peak, whether it's dead or hot, and bridged or not" {
  picture: Picture = [[9, 50, 5, each(0, 65535), 5, 70, 9]]
  settings = each(
    Settings { ..roomy(picture), bad_columns: [3] },
    Settings { ..roomy(picture), bad_pixels: [Pixel { x: 3, y: 0 }] },
  )

  expect peaks_of_specks(picture, settings) == [50, 70]
  expect find(picture, Settings { ..settings, max_bridge: 1 }).shapes is [streak]
    and streak.kind is :streak(_, _)
    and streak.pixel_count == 7
    and streak.peak == 70
}

fn dimmed(finding: Finding) -> Finding {
  if finding is :shape(shape) { :shape(Shape { ..shape, peak: bright }) } else { finding }
}

test "how far a pixel is above bright changes nothing but peaks" (seed: u64) {
  var rng = random.new(seed)
  sensor = worn_sensor(edit rng, 8)
  criteria = try rng.choice([sensor.criteria, all_streaks])
  var finder = Finder.new(Settings { ..sensor, max_runs: rng.between(1, sensor.width), criteria })
  picture = noise(edit rng, sensor.width, 8, rng.float(), 0.3)
  expected = replies(edit finder, picture).map(reply => reply.map(dimmed))
  expect replies(edit finder, picture.map(row => row.map(value => min(value, bright)))) == expected
}
