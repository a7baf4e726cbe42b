// Streams large pictures with known answers through the built package.

import random
import streaks { Criteria, Finder, Finding, Kind, Point, Rows, Settings }

const side = 16_384

fn check(holds: Bool, what: Str) {
  if not holds { panic("wrong answer: {what}") }
}

// `draw` fills in a dark row. Any pixel above 0 is lit, and 2 is bright.
fn stream(
  width: Size,
  height: Size,
  max_runs: Int,
  criteria: Criteria = Criteria {},
  draw: fn(Int, edit [u16]),
) -> List<Finding> {
  var finder = Finder.new(Settings { width, faint: 1, bright: 2, max_runs, criteria })
  var row = List.filled(width, u16(0)), found = List<Finding>()
  for y in 0..height {
    row.fill(0)
    draw(y, edit row)
    found.extend(finder.add_row(row))
  }

  found.extend(finder.finish())
  found
}

// A faint diagonal whose last pixel is bright, and a grid of stars that keeps clear of it.
fn streak_among_stars() {
  found = stream(side, side, 129, (y, edit row) => {
    row[y] = if y == side - 1 { 2 } else { 1 }
    if y % 128 < 3 {
      for x in 63..side by 128 { row[x..x + 3].fill(2) }
    }
  })

  stars = found.count(
    finding => finding is :shape(shape) and shape.kind is :star and shape.pixel_count == 9
  )
  check(stars == 128 * 128 and found.size == stars + 1, "the stars")

  corner = Point { x: F64(side - 1), y: F64(side - 1) }
  is_whole = found[stars] is :shape(shape)
    and shape.pixel_count == side
    and shape.kind is :streak(a, b)
    and a.x.hypot(a.y) < 1e-6
    and (b.x - corner.x).hypot(b.y - corner.y) < 1e-6
  check(is_whole, "the streak")
}

// Every other column is lit, and only the last row joins them.
fn draw_comb(y: Int, edit row: [u16]) {
  for x in 0..side by 2 { row[x] = 1 }
  if y == 1023 { row.fill(2) }
}

fn comb() {
  found = stream(side, 1024, side / 2, (y, edit row) => draw_comb(y, edit row))
  check(found is [:shape(shape)] and shape.pixel_count == 1023 * side / 2 + side, "the comb")

  cramped = stream(side, 1024, side / 2 - 1, (y, edit row) => draw_comb(y, edit row))
  check(cramped == [Finding.incomplete(Rows { first: 0, last: 1023 })], "the comb that doesn't fit")
}

// Near this density, shapes are at their most tangled. The width isn't a whole number of blocks.
fn dense_noise() {
  var rng = random.new(1), lit = 0
  found = stream(4099, 2048, 2050, (_, edit row) => {
    for edit value in row {
      value = if rng.chance(0.4) { 2 } else { 0 }
      lit += value / 2
    }
  })

  total = found.sum(finding => if finding is :shape(shape) { shape.pixel_count } else { 0 })
  check(total == lit, "the dense noise's pixels")
}

// A fully lit picture has the largest sums there are. Each of these outgrows floats near its end.
fn all_lit() {
  for (width, height) in [(8192, 8200), (70_001, 20), (3, 120_000)] {
    found = stream(width, height, 1, (_, edit row) => row.fill(2))
    is_exact = found is [:shape(shape)]
      and shape.center == Point { x: F64(width - 1) / 2.0, y: F64(height - 1) / 2.0 }
      and (shape.length - F64(max(width, height) - 1)).abs() < 1e-9
    check(is_exact, "all lit, {width} by {height}")
  }
}

// Returns the kind of the one shape that's drawn.
fn kind_with(max_streak_spread: F64, width: Size, height: Size, draw: fn(Int, edit [u16])) -> Kind {
  found = stream(width, height, 2, Criteria { max_streak_spread }, draw)
  [:shape(shape)] = found else panic("wrong answer: there should be one shape")
  shape.kind
}

fn long_lines() {
  for limit in [0.0, 1.0] {
    for (width, height) in [(1_000_000, 1), (1, 1_000_000)] {
      check(
        kind_with(limit, width, height, (_, edit row) => row.fill(2)) is :streak(_, _),
        "a line",
      )
    }
  }

  for (width, height) in [(1_000_000, 2), (2, 1_000_000)] {
    check(kind_with(0.25, width, height, (_, edit row) => row.fill(2)) is :streak(_, _), "a bar")
    check(kind_with(0.24, width, height, (_, edit row) => row.fill(2)) is :tangle, "a bar at 0.24")
  }
}

// One stray pixel gives it a spread of 0.006.
fn long_diagonal() {
  for has_stray in [false, true] {
    kind = kind_with(0.0, side, side, (y, edit row) => {
      row[side - 1 - y] = 2
      if has_stray and y == side / 2 { row[side - y] = 2 }
    })

    check(if has_stray { kind is :tangle } else { kind is :streak(_, _) }, "the diagonal")
  }
}

const dark_rows = 3_000_000

fn far_crossing_with(limit: F64) -> Kind {
  kind_with(limit, 100, dark_rows + 50, (y, edit row) => {
    if y < dark_rows { return }
    x = 2 * (y - dark_rows)
    row[x..x + 2].fill(2)
    row[98 - x..100 - x].fill(2)
  })
}

fn far_crossing() {
  for limit in [1.0, 7.2] {
    check(far_crossing_with(limit) is :tangle, "the crossing at {limit}")
  }

  y = F64(dark_rows) + 24.5
  streak = Kind.streak(Point { x: 0.0, y }, Point { x: 99.0, y })
  for limit in [7.25, F64.infinity()] {
    check(far_crossing_with(limit) == streak, "the crossing at {limit}")
  }
}

// Checks one lit row, whose bad columns should all be bridged.
fn check_bridged_row(width: Size, take bad_columns: List<Int>, max_bridge: Int) {
  bad_count = bad_columns.size
  var finder =
    Finder.new(Settings { width, faint: 3, bright: 8, max_runs: 1, bad_columns, max_bridge })
  check(finder.add_row(List.filled(width, u16(9))).is_empty(), "before the bridged row has ended")

  is_whole = finder.finish() is [:shape(shape)]
    and (shape.pixel_count, shape.bridged_count) == (width, bad_count)
    and shape.kind == :streak(Point { x: 0.0, y: 0.0 }, Point { x: F64(width - 1), y: 0.0 })
  check(is_whole, "the row with {bad_count} bridged pixels")
}

fn wide_bridges() {
  check_bridged_row(1_000_001, List.filled_by(500_000, i => 2 * i + 1), 1)
  check_bridged_row(1_000_001, List.filled_by(999_999, i => i + 1), 999_999)
}

// Every other pixel is a speck with a value of its own, or a hot one that's bridged to join them.
fn many_peaks() {
  width = 1_000_001
  settings = Settings { width, faint: 3, bright: 8, max_runs: width }
  var row = List.filled_by(width, x => u16(if x % 2 == 0 { 8 + x % 65_521 } else { 0 }))
  var finder = Finder.new(settings)
  _ = finder.add_row(row)
  right_count = finder.finish()
    .count(finding => finding is :shape(speck) and speck.peak == row[speck.bounds.left])
  check(right_count == 500_001, "the specks' peaks")

  bad_columns = List.filled_by(width / 2, i => 2 * i + 1)
  for x in bad_columns { row[x] = 0xffff }
  finder = Finder.new(Settings { ..settings, max_runs: 1, bad_columns, max_bridge: 1 })
  _ = finder.add_row(row)
  check(finder.finish() is [:shape(shape)] and shape.peak == 65_528, "the bridged row's peak")
}

fn main() {
  streak_among_stars()
  comb()
  dense_noise()
  all_lit()
  long_lines()
  long_diagonal()
  far_crossing()
  wide_bridges()
  many_peaks()
}
