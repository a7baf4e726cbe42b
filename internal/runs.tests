// Lists the runs of a row that's followed by a lit one, so that none of them is alone.
fn scan(row: [u16], faint: u16, bright: u16, max_runs: Size = 10_000) -> List<Run> {
  scan_between(
    List.filled(row.size, u16(0)),
    row,
    List.filled(row.size, faint),
    faint,
    bright,
    max_runs,
  )
}

fn scan_between(
  above: [u16],
  row: [u16],
  below: [u16],
  faint: u16 = 1,
  bright: u16 = 2,
  max_runs: Size = 10_000,
) -> List<Run> {
  var scanner = Scanner.new(row.size, faint, bright, max_runs), runs = List<Run>()
  for pixels in [above, row, below] {
    scanner.mark(pixels)
    scanner.settle()
    runs.clear()
    scanner.choose_runs()
    var walk = scanner.walk_runs()
    while scanner.next_run(edit walk) is some(found) { runs.push(found) }
    scanner.keep_values(pixels)
  }

  expect (scanner.middle_holds is :runs_and_overflow)
    == (plain_scan(row, faint, bright).size > max_runs)
  runs
}

fn run(start: Int, end: Int, has_bright: Bool, peak: u16 = 0) -> Run {
  Run { start: i32(start), end: i32(end), has_bright, continues: true, peak }
}

// Looks at one pixel at a time.
fn plain_scan(row: [u16], faint: u16, bright: u16) -> List<Run> {
  var runs = List<Run>()
  for x, pixel in row {
    if pixel < faint { continue }
    if x == 0 or row[x - 1] < faint { runs.push(run(x, 0, false)) }
    edit last = runs[runs.size - 1]
    last.end = i32(x + 1)
    if pixel >= bright { (last.has_bright, last.peak) = (true, max(last.peak, pixel)) }
  }

  runs
}

test "a pixel that equals a threshold has reached it" {
  expect scan([9, 10, 19, 0, 20, 10], 10, 20) == [run(1, 3, false), run(4, 6, true, 20)]
}

test "pixels are compared as unsigned numbers" {
  var row = List.filled(128, u16(0x7fff))
  row[5] = 0x8000
  row[70] = 0xffff
  expect scan(row, 0x8000, 0xffff) == [run(5, 6, false), run(70, 71, true, 0xffff)]
}

test "a threshold of 0 lights the row, and nothing past its end" {
  width = each(1, 63, 64, 65, 128, 200)
  expect scan(List.filled(width, u16(0)), 0, 0) == [run(0, width, true)]
}

test "a run is found whole, wherever it and its bright pixel lie among the blocks" {
  places = [0, 1, 62, 63, 64, 65, 127, 128, 191]
  for first in places {
    for last in places.filter(x => x >= first) {
      for spot in places {
        var row = List.filled(192, u16(0))
        row[first..last + 1].fill(1)
        has_bright = first <= spot <= last
        if has_bright { row[spot] = 2 }
        expect scan(row, 1, 2) == [run(first, last + 1, has_bright, if has_bright { 2 } else { 0 })]
      }
    }
  }
}

test "runs that don't fit become one overflow, which reaches the row's end" {
  row: List<u16> = [2, 0, 1, 0, 2, 0]
  expect scan(row, 1, 2, max_runs: 3) == plain_scan(row, 1, 2)
  expect scan(row, 1, 2, max_runs: 1) == [run(0, 1, true, 2), run(2, 6, true, 2)]
}

test "a faint pixel is listed just if something touches it, unless one is a tip" {
  (x, dx, dy) = (each(2, 63, 64, 511, 512), each(-2..=2), each(0, 2))
  var rows = List.filled(3, List.filled(520, u16(0)))
  rows[1][x] = 1
  rows[dy][x + dx] = 1

  // Away from a block's edge, the upper of the two is a tip, and both are left out.
  upper = if dy == 2 { x } else { x + dx }
  has_tip = 2 <= upper % 64 <= 61
  expected: List<Run> = if dx.abs() <= 1 and not has_tip {
    [Run { ..run(x, x + 1, false), continues: dy == 2 }]
  } else {
    []
  }

  expect scan_between(rows[0], rows[1], rows[2]) == expected
}

test "a tip is given just if the run below it is listed" {
  (x, dx, goes_on) = (each(2, 61, 66), each(-1..=1), each(false, true))
  var rows = List.filled(4, List.filled(130, u16(0)))
  rows[0][x] = 1
  rows[1][x + dx] = 1
  if goes_on { rows[2][x + dx] = 1 }

  var scanner = Scanner.new(130, 1, 2, 10), starts = List<Int>(), tips = List<Int>()
  for pixels in rows {
    scanner.mark(pixels)
    scanner.settle()
    scanner.choose_runs()
    var walk = scanner.walk_runs()
    while scanner.next_run(edit walk) is some(found) { starts.push(found.start) }
    walk = scanner.kept_tips.walk()
    while scanner.kept_tips.next_set(edit walk) is some(tip) { tips.push(tip) }
  }

  if goes_on {
    expect starts == [x + dx, x + dx] and tips == [x]
  } else {
    expect starts.is_empty() and tips.is_empty()
  }
}

test "two faint pixels are listed if either is touched or bright, and three always are" {
  var rows = List.filled(3, List.filled(130, u16(0)))
  x = each(2, 61, 62, 63, 64)
  rows[1][x..x + 2].fill(1)

  // A pair that's in two blocks isn't looked at.
  expect scan_between(rows[0], rows[1], rows[2]).size == Int(x == 63)

  (y, dx, value) =
    each((0, -1, 1), (0, 2, 1), (2, -1, 1), (2, 2, 1), (1, 0, 2), (1, 1, 2), (1, 2, 1))
  rows[y][x + dx] = u16(value)
  expect scan_between(rows[0], rows[1], rows[2]) is [found] and found.start == x
}

test "a run of any length continues just if it reaches a pixel below" {
  var row = List.filled(200, u16(0))
  for start in 62..72 {
    for end in start + 50..start + 66 {
      row.fill(0)
      row[start..end].fill(1)
      for x in [start - 2, start - 1, end, end + 1] {
        below = List.filled_by(row.size, k => u16(Int(k == x)))
        expect scan_between(row, row, below)
          == [Run { ..run(start, end, false), continues: start - 1 <= x <= end }]
      }
    }
  }
}

type Level = u16 where it <= 2
type Length = Int where 1 <= it <= 140

test "runs match a plain scan" (first: Level, stretches: List<(Level, Length)>) {
  var row: List<u16> = [first]
  for (level, length) in stretches { row.grow_by(length, level) }
  expect scan(row, 1, 2) == plain_scan(row, 1, 2)
}

test "runs match a plain scan, for any thresholds" (pixels: List<u16>, a: u16, b: u16) {
  var row: List<u16> = [a]
  for _ in 0..9 { row.extend(pixels) }
  expect scan(row, min(a, b), max(a, b)) == plain_scan(row, min(a, b), max(a, b))
}
