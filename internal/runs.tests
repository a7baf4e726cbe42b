fn scan(row: [u16], faint: u16, bright: u16, max_runs: Size = 10_000) -> List<Run> {
  var scanner = Scanner.new(row.size, faint, bright)
  var runs = List.filled(max_runs + 1, Run { start: 0, end: 0, has_bright: false })
  scanner.mark(row)
  count = scanner.find_runs(row, edit runs)
  runs.truncate(count)
  runs
}

// Looks at one pixel at a time.
fn plain_scan(row: [u16], faint: u16, bright: u16) -> List<Run> {
  var runs = List<Run>()
  for x, pixel in row {
    if pixel < faint { continue }
    if x == 0 or row[x - 1] < faint { runs.push(Run { start: u32(x), end: 0, has_bright: false }) }
    edit run = runs[runs.size - 1]
    run.end = u32(x + 1)
    if pixel >= bright { run.has_bright = true }
  }

  runs
}

test "a pixel that equals a threshold has reached it" {
  expect scan([9, 10, 19, 0, 20, 10], 10, 20)
    == [Run { start: 1, end: 3, has_bright: false }, Run { start: 4, end: 6, has_bright: true }]
}

test "pixels are compared as unsigned numbers" {
  var row = List.filled(128, u16(0x7fff))
  row[5] = 0x8000
  row[70] = 0xffff
  expect scan(row, 0x8000, 0xffff)
    == [Run { start: 5, end: 6, has_bright: false }, Run { start: 70, end: 71, has_bright: true }]
}

test "a threshold of 0 lights the row, and nothing past its end" {
  width = each(1, 63, 64, 65, 128, 200)
  expect scan(List.filled(width, u16(0)), 0, 0)
    == [Run { start: 0, end: u32(width), has_bright: true }]
}

test "a run is found whole, wherever it and its bright pixel lie among the blocks" {
  places = [0, 1, 62, 63, 64, 65, 127, 128, 191]
  for first in places {
    for last in places.filter(x => x >= first) {
      for spot in places {
        var row = List.filled(192, u16(0))
        row[first..last + 1].fill(1)
        has_bright = first <= spot <= last
        if has_bright { row[spot] = 2 }
        expect scan(row, 1, 2) == [Run { start: u32(first), end: u32(last + 1), has_bright }]
      }
    }
  }
}

test "runs that don't fit become one overflow, which reaches the row's end" {
  row: List<u16> = [2, 0, 1, 0, 2, 0]
  expect scan(row, 1, 2, max_runs: 3) == plain_scan(row, 1, 2)
  expect scan(row, 1, 2, max_runs: 1) == [
    Run { start: 0, end: 1, has_bright: true },
    Run { start: 2, end: 6, has_bright: false, is_overflow: true },
  ]
}

type Level = u16 where it <= 2
type Length = Int where 1 <= it <= 140

test "runs match a plain scan" (first: Level, stretches: List<(Level, Length)>) {
  var row: List<u16> = [first]
  for (level, length) in stretches { row.grow_by(length, level) }
  expect scan(row, 1, 2) == plain_scan(row, 1, 2)
}

test "runs match a plain scan, for any thresholds" (pixels: List<u16>, a: u16, b: u16) {
  var row: List<u16> = [a]
  for _ in 0..9 { row.extend(pixels) }
  expect scan(row, min(a, b), max(a, b)) == plain_scan(row, min(a, b), max(a, b))
}
