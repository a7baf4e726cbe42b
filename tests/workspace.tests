import random
import sim
import streaks { Finder, Rows, Settings }
import ./pictures {
  Picture, drawn, faint, feed, find, flood_fill, noise, plain_outline, settings_for,
}

fn with_room(picture: Picture, max_runs: Int) -> Settings {
  Settings { ..settings_for(picture), max_runs }
}

test "a row that just fits is complete" {
  picture = drawn(["#.#.#"])
  report = find(picture, with_room(picture, 3))
  expect report.shapes.size == 3 and report.incomplete.is_empty()
}

test "a shape that crosses a full row is lost whole, and all its rows are named" {
  picture = drawn([
    "......#.",
    "........",
    "#......#",
    "#......+",
    "#.+.+..+",
    "#......+",
    "........",
    "......#.",
  ])

  report = find(picture, with_room(picture, 2))
  expect report.incomplete == [Rows { first: 2, last: 5 }]
  expect report.outlines() == [(0, 2, 0, 5, 4), (6, 0, 6, 0, 1), (6, 7, 6, 7, 1)]
}

test "full rows in succession are one range, and the next picture starts afresh" {
  crowded = drawn(["+.+.+", "+.+.+", "+.+.+"])
  var finder = Finder.new(with_room(crowded, 1))
  expect feed(edit finder, crowded).incomplete == [Rows { first: 0, last: 2 }]

  report = feed(edit finder, drawn(["....#"]))
  expect report.outlines() == [(4, 0, 4, 0, 1)] and report.incomplete.is_empty()
}

fn run_count(row: [u16]) -> Int {
  var count = 0
  for x, value in row {
    count += Int(value >= faint and (x == 0 or row[x - 1] < faint))
  }

  count
}

test "a full workspace invents nothing, and loses nothing silently" (seed: u64) {
  var rng = random.new(seed)
  for lit_share in [0.03, 0.1, 0.3, 0.6] {
    picture = noise(edit rng, try rng.choice([7, 30, 64, 140]), 30, lit_share, 0.3)
    counts = picture.map(row => run_count(row))
    max_runs = max(1, try counts.sorted().get(try rng.choice([0, 15, 25, 28, 29])))
    settings = with_room(picture, max_runs)
    report = find(picture, settings)

    var missing = flood_fill(picture, settings).map(pixels => plain_outline(pixels))
    for outline in report.outlines() {
      expect missing.has(outline)
      missing.remove(try missing.find(outline))
    }

    for (_, top, _, bottom, _) in missing {
      expect report.incomplete.any(rows => rows.first <= top and bottom <= rows.last)
    }

    for y, count in counts {
      if count > max_runs {
        expect report.incomplete.any(rows => rows.first <= y <= rows.last)
      }
    }

    for rows in report.incomplete {
      expect counts[rows.first..rows.last + 1].any(count => count > max_runs)
    }
  }
}

test "a finder allocates nothing once it's made" (seed: u64) {
  var rng = random.new(seed)
  picture = noise(edit rng, 100, 20, 0.3, 0.3)
  var finder = Finder.new(with_room(picture, 22))
  expect sim.bytes_allocated(() => {
    for row in picture { _ = finder.add_row(row) }
    _ = finder.finish()
  }) == 0
}
