// Returns each run's start and end, and whether it's bright. Faint is 1, and bright is 2.
fn scan(
  edit defects: Defects,
  y: Int,
  row: [u16],
  bad_columns: [Int] = [],
) -> List<(Int, Int, Bool)> {
  var scanner = Scanner.new(row.size, 1, 2, row.size, bad_columns), found = List<(Int, Int, Bool)>()
  scanner.mark(row)
  defects.exclude(y, edit scanner)
  scanner.settle()
  scanner.choose_runs()
  var walk = scanner.walk_runs()
  expect scanner.next_run(edit walk) is none

  // With a lit row below it, no run is left out for being alone.
  scanner.mark(List.filled(row.size, u16(1)))
  scanner.settle()
  scanner.choose_runs()
  walk = scanner.walk_runs()
  while scanner.next_run(edit walk) is some(run) {
    found.push((Int(run.start), Int(run.end), run.has_bright))
  }

  found
}

test "a bad pixel splits a run, and makes neither part bright" {
  x = each(1, 63, 64, 127, 128)
  var defects = Defects.new([Pixel { x, y: 0 }], 130), row = List.filled(130, u16(1))
  row[x] = 2
  expect scan(edit defects, 0, row) == [(0, x, false), (x + 1, 130, false)]
}

test "bad pixels may be unsorted or repeated, and apply to their own rows of each picture" {
  pixels = [Pixel { x: 2, y: 2 }, Pixel { x: 0, y: 0 }, Pixel { x: 1, y: 2 }, Pixel { x: 0, y: 0 }]
  var defects = Defects.new(pixels, 3)
  for _ in 0..2 {
    expect scan(edit defects, 0, [2, 2, 2]) == [(1, 3, true)]
    expect scan(edit defects, 1, [2, 2, 2]) == [(0, 3, true)]
    expect scan(edit defects, 2, [2, 2, 2]) == [(0, 1, true)]
    defects.rewind()
  }
}

test "a bad column is dark in every row" {
  var defects = Defects.new([], 3)
  for y in 0..3 {
    expect scan(edit defects, y, [1, 2, 2], [1]) == [(0, 1, false), (2, 3, true)]
  }
}

test "a bad pixel is found after a distance of any length" {
  (width, distance) =
    (50_000, each(0, 1, long_distance - 1, long_distance, long_distance + 1, 3 * long_distance))
  pixels =
    [distance, 2 * distance].map(position => Pixel { x: position % width, y: position / width })
  var defects = Defects.new(pixels + [Pixel { x: width - 1, y: max_side - 1 }], width)
  for y in 0..9 {
    found = scan(edit defects, y, List.filled(width, u16(1)))
    in_row = Set.of(pixels.filter(pixel => pixel.y == y).map(pixel => pixel.x))
    expect found.sum(((start, end, _)) => end - start) == width - in_row.size
    expect found.all(((start, end, _)) => not in_row.any(x => start <= x < end))
  }
}
