import random
import ./internal/moments
import ./tests/pictures { noise, settings_for }
import ./tests/plain { plain_replies, replies }

const tiny = Settings { width: 3, faint: 1, bright: 2, max_runs: 2 }

test "settings that make no sense are refused" {
  expect Finder.new(Settings { ..tiny, width: 0 }) fails :width_out_of_range(0)
  expect Finder.new(Settings { ..tiny, width: max_side + 1 }) fails :width_out_of_range(_)
  expect Finder.new(Settings { ..tiny, faint: 3 }) fails :faint_above_bright
  expect Finder.new(Settings { ..tiny, max_runs: 0 }) fails :no_room_for_runs
  expect Finder.new(Settings { ..tiny, bad_columns: [each(-1, 3)] }) fails :bad_column_outside(_)

  nan = F64.nan()
  for criteria in [Criteria { min_streak_length: nan }, Criteria { min_streak_elongation: nan }] {
    expect Finder.new(Settings { ..tiny, criteria }) fails :criterion_is_nan
  }

  (x, y) = each((-1, 0), (3, 0), (0, -1), (0, max_side))
  expect Finder.new(Settings { ..tiny, bad_pixels: [Pixel { x, y }] }) fails :bad_pixel_outside(_)
}

test "a shape is returned with the first row that doesn't touch it" {
  var finder = Finder.new(tiny)
  expect finder.add_row([2, 0, 2]).is_empty()
  expect finder.add_row([0, 0, 1]).size == 1
  expect finder.finish().size == 1
  expect finder.finish().is_empty()
}

test "a row of the wrong width is refused, and the picture carries on" {
  var finder = Finder.new(tiny)
  _ = finder.add_row([2, 0, 0])
  expect finder.add_row([0, 0]) fails :wrong_width(2)
  expect finder.add_row([0, 0, 0, 0]) fails :wrong_width(4)
  _ = finder.add_row([1, 0, 0])
  expect finder.row_count == 2
  expect finder.finish() is [:shape(shape)] and shape.pixel_count == 2
}

test "the last possible row is taken, and the one after it is refused" {
  var finder = Finder.new(tiny)
  finder.row_count = max_side - 1
  _ = finder.add_row([2, 2, 2])
  expect finder.add_row([2, 2, 2]) fails :too_many_rows
  expect finder.finish() is [:shape(shape)] and shape.bounds.bottom == max_side - 1
}

test "the plain version's answers are given far down a picture too" (seed: u64) {
  var rng = random.new(seed)
  picture = noise(edit rng, 70, 16, try rng.choice([0.1, 0.4]), 0.2)
  criteria = Criteria { min_streak_length: 0.0, min_streak_elongation: 0.0 }
  settings = Settings { ..settings_for(picture), criteria }
  var finder = Finder.new(settings)

  // There the sums move from floats to wide integers.
  across_the_change = moments.exact_rows(settings.width) - rng.between(-1, 17)
  for top in [max_side - picture.size, across_the_change, rng.below(1 << rng.between(10, 29)), 0] {
    finder.row_count = top
    expect replies(edit finder, picture) == plain_replies(picture, settings, top)
  }
}
