import random
import ./tests/pictures { all_streaks, bright, feed, noise, plain_outline, settings_for }
import ./tests/plain { plain_replies, replies }

const tiny = Settings { width: 3, faint: 1, bright: 2, max_runs: 2 }

test "settings that make no sense are refused" {
  expect Finder.new(Settings { ..tiny, width: 0 }) fails :width_out_of_range(0)
  expect Finder.new(Settings { ..tiny, width: max_side + 1 }) fails :width_out_of_range(_)
  expect Finder.new(Settings { ..tiny, faint: 3 }) fails :faint_above_bright
  expect Finder.new(Settings { ..tiny, max_runs: 0 }) fails :no_room_for_runs
  expect Finder.new(Settings { ..tiny, bad_columns: [each(-1, 3)] }) fails :bad_column_outside(_)

  nan = F64.nan()
  for criteria in [Criteria { min_streak_length: nan }, Criteria { min_streak_elongation: nan }] {
    expect Finder.new(Settings { ..tiny, criteria }) fails :criterion_is_nan
  }

  (x, y) = each((-1, 0), (3, 0), (0, -1), (0, max_side))
  expect Finder.new(Settings { ..tiny, bad_pixels: [Pixel { x, y }] }) fails :bad_pixel_outside(_)
}

fn refusal_of(settings: Settings) -> Text? {
  _ = Finder.new(settings) catch e { return "{e}" }
  none
}

test "a refusal says what's wrong" {
  settings = Settings { ..tiny, faint: 3, bright: 8 }
  expect refusal_of(Settings { ..settings, width: 0 })
    == "width is 0, but must be from 1 to 1073741824"
  expect refusal_of(Settings { ..settings, faint: 9 })
    == "the faint threshold is above the bright one"
  expect refusal_of(Settings { ..settings, bad_columns: [3] })
    == "the bad column 3 is outside the picture"
}

test "a limit on bridges below 0 is refused" {
  max_bridge = each(-1, Int.min_value())
  expect Finder.new(Settings { ..tiny, max_bridge }) fails :negative_bridge_limit
}

test "a shape is returned with the first row that doesn't touch it" {
  var finder = Finder.new(tiny)
  expect finder.add_row([2, 0, 2]).is_empty()
  expect finder.add_row([0, 0, 1]).size == 1
  expect finder.finish().size == 1
  expect finder.finish().is_empty()
}

test "a row of the wrong width is refused, and the picture carries on" {
  var finder = Finder.new(tiny)
  _ = finder.add_row([2, 0, 0])
  expect finder.add_row([0, 0]) fails :wrong_width(2)
  expect finder.add_row([0, 0, 0, 0]) fails :wrong_width(4)
  _ = finder.add_row([1, 0, 0])
  expect finder.row_count == 2
  expect finder.finish() is [:shape(shape)] and shape.pixel_count == 2
}

test "the last possible row is taken, and the one after it is refused" {
  var finder = Finder.new(tiny)
  finder.row_count = max_side - 1
  _ = finder.add_row([2, 2, 2])
  expect finder.add_row([2, 2, 2]) fails :too_many_rows
  expect finder.finish() is [:shape(shape)] and shape.bounds.bottom == max_side - 1
}

test "the plain version's answers are given far down a picture too" (seed: u64) {
  var rng = random.new(seed)
  picture = noise(edit rng, 70, 16, try rng.choice([0.1, 0.4]), 0.2)
  max_streak_spread = each(F64.infinity(), 0.3)
  criteria = Criteria { ..all_streaks, max_streak_spread }
  var settings = Settings { ..settings_for(picture), criteria }
  if each(false, true) {
    (settings.bad_columns, settings.max_bridge) = ([9, 30, 63, 64], 2)
  }

  var finder = Finder.new(settings)

  // There the sums move from floats to wide integers.
  across_the_change = moments.exact_rows(settings.width) - rng.between(-1, 17)
  for top in [max_side - picture.size, across_the_change, rng.below(1 << rng.between(10, 29)), 0] {
    finder.row_count = top
    expect replies(edit finder, picture) == plain_replies(picture, settings, top)
  }
}

// The step from one pixel to the next along a level line, an upright one and each diagonal.
const steps = [(1, 0), (0, 1), (1, 1), (1, -1)]

// A spine of `count` pixels, each with a rib across it. The ribs are short and reach equally far on
// both sides, so the spine is the best-fitting line and its ends are the shape's. It's judged as if
// `top` dark rows came before its picture.
data Fishbone { start: Pixel, count: Int, pixels: List<Pixel>, top: RowCount }

fn any_fishbone(edit rng: random.Rng, step: Pixel) -> Fishbone {
  count = rng.between(2, 24)
  start = Pixel { x: count / 6 + rng.below(20), y: count + count / 6 }
  var pixels = List<Pixel>()
  for i in 0..count {
    rib = rng.between(0, count / 6)
    for k in -rib..=rib {
      pixels.push(Pixel {
        x: start.x + i * step.x - k * step.y,
        y: start.y + i * step.y + k * step.x,
      })
    }
  }

  tops = [0, rng.below(1 << rng.between(1, 29)), max_side - 60]
  Fishbone { start, count, pixels, top: rng.choice(tops) else panic("there are choices") }
}

fn Fishbone.kind(self, criteria: Criteria) -> Kind {
  (_, _, right, bottom, _) = plain_outline(@pixels)
  var picture = List.filled(bottom + 1, List.filled(right + 1, u16(0)))
  for pixel in @pixels { picture[pixel.y][pixel.x] = bright }

  var finder = Finder.new(Settings { ..settings_for(picture), criteria })
  finder.row_count = @top
  feed(edit finder, picture).sole_shape().kind
}

test "a level, upright or diagonal shape's true length decides its kind, wherever it is" (
  seed: u64,
) {
  var rng = random.new(seed)
  for (x, y) in steps {
    fishbone = any_fishbone(edit rng, Pixel { x, y })
    length = F64(fishbone.count - 1) * F64(x).hypot(F64(y))
    elongation = (length + 1.0).powi(2) / F64(fishbone.pixels.size)

    // Its ribs can make it a tangle by default, so these put no limit on its spread.
    just_met = Criteria {
      ..all_streaks,
      min_streak_length: length,
      min_streak_elongation: elongation,
    }

    expect fishbone.kind(just_met) is :streak(_, _)

    longer = Criteria { ..just_met, min_streak_length: length + 1e-4 }
    thinner = Criteria { ..just_met, min_streak_elongation: elongation + 1e-4 }
    expect fishbone.kind(longer) is :star | :speck
    expect fishbone.kind(thinner) is :star | :speck
  }
}

test "a shape's true spread decides its kind, wherever it is and whichever way it points" (
  seed: u64,
) {
  var rng = random.new(seed)
  for (x, y) in steps {
    fishbone = any_fishbone(edit rng, Pixel { x, y })
    Fishbone { start, count, pixels, .. } = fishbone
    step = F64(x).hypot(F64(y))
    squares = pixels.sum(pixel => ((pixel.y - start.y) * x - (pixel.x - start.x) * y).pow(2))
    spread = (F64(squares) / F64(pixels.size)).sqrt() / step
    thickness = F64(pixels.size) / (F64(count - 1) * step + 1.0)
    just_met = Criteria { ..all_streaks, max_streak_spread: spread / thickness }
    expect fishbone.kind(just_met) is :streak(_, _)

    stricter = Criteria { ..all_streaks, max_streak_spread: (spread - 2e-5) / thickness }
    if squares > 0 { expect fishbone.kind(stricter) is :tangle }
  }
}

test "the limit on spread changes nothing but streaks into tangles" (seed: u64) {
  var rng = random.new(seed)
  picture = noise(edit rng, 70, 16, try rng.choice([0.15, 0.3, 0.4]), 0.3)
  settings = Settings { ..settings_for(picture), max_runs: try rng.choice([16, 35]) }
  [lax, strict] = [F64.infinity(), try rng.choice([0.0, rng.float(), 1.0])].map(
    max_streak_spread => {
      var finder = Finder.new(Settings { ..settings, criteria: Criteria { max_streak_spread } })
      replies(edit finder, picture)
    }
  ) else panic("there are two")

  for call, findings in strict {
    expect findings.size == lax[call].size
    for i, finding in findings {
      if finding is :shape(tangle) and tangle.kind is :tangle {
        expect lax[call][i] is :shape(streak)
          and streak.kind is :streak(_, _)
          and tangle == Shape { ..streak, kind: :tangle }
      } else {
        expect finding == lax[call][i]
      }
    }
  }
}
