// Worked examples of what's a tangle and what's a streak. judging.tests has the generated ones.

import streaks { Settings, Shape }
import ./pictures { Picture, find }

fn picture_of(width: Size, height: Size, is_lit: fn(Int, Int) -> Bool) -> Picture {
  List.filled_by(height, y => List.filled_by(width, x => if is_lit(x, y) { u16(9) } else { 0 }))
}

fn roomy(picture: Picture) -> Settings {
  Settings { width: picture[0].size, faint: 3, bright: 8, max_runs: 4 }
}

fn only_shape(picture: Picture) -> Shape {
  report = find(picture, roomy(picture))
  expect report.shapes.size == 1 and report.incomplete.is_empty()
  report.shapes[0]
}

fn crossing() -> Picture { picture_of(100, 50, (x, y) => y == x / 2 or y == 49 - x / 2) }

test "two streaks that cross aren't given as one streak" {
  expect only_shape(crossing()).kind is not :streak(_, _)
}
