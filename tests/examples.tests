// Helpers for the worked examples, in which `faint` is 3, `bright` is 8 and lit pixels are 9.

import streaks { Criteria, Kind, Point, Settings, Shape }
import ./pictures { Picture, find }

pub fn lit_where(width: Size, height: Size, is_lit: fn(Int, Int) -> Bool) -> Picture {
  List.filled_by(height, y => List.filled_by(width, x => u16(if is_lit(x, y) { 9 } else { 0 })))
}

// These have room for 4 runs in a row, which is enough for nearly every example.
pub fn roomy(picture: Picture) -> Settings {
  Settings { width: picture[0].size, faint: 3, bright: 8, max_runs: 4 }
}

pub fn only_shape(picture: Picture, criteria: Criteria = Criteria {}) -> Shape {
  find(picture, Settings { ..roomy(picture), criteria }).sole_shape()
}

pub fn level_streak(left: F64, right: F64, y: F64) -> Kind {
  :streak(Point { x: left, y }, Point { x: right, y })
}
