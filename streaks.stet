// Finds stars and streaks in a camera's picture, a row at a time, without keeping the picture.

pub module

must only panic explicitly

part internal/stages

import ./internal/blob { RowNumber }
import ./internal/defects { Defects }
import ./internal/gaps { GappedRow }
import ./internal/joining { Joiner }
import ./internal/growth
import ./internal/kinds
import ./internal/limits
import ./internal/moments
import ./internal/picture { Mark, Picture, fitted }
import ./internal/read_ahead
import ./internal/region { Region }
import ./internal/shortcuts
import ./internal/runs { Scanner }
import ./internal/shapes { Batch, tell_all, tells_of }

// The most columns or rows in a picture, which is about a billion.
pub const max_side = limits.max_side

pub type Pixel = defects.Pixel
pub type Point = kinds.Point
pub type Bounds = shapes.Bounds
pub type Criteria = kinds.Criteria
pub type Kind = kinds.Kind
pub type Shape = shapes.Shape
pub type Rows = shapes.Rows

// Either `:shape(Shape)` or `:incomplete(Rows)`. The second says that the workspace filled, and
// that shapes within those rows may be missing.
pub type Finding = shapes.Finding

pub data Settings {
  // The number of pixels in each row.
  width: Int,
  // Shapes are made of the pixels that are at least `faint`. A shape is kept only if one of its
  // pixels is at least `bright`.
  faint: u16,
  bright: u16,
  // The most runs that the workspace holds for one row, whether or not they're bright. It never
  // fills if this is at least half of the width, rounded up.
  max_runs: Int,
  // These count as dark unless they're bridged, whatever the camera says. They can be in any order.
  bad_pixels: List<Pixel> = [],
  bad_columns: List<Int> = [],
  criteria: Criteria = Criteria {},
  // The widest gap to bridge. A gap is a whole stretch of bad pixels in one row. If the good pixels
  // on both sides of it are at least `faint`, its own count as faint too.
  max_bridge: Int = 0,
}

pub type SettingsError =
  | width_out_of_range(Int)
  | faint_above_bright
  | no_room_for_runs
  | criterion_is_nan
  | bad_pixel_outside(Pixel)
  | bad_column_outside(Int)
  | negative_spread_limit
  | negative_bridge_limit

SettingsError is Shown {
  fn text(self) -> Text {
    match self {
      :width_out_of_range(width) => "width is {width}, but must be from 1 to {max_side}"
      :faint_above_bright => "the faint threshold is above the bright one"
      :no_room_for_runs => "max_runs must be at least 1"
      :criterion_is_nan =>
        "min_streak_length, min_streak_elongation and max_streak_spread can't be NaN"
      :bad_pixel_outside(pixel) => "the bad pixel at ({pixel.x}, {pixel.y}) is outside the picture"
      :bad_column_outside(x) => "the bad column {x} is outside the picture"
      :negative_spread_limit => "max_streak_spread can't be below 0"
      :negative_bridge_limit => "max_bridge can't be below 0"
    }
  }
}

internal spec fn Settings.make_sense(self) -> Bool {
  1 <= @width <= max_side
    and @faint <= @bright
    and @max_runs >= 1
    and not (@criteria.min_streak_length.is_nan() or @criteria.min_streak_elongation.is_nan())
    and @criteria.max_streak_spread >= 0.0
    and @max_bridge >= 0
    and (every pixel in @bad_pixels { 0 <= pixel.x < @width and 0 <= pixel.y < max_side })
    and every x in @bad_columns { 0 <= x < @width }
}

inline fn Settings.check(self) fails SettingsError {
  claim succeeds == @make_sense()

  if not 1 <= @width <= max_side { fail :width_out_of_range(@width) }
  if @faint > @bright { fail :faint_above_bright }
  if @max_runs < 1 { fail :no_room_for_runs }

  // No shape would ever pass a comparison with NaN, so every streak would be called a star, or
  // every tangle a streak.
  Criteria { min_streak_length, min_streak_elongation, max_streak_spread, .. } = @criteria
  if min_streak_length.is_nan() or min_streak_elongation.is_nan() or max_streak_spread.is_nan() {
    fail :criterion_is_nan
  }

  if max_streak_spread < 0.0 { fail :negative_spread_limit }

  for pixel in @bad_pixels {
    if not (0 <= pixel.x < @width and 0 <= pixel.y < max_side) { fail :bad_pixel_outside(pixel) }
  }

  for x in @bad_columns {
    if not 0 <= x < @width { fail :bad_column_outside(x) }
  }

  if @max_bridge < 0 { fail :negative_bridge_limit }
}

pub type RowError = wrong_width(Int) | too_many_rows

RowError is Shown {
  fn text(self) -> Text {
    match self {
      :wrong_width(size) => "a row has {size} pixels, which isn't the finder's width"
      :too_many_rows => "a picture can't have more than {max_side} rows"
    }
  }
}

pub type RowCount = Int where 0 <= it <= max_side

pub type Finder {
  stages: Stages,
  // What the latest call returned is at the front.
  found: List<Finding>,
  found_count: Size = 0,
  // The number of rows in this picture so far.
  pub readonly row_count: RowCount = 0,
  internal readonly settings: ProofOnly<Settings>,
} where found_count <= found.size
  claim @stages.follow(@settings) and @stages.are_at_row(@row_count)
  claim @found.size == @stages.joiner.capacity()

// The rows of this picture so far, with what was given up. Only the proofs keep them.
internal spec fn Finder.seen(self) -> Picture { @stages.scanner.seen }

// The pixels of each finding that the latest call returned.
internal spec fn Finder.ended(self) -> [Region] { @stages.ended }

internal spec fn Settings.is_bad(self, x: Int, y: Int) -> Bool {
  @bad_columns.has(x) or any pixel in @bad_pixels { pixel.x == x and pixel.y == y }
}

// Row y, before it's bridged.
internal spec fn Settings.gapped(self, row: [u16], y: Int) -> GappedRow {
  marks = range_list(0, row.size).map(x => {
    is_dark = @is_bad(x, y) or row[x] < @faint
    if is_dark { Mark.dark } else if row[x] < @bright { :faint } else { :bright(row[x]) }
  })

  GappedRow { marks, bad: range_list(0, row.size).map(x => @is_bad(x, y)), max_bridge: @max_bridge }
}

// What each pixel of row y counts as, if the workspace has room.
internal spec fn Settings.marks(self, row: [u16], y: Int) -> [Mark] {
  @gapped(row, y).with_bridges()
}

// Allocates all the memory that the finder will ever use.
pub fn Finder.new(settings: Settings) -> Finder fails SettingsError {
  claim succeeds == settings.make_sense()
  claim if succeeds {
    identical(result.settings, settings) and result.row_count == 0
  }

  settings.check()

  // No row has more runs than half its width. The extra place is for an overflow.
  max_runs = min(settings.max_runs, settings.width.ceil_div(2))
  Finder {
    stages: Stages.new(settings, max_runs),
    found: List.filled(max_runs + 1, Finding.incomplete(Rows { first: 0, last: 0 })),
    settings: proof_only(settings),
  }
}

// Takes the picture's next row, and returns what ended in the row before it, from left to right.
// The next call reuses that list, so copy what you want to keep. A refused row changes nothing.
pub fn Finder.add_row(edit self, row: [u16]) -> edit [Finding] fails RowError {
  @take_row(row)
  @found[..@found_count]
}

// Ends the picture, and returns what reaches its last row. The next row starts a new picture.
pub fn Finder.finish(edit self) -> edit [Finding] {
  @end_picture()
  @found[..@found_count]
}

// The two functions above return places, so they can't have claims. Theirs are in proved.stet.

fn Finder.take_row(edit self, row: [u16]) fails RowError {
  spec y = old @row_count

  claim fails == (row.size != @settings.width or y == max_side)
  claim if fails { identical(self, old self) } else { @row_count == y + 1 }
  claim if succeeds {
    @seen() == (old self).seen().with_row(fitted(@settings.marks(row, y), @settings.max_runs))
  }

  claim if succeeds { tell_all(@found[..@found_count], @ended(), @seen(), y - 1) }

  if row.size != @stages.scanner.width { fail :wrong_width(row.size) }
  if @row_count == max_side { fail :too_many_rows }

  @found_count = @stages.take_row(row, @row_count, edit @found, @settings)
  @row_count += 1
}

fn Finder.end_picture(edit self) {
  spec whole = (old self).seen().with_row([])

  claim @row_count == 0
  claim tell_all(@found[..@found_count], @ended(), whole, old @row_count - 1)

  @found_count = @stages.end_picture(@row_count, edit @found)
  @row_count = 0
}
