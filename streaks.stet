// Finds stars and streaks in a camera's picture, a row at a time, without keeping the picture.

pub module

import ./internal/blob { RowNumber }
import ./internal/defects { Defects }
import ./internal/joining { Joiner }
import ./internal/read_ahead
import ./internal/runs { Scanner }
import ./internal/shapes { Batch }

// The most columns or rows in a picture, which is about a billion.
pub const max_side = blob.max_side

pub type Pixel = defects.Pixel
pub type Point = shapes.Point
pub type Bounds = shapes.Bounds
pub type Criteria = shapes.Criteria
pub type Kind = shapes.Kind
pub type Shape = shapes.Shape
pub type Rows = shapes.Rows

// Either `:shape(Shape)` or `:incomplete(Rows)`. The second says that the workspace filled, and
// that shapes within those rows may be missing.
pub type Finding = shapes.Finding

pub data Settings {
  // The number of pixels in each row.
  width: Int,
  // Shapes are made of the pixels that are at least `faint`. A shape is kept only if one of its
  // pixels is at least `bright`.
  faint: u16,
  bright: u16,
  // The most runs that the workspace holds for one row, whether or not they're bright. It never
  // fills if this is at least half of the width, rounded up.
  max_runs: Int,
  // These count as dark, whatever the camera says. They can be in any order.
  bad_pixels: List<Pixel> = [],
  bad_columns: List<Int> = [],
  criteria: Criteria = Criteria {},
}

pub type SettingsError =
  | width_out_of_range(Int)
  | faint_above_bright
  | no_room_for_runs
  | criterion_is_nan
  | bad_pixel_outside(Pixel)
  | bad_column_outside(Int)

SettingsError is Shown {
  fn text(self) -> Text {
    match self {
      :width_out_of_range(width) => "width is {width}, but must be from 1 to {max_side}"
      :faint_above_bright => "the faint threshold is above the bright one"
      :no_room_for_runs => "max_runs must be at least 1"
      :criterion_is_nan => "min_streak_length and min_streak_elongation can't be NaN"
      :bad_pixel_outside(pixel) => "the bad pixel at ({pixel.x}, {pixel.y}) is outside the picture"
      :bad_column_outside(x) => "the bad column {x} is outside the picture"
    }
  }
}

fn Settings.check(self) fails SettingsError {
  if not 1 <= @width <= max_side { fail :width_out_of_range(@width) }
  if @faint > @bright { fail :faint_above_bright }
  if @max_runs < 1 { fail :no_room_for_runs }

  // No shape would ever pass a comparison with NaN, so every streak would be called a star.
  if @criteria.min_streak_length.is_nan() or @criteria.min_streak_elongation.is_nan() {
    fail :criterion_is_nan
  }

  for pixel in @bad_pixels {
    if not (0 <= pixel.x < @width and 0 <= pixel.y < max_side) { fail :bad_pixel_outside(pixel) }
  }

  for x in @bad_columns {
    if not 0 <= x < @width { fail :bad_column_outside(x) }
  }
}

pub type RowError = wrong_width(Int) | too_many_rows

RowError is Shown {
  fn text(self) -> Text {
    match self {
      :wrong_width(size) => "a row has {size} pixels, which isn't the finder's width"
      :too_many_rows => "a picture can't have more than {max_side} rows"
    }
  }
}

pub type RowCount = Int where 0 <= it <= max_side

pub type Finder {
  scanner: Scanner,
  defects: Defects,
  joiner: Joiner,
  batch: Batch = Batch.new(),
  criteria: Criteria,
  // What the latest call returned is at the front.
  found: List<Finding>,
  // The number of rows in this picture so far.
  pub readonly row_count: RowCount = 0,
}

// The number of pixels in each row.
pub spec fn Finder.width(self) -> Int { @scanner.width }

// Allocates all the memory that the finder will ever use.
pub fn Finder.new(settings: Settings) -> Finder fails SettingsError {
  claim if succeeds { result.width() == settings.width and result.row_count == 0 }

  settings.check()

  // No row has more runs than half its width. The extra place is for an overflow.
  max_runs = min(settings.max_runs, settings.width.ceil_div(2))
  capacity = max_runs + 1

  // This comes first, so that the memory it sorts in is free again for the workspace.
  bad_pixels = Defects.new(settings.bad_pixels, settings.width)
  Finder {
    scanner: Scanner.new(
      settings.width, settings.faint, settings.bright, max_runs, settings.bad_columns,
    ),
    defects: bad_pixels,
    joiner: Joiner.new(settings.width, capacity),
    criteria: settings.criteria,
    found: List.filled(capacity, Finding.incomplete(Rows { first: 0, last: 0 })),
  }
}

// Takes the picture's next row, and returns what ended in the row before it, from left to right.
// The next call reuses that list, so copy what you want to keep. A refused row changes nothing.
pub fn Finder.add_row(edit self, row: [u16]) -> edit [Finding] fails RowError {
  count = @take_row(row)
  @found[..count]
}

// Ends the picture, and returns what reaches its last row. The next row starts a new picture.
pub fn Finder.finish(edit self) -> edit [Finding] {
  count = @end_picture()
  @found[..count]
}

// The functions below return the number of items that they put in `found`.

fn Finder.take_row(edit self, row: [u16]) -> Size fails RowError {
  claim fails == (row.size != old @scanner.width or old @row_count == max_side)
  claim if fails { identical(self, old self) } else { @row_count == old @row_count + 1 }
  claim @width() == (old self).width()
  claim never allocates
  claim terminates

  if row.size != @scanner.width { fail :wrong_width(row.size) }
  if @row_count == max_side { fail :too_many_rows }

  @scanner.mark(row)
  @defects.exclude(@row_count, edit @scanner)
  @scanner.settle()
  found_count = @join(row)
  @row_count += 1
  found_count
}

fn Finder.end_picture(edit self) -> Size {
  claim @row_count == 0 and @width() == (old self).width()
  claim never allocates
  claim terminates

  @scanner.mark_dark_row()
  found_count = @join([])
  @defects.rewind()
  @row_count = 0
  found_count
}

// Joins the runs of the row before the one that was just marked.
inline fn Finder.join(edit self, row: [u16]) -> Size {
  if @scanner.middle_holds is not :nothing { return @join_runs(row) }
  @joiner.skip_row()
  0
}

simd fn Finder.join_runs(edit self, row: [u16]) -> Size {
  y = RowNumber(@row_count - 1)
  @scanner.choose_runs()
  @scanner.each_run((listed, run) => {
    read_ahead.fetch(row, listed, 1)
    @joiner.add(run)
  })

  run_count = @joiner.run_count()
  overflows = @scanner.middle_holds is :runs_and_overflow
  @joiner.join(y, overflows, run => read_ahead.fetch(row, run_count + 2 * run, 2))

  var runs_passed: Size = 0
  @scanner.each_kept_tip((_, x) => @joiner.add_tip(i32(x), y, edit runs_passed))

  var count: Size = 0
  origin = @joiner.origin_at(y)
  @joiner.each_ended(y, (_, ended, sums, has_overflow) => {
    if @batch.is_full() {
      count += @batch.describe(y, origin, @criteria, edit @found[count..])
    }

    @batch.add(ended, sums, has_overflow)
  })

  @joiner.end_row()
  if not @batch.is_empty() {
    count += @batch.describe(y, origin, @criteria, edit @found[count..])
  }

  // Measuring takes few instructions but a long time, so many lines can come meanwhile.
  read_ahead.fetch(row, 3 * run_count, min(48, row.size / read_ahead.line_size))
  count
}
