// The whole picture, as the claims see it. None of this exists when the program runs.

// A pixel is lit unless it's dark. A bad one is dark or bridged. Once a row has filled the
// workspace, the rest of it is given up. A bright pixel holds the value that was sent for it.
pub type Mark = dark | faint | bright(u16) | bridged | given_up

pub spec data Place { x: Int, y: Int }

// Pixels that meet at a corner touch.
pub spec fn Place.touches(self, other: Place) -> Bool {
  -1 <= @x - other.x <= 1 and -1 <= @y - other.y <= 1
}

// How far a place is in each of eight directions.
pub spec fn Place.along(self, direction: Int) -> Int {
  match direction {
    0 => @x
    1 => @x + @y
    2 => @x - @y
    3 => @y
    4 => -@x
    5 => -@x - @y
    6 => @y - @x
    else => -@y
  }
}

pub spec data Picture { rows: List<List<Mark>> = [] }

pub spec fn Picture.height(self) -> Int { @rows.size }

pub spec fn Picture.with_row(self, row: [Mark]) -> Picture {
  claim result.height() == @height() + 1 and result.extends(self)
  claim every x: Int { result.at(x, @height()) == mark_in(row, x) }

  Picture { rows: @rows + [row] }
}

// Whether it has all the rows of an earlier one.
pub spec fn Picture.extends(self, earlier: Picture) -> Bool {
  opaque

  earlier.rows.is_prefix_of(@rows)
}

// All that's outside the picture is dark.
pub spec fn Picture.at(self, x: Int, y: Int) -> Mark {
  opaque

  claim result is :dark or (0 <= x and 0 <= y < @height())

  if 0 <= y < @rows.size { mark_in(@rows[y], x) } else { :dark }
}

pub proof fn earlier_rows_stay(later: Picture, earlier: Picture, x: Int, y: Int) {
  about later.extends(earlier), later.at(x, y)
  claim if later.extends(earlier) and y < earlier.height() { later.at(x, y) == earlier.at(x, y) }
}

pub spec fn mark_in(row: [Mark], x: Int) -> Mark {
  if 0 <= x < row.size { row[x] } else { :dark }
}

pub spec fn Picture.is_lit(self, x: Int, y: Int) -> Bool { @at(x, y) is not :dark }

pub spec fn Picture.is_bright(self, x: Int, y: Int) -> Bool { @at(x, y) is :bright(_) }

pub spec fn Picture.is_given_up(self, x: Int, y: Int) -> Bool { @at(x, y) is :given_up }

pub spec fn Picture.is_bridged(self, x: Int, y: Int) -> Bool { @at(x, y) is :bridged }

// A pixel that was given up may have been bright.
pub spec fn Picture.may_be_bright(self, x: Int, y: Int) -> Bool {
  @at(x, y) is :bright(_) | :given_up
}

// Whether row y is lit in column x or beside it.
pub spec fn Picture.is_lit_near(self, x: Int, y: Int) -> Bool {
  @is_lit(x - 1, y) or @is_lit(x, y) or @is_lit(x + 1, y)
}

// Whether row y is dark from column `width` on.
pub spec fn Picture.is_within(self, y: Int, width: Int) -> Bool {
  opaque

  every p: Place {
    if p.y == y and @is_lit(p.x, p.y) { p.x < width }
  }
}

// Whether `values` has the value of each bright pixel in row y.
pub spec fn Picture.has_values(self, y: Int, values: [u16]) -> Bool {
  opaque

  every x: Int {
    if @at(x, y) is :bright(value) { 0 <= x < values.size and values[x] == value }
  }
}

// The number of a row's runs that start before column x.
pub spec fn runs_before(row: [Mark], x: Int) -> Int {
  if x <= 0 { return 0 }
  runs_before(row, x - 1) + Int(mark_in(row, x - 1) is not :dark and mark_in(row, x - 2) is :dark)
}

pub spec fn Picture.run_count(self, y: Int) -> Int {
  if 0 <= y < @rows.size { runs_before(@rows[y], @rows[y].size) } else { 0 }
}

// The row, given up from the first run that doesn't fit.
pub spec fn fitted(row: [Mark], max_runs: Int) -> [Mark] {
  range_list(0, row.size)
    .map(x => if runs_before(row, x + 1) > max_runs { Mark.given_up } else { row[x] })
}

// With room for half the width, rounded up, nothing is given up.
pub proof fn half_is_enough(row: [Mark], max_runs: Int) {
  require 2 * max_runs >= row.size
  claim fitted(row, max_runs) == row and runs_before(row, row.size) <= max_runs

  prove every x in 0..row.size + 1 {
    2 * runs_before(row, x) <= x + Int(mark_in(row, x - 1) is not :dark)
  }
}

// Whether all that row y gives up is one whole run that reaches its end, or else nothing.
pub spec fn gives_up_last_run(picture: Picture, y: Int, width: Int, overflows: Bool) -> Bool {
  opaque

  picture.is_given_up(width - 1, y) == overflows
    and (every x in 0..width {
      every before in x - 1..x {
        if picture.is_given_up(x, y) { picture.at(before, y) is :dark | :given_up }
      }
    })
    and every x in 0..width {
      every later in x..width {
        if picture.is_given_up(x, y) { picture.is_given_up(later, y) }
      }
    }
}
