// What's remembered about the runs that have been joined so far. It's the same size for any shape.

import ./moments { Moments }
import ./runs { Run }

// The first and last of some columns, rows or diagonals. It's empty by default.
pub data Span { first: i32 = i32.max_value(), last: i32 = i32.min_value() }

fn Span.cover(edit self, other: Span) {
  @first = min(@first, other.first)
  @last = max(@last, other.last)
}

pub data Blob {
  pixel_count: Int = 0,
  columns: Span = Span {},
  rows: Span = Span {},
  // The diagonals are numbered by x + y and by x - y.
  sums: Span = Span {},
  differences: Span = Span {},
  moments: Moments = Moments.empty(),
}

pub inline fn Blob.of_run(run: Run, y: i32) -> Blob {
  (first, last) = (i32(run.start), i32(run.end) - 1)
  Blob {
    pixel_count: run.end - run.start,
    columns: Span { first, last },
    rows: Span { first: y, last: y },
    sums: Span { first: first + y, last: last + y },
    differences: Span { first: first - y, last: last - y },
    moments: Moments.of_run(run.start, run.end, y),
  }
}

// Adds the pixels of another blob, which has none in common with this one.
pub inline fn Blob.absorb(edit self, other: Blob) {
  @pixel_count += other.pixel_count
  @columns.cover(other.columns)
  @rows.cover(other.rows)
  @sums.cover(other.sums)
  @differences.cover(other.differences)
  @moments.add(other.moments)
}
