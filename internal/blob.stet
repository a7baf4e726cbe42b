// What's remembered about the runs that have been joined so far. It's the same size for any shape.

import ./moments { Moments }
import ./runs { Run }

// The first and last of some columns, rows or diagonals.
pub data Span { first: i32 = 0, last: i32 = 0 }

fn Span.cover(edit self, other: Span) {
  @first = min(@first, other.first)
  @last = max(@last, other.last)
}

pub data Blob {
  pixel_count: Int = 0,
  has_bright: Bool = false,
  // If so, this is no real shape, but it covers every shape that the overflow had a part of.
  has_overflow: Bool = false,
  columns: Span = Span {},
  rows: Span = Span {},
  // The diagonals are numbered by x + y and by x - y.
  sums: Span = Span {},
  differences: Span = Span {},
  moments: Moments = Moments.empty(),
}

pub inline fn Blob.of_run(run: Run, y: i32) -> Blob {
  (first, last) = (i32(run.start), i32(run.end) - 1)
  Blob {
    pixel_count: run.end - run.start,
    has_bright: run.has_bright,
    columns: Span { first, last },
    rows: Span { first: y, last: y },
    sums: Span { first: first + y, last: last + y },
    differences: Span { first: first - y, last: last - y },
    moments: Moments.of_run(run.start, run.end, y),
  }
}

// Adds the pixels of another blob, which has none in common with this one.
pub inline fn Blob.absorb(edit self, other: Blob) {
  @pixel_count += other.pixel_count
  @has_bright = @has_bright | other.has_bright
  @has_overflow = @has_overflow | other.has_overflow
  @columns.cover(other.columns)
  @rows.cover(other.rows)
  @sums.cover(other.sums)
  @differences.cover(other.differences)
  @moments.add(other.moments)
}
