// What's proved about the calls that a user makes. Users can't import this file.
//
// `add_row` and `finish` return a place in the finder, so they can't have claims of their own. The
// functions here just call them, as a user would.

import ./internal/moments
import ./internal/picture { Mark, Picture, Place, fitted }
import ./internal/region { Region }
import ./internal/report { Report }
import ./internal/shapes { tell_all }
import ./streaks { Finder, Finding, Pixel, RowError, Settings }

pub fn add_row(edit finder: Finder, row: [u16]) -> ProofOnly<List<Finding>> fails RowError {
  spec settings = old finder.settings
  spec y = old finder.row_count

  claim fails == (row.size != settings.width or y == 1 << 30)
  claim if fails { identical(finder, old finder) } else { finder.row_count == y + 1 }
  claim identical(finder.settings, settings)
  claim if succeeds {
    finder.seen() == (old finder).seen().with_row(fitted(settings.marks(row, y), settings.max_runs))
  }

  // It returns what ended in the row before.
  claim if succeeds { tell_all(result, finder.ended(), finder.seen(), y - 1) }
  claim never panics except [moments.whole]
  claim never allocates
  claim terminates

  _found = finder.add_row(row)
  proof_only(_found)
}

pub fn finish(edit finder: Finder) -> ProofOnly<List<Finding>> {
  claim finder.row_count == 0 and identical(finder.settings, old finder.settings)
  claim tell_all(result, finder.ended(), (old finder).seen().with_row([]), old finder.row_count - 1)
  claim never panics except [moments.whole]
  claim never allocates
  claim terminates

  _found = finder.finish()
  proof_only(_found)
}

// The picture that the camera sent, with each bad pixel dark or bridged.
pub spec fn picture_of(rows: [List<u16>], settings: Settings) -> Picture {
  Picture { rows: range_list(0, rows.size).map(y => settings.marks(rows[y], y)) }
}

// Sends a whole picture through a finder, which may be new or may have finished others. The numbers
// are those of the rules in NOTES.md.
pub fn find_all(edit finder: Finder, rows: [List<u16>]) -> ProofOnly<Report> fails RowError {
  spec settings = old finder.settings
  spec sent = picture_of(rows, settings)

  proved require finder.row_count == 0
  claim succeeds == (rows.size <= 1 << 30 and every row in rows { row.size == settings.width })

  // 1 and 2. Each shape is one that a flood fill finds, has a bright pixel, and is given once.
  // It has the right pixel count, bridged count, peak and bounds.
  claim if succeeds { result.invents_nothing(sent) and result.repeats_nothing() }

  // 2 and 4. Each shape with a bright pixel is given, or else all its rows are called incomplete.
  claim if succeeds { result.misses_nothing(sent) }

  // 4. That only happens if one of those rows has too many runs.
  claim if succeeds { result.warns_only_when_full(sent, settings.max_runs) }

  spec var all = Report {}
  for y, row in rows {
    invariant finder.row_count == y and identical(finder.settings, settings)

    // A shape is returned with the row after its last, so row y - 1's are still to come.
    invariant all.is_whole_to(finder.seen(), y - 2)
    invariant every done in 0..y {
      rows[done].size == settings.width
        and finder.seen().rows[done] == fitted(sent.rows[done], settings.max_runs)
    }

    spec earlier = finder.seen()
    _found = add_row(edit finder, row)
    proof report.one_more_call(all, earlier, finder.seen(), _found, finder.ended())
    spec all = all.then(_found, finder.ended())
  }

  spec seen = finder.seen()
  _last = finish(edit finder)
  proof report.one_more_call(all, seen, seen.with_row([]), _last, finder.ended())
  spec all = all.then(_last, finder.ended())
  proof report.keeps_the_rules(all, seen.with_row([]), sent, settings.max_runs)
  proof_only(all)
}

// 3. The claims above are about `picture_of`, in which a bad pixel is never bright, whatever its
// value. It's only in a shape if it's bridged, which it never is with a `max_bridge` of 0.
pub proof fn bad_pixels_are_only_bridges(
  rows: [List<u16>],
  settings: Settings,
  shape: Region,
  pixel: Pixel,
) {
  spec sent = picture_of(rows, settings)

  require shape.is_shape_of(sent)
  require settings.bad_pixels.has(pixel) or settings.bad_columns.has(pixel.x)

  claim if shape.has(Place { x: pixel.x, y: pixel.y }) {
    sent.is_bridged(pixel.x, pixel.y) and settings.max_bridge > 0
  }
}

// 3. Two pictures that differ only in their bad pixels are one picture to the claims above.
pub proof fn bad_values_change_nothing(a: [List<u16>], b: [List<u16>], settings: Settings) {
  require a.size == b.size, every y, row in a { b[y].size == row.size }
  require every y, row in a {
    every x, value in row { settings.is_bad(x, y) or b[y][x] == value }
  }

  claim picture_of(a, settings) == picture_of(b, settings)

  prove every y in 0..a.size { settings.gapped(a[y], y) == settings.gapped(b[y], y) }
}

// 4. With room for half the width, rounded up, no row has too many runs.
pub proof fn half_the_width_never_fills(rows: [List<u16>], settings: Settings, y: Int) {
  require every row in rows { row.size <= 2 * settings.max_runs }, settings.max_runs >= 0
  claim picture_of(rows, settings).run_count(y) <= settings.max_runs

  if 0 <= y < rows.size {
    picture.half_is_enough(settings.marks(rows[y], y), settings.max_runs)
  }
}

// 8. The bridged count that a shape is given with is the number of bad pixels in it.
pub proof fn no_guess_is_hidden(rows: [List<u16>], settings: Settings, shape: Region) {
  spec sent = picture_of(rows, settings)

  require shape.is_shape_of(sent)

  claim shape.bridged_count(sent) == shape.places.count(p => settings.is_bad(p.x, p.y))

  prove every p in shape.places { sent.is_bridged(p.x, p.y) == settings.is_bad(p.x, p.y) }
}

// 9. Every shape that's kept without bridging lies whole within one that's kept with it.
pub proof fn bridging_only_joins(rows: [List<u16>], settings: Settings, part: Region) {
  spec unbridged = picture_of(rows, Settings { ..settings, max_bridge: 0 })
  spec sent = picture_of(rows, settings)

  require rows.size <= 1 << 30, every row in rows { row.size <= 1 << 30 }
  require part.is_shape_of(unbridged), part.has_bright(unbridged)

  claim any whole: Region {
    whole.is_shape_of(sent) and whole.has_bright(sent) and whole.has_all(part)
  }

  only_bridges_differ(rows, settings)
  region.flood_ends(sent, part)
}

// 9. A shape with no bridged pixel is a shape without bridging too, and is kept there as here.
pub proof fn unbridged_shape_is_unchanged(rows: [List<u16>], settings: Settings, shape: Region) {
  spec unbridged = picture_of(rows, Settings { ..settings, max_bridge: 0 })
  spec sent = picture_of(rows, settings)

  require shape.is_shape_of(sent), shape.bridged_count(sent) == 0

  claim shape.is_shape_of(unbridged)
  claim shape.has_bright(unbridged) == shape.has_bright(sent)

  only_bridges_differ(rows, settings)
}

proof fn only_bridges_differ(rows: [List<u16>], settings: Settings) {
  spec unbridged = picture_of(rows, Settings { ..settings, max_bridge: 0 })
  spec sent = picture_of(rows, settings)

  claim every p: Place {
    unbridged.at(p.x, p.y) == if sent.is_bridged(p.x, p.y) { Mark.dark } else { sent.at(p.x, p.y) }
  }
}

// 10. The peak that a shape is given with is the highest value sent for any of its good pixels, and
// is at least `bright`. This requires just what `invents_nothing` says of that shape.
pub proof fn peak_is_highest_sent(rows: [List<u16>], settings: Settings, shape: Region, peak: u16) {
  spec sent = picture_of(rows, settings)

  require shape.is_shape_of(sent), shape.has_bright(sent), shape.has_peak(sent, peak)

  claim peak >= settings.bright
  claim any p in shape.places { not settings.is_bad(p.x, p.y) and rows[p.y][p.x] == peak }
  claim every p in shape.places { settings.is_bad(p.x, p.y) or rows[p.y][p.x] <= peak }

  prove every p: Place {
    if shape.has(p) {
      0 <= p.y < rows.size and 0 <= p.x < rows[p.y].size and not sent.is_given_up(p.x, p.y)
    }
  }
}
