// A lemma for each step in a shape's growth.

part of growth

pub proof fn run_is_part(seen: Picture, y: Int, start: Int, end: Int) {
  spec run = Region.of_run(y, start, end)

  require start < end, every x in start..end { is_listed(seen, x, y) }
  require not seen.is_lit(start - 1, y), not seen.is_lit(end, y)

  claim is_part(run, seen, y)
  claim is_reported(run, seen) == any x in start..end { seen.may_be_bright(x, y) }
  claim run.has_mark(seen, :given_up) == any x in start..end { seen.is_given_up(x, y) }
  claim goes_below(run, seen, y) == any x in start - 1..end + 1 { seen.is_lit(x, y + 1) }

  prove every x in start - 1..end + 1 {
    if seen.is_lit(x, y + 1) { goes_below(run, seen, y) }
  } by {
    prove run.has(Place { x: min(max(x, start), end - 1), y })
  }
}

pub proof fn states_combine(a: Region, b: Region, seen: Picture, y: Int) {
  claim state_of(a.joined(b), seen, y) == state_of(a, seen, y) | state_of(b, seen, y)

  region.joined_has_mark(a, b, seen, :given_up)
  prove goes_below(a.joined(b), seen, y) == (goes_below(a, seen, y) or goes_below(b, seen, y))
}

pub proof fn parts_combine(a: Region, b: Region, seen: Picture, y: Int, end: Int) {
  require is_part(a, seen, y), is_part(b, seen, y), stops_at(a, y, end), stops_at(b, y, end)
  claim is_part(a.joined(b), seen, y) and stops_at(a.joined(b), y, end)
}

pub proof fn nothing_is_a_part(pixels: Region, seen: Picture, y: Int, end: Int) {
  require pixels.size() == 0
  claim is_part(pixels, seen, y) and stops_at(pixels, y, end) and state_of(pixels, seen, y) == 0
  claim every other: Region { pixels.is_apart(other) and other.is_apart(pixels) }
}

pub proof fn later_run_is_apart(pixels: Region, y: Int, so_far: Int, start: Int, end: Int) {
  spec run = Region.of_run(y, start, end)

  require stops_at(pixels, y, so_far), so_far <= start <= end

  claim pixels.is_apart(run)
    and run.is_apart(pixels)
    and stops_at(pixels, y, end)
    and stops_at(run, y, end)
}

// Whether it has both or neither of any two listed pixels that touch between rows y - 1 and y.
pub spec fn is_linked(pixels: Region, seen: Picture, y: Int) -> Bool {
  opaque

  every p: Place {
    every q: Place {
      if is_link(seen, y, p, q) { pixels.has(p) == pixels.has(q) }
    }
  }
}

pub spec fn is_link(seen: Picture, y: Int, upper: Place, lower: Place) -> Bool {
  upper.y == y - 1
    and lower.y == y
    and upper.touches(lower)
    and is_listed(seen, upper.x, upper.y)
    and is_listed(seen, lower.x, lower.y)
}

pub proof fn linked_part_is_grown(pixels: Region, seen: Picture, y: Int) {
  require is_part(pixels, seen, y), is_linked(pixels, seen, y)
  claim is_grown(pixels, seen, y, 0)
}

// The next kept tip belongs to the shape that has the pixel below it, and to no other.
pub proof fn next_tip(pixels: Region, seen: Picture, from: Int, x: Int, below: Place) {
  spec y = below.y
  spec tip = Region.of_run(y - 1, x, x + 1)

  require is_grown(pixels, seen, y, from), from <= x, is_tip(seen, x, y - 1)
  require every skipped in from..x { not is_kept_tip(seen, skipped, y - 1) }
  require x - 1 <= below.x <= x + 1, seen.is_lit(below.x, y)

  claim pixels.is_apart(tip) and tip.is_apart(pixels) and state_of(tip, seen, y) == 0
  claim if pixels.has(below) {
    is_grown(pixels.joined(tip), seen, y, x + 1) and pixels.touches(tip)
  }

  claim if not pixels.has(below) { is_grown(pixels, seen, y, x + 1) }

  // The prover can find this by itself, but it's the reason that no other shape has the tip.
  shortcuts.tip_touches_one_pixel(seen, Place { x, y: y - 1 }, below)
}

pub spec fn has_no_tip_from(seen: Picture, y: Int, from: Int) -> Bool {
  opaque

  every p: Place {
    if p.y == y and p.x >= from { not is_kept_tip(seen, p.x, p.y) }
  }
}

pub proof fn grown_is_whole(pixels: Region, seen: Picture, y: Int, from: Int) {
  require is_grown(pixels, seen, y, from), has_no_tip_from(seen, y - 1, from)
  claim is_part(pixels, seen, y + 1) and stops_at(pixels, y + 1, 0)
  claim state_of(pixels, seen, y + 1) == state_of(pixels, seen, y) & lasting
  claim goes_below(pixels, seen, y) or pixels.is_flooded_in(seen)
  claim every p: Place {
    if pixels.has(p) { p.y <= y and seen.is_lit(p.x, p.y) }
  }
}

pub proof fn last_row_is_listed(shape: Region, seen: Picture, last: Place) {
  require ends_in(shape, seen, last.y), shape.has(last)
  claim is_listed(seen, last.x, last.y)

  if not is_listed(seen, last.x, last.y) { shortcuts.unlisted_shape_is_faint(seen, shape, last) }
}

pub proof fn grown_is_the_shape(
  pixels: Region,
  shape: Region,
  seen: Picture,
  last: Place,
  from: Int,
) {
  spec y = last.y

  require is_grown(pixels, seen, y, from), has_no_tip_from(seen, y - 1, from), pixels.is_connected()
  require ends_in(shape, seen, y), shape.has(last), pixels.has(last)

  claim pixels.has_all(shape) and shape.has_all(pixels)
  claim 0 < state_of(pixels, seen, y) <= lasting
}

pub proof fn nothing_ends_in_a_dark_row(seen: Picture, y: Int) {
  require seen.is_within(y, 0)
  claim are_all_that_end([], seen, y)
}
