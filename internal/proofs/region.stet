// What stays true of regions when they're joined, and what's true of one run.

part of region

pub proof fn joined_sets(a: Region, b: Region) {
  spec both = a.joined(b)

  claim every c: Region { both.is_apart(c) == (a.is_apart(c) and b.is_apart(c)) }
  claim every c: Region { c.is_apart(both) == (c.is_apart(a) and c.is_apart(b)) }
  claim every c: Region {
    if a.has_all(c) or b.has_all(c) { both.has_all(c) }
  }

  claim both.has_all(a) and both.has_all(b)
}

pub proof fn joined_has_mark(a: Region, b: Region, picture: Picture, mark: Mark) {
  claim a.joined(b).has_mark(picture, mark)
    == (a.has_mark(picture, mark) or b.has_mark(picture, mark))
}

pub proof fn bridged_counts_add(a: Region, b: Region, picture: Picture) {
  claim a.joined(b).bridged_count(picture) == a.bridged_count(picture) + b.bridged_count(picture)
}

pub proof fn same_bridges_same_count(region: Region, a: Picture, b: Picture) {
  require every p: Place {
    if region.has(p) { a.is_bridged(p.x, p.y) == b.is_bridged(p.x, p.y) }
  }

  claim region.bridged_count(a) == region.bridged_count(b)
}

pub proof fn run_counts_its_last(picture: Picture, y: Int, start: Int, end: Int) {
  require start < end
  claim Region.of_run(y, start, end).bridged_count(picture)
    == Region.of_run(y, start, end - 1).bridged_count(picture) + Int(picture.is_bridged(end - 1, y))

  // A run is a shorter one and its last pixel, and counts over joined lists add up.
  prove Region.of_run(y, start, end).places
    == Region.of_run(y, start, end - 1).places + [Place { x: end - 1, y }]
}

pub proof fn joined_has_peak(a: Region, b: Region, picture: Picture, of_a: u16, of_b: u16) {
  require a.has_peak(picture, of_a), b.has_peak(picture, of_b)
  claim a.joined(b).has_peak(picture, max(of_a, of_b))
}

pub proof fn same_marks_same_peak(region: Region, a: Picture, b: Picture, peak: u16) {
  require region.has_peak(a, peak)
  require every p: Place {
    if region.has(p) { a.at(p.x, p.y) == b.at(p.x, p.y) }
  }

  claim region.has_peak(b, peak)
}

pub proof fn joined_has_least(a: Region, b: Region, direction: Int, of_a: Int, of_b: Int) {
  require a.has_least(direction, of_a) or a.size() == 0 and of_a >= of_b
  require b.has_least(direction, of_b)
  claim a.joined(b).has_least(direction, min(of_a, of_b))
}

pub proof fn run_is_connected(y: Int, start: Int, end: Int) {
  spec run = Region.of_run(y, start, end)

  require start < end

  claim run.is_connected() and run.has_no_repeats()

  prove every side: Region {
    if run.is_cut_cleanly_by(side) { side.has_all(run) or run.is_apart(side) }
  } by {
    prove every p: Place {
      if run.has(p) { side.has(p) == side.has(Place { x: start, y }) }
    } by {
      cut_misses_run(y, start, end, side, p.x)
    }
  }
}

proof fn cut_misses_run(y: Int, start: Int, end: Int, side: Region, x: Int) {
  spec run = Region.of_run(y, start, end)

  require run.is_cut_cleanly_by(side), start <= x < end
  decreases x - start

  claim side.has(Place { x, y }) == side.has(Place { x: start, y })

  if x > start { cut_misses_run(y, start, end, side, x - 1) }
}

// Two regions touch if they have runs in neighboring rows that do.
pub proof fn runs_touch(a: Region, b: Region, y: Int, upper: (Int, Int), lower: (Int, Int)) {
  require a.has_all(Region.of_run(y - 1, upper.0, upper.1)), upper.0 < upper.1
  require b.has_all(Region.of_run(y, lower.0, lower.1)), lower.0 < lower.1
  require upper.0 <= lower.1, lower.0 <= upper.1
  claim a.touches(b) and b.touches(a)

  x = max(upper.0, lower.0)
  p = Place { x: min(x, upper.1 - 1), y: y - 1 }
  q = Place { x: min(x, lower.1 - 1), y }
  prove a.has(p) and b.has(q) and p.touches(q) and q.touches(p)
}

// Whether it's inside the largest picture.
pub spec fn Region.is_in_range(self) -> Bool {
  opaque

  every p: Place {
    if @has(p) { 0 <= p.x < 1 << 30 and 0 <= p.y < 1 << 30 }
  }
}

pub proof fn size_is_bounded(region: Region) {
  require region.is_in_range(), region.has_no_repeats()
  claim region.size() <= 1 << 60

  pigeonhole_in_range(region.places, p => p.y * (1 << 30) + p.x, 0, 1 << 60)
}

// A flood that reaches one pixel of a lit, connected region takes in all of it.
pub proof fn flood_takes_all(picture: Picture, flooded: Region, region: Region, shared: Place) {
  require flooded.is_flooded_in(picture),
    region.is_connected(),
    flooded.has(shared),
    region.has(shared)
  require every p: Place {
    if region.has(p) { picture.is_lit(p.x, p.y) }
  }

  claim flooded.has_all(region)
}

// A flood fill from a lit, connected region comes to an end, so the region is in a shape.
pub proof fn flood_ends(picture: Picture, start: Region) {
  require every p: Place {
    if picture.is_lit(p.x, p.y) { p.x < 1 << 30 and p.y < 1 << 30 }
  }

  require start.size() > 0, start.has_no_repeats(), start.is_connected()
  require every p: Place {
    if start.has(p) { picture.is_lit(p.x, p.y) }
  }

  decreases (1 << 60) - start.size()
  claim any shape: Region { shape.is_shape_of(picture) and shape.has_all(start) }

  size_is_bounded(start)
  prove every p: Place {
    every q: Place {
      if start.has(p) and p.touches(q) and picture.is_lit(q.x, q.y) and not start.has(q) {
        any shape: Region { shape.is_shape_of(picture) and shape.has_all(start) }
      }
    }
  } by {
    next = Region.of_run(q.y, q.x, q.x + 1)
    flood_ends(picture, start.joined(next))
  }
}
