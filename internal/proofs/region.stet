// What stays true of regions when they're joined, and what's true of one run.

part of region

pub proof fn joined_sets(a: Region, b: Region) {
  spec both = a.joined(b)

  claim every c: Region { both.is_apart(c) == (a.is_apart(c) and b.is_apart(c)) }
  claim every c: Region { c.is_apart(both) == (c.is_apart(a) and c.is_apart(b)) }
  claim every c: Region {
    if a.has_all(c) or b.has_all(c) { both.has_all(c) }
  }

  claim both.has_all(a) and both.has_all(b)
}

pub proof fn joined_has_mark(a: Region, b: Region, picture: Picture, mark: Mark) {
  claim a.joined(b).has_mark(picture, mark)
    == (a.has_mark(picture, mark) or b.has_mark(picture, mark))
}

pub proof fn joined_has_no_repeats(a: Region, b: Region) {
  require a.has_no_repeats(), b.has_no_repeats(), a.is_apart(b)
  claim a.joined(b).has_no_repeats()

  prove every p in a.places { a.has(p) }
  prove every p in b.places { b.has(p) }

  unfold a.joined(b)
  unfold a.is_apart(b)
}

pub proof fn joined_is_connected(a: Region, b: Region) {
  require a.is_connected(), b.is_connected(), a.size() == 0 or a.touches(b)
  claim a.joined(b).is_connected()

  both = a.joined(b)
  prove every side: Region {
    if both.is_cut_cleanly_by(side) { side.has_all(both) or both.is_apart(side) }
  } by {
    cut_misses_both(a, b, side)
  }
}

proof fn cut_misses_both(a: Region, b: Region, side: Region) {
  spec both = a.joined(b)

  require a.is_connected(), b.is_connected(), a.size() == 0 or a.touches(b)
  require both.is_cut_cleanly_by(side)

  claim side.has_all(both) or both.is_apart(side)

  prove a.is_cut_cleanly_by(side)
  prove b.is_cut_cleanly_by(side)
  prove side.has_all(a) or a.is_apart(side)
  prove side.has_all(b) or b.is_apart(side)
  prove not (side.has_all(a) and b.is_apart(side) and a.touches(b))
  prove not (side.has_all(b) and a.is_apart(side) and a.touches(b))
}

pub proof fn joined_has_least(a: Region, b: Region, direction: Int, of_a: Int, of_b: Int) {
  require a.has_least(direction, of_a) or a.size() == 0 and of_a >= of_b
  require b.has_least(direction, of_b)
  claim a.joined(b).has_least(direction, min(of_a, of_b))
}

pub proof fn run_is_connected(y: Int, start: Int, end: Int) {
  spec run = Region.of_run(y, start, end)

  require start < end

  claim run.is_connected() and run.has_no_repeats()

  prove run.has_no_repeats() by { unfold Region.of_run(y, start, end) }
  prove every side: Region {
    if run.is_cut_cleanly_by(side) { side.has_all(run) or run.is_apart(side) }
  } by {
    prove every p: Place {
      if run.has(p) { side.has(p) == side.has(Place { x: start, y }) }
    } by {
      cut_misses_run(y, start, end, side, p.x)
    }
  }
}

proof fn cut_misses_run(y: Int, start: Int, end: Int, side: Region, x: Int) {
  spec run = Region.of_run(y, start, end)

  require run.is_cut_cleanly_by(side), start <= x < end
  decreases x - start

  claim side.has(Place { x, y }) == side.has(Place { x: start, y })

  if x > start {
    cut_misses_run(y, start, end, side, x - 1)
    prove run.has(Place { x, y }) and run.has(Place { x: x - 1, y })
  }
}

pub proof fn run_has_least(y: Int, start: Int, end: Int, direction: Int) {
  spec outermost = Place { x: if direction < 4 { start } else { end - 1 }, y }

  require start < end, 0 <= direction

  claim Region.of_run(y, start, end).has_least(direction, outermost.along(direction))

  prove Region.of_run(y, start, end).has(outermost)
}

// Two regions touch if they have runs in neighboring rows that do.
pub proof fn runs_touch(a: Region, b: Region, y: Int, upper: (Int, Int), lower: (Int, Int)) {
  require a.has_all(Region.of_run(y - 1, upper.0, upper.1)), upper.0 < upper.1
  require b.has_all(Region.of_run(y, lower.0, lower.1)), lower.0 < lower.1
  require upper.0 <= lower.1, lower.0 <= upper.1
  claim a.touches(b) and b.touches(a)

  x = max(upper.0, lower.0)
  p = Place { x: min(x, upper.1 - 1), y: y - 1 }
  q = Place { x: min(x, lower.1 - 1), y }
  prove a.has(p) and b.has(q) and p.touches(q) and q.touches(p)
}

// Whether it's inside the largest picture.
pub spec fn Region.is_in_range(self) -> Bool {
  opaque

  every p: Place {
    if @has(p) { 0 <= p.x < 1 << 30 and 0 <= p.y < 1 << 30 }
  }
}

pub proof fn size_is_bounded(region: Region) {
  require region.is_in_range(), region.has_no_repeats()
  claim region.size() <= 1 << 60

  prove every p in region.places { region.has(p) }
  prove every p in region.places { 0 <= p.x < 1 << 30 and 0 <= p.y < 1 << 30 }

  pigeonhole_in_range(region.places, p => p.y * (1 << 30) + p.x, 0, 1 << 60)
}

// A flood that reaches one pixel of a lit, connected region takes in all of it.
pub proof fn flood_takes_all(picture: Picture, flooded: Region, region: Region, shared: Place) {
  require flooded.is_flooded_in(picture),
    region.is_connected(),
    flooded.has(shared),
    region.has(shared)
  require every p: Place {
    if region.has(p) { picture.is_lit(p.x, p.y) }
  }

  claim flooded.has_all(region)

  prove region.is_cut_cleanly_by(flooded)
  prove not region.is_apart(flooded)
}

pub proof fn nothing_is_below(picture: Picture, shape: Region, last: Place) {
  require shape.is_flooded_in(picture), shape.has_bottom(last.y), shape.has(last)
  claim picture.is_lit(last.x, last.y) and not picture.is_lit_near(last.x, last.y + 1)

  prove every x in last.x - 1..last.x + 2 { not picture.is_lit(x, last.y + 1) } by {
    prove not shape.has(Place { x, y: last.y + 1 })
  }
}

// Two pictures that agree in and around a region say the same of it.
pub proof fn same_surroundings(region: Region, a: Picture, b: Picture) {
  require every p: Place {
    every q: Place {
      if region.has(p) and p.touches(q) { a.at(q.x, q.y) == b.at(q.x, q.y) }
    }
  }

  claim region.is_flooded_in(a) == region.is_flooded_in(b)
  claim region.has_mark(a, :bright) == region.has_mark(b, :bright)
  claim region.has_mark(a, :given_up) == region.has_mark(b, :given_up)
}

// A flood fill from a lit, connected region comes to an end, so the region is in a shape.
pub proof fn flood_ends(picture: Picture, start: Region) {
  require every p: Place {
    if picture.is_lit(p.x, p.y) { p.x < 1 << 30 and p.y < 1 << 30 }
  }

  require start.size() > 0, start.has_no_repeats(), start.is_connected()
  require every p: Place {
    if start.has(p) { picture.is_lit(p.x, p.y) }
  }

  decreases (1 << 60) - start.size()
  claim any shape: Region { shape.is_shape_of(picture) and shape.has_all(start) }

  size_is_bounded(start)
  prove start.has_all(start)
  prove every p: Place {
    every q: Place {
      if start.has(p) and p.touches(q) and picture.is_lit(q.x, q.y) and not start.has(q) {
        any shape: Region { shape.is_shape_of(picture) and shape.has_all(start) }
      }
    }
  } by {
    next = Region.of_run(q.y, q.x, q.x + 1)
    prove next.has(q)
    run_is_connected(q.y, q.x, q.x + 1)
    joined_has_no_repeats(start, next)
    joined_is_connected(start, next)
    flood_ends(picture, start.joined(next))
  }
}
