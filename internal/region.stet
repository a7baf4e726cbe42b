// Sets of pixels, and which of them a flood fill finds. None of this exists when the program runs.

part proofs/region

import ./picture { Mark, Picture, Place }

pub spec data Region { places: List<Place> = [] }

pub spec fn Region.size(self) -> Int { @places.size }

pub spec fn Region.has(self, place: Place) -> Bool {
  opaque

  claim if result { @size() > 0 }

  @places.has(place)
}

// Whether a flood fill of the picture finds just these pixels, each once.
pub spec fn Region.is_shape_of(self, picture: Picture) -> Bool {
  @size() > 0 and @has_no_repeats() and @is_connected() and @is_flooded_in(picture)
}

pub spec fn Region.has_no_repeats(self) -> Bool {
  opaque

  @places.all_distinct(place => place)
}

// However it's cut in two, the parts touch.
pub spec fn Region.is_connected(self) -> Bool {
  opaque

  every side: Region {
    if @is_cut_cleanly_by(side) { side.has_all(self) or @is_apart(side) }
  }
}

// Whether none of its pixels that `side` has touches one that `side` lacks.
pub spec fn Region.is_cut_cleanly_by(self, side: Region) -> Bool {
  opaque

  every p: Place {
    every q: Place {
      if @has(p) and @has(q) and p.touches(q) and side.has(p) { side.has(q) }
    }
  }
}

// Its pixels are lit, and it has every lit pixel that touches one of them.
pub spec fn Region.is_flooded_in(self, picture: Picture) -> Bool {
  opaque

  (every p: Place {
    if @has(p) { picture.is_lit(p.x, p.y) }
  })
    and every p: Place {
      every q: Place {
        if @has(p) and p.touches(q) and picture.is_lit(q.x, q.y) { @has(q) }
      }
    }
}

pub spec fn Region.has_mark(self, picture: Picture, mark: Mark) -> Bool {
  opaque

  any p: Place { @has(p) and picture.at(p.x, p.y) == mark }
}

pub spec fn Region.has_bright(self, picture: Picture) -> Bool {
  opaque

  any p: Place { @has(p) and picture.is_bright(p.x, p.y) }
}

// Whether it's the highest value of its bright pixels, or 0 if it has none. A pixel that was given
// up may have had any value.
pub spec fn Region.has_peak(self, picture: Picture, peak: u16) -> Bool {
  opaque

  (every p: Place {
    if @has(p) and picture.at(p.x, p.y) is :bright(value) { value <= peak }
  }) and (peak == 0 or @has_mark(picture, :bright(peak)) or @has_mark(picture, :given_up))
}

pub spec fn Region.bridged_count(self, picture: Picture) -> Int {
  opaque

  claim 0 <= result <= @size()

  @places.count(p => picture.is_bridged(p.x, p.y))
}

pub spec fn Region.has_all(self, other: Region) -> Bool {
  opaque

  every p: Place {
    if other.has(p) { @has(p) }
  }
}

// Whether they have no pixel in common.
pub spec fn Region.is_apart(self, other: Region) -> Bool {
  opaque

  every p: Place { not (@has(p) and other.has(p)) }
}

pub spec fn are_apart(regions: [Region]) -> Bool {
  every j in 0..regions.size {
    every i in 0..j { regions[i].is_apart(regions[j]) }
  }
}

// Whether one of them has just its pixels.
pub spec fn Region.is_among(self, regions: [Region]) -> Bool {
  opaque

  any other in regions { other.has_all(self) and @has_all(other) }
}

pub spec fn Region.touches(self, other: Region) -> Bool {
  opaque

  any p: Place {
    any q: Place { @has(p) and other.has(q) and p.touches(q) }
  }
}

pub spec fn Region.has_least(self, direction: Int, least: Int) -> Bool {
  opaque

  (every p: Place {
    if @has(p) { p.along(direction) >= least }
  }) and any p: Place { @has(p) and p.along(direction) == least }
}

pub spec fn Region.has_left(self, x: Int) -> Bool { @has_least(0, x) }
pub spec fn Region.has_top(self, y: Int) -> Bool { @has_least(3, y) }
pub spec fn Region.has_right(self, x: Int) -> Bool { @has_least(4, -x) }
pub spec fn Region.has_bottom(self, y: Int) -> Bool { @has_least(7, -y) }

pub spec fn Region.is_in_rows(self, first: Int, last: Int) -> Bool {
  opaque

  every p: Place {
    if @has(p) { first <= p.y <= last }
  }
}

// The pixels of row y from `start` up to but not including `end`.
pub spec fn Region.of_run(y: Int, start: Int, end: Int) -> Region {
  opaque

  claim result.size() == max(end - start, 0)
  claim every p: Place { result.has(p) == (p.y == y and start <= p.x < end) } by {
    unfold result.has(p)
    prove if p.y == y and start <= p.x < end { result.places[p.x - start] == p }
  }

  Region { places: range_list(start, max(start, end)).map(x => Place { x, y }) }
}

pub spec fn Region.joined(self, other: Region) -> Region {
  opaque

  claim result.size() == @size() + other.size()
  claim every p: Place { result.has(p) == (@has(p) or other.has(p)) }

  Region { places: @places + other.places }
}
