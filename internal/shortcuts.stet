// Says which lit pixels the scanner doesn't list, and proves that no kept shape depends on that.
// None of this exists when the program runs.

import ./picture { Picture, Place }
import ./region { Region }
import ./rising

// A tip is a single faint pixel with nothing above it, and just one pixel below. It's never within
// two columns of a block's edge, so all that it affects is in its own block.
pub spec fn is_tip(picture: Picture, x: Int, y: Int) -> Bool {
  opaque

  claim if result { picture.at(x, y) is :faint and 2 <= x % 64 < 62 }

  picture.at(x, y) is :faint
    and not (picture.is_lit(x - 1, y) or picture.is_lit(x + 1, y) or picture.is_lit_near(x, y - 1))
    and has_one_near(picture, x, y + 1)
    and 2 <= x % 64 < 62
}

pub spec fn has_one_near(picture: Picture, x: Int, y: Int) -> Bool {
  Int(picture.is_lit(x - 1, y)) + Int(picture.is_lit(x, y)) + Int(picture.is_lit(x + 1, y)) == 1
}

pub spec fn is_under_tip(picture: Picture, x: Int, y: Int) -> Bool {
  is_tip(picture, x - 1, y - 1) or is_tip(picture, x, y - 1) or is_tip(picture, x + 1, y - 1)
}

pub spec fn is_solid(picture: Picture, x: Int, y: Int) -> Bool {
  picture.is_lit(x, y) and not is_tip(picture, x, y)
}

pub spec fn is_under_solid(picture: Picture, x: Int, y: Int) -> Bool {
  is_solid(picture, x - 1, y - 1) or is_solid(picture, x, y - 1) or is_solid(picture, x + 1, y - 1)
}

// A loose pixel is faint or bridged, and has nothing below it, and nothing above but tips.
pub spec fn is_loose(picture: Picture, x: Int, y: Int) -> Bool {
  opaque

  picture.at(x, y) is :faint | :bridged
    and not is_under_solid(picture, x, y)
    and not picture.is_lit_near(x, y + 1)
}

// A run of two loose pixels from x on, within one block, that no tip touches.
pub spec fn is_pair(picture: Picture, x: Int, y: Int) -> Bool {
  is_loose(picture, x, y)
    and is_loose(picture, x + 1, y)
    and not (picture.is_lit(x - 1, y) or picture.is_lit(x + 2, y))
    and not (is_under_tip(picture, x, y) or is_under_tip(picture, x + 1, y))
    and x % 64 != 63
}

// A run of one loose pixel.
pub spec fn is_single(picture: Picture, x: Int, y: Int) -> Bool {
  is_loose(picture, x, y) and not (picture.is_lit(x - 1, y) or picture.is_lit(x + 1, y))
}

// These pixels are dropped.
pub spec fn is_noise(picture: Picture, x: Int, y: Int) -> Bool {
  is_pair(picture, x, y) or is_pair(picture, x - 1, y) or is_single(picture, x, y)
}

pub spec fn is_listed(picture: Picture, x: Int, y: Int) -> Bool {
  opaque

  claim if result { is_solid(picture, x, y) }
  claim if picture.may_be_bright(x, y) { result }

  is_solid(picture, x, y) and not is_noise(picture, x, y)
}

pub spec fn starts_listed_run(picture: Picture, x: Int, y: Int) -> Bool {
  is_listed(picture, x, y) and not picture.is_lit(x - 1, y)
}

// A tip is kept if the pixel below it is listed.
pub spec fn is_kept_tip(picture: Picture, x: Int, y: Int) -> Bool {
  is_tip(picture, x, y)
    and (is_listed(picture, x - 1, y + 1)
      or is_listed(picture, x, y + 1)
      or is_listed(picture, x + 1, y + 1))
}

// A run is listed whole, and all that's left out of a listed shape is the tips above it.
pub proof fn listed_never_touches_noise(picture: Picture, listed: Place, other: Place) {
  require is_listed(picture, listed.x, listed.y),
    listed.touches(other),
    picture.is_lit(other.x, other.y)
  claim is_listed(picture, other.x, other.y)
    or other.y < listed.y and is_tip(picture, other.x, other.y)
}

// A tip can't join two shapes, so it does no harm to add it a row late.
pub proof fn tip_touches_one_pixel(picture: Picture, tip: Place, below: Place) {
  require is_tip(picture, tip.x, tip.y),
    tip.touches(below),
    below.y > tip.y,
    picture.is_lit(below.x, below.y)
  claim every p: Place {
    if tip.touches(p) and picture.is_lit(p.x, p.y) { p == tip or p == below }
  }
}

// A shape that isn't listed in its last row is all faint or bridged, so it should never be kept.
pub proof fn unlisted_shape_is_faint(picture: Picture, shape: Region, last: Place) {
  require shape.is_shape_of(picture), shape.has_bottom(last.y), shape.has(last)
  require not is_listed(picture, last.x, last.y)
  claim every p: Place {
    if shape.has(p) { picture.at(p.x, p.y) is :faint | :bridged }
  }

  prove is_dropped(picture, last)

  dropped = Region { places: shape.places.filter(p => is_dropped(picture, p)) }
  prove every p: Place {
    every q: Place {
      if dropped.has(p) and shape.has(q) and p.touches(q) { dropped.has(q) }
    }
  } by {
    dropped_touches_only_dropped(picture, p, q)
  }

  // The dropped pixels touch none of the others, and a shape is connected, so there are no others.
  prove dropped.has_all(shape)
}

// These are the lit pixels that the joiner is never given.
spec fn is_dropped(picture: Picture, p: Place) -> Bool {
  picture.is_lit(p.x, p.y)
    and not is_listed(picture, p.x, p.y)
    and not is_kept_tip(picture, p.x, p.y)
}

proof fn dropped_touches_only_dropped(picture: Picture, p: Place, q: Place) {
  require is_dropped(picture, p), p.touches(q), picture.is_lit(q.x, q.y)
  claim is_dropped(picture, q)

  // The prover can find this by itself, but it's the reason that q can't be listed.
  if is_listed(picture, q.x, q.y) { listed_never_touches_noise(picture, q, p) }
}

// Given all of a row's kept tips in order, there's none between one of them and the one before.
pub proof fn no_tip_is_skipped(tips: [Int], i: Int, picture: Picture, y: Int) {
  spec from = if i == 0 { 0 } else { tips[i - 1] + 1 }

  require 0 <= i < tips.size, rising.is_rising(tips)
  require every p: Place {
    if p.y == y and is_kept_tip(picture, p.x, p.y) { tips.has(p.x) }
  }

  claim every x in from..tips[i] { not is_kept_tip(picture, x, y) }
}
