// What's true of a shape's pixels while row y is joined, and why they end up as a whole shape. None
// of this exists when the program runs.

part proofs/growth

import ./picture { Picture, Place }
import ./region { Region }
import ./shape_state { continues, is_bright, is_overflow, lasting }
import ./shortcuts { is_kept_tip, is_listed, is_tip }

pub spec fn state_with(bright: Bool, overflows: Bool, goes_on: Bool) -> u8 {
  (if bright { is_bright } else { 0 })
    | (if overflows { is_overflow } else { 0 })
    | (if goes_on { continues } else { 0 })
}

pub spec fn state_of(pixels: Region, seen: Picture, y: Int) -> u8 {
  opaque

  state_with(
    is_reported(pixels, seen),
    pixels.has_mark(seen, :given_up),
    goes_below(pixels, seen, y),
  )
}

pub spec fn is_reported(pixels: Region, seen: Picture) -> Bool {
  pixels.has_bright(seen) or pixels.has_mark(seen, :given_up)
}

pub spec fn goes_below(pixels: Region, seen: Picture, y: Int) -> Bool {
  opaque

  any p: Place { pixels.has(p) and p.y == y and seen.is_lit_near(p.x, y + 1) }
}

// While the runs are joined, a shape has whole runs, and all that touches it above row y.
pub spec fn is_part(pixels: Region, seen: Picture, y: Int) -> Bool {
  opaque

  (every p: Place {
    if pixels.has(p) {
      p.y <= y and seen.is_lit(p.x, p.y) and (p.y < y - 1 or is_listed(seen, p.x, p.y))
    }
  })
    and every p: Place {
      every q: Place {
        if pixels.has(p)
            and p.touches(q)
            and seen.is_lit(q.x, q.y)
            and (p.y == q.y or max(p.y, q.y) < y) {
          pixels.has(q)
        }
      }
    }
}

// Whether it has nothing in row y from column `end` on.
pub spec fn stops_at(pixels: Region, y: Int, end: Int) -> Bool {
  opaque

  every p: Place {
    if pixels.has(p) and p.y == y { p.x < end }
  }
}

// Once they're joined, all that it lacks down to row y is its tips from column `tips_from` on.
pub spec fn is_grown(pixels: Region, seen: Picture, y: Int, tips_from: Int) -> Bool {
  opaque

  (every p: Place {
    if pixels.has(p) {
      p.y <= y
        and seen.is_lit(p.x, p.y)
        and (p.y < y - 1 or is_listed(seen, p.x, p.y) or p.y == y - 1 and p.x < tips_from)
    }
  })
    and every p: Place {
      every q: Place {
        if pixels.has(p) and p.touches(q) and seen.is_lit(q.x, q.y) and q.y <= y {
          pixels.has(q) or p.y == y and q.y == y - 1 and q.x >= tips_from and is_tip(seen, q.x, q.y)
        }
      }
    }
}

// Whether it's a shape whose last row is y, and that the caller has to be told of.
pub spec fn ends_in(shape: Region, seen: Picture, y: Int) -> Bool {
  shape.is_shape_of(seen) and shape.has_bottom(y) and is_reported(shape, seen)
}

// Whether these are all such shapes, each once.
pub spec fn are_all_that_end(shapes: [Region], seen: Picture, y: Int) -> Bool {
  opaque

  (every shape in shapes { ends_in(shape, seen, y) })
    and region.are_apart(shapes)
    and every shape: Region {
      if ends_in(shape, seen, y) { shape.is_among(shapes) }
    }
}
