// Says which lit pixels the scanner doesn't list, and proves that no kept shape depends on that.
// None of this exists when the program runs.

import ./picture { Picture }

// A tip is a single faint pixel with nothing above it, and just one pixel below. It's never within
// two columns of a block's edge, so all that it affects is in its own block.
pub spec fn is_tip(picture: Picture, x: Int, y: Int) -> Bool {
  opaque

  claim if result { picture.at(x, y) is :faint and 2 <= x % 64 < 62 }

  picture.at(x, y) is :faint
    and not (picture.is_lit(x - 1, y) or picture.is_lit(x + 1, y) or picture.is_lit_near(x, y - 1))
    and has_one_near(picture, x, y + 1)
    and 2 <= x % 64 < 62
}

pub spec fn has_one_near(picture: Picture, x: Int, y: Int) -> Bool {
  Int(picture.is_lit(x - 1, y)) + Int(picture.is_lit(x, y)) + Int(picture.is_lit(x + 1, y)) == 1
}

pub spec fn is_under_tip(picture: Picture, x: Int, y: Int) -> Bool {
  is_tip(picture, x - 1, y - 1) or is_tip(picture, x, y - 1) or is_tip(picture, x + 1, y - 1)
}

pub spec fn is_solid(picture: Picture, x: Int, y: Int) -> Bool {
  picture.is_lit(x, y) and not is_tip(picture, x, y)
}

pub spec fn is_under_solid(picture: Picture, x: Int, y: Int) -> Bool {
  is_solid(picture, x - 1, y - 1) or is_solid(picture, x, y - 1) or is_solid(picture, x + 1, y - 1)
}

// A loose pixel is faint, and has nothing below it, and nothing above but tips.
pub spec fn is_loose(picture: Picture, x: Int, y: Int) -> Bool {
  opaque

  picture.at(x, y) is :faint
    and not is_under_solid(picture, x, y)
    and not picture.is_lit_near(x, y + 1)
}

// A run of two loose pixels from x on, within one block, that no tip touches.
pub spec fn is_pair(picture: Picture, x: Int, y: Int) -> Bool {
  is_loose(picture, x, y)
    and is_loose(picture, x + 1, y)
    and not (picture.is_lit(x - 1, y) or picture.is_lit(x + 2, y))
    and not (is_under_tip(picture, x, y) or is_under_tip(picture, x + 1, y))
    and x % 64 != 63
}

// A run of one loose pixel.
pub spec fn is_single(picture: Picture, x: Int, y: Int) -> Bool {
  is_loose(picture, x, y) and not (picture.is_lit(x - 1, y) or picture.is_lit(x + 1, y))
}

// These pixels are dropped.
pub spec fn is_noise(picture: Picture, x: Int, y: Int) -> Bool {
  is_pair(picture, x, y) or is_pair(picture, x - 1, y) or is_single(picture, x, y)
}

pub spec fn is_listed(picture: Picture, x: Int, y: Int) -> Bool {
  opaque

  claim if result { is_solid(picture, x, y) }
  claim if picture.may_be_bright(x, y) { result }

  is_solid(picture, x, y) and not is_noise(picture, x, y)
}

pub spec fn starts_listed_run(picture: Picture, x: Int, y: Int) -> Bool {
  is_listed(picture, x, y) and not picture.is_lit(x - 1, y)
}

// A tip is kept if the pixel below it is listed.
pub spec fn is_kept_tip(picture: Picture, x: Int, y: Int) -> Bool {
  is_tip(picture, x, y)
    and (is_listed(picture, x - 1, y + 1)
      or is_listed(picture, x, y + 1)
      or is_listed(picture, x + 1, y + 1))
}

pub proof fn listed_under_tip(picture: Picture, x: Int, y: Int) {
  require is_under_tip(picture, x, y)
  claim is_listed(picture, x, y) == (picture.is_lit(x, y) and not is_single(picture, x, y))

  unfold is_listed(picture, x, y)
  unfold is_tip(picture, x, y)
}

// What's decided about a row depends on the next one, and on none after that.
pub proof fn later_rows_change_nothing(earlier: Picture, later: Picture, y: Int) {
  require later.extends(earlier), -4 <= y <= 1 << 31, y + 1 < earlier.height()
  claim every x: Int { is_tip(later, x, y) == is_tip(earlier, x, y) }
}
