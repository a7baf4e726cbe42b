// The whole rule for whether a shape is a star, a streak, a tangle or a speck.

// A place in the picture. The center of the pixel in column x and row y is exactly (x, y).
pub data Point { x: F64, y: F64 }

// A streak holds its two ends. One picture can't tell which of them the object started from.
// A tangle is as long and thin as a streak, but isn't one line, as when two streaks cross.
pub type Kind = star | streak(Point, Point) | speck | tangle

// A shape that's long enough and thin enough is a streak if it's straight enough, and a tangle if
// it isn't. Any other is a star if it's large enough, and a speck if it isn't.
pub data Criteria {
  min_streak_length: F64 = 5.0,
  // The least ratio of a streak's length to its average thickness. A disk's is about 1.3.
  min_streak_elongation: F64 = 3.0,
  // The greatest ratio of a streak's spread to its average thickness. The spread is the root mean
  // square distance of its pixels' centers from its best-fitting line. A thick bar's is about 0.3.
  max_streak_spread: F64 = 1.0,
  min_star_pixels: Int = 4,
}

// What a shape is judged by, apart from its spread. Its length is the distance between its ends.
pub data Measures { pixel_count: Int, length: F64, ends: (Point, Point) }

// A spread is slow to measure, so this only asks for it if the shape is long and thin.
pub inline fn kind_of(
  shape: Measures,
  criteria: Criteria,
  measure_spread: pure fn() -> F64,
) -> Kind {
  if not shape.is_long_and_thin(criteria) {
    return if shape.pixel_count >= criteria.min_star_pixels { :star } else { :speck }
  }

  if shape.is_tangled(measure_spread(), criteria) { return :tangle }
  :streak(shape.ends.0, shape.ends.1)
}

// A shape is judged as if it were this many pixels longer, and its spread this many less, so that
// rounding can't make a star or a tangle of one that just meets the criteria. In the largest
// picture, a coordinate is rounded by about 1e-7, and a spread by about 1e-6.
const rounding_allowance = 1e-5

// From the outer edges of its end pixels, a shape is one pixel longer. Its average thickness is its
// area divided by that, and its elongation is that divided by its thickness.
inline fn Measures.is_long_and_thin(self, criteria: Criteria) -> Bool {
  length = @length + rounding_allowance
  elongation = (length + 1.0) * (length + 1.0) / F64(@pixel_count)
  length >= criteria.min_streak_length and elongation >= criteria.min_streak_elongation
}

inline fn Measures.is_tangled(self, spread: F64, criteria: Criteria) -> Bool {
  thickness = F64(@pixel_count) / (@length + 1.0)
  (spread - rounding_allowance) / thickness > criteria.max_streak_spread
}

// All that the limit on spread can do is to make a tangle of a streak, and infinity never does.
pub proof fn spread_only_makes_tangles(shape: Measures, criteria: Criteria, spread: F64) {
  spec no_limit = Criteria { ..criteria, max_streak_spread: F64.infinity() }
  spec unlimited = kind_of(shape, no_limit, () => spread)
  spec limited = kind_of(shape, criteria, () => spread)

  claim unlimited is not :tangle
  claim identical(limited, unlimited) or unlimited is :streak(_, _) and limited is :tangle
}
