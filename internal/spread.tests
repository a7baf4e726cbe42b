import random
import ./limits { max_side }

// Has one run in each row, which starts `slant` columns to the right of the one above.
data Band { left: Int, top: Int, width: Int, height: Int, slant: Int }

// Each of a run's sums is a quadratic in its row, so three rows are enough to total a billion.
fn Band.total(self, of: fn(WideMoments) -> i128) -> i128 {
  [a, b, c] = [0, 1, 2].map(row => {
    start = @left + row * @slant
    of(WideMoments.of_run(start, start + @width, @top + row))
  }) else panic("there are three")

  n = i128(@height)
  n * a + n * (n - 1) / 2 * (b - a) + n * (n - 1) * (n - 2) / 6 * (c - 2 * b + a)
}

fn Band.sums(self) -> WideMoments {
  WideMoments {
    x: @total(run => run.x),
    y: @total(run => run.y),
    squares: @total(run => run.squares),
    xy: @total(run => run.xy),
    yy: @total(run => run.yy),
  }
}

// A band is a sheared box, and shearing doesn't change the product of the eigenvalues.
fn Band.true_spread(self) -> F64 {
  (in_row, down) = (F64(@width * @width - 1) / 12.0, F64(@height * @height - 1) / 12.0)
  across = in_row + F64(@slant * @slant) * down
  larger = (across + down + (across - down).hypot(2.0 * F64(@slant) * down)) / 2.0
  (in_row * down / larger).sqrt()
}

test "a single pixel has no spread, in any corner of the largest picture" {
  (x, y) = (each(0, max_side - 1), each(0, max_side - 1))
  expect spread_of(WideMoments.of_run(x, x + 1, y), 1) == 0.0
}

test "a band's spread is right to a millionth of a pixel, at any size, slant and place" (
  seed: u64,
) {
  var rng = random.new(seed)
  for _ in 0..100 {
    height = rng.between(3, max_side >> (try rng.choice([1, rng.between(1, 28)])))
    step = rng.between(0, (max_side / 2 / height) >> (try rng.choice([0, rng.below(28)])))
    width = max(step, 1) + (try rng.choice([0, 1, rng.below(max_side >> rng.between(1, 28))]))
    left = rng.between(0, max_side - width - step * (height - 1))
    top = rng.between(0, max_side - height)
    for band in [
      Band { left, top, width, height, slant: step },
      Band { left: left + step * (height - 1), top, width, height, slant: -step },
    ] {
      expect (spread_of(band.sums(), width * height) - band.true_spread()).abs() < 1e-6
    }
  }
}

test "one stray pixel shows beside a diagonal of a billion" {
  (height, middle) = (max_side - each(0, 1, 12_345), max_side / 2)
  (left, slant) = each((0, 1), (max_side - 1, -1))
  var sums = Band { left, top: 0, width: 1, height, slant }.sums()
  expect spread_of(sums, height) < 1e-6

  stray = left + slant * middle + 1
  sums.add(WideMoments.of_run(stray, stray + 1, middle))
  expect (spread_of(sums, height + 1) - (0.5 / F64(height)).sqrt()).abs() < 1e-8
}
