// Measures how far a shape is from being one straight line.

import ./moments { WideMoments }
import ./precise { Precise }

// Returns the root mean square distance of the pixels' centers from their best-fitting line, which
// is the square root of the smaller eigenvalue of their covariance matrix.
//
// That can be a tiny difference between variances of up to 2^58. Plain floats would leave the
// longest streaks' spreads off by several pixels, where this is off by about a millionth of one.
pub fn spread_of(sums: WideMoments, pixel_count: Int) -> F64 {
  (count, x, y) = (Precise(pixel_count), Precise(sums.x), Precise(sums.y))
  yy = Precise(sums.yy)

  // These, and so the eigenvalues, are multiplied by 12 count² to make them whole numbers.
  across = scaled_variance(count, x, Precise(sums.squares).plus(yy))
  down = scaled_variance(count, y, yy)
  covariance = Precise(3).times(count.times(Precise(sums.xy)).minus(x.times(y)))

  // This is 0 if the pixels are all on one line, and rounding can then take it just below.
  determinant = across.times(down).minus(covariance.times(covariance)).high
  if determinant <= 0.0 { return 0.0 }

  // The eigenvalues are `half_difference` above and below the mean of the two variances.
  excess = (across.high - down.high) / 2.0
  half_difference = (excess * excess + covariance.high * covariance.high).sqrt()
  larger = (across.high + down.high) / 2.0 + half_difference
  (determinant / larger / 12.0).sqrt() / count.high
}

// The sums are integrals over whole pixels, so their variance is 1/12 more than that of the
// centers. The last term takes that away.
fn scaled_variance(count: Precise, sum: Precise, squares: Precise) -> Precise {
  of_area = Precise(4).times(count).times(squares).minus(Precise(3).times(sum).times(sum))
  of_area.minus(count.times(count))
}
