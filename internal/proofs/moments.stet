// Bounds on the sums.

part of moments

proof fn product_is_bounded(count: Int, each: Int, most: Int) {
  require count >= 0, -most <= each <= most
  claim -count * most <= count * each <= count * most
}
