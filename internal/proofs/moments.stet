// Bounds on the sums.

part of moments

proof fn product_is_bounded(count: Int, each: Int, most: Int) {
  require count >= 0, -most <= each <= most
  claim -count * most <= count * each <= count * most
}

proof fn cube_root_is_small(side: Int) {
  claim if side * side * side <= 1 << 52 { side < 1 << 18 }
}
