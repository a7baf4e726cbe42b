// Numbers with twice a float's precision, each kept as the sum of two floats ("double-double").
// The order of the operations here is what recovers each rounding error, so don't simplify them.

// `high` is the nearest float, and `low` is the rest.
pub type Precise { pub readonly high: F64, low: F64 = 0.0 }

// An i128 has three pieces of this many bits, and a float holds each exactly.
const piece_bits = 43

pub fn Precise.new(number: i128) -> Precise {
  (unit, mask) = (F64(1 << piece_bits), i128((1 << piece_bits) - 1))
  upper = F64(Int(number >> (2 * piece_bits))) * unit * unit
  middle = F64(Int((number >> piece_bits) & mask)) * unit
  exact_sum(upper, middle).plus(Precise { high: F64(Int(number & mask)) })
}

pub fn Precise.plus(self, other: Precise) -> Precise {
  sum = exact_sum(@high, other.high)
  exact_sum(sum.high, sum.low + (@low + other.low))
}

pub fn Precise.minus(self, other: Precise) -> Precise {
  @plus(Precise { high: -other.high, low: -other.low })
}

pub fn Precise.times(self, other: Precise) -> Precise {
  product = @high * other.high
  lost = @high.mul_add(other.high, -product)
  exact_sum(product, lost + (@high * other.low + @low * other.high))
}

fn exact_sum(a: F64, b: F64) -> Precise {
  high = a + b
  from_b = high - a
  Precise { high, low: (a - (high - from_b)) + (b - from_b) }
}

test "products of up to 100 bits lose nothing" (a: Int, b: Int, small: i32) {
  (x, y) = (i128(a >> 13), i128(b >> 13))
  expect Precise(x * y + small).minus(Precise(x).times(Precise(y))).high == F64(small)
}
