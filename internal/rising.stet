// Words for proving that a loop over set bits visits each number of a list in turn.

pub spec fn is_rising(numbers: [Int]) -> Bool {
  every j in 0..numbers.size {
    every i in 0..j { numbers[i] < numbers[j] }
  }
}

// Whether just the first `count` numbers of a rising list are below `from`.
pub spec fn splits_at(numbers: [Int], count: Int, from: Int) -> Bool {
  0 <= count <= numbers.size
    and (count == 0 or numbers[count - 1] < from)
    and (count == numbers.size or numbers[count] >= from)
}

pub proof fn next_is(numbers: [Int], count: Int, from: Int, next: Int) {
  require is_rising(numbers), splits_at(numbers, count, from)
  require from <= next, numbers.has(next), every n in numbers { not from <= n < next }
  claim count < numbers.size and numbers[count] == next
  claim splits_at(numbers, count + 1, next + 1)
}
