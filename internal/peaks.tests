import random

fn bits_where(width: Size, is_set: fn(Int) -> Bool) -> BitRow {
  var row = BitRow.new(width)
  for x in 0..width {
    if is_set(x) { row.set(x) }
  }

  row
}

test "only the block of a pixel that's both lit and bright is copied" {
  (width, spot) = (8200, each(0, 63, 64, 511, 512, 4095, 4096, 8191, 8199))
  lit = bits_where(width, x => x == spot or x % 2 == 0)
  bright = bits_where(width, x => x == spot or x % 2 == 1)
  var values = List.filled(width, u16(0))
  copy_bright(edit values, List.filled(width, u16(9)), lit, bright)
  expect values == List.filled_by(width, x => u16(if x / 64 == spot / 64 { 9 } else { 0 }))
}

test "a run's peak is the highest of its bright values, or else 0" (seed: u64) {
  var rng = random.new(seed)
  (width, share) = (rng.between(1, 200), rng.float())
  values = List.filled_by(width + lanes, _ => u16(rng.below(1 << 16)))
  bright = bits_where(width, _ => rng.chance(share))
  start = rng.below(width)
  var expected: u16 = 0
  for x in start..width {
    if bright.is_set(x) { expected = max(expected, values[x]) }
    expect of_run(values, bright, start, x + 1) == expected
  }
}
