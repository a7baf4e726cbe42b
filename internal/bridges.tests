fn row_where(drawing: Str, symbols: Str) -> BitRow {
  var row = BitRow.new(drawing.size)
  for x, symbol in drawing.bytes {
    if symbols.has(symbol) { row.set(x) }
  }

  row
}

// In these drawings # is bright, X is a bad pixel that reads as bright, and = is a bridged one.
fn expect_bridges(before: Str, max_bridge: Int, after: Str) {
  var lit = row_where(before, "#"), bright = row_where(before, "#X")
  bridge_gaps(edit lit, edit bright, row_where(before, "X"), max_bridge, proof_only(GappedRow {}))
  expect lit == row_where(after, "#=") and bright == row_where(after, "#X")
}

test "a narrow gap between lit pixels is bridged, wherever it lies among the blocks" {
  for left in 0..520 {
    margin = ".".repeat(left)
    expect_bridges(margin + "X#X#XX#XXX#X.X#X", 2, margin + "X#=#==#XXX#X.X#X")
  }
}

test "a gap of several blocks is bridged whole or not at all" {
  width = each(1, 62, 63, 64, 127, 128, 510, 511, 512, 1100)
  gap = "X".repeat(width)
  expect_bridges("#{gap}#", width, "#{"=".repeat(width)}#")
  expect_bridges("#{gap}#", width - 1, "#{gap}#")
  for at_a_side in ["#{gap}", "{gap}#"] { expect_bridges(at_a_side, Int.max_value(), at_a_side) }
}
