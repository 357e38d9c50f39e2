test "a multiplier gives each lane's product" (factor: u32, row: Row) {
  products = Multiplier.new(factor).times(row)
  for k in 0..lanes { expect products[k] == algebra.multiply(row[k], factor) }
}

test "a filter passes all that was added, singly or in rows" (row: Row, chosen: u16, words: u8) {
  var filter = Filter.new(), by_row = Filter.new()
  filter.reset(words)
  by_row.reset(words)
  expect filter.passing(row) == 0

  for k in each_lane(chosen) { filter.add(row[k]) }
  by_row.add_row(row, chosen)
  expect by_row == filter and filter.passing(row) & u64(chosen) == u64(chosen)
  for k in 0..lanes {
    expect filter.may_have(row[k]) == ((filter.passing(row) >> k) & 1 == 1)
  }
}

test "rows are joined lane by lane" (first: Row, second: Row, factors: Row) {
  joined = join(first, second, factors)
  for k in 0..lanes {
    expect joined[k] == algebra.join(first[k], second[k], factors[k])
  }
}
