test "the halves of a line should add up to a usual length" {
  var counts = LineCounts.new()
  counts.add("0123456789\n".repeat(500))
  counts.add("no line ends here")
  lengths = LineLengths.of(counts)
  expect lengths.likelihood(4, 6) > 1.0 and lengths.likelihood(4, 9) < 0.1
  expect lengths.likelihood(4, 900) == 1.0
}
