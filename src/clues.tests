test "a word that carries on is likelier than one that doesn't" {
  var spelling = Spelling {}
  spelling.learn("the garden is behind the house, and the garden wall is behind the shed")
  expect spelling.likelihood("in the gar", spelling.opening("den we sat")) > 10.0
  expect spelling.likelihood("in the gar", spelling.opening("ind we sat")) < 1.0
}

test "text that was never seen says nothing" {
  expect Spelling {}.likelihood(each("", "abc"), Spelling {}.opening(each("", "def"))) == 1.0
}

test "the halves of a line should add up to a usual length" {
  lengths = LineLengths.of(["0123456789\n".repeat(500).bytes, "no line ends here"])
  expect lengths.likelihood(4, 6) > 1.0 and lengths.likelihood(4, 9) < 0.1
  expect lengths.likelihood(4, 900) == 1.0
}

test "a head that repeats a tail's rare words stands out" {
  echoes = Echoes.of(
    ["we went to", "and then Marguerite", "and then we", "x"],
    ["and then Marguerite said", "she left", "and then so", "x"],
  )

  [_, same_name, common_words, nothing] =
    echoes.strengths("and then Marguerite said") else panic("there are four pieces")
  expect same_name > 0.0 and common_words == 0.0 and nothing == 0.0
}
