import ./plain/clues as plain
import ./samples { Scrawls }

test "a head that repeats a tail's rare words stands out" {
  echoes = Echoes.of(
    ["we went to", "and then Marguerite", "and then we", "x"],
    ["and then Marguerite said", "she left", "and then so", "x"],
  )

  [_, same_name, common_words, nothing] = echoes.strengths(0) else panic("there are four pieces")
  expect same_name > 0.0 and common_words == 0.0 and nothing == 0.0
}

test "the strengths are exactly the plain ones" (pieces: Scrawls) {
  texts = pieces.map(scrawl => samples.bytes_of(scrawl))
  (heads, tails) = (texts.map(text => text.first_items(25)), texts.map(text => text.last_items(25)))
  (echoes, model) = (Echoes.of(heads, tails), plain.Echoes.of(heads, tails))
  for piece, tail in tails { expect echoes.strengths(piece) == model.strengths(tail) }
}
