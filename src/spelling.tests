import ./plain/clues as plain
import ./samples { Scrawl, Scrawls }

fn likelihood(spelling: Spelling, tail: Str, head: Str) -> F64 {
  spelling.likelihoods(tail, spelling.openings([head.bytes]))[0]
}

test "a word that carries on is likelier than one that doesn't" {
  spelling = Spelling.of(["the garden is behind the house, and the garden wall is behind the shed"])
  expect likelihood(spelling, "in the gar", "den we sat") > 10.0
  expect likelihood(spelling, "in the gar", "ind we sat") < 1.0
}

test "text that was never seen says nothing" {
  expect likelihood(Spelling.of([]), each("", "abc"), "def") == 1.0
}

test "the likelihoods are exactly the plain ones" (learned: Scrawls, more: Scrawls, end: Scrawl) {
  texts = learned.map(scrawl => samples.bytes_of(scrawl))
  heads = (texts + more.map(scrawl => samples.bytes_of(scrawl))).filter(text => not text.is_empty())
  tail = samples.bytes_of(end)
  var model = plain.Spelling.new()
  for text in texts { model.learn(text) }

  spelling = Spelling.of(texts.map(text => text[..]))
  expect spelling.likelihoods(tail, spelling.openings(heads.map(head => head[..])))
    == heads.map(head => model.likelihood(tail, model.opening(head)))
}
