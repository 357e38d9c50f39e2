import sim
import ./plain/guided as plain
import ./samples {
  Parts, all_that_fit, ample, as_bytes, blocks_of, cut, diary, entry_for, joined, seams_of,
  whole_pool,
}
import ./search { Effort, max_matches }

// Returns the search, and the contents that it found.
fn searched(contents: [List<u8>], file: [u8], effort: Effort = ample) -> (Search, List<List<u8>>) {
  blocks = blocks_of(contents)
  pool = whole_pool(blocks)
  linked = seams_of(blocks, file_count: 2)
  var searches = [Search.new(entry_for(file), 1 << 40)], guide = Guide.new(linked)
  guide.try_likely_orders(blocks, pool, effort, edit searches)
  search = searches[0]
  (search, search.matches.map(found => joined(contents, blocks, found.order)))
}

test "it finds a text of forty pieces among another's, with little risk" {
  file = diary(1, 40 * 200 - each(0, 77))
  (search, found) = searched(cut(file, 200) + cut(diary(2, 3000), 200), file)
  expect found == [file] and search.verdict() == :probable and search.matches[0].risk() < 1e-5
}

test "it finds a match just if there is one, and only real ones" (
  parts: Parts,
  used: u8,
  lost: Bool,
  last: List<u8>,
) {
  // The last piece needn't be text.
  texts = as_bytes(parts.map(part => part.text))
  all_parts = texts + [last]
  start = texts.first_items(Int(used) % 7).flatten()
  file = start + last
  contents = all_parts[Int(lost)..]

  (_, found) = searched(contents, file)
  expected = all_that_fit(contents, entry_for(file))
  expect found.all(bytes => expected.has(bytes)) and found.size <= max_matches
  if not start.is_empty() { expect found.is_empty() == expected.is_empty() }
}

test "a text with a lost piece is left open, within the effort" {
  file = diary(1, 4000)
  effort = Effort { steps: 100_000, orders: 1e9 }
  (search, found) = searched(cut(file, 200)[1..] + cut(diary(2, 1000), 200), file, effort)
  expect found.is_empty() and search.progress == :open and search.steps_spent <= 100_000
}

test "wherever the effort runs out, both or neither of two last pieces that fit are kept" {
  (file, contents) = samples.ending_in_twins(each(0..4))
  blocks = blocks_of(contents)
  pool = whole_pool(blocks)
  var guide = Guide.new(seams_of(blocks))
  var counts = Set<Int>()
  for steps in 0..8000 {
    var searches = [Search.new(entry_for(file), 1 << 40)]
    guide.try_likely_orders(blocks, pool, Effort { ..ample, steps }, edit searches)
    counts.add(searches[0].matches.size)
  }

  expect counts == Set.of([0, 2])
}

test "beams that share their levels cost each search what the plain one does" (scale: u8) {
  piece_size = sim.one_of([5, 40, 300])
  files = List.filled_by(Sim.below(5) + 1, _ => samples.any_file(Sim.below(20 * piece_size)))
  blocks = blocks_of(files.flat_map(file => cut(file, piece_size)).filter(_ => Sim.below(20) > 0))
  pool = whole_pool(blocks)
  linked = seams_of(blocks, files.size)

  // The first file is listed twice, and the second attempt reuses the beams of the first.
  var searches = (files + [files[0]]).map(file => Search.new(entry_for(file), Sim.below(300_000)))
  var expected = copy searches, guide = Guide.new(linked)
  for steps in [Int(scale) * 100, Int(scale) * 600] {
    effort = Effort { steps, orders: sim.one_of([30.0, 1e9]) }
    guide.try_likely_orders(blocks, pool, effort, edit searches)
    for at, edit search in expected {
      if search.is_open() {
        search.attempt(effort, false, (edit it) => {
          plain.try_likely_orders(blocks, pool, linked, edit it)
        })
      }

      expect samples.outcome(searches[at]) == samples.outcome(search)
    }
  }
}

test "a beam over more pieces than a page of uses holds costs what the plain one does" {
  set_time_limit(120s)
  files = List.filled_by(26, seed => diary(seed, 20 * 40))
  blocks = blocks_of(files.flat_map(file => cut(file, 40)))
  pool = whole_pool(blocks)
  linked = seams_of(blocks, files.size)
  var searches =
    [files[0], files[1][..120].list()].map(file => Search.new(entry_for(file), 1 << 40))
  var expected = copy searches, guide = Guide.new(linked)
  effort = Effort { steps: 1_000_000, orders: 1e9 }
  guide.try_likely_orders(blocks, pool, effort, edit searches)
  expect guide.network.uses_size > 64 and searches[1].verdict() == :probable
  for at, edit search in expected {
    search.attempt(
      effort,
      false,
      (edit it) => plain.try_likely_orders(blocks, pool, linked, edit it),
    )
    expect samples.outcome(searches[at]) == samples.outcome(search)
  }
}
