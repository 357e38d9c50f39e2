import ./samples { Parts, all_that_fit, ample, as_bytes, blocks_of, cut, diary, entry_for, joined }
import ./search { Effort, max_matches }
import ./seams { Style }

// Returns the search, and the contents that it found.
fn searched(contents: [List<u8>], file: [u8], effort: Effort = ample) -> (Search, List<List<u8>>) {
  blocks = blocks_of(contents)
  pool = Pool.of_all(blocks)
  linked = Seams.new(blocks, seams.text_nodes(blocks, pool), Style.of(blocks), 2)
  var search = Search.new(entry_for(file), 1 << 40)
  search.attempt(effort, false, (edit it) => try_likely_orders(blocks, pool, linked, edit it))
  (search, search.matches.map(found => joined(contents, blocks, found.order)))
}

test "it finds a text of forty pieces among another's, with little risk" {
  file = diary(1, 40 * 200 - each(0, 77))
  (search, found) = searched(cut(file, 200) + cut(diary(2, 3000), 200), file)
  expect found == [file] and search.verdict() == :probable and search.matches[0].risk() < 1e-5
}

test "it finds a match just if there is one, and only real ones" (
  parts: Parts,
  used: u8,
  lost: Bool,
) {
  all_parts = as_bytes(parts.map(part => part.text))
  file = all_parts.first_items(Int(used) % 7).flatten()
  contents = if lost { all_parts.last_items(max(parts.size - 1, 0)) } else { all_parts[..] }

  (_, found) = searched(contents, file)
  expected = all_that_fit(contents, entry_for(file))
  expect found.all(bytes => expected.has(bytes)) and found.size <= max_matches
  if not file.is_empty() { expect found.is_empty() == expected.is_empty() }
}

test "a text with a lost piece is left open, within the effort" {
  file = diary(1, 4000)
  effort = Effort { steps: 100_000, orders: 1e9 }
  (search, found) = searched(cut(file, 200)[1..] + cut(diary(2, 1000), 200), file, effort)
  expect found.is_empty() and search.progress == :open and search.steps_spent <= 100_000
}

test "a field never straddles two words" {
  blocks = blocks_of(List.filled_by(22 * 5, i => copy "{i / 5 + 10}".bytes))
  layout = Layout.new(seams.text_nodes(blocks, Pool.of_all(blocks)))
  expect layout.words == 2 and layout.fields[20].mask == u64(7) << 60
  expect layout.fields[21].word == 1 and layout.fields[21].full == 5
}
