import crc
import sim
import ./plain/groups as plain_groups
import ./plain/meet as plain
import ./index { Entry }
import ./samples {
  Parts, all_that_fit, ample, as_bytes, blocks_of, entry_for, joined, noise, whole_pool,
}
import ./search { Effort, max_matches }

fn searched(contents: [List<u8>], entry: Entry, work_limit: Size = 1 << 40) -> Search {
  blocks = blocks_of(contents)
  pool = whole_pool(blocks)
  var search = Search.new(entry, work_limit)
  var notes = Notes.new()
  search.attempt(
    ample,
    true,
    (edit it) => try_all_orders(blocks, pool, Slots.new(pool), edit notes, edit it),
  )
  search
}

fn contents_found(contents: [List<u8>], search: Search) -> List<List<u8>> {
  search.matches.map(found => joined(contents, blocks_of(contents), found.order)).sorted()
}

test "it finds what joining every order finds" (parts: Parts, used: u8, lost: Bool) {
  all_parts = as_bytes(parts.map(part => part.text))
  entry = entry_for(all_parts.first_items(Int(used) % 7).flatten())
  contents = if lost { all_parts.last_items(max(parts.size - 1, 0)) } else { all_parts[..] }

  search = searched(contents, entry)
  found = contents_found(contents, search)
  expected = all_that_fit(contents, entry)
  if expected.size < max_matches {
    expect found == expected and search.progress == :all_orders_tried
  } else {
    expect found.size == max_matches and found.all(bytes => expected.has(bytes))
  }
}

test "it finds a file among other pieces, of equal or mixed sizes" {
  contents = noise(1, each(List.filled(9, 16), [5, 9, 16, 16, 2, 31, 16, 7, 9]))
  file = contents[..each(0..=7)].flatten()
  search = searched(contents, entry_for(file))
  expect contents_found(contents, search) == [file] and search.verdict() == :assembled
}

test "ten pieces have 10! orders, which take far fewer steps" {
  contents = noise(2, List.filled(10, 16))
  search = searched(contents, entry_for(contents.flatten()))
  expect search.matches.map(found => found.orders_tested) == [3_628_800.0]
  expect search.steps_spent < 100_000
}

test "one piece can't be on both sides of the middle" {
  expect searched(as_bytes(["ab", "cd"]), entry_for("abab")).verdict() == :missing
  expect searched(as_bytes(["ab", "cd", "ab"]), entry_for("abab")).verdict() == :assembled
}

test "an empty file only fits the checksum 0" {
  expect searched([], Entry { name: "a", size: 0, checksum: 1 }).verdict() == :missing
}

test "a file may have thousands of identical pieces" {
  contents = List.filled(5000, List.filled(4, u8(0)))
  expect searched(contents, entry_for(contents.flatten())).verdict() == :assembled
}

test "pieces that end in their own checksums fit in any order" {
  contents = noise(3, List.filled(8, 16)).map(body => with_own_checksum(body))
  search = searched(contents, entry_for(contents.flatten()))
  expect search.verdict() == :ambiguous and search.progress == :too_ambiguous
}

test "less work than a search needs leaves it unfinished" {
  contents = noise(4, [3, 4, 5, 6, 7, 8])
  entry = entry_for(contents[..3].flatten())
  needed = searched(contents, entry).steps_spent
  expect searched(contents, entry, needed).verdict() == :assembled
  expect searched(contents, entry, each(0, 1, needed / 2, needed - 1)).verdict() == :unfinished
}

test "wherever the work runs out, both or neither of two orders that meet together are kept" {
  (file, contents) = samples.ending_in_twins(each(0..4))
  counts = List.filled_by(1000, limit => compared(contents, entry_for(file), limit).matches.size)
  expect Set.of(counts) == Set.of([0, 2])
}

test "a table that would be too large gets shorter endings" {
  expect best_ending_length([1.0, 1e3, 1e6, 1e9, 1e12, 1e15, 1e18], 6) == 2
}

// Returns the search, once it has checked that the plain one ends in the same state.
fn compared(contents: [List<u8>], entry: Entry, work_limit: Size = 1 << 40) -> Search {
  blocks = blocks_of(contents)
  pool = whole_pool(blocks)
  var expected = Search.new(entry, work_limit)
  expected.attempt(ample, true, (edit it) => {
    plain.try_all_orders(blocks, pool, plain_groups.Slots.new(pool), edit it)
  })

  search = searched(contents, entry, work_limit)
  expect samples.outcome(search) == samples.outcome(expected)
  search
}

test "repeats and twins cost the plain search's steps" (parts: Parts, used: u8, limit: u16) {
  contents = as_bytes(parts.map(part => part.text))
  _ = compared(contents, entry_for(contents.first_items(Int(used) % 7).flatten()), limit)
}

test "long and short shelves cost the plain search's steps" (scale: u8) {
  // Pieces of few different bytes repeat one another, so their halves often clash.
  letters = sim.one_of([2, 3, 256])
  sizes = List.filled(Sim.below(40), 4) + List.filled_by(Sim.below(9), _ => Sim.below(7) + 1)
  contents = sizes.map(size => List.filled_by(size, _ => u8(Sim.below(letters))))
  file = List.filled_by(Sim.below(6), _ => sim.one_of(contents + [[]])).flatten()
  _ = compared(contents, entry_for(file), Int(scale) * 400)
}

test "chance clashes among millions of halves cost the plain search's steps" {
  contents = noise(5, List.filled(330, 8) + [3, 5])
  file = concat([contents[7], contents[330], contents[200], contents[331]])
  expect compared(contents, entry_for(file)).matches.size >= 1
}

test "a group that's too long or too wide for a sweep costs the plain search's steps" {
  contents = each(
    List.filled(40, List.filled(2, u8(0))) + noise(6, [2, 3]),
    List.filled_by(7, i => List.filled(2, List.filled(i + 1, u8(i)))).flatten()[1..].list(),
  )

  _ = compared(contents, entry_for(contents.flatten()), 2_000_000)
}

test "an attempt that uses the notes of earlier ones costs the plain search's steps" (
  parts: Parts,
  used: u8,
  allowances: [u16; 3],
) {
  contents = as_bytes(parts.map(part => part.text))
  blocks = blocks_of(contents)
  pool = whole_pool(blocks)
  var search = Search.new(entry_for(contents.first_items(Int(used) % 7).flatten()), 12_000)
  var expected = copy search, notes = Notes.new()
  for allowance in allowances {
    effort = Effort { steps: Int(allowance) % 6000, orders: F64(allowance / 64) }
    search.attempt(
      effort,
      true,
      (edit it) => try_all_orders(blocks, pool, Slots.new(pool), edit notes, edit it),
    )
    expected.attempt(effort, true, (edit it) => {
      plain.try_all_orders(blocks, pool, plain_groups.Slots.new(pool), edit it)
    })

    expect samples.outcome(search) == samples.outcome(expected)
  }
}

test "attempts that skip whole batches cost the plain search's steps" {
  set_time_limit(120s)
  contents = noise(7, List.filled_by(60, i => 1000 + i * i * 3))
  blocks = blocks_of(contents)
  pool = whole_pool(blocks)
  file = [3, 20, 31, 44, 58].map(at => contents[at]).flatten()
  var search = Search.new(entry_for(file), 1 << 40), expected = copy search, notes = Notes.new()
  for (steps, orders) in [
    (100_000, 1e9),
    (900_000, 1e9),
    (300_001, 1e9),
    (900_000, 2e4),
    (2_000_000, 1e9),
  ] {
    effort = Effort { steps, orders }
    search.attempt(
      effort,
      true,
      (edit it) => try_all_orders(blocks, pool, Slots.new(pool), edit notes, edit it),
    )
    expected.attempt(effort, true, (edit it) => {
      plain.try_all_orders(blocks, pool, plain_groups.Slots.new(pool), edit it)
    })

    expect samples.outcome(search) == samples.outcome(expected)
  }

  expect notes.skips.size >= 2 and search.matches.size == 1
}

// The rest of these tests are each about one of the fixed sizes past which the search takes another
// path. The proofs say that no order is dropped there, but not that the search comes through.

// Expects the file to be all that's found, with no work limit, and in the plain search's steps.
fn expect_assembled(contents: [List<u8>], file: [u8]) {
  search = compared(contents, entry_for(file))
  expect search.verdict() == :assembled and contents_found(contents, search) == [copy file]
}

// Returns pieces of one size in the order that their shelf has them.
fn shelf_of(count: Size, size: Size) -> List<List<u8>> {
  noise(size, List.filled(count, size)).sorted_by(piece => crc.crc32(0, piece))
}

fn with_own_checksum(body: [u8]) -> List<u8> { concat([body, crc.crc32(0, body).le_bytes()]) }

test "the pieces at the ends of a shelf are found, on either side of a whole row" {
  shelf = shelf_of(each(15, 16, 17, 31, 32, 33), 8)
  ends = [shelf[0], shelf[shelf.size - 2], shelf[shelf.size - 1]]
  (first, other) = (each(0..3), noise(1, [3]))
  file = concat([ends[first], ends[(first + 1) % 3], other[0], ends[(first + 2) % 3]])
  expect_assembled(shelf + other, file)
}

test "the first and last orders are found when levels fill up" {
  contents = shelf_of(10, 8)
  expect_assembled(contents, each(contents[..7].list(), contents.reversed()[..7].list()).flatten())
}

test "a group is found on either side of the largest that's screened" {
  (length, spare) = (each(5, 6, 7), each(0, 1, 2))
  contents = noise(8, List.filled_by(length, i => 3 << (2 * i)) + List.filled(spare, 3))
  expect_assembled(contents, contents[..length].flatten())
}

test "a group is found on either side of the longest half that's swept" {
  zeros = List.filled(each(29, 30, 31, 32), List.filled(4, u8(0)))
  others = noise(9, [4, 4])
  expect_assembled(zeros + others, ([others[0]] + zeros + [others[1]]).flatten())
}

test "a group is found on either side of the widest path" {
  // Halves of nine pieces take 63 bits with up to 127 blocks to choose from, and 72 with more.
  zeros = List.filled(17, List.filled(1, u8(0)))
  shelf = shelf_of(each(126, 127), 20)
  (other, at) = (shelf[each(0, shelf.size - 1)], each(0, 8, 9, 17))
  expect_assembled(zeros + shelf, concat([zeros[..at].flatten(), other, zeros[at..].flatten()]))
}

test "a group is found on either side of the widest tally" {
  // The short shelves take two bits for their shares, and the last takes two for each block too.
  others = noise(10, [1, 2])
  shelf = shelf_of(each(12, 13, 14, 15), 8)
  expect_assembled(others + shelf, concat([
    shelf[shelf.size - 1],
    others[0],
    shelf[0],
    others[1],
    shelf[5],
  ]))
}

test "contents that can be cut in more ways than a sweep keeps are still one match" {
  set_time_limit(120s)
  sizes = [1, 9, 81, 729, 6561, 59_049]
  zeros = sizes.map(size => List.filled(size, u8(0)))
  others = sizes.flat_map(size => List.filled_by(7, i => List.filled(size, u8(i + 1))))
  search = compared(zeros + others, entry_for(zeros.flatten()))
  expect contents_found(zeros + others, search) == [zeros.flatten()]
  expect search.verdict() == :doubtful  // Its 8^6 * 6! orders have a risk of 4%.
}

test "more halves agree than a sweep has room for" {
  set_time_limit(120s)
  alike = noise(11, List.filled(1030, 8)).map(body => with_own_checksum(body))
  others = noise(12, [1, 2])
  file = each(alike[..3].flatten(), (others + alike[..2]).flatten())
  expect compared(alike + others, entry_for(file)).progress == :too_ambiguous
}

test "a group with too many orders to sweep stops at its first few matches" {
  contents = noise(13, List.filled(500, 8))
  expect compared(contents, entry_for(contents[..4].flatten())).progress == :too_ambiguous
}

test "a file in the last of more groups than a batch holds is found" {
  set_time_limit(120s)
  contents = noise(14, List.filled_by(421, i => 1000 + i))
  expect_assembled(contents, contents[209..212].flatten())

  // After a convincing match in the first group, the search for rivals ends before the last.
  first = [0, 210, 420].map(at => contents[at]).flatten()
  expect compared(contents, entry_for(first)).verdict() == :probable
}

test "a listing that outlasts a batch without a group goes on in the next" {
  set_time_limit(120s)

  // The file's size is odd, and no piece's is.
  contents = noise(15, List.filled_by(220, i => 4000 + 2 * i))
  expect compared(contents, entry_for(contents[108..112].flatten() + [0])).verdict() == :missing
}
