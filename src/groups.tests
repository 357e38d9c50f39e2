import ./pieces { Block, Summary }
import ./plain/groups as plain
import ./samples { ample, blocks_of, entry_for, whole_pool }
import ./search { Search }

type SmallSize = Int where 1 <= it <= 9
type Sizes = List<SmallSize> where it.size <= 9
type Total = Int where 0 <= it <= 40

fn pool_of(sizes: [Int]) -> Pool {
  whole_pool(blocks_of(sizes.map(size => List.filled(size, u8(0)))))
}

// Returns each group, with the steps that it took to get that far, and then the steps in all.
fn listed(pool: Pool, total: Size, max_choices: Int) -> (List<(List<(Int, Int)>, Int)>, Int) {
  slots = Slots.new(pool)
  var listing = Listing.new(slots, total), found = List<(List<(Int, Int)>, Int)>(), steps = 0
  loop {
    var shares = List<Share>()
    (outcome, choices) = listing.next(slots, max_choices, edit shares, proof_only(found.size))
    steps += choices * steps_per_choice
    if outcome == :ended { return (found, steps) }
    if outcome == :group {
      found.push((shares.map(it => (Int(it.shelf), Int(it.count))), steps))
    }
  }
}

// Returns each group as a list of sizes, largest first.
fn groups_of(sizes: [Int], total: Size) -> List<List<Int>> {
  pool = pool_of(sizes)
  listed(pool, total, 1000).0.map(((shares, _)) => {
    shares.flat_map(((shelf, count)) => List<Int>.filled(count, pool.shelves[shelf].size))
  })
}

type LargerSize = Int where 1 <= it <= 60
type MoreSizes = List<LargerSize> where it.size <= 14

test "each group takes the plain listing's steps, wherever it pauses" (
  sizes: MoreSizes,
  total: u8,
  max_choices: u8,
) {
  pool = pool_of(sizes.map(size => Int(size)))
  var search = Search.new(entry_for(List.filled(total, u8(0))), 1 << 40)
  var expected = List<(List<(Int, Int)>, Int)>()
  search.attempt(ample, false, (edit active) => {
    plain.Slots.new(pool).each_group(edit active, (edit it, shares) => {
      expected.push((shares.map(share => (Int(share.shelf), Int(share.count))), it.steps_spent))
    })
  })

  expect listed(pool, total, max_choices) == (expected, search.steps_spent)
}

test "the groups are the subsets with the right total, each once" (sizes: Sizes, total: Total) {
  largest_first = sizes.map(size => Int(size)).sorted().reversed()
  var expected = Set<List<Int>>()
  for mask in 0..1 << sizes.size {
    var subset = List<Int>()
    for i, size in largest_first {
      if (mask >> i) & 1 == 1 { subset.push(size) }
    }

    if subset.sum() == total { expected.add(subset) }
  }

  expect groups_of(largest_first, total).sorted() == expected.keys().sorted()
}

test "groups of fewer pieces come first" {
  expect groups_of([1, 1, 2, 2, 3, 4], 4) == [[4], [3, 1], [2, 2], [2, 1, 1]]
}

test "an empty file has one group, which is empty" { expect groups_of([1, 2], 0) == [[]] }

test "three sizes are found among more shelves than a row has, and beyond 4 GiB" {
  (count, base) = (each(15, 16, 17, 33, 50), each(10_000, (1 << 32) - 700, 1 << 40))
  sizes = List.filled_by(count, i => base + (count - i) * (count - i))
  pool = whole_pool(sizes.map(size => Block {
    summary: Summary { size },
    prefix_checksum: 0,
    names: ["a"],
    ends: :not_text,
  }))

  total = sizes[0] + sizes[count - 2] + sizes[count - 1] + each(0, 1, 12)
  var expected = List<List<(Int, Int)>>()
  for a in 0..count {
    for b in a + 1..count {
      for c in b + 1..count {
        if sizes[a] + sizes[b] + sizes[c] == total { expected.push([(a, 1), (b, 1), (c, 1)]) }
      }
    }
  }

  expect listed(pool, total, 1000).0.map(((shares, _)) => shares) == expected
}
