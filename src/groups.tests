import ./samples { ample, blocks_of, entry_for }

type SmallSize = Int where 1 <= it <= 9
type Sizes = List<SmallSize> where it.size <= 9
type Total = Int where 0 <= it <= 40

// Returns each group as a list of sizes, largest first.
fn groups_of(sizes: [Int], total: Size) -> List<List<Int>> {
  pool = Pool.of_all(blocks_of(sizes.map(size => List.filled(size, u8(0)))))
  var search = Search.new(entry_for(List.filled(total, u8(0))), 1 << 40), found = List<List<Int>>()
  search.attempt(ample, false, (edit active) => {
    Slots.new(pool).each_group(edit active, (edit _, shares) => {
      found.push(shares.flat_map(it => List<Int>.filled(it.count, pool.shelves[it.shelf].size)))
    })
  })

  found
}

test "the groups are the subsets with the right total, each once" (sizes: Sizes, total: Total) {
  largest_first = sizes.map(size => Int(size)).sorted().reversed()
  var expected = Set<List<Int>>()
  for mask in 0..1 << sizes.size {
    var subset = List<Int>()
    for i, size in largest_first {
      if (mask >> i) & 1 == 1 { subset.push(size) }
    }

    if subset.sum() == total { expected.add(subset) }
  }

  expect groups_of(largest_first, total).sorted() == expected.keys().sorted()
}

test "groups of fewer pieces come first" {
  expect groups_of([1, 1, 2, 2, 3, 4], 4) == [[4], [3, 1], [2, 2], [2, 1, 1]]
}

test "an empty file has one group, which is empty" { expect groups_of([1, 2], 0) == [[]] }
