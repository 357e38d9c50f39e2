import ./samples { as_bytes, blocks_of, whole_pool }

test "a pool has a shelf for each size, and counts its sequences" {
  pool = whole_pool(blocks_of(as_bytes(["a", "bc", "a", "d"])))
  expect pool.shelves.map(shelf => (shelf.size, shelf.piece_count())) == [(2, 1), (1, 3)]
  expect pool.shelves[1].sequences == [1.0, 2.0, 3.0, 3.0]
}

test "a block with no copies left isn't in the pool" {
  pool = Pool.new(blocks_of(as_bytes(["a", "bc", "a"])), [0, 1])
  expect pool.shelves.map(shelf => (shelf.size, shelf.piece_count())) == [(1, 1)]
}

test "a shelf is found by its size" (sizes: List<u8>, wanted: u8) {
  pool = whole_pool(blocks_of(sizes.map(size => List.filled(size, u8(0)))))
  for size in sizes + [wanted] {
    expected = pool.shelves.find_where(shelf => shelf.size == size)
    expect pool.find_shelf(size) == expected and (expected is none or pool.may_have_shelf(size))
  }
}
