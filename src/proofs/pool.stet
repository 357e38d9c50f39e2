// The lemmas behind the claims in pool.stet.
part of pool

proof fn runs_keep_order(blocks: [Block], stock: [Stock]) {
  require is_in_order(blocks, stock)
  claim are_shelves(blocks, stock, stock.chunks_by(item => size_in(blocks, item)))
  decreases stock.size

  runs = stock.chunks_by(item => size_in(blocks, item))
  if stock.size > 0 {
    rest = stock[runs[0].size..]
    runs_keep_order(blocks, rest)
    prove identical(runs, [stock[..runs[0].size]] + rest.chunks_by(item => size_in(blocks, item)))
  }
}

spec fn size_in(blocks: [Block], item: Stock) -> Size {
  blocks.get(item.block)?.summary.size else 0
}

spec fn is_in_order(blocks: [Block], stock: [Stock]) -> Bool {
  every j in 0..stock.size {
    every i in 0..j {
      size_in(blocks, stock[i]) > size_in(blocks, stock[j])
        or (size_in(blocks, stock[i]) == size_in(blocks, stock[j])
          and stock[i].checksum <= stock[j].checksum)
    }
  }
}

spec fn are_shelves(blocks: [Block], stock: [Stock], runs: [List<Stock>]) -> Bool {
  (every run in runs {
    run.size > 0 and is_in_order(blocks, run) and every item in run {
      stock.has(item) and size_in(blocks, item) == size_in(blocks, run[0])
    }
  })
    and (every item in stock {
      any run in runs { run.has(item) }
    })
    and every j in 0..runs.size {
      every i in 0..j { size_in(blocks, runs[i][0]) >= size_in(blocks, runs[j][0]) }
    }
}

// Whether the stock has just the first `count` blocks, apart from those with no copies.
spec fn is_stock_of(blocks: [Block], copies: [Int], stock: [Stock], count: Int) -> Bool {
  count <= blocks.size
    and count <= copies.size
    and (every item in stock {
      item.block < count
        and item.checksum == blocks[item.block].summary.checksum
        and item.copies == copies[item.block]
    })
    and every id in 0..count {
      copies[id] == 0 or any item in stock { item.block == id }
    }
}

spec fn is_shelved(blocks: [Block], stock: [Stock], shelves: [Shelf]) -> Bool {
  (every item in stock {
    any shelf in shelves { shelf.stock.has(item) }
  })
    and every shelf in shelves {
      every item in shelf.stock { stock.has(item) and size_in(blocks, item) == shelf.size }
    }
}

proof fn pool_has_stock(pool: Pool, blocks: [Block], copies: [Int], stock: [Stock]) {
  require is_stock_of(blocks, copies, stock, blocks.size), is_shelved(blocks, stock, pool.shelves)
  claim every id in 0..blocks.size {
    copies[id] == 0 or (BlockId.of(id) is some(it) and pool.has_copies(it, blocks[id], copies[id]))
  } by {
    if stock.first_where(item => item.block == id) is some(item) {
      prove stock.has(pool.stock_of(item.block))
    }
  }
}

proof fn step_is_undone(pool: Pool, checksum: u32, id: BlockId) {
  require pool.has(id)
  claim pool.stepped(:backward, pool.stepped(:forward, checksum, id), id) == checksum

  shelf = pool.shelves[pool.shelf_of(id)]
  own = pool.stock_of(id).checksum
  appended = product_of(checksum, shelf.append_factor)
  algebra.products_add(appended ^ own, own, shelf.remove_factor)
  prove (appended ^ own) ^ own == appended
  algebra.removing_undoes_appending(
    checksum,
    shelf.append_factor,
    shelf.remove_factor,
    8 * shelf.size,
  )
}
