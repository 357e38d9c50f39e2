// What it means for an order of the backup's blocks to fit an entry. Only claims use this.
import crc { crc32_of }
import ./algebra { shifted }
import ./index { Entry }
import ./pieces { Block, BlockId, Summary }
import ./pool { Pool }

// It may use a block once for each piece that has those contents.
pub spec fn fits(blocks: [Block], entry: Entry, order: [BlockId]) -> Bool {
  (every id in order {
    id < blocks.size and order.count_of(id) <= blocks[id].names.size
  })
    and size_of(blocks, order) == entry.size
    and checksum_of(blocks, order) == entry.checksum
}

spec fn summary_of(blocks: [Block], id: BlockId) -> Summary {
  blocks.get(id)?.summary else Summary {}
}

pub spec fn size_of(blocks: [Block], order: [BlockId]) -> Int {
  order.sum(id => summary_of(blocks, id).size)
}

spec fn checksum_of(blocks: [Block], order: [BlockId]) -> u32 {
  id = order.last() else return 0
  last = summary_of(blocks, id)
  shifted(checksum_of(blocks, order[..order.size - 1]), 8 * last.size) ^ last.checksum
}

// Whatever bytes the blocks stand for, that size and checksum are those of the joined bytes.
pub proof fn sums_are_of_the_bytes(blocks: [Block], contents: [List<u8>], order: [BlockId]) {
  spec joined = order.flat_map(id => contents.get(id) else [])

  require contents.size == blocks.size, every id in order { id < blocks.size }
  require every id, block in blocks {
    block.summary.size == contents[id].size and block.summary.checksum == crc32_of(0, contents[id])
  }

  claim size_of(blocks, order) == joined.size and checksum_of(blocks, order) == crc32_of(0, joined)

  if order.last() is some(id) {
    front = order[..order.size - 1]
    earlier = front.flat_map(it => contents.get(it) else [])
    bits = 8 * contents[id].size
    sums_are_of_the_bytes(blocks, contents, front)
    algebra.joining_is_right(earlier, contents[id], shifted(algebra.one, bits))
  }
}

pub spec fn are_all_in(pool: Pool, blocks: [Block]) -> Bool {
  opaque

  every id, block in blocks {
    block.names.is_empty()
      or (BlockId.of(id) is some(it) and pool.has_copies(it, block, block.names.size))
  }
}

// So a search of a pool that has every piece is a search of the whole backup.
pub proof fn pool_has_each_fit(pool: Pool, blocks: [Block], entry: Entry, order: [BlockId]) {
  require are_all_in(pool, blocks), fits(blocks, entry, order)
  claim pool.fits(entry.size, entry.checksum, order)

  pool_agrees(pool, blocks, order)
}

proof fn pool_agrees(pool: Pool, blocks: [Block], order: [BlockId]) {
  require every id in order {
    id < blocks.size and pool.has_copies(id, blocks[id], blocks[id].names.size)
  }

  claim pool.total_size(order) == size_of(blocks, order)
    and pool.after(:forward, 0, order) == checksum_of(blocks, order)

  if order.last() is some(id) {
    front = order[..order.size - 1]
    shelf = pool.shelves[pool.shelf_of(id)]
    pool_agrees(pool, blocks, front)
    algebra.appending_shifts(checksum_of(blocks, front), shelf.append_factor, 8 * shelf.size)
    prove pool.stepped(:forward, checksum_of(blocks, front), id) == checksum_of(blocks, order)
  }
}
