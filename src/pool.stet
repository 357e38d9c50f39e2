// The pieces that a search may draw on, arranged by size.
import ./algebra { Polynomial }
import ./counting { Counts }
import ./pieces { Block, BlockId }

// The copies of one block that are in the pool.
pub data Stock { block: BlockId, checksum: u32, copies: Size }

// All the pool's pieces of one size. The stock is sorted by checksum.
pub data Shelf {
  size: Size,
  stock: List<Stock>,
  sequences: Counts,
  append_factor: Polynomial,
  remove_factor: Polynomial,
}

// The shelves go from the largest size to the smallest.
pub type Pool { pub readonly shelves: List<Shelf> }

pub fn Pool.of_all(blocks: [Block]) -> Pool {
  Pool.new(blocks, blocks.map(block => block.names.size))
}

// Makes a pool with `copies[id]` of each block.
pub fn Pool.new(blocks: [Block], copies: [Int]) -> Pool {
  require copies.size == blocks.size

  var stock = List<Stock>()
  for id, block in blocks {
    if copies[id] == 0 { continue }
    stock.push(Stock { block: BlockId(id), checksum: block.summary.checksum, copies: copies[id] })
  }

  same_sizes = stock.chunks_by(item => blocks[item.block].summary.size)
  Pool { shelves: same_sizes.map(run => Shelf.new(blocks[run[0].block].summary.size, run)) }
}

pub fn Pool.shelf_of(self, size: Int) -> read Shelf? {
  shelf = try @shelves.get(@shelves.partition_point(shelf => shelf.size > size))
  if shelf.size == size { shelf } else { none }
}

fn Shelf.new(size: Size, stock: [Stock]) -> Shelf {
  // With the most copies first, the list of counts shrinks quickly.
  var sequences = counting.of_nothing()
  for item in stock.sorted_by(item => -item.copies) {
    sequences = counting.interleave(sequences, counting.of_copies(item.copies))
  }

  Shelf {
    size,
    stock: copy stock,
    sequences,
    append_factor: algebra.append_factor(size),
    remove_factor: algebra.remove_factor(size),
  }
}

pub fn Shelf.piece_count(self) -> Size { @stock.sum(item => item.copies) }

pub fn Shelf.with_checksum(self, checksum: u32) -> [Stock] {
  from = @stock.partition_point(item => item.checksum < checksum)
  @stock[from..@stock.partition_point(item => item.checksum <= checksum)]
}
