// The pieces that a search may draw on, arranged by size.
import ./algebra { Polynomial }
import ./counting { Counts }
import ./pieces { Block, BlockId }
import ./rows { Filter, Multiplier, lanes }

// The copies of one block that are in the pool.
pub data Stock { block: BlockId, checksum: u32, copies: Size }

// All the pool's pieces of one size. The stock is sorted by checksum.
pub data Shelf {
  size: Size,
  stock: List<Stock>,
  sequences: Counts,
  append_factor: Polynomial,
  remove_factor: Polynomial,
  forward: Step,
  backward: Step,
}

// Going forward adds a piece to a beginning. Going backward takes it off the listed checksum.
pub type Direction = forward | backward

// In either direction, a piece multiplies a checksum by a factor for its size and adds a term.
// There is a term for each item of the stock, and a long shelf's are padded to whole rows.
pub data Step { multiplier: Multiplier, terms: List<u32> }

// The shelves go from the largest size to the smallest. `by_size` is a hash table of their
// positions. It's kept nearly empty, since most sizes that are looked up aren't there.
pub type Pool {
  pub readonly shelves: List<Shelf>,
  by_size: List<u32>,
  pub readonly checksums: Filter,
}

const vacant = u32.max_value()

pub fn Pool.of_all(blocks: [Block]) -> Pool {
  Pool.new(blocks, blocks.map(block => block.names.size))
}

// Makes a pool with `copies[id]` of each block.
pub fn Pool.new(blocks: [Block], copies: [Int]) -> Pool {
  require copies.size == blocks.size

  var stock = List<Stock>()
  for id, block in blocks {
    if copies[id] == 0 { continue }
    stock.push(Stock { block: BlockId(id), checksum: block.summary.checksum, copies: copies[id] })
  }

  same_sizes = stock.chunks_by(item => blocks[item.block].summary.size)
  shelves = same_sizes.map(run => Shelf.new(blocks[run[0].block].summary.size, run))

  var by_size = List.filled(32 * shelves.size + 1, vacant)
  for position, shelf in shelves {
    var at = home_of(shelf.size, by_size.size)
    while by_size[at] != vacant { at = (at + 1) % by_size.size }
    by_size[at] = u32(position)
  }

  var checksums = Filter.new()
  checksums.reset(stock.size)
  for item in stock { checksums.add(item.checksum) }
  Pool { shelves, by_size, checksums }
}

pub fn Pool.largest_size(self) -> Size { @shelves.first()?.size else 0 }

inline fn home_of(size: Int, table_size: Size) -> Int {
  Int((u64.wrap(size) *% 0x9e37_79b9_7f4a_7c15).mul_high(u64(table_size)))
}

// Returns true for the size of every shelf, and for about one in 32 of other sizes.
pub inline fn Pool.may_have_shelf(self, size: Int) -> Bool {
  @by_size[home_of(size, @by_size.size)] != vacant
}

pub inline fn Pool.find_shelf(self, size: Int) -> Int? {
  var at = home_of(size, @by_size.size)
  while @by_size[at] != vacant {
    if @shelves[@by_size[at]].size == size { return Int(@by_size[at]) }
    at = (at + 1) % @by_size.size
  }

  none
}

fn Shelf.new(size: Size, stock: [Stock]) -> Shelf {
  // With the most copies first, the list of counts shrinks quickly.
  var sequences = counting.of_nothing()
  for item in stock.sorted_by(item => -item.copies) {
    sequences = counting.interleave(sequences, counting.of_copies(item.copies))
  }

  append_factor = algebra.append_factor(size)
  remove_factor = algebra.remove_factor(size)
  Shelf {
    size,
    stock: copy stock,
    sequences,
    append_factor,
    remove_factor,
    forward: Step.new(append_factor, stock.map(item => item.checksum)),
    backward: Step.new(
      remove_factor,
      stock.map(item => algebra.multiply(item.checksum, remove_factor)),
    ),
  }
}

fn Step.new(factor: Polynomial, take terms: List<u32>) -> Step {
  if terms.size > lanes { terms.grow_to(terms.size.round_up(lanes), 0) }
  Step { multiplier: Multiplier.new(factor), terms }
}

pub inline fn Shelf.step(self, direction: Direction) -> read Step {
  if direction == :forward { @forward } else { @backward }
}

pub inline fn Shelf.is_lone(self) -> Bool { @sequences.size == 2 }

pub fn Shelf.piece_count(self) -> Size { @stock.sum(item => item.copies) }

pub fn Shelf.with_checksum(self, checksum: u32) -> [Stock] {
  from = @stock.partition_point(item => item.checksum < checksum)
  @stock[from..@stock.partition_point(item => item.checksum <= checksum)]
}
