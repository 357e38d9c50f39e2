// The pieces that a search may draw on, arranged by size.
import ./algebra { Polynomial }
import ./counting { Counts }
import ./pieces { Block, BlockId }
import ./rows { Filter, Multiplier, lanes }

// The copies of one block that are in the pool.
pub data Stock { block: BlockId, checksum: u32, copies: Size }

// All the pool's pieces of one size. The stock is sorted by checksum.
pub data Shelf {
  size: Size,
  stock: List<Stock>,
  sequences: Counts,
  append_factor: Polynomial,
  remove_factor: Polynomial,
  forward: Step,
  backward: Step,
}

// Going forward adds a piece to a beginning. Going backward takes it off the listed checksum.
pub type Direction = forward | backward

// In either direction, a piece multiplies a checksum by a factor for its size and adds a term.
// There is a term for each item of the stock, and a long shelf's are padded to whole rows.
pub data Step { multiplier: Box<Multiplier>, terms: List<u32> }

// The shelves go from the largest size to the smallest. `by_size` is a hash table of their
// positions. Most sizes that are looked up aren't there, so they're first tried in `size_bits`.
pub type Pool {
  pub readonly shelves: List<Shelf>,
  by_size: List<u32>,
  size_bits: List<u64>,
  pub readonly checksums: Filter,
}

const vacant = u32.max_value()

pub fn Pool.of_all(blocks: [Block]) -> Pool {
  Pool.new(blocks, blocks.map(block => block.names.size))
}

// Makes a pool with `copies[id]` of each block.
pub fn Pool.new(blocks: [Block], copies: [Int]) -> Pool {
  require copies.size == blocks.size

  var stock = List<Stock>()
  for id, block in blocks {
    if copies[id] == 0 { continue }
    stock.push(Stock { block: BlockId(id), checksum: block.summary.checksum, copies: copies[id] })
  }

  same_sizes = stock.chunks_by(item => blocks[item.block].summary.size)
  shelves = same_sizes.map(run => Shelf.new(blocks[run[0].block].summary.size, run))

  var by_size = List.filled(8 * shelves.size + 1, vacant)
  var size_bits = List.filled(4 * shelves.size + 1, u64(0))
  for position, shelf in shelves {
    var at = home_of(shelf.size, by_size.size)
    while by_size[at] != vacant { at = (at + 1) % by_size.size }
    by_size[at] = u32(position)
    size_bits[home_of(shelf.size, size_bits.size)] |= bit_of(shelf.size)
  }

  var checksums = Filter.new()
  checksums.reset(stock.size)
  for item in stock { checksums.add(item.checksum) }
  Pool { shelves, by_size, size_bits, checksums }
}

pub fn Pool.largest_size(self) -> Size { @shelves.first()?.size else 0 }

inline fn home_of(size: Int, table_size: Size) -> Int {
  Int((u64.wrap(size) *% 0x9e37_79b9_7f4a_7c15).mul_high(u64(table_size)))
}

inline fn bit_of(size: Int) -> u64 { u64(1) << (size & 63) }

// Returns true for the size of every shelf, and for few others.
pub inline fn Pool.may_have_shelf(self, size: Int) -> Bool {
  @size_bits[home_of(size, @size_bits.size)] & bit_of(size) != 0
}

pub inline fn Pool.find_shelf(self, size: Int) -> Int? {
  var at = home_of(size, @by_size.size)
  while @by_size[at] != vacant {
    if @shelves[@by_size[at]].size == size { return Int(@by_size[at]) }
    at = (at + 1) % @by_size.size
  }

  none
}

fn Shelf.new(size: Size, stock: [Stock]) -> Shelf {
  // With the most copies first, the list of counts shrinks quickly.
  var sequences = counting.of_nothing()
  for item in stock.sorted_by(item => -item.copies) {
    sequences = counting.interleave(sequences, counting.of_copies(item.copies))
  }

  append_factor = algebra.append_factor(size)
  remove_factor = algebra.remove_factor(size)
  Shelf {
    size,
    stock: copy stock,
    sequences,
    append_factor,
    remove_factor,
    forward: Step.new(append_factor, stock.map(item => item.checksum)),
    backward: Step.new(
      remove_factor,
      stock.map(item => algebra.multiply(item.checksum, remove_factor)),
    ),
  }
}

fn Step.new(factor: Polynomial, take terms: List<u32>) -> Step {
  if terms.size > lanes { terms.grow_to(terms.size.round_up(lanes), 0) }
  Step { multiplier: Box.of(Multiplier.new(factor)), terms }
}

pub inline fn Shelf.step(self, direction: Direction) -> read Step {
  if direction == :forward { @forward } else { @backward }
}

pub inline fn Shelf.is_lone(self) -> Bool { @sequences.size == 2 }

pub fn Shelf.piece_count(self) -> Size { @stock.sum(item => item.copies) }

pub fn Shelf.with_checksum(self, checksum: u32) -> [Stock] {
  from = @stock.partition_point(item => item.checksum < checksum)
  @stock[from..@stock.partition_point(item => item.checksum <= checksum)]
}
