// The pieces that a search may draw on, arranged by size.
part proofs/pool

import ./algebra { Polynomial, is_power_of_x, product_of }
import ./counting { Counts }
import ./hashing { fibonacci_64 }
import ./pieces { Block, BlockId }
import ./rows { Filter, Multiplier, lanes }

// The copies of one block that are in the pool.
pub data Stock { block: BlockId, checksum: u32, copies: Size }

// All the pool's pieces of one size.
pub type Shelf {
  pub readonly size: Size,
  pub readonly stock: List<Stock>,
  pub readonly sequences: Counts,
  pub readonly append_factor: Polynomial,
  pub readonly remove_factor: Polynomial,
  pub readonly forward: Step,
  pub readonly backward: Step,
}
  claim is_by_checksum(@stock)
  claim is_power_of_x(@append_factor, 8 * @size) and is_power_of_x(@remove_factor, -8 * @size)
  claim @forward.multiplier.factor == @append_factor
    and @backward.multiplier.factor == @remove_factor
  claim every i, item in @stock {
    @forward.terms.get(i) == item.checksum
      and @backward.terms.get(i) == product_of(item.checksum, @remove_factor)
  }

spec fn is_by_checksum(stock: [Stock]) -> Bool {
  every j in 0..stock.size {
    every i in 0..j { stock[i].checksum <= stock[j].checksum }
  }
}

// Going forward adds a piece to a beginning. Going backward takes it off the listed checksum.
pub type Direction = forward | backward

// In either direction, a piece multiplies a checksum by a factor for its size and adds a term.
// There is a term for each item of the stock, and a long shelf's are padded to whole rows.
pub data Step { multiplier: Box<Multiplier>, terms: List<u32> }

// The shelves go from the largest size to the smallest. `by_size` is a hash table of their
// positions. Most sizes that are looked up aren't there, so they're first tried in `size_bits`.
pub type Pool {
  pub readonly shelves: List<Shelf>,
  by_size: List<u32>,
  size_bits: List<u64>,
  pub readonly checksums: Filter,
}
  claim every j in 0..@shelves.size {
    every i in 0..j { @shelves[i].size >= @shelves[j].size }
  }

// Claims name a block by its id. These say where it is in the pool, if the pool has it.
pub spec fn Pool.shelf_of(self, id: BlockId) -> Int {
  @shelves.find_where(shelf => shelf.stock.any(item => item.block == id)) else -1
}

pub spec fn Pool.item_of(self, id: BlockId) -> Int {
  shelf = @shelves.get(@shelf_of(id)) else return -1
  shelf.stock.find_where(item => item.block == id) else -1
}

pub spec fn Pool.has(self, id: BlockId) -> Bool {
  @shelves.get(@shelf_of(id)) is some(shelf) and shelf.stock.get(@item_of(id))?.block == id
}

pub spec fn Pool.stock_of(self, id: BlockId) -> Stock {
  if @has(id) {
    @shelves[@shelf_of(id)].stock[@item_of(id)]
  } else {
    Stock { block: id, checksum: 0, copies: 0 }
  }
}

pub spec fn Pool.size_of(self, id: BlockId) -> Size { @shelves.get(@shelf_of(id))?.size else 0 }

pub spec fn Pool.total_size(self, order: [BlockId]) -> Int { order.sum(id => @size_of(id)) }

pub spec fn Pool.can_draw(self, order: [BlockId]) -> Bool {
  every id in order { @has(id) and order.count_of(id) <= @stock_of(id).copies }
}

// What one block turns a checksum into.
pub spec fn Pool.stepped(self, direction: Direction, checksum: u32, id: BlockId) -> u32 {
  opaque

  shelf = @shelves.get(@shelf_of(id)) else return 0
  own = @stock_of(id).checksum
  match direction {
    :forward => product_of(checksum, shelf.append_factor) ^ own
    :backward => product_of(checksum, shelf.remove_factor) ^ product_of(own, shelf.remove_factor)
  }
}

// What these blocks turn `start` into. Going backward, the file's last block comes first.
pub spec fn Pool.after(self, direction: Direction, start: u32, half: [BlockId]) -> u32 {
  last = half.last() else return start
  @stepped(direction, @after(direction, start, half[..half.size - 1]), last)
}

pub spec fn Pool.fits(self, size: Int, checksum: u32, order: [BlockId]) -> Bool {
  @can_draw(order) and @total_size(order) == size and @after(:forward, 0, order) == checksum
}

// However an order is cut, its two halves meet.
pub proof fn halves_meet(pool: Pool, order: [BlockId], cut: Int) {
  require 0 <= cut <= order.size, every id in order { pool.has(id) }
  claim pool.after(:backward, pool.after(:forward, 0, order), order[cut..].reversed())
    == pool.after(:forward, 0, order[..cut])
  decreases order.size - cut

  if cut < order.size {
    halves_meet(pool, order, cut + 1)
    step_is_undone(pool, pool.after(:forward, 0, order[..cut]), order[cut])
  }
}

// Whether the pool has this many copies of a block, with its size and checksum.
pub spec fn Pool.has_copies(self, id: BlockId, block: Block, copies: Int) -> Bool {
  @has(id)
    and @size_of(id) == block.summary.size
    and @stock_of(id).checksum == block.summary.checksum
    and @stock_of(id).copies == copies
}

const vacant = u32.max_value()

// Makes a pool with `copies[id]` of each block.
pub fn Pool.new(blocks: [Block], copies: [Int]) -> Pool {
  require copies.size == blocks.size
  proved require pieces.are_sorted(blocks)
  claim every id in 0..blocks.size {
    copies[id] == 0
      or (BlockId.of(id) is some(it) and result.has_copies(it, blocks[id], copies[id]))
  }

  stock = stock_from(blocks, copies)
  shelves = shelves_for(blocks, stock)

  var by_size = List.filled(8 * shelves.size + 1, vacant)
  var size_bits = List.filled(4 * shelves.size + 1, u64(0))
  for position, shelf in shelves {
    var at = home_of(shelf.size, by_size.size)
    while by_size[at] != vacant { at = (at + 1) % by_size.size }
    by_size[at] = u32(position)
    size_bits[home_of(shelf.size, size_bits.size)] |= bit_of(shelf.size)
  }

  var checksums = Filter.new()
  checksums.reset(stock.size)
  for item in stock { checksums.add(item.checksum) }
  pool = Pool { shelves, by_size, size_bits, checksums }
  proof pool_has_stock(pool, blocks, copies, stock)
  pool
}

fn stock_from(blocks: [Block], copies: [Int]) -> List<Stock> {
  proved require pieces.are_sorted(blocks), copies.size == blocks.size
  claim is_in_order(blocks, result) and is_stock_of(blocks, copies, result, blocks.size)

  var stock = List<Stock>()
  for id, block in blocks {
    if copies[id] == 0 { continue }
    stock.push(Stock { block: BlockId(id), checksum: block.summary.checksum, copies: copies[id] })
  }

  stock
}

fn shelves_for(blocks: [Block], stock: [Stock]) -> List<Shelf> {
  proved require is_in_order(blocks, stock), every item in stock { item.block < blocks.size }
  claim is_shelved(blocks, stock, result)
  claim every j in 0..result.size {
    every i in 0..j { result[i].size >= result[j].size }
  }

  same_sizes = stock.chunks_by(item => blocks[item.block].summary.size)
  proof runs_keep_order(blocks, stock)
  prove identical(same_sizes, stock.chunks_by(item => size_in(blocks, item)))
  var shelves = List<Shelf>()
  for at, run in same_sizes {
    invariant shelves.size == at
    invariant every i in 0..at {
      shelves[i].stock == same_sizes[i] and shelves[i].size == size_in(blocks, same_sizes[i][0])
    }

    shelves.push(Shelf.new(blocks[run[0].block].summary.size, run))
  }

  shelves
}

pub fn Pool.largest_size(self) -> Size { @shelves.first()?.size else 0 }

inline fn home_of(size: Int, table_size: Size) -> Int {
  Int((u64.wrap(size) *% fibonacci_64).mul_high(u64(table_size)))
}

inline fn bit_of(size: Int) -> u64 { u64(1) << (size & 63) }

// Returns true for the size of every shelf, and for few others.
pub inline fn Pool.may_have_shelf(self, size: Int) -> Bool {
  @size_bits[home_of(size, @size_bits.size)] & bit_of(size) != 0
}

pub inline fn Pool.find_shelf(self, size: Int) -> Int? {
  var at = home_of(size, @by_size.size)
  while @by_size[at] != vacant {
    if @shelves[@by_size[at]].size == size { return Int(@by_size[at]) }
    at = (at + 1) % @by_size.size
  }

  none
}

fn Shelf.new(size: Size, stock: [Stock]) -> Shelf {
  proved require is_by_checksum(stock)
  claim result.size == size and result.stock == stock

  // With the most copies first, the list of counts shrinks quickly.
  var sequences = counting.of_nothing()
  for item in stock.sorted_by(item => -item.copies) {
    sequences = counting.interleave(sequences, counting.of_copies(item.copies))
  }

  append_factor = algebra.append_factor(size)
  remove_factor = algebra.remove_factor(size)
  Shelf {
    size,
    stock: copy stock,
    sequences,
    append_factor,
    remove_factor,
    forward: Step.new(append_factor, stock.map(item => item.checksum)),
    backward: Step.new(
      remove_factor,
      stock.map(item => algebra.multiply(item.checksum, remove_factor)),
    ),
  }
}

fn Step.new(factor: Polynomial, take terms: List<u32>) -> Step {
  if terms.size > lanes { terms.grow_to(terms.size.round_up(lanes), 0) }
  Step { multiplier: Box.of(Multiplier.new(factor)), terms }
}

pub inline fn Shelf.step(self, direction: Direction) -> read Step {
  if direction == :forward { @forward } else { @backward }
}

pub inline fn Shelf.is_lone(self) -> Bool { @sequences.size == 2 }

pub fn Shelf.piece_count(self) -> Size { @stock.sum(item => item.copies) }

pub fn Shelf.with_checksum(self, checksum: u32) -> [Stock] {
  claim every item in @stock {
    if item.checksum == checksum { result.has(item) }
  }

  from = @stock.partition_point(item => item.checksum < checksum)
  @stock[from..@stock.partition_point(item => item.checksum <= checksum)]
}
