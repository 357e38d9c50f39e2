// Rows of checksums, which the compiler keeps in vector registers, and a filter that takes them.
import masks
import cpu/simd
import ./algebra { Polynomial }

pub const lanes = 16
pub type Row = [u32; lanes]

// Has a bit for each lane of a row.
pub type Lanes = u64

pub inline fn load(items: [u32], at: Int) -> Row {
  part = items[at..][..lanes]
  var row = [u32(0); lanes]
  for k in 0..lanes { row[k] = part[k] }
  row
}

pub inline fn plus(row: Row, term: u32) -> Row {
  var sums = row
  for k in 0..lanes { sums[k] ^= term }
  sums
}

pub inline fn first_lanes(count: Int) -> Lanes { (u64(1) << count.clamp(0, lanes)) - 1 }

pub inline fn each_lane<E>(chosen: u64, visit: fn(Int) fails E) {
  var left = chosen
  while left != 0 {
    visit(left.trailing_zeros())
    left &= left - 1
  }
}

// Does `algebra.join` in each lane.
pub inline fn join(first: Row, second: Row, factors: Row) -> Row {
  var products = [u32(0); lanes]
  for bit in 0..32 {
    for k in 0..lanes {
      shifted = algebra.times_x(products[k])
      products[k] = if factors[k] & (u32(1) << bit) != 0 { shifted ^ first[k] } else { shifted }
    }
  }

  for k in 0..lanes { products[k] ^= second[k] }
  products
}

// Multiplies by one factor, four bits at a time. A row has the products for each of their values.
pub type Multiplier { products: [Row; 8] }

pub fn Multiplier.new(factor: Polynomial) -> Multiplier {
  var products = [[Polynomial(0); lanes]; 8], term = factor
  for bit in reverse 0..32 {
    for digit in 0..lanes {
      if (digit >> (bit % 4)) & 1 == 1 { products[bit / 4][digit] ^= term }
    }

    term = algebra.times_x(term)
  }

  Multiplier { products }
}

pub inline fn Multiplier.times(self, row: Row) -> Row {
  var sums = [u32(0); lanes]
  for place in 0..8 {
    products = @products[place]
    for k in 0..lanes { sums[k] ^= products[Int((row[k] >> (4 * place)) & 15)] }
  }

  sums
}

// A Bloom filter, in which each checksum sets up to three bits of one word.
pub type Filter { words: List<u32> = [0] }

pub fn Filter.new() -> Filter { Filter {} }

// Empties it, and gives it a power of two of words, at least this many.
pub inline fn Filter.reset(edit self, word_count: Size) {
  @words.clear()
  @words.grow_to(1 << max(word_count - 1, 0).bit_width(), 0)
}

inline fn Filter.word_of(self, checksum: u32) -> u32 { checksum & u32(@words.size - 1) }

inline fn bits_of(checksum: u32) -> u32 {
  hash = checksum.rotate_left(16) *% 0x9e37_79b1  // The low bits have chosen the word.
  (u32(1) << Int(hash >> 27))
    | (u32(1) << Int((hash >> 22) & 31))
    | (u32(1) << Int((hash >> 17) & 31))
}

pub inline fn Filter.add(edit self, checksum: u32) {
  @words[@word_of(checksum)] |= bits_of(checksum)
}

pub inline fn Filter.may_have(self, checksum: u32) -> Bool {
  ~@words[@word_of(checksum)] & bits_of(checksum) == 0
}

pub inline fn Filter.add_row(edit self, row: Row, chosen: Lanes) {
  var places = row, bits = row
  for k in 0..lanes { (places[k], bits[k]) = (@word_of(row[k]), bits_of(row[k])) }
  edit words = @words[..]
  each_lane(chosen, k => words[places[k & 15]] |= bits[k & 15])
}

// Returns the lanes whose checksums may have been added.
pub inline fn Filter.passing(self, row: Row) -> Lanes {
  simd.enable_gathers()
  var lacking = row
  for k in 0..lanes { lacking[k] = @words[@word_of(row[k])] }
  for k in 0..lanes { lacking[k] = ~lacking[k] & bits_of(row[k]) }
  masks.bitmask_x16(k => lacking[k] == 0)
}
