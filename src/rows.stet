// Rows of checksums, which the compiler keeps in vector registers, and a filter that takes them.
import masks
import cpu/simd
import ./algebra { Polynomial, has_term, product_of, shifted, terms }
import ./hashing { fibonacci_32 }

pub const lanes = 16
pub type Row = [u32; lanes]

// Has a bit for each lane of a row.
pub type Lanes = u64

pub inline fn load(items: [u32], at: Int) -> Row {
  claim every k in 0..lanes { items.get(at + k) == result[k] }

  part = items[at..][..lanes]
  var row = [u32(0); lanes]
  for k in 0..lanes { row[k] = part[k] }
  row
}

pub inline fn plus(row: Row, term: u32) -> Row {
  claim every k in 0..lanes { result[k] == row[k] ^ term }

  var sums = row
  for k in 0..lanes { sums[k] ^= term }
  sums
}

pub inline fn first_lanes(count: Int) -> Lanes {
  claim every k in 0..64 { has_bit(result, k) == (k < count and k < lanes) }

  (u64(1) << count.clamp(0, lanes)) - 1
}

// The bits of a mask that a loop hasn't visited yet. It goes from the lowest.
pub data LanesLeft { mask: u64 }

pub inline fn each_lane(chosen: u64) -> LanesLeft { LanesLeft { mask: chosen } }

pub LanesLeft is Iterator {
  inline fn next(edit self) -> Int? {
    claim if result is some(lane) { has_bit(old @mask, lane) } else { old @mask == 0 }
    claim every k in 0..64 { has_bit(@mask, k) == (has_bit(old @mask, k) and result != k) }

    if @mask == 0 { return none }
    lane = @mask.trailing_zeros()
    @mask &= @mask - 1
    lane
  }
}

// Does `algebra.join` in each lane.
pub inline fn join(first: Row, second: Row, factors: Row) -> Row {
  claim every k in 0..lanes { result[k] == product_of(first[k], factors[k]) ^ second[k] }

  var products = [u32(0); lanes]
  for bit in 0..32 {
    invariant every k in 0..lanes { is_on_the_way(products[k], factors[k], first[k], 32 - bit) }

    for k in 0..lanes {
      invariant every i in 0..lanes {
        is_on_the_way(products[i], factors[i], first[i], if i < k { 31 - bit } else { 32 - bit })
      }

      proof algebra.horner_step(factors[k], first[k], products[k], 31 - bit)
      prove has_term(factors[k], 31 - bit) == (factors[k] & (u32(1) << bit) != 0)
      doubled = algebra.times_x(products[k])
      products[k] = if factors[k] & (u32(1) << bit) != 0 { doubled ^ first[k] } else { doubled }
    }
  }

  prove every k in 0..lanes { products[k] == product_of(first[k], factors[k]) } by {
    algebra.products_commute(first[k], factors[k])
  }

  for k in 0..lanes { products[k] ^= second[k] }
  products
}

// Horner's rule turns `so_far` into the product, once it has done the `left` lowest terms of `a`.
spec fn is_on_the_way(so_far: Polynomial, a: Polynomial, b: Polynomial, left: Int) -> Bool {
  shifted(so_far, left) ^ terms(a, b, left) == product_of(a, b)
}

// Multiplies by one factor, four bits at a time. A row has the products for each of their values.
pub type Multiplier { products: [Row; 8], pub readonly factor: ProofOnly<Polynomial> }
  claim every place in 0..8 {
    every digit in 0..lanes {
      @products[place][digit] == product_of(in_place(digit, place), @factor)
    }
  }

spec fn in_place(digit: Int, place: Int) -> Polynomial { u32.wrap(digit) <<% (4 * place) }

pub fn Multiplier.new(factor: Polynomial) -> Multiplier {
  claim result.factor == factor

  var products = [[Polynomial(0); lanes]; 8], term = factor
  for bit in reverse 0..32 {
    invariant term == shifted(factor, 32 - bit)
    invariant every place in 0..8 {
      every d in 0..lanes {
        products[place][d] == terms(in_place(d, place), factor, 32 - bit)
      }
    }

    proof bits_of_digits(bit)
    for digit in 0..lanes {
      invariant every place in 0..8 {
        every d in 0..lanes {
          products[place][d] == terms(
            in_place(d, place),
            factor,
            if place == bit / 4 and d < digit { 32 - bit } else { 31 - bit },
          )
        }
      }

      if (digit >> (bit % 4)) & 1 == 1 { products[bit / 4][digit] ^= term }
    }

    term = algebra.times_x(term)
  }

  Multiplier { products, factor: proof_only(factor) }
}

proof fn bits_of_digits(bit: Int) {
  require 0 <= bit < 32
  claim every place in 0..8 {
    every digit in 0..lanes {
      has_term(in_place(digit, place), 31 - bit)
        == (place == bit / 4 and (digit >> (bit % 4)) & 1 == 1)
    }
  }
}

pub inline fn Multiplier.times(self, row: Row) -> Row {
  claim every k in 0..lanes { result[k] == product_of(row[k], @factor) }

  var sums = [u32(0); lanes]
  for place in 0..8 {
    products = @products[place]
    for k in 0..lanes {
      invariant every i in 0..lanes {
        sums[i] == product_of(low_digits(row[i], if i < k { place + 1 } else { place }), @factor)
      }

      proof one_more_digit(row[k], place, @factor)
      sums[k] ^= products[Int((row[k] >> (4 * place)) & 15)]
    }
  }

  sums
}

spec fn low_digits(a: Polynomial, count: Int) -> Polynomial {
  if count <= 0 { 0 } else if count >= 8 { a } else { a & ~(u32(0xffff_ffff) <<% (4 * count)) }
}

proof fn one_more_digit(a: Polynomial, place: Int, factor: Polynomial) {
  require 0 <= place < 8
  claim product_of(low_digits(a, place + 1), factor)
    == product_of(low_digits(a, place), factor)
      ^ product_of(in_place(Int((a >> (4 * place)) & 15), place), factor)

  digit = in_place(Int((a >> (4 * place)) & 15), place)
  prove low_digits(a, place + 1) == low_digits(a, place) ^ digit
  algebra.products_add(low_digits(a, place), digit, factor)
}

// A Bloom filter, in which each checksum sets up to three bits of one word.
pub type Filter { words: List<u32> = [0] }

// Whether it would pass this checksum. The claims below say that it passes all that was added.
pub spec fn Filter.has(self, checksum: u32) -> Bool {
  opaque

  @words.get(@place_of(checksum)) is some(word) and has_all(word, bits_of(checksum))
}

spec fn Filter.place_of(self, checksum: u32) -> u32 { checksum & u32.wrap(@words.size - 1) }

spec fn has_all(word: u32, bits: u32) -> Bool {
  opaque

  ~word & bits == 0
}

pub fn Filter.new() -> Filter { Filter {} }

// Empties it, and gives it a power of two of words, at least this many.
pub inline fn Filter.reset(edit self, word_count: Size) {
  @words.clear()
  @words.grow_to(1 << max(word_count - 1, 0).bit_width(), 0)
}

inline fn Filter.word_of(self, checksum: u32) -> u32 { checksum & u32(@words.size - 1) }

inline fn bits_of(checksum: u32) -> u32 {
  hash = checksum.rotate_left(16) *% fibonacci_32  // The low bits have chosen the word.
  (u32(1) << Int(hash >> 27))
    | (u32(1) << Int((hash >> 22) & 31))
    | (u32(1) << Int((hash >> 17) & 31))
}

pub inline fn Filter.add(edit self, checksum: u32) {
  claim every it: u32 {
    if it == checksum or (old self).has(it) { @has(it) }
  }

  @words[@word_of(checksum)] |= bits_of(checksum)
}

pub inline fn Filter.may_have(self, checksum: u32) -> Bool {
  claim result == @has(checksum)

  ~@words[@word_of(checksum)] & bits_of(checksum) == 0
}

pub inline fn Filter.add_row(edit self, row: Row, chosen: Lanes) {
  claim every k in 0..lanes {
    if has_bit(chosen, k) { @has(row[k]) }
  }

  claim every it: u32 {
    if (old self).has(it) { @has(it) }
  }

  var places = row, bits = row
  for k in 0..lanes {
    invariant every i in 0..k {
      places[i] == @place_of(row[i]) and bits[i] == bits_of(row[i])
    }

    (places[k], bits[k]) = (@word_of(row[k]), bits_of(row[k]))
  }

  edit words = @words[..]
  for k in each_lane(chosen) {
    invariant every i in 0..lanes {
      if has_bit(chosen, i) and not has_bit(_rest.mask, i) {
        words.get(places[i]) is some(word) and has_all(word, bits[i])
      }
    }

    proof setting_bits(words.get(places[k & 15]) else 0, bits[k & 15])
    words[places[k & 15]] |= bits[k & 15]
  }
}

proof fn setting_bits(word: u32, bits: u32) {
  claim has_all(word | bits, bits)
  claim every other: u32 {
    if has_all(word, other) { has_all(word | bits, other) }
  }
}

// Returns the lanes whose checksums may have been added.
pub inline fn Filter.passing(self, row: Row) -> Lanes {
  claim every k in 0..64 { has_bit(result, k) == (k < lanes and @has(row[k])) }

  simd.enable_gathers()
  var lacking = row
  for k in 0..lanes { lacking[k] = @words[@word_of(row[k])] }
  for k in 0..lanes { lacking[k] = ~lacking[k] & bits_of(row[k]) }
  masks.bitmask_x16(k => lacking[k] == 0)
}
