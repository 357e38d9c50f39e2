// The arithmetic that gives the CRC-32 of joined bytes from the CRC-32s of their parts.
//
// A checksum is a polynomial over GF(2), modulo the CRC's own. Appending n bytes multiplies it by
// x^8n, and then adds the checksum of those bytes. That can be undone, since x has an inverse.
part proofs/algebra

import crc { Crc, crc32_of }

// The top bit is the coefficient of x^0, and the bottom bit is that of x^31.
pub type Polynomial = u32

const modulus: Polynomial = 0xedb8_8320  // This leaves out the term x^32.
pub const one: Polynomial = 0x8000_0000
const x: Polynomial = one >> 1
const inverse_of_x: Polynomial = (modulus <<% 1) | 1

const append_factors = Powers.of(x, 1)
const remove_factors = Powers.of(inverse_of_x, -1)

const lane: u64 = 0x1111_1111_1111_1111
const overflow = Overflow.new()

// `a` times x^count. That's what the CRC's own register does with so many zero bits.
pub spec fn shifted(a: Polynomial, count: Int) -> Polynomial {
  claim if a == 0 { result == 0 } by { crc.shift_bits_zero(modulus, count) }

  Crc.shift_bits(a, modulus, count)
}

pub spec fn product_of(a: Polynomial, b: Polynomial) -> Polynomial { terms(a, b, 32) }

// `b` times the terms of `a` whose degrees are below `count`.
pub spec fn terms(a: Polynomial, b: Polynomial, count: Int) -> Polynomial {
  decreases count

  if count <= 0 { return 0 }
  terms(a, b, count - 1) ^ if has_term(a, count - 1) { shifted(b, count - 1) } else { 0 }
}

pub spec fn has_term(a: Polynomial, degree: Int) -> Bool {
  0 <= degree < 32 and a & (one >> degree) != 0
}

pub spec fn is_power_of_x(factor: Polynomial, exponent: Int) -> Bool {
  if exponent >= 0 { factor == shifted(one, exponent) } else { shifted(factor, -exponent) == one }
}

// Joining two checksums gives zip's CRC-32 of the joined bytes, whatever they are.
pub proof fn joining_is_right(first: [u8], second: [u8], factor: Polynomial) {
  require is_power_of_x(factor, 8 * second.size)
  claim product_of(crc32_of(0, first), factor) ^ crc32_of(0, second) == crc32_of(0, first + second)

  checksum_is_linear(crc32_of(0, first), second)
  product_with_power(crc32_of(0, first), 8 * second.size)
}

// Taking an ending off a checksum gives the one checksum that the beginning must have. So meeting
// in the middle neither misses a pair of halves that fits, nor passes one that doesn't.
pub proof fn removing_is_right(first: [u8], second: [u8], listed: u32, factor: Polynomial) {
  require is_power_of_x(factor, -8 * second.size)
  claim (product_of(listed ^ crc32_of(0, second), factor) == crc32_of(0, first))
    == (listed == crc32_of(0, first + second))

  bits = 8 * second.size
  rest = listed ^ crc32_of(0, second)
  joining_is_right(first, second, shifted(one, bits))
  product_with_power(crc32_of(0, first), bits)
  terms_commute_with_shift(rest, factor, bits, 32)
  one_is_neutral(rest, 32)
  prove shifted(product_of(rest, factor), bits) == rest
  shifting_loses_nothing(product_of(rest, factor), crc32_of(0, first), bits)
}

pub proof fn appending_shifts(a: Polynomial, factor: Polynomial, bits: Int) {
  require bits >= 0, is_power_of_x(factor, bits)
  claim product_of(a, factor) == shifted(a, bits)

  product_with_power(a, bits)
}

pub proof fn removing_undoes_appending(
  a: Polynomial,
  append: Polynomial,
  remove: Polynomial,
  bits: Int,
) {
  require bits >= 0, is_power_of_x(append, bits), is_power_of_x(remove, -bits)
  claim product_of(product_of(a, append), remove) == a

  product_with_power(a, bits)
  terms_commute_with_shift(shifted(a, bits), remove, bits, 32)
  one_is_neutral(shifted(a, bits), 32)
  shifting_loses_nothing(product_of(shifted(a, bits), remove), a, bits)
}

// These three are for code that multiplies in another way.
pub proof fn products_commute(a: Polynomial, b: Polynomial) {
  claim product_of(a, b) == product_of(b, a)

  product_with_terms(a, b, 32)
  one_is_neutral(b, 32)
}

pub proof fn products_add(a: Polynomial, other: Polynomial, b: Polynomial) {
  claim product_of(a ^ other, b) == product_of(a, b) ^ product_of(other, b)

  terms_add(b, a, other, 32)
  products_commute(a, b)
}

// One step of Horner's rule, which has `degree + 1` terms of `a` to go.
pub proof fn horner_step(a: Polynomial, b: Polynomial, so_far: Polynomial, degree: Int) {
  require 0 <= degree < 32
  claim shifted(shifted(so_far, 1) ^ if has_term(a, degree) { b } else { 0 }, degree)
      ^ terms(a, b, degree)
    == shifted(so_far, degree + 1) ^ terms(a, b, degree + 1)

  crc.shift_bits_add(so_far, modulus, 1, degree)
  crc.shift_bits_xor(shifted(so_far, 1), b, modulus, degree)
  prove terms(a, b, degree + 1)
    == terms(a, b, degree) ^ if has_term(a, degree) { shifted(b, degree) } else { 0 }
  if not has_term(a, degree) {
    prove shifted(shifted(so_far, 1), degree) == shifted(so_far, degree + 1)
  }
}

// Returns the factor for appending this many bytes.
pub fn append_factor(size: Size) -> Polynomial {
  claim is_power_of_x(result, 8 * size)

  append_factors.for_size(size)
}

// Returns the inverse of `append_factor(size)`.
pub fn remove_factor(size: Size) -> Polynomial {
  claim is_power_of_x(result, -8 * size)

  remove_factors.for_size(size)
}

// Returns the checksum of two parts joined. `factor` is the append factor of the second's size.
pub inline fn join(first: u32, second: u32, factor: Polynomial) -> u32 {
  claim result == product_of(first, factor) ^ second

  multiply(first, factor) ^ second
}

pub inline fn times_x(a: Polynomial) -> Polynomial {
  claim result == shifted(a, 1)

  (a >> 1) ^ if a & 1 == 1 { modulus } else { 0 }
}

pub inline fn multiply(a: Polynomial, b: Polynomial) -> Polynomial {
  claim result == product_of(a, b)

  proof reducing_gives_product(a, b, 32)
  reduce(carryless_product(a, b) <<% 1)
}

inline fn reduce(product: u64) -> Polynomial {
  claim result == reduced(product)

  proof overflow_reduces(product)
  u32(product >> 32)
    ^ overflow.products[Int(product & 0xff)]
    ^ overflow.products[256 + Int((product >> 8) & 0xff)]
    ^ overflow.products[512 + Int((product >> 16) & 0xff)]
    ^ overflow.products[768 + Int((product >> 24) & 0xff)]
}

// Uses ordinary products of every fourth bit. A column adds up at most eight ones, so its carries
// stay in the three bits above it, which are then masked off.
inline fn carryless_product(a: u32, b: u32) -> u64 {
  claim result == wide_terms(a, b, 32)

  proof columns_make_wide_product(a, b)
  var product: u64 = 0
  for column in 0..4 {
    invariant product == columns(a, b, column)

    var sum: u64 = 0
    for i in 0..4 {
      invariant sum == column_sum(a, b, column, i)

      sum ^= (u64(a) & (lane << i)) *% (u64(b) & (lane << ((column - i) & 3)))
    }

    product |= sum & (lane << column)
  }

  product
}

fn plain_multiply(a: Polynomial, b: Polynomial) -> Polynomial {
  claim result == product_of(a, b)

  var product: Polynomial = 0, term = b
  for degree in 0..32 {
    invariant product == terms(a, b, degree) and term == shifted(b, degree)

    if a & (one >> degree) != 0 { product ^= term }
    term = (term >> 1) ^ if term & 1 == 1 { modulus } else { 0 }
  }

  product
}

// Item i is what 2^i bytes multiply a checksum by. `sign` says if they're appended or removed.
type Powers { factors: List<Polynomial>, sign: Int }
  claim @factors.size == 64 and (@sign == 1 or @sign == -1)
  claim every i, factor in @factors { is_power_of_x(factor, bits_in(@sign, i + 3)) }

spec fn bits_in(sign: Int, doublings: Int) -> Int {
  decreases doublings

  if doublings <= 0 { sign } else { 2 * bits_in(sign, doublings - 1) }
}

fn Powers.of(base: Polynomial, sign: Int) -> Powers {
  proved require (base == x and sign == 1) or (base == inverse_of_x and sign == -1)

  var squares: List<Polynomial> = [base]
  for i in 0..66 {
    invariant squares.size == i + 1
    invariant every k, square in squares { is_power_of_x(square, bits_in(sign, k)) }

    proof powers_multiply(squares[i], bits_in(sign, i), squares[i], bits_in(sign, i))
    squares.push(plain_multiply(squares[i], squares[i]))
  }

  Powers { factors: squares.split_off(3), sign }  // A byte is 2^3 bits.
}

fn Powers.for_size(self, size: Size) -> Polynomial {
  claim is_power_of_x(result, if @sign == 1 { 8 * size } else { -8 * size })

  var product = one
  spec var done = 0
  for bit in 0..size.bit_width() {
    invariant done == size % (1 << bit)

    proof one_more_bit(size, bit)
    if (size >> bit) & 1 == 1 {
      proof bits_in_bytes(@sign, bit)
      proof powers_multiply(
        product,
        if @sign == 1 { 8 * done } else { -8 * done },
        @factors[bit],
        bits_in(@sign, bit + 3),
      )
      product = multiply(product, @factors[bit])
      spec done += 1 << bit
    }
  }

  product
}

// Item 256 * i + b is x^32 times the polynomial that has the value b in its byte i.
type Overflow { products: [Polynomial; 1024] }
  claim every i in 0..1024 { @products[i] == product_of(byte_in_place(i), modulus) }

spec fn byte_in_place(i: Int) -> u32 { u32.wrap(i % 256) <<% (8 * (i / 256)) }

fn Overflow.new() -> Overflow {
  var products = [Polynomial(0); 1024]
  for i in 0..1024 {
    products[i] = plain_multiply(u32(i % 256) << (8 * (i / 256)), modulus)
  }

  Overflow { products }
}
