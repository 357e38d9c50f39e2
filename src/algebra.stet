// The arithmetic that gives the CRC-32 of joined bytes from the CRC-32s of their parts.
//
// A checksum is a polynomial over GF(2), modulo the CRC's own. Appending n bytes multiplies it by
// x^8n, and then adds the checksum of those bytes. That can be undone, since x has an inverse.

// The top bit is the coefficient of x^0, and the bottom bit is that of x^31.
pub type Polynomial = u32

const modulus: Polynomial = 0xedb8_8320  // This leaves out the term x^32.
pub const one: Polynomial = 0x8000_0000
const x: Polynomial = one >> 1
const inverse_of_x: Polynomial = (modulus <<% 1) | 1

// Item i of these is what appending or removing 2^i bytes multiplies a checksum by.
const append_factors: List<Polynomial> = byte_powers(x)
const remove_factors: List<Polynomial> = byte_powers(inverse_of_x)

// Item 256 * i + b is x^32 times the polynomial that has the value b in its byte i.
const overflow: [Polynomial; 1024] = overflow_table()

// Returns the factor for appending this many bytes.
pub fn append_factor(size: Size) -> Polynomial { power(append_factors, size) }

// Returns the inverse of `append_factor(size)`.
pub fn remove_factor(size: Size) -> Polynomial { power(remove_factors, size) }

// Returns the checksum of two parts joined. `factor` is the append factor of the second's size.
pub inline fn join(first: u32, second: u32, factor: Polynomial) -> u32 {
  multiply(first, factor) ^ second
}

pub inline fn times_x(a: Polynomial) -> Polynomial {
  (a >> 1) ^ if a & 1 == 1 { modulus } else { 0 }
}

pub inline fn multiply(a: Polynomial, b: Polynomial) -> Polynomial {
  tested claim result == plain_multiply(a, b)

  product = carryless_product(a, b) <<% 1
  u32(product >> 32)
    ^ overflow[Int(product & 0xff)]
    ^ overflow[256 + Int((product >> 8) & 0xff)]
    ^ overflow[512 + Int((product >> 16) & 0xff)]
    ^ overflow[768 + Int((product >> 24) & 0xff)]
}

// Uses ordinary products of every fourth bit. A column adds up at most eight ones, so its carries
// stay in the three bits above it, which are then masked off.
inline fn carryless_product(a: u32, b: u32) -> u64 {
  lane: u64 = 0x1111_1111_1111_1111
  var product: u64 = 0
  for column in 0..4 {
    var sum: u64 = 0
    for i in 0..4 {
      sum ^= (u64(a) & (lane << i)) *% (u64(b) & (lane << ((column - i) & 3)))
    }

    product |= sum & (lane << column)
  }

  product
}

fn plain_multiply(a: Polynomial, b: Polynomial) -> Polynomial {
  var product: Polynomial = 0, term = b
  for degree in 0..32 {
    if a & (one >> degree) != 0 { product ^= term }
    term = (term >> 1) ^ if term & 1 == 1 { modulus } else { 0 }
  }

  product
}

fn power(factors: [Polynomial], size: Size) -> Polynomial {
  var product = one
  for bit in 0..size.bit_width() {
    if (size >> bit) & 1 == 1 { product = multiply(product, factors[bit]) }
  }

  product
}

fn byte_powers(base: Polynomial) -> List<Polynomial> {
  var squares: List<Polynomial> = [base]
  for i in 0..66 { squares.push(plain_multiply(squares[i], squares[i])) }
  squares.split_off(3)  // A byte is 2^3 bits.
}

fn overflow_table() -> [Polynomial; 1024] {
  var products = [Polynomial(0); 1024]
  for i in 0..1024 {
    products[i] = plain_multiply(u32(i % 256) << (8 * (i / 256)), modulus)
  }

  products
}
