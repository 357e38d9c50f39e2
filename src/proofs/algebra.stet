// The lemmas behind the claims in algebra.stet.
part of algebra

proof fn terms_commute_with_shift(a: Polynomial, b: Polynomial, n: Int, count: Int) {
  require n >= 0
  claim terms(a, shifted(b, n), count) == shifted(terms(a, b, count), n)
  decreases count

  crc.shift_bits_zero(modulus, n)
  if count > 0 {
    terms_commute_with_shift(a, b, n, count - 1)
    crc.shift_bits_add(b, modulus, n, count - 1)
    crc.shift_bits_add(b, modulus, count - 1, n)
    crc.shift_bits_xor(terms(a, b, count - 1), shifted(b, count - 1), modulus, n)
  }
}

proof fn shifts_of_one(n: Int) {
  require 0 <= n < 32
  claim shifted(one, n) == one >> n

  if n > 0 { shifts_of_one(n - 1) }
}

proof fn one_is_neutral(a: Polynomial, count: Int) {
  require 0 <= count <= 32
  claim terms(a, one, count) == a & ~u32(u64(0xffff_ffff) >> count)

  if count > 0 {
    one_is_neutral(a, count - 1)
    shifts_of_one(count - 1)
  }
}

proof fn product_with_power(a: Polynomial, n: Int) {
  require n >= 0
  claim product_of(a, shifted(one, n)) == shifted(a, n)

  terms_commute_with_shift(a, one, n, 32)
  one_is_neutral(a, 32)
}

proof fn terms_add(a: Polynomial, b: Polynomial, other: Polynomial, count: Int) {
  claim terms(a, b ^ other, count) == terms(a, b, count) ^ terms(a, other, count)
  decreases count

  if count > 0 {
    terms_add(a, b, other, count - 1)
    crc.shift_bits_xor(b, other, modulus, count - 1)
  }
}

proof fn product_with_terms(a: Polynomial, b: Polynomial, count: Int) {
  claim product_of(a, terms(b, one, count)) == terms(b, a, count)
  decreases count

  if count > 0 {
    product_with_terms(a, b, count - 1)
    product_with_power(a, count - 1)
    terms_add(a, terms(b, one, count - 1), shifted(one, count - 1), 32)
  }
}

proof fn powers_multiply(a: Polynomial, m: Int, b: Polynomial, n: Int) {
  require is_power_of_x(a, m), is_power_of_x(b, n), (m >= 0 and n >= 0) or (m <= 0 and n <= 0)
  claim is_power_of_x(product_of(a, b), m + n)

  if m >= 0 and n >= 0 {
    product_with_power(a, n)
    crc.shift_bits_add(one, modulus, m, n)
  } else {
    terms_commute_with_shift(a, b, -n, 32)
    one_is_neutral(a, 32)
    prove shifted(product_of(a, b), -n) == a
    crc.shift_bits_add(product_of(a, b), modulus, -n, -m)
  }
}

proof fn bits_in_bytes(sign: Int, bit: Int) {
  require bit >= 0, sign == 1 or sign == -1
  claim bits_in(sign, bit + 3) == if sign == 1 { 8 * (1 << bit) } else { -8 * (1 << bit) }

  if bit > 0 { bits_in_bytes(sign, bit - 1) }
}

proof fn one_more_bit(size: Size, bit: Int) {
  require 0 <= bit < 60
  claim size % (1 << (bit + 1))
    == size % (1 << bit) + if (size >> bit) & 1 == 1 { 1 << bit } else { 0 }
}

proof fn shifting_loses_nothing(a: Polynomial, b: Polynomial, count: Int) {
  require count >= 0
  claim if shifted(a, count) == shifted(b, count) { a == b }

  if count > 0 {
    shifting_loses_nothing(a, b, count - 1)
    one_shift_loses_nothing(shifted(a, count - 1), shifted(b, count - 1))
  }
}

proof fn one_shift_loses_nothing(a: Polynomial, b: Polynomial) {
  claim if Crc.shift_one_bit(a, modulus) == Crc.shift_one_bit(b, modulus) { a == b } by bits
}

proof fn checksum_is_linear(earlier: u32, bytes: [u8]) {
  claim crc32_of(earlier, bytes) == shifted(earlier, 8 * bytes.size) ^ crc32_of(0, bytes)

  register_is_linear(0xffff_ffff, earlier, bytes, bytes.size)
}

proof fn byte_is_linear(register: u32, change: u32, byte: u32) {
  claim shifted((register ^ change) ^ byte, 8) == shifted(register ^ byte, 8) ^ shifted(change, 8)

  prove (register ^ change) ^ byte == (register ^ byte) ^ change

  crc.shift_bits_xor(register ^ byte, change, modulus, 8)
}

proof fn register_is_linear(start: u32, change: u32, bytes: [u8], count: Int) {
  require 0 <= count <= bytes.size
  claim Crc.register_after(start ^ change, modulus, bytes, count)
    == Crc.register_after(start, modulus, bytes, count) ^ shifted(change, 8 * count)

  if count > 0 {
    register_is_linear(start, change, bytes, count - 1)
    before = Crc.register_after(start, modulus, bytes, count - 1)
    byte_is_linear(before, shifted(change, 8 * (count - 1)), u32(bytes[count - 1]))
    crc.shift_bits_add(change, modulus, 8 * (count - 1), 8)
  }
}

// Like `terms`, without the modulus. Bit 62 is the coefficient of x^0.
spec fn wide_terms(a: u32, b: u32, count: Int) -> u64 {
  opaque

  decreases count

  if count <= 0 { return 0 }
  wide_terms(a, b, count - 1) ^ wide_term(a, b, count - 1)
}

spec fn wide_term(a: u32, b: u32, degree: Int) -> u64 {
  if has_term(a, degree) { u64(b) <<% (31 - degree) } else { 0 }
}

proof fn wide_terms_add(a: u32, b: u32, other: u32, count: Int) {
  require 0 <= count <= 32
  claim wide_terms(a ^ other, b, count) == wide_terms(a, b, count) ^ wide_terms(other, b, count)
  claim wide_terms(a, b ^ other, count) == wide_terms(a, b, count) ^ wide_terms(a, other, count)

  if count > 0 { wide_terms_add(a, b, other, count - 1) }
}

// Every fourth bit of `a`, from bit i. `carryless_product` multiplies these.
spec fn strand(a: u32, i: Int) -> u32 { a & (u32(0x1111_1111) <<% (i & 3)) }

// One row of a long multiplication. A strand has eight.
spec fn row_of(a: u32, b: u32, bit: Int) -> u64 {
  if 0 <= bit < 32 and (a >> bit) & 1 == 1 { u64(b) <<% bit } else { 0 }
}

spec fn rows_added(a: u32, b: u32, i: Int) -> u64 {
  row_of(a, b, i)
    +% row_of(a, b, i + 4)
    +% row_of(a, b, i + 8)
    +% row_of(a, b, i + 12)
    +% row_of(a, b, i + 16)
    +% row_of(a, b, i + 20)
    +% row_of(a, b, i + 24)
    +% row_of(a, b, i + 28)
}

spec fn rows_xored(a: u32, b: u32, i: Int) -> u64 {
  row_of(a, b, i + 28)
    ^ row_of(a, b, i + 24)
    ^ row_of(a, b, i + 20)
    ^ row_of(a, b, i + 16)
    ^ row_of(a, b, i + 12)
    ^ row_of(a, b, i + 8)
    ^ row_of(a, b, i + 4)
    ^ row_of(a, b, i)
}

proof fn product_is_rows(a: u32, b: u32, i: Int) {
  require 0 <= i < 4
  claim u64(strand(a, i)) *% u64(b) == rows_added(a, b, i)
}

proof fn carries_are_masked(a: u32, b: u32, i: Int, j: Int) {
  require 0 <= i < 4, 0 <= j < 4
  claim rows_added(a, strand(b, j), i) & (lane << ((i + j) & 3))
    == rows_xored(a, strand(b, j), i) by bits
}

proof fn wide_is_rows(a: u32, b: u32, i: Int) {
  require 0 <= i < 4
  claim wide_terms(strand(a, i), b, 32) == rows_xored(a, b, i)
}

// These two are what the loops of `carryless_product` have worked out.
spec fn column_sum(a: u32, b: u32, column: Int, count: Int) -> u64 {
  decreases count

  if count <= 0 { return 0 }
  column_sum(a, b, column, count - 1)
    ^ (u64(strand(a, count - 1)) *% u64(strand(b, column - (count - 1))))
}

spec fn columns(a: u32, b: u32, count: Int) -> u64 {
  decreases count

  if count <= 0 { return 0 }
  columns(a, b, count - 1) | (column_sum(a, b, count - 1, 4) & (lane << ((count - 1) & 3)))
}

proof fn product_of_strands(a: u32, b: u32, i: Int, column: Int) {
  require 0 <= i < 4, 0 <= column < 4
  claim (u64(strand(a, i)) *% u64(strand(b, column - i))) & (lane << column)
    == wide_terms(strand(a, i), strand(b, column - i), 32)

  j = (column - i) & 3
  product_is_rows(a, strand(b, j), i)
  carries_are_masked(a, b, i, j)
  wide_is_rows(a, strand(b, j), i)
}

// The exact product of strand i of `a`, and the strand of `b` that puts it in this column.
spec fn cell(a: u32, b: u32, i: Int, column: Int) -> u64 {
  opaque

  wide_terms(strand(a, i), strand(b, column - i), 32)
}

spec fn cells(a: u32, b: u32, column: Int) -> [u64; 4] {
  [cell(a, b, 0, column), cell(a, b, 1, column), cell(a, b, 2, column), cell(a, b, 3, column)]
}

spec fn total(four: [u64; 4]) -> u64 { four[0] ^ four[1] ^ four[2] ^ four[3] }

proof fn column_is_cells(a: u32, b: u32, column: Int) {
  require 0 <= column < 4
  claim column_sum(a, b, column, 4) & (lane << column) == total(cells(a, b, column))

  product_of_strands(a, b, 0, column)
  product_of_strands(a, b, 1, column)
  product_of_strands(a, b, 2, column)
  product_of_strands(a, b, 3, column)
}

proof fn strand_is_cells(a: u32, b: u32, i: Int) {
  require 0 <= i < 4
  claim wide_terms(strand(a, i), b, 32)
    == cell(a, b, i, 0) ^ cell(a, b, i, 1) ^ cell(a, b, i, 2) ^ cell(a, b, i, 3)

  (b0, b1, b2, b3) = (strand(b, 0 - i), strand(b, 1 - i), strand(b, 2 - i), strand(b, 3 - i))
  prove b == b0 ^ b1 ^ b2 ^ b3
  wide_terms_add(strand(a, i), b0, b1, 32)
  wide_terms_add(strand(a, i), b0 ^ b1, b2, 32)
  wide_terms_add(strand(a, i), b0 ^ b1 ^ b2, b3, 32)
}

proof fn wide_is_strands(a: u32, b: u32) {
  claim wide_terms(a, b, 32)
    == wide_terms(strand(a, 0), b, 32)
      ^ wide_terms(strand(a, 1), b, 32)
      ^ wide_terms(strand(a, 2), b, 32)
      ^ wide_terms(strand(a, 3), b, 32)

  (a0, a1, a2, a3) = (strand(a, 0), strand(a, 1), strand(a, 2), strand(a, 3))
  prove a == a0 ^ a1 ^ a2 ^ a3
  wide_terms_add(a0, b, a1, 32)
  wide_terms_add(a0 ^ a1, b, a2, 32)
  wide_terms_add(a0 ^ a1 ^ a2, b, a3, 32)
}

proof fn wide_is_cells(a: u32, b: u32) {
  claim wide_terms(a, b, 32)
    == total(cells(a, b, 0)) ^ total(cells(a, b, 1)) ^ total(cells(a, b, 2)) ^ total(cells(a, b, 3))

  wide_is_strands(a, b)
  strand_is_cells(a, b, 0)
  strand_is_cells(a, b, 1)
  strand_is_cells(a, b, 2)
  strand_is_cells(a, b, 3)
}

proof fn columns_make_wide_product(a: u32, b: u32) {
  claim columns(a, b, 4) == wide_terms(a, b, 32)

  (s0, s1) = (column_sum(a, b, 0, 4), column_sum(a, b, 1, 4))
  (s2, s3) = (column_sum(a, b, 2, 4), column_sum(a, b, 3, 4))
  prove columns(a, b, 4)
      == (s0 & lane) ^ (s1 & (lane << 1)) ^ (s2 & (lane << 2)) ^ (s3 & (lane << 3)) by {
    unfold columns(a, b, 4) 5
  }

  wide_is_cells(a, b)
  column_is_cells(a, b, 0)
}

// The remainder of a product whose top bit is the coefficient of x^0.
spec fn reduced(wide: u64) -> Polynomial { u32(wide >> 32) ^ shifted(u32.wrap(wide), 32) }

proof fn reducing_adds(a: u64, b: u64) { claim reduced(a ^ b) == reduced(a) ^ reduced(b) }

proof fn reducing_shifts(wide: u64) {
  require wide & 1 == 0
  claim reduced(wide >> 1) == shifted(reduced(wide), 1)
}

proof fn reducing_one_term(b: u32, degree: Int) {
  require 0 <= degree < 32
  claim reduced(u64(b) <<% (32 - degree)) == shifted(b, degree)

  if degree > 0 {
    reducing_one_term(b, degree - 1)
    prove u64(b) <<% (32 - degree) == (u64(b) <<% (33 - degree)) >> 1
    reducing_shifts(u64(b) <<% (33 - degree))
  }
}

proof fn reducing_gives_product(a: u32, b: u32, count: Int) {
  require 0 <= count <= 32
  claim reduced(wide_terms(a, b, count) <<% 1) == terms(a, b, count)

  if count > 0 {
    reducing_gives_product(a, b, count - 1)
    reducing_one_term(b, count - 1)
    earlier = wide_terms(a, b, count - 1)
    term = wide_term(a, b, count - 1)
    prove (earlier ^ term) <<% 1 == (earlier <<% 1) ^ (term <<% 1)
    prove term <<% 1 == if has_term(a, count - 1) { u64(b) <<% (33 - count) } else { 0 }
    reducing_adds(earlier <<% 1, term <<% 1)
  }
}

proof fn overflow_item(table: Overflow, place: Int, byte: u32) {
  require 0 <= place < 4, byte < 256
  claim table.products[256 * place + Int(byte)] == shifted(byte << (8 * place), 32)

  product_with_power(byte << (8 * place), 32)
}

proof fn overflow_reduces(wide: u64) {
  claim shifted(u32.wrap(wide), 32)
    == overflow.products[Int(wide & 0xff)]
      ^ overflow.products[256 + Int((wide >> 8) & 0xff)]
      ^ overflow.products[512 + Int((wide >> 16) & 0xff)]
      ^ overflow.products[768 + Int((wide >> 24) & 0xff)]

  (b0, b1, b2, b3) =
    (u32(wide & 0xff), u32((wide >> 8) & 0xff), u32((wide >> 16) & 0xff), u32((wide >> 24) & 0xff))
  overflow_item(overflow, 0, b0)
  overflow_item(overflow, 1, b1)
  overflow_item(overflow, 2, b2)
  overflow_item(overflow, 3, b3)
  prove u32.wrap(wide) == b0 ^ (b1 << 8) ^ (b2 << 16) ^ (b3 << 24)
  crc.shift_bits_xor(b0, b1 << 8, modulus, 32)
  crc.shift_bits_xor(b0 ^ (b1 << 8) ^ (b2 << 16), b3 << 24, modulus, 32)
}
