import crc

test "joining checksums gives the checksum of the joined bytes" (
  first: List<u8>,
  second: List<u8>,
) {
  joined = join(crc.crc32(0, first), crc.crc32(0, second), append_factor(second.size))
  expect joined == crc.crc32(0, first + second)
}

test "the catalog's check value" {
  expect join(crc.crc32(0, "1234"), crc.crc32(0, "56789"), append_factor(5)) == 0xcbf4_3926
}

test "removing bytes undoes appending them" (size: Size) {
  expect multiply(append_factor(size), remove_factor(size)) == one
}

test "factors multiply as sizes add, beyond 4 GiB too" (a: u32, b: u32, scale: u16) {
  large = Int(a) * Int(scale)
  expect multiply(append_factor(large), append_factor(b)) == append_factor(large + Int(b))
}

test "the fast product is the plain one, even with the most carries" {
  a: u32 = each(0, 1, one, 0xffff_ffff, 0x8888_8888, 0x1111_1111, modulus)
  b: u32 = each(0, 1, one, 0xffff_ffff, 0x8888_8888, 0x1111_1111, modulus)
  expect multiply(a, b) == plain_multiply(a, b)
}
