import random

type ChunkSize = Int where 0 <= it <= 1500

fn excerpt_of(bytes: [u8]) -> Excerpt {
  var excerpt = Excerpt {}
  excerpt.add(bytes)
  excerpt
}

test "an excerpt has the ends, however the bytes arrive" (first: ChunkSize, second: ChunkSize) {
  bytes = random.new(1).bytes(first + second)
  var excerpt = excerpt_of(bytes[..first])
  excerpt.add(bytes[first..])
  expect excerpt.head == bytes.first_items(1024) and excerpt.tail == bytes.last_items(1024)

  [head, rest] = excerpt.parts(bytes.size)
  expect head.size + rest.size == size_of_parts(bytes.size)
  if bytes.size <= 2048 { expect concat([head, rest]) == bytes }
}

test "text in any language counts, and noise and zeros don't" {
  expect excerpt_of("Dear Ann,\r\n\tΚαλημέρα").is_text()
  expect not excerpt_of(random.new(1).bytes(500)).is_text()
  expect not excerpt_of(List.filled(500, u8(0))).is_text()
}
