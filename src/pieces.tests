import ./samples { Parts, as_bytes, blocks_of, twins }

test "a summary doesn't depend on how the bytes arrive" (chunks: List<List<u8>>) {
  var piece = Piece.new("a")
  for chunk in chunks { piece.add(chunk) }
  whole = chunks.flatten()
  expect piece.summary
    == Summary { size: whole.size, checksum: crc.crc32(0, whole), fingerprint: crc.crc64(0, whole) }
  expect piece.prefix_checksum == crc.crc32(0, whole.first_items(prefix_size))
}

test "copies share a block, larger blocks come first, and empty pieces are left out" {
  blocks = blocks_of(as_bytes(["a", "bcd", "", "a", "ef"]))
  expect blocks.map(block => block.names.join(" ")) == ["1", "4", "0 3"]
}

test "pieces that only share a CRC-32 aren't copies" {
  [first, second] = blocks_of(as_bytes(twins)) else panic("expected two blocks")
  expect first.summary.checksum == second.summary.checksum
}

test "a joined fingerprint is that of the joined bytes" {
  expect joined_fingerprint(blocks_of(as_bytes(["a", "bcd", "ef"])), [2, 0, 1, 2])
    == crc.crc64(0, "abcdefa")
}

test "an order names each copy once" {
  expect names_in(blocks_of(as_bytes(["a", "bcd", "a"])), [1, 0, 1]) == ["0", "1", "2"]
}

test "only text keeps an excerpt" {
  blocks = blocks_of(as_bytes(["\u{0}\u{1}\u{2}", "ab"]))
  expect blocks.map(block => block.ends is :kept(_)) == [false, true]
}

type Uses = List<u8> where it.size <= 8

test "taking pieces from the blocks is like removing them by hand" (parts: Parts, drawn: Uses) {
  var loose = List.filled_by(parts.size, at => {
    var piece = Piece.new("{at}")
    piece.add(parts[at].text)
    piece
  })

  blocks = into_blocks(loose)
  if blocks.is_empty() { return }
  uses = drawn.map(number => BlockId(Int(number) % blocks.size))
  for id in uses {
    at = loose.find_where(piece => piece.summary == blocks[id].summary) else continue
    _ = loose.remove(at)
  }

  expect without(blocks, uses) == into_blocks(loose)
}
