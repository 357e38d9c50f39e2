// What the search knows about each piece, all of which comes from one pass over its bytes.
import crc
import ./algebra
import ./excerpt { Ends, Excerpt }

// Two strings of bytes count as the same contents if their summaries are equal. The fingerprint is
// a CRC-64, since the contents that have to be told apart are those that share a CRC-32.
pub data Summary { size: Size = 0, checksum: u32 = 0, fingerprint: u64 = 0 }

// A piece's prefix is this many of its first bytes, or all of a shorter one. Its checksum narrows
// down which pieces could start at a place in a confirmed file.
pub const prefix_size = 64

// A piece only keeps its excerpt for as long as it looks like text.
pub type Piece {
  pub name: Text,
  pub readonly summary: Summary,
  prefix_checksum: u32 = 0,
  pub ends: Ends,
}

// A block stands for all the pieces that have the same contents, and has the name of each.
pub data Block { summary: Summary, prefix_checksum: u32, names: List<Text>, ends: Ends }

// A position in the backup's list of blocks.
pub type BlockId = u32

const crc64 = crc.Crc64.of(0xc96c_5795_d787_0f42)

pub fn Piece.new(name: Str) -> Piece {
  Piece { name, summary: Summary {}, ends: :kept(Excerpt.new()) }
}

pub fn Summary.add(edit self, bytes: [u8]) {
  claim @size == old @size + bytes.size and @checksum == crc.crc32_of(old @checksum, bytes)

  @size += bytes.size
  @checksum = crc.crc32(@checksum, bytes)
  @fingerprint = crc.crc64(@fingerprint, bytes)
}

// Returns the summary of the bytes that are left when those of `start` are taken off the front.
// Joining two checksums adds the second to a multiple of the first, and adding undoes itself.
pub fn Summary.after(self, start: Summary) -> Summary {
  size = @size - start.size
  Summary {
    size,
    checksum: algebra.join(start.checksum, @checksum, algebra.append_factor(size)),
    fingerprint: crc64.combine(start.fingerprint, @fingerprint, size),
  }
}

// Takes in the next bytes of the piece.
pub fn Piece.add(edit self, bytes: [u8]) {
  claim @summary.size == old @summary.size + bytes.size
  claim @summary.checksum == crc.crc32_of(old @summary.checksum, bytes)

  if @summary.size < prefix_size {
    @prefix_checksum = crc.crc32(@prefix_checksum, bytes.first_items(prefix_size - @summary.size))
  }

  @summary.add(bytes)
  if edit @ends is :kept(excerpt) {
    excerpt.add(bytes)
    if not excerpt.is_text() { @ends = :not_text }
  }
}

pub fn Block.is_text(self) -> Bool { @ends is not :not_text }

// Largest first, and then by checksum.
pub spec fn are_sorted(blocks: [Block]) -> Bool {
  every j in 0..blocks.size {
    every i in 0..j { may_precede(blocks[i].summary, blocks[j].summary) }
  }
}

pub spec fn may_precede(a: Summary, b: Summary) -> Bool {
  a.size > b.size or (a.size == b.size and a.checksum <= b.checksum)
}

// Empty pieces add nothing to any file, so they're left out.
pub fn into_blocks(take pieces: List<Piece>) -> List<Block> {
  claim are_sorted(result)

  // No other piece is lost.
  claim every summary: Summary {
    summary.size == 0
      or copies_in(result, summary) == (old pieces).count(piece => piece.summary == summary)
  }

  pieces.sort_by(piece => (-piece.summary.size, piece.summary.checksum, piece.summary.fingerprint))
  pieces.retain(piece => piece.summary.size > 0)
  proof runs_keep_order(pieces)
  blocks = pieces.chunks_by(piece => piece.summary).map(copies => Block {
    summary: copies[0].summary,
    prefix_checksum: copies[0].prefix_checksum,
    names: copies.map(piece => piece.name),
    ends: copies[0].ends,  // A scan only keeps the first copy's.
  })

  prove every summary: Summary {
    copies_in(blocks, summary) == pieces.count(piece => piece.summary == summary)
  } by {
    runs_have_each_piece(pieces, blocks, summary)
  }

  blocks
}

spec fn copies_in(blocks: [Block], summary: Summary) -> Int {
  blocks.sum(block => if block.summary == summary { block.names.size } else { 0 })
}

proof fn runs_have_each_piece(pieces: [Piece], blocks: [Block], summary: Summary) {
  spec runs = pieces.chunks_by(piece => piece.summary)

  require blocks.size == runs.size
  require every at, block in blocks {
    block.summary == runs[at][0].summary and block.names.size == runs[at].size
  }

  claim copies_in(blocks, summary) == pieces.count(piece => piece.summary == summary)

  decreases pieces.size

  if pieces.size > 0 {
    (first, rest) = (pieces[..runs[0].size], pieces[runs[0].size..])
    runs_have_each_piece(rest, blocks[1..], summary)
  }
}

proof fn runs_keep_order(pieces: [Piece]) {
  spec runs = pieces.chunks_by(piece => piece.summary)

  require every j in 0..pieces.size {
    every i in 0..j { may_precede(pieces[i].summary, pieces[j].summary) }
  }

  claim every run in runs {
    any piece in pieces { piece.summary == run[0].summary }
  }

  claim every j in 0..runs.size {
    every i in 0..j { may_precede(runs[i][0].summary, runs[j][0].summary) }
  }

  decreases pieces.size

  if pieces.size > 0 {
    rest = pieces[runs[0].size..]
    runs_keep_order(rest)
  }
}

// Returns the fingerprint that these blocks would have if they were joined.
pub fn joined_fingerprint(blocks: [Block], order: [BlockId]) -> u64 {
  var fingerprint: u64 = 0
  for id in order {
    summary = blocks[id].summary
    fingerprint = crc64.combine(fingerprint, summary.fingerprint, summary.size)
  }

  fingerprint
}

// Stet's lists have room for this many items. A claim's lists may be longer, so it can only pass
// one to ordinary code once it has tested its size.
const max_list_size = 1 << 48

// `joined_fingerprint`, for claims. It's none if that would panic, or couldn't be called.
pub spec fn fingerprint_of(blocks: [Block], order: [BlockId]) -> u64? {
  opaque

  if blocks.size <= max_list_size and order.size <= max_list_size {
    some_fingerprint(blocks, order)
  } else {
    none
  }
}

// A proof knows nothing of a call that may panic, as this does for an id that's out of range. But
// it takes an ordinary function's optional result to be none in that case, and can use any other.
fn some_fingerprint(blocks: [Block], order: [BlockId]) -> u64? { joined_fingerprint(blocks, order) }

// Returns the name of a piece for each block of an order, with a different copy for each repeat.
pub fn names_in(blocks: [Block], order: [BlockId]) -> List<Text> {
  var names = List<Text>(), uses = Map<BlockId, Int>()
  for id in order {
    edit used = uses.get_or_insert(id, 0)
    names.push(blocks[id].names[used])
    used += 1
  }

  names
}

// Takes a piece from a block for each of its uses, while any remain, in the order of its names. The
// result is what `into_blocks` would make of the other pieces, so the blocks get new ids.
pub fn without(take blocks: List<Block>, uses: [BlockId]) -> List<Block> {
  claim if are_sorted(old blocks) { are_sorted(result) }

  // No other piece is lost.
  claim every id, block in old blocks {
    taken = uses.count(used => used == id)
    taken >= block.names.size or result.has(Block { ..block, names: block.names[taken..] })
  }

  var counts = List.filled(blocks.size, 0)
  for at, id in uses {
    invariant every other, count in counts { count == uses[..at].count(used => used == other) }

    counts[id] += 1
  }

  for id in 0..blocks.size {
    invariant every other, block in old blocks {
      taken = if other < id { min(counts[other], block.names.size) } else { 0 }
      blocks[other] == (Block { ..block, names: block.names[taken..] })
    }

    edit names = blocks[id].names
    names.remove_range(0, min(counts[id], names.size))
  }

  blocks.retain(block => not block.names.is_empty())
  blocks
}
