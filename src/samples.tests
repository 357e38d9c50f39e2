// Helpers that make backups for the other tests.
import crc
import random
import sim { Sim }
import ./index { Entry }
import ./pieces { Block, BlockId, Piece }
import ./pool { Pool }
import ./search { Effort, Match, Progress, Search }
import ./seams { Linker, Node, Seams }

// Each piece is named for its position in the list.
pub fn blocks_of(contents: [List<u8>]) -> List<Block> {
  pieces.into_blocks(List.filled_by(contents.size, i => {
    var piece = Piece.new("{i}")
    piece.add(contents[i])
    piece
  }))
}

// Returns a pool with every copy of each block.
pub fn whole_pool(blocks: [Block]) -> Pool {
  proved require pieces.are_sorted(blocks)

  Pool.new(blocks, blocks.map(block => block.names.size))
}

// Links all the blocks that are text.
pub fn seams_of(blocks: [Block], file_count: Size = 1) -> Seams {
  seams_between(blocks, seams.text_nodes(blocks, whole_pool(blocks)), file_count)
}

// `blocks_of` keeps every excerpt, so this also checks that no piece is looked for on the disk.
pub fn seams_between(blocks: [Block], nodes: [Node], file_count: Size) -> Seams {
  var linker = Linker.new("nowhere")
  linked = linker.link(blocks, nodes, file_count)
  expect linker.rereader.problems.is_empty()
  linked
}

pub fn as_bytes(texts: [Str]) -> List<List<u8>> { texts.map(text => copy text.bytes) }

// These have the same length and CRC-32.
pub const twins: [Str; 2] = ["plumless", "buckeroo"]

// Returns a file that ends in a twin, and its pieces along with the other twin.
pub fn ending_in_twins(pieces_before: Size) -> (List<u8>, List<List<u8>>) {
  start = diary(1, 5 * pieces_before)
  (concat([start, twins[0]]), cut(start, 5) + as_bytes(twins))
}

pub fn entry_for(contents: [u8]) -> Entry {
  Entry { name: "file", size: contents.size, checksum: crc.crc32(0, contents) }
}

pub const ample = Effort { steps: 1 << 40, orders: 1e20 }

pub fn noise(seed: Int, sizes: [Int]) -> List<List<u8>> {
  var rng = random.new(seed)
  sizes.map(size => rng.bytes(size))
}

// Returns the bytes of an order. `blocks` came from `blocks_of(contents)`.
pub fn joined(contents: [List<u8>], blocks: [Block], order: [BlockId]) -> List<u8> {
  order.flat_map(id => contents[blocks[id].names[0].to_int() else panic("it's a position")])
}

// The plain version of the search. It joins the bytes of every order, and returns the different
// contents that fit, sorted.
pub fn all_that_fit(contents: [List<u8>], entry: Entry) -> List<List<u8>> {
  var found = Set<List<u8>>()
  extend_in_every_way([], contents, entry, edit found)
  found.keys().sorted()
}

fn extend_in_every_way(start: [u8], unused: [List<u8>], entry: Entry, edit found: Set<List<u8>>) {
  if start.size == entry.size and crc.crc32(0, start) == entry.checksum { found.add(copy start) }
  if start.size >= entry.size { return }
  for i, piece in unused {
    extend_in_every_way(concat([start, piece]), unused[..i] + unused[i + 1..], entry, edit found)
  }
}

// Parts that often repeat, make up one another or share a checksum.
pub table Part | text: Str {
  plumless     | "plumless"
  buckeroo     | "buckeroo"
  plum         | "plum"
  less         | "less"
  one          | "a"
  two          | "aa"
  other        | "b"
  empty        | ""
}

pub type Parts = List<Part> where it.size <= 6

// Returns made-up prose, in wrapped lines, whose subject drifts as a diary's does.
pub fn diary(seed: Int, size: Size) -> List<u8> {
  var rng = random.new(seed), text = List<u8>(), column = 0
  words = List.filled_by(size / 20 + 60, _ => {
    List.filled_by(rng.between(2, 8), _ => u8('a') + u8(rng.below(26)))
  })

  while text.size < size {
    word = words[if rng.chance(0.5) { rng.below(30) } else { 30 + text.size / 20 + rng.below(30) }]
    column += word.size + 1
    text.extend(word)
    text.push(if column > 64 { '\n' } else { ' ' })
    if column > 64 { column = 0 }
  }

  copy text[..size]
}

pub fn cut(bytes: [u8], size: Size) -> List<List<u8>> { bytes.chunks(size).map(part => copy part) }

// Returns prose, noise, or text that keeps repeating itself.
pub fn any_file(size: Size) -> List<u8> {
  match Sim.below(4) {
    0 => noise(Sim.below(1000), [size])[0]
    1 => copy "tick tock\n".repeat(size).bytes[..size]
    else => diary(Sim.below(1000), size)
  }
}

// All that a search reports, or carries to its next attempt.
pub fn outcome(search: Search) -> (Size, Progress, List<Match>) {
  (search.steps_spent, search.progress, search.matches)
}

// Text of a few different bytes, including the lowest and the highest, so that its runs repeat.
pub table Mark | byte: u8 {
  nul          | 0
  letter       | 'a'
  top          | 255
}

pub type Scrawl = List<Mark> where it.size <= 60
pub type Scrawls = List<Scrawl> where it.size <= 8

pub fn bytes_of(scrawl: Scrawl) -> List<u8> { scrawl.map(mark => mark.byte) }
