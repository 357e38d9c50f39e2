// Helpers that make backups for the other tests.
import crc
import ./index { Entry }
import ./pieces { Block, Piece }
import ./search { Effort }

// Each piece is named for its position in the list.
pub fn blocks_of(contents: [List<u8>]) -> List<Block> {
  pieces.into_blocks(List.filled_by(contents.size, i => {
    var piece = Piece.new("{i}")
    piece.add(contents[i])
    piece
  }))
}

pub fn as_bytes(texts: [Str]) -> List<List<u8>> { texts.map(text => copy text.bytes) }

// These have the same length and CRC-32.
pub const twins: [Str; 2] = ["plumless", "buckeroo"]

pub fn entry_for(contents: [u8]) -> Entry {
  Entry { name: "file", size: contents.size, checksum: crc.crc32(0, contents) }
}

pub const ample = Effort { steps: 1 << 40, orders: 1e20 }
