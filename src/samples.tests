// Helpers that make backups for the other tests.
import ./pieces { Block, Piece }

// Each piece is named for its position in the list.
pub fn blocks_of(contents: [List<u8>]) -> List<Block> {
  pieces.into_blocks(List.filled_by(contents.size, i => {
    var piece = Piece.new("{i}")
    piece.add(contents[i])
    piece
  }))
}

pub fn as_bytes(texts: [Str]) -> List<List<u8>> { texts.map(text => copy text.bytes) }

// These have the same length and CRC-32.
pub const twins: [Str; 2] = ["plumless", "buckeroo"]
