// Gets the ends of text pieces after the scan, and reads again those that it had no room to keep.
import ./excerpt { Excerpt }
import ./pieces { Block }
import ./storage

// `problems` has a message for each piece that couldn't be read again.
pub type Rereader { pieces_folder: Path, pub readonly problems: Set<Text> = Set() }

pub fn Rereader.new(pieces_folder: Path) -> Rereader { Rereader { pieces_folder } }

// Returns none if the block isn't text, or if its ends weren't kept and no copy can be read.
pub fn Rereader.excerpt_of(edit self, block: Block) -> Excerpt? {
  match block.ends {
    :not_text => none
    :kept(excerpt) => excerpt
    :on_disk => @read_any_copy(block)
  }
}

fn Rereader.read_any_copy(edit self, block: Block) -> Excerpt? {
  for name in block.names {
    return storage.read_excerpt(@pieces_folder, name, block.summary.size) catch e {
      @problems.add("{e}")
      continue
    }
  }

  none
}
