// The two ends of a piece, which are all that's kept to judge how its text joins to another's.

pub const end_size = 1024

// A piece that's no longer than `end_size` is in both.
pub type Excerpt { pub readonly head: List<u8> = [], pub readonly tail: List<u8> = [] }

// A backup may have too much text to keep every excerpt. The others can be read again.
pub type Ends = not_text | kept(Excerpt) | on_disk

pub fn Excerpt.new() -> Excerpt { Excerpt {} }

// Takes in the next bytes of the piece.
pub fn Excerpt.add(edit self, bytes: [u8]) {
  @head.extend(bytes.first_items(end_size - @head.size))
  @tail.extend(bytes.last_items(end_size))
  if @tail.size > end_size { @tail = copy @tail.last_items(end_size) }
}

pub fn Excerpt.is_text(self) -> Bool { looks_like_text(@head) and looks_like_text(@tail) }

// Random bytes have one control code in ten, and text in UTF-8 or a code page has almost none.
fn looks_like_text(bytes: [u8]) -> Bool {
  bytes.count(byte => byte < ' ' and not byte.is_space()) * 32 <= bytes.size
}

// Returns the parts of a piece of this size that are here, with no byte in both.
pub fn Excerpt.parts(self, size: Size) -> [[u8]; 2] {
  [@head[..], @tail.last_items(size - @head.size)]
}

// Returns how many bytes those parts have together.
pub fn size_of_parts(piece_size: Size) -> Size { min(piece_size, 2 * end_size) }
