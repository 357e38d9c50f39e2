// A file that the user vouches for. It stays on the disk, yet the summary of any stretch of it
// takes just two short reads, since it follows from those of two of the file's beginnings.
import crc
import io
import ./index { Entry }
import ./pieces { Summary }

const stride = 4096

// The fingerprint is the whole file's. `marks[i]` is the summary of the first `i * stride` bytes.
pub type Original {
  pub readonly size: Size,
  pub readonly fingerprint: u64,
  file: read io.File,
  marks: List<Summary>,
}

// The file doesn't have its entry's size and checksum.
pub data Mismatch {}

// Reads the file at the entry's name, and lends it to `use` if it has that entry's size and
// checksum. It follows no link, and fails if the file changes meanwhile.
pub fn with_original<T: Owned>(
  folder: io.Folder,
  entry: Entry,
  use: fn(Original) -> T fails io.Error,
) -> T {
  file = folder.open(entry.name)
  file.fail_if_changed(() => use(Original.new(file, entry)))
}

fn Original.new(file: io.File, entry: Entry) -> Original {
  if file.size() != entry.size { fail Mismatch {} }

  var summary = Summary {}, marks: List<Summary> = [Summary {}]
  file.read_with(bytes => {
    var rest = bytes
    while not rest.is_empty() {
      part = rest.first_items(stride - summary.size % stride)
      summary.add(part)
      if summary.size % stride == 0 { marks.push(summary) }
      rest = rest[part.size..]
    }
  })

  if summary.size != entry.size or summary.checksum != entry.checksum { fail Mismatch {} }
  Original { size: entry.size, fingerprint: summary.fingerprint, file, marks }
}

pub fn Original.bytes(self, at: Size, size: Size) -> List<u8> {
  @file.read_exact(at, size) else fail @file.error(:changed)
}

// Returns the summary that a piece would have if it held these bytes of the file.
pub fn Original.summary_of(self, at: Size, size: Size) -> Summary {
  require at + size <= @size

  @summary_before(at + size).after(@summary_before(at))
}

// Returns the checksum of the stretch at `at` for each size. They're longest first, and all that
// lies between their ends is read at once.
pub fn Original.checksums_of(self, at: Size, sizes: [Size]) -> List<u32> {
  shortest = sizes.last() else return []
  extra = @bytes(at + shortest, sizes[0] - shortest)
  var checksums = List.filled(sizes.size, @summary_of(at, shortest).checksum)
  for i in reverse 1..sizes.size {
    checksums[i - 1] = crc.crc32(checksums[i], extra[sizes[i] - shortest..sizes[i - 1] - shortest])
  }

  checksums
}

fn Original.summary_before(self, end: Size) -> Summary {
  var summary = @marks[end / stride]
  if summary.size < end { summary.add(@bytes(summary.size, end - summary.size)) }
  summary
}
