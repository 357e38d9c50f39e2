// Reads the folder of pieces, and writes what's assembled from them.
import cores
import crc { crc32_of }
import io
import ./excerpt { Excerpt, end_size, size_of_parts }
import ./index { Entry }
import ./pieces { Piece, Summary }
import ./target { Target }

// The pieces that could be read, and a message for each thing that couldn't.
pub data Scan { pieces: List<Piece> = [], problems: List<Text> = [] }

pub table Refusal | message: Str {
  inside_pieces   | "the output folder can't be inside the folder of pieces"
  not_empty       | "the output folder has to be new or empty"
  in_use          | "another run is using the output folder"
}

pub table WriteError | message: Str {
  pieces_changed     | "its pieces have changed since they were read"
  name_taken         | "another entry has taken that name"
}

// An output folder that was empty, isn't among the pieces, and is locked against other runs.
pub type Output { folder: Path, lock: io.Lock }

// A file in the output folder that's waiting for its name. `contents` is what was written to it.
pub type Draft { path: Path, pub readonly target: Target, contents: ProofOnly<List<u8>> }
  // Only a draft can get a name, so a file that has one has its entry's length and checksum.
  claim fits(@contents, @target.entry)

spec fn fits(contents: [u8], entry: Entry) -> Bool {
  contents.size == entry.size and crc32_of(0, contents) == entry.checksum
}

// A number can't be copied, and none is given out twice, so no draft is written over another.
pub unique type DraftNumber { value: Size }

pub type DraftNumbers { count: Size = 0 }
  claim every method { @count >= old @count }

pub fn DraftNumbers.new() -> DraftNumbers { DraftNumbers {} }

pub fn DraftNumbers.next(edit self) -> DraftNumber {
  claim old @count <= result.value < @count

  @count += 1
  DraftNumber { value: @count - 1 }
}

// A save takes a rename and a sync more than staging does, but sends a file to the disk as it goes.
const large_file_size = 16 << 20

// A scan holds this many excerpts at once, besides those that it keeps.
const scan_batch_size = 8192

type Item = piece(Piece) | subfolder(names: List<Text>) | unreadable(message: Text)

// Reads every file in and below the folder, once. A damaged backup may have pieces that can't be
// read, and the rest are still worth searching. `io.walk` would give up on their whole folder.
// It keeps the excerpts of up to `max_excerpts` different pieces, each on the first of its copies.
pub fn scan(folder: Path, max_excerpts: Size) -> Scan {
  claim never uses files except [files.read]

  var scan = Scan {}, names = io.list_names(folder), with_excerpts = Set<Summary>()
  while not names.is_empty() {
    level = replace(edit names, [])
    for batch in level.chunks(scan_batch_size) {
      items = cores.map(batch, name => read_item(folder, name) catch e { :unreadable("{e}") })
      for item in take items {
        match take item {
          :piece(piece) => scan.pieces.push(ration_excerpt(piece, max_excerpts, edit with_excerpts))
          :subfolder(inner) => names.append(inner)
          :unreadable(message) => scan.problems.push(message)
        }
      }
    }
  }

  scan
}

fn ration_excerpt(take piece: Piece, max_excerpts: Size, edit kept: Set<Summary>) -> Piece {
  if piece.ends is :kept(_) and piece.summary.size > 0 {
    if kept.size >= max_excerpts or not kept.add(piece.summary) { piece.ends = :on_disk }
  }

  piece
}

fn read_item(folder: Path, name: Str) -> Item {
  path = below(folder, name)
  stat = io.stat_no_follow(path) else fail io.error(path, :missing)
  if stat.kind == :folder {
    return :subfolder(io.list_names(path).map(inner => "{name}/{inner}"))
  }

  if stat.kind == :link { fail io.error(path, :link) }
  if stat.kind != :file { fail io.error(path, :not_file) }

  var piece = Piece.new(name)
  io.open(path).read_with(bytes => piece.add(bytes))
  :piece(piece)
}

// Reads the ends of a piece again. It had this size when it was scanned.
pub fn read_excerpt(folder: Path, name: Str, size: Size) -> Excerpt {
  claim never uses files except [files.read]

  file = io.open(below(folder, name))
  if file.size() != size { fail file.error(:changed) }

  head_size = min(size, end_size)
  rest_size = size_of_parts(size) - head_size
  var excerpt = Excerpt.new()
  excerpt.add(file.read_exact(0, head_size) else fail file.error(:changed))
  excerpt.add(file.read_exact(size - rest_size, rest_size) else fail file.error(:changed))
  excerpt
}

// Asking for an empty folder means that nothing is overwritten, that no link there leads to a
// piece, and that no file from an earlier run can be taken for one of this run's.
pub fn Output.open(folder: Path, pieces_folder: Path) -> Output {
  claim before io.make_folders(_, _) { io.is_within(folder, pieces_folder) returned false }
  claim if succeeds { io.is_within(folder, pieces_folder) returned false }
  claim if succeeds {
    any io.list_names(listed) returned names { listed == folder and names.is_empty() }
  }

  claim never uses files except [files.read, io.make_folders, io.lock]

  if io.is_within(folder, pieces_folder) { fail Refusal.inside_pieces }
  io.make_folders(folder)
  lock = io.lock("{folder}/", 0s) catch io.Error { reason: :busy, .. } { fail Refusal.in_use }
  if not io.list_names(folder).is_empty() { fail Refusal.not_empty }
  Output { folder, lock }
}

// Joins the named pieces into a draft, and makes it durable. There's only a draft if its bytes are
// the target's, since a piece may have changed since it was scanned.
pub fn Output.draft(
  self,
  take number: DraftNumber,
  pieces_folder: Path,
  piece_names: [Text],
  target: Target,
) -> Draft {
  claim if succeeds { result.target == target }
  claim if succeeds {
    (any io.save_with(path, _, _) returned _ { path == result.path })
      or (any io.stage_with(_, at, _, _) returned _ { at == result.path })
  }

  claim io.save_with.calls.size + io.stage_with.calls.size <= 1
  claim before io.save_with(path, _, _) { @folder.inside("draft-{old number.value}") == path }
  claim before io.stage_with(_, at, _, _) { @folder.inside("draft-{old number.value}") == at }
  claim never uses files except [files.read, io.save_with, io.stage_with]

  path = below(@folder, "draft-{number.value}")
  var written = Written {}
  if target.entry.size >= large_file_size {
    io.save_with(path, add => { written = join(pieces_folder, piece_names, target, add) })
  } else {
    io.stage_with(path, path, add => { written = join(pieces_folder, piece_names, target, add) })
  }

  Draft { path, target, contents: written.bytes }
}

fn join(
  pieces_folder: Path,
  piece_names: [Text],
  target: Target,
  add: fn([u8]) fails io.Error,
) -> Written {
  claim if succeeds { fits(result.bytes, target.entry) }

  var written = Written {}
  for piece_name in piece_names {
    io.open(below(pieces_folder, piece_name)).read_with(bytes => written.pass_on(bytes, add))
  }

  Entry { size, checksum, .. } = target.entry
  if written.summary != (Summary { size, checksum, fingerprint: target.fingerprint }) {
    fail WriteError.pieces_changed
  }

  written
}

// All that has been added to a draft.
type Written { summary: Summary = Summary {}, bytes: ProofOnly<List<u8>> = proof_only([]) }
  claim @summary.size == @bytes.size and @summary.checksum == crc32_of(0, @bytes)

// No claim can see a call of `add`, so this has to stay the only one.
fn Written.pass_on(edit self, bytes: [u8], add: fn([u8]) fails io.Error) {
  claim @bytes == old @bytes + bytes

  @summary.add(bytes)
  @bytes = proof_only(@bytes + bytes)
  add(bytes)
}

// Gives a draft its target's name, or else removes it. That's only durable once every folder above
// it is synced.
pub fn Output.name_draft(self, draft: Draft) {
  claim before io.rename_new(from, to, _) {
    from == draft.path and @folder.inside(draft.target.name) == to
  }

  claim if succeeds { io.rename_new returned _ }
  claim before io.remove(removed, _) { removed == draft.path }
  claim never uses files except [files.read, io.make_folders, io.rename_new, io.remove]

  @rename(draft.path, draft.target.name) catch e {
    io.remove(draft.path) catch _ {}  // The first failure is the one to report.
    fail e
  }
}

fn Output.rename(self, draft: Path, name: Str) {
  path = below(@folder, name)
  if name.cut_last('/') is (parent_name, some(_)) {
    io.make_folders(below(@folder, parent_name), durable: false)
  }

  // On some disks, two names that differ only in case are one file.
  io.rename_new(draft, path, durable: false) catch e {
    if e.reason == :exists { fail WriteError.name_taken }
    fail io.error(path, e.reason)
  }
}

pub fn Output.sync_below(self, name: Str) { io.sync(below(@folder, name)) }

// Makes it durable that the drafts are gone. A move's new folder has to be synced before its old
// one.
pub fn Output.sync(self) { io.sync(@folder) }

fn below(folder: Path, name: Str) -> Path {
  folder.inside(name) else panic("names come from a listing or a checked index")
}
