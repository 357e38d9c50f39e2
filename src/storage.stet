// Reads the folder of pieces, and writes what's assembled from them.
import cores
import io
import ./pieces { Piece, Summary }

// The pieces that could be read, and a message for each thing that couldn't.
pub data Scan { pieces: List<Piece> = [], problems: List<Text> = [] }

pub table Refusal | message: Str {
  inside_pieces   | "the output folder can't be inside the folder of pieces"
  not_empty       | "the output folder has to be new or empty"
  in_use          | "another run is using the output folder"
}

pub table WriteError | message: Str {
  pieces_changed     | "its pieces have changed since they were read"
  name_taken         | "another entry has taken that name"
}

// An output folder that was empty, isn't among the pieces, and is locked against other runs.
pub type Output { folder: Path, lock: io.Lock }

// A save takes a rename and a sync more than staging does, but sends a file to the disk as it goes.
const large_file_size = 16 << 20

type Item = piece(Piece) | subfolder(names: List<Text>) | unreadable(message: Text)

// Reads every file in and below the folder, once. A damaged backup may have pieces that can't be
// read, and the rest are still worth searching. `io.walk` would give up on their whole folder.
pub fn scan(folder: Path) -> Scan {
  claim never uses files except [files.read]

  var scan = Scan {}, names = io.list_names(folder)
  while not names.is_empty() {
    items = cores.map(names, name => read_item(folder, name) catch e { :unreadable("{e}") })
    names.clear()
    for item in take items {
      match take item {
        :piece(piece) => scan.pieces.push(piece)
        :subfolder(inner) => names.append(inner)
        :unreadable(message) => scan.problems.push(message)
      }
    }
  }

  scan
}

fn read_item(folder: Path, name: Str) -> Item {
  path = below(folder, name)
  stat = io.stat_no_follow(path) else fail io.error(path, :missing)
  if stat.kind == :folder {
    return :subfolder(io.list_names(path).map(inner => "{name}/{inner}"))
  }

  if stat.kind != :file { fail io.error(path, :not_file) }

  var piece = Piece.new(name)
  io.open(path).read_with(bytes => piece.add(bytes))
  :piece(piece)
}

// Asking for an empty folder means that nothing is overwritten, that no link there leads to a
// piece, and that no file from an earlier run can be taken for one of this run's.
pub fn Output.open(folder: Path, pieces_folder: Path) -> Output {
  claim before io.make_folders(_, _) { io.is_within(folder, pieces_folder) returned false }
  claim if succeeds { io.is_within(folder, pieces_folder) returned false }
  claim if succeeds {
    any io.list_names(listed) returned names { listed == folder and names.is_empty() }
  }

  if io.is_within(folder, pieces_folder) { fail Refusal.inside_pieces }
  io.make_folders(folder)
  lock = io.lock("{folder}/", 0s) catch io.Error { reason: :busy, .. } { fail Refusal.in_use }
  if not io.list_names(folder).is_empty() { fail Refusal.not_empty }
  Output { folder, lock }
}

// Joins the named pieces into a numbered draft, and makes it durable. There's only a draft if its
// bytes are the expected ones, since a piece may have changed since it was scanned.
pub fn Output.draft(
  self,
  number: Int,
  pieces_folder: Path,
  piece_names: [Text],
  expected: Summary,
) {
  path = @draft_path(number)
  if expected.size >= large_file_size {
    io.save_with(path, add => join(pieces_folder, piece_names, expected, add))
  } else {
    io.stage_with(path, path, add => join(pieces_folder, piece_names, expected, add))
  }
}

fn join(pieces_folder: Path, piece_names: [Text], expected: Summary, add: fn([u8]) fails io.Error) {
  var written = Summary {}
  for piece_name in piece_names {
    io.open(below(pieces_folder, piece_name)).read_with(bytes => {
      written.add(bytes)
      add(bytes)
    })
  }

  if written != expected { fail WriteError.pieces_changed }
}

// Gives a draft its name, or else removes it. That's only durable once its folder is synced.
pub fn Output.name_draft(self, number: Int, name: Str) {
  @rename(@draft_path(number), name) catch e {
    io.remove(@draft_path(number)) catch _ {}  // The first failure is the one to report.
    fail e
  }
}

fn Output.rename(self, draft: Path, name: Str) {
  path = below(@folder, name)
  if name.cut_last('/') is (parent_name, some(_)) {
    parent = below(@folder, parent_name)
    if not io.exists(parent) { io.make_folders(parent) }
  }

  // On some disks, two names that differ only in case are one file.
  io.rename_new(draft, path, durable: false) catch e {
    if e.reason == :exists { fail WriteError.name_taken }
    fail io.error(path, e.reason)
  }
}

pub fn Output.sync_below(self, name: Str) { io.sync(below(@folder, name)) }

// Makes it durable that the drafts are gone. A move's new folder has to be synced before its old
// one.
pub fn Output.sync(self) { io.sync(@folder) }

fn Output.draft_path(self, number: Int) -> Path { below(@folder, "draft-{number}") }

fn below(folder: Path, name: Str) -> Path {
  folder.inside(name) else panic("names come from a listing or a checked index")
}
