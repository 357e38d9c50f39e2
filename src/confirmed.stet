// The folders of files that the user vouches for, each under its name in the index.
import cores
import io
import ./index { Entry }
import ./original { Mismatch, Original }
import ./pieces { Block, BlockId }
import ./tracing { Catalog, Tracing }

pub table Refusal | message: Str {
  inside_pieces   | "the folder of confirmed files can't be inside the folder of pieces"
  holds_output    | "the output folder can't be inside the folder of confirmed files"
}

// A folder of confirmed files. Its name is exactly as the user gave it, which a path's text isn't.
pub data Source { path: Path, name: Text }

pub data BadFolder { folder: Text, refusal: Refusal }

// What's at an entry's name can't be taken for its file.
pub data BadFile { folder: Text, name: Text, reason: Text }

// Two folders have different contents for an entry, and both fit it.
pub data Ambiguous { name: Text, first_folder: Text, second_folder: Text }

// An entry's file, which passed its check in this folder.
type SoundFile { source: Source, entry: Entry, fingerprint: u64 }

// One file for each entry that's confirmed, by its name, however many folders have it. No folder is
// kept open, since there may be more of them than a process can hold.
pub type Confirmed { files: Map<Text, SoundFile> = Map() }

// A file has no `piece_names` unless it's made of them.
pub data Confirmation { tracing: Tracing, piece_names: List<Text> }

// Each confirmed entry's, by its name.
pub type Confirmations = Map<Text, Confirmation>

type Finding = absent | sound(SoundFile) | bad(BadFile)

pub fn Confirmed.open(
  sources: [Source],
  entries: [Entry],
  pieces_folder: Path,
  out: Path,
) -> Confirmed {
  claim never uses files except [files.read]
  claim if succeeds {
    every source in sources { io.is_within(source.path, pieces_folder) returned false }
  }

  claim if succeeds {
    every source in sources { io.is_within(out, source.path) returned false }
  }

  // No folder is passed over, and none has a file that differs from the one that's kept.
  claim if succeeds {
    every source in sources {
      any files_in(checked, _) returned files {
        checked == source and every file in files { result.holds(file) }
      }
    }
  }

  // A mistake in the last folder's name shouldn't have to wait for the others' files to be read.
  for source in sources { check_place(source, pieces_folder, out) }

  var confirmed = Confirmed {}
  for source in sources { confirmed.add_all(files_in(source, entries)) }

  confirmed
}

fn check_place(source: Source, pieces_folder: Path, out: Path) {
  _ = io.Folder.open_to_read(source.path)
  if io.is_within(source.path, pieces_folder) {
    fail BadFolder { folder: source.name, refusal: :inside_pieces }
  }

  if io.is_within(out, source.path) {
    fail BadFolder { folder: source.name, refusal: :holds_output }
  }
}

spec fn Confirmed.holds(self, file: SoundFile) -> Bool {
  @files.get(file.entry.name) is some(kept) and kept.fingerprint == file.fingerprint
}

fn Confirmed.add_all(edit self, files: [SoundFile]) {
  // More copies change nothing, so they can't set more pieces aside.
  claim if every file in files { (old self).holds(file) } { succeeds and identical(self, old self) }
  claim if succeeds {
    every file in files { @holds(file) }
  }

  claim every name, kept in old @files { @files.get(name) == kept }

  for file in files {
    kept = @files.get_or_insert(file.entry.name, file)
    if kept.fingerprint != file.fingerprint {
      fail Ambiguous {
        name: file.entry.name,
        first_folder: kept.source.name,
        second_folder: file.source.name,
      }
    }
  }
}

fn files_in(source: Source, entries: [Entry]) -> List<SoundFile> {
  folder = io.Folder.open_to_read(source.path)

  // If the map itself failed, the entry that's named would depend on which core was first.
  findings = cores.map(entries, entry => look_for(source, folder, entry) catch bad { :bad(bad) })
  var files = List<SoundFile>()
  for finding in take findings {
    match take finding {
      :absent => {}
      :sound(file) => files.push(file)
      :bad(bad) => fail bad
    }
  }

  files
}

fn look_for(source: Source, folder: io.Folder, entry: Entry) -> Finding {
  // An index's name is only invalid if it's too long for the disk, and then nothing can be there.
  stat = folder.stat(entry.name) catch e {
    if e.reason == :invalid { return :absent }
    fail BadFile { folder: source.name, name: entry.name, reason: "{e}" }
  }

  if stat is none { return :absent }
  with_file(source, folder, entry, file => {
    Finding.sound(SoundFile { source, entry, fingerprint: file.fingerprint })
  })
}

// Each file draws on all the blocks, and has the whole work limit.
pub fn Confirmed.trace_all(self, blocks: [Block], work_limit: Size) -> Confirmations {
  proved require pieces.are_sorted(blocks)
  claim never uses files except [files.read]

  if @files.is_empty() { return Confirmations() }

  catalog = Catalog.new(blocks)
  files = @files.values()
  var confirmations = Confirmations()
  for together in files.chunks_by(file => file.source.name[..]) {
    folder = io.Folder.open_to_read(together[0].source.path)
    tracings = cores.map(together, sound => {
      with_file(sound.source, folder, sound.entry, file => {
        tracing.trace(file, blocks, catalog, work_limit)
      })
    })

    for at, found in take tracings {
      piece_names = pieces.names_in(blocks, found.order())
      confirmations[together[at].entry.name] = Confirmation { tracing: found, piece_names }
    }
  }

  confirmations
}

// Returns the blocks without the pieces that these files are made of, and how many those are.
pub fn set_aside(take blocks: List<Block>, confirmations: Confirmations) -> (List<Block>, Size) {
  // A block keeps all its pieces, unless it's in an order that makes a whole confirmed file.
  claim every id, block in old blocks {
    block.names.is_empty() or result.0.has(block) or any _, confirmation in confirmations {
      confirmation.tracing is :made_of(order) and any used in order { used == id }
    }
  }

  var uses = List<BlockId>()
  for _, confirmation in confirmations { uses.extend(confirmation.tracing.order()) }
  count_before = blocks.sum(block => block.names.size)
  rest = pieces.without(blocks, uses)
  (rest, count_before - rest.sum(block => block.names.size))
}

fn with_file<T: Owned>(
  source: Source,
  folder: io.Folder,
  entry: Entry,
  use: fn(Original) -> T fails io.Error,
) -> T {
  original.with_original(folder, entry, use) catch e {
    reason = match e {
      Mismatch(_) => "it doesn't have the size and checksum that the index lists"
      io.Error(error) => "{error}"
    }

    fail BadFile { folder: source.name, name: entry.name, reason }
  }
}
