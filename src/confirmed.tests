import file_details
import system { FakeDisk }
import ./samples { as_bytes, blocks_of, entry_for }

fn disk_with_a_checked_file() -> FakeDisk {
  var disk = FakeDisk.new()
  disk.files["pieces/box/a"] = "Dear "
  disk.files["checked/1999/ann"] = "Dear Ann"
  disk.files["checked/Thumbs.db"] = "junk"
  disk
}

with Fs, Disk, FileInfo, FileControl = disk_with_a_checked_file()

fn source_at(path: Path) -> Source { Source { path, name: path.display() } }

// Every entry has the same contents.
fn opened(names: [Text]) -> Confirmed {
  entries = names.map(name => Entry { ..entry_for("Dear Ann"), name })
  Confirmed.open([source_at("checked")], entries, "pieces", "out")
}

test "an entry is only confirmed if something is at its name" {
  names = ["bob", "2000/ann", "1999/ann", "1999/ann/below", "n".repeat(300)]
  expect opened(names).files.keys() == ["1999/ann"]
}

test "the first entry that has anything but its own plain file is named" {
  Fs.files["checked/shorter"] = "Dear An"
  Fs.files["checked/other"] = "Dear Bob"
  Fs.files["checked/denied"] = "Dear Ann"
  file_details.make_symlink("1999/ann", "checked/link")
  file_details.make_symlink("nowhere", "checked/dangling")
  file_details.make_symlink("1999", "checked/year")
  Fs.denied = ["checked/denied"]

  bad = each("shorter", "other", "denied", "1999", "link", "dangling", "year/ann")
  _ = opened(["1999/ann", bad, "Thumbs.db"]) catch BadFile { name, .. } {
    expect name == bad
    return
  }

  expect false
}

test "each folder has to be there, outside the pieces, and not hold the output" {
  file_details.make_symlink("pieces/box", "box")
  file_details.make_symlink("checked", "alias")
  io.make_folders("spare")
  expect open_among_others(each<Path>("nowhere", "checked/Thumbs.db"), "out") fails io.Error { .. }
  expect open_among_others(each<Path>("pieces", "box"), "out") fails BadFolder {
    refusal: :inside_pieces,
    ..,
  }

  expect open_among_others(
    "checked",
    each<Path>("checked", "checked/a/b", "alias/out"),
  ) fails BadFolder { folder: "checked", refusal: :holds_output }
}

// The folder comes alone, first or last.
fn open_among_others(path: Path, out: Path) -> Confirmed {
  var sources = List.filled(each(0, 2), source_at("spare"))
  sources.insert(each(0, sources.size), source_at(path))
  Confirmed.open(sources, [], "pieces", out)
}

test "two files may share a piece" {
  Fs.files["checked/copy"] = "Dear Ann"
  found = opened(["copy", "1999/ann"]).trace_all(blocks_of(as_bytes(["Ann", "Dear "])), 10_000)
  expect found.map((name, it) => "{name}: {it.piece_names.join(" ")}")
    == ["copy: 1 0", "1999/ann: 1 0"]
}

test "a file that has changed since it was checked is named" {
  checked = opened(["1999/ann"])
  Fs.files["checked/1999/ann"] = "Dear Bob"
  expect checked.trace_all([], 10_000) fails BadFile { folder: "checked", name: "1999/ann", .. }
}
