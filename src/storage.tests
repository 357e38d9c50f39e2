import system { FakeDisk }
import ./samples { ample, as_bytes, blocks_of, entry_for }
import ./search { Search }

fn disk_with_pieces() -> FakeDisk {
  var disk = FakeDisk.new()
  disk.files["pieces/a"] = "Dear "
  disk.files["pieces/box/b"] = "Ann"
  disk
}

with Fs, Disk, FileInfo, FileControl = disk_with_pieces()

// The search is offered `contents`, whether or not they fit.
fn target_for(entry: Entry, contents: Str) -> Target {
  var search = Search.new(Entry { ..entry, name: "ann" }, 1000)
  search.attempt(ample, true, (edit it) => it.offer(blocks_of(as_bytes([contents])), [0]))
  Target.of(search, 0)
}

fn write_letter(output: Output, listed: Entry = entry_for("Dear Ann")) {
  var numbers = DraftNumbers.new()
  target = target_for(listed, "Dear Ann")
  output.name_draft(output.draft(numbers.next(), "pieces", ["a", "box/b"], target))
}

test "a scan reads subfolders, and goes on past what it can't read" {
  expect scan("pieces", 2).pieces.map(piece => (piece.name, piece.summary.size))
    == [("a", 5), ("box/b", 3)]

  Fs.denied = ["pieces/a"]
  partial = scan("pieces", 2)
  expect partial.pieces.size == 1 and partial.problems.size == 1
}

test "a scan keeps as many excerpts as it may, and wastes none on a copy or an empty piece" (
  parts: samples.Parts,
  room: u8,
) {
  Fs.files["pieces/0"] = "\u{1}\u{2}"
  for at, part in parts { Fs.files["pieces/{at % 2}-box/{at}"] = copy part.text.bytes }
  max_excerpts = Int(room) % 10
  loose = scan("pieces", max_excerpts).pieces
  blocks = pieces.into_blocks(loose)

  expected = min(max_excerpts, blocks.size - 1)
  expect blocks.count(block => block.is_text()) == blocks.size - 1
  expect blocks.count(block => block.ends is :kept(_)) == expected
  expect loose.count(piece => piece.ends is :kept(_) and piece.summary.size > 0) == expected
}

test "a piece's ends are the same when they're read again, unless its size has changed" {
  size = each(1, 1023, 1024, 1025, 2047, 2048, 2049, 5000)
  text = samples.diary(1, size)
  Fs.files["pieces/a"] = text
  expect blocks_of([text])[0].ends == :kept(read_excerpt("pieces", "a", size))
  expect read_excerpt("pieces", "a", size + each(-1, 1)) fails io.Error { reason: :changed, .. }
}

test "pieces are joined into a file, which is never replaced" {
  output = Output.open("out", "pieces")
  write_letter(output)
  expect io.read_text("out/recovered/ann") == "Dear Ann"
  expect write_letter(output) fails WriteError.name_taken
  expect io.list_names("out") == ["recovered"]
}

test "nothing is written if a piece has changed" {
  Fs.files["pieces/box/b"] = copy each("Bob", "Anna", "").bytes
  expect write_letter(Output.open("out", "pieces")) fails WriteError.pieces_changed
  expect io.list_names("out").is_empty()
}

test "nothing is written for a match that doesn't fit its entry" {
  right = entry_for("Dear Ann")
  listed = each(
    Entry { ..right, checksum: right.checksum ^ 1 },
    Entry { ..right, size: 7 },
    Entry { ..right, size: large_file_size },
  )

  expect write_letter(Output.open("out", "pieces"), listed) fails WriteError.pieces_changed
  expect io.list_names("out").is_empty()
}

test "nothing is written if a piece has changed to one with the same checksum" {
  var numbers = DraftNumbers.new()
  Fs.files["pieces/a"] = "buckeroo"
  target = target_for(entry_for("plumless"), "plumless")
  expect Output.open("out", "pieces")
    .draft(numbers.next(), "pieces", ["a"], target) fails WriteError.pieces_changed
}

test "the output can't be among the pieces, or hold them" {
  expect Output.open("pieces", "pieces") fails Refusal.inside_pieces
  expect Output.open("pieces/box/../new", "pieces") fails Refusal.inside_pieces
  expect Output.open("pieces", "pieces/box") fails Refusal.not_empty
  expect io.list_names("pieces") == ["a", "box"]
}

test "two runs can't share an output folder" {
  _first = Output.open("out", "pieces")
  expect Output.open("out", "pieces") fails Refusal.in_use
}
