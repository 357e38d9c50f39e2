import system { FakeDisk }

fn disk_with_pieces() -> FakeDisk {
  var disk = FakeDisk.new()
  disk.files["pieces/a"] = "Dear "
  disk.files["pieces/box/b"] = "Ann"
  disk
}

with Fs, Disk, FileInfo, FileControl = disk_with_pieces()

fn write_letter(output: Output) {
  var expected = Summary {}
  expected.add("Dear Ann")
  output.draft(0, "pieces", ["a", "box/b"], expected)
  output.name_draft(0, "letters/ann")
}

test "a scan reads subfolders, and goes on past what it can't read" {
  expect scan("pieces").pieces.map(piece => (piece.name, piece.summary.size))
    == [("a", 5), ("box/b", 3)]

  Fs.denied = ["pieces/a"]
  partial = scan("pieces")
  expect partial.pieces.size == 1 and partial.problems.size == 1
}

test "pieces are joined into a file, which is never replaced" {
  output = Output.open("out", "pieces")
  write_letter(output)
  expect io.read_text("out/letters/ann") == "Dear Ann"
  expect write_letter(output) fails WriteError.name_taken
  expect io.list_names("out") == ["letters"]
}

test "nothing is written if a piece has changed" {
  Fs.files["pieces/box/b"] = copy each("Bob", "Anna", "").bytes
  expect write_letter(Output.open("out", "pieces")) fails WriteError.pieces_changed
  expect io.list_names("out").is_empty()
}

test "the output can't be among the pieces, or hold them" {
  expect Output.open("pieces", "pieces") fails Refusal.inside_pieces
  expect Output.open("pieces/box/../new", "pieces") fails Refusal.inside_pieces
  expect Output.open("pieces", "pieces/box") fails Refusal.not_empty
  expect io.list_names("pieces") == ["a", "box"]
}

test "two runs can't share an output folder" {
  _first = Output.open("out", "pieces")
  expect Output.open("out", "pieces") fails Refusal.in_use
}
