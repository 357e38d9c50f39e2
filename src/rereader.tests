import system { FakeDisk }
import ./samples { as_bytes, blocks_of }

with Fs, Disk, FileInfo, FileControl = FakeDisk.new()

test "any copy's ends will do, and one that can't be read is reported once" {
  Fs.files["pieces/1"] = "Dear Ann"
  kept = blocks_of(as_bytes(["Dear Ann", "Dear Ann", "Dear Ann"]))[0]
  var rereader = Rereader.new("pieces")
  expected = rereader.excerpt_of(kept)
  expect expected is not none and rereader.problems.is_empty()

  for _ in 0..2 {
    expect rereader.excerpt_of(Block { ..kept, ends: :on_disk }) == expected
  }

  expect rereader.problems.keys() == [`"pieces/0": no such file or folder`]
}
