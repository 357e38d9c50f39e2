// Helpers for the tests in runs/, which run the real main on a simulated machine.
import crc
import server/scenarios
import ./samples { Part }

// Every test's machine is set up here. Its disk starts with just these paths and their contents.
pub fn with_files(files: [(Str, Str)], scene: fn()) {
  on_disk = files.map(((path, text)) => (path, text.bytes))
  scenarios.run(main, autostart: false, files: on_disk, scene)
}

// Starts with this index and these pieces, each named for its position.
pub fn with_pieces(listed: Str, contents: [Text], scene: fn()) {
  paths = List.filled_by(contents.size, at => "pieces/{at}")
  numbered = List.filled_by(contents.size, at => (paths[at][..], contents[at][..]))
  with_files(numbered + [("index", listed)], scene)
}

pub const letter = "Dear Ann, the key is under the pot."

pub const letter_and_twins: [(Str, Str); 5] = [
  ("pieces/1", " under the pot."),
  ("pieces/2", "plumless"),
  ("pieces/3", "Dear Ann,"),
  ("pieces/box/4", " the key is"),
  ("pieces/box/5", "buckeroo"),
]

// Starts with those pieces, and an index that lists just the letter.
pub fn with_letter(scene: fn()) {
  listed = line_for("letters/to ann.txt", letter)
  with_files(letter_and_twins.list() + [("index", listed[..])], scene)
}

pub fn line_for(name: Str, contents: [u8]) -> Text {
  "{crc.crc32(0, contents).hex(8)} {contents.size} {name}\n"
}

// Returns a piece for each word. They start with a control code, so they aren't taken for text.
pub fn binary_pieces(words: Str) -> List<Text> { words.words().map(word => "\u{1}{word}") }

// Returns the name and contents of each file in and below a folder, sorted.
pub fn files_below(folder: Str) -> List<(Text, Text)> {
  var found = List<(Text, Text)>()
  scenarios.main_host().edit_disk(disk => {
    for path, bytes in disk.files {
      if path.strip_prefix("{folder}/") is some(name) { found.push((name, bytes.utf8_lossy())) }
    }
  })

  found.sorted()
}

pub fn expect_no_folder(path: Str) {
  scenarios.main_host().edit_disk(disk => { expect not disk.folders.has(path) })
}

pub const ann_and_bob: [(Str, Str); 6] = [
  ("index", "9f2a840f 12 1999/ann.jpg\nb1894213 13 1999/bob.jpg\n"),
  ("pieces/a", "-bob!"),
  ("pieces/b", "buckeroo"),
  ("pieces/c", "plumless"),
  ("pieces/d", "-ann"),
  ("checked/1999/ann.jpg", "plumless-ann"),
]

// Each file is a few of the parts, so files share pieces, repeat them and have rivals.
pub type SmallFile = List<Part> where it.size <= 3
pub data Listed { parts: SmallFile, is_confirmed: Bool, is_backed_up: Bool }
pub type Listing = List<Listed> where it.size <= 4

pub fn Listed.text(self) -> Text { @parts.map(part => part.text).join("") }
