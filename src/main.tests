// These tests, and those in runs/, run the real main on a simulated machine.
import crc
import tasks
import server/scenarios { CommandResult, read_file, run_command }
import ./samples { Part }

// Every test's machine is set up here. Its disk starts with just these paths and their contents.
pub fn with_files(files: [(Str, Str)], scene: fn()) {
  on_disk = files.map(((path, text)) => (path, text.bytes))
  scenarios.run(main, autostart: false, files: on_disk, scene)
}

// Starts with this index and these pieces, each named for its position.
pub fn with_pieces(listed: Str, contents: [Text], scene: fn()) {
  paths = List.filled_by(contents.size, at => "pieces/{at}")
  numbered = List.filled_by(contents.size, at => (paths[at][..], contents[at][..]))
  with_files(numbered + [("index", listed)], scene)
}

pub const letter = "Dear Ann, the key is under the pot."

pub const letter_and_twins: [(Str, Str); 5] = [
  ("pieces/1", " under the pot."),
  ("pieces/2", "plumless"),
  ("pieces/3", "Dear Ann,"),
  ("pieces/box/4", " the key is"),
  ("pieces/box/5", "buckeroo"),
]

// Starts with those pieces, and an index that lists just the letter.
pub fn with_letter(scene: fn()) {
  listed = line_for("letters/to ann.txt", letter)
  with_files(letter_and_twins.list() + [("index", listed[..])], scene)
}

pub fn line_for(name: Str, contents: [u8]) -> Text {
  "{crc.crc32(0, contents).hex(8)} {contents.size} {name}\n"
}

// Returns a piece for each word. They start with a control code, so they aren't taken for text.
pub fn binary_pieces(words: Str) -> List<Text> { words.words().map(word => "\u{1}{word}") }

// Returns the name and contents of each file in and below a folder, sorted.
pub fn files_below(folder: Str) -> List<(Text, Text)> {
  var found = List<(Text, Text)>()
  scenarios.main_host().edit_disk(disk => {
    for path, bytes in disk.files {
      if path.strip_prefix("{folder}/") is some(name) { found.push((name, bytes.utf8_lossy())) }
    }
  })

  found.sorted()
}

pub fn expect_no_folder(path: Str) {
  scenarios.main_host().edit_disk(disk => { expect not disk.folders.has(path) })
}

test "a run that can't start says why" with scenarios {
  with_letter(() => {
    (arguments, message) = each(
      ("nothing pieces out", `"nothing": no such file or folder`),
      ("index nothing out", `"nothing": no such file or folder`),
      ("pieces/2 pieces out", "line 1 of the index: expected a CRC-32 of 8 hex digits"),
      ("index pieces pieces/out", "the output folder can't be inside the folder of pieces"),
      ("index pieces/box pieces", "the output folder has to be new or empty"),
    )
    expect run_command(arguments)
      == CommandResult { exit_code: 2, stderr: "reassemble: {message}\n" }
  })
}

test "of two runs into one folder at once, just one goes ahead" with scenarios {
  with_letter(() => {
    results = simulate(only: [], () => tasks.map([1, 2], _ => run_command("index pieces out")))
    expect results.map(result => result.exit_code).sorted() == [0, 2]
    expect read_file("out/recovered/letters/to ann.txt") == letter
  })
}

test "each entry of an index whose lines end in CR gets its verdict" with scenarios {
  listed = "# 1998\rcbf43926 9 digits.txt\r4f5344cd 2 two.txt\r98dfd283 5 lost.txt\r"
  with_pieces(listed, ["789", "12", "3456"], () => {
    stdout = """
      assembled   digits.txt: no other contents fit
                  in recovered/, from 3 pieces, with a chance-match risk of 1 in 710,000,000
      assembled   two.txt: no other contents fit
                  in recovered/, from 1 piece, with a chance-match risk of 1 in 4,200,000,000
      missing     lost.txt: no order of the pieces fits
      recovered 2 of 3 files

      """
    expect run_command("index pieces out") == CommandResult { exit_code: 1, stdout }
  })
}

test "CR, LF and CR LF each count once in a bad line's number" with scenarios {
  listed = "cbf43926 9 digits.txt\r\n\r4f5344cd 2 two.txt\n96ff1ef4 3 seven.txt\roops\n"
  with_pieces(listed, ["789", "12", "3456"], () => {
    stderr = "reassemble: line 5 of the index: expected a CRC-32 of 8 hex digits\n"
    expect run_command("index pieces out") == CommandResult { exit_code: 2, stderr }
  })
}

pub const ann_and_bob: [(Str, Str); 6] = [
  ("index", "9f2a840f 12 1999/ann.jpg\nb1894213 13 1999/bob.jpg\n"),
  ("pieces/a", "-bob!"),
  ("pieces/b", "buckeroo"),
  ("pieces/c", "plumless"),
  ("pieces/d", "-ann"),
  ("checked/1999/ann.jpg", "plumless-ann"),
]

// Each file is a few of the parts, so files share pieces, repeat them and have rivals.
pub type SmallFile = List<Part> where it.size <= 3
pub data Listed { parts: SmallFile, is_confirmed: Bool, is_backed_up: Bool }
pub type Listing = List<Listed> where it.size <= 4

pub fn Listed.text(self) -> Text { @parts.map(part => part.text).join("") }
