// These tests, and those in runs/, run the real main on a simulated machine.
import crc
import tasks
import server/scenarios { CommandResult, read_file, read_file_bytes, run_command, write_file }
import ./samples { Part, all_that_fit, as_bytes, cut, diary, entry_for }

// Every test's machine is set up here. Its disk starts with just these paths and their contents.
pub fn with_files(files: [(Str, Str)], scene: fn()) {
  on_disk = files.map(((path, text)) => (path, text.bytes))
  scenarios.run(main, autostart: false, files: on_disk, scene)
}

// Starts with this index and these pieces, each named for its position.
pub fn with_pieces(listed: Str, contents: [Text], scene: fn()) {
  paths = List.filled_by(contents.size, at => "pieces/{at}")
  numbered = List.filled_by(contents.size, at => (paths[at][..], contents[at][..]))
  with_files(numbered + [("index", listed)], scene)
}

pub const letter = "Dear Ann, the key is under the pot."

const letter_and_twins: [(Str, Str); 5] = [
  ("pieces/1", " under the pot."),
  ("pieces/2", "plumless"),
  ("pieces/3", "Dear Ann,"),
  ("pieces/box/4", " the key is"),
  ("pieces/box/5", "buckeroo"),
]

// Starts with those pieces, and an index that lists just the letter.
pub fn with_letter(scene: fn()) {
  listed = line_for("letters/to ann.txt", letter)
  with_files(letter_and_twins.list() + [("index", listed[..])], scene)
}

pub fn line_for(name: Str, contents: [u8]) -> Text {
  "{crc.crc32(0, contents).hex(8)} {contents.size} {name}\n"
}

// Returns a piece for each word. They start with a control code, so they aren't taken for text.
pub fn binary_pieces(words: Str) -> List<Text> { words.words().map(word => "\u{1}{word}") }

// Returns the name and contents of each file in and below a folder, sorted.
pub fn files_below(folder: Str) -> List<(Text, Text)> {
  var found = List<(Text, Text)>()
  scenarios.main_host().edit_disk(disk => {
    for path, bytes in disk.files {
      if path.strip_prefix("{folder}/") is some(name) { found.push((name, bytes.utf8_lossy())) }
    }
  })

  found.sorted()
}

pub fn expect_no_folder(path: Str) {
  scenarios.main_host().edit_disk(disk => { expect not disk.folders.has(path) })
}

test "a run that can't start says why" with scenarios {
  with_letter(() => {
    (arguments, message) = each(
      ("nothing pieces out", `"nothing": no such file or folder`),
      ("index nothing out", `"nothing": no such file or folder`),
      ("pieces/2 pieces out", "line 1 of the index: expected a CRC-32 of 8 hex digits"),
      ("index pieces pieces/out", "the output folder can't be inside the folder of pieces"),
      ("index pieces/box pieces", "the output folder has to be new or empty"),
    )
    expect run_command(arguments)
      == CommandResult { exit_code: 2, stderr: "reassemble: {message}\n" }
  })
}

test "a file that can't be written doesn't stop the others" with scenarios {
  with_letter(() => {
    write_file("index", ["a/b", "a", "c"].map(name => line_for(name, letter)).join(""))
    result = run_command("index pieces out")
    expect result.exit_code == 3 and result.stdout.ends_with("recovered 2 of 3 files\n")
    expect result.stderr
      == "reassemble: couldn't write recovered/a: another entry has taken that name\n"
    expect read_file("out/recovered/c") == letter
    expect result.stdout.contains("not written\nassembled   c: ")
    expect result.stdout.count("it may be another file: 3 entries") == 2
  })
}

test "whatever fails, a file is whole or absent, and the pieces are unchanged" with scenarios {
  with_letter(() => {
    result = simulate(() => run_command("index pieces out"))
    written = read_file("out/recovered/letters/to ann.txt")
    expect written == letter or (written is none and result.exit_code != 0)
    for (path, text) in letter_and_twins { expect read_file(path) == text }
  })
}

test "whatever fails, a line that rules contents out is true of all the pieces" with scenarios {
  with_letter(() => {
    files = [("letter", letter), ("twin", "plumless"), ("lost", "gone")]
    write_file("index", files.map(((name, text)) => line_for(name, text)).join(""))
    result = simulate(() => run_command("index pieces out"))
    for (name, text) in files {
      fitting = all_that_fit(as_bytes(letter_and_twins.map(piece => piece.1)), entry_for(text)).size
      for count, words in [
        "no order of the pieces fits",
        "no other contents fit",
        "2 different contents fit",
      ] {
        is_said = result.stdout.contains("{name}: {words}\n")
        if is_said or result.exit_code == 1 { expect is_said == (count == fitting) }
      }
    }
  })
}

test "of two runs into one folder at once, just one goes ahead" with scenarios {
  with_letter(() => {
    results = simulate(only: [], () => tasks.map([1, 2], _ => run_command("index pieces out")))
    expect results.map(result => result.exit_code).sorted() == [0, 2]
    expect read_file("out/recovered/letters/to ann.txt") == letter
  })
}

test "several files are written at once, and any that's reported as recovered is whole"
    with scenarios {
  with_letter(() => {
    files = [
      ("a/1", letter),
      ("a/2", "Dear Ann,"),
      ("b/3", " the key is"),
      ("4", "Dear Ann, the key is"),
    ]
    write_file("index", files.map(((name, text)) => line_for(name, text)).join(""))
    result = simulate(() => run_command("index pieces out"))
    for (name, text) in files {
      written = read_file("out/recovered/{name}")
      is_reported = result.stdout.replace(", but some pieces were left out", "")
        .contains("{name}: no other contents fit\n            in recovered/")
      expect written == text or (written is none and not is_reported and result.exit_code != 0)
    }
  })
}

test "whichever change to the disk fails, each reported file survives a power cut" with scenarios {
  with_letter(() => {
    names =
      each(["a/1", "a/2"], ["1", "2"], ["a/b/c/1", "a/b/c/2"], ["a/b/1", "a/c/2"], ["a/b/1", "a/2"])
    write_file("index", names.map(name => line_for(name, letter)).join(""))
    failing = each(1..=30)  // A run makes fewer changes than that.
    scenarios.main_host()
      .edit_disk(disk => { disk.failing_changes = [disk.changes_tried + failing] })

    result = run_command("index pieces out")
    scenarios.power_loss()
    if failing == 30 { expect result.exit_code == 0 }
    for name in names {
      is_reported =
        result.stdout.contains("{name}: no other contents fit\n            in recovered/")
      if is_reported or result.exit_code == 0 { expect read_file("out/recovered/{name}") == letter }
    }
  })
}

// Expects each entry's name to only hold contents that fit it, and to be in recovered/ just if the
// pieces that were read make no others.
fn expect_fitting_files(run_tool: fn() -> CommandResult) {
  // Each of the first two files has four candidates, and there are more drafts than writers.
  more_pieces: [(Str, Str); 2] = [("pieces/6", "plumless"), ("pieces/7", "buckeroo")]
  files = [
    ("x", "plumlessplumless"),
    ("y", "Dear Ann,buckeroobuckeroo"),
    ("z", letter),
    ("w", "Dear Ann,"),
  ]
  for (path, text) in more_pieces { write_file(path, text) }
  write_file("index", files.map(((name, text)) => line_for(name, text)).join(""))
  result = run_tool()

  var pieces_read = List<List<u8>>()
  for (path, text) in letter_and_twins.list() + more_pieces.list() {
    if not [path, path.cut_last('/').0].any(it => result.stderr.contains("left out \"{it}\"")) {
      pieces_read.push(copy text.bytes)
    }
  }

  var written = 0
  for folder in ["recovered", "candidates/1", "candidates/2", "candidates/3", "candidates/4"] {
    for (name, text) in files {
      contents = read_file("out/{folder}/{name}") else continue
      expect line_for(name, contents) == line_for(name, text)
      expect (folder == "recovered") == (all_that_fit(pieces_read, entry_for(text)).size == 1)
      written += 1
    }
  }

  if result.exit_code == 1 {
    expect written == 10 and result.stdout.count("at least 4 different contents fit\n") == 2
  }
}

test "whatever fails, each entry's name only ever holds contents that fit it" with scenarios {
  with_letter(() => expect_fitting_files(() => simulate(() => run_command("index pieces out"))))
}

test "a file whose rivals can't be read is recovered, and its line warns of that" with scenarios {
  with_letter(() => expect_fitting_files(() => {
    result = simulate(
      replay: "error(Disk.open, 8, failed(other)), error(Fs.stat_path, 6, failed(other))",
      () => run_command("index pieces out"),
    )

    expect result.stdout.contains("x: no other contents fit, but some pieces were left out\n")
    result
  }))
}

test "each entry of an index whose lines end in CR gets its verdict" with scenarios {
  listed = "# 1998\rcbf43926 9 digits.txt\r4f5344cd 2 two.txt\r98dfd283 5 lost.txt\r"
  with_pieces(listed, ["789", "12", "3456"], () => {
    stdout = """
      assembled   digits.txt: no other contents fit
                  in recovered/, from 3 pieces, with a chance-match risk of 1 in 710,000,000
      assembled   two.txt: no other contents fit
                  in recovered/, from 1 piece, with a chance-match risk of 1 in 4,200,000,000
      missing     lost.txt: no order of the pieces fits
      recovered 2 of 3 files

      """
    expect run_command("index pieces out") == CommandResult { exit_code: 1, stdout }
  })
}

test "CR, LF and CR LF each count once in a bad line's number" with scenarios {
  listed = "cbf43926 9 digits.txt\r\n\r4f5344cd 2 two.txt\n96ff1ef4 3 seven.txt\roops\n"
  with_pieces(listed, ["789", "12", "3456"], () => {
    stderr = "reassemble: line 5 of the index: expected a CRC-32 of 8 hex digits\n"
    expect run_command("index pieces out") == CommandResult { exit_code: 2, stderr }
  })
}

test "a spare copy, a candidate's pieces and a stray piece are left over" with scenarios {
  files = [
    ("index", "cbf53a1c 5 digits.txt\n4ddb0c25 8 word.txt\n303e1e24 13 bell\u{7}.txt\n"),
    ("pieces/k1", "12"),
    ("pieces/k2", "12"),
    ("pieces/m", "345"),
    ("pieces/box/z", "plumless"),
    ("pieces/y", "buckeroo"),
    ("pieces/Z", "stray bytes"),
    ("pieces/nothing", ""),
  ]
  with_files(files, () => {
    stdout = """
      assembled   digits.txt: no other contents fit
                  in recovered/, from 2 pieces, with a chance-match risk of 1 in 2,100,000,000
      ambiguous   word.txt: 2 different contents fit
                  in candidates/1/, from 1 piece, with a chance-match risk of 1 in 2,100,000,000
                  in candidates/2/, from 1 piece, with a chance-match risk of 1 in 2,100,000,000
      missing     bell\u{fffd}.txt: no order of the pieces fits
      left over   4 pieces
                    Z
                    box/z
                    k2
                    y
      recovered 1 of 3 files

      """
    expect run_command("--leftovers index pieces out") == CommandResult { exit_code: 1, stdout }
  })
}

test "the pieces of a file that couldn't be written are left over" with scenarios {
  with_pieces(line_for("a/b", "one") + line_for("a", "three"), ["one", "three"], () => {
    result = run_command("--leftovers index pieces out")
    expect result.exit_code == 3
    expect result.stdout.ends_with("left over   1 piece\n              1\nrecovered 1 of 2 files\n")
  })
}

pub const ann_and_bob: [(Str, Str); 6] = [
  ("index", "9f2a840f 12 1999/ann.jpg\nb1894213 13 1999/bob.jpg\n"),
  ("pieces/a", "-bob!"),
  ("pieces/b", "buckeroo"),
  ("pieces/c", "plumless"),
  ("pieces/d", "-ann"),
  ("checked/1999/ann.jpg", "plumless-ann"),
]

// Each file is a few of the parts, so files share pieces, repeat them and have rivals.
pub type SmallFile = List<Part> where it.size <= 3
pub data Listed { parts: SmallFile, is_confirmed: Bool, is_backed_up: Bool }
pub type Listing = List<Listed> where it.size <= 4

pub fn Listed.text(self) -> Text { @parts.map(part => part.text).join("") }

// The confirmed notes have more pieces than this work limit lets a scan keep the ends of.
fn with_too_much_text(text: [u8], scene: fn(Str)) {
  notes = List.filled_by(400, at => "note {at.zero_pad(3)}\n")
  with_pieces(line_for("diary", text) + line_for("notes", notes.join("")), notes, () => {
    write_file("checked/notes", notes.join(""))
    for at, piece in cut(text, 200) { write_file("pieces/more/{at}", piece) }
    scene("--work-limit 1000000 --confirmed checked index pieces")
  })
}

test "a text is found from ends that had to be read again" with scenarios {
  text = diary(1, 4000)
  with_too_much_text(text, arguments => {
    result = run_command("{arguments} out")
    expect result.exit_code == 0 and result.stderr == ""
    expect read_file_bytes("out/recovered/diary") == text
  })
}

test "a piece whose ends can't be read again is reported, and nothing is ruled out" with scenarios {
  with_too_much_text(diary(1, 4000), arguments => {
    result =
      simulate(replay: "error(Disk.open, 460, failed(other))", () => run_command("{arguments} out"))
    stdout = """
      unfinished  diary: the search needs more than its work limit
      confirmed   notes: it's made of 400 pieces
      recovered 1 of 2 files

      """
    stderr = "reassemble: couldn't reread \"pieces/more/8\": the system reported an error\n"
    expect result == CommandResult { exit_code: 3, stdout, stderr }
  })
}
