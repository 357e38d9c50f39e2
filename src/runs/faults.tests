// What still holds when a piece can't be read, a file can't be written or the power fails.
import server/scenarios { CommandResult, read_file, read_file_bytes, run_command, write_file }
import /src/main { letter, letter_and_twins, line_for, with_letter, with_pieces }
import /src/samples { all_that_fit, as_bytes, cut, diary, entry_for }

// Expects each entry's name to only hold contents that fit it, and to be in recovered/ just if the
// pieces that were read make no others.
fn expect_fitting_files(run_tool: fn() -> CommandResult) {
  // Each of the first two files has four candidates, and there are more drafts than writers.
  more_pieces: [(Str, Str); 2] = [("pieces/6", "plumless"), ("pieces/7", "buckeroo")]
  files = [
    ("x", "plumlessplumless"),
    ("y", "Dear Ann,buckeroobuckeroo"),
    ("z", letter),
    ("w", "Dear Ann,"),
  ]
  for (path, text) in more_pieces { write_file(path, text) }
  write_file("index", files.map(((name, text)) => line_for(name, text)).join(""))
  result = run_tool()

  var pieces_read = List<List<u8>>()
  for (path, text) in letter_and_twins.list() + more_pieces.list() {
    if not [path, path.cut_last('/').0].any(it => result.stderr.contains("left out \"{it}\"")) {
      pieces_read.push(copy text.bytes)
    }
  }

  var written = 0
  for folder in ["recovered", "candidates/1", "candidates/2", "candidates/3", "candidates/4"] {
    for (name, text) in files {
      contents = read_file("out/{folder}/{name}") else continue
      expect line_for(name, contents) == line_for(name, text)
      expect (folder == "recovered") == (all_that_fit(pieces_read, entry_for(text)).size == 1)
      written += 1
    }
  }

  if result.exit_code == 1 {
    expect written == 10 and result.stdout.count("at least 4 different contents fit\n") == 2
  }
}

// The confirmed notes have more pieces than this work limit lets a scan keep the ends of.
fn with_too_much_text(text: [u8], scene: fn(Str)) {
  notes = List.filled_by(400, at => "note {at.zero_pad(3)}\n")
  with_pieces(line_for("diary", text) + line_for("notes", notes.join("")), notes, () => {
    write_file("checked/notes", notes.join(""))
    for at, piece in cut(text, 200) { write_file("pieces/more/{at}", piece) }
    scene("--work-limit 1000000 --confirmed checked index pieces")
  })
}

test "whatever fails, a line that rules contents out is true of all the pieces" with scenarios {
  with_letter(() => {
    files = [("letter", letter), ("twin", "plumless"), ("lost", "gone")]
    write_file("index", files.map(((name, text)) => line_for(name, text)).join(""))
    result = simulate(() => run_command("index pieces out"))
    for (name, text) in files {
      fitting = all_that_fit(as_bytes(letter_and_twins.map(piece => piece.1)), entry_for(text)).size
      for count, words in [
        "no order of the pieces fits",
        "no other contents fit",
        "2 different contents fit",
      ] {
        is_said = result.stdout.contains("{name}: {words}\n")
        if is_said or result.exit_code == 1 { expect is_said == (count == fitting) }
      }
    }
  })
}

test "a file whose rivals can't be read is recovered, and its line warns of that" with scenarios {
  with_letter(() => expect_fitting_files(() => {
    result = simulate(
      replay: "error(Disk.open, 8, failed(other)), error(Fs.stat_path, 6, failed(other))",
      () => run_command("index pieces out"),
    )

    expect result.stdout.contains("x: no other contents fit, but some pieces were left out\n")
    result
  }))
}

test "a text is found from ends that had to be read again" with scenarios {
  text = diary(1, 4000)
  with_too_much_text(text, arguments => {
    result = run_command("{arguments} out")
    expect result.exit_code == 0 and result.stderr == ""
    expect read_file_bytes("out/recovered/diary") == text
  })
}

test "a piece whose ends can't be read again is reported, and nothing is ruled out" with scenarios {
  with_too_much_text(diary(1, 4000), arguments => {
    result =
      simulate(replay: "error(Disk.open, 460, failed(other))", () => run_command("{arguments} out"))
    stdout = """
      unfinished  diary: the search needs more than its work limit
      confirmed   notes: it's made of 400 pieces
      recovered 1 of 2 files

      """
    stderr = "reassemble: couldn't reread \"pieces/more/8\": the system reported an error\n"
    expect result == CommandResult { exit_code: 3, stdout, stderr }
  })
}

test "a file that can't be written doesn't stop the others" with scenarios {
  with_letter(() => {
    write_file("index", ["a/b", "a", "c"].map(name => line_for(name, letter)).join(""))
    result = run_command("index pieces out")
    expect result.exit_code == 3 and result.stdout.ends_with("recovered 2 of 3 files\n")
    expect result.stderr
      == "reassemble: couldn't write recovered/a: another entry has taken that name\n"
    expect read_file("out/recovered/c") == letter
    expect result.stdout.contains("not written\nassembled   c: ")
    expect result.stdout.count("it may be another file: 3 entries") == 2
  })
}

test "whatever fails, a file is whole or absent, and the pieces are unchanged" with scenarios {
  with_letter(() => {
    result = simulate(() => run_command("index pieces out"))
    written = read_file("out/recovered/letters/to ann.txt")
    expect written == letter or (written is none and result.exit_code != 0)
    for (path, text) in letter_and_twins { expect read_file(path) == text }
  })
}

test "several files are written at once, and any that's reported as recovered is whole"
    with scenarios {
  with_letter(() => {
    files = [
      ("a/1", letter),
      ("a/2", "Dear Ann,"),
      ("b/3", " the key is"),
      ("4", "Dear Ann, the key is"),
    ]
    write_file("index", files.map(((name, text)) => line_for(name, text)).join(""))
    result = simulate(() => run_command("index pieces out"))
    for (name, text) in files {
      written = read_file("out/recovered/{name}")
      is_reported = result.stdout.replace(", but some pieces were left out", "")
        .contains("{name}: no other contents fit\n            in recovered/")
      expect written == text or (written is none and not is_reported and result.exit_code != 0)
    }
  })
}

test "whatever fails, each entry's name only ever holds contents that fit it" with scenarios {
  with_letter(() => expect_fitting_files(() => simulate(() => run_command("index pieces out"))))
}

test "whichever change to the disk fails, each reported file survives a power cut" with scenarios {
  with_letter(() => {
    names =
      each(["a/1", "a/2"], ["1", "2"], ["a/b/c/1", "a/b/c/2"], ["a/b/1", "a/c/2"], ["a/b/1", "a/2"])
    write_file("index", names.map(name => line_for(name, letter)).join(""))
    failing = each(1..=30)  // A run makes fewer changes than that.
    scenarios.main_host()
      .edit_disk(disk => { disk.failing_changes = [disk.changes_tried + failing] })

    result = run_command("index pieces out")
    scenarios.power_loss()
    if failing == 30 { expect result.exit_code == 0 }
    for name in names {
      is_reported =
        result.stdout.contains("{name}: no other contents fit\n            in recovered/")
      if is_reported or result.exit_code == 0 { expect read_file("out/recovered/{name}") == letter }
    }
  })
}
