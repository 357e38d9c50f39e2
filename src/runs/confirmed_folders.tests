// Which confirmed folders refuse a run, and how several count as one.
import server/scenarios { CommandResult, run_command, write_file }
import /src/main { SmallFile, ann_and_bob, expect_no_folder, files_below, line_for, with_files }

fn expect_refusal(folders: Str, out: Str, message: Str) {
  options = folders.words().map(folder => "--confirmed {folder}").join(" ")
  expect run_command("{options} index pieces {out}")
    == CommandResult { exit_code: 2, stderr: "reassemble: {message}\n" }
  expect_no_folder(out)
}

// The folders that a generated run may confirm. One lies inside another.
table Folder | path: Str {
  kept       | "kept"
  inner      | "kept/more"
  other      | "other"
}

type Folders = List<Folder> where it.size <= 4

// A reversed copy has its file's pieces from last to first, so it's usually damaged.
data Copied { parts: SmallFile, folders: Folders, reversed_in: Folder? }
type Copies = List<Copied> where it.size <= 4

test "a run with a wrong confirmed file or folder doesn't start" with scenarios {
  with_files(ann_and_bob, () => {
    write_file("wrong/1999/ann.jpg", "plumless-ann")
    write_file("wrong/1999/bob.jpg", "-bob!buckeroo")
    write_file("pieces/checked/1999/ann.jpg", "plumless-ann")
    (folder, out, message) = each(
      (
        "wrong",
        "out",
        "can't confirm 1999/bob.jpg in wrong: it doesn't have the size and checksum that the index lists",
      ),
      (
        "pieces/checked",
        "out",
        "can't use pieces/checked: the folder of confirmed files can't be inside the folder of pieces",
      ),
      (
        "checked",
        "checked/out",
        "can't use checked: the output folder can't be inside the folder of confirmed files",
      ),
      ("nothing", "out", `"nothing": no such file or folder`),
    )
    expect_refusal(folder, out, message)
  })
}

test "one bad folder refuses the run, however good the others are" with scenarios {
  files = [
    ("index", "cbf43926 9 digits.txt\n"),
    ("pieces/a", "789"),
    ("pieces/b", "12"),
    ("pieces/c", "3456"),
    ("laptop/digits.txt", "123456789"),
    ("usbstick/digits.txt", "123456780"),
    ("desktop/digits.txt", "123456789"),
    ("checked/digits.txt", "123456789"),
    ("monday/digits.txt", "123456789"),
    ("tuesday/Thumbs.db", "x"),
    ("friday/Thumbs.db", "x"),
  ]
  damaged = "it doesn't have the size and checksum that the index lists"
  holds_output = "the output folder can't be inside the folder of confirmed files"
  with_files(files, () => {
    (folders, out, message) = each(
      ("laptop usbstick desktop", "out", "can't confirm digits.txt in usbstick: {damaged}"),
      ("laptop ./usbstick/ usbstick", "out", "can't confirm digits.txt in ./usbstick/: {damaged}"),
      ("mistyped checked", "out", `"mistyped": no such file or folder`),
      ("usbstick mistyped", "out", `"mistyped": no such file or folder`),
      ("monday tuesday friday", "tuesday/out", "can't use tuesday: {holds_output}"),
    )
    expect_refusal(folders, out, message)
  })
}

test "different contents that fit one entry are ambiguous, and neither is taken" with scenarios {
  with_files(ann_and_bob, () => {
    expect run_command("index pieces first").exit_code == 1
    write_file("copy/1999/ann.jpg", "plumless-ann")
    write_file("rival/1999/ann.jpg", "buckeroo-ann")
    (folders, named) = each(
      ("checked rival", "checked and rival"),
      ("rival checked", "rival and checked"),
      ("checked copy rival", "checked and rival"),
      ("first/candidates/1 first/candidates/2", "first/candidates/1 and first/candidates/2"),
    )
    reason = "it's ambiguous, since {named} have different contents that fit"
    expect_refusal(folders, "out", "can't confirm 1999/ann.jpg: {reason}")
  })
}

test "a run goes on from an earlier one's recovered files, and from those checked" with scenarios {
  files = [
    ("index", "9f2a840f 12 ann.jpg\nb1894213 13 bob.jpg\nbf4c4c1b 27 notes/will.txt\n"),
    ("pieces/a", "-bob!"),
    ("pieces/b", "buckeroo"),
    ("pieces/c", "plumless"),
    ("pieces/d", "-ann"),
    ("pieces/e", " to you both."),
    ("pieces/f", "I leave it all"),
    ("checked/ann.jpg", "plumless-ann"),
  ]
  with_files(files, () => {
    first = """
      ambiguous   ann.jpg: 2 different contents fit
                  in candidates/1/, from 2 pieces, with a chance-match risk of 1 in 1,000,000,000
                  in candidates/2/, from 2 pieces, with a chance-match risk of 1 in 1,000,000,000
      ambiguous   bob.jpg: 2 different contents fit
                  in candidates/1/, from 2 pieces, with a chance-match risk of 1 in 850,000,000
                  in candidates/2/, from 2 pieces, with a chance-match risk of 1 in 850,000,000
      assembled   notes/will.txt: no other contents fit
                  in recovered/, from 2 pieces, with a chance-match risk of 1 in 2,100,000,000
      recovered 1 of 3 files

      """
    expect run_command("index pieces first") == CommandResult { exit_code: 1, stdout: first }

    second = """
      confirmed   ann.jpg: it's made of 2 pieces
      assembled   bob.jpg: no other contents fit, with 4 pieces set aside
                  in recovered/, from 2 pieces, with a chance-match risk of 1 in 2,100,000,000
      confirmed   notes/will.txt: it's made of 2 pieces
      left over   0 pieces
      recovered 3 of 3 files

      """
    folders = "--confirmed first/recovered --confirmed checked"
    expect run_command("{folders} --leftovers index pieces second")
      == CommandResult { stdout: second }
    expect files_below("second") == [("recovered/bob.jpg", "buckeroo-bob!")]
  })
}

test "a file that's in two folders gets one line, and takes its pieces once" with scenarios {
  files = [
    ("index", "fe17c095 15 one.txt\nc8b1958c 17 two.txt\n95dab80c 4 three.txt\n"),
    ("pieces/a", "Dear all, "),
    ("pieces/b", "Dear all, "),
    ("pieces/c", "hello"),
    ("pieces/d", "goodbye"),
    ("pieces/e", "P.S."),
    ("monday/one.txt", "Dear all, hello"),
    ("monday/three.txt", "P.S."),
    ("tuesday/one.txt", "Dear all, hello"),
  ]
  with_files(files, () => {
    stdout = """
      confirmed   one.txt: it's made of 2 pieces
                    a
                    c
      assembled   two.txt: no other contents fit, with 3 pieces set aside
                  in recovered/, from 2 pieces, with a chance-match risk of 1 in 2,100,000,000
                    b
                    d
      confirmed   three.txt: it's made of 1 piece
                    e
      left over   0 pieces
      recovered 3 of 3 files

      """
    expect run_command("-v --confirmed monday --confirmed tuesday --leftovers index pieces out")
      == CommandResult { stdout }
  })
}

test "a folder may be given twice, or lie inside another" with scenarios {
  files = [
    ("index", "4dbabb82 4 a.txt\n4dbabb82 4 b.txt\na828f0a1 5 c.txt\n"),
    ("pieces/p1", "copy"),
    ("pieces/p2", "copy"),
    ("pieces/p3", "copy"),
    ("kept/b.txt", "copy"),
    ("kept/more/a.txt", "copy"),
  ]
  with_files(files, () => {
    stdout = """
      confirmed   a.txt: it's made of 1 piece
      confirmed   b.txt: it's made of 1 piece
      missing     c.txt: no order of the pieces fits, with 2 pieces set aside
      left over   1 piece
                    p3
      recovered 2 of 3 files

      """
    folders = "--confirmed kept --confirmed kept/more --confirmed ./kept"
    expect run_command("{folders} --leftovers index pieces out")
      == CommandResult { exit_code: 1, stdout }
  })
}

test "several folders do what one would, if their files were gathered into it" (
  copies: Copies,
  given: Folders,
  strays: SmallFile,
) with scenarios {
  empty_folders = ["kept/more/nil", "other/nil", "gathered/nil", "pieces/nil"]
  with_files(empty_folders.map(path => (path, "")), () => {
    var lines = "", is_refused = false
    for number, file in copies {
      text = file.parts.map(part => part.text).join("")
      reversed = file.parts.reversed().map(part => part.text).join("")
      lines.add(line_for("{number}", text))

      var gathered = Set<Text>()
      for folder in file.folders {
        contents = if file.reversed_in == folder { reversed } else { text }
        write_file("{folder.path}/{number}", contents)
        if given.has(folder) {
          write_file("gathered/{number}", contents)
          gathered.add(contents)
        }
      }

      if gathered.size > 1 { is_refused = true }
    }

    write_file("index", lines)

    // Each piece has a spare, which a file that counted twice would take.
    for at, part in copies.flat_map(file => file.parts) + strays {
      for name in ["{at}", "{at}-spare"] { write_file("pieces/{name}", part.text) }
    }

    folders = given.map(folder => "--confirmed {folder.path} ").join("")
    options = "-v --leftovers --work-limit 100000 index pieces"
    result = run_command("{folders}{options} out")
    if is_refused {
      expect result.exit_code == 2 and result.stdout == ""
      expect_no_folder("out")
      return
    }

    by_hand = run_command("--confirmed gathered {options} by_hand")
    expect (result.exit_code, result.stdout) == (by_hand.exit_code, by_hand.stdout)
    expect files_below("out") == files_below("by_hand")
  })
}

test "whatever fails, no folder is changed or passed over, and a file counts once" with scenarios {
  with_files(ann_and_bob, () => {
    second = each("plumless-ann", "buckeroo-ann", "plumless-Ann")
    write_file("second/1999/ann.jpg", second)
    write_file("pieces/spare", "-ann")
    folders = "--confirmed checked --confirmed second"
    result = simulate(() => run_command("{folders} index pieces out"))
    expect files_below("checked") == [("1999/ann.jpg", "plumless-ann")]
    expect files_below("second") == [("1999/ann.jpg", second)]
    if second != "plumless-ann" {
      expect result.exit_code != 0 and result.stdout == ""
      expect_no_folder("out")
    } else if result.exit_code == 0 or result.stdout.contains("set aside") {
      expect result.stdout.contains(", with 2 pieces set aside")
    }
  })
}
