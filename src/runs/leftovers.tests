// Which pieces `--leftovers` lists.
import server/scenarios { CommandResult, run_command }
import /src/main { files_below, line_for, with_files, with_pieces }

test "a spare copy, a candidate's pieces and a stray piece are left over" with scenarios {
  files = [
    ("index", "cbf53a1c 5 digits.txt\n4ddb0c25 8 word.txt\n303e1e24 13 bell\u{7}.txt\n"),
    ("pieces/k1", "12"),
    ("pieces/k2", "12"),
    ("pieces/m", "345"),
    ("pieces/box/z", "plumless"),
    ("pieces/y", "buckeroo"),
    ("pieces/Z", "stray bytes"),
    ("pieces/nothing", ""),
  ]
  with_files(files, () => {
    stdout = """
      assembled   digits.txt: no other contents fit
                  in recovered/, from 2 pieces, with a chance-match risk of 1 in 2,100,000,000
      ambiguous   word.txt: 2 different contents fit
                  in candidates/1/, from 1 piece, with a chance-match risk of 1 in 2,100,000,000
                  in candidates/2/, from 1 piece, with a chance-match risk of 1 in 2,100,000,000
      missing     bell\u{fffd}.txt: no order of the pieces fits
      left over   4 pieces
                    Z
                    box/z
                    k2
                    y
      recovered 1 of 3 files

      """
    expect run_command("--leftovers index pieces out") == CommandResult { exit_code: 1, stdout }
  })
}

test "the pieces of a file that couldn't be written are left over" with scenarios {
  with_pieces(line_for("a/b", "one") + line_for("a", "three"), ["one", "three"], () => {
    result = run_command("--leftovers index pieces out")
    expect result.exit_code == 3
    expect result.stdout.ends_with("left over   1 piece\n              1\nrecovered 1 of 2 files\n")
  })
}

test "a file whose name is taken gets no risk, and its piece is left over" with scenarios {
  files = [
    ("index", "2c197c4e 14 notes/will.txt\n4c1b4ae4 8 notes\n95dab80c 4 ps.txt\n"),
    ("pieces/a", "Call Ann"),
    ("pieces/b", "P.S."),
    ("pieces/c", "I leave it all"),
  ]
  with_files(files, () => {
    stdout = """
      assembled   notes/will.txt: no other contents fit
                  in recovered/, from 1 piece, with a chance-match risk of 1 in 4,200,000,000
      assembled   notes: no other contents fit
                  not written
      assembled   ps.txt: no other contents fit
                  in recovered/, from 1 piece, with a chance-match risk of 1 in 4,200,000,000
      left over   1 piece
                    a
      recovered 2 of 3 files

      """
    stderr = "reassemble: couldn't write recovered/notes: another entry has taken that name\n"
    expect run_command("--leftovers index pieces out")
      == CommandResult { exit_code: 3, stdout, stderr }
    expect files_below("out")
      == [("recovered/notes/will.txt", "I leave it all"), ("recovered/ps.txt", "P.S.")]
  })
}

test "an index that lists nothing leaves every piece over" with scenarios {
  files = [
    ("index", "# nothing is listed\n"),
    ("pieces/a", "789"),
    ("pieces/b", "12"),
    ("pieces/c", "3456"),
  ]
  with_files(files, () => {
    stdout = """
      left over   3 pieces
                    a
                    b
                    c
      recovered 0 of 0 files

      """
    expect run_command("--leftovers index pieces out") == CommandResult { stdout }
  })
}
