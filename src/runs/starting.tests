// What a run needs of INDEX, PIECES and OUT before it starts.
import tasks
import server/scenarios { CommandResult, read_file, run_command, write_file }
import /src/main { expect_no_folder, files_below, letter, with_letter, with_pieces }

test "a run that can't start says why" with scenarios {
  with_letter(() => {
    (arguments, message) = each(
      ("nothing pieces out", `"nothing": no such file or folder`),
      ("index nothing out", `"nothing": no such file or folder`),
      ("pieces/2 pieces out", "line 1 of the index: expected a CRC-32 of 8 hex digits"),
      ("index pieces pieces/out", "the output folder can't be inside the folder of pieces"),
      ("index pieces/box pieces", "the output folder has to be new or empty"),
    )
    expect run_command(arguments)
      == CommandResult { exit_code: 2, stderr: "reassemble: {message}\n" }
  })
}

test "an index may have a byte-order mark, comments, blanks and a name with ./" with scenarios {
  listed = "\u{feff}# Dad's disk\n\n  CBF43926\t9\t./letters/to ann.txt"
  with_pieces(listed, ["789", "12", "3456"], () => {
    stdout = """
      assembled   letters/to ann.txt: no other contents fit
                  in recovered/, from 3 pieces, with a chance-match risk of 1 in 710,000,000
      recovered 1 of 1 file

      """
    expect run_command("index pieces out") == CommandResult { stdout }
    expect files_below("out") == [("recovered/letters/to ann.txt", "123456789")]
  })
}

test "a repeated or unsafe name refuses the whole index, and no output is made" with scenarios {
  (name, message) = each(
    ("./digits.txt", "this name is already listed"),
    ("../../pieces/a", "a name has to be a relative path, with no empty, . or .. part"),
  )
  with_pieces("cbf43926 9 digits.txt\n4f5344cd 2 {name}\n", ["789", "12", "3456"], () => {
    stderr = "reassemble: line 2 of the index: {message}\n"
    expect run_command("index pieces out") == CommandResult { exit_code: 2, stderr }
    expect_no_folder("out")
  })
}

test "each entry of an index whose lines end in CR gets its verdict" with scenarios {
  listed = "# 1998\rcbf43926 9 digits.txt\r4f5344cd 2 two.txt\r98dfd283 5 lost.txt\r"
  with_pieces(listed, ["789", "12", "3456"], () => {
    stdout = """
      assembled   digits.txt: no other contents fit
                  in recovered/, from 3 pieces, with a chance-match risk of 1 in 710,000,000
      assembled   two.txt: no other contents fit
                  in recovered/, from 1 piece, with a chance-match risk of 1 in 4,200,000,000
      missing     lost.txt: no order of the pieces fits
      recovered 2 of 3 files

      """
    expect run_command("index pieces out") == CommandResult { exit_code: 1, stdout }
  })
}

test "CR, LF and CR LF each count once in a bad line's number" with scenarios {
  listed = "cbf43926 9 digits.txt\r\n\r4f5344cd 2 two.txt\n96ff1ef4 3 seven.txt\roops\n"
  with_pieces(listed, ["789", "12", "3456"], () => {
    stderr = "reassemble: line 5 of the index: expected a CRC-32 of 8 hex digits\n"
    expect run_command("index pieces out") == CommandResult { exit_code: 2, stderr }
  })
}

test "an output that holds only a hidden file is refused, and left as it was" with scenarios {
  with_pieces("cbf43926 9 digits.txt\n", ["789", "12", "3456"], () => {
    write_file("out/.keep", "mine")
    stderr = "reassemble: the output folder has to be new or empty\n"
    expect run_command("index pieces out") == CommandResult { exit_code: 2, stderr }
    expect files_below("out") == [(".keep", "mine")]
  })
}

test "of two runs into one folder at once, just one goes ahead" with scenarios {
  with_letter(() => {
    results = simulate(only: [], () => tasks.map([1, 2], _ => run_command("index pieces out")))
    expect results.map(result => result.exit_code).sorted() == [0, 2]
    expect read_file("out/recovered/letters/to ann.txt") == letter
  })
}
