// The warning that a recovered file has another entry's size and checksum.
import server/scenarios { CommandResult, read_file, run_command, write_file }
import /src/main { Listed, Listing, files_below, line_for, with_files, with_pieces }
import /src/samples { entry_for }

const two_archives = "4ddb0c25 8 a.gz\n4ddb0c25 8 b.gz\n"

test "a lost file that gets another's contents comes with a warning" with scenarios {
  with_pieces(two_archives, ["plumless"], () => {
    stdout = """
      assembled   a.gz: no other contents fit
                  in recovered/, from 1 piece, with a chance-match risk of 1 in 4,200,000,000
                  it may be another file: 2 entries have this size and checksum
      assembled   b.gz: no other contents fit
                  in recovered/, from 1 piece, with a chance-match risk of 1 in 4,200,000,000
                  it may be another file: 2 entries have this size and checksum
      recovered 2 of 2 files

      """
    expect run_command("index pieces out") == CommandResult { stdout }
    expect files_below("out") == [("recovered/a.gz", "plumless"), ("recovered/b.gz", "plumless")]
  })
}

test "a file in too many pieces that gets another's contents comes with a warning" with scenarios {
  contents = "plumless b u c k e r o o a d f g h i j n q t v w x y z".words().map(it => "{it}")
  with_pieces(two_archives, contents, () => {
    stdout = """
      probable    a.gz: it fits, but not every other order was tried
                  in recovered/, from 1 piece, with a chance-match risk of 1 in 4,200,000,000
                  it may be another file: 2 entries have this size and checksum
      probable    b.gz: it fits, but not every other order was tried
                  in recovered/, from 1 piece, with a chance-match risk of 1 in 4,200,000,000
                  it may be another file: 2 entries have this size and checksum
      recovered 2 of 2 files

      """
    expect run_command("index pieces out") == CommandResult { stdout }
    expect files_below("out") == [("recovered/a.gz", "plumless"), ("recovered/b.gz", "plumless")]
  })
}

test "the warning comes before the pieces, and needs bytes, the size and the checksum"
    with scenarios {
  listed = """
    2c197c4e 14 will.txt
    00000000 0 empty
    2c197c4e 14 old/will.txt
    95dab80c 4 note.txt
    5782501d 4 word.txt
    00000000 0 blank
    2c197c4e 14 copy.txt
    95dab80c 3 short.txt

    """
  files = [
    ("index", listed[..]),
    ("pieces/a", "l"),
    ("pieces/b", "I leave it al"),
    ("pieces/c", "P.S."),
    ("pieces/d", "love"),
  ]
  with_files(files, () => {
    stdout = """
      assembled   will.txt: no other contents fit
                  in recovered/, from 2 pieces, with a chance-match risk of 1 in 2,100,000,000
                  it may be another file: 3 entries have this size and checksum
                    b
                    a
      assembled   empty: no other contents fit
                  in recovered/, from 0 pieces, with a chance-match risk of 1 in 4,200,000,000
      assembled   old/will.txt: no other contents fit
                  in recovered/, from 2 pieces, with a chance-match risk of 1 in 2,100,000,000
                  it may be another file: 3 entries have this size and checksum
                    b
                    a
      assembled   note.txt: no other contents fit
                  in recovered/, from 1 piece, with a chance-match risk of 1 in 2,100,000,000
                    c
      assembled   word.txt: no other contents fit
                  in recovered/, from 1 piece, with a chance-match risk of 1 in 2,100,000,000
                    d
      assembled   blank: no other contents fit
                  in recovered/, from 0 pieces, with a chance-match risk of 1 in 4,200,000,000
      assembled   copy.txt: no other contents fit
                  in recovered/, from 2 pieces, with a chance-match risk of 1 in 2,100,000,000
                  it may be another file: 3 entries have this size and checksum
                    b
                    a
      missing     short.txt: no order of the pieces fits
      recovered 7 of 8 files

      """
    expect run_command("-v index pieces out") == CommandResult { exit_code: 1, stdout }
  })
}

test "a confirmed entry counts toward the warning, but doesn't get it" with scenarios {
  with_pieces(two_archives, ["plumless", "plumless"], () => {
    write_file("checked/a.gz", "plumless")
    stdout = """
      confirmed   a.gz: it's made of 1 piece
      assembled   b.gz: no other contents fit, with 1 piece set aside
                  in recovered/, from 1 piece, with a chance-match risk of 1 in 4,200,000,000
                  it may be another file: 2 entries have this size and checksum
      left over   0 pieces
      recovered 2 of 2 files

      """
    expect run_command("--confirmed checked --leftovers index pieces out")
      == CommandResult { stdout }
  })
}

test "candidates and missing files get no warning" with scenarios {
  listed = two_archives + "404584aa 4 c.txt\n404584aa 4 d.txt\n"
  with_pieces(listed, ["plumless", "buckeroo"], () => {
    stdout = """
      ambiguous   a.gz: 2 different contents fit
                  in candidates/1/, from 1 piece, with a chance-match risk of 1 in 2,100,000,000
                  in candidates/2/, from 1 piece, with a chance-match risk of 1 in 2,100,000,000
      ambiguous   b.gz: 2 different contents fit
                  in candidates/1/, from 1 piece, with a chance-match risk of 1 in 2,100,000,000
                  in candidates/2/, from 1 piece, with a chance-match risk of 1 in 2,100,000,000
      missing     c.txt: no order of the pieces fits
      missing     d.txt: no order of the pieces fits
      recovered 0 of 4 files

      """
    expect run_command("index pieces out") == CommandResult { exit_code: 1, stdout }
  })
}

test "just the recovered files that have bytes and a lookalike in the index are warned of" (
  listing: Listing,
  repeats: u8,
) with scenarios {
  files =
    listing + listing.first_items(Int(repeats) % 4).map(it => Listed { ..it, is_confirmed: false })
  with_files([("checked/Thumbs.db", "junk"), ("pieces/nil", "")], () => {
    var lines = ""
    for number, file in files {
      lines.add(line_for("{number}", file.text()))
      if file.is_confirmed { write_file("checked/{number}", file.text()) }
      if not file.is_backed_up { continue }
      for at, part in file.parts { write_file("pieces/{number}-{at}", part.text) }
    }

    write_file("index", lines)
    printed =
      run_command("-v --work-limit 100000 --confirmed checked index pieces out").stdout.lines()
    var warnings = 0
    for number in 0..files.size {
      written = read_file("out/recovered/{number}") else continue
      count = files.count(other => entry_for(other.text()) == entry_for(written))
      if written.is_empty() or count == 1 { continue }

      verdict_at =
        printed.find_where(line => line.contains(" {number}: ")) else panic("it's listed")
      expect printed[verdict_at + 2]
        == "            it may be another file: {count} entries have this size and checksum"
      warnings += 1
    }

    expect printed.count(line => line.contains("another file")) == warnings
  })
}
