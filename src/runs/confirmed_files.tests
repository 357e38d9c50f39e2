// Which pieces a confirmed file takes, and what that leaves for the other entries.
import server/scenarios { CommandResult, run_command, write_file }
import /src/main { Listing, SmallFile, ann_and_bob, files_below, line_for, with_files }
import /src/plain/tracing as plain_tracing
import /src/samples { as_bytes }

// Returns a report without its confirmed entries, or the lines that count them: the warnings of
// lookalikes, and the last.
fn lines_of_others(stdout: Str) -> List<Text> {
  var lines = List<Text>(), is_kept = true
  for line in stdout.lines() {
    if not line.starts_with(" ") {
      is_kept = not line.starts_with("confirmed") and not line.starts_with("recovered")
    }

    if is_kept and not line.contains("it may be another file: ") { lines.push(line) }
  }

  lines
}

test "a confirmed file takes its pieces, which settles another" with scenarios {
  with_files(ann_and_bob, () => {
    stdout = """
      confirmed   1999/ann.jpg: it's made of 2 pieces
                    c
                    d
      assembled   1999/bob.jpg: no other contents fit, with 2 pieces set aside
                  in recovered/, from 2 pieces, with a chance-match risk of 1 in 2,100,000,000
                    b
                    a
      left over   0 pieces
      recovered 2 of 2 files

      """
    expect run_command("-v --confirmed checked --leftovers index pieces out")
      == CommandResult { stdout }
    expect files_below("out") == [("recovered/1999/bob.jpg", "buckeroo-bob!")]
  })
}

test "a confirmed file takes the longest first piece that leads anywhere" with scenarios {
  files = [
    ("index", "312a6aa6 7 letters.txt\n"),
    ("pieces/p1", "abc"),
    ("pieces/p2", "defg"),
    ("pieces/p3", "abcdef"),
    ("pieces/p4", "fg"),
    ("pieces/p5", "e"),
    ("pieces/p6", "abcd"),
    ("checked/letters.txt", "abcdefg"),
  ]
  with_files(files, () => {
    stdout = """
      confirmed   letters.txt: it's made of 3 pieces
                    p6
                    p5
                    p4
      left over   3 pieces
                    p1
                    p2
                    p3
      recovered 1 of 1 file

      """
    expect run_command("-v --confirmed checked --leftovers index pieces out")
      == CommandResult { stdout }
  })
}

test "a confirmed file may take the pieces of a smaller file that it contains" with scenarios {
  files = [
    ("index", "8b56943d 12 one.txt\n5614e977 24 book.txt\n"),
    ("pieces/a", "Chapter one."),
    ("pieces/b", "Chapter two."),
    ("pieces/c", "Chapter o"),
    ("pieces/d", "ne.Chapte"),
    ("pieces/e", "r two."),
    ("checked/book.txt", "Chapter one.Chapter two."),
  ]
  with_files(files, () => {
    stdout = """
      missing     one.txt: no order of the pieces fits, with 2 pieces set aside
      confirmed   book.txt: it's made of 2 pieces
      left over   3 pieces
                    c
                    d
                    e
      recovered 1 of 2 files

      """
    expect run_command("--confirmed checked --leftovers index pieces out")
      == CommandResult { exit_code: 1, stdout }
  })
}

test "confirmed files that start alike each get their own pieces" with scenarios {
  files = [
    ("index", "f29e5a7d 92 a.jpg\n647fe992 99 b.jpg\n04858426 86 c.jpg\n"),
    ("pieces/a2", "ach"),
    ("pieces/b2", " the boat at dawn"),
    ("pieces/c2", "1999: Bob asleep"),
  ]
  after_header = [
    ("pieces/a1", "1999: Ann on the be"),
    ("pieces/b1", "1999: Ann on"),
    ("pieces/c1", ""),
    ("pieces/x", "1999: Ann on the boat"),
    ("checked/a.jpg", "1999: Ann on the beach"),
    ("checked/b.jpg", "1999: Ann on the boat at dawn"),
    ("checked/c.jpg", "1999: Bob asleep"),
  ]
  header = "Taken with the family camera, at its usual settings, in the summer of "
  with_files(files, () => {
    for (path, text) in after_header { write_file(path, header + text) }
    stdout = """
      confirmed   a.jpg: it's made of 2 pieces
                    a1
                    a2
      confirmed   b.jpg: it's made of 2 pieces
                    b1
                    b2
      confirmed   c.jpg: it's made of 2 pieces
                    c1
                    c2
      left over   1 piece
                    x
      recovered 3 of 3 files

      """
    expect run_command("-v --confirmed checked --leftovers index pieces out")
      == CommandResult { stdout }
  })
}

test "a confirmed file that no order makes is recovered, and takes no piece" with scenarios {
  files = [
    (
      "index",
      "2c197c4e 14 will.txt\nec74118b 4 echo.txt\n00000000 0 empty\nc494c26a 11 note.txt\n",
    ),
    ("pieces/a", "I leave"),
    ("pieces/b", " now"),
    ("pieces/c", "ho"),
    ("checked/will.txt", "I leave it all"),
    ("checked/echo.txt", "hoho"),
    ("checked/empty", ""),
    ("checked/Thumbs.db", "junk"),
  ]
  with_files(files, () => {
    stdout = """
      confirmed   will.txt: no order of the pieces makes it
      confirmed   echo.txt: no order of the pieces makes it
      confirmed   empty: it's made of 0 pieces
      assembled   note.txt: no other contents fit
                  in recovered/, from 2 pieces, with a chance-match risk of 1 in 2,100,000,000
      left over   1 piece
                    c
      recovered 4 of 4 files

      """
    expect run_command("--confirmed checked --leftovers index pieces out")
      == CommandResult { stdout }
  })
}

test "with no work, a confirmed file is still recovered" with scenarios {
  with_files(ann_and_bob, () => {
    stdout = """
      confirmed   1999/ann.jpg: finding its pieces needs more than the work limit
      unfinished  1999/bob.jpg: the search needs more than its work limit
      left over   4 pieces
                    a
                    b
                    c
                    d
      recovered 1 of 2 files

      """
    expect run_command("--work-limit 0 --confirmed checked --leftovers index pieces out")
      == CommandResult { exit_code: 1, stdout }
  })
}

test "each use sets aside one copy, and lines that rule contents out count them" with scenarios {
  files = [
    ("index", "7bdcd733 7 b.doc\n62585fa7 13 a.doc\n8ef86567 16 c.doc\nadf9842d 5 d.doc\n"),
    ("pieces/h", "HEAD"),
    ("pieces/f1", "FOOTER!"),
    ("pieces/f2", "FOOTER!"),
    ("pieces/a", "aa"),
    ("pieces/b", "bbb"),
    ("pieces/c", "ccccccccc"),
    ("pieces/d", "d"),
    ("checked/a.doc", "HEADaaFOOTER!"),
    ("checked/d.doc", "HEADd"),
  ]
  with_files(files, () => {
    stdout = """
      missing     b.doc: no order of the pieces fits, with 4 pieces set aside
      confirmed   a.doc: it's made of 3 pieces
                    h
                    a
                    f1
      assembled   c.doc: no other contents fit, with 4 pieces set aside
                  in recovered/, from 2 pieces, with a chance-match risk of 1 in 2,100,000,000
                    c
                    f2
      confirmed   d.doc: it's made of 2 pieces
                    h
                    d
      left over   1 piece
                    b
      recovered 3 of 4 files

      """
    expect run_command("-v --confirmed checked --leftovers index pieces out")
      == CommandResult { exit_code: 1, stdout }
  })
}

test "the other entries end as if the confirmed lines and their pieces were removed by hand" (
  listing: Listing,
  strays: SmallFile,
) with scenarios {
  parts = listing.filter(file => file.is_backed_up).flat_map(file => file.parts) + strays
  contents = as_bytes(parts.map(part => part.text))
  with_files([("checked/Thumbs.db", "junk"), ("pieces/nil", ""), ("fewer/nil", "")], () => {
    var every_line = "", other_lines = "", kept = List.filled_by(contents.size, at => at)
    for number, file in listing {
      every_line.add(line_for("{number}", file.text()))
      if not file.is_confirmed {
        other_lines.add(line_for("{number}", file.text()))
        continue
      }

      write_file("checked/{number}", file.text())
      for piece in plain_tracing.best_way(file.text(), contents) else [] {
        if kept.find_where(at => contents[at] == piece) is some(first) { _ = kept.remove(first) }
      }
    }

    write_file("index", every_line)
    write_file("shorter", other_lines)

    // Their names sort as their positions do.
    for at, piece in contents { write_file("pieces/{at.zero_pad(2)}", piece) }
    for at in kept { write_file("fewer/{at.zero_pad(2)}", contents[at]) }

    result = run_command("-v --leftovers --confirmed checked index pieces out")
    by_hand = run_command("-v --leftovers shorter fewer by_hand")
    note = ", with {(contents.size - kept.size).with_noun("piece", "pieces")} set aside"
    expect lines_of_others(result.stdout.replace(note, "")) == lines_of_others(by_hand.stdout)
    expect result.exit_code == by_hand.exit_code and result.stderr == ""
    expect files_below("out") == files_below("by_hand")
  })
}

test "whatever fails, confirmed files are unchanged, and only their own pieces are set aside"
    with scenarios {
  with_files(ann_and_bob, () => {
    result = simulate(() => run_command("-v --confirmed checked index pieces out"))
    expect files_below("checked") == [("1999/ann.jpg", "plumless-ann")]
    expect not result.stdout.contains("no order of the pieces makes it\n")
    if result.stdout.contains("ann.jpg") { expect result.stdout.starts_with("confirmed") }
    if result.exit_code == 0 or result.stdout.contains("set aside") {
      expect result.stdout.contains("it's made of 2 pieces\n              c\n              d\n")
      expect result.stdout.contains(", with 2 pieces set aside")
    }
  })
}
