// Each verdict, with its line, its risk, its pieces and the folder that its files go in.
import server/scenarios { CommandResult, read_file, read_file_bytes, run_command, write_file }
import /src/main { binary_pieces, letter, line_for, with_files, with_letter, with_pieces }
import /src/samples { Parts, cut, diary }

// Replaces the index, and adds the pieces of these files.
fn add_files(files: [(Str, List<u8>)], piece_size: Size) {
  write_file("index", files.map(((name, bytes)) => line_for(name, bytes)).join(""))
  for at, piece in files.flat_map(((_, bytes)) => cut(bytes, piece_size)) {
    write_file("pieces/more/{at}", piece)
  }
}

test "a file is assembled, and its pieces are listed on request" with scenarios {
  with_letter(() => {
    stdout = """
      assembled   letters/to ann.txt: no other contents fit
                  in recovered/, from 3 pieces, with a chance-match risk of 1 in 710,000,000
                    3
                    box/4
                    1
      recovered 1 of 1 file

      """
    expect run_command("index pieces out -v") == CommandResult { stdout }
    expect read_file("out/recovered/letters/to ann.txt") == letter
  })
}

test "ambiguous, missing and empty files" with scenarios {
  with_letter(() => {
    write_file(
      "index",
      line_for("twin", "plumless") + line_for("lost", "gone") + line_for("nil", ""),
    )
    stdout = """
      ambiguous   twin: 2 different contents fit
                  in candidates/1/, from 1 piece, with a chance-match risk of 1 in 2,100,000,000
                  in candidates/2/, from 1 piece, with a chance-match risk of 1 in 2,100,000,000
      missing     lost: no order of the pieces fits
      assembled   nil: no other contents fit
                  in recovered/, from 0 pieces, with a chance-match risk of 1 in 4,200,000,000
      recovered 1 of 3 files

      """
    expect run_command("index pieces out") == CommandResult { exit_code: 1, stdout }
    candidates = ["1", "2"].filter_map(n => read_file("out/candidates/{n}/twin"))
    expect candidates.sorted() == ["buckeroo", "plumless"]
    expect read_file("out/recovered/twin") is none and read_file("out/recovered/nil") == ""
  })
}

test "a file that repeats a block needs as many copies of it" with scenarios {
  files = [
    ("index", "01521186 4 haha.txt\nec74118b 4 hoho.txt\n"),
    ("pieces/a", "ha"),
    ("pieces/b", "ho"),
    ("pieces/c", "ha"),
  ]
  with_files(files, () => {
    stdout = """
      assembled   haha.txt: no other contents fit
                  in recovered/, from 2 pieces, with a chance-match risk of 1 in 1,400,000,000
                    a
                    c
      missing     hoho.txt: no order of the pieces fits
      recovered 1 of 2 files

      """
    expect run_command("--verbose index pieces out") == CommandResult { exit_code: 1, stdout }
  })
}

test "a probable file goes to recovered/, with its risk" with scenarios {
  with_letter(() => {
    text = diary(1, 6000)
    add_files([("diary", text)], 200)
    result = run_command("index pieces out")
    expect result.exit_code == 0
    expect result.stdout.starts_with(
      "probable    diary: it fits, but not every other order was tried\n            in recovered/, from 30 pieces, with a chance-match risk of 1 in "
    )
    expect read_file_bytes("out/recovered/diary") == text
  })
}

test "a file is assembled just under 1% risk, and is a candidate just over it" with scenarios {
  words = """
    yybcvt ripppe lkszyo lgaami jxnoga idnzre xutxtu jzzets lnmynv jwxlox smfise
    xgxiysnnqpifnyqbvsx etbqhfwcnwgfwksajer cyasagveerkbzdaiptc ialttxtwsmfriclwdpk
    ndygpkaodbaecqnzyzg lgpqusgknaakcsgcegf nmiqfxzslnpbknecujn xphzjarchvralkmfpbh
    jybtfokmtkddcwqysar usmjlugnmyuyvhgmglr xpvcjzdkbcxzqdhgrrl ncoytcnsgxlskzuodla
    pwenmksysmzitrtwfqk rzqamswqvayspxxcvtf tpeudplgomfzbamvrtm rignactetukruwdejmh
    aozjnjlwiqmoxbvhquq kvcqknwuqiglghycvjj iclelhxxlqyicgerjju gvqkviwynryttwytzhq
    rjkeyjmxeydajjxwtlo gvkhqdiycdfgkgiggpi jtbdwludnvitpkzkmqi vppozzvlknbczdyrxch
    uacjedrczqbxgmodnbf xvnrwdmddcfbfjqwxsn xecvqfjhllkuvomhtzf ssraoffpqqtsmbuvvpa
    fcqoeyzxmhfvshxokks lrdshxfinknyfusulli mgememoiepwfqrxrifv hawfiigsilkvapddpjb
    pxqmuxdhzyfswpsngfb rdqklzkmjffnvcyrbsk ncnnupstfamddinqqyc ocrldirmyjixpcujyqu
    """
  contents = binary_pieces(words)
  with_pieces("76d69037 77 sound.bin\nc8754454 100 scans/risky.bin\n", contents, () => {
    stdout = """
      assembled   sound.bin: no other contents fit
                  in recovered/, from 11 pieces, with a chance-match risk of 1 in 100
      doubtful    scans/risky.bin: the only contents that fit may be a chance match
                  in candidates/1/, from 5 pieces, with a chance-match risk of 1 in 95
      recovered 1 of 2 files

      """
    expect run_command("index pieces out") == CommandResult { exit_code: 1, stdout }
    expect read_file("out/recovered/sound.bin")
      == [4, 8, 2, 0, 7, 9, 3, 6, 1, 10, 5].map(at => contents[at]).join("")
    expect read_file("out/candidates/1/scans/risky.bin")
      == [45, 43, 38, 37, 26].map(at => contents[at]).join("")
    expect read_file("out/recovered/scans/risky.bin") is none
  })
}

test "a photo that has lost a piece isn't recovered from unrelated ones" with scenarios {
  words = """
    bruxesr qnbzuzc medbtdg gonwshz jeunuif udvzrjo bwhddiv gkdxjlp oinouco meuiuzk wvfghgp
    brlbyqu kjoyrnq kcqbbfe ylyzyjf ibadcja ghunotx qucrxut lpnnsln wzmmcci bfihthn vgdxosc
    dfqypkz kyseddx yvddlbg dktdmbr ygdngce lvymrbs gbuhdkx leauems xkxnnna vzwuvtf liplhus
    cwbwlio qzvhkra fffqxvm rbxuwuk fr nalbclv dwzfykm epqjobb oanzwsg emycvlm towispp myswygo
    isaolai kwclowv gveaynd eggmpga whkjwyd zvelnif wpdgjjd dazqnyl njaahgs ejagato
    """
  with_pieces("1baf7bc5 43 photo.jpg\n", binary_pieces(words), () => {
    stdout = """
      doubtful    photo.jpg: the only contents that fit may be a chance match
                  in candidates/1/, from 6 pieces, with a chance-match risk of 42%
      recovered 0 of 1 file

      """
    expect run_command("index pieces out") == CommandResult { exit_code: 1, stdout }
    expect read_file("out/recovered/photo.jpg") is none
    expect read_file("out/candidates/1/photo.jpg").map(it => line_for("photo.jpg", it))
      == "1baf7bc5 43 photo.jpg\n"
    expect run_command("--leftovers index pieces again").stdout
      .contains("left over   {words.words().count()} pieces\n")
  })
}

test "a search that stops at convincing rivals doesn't rule out more" with scenarios {
  // These letters make "wucblmtq", which fits too.
  contents = "plumless buckeroo a b c d e f g h i j k l m n o p q t u w".words().map(it => "{it}")
  with_pieces("4ddb0c25 8 word.txt\n", contents, () => {
    stdout = """
      ambiguous   word.txt: at least 2 different contents fit
                  in candidates/1/, from 1 piece, with a chance-match risk of 1 in 2,100,000,000
                  in candidates/2/, from 1 piece, with a chance-match risk of 1 in 2,100,000,000
      recovered 0 of 1 file

      """
    expect run_command("index pieces out") == CommandResult { exit_code: 1, stdout }
  })
}

test "each candidate is listed with its own risk and pieces" with scenarios {
  with_pieces("4ddb0c25 8 word.txt\n", ["eroo", "plumless", "buck"], () => {
    stdout = """
      ambiguous   word.txt: 2 different contents fit
                  in candidates/1/, from 1 piece, with a chance-match risk of 1 in 4,200,000,000
                    1
                  in candidates/2/, from 2 pieces, with a chance-match risk of 1 in 1,400,000,000
                    2
                    0
      recovered 0 of 1 file

      """
    expect run_command("-v index pieces out") == CommandResult { exit_code: 1, stdout }
  })
}

test "every file that's written is made of the pieces listed below its folder" (
  parts: Parts,
  used: u8,
) with scenarios {
  // The entry always has rivals, which come in different numbers of pieces.
  contents = ["plumless", "buck", "eroo"] + parts.map(part => "{part.text}")
  text = "plumless" + contents[3..].first_items(Int(used) % 3).join("")
  with_pieces(line_for("file", text), contents, () => {
    listings = run_command("-v index pieces out").stdout.split_text("in candidates/").list()[1..]
    expect listings.size >= 2
    for at, listing in listings {
      listed = listing.lines().filter_map(line => line.trim().to_int())
      expect listing.starts_with("{at + 1}/, from {listed.size} piece")
      expect read_file("out/candidates/{at + 1}/file") == listed.map(it => contents[it]).join("")
    }
  })
}

test "a search that reaches its work limit is unfinished" with scenarios {
  with_letter(() => {
    stdout = """
      unfinished  letters/to ann.txt: the search needs more than its work limit
      recovered 0 of 1 file

      """
    expect run_command("index pieces out --work-limit 10") == CommandResult { exit_code: 1, stdout }
  })
}

test "a match whose search was cut short is only a candidate" with scenarios {
  with_letter(() => {
    write_file("index", line_for("note", "Dear Ann,"))
    write_file("pieces/6", "1234")
    write_file("pieces/7", "12345")
    stdout = """
      unfinished  note: the search needs more than its work limit
                  in candidates/1/, from 1 piece, with a chance-match risk of 1 in 4,200,000,000
      recovered 0 of 1 file

      """
    expect run_command("index pieces out --work-limit 300")
      == CommandResult { exit_code: 1, stdout }
    expect read_file("out/candidates/1/note") == "Dear Ann,"
      and read_file("out/recovered/note") is none
  })
}

test "an ambiguous entry whose search is still open is said to be unfinished" with scenarios {
  words = "qtuytxa myqxcmg ooafhxt eudqdaw ffzwhyo rfyrzxh jedbhpa riivmim sbzatva"
  single_bytes = List.filled_by(8, at => "{Char(u8(at + 1))}")
  contents = binary_pieces(words) + ["plumless", "buckeroo"] + single_bytes
  with_pieces("74acd0b9 88 twins.bin\n", contents, () => {
    stdout = """
      ambiguous   twins.bin: at least 2 different contents fit, and the search is unfinished
                  in candidates/1/, from 11 pieces, with a chance-match risk of 1 in 100
                  in candidates/2/, from 11 pieces, with a chance-match risk of 1 in 100
      recovered 0 of 1 file

      """
    expect run_command("index pieces out") == CommandResult { exit_code: 1, stdout }
  })
}
