# Reviews

## 2027-01-07, of 077cc0e
I found one slow case and two small bugs. No piece or confirmed file was changed or lost, nothing panicked, and every verdict that I checked was true of the lengths and checksums. But two of the gaps below put wrong contents in recovered/ with exit 0.

### What I tried
- 63,000 small generated backups against a model that joins the bytes of every order. They had overlapping confirmed folders, CRC-32 twins, runs of zeros, `-v`, `--leftovers` and work limits from 0. All agreed.
- 8,000 larger ones, of text, noise and repeated blocks, with lost and doubled pieces, and the quick ones again on one core. Two wrong files reached recovered/, among about 14,000.
- 2,000 made-up entries among 60 real files. Two reached recovered/, with risks of 1 in 160 and 1 in 170.
- 50,000 entries, 11,659 source files, sparse files, and a file of 4.5 GB, assembled and then confirmed.
- Odd names in the index and on the command line, links and `..` on the way to each folder, an index from a pipe or cut short, and one run's OUT as the next one's PIECES.
- Two runs into one OUT, signals, a pause of two minutes, limits on open files and file size, and a piece or a confirmed file cut short during a run.

### Bugs
1. **`--confirmed` takes minutes when many files start alike and the pieces are uneven.** Photos from one camera may share such a header.
   - Input: 20,000 files of 60,000 to 120,000 random bytes, all with the same first 64. Each is cut into pieces of 16,000 to 64,000 bytes, at random, which makes about 56,000 pieces and 1.8 GB. None is lost, and every file is in the confirmed folder.
   - Right: a few seconds. The same backup with different first bytes takes 0.4 s.
   - Seen: 101 s on four cores, with the right report. 4,000 files take 5 s, so it grows as the square. README.md warns of more steps for one such file, but not of this.
2. **An empty OUT is refused if its path ends in `/.`.**
   - Input: `mkdir e; reassemble index pieces e/.`
   - Right: it runs, since OUT is empty and outside PIECES. `e/`, `e/./` and `.` all work, as does `/.` after PIECES or a confirmed folder.
   - Seen: exit 2, with `"(an invalid path, such as one with a name that's empty, . or .., or contains a slash)": the path or the operation is invalid`.
3. **Ctrl-C leaves large hidden files in OUT.**
   - Input: one file of 500 MiB in three pieces, and Ctrl-C while it's being written.
   - Right: what's left is named `draft-N`, as NOTES.md says, so the user can see it.
   - Seen: OUT held only `.draft-0.729a0171b04f3059.saving~`, of 310 MB. `ls` shows nothing, yet the next run says "the output folder has to be new or empty".

### For the owner to decide
Each of these follows the rules as they're written, and could still hurt a user.

1. **Ordinary files can share a CRC-32 by their format, and then the risk is far too low.** README.md says that the risk assumes random checksums, but only warns of forgery. `gzip -n` of any two incompressible files of one size gave the same CRC-32, from 100 to 30,000 bytes.
   - List a.gz and b.gz, each made by `head -c 3000 /dev/urandom | gzip -n`, and give only a.gz, as one piece. Both are "assembled", with a risk of "1 in 4,200,000,000" and exit 0, and recovered/b.gz has a.gz's contents.
   - Add all of b.gz, in pieces of 256 bytes, so that nothing is lost. Both are "probable", with the same risk, exit code and wrong file.
   - Should the report say when two entries were given the same contents?
2. **Confirming a right file can put a wrong one in recovered/.** README.md says that a file which needs a piece that was set aside "can't be found". It can also be replaced by its rival.
   - The pieces are `plumless`, `buckeroo`, `-ann` and `-bob!`. The files are ann.jpg (`plumless-ann`), bob.jpg (`plumless-bob!`) and cy.jpg (`buckeroo`). All three are ambiguous at first.
   - Confirm ann.jpg. Now bob.jpg is "assembled" as `buckeroo-bob!`, with a risk of "1 in 2,100,000,000" and exit 0. The only hint is "with 2 pieces set aside".
3. **A confirmed file can take the pieces of files that it contains, though it has its own.** The files are `Chapter one.` and `Chapter two.`, in one piece each, and a book of both, in the pieces `Chapter o`, `ne.Chapte` and `r two.`. All three are assembled. Confirm the book, and both chapters are "missing", while its own three pieces are left over.
4. **A folder that confirms nothing is ignored without a word,** which is like what the last ticket complained of. `--confirmed first`, in place of `first/recovered`, searches for and writes every file again. In the same way, an index of 0 bytes gives "recovered 0 of 0 files" and exit 0.
5. **A folder inside another can refuse the run, though every file is good.** List old/a.txt and a different a.txt, and have only ck/old/a.txt. `--confirmed ck --confirmed ck/old` ends with 2, saying that a.txt in ck/old doesn't have its size and checksum.
6. **Confirmed files with long runs of zeros, in uneven pieces, reach the work limit.** All 20 such files did, of about 600 KB in pieces of 2,000 to 8,000 bytes, with none lost. That took 23 s, and set nothing aside.
7. **Names that aren't UTF-8 can't be told apart in the report.** Each such byte prints as U+FFFD, so two Cyrillic names of one length, in a Windows code page, look the same, with one "assembled" and one "missing". The files get the right names.
8. **A forged piece passes, as README.md warns.** Beside the real piece, one with the same length, CRC-32 and CRC-64 gave "assembled", with the forged contents.
