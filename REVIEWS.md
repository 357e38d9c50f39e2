# Reviews

## 2027-01-07, of 077cc0e
I found one slow case and two small bugs. No piece or confirmed file was changed or lost, nothing panicked, and every verdict that I checked was true of the lengths and checksums. But two of the gaps below put wrong contents in recovered/ with exit 0.

### What I tried
- 63,000 small generated backups against a model that joins the bytes of every order. They had overlapping confirmed folders, CRC-32 twins, runs of zeros, `-v`, `--leftovers` and work limits from 0. All agreed.
- 8,000 larger ones, of text, noise and repeated blocks, with lost and doubled pieces, and the quick ones again on one core. Two wrong files reached recovered/, among about 14,000.
- 2,000 made-up entries among 60 real files. Two reached recovered/, with risks of 1 in 160 and 1 in 170.
- 50,000 entries, 11,659 source files, sparse files, and a file of 4.5 GB, assembled and then confirmed.
- Odd names in the index and on the command line, links and `..` on the way to each folder, an index from a pipe or cut short, and one run's OUT as the next one's PIECES.
- Two runs into one OUT, signals, a pause of two minutes, limits on open files and file size, and a piece or a confirmed file cut short during a run.

### Bugs
1. **`--confirmed` takes minutes when many files start alike and the pieces are uneven.** Photos from one camera may share such a header.
   - Input: 20,000 files of 60,000 to 120,000 random bytes, all with the same first 64. Each is cut into pieces of 16,000 to 64,000 bytes, at random, which makes about 56,000 pieces and 1.8 GB. None is lost, and every file is in the confirmed folder.
   - Right: a few seconds. The same backup with different first bytes takes 0.4 s.
   - Seen: 101 s on four cores, with the right report. 4,000 files take 5 s, so it grows as the square. README.md warns of more steps for one such file, but not of this.
2. **An empty OUT is refused if its path ends in `/.`.**
   - Input: `mkdir e; reassemble index pieces e/.`
   - Right: it runs, since OUT is empty and outside PIECES. `e/`, `e/./` and `.` all work, as does `/.` after PIECES or a confirmed folder.
   - Seen: exit 2, with `"(an invalid path, such as one with a name that's empty, . or .., or contains a slash)": the path or the operation is invalid`.
3. **Ctrl-C leaves large hidden files in OUT.**
   - Input: one file of 500 MiB in three pieces, and Ctrl-C while it's being written.
   - Right: what's left is named `draft-N`, as NOTES.md says, so the user can see it.
   - Seen: OUT held only `.draft-0.729a0171b04f3059.saving~`, of 310 MB. `ls` shows nothing, yet the next run says "the output folder has to be new or empty".

### For the owner to decide
Each of these follows the rules as they're written, and could still hurt a user.

1. **Ordinary files can share a CRC-32 by their format, and then the risk is far too low.** README.md says that the risk assumes random checksums, but only warns of forgery. `gzip -n` of any two incompressible files of one size gave the same CRC-32, from 100 to 30,000 bytes.
   - List a.gz and b.gz, each made by `head -c 3000 /dev/urandom | gzip -n`, and give only a.gz, as one piece. Both are "assembled", with a risk of "1 in 4,200,000,000" and exit 0, and recovered/b.gz has a.gz's contents.
   - Add all of b.gz, in pieces of 256 bytes, so that nothing is lost. Both are "probable", with the same risk, exit code and wrong file.
   - Should the report say when two entries were given the same contents?
2. **Confirming a right file can put a wrong one in recovered/.** README.md says that a file which needs a piece that was set aside "can't be found". It can also be replaced by its rival.
   - The pieces are `plumless`, `buckeroo`, `-ann` and `-bob!`. The files are ann.jpg (`plumless-ann`), bob.jpg (`plumless-bob!`) and cy.jpg (`buckeroo`). All three are ambiguous at first.
   - Confirm ann.jpg. Now bob.jpg is "assembled" as `buckeroo-bob!`, with a risk of "1 in 2,100,000,000" and exit 0. The only hint is "with 2 pieces set aside".
3. **A confirmed file can take the pieces of files that it contains, though it has its own.** The files are `Chapter one.` and `Chapter two.`, in one piece each, and a book of both, in the pieces `Chapter o`, `ne.Chapte` and `r two.`. All three are assembled. Confirm the book, and both chapters are "missing", while its own three pieces are left over.
4. **A folder that confirms nothing is ignored without a word,** which is like what the last ticket complained of. `--confirmed first`, in place of `first/recovered`, searches for and writes every file again. In the same way, an index of 0 bytes gives "recovered 0 of 0 files" and exit 0.
5. **A folder inside another can refuse the run, though every file is good.** List old/a.txt and a different a.txt, and have only ck/old/a.txt. `--confirmed ck --confirmed ck/old` ends with 2, saying that a.txt in ck/old doesn't have its size and checksum.
6. **Confirmed files with long runs of zeros, in uneven pieces, reach the work limit.** All 20 such files did, of about 600 KB in pieces of 2,000 to 8,000 bytes, with none lost. That took 23 s, and set nothing aside.
7. **Names that aren't UTF-8 can't be told apart in the report.** Each such byte prints as U+FFFD, so two Cyrillic names of one length, in a Windows code page, look the same, with one "assembled" and one "missing". The files get the right names.
8. **A forged piece passes, as README.md warns.** Beside the real piece, one with the same length, CRC-32 and CRC-64 gave "assembled", with the forged contents.

## 2027-01-08, of 92b0cdf
I looked where the review above didn't, and found three bugs. None of them gives a wrong file or loses data. The code hasn't changed since that review, so its bugs and questions still stand.

### What I tried
- 7,859 generated backups, in pieces of 1 byte to 6 KB, at work limits from about a million to two billion. They had Chinese text, DNA, short repeats, nearly blank blocks, blocks that end in their own CRC-32, and lost and doubled pieces. Nothing panicked, and no search that tried every order missed a file whose pieces were all there.
- 1,884 of those again under valgrind, which hides AVX-512. The reports and exit codes were the same.
- Work limits up to 10^15, listed sizes up to 2^56, larger ones of both, and options in every position.
- 800,000 pieces, 40,000 files of one piece each, 5,420 pieces of similar logs, and 200 confirmed files that are half zeros. README.md's 168 source files were all recovered.
- Changes during a run: a piece swapped for a pipe, a link, a folder or a copy, a confirmed file swapped for a pipe, OUT or a confirmed folder moved, and files and links put in OUT. Nothing hung or was overwritten. If OUT itself is swapped for a link to PIECES, recovered/ is made there.
- Closed and full standard streams, names too long for the disk, and a name 1,500 folders deep.

### Bugs
1. **A backup of text in small pieces takes more memory than its own size.**
   - Input: 500 files, each of 2,000,000 random hex digits, in pieces of 4 KiB. That's 1 GB, in 244,500 pieces.
   - Right: far less than 1 GB, since NOTES.md says that "a backup doesn't have to fit in memory". The same backup of random bytes takes 83 MB.
   - Seen: a peak of 1,072 MB, to report every file as unfinished. It grows by about 4 KB for each piece of text, so 200 MB in pieces of 1 KiB takes 862 MB, against 65 MB for random bytes.
2. **A lost report doesn't give exit 101, unless every file was recovered.**
   - Input: `mkdir pieces; echo 'cbf43926 9 digits.txt' > index; reassemble index pieces out > /dev/full`
   - Right: 101. README.md says "If the report can't be printed, it exits with 101".
   - Seen: 1, as for an ordinary run with a missing file, though standard error does say that the output couldn't be written. With a piece left out, it's 3. So a script that saves the report to a full disk can't tell that it's gone.
3. **A link among the pieces is called a pipe, a socket or a device.**
   - Input: `ln -s ../second-disk pieces/more`, to a folder of further pieces. A link to a file does the same.
   - Right: it's left out, and the message says that it's a link, as it does in a confirmed folder: "it's a symbolic link, which isn't followed".
   - Seen: `left out "pieces/more": it's a pipe, a socket or a device that can't be used here`. That's untrue, and README.md doesn't say that links are left out, so the user has no hint of what to change.

### For the owner to decide
Each of these follows the rules as they're written, and could still hurt a user.

1. **One bright, uncompressed picture can stop every large text file from being recovered.** Its pieces look like text, so they pass NOTES.md's limit of 5,800, and then text guides no search.
   - 30 source files in 251 pieces of 4 KiB are all recovered, even beside 24 MB of random bytes. Put 24 MB of bytes from 160 to 255 there instead, like a scan of a page, and all 30 are unfinished within 0.2 s.
   - `--work-limit 1000000000` recovers 28 in 1.4 s. But the report reads as it does for a hopeless file, and README.md doesn't give that limit. Should the report say when text wasn't used?
2. **A backup that stores each block once gives "missing", though no data is lost.** A file of 4,096 random bytes, 8,192 zeros and 100 random bytes, with its three different pieces of up to 4 KiB, gets "no order of the pieces fits". Many backup programs store pieces in that way. Only NOTES.md says that a repeated block needs as many copies.
3. **An empty PIECES folder gives "missing" for every file, with no warning.** That's what a user sees if the backup disk isn't mounted. The report doesn't say how many pieces were read.
4. **Small risks add up, and no total is shown.** Take 2,000 files of 500 to 30,000 random bytes, in pieces of 2,000 to 8,000, with none lost. 1,657 were probable, and two of those were wrong, with risks of 1 in 2,200 and 1 in 2,700. Should the last line say how many files in recovered/ may be wrong?
5. **A mostly blank file can be unfinished with very few orders.** 512 random bytes and then 30,000 zero blocks of 512 have only 30,001 orders, where NOTES.md speaks of 270 billion. With 20,000 zero blocks, or four times the work limit, it's assembled.
6. **Rule 7 says "whichever line ends it has", but only LF and CR end a line.** Two entries that end in U+0085, U+2028 or a form feed become one, with the second line as part of its name, and the run says "recovered 1 of 1 file" with exit 0.
