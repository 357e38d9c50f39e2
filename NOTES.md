# Notes

## Open questions
- Should a file that's reported as not written, because its folder couldn't be synced, be warned of under rule 13? It may be in recovered/ all the same. For now it counts as not written, so it gets neither a risk nor the warning, and the run exits with 3.

## Rules that must always hold
1. Every file that's written has exactly the listed length and checksum.
2. My pieces are never changed, and nothing else that I already have is overwritten.
3. If different contents are found to fit an entry, I'm told that it's ambiguous. The same contents, made in two ways, aren't ambiguous.
4. A search that reaches its work limit is reported as unfinished. I'm only told that nothing fits, or that nothing else fits, if every order was ruled out.
5. Each file that's written comes with an estimate of the risk that it matched by chance.
6. No file in recovered/ has a risk of 1% or more, and a match that's kept out for its risk is still written as a candidate.
7. Every entry in my index gets its own verdict, whichever line ends it has, or else the index is refused.
8. The report never says that a search ruled out more than it did.
9. A piece is only set aside if its contents are part of a confirmed file.
10. Every entry that isn't confirmed gets the verdict, risk and files that it would get if I had removed the pieces that were set aside, and the confirmed lines, by hand.
11. Nothing in a confirmed folder is ever changed.
12. Having a file in several folders never sets more pieces aside than having it in one.
13. I'm warned of every file in recovered/ that isn't empty and has another entry's size and checksum.
14. No run whose report was lost exits with 0, 1 or 3.

## Other rules
- The index may have blank lines, `#` comments, tabs and a byte-order mark, and a name may start with `./`. Any bad line, repeated name, or name that's absolute or has a `..` part refuses the whole index.
- A line of the index ends with LF, CR LF or CR, in any mix, and each counts once in an error's line number. So no name holds a CR.
- Files may share a piece, but one file uses each loose piece at most once. A file that repeats a block needs as many copies of it.
- A piece is read once for the search, and again to be copied into a file, so a backup doesn't have to fit in memory. If it has more different text pieces than can guide a search, the ends of the rest are read again when one needs them.
- A piece whose ends can't be read again is reported, and the run exits with 3. It isn't left out, but its text guides no search unless a copy can be read.
- A link, a pipe or an unreadable file among the pieces is reported and left out, and the verdicts are about the rest. Each line that rules contents out then says that some pieces were left out. Empty pieces are ignored.
- An entry that's ambiguous and also reaches its work limit is marked ambiguous, and its line says that the search is unfinished.
- If one method would pass the work limit, a cheaper one may use the steps that are left, so that entry can end as probable.
- Each attempt has its own 0.1% for "probable".
- When the spare pieces are searched again, a doubtful file's aren't among them, just as a recovered file's aren't. `--leftovers` still lists them.
- The 1% applies to the risk before it's rounded up for the report, so an assembled file may show "1 in 100".
- A search stops at a group with more orders than its work limit allows, and doesn't go on to groups of more pieces. At the default limit, that's about 270 billion orders.
- Text only guides a search if the pool has at most about 5,800 different text pieces, at the default limit. A higher limit allows more. UTF-16 doesn't count as text. Every piece of the file but the last has to look like text.
- The verdicts don't depend on the number of cores, or on how fast the machine is.
- If few files may be open at once, a run uses fewer threads. It needs a limit of about 10, besides any files that it inherits.
- A step is a fixed price for a piece of the search. It's charged even where the work is shared with another file or remembered from an earlier attempt, so a speedup changes no verdict. Keeping new contents that fit is free, so no limit drops them.
- A file that can't be written doesn't stop the others. If two entries need the same name, the one that's listed first gets it. A file is reported as not written if a folder above it can't be synced, though it may be there.
- Files wait in OUT as `draft-N` until every search is over, and the report comes once they all have their names. A run that's killed may leave drafts, which may be incomplete.
- `--confirmed` may be given any number of times, and the run goes on as if the folders' files were gathered into one. A folder may be given twice, or lie inside another. Names are looked up from the top of each, so through two such folders, one file may confirm two entries.
- The run is refused if any confirmed folder can't be read, if it is or lies inside PIECES, or if OUT is or lies inside it. That's checked for all of them before any of their files is read. The message names the folder as it was given, and no OUT is made.
- It's also refused if what's at an entry's name in any of them isn't a readable plain file with that entry's size and checksum, even if another has a good copy. A link on the way to that name refuses it too. The message names the first such folder, and its first such entry.
- It's refused too if two of them have different contents that both fit one entry. The message says that the entry is ambiguous, and names both folders.
- A confirmed file is read again to find its pieces, from the first folder that has it. If it no longer passes by then, the run ends with 2 and names it, and OUT is left empty.
- A confirmed entry counts as recovered, whether or not its pieces are found. It isn't searched for or written.
- A confirmed file draws on all the pieces, and uses each at most once. Of several ways to make it, the one with the longest first piece is taken, then the longest second, and so on. A work limit of 0 is too little for any that has bytes.
- Pieces are only set aside if they make up a whole confirmed file. Each line of another entry that rules contents out then says how many were, before any warning of pieces left out.
- Each use of identical pieces takes one of them, while any remain. Those nearest the top of PIECES go first, in order of name. `-v` may name the same one of them for two files, confirmed or not, though both are taken.
- A piece is left over unless it was set aside, or is used by a file that was written to recovered/. So those of a candidate, or of a file that's reported as not written, are left over. They're listed in the order of their names' bytes, without empty pieces or those left out.
