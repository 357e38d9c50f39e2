# Notes

## Rules that must always hold
1. Every file that's written has exactly the listed length and checksum.
2. My pieces and everything in my confirmed folders are never changed, and nothing else that I already have is overwritten.
3. If different contents are found to fit an entry, I'm told that it's ambiguous. The same contents, made in two ways, aren't ambiguous.
4. The report never says that a search ruled out more than it did. One that reaches its work limit is reported as unfinished, and I'm only told that nothing fits, or that nothing else fits, if every order was ruled out.
5. Each file that's written comes with an estimate of the risk that it matched by chance. One in recovered/ also comes with a warning if it isn't empty and has another entry's size and checksum. A file that's reported as not written gets neither, even if it's in recovered/, and the run exits with 3.
6. No file in recovered/ has a risk of 1% or more, and a match that's kept out for its risk is still written as a candidate.
7. Every entry in my index gets its own verdict, whether its lines end in LF, CR LF or CR, or else the index is refused.
8. A piece is only set aside if its contents are part of a confirmed file, and having that file in several folders never sets more aside than having it in one.
9. Every entry that isn't confirmed gets the verdict, risk and files that it would get if I had removed the pieces that were set aside, and the confirmed lines, by hand.
10. No run whose report was lost exits with 0, 1 or 3.

## Other rules

### The index
- It may have blank lines, `#` comments, tabs and a byte-order mark, and a name may start with `./`. Any bad line, repeated name, or name that's absolute or has a `..` part refuses the whole index.
- Its line ends may be mixed, and each counts once in an error's line number. So no name holds a CR.

### The pieces
- Empty pieces are ignored. A pipe or an unreadable file is reported and left out, as a link is, and the verdicts are about the rest. Each line that rules contents out then says that some pieces were left out.
- A piece is read again to be copied into a file, so a backup doesn't have to fit in memory.
- A piece whose ends can't be read again is reported, and the run exits with 3. It isn't left out, but its text guides no search unless a copy can be read.

### The search
- An entry that's ambiguous and also reaches its work limit is marked ambiguous, and its line says that the search is unfinished.
- If one method would pass the work limit, a cheaper one may use the steps that are left, so that entry can end as probable.
- A search stops at a group with more orders than its work limit allows, and doesn't go on to groups of more pieces. At the default limit, that's about 270 billion orders.
- The verdicts don't depend on the number of cores, or on the speed of the machine or the program. A step is a fixed price, which is charged even where the work is shared with another file or remembered from an earlier attempt. Keeping new contents that fit is free, so no limit drops them.
- The 1% applies to the risk before it's rounded up for the report, so an assembled file may show "1 in 100".

### Writing
- A file that can't be written doesn't stop the others. If two entries need the same name, the one that's listed first gets it. A file is reported as not written if a folder above it can't be synced, though it may be there.
- Files wait in OUT as `draft-N` until every search is over, and the report comes once they all have their names.
- If few files may be open at once, a run uses fewer threads.

### Confirmed folders
- Names are looked up from the top of each folder. So if one lies inside another, one file may confirm two entries.
- A folder that can't be read refuses the run. That, and where each folder lies, are checked for all of them before any of their files is read. The message names the folder as it was given, and no OUT is made.
- An unreadable file at an entry's name refuses the run, as a damaged one does, and so does a link on the way to that name. The message names the first such folder, and its first such entry. If two folders have different contents that fit, it names both.
- A confirmed file is read again to find its pieces, from the first folder that has it. If it no longer passes by then, the run ends with 2 and names it, and OUT is left empty.
- A confirmed file draws on all the pieces, and counts as recovered whether or not its own are found. A work limit of 0 is too little to find them, if it has bytes.

### Pieces that are set aside or left over
- A line gives the number of pieces that were set aside before any warning of pieces left out.
- Each use of identical pieces takes one of them, while any remain. Those nearest the top of PIECES go first, in order of name. `-v` may name the same one of them for two files, confirmed or not, though both are taken.
- The pieces of a file that's reported as not written are left over. Leftovers are listed in the order of their names' bytes, without empty pieces or those left out.
