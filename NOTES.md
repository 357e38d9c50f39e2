# Notes

## Open questions
- **Which checksum, and which index format?** SPEC.md names neither. The program takes the CRC-32 of zip, gzip and SFV, in lines of `CHECKSUM SIZE NAME`. The CRC of POSIX `cksum` is a different one, and isn't supported.
- **May a piece be used more than once?** The program lets several files share a piece, but one file uses each loose piece at most once. A file that repeats a block needs as many copies of it.
- **Does "reads each loose piece once" cover writing?** It's taken to be about the search. A piece is read again to be copied into a file, so that a backup doesn't have to fit in memory.

## Rules that must always hold
1. Every file that's written has exactly the listed length and checksum.
2. My pieces are never changed, and nothing else that I already have is overwritten.
3. If different contents are found to fit an entry, I'm told that it's ambiguous. The same contents, made in two ways, aren't ambiguous.
4. A search that reaches its work limit is reported as unfinished. I'm only told that nothing fits, or that nothing else fits, if every order was ruled out.
5. Each file comes with an estimate of the risk that it matched by chance.

## Other rules
- The index may have blank lines, `#` comments, tabs, CR LF and a byte-order mark, and a name may start with `./`. Any bad line, repeated name, or name that's absolute or has a `..` part refuses the whole index.
- A link, a pipe or an unreadable file among the pieces is reported and left out, and the verdicts are about the rest. Each line that rules contents out then says that some pieces were left out. Empty pieces are ignored.
- Two pieces, or two orders, count as the same contents if they have the same length, CRC-32 and CRC-64.
- An entry that's ambiguous and also reaches its work limit is marked ambiguous, and its line says that the search is unfinished.
- If one method would pass the work limit, a cheaper one may still use the steps that are left, so that entry can end as probable.
- A search stops at a group with more orders than its work limit allows, and doesn't go on to groups of more pieces. At the default limit, that's about 270 billion orders.
- The risk counts the orders that were tested in the attempt that found the match, and not those of earlier attempts.
- Text only guides a search if the pool has at most about 5,800 different text pieces, at the default limit. A higher limit allows more. UTF-16 doesn't count as text. Every piece of the file but the last has to look like text.
- The verdicts don't depend on the number of cores, or on how fast the machine is.
- A step is a fixed price for a piece of the search. It's charged even where the work is shared with another file or remembered from an earlier attempt, so a speedup changes no verdict. Keeping new contents that fit is free, so no limit drops them.
- A file that can't be written doesn't stop the others. If two entries need the same name, the one that's listed first gets it. A file is reported as not written if a folder above it can't be synced, though it may be there.
- Files wait in OUT as `draft-N` until every search is over, and the report comes once they all have their names. A run that's killed may leave drafts, which may be incomplete.
