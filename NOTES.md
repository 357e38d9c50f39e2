# Notes

## Open questions
- **Which checksum, and which index format?** SPEC.md names neither. The program takes the CRC-32 of zip, gzip and SFV, in lines of `CHECKSUM SIZE NAME`. The CRC of POSIX `cksum` is a different one, and isn't supported.
- **May a piece be used more than once?** The program lets several files share a piece, but one file uses each loose piece at most once. A file that repeats a block needs as many copies of it.
- **Does "reads each loose piece once" cover writing?** It's taken to be about the search. A piece is read again to be copied into a file, so that a backup doesn't have to fit in memory.

## Rules that must always hold
1. Every file that's written has exactly the listed length and checksum.
2. My pieces are never changed, and nothing else that I already have is overwritten.
3. If different contents are found to fit an entry, I'm told that it's ambiguous. The same contents, made in two ways, aren't ambiguous.
4. A search that reaches its work limit is reported as unfinished. I'm only told that nothing fits, or that nothing else fits, if every order was ruled out.
5. Each file comes with an estimate of the risk that it matched by chance.
