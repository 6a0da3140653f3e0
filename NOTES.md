# Notes

## Open questions about the spec
None.

## Rules that must always hold
1. A correct calculation is never reported as wrong.
2. A repair is offered only if it also passes fresh primes that weren't used to find it.
3. If just one word of my result is damaged, I'm told which, and what it should be.
4. A wrong calculation passes only by a tiny chance, and a pass is always called probabilistic.
5. No file that's being checked is ever altered or removed, whatever its name.
6. The numbers are streamed once, in memory that doesn't grow with their size. Saving a repair may read
   the damaged file a second time.
7. Every repair that I'm offered comes with the caution, which names the number that it changes.
8. No size of file, and no total of sizes, makes the program panic.
9. The same numbers get the same verdict and repaired word in every format, and a file that doesn't fit
   its format never gets a verdict.
10. Making a report's changes in a copy gives exactly the repaired number. A file that's reported as saved
    is that copy, byte for byte, even if the damaged file changed meanwhile, but for a tiny chance.
11. `--save`'s FILE is never left half written. It has the whole repaired number, or it's as it was.
12. An exit code of 0, 1 or 3 means that the whole report was written.

## Other rules
### Numbers
- A number's top word may be short or absent, and what's missing counts as zero. If a repair would
  lengthen the file, the report says so.
- A number's size, which sets the odds, is a raw file's size, gmp's count, or half of hex's digits,
  rounded up. The limit of 2^48 bytes is on the whole file, and is tested before its format is.
- A gmp file of under four bytes has no count, so it's never called negative.
- In a hex file, a CR with no LF after it is a stray byte.

### Verdicts
- Terms that are only added or subtracted may be combined before they're reduced. What's left is always
  reduced, even though it's zero in a correct sum, since the spec calls for remainders.
- An error that would carry from one word into the next is damage to two words, and gets no repair.
- A division is wrong if its divisor is zero. One word of either the quotient or the remainder can be
  repaired, but not one of each.
- If two of a run's three search primes divide the divisor, the report says to run it again.
- A repair's offsets, its count and its number of zeros are written without commas.

### Files
- A file counts as changed if its size, its modification time or its change time (ctime) changes during
  the run, or if its name no longer leads to it. So a `chmod`, a new hard link or a move during a run
  means no verdict too.

### Saving
- `--save`'s FILE isn't looked at unless there's a repair to save, so a bad one is only reported then.
  The exception is a FILE that's a folder: the program's limits then refuse to read a checked file
  through a link that leads out of that folder.
- A checked file counts as an unfinished save by its own name, once symbolic links are followed,
  whichever FILE or folder that name is for.
- A checked file's other hard links can't be seen. If one is FILE's leftover hidden file, a save removes
  that name alone, and then fails, since the checked file counts as changed. The next save works.
- If the copy holds the repaired number at other offsets than the report's, nothing is saved, and the
  damaged file is said to have changed.
