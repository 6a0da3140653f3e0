# Notes

## Open questions about the spec
None.

## Rules that must always hold
1. A correct calculation is never reported as wrong.
2. A repair is offered only if it also passes fresh primes that weren't used to find it.
3. If just one word of my result is damaged, I'm told which, and what it should be.
4. A wrong calculation passes only by a tiny chance, and a pass is always called probabilistic.
5. No file that's being checked is ever altered or removed, whatever its name.
6. The numbers are streamed once, in memory that doesn't grow with their size. Saving a repair may read
   the damaged file a second time.
7. Every repair that I'm offered comes with the caution, which names the number that it changes.
8. No size of file, and no total of sizes, makes the program panic.
9. The same numbers get the same verdict and repaired word in every format.
10. A file that doesn't fit its format never gets a verdict.
11. Making a report's changes in a copy gives exactly the repaired number.
12. A saved file is, byte for byte, what I'd get by following the report by hand.
13. `--save`'s FILE is never left half written. It has the whole repaired number, or it's as it was.
14. A file that's reported as saved holds the repaired number, but for a tiny chance, even if the damaged
    file changed meanwhile.
15. An exit code of 0, 1 or 3 means that the whole report was written.

## Other rules
- A number is in the format that `--format` gives for its file, or else raw. A format is never guessed.
  In each of them a word is 64 bits, and word 0 is the lowest.
- A number's size, which sets the odds, is a raw file's size, gmp's count, or half of hex's digits,
  rounded up. The limit of 2^48 bytes is on the whole file, and is tested before its format is.
- A gmp file of under four bytes has no count, so it's never called negative.
- A CR with no LF after it isn't a line ending, and nor is any but the last. They're stray bytes.
- Pipes are refused, since a repair needs a second look at the suspect word, and a pipe whose writer
  died looks like a shorter number.
- A division needs its remainder. An exact one takes an empty file.
- Terms that are only added or subtracted may be combined before they're reduced. What's left is always
  reduced, even though it's zero in a correct sum, since the spec calls for remainders.
- A number's top word may be short, and what's missing counts as zero. A repair may lengthen the
  file, as when a top word that became zero wasn't written, and the report then says so. A gmp or hex
  number is first widened just to the top of that word, by zeros that go after any count or prefix.
- If a repair takes a file past 2^48 bytes, or a gmp count to 2^31 or more, it's still offered, though
  the repaired copy can't be checked in that format. With `--save`, such a gmp repair is refused.
- A repair's offsets, its count and its number of zeros are written without commas.
- An error that would carry from one word into the next is damage to two words, and gets no repair.
- A division is wrong if its divisor is zero, or its remainder isn't below its divisor. One word of
  either the quotient or the remainder can be repaired, but not one of each.
- If two of a run's three search primes divide the divisor, a damaged quotient can't be found, and
  the report says to run it again.
- A file counts as changed if its size, its modification time or its change time (ctime) changes during
  the run, or if its name no longer leads to it. So a `chmod`, a new hard link or a move during a run
  means no verdict too.
- A file that another program has open for writing isn't refused. README.md has to warn of writes
  through a memory mapping, and of one long write that began before the run.
- A file that holds more bytes than its size says, as those in /proc do, gets no verdict.
- `--save`'s FILE isn't looked at unless there's a repair to save, so a bad one is only reported then.
  The exception is a FILE that's a folder: the program's limits then refuse to read a checked file
  through a link that leads out of that folder.
- A checked file counts as an unfinished save by its own name, once symbolic links are followed,
  whichever FILE or folder that name is for. That's only asked when there's a repair to save.
- A checked file's other hard links can't be seen. If one is FILE's leftover hidden file, a save removes
  that name alone, and then fails, since the checked file counts as changed. The next save works.
- If any of the checked files changes while a repair is being copied, nothing is saved. If the copy
  doesn't hold the repaired number, or has it at other offsets, the damaged file is said to have changed.
