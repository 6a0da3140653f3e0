# Notes

## Open questions about the spec
None.

## Rules that must always hold
1. A correct calculation is never reported as wrong.
2. A repair is offered only if it also passes fresh primes that weren't used to find it.
3. If just one word of my result is damaged, I'm told which, and what it should be.
4. A wrong calculation passes only by a tiny chance, and a pass is always called probabilistic.
5. My files are never altered.
6. The numbers are streamed once, in memory that doesn't grow with their size.
7. Every repair that I'm offered comes with the caution, which names the number that it changes.
8. No size of file, and no total of sizes, makes the program panic.

## Other rules
- A number is raw binary, lowest byte first, in words of 64 bits.
- Pipes are refused, since a repair needs a second look at the suspect word, and a pipe whose writer
  died looks like a shorter number.
- A division needs its remainder. An exact one takes an empty file.
- Terms that are only added or subtracted may be combined before they're reduced. What's left is always
  reduced, even though it's zero in a correct sum, since the spec calls for remainders.
- A file's last word may be short, and bytes past its end count as zero. A repair may lengthen the
  file, as when a top word that became zero wasn't written, and the report then says so. If that takes
  it past 2^48 bytes, the repair is still offered, though the repaired copy is too large to check.
- An error that would carry from one word into the next is damage to two words, and gets no repair.
- A division is wrong if its divisor is zero, or its remainder isn't below its divisor. One word of
  either the quotient or the remainder can be repaired, but not one of each.
- If two of a run's three search primes divide the divisor, a damaged quotient can't be found, and
  the report says to run it again.
- A file counts as changed if its size, its modification time or its change time (ctime) changes during
  the run, or if its name no longer leads to it. So a `chmod`, a new hard link or a move during a run
  means no verdict too.
- A file that another program has open for writing isn't refused. README.md has to warn of writes
  through a memory mapping.
- A file that holds more bytes than its size says, as those in /proc do, gets no verdict.
- If the verdict can't be written, the exit code is 101, or 141 for a closed pipe.
