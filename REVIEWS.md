# Reviews

## 2027-01-09, at 0a2fd90
Two small bugs were found. No verdict, repair or saved number was wrong, outside the gaps listed last.

### What was tried
- About 5,300 generated runs with `--save`, against Python's arithmetic: every command, mixed formats,
  none to two damaged words, and sizes from empty to 16 MiB, around the edges of words and reads. Each
  saved file was compared with the true number, and with the report followed by hand.
- Large files: gmp at its limit, a raw repair 5 GiB past the end, a hex one that inserts over 2^32 zeros,
  and a search through 64 GiB.
- About 80 odd choices of FILE and inputs: links of each kind, `..`, folders, devices, standard input,
  the inputs' own names, and names that aren't UTF-8. Also malformed hex.
- A 1 GiB save that was interrupted, killed or run four times at once, or whose inputs were changed or
  replaced meanwhile. Also a save that ran into a limit on file size.

### Bugs, worst first
Both start from these files.

    printf '\310' > a; printf '\144' > b; printf '\041\116' > c

**1. A report that can't be written still exits with 3 or 1.**

    limbcheck product a b c > /dev/full

- Right: 101. NOTES.md says "If the verdict can't be written, the exit code is 101".
- Seen: 3, with "The program couldn't write its standard output." on standard error. A wrong calculation
  with no repair exits with 1, and only a pass exits with 101. It's the same with `>&-`, or with a report
  file that can't grow. So on a full disk, a script is told that a repair is offered, and its report is
  empty.

**2. `--save` deletes a checked file, if that's the hidden file that an interrupted save left.**
A killed `--save fixed` leaves `.fixed.bcd5c37fb60a29b9.saving~`, which may be complete. It takes an
unusual command to meet this: one that checks that file, saves to `fixed` again, and is offered a repair.

    mv c .fixed.bcd5c37fb60a29b9.saving~
    limbcheck product --save fixed a b .fixed.bcd5c37fb60a29b9.saving~

- Right: the checked file is left alone, whether the save is made or refused. SPEC.md says "the original
  files are never altered", as does rule 5 of NOTES.md.
- Seen: the checked file is deleted, and nothing is saved. The exit code is 2, and the message says that
  the file "has changed since it was read". The same happened to a real 1 GiB leftover, given as an operand.

### Known gaps, for the owner to decide
- **A write through a memory mapping can spoil a saved file, with no warning.** A bit of the result was
  flipped that way during the copy. The run exited with 3 and said `saved as`, and FILE was wrong.
  Checking FILE afterwards would show it, but the report doesn't suggest that.
- **An operand that's cut short can get a correct result "repaired".** With A's last byte missing, `sum
  --save` saved a wrong sum. The report's caution covers this.
- **A mistaken format gets a verdict.** Correct hex files without `--format` are called WRONG. Decimal 15,
  27 and 42 under `sum --format hex` get a repair, to `3c`. The report doesn't say which format it read.
- **A gmp repair that would fit can be refused.** With a count of 2^31 − 1 and one bit flipped in the top
  byte, the true number needs no more bytes. But widening takes the count to 2^31, so `--save` says "the
  repaired number is too large for gmp". Counts from 2^31 − 7 up have such a short top word.
- **`--save FOLDER` can stop a correct calculation from passing.** If `d/a` is a link to `../a`, then
  `product --save d d/a b PRODUCT` exits with 2, and advises editing package.stet. The ticket says that with
  no repair, the output is as without the option. NOTES.md gives this as an exception.
- **On FAT or exFAT, a power cut during the rename can lose both the old FILE and the new one,** as `stet
  doc io.save` says. That's an exception to rule 13. It wasn't tried.
