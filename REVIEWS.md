# Reviews

## 2027-01-09, at 0a2fd90
Two small bugs were found. No verdict, repair or saved number was wrong, outside the gaps listed last.

### What was tried
- About 5,300 generated runs with `--save`, against Python's arithmetic: every command, mixed formats,
  none to two damaged words, and sizes from empty to 16 MiB, around the edges of words and reads. Each
  saved file was compared with the true number, and with the report followed by hand.
- Large files: gmp at its limit, a raw repair 5 GiB past the end, a hex one that inserts over 2^32 zeros,
  and a search through 64 GiB.
- About 80 odd choices of FILE and inputs: links of each kind, `..`, folders, devices, standard input,
  the inputs' own names, and names that aren't UTF-8. Also malformed hex.
- A 1 GiB save that was interrupted, killed or run four times at once, or whose inputs were changed or
  replaced meanwhile. Also a save that ran into a limit on file size.

### Bugs, worst first
Both start from these files.

    printf '\310' > a; printf '\144' > b; printf '\041\116' > c

**1. A report that can't be written still exits with 3 or 1.**

    limbcheck product a b c > /dev/full

- Right: 101. NOTES.md says "If the verdict can't be written, the exit code is 101".
- Seen: 3, with "The program couldn't write its standard output." on standard error. A wrong calculation
  with no repair exits with 1, and only a pass exits with 101. It's the same with `>&-`, or with a report
  file that can't grow. So on a full disk, a script is told that a repair is offered, and its report is
  empty.

**2. `--save` deletes a checked file, if that's the hidden file that an interrupted save left.**
A killed `--save fixed` leaves `.fixed.bcd5c37fb60a29b9.saving~`, which may be complete. It takes an
unusual command to meet this: one that checks that file, saves to `fixed` again, and is offered a repair.

    mv c .fixed.bcd5c37fb60a29b9.saving~
    limbcheck product --save fixed a b .fixed.bcd5c37fb60a29b9.saving~

- Right: the checked file is left alone, whether the save is made or refused. SPEC.md says "the original
  files are never altered", as does rule 5 of NOTES.md.
- Seen: the checked file is deleted, and nothing is saved. The exit code is 2, and the message says that
  the file "has changed since it was read". The same happened to a real 1 GiB leftover, given as an operand.

### Known gaps, for the owner to decide
- **A write through a memory mapping can spoil a saved file, with no warning.** A bit of the result was
  flipped that way during the copy. The run exited with 3 and said `saved as`, and FILE was wrong.
  Checking FILE afterwards would show it, but the report doesn't suggest that.
- **An operand that's cut short can get a correct result "repaired".** With A's last byte missing, `sum
  --save` saved a wrong sum. The report's caution covers this.
- **A mistaken format gets a verdict.** Correct hex files without `--format` are called WRONG. Decimal 15,
  27 and 42 under `sum --format hex` get a repair, to `3c`. The report doesn't say which format it read.
- **A gmp repair that would fit can be refused.** With a count of 2^31 − 1 and one bit flipped in the top
  byte, the true number needs no more bytes. But widening takes the count to 2^31, so `--save` says "the
  repaired number is too large for gmp". Counts from 2^31 − 7 up have such a short top word.
- **`--save FOLDER` can stop a correct calculation from passing.** If `d/a` is a link to `../a`, then
  `product --save d d/a b PRODUCT` exits with 2, and advises editing package.stet. The ticket says that with
  no repair, the output is as without the option. NOTES.md gives this as an exception.
- **On FAT or exFAT, a power cut during the rename can lose both the old FILE and the new one,** as `stet
  doc io.save` says. That's an exception to rule 13. It wasn't tried.

## 2027-01-09, second review, at 1025087
One more small bug was found. The code hasn't changed since the first review, and both of its bugs were
seen again. No verdict, repair or saved number was wrong, outside the first gap below.

### What was tried
- About 41,000 generated runs with `--save`, against Python's arithmetic, on patterned numbers: all ones,
  powers of two, long borrows, remainders just below the divisor, and quotients that are one too small.
  They ran on one, three and four cores, often with the files out of the page cache. About 400 ran under
  valgrind, which hides AVX-512.
- About 6,900 flipped bits: each bit of small gmp and hex results, including any count, prefix and line
  ending. With README.md's advice on stray bytes, every hex file ended as the true number.
- About 3,000 runs of the built program with a system call made to fail, by strace. FILE was always whole
  or as it was. Also reads and a sync that stalled for 35 to 70 s.
- Eight signals during a 1 GiB save, stopping and resuming one, and interrupting one of two at once.
- Files and folders with few permissions, low limits on memory and open files, closed standard streams,
  a deleted working folder, names of 255 bytes, and repeated or misplaced options.

### Bug
**An interrupted save's hidden file isn't removed by the next save, if another save was under way.**
A user meets this by starting the command twice, and pressing Ctrl-C on the second. Here the first is
paused only to make the timing sure.

    head -c 1G /dev/zero > a; : > b; cp a c; printf X | dd of=c conv=notrunc
    limbcheck sum --save fixed a b c & first=$!
    until ls .fixed.*~ 2> /dev/null; do :; done; kill -STOP $first
    limbcheck sum --save fixed a b c & second=$!
    until ls .fixed.*-2.*~ 2> /dev/null; do :; done; sleep 0.1; kill $second; kill -CONT $first; wait
    limbcheck sum --save fixed a b c; ls -lA

- Right: no hidden file is left. README.md says that an interrupted run "may leave the hidden file
  behind, and the next save of FILE removes it".
- Seen: the last save exits with 3, and `fixed` is right. But `.fixed.bcd5c37fb60a29b9-2.saving~` is still
  there, with hundreds of megabytes in it, and it outlasts further saves too. It can be as large as the
  number, and nothing tells the user of it. After a lone save is interrupted, the next does clean up.

### Known gaps, for the owner to decide
- **An ordinary write can go unnoticed too, if it began just before the run.** README.md's one example
  of an unseen change is a memory mapping, but one long `write` call sets a file's times only as it
  starts. A 1 GiB result was overwritten in place by one such call, which began 5 ms before the run and
  changed a byte near the end. The run exited with 3, and FILE was wrong at that byte, in seven
  tries of seven. Likewise, a correct sum that was being written over a blank file of its size was
  called WRONG, and passed a moment later.
- **"Run the check twice" may not read the disk twice.** That's README.md's advice for suspect memory.
  With 4 GiB of files, the first run read 4 GiB from the disk, and the second read nothing. So a bit that
  had flipped in the page cache would give the same wrong answer both times. The flip itself wasn't tried.
- **"Can't be saved" doesn't always mean that the old FILE is still there.** When the folder's sync was
  made to fail, after the rename, the run exited with 2 and said so, but FILE had the whole repaired
  number. Rule 13 allows that.
