# limbcheck

Checks a giant sum, product or division without redoing it, and if one word of the result is
damaged, says which word and what it should be. It streams the files once, modulo six random 62-bit
primes, and never changes them.

Build it with `stet build -o tmp/limbcheck`, and put that file on your PATH.

    limbcheck sum [--format FORMAT] [--save FILE] A B SUM
    limbcheck product [--format FORMAT] [--save FILE] A B PRODUCT
    limbcheck division [--format FORMAT] [--save FILE] DIVIDEND DIVISOR QUOTIENT REMAINDER

Each operand is a regular file that holds one unsigned number, in raw binary unless you give
another [format](#formats). A word is 64 bits, and word 0 is the lowest.
A file may have up to 2^48 bytes (256 TiB). A larger one is refused before anything is streamed.

Don't check a file while it's being written, since the verdict or the repair can be wrong. A change is
noticed only by the file's size and timestamps, and two kinds of write can leave those alone: one
through a memory mapping, and one long ordinary write that began just before the run.

| Exit code | Meaning |
|-|-|
| 0 | The calculation passed. That's a probabilistic check, and the output gives its odds. |
| 1 | It's wrong, and no repair is offered. |
| 2 | There's no verdict: the command was mistyped, a file was too large, didn't fit its format, couldn't be read or changed meanwhile, or a repair couldn't be saved. |
| 3 | It's wrong, and a repair is offered. With `--save`, it has been saved. |
| 101 | The report couldn't be written in full, whatever the verdict. A repair that was saved stays saved. |
| 141 | The same, because the report went to a closed pipe. |

## An example
This makes a product, and flips one bit of it.

    python3 -c '
    a, b = 3**100000, 7**100000
    for name, n in ("a", a), ("b", b), ("c", (a * b) ^ (1 << 200000)):
        open(name, "wb").write(n.to_bytes((n.bit_length() + 7) // 8, "little"))'
    limbcheck product --save fixed a b c

It prints:

    WRONG: the product doesn't hold, but changing one word would repair it.
      file      c
      word      3125 (bytes 25000 to 25007)
      found     0x6f3f3f986d52abae
      proposed  0x6f3f3f986d52abaf (1 bit differs)
      as bytes  af ab 52 6d 98 3f 3f 6f
      saved as  fixed
    The repair was found with 3 random primes, and then passed 3 fresh ones.
    This is a probabilistic check, not a proof. The chance that a wrong repair
    of this size would pass is less than 1 in 10^36.
    Caution: this assumes that the operands are sound. If one of them is damaged,
    the repair may spoil a correct product, so make it only in a copy.

Every repair ends with that caution, since the files can't settle which of them is damaged. If a word
of A was damaged after a sum was calculated, the repair changes the correct SUM to match it, so compare
the operands with a backup if you have one.

`fixed` is now a copy of `c` with those bytes written into it, and you can check it in turn.

    limbcheck product a b fixed

The caution names the number that the repair changes: the sum, product, quotient or remainder. If you
gave its file twice, the repaired copy takes that number's place alone. So when `division a b e e`
offers a repair of the remainder, check it with `division a b e fixed`.

## Saving a repair
Nothing is written unless you give `--save FILE` and a repair is offered. FILE then gets the damaged
file's bytes, in the same format, with just the changes that the report gives, including any widening.
A raw file that ends before the top of the word is lengthened to there, with zeros in any gap.

- If FILE exists, it's replaced. If it's a symbolic link, the file that it leads to is.
- FILE has the whole repaired number, or it's as it was. The copy is made in a hidden file beside it,
  and then renamed, so the disk needs room for it as well as any old FILE. A run that's interrupted or
  killed may leave [that file](#unfinished-saves) behind.
- The copy is checked as it's written, modulo the same six primes. If it doesn't hold the repaired number
  in its format, nothing is saved, and the message says that the damaged file has changed. That catches
  any kind of write to it, but for a tiny chance. A run with `--save` takes longer for this, and a sum
  or a division does even if there's no repair.
- If the repair can't be saved, there's no report. The exit code is 2, and the message names FILE and
  the reason. Leave out `--save` to see the report.
- A repair is never saved over one of the files that are being checked, by any name or link. Nor is one
  saved in gmp if the repaired number takes 2 GiB or more, which that format can't hold.

### Unfinished saves
A save's hidden file has a name such as `.fixed.bcd5c37fb60a29b9.saving~`, and can be as large as the
number. If another save of FILE is using that name, it takes the first free one with `-2`, `-3` and so
on before `.saving~`. A save removes a leftover only at the name that it takes. So one stays:

- until FILE is next saved, if it has no number. A run that has no repair to save removes nothing.
- for good, if it has a number, unless as many saves of FILE run at once again. A numbered one is left
  if you interrupt a save that began while another save of FILE was under way.
- if you may not remove it, or its disk has no file locks.

limbcheck doesn't look for them, since that would need access to the whole folder. To find them, run
this in FILE's folder, or if FILE is a symbolic link, in the folder of the file that it leads to.

    ls -l .*.saving~

It's safe to delete one when no save to that folder is running, and you aren't checking it. FILE never
depends on it, and you can make it again by repeating the save.

You can check such a file like any other, but a run that does so refuses to save a repair, since saving
could remove the file. A save by another run still can, so rename it first.

## Formats
`--format` takes one format for all the files, or one for each in order, as in `--format gmp,gmp,hex`.
Leading zeros are allowed in all of them. A format is never guessed, so if you leave out `--format`, a
WRONG report that offers no repair ends with a reminder of it.

| Format | What the file holds |
|-|-|
| `raw` | The default. Binary, lowest byte first, as GMP's limbs lie in memory on a PC. An empty file is zero. |
| `gmp` | GMP's portable format: a count of four bytes, and then exactly that many bytes of the number, both highest first. A count of 0 means zero. |
| `hex` | An optional `0x` or `0X`, one or more hex digits of either case, highest first, and at most one LF or CRLF. The number of digits may be odd. |

- gmp stops just short of 2 GiB, since a count with its top bit set means a negative number.
- Decimal isn't read. Its digits are all hex digits, so it would be mistaken for hex, and a correct
  calculation could be called wrong.
- A file that doesn't fit its format gets no verdict. The message names the file and the reason, such
  as "byte 4 isn't a hex digit", where offsets count from 0.
- If damage has left a stray byte among a hex result's digits, put `0` in its place, in a copy, and
  check the copy to get its repair. If the stray byte isn't in a digit's place, as with a space or an
  extra line ending, delete it instead.

A repair is given in the damaged file's own terms, and its offsets count any count or prefix. This is
the example above, in hex.

    python3 -c '
    a, b = 3**100000, 7**100000
    for name, n in ("a", a), ("b", b), ("c", (a * b) ^ (1 << 200000)):
        open(name, "w").write(hex(n) + "\n")'
    limbcheck product --format hex a b c

Its report has these lines:

      file      c
      word      3125 (bytes 59794 to 59809)
      found     0x6f3f3f986d52abae
      proposed  0x6f3f3f986d52abaf (1 bit differs)
      as digits 6f3f3f986d52abaf

`--save` makes that repair too. To make it by hand, write those digits into a copy, as text.

    cp c repaired
    printf 6f3f3f986d52abaf | dd of=repaired bs=1 seek=59794 conv=notrunc
    limbcheck product --format hex a b repaired

If a gmp or hex file holds only part of the word, or none of it, a line such as one of these comes
before the `word` line. Do that first, since the word's offsets are those of the widened file.

      first     insert 5 zero bytes at byte 4, and set the count to 16
      first     insert 1 zero digit at byte 2

The repair is offered even if the widened file would outgrow gmp or the size limit, and limbcheck
then can't check that copy. `--save` refuses one that outgrows gmp.

## How it works
The terms that the equation only adds or subtracts are combined as they stream past, and reduced
once. That's all three numbers of a sum, and a division's dividend and remainder.

If word k is off by d, the two sides of the equation differ by d × 2^(64k), or for a quotient by that
times the divisor. The search divides the difference by 2^64 once for each position, modulo three of
the primes, until what's left fits in a word. A quick estimate rules out nearly every
position, and the rest are worked out exactly. It then reads that word again, and tries the repair
on the other three primes, which it hasn't seen.

On four shared cores with AVX-512, and 12 GiB of files in the page cache, it checks a sum in 1.0 s,
and a product or a division in 1.3 s. Over half of that is the system copying the files out of its
cache. A search adds up to 0.1 s. Each run used under 5 MB.

From the page cache, the same numbers take about a quarter longer in gmp, and a little over twice as
long in hex. Those files are streamed from their end, where the lowest word is, so the system doesn't
read ahead. From a fast disk they took 2 to 7 times as long as raw files, and a spinning one may be
far slower.

## What's proved, and what's tested
Of a run's six primes, three *search primes* find a repair, and three *fresh primes* test it.
A calculation's *error* is the difference between the two sides of its equation.

Proved of the verdict, starting from the files' bytes, in every format (see `decide` in src/main.stet):
- There's no verdict if a file doesn't fit its format.
- A correct calculation passes, whatever the primes.
- A wrong one passes only if all six primes divide its error, and never with a remainder that isn't
  below its divisor.
- The word that a repair shows as found is the one in the file. With the proposed word in its place,
  the equation holds modulo all six primes, and a remainder is below its divisor. Each repair is checked
  for that as the program runs, and the proof shows that the check is exact and can't be skipped.
- If just one word of the result is damaged, the repair is that word and its true value, even past
  the end of the file. The exception is unlucky primes: all six divide the error, two search primes
  divide the divisor, or all three search primes agree with a change that doesn't balance the equation.

Those proofs are of the fast code that really runs, from decoding hex to searching for the word.

Also proved:
- The search never sees the fresh primes. A repair is just what it found, and at most one is tried on
  them. All six primes are different, and drawn in that run.
- Every report of a repair ends with the caution, which names the number that the repair changes.
- In a gmp or hex file, the zeros that a repair asks for widen the number just to the top of the word,
  and keep its value. Writing a word at the repair's offsets then changes just that word, and the file
  still fits its format, unless a gmp count reaches 2^31.
- No verdict is printed until each file has been checked for changes, after the verdict was worked out.
- A file of over 2^48 bytes is refused, so these proofs cover every size that's accepted. The sizes of
  a command's files can always be added up without a panic.
- A file is refused if, when it's opened, it has bytes past the size that the system reports.
- The exit code that's chosen for a verdict is the one in the table above. It's 0, 1 or 3 only if the
  whole report was written, and otherwise it's 101 or 141.

Proved of `--save`:
- The program writes at most one file, FILE, and only for a repair that's offered. It saves that before
  it prints the report.
- A save begins only once FILE has been found to be none of the checked files.
- The copy has all of the damaged file's bytes, in order, with the repair's zeros inserted, any count set
  and the proposed word written at its offsets. It fits its format, and its other words are as they were.
  That FILE holds that copy and nothing more is only tested.

Where the proofs stop:
- They're about runs that reach a verdict. That a run ends, and doesn't panic or refuse a good file,
  is only tested.
- They take each file to keep the size that it had when it was opened, and its contents. So they
  say nothing of a file that's being written.
- They trust Stet's standard library, including that work on several cores gives a plain loop's result,
  and that a save writes all of its bytes or none. On a disk with no journal, such as FAT or exFAT,
  a power cut during a save can lose both the old FILE and the new one.
- They say nothing about chance, so they don't show that unlucky primes are rare.

Checked as it runs:
- Each modular inverse that the search uses. A wrong one, from a modulus that isn't prime, would stop
  the run with no verdict. No proof assumes that the primes are prime.

Only tested:
- That the primes are prime, that each draw gives new ones, and that the odds are worked out rightly.
- That the right files are opened, each in the format that was given for it, and that one that's
  changed or replaced is noticed.
- The reason that's given for a file that doesn't fit its format, and the offset of a stray byte.
- That a report has the same words and odds in every format, apart from where and how to write the word.
- That a report prints what was worked out: the verdict, the words, the offsets and the zeros. So it's
  only tested that following it by hand gives the saved file.
- That only a repair has the caution.
- That the program exits with the chosen code, and that 141 is just for a closed pipe.
- The reason that's given when no repair is offered, and the reminder of `--format`.
- That each file is streamed once, apart from the copy that `--save` makes.
- That FILE is whole or as it was after a kill, a power cut or a failing disk at any point in a run, and
  when two runs save to it at once.
- That nothing is saved if a checked file's size or timestamps change while the copy is made.
- That the check of the copy passes just the repaired number, whichever byte of the damaged file changes
  unseen, and whenever. test/mapping.py tries that through a real memory mapping.
- That a checked file is left alone if it has an unfinished save's name, or if FILE becomes a link to it
  during the run.
- That a save removes a leftover hidden file that has no number, and leaves a numbered one.
- That a repair is saved whenever it can be, and the reason that's given when it can't.
- That a file of 2^48 bytes is accepted, and that a larger one is named as too large, before any is
  streamed. test/limit.py tries both in every place of every command, and stops the runs that start.
  It also runs each command on the largest gmp files.
- That nothing else panics at that size. No test streams a whole such file, so its last bytes, the end
  of its search and its report are each tested alone.
- That memory doesn't grow with the files. test/memory.py has each command find a repair in raw files
  of 128 to 256 MiB, and of 2 to 4 GiB, and in gmp and hex files of two sizes, up to 1 GiB and 256 MiB.
  On four cores, its peak may rise by 2 MiB at most, to 8 MiB at most. Saving a repair of up to
  128 MiB has to stay within 8 MiB too.

Tests also compare the tuned code with plain versions, and the built program with Python's arithmetic.
`slow/huge.sh tmp/limbcheck` checks a 10 GiB product and saves its repair, which needs that much disk.

All of this assumes that the operands are sound, and so is the machine that runs the check. If you
suspect its memory, run the check twice, or somewhere else.
