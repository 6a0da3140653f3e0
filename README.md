# limbcheck

limbcheck checks a giant sum, product or division without redoing it. If one word of the result is
damaged, as by faulty memory, it says which word and what it should be, and it can save a repaired copy.
It streams your files once, in a few megabytes of memory, and never changes them.

## Checking a result
Build the program, and put it on your PATH.

```sh
stet build -o tmp/limbcheck
export PATH="$PWD/tmp:$PATH"
```

There's a command for each kind of calculation.

```text
limbcheck sum [--format FORMAT] [--save FILE] A B SUM
limbcheck product [--format FORMAT] [--save FILE] A B PRODUCT
limbcheck division [--format FORMAT] [--save FILE] DIVIDEND DIVISOR QUOTIENT REMAINDER
```

Each file holds one unsigned number, in raw binary unless you give another [format](#formats). A word is
64 bits, and word 0 is the lowest. A division needs its remainder, so an exact one takes an empty file.

| Exit code | Meaning |
|-|-|
| 0 | The calculation passed. That's a probabilistic check, and the report gives its odds. |
| 1 | It's wrong, and no repair is offered. |
| 2 | There's no verdict. The command was mistyped, a repair couldn't be saved, or a file was too large, didn't fit its format, couldn't be read or changed meanwhile. |
| 3 | It's wrong, and a repair is offered. With `--save`, it has been saved. |
| 101 | The report couldn't be written in full. A repair that was saved stays saved. |
| 141 | The report went to a closed pipe. A saved repair stays then too. |

## Repairing a result
Run this in an empty folder. It makes a product, flips one bit of it, and checks it.

```sh
python3 -c '
a, b = 3**100000, 7**100000
for name, n in ("a", a), ("b", b), ("c", (a * b) ^ (1 << 200000)):
    open(name, "wb").write(n.to_bytes((n.bit_length() + 7) // 8, "little"))'
limbcheck product --save fixed a b c
```

```text
WRONG: the product doesn't hold, but changing one word would repair it.
  file      c
  word      3125 (bytes 25000 to 25007)
  found     0x6f3f3f986d52abae
  proposed  0x6f3f3f986d52abaf (1 bit differs)
  as bytes  af ab 52 6d 98 3f 3f 6f
  saved as  fixed
The repair was found with 3 random primes, and then passed 3 fresh ones.
This is a probabilistic check, not a proof. The chance that a wrong repair
of this size would pass is less than 1 in 10^36.
Caution: this assumes that the operands are sound. If one of them is damaged,
the repair may spoil a correct product, so make it only in a copy.
```

`fixed` is now a copy of `c` with that word put right, so it passes.

```sh
limbcheck product a b fixed
```

Nothing is written unless you give `--save FILE` and a repair is offered. FILE then gets the damaged
file's bytes, in the same format, with just the changes that the report gives. **An existing FILE is
replaced,** or if it's a symbolic link, the file that it leads to is.

Every repair ends with the caution, since the files can't settle which of them is damaged. Compare the
operands with a backup if you have one. The caution also names the number that the repair changes. If
you gave that number's file twice, the copy takes that number's place alone.

## Formats
`--format` takes one format for all the files, or one for each in order, as in `--format gmp,gmp,hex`.
Leading zeros are allowed. A format is never guessed, so if you leave out `--format`, a WRONG report
with no repair reminds you of it.

| Format | What the file holds |
|-|-|
| `raw` | It's binary, lowest byte first, as GMP's limbs lie in memory on a PC. An empty file is zero. |
| `gmp` | It has a count of four bytes, and then exactly that many bytes of the number, both highest first. A count of 0 means zero. |
| `hex` | It has an optional `0x` or `0X`, one or more hex digits of either case, highest first, and at most one LF or CRLF. The number of digits may be odd. |

A file that doesn't fit its format gets no verdict, and the message names the file and the reason. If a
hex result has a stray byte in a digit's place, put `0` there in a copy, and check the copy. Delete any
other stray byte, such as a space or an extra line ending.

To repair a copy by hand, write the report's `as bytes` or `as digits` at the offsets that it gives. Those
count from 0, and include any count or prefix. A raw file that ends too soon is lengthened with zeros to
the top of the word. A gmp or hex file is widened first, as a line like this one says, and the offsets are
then those of the widened file.

```text
  first     insert 5 zero bytes at byte 4, and set the count to 16
```

## How it works
limbcheck tests the equation modulo six random primes of 62 bits. If word k is off by d, the two sides
differ by d × 2^(64k), or for a quotient by that times the divisor. That difference is the *error*. With
three *search primes*, limbcheck divides it by 2^64 once for each position, until what's left fits in a
word. It then reads that word again, and tries the repair on the other three, the *fresh primes*.

On four cores with AVX-512, it checks 12 GiB of cached raw files in 1.0 to 1.3 s and under 5 MB, and a
search adds up to 0.1 s. gmp takes a quarter longer, and hex a little over twice as long. Those two are read
from their end, so they took 2 to 7 times as long as raw from a fast disk, and a spinning one may be far
slower. A save takes longer too, and with `--save`, a sum or a division does even if there's no repair.

## What's proved, and what's only tested
The proofs are of the fast code that really runs, from the files' bytes in every format, at every size
that's accepted. These things are proved of the verdict (see `decide` in src/main.stet):

- A correct calculation passes, whatever the primes. A wrong one passes only if all six primes divide its
  error, and never with a remainder that isn't below its divisor.
- If just one word of the result is damaged, the repair is that word and its true value, even past the
  end of the file. The exception is unlucky primes: all six divide the error, two search primes divide
  the divisor, or all three search primes agree with a change that doesn't balance the equation.
- A repair's found word is the one in the file. With the proposed word in its place, the equation holds
  modulo all six primes, and a remainder is below its divisor. Each repair is checked for that as the
  program runs, and the proof shows that the check is exact and can't be skipped.
- The six primes are different, and drawn in that run. The search never sees the fresh ones, and at most
  one repair, the one that it found, is tried on them.
- There's no verdict on a file that doesn't fit its format, is too large, or has bytes past its
  reported size when it's opened, as those in /proc do. The sizes can always be added up without a panic.

These are proved of the report and of `--save`:

- No verdict is printed until each file has been checked for changes, after the verdict was worked out.
- Every repair ends with the caution, which names the number that it changes.
- A repair's zeros widen a gmp or hex number just to the top of the word, and keep its value. Writing at
  its offsets changes just that word, and the file still fits its format, unless a gmp count reaches 2^31.
- The chosen exit code is the one in the table, and it's 0, 1 or 3 only if the whole report was written.
- The program writes at most one file, FILE, and only for a repair that's offered. It does so before it
  prints the report, and after it has found that FILE is none of the checked files.
- The copy has all of the damaged file's bytes, in order, with just the repair's changes, and fits its
  format.

The rest is only tested, against plain versions of the code and Python's arithmetic among other things:

- The primes are prime, each draw gives new ones, and the odds are worked out rightly. No proof assumes
  that they're prime. The search checks each modular inverse as it runs, and a wrong one would stop it.
- The right files are opened, each in its format, and streamed once, apart from a save's copy. One that's
  changed or replaced is noticed, and then nothing is saved.
- A report prints what was worked out, with the same words and odds in every format, so following it by
  hand gives the saved file. Only a repair has the caution. Reasons, a stray byte's offset and the reminder
  of `--format` are right.
- The program exits with the chosen code, and 141 is just for a closed pipe.
- A repair is saved whenever it can be, and FILE holds the copy and nothing more. The check of the copy
  passes just the repaired number, whichever byte of the damaged file changes unseen, and whenever.
- FILE is whole or as it was after a kill, a power cut or a failing disk, and when two runs save at once.
- A checked file is left alone if it has an unfinished save's name, or if FILE becomes a link to it.
  Leftover hidden files are removed or kept as [described below](#unfinished-saves).
- A run ends, and doesn't panic or refuse a good file. A file of 2^48 bytes is accepted, and a larger one
  is named as too large. No test streams a whole such file, so its last bytes, the end of its search and
  its report are each tested alone.
- Memory doesn't grow with the files. On four cores it stays within 8 MiB, for raw files of up to 4 GiB,
  gmp of up to 1 GiB, hex of up to 256 MiB, and saves of up to 128 MiB.

The proofs are about runs that reach a verdict, and take each file to keep its size and contents. They say
nothing about chance, so they don't show that unlucky primes are rare. They also trust Stet's standard
library, including that work on several cores gives a plain loop's result, and that a save writes all of
its bytes or none.

## Limits
- **The machine that runs the check has to be sound.** If you suspect its memory, run the check on
  another. A second run may read the files from the system's cache, so running the check twice doesn't
  rule out bad memory.
- **Don't check a file while it's being written,** since the verdict or the repair can be wrong. A change
  is noticed only by the file's size and timestamps. A write through a memory mapping can leave those
  alone, and so can one long ordinary write that began just before the run.
- Each file has to be a regular file, and not a pipe. One of over 2^48 bytes (256 TiB) is refused before
  anything is streamed.
- gmp stops just short of 2 GiB, since a count with its top bit set means a negative number.
- Decimal isn't read. It would be mistaken for hex, so a correct calculation could be called wrong.
- A repair is offered even if the widened file would outgrow gmp or the size limit, and limbcheck then
  can't check that copy. `--save` refuses one whose widened gmp number would take 2 GiB or more.

### When a save fails
If a repair can't be saved, there's no report, and the message names FILE and the reason. Leave out
`--save` to see the report.

- A repair is never saved over a file that's being checked, by any name or link.
- The copy is made in a hidden file beside FILE and then renamed, so FILE has the whole repaired number,
  or it's as it was. The disk needs room for the copy as well as any old FILE.
- The copy is checked as it's written, modulo the same six primes. If it doesn't hold the repaired number
  in its format, nothing is saved, and the message says that the damaged file has changed. That catches
  any kind of write to it, but for a tiny chance.
- If the folder can't be synced after the rename, the run says that FILE "can't be saved", though FILE
  has the whole repaired number.
- On a disk with no journal, such as FAT or exFAT, a power cut during a save can lose both the old FILE
  and the new one.

### Unfinished saves
An interrupted run may leave its hidden file, which can be as large as the number, with a name such as
`.fixed.bcd5c37fb60a29b9.saving~`. If another save of FILE is using that name, a save takes the first free
one with `-2`, `-3` and so on before `.saving~`. It removes a leftover only at the name that it takes. So
one with no number stays until a repair is next saved to FILE, and a numbered one stays until as many saves
of FILE run at once again. Either stays if you may not remove it, or if its disk has no file locks.

limbcheck doesn't look for leftovers. To find them, run `ls -l .*.saving~` in FILE's folder, or if FILE is
a symbolic link, in the folder of the file that it leads to. FILE never depends on one, so it's safe to
delete when no save to that folder is running, and you aren't checking it. You can check one, but that run
refuses to save a repair, and a save by another run can still remove it, so rename it first.

## Working on the program
Start with `give_verdict` in src/main.stet, which has a run's steps. NOTES.md has the rules to keep.

| In src/ | Job |
|-|-|
| input, layout, hex_digits | They open and read the files, in each format. |
| streaming/, reducer, subtraction, comparison | They reduce the numbers to a calculation's residues. |
| calculation, verdict, search, sieve | They test the equation, and look for the damaged word. |
| report, saving, audit | They word the report, and save and check the copy. |
| end_to_end/ | These tests run the whole program on a simulated machine. |

A change has to pass `stet prove --thorough` and `stet test --thorough --scripts`.
`slow/huge.sh tmp/limbcheck` also checks a 10 GiB product and saves its repair, which needs that much disk.
