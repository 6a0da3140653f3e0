# limbcheck

Checks a giant sum, product or division without redoing it, and if one word of the result is
damaged, says which word and what it should be. It streams the files once, modulo six random 62-bit
primes, and never changes them.

Build it with `stet build -o tmp/limbcheck`, and put that file on your PATH.

    limbcheck sum A B SUM
    limbcheck product A B PRODUCT
    limbcheck division DIVIDEND DIVISOR QUOTIENT REMAINDER

Each operand is a regular file that holds one unsigned number in raw binary, lowest byte first, as
GMP's limbs lie in memory on a PC. An empty file is zero. A word is 64 bits, and word 0 is the lowest.

| Exit code | Meaning |
|-|-|
| 0 | The calculation passed. That's a probabilistic check, and the output gives its odds. |
| 1 | It's wrong, and no repair is offered. |
| 2 | There's no verdict: the command was mistyped, or a file couldn't be read or changed meanwhile. |
| 3 | It's wrong, and a repair is offered. |

## An example
This makes a product, and flips one bit of it.

    python3 -c '
    a, b = 3**100000, 7**100000
    for name, n in ("a", a), ("b", b), ("c", (a * b) ^ (1 << 200000)):
        open(name, "wb").write(n.to_bytes((n.bit_length() + 7) // 8, "little"))'
    limbcheck product a b c

It prints:

    WRONG: the product doesn't hold, but changing one word would repair it.
      file      c
      word      3125 (bytes 25000 to 25007)
      found     0x6f3f3f986d52abae
      proposed  0x6f3f3f986d52abaf (1 bit differs)
      as bytes  af ab 52 6d 98 3f 3f 6f
    The repair was found with 3 random primes, and then passed 3 fresh ones.
    This is a probabilistic check, not a proof. The chance that a wrong repair
    of this size would pass is less than 1 in 10^36. No file was changed.

To apply the repair, write those bytes into a copy, and check the copy.

    cp c repaired
    python3 -c '
    with open("repaired", "r+b") as file:
        file.seek(25000)
        file.write(bytes.fromhex("af ab 52 6d 98 3f 3f 6f"))'
    limbcheck product a b repaired

## How it works
The terms that the equation only adds or subtracts are combined as they stream past, and reduced
once. That's all three numbers of a sum, and a division's dividend and remainder.

If word k is off by d, the two sides of the equation differ by d × 2^(64k), or for a quotient by that
times the divisor. The search divides the difference by 2^64 once for each position, modulo three of
the primes, until what's left fits in a word. A quick estimate rules out nearly every
position, and the rest are worked out exactly. It then reads that word again, and tries the repair
on the other three primes, which it hasn't seen.

On four shared cores with AVX-512, and 12 GiB of files in the page cache, it checks a sum in 1.0 s,
and a product or a division in 1.3 s. Over half of that is the system copying the files out of its
cache. A search adds up to 0.1 s. Each run used under 5 MB.

## What's proved, and what's tested
Proved:
- Reciprocal multiplication gives exact remainders for sums, differences, products and powers.
- A correct calculation of any size passes, given the true residues. For a product those are its
  three numbers'. For a sum they're those of SUM - A - B. For a division they're those of the
  divisor, the quotient and DIVIDEND - REMAINDER, and its remainder must have been found to be below
  its divisor.
- The program uses files only to read them. Its limits also refuse any write as it runs.

Checked on every run, with a proof that the check can't be skipped:
- A repair is offered only if it balances the equation modulo all six primes.

Only tested:
- Getting those residues from the files, including the subtractions, and comparing a remainder with
  its divisor. Each is compared with a plain version, and the built program with Python's arithmetic.
- That the primes are prime and different, and that the three fresh ones can each reject a repair.
- That one damaged word is found, so that the estimate never rules it out, and that a repaired
  remainder is below its divisor.
- That the report says what was decided, with the right odds, and that each file is streamed once.

Memory use was measured by hand. `slow/huge.sh tmp/limbcheck` checks and repairs a 10 GiB product.

All of this assumes that the operands are sound, and so is the machine that runs the check. If you
suspect its memory, run the check twice, or somewhere else.
