#!/bin/sh
# Checks and repairs a 10 GiB product, in sparse files. Give it the built program's path.
# The repaired copy needs 10 GiB of disk.
set -eu
program=$(realpath "$1")
folder=$(mktemp -d)
trap 'rm -r "$folder"' EXIT
cd "$folder"

# Writes a byte, given in octal, at an offset of a file.
put() { printf "\\$3" | dd of="$1" bs=1 seek="$2" conv=notrunc status=none; }

# With x = 256^high, (5x + 3)(11x + 7) = 55x^2 + 68x + 21.
high=$((5 << 30))
put a 0 003; put a $high 005
put b 0 007; put b $high 013
put c 0 025; put c $high 104; put c $((2 * high)) 067
"$program" product a b c

put c $((2 * high - 1)) 200
code=0
"$program" product --save fixed a b c > out || code=$?
cat out
[ $code = 3 ]
grep -q "word      $((high / 4 - 1)) (" out
grep -q 'proposed  0x0000000000000000' out
"$program" product a b fixed
put c $((2 * high - 1)) 000
cmp c fixed
