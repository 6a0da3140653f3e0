#!/bin/sh
# Tests the output and exit codes of the built program, $PROGRAM. It runs in an empty folder.
set -eu

# Runs a command, saves what it prints in the files out and err, and checks its exit code.
expect_exit() {
  expected_code=$1
  shift
  code=0
  "$@" > out 2> err || code=$?
  if [ "$code" != "$expected_code" ]; then
    echo "$*: expected exit code $expected_code, but got $code: $(cat err)"
    exit 1
  fi
}

expect_text() {
  grep -qF -- "$2" "$1" || { echo "expected '$2' in $1, but got: $(cat "$1")"; exit 1; }
}

printf '\310' > a
printf '\144' > b
printf '\040\116' > c
expect_exit 0 "$PROGRAM" product a b c
expect_text out probabilistic

expect_exit 3 "$PROGRAM" sum a b c
expect_text out "proposed  0x000000000000012c"

expect_exit 2 "$PROGRAM" sum a b missing
expect_text err 'no such file or folder'

# A pipe is refused, and isn't waited for or read as zero.
mkfifo pipe
expect_exit 2 "$PROGRAM" sum a b pipe
expect_text err "it's a pipe"

# Linux gives this regular file a size of 0, though it has bytes. It mustn't be read as zero either.
if [ -f /proc/version ]; then
  : > zero
  expect_exit 2 "$PROGRAM" sum /proc/version zero zero
  expect_text err "it holds more bytes than its size says"
fi

# A repair isn't saved over a checked file, by any name, or into a pipe.
ln c hard
ln -s . here
for name in hard here/a; do
  expect_exit 2 "$PROGRAM" sum --save $name a b c
  expect_text err "it's one of the files that are being checked"
done
expect_exit 2 "$PROGRAM" sum --save pipe a b c
expect_text err "it's a pipe"

# An unfinished save is kept, by whatever way it's reached. A file with no name can't be one.
hidden=.fixed.bcd5c37fb60a29b9.saving~
cp c $hidden
ln -s $hidden link
for name in $hidden link /dev/stdin; do
  expect_exit 2 "$PROGRAM" sum --save fixed a b $name < $hidden
  expect_text err "\"fixed\" can't be saved: a checked file, \"$hidden\", is an unfinished save"
  cmp c $hidden
done
{ rm $hidden; expect_exit 3 "$PROGRAM" sum --save fixed a b /dev/stdin; } < $hidden

# As README.md says, a save removes just the leftover at the name that it takes.
numbered=.fixed.bcd5c37fb60a29b9-2.saving~
touch $hidden $numbered
expect_exit 3 "$PROGRAM" sum --save fixed a b c
[ "$(ls .*.saving~)" = $numbered ]
rm fixed

# This repair is offered, but a gmp file with its count would be negative.
printf '\1' | dd of=large bs=1 seek=2147483647 status=none
printf '\0\0\0\0' > empty
expect_exit 3 "$PROGRAM" sum --format raw,gmp,gmp large empty empty
expect_text out "set the count to 2147483648"
expect_exit 2 "$PROGRAM" sum --format raw,gmp,gmp --save fixed large empty empty
expect_text err "\"fixed\" can't be saved: the repaired number is too large for gmp"
[ ! -s out ]
[ ! -e fixed ]

expect_exit 0 "$PROGRAM" --help
expect_text out usage
expect_text out '--save FILE'
for format in raw gmp hex; do
  expect_text out "$format  "
done
