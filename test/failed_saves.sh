#!/bin/sh
# Saves that fail in ways that need a real standard output.
set -eux

# Runs the program, which has to exit with 3. Its messages are left in `err`.
fail_to_save() {
  code=0
  "$PROGRAM" "$@" 2> err || code=$?
  [ "$code" -eq 3 ]
}

"$PROGRAM" --seed 6 --out mat
"$PROGRAM" --pack 2 --seed 6 --out mats --key keys

ln -s loop loop
for name in loop "$(printf '%0300d' 0)"; do
  fail_to_save --seed 6 --key "$name" > mat.svg
  cmp mat mat.svg

  echo old > keys.html
  fail_to_save --pack 2 --seed 6 --key keys.html --answers "$name" > mats.html
  cmp mats mats.html
  cmp keys keys.html
done

# Descriptor 4 is a pipe whose reader has gone, as after `| lp` with no printer.
mkfifo pipe
exec 3<> pipe 4> pipe 3<&-
for name in /dev/stdout /dev/fd/1 /dev/./stdout /proc/self/fd/1; do
  fail_to_save --pack 2 --seed 6 --out mats.html --key "$name" --answers answers.svg >&4
  grep -qx 'pizza-cuts: not written: --key, --answers; any older copy may not match' err
  [ ! -e answers.svg ]
done
