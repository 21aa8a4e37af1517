#!/bin/sh
# Runs the built program, $PROGRAM, in an empty folder.
set -eu

expect_count() {
  count=$(grep -o "class=\"$2\"" "$3" | wc -l)
  [ "$count" -eq "$1" ] || { echo "expected $1 of $2 in $3, but found $count"; exit 1; }
}

"$PROGRAM" --seed 7 --key key.svg > mat.svg
expect_count 18 mark mat.svg
slices=$(grep -c 'class="slice"' key.svg)
for kind in pepperoni mushroom olive; do expect_count "$slices" "$kind" mat.svg; done

code=0
"$PROGRAM" --seed 7 --out mat.svg/inside.svg 2> err || code=$?
[ "$code" -eq 3 ] || { echo "a failed save exited with $code: $(cat err)"; exit 1; }
