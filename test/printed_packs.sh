#!/bin/sh
# Packs that may already be printed. Each has to go on keeping the same seeds, so if a row fails, undo
# the change that moved it. Add rows, but never edit one. printed_mats.sh pins what a seed gives.
set -eu

failures=0
while IFS='|' read -r order pinned; do
  "$PROGRAM" $order --out mats.html
  kept=$(echo $(sed -n 's/.*>Seed \([0-9]*\),.*/\1/p' mats.html))
  if [ " $kept" != "$pinned" ]; then
    echo "$order kept $kept, but was printed as$pinned"
    failures=$((failures + 1))
  fi
done <<'END'
--pack 3 --seed 6 | 6 7 8
--pack 3 --seed 999999 | 999999 1000000 1000001
--pack 3 --seed 4294967294 | 4294967294 4294967295 0
--pack 16 --seed 0 --cuts 2 --marks 8 pineapple pepper | 0 1 3 4 5 7 9 11 12 14 18 22 23 24 25 26
--pack 13 --seed 0 --cuts 2 --marks 6 pineapple pepper | 0 1 2 3 4 7 11 13 31 37 97 150 170
--pack 3 --seed 76 --cuts 2 --marks 6 pepperoni mushroom olive pepper basil | 81 86 135
--pack 3 --seed 4916 --marks 10 pepper basil mushroom pepperoni | 4917 4918 4919
--pack 4 --seed 1 --marks 10 pepperoni mushroom olive pepper basil | 2 4 5 7
--pack 8 --seed 0 --cuts 2 --marks 17 olive | 0 1 2 4 5 6 7 8
--pack 12 --seed 0 --cuts 4 --marks 6 pepper pepper | 0 1 2 3 4 6 10 11 33 34 46 83
END

[ "$failures" -eq 0 ]
