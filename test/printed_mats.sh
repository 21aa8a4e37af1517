#!/bin/sh
# Mats that may already be printed. Each footer has to go on giving the same pizza and the same
# answer, so if a row fails, undo the change that moved it. Add rows, but never edit one.
#
# The checksum covers what's on the pizza and where, and not how it's drawn.
set -eu

failures=0
while IFS='|' read -r order pinned; do
  case $order in '#'* | '') continue ;; esac

  "$PROGRAM" $order --out mat.svg --key key.svg
  answer=$(sed -n 's/.*>Cut from \([0-9]*\) to \([0-9]*\)<.*/\1-\2/p' key.svg)
  pizza=$(
    sed -n -e 's/.*class="\([a-z]*\)" transform="translate(\([^)]*\)).*/\1 \2/p' \
      -e 's/.*class="mark" cx="\([^"]*\)" cy="\([^"]*\)".*/mark \1 \2/p' mat.svg |
      LC_ALL=C sort | cksum | cut -d ' ' -f 1
  )
  made=$(echo $answer, $pizza)
  if [ " $made" != "$pinned" ]; then
    echo "$order gave $made, but was printed as$pinned"
    failures=$((failures + 1))
  fi
done <<'END'
# The usual order, with the least and the greatest seed.
--seed 0 | 2-9 4-13 7-15, 1106813184
--seed 1 | 2-12 3-10 7-16, 788461952
--seed 2 | 2-13 4-11 6-15, 4131879812
--seed 3 | 3-13 5-12 8-17, 4117992487
--seed 4 | 2-10 2-12 7-16, 3278426943
--seed 5 | 4-12 6-17 9-15, 2507310692
--seed 6 | 2-11 4-15 9-17, 153618440
--seed 7 | 5-16 6-14 10-18, 4273340726
--seed 999999 | 4-13 7-18 8-16, 3350311422
--seed 4294967295 | 1-11 6-14 6-16, 2741423120

# Each number of marks, with shares of every size.
--seed 101 --cuts 2 --marks 6 pepper pepper | 2-5 3-6, 1126496509
--seed 102 --cuts 2 --marks 7 pepperoni mushroom olive | 1-4 2-6, 3741606169
--seed 103 --cuts 2 --marks 8 basil olive basil pineapple | 2-7 4-8, 2436308963
--seed 104 --cuts 2 --marks 9 pepperoni mushroom pepper basil pineapple | 3-7 5-9, 199124382
--seed 105 --cuts 2 --marks 10 olive | 1-6 2-8, 1859576171
--seed 106 --cuts 2 --marks 11 olive basil | 1-7 4-10, 3245086219
--seed 107 --cuts 2 --marks 12 pepper pepper | 1-7 3-11, 1379897634
--seed 108 --cuts 2 --marks 13 pepperoni mushroom olive | 2-8 5-11, 1283654512
--seed 109 --cuts 2 --marks 14 basil olive basil pineapple | 1-7 5-11, 505345893
--seed 110 --cuts 2 --marks 15 pepperoni mushroom pepper basil pineapple | 2-10 7-15, 3510813849
--seed 111 --cuts 2 --marks 16 olive | 4-11 9-16, 2255309651
--seed 112 --cuts 2 --marks 17 olive basil | 4-14 8-16, 1254784741
--seed 113 --cuts 2 --marks 18 pepper pepper | 3-11 8-17, 911277828
--seed 114 --cuts 2 --marks 19 pepperoni mushroom olive | 3-12 8-17, 2031856123
--seed 115 --cuts 2 --marks 20 basil olive basil pineapple | 2-12 8-16, 2779672183
--seed 116 --cuts 2 --marks 21 pepperoni mushroom pepper basil pineapple | 6-16 10-20, 2250944538
--seed 117 --cuts 2 --marks 22 olive basil | 2-11 4-15, 2922932181
--seed 118 --cuts 2 --marks 23 olive basil | 5-16 12-22, 195226585
--seed 119 --cuts 2 --marks 24 pepper pepper | 6-16 11-23, 3873294303
--seed 120 --cuts 3 --marks 6 pepperoni mushroom olive | 1-4 2-6 3-5, 1860100917
--seed 121 --cuts 3 --marks 7 basil olive basil pineapple | 2-5 3-7 4-7, 4173552985
--seed 122 --cuts 3 --marks 8 basil olive basil pineapple | 2-6 3-8 4-7, 1422123682
--seed 123 --cuts 3 --marks 9 olive | 1-5 3-8 5-9, 2155587547
--seed 124 --cuts 3 --marks 10 olive basil | 2-7 3-9 6-10, 340967616
--seed 125 --cuts 3 --marks 11 pepper pepper | 3-9 5-11 7-11, 2774312461
--seed 126 --cuts 3 --marks 12 pepperoni mushroom olive | 2-10 3-9 6-12, 3038982758
--seed 127 --cuts 3 --marks 13 basil olive basil pineapple | 1-8 2-7 4-11, 1809761316
--seed 128 --cuts 3 --marks 14 pepperoni mushroom pepper basil pineapple | 2-8 4-11 8-14, 3949767280
--seed 129 --cuts 3 --marks 15 olive | 2-10 4-11 7-15, 577293802
--seed 130 --cuts 3 --marks 16 olive basil | 4-12 6-16 9-16, 606635902
--seed 131 --cuts 3 --marks 17 pepper pepper | 2-11 3-9 6-15, 1254910985
--seed 132 --cuts 3 --marks 18 pepperoni mushroom olive | 3-13 6-18 9-17, 1625811091
--seed 133 --cuts 3 --marks 19 basil olive basil pineapple | 2-13 4-12 7-16, 3350264245
--seed 134 --cuts 3 --marks 20 pepperoni mushroom pepper basil pineapple | 4-14 7-19 9-18, 1110255063
--seed 135 --cuts 3 --marks 21 olive | 6-14 8-19 12-21, 465515981
--seed 136 --cuts 3 --marks 22 olive basil | 3-15 7-17 10-22, 1519970107
--seed 137 --cuts 3 --marks 23 pepper pepper | 4-16 6-20 14-23, 1023758771
--seed 138 --cuts 3 --marks 24 pepperoni mushroom olive | 1-14 2-13 7-20, 1456047708
--seed 139 --cuts 4 --marks 6 pepper pepper | 1-4 2-5 2-6 4-6, 2653509012
--seed 140 --cuts 4 --marks 7 pepperoni mushroom olive | 1-4 2-5 2-6 4-7, 1959355291
--seed 141 --cuts 4 --marks 8 olive | 1-6 2-5 3-6 3-8, 2592279241
--seed 142 --cuts 4 --marks 9 olive basil | 2-8 3-7 4-9 5-8, 4066916403
--seed 143 --cuts 4 --marks 10 pepper pepper | 2-7 2-8 3-7 5-10, 1880574445
--seed 144 --cuts 4 --marks 11 pepperoni mushroom olive | 3-7 3-9 5-11 7-11, 3019693557
--seed 145 --cuts 4 --marks 12 olive | 1-7 3-11 4-8 5-10, 3032260626
--seed 146 --cuts 4 --marks 13 olive basil | 1-6 1-10 3-9 7-12, 2187666737
--seed 147 --cuts 4 --marks 14 pepper pepper | 2-8 4-13 5-12 6-11, 1623949929
--seed 148 --cuts 4 --marks 15 pepperoni mushroom olive | 2-11 3-9 6-15 7-13, 1228471398
--seed 149 --cuts 4 --marks 16 olive | 3-11 4-9 6-16 7-14, 3983754542
--seed 150 --cuts 4 --marks 20 olive | 4-15 5-12 7-19 9-17, 3806789600

# These depend on max_draws, max_moves, max_layouts and hopeless_rivals, in that order.
--seed 306002 --cuts 3 --marks 6 olive | 2-5 3-6 4-6, 3680191789
--seed 307002 --cuts 3 --marks 7 olive | 1-4 2-5 4-7, 2411368509
--seed 416040 --cuts 4 --marks 16 basil olive basil pineapple | 3-13 4-12 5-11 8-16, 2951187571
--seed 323001 --cuts 3 --marks 23 olive | 2-14 7-16 9-21, 896430670

# That last one moves if hopeless_rivals is lowered, and this one if it's raised.
--seed 9 --cuts 3 --marks 24 olive | 5-14 7-20 12-24, 4131041826
END

[ "$failures" -eq 0 ]
