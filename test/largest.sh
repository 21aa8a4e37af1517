#!/bin/sh
# The largest orders: the most sets of cuts to try, and the most toppings that find room.
set -eu

"$PROGRAM" --seed 1 --cuts 4 --marks 24 --out mat.svg --key key.svg olive
[ "$(grep -c 'Cut from' key.svg)" -eq 4 ]
for cut in '1 to 11' '3 to 17' '8 to 16' '12 to 21'; do grep -q ">Cut from $cut<" key.svg; done

"$PROGRAM" --seed 1 --marks 24 --out mat.svg pepperoni mushroom pepper basil pineapple
[ "$(grep -c 'class="pineapple"' mat.svg)" -eq 6 ]

# With everything at its limit, the search finds no room, and doesn't ask for more marks.
code=0
"$PROGRAM" --seed 1 --cuts 4 --marks 24 olive basil pepper mushroom pineapple 2> err || code=$?
[ "$code" -eq 1 ]
grep -q 'too thin for its toppings; try fewer cuts or toppings$' err
