# Notes

## Open questions
- How many is "a few" cuts, and how many marks are there? The title says three cuts, so that's the
  default. The command takes 2 to 4 cuts and 6 to 24 marks. It tries every set of cuts before it
  prints a puzzle, and each further cut would make that some 40 times slower.
- What are "the required toppings"? Every piece gets the same share, which the user chooses. It has
  at most five toppings, which already crowds a pizza with three cuts.
- Does "only one set of cuts works" cover sets with more cuts than the mat asks for? It's taken not
  to. It does cover sets with fewer. About 1 usual mat in 250 can also be shared out with four cuts,
  and most mats with one topping and two or three cuts can with an extra cut.
- Should a mat be refused if its only clear lanes between the toppings are the answer's? It's printed
  today, though that falls short of rule 5. It happens on crowded mats, mostly with four or five
  toppings on 6 or 7 marks. Refusing them would break rule 7 for those seeds.
- Should the command try another seed when it chose the seed itself and found no puzzle? Today it
  exits with 1. Trying again would rescue some crowded orders, and make hopeless ones slower to fail.

## Rules that must always hold
1. When I make the answer's cuts, every piece has exactly the toppings that the mat asks for. No
   piece is bare.
2. None of the answer's cuts touches a topping, even if my pencil is a little off.
3. No other set of cuts works, and none fails by so little that I could argue about it.
4. Every topping lies whole on the cheese, clear of the others. No piece is too thin for its share.
5. The mat doesn't give the answer away.
6. The key shows the pizza that's on my mat, with the answer's slices pulled apart.
7. The footer of a mat that I've printed gives me that pizza and its key, in every later version.

## Other rules that a user would notice
- On A4, the answer's cuts miss every topping by at least 1.5 mm.
- A rival only counts as spoiled if a piece that has toppings has the wrong ones, or if a cut passes
  within 3 mm of a topping's center.
- Those distances are from the line between two dots' centers. A cut that's ruled from anywhere else
  on the dots' dark ink works or fails just the same.
- Rule 7 covers the marks, the toppings' kinds and places, and the answer. The pictures may change.
- The answer leaves at least twice as many pieces as it has cuts. Its cuts may share a mark, but no
  three of them cross at one point.
- A piece is too thin if the search can't place its share in it. The search gives up after a fixed
  number of tries, so a crowded order can fail with one seed and work with another.
- Files are replaced without asking. If the mat and the key are sent to one file or stream, by any
  name or by a shell's `>`, only the mat is written, and the exit code is 2.
- The mat is written first, and stays if the key then can't be saved.
