# Notes

## Open questions
- How many is "a few" cuts, and how many marks are there? The title says three cuts, so that's the
  default. The command takes 2 to 4 cuts and 6 to 24 marks. It tries every set of cuts before it
  prints a puzzle, and each further cut would make that some 40 times slower.
- What are "the required toppings"? Every piece gets the same share, which the user chooses.
- Does "only one set of cuts works" cover sets with more cuts than the mat asks for? It's taken not
  to. It does cover sets with fewer.

## Rules that must always hold
1. When I make the answer's cuts, every piece has exactly the toppings that the mat asks for. No
   piece is bare.
2. None of the answer's cuts touches a topping, even if my pencil is a little off.
3. No other set of cuts works, and none fails by so little that I could argue about it.
4. Every topping lies whole on the cheese, clear of the others. No piece is too thin for its share.
5. The mat doesn't give the answer away.
6. The key shows the pizza that's on my mat, with the answer's slices pulled apart.
