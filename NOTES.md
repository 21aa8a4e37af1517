# Notes

## Rules that must always hold
1. When I make the answer's cuts, every piece has exactly the toppings that the mat asks for. No
   piece is bare.
2. None of the answer's cuts touches a topping, even if my pencil is a little off. On A4, they miss
   every topping by at least 1.5 mm.
3. No other set of as many cuts, or fewer, works, and none fails by so little that I could argue about
   it. A rival only counts as spoiled if a piece that has toppings has the wrong ones, or if a cut
   passes within 3 mm of a topping's center.
4. Every topping lies whole on the cheese, clear of the others. No piece is too thin for its share.
5. The mat doesn't show the answer.
6. A mat is never a giveaway, unless it's a single mat whose `--seed` I gave. Then I'm warned as soon as
   it's written, whatever becomes of its key.
7. The key shows the pizza that's on my mat, with the answer's slices pulled apart. In a pack, the key
   and the answer line with my mat's number are my mat's.
8. The footer of any mat or key that I've printed gives me that pizza and its key, and a pack's first
   footer with `--pack N` gives me the whole pack. Every later version gives the same marks, toppings,
   places and answers, though the pictures may change.
9. A pack has exactly as many mats as I asked for. No two have the same answer, and each keeps the
   rules above.
10. Every cut in a hint is a cut of that mat's own answer, and asking for hints never changes which
    pizza or pack a seed gives.
11. An option's `.svg` file never gets HTML, and its `.html` or `.htm` file never gets a bare SVG. Such
    a name, in any capitals, is refused before any search or save. The message names the first such
    option of `--out`, `--key` and `--answers`, and the ending to use. Only the name as typed counts, so
    a link's target and standard output aren't checked.
12. If new mats are written and a key or page of answers that I asked for isn't, I'm told. A failed
    save's message is followed by `pizza-cuts: not written: --key, --answers; any older copy may not
    match`, with just the options that were left out. That's so whatever the cause, even a pipe on
    standard output whose reader has gone. The line isn't given if the mats can't be saved, or for two
    outputs sent to one place, whose own message names the later option and says what was left out.

## Other rules that a user would notice
- The answer leaves at least twice as many pieces as it has cuts. Its cuts may share a mark, but no
  three of them cross at one point.
- A piece is too thin if the search can't place its share in it, in a fixed number of tries.
- A *lane* is a cut between two marks that has toppings on both sides, and stays more than 5.5 mm
  from every topping's center.
- Distances from a cut are from the line between two dots' centers. A cut that's ruled from anywhere
  else on the dots' dark ink works or fails just the same.
- With no `--seed`, the first seed is a random one below a million. With `--seed` and no `--pack`, only
  that seed is tried. A pack's seeds go on past 999999, and after 4294967295 comes 0.
- The search for a single mat, or a pack's first, gives up after 20 different seeds, or as soon as five
  in all have given no puzzle. If it met a giveaway it says so, and otherwise gives the last seed's
  message. The search for a pack's next mat gives up after 100 seeds, or as soon as 20 of those have
  given no puzzle.
- Two answers are the same if their cuts join the same pairs of numbers.
- A success leaves standard error empty, apart from one line for a giveaway that was written.
- No message suggests a change that the limits forbid. So with one topping, none says "fewer toppings",
  and with three cuts and two hints, none says "fewer cuts".
- A pack's mats and keys are HTML even for a pack of one. Neither file has a script or needs another
  file. Its only pages are its seeds' single sheets, each with its label in the top right corner, in
  type of at least 6 mm and clear of everything else.
- The page of answers names the cut count, marks and toppings. Its lines are in the mats' order, with
  the cuts in the key's order. They run down up to three columns, in type of at least 3 mm, and nothing
  overlaps or is cut off.
- A hint's line is between the legend and the footer, in type of at least 4 mm and clear of everything
  else.
- Two outputs go to one place if they reach the same file or stream, by any name or by a shell's `>`.
