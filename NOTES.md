# Notes

## Open questions
- Is a mat "written" if the disk reports an error at the very end of its save, when the new file is in
  place but may not survive a power cut? Today that counts as mats that can't be saved: the command
  names their file and exits with 3, with no "not written" line and no warning of a giveaway.

## Rules that must always hold
1. When I make the answer's cuts, every piece has exactly the toppings that the mat asks for. No
   piece is bare.
2. None of the answer's cuts touches a topping, even if my pencil is a little off.
3. No other set of cuts works, and none fails by so little that I could argue about it.
4. Every topping lies whole on the cheese, clear of the others. No piece is too thin for its share.
5. The mat doesn't show the answer, and a mat whose seed the command chose is never a giveaway.
6. The key shows the pizza that's on my mat, with the answer's slices pulled apart.
7. The footer of a mat that I've printed gives me that pizza and its key, in every later version.
   That's also so where other seeds were passed over first, and for any mat or key of a pack.
8. A pack has exactly as many mats as I asked for. No two have the same answer, none is a giveaway,
   and each keeps the rules above.
9. The key and the answer line with my mat's number are my mat's.
10. The first mat's footer with `--pack N` gives me the whole pack again, in every later version.
11. Every cut in a hint is a cut of that mat's own answer.
12. Asking for hints never changes which pizza or pack a seed gives.
13. An option's `.svg` file never gets HTML, and its `.html` or `.htm` file never gets a bare SVG.
14. A giveaway is never written without its warning.
15. If new mats are written and a key or page of answers that I asked for isn't, I'm told.

## Other rules that a user would notice
- A mat has 2 to 4 cuts and 6 to 24 marks. Every piece gets the same share, of at most five toppings.
- A set with more cuts than the mat asks for isn't a second answer. A set with fewer is.
- A *lane* is a cut between two marks that has toppings on both sides, and stays more than 5.5 mm
  from every topping's center. A *giveaway* is a puzzle with no lane besides the answer's cuts.
- With no `--seed`, a single mat silently passes over a seed that gives a giveaway or no puzzle. It
  gives up after 20 different seeds, or as soon as five in all have given no puzzle. It then writes
  nothing and exits with 1. If it met a giveaway it says so, and otherwise gives the last seed's
  message.
- With `--seed` and no `--pack`, only that seed is tried. A giveaway is still written, and the exit
  code is 0. One line on standard error says so, as soon as the mat is written, whatever then becomes
  of its key. A mat that wasn't written gets no warning. Any other success leaves standard error empty.
- A pack has 1 to 100 mats, with the same cut count, marks and toppings. Its seeds rise from `--seed`,
  or from a random one below a million. They go on past 999999, and after 4294967295 comes 0.
- A pack silently passes over any seed, even the one given, that gives no puzzle, a giveaway, or the
  answer of a mat already kept. Answers are the same if their cuts join the same pairs of numbers.
- Until a pack has its first mat, it gives up as a single mat with no `--seed` does. After that, it
  gives up once it has passed over 100 seeds since the last mat kept, or as soon as 20 of those have
  given no puzzle, and says how to make the mats that it found. Either way it exits with 1, and writes
  and replaces nothing.
- A pack's mats are one HTML file, and so are its keys, even for a pack of one. Neither has a script or
  needs another file. Each page is that seed's single sheet, with "Mat 1", "Mat 2" and so on in its top
  right corner, in type of at least 6 mm and clear of everything else.
- `--answers` needs `--pack`. Its one SVG page names the cut count, marks and toppings, and has a line
  for each mat in order, with the cuts in the key's order. The lines run down up to three columns, in
  type of at least 3 mm. Nothing overlaps or is cut off.
- `--hints` is 1 or 2, and less than `--cuts`. Each mat, alone or in a pack, then gets one line with
  that many of its cuts, the first in the key's order. It's between the legend and the footer, in type
  of at least 4 mm and clear of everything else. No footer, key or page of answers mentions hints.
- No message suggests a change that the limits forbid. So with one topping, even the message about
  giveaways leaves out "try fewer toppings", and with three cuts and two hints, none says "fewer cuts".
- Each mat, each key and the answers print as one A4 landscape page at full size, with no setting
  changed, in a browser that lets a file choose its page. A pack has no other pages.
- On A4, the answer's cuts miss every topping by at least 1.5 mm.
- A rival only counts as spoiled if a piece that has toppings has the wrong ones, or if a cut passes
  within 3 mm of a topping's center.
- Those distances are from the line between two dots' centers. A cut that's ruled from anywhere else
  on the dots' dark ink works or fails just the same.
- Rule 7 covers the marks, the toppings' kinds and places, and the answer. The pictures may change.
- The answer leaves at least twice as many pieces as it has cuts. Its cuts may share a mark, but no
  three of them cross at one point.
- A piece is too thin if the search can't place its share in it. The search gives up after a fixed
  number of tries, so a crowded order can fail with one seed and work with another.
- A name that breaks rule 13, in any capitals, is refused before any search or save. The command exits
  with 2, and names the first such option of `--out`, `--key` and `--answers`, and the ending to use.
  Only the name as typed counts, so a link's target and standard output aren't checked.
- Files are replaced without asking. The mats are written first, then the keys, then the answers. If
  one would go to the same file or stream as an earlier one, by any name or by a shell's `>`, the
  command stops there, names that option and exits with 2. If one can't be saved, for whatever
  reason, the earlier ones are written first, and it stops there and exits with 3. They stay written.
- When a save fails after the mats were written, its message is followed by `pizza-cuts: not written:
  --key, --answers; any older copy may not match`, with just those that were asked for and not written.
  Their old files are left alone. There's no such line if the mats can't be saved, or for two outputs
  sent to one place, whose own message says what was left out.
- A key or page of answers that's sent down a pipe whose reader has gone is such a failed save, even
  on standard output.
