# Three Straight Pizza Cuts

Makes a place mat puzzle for a pencil and the edge of a menu. Rule three straight cuts between the
numbered marks on a pizza's crust, without touching a topping, so that every piece gets the same
toppings. There's only one answer. The mat and its key, which pulls the slices apart, are A4 SVGs.

## Running it
Build it with `stet build`, and then:

    tmp/main > mat.svg                                 # a new puzzle
    tmp/main --seed 6 --out mat.svg --key key.svg      # a puzzle and its key
    tmp/main --seed 6 --hints 1 --out mat.svg          # the same puzzle, with its first cut given
    tmp/main --cuts 2 --marks 8 -o kids.svg pineapple pepper
    tmp/main --cuts 4 --marks 20 -o hard.svg olive olive basil
    tmp/main --pack 40 -o mats.html --key keys.html --answers answers.svg

| Argument | What it sets | Default |
|-|-|-|
| `TOPPING...` | Up to five toppings for each piece, from pepperoni, mushroom, olive, pepper, basil and pineapple. They may repeat | pepperoni mushroom olive |
| `--cuts N` | 2 to 4 cuts | 3 |
| `--marks N` | 6 to 24 marks | 18 |
| `--seed N` | Which puzzle. A mat's footer has all that's needed to make it again, or to make its key later | random, and never a giveaway |
| `--pack N` | 1 to 100 mats, each with a different answer | a single mat |
| `--hints N` | 1 or 2 cuts to give on each mat, and fewer than `--cuts` | no hint |
| `-o`, `--out FILE` | Where the mat goes, or a pack's mats | standard output |
| `--key FILE` | Where the key goes, or a pack's keys | no key |
| `--answers FILE` | Where a pack's page of answers goes. It needs `--pack` | no such page |

A *giveaway* is a puzzle whose only clear lanes between the toppings are the answer's cuts. With no
`--seed`, the command passes over those, and over seeds that give no puzzle. It gives up after 20
seeds, or five with no puzzle. With `--seed`, it writes a single giveaway all the same, and warns you.

A *pack* lays a whole dining room from one print job. Its mats are one HTML file, with pages labeled
"Mat 1", "Mat 2" and so on, and so are its keys. Its answers are one SVG page for the till, with
lines such as `Mat 1, seed 6: 2-11, 4-15, 9-17`. Seeds are tried in rising order, and even the one
given is passed over if it gives no puzzle, a giveaway or an earlier mat's answer. Until it has a
first mat, the command gives up as above. After that, it gives up when 100 seeds in a row are passed
over, or 20 of them give no puzzle, and says how to make the mats that it found. A small order has
few answers: two cuts on six marks give no pack of 40. Any mat's footer makes that pizza again, and
the first mat's footer with `--pack N` makes the whole pack again.

**A nearby seed repeats a pack.** `--pack 40 --seed 1` and `--pack 40 --seed 2` share 39 pizzas, so
don't use the week's number as the seed. Other toppings needn't help: `--pack 40 --seed 1 pepper basil
pineapple` has the same 40 answers as the first. For fresh pizzas, leave out `--seed`, or start after
the last mat's seed, which is in its footer. That first pack ends at seed 40, so go on with
`--seed 41`. A few answers may still come up again by chance, on other pizzas.

A *hint* gets a table started. It's one more line on the mat, with the first cuts that its key lists,
such as `Hint: cut from 2 to 11, and from 4 to 15.` Nothing else changes, not even the footer, so
add `--hints` again to reprint it. `--cuts 2 --hints 2` is refused, since that's the whole answer.

In Chromium, or another browser that lets a file choose its page, each sheet prints as one A4
landscape page at full size, with no setting changed. Elsewhere, set A4 paper, landscape, no margins,
no headers or footers, and a scale of 100% ("actual size", not "fit to page"). The checkered border
should be 286 mm wide. If it's less, the millimeters below have shrunk with it.

A name may have any ending or none, except one that a browser would misread. `.svg` is refused for a
pack's mats or keys, and `.html` or `.htm` for a single mat, its key or the page of answers.

It exits with 1 if it finds no puzzle or too few, and then writes nothing. It exits with 2 for a wrong
argument, such as two outputs sent to one file, and with 3 if it can't save. The mats are written
first, then the keys, then the answers, and what's already written stays. If a save fails after the
mats, a second line lists the options whose files weren't written. Any older copies of those are still
there, and may not match the new mats. Files are replaced without asking. A save that reports an error
has failed, even if the new file is in place.

Few seeds find room for five toppings with four cuts, or with three cuts on 8 or 9 marks. Four
toppings with four cuts can fail too. Few rule out a second answer for one topping with two cuts and
19 marks or more. The usual puzzle takes about 30 ms, and four cuts with 24 marks can take half a
minute or more for each seed that's tried. A pack of 100 usual mats takes about 3 s, and one with four
cuts on 24 marks takes minutes, with nothing printed meanwhile.

## What's checked, proved and tested
The search that proposes a puzzle isn't trusted. Its puzzle is **checked on every run,** before
anything is drawn (src/puzzle.stet), and the command stops if the check fails. It's **proved** that
the mat and the key are only drawn from a puzzle that passed, and that it keeps these rules:
- Wherever you point on the pizza, the answer's piece there has exactly the required toppings. So no
  piece is bare.
- The answer's cuts are all different, and stay more than 1.5 mm from the circle that holds each
  topping.
- Those circles lie on the cheese, clear of each other.
- No other set of as many cuts between the marks, or fewer, works. That's so even for a diner who
  allows a bare piece, or a cut that grazes a topping more than 3 mm from its center.

These are **proved** too. Like the rules above, they hold for a mat alone or in a pack:
- A mat and its key are drawn from the same pizza. Their wording is written from that puzzle's own
  toppings, marks and number of cuts.
- A mat is never a giveaway, unless it's a single mat that you asked for with `--seed`. Each puzzle is
  **checked** for that, and the check misses no giveaway and raises no false alarm.
- Once a giveaway's save has succeeded, the command doesn't finish without giving the warning, even if
  the key fails. No other mat gets it, and nor does one that wasn't saved. Its words are only tested.
- The saving only counts as a success if every file that you asked for was saved. If a save fails after
  the mats, the list of what wasn't written has `--key` and `--answers` just when they were asked for
  and not saved. Printing that list, and the exit code, are only tested.
- A hint is written from the first cuts of its own mat's answer, as many as were asked for, and never
  from all of them.

For a pack, it's **proved** that the puzzles chosen have the same cut count, marks and toppings, that
no two have the same answer, and that the search either fills the pack or fails. It's only tested
that the pack's size is the one given to `--pack`, and that each puzzle gets its own page.

**Where the proofs stop:**
- They say nothing of whether a puzzle is found, or which one.
- They end where the drawing starts, so they don't cover the words and pictures that are printed. A
  topping is a circle to them, and so is the cheese. A dot is a point.
- They know which saves succeeded, but not what went into which file, or which option named it. They
  don't cover a run that's killed, or a disk that reports a failure after the file has been replaced.
- They say nothing of what's on a pack's page of answers.
- They look for a bare piece at every 1/12 mm, except in the outermost 1/12 mm of the crust.
- They share some definitions with the check, so a slip in one would get past both: where the marks
  are, which side of a cut a spot is on, how a piece's toppings are counted, when two sets of cuts
  are the same, and when circles are on the cheese and clear of each other.

**Only tested:**
- Those definitions, and the drawing. A model with its own geometry reads the dots, numbers, legend
  and pictures off a mat's SVG, and tries every set of cuts (src/printed.tests). It has to find just
  the answer that the key lists, 1.5 mm clear of any topping's ink. It runs on generated orders of
  two to four cuts and on a few extreme ones. Only two have four cuts and more than 15 marks.
- That the key's small pizza, pencil lines, slices and gap numbers match that mat and that answer,
  and that no two slices touch (src/printed_key.tests). Where a number is depends on the font, so
  that's an estimate.
- That each topping's picture fits in its circle, and that the cheese covers its circle. Also that,
  wherever on its dots a cut is ruled from, the answer's cuts miss every picture, and a cut that the
  check puts within 3 mm of a topping's center crosses its picture (src/art.tests).
- That the mat and the key each arrive whole, and neither replaces the other (test/destinations.sh).
  The same for a pack's three files (test/pack_destinations.sh).
- That just the names with the wrong ending are refused, and nothing is then written (src/main.tests).
- That a pack's files have one page for each puzzle chosen, which is that seed's single sheet with its
  label, and that each answer line is its mat's (src/main.tests).
- That Chromium prints each sheet to PDF as one A4 landscape page at full size, alone and in packs of
  1 and 100. Also that those packs' labels and answer lines are large enough, and clear of everything
  else (test/printing.py, which is skipped without Chromium). No other browser is tried.
- That a hint's line names its cuts in the key's order, and that asking for hints changes no pizza,
  no choice of seeds and nothing else on any sheet (src/main.tests). That the widest hint is in type of
  at least 4 mm, and clear of everything else, with five toppings and each count of marks
  (test/printing.py).
- That when a file can't be saved, those before it are new and those after it are untouched, and
  the message lists what wasn't written. Missing and locked folders, long names and looping links are
  tried on a simulated disk (src/main.tests). The last two are also tried on a real one, and so is a
  closed pipe (test/failed_saves.sh).
- That a mat is what the arguments asked for, and that its footer alone gives it and its key again,
  also after other seeds were passed over.
- Which seeds a pack keeps, and that its first footer gives it again. test/printed_packs.sh pins the
  seeds of ten packs.
- When the command gives up on seeds, and with which message (src/seeds.tests). That just the
  giveaways get the warning, and that no advice goes past the limits (src/no_puzzle.tests).
- That a footer goes on giving the same puzzle. test/printed_mats.sh pins 65 orders. They're a
  sample, so a change that only moves rare puzzles could get past them. Seeds also depend on the last
  bits of the toolchain's sine, and on its `Rng.between`, and it doesn't promise to keep either. So
  keep the build that made your mats until a new toolchain passes that script.
- That the usual puzzles have wrong cuts that look tempting, and that the order of the toppings in a
  mat's file doesn't give the pieces away. A crowded puzzle may have no such cuts, since one wrong
  lane, however unlikely it looks, keeps it from being a giveaway.
