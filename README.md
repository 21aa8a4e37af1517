# Three Straight Pizza Cuts

This command makes place mat puzzles for a pizzeria, to be solved with a pencil and the edge of a menu.
A diner rules three straight cuts between the numbered marks on a pizza's crust, without touching a
topping, so that every piece gets the same toppings. There's only one answer.

## Make a mat
Build the command, and make a mat and its key:

    stet build
    tmp/main --seed 6 --out mat.svg --key key.svg

Open both files in a browser. The mat shows the uncut pizza. The key pulls the slices apart, and lists
the cuts from 2 to 11, from 4 to 15 and from 9 to 17.

Leave out `--seed` to get a new puzzle. A mat's footer has its seed, cuts, marks and toppings, which
are all that you need to make it again, or to make its key later. These make an easier mat, a harder
one, and one with a hint:

    tmp/main --cuts 2 --marks 8 -o kids.svg pineapple pepper
    tmp/main --cuts 4 --marks 20 -o hard.svg olive olive basil
    tmp/main --seed 6 --hints 1 -o hinted.svg

| Argument | What it sets | Default |
|-|-|-|
| `TOPPING...` | Up to five toppings for each piece, from pepperoni, mushroom, olive, pepper, basil and pineapple. They may repeat | pepperoni mushroom olive |
| `--cuts N` | 2 to 4 cuts | 3 |
| `--marks N` | 6 to 24 marks | 18 |
| `--seed N` | Which puzzle, or where a pack starts | random |
| `--pack N` | 1 to 100 mats, each with a different answer | a single mat |
| `--hints N` | 1 or 2 cuts to give on each mat, and fewer than `--cuts` | no hint |
| `-o`, `--out FILE` | Where the mat goes, or a pack's mats | standard output |
| `--key FILE` | Where the key goes, or a pack's keys | no key |
| `--answers FILE` | Where a pack's page of answers goes. It needs `--pack` | no such page |

A *hint* is one more line on the mat, with the first cuts that its key lists, such as `Hint: cut from
2 to 11.` Nothing else changes, not even the footer, so add `--hints` again to reprint it.

A *giveaway* is a puzzle whose only clear lanes between the toppings are the answer's cuts. The command
passes over those, and over seeds that give no puzzle, unless you ask for a single mat with `--seed`.
Then it writes a giveaway all the same, and warns you.

## Make a pack
A *pack* lays a whole dining room from one print job:

    tmp/main --pack 40 -o mats.html --key keys.html --answers answers.svg

The mats are one HTML file, with pages labeled "Mat 1", "Mat 2" and so on, and so are the keys. The
answers are one page for the till, with lines such as `Mat 1, seed 6: 2-11, 4-15, 9-17`. Every mat has
the same cut count, marks and toppings. Seeds are tried in rising order, and even the one that you give
is passed over if it gives no puzzle, a giveaway or an earlier mat's answer. The first mat's footer
with `--pack N` makes the whole pack again.

**A nearby seed repeats a pack.** `--pack 40 --seed 1` and `--pack 40 --seed 2` share 39 pizzas, so
don't use the week's number as the seed. Other toppings needn't help: `--pack 40 --seed 1 pepper basil
pineapple` has the same 40 answers as the first. For fresh pizzas, leave out `--seed`, or start after
the last mat's seed, which is in its footer. That first pack ends at seed 40, so go on with
`--seed 41`. A few answers may still come up again by chance, on other pizzas.

## Print it
In Chromium, or another browser that lets a file choose its page, each sheet prints as one A4
landscape page at full size, with no setting changed. Elsewhere, set A4 paper, landscape, no margins,
no headers or footers, and a scale of 100% ("actual size", not "fit to page"). The checkered border
should be 286 mm wide. If it's less, the millimeters below have shrunk with it.

## If it fails
- It exits with 1 if it finds no puzzle, or too few for a pack, and then it writes nothing. The message
  suggests what to change, or says how to make the mats that it found.
- It exits with 2 for a wrong argument. That includes two outputs sent to one file, and a name whose
  ending a browser would misread, such as `.svg` for a pack's mats or `.html` for a single mat.
- It exits with 3 if it can't save a file.

Files are replaced without asking. The mats are written first, then the keys, then the answers. The
command stops at the first that can't be saved, or that would go where an earlier one went. What's
already written stays, and so do older copies of the rest, which may not match the new mats.

## Limits
- To reprint one spoiled mat with its number, remake the pack and print that page. The mat's own footer
  gives it with no label, and `--pack 1` labels it "Mat 1".
- A crowded puzzle that's nearly a giveaway passes, since one wrong lane is enough, however unlikely
  it looks.
- A slow pack shows no progress. The usual puzzle takes about 30 ms, and a pack of 100 about 3 s. But
  four cuts on 24 marks can take half a minute or more for each seed, so such a pack takes many minutes.
- Some orders seldom give a puzzle. Few seeds find room for five toppings with four cuts, or with three
  cuts on 8 or 9 marks, and four toppings with four cuts can fail too. Few rule out a second answer for
  one topping with two cuts and 19 marks or more.
- A small order has few answers, so two cuts on six marks give no pack of 40.
- A save that reports an error has failed, even if the new file is in place. If that file is the mats',
  the command names it and exits with 3, but doesn't warn of a giveaway or list the files left out.
- Seeds depend on the last bits of the toolchain's sine, and on its `Rng.between`, and it doesn't
  promise to keep either. So keep the build that made your mats until a new toolchain passes
  test/printed_mats.sh.

## What's proved
The search that proposes a puzzle isn't trusted. Its puzzle is **checked on every run,** before
anything is drawn, and the command stops if the check fails. It's **proved** that a mat and its key
are only drawn from a puzzle that passed, and that such a puzzle keeps these rules:
- Wherever you point on the pizza, the answer's piece there has exactly the required toppings.
- The answer's cuts are all different, and stay more than 1.5 mm from the circle that holds each
  topping. Those circles lie on the cheese, clear of each other.
- No other set of as many cuts between the marks, or fewer, works. That's so even for a diner who
  allows a bare piece, or a cut that grazes a topping more than 3 mm from its center.

These are **proved** too, for a mat alone or in a pack:
- A mat and its key are drawn from the same pizza. Their wording is written from that puzzle's own
  toppings, marks and number of cuts.
- A mat is never a giveaway, unless it's a single mat that you asked for with `--seed`. Each puzzle is
  checked for that, and the check misses no giveaway and raises no false alarm.
- Once a giveaway's save has succeeded, the command doesn't finish without giving the warning, even if
  the key fails. No other mat gets it, and nor does one that wasn't saved.
- A hint is written from the first cuts of its own mat's answer, as many as were asked for, and never
  from all of them.
- The saving only counts as a success if every file that you asked for was saved. If a save fails after
  the mats, the list of what wasn't written has `--key` and `--answers` just when they were asked for
  and not saved.
- The puzzles that are chosen for a pack have the same cut count, marks and toppings, and no two have
  the same answer. The search either fills the pack or fails.

The proofs end where the drawing starts, so to them a topping is a circle and a mark is a point. They
look for a bare piece at every 1/12 mm, except in the outermost 1/12 mm of the crust. They know which
saves succeeded, but not what went into which file, and they don't cover a run that's killed. They also
share some definitions with the check, so a slip in one would get past both. Those say where the marks
are, which side of a cut a spot is on, how a piece's toppings are counted, when two sets of cuts are the
same, and when circles are on the cheese and clear of each other.

## What's only tested
**The drawing and those definitions** are tested by a model with its own geometry. It reads a mat's SVG
and tries every set of cuts, and has to find just the answer that the key lists, 1.5 mm clear of any
topping's ink. It runs on generated orders and a few extreme ones, but only two of them have four cuts
and more than 15 marks. Other tests check that the key's slices and numbers match the mat, that each
picture fits its circle, and that the usual puzzles have wrong cuts that look tempting.

**Whether a puzzle is found, and which one,** is only tested. So is the rule that a footer gives the
same puzzle or pack again, with or without hints. The tests pin 65 mats and ten packs, so a change that
only moves rare puzzles could get past them.

**The command's files, messages and exit codes** are tested by running it. Those tests check that a mat
is what you asked for, and that a pack has as many pages as you asked for, each with its own key and
answer line. They also try wrong endings, outputs that go to one place, and saves that fail. Locked
folders are only tried on a simulated disk.

**Printing** is tested in Chromium, if it's installed, and in no other browser. Each sheet has to come
out as one A4 page at full size, and labels, answer lines and hints have to be large enough and clear of
everything else.

## Work on it
Start at src/main.stet, which is the command. It gets puzzles from maker.stet, by way of seeds.stet and
pack.stet, and puzzle.stet checks each one. Then saving.stet writes the files, which mat.stet, key.stet
and answers.stet draw. NOTES.md has the rules that a change has to keep.

A module's tests are beside it, and the command's are in src/main.tests and src/command/. The scripts in
test/ run the built program. Before a change lands, run these:

    stet prove --thorough
    stet test --thorough --scripts
