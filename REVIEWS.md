# Reviews

## 2027-01-08, at e9e1f0e
One minor bug, in saving. No wrong puzzle, key, hint or pack was found.

### Tried
- 570 orders, two for each count of cuts, marks and toppings, with and without hints. A separate
  solver read the 513 mats that were made. Each had one answer, which matched its key, its hint and
  any giveaway warning. The other 57 exited with 1 and wrote nothing. The slowest took 10 s.
- Eight hinted packs of 1 to 100 mats, some across seeds 999999 and 4294967295, and four that ran
  short and were made as their message said. Every mat was solved, held against its key and answer
  line, and made again from its footer. A hinted pack of 100 printed as 100 A4 pages in Chromium.
- 200 random orders against the first version (38046b3). All gave the same pizza.
- Odd and repeated arguments, links, pipes, odd file names, a closed or full standard output, and two
  runs saving to the same files. A locked folder wasn't tried, since nothing is denied to this user.

### Bug
1. **Minor: a later file's unusable name stops the earlier files from being written.**

       ln -s loop loop
       tmp/main --seed 6 --key loop > mat.svg
       echo old > mats.html; echo old > keys.html
       tmp/main --pack 2 --seed 6 -o mats.html --key keys.html --answers loop

   - **Right:** the mat is written, or the pack's mats and keys, and then the command exits with 3.
     README.md and NOTES.md say that the mats are written first, then the keys, and NOTES.md that
     the command stops at the file that can't be saved. It does so for a key in a missing folder.
   - **Seen:** both exit with 3 and say `"loop": the path or the operation is invalid`, but mat.svg is
     empty, and mats.html and keys.html still say "old". A key's name of 300 letters does the same.
     With `-o` and a file that doesn't exist yet, the single mat is written.

### For the owner to decide
README.md or NOTES.md allows each of these, but each could hurt a user.
- **New mats can be left beside old answers.** Make a pack with `--answers answers.svg`, and then
  another into the same files, with another seed and `--key` in a missing folder. It exits with 3 and
  names only the key. The mats are new, but answers.svg still has the old pack's cuts for "Mat 1".
- **A giveaway can be written with no warning,** if its key can't be saved: `--seed 4916 --marks 10
  -o mat.svg --key missing/key.svg pepper basil mushroom pepperoni` reports only the key.
- **A near giveaway passes.** With `--seed 8 --marks 12 pepperoni mushroom olive pepper basil`, the only
  wrong lane cuts off one topping, where a piece needs five. There's no warning, and a pack keeps it.
- **Two tables can get the same hint.** In `--pack 40 --seed 6 --hints 2`, two mats say "cut from 2 to
  13, and from 3 to 10", which could look like a misprint. Both are right, as their third cuts differ.
- **A large order works in silence.** `--pack 10 --seed 1 --cuts 4 --marks 24 olive` took 103 s, so a
  pack of 100 would take over a quarter of an hour, with nothing saved until the end.

## 2027-01-08, at 1c69e7d
A second review of the same code, looking where the first didn't. No new bug was found. The minor one
above is still there.

### Tried
- 1,289 orders with no `--seed`, many with repeated toppings. None of the 1,260 mats was a giveaway,
  by a separate count of lanes, and each footer gave the same mat and key again, byte for byte. The
  other 29 exited with 1 and printed no mat, and all were orders that README.md says few seeds fill.
- The pictures on those 1,260 keys. Every slice held its share, the slices added up to the pizza, and
  the pencil lines were the listed cuts. In Chromium, no text touched a slice, other text or the border.
- 21 packs against a separate model of which seeds are kept and when to give up. All agreed. They
  included one that went on after 99 seeds in a row were passed over, and others that stopped at 100,
  at 20 with no puzzle, and at five with no puzzle before a first mat.
- 17,273 quick orders with random seeds, looking for a rare panic. All exited with 0. Five toppings
  with four cuts and no `--seed`, on each count of marks, gave a mat or a refusal within 40 s.
- Saves cut short by a limit on file size, and packs killed while searching or saving. Each file named
  by an option was whole, either old or new. Also hard and dangling links, a folder as the key, and
  outputs sent to standard error and other descriptors.
- A locked folder still wasn't tried, nor was any browser but Chromium.

### For the owner to decide
README.md or NOTES.md allows each of these, but each could hurt a user.
- **A file's ending isn't checked.** `--pack 3 --seed 6 -o mats.svg` exits with 0 and says nothing, but
  the file is HTML, so Chromium gives an XML error and no mats. The other way round, `-o mat.html` for
  a single mat, or `--answers answers.html`, prints on two pages.
- **Another seed needn't give a fresh pack.** `--pack 40 --seed 1` and `--pack 40 --seed 2` share 39
  pizzas, so using the week's number as the seed repeats last week's mats. Other toppings don't help:
  `--pack 40 --seed 1 pepper basil pineapple` has the same 40 answers as with the usual three.
- **A spoiled mat can't be made again alone with its number.** Mat 3 of `--pack 3 --seed 6` has seed 8.
  `--seed 8` gives it with no label. `--seed 8 --pack 1` labels it "Mat 1", and that line on the
  till's page has another pizza's cuts. The way round is to remake the pack and print just that page.
