# Three Straight Pizza Cuts

Makes a place mat puzzle for a pencil and the edge of a menu. Rule three straight cuts between the
numbered marks on a pizza's crust, without touching a topping, so that every piece gets the same
toppings. There's only one answer. The mat and its key, which pulls the slices apart, are A4 SVGs.

## Running it
Build it with `stet build`, and then:

    tmp/main > mat.svg                                 # a new puzzle
    tmp/main --seed 6 --out mat.svg --key key.svg      # a puzzle and its key
    tmp/main --cuts 2 --marks 8 -o kids.svg pineapple pepper
    tmp/main --cuts 4 --marks 20 -o hard.svg olive olive basil

| Argument | What it sets | Default |
|-|-|-|
| `TOPPING...` | Up to five toppings for each piece, from pepperoni, mushroom, olive, pepper, basil and pineapple. They may repeat | pepperoni mushroom olive |
| `--cuts N` | 2 to 4 cuts | 3 |
| `--marks N` | 6 to 24 marks | 18 |
| `--seed N` | Which puzzle. A mat's footer has all that's needed to make it again, or to make its key later | random |
| `-o`, `--out FILE` | Where the mat goes | standard output |
| `--key FILE` | Where the key goes | no key |

It exits with 1 if it finds no puzzle, with 2 for a wrong argument, and with 3 if it can't save.
It seldom finds room for five toppings with four cuts, and can't rule out a second answer for one
topping with two cuts and 24 marks. The usual puzzle takes about 30 ms, and four cuts with 24 marks
can take half a minute or more.

## What's checked, proved and tested
**Checked on every run,** before anything is drawn (src/puzzle.stet):
- Every piece of the answer has exactly the required toppings, and no cut touches one.
- The toppings lie on the cheese, clear of each other.
- No other set of as many cuts, or fewer, works, even if grazing a topping or leaving a piece bare
  is forgiven.

**Proved:** there's no way to make a puzzle that skips those checks, and the search for a second
answer misses no set of cuts between the marks, in any order. It isn't proved that a puzzle is found.

**Only tested:**
- The definitions that the checks rest on: which side of a cut a topping is on and how far from it,
  how many pieces there are, and what's on each. Puzzles are also solved from scratch by a model
  that has its own geometry.
- That the mat and the key show the puzzle that was ordered, that the key's slices don't touch, and
  that the usual puzzles have wrong cuts that look tempting.

That each topping's picture has the size that the checks assume was measured by hand in a browser.
