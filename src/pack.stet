// A pack of mats for one order, in which no table can copy another's answer.
//
// Printed packs rely on the same seeds being kept for good. A change to which seeds are passed
// over, or to what a giveaway is, breaks that. See test/printed_packs.sh.
import ./key
import ./maker { Order }
import ./mat
import ./puzzle { Puzzle }
import ./seeds
import ./sheet

pub type PackSize = Int where 1 <= it <= 100

// A puzzle, and the order that it was made from.
pub data Mat { order: Order, puzzle: Puzzle }

pub type Pack { pub readonly mats: List<Mat> }

pub data TooFewMats { found: Int, wanted: PackSize, first_seed: u32 }

pub fn TooFewMats.message(self) -> LogLine {
  "found only {@found} of {@wanted} mats; try --seed {@first_seed} --pack {@found}"
}

pub fn make(start: Order, size: PackSize) -> Pack {
  (first, first_puzzle) = seeds.choose(start, :full, tried => maker.make(tried))
  var mats: List<Mat> = [Mat { order: first, puzzle: first_puzzle }]
  while mats.size < size {
    previous = mats[mats.size - 1].order
    taken = mats.map(kept => kept.puzzle.answer)
    (order, puzzle) = seeds.choose_next(previous, taken, tried => maker.make(tried))
      else fail TooFewMats { found: mats.size, wanted: size, first_seed: first.seed }
    mats.push(Mat { order, puzzle })
  }

  Pack { mats }
}

pub fn Pack.mats_html(self) -> Text {
  var sheets = List<Text>()
  for index, kept in @mats {
    sheets.push(mat.svg(kept.order, kept.puzzle.pizza, index + 1))
  }

  sheet.html(sheets)
}

pub fn Pack.keys_html(self) -> Text {
  var sheets = List<Text>()
  for index, kept in @mats { sheets.push(key.svg(kept.order, kept.puzzle, index + 1)) }
  sheet.html(sheets)
}
