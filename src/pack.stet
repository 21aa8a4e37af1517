// A pack of mats for one order, in which no table can copy another's answer.
//
// Printed packs rely on the same seeds being kept for good. A change to which seeds are passed
// over, or to what a giveaway is, breaks that. See test/printed_packs.sh.
import ./hints { HintCount, hinted_cuts }
import ./key
import ./lanes { has_wrong_lane }
import ./maker { Mat, Order }
import ./mat
import ./puzzle { same_cuts }
import ./seeds
import ./sheet

pub type PackSize = Int where 1 <= it <= 100

pub type Pack { pub readonly mats: List<Mat> }
  // No mat is a giveaway.
  claim every kept in @mats { has_wrong_lane(kept.puzzle) }
  // No table can copy another's answer.
  claim every index, kept in @mats {
    every earlier in 0..index {
      not same_cuts(@mats[earlier].puzzle.answer, kept.puzzle.answer)
    }
  }

pub data TooFewMats { found: Int, wanted: PackSize, first_seed: u32 }

pub fn TooFewMats.message(self) -> LogLine {
  "found only {@found} of {@wanted} mats; try --seed {@first_seed} --pack {@found}"
}

// The mat's puzzle is what its order gave, and that order differs from `start` only in its seed.
spec fn was_made_for(start: Order, kept: Mat) -> Bool {
  puzzle = kept.puzzle
  maker.make(kept.order) returned puzzle
    and kept.order.is_met_by(kept.puzzle.pizza, kept.puzzle.answer)
    and kept.order == Order { ..start, seed: kept.order.seed }
}

pub fn make(start: Order, size: PackSize) -> Pack {
  claim if succeeds { result.mats.size == size }
  claim if succeeds {
    every kept in result.mats { was_made_for(start, kept) }
  }

  var mats = List<Mat>()
  while mats.size < size {
    // Each order is the previous one with another seed, so none drifts from `start`.
    invariant every kept in mats { was_made_for(start, kept) }

    next = seeds.choose(start, :full, mats, tried => maker.make(tried)) catch reason {
      first = mats.first() else fail reason
      fail TooFewMats { found: mats.size, wanted: size, first_seed: first.order.seed }
    }

    mats.push(next)
  }

  Pack { mats }
}

pub fn Pack.mats_html(self, hints: HintCount?) -> Text {
  var sheets = List<Text>()
  for index, kept in @mats {
    // main.stet claims that a key shows the same pizza as the mat with its number. That proof needs
    // to know that each mat was drawn, and under which number.
    invariant every earlier in 0..index {
      mat.svg(@mats[earlier].order, @mats[earlier].puzzle.pizza, earlier + 1) returned _
    }

    sheets.push(mat.svg(kept.order, kept.puzzle.pizza, index + 1, hinted_cuts(kept.puzzle, hints)))
  }

  sheet.html(sheets)
}

pub fn Pack.keys_html(self) -> Text {
  var sheets = List<Text>()
  for index, kept in @mats { sheets.push(key.svg(kept.order, kept.puzzle, index + 1)) }
  sheet.html(sheets)
}
