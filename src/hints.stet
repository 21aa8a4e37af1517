// A hint gives a diner the first cuts of the answer. A mat with no hint has a count of none.
import ./geometry { Cut, CutCount }
import ./puzzle { Puzzle }

pub type HintCount = Int where 1 <= it <= 2

// A hint must never be the whole answer.
pub fn leaves_a_cut(hints: HintCount?, cuts: CutCount) -> Bool {
  if hints is some(count) { count < cuts } else { true }
}

// Returns the answer's first cuts, in the order that the key lists them.
pub fn hinted_cuts(puzzle: Puzzle, hints: HintCount?) -> [Cut] { puzzle.answer[..(hints else 0)] }
