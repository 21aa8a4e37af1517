// Chooses the seed for a new mat, alone or in a pack.
import ./lanes { has_wrong_lane, is_giveaway }
import ./maker { Mat, Order }
import ./no_puzzle { NoPuzzle }
import ./puzzle { Puzzle, same_cuts }

// The seeds to choose from. After the last comes 0.
pub table SeedRange | size: Int {
  short             | 1_000_000  // Six digits are easy to type back in from a footer.
  full              | 4_294_967_296
}

// When to give up on a first mat, and on a pack's next one.
table Limits | max_seeds: Size | max_without_puzzle: Size {
  first_mat  | 20              | 5
  next_mat   | 100             | 20
}

pub fn draw() -> u32 { u32(Random.below(SeedRange.short.size)) }

fn advance(order: Order, steps: Size, range: SeedRange) -> Order {
  Order { ..order, seed: u32((Int(order.seed) + steps) % range.size) }
}

// Tries one seed after another, until one gives a puzzle that isn't a giveaway, and whose answer no
// `earlier` mat has. It begins after the last of those, or at `start` if there are none.
//
// The reason that it fails with takes no account of repeated answers, so it only suits a first mat.
pub inline fn choose(
  start: Order,
  range: SeedRange,
  earlier: [Mat],
  make: fn(Order) -> Puzzle fails NoPuzzle,
) -> Mat {
  claim if succeeds { has_wrong_lane(result.puzzle) }
  claim if succeeds {
    every kept in earlier { not same_cuts(kept.puzzle.answer, result.puzzle.answer) }
  }

  (first, limits) = match earlier.last() {
    none => (copy start, Limits.first_mat)
    some(previous) => (advance(previous.order, 1, range), Limits.next_mat)
  }

  var without_puzzle = 0, met_puzzle = false
  for step in 0..limits.max_seeds {
    order = advance(first, step, range)
    puzzle = make(order) catch reason {
      without_puzzle += 1
      if without_puzzle < limits.max_without_puzzle { continue }
      fail if met_puzzle { NoPuzzle.only_giveaways } else { reason }
    }

    is_taken = earlier.any(kept => same_cuts(kept.puzzle.answer, puzzle.answer))
    if not is_taken and not is_giveaway(puzzle) { return Mat { order, puzzle } }
    met_puzzle = true
  }

  fail NoPuzzle.only_giveaways
}
