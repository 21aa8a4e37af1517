// Chooses the seed for a new mat, alone or in a pack.
import ./geometry { Cut }
import ./lanes { has_wrong_lane, is_giveaway }
import ./maker { Order }
import ./no_puzzle { NoPuzzle }
import ./puzzle { Puzzle, same_cuts }

// The seeds to choose from. After the last comes 0.
pub table SeedRange | size: Int {
  short             | 1_000_000  // Six digits are easy to type back in from a footer.
  full              | 4_294_967_296
}

// When to give up on a first mat.
const max_seeds = 20
const max_without_puzzle = 5

// When to give up on a pack's next mat.
const max_next_seeds = 100
const max_next_without_puzzle = 20

pub fn draw() -> u32 { u32(Random.below(SeedRange.short.size)) }

fn advance(order: Order, steps: Size, range: SeedRange) -> Order {
  Order { ..order, seed: u32((Int(order.seed) + steps) % range.size) }
}

// Tries the order's seed and then those after it, until one gives a puzzle that isn't a giveaway.
// Returns that puzzle, and the order that it was made from.
pub inline fn choose(
  first: Order,
  range: SeedRange,
  make: fn(Order) -> Puzzle fails NoPuzzle,
) -> (Order, Puzzle) {
  claim if succeeds { has_wrong_lane(result.1) }

  var without_puzzle = 0, met_giveaway = false
  for step in 0..max_seeds {
    order = advance(first, step, range)
    puzzle = make(order) catch reason {
      without_puzzle += 1
      if without_puzzle < max_without_puzzle { continue }
      fail if met_giveaway { NoPuzzle.only_giveaways } else { reason }
    }

    if not is_giveaway(puzzle) { return (order, puzzle) }
    met_giveaway = true
  }

  fail NoPuzzle.only_giveaways
}

// Tries the seeds after `previous`, until one gives a puzzle that isn't a giveaway, and whose
// answer isn't taken. Returns none if it gives up.
pub inline fn choose_next(
  previous: Order,
  taken: [List<Cut>],
  make: fn(Order) -> Puzzle fails NoPuzzle,
) -> (Order, Puzzle)? {
  var without_puzzle = 0
  for step in 1..=max_next_seeds {
    order = advance(previous, step, :full)
    puzzle = make(order) catch _ {
      without_puzzle += 1
      if without_puzzle < max_next_without_puzzle { continue }
      return none
    }

    is_taken = taken.any(answer => same_cuts(answer, puzzle.answer))
    if not is_taken and not is_giveaway(puzzle) { return (order, puzzle) }
  }

  none
}
