// Chooses the seed for a new mat.
import ./lanes { has_wrong_lane, is_giveaway }
import ./maker { Order }
import ./no_puzzle { NoPuzzle }
import ./puzzle { Puzzle }

// A chosen seed has at most six digits, since it's typed back in from a footer.
const seed_count = 1_000_000

const max_seeds = 20
const max_without_puzzle = 5

pub fn draw() -> u32 { u32(Random.below(seed_count)) }

// Tries the order's seed and then those after it, until one gives a puzzle that isn't a giveaway.
// Returns that puzzle, and the order that it was made from.
pub inline fn choose(first: Order, make: fn(Order) -> Puzzle fails NoPuzzle) -> (Order, Puzzle) {
  claim if succeeds { has_wrong_lane(result.1) }

  var without_puzzle = 0, met_giveaway = false
  for step in 0..max_seeds {
    order = Order { ..first, seed: u32((Int(first.seed) + step) % seed_count) }
    puzzle = make(order) catch reason {
      without_puzzle += 1
      if without_puzzle < max_without_puzzle { continue }
      fail if met_giveaway { NoPuzzle.only_giveaways } else { reason }
    }

    if not is_giveaway(puzzle) { return (order, puzzle) }
    met_giveaway = true
  }

  fail NoPuzzle.only_giveaways
}
