// The clear lanes between a pizza's toppings. If they're all the answer's cuts, the puzzle is a
// giveaway, which a diner can solve without reading the legend.
import ./geometry { Cut, all_cuts }
import ./pizza { Pizza, topping_radius }
import ./puzzle { Puzzle }

pub fn is_giveaway(puzzle: Puzzle) -> Bool {
  claim result == not has_wrong_lane(puzzle)

  lanes(puzzle.pizza).all(lane => puzzle.answer.has(lane))
}

fn lanes(pizza: Pizza) -> List<Cut> {
  claim every cut: Cut { result.has(cut) == is_lane(pizza, cut) }

  all_cuts(pizza.marks).filter(cut => {
    pizza.is_clear(cut, topping_radius)
      and pizza.toppings.any(topping => cut.offset(topping.at) < 0)
      and pizza.toppings.any(topping => cut.offset(topping.at) > 0)
  })
}

pub spec fn has_wrong_lane(puzzle: Puzzle) -> Bool {
  any cut: Cut { is_lane(puzzle.pizza, cut) and not puzzle.answer.has(cut) }
}

// A lane joins two marks, has toppings on both sides, and stays more than 5.5 mm, or 66 units, from
// every topping's center.
spec fn is_lane(pizza: Pizza, cut: Cut) -> Bool {
  pizza.marks.has(cut.from)
    and pizza.marks.has(cut.to)
    and any topping in pizza.toppings { cut.offset(topping.at) < 0 }
    and any topping in pizza.toppings { cut.offset(topping.at) > 0 }
    and every topping in pizza.toppings { cut.misses(topping.at, 66) }
}
