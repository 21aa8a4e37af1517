// The clear lanes between a pizza's toppings. If they're all the answer's cuts, the puzzle is a
// giveaway, which a diner can solve without reading the legend.
import ./geometry { Cut }
import ./pizza { Pizza }
import ./puzzle { Puzzle }

pub spec fn has_wrong_lane(puzzle: Puzzle) -> Bool {
  any cut: Cut { is_lane(puzzle.pizza, cut) and not puzzle.answer.has(cut) }
}

// A lane joins two marks, has toppings on both sides, and stays more than 5.5 mm, or 66 units, from
// every topping's center.
spec fn is_lane(pizza: Pizza, cut: Cut) -> Bool {
  pizza.marks.has(cut.from)
    and pizza.marks.has(cut.to)
    and any topping in pizza.toppings { cut.offset(topping.at) < 0 }
    and any topping in pizza.toppings { cut.offset(topping.at) > 0 }
    and every topping in pizza.toppings { cut.misses(topping.at, 66) }
}
