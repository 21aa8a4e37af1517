import random
import ./geometry { marks_around }
import ./helpers { cuts_between, four_olives, quartering_cuts }
import ./layout
import ./pizza { Share }
import ./puzzle { Puzzle }

test "a pizza with one answer has no rivals" {
  expect find(four_olives(100), quartering_cuts(), 10).is_empty()
}

test "the search stops at its limit" {
  pizza = Pizza { ..four_olives(500), marks: marks_around(12) }
  expect find(pizza, cuts_between([(3, 9), (6, 12)]), 3).size == 3
}

test "the fast search agrees with trying every three cuts" (seed: u32) {
  shares: List<Share> = [[:olive], [:olive, :olive], [:olive, :basil]]
  var rng = random.new(seed)
  answer = cuts_between([(1, 5), (7, 11), (3, 9)])
  made =
    layout.scatter(marks_around(12), answer, shares[seed % 3], edit rng) else panic("there's room")
  pizza = made.pizza

  cuts = pizza.open_cuts().filter(cut => {
    0 < pizza.toppings.count(topping => cut.has_on_right(topping.at)) < pizza.toppings.size
  })

  var expected = List<List<Cut>>()
  for first in 0..cuts.size {
    for second in first + 1..cuts.size {
      for third in second + 1..cuts.size {
        attempt: List<Cut> = [cuts[first], cuts[second], cuts[third]]
        if pizza.seems_solved_by(attempt) and not same_cuts(attempt, answer) {
          expected.push(attempt)
        }
      }
    }
  }

  expect find(pizza, answer, Int.max_value()) == expected
  expect (Puzzle.checked(pizza, answer) is not none) == expected.is_empty()
}
