import ./geometry { marks_around }
import ./helpers { cuts_between, four_olives, quartering_cuts }

test "olives that huddle round the center can only be quartered" {
  expect Puzzle.checked(four_olives(100), quartering_cuts()) is not none
  expect Puzzle.checked(four_olives(100), quartering_cuts().reversed()) is not none
}

test "a pizza with a second answer is refused" {
  pizza = Pizza { ..four_olives(500), marks: marks_around(12) }
  answer = cuts_between([(3, 9), (6, 12)])
  expect pizza.is_solved_by(answer)
  expect pizza.is_solved_by(cuts_between([(3, 9), (5, 12)]))
  expect Puzzle.checked(pizza, answer) is none
}

test "a wrong answer is refused" {
  expect Puzzle.checked(four_olives(100), cuts_between([(1, 5), (3, 7)], 8)) is none
}
