import ./helpers { cuts_between, four_olives, quartering_cuts }

test "a cut has to leave room for the pencil" {
  expect four_olives(85).is_solved_by(quartering_cuts())
  expect not four_olives(84).is_solved_by(quartering_cuts())
}

test "a piece with too many toppings spoils an answer" {
  expect not four_olives(200).is_shared_fairly(cuts_between([(2, 6)], 8))
}

test "a piece with the wrong topping spoils an answer" {
  var pizza = four_olives(200)
  pizza.toppings[each(0..4)].kind = :basil
  expect not pizza.is_solved_by(quartering_cuts())
}

test "a bare piece spoils an answer" {
  cuts = cuts_between([(2, 6), (4, 8), (1, 2)], 8)
  expect four_olives(200).is_shared_fairly(cuts)
  expect not four_olives(200).is_solved_by(cuts)
}

test "cuts have to join the pizza's own marks" {
  expect not four_olives(200).is_solved_by(cuts_between([(3, 9), (6, 12)], 12))
}

test "toppings may not touch each other or the crust" {
  expect four_olives(each(67, 561)).is_tidy()
  expect not four_olives(each(66, 562)).is_tidy()
}

test "cuts that graze toppings seem to work, and cuts through their middles don't" {
  expect four_olives(37).seems_solved_by(quartering_cuts())
  expect not four_olives(36).seems_solved_by(quartering_cuts())
}

test "cuts that leave a bare piece seem to work" {
  expect four_olives(200).seems_solved_by(cuts_between([(2, 6), (4, 8), (1, 2)], 8))
}
