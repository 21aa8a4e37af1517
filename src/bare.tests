import ./geometry { MarkCount, marks_around }
import ./helpers { cuts_between, four_olives, quartering_cuts, topping }

test "a quarter without its olive is bare" {
  var pizza = four_olives(200)
  expect find_bare_spot(pizza, quartering_cuts()) is none

  eaten = pizza.toppings.remove(each(0..4))
  spot = find_bare_spot(pizza, quartering_cuts()) else panic("a quarter is bare")
  expect in_same_piece(quartering_cuts(), spot, eaten.at)
}

test "the thinnest sliver of crust is bare, wherever it is" {
  first = each(1..24)
  expect find_bare_spot(four_olives(200), cuts_between([(first, first + 1)], 24)) is not none
}

test "a small piece that doesn't reach the crust is bare" {
  cuts = cuts_between([(2, 13), (6, 17), (9, 21)], 23)
  around = [(0, -500), (500, -300), (500, 300), (0, 500), (-500, 300), (-500, -300)]
  toppings = around.map(((x, y)) => topping(:olive, x, y))
  spot = find_bare_spot(Pizza { marks: marks_around(23), toppings, share: [:olive] }, cuts)
    else panic("the middle is bare")
  expect spot.squared_distance(center) < 200 * 200
}

test "no rounded mark is far enough inside the rim to have a crumb behind it" {
  for mark in marks_around(MarkCount(each(6..=24))) {
    expect mark.at.squared_distance(center) > inner_radius * inner_radius
  }
}
