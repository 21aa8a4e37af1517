import ./helpers { four_olives }

const olives = Order { seed: 7, cuts: 2, marks: 8, share: [:olive] }

test "the mat shows every topping and mark where the puzzle has it" {
  mat = svg(olives, four_olives(100))
  expect mat.count(`class="olive"`) == 4 and mat.count(`class="mark"`) == 8
  expect mat.contains(`class="olive" transform="translate(-100 100)`)
  expect mat.contains(`class="mark" cx="707" cy="-707"`)
}

test "the mat says what to do, and how it was made" {
  mat = svg(Order { ..olives, share: [:olive, :basil, :olive] }, four_olives(100))
  expect mat.contains(each("Two Straight", "Rule 2 straight", "2 × olive", "1 × basil"))
  expect mat.contains("Seed 7, 2 cuts, 8 marks") and mat.contains("olive basil olive")
}

test "the order in which toppings were placed doesn't show" {
  var reordered = four_olives(100)
  reordered.toppings.reverse()
  expect svg(olives, reordered) == svg(olives, four_olives(100))
}
