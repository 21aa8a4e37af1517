import ./geometry { marks_around }
import ./helpers { cuts_between }

test "every piece gets its share, clear of the cuts" (seed: u32) {
  var rng = random.new(seed)
  cuts = cuts_between([(1, 5), (7, 11), (3, 9)])
  layout = scatter(marks_around(12), cuts, [:olive, :basil], edit rng) else panic("there's room")
  expect layout.pizza.toppings.size == 6 * 2
  expect layout.pizza.is_tidy()
  expect layout.pizza.is_solved_by(cuts)
}

test "a piece that's all crust is too thin" {
  var rng = random.new(1)
  expect scatter(marks_around(12), cuts_between([(1, 2), (3, 9)]), [:olive], edit rng) is none
}

test "the crumb where three cuts meet is too thin" {
  var rng = random.new(1)
  expect scatter(marks_around(12), cuts_between([(2, 8), (4, 10), (6, 12)]), [:olive], edit rng)
    is none
}

test "a piece may hold a small share and be too thin for a large one" {
  var rng = random.new(1)
  cuts = cuts_between([(1, 5), (3, 9)])
  expect scatter(marks_around(12), cuts, [:olive], edit rng) is not none
  expect scatter(marks_around(12), cuts, List.filled(5, Kind.olive), edit rng) is none
}

test "moving toppings keeps the answer" (seed: u32, moves: List<u8>) {
  var rng = random.new(seed)
  cuts = cuts_between([(3, 9), (5, 12)])
  var layout =
    scatter(marks_around(12), cuts, [:olive, :basil], edit rng) else panic("there's room")
  for move in moves {
    layout.move_topping(move % 8, edit rng)
    expect layout.pizza.is_tidy() and layout.pizza.is_solved_by(cuts)
  }
}
