import math { tau }
import ./helpers { cuts_between }
import ./pizza { Kind, Pizza }

// A model of a diner with a ruler. It shares no code with the program: it places the marks itself,
// measures in floating point, and finds the pieces by looking at a fine grid of points.
data Line { normal_x: F64, normal_y: F64, from_center: F64 }

fn line_between(pair: (Int, Int), mark_count: Int) -> Line {
  middle = tau * F64(pair.0 + pair.1) / F64(2 * mark_count)
  half_span = tau * F64(pair.1 - pair.0) / F64(2 * mark_count)
  Line { normal_x: middle.sin(), normal_y: -middle.cos(), from_center: 1000.0 * half_span.cos() }
}

fn Line.distance(self, x: Int, y: Int) -> F64 {
  F64(x) * @normal_x + F64(y) * @normal_y - @from_center
}

fn touches_nothing(line: Line, pizza: Pizza) -> Bool {
  pizza.toppings.all(topping => line.distance(topping.at.x, topping.at.y).abs() > 66.0)
}

fn feeds_everyone(lines: [Line], pizza: Pizza, share: [Kind]) -> Bool {
  var plates = Map<List<Bool>, List<Int>>()
  for topping in pizza.toppings {
    sides = lines.map(line => line.distance(topping.at.x, topping.at.y) > 0.0)
    plates.get_or_insert(sides, []).push(Int(topping.kind))
  }

  wanted = share.map(kind => Int(kind)).sorted()
  if plates.any((_, plate) => plate.sorted() != wanted) { return false }

  for x in -1000..1000 by 20 {
    for y in -1000..1000 by 20 {
      if x * x + y * y >= 1000 * 1000 { continue }
      if not plates.has(lines.map(line => line.distance(x, y) > 0.0)) { return false }
    }
  }

  true
}

fn solve_with_ruler(pizza: Pizza, order: Order) -> List<List<(Int, Int)>> {
  var attempts: List<List<(Int, Int)>> = [[]]
  for from in 1..order.marks {
    for to in from + 1..=order.marks {
      if not touches_nothing(line_between((from, to), order.marks), pizza) { continue }
      unfinished = attempts.filter(attempt => attempt.size < order.cuts)
      for attempt in unfinished { attempts.push(attempt + [(from, to)]) }
    }
  }

  attempts.filter(attempt => {
    feeds_everyone(attempt.map(pair => line_between(pair, order.marks)), pizza, order.share)
  })
}

fn expect_one_answer(order: Order) {
  puzzle = make(order)
  answer = puzzle.answer.map(cut => (cut.from.number, cut.to.number))
  expect answer.size == order.cuts and puzzle.pizza.marks.size == order.marks
  expect solve_with_ruler(puzzle.pizza, order) == [answer]
}

test "a diner finds the three cuts of the answer, and no others" (seed: u32) {
  expect_one_answer(Order { seed, cuts: 3, marks: 18, share: [:pepperoni, :mushroom, :olive] })
}

test "the same goes for two cuts and a repeated topping" (seed: u32) {
  expect_one_answer(Order { seed, cuts: 2, marks: 9, share: [:basil, :basil, :pepper] })
}

test "the same goes for four cuts" (seed: u32) {
  expect_one_answer(Order { seed, cuts: 4, marks: 11, share: [:pineapple, :olive] })
}

// test/printed_mats.sh pins many more. If this fails, mend the code and not the test.
test "a seed still gives the puzzle that was printed with it" {
  puzzle = make(Order { seed: 6, cuts: 3, marks: 18, share: [:pepperoni, :mushroom, :olive] })
  expect puzzle.answer == cuts_between([(2, 11), (4, 15), (9, 17)], 18)
  expect spots_of(:pepperoni, puzzle.pizza)
    == [(-692, 372), (-359, -504), (-310, 650), (-27, -100), (100, -502), (304, 633), (673, -353)]
  expect spots_of(:mushroom, puzzle.pizza)
    == [(-583, 95), (-397, -672), (-187, 761), (-128, -727), (-120, -258), (442, -369), (543, 200)]
  expect spots_of(:olive, puzzle.pizza)
    == [(-567, -550), (-291, 110), (-202, 402), (68, -248), (379, -678), (590, -493), (741, -12)]
}

fn spots_of(kind: Kind, pizza: Pizza) -> List<(Int, Int)> {
  toppings = pizza.toppings.filter(topping => topping.kind == kind)
  toppings.map(topping => (Int(topping.at.x), Int(topping.at.y))).sorted()
}

test "moving toppings spoils a layout's rivals" {
  var rng = random.new(1)
  answer = cuts_between([(1, 5), (7, 11), (3, 9)])
  var layout =
    scatter(marks_around(12), answer, [:olive, :olive], edit rng) else panic("there's room")
  expect Puzzle.checked(layout.pizza, answer) is none
  expect spoil_rivals(edit layout, edit rng)
  expect Puzzle.checked(layout.pizza, answer) is not none
}

test "an order that can't be met says why" {
  expect make(Order {
    seed: 1,
    cuts: 4,
    marks: 6,
    share: List.filled(5, Kind.olive),
  }) fails :pieces_too_thin

  expect make(Order { seed: 1, cuts: 2, marks: 24, share: [:olive] }) fails :too_many_answers
}

test "the usual puzzles vary, and have plenty of clear cuts that are wrong" {
  var piece_counts = Set<Int>()
  for seed in 0..12 {
    puzzle =
      make(Order { seed: u32(seed), cuts: 3, marks: 18, share: [:pepperoni, :mushroom, :olive] })
    _ = piece_counts.add(piece_count(puzzle.answer))
    toppings = puzzle.pizza.toppings
    tempting = puzzle.pizza.open_cuts().count(cut => {
      on_right = toppings.count(topping => cut.has_on_right(topping.at))
      puzzle.pizza.is_clear(cut, 66) and 3 <= on_right <= toppings.size - 3
    })

    expect tempting >= 2 * puzzle.answer.size
  }

  expect piece_counts == Set.of([6, 7])
}
