// Solves mats from what's printed on them, and holds the result against NOTES.md and the key.
import ./diner { Cut, Dot, Mat, read_dots, read_mat }
import ./geometry { CutCount, MarkCount }
import ./key
import ./maker { Order }
import ./mat
import ./paper { Spot, Stroke, read_sheet }
import ./pizza { Kind, Share }
import ./printed_key { expect_key }

fn expect_fair_puzzle(order: Order) {
  puzzle = maker.make(order)
  printed = read_mat(read_sheet(mat.svg(order, puzzle.pizza)))
  expect_as_ordered(printed, order)
  expect_toppings_apart(printed)

  answers = printed.arguable_answers()
  expect answers.size == 1
  expect_strict_answer(printed, answers[0])
  expect_key(read_sheet(key.svg(order, puzzle)), printed, answers[0])
}

fn expect_as_ordered(printed: Mat, order: Order) {
  expect printed.cut_count == order.cuts and printed.pizza.dots.size == order.marks
  wanted = printed.legend.flat_map(row => List.filled(row.count, row.name))
  expect wanted.sorted() == order.share.map(kind => "{kind.name}").sorted()
  for dot in printed.pizza.dots {
    expect (dot.distance(printed.pizza.crust.center) - printed.pizza.crust.radius).abs() < 0.1
  }
}

fn expect_toppings_apart(printed: Mat) {
  for index, topping in printed.pizza.toppings {
    for other in printed.pizza.toppings[..index] {
      expect topping.at.distance(other.at) > topping.reach + other.reach
    }
  }
}

fn expect_strict_answer(printed: Mat, answer: [Cut]) {
  pizza = printed.pizza
  expect answer.size == printed.cut_count
  for topping in pizza.toppings {
    for cut in answer {
      expect pizza.distance(cut, topping.at).abs() - topping.reach >= 1.5
    }
  }

  pieces = pizza.visible_pieces(answer)
  expect pieces.size >= 2 * answer.size
  for piece in pieces {
    expect printed.is_share(
      pizza.toppings.filter(topping => pizza.piece_at(answer, topping.at) == piece)
    )
  }
}

// Generated orders are kept to those that are quick to make and always find a puzzle. The slow and
// crowded ones are written out below.
type LargeShare = List<Kind> where 2 <= it.size <= 5
type SmallShare = List<Kind> where 2 <= it.size <= 3
type FewMarks = Int where 10 <= it <= 12

test "a diner solves a mat with two cuts" (seed: u32, marks: MarkCount, share: LargeShare) {
  set_time_limit(120s)
  expect_fair_puzzle(Order { seed, cuts: 2, marks, share })
}

test "a diner solves a mat with three cuts" (seed: u32, marks: MarkCount, share: SmallShare) {
  set_time_limit(120s)
  expect_fair_puzzle(Order { seed, cuts: 3, marks, share })
}

test "a diner solves a mat with four cuts" (seed: u32, marks: FewMarks, kinds: [Kind; 2]) {
  set_time_limit(120s)
  expect_fair_puzzle(Order { seed, cuts: 4, marks, share: copy kinds[..] })
}

test "a diner solves the sparsest and the most crowded mats" {
  set_time_limit(120s)
  five: Share = [:pepperoni, :mushroom, :pepper, :basil, :pineapple]
  expect_fair_puzzle(
    each(
      Order { seed: 111, cuts: 2, marks: 16, share: [:olive] },
      Order { seed: 135, cuts: 3, marks: 21, share: [:olive] },
      Order { seed: 134, cuts: 3, marks: 20, share: five },
      Order { seed: 139, cuts: 4, marks: 6, share: [:pepper, :pepper] },
      Order { seed: 141, cuts: 4, marks: 8, share: [:olive] },
      Order { seed: 148, cuts: 4, marks: 15, share: [:pepperoni, :mushroom, :olive] },
      Order { seed: 555578, cuts: 4, marks: 18, share: List.filled(5, Kind.mushroom) },
      Order { seed: 246616, cuts: 4, marks: 24, share: List.filled(4, Kind.mushroom) },
    )
  )
}

// The answer is 1 to 9 and 7 to 13. Only a pineapple's edge stops 6 to 13 from working as well.
test "a wrong cut can't be eased past a topping by ruling it from the edges of its dots" {
  order = Order { seed: 752, cuts: 2, marks: 18, share: [:pineapple, :pineapple] }
  sheet = read_sheet(mat.svg(order, maker.make(order).pizza))
  toppings = sheet.find("g").filter(group => group.get("class") == "pineapple")
  ink = toppings.flat_map(topping => topping.strokes())
  dots = read_dots(sheet)
  for from in edge_of(dots[6 - 1]) {
    for to in edge_of(dots[13 - 1]) { expect ink.any(stroke => is_touched(stroke, from, to)) }
  }
}

fn edge_of(dot: Dot) -> List<Spot> {
  List.filled_by(36, step => {
    angle = F64(10 * step).to_radians()
    Spot { x: dot.center.x + dot.radius * angle.cos(), y: dot.center.y + dot.radius * angle.sin() }
  })
}

fn is_touched(stroke: Stroke, from: Spot, to: Spot) -> Bool {
  distances = stroke.course.map(spot => spot.distance_from_line(from, to))
  distances.any(distance => distance <= stroke.half_width)
    and distances.any(distance => distance >= -stroke.half_width)
}
