import random
import ./geometry { CutCount, MarkCount, all_cuts, marks_around, piece_count }
import ./helpers { cuts_between, quartering_cuts }

test "two cuts through the center leave four equal quarters" {
  quarters = find(marks_around(8), quartering_cuts())
  expect quarters.size == 4
  for quarter in quarters {
    expect (quarter.area() / 1_000_000.0 - tau / 8.0).abs() < 0.001
  }

  expect quarters.count(quarter => quarter.holds(Point { x: 5, y: -5 })) == 1
}

test "three cuts through one point leave a piece fewer than their crossings count" {
  cuts = cuts_between([(2, 8), (4, 10), (6, 12)])
  expect find(marks_around(12), cuts).size == 6
  expect piece_count(cuts) == 7
}

// With an odd number of marks, no three cuts cross at one point.
test "slicing and counting crossings find as many pieces" (seed: u32, cut_count: CutCount) {
  var rng = random.new(seed)
  marks = marks_around(each(7, 11, 13))
  cuts = rng.sample(all_cuts(marks), cut_count)
  expect find(marks, cuts).size == piece_count(cuts)
}

test "the pieces add up to the pizza" (seed: u32, mark_count: MarkCount, cut_count: CutCount) {
  var rng = random.new(seed)
  marks = marks_around(mark_count)
  cuts = rng.sample(all_cuts(marks), cut_count)
  var area = 0.0
  for piece in find(marks, cuts) { area += piece.area() }

  expect (area - whole_pizza(marks).area()).abs() < 5.0
  expect find(marks, cuts).size <= piece_count(cuts)
}
