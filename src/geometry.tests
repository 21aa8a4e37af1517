import ./helpers { cuts_between }

test "twelve marks are a clock's face" {
  marks = marks_around(12)
  expect marks[0] == Mark { number: 1, at: Point { x: 500, y: -866 } }
  expect marks[2] == Mark { number: 3, at: Point { x: 1000, y: 0 } }
  expect marks[11] == Mark { number: 12, at: Point { x: 0, y: -1000 } }
}

test "each pair of marks has one cut" (count: MarkCount) {
  expect all_cuts(marks_around(count)).size == count * (count - 1) / 2
}

test "sides and distances from an upright cut depend on x alone" (point: Point, distance: u8) {
  upward = cuts_between([(6, 12)])[0]
  expect upward.has_on_right(point) == (point.x > 0)
  expect upward.misses(point, distance) == (point.x.abs() > distance)
}

test "a slanted cut's distance is measured at a right angle to it" {
  diagonal = cuts_between([(1, 5)], 8)[0]
  expect diagonal.misses(Point { x: 100, y: 0 }, 70)
  expect not diagonal.misses(Point { x: 100, y: 0 }, 71)
}

test "crossings add pieces, and shared marks don't" {
  expect piece_count([]) == 1
  expect piece_count(cuts_between([(1, 5), (6, 12), (7, 11)])) == 4
  expect piece_count(cuts_between([(4, 8), (8, 12), (4, 12)])) == 4
  expect piece_count(cuts_between([(1, 6), (5, 10), (2, 9)])) == 7
}
