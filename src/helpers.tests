import ./geometry { Coordinate, Cut, MarkCount, Point, marks_around }
import ./pizza { Kind, Pizza, Topping }

// Returns the cuts between these pairs of mark numbers.
pub fn cuts_between(pairs: [(Int, Int)], mark_count: MarkCount = 12) -> List<Cut> {
  marks = marks_around(mark_count)
  pairs.map(((from, to)) => Cut { from: marks[from - 1], to: marks[to - 1] })
}

pub fn topping(kind: Kind, x: Coordinate, y: Coordinate) -> Topping {
  Topping { kind, at: Point { x, y } }
}

// An eight-mark pizza with one olive in each quarter, `spread` away from the cuts 2-6 and 4-8.
pub fn four_olives(spread: Coordinate) -> Pizza {
  toppings =
    [(1, 1), (1, -1), (-1, 1), (-1, -1)].map(((x, y)) => topping(:olive, x * spread, y * spread))
  Pizza { marks: marks_around(8), toppings, share: [:olive] }
}

pub fn quartering_cuts() -> List<Cut> { cuts_between([(2, 6), (4, 8)], 8) }
