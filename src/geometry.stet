// Marks on the crust, and the straight cuts between them.
//
// The pizza's center is (0, 0), and y grows downward, as in SVG. Positions are whole numbers, so
// that no rounding can decide which side of a cut a topping is on. A unit prints as 1/12 mm.
import math { tau }

part proofs/distance

pub const pizza_radius = 1000

pub type Coordinate = Int where -pizza_radius <= it <= pizza_radius
pub type MarkCount = Int where 6 <= it <= 24
pub type CutCount = Int where 2 <= it <= 4

pub data Point { x: Coordinate, y: Coordinate }
pub data Mark { number: Int, at: Point }

// A cut is always written from its lower-numbered mark, so that it has only one spelling.
pub data Cut { from: Mark, to: Mark } where from.number < to.number

pub const center = Point { x: 0, y: 0 }

pub fn Point.squared_distance(self, other: Point) -> Int {
  (@x - other.x) * (@x - other.x) + (@y - other.y) * (@y - other.y)
}

// Returns evenly spaced marks, numbered like a clock's face: clockwise, with the highest on top.
pub fn marks_around(count: MarkCount) -> List<Mark> {
  claim result.size == count
  claim every index, mark in result { mark.number == index + 1 }

  List.filled_by(count, index => {
    angle = tau * F64(index + 1) / F64(count)
    Mark { number: index + 1, at: Point { x: on_crust(angle.sin()), y: on_crust(-angle.cos()) } }
  })
}

fn on_crust(fraction: F64) -> Coordinate {
  rounded = (fraction * F64(pizza_radius)).round()
  rounded.to_int(-pizza_radius, pizza_radius) else panic("a sine is between -1 and 1")
}

pub fn all_cuts(marks: [Mark]) -> List<Cut> {
  claim every cut: Cut {
    if marks.has(cut.from) and marks.has(cut.to) { result.has(cut) }
  }

  claim every cut in result { marks.has(cut.from) and marks.has(cut.to) }

  var cuts = List<Cut>()
  for first, from in marks {
    invariant every cut: Cut {
      if marks[..first].has(cut.from) and marks.has(cut.to) { cuts.has(cut) }
    }

    for to in marks {
      if from.number < to.number { cuts.push(Cut { from, to }) }
    }
  }

  cuts
}

// Returns the point's distance from the cut, times the cut's length. It's positive to the right of
// someone who walks along the cut, and negative to their left.
pub fn Cut.offset(self, point: Point) -> Int {
  (@to.at.x - @from.at.x) * (point.y - @from.at.y)
    - (@to.at.y - @from.at.y) * (point.x - @from.at.x)
}

pub fn Cut.has_on_right(self, point: Point) -> Bool { @offset(point) > 0 }

// A place on a cut's line, `part / whole` of the way from its first mark to its second.
pub spec data Place { part: Int, whole: Int }

// Whether that place is at most `distance` from the point. Every length is multiplied by `whole`.
pub spec fn Cut.is_near(self, place: Place, point: Point, distance: Int) -> Bool {
  across = place.part * (@to.at.x - @from.at.x) - place.whole * (point.x - @from.at.x)
  down = place.part * (@to.at.y - @from.at.y) - place.whole * (point.y - @from.at.y)
  place.whole > 0
    and across * across + down * down <= place.whole * place.whole * distance * distance
}

pub spec fn nearest_place(cut: Cut, point: Point) -> Place {
  (across, down) = (cut.to.at.x - cut.from.at.x, cut.to.at.y - cut.from.at.y)
  Place {
    part: across * (point.x - cut.from.at.x) + down * (point.y - cut.from.at.y),
    whole: across * across + down * down,
  }
}

// Whether the cut stays more than `distance` away from the point.
pub fn Cut.misses(self, point: Point, distance: u8) -> Bool {
  claim every place: Place {
    if result { not @is_near(place, point, distance) }
  } by {
    no_place_is_near(self, place, point, distance)
  }

  claim if not result and @from.at != @to.at {
    @is_near(nearest_place(self, point), point, distance)
  } by {
    nearest_place_is_near(self, point, distance)
  }

  offset = @offset(point)
  offset * offset > Int(distance) * Int(distance) * @from.at.squared_distance(@to.at)
}

// Two cuts that only meet at a mark don't cross.
pub fn Cut.crosses(self, other: Cut) -> Bool {
  @from.number < other.from.number < @to.number < other.to.number
    or other.from.number < @from.number < other.to.number < @to.number
}

// Each cut adds a piece, and one more for each earlier cut that it crosses. Where three cuts cross
// at one point, this counts the crumb that a real knife would leave between them.
pub fn piece_count(cuts: [Cut]) -> Int {
  var count = 1
  for index, cut in cuts {
    count += 1 + cuts[..index].count(earlier => cut.crosses(earlier))
  }

  count
}
