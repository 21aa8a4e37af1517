// Looks for a piece with no topping, by going over the whole pizza a row at a time. It doesn't rely
// on a count of the pieces.
import ./geometry { Coordinate, Cut, Point, center, pizza_radius }
import ./pizza { Pizza, in_same_piece }

// Marks are rounded, so one can be a little inside the rim. Two cuts that share it would seem to
// leave a crumb behind it, if the outermost unit were counted.
const inner_radius = pizza_radius - 1

// This has its own number, so that the search can't cover less and still be proved.
pub spec fn is_on_pizza(spot: Point) -> Bool { spot.x * spot.x + spot.y * spot.y <= 999 * 999 }

// Whether the piece that holds `spot` has a topping.
pub fn is_topped(pizza: Pizza, cuts: [Cut], spot: Point) -> Bool {
  pizza.toppings.any(topping => in_same_piece(cuts, spot, topping.at))
}

// Returns a spot on a piece that has no topping, if there is one.
pub fn find_bare_spot(pizza: Pizza, cuts: [Cut]) -> Point? {
  claim if result is some(found) { is_on_pizza(found) and not is_topped(pizza, cuts, found) }
  claim every spot: Point {
    if result is none and is_on_pizza(spot) { is_topped(pizza, cuts, spot) }
  }

  for y in -inner_radius..inner_radius + 1 {
    if find_in_row(pizza, cuts, y) is some(found) { return found }
  }

  none
}

fn find_in_row(pizza: Pizza, cuts: [Cut], y: Coordinate) -> Point? {
  require -inner_radius <= y <= inner_radius
  claim if result is some(found) { is_on_pizza(found) and not is_topped(pizza, cuts, found) }
  claim every spot: Point {
    if result is none and is_on_pizza(spot) and spot.y == y { is_topped(pizza, cuts, spot) }
  }

  reach = (inner_radius * inner_radius - y * y).isqrt()
  left = Point { x: -reach, y }
  if not is_topped(pizza, cuts, left) { return left }

  find_between(pizza, cuts, left, Point { x: reach, y })
}

// Halves a stretch of a row until both its ends are in one piece. Its left end is on a topped
// piece.
fn find_between(pizza: Pizza, cuts: [Cut], left: Point, right: Point) -> Point? {
  proved require left.y == right.y and left.x <= right.x and is_topped(pizza, cuts, left)
  claim if result is some(found) {
    is_between(left, found, right) and not is_topped(pizza, cuts, found)
  }

  claim every spot: Point {
    if result is none and is_between(left, spot, right) { is_topped(pizza, cuts, spot) }
  }

  // Pieces are convex, so all that's between two spots of a piece is in it too.
  if in_same_piece(cuts, left, right) { return none }
  if right.x == left.x + 1 {
    return if is_topped(pizza, cuts, right) { none } else { right }
  }

  middle = Point { x: (left.x + right.x).floor_div(2), y: left.y }
  find_between(pizza, cuts, left, middle) else find_between(pizza, cuts, middle, right)
}

spec fn is_between(left: Point, spot: Point, right: Point) -> Bool {
  left.y == spot.y == right.y and left.x <= spot.x <= right.x
}
