// A pizza in the making: the answer's cuts, and toppings scattered so that each piece has its
// share.
import random { Rng }
import ./geometry { Cut, Mark, Point, piece_count, pizza_radius }
import ./pieces { Piece }
import ./pizza { Kind, Pizza, Share, Topping, is_on_cheese, pencil_room, topping_radius }

// How many random spots are tried for a topping before its piece is taken to be full.
const tries_per_spot = 400

// Each topping gets the roomiest of this many free spots, so that toppings spread over their piece.
// A huddle would show which of them belong together.
const spots_compared = 4

// The least distance between two toppings' centers.
const spacing = 2 * topping_radius + 10

pub data Layout { pizza: Pizza, answer: List<Cut>, pieces: List<Piece> }

pub spec fn Layout.differs_only_in_toppings(self, other: Layout) -> Bool {
  @pizza.marks == other.pizza.marks
    and @pizza.share == other.pizza.share
    and @answer == other.answer
}

// Returns none if a piece is too thin for its share.
pub fn scatter(marks: [Mark], answer: [Cut], share: Share, edit rng: Rng) -> Layout? {
  claim if result is some(made) {
    made.pizza.marks == marks and made.pizza.share == share and made.answer == answer
  }

  // The smallest piece goes first, since it's the likeliest to have no room.
  found = pieces.find(marks, answer).sorted_by(piece => piece.area())
  if found.size != piece_count(answer) { return none }  // Three cuts cross at one point.

  var layout = Layout { pizza: Pizza { marks, toppings: [], share }, answer, pieces: found }
  for piece in found {
    var kinds: List<Kind> = copy share
    rng.shuffle(edit kinds)
    for kind in kinds {
      at = try layout.roomy_spot(piece, edit rng)
      layout.pizza.toppings.push(Topping { kind, at })
    }
  }

  layout
}

fn Layout.roomy_spot(self, piece: Piece, edit rng: Rng) -> Point? {
  var best = try @free_spot(piece, edit rng)
  for _ in 1..spots_compared {
    spot = @free_spot(piece, edit rng) else break
    if @squared_room(spot) > @squared_room(best) { best = spot }
  }

  best
}

fn Layout.free_spot(self, piece: Piece, edit rng: Rng) -> Point? {
  (left, right) = extent(piece.outline.map(corner => corner.x))
  (top, bottom) = extent(piece.outline.map(corner => corner.y))
  for _ in 0..tries_per_spot {
    spot = Point { x: rng.between(left, right), y: rng.between(top, bottom) }
    if piece.holds(spot) and @is_free(spot) { return spot }
  }

  none
}

fn Layout.is_free(self, spot: Point) -> Bool {
  is_on_cheese(spot)
    and @answer.all(cut => cut.misses(spot, topping_radius + pencil_room))
    and @squared_room(spot) > spacing * spacing
}

// Returns the square of the distance to the nearest topping.
fn Layout.squared_room(self, spot: Point) -> Int {
  var least = Int.max_value()
  for topping in @pizza.toppings { least = min(least, spot.squared_distance(topping.at)) }
  least
}

fn extent(coordinates: [F64]) -> (Int, Int) {
  var low = pizza_radius, high = -pizza_radius
  for coordinate in coordinates {
    whole = coordinate.to_int(-pizza_radius, pizza_radius) else panic("pieces are inside the pizza")
    low = min(low, whole)
    high = max(high, whole)
  }

  (low, high)
}

// Moves a topping to another spot in the same piece, if one can be found.
pub fn Layout.move_topping(edit self, index: Size, edit rng: Rng) {
  topping = @pizza.toppings.remove(index)
  piece =
    @pieces.first_where(piece => piece.holds(topping.at)) else panic("every topping is on a piece")
  at = @roomy_spot(piece, edit rng) else topping.at
  @pizza.toppings.insert(index, Topping { ..topping, at })
}

pub fn Layout.largest_area(self) -> F64 {
  largest = @pieces.max_by(piece => piece.area()) else panic("a pizza has a piece")
  largest.area()
}
