// A pizza with its toppings, and what it takes for a set of cuts to solve it.
import ./geometry { Cut, Mark, Point, all_cuts, center, piece_count }

pub const cheese_radius = 860

// Every topping's picture fits in a circle of this radius.
pub const topping_radius = 66

// A cut that comes this close to a topping's center goes through it, whatever its shape, and
// wherever on its dots it's ruled from.
pub const core_radius = 36

// The answer's cuts leave this much room beside every topping, for a pencil that's a little off.
pub const pencil_room = 18

pub const max_share = 5

pub type Kind = pepperoni | mushroom | olive | pepper | basil | pineapple

// The toppings that every piece must have. A kind may be listed more than once.
pub type Share = List<Kind> where 1 <= it.size <= max_share

pub data Topping { kind: Kind, at: Point }
pub data Pizza { marks: List<Mark>, toppings: List<Topping>, share: Share }

pub fn is_on_cheese(spot: Point) -> Bool {
  reach = cheese_radius - topping_radius
  spot.squared_distance(center) <= reach * reach
}

// Whether every topping lies whole on the cheese, clear of the others.
pub fn Pizza.is_tidy(self) -> Bool {
  width = 2 * topping_radius
  every index, topping in @toppings {
    is_on_cheese(topping.at) and every earlier in 0..index {
      topping.at.squared_distance(@toppings[earlier].at) > width * width
    }
  }
}

// Whether the cut stays more than `distance` away from every topping's center.
pub fn Pizza.is_clear(self, cut: Cut, distance: u8) -> Bool {
  @toppings.all(topping => cut.misses(topping.at, distance))
}

pub fn in_same_piece(cuts: [Cut], first: Point, second: Point) -> Bool {
  cuts.all(cut => cut.has_on_right(first) == cut.has_on_right(second))
}

// Counts the toppings of one kind in the piece that holds `spot`.
pub fn Pizza.count_in_piece(self, cuts: [Cut], spot: Point, kind: Kind) -> Int {
  @toppings.count(topping => topping.kind == kind and in_same_piece(cuts, spot, topping.at))
}

// Whether every piece that has any topping has exactly the share.
pub fn Pizza.is_shared_fairly(self, cuts: [Cut]) -> Bool {
  @toppings.all(topping => Kind.all.all(kind => {
    @count_in_piece(cuts, topping.at, kind) == @share.count(wanted => wanted == kind)
  }))
}

// The strict standard, which the answer has to meet.
pub fn Pizza.is_solved_by(self, cuts: [Cut]) -> Bool {
  cuts.all(cut => @marks.has(cut.from) and @marks.has(cut.to))
    and cuts.all(cut => @is_clear(cut, topping_radius + pencil_room))
    and @is_shared_fairly(cuts)
    and @toppings.size == piece_count(cuts) * @share.size  // No piece is bare.
}

// The generous standard, which every other set of cuts has to fail. It forgives a cut that grazes a
// topping, and a bare piece, which may be a crumb that a pencil line would hide.
pub fn Pizza.seems_solved_by(self, cuts: [Cut]) -> Bool {
  @is_shared_fairly(cuts) and cuts.all(cut => @is_clear(cut, core_radius))
}

// Returns the cuts that a solver might try, which don't plainly go through a topping.
pub fn Pizza.open_cuts(self) -> List<Cut> {
  all_cuts(@marks).filter(cut => @is_clear(cut, core_radius))
}
