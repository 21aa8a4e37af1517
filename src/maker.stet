// Makes a puzzle: draws cuts, scatters toppings, and moves them until no rival answer is left.
//
// Printed mats rely on a seed giving the same puzzle for good. Almost any change to this search, to
// its constants or to the order of its random draws breaks that. See test/printed_mats.sh.
import random { Rng }
import ./geometry { Cut, CutCount, Mark, MarkCount, all_cuts, marks_around, piece_count }
import ./layout { Layout, scatter }
import ./no_puzzle { NoPuzzle }
import ./pizza { Pizza, Share, topping_radius }
import ./puzzle { Puzzle }
import ./rivals

// How long to search. These are counts and not times, so that a seed always gives the same puzzle.
const max_draws = 20_000
const max_layouts = 60
const max_moves = 400
const layouts_compared = 4

// A layout that starts with this many rivals isn't worth mending.
const hopeless_rivals = 2000

// How many tempting cuts to aim for, for each cut of the answer.
const tempting_per_cut = 5

pub data Order { seed: u32, cuts: CutCount, marks: MarkCount, share: Share }

// A sheet's instructions, legend and footer are written from the order, so they're only true of a
// pizza and an answer that match it.
pub spec fn Order.is_met_by(self, pizza: Pizza, answer: [Cut]) -> Bool {
  pizza.share == @share and pizza.marks == marks_around(@marks) and answer.size == @cuts
}

// A puzzle, and the order that it was made from.
pub data Mat { order: Order, puzzle: Puzzle }

pub fn make(order: Order) -> Puzzle {
  claim if succeeds { order.is_met_by(result.pizza, result.answer) }

  var rng = random.new(order.seed), reason = NoPuzzle.pieces_too_thin
  for _ in 0..max_layouts {
    // Cuts that seldom cross are dull. Layouts with an extra crossing, such as three cuts around a
    // middle piece, are too rare to turn up unless they're asked for.
    least_pieces = 2 * order.cuts + if order.cuts > 2 { rng.below(2) } else { 0 }

    var layout = even_layout(order, least_pieces, edit rng) else continue
    add_decoys(edit layout, edit rng)
    if spoil_rivals(edit layout, edit rng) {
      return Puzzle.checked(layout.pizza, layout.answer)
        else panic("the fast search and the check agree")
    }

    reason = :too_many_answers
  }

  fail reason
}

// Draws a few layouts, and returns the one whose largest piece is the smallest. A huge piece leaves
// a bald patch, and crowds the other pieces' toppings into huddles that give them away.
fn even_layout(order: Order, least_pieces: Int, edit rng: Rng) -> Layout? {
  claim if result is some(layout) { order.is_met_by(layout.pizza, layout.answer) }

  marks = marks_around(order.marks)
  cuts = all_cuts(marks)
  proof there_are_cuts_to_draw(marks, cuts)

  var layouts = List<Layout>()
  for _ in 0..max_draws {
    invariant every layout in layouts { order.is_met_by(layout.pizza, layout.answer) }

    answer = rng.sample(cuts, order.cuts).sorted_by(cut => (cut.from.number, cut.to.number))
    if piece_count(answer) < least_pieces { continue }

    if scatter(marks, answer, order.share, edit rng) is some(layout) { layouts.push(layout) }
    if layouts.size == layouts_compared { break }
  }

  layouts.min_by(layout => layout.largest_area())
}

// A sample from too few cuts would be short. The first mark alone has four.
proof fn there_are_cuts_to_draw(marks: [Mark], cuts: [Cut]) {
  require marks.size > 4, every index, mark in marks { mark.number == index + 1 }
  require every cut: Cut {
    if marks.has(cut.from) and marks.has(cut.to) { cuts.has(cut) }
  }

  claim cuts.size >= 4

  from_first = [
    Cut { from: marks[0], to: marks[1] },
    Cut { from: marks[0], to: marks[2] },
    Cut { from: marks[0], to: marks[3] },
    Cut { from: marks[0], to: marks[4] },
  ]
  pigeonhole(from_first, cut => cut, cuts)
}

// Moves toppings to clear the way for some wrong cuts. Otherwise a solver could find the answer by
// looking for the only empty lanes.
fn add_decoys(edit layout: Layout, edit rng: Rng) {
  claim layout.differs_only_in_toppings(old layout)

  var tempting = count_tempting_cuts(layout)
  for _ in 0..max_moves {
    if tempting >= tempting_per_cut * layout.answer.size { break }

    var moved = layout
    moved.move_topping(rng.below(layout.pizza.toppings.size), edit rng)
    count = count_tempting_cuts(moved)
    if count > tempting {
      layout = moved
      tempting = count
    }
  }
}

// A cut is tempting if it touches nothing, and has enough toppings for a piece on each side.
fn count_tempting_cuts(layout: Layout) -> Int {
  pizza = layout.pizza
  all_cuts(pizza.marks).filter(cut => pizza.is_clear(cut, topping_radius)).count(cut => {
    on_right = pizza.toppings.count(topping => cut.has_on_right(topping.at))
    min(on_right, pizza.toppings.size - on_right) >= pizza.share.size
  })
}

// Moves one topping at a time, and keeps each move that leaves no more rivals than before. Returns
// whether they're all gone.
fn spoil_rivals(edit layout: Layout, edit rng: Rng) -> Bool {
  claim layout.differs_only_in_toppings(old layout)

  var remaining = count_rivals(layout, hopeless_rivals)
  if remaining >= hopeless_rivals { return false }

  for _ in 0..max_moves {
    if remaining == 0 { break }

    var moved = layout
    moved.move_topping(rng.below(layout.pizza.toppings.size), edit rng)
    count = count_rivals(moved, remaining + 1)
    if count <= remaining {
      layout = moved
      remaining = count
    }
  }

  remaining == 0
}

fn count_rivals(layout: Layout, limit: Int) -> Int {
  rivals.find(layout.pizza, layout.answer, limit).size
}
