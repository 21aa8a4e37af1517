// Makes a puzzle: draws cuts, scatters toppings, and moves them until no rival answer is left.
//
// Printed mats rely on a seed giving the same puzzle for good. Almost any change to this search, to
// its constants or to the order of its random draws breaks that. See test/printed_mats.sh.
import random { Rng }
import ./geometry { CutCount, MarkCount, all_cuts, marks_around, piece_count }
import ./layout { Layout, scatter }
import ./pizza { Share, topping_radius }
import ./puzzle { Puzzle }
import ./rivals

// How long to search. These are counts and not times, so that a seed always gives the same puzzle.
const max_draws = 20_000
const max_layouts = 60
const max_moves = 400
const layouts_compared = 4

// A layout that starts with this many rivals isn't worth mending.
const hopeless_rivals = 2000

// How many tempting cuts to aim for, for each cut of the answer.
const tempting_per_cut = 5

pub data Order { seed: u32, cuts: CutCount, marks: MarkCount, share: Share }

pub table NoPuzzle | message: LogLine {
  pieces_too_thin  | "every layout tried had a piece too thin for its toppings; try fewer cuts or toppings, or more marks"
  too_many_answers | "every layout tried had a second answer; try fewer marks or more toppings"
}

pub fn make(order: Order) -> Puzzle {
  var rng = random.new(order.seed), reason = NoPuzzle.pieces_too_thin
  for _ in 0..max_layouts {
    // Cuts that seldom cross are dull. Layouts with an extra crossing, such as three cuts around a
    // middle piece, are too rare to turn up unless they're asked for.
    least_pieces = 2 * order.cuts + if order.cuts > 2 { rng.below(2) } else { 0 }

    var layout = even_layout(order, least_pieces, edit rng) else continue
    add_decoys(edit layout, edit rng)
    if spoil_rivals(edit layout, edit rng) {
      return Puzzle.checked(layout.pizza, layout.answer)
        else panic("the fast search and the check agree")
    }

    reason = :too_many_answers
  }

  fail reason
}

// Draws a few layouts, and returns the one whose largest piece is the smallest. A huge piece leaves
// a bald patch, and crowds the other pieces' toppings into huddles that give them away.
fn even_layout(order: Order, least_pieces: Int, edit rng: Rng) -> Layout? {
  marks = marks_around(order.marks)
  cuts = all_cuts(marks)
  var layouts = List<Layout>()
  for _ in 0..max_draws {
    answer = rng.sample(cuts, order.cuts).sorted_by(cut => (cut.from.number, cut.to.number))
    if piece_count(answer) < least_pieces { continue }

    if scatter(marks, answer, order.share, edit rng) is some(layout) { layouts.push(layout) }
    if layouts.size == layouts_compared { break }
  }

  layouts.min_by(layout => layout.largest_area())
}

// Moves toppings to clear the way for some wrong cuts. Otherwise a solver could find the answer by
// looking for the only empty lanes.
fn add_decoys(edit layout: Layout, edit rng: Rng) {
  var tempting = count_tempting_cuts(layout)
  for _ in 0..max_moves {
    if tempting >= tempting_per_cut * layout.answer.size { break }

    var moved = layout
    moved.move_topping(rng.below(layout.pizza.toppings.size), edit rng)
    count = count_tempting_cuts(moved)
    if count > tempting {
      layout = moved
      tempting = count
    }
  }
}

// A cut is tempting if it touches nothing, and has enough toppings for a piece on each side.
fn count_tempting_cuts(layout: Layout) -> Int {
  pizza = layout.pizza
  all_cuts(pizza.marks).filter(cut => pizza.is_clear(cut, topping_radius)).count(cut => {
    on_right = pizza.toppings.count(topping => cut.has_on_right(topping.at))
    min(on_right, pizza.toppings.size - on_right) >= pizza.share.size
  })
}

// Moves one topping at a time, and keeps each move that leaves no more rivals than before. Returns
// whether they're all gone.
fn spoil_rivals(edit layout: Layout, edit rng: Rng) -> Bool {
  var remaining = count_rivals(layout, hopeless_rivals)
  if remaining >= hopeless_rivals { return false }

  for _ in 0..max_moves {
    if remaining == 0 { break }

    var moved = layout
    moved.move_topping(rng.below(layout.pizza.toppings.size), edit rng)
    count = count_rivals(moved, remaining + 1)
    if count <= remaining {
      layout = moved
      remaining = count
    }
  }

  remaining == 0
}

fn count_rivals(layout: Layout, limit: Int) -> Int {
  rivals.find(layout.pizza, layout.answer, limit).size
}
