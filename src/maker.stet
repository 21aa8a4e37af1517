// Makes a puzzle: draws cuts, scatters toppings, and moves them until no rival answer is left.
import random { Rng }
import ./geometry { CutCount, MarkCount, all_cuts, marks_around, piece_count }
import ./layout { Layout, scatter }
import ./pizza { Share }
import ./puzzle { Puzzle }
import ./rivals

// How long to search. These are counts and not times, so that a seed always gives the same puzzle.
const max_draws = 20_000
const max_layouts = 40
const max_moves = 400

// A layout that starts with this many rivals isn't worth mending.
const hopeless_rivals = 2000

pub data Order { seed: u32, cuts: CutCount, marks: MarkCount, share: Share }

pub table NoPuzzle | message: LogLine {
  pieces_too_thin  | "every layout tried had a piece too thin for its toppings; try fewer cuts or toppings, or more marks"
  too_many_answers | "every layout tried had a second answer; try fewer marks or more toppings"
}

pub fn make(order: Order) -> Puzzle {
  claim if succeeds {
    result.answer.size == order.cuts and result.pizza.share == order.share
  }

  var rng = random.new(order.seed), layouts_tried = 0
  marks = marks_around(order.marks)
  cuts = all_cuts(marks)
  for _ in 0..max_draws {
    answer = rng.sample(cuts, order.cuts).sorted_by(cut => (cut.from.number, cut.to.number))
    if piece_count(answer) < 2 * order.cuts { continue }  // Cuts that seldom cross are dull.

    var layout = scatter(marks, answer, order.share, edit rng) else continue
    if spoil_rivals(edit layout, edit rng) {
      return Puzzle.checked(layout.pizza, layout.answer)
        else panic("the fast search and the check agree")
    }

    layouts_tried += 1
    if layouts_tried == max_layouts { break }
  }

  fail if layouts_tried == 0 { NoPuzzle.pieces_too_thin } else { NoPuzzle.too_many_answers }
}

// Moves one topping at a time, and keeps each move that leaves no more rivals than before. Returns
// whether they're all gone.
fn spoil_rivals(edit layout: Layout, edit rng: Rng) -> Bool {
  var remaining = count_rivals(layout, hopeless_rivals)
  if remaining >= hopeless_rivals { return false }

  for _ in 0..max_moves {
    if remaining == 0 { break }

    var moved = layout
    moved.move_topping(rng.below(layout.pizza.toppings.size), edit rng)
    count = count_rivals(moved, remaining + 1)
    if count <= remaining {
      layout = moved
      remaining = count
    }
  }

  remaining == 0
}

fn count_rivals(layout: Layout, limit: Int) -> Int {
  rivals.find(layout.pizza, layout.answer, limit).size
}
