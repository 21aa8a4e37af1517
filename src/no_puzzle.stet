// Why an order gave no puzzle, and what to change in it.
import system
import ./geometry { CutCount, MarkCount }
import ./hints { HintCount, leaves_a_cut }
import ./maker { Order }
import ./pizza { max_share }

pub table NoPuzzle | problem: LogLine {
  pieces_too_thin  | "every layout tried had a piece too thin for its toppings"
  too_many_answers | "every layout tried had a second answer"
  only_giveaways   | "every puzzle found was a giveaway"
}

type Quantity = cuts | marks | toppings

// Says what went wrong, and suggests the changes that would help, if the limits allow them.
pub fn NoPuzzle.message(self, order: Order, hints: HintCount?) -> LogLine {
  (to_lower, to_raise): (List<Quantity>, List<Quantity>) = match self {
    :pieces_too_thin => ([:cuts, :toppings], [:marks])
    :too_many_answers => ([:marks], [:toppings])
    :only_giveaways => ([:toppings], [])
  }

  fewer = to_lower.filter(quantity => can_change(order, hints, quantity, -1))
  more = to_raise.filter(quantity => can_change(order, hints, quantity, 1))
  match (fewer.size, more.size) {
    (0, 0) => @problem
    (_, 0) => "{@problem}; try fewer {either(fewer)}"
    (0, _) => "{@problem}; try more {either(more)}"
    (1, _) => "{@problem}; try fewer {either(fewer)} or more {either(more)}"
    else => "{@problem}; try fewer {either(fewer)}, or more {either(more)}"
  }
}

fn can_change(order: Order, hints: HintCount?, quantity: Quantity, step: Int) -> Bool {
  match quantity {
    :cuts => CutCount.of(order.cuts + step) is some(cuts) and leaves_a_cut(hints, cuts)
    :marks => MarkCount.of(order.marks + step) is not none
    :toppings => 1 <= order.share.size + step <= max_share
  }
}

fn either(quantities: [Quantity]) -> LogLine {
  system.unquoted_line(quantities.map(quantity => quantity.name).join(" or "))
}
