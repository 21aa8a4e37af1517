// A pizza that's known to have exactly one answer. Only `Puzzle.checked` can make one, and it tries
// every set of cuts, so the code that proposes pizzas doesn't have to be trusted.
import ./bare { find_bare_spot, is_on_pizza, is_topped }
import ./geometry { Cut, Place, Point }
import ./pizza { Kind, Pizza, in_same_piece, topping_radius }

pub type Puzzle { pub readonly pizza: Pizza, pub readonly answer: List<Cut> }
  claim @pizza.is_tidy()
  claim @pizza.is_solved_by(@answer)
  claim @answer.all_distinct(cut => cut)
  // Wherever I point on the pizza, the piece there has exactly the share.
  claim every spot: Point {
    if is_on_pizza(spot) { has_share_at(@pizza, @answer, spot) }
  }
  // No place on any cut is within 1.5 mm, or 18 units, of the circle that holds a topping.
  claim every cut in @answer {
    every topping in @pizza.toppings {
      every place: Place { not cut.is_near(place, topping.at, topping_radius + 18) }
    }
  }
  // Any cuts between the marks that even seem to work, in any order, are the answer's cuts.
  claim every attempt: List<Cut> {
    if attempt.size <= @answer.size
        and joins_marks(@pizza, attempt)
        and is_arguable(@pizza, attempt) {
      same_cuts(attempt, @answer)
    }
  }

spec fn has_share_at(pizza: Pizza, cuts: [Cut], spot: Point) -> Bool {
  every kind: Kind {
    pizza.count_in_piece(cuts, spot, kind) == pizza.share.count(wanted => wanted == kind)
  }
}

// Every topping is on a piece with the share, and more than 3 mm, or 36 units, from every cut.
spec fn is_arguable(pizza: Pizza, cuts: [Cut]) -> Bool {
  every topping in pizza.toppings {
    has_share_at(pizza, cuts, topping.at) and every cut in cuts { cut.misses(topping.at, 36) }
  }
}

spec fn joins_marks(pizza: Pizza, cuts: [Cut]) -> Bool {
  every cut in cuts { pizza.marks.has(cut.from) and pizza.marks.has(cut.to) }
}

pub fn Puzzle.checked(take pizza: Pizza, take answer: List<Cut>) -> Puzzle? {
  claim if result is some(puzzle) { puzzle.pizza == old pizza and puzzle.answer == old answer }

  if not pizza.is_tidy() or not pizza.is_solved_by(answer) { return none }

  // The count of pieces should have ruled both of these out, but that count isn't proved.
  if has_repeat(answer) or find_bare_spot(pizza, answer) is not none { return none }
  if has_rival(pizza, answer, [], pizza.open_cuts(), answer.size) { return none }

  prove every spot: Point {
    if is_on_pizza(spot) { has_share_at(pizza, answer, spot) }
  } by {
    topped_piece_has_share(pizza, answer, spot)
  }

  Puzzle { pizza, answer }
}

fn has_repeat(cuts: [Cut]) -> Bool {
  claim result == not cuts.all_distinct(cut => cut)

  any index in 0..cuts.size {
    any earlier in 0..index { cuts[earlier] == cuts[index] }
  }
}

pub fn same_cuts(first: [Cut], second: [Cut]) -> Bool {
  first.all(cut => second.has(cut)) and second.all(cut => first.has(cut))
}

// Whether `chosen`, with up to `room` more cuts from `rest`, seems to work without being the
// answer.
fn has_rival(pizza: Pizza, answer: [Cut], chosen: [Cut], rest: [Cut], room: Size) -> Bool {
  claim every attempt: List<Cut> {
    if not result and can_become(chosen, rest, room, attempt) and pizza.seems_solved_by(attempt) {
      same_cuts(attempt, answer)
    }
  } by {
    order_is_ignored(pizza, attempt, chosen)
    no_branch_is_missed(chosen, rest, room, attempt)
  }

  if room == 0 or rest.is_empty() {
    return pizza.seems_solved_by(chosen) and not same_cuts(chosen, answer)
  }

  has_rival(pizza, answer, chosen + [rest[0]], rest[1..], room - 1)
    or has_rival(pizza, answer, chosen, rest[1..], room)
}

// Whether `attempt` is `chosen` and up to `room` more cuts from `rest`.
spec fn can_become(chosen: [Cut], rest: [Cut], room: Int, attempt: [Cut]) -> Bool {
  every cut in chosen { attempt.has(cut) }
    and every cut in attempt { chosen.has(cut) or rest.has(cut) }
    and attempt.count(cut => not chosen.has(cut)) <= room
}

proof fn no_branch_is_missed(chosen: [Cut], rest: [Cut], room: Int, attempt: [Cut]) {
  claim if can_become(chosen, rest, room, attempt) {
    if room == 0 or rest.is_empty() {
      every cut in attempt { chosen.has(cut) }
    } else {
      can_become(chosen + [rest[0]], rest[1..], room - 1, attempt)
        or can_become(chosen, rest[1..], room, attempt)
    }
  }
}

proof fn order_is_ignored(pizza: Pizza, first: [Cut], second: [Cut]) {
  claim if same_cuts(first, second) and pizza.seems_solved_by(first) {
    pizza.seems_solved_by(second)
  }

  if same_cuts(first, second) {
    prove every topping in pizza.toppings {
      every kind: Kind {
        pizza.count_in_piece(first, topping.at, kind)
          == pizza.count_in_piece(second, topping.at, kind)
      }
    }
  }
}

proof fn topped_piece_has_share(pizza: Pizza, cuts: [Cut], spot: Point) {
  require pizza.is_shared_fairly(cuts), is_topped(pizza, cuts, spot)
  claim has_share_at(pizza, cuts, spot)

  if pizza.toppings.first_where(topping => in_same_piece(cuts, spot, topping.at)) is some(found) {
    prove every kind: Kind {
      pizza.count_in_piece(cuts, spot, kind) == pizza.count_in_piece(cuts, found.at, kind)
    }
  }
}
