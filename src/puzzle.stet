// A pizza that's known to have exactly one answer. Only `Puzzle.checked` can make one, and it tries
// every set of cuts, so the code that proposes pizzas doesn't have to be trusted.
import ./geometry { Cut }
import ./pizza { Pizza }

pub type Puzzle { pub readonly pizza: Pizza, pub readonly answer: List<Cut> }
  claim @pizza.is_tidy()
  claim @pizza.is_solved_by(@answer)
  claim not has_rival(@pizza, @answer, [], @pizza.open_cuts(), @answer.size)

pub fn Puzzle.checked(take pizza: Pizza, take answer: List<Cut>) -> Puzzle? {
  if not pizza.is_tidy() or not pizza.is_solved_by(answer) { return none }
  if has_rival(pizza, answer, [], pizza.open_cuts(), answer.size) { return none }
  Puzzle { pizza, answer }
}

pub fn same_cuts(first: [Cut], second: [Cut]) -> Bool {
  first.all(cut => second.has(cut)) and second.all(cut => first.has(cut))
}

// Whether `chosen`, with up to `room` more cuts from `rest`, seems to work without being the
// answer.
fn has_rival(pizza: Pizza, answer: [Cut], chosen: [Cut], rest: [Cut], room: Size) -> Bool {
  if room == 0 or rest.is_empty() {
    return pizza.seems_solved_by(chosen) and not same_cuts(chosen, answer)
  }

  has_rival(pizza, answer, chosen + [rest[0]], rest[1..], room - 1)
    or has_rival(pizza, answer, chosen, rest[1..], room)
}
