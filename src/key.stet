// The answer key: the slices pulled apart, beside a small pizza with the cuts ruled on it.
import markup
import ./art
import ./geometry { Cut, Mark }
import ./maker { Order }
import ./pieces { Piece, Vector }
import ./pizza { Pizza }
import ./puzzle { Puzzle }
import ./sheet

// How far a slice moves back from each cut.
const half_gap = 45.0

pub fn svg(order: Order, puzzle: Puzzle, mat_number: Int? = none) -> Text {
  // A pack's keys share one file, where a repeated id would clip a slice to another key's outline.
  // No key has as many as 100 slices.
  first_id = 100 * (mat_number else 0)
  var slices = List<Html>()
  for index, piece in pieces.find(puzzle.pizza.marks, puzzle.answer) {
    slices.push(slice(first_id + index, piece, puzzle.pizza))
  }

  ends =
    puzzle.pizza.marks.filter(mark => puzzle.answer.any(cut => cut.from == mark or cut.to == mark))

  // Shrinks the slices and their numbers to the room that the whole pizza has on the mat.
  scale = 1080.0 / (1080.0 + half_gap * F64(puzzle.answer.size))

  sheet.svg(order, mat_number, """
    <text x="220" y="670" font-size="58" font-style="italic">The answer: {slices.size} fair pieces</text>
    {list_of_cuts(puzzle.answer)}
    <g transform="translate(620 1700) scale(0.37)">{ruled_pizza(puzzle)}</g>
    <g transform="translate(2290 1260) scale({scale.to_fixed(3)})">
    {slices}
    {ends.map(mark => end_of_gap(mark, puzzle.answer))}
    </g>
    """)
}

fn list_of_cuts(cuts: [Cut]) -> List<Html> {
  var rows = List<Html>()
  for row, cut in cuts {
    rows.push("""
      <text x="220" y="{840 + 96 * row}" font-size="68" font-weight="bold">Cut from {cut.from.number} to {cut.to.number}</text>

      """)
  }

  rows
}

fn ruled_pizza(puzzle: Puzzle) -> Html {
  "{art.whole(puzzle.pizza)}{puzzle.answer.map(cut => pencil_line(cut))}"
}

fn pencil_line(cut: Cut) -> Html {
  (from, to) = (cut.from.at, cut.to.at)
  """
    <line x1="{from.x}" y1="{from.y}" x2="{to.x}" y2="{to.y}" stroke="#3b2a20" stroke-width="14"/>
    """
}

fn slice(id: Int, piece: Piece, pizza: Pizza) -> Html {
  outline = art.points(piece.outline)
  toppings = pizza.toppings.filter(topping => piece.holds(topping.at))
  """
    <g class="slice" transform="{art.translate(pull(piece))}">
    <clipPath id="slice{id}"><polygon points="{outline}"/></clipPath>
    <polygon points="{outline}" transform="translate(8 14)" fill="#b9793a"/>
    <g clip-path="url(#slice{id})">{art.base()}</g>
    <polygon points="{outline}" fill="none" stroke="#b9793a" stroke-width="6"/>
    {toppings.map(topping => art.topping(topping))}
    </g>

    """
}

// A slice steps back from every cut, even those that it doesn't touch. So neighbors part by the
// same gap everywhere, and no two slices come closer.
fn pull(piece: Piece) -> Vector {
  var total = Vector { x: 0.0, y: 0.0 }
  for side in piece.sides {
    total = total.plus(step_back(side.cut, if side.is_right { 1 } else { -1 }))
  }

  total
}

// Numbers a mark, where the slices that meet at it have gone.
fn end_of_gap(mark: Mark, cuts: [Cut]) -> Html {
  var at = art.beside(mark)
  for cut in cuts { at = at.plus(step_back(cut, cut.offset(mark.at).sign())) }
  art.number(mark.number, at)
}

// `side` is 1 for the right of the cut, -1 for its left, and 0 for the cut itself.
fn step_back(cut: Cut, side: Int) -> Vector {
  along = Vector.of(cut.to.at).minus(Vector.of(cut.from.at))
  along.turned(0.25).times(F64(side) * half_gap / along.x.hypot(along.y))
}
