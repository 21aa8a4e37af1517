// The sheet for the till: a line for each mat of a pack, with its seed and its cuts.
import markup
import ./maker { Mat }
import ./pack { Pack }
import ./sheet

// Three columns hold the largest pack. The longest line fits one even in a font as wide as DejaVu
// Sans, which may stand in for Helvetica.
const rows = 34
const column_width = 1080

pub fn svg(listed: Pack) -> Text {
  var lines = List<Html>()
  for index, mat in listed.mats { lines.push(line(index, mat)) }

  order = listed.mats[0].order
  sheet.bordered("""
    <text x="220" y="290" font-size="124" font-weight="bold" fill="#c9372c">Pizza Cuts: The Answers</text>
    <text x="220" y="400" font-size="58">{order.cuts} cuts, {order.marks} marks: {sheet.topping_names(order.share)}</text>
    <g font-size="38" font-family="Helvetica, Arial, sans-serif">
    {lines}
    </g>
    """)
}

fn line(index: Size, mat: Mat) -> Html {
  (x, y) = (220 + column_width * (index / rows), 540 + 54 * (index % rows))
  cuts = mat.puzzle.answer.map(cut => "{cut.from.number}-{cut.to.number}").join(", ")
  """
    <text x="{x}" y="{y}">Mat {index + 1}, seed {mat.order.seed}: {cuts}</text>

    """
}
