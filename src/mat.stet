// The place mat: the uncut pizza, and how to play. Of the answer, it's only given a hint's cuts.
import markup
import ./art
import ./geometry { Cut }
import ./maker { Order }
import ./pizza { Pizza }
import ./sheet

pub fn svg(order: Order, pizza: Pizza, mat_number: Int? = none, hint: [Cut] = []) -> Text {
  sheet.svg(order, mat_number, """
    <g font-size="58">
    <text x="220" y="670" font-style="italic">Grab a pencil and a menu!</text>
    <text x="220" y="830">Rule {order.cuts} straight cuts, each from</text>
    <text x="220" y="910">one numbered dot to another.</text>
    <text x="220" y="1030">Cuts may cross or share a dot,</text>
    <text x="220" y="1110">but must not touch a topping.</text>
    <text x="220" y="1280" font-weight="bold">Every piece needs exactly:</text>
    </g>
    {sheet.legend(order.share, 1420)}{hint_line(hint)}
    <g transform="translate(2290 1260)">
    {art.whole(pizza)}
    </g>
    """)
}

// The line fits between the longest legend and the footer. It may be wider than the text above it,
// since the pizza curves away there.
fn hint_line(hint: [Cut]) -> Html {
  if hint.is_empty() { return "" }

  cuts = hint.map(cut => "from {cut.from.number} to {cut.to.number}").join(", and ")
  """
    <text x="220" y="2212" font-size="56" font-style="italic">Hint: cut {cuts}.</text>
    """
}
