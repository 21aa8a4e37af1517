// The place mat: the uncut pizza, and how to play. It's never given the answer.
import ./art
import ./maker { Order }
import ./pizza { Pizza }
import ./sheet

pub fn svg(order: Order, pizza: Pizza, mat_number: Int? = none) -> Text {
  sheet.svg(order, mat_number, """
    <g font-size="58">
    <text x="220" y="670" font-style="italic">Grab a pencil and a menu!</text>
    <text x="220" y="830">Rule {order.cuts} straight cuts, each from</text>
    <text x="220" y="910">one numbered dot to another.</text>
    <text x="220" y="1030">Cuts may cross or share a dot,</text>
    <text x="220" y="1110">but must not touch a topping.</text>
    <text x="220" y="1280" font-weight="bold">Every piece needs exactly:</text>
    </g>
    {sheet.legend(order.share, 1420)}
    <g transform="translate(2290 1260)">
    {art.whole(pizza)}
    </g>
    """)
}
