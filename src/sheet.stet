// What the sheets have in common: A4 on its side, with a title and a footer for a mat or a key.
import markup
import ./art
import ./geometry { CutCount }
import ./maker { Order }
import ./pizza { Kind, Share }

// The sheet fills its page, so a browser would shrink it to make room for any margin. Inside an
// SVG, a style is read as markup, so keep < and & out of it.
const page_setup: Html = "<style>@page \{ size: A4 landscape; margin: 0 }</style>"

// Returns a whole SVG file. The text in `content` belongs on the left, from x = 220 to 1080.
// Only a sheet in a pack has a `mat_number`.
pub fn svg(order: Order, mat_number: Int?, content: Html) -> Text {
  count = count_word(order.cuts)
  bordered("""
    <g font-weight="bold" fill="#c9372c">
    <text x="220" y="370" font-size="124">{count} Straight</text>
    <text x="220" y="540" font-size="172">Pizza Cuts</text>
    </g>
    {content}{label(mat_number)}
    <g font-size="34" fill="#85756a">
    <text x="220" y="2290">Seed {order.seed}, {order.cuts} cuts, {order.marks} marks</text>
    <text x="220" y="2336">{topping_names(order.share)}</text>
    </g>
    """)
}

// Returns a whole SVG file, with only a border around `content`.
pub fn bordered(content: Html) -> Text {
  page: Html = """
    <svg xmlns="http://www.w3.org/2000/svg" width="297mm" height="210mm" viewBox="0 0 3564 2520" font-family="Georgia, 'Times New Roman', serif" fill="#3b2a20" stroke-linecap="round" stroke-linejoin="round">
    {page_setup}
    <rect width="3564" height="2520" fill="#fff"/>
    <g fill="none" stroke-width="24" stroke-linecap="butt" stroke-linejoin="miter">
    <rect x="78" y="72" width="3408" height="2376" stroke="#f6d3cc"/>
    <rect x="78" y="72" width="3408" height="2376" stroke="#c9372c" stroke-dasharray="24" stroke-dashoffset="12"/>
    </g>
    {content}
    </svg>

    """
  page.xml()
}

// The label has the top right corner to itself.
fn label(mat_number: Int?) -> Html {
  number = mat_number else return ""
  """

    <text x="3400" y="236" font-size="108" font-weight="bold" font-family="Helvetica, Arial, sans-serif" text-anchor="end">Mat {number}</text>
    """
}

// Returns an HTML file that prints each of these SVG files on a page of its own.
pub fn html(sheets: [Text]) -> Text {
  """
    <!doctype html>
    <html lang="en">
    <head>
    <meta charset="utf-8">
    <title>Pizza Cuts</title>
    {page_setup.text()}
    <style>body \{ margin: 0 } svg \{ display: block } svg + svg \{ break-before: page }</style>
    </head>
    <body>
    {sheets.join("")}</body>
    </html>

    """
}

pub fn topping_names(share: Share) -> Text { share.map(kind => kind.name).join(" ") }

table count_word(cuts: CutCount) -> Str {
  2 => "Two"
  3 => "Three"
  4 => "Four"
}

// Lists a share, with a row for each kind of topping, from `top` down.
pub fn legend(share: Share, top: Int) -> List<Html> {
  var rows = List<Html>()
  for row, kind in Kind.all.filter(kind => share.has(kind)) {
    rows.push("""
      <g transform="translate(290 {top + 160 * row})">{art.icon(kind)}
      <text x="110" y="22" font-size="68">{share.count(wanted => wanted == kind)} × {kind.name}</text></g>

      """)
  }

  rows
}
