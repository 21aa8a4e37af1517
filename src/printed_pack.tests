// Reads a pack's files back.
import html

// Returns the SVG of each page. The file mustn't need another, have a script or repeat an id.
// `read_sheet` refuses any attribute that could load a file or run a script inside a page.
pub fn pages_in(file: Str) -> List<Text> {
  expect file.starts_with("<!doctype html>") and file.count("url(") == file.count("url(#")
  var ids = Set<Text>()
  for token in html.tokens(file) {
    :start(tag) = token else continue
    expect known_tags.words().has(tag.name)
    if tag.get("id") is some(id) { expect ids.add(id) }
  }

  parts = file.split_text("<svg ").list()
  parts[1..].map(part => "<svg {part.cut_text("</svg>").0}</svg>\n")
}

const known_tags = """
  html head meta title style body svg g text rect circle ellipse line path polygon clippath
  """

// Takes the mat's number off a page, and out of its ids.
pub fn without_label(page: Str, number: Int) -> Text {
  [label] =
    page.lines().filter(line => line.contains(">Mat "))[..] else panic("a page has one label")
  expect label.ends_with(">Mat {number}</text>") and label.count("<") == 2
  var rest = page.replace("{label}\n", "")
  for index in 0..page.count("<clipPath ") {
    rest = rest.replace("slice{100 * number + index}", "slice{index}")
  }

  rest
}
