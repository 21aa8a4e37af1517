// Reads a sheet's SVG back, and works out where its ink lands on the paper, in millimeters. It
// shares no code with the program. It panics at anything that it doesn't know, so that a new way
// of drawing can't get past the tests unmeasured.
import html
import math { tau }

pub data Spot { x: F64, y: F64 }

pub fn Spot.distance(self, other: Spot) -> F64 { (@x - other.x).hypot(@y - other.y) }

// The distance is positive on one side of the line, and negative on the other.
pub fn Spot.distance_from_line(self, from: Spot, to: Spot) -> F64 {
  ((to.x - from.x) * (@y - from.y) - (to.y - from.y) * (@x - from.x)) / from.distance(to)
}

// Where an element's own coordinates are on the paper.
pub data Frame { origin: Spot, scale: F64, radians: F64 }

pub fn Frame.spot(self, x: F64, y: F64) -> Spot {
  (sine, cosine) = (@scale * @radians.sin(), @scale * @radians.cos())
  Spot { x: @origin.x + x * cosine - y * sine, y: @origin.y + x * sine + y * cosine }
}

fn Frame.transformed(self, transform: Str) -> Frame {
  var frame = self
  for step in transform.split(')').filter(step => not step.is_blank()) {
    (name, some(arguments)) = step.trim().cut('(') else panic("a transform has arguments")
    match (name, numbers_in(arguments)[..]) {
      ("translate", [x, y]) => frame.origin = frame.spot(x, y)
      ("scale", [factor]) => frame.scale *= factor
      ("rotate", [degrees]) => frame.radians += degrees.to_radians()
      else => panic("an unknown transform")
    }
  }

  frame
}

fn numbers_in(text: Str) -> List<F64> {
  spaced = text.replace("-", " -").replace(",", " ")
  spaced.words().map(word => word.to_float() else panic("a number"))
}

// `attributes` includes those that the element inherits.
pub data Element {
  name: Text,
  attributes: Map<Text, Text>,
  frame: Frame,
  text: Text = "",
  children: List<Element> = [],
}

const inherited: List<Text> =
  "fill stroke stroke-width stroke-linecap stroke-linejoin font-size text-anchor".words()
    .map(name => "{name}")

const others = """
  xmlns viewbox width height transform class id clip-path d points r rx ry cx cy x y x1 y1 x2 y2
  font-family font-style font-weight stroke-dasharray stroke-dashoffset
  """

pub fn read_sheet(svg: Str) -> Element {
  // The sheet is A4, with 12 units to a millimeter.
  expect svg.contains(` width="297mm" height="210mm" viewBox="0 0 3564 2520" `)
  frame = Frame { origin: Spot { x: 0.0, y: 0.0 }, scale: 297.0 / 3564.0, radians: 0.0 }

  var unclosed: List<Element> = [Element { name: "paper", attributes: Map(), frame }]
  for token in html.tokens(svg) {
    match token {
      :start(tag) => {
        unclosed.push(unclosed[unclosed.size - 1].new_child(tag))
        if tag.is_self_closing { close(edit unclosed, tag.name) }
      }
      :end(name) => close(edit unclosed, name)
      :text(text) => unclosed[unclosed.size - 1].text.add(text)
      :comment(_) => panic("a comment could hide anything")
    }
  }

  expect unclosed.size == 1 and unclosed[0].children.size == 1
  unclosed[0].children[0]
}

fn Element.new_child(self, tag: html.Tag) -> Element {
  var attributes = @attributes
  attributes.retain((name, _) => inherited.has(name))
  for (name, value) in tag.attributes {
    expect inherited.has(name) or others.words().has(name)
    attributes[name] = value
  }

  Element { name: tag.name, attributes, frame: @frame.transformed(tag.get("transform") else "") }
}

fn close(edit unclosed: List<Element>, name: Str) {
  element = unclosed.pop() else panic("an end tag has a start tag")
  expect element.name == name
  unclosed[unclosed.size - 1].children.push(element)
}

pub fn Element.get(self, name: Str) -> Str { @attributes.get(name) else return "" }

// A length that's left out is 0, as in SVG.
pub fn Element.number(self, name: Str) -> F64 { numbers_in(@get(name)).first() else 0.0 }

pub fn Element.spot(self, x_name: Str, y_name: Str) -> Spot {
  @frame.spot(@number(x_name), @number(y_name))
}

// Returns the elements with this name, at any depth.
pub fn Element.find(self, name: Str) -> List<Element> {
  @children.flat_map(child => if child.name == name {
    [child] + child.find(name)
  } else {
    child.find(name)
  })
}

// An unbroken run of ink, which covers all that's within `half_width` of its course.
pub data Stroke { course: List<Spot>, half_width: F64 }

// Returns the outlines of a shape, or of all the shapes in a group.
pub fn Element.strokes(self) -> List<Stroke> {
  courses: List<List<Spot>> = match @name[..] {
    "g" => return @children.flat_map(child => child.strokes())
    "circle" => [@ellipse(@number("r"), @number("r"))]
    "ellipse" => [@ellipse(@number("rx"), @number("ry"))]
    "polygon" => [@corners()]
    "path" => trace_path(@get("d"))
    else => panic("an unknown shape")
  }

  // A mitered corner or a square end would stick out further.
  expect @get("stroke-linejoin") == "round" and @get("stroke-linecap") == "round"
  has_stroke = @get("stroke").starts_with("#")
  expect has_stroke or @get("fill").starts_with("#")
  half_width = if has_stroke { @number("stroke-width") * @frame.scale / 2.0 } else { 0.0 }
  courses.map(course => Stroke {
    course: course.map(spot => @frame.spot(spot.x, spot.y)),
    half_width,
  })
}

// Returns how far the element's ink reaches from its origin.
pub fn Element.reach(self) -> F64 {
  var furthest = 0.0
  for stroke in @strokes() {
    for spot in stroke.course {
      furthest = max(furthest, spot.distance(@frame.origin) + stroke.half_width)
    }
  }

  furthest
}

pub fn Element.corners(self) -> List<Spot> {
  numbers_in(@get("points")).chunks(2).map(pair => Spot { x: pair[0], y: pair[1] })
}

const steps_per_curve = 60

fn Element.ellipse(self, across: F64, down: F64) -> List<Spot> {
  (x, y) = (@number("cx"), @number("cy"))
  List.filled_by(steps_per_curve, step => {
    angle = tau * F64(step) / F64(steps_per_curve)
    Spot { x: x + across * angle.cos(), y: y + down * angle.sin() }
  })
}

const commands = ascii_set_where(byte => byte is 'a'..='z' | 'A'..='Z')

fn trace_path(path: Str) -> List<List<Spot>> {
  var courses = List<List<Spot>>()
  arguments = path.split_in(commands).list()
  for index, command in path.bytes.filter(byte => commands.has(byte)) {
    numbers = numbers_in(arguments[index + 1])
    if (command, numbers[..]) is ('M', [x, y]) {
      courses.push([Spot { x, y }])
      continue
    }

    edit course = courses[courses.size - 1]
    pen = course[course.size - 1]
    match (command, numbers[..]) {
      ('h', [across]) => course.push(Spot { ..pen, x: pen.x + across })
      ('V', [y]) => course.push(Spot { ..pen, y })
      ('Z', []) => course.push(copy course[0])
      ('L', [_, _]) | ('Q', [_, _, _, _]) | ('C', [_, _, _, _, _, _]) => {
        controls = [pen] + numbers.chunks(2).map(pair => Spot { x: pair[0], y: pair[1] })
        for step in 1..=steps_per_curve {
          course.push(on_curve(controls, F64(step) / F64(steps_per_curve)))
        }
      }
      else => panic("an unknown path command")
    }
  }

  courses
}

// Returns the spot that's `part` of the way along a Bézier curve.
fn on_curve(controls: [Spot], part: F64) -> Spot {
  if controls.size == 1 { return controls[0] }

  (from, to) = (on_curve(controls[..controls.size - 1], part), on_curve(controls[1..], part))
  Spot { x: from.x + (to.x - from.x) * part, y: from.y + (to.y - from.y) * part }
}

// Returns how far inside a convex, clockwise outline the spot is. It's negative outside.
pub fn depth_in(outline: [Spot], spot: Spot) -> F64 {
  var nearest = F64.infinity(), is_inside = true
  for index, from in outline {
    to = outline[(index + 1) % outline.size]
    (across, down) = (to.x - from.x, to.y - from.y)
    if across == 0.0 and down == 0.0 { continue }

    along =
      (across * (spot.x - from.x) + down * (spot.y - from.y)) / (across * across + down * down)
    nearest = min(nearest, spot.distance(on_curve([from, to], along.clamp(0.0, 1.0))))
    if across * (spot.y - from.y) < down * (spot.x - from.x) { is_inside = false }
  }

  if is_inside { nearest } else { -nearest }
}

// Returns the gap between two such outlines. It's negative if one has a corner inside the other.
pub fn gap_between(first: [Spot], second: [Spot]) -> F64 {
  var gap = F64.infinity()
  for corner in first { gap = min(gap, -depth_in(second, corner)) }
  for corner in second { gap = min(gap, -depth_in(first, corner)) }
  gap
}

pub fn area(outline: [Spot]) -> F64 {
  var doubled = 0.0
  for index, from in outline {
    to = outline[(index + 1) % outline.size]
    doubled += from.x * to.y - from.y * to.x
  }

  doubled / 2.0
}

test "ink is measured through transforms, curves and inherited widths" {
  sheet = read_sheet("""
    <svg width="297mm" height="210mm" viewBox="0 0 3564 2520" stroke-linecap="round" stroke-linejoin="round">
    <g transform="translate(120 240) rotate(90) scale(2)" stroke="#000" stroke-width="6">
    <path d="M0 0Q0-120 0 0"/><circle cx="12" r="6"/>
    </g></svg>
    """)
  expect sheet.find("circle")[0].spot("cx", "cy").distance(Spot { x: 10.0, y: 22.0 }) < 0.001
  expect (sheet.find("g")[0].reach() - 10.5).abs() < 0.001
}
