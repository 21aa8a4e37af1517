// The checks take a topping and the cheese to be circles, and a dot to be a point. These measure
// the real pictures.
import ./diner { read_dots }
import ./geometry { marks_around }
import ./helpers
import ./maker { Order }
import ./mat
import ./paper { Element, Stroke, read_sheet }
import ./pizza { core_radius, pencil_room, topping_radius }

fn millimeters(units: Int) -> F64 { F64(units) / 12.0 }

fn mat_with(kind: Kind) -> Element {
  toppings = [helpers.topping(kind, 200, -300)]
  pizza = Pizza { marks: marks_around(6), toppings, share: [kind] }
  read_sheet(mat.svg(Order { seed: 1, cuts: 2, marks: 6, share: [kind] }, pizza))
}

fn printed(kind: Kind) -> Element {
  [group] = mat_with(kind).find("g").filter(group => group.get("class") == kind.name)[..]
    else panic("the mat has one topping")
  group
}

test "every topping's picture fits in the circle that the cuts keep clear of" {
  expect printed(each(Kind.all)).reach() <= millimeters(topping_radius)
}

// How far a cut can be from the line between its dots' centers, with each end still on its dot.
fn leeway() -> F64 {
  largest = read_dots(mat_with(:olive)).max_by(dot => dot.radius) else panic("the mat has dots")
  largest.radius
}

test "the answer's cuts miss every topping, wherever on the dots they're ruled from" {
  expect leeway() < millimeters(pencil_room)
}

test "a cut through a topping's core crosses its picture, wherever on the dots it's ruled from" {
  furthest = millimeters(core_radius) + leeway()
  picture = printed(each(Kind.all))
  strokes = picture.strokes()
  for degree in 0..360 {
    spans = strokes.map(stroke => span(stroke, picture, F64(degree).to_radians()))
    for step in 0..=50 {
      distance = furthest * F64(step) / 50.0
      expect spans.any(((near, far)) => near <= distance <= far)
    }
  }
}

// Returns how near and far a stroke goes in a direction. It's unbroken, so it meets every line that
// lies across that direction between the two.
fn span(stroke: Stroke, picture: Element, radians: F64) -> (F64, F64) {
  (origin, sine, cosine) = (picture.frame.origin, radians.sin(), radians.cos())
  var near = F64.infinity(), far = -F64.infinity()
  for spot in stroke.course {
    distance = (spot.x - origin.x) * cosine + (spot.y - origin.y) * sine
    near = min(near, distance - stroke.half_width)
    far = max(far, distance + stroke.half_width)
  }

  (near, far)
}

test "the cheese covers the circle that the toppings stay in" {
  cheese = mat_with(:olive).find("polygon").last() else panic("the cheese is on top")
  expect cheese.get("fill") == "#ffedb0"
  for corner in cheese.strokes()[0].course {
    expect corner.distance(cheese.frame.origin) > millimeters(cheese_radius)
  }
}
