// Holds a printed key against the printed mat, and the answer that a diner found for that mat.
import math { pi }
import ./diner { Crust, Cut, Mat, Topping, drawings, lines_after, read_numerals, read_pizza }
import ./paper { Element, Spot, Stroke, area, depth_in, gap_between }

// Lengths are printed to a tenth of a unit, which is under 0.01 mm.
const blur = 0.02

pub fn expect_key(sheet: Element, printed: Mat, answer: [Cut]) {
  expect lines_after(sheet, "Cut from ") == answer.map(cut => "{cut.0} to {cut.1}")
  piece_count = printed.pizza.visible_pieces(answer).size
  expect lines_after(sheet, "The answer: ") == ["{piece_count} fair pieces"]

  [ruled, pulled] = drawings(sheet)[..] else panic("the key has two pizzas")
  expect_ruled_pizza(ruled, printed, answer)

  slices = pulled.children.filter_map(child => read_slice(child, printed))
  expect slices.size == piece_count
  expect Set.of(sheet.find("clippath").map(clip => "{clip.get("id")}")).size == slices.size
  for slice in slices { expect_whole_share(slice, printed) }
  expect_slices_rebuild_pizza(slices, printed, answer)
  expect_slices_apart(slices)
  expect_gaps_numbered(pulled, slices, printed, answer)
}

fn expect_ruled_pizza(drawing: Element, printed: Mat, answer: [Cut]) {
  small = read_pizza(drawing, printed.legend)
  expect small.dots.size == printed.pizza.dots.size
  for index, dot in small.dots {
    expect on_mat(dot, small.crust, printed).distance(printed.pizza.dots[index]) < blur
  }

  expect_mats_toppings(put_back(small.toppings, small.crust, printed), printed)

  lines = drawing.find("line")
  expect lines.size == answer.size
  for index, (from, to) in answer {
    expect lines[index].spot("x1", "y1").distance(small.dots[from - 1]) < blur
    expect lines[index].spot("x2", "y2").distance(small.dots[to - 1]) < blur
  }
}

// Returns where a spot on one of the key's pizzas, or on a slice of it, is on the mat.
fn on_mat(spot: Spot, crust: Crust, printed: Mat) -> Spot {
  (center, scale) = (printed.pizza.crust.center, printed.pizza.crust.radius / crust.radius)
  Spot {
    x: center.x + (spot.x - crust.center.x) * scale,
    y: center.y + (spot.y - crust.center.y) * scale,
  }
}

fn put_back(toppings: [Topping], crust: Crust, printed: Mat) -> List<Topping> {
  toppings.map(topping => Topping { ..topping, at: on_mat(topping.at, crust, printed) })
}

fn expect_mats_toppings(toppings: [Topping], printed: Mat) {
  expect toppings.size == printed.pizza.toppings.size
  for wanted in printed.pizza.toppings {
    expect toppings.any(found => found.name == wanted.name and found.at.distance(wanted.at) < blur)
  }
}

// A slice is a whole crust, clipped to a convex outline. `ink` has its edge and its shadow too.
data Slice { crust: Crust, outline: List<Spot>, ink: List<Stroke>, toppings: List<Topping> }

fn read_slice(group: Element, printed: Mat) -> Slice? {
  if group.get("class") != "slice" { return none }

  [clip] = group.find("clippath")[..] else panic("a slice has one outline")
  expect group.find("g")[0].get("clip-path") == "url(#{clip.get("id")})"
  Slice {
    crust: diner.read_crust(group),
    outline: clip.children[0].corners().map(corner => clip.frame.spot(corner.x, corner.y)),
    ink: group.children.filter(child => child.name == "polygon").flat_map(shape => shape.strokes()),
    toppings: diner.read_toppings(group, printed.legend),
  }
}

fn expect_whole_share(slice: Slice, printed: Mat) {
  expect printed.is_share(slice.toppings)
  for topping in slice.toppings { expect depth_in(slice.outline, topping.at) > topping.reach }
}

// Each slice lies within a different piece of the mat's pizza, and together they cover it.
fn expect_slices_rebuild_pizza(slices: [Slice], printed: Mat, answer: [Cut]) {
  pizza = printed.pizza
  expect_mats_toppings(
    slices.flat_map(slice => put_back(slice.toppings, slice.crust, printed)),
    printed,
  )

  var covered = 0.0
  for slice in slices {
    inside = on_mat(slice.toppings[0].at, slice.crust, printed)
    outline = slice.outline.map(corner => on_mat(corner, slice.crust, printed))
    covered += area(outline)
    for corner in outline {
      expect corner.distance(pizza.crust.center) < pizza.crust.radius + 0.1
      for cut in answer {
        distance = pizza.distance(cut, corner)
        expect distance.abs() < blur or distance * pizza.distance(cut, inside) > 0.0
      }
    }
  }

  // The outlines' straight edges shave a little off the crust.
  expect 0.997 < covered / (pi * pizza.crust.radius.powi(2)) < 1.001
}

fn expect_slices_apart(slices: [Slice]) {
  for index, slice in slices {
    for other in slices[..index] {
      for ink in slice.ink {
        for other_ink in other.ink {
          expect gap_between(ink.course, other_ink.course) > ink.half_width + other_ink.half_width
        }
      }
    }
  }
}

// Each end of a cut has its number, by the corners that met there, and off the slices.
fn expect_gaps_numbered(drawing: Element, slices: [Slice], printed: Mat, answer: [Cut]) {
  numerals = read_numerals(drawing)
  ends = Set.of(answer.map(cut => cut.0) + answer.map(cut => cut.1))
  expect numerals.map(numeral => numeral.value).sorted() == ends.keys().sorted()

  for numeral in numerals {
    dot = printed.pizza.dots[numeral.value - 1]
    corners = slices.flat_map(slice => {
      slice.outline.filter(corner => on_mat(corner, slice.crust, printed).distance(dot) < blur)
    })

    expect corners.size >= 2
    middle = Spot {
      x: corners.sum(corner => corner.x) / F64(corners.size),
      y: corners.sum(corner => corner.y) / F64(corners.size),
    }

    expect numeral.at.distance(middle) < 10.0
    expect numerals.min_by(other => other.at.distance(middle)) == numeral
    for slice in slices { expect depth_in(slice.outline, numeral.at) < -3.0 }
  }
}
