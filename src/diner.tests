// A diner with a pencil and a ruler, who knows only what's printed. It shares no code or constant
// with the program: its lengths are the millimeters that NOTES.md gives.
import ./paper { Element, Spot }

pub data Numeral { value: Int, at: Spot }
pub data Topping { name: Text, at: Spot, reach: F64 }
pub data LegendRow { count: Int, name: Text, picture: Text }

pub data Crust { center: Spot, radius: F64 }
pub data Dot { center: Spot, radius: F64 }

// `dots[0]` is the dot that has a 1 beside it, and so on.
pub data Pizza { crust: Crust, dots: List<Spot>, toppings: List<Topping> }

pub data Mat { cut_count: Int, legend: List<LegendRow>, pizza: Pizza }

// The numbers of a cut's two dots.
pub type Cut = (Int, Int)

pub fn read_mat(sheet: Element) -> Mat {
  [rule] = lines_after(sheet, "Rule ")[..] else panic("the mat says how many cuts to rule")
  legend = sheet.children.filter_map(child => read_legend_row(child))
  [drawing] = drawings(sheet)[..] else panic("the mat has one pizza")
  Mat { cut_count: whole_numbers(rule)[0], legend, pizza: read_pizza(drawing, legend) }
}

// Returns the rest of each line of text that starts with `start`.
pub fn lines_after(sheet: Element, start: Str) -> List<Text> {
  sheet.find("text").filter_map(line => line.text.strip_prefix(start).map(rest => "{rest}"))
}

pub fn whole_numbers(line: Str) -> List<Int> {
  line.words().filter_map(word => word.trim_suffix(",").to_int())
}

// Returns the groups that have a pizza in them, whole or in slices.
pub fn drawings(sheet: Element) -> List<Element> {
  sheet.children.filter(child => not child.find("polygon").is_empty())
}

fn read_legend_row(group: Element) -> LegendRow? {
  caption = try group.children.last()
  (count, name) = caption.text.cut_text(" × ")
  LegendRow { count: try count.to_int(), name: try name, picture: picture_in(group) }
}

fn picture_in(group: Element) -> Text {
  shapes = group.children.filter(child => child.name != "text")
  shapes.map(shape => "{shape.name} {shape.attributes}").join("\n")
}

pub fn read_pizza(drawing: Element, legend: [LegendRow]) -> Pizza {
  dots = read_dots(drawing).map(dot => dot.center)
  Pizza {
    crust: read_crust(drawing),
    dots: in_numbered_order(dots, read_numerals(drawing)),
    toppings: read_toppings(drawing, legend),
  }
}

// A dot's radius leaves out the white ring around it.
pub fn read_dots(drawing: Element) -> List<Dot> {
  drawing.find("circle").filter(circle => circle.get("class") == "mark").map(circle => {
    expect circle.get("stroke") == "#fff"
    Dot {
      center: circle.spot("cx", "cy"),
      radius: (circle.number("r") - circle.number("stroke-width") / 2.0) * circle.frame.scale,
    }
  })
}

pub fn read_crust(drawing: Element) -> Crust {
  circle = drawing.find("circle")[0]
  Crust {
    center: circle.spot("cx", "cy"),
    radius: (circle.number("r") + circle.number("stroke-width") / 2.0) * circle.frame.scale,
  }
}

pub fn read_toppings(drawing: Element, legend: [LegendRow]) -> List<Topping> {
  drawing.children.filter_map(child => read_topping(child, legend))
}

// A topping is known by its picture in the legend, since a diner can't see its class.
fn read_topping(group: Element, legend: [LegendRow]) -> Topping? {
  if group.name != "g" or group.get("class") == "" { return none }

  picture = picture_in(group)
  [row] = legend.filter(row => row.picture == picture)[..] else panic("it's in the legend once")
  Topping { name: row.name, at: group.frame.origin, reach: group.reach() }
}

pub fn read_numerals(drawing: Element) -> List<Numeral> {
  drawing.find("text").map(text => {
    expect text.get("text-anchor") == "middle"

    // A digit stands on its baseline, and is some 0.72 of the font's size high.
    at = text.frame.spot(text.number("x"), text.number("y") - 0.36 * text.number("font-size"))
    Numeral { value: text.text.to_int() else panic("only numbers are on a pizza"), at }
  })
}

fn in_numbered_order(dots: [Spot], numerals: [Numeral]) -> List<Spot> {
  expect numerals.size == dots.size
  numbered = dots.map(dot => (number_beside(dot, numerals), dot)).sorted_by(pair => pair.0)
  for index, (number, _) in numbered { expect number == index + 1 }
  numbered.map(pair => pair.1)
}

// The number has to be close, and the next one at least twice as far away.
fn number_beside(dot: Spot, numerals: [Numeral]) -> Int {
  nearest = numerals.sorted_by(numeral => numeral.at.distance(dot))
  expect nearest[0].at.distance(dot) < 8.0
  expect nearest[1].at.distance(dot) > 2.0 * nearest[0].at.distance(dot)
  nearest[0].value
}

// The distance is positive on one side of the cut, and negative on the other.
pub fn Pizza.distance(self, cut: Cut, spot: Spot) -> F64 {
  spot.distance_from_line(@dots[cut.0 - 1], @dots[cut.1 - 1])
}

// Returns a number that's different for each piece.
pub fn Pizza.piece_at(self, cuts: [Cut], spot: Spot) -> Int {
  var piece = 0
  for cut in cuts { piece = 2 * piece + Int(@distance(cut, spot) > 0.0) }
  piece
}

pub fn Mat.is_share(self, toppings: [Topping]) -> Bool {
  @legend.all(row => toppings.count(topping => topping.name == row.name) == row.count)
}

// Returns every set of cuts, up to the number that the mat asks for, that a diner could argue for.
// A cut may graze a topping, as long as it's over 3 mm from its center, and a piece may be bare.
pub fn Mat.arguable_answers(self) -> List<List<Cut>> {
  var splits = List<Split>()
  for from in 1..@pizza.dots.size {
    for to in from + 1..=@pizza.dots.size {
      distances = @pizza.toppings.map(topping => @pizza.distance((from, to), topping.at))
      if distances.all(distance => distance.abs() > 3.0 + rounding) {
        splits.push(Split {
          cut: (from, to),
          sides: distances.map(distance => Int(distance > 0.0)),
        })
      }
    }
  }

  @answers_from([], List.filled(@pizza.toppings.size, 0), splits)
}

// Returns the cuts that have toppings on both sides, and are over 5.5 mm from every center.
pub fn Pizza.lanes(self) -> List<Cut> {
  var lanes = List<Cut>()
  for from in 1..@dots.size {
    for to in from + 1..=@dots.size {
      distances = @toppings.map(topping => @distance((from, to), topping.at))
      left = distances.count(distance => distance < -5.5 - rounding)
      right = distances.count(distance => distance > 5.5 + rounding)
      if left > 0 and right > 0 and left + right == distances.size { lanes.push((from, to)) }
    }
  }

  lanes
}

// An upright cut can be exactly 3 or 5.5 mm from a center, which floating point may get wrong.
const rounding = 1e-9

data Split { cut: Cut, sides: List<Int> }

// `pieces` says which piece each topping is on, once the chosen cuts are made.
fn Mat.answers_from(self, chosen: [Cut], pieces: [Int], splits: [Split]) -> List<List<Cut>> {
  var answers = List<List<Cut>>()
  if pieces.all(piece => @has_share(piece, pieces)) { answers.push(chosen) }
  if chosen.size == @cut_count { return answers }

  for index, split in splits {
    parts = List.filled_by(pieces.size, at => 2 * pieces[at] + split.sides[at])
    answers += @answers_from(chosen + [split.cut], parts, splits[index + 1..])
  }

  answers
}

fn Mat.has_share(self, piece: Int, pieces: [Int]) -> Bool {
  if pieces.count(other => other == piece) != @legend.sum(row => row.count) { return false }

  var plate = List<Topping>()
  for index, topping in @pizza.toppings {
    if pieces[index] == piece { plate.push(topping) }
  }

  @is_share(plate)
}

// Returns the pieces that can be seen, by looking at the pizza every millimeter.
pub fn Pizza.visible_pieces(self, cuts: [Cut]) -> Set<Int> {
  var pieces = Set<Int>()
  for x in -100..100 {
    for y in -100..100 {
      spot = Spot { x: @crust.center.x + F64(x), y: @crust.center.y + F64(y) }
      if spot.distance(@crust.center) < @crust.radius - 0.1 {
        _ = pieces.add(@piece_at(cuts, spot))
      }
    }
  }

  pieces
}
