// The shapes of the pieces that cuts leave. They're in floating point, and are only used to place
// and draw things. Whether a puzzle is right is decided without them.
import math { tau }
import ./geometry { Cut, Mark, Point }

// The crust is a polygon with this many sides from each mark to the next.
const sides_per_mark = 12

// Anything smaller is a rounding error at a mark that two cuts share.
const least_area = 1.0

pub data Vector { x: F64, y: F64 }

pub fn Vector.of(point: Point) -> Vector { Vector { x: F64(point.x), y: F64(point.y) } }
pub fn Vector.plus(self, other: Vector) -> Vector { Vector { x: @x + other.x, y: @y + other.y } }
pub fn Vector.minus(self, other: Vector) -> Vector { Vector { x: @x - other.x, y: @y - other.y } }
pub fn Vector.times(self, factor: F64) -> Vector { Vector { x: @x * factor, y: @y * factor } }
pub fn Vector.cross(self, other: Vector) -> F64 { @x * other.y - @y * other.x }

// Turns clockwise on the page, by a fraction of a whole turn.
pub fn Vector.turned(self, turns: F64) -> Vector {
  (sine, cosine) = ((tau * turns).sin(), (tau * turns).cos())
  Vector { x: @x * cosine - @y * sine, y: @x * sine + @y * cosine }
}

pub data Side { cut: Cut, is_right: Bool }

// A piece lies on one side of every cut. Its outline is convex, and runs clockwise.
pub data Piece { sides: List<Side>, outline: List<Vector> }

pub fn Piece.holds(self, point: Point) -> Bool {
  @sides.all(side => side.cut.has_on_right(point) == side.is_right)
}

pub fn Piece.area(self) -> F64 {
  var doubled = 0.0
  for index, corner in @outline {
    doubled += corner.cross(@outline[(index + 1) % @outline.size])
  }

  doubled / 2.0
}

pub fn find(marks: [Mark], cuts: [Cut]) -> List<Piece> {
  var pieces: List<Piece> = [whole_pizza(marks)]
  for cut in cuts {
    var parts = List<Piece>()
    for piece in pieces {
      for is_right in [false, true] { parts.push(piece.part_on(Side { cut, is_right })) }
    }

    pieces = parts.filter(part => part.area() > least_area)
  }

  pieces
}

fn whole_pizza(marks: [Mark]) -> Piece {
  step = 1.0 / F64(marks.size * sides_per_mark)
  outline = marks.flat_map(mark => {
    List.filled_by(sides_per_mark, index => Vector.of(mark.at).turned(step * F64(index)))
  })

  Piece { sides: [], outline }
}

fn Piece.part_on(self, side: Side) -> Piece {
  var outline = List<Vector>()
  for index, corner in @outline {
    next = @outline[(index + 1) % @outline.size]
    (here, there) = (side.depth(corner), side.depth(next))
    if here >= 0.0 { outline.push(corner) }
    if here * there < 0.0 {
      outline.push(corner.plus(next.minus(corner).times(here / (here - there))))
    }
  }

  Piece { sides: @sides + [side], outline }
}

// This is positive on this side of the cut, and proportional to the distance from it.
fn Side.depth(self, point: Vector) -> F64 {
  start = Vector.of(@cut.from.at)
  offset = Vector.of(@cut.to.at).minus(start).cross(point.minus(start))
  if @is_right { offset } else { -offset }
}
