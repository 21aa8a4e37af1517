// Why a cut's offset, which needs no square root, tells how near the cut comes to a point.
//
// In each lemma, (x, y) runs along the cut, and (across, down) runs from the point to a place on
// it.
part of geometry

proof fn no_place_is_near(cut: Cut, place: Place, point: Point, distance: u8) {
  spec offset = cut.offset(point)
  claim if cut.is_near(place, point, distance) {
    offset * offset <= distance * distance * cut.from.at.squared_distance(cut.to.at)
  }

  (x, y) = (cut.to.at.x - cut.from.at.x, cut.to.at.y - cut.from.at.y)
  across = place.part * x - place.whole * (point.x - cut.from.at.x)
  down = place.part * y - place.whole * (point.y - cut.from.at.y)
  if cut.is_near(place, point, distance) {
    short_step_has_small_offset(x, y, across, down, place.whole, offset, distance)
  }
}

proof fn short_step_has_small_offset(
  x: Int,
  y: Int,
  across: Int,
  down: Int,
  whole: Int,
  offset: Int,
  distance: Int,
) {
  require whole > 0, y * across - x * down == whole * offset
  require across * across + down * down <= whole * whole * distance * distance
  claim offset * offset <= distance * distance * (x * x + y * y)

  pythagoras(x, y, across, down, whole * offset)
  mul_monotonic(across * across + down * down, whole * whole * distance * distance, x * x + y * y)
}

// A step's part at a right angle to the cut is no longer than the whole step.
proof fn pythagoras(x: Int, y: Int, across: Int, down: Int, sideways: Int) {
  require sideways == y * across - x * down
  claim sideways * sideways <= (across * across + down * down) * (x * x + y * y)

  along = x * across + y * down

  // The step's parts across the cut and along it are the two short sides of a right triangle.
  prove sideways * sideways + along * along == (across * across + down * down) * (x * x + y * y)
  square_is_not_negative(along)
}

proof fn square_is_not_negative(number: Int) { claim number * number >= 0 }

proof fn nearest_place_is_near(cut: Cut, point: Point, distance: u8) {
  spec offset = cut.offset(point)
  claim if cut.from.at != cut.to.at
      and offset * offset <= distance * distance * cut.from.at.squared_distance(cut.to.at) {
    cut.is_near(nearest_place(cut, point), point, distance)
  }

  place = nearest_place(cut, point)
  (x, y) = (cut.to.at.x - cut.from.at.x, cut.to.at.y - cut.from.at.y)
  across = place.part * x - place.whole * (point.x - cut.from.at.x)
  down = place.part * y - place.whole * (point.y - cut.from.at.y)
  if offset * offset <= distance * distance * place.whole {
    small_offset_has_short_step(x, y, across, down, place.whole, offset, distance)
  }
}

proof fn small_offset_has_short_step(
  x: Int,
  y: Int,
  across: Int,
  down: Int,
  whole: Int,
  offset: Int,
  distance: Int,
) {
  require whole == x * x + y * y, across == y * offset, down == -x * offset
  require offset * offset <= distance * distance * whole
  claim across * across + down * down <= whole * whole * distance * distance
}
