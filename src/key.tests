import ./geometry { CutCount, piece_count }
import ./mat

fn order_for(seed: u32, cuts: CutCount) -> Order {
  Order { seed, cuts, marks: 11, share: [:olive, :basil] }
}

fn topping_lines(svg_text: Str) -> List<Text> {
  lines = svg_text.lines()
    .filter(line => line.contains(`class="olive"`) or line.contains(`class="basil"`))
  lines.map(line => "{line}").sorted()
}

test "the slices hold the mat's toppings, a share on each" (seed: u32, cuts: CutCount) {
  order = order_for(seed, cuts)
  puzzle = maker.make(order)
  key = svg(order, puzzle)
  parts = key.split_text(`class="slice"`).list()
  slices = parts[1..]
  expect slices.size == piece_count(puzzle.answer)
  for each_slice in slices {
    expect each_slice.count(`class="olive"`) == 1 and each_slice.count(`class="basil"`) == 1
  }

  expect topping_lines(slices.join("")) == topping_lines(mat.svg(order, puzzle.pizza))
  for cut in puzzle.answer {
    expect key.contains(">Cut from {cut.from.number} to {cut.to.number}<")
  }
}

// Returns how far each corner of a pulled slice lies in a direction.
fn reaches(piece: Piece, direction: Vector) -> List<F64> {
  piece.outline
    .map(corner => {
      pulled = corner.plus(pull(piece))
      (pulled.x * direction.x + pulled.y * direction.y) / direction.x.hypot(direction.y)
    })
    .sorted_by(reach => reach)
}

// Slices that only met at their tips part by less, when the cuts cross at a shallow angle.
test "no two slices touch, and neighbors have a whole gap between them" (
  seed: u32,
  cuts: CutCount,
) {
  puzzle = maker.make(order_for(seed, cuts))
  found = pieces.find(puzzle.pizza.marks, puzzle.answer)
  for index, piece in found {
    for other in found[..index] {
      apart = pull(piece).minus(pull(other))
      gap = reaches(piece, apart)[0] - reaches(other, apart).reversed()[0]
      are_neighbors = piece.sides.count(side => not other.sides.has(side)) == 1
      expect gap > if are_neighbors { 89.9 } else { 10.0 }
    }
  }
}
