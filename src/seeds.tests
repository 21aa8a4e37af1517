import ./maker

const crowded = Order {
  seed: 999_990,
  cuts: 2,
  marks: 6,
  share: [:pepperoni, :mushroom, :olive, :pepper, :basil],
}

// Real seeds almost never give 20 giveaways in a row, so here a script says what each try gives: a
// (g)iveaway, a (f)air puzzle, pieces too (t)hin or a (s)econd answer. Returns how many seeds were
// tried, and why none was kept.
fn play(script: Str) -> (Int, NoPuzzle?) {
  giveaway = maker.make(Order { ..crowded, seed: 2 })
  fair = maker.make(Order { ..crowded, seed: 0 })
  var tried = List<Order>()
  (kept, puzzle) = choose(crowded, order => {
    expect not tried.has(order) and order.seed < 1_000_000
    expect order == Order { ..crowded, seed: order.seed }
    tried.push(order)
    match script[tried.size - 1] {
      'g' => giveaway
      'f' => fair
      't' => fail NoPuzzle.pieces_too_thin
      's' => fail NoPuzzle.too_many_answers
      else => panic("an unknown letter")
    }
  }) catch reason {
    return (tried.size, reason)
  }

  expect kept == tried.last() and puzzle == fair
  (tried.size, none)
}

test play {
  "ff"                    => (1, none)
  "gtsff"                 => (4, none)

  // The fifth seed with no puzzle is the last, whether or not the five came in a row.
  "tstsf"                 => (5, none)
  "ttttsf"                => (5, :too_many_answers)
  "sssstf"                => (5, :pieces_too_thin)
  "gtttttf"               => (6, :only_giveaways)
  "tgsgtgsgtf"            => (9, :only_giveaways)

  // So is the twentieth seed, counting those with no puzzle.
  "gggggggggggggggggggf"  => (20, none)
  "ttttgggggggggggggggf"  => (20, none)
  "ggggggggggggggggggggf" => (20, :only_giveaways)
  "ggggggggggggggggttttf" => (20, :only_giveaways)
}
