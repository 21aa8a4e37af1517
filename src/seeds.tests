import ./maker

const crowded = Order {
  seed: 999_990,
  cuts: 2,
  marks: 6,
  share: [:pepperoni, :mushroom, :olive, :pepper, :basil],
}

// Real seeds almost never give 20 giveaways in a row, so here a script says what each try gives: a
// (g)iveaway, a (f)air puzzle, pieces too (t)hin or a (s)econd answer. Returns how many seeds were
// tried, and why none was kept.
fn play(script: Str) -> (Int, NoPuzzle?) {
  giveaway = maker.make(Order { ..crowded, seed: 2 })
  fair = maker.make(Order { ..crowded, seed: 0 })
  var tried = List<Order>()
  (kept, puzzle) = choose(crowded, :short, order => {
    expect not tried.has(order) and order.seed < 1_000_000
    expect order == Order { ..crowded, seed: order.seed }
    tried.push(order)
    match script[tried.size - 1] {
      'g' => giveaway
      'f' => fair
      't' => fail NoPuzzle.pieces_too_thin
      's' => fail NoPuzzle.too_many_answers
      else => panic("an unknown letter")
    }
  }) catch reason {
    return (tried.size, reason)
  }

  expect kept == tried.last() and puzzle == fair
  (tried.size, none)
}

test play {
  "ff"                    => (1, none)
  "gtsff"                 => (4, none)

  // The fifth seed with no puzzle is the last, whether or not the five came in a row.
  "tstsf"                 => (5, none)
  "ttttsf"                => (5, :too_many_answers)
  "sssstf"                => (5, :pieces_too_thin)
  "gtttttf"               => (6, :only_giveaways)
  "tgsgtgsgtf"            => (9, :only_giveaways)

  // So is the twentieth seed, counting those with no puzzle.
  "gggggggggggggggggggf"  => (20, none)
  "ttttgggggggggggggggf"  => (20, none)
  "ggggggggggggggggggggf" => (20, :only_giveaways)
  "ggggggggggggggggttttf" => (20, :only_giveaways)
}

// Returns the seed that's kept, if the first one tried gives no puzzle.
fn second_seed(seed: u32, range: SeedRange) -> u32 {
  (kept, _) = choose(Order { ..crowded, seed }, range, order => {
    if order.seed == seed { fail NoPuzzle.pieces_too_thin }
    maker.make(Order { ..crowded, seed: 0 })
  })

  kept.seed
}

test second_seed {
  999_999, :short      => 0
  999_999, :full       => 1_000_000
  4_294_967_295, :full => 0
}

// Plays a script for a pack's next mat, where a try may also (r)epeat an answer. Returns how many
// seeds were tried, and whether the last was kept.
fn play_next(script: Str) -> (Int, Bool) {
  giveaway = maker.make(Order { ..crowded, seed: 2 })
  fair = maker.make(Order { ..crowded, seed: 0 })
  repeat = maker.make(Order { ..crowded, marks: 12, share: [:olive, :basil] })
  expect not is_giveaway(repeat)

  var tries = 0
  chosen = choose_next(crowded, [repeat.answer.reversed()], order => {
    tries += 1
    expect order == Order { ..crowded, seed: crowded.seed + u32(tries) }
    match script[tries - 1] {
      'g' => giveaway
      'f' => fair
      'r' => repeat
      't' => fail NoPuzzle.pieces_too_thin
      's' => fail NoPuzzle.too_many_answers
      else => panic("an unknown letter")
    }
  })

  (kept, puzzle) = chosen else return (tries, false)
  expect kept.seed == crowded.seed + u32(tries) and puzzle == fair
  (tries, true)
}

test play_next {
  "ff"                                  => (1, true)
  "grtsff"                              => (5, true)

  // The twentieth seed with no puzzle is the last, whether or not they came in a row.
  "t".repeat(19) + "f"                  => (20, true)
  "ts".repeat(10) + "f"                 => (20, false)
  "gtrs".repeat(10) + "f"               => (40, false)

  // So is the hundredth seed, counting those with no puzzle.
  "r".repeat(99) + "f"                  => (100, true)
  "gr".repeat(50) + "f"                 => (100, false)
  "t".repeat(19) + "r".repeat(80) + "f" => (100, true)
  "t".repeat(19) + "r".repeat(81) + "f" => (100, false)
}
