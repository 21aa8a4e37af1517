import ./maker

const crowded = Order {
  seed: 999_990,
  cuts: 2,
  marks: 6,
  share: [:pepperoni, :mushroom, :olive, :pepper, :basil],
}

type Wanted = single | next_in_pack

// Real seeds almost never give 20 giveaways in a row, so here a script says what each try gives: a
// (g)iveaway, a (f)air puzzle, a (r)epeat of the pack's answer, pieces too (t)hin or a (s)econd
// answer. Returns how many seeds were tried, and why none was kept.
fn play(wanted: Wanted, script: Str) -> (Int, NoPuzzle?) {
  giveaway = maker.make(Order { ..crowded, seed: 2 })
  fair = maker.make(Order { ..crowded, seed: 0 })
  repeat = maker.make(Order { ..crowded, marks: 12, share: [:olive, :basil] })
  expect not is_giveaway(repeat)

  // It's the same answer, whatever order its cuts are in.
  reversed = Puzzle.checked(repeat.pizza, repeat.answer.reversed()) else panic("it's still solved")
  (range, earlier): (SeedRange, List<Mat>) = match wanted {
    :single => (:short, [])
    :next_in_pack => (:full, [Mat { order: crowded, puzzle: reversed }])
  }

  var tried = List<Order>()
  kept = choose(crowded, range, earlier, order => {
    seed = match wanted {
      :single => (999_990 + tried.size) % 1_000_000
      :next_in_pack => 999_991 + tried.size
    }

    expect order == Order { ..crowded, seed: u32(seed) }
    tried.push(order)
    match script[tried.size - 1] {
      'g' => giveaway
      'f' => fair
      'r' => repeat
      't' => fail NoPuzzle.pieces_too_thin
      's' => fail NoPuzzle.too_many_answers
      else => panic("an unknown letter")
    }
  }) catch reason {
    return (tried.size, reason)
  }

  expect kept.order == tried.last() and kept.puzzle == fair
  (tried.size, none)
}

test play {
  :single, "ff"                                        => (1, none)
  :single, "gtsff"                                     => (4, none)

  // The fifth seed with no puzzle is the last, whether or not the five came in a row.
  :single, "tstsf"                                     => (5, none)
  :single, "ttttsf"                                    => (5, :too_many_answers)
  :single, "sssstf"                                    => (5, :pieces_too_thin)
  :single, "gtttttf"                                   => (6, :only_giveaways)
  :single, "tgsgtgsgtf"                                => (9, :only_giveaways)

  // So is the twentieth seed, counting those with no puzzle.
  :single, "gggggggggggggggggggf"                      => (20, none)
  :single, "ttttgggggggggggggggf"                      => (20, none)
  :single, "ggggggggggggggggggggf"                     => (20, :only_giveaways)
  :single, "ggggggggggggggggttttf"                     => (20, :only_giveaways)

  :next_in_pack, "ff"                                  => (1, none)
  :next_in_pack, "grtsff"                              => (5, none)

  // The twentieth seed with no puzzle is the last, whether or not they came in a row.
  :next_in_pack, "t".repeat(19) + "f"                  => (20, none)
  :next_in_pack, "ts".repeat(10) + "f"                 => (20, some(_))
  :next_in_pack, "gtrs".repeat(10) + "f"               => (40, some(_))

  // So is the hundredth seed, counting those with no puzzle.
  :next_in_pack, "r".repeat(99) + "f"                  => (100, none)
  :next_in_pack, "gr".repeat(50) + "f"                 => (100, some(_))
  :next_in_pack, "t".repeat(19) + "r".repeat(80) + "f" => (100, none)
  :next_in_pack, "t".repeat(19) + "r".repeat(81) + "f" => (100, some(_))
}

// Returns the seed that's kept, if the first one tried gives no puzzle.
fn second_seed(seed: u32, range: SeedRange) -> u32 {
  kept = choose(Order { ..crowded, seed }, range, [], order => {
    if order.seed == seed { fail NoPuzzle.pieces_too_thin }
    maker.make(Order { ..crowded, seed: 0 })
  })

  kept.order.seed
}

test second_seed {
  999_999, :short      => 0
  999_999, :full       => 1_000_000
  4_294_967_295, :full => 0
}
