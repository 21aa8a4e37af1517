const usual = Order { seed: 0, cuts: 3, marks: 18, share: [:pepperoni, :mushroom, :olive] }
const childrens = Order { seed: 0, cuts: 2, marks: 8, share: [:pineapple, :pepper] }
const crowded = Order { ..usual, marks: 10, share: [:pepper, :basil, :mushroom, :pepperoni] }
const sparse = Order { seed: 0, cuts: 2, marks: 17, share: [:olive] }

fn seeds_kept(order: Order, seed: u32, size: PackSize) -> List<u32> {
  make(Order { ..order, seed }, size).mats.map(mat => mat.order.seed)
}

test seeds_kept {
  usual, 6, 1             => [6]
  usual, 6, 3             => [6, 7, 8]
  childrens, 0, 8         => [0, 1, 3, 4, 5, 7, 9, 11]  // The others repeat an answer.
  crowded, 4916, 3        => [4917, 4918, 4919]         // 4916 is a giveaway.
  sparse, 3, 1            => [4]                        // 3 gives no puzzle.
  usual, 999_999, 2       => [999_999, 1_000_000]
  usual, 4_294_967_294, 3 => [4_294_967_294, 4_294_967_295, 0]
}

test "a pack that runs out of answers says how to make the mats that it found" {
  small = Order { ..childrens, marks: 6 }
  expect make(small, 14) fails TooFewMats { found: 13, wanted: 14, first_seed: 0 }
  expect make(small, 13).mats.size == 13
}
