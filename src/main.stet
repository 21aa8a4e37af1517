import cli
import io
import ./geometry { CutCount, MarkCount }
import ./key
import ./lanes { has_wrong_lane, is_giveaway }
import ./maker { Order }
import ./mat
import ./no_puzzle { NoPuzzle }
import ./pizza { Kind, Share, max_share }
import ./seeds

const usual_share: Share = [:pepperoni, :mushroom, :olive]

// Makes a place mat puzzle, as SVG: a few straight cuts must leave the same toppings on every piece
// of a pizza.
data Options {
  toppings: List<Kind>,   // what each piece needs (default: pepperoni mushroom olive)
  cuts: CutCount = 3,     // how many cuts
  marks: MarkCount = 18,  // how many marks on the crust
  seed: u32?,             // the number on a mat, to make it again (default: a new puzzle)
  out: cli.File?,         // save the mat here, and don't print it
  key: cli.File?,         // save the answer key here
} where toppings.size <= max_share, "a piece can have at most 5 toppings"

Options is cli.Cli { toppings as "TOPPING", out as "-o --out" }

type OneDestination {}

// The mat shows a checked puzzle, and its instructions, legend and footer are that puzzle's.
claim before mat.svg(order, shown) {
  any maker.make(made_for) returned puzzle {
    made_for == order and shown == puzzle.pizza and order.is_met_by(shown, puzzle.answer)
  }
}

// The key is for the same order and the same pizza as the mat.
claim before key.svg(order, puzzle) {
  maker.make(order) returned puzzle and last mat.svg(order, puzzle.pizza) returned _
}

// No mat gets around the claim on `run`.
claim never uses mat.svg except [run]

fn Options.first_order(self) -> Order {
  Order {
    seed: @seed else seeds.draw(),
    cuts: @cuts,
    marks: @marks,
    share: if @toppings.is_empty() { usual_share } else { @toppings },
  }
}

fn run(options: Options, first: Order) {
  // A mat whose seed the command chose is never a giveaway.
  claim before mat.svg(_, shown) {
    if options.seed is none {
      any maker.make(_) returned made { shown == made.pizza and has_wrong_lane(made) }
    }
  }

  (order, puzzle) = if options.seed is none {
    seeds.choose(first, :short, tried => maker.make(tried))
  } else {
    (copy first, maker.make(first))
  }

  // Saving the mat makes a new file. So it can join two names that led nowhere, or part its own
  // name from a standard output that's still on the old file.
  had_one_destination = options.has_one_destination()
  io.save_or_print(options.out?.path(), add => add(mat.svg(order, puzzle.pizza)))
  if had_one_destination or options.has_one_destination() { fail OneDestination {} }

  if options.key?.path() is some(key_path) {
    io.save_or_print(key_path, add => add(key.svg(order, puzzle)))
  }

  if is_giveaway(puzzle) {
    Log.line(
      "pizza-cuts: this mat is a giveaway, as its only lanes are the answer's; try another seed"
    )
  }
}

// Whether the mat and the key are both sent to one file or stream that exists now.
fn Options.has_one_destination(self) -> Bool {
  key_path = @key?.path() else return false
  io.is_same_file(@out?.path() else "/dev/stdout", key_path)
}

fn main() -> u8 {
  options = cli.read<Options>("pizza-cuts") catch e { return cli.report(e) }
  order = options.first_order()
  run(options, order) catch e {
    return match e {
      NoPuzzle(reason) => io.report(1, "pizza-cuts: {reason.message(order)}")
      OneDestination(_) =>
        io.report(2, "pizza-cuts: --key is where the mat goes, so only the mat was written")
      io.Error(reason) => io.report(3, "pizza-cuts: {reason}")
    }
  }

  0
}
