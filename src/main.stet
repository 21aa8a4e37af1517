import cli
import io
import ./batch { Batch }
import ./endings
import ./geometry { CutCount, MarkCount }
import ./hints { HintCount, leaves_a_cut }
import ./key
import ./lanes { has_wrong_lane }
import ./maker { Mat, Order }
import ./mat
import ./no_puzzle { NoPuzzle }
import ./pack { PackSize, TooFewMats }
import ./pizza { Kind, Share, max_share }
import ./saving { Clash, Files, Unfinished }
import ./seeds

const usual_share: Share = [:pepperoni, :mushroom, :olive]

// Makes a place mat puzzle, as SVG: a few straight cuts must leave the same toppings on every piece
// of a pizza.
data Options {
  toppings: List<Kind>,   // what each piece needs (default: pepperoni mushroom olive)
  cuts: CutCount = 3,     // how many cuts
  marks: MarkCount = 18,  // how many marks on the crust
  seed: u32?,             // the number on a mat, to make it again (default: a new puzzle)
  pack: PackSize?,        // make this many mats with different answers, as one HTML file
  hints: HintCount?,      // give this many of the cuts on each mat, but never all of them
  out: cli.File?,         // save the mat here, and don't print it
  key: cli.File?,         // save the answer key here
  answers: cli.File?,     // save a pack's answers here, on one page
}
  where toppings.size <= max_share, "a piece can have at most 5 toppings",
    answers is none or pack is not none, "--answers needs --pack",
    leaves_a_cut(hints, cuts),
    "--hints must be less than --cuts, or the mat would show the whole answer"

Options is cli.Cli { toppings as "TOPPING", out as "-o --out" }

// The mat shows a checked puzzle, and its instructions, legend and footer are that puzzle's.
claim before mat.svg(order, shown) {
  any maker.make(made_for) returned puzzle {
    made_for == order and shown == puzzle.pizza and order.is_met_by(shown, puzzle.answer)
  }
}

// A hint is the first cuts of its own mat's answer, and leaves at least one for the diner to find.
claim before mat.svg(order, shown, _, hint) {
  any maker.make(made_for) returned puzzle {
    made_for == order
      and shown == puzzle.pizza
      and hint.size < puzzle.answer.size
      and hint == puzzle.answer[..hint.size]
  }
}

// A key is for the same order and the same pizza as the mat with its number, or as the single mat.
claim before key.svg(order, puzzle, number) {
  maker.make(order) returned puzzle
    and mat.svg(order, puzzle.pizza, number) returned _
    and every mat.svg(mat_order, shown, mat_number) returned _ {
      if mat_number == number { mat_order == order and shown == puzzle.pizza }
    }
}

// No mat gets around the claims on `run`.
claim never uses mat.svg except [run]

// Nothing is saved, printed or warned of in a way that the claims on `save_all` don't see.
claim never uses io.save_or_print except [Files.save]
claim never uses io.write_stdout except [Files.save]
claim never uses Files.save except [saving.save_all]
claim never uses saving.warn_of_giveaway except [saving.save_all]

fn Options.first_order(self) -> Order {
  Order {
    seed: @seed else seeds.draw(),
    cuts: @cuts,
    marks: @marks,
    share: if @toppings.is_empty() { usual_share } else { @toppings },
  }
}

fn Options.files(self) -> Files { Files { out: @out, key: @key, answers: @answers } }

fn run(options: Options, first: Order) {
  // A mat whose seed the command chose is never a giveaway, and nor is a mat in a pack.
  claim before mat.svg(_, shown) {
    if options.seed is none or options.pack is not none {
      any maker.make(_) returned made { shown == made.pizza and has_wrong_lane(made) }
    }
  }

  // A mat's hint has as many cuts as were asked for.
  claim before mat.svg(_, _, _, given) { given.size == (options.hints else 0) }

  // The claims on `save_all` are about the files that were asked for, and it's never skipped.
  claim before saving.save_all(files) {
    identical(files, Files { out: options.out, key: options.key, answers: options.answers })
  }

  claim if succeeds { saving.save_all returned _ }

  batch: Batch = if options.pack is some(size) {
    :pack(pack.make(first, size))
  } else if options.seed is none {
    :single(seeds.choose(first, :short, [], tried => maker.make(tried)))
  } else {
    :single(Mat { order: first, puzzle: maker.make(first) })
  }

  saving.save_all(options.files(), batch, options.hints)
}

fn main() -> u8 {
  options = cli.read<Options>("pizza-cuts") catch e { return cli.report(e) }
  if endings.problem(options.files(), is_pack: options.pack is not none) is some(problem) {
    return cli.report(cli.invalid("pizza-cuts", problem))
  }

  order = options.first_order()
  run(options, order) catch e {
    return match e {
      NoPuzzle(reason) => io.report(1, "pizza-cuts: {reason.message(order, options.hints)}")
      TooFewMats(reason) => io.report(1, "pizza-cuts: {reason.message()}")
      Clash(reason) => io.report(2, "pizza-cuts: {reason.message}")
      io.Error(reason) => io.report(3, "pizza-cuts: {reason}")
      Unfinished(stop) => {
        Log.line("pizza-cuts: {stop.cause}")
        io.report(3, "pizza-cuts: {stop.message()}")
      }
    }
  }

  0
}
