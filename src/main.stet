import cli
import io
import ./answers
import ./geometry { CutCount, MarkCount }
import ./key
import ./lanes { has_wrong_lane, is_giveaway }
import ./maker { Order }
import ./mat
import ./no_puzzle { NoPuzzle }
import ./outputs { Output, Unfinished, format_named }
import ./pack { PackSize, TooFewMats }
import ./pizza { Kind, Share, max_share }
import ./puzzle { Puzzle }
import ./seeds

const usual_share: Share = [:pepperoni, :mushroom, :olive]

type HintCount = Int where 1 <= it <= 2

// Makes a place mat puzzle, as SVG: a few straight cuts must leave the same toppings on every piece
// of a pizza.
data Options {
  toppings: List<Kind>,   // what each piece needs (default: pepperoni mushroom olive)
  cuts: CutCount = 3,     // how many cuts
  marks: MarkCount = 18,  // how many marks on the crust
  seed: u32?,             // the number on a mat, to make it again (default: a new puzzle)
  pack: PackSize?,        // make this many mats with different answers, as one HTML file
  hints: HintCount?,      // give this many of the cuts on each mat, but never all of them
  out: cli.File?,         // save the mat here, and don't print it
  key: cli.File?,         // save the answer key here
  answers: cli.File?,     // save a pack's answers here, on one page
}
  where toppings.size <= max_share, "a piece can have at most 5 toppings",
    answers is none or pack is not none, "--answers needs --pack",
    (hints else 0) < cuts,
    "--hints must be less than --cuts, or the mat would show the whole answer"

Options is cli.Cli { toppings as "TOPPING", out as "-o --out" }

// An option that leads to the same file or stream as an earlier output.
table OneDestination | message: LogLine {
  key                | "--key is where the mat goes, so only the mat was written"
  keys               | "--key is where the mats go, so only the mats were written"
  answers            | "--answers is where the mats or the keys go, so the answers weren't written"
}

// The mat shows a checked puzzle, and its instructions, legend and footer are that puzzle's.
claim before mat.svg(order, shown) {
  any maker.make(made_for) returned puzzle {
    made_for == order and shown == puzzle.pizza and order.is_met_by(shown, puzzle.answer)
  }
}

// A hint is the first cuts of its own mat's answer, and leaves at least one for the diner to find.
claim before mat.svg(order, shown, _, hint) {
  any maker.make(made_for) returned puzzle {
    made_for == order
      and shown == puzzle.pizza
      and hint.size < puzzle.answer.size
      and hint == puzzle.answer[..hint.size]
  }
}

// A key is for the same order and the same pizza as the mat with its number, or as the single mat.
claim before key.svg(order, puzzle, number) {
  maker.make(order) returned puzzle
    and mat.svg(order, puzzle.pizza, number) returned _
    and every mat.svg(mat_order, shown, mat_number) returned _ {
      if mat_number == number { mat_order == order and shown == puzzle.pizza }
    }
}

// No mat gets around the claims on `run` and `run_pack`.
claim never uses mat.svg except [run, run_pack]

// Nothing is saved or printed in a way that the claims about saves don't see.
claim never uses io.save_or_print except [Options.save]
claim never uses io.write_stdout except [Options.save]
claim never uses Options.save except [save_sheets, run_pack]

// No pack is warned of.
claim never uses warn_of_giveaway except [save_sheets]

fn Options.first_order(self) -> Order {
  Order {
    seed: @seed else seeds.draw(),
    cuts: @cuts,
    marks: @marks,
    share: if @toppings.is_empty() { usual_share } else { @toppings },
  }
}

fn Options.file(self, output: Output) -> read cli.File? {
  match output {
    :mats => @out
    :keys => @key
    :answers => @answers
  }
}

// Says which option is the first whose name would have a browser misread its file, if there is one.
fn Options.ending_problem(self) -> LogLine? {
  for output in Output.all {
    file = @file(output) else continue
    format = output.format(is_pack: @pack is not none)
    if format_named(file.text()) is some(named) and named != format {
      return "{output.option} is saved as {format.title}, so end its name in {format.ending}"
    }
  }

  none
}

spec fn is_written(wanted: Output) -> Bool { Options.save(output: wanted) returned _ }

spec fn is_missing(options: Options, output: Output) -> Bool {
  options.file(output) is not none and not is_written(output)
}

fn run(options: Options, first: Order) {
  // A mat whose seed the command chose is never a giveaway.
  claim before mat.svg(_, shown) {
    if options.seed is none {
      any maker.make(_) returned made { shown == made.pizza and has_wrong_lane(made) }
    }
  }

  // A mat's hint has as many cuts as were asked for.
  claim before mat.svg(_, _, _, given) { given.size == (options.hints else 0) }

  (order, puzzle) = if options.seed is none {
    seeds.choose(first, :short, tried => maker.make(tried))
  } else {
    (copy first, maker.make(first))
  }

  save_sheets(options, order, puzzle)
}

fn save_sheets(options: Options, order: Order, puzzle: Puzzle) {
  // A giveaway is never written without its warning, whatever fails afterward.
  claim after Options.save(_, output) returned _ {
    output != :mats or has_wrong_lane(puzzle) or warn_of_giveaway called
  }

  // Only a giveaway that has been written gets the warning.
  claim before warn_of_giveaway() { is_written(:mats) and not has_wrong_lane(puzzle) }

  // Success means that every file was written. A save's failure is only passed on by itself if the
  // mats weren't, since older files may not match new mats.
  claim if succeeds { is_written(:mats) and not is_missing(options, :keys) }
  claim if fails io.Error(_) { not is_written(:mats) }
  claim if fails Unfinished(stop) {
    is_written(:mats) and stop.unwritten.has(:keys) == is_missing(options, :keys)
  }

  hint = puzzle.hint(options.hints else 0)

  // Saving the mat makes a new file. So it can join two names that led nowhere, or part its own
  // name from a standard output that's still on the old file. A name that can't be looked up,
  // for whatever reason, is reported the second time, so that it doesn't hold up the mat.
  had_one_destination = options.has_one_destination() catch _ { false }
  options.save(:mats, mat.svg(order, puzzle.pizza, hint: hint))
  if is_giveaway(puzzle) { warn_of_giveaway() }

  {
    if had_one_destination or options.has_one_destination() { fail OneDestination.key }
    if options.key is not none { options.save(:keys, key.svg(order, puzzle)) }
  } catch io.Error(cause) {
    fail Unfinished { cause, unwritten: options.asked_for([:keys]) }
  }
}

fn warn_of_giveaway() {
  Log.line(
    "pizza-cuts: this mat is a giveaway, as its only lanes are the answer's; try another seed"
  )
}

fn run_pack(options: Options, first: Order, size: PackSize) {
  // No mat in a pack is a giveaway.
  claim before mat.svg(_, shown) {
    any maker.make(_) returned made { shown == made.pizza and has_wrong_lane(made) }
  }

  // A mat's hint has as many cuts as were asked for.
  claim before mat.svg(_, _, _, given) { given.size == (options.hints else 0) }

  // Success means that every file was written. A save's failure is only passed on by itself if the
  // mats weren't, since older files may not match new mats.
  claim if succeeds {
    is_written(:mats) and not is_missing(options, :keys) and not is_missing(options, :answers)
  }

  claim if fails io.Error(_) { not is_written(:mats) }
  claim if fails Unfinished(stop) {
    is_written(:mats)
      and stop.unwritten.has(:keys) == is_missing(options, :keys)
      and stop.unwritten.has(:answers) == is_missing(options, :answers)
  }

  chosen = pack.make(first, size)

  // As in `run`, names are compared both before and after the saves that could change them.
  had_one_destination = options.has_one_destination() catch _ { false }
  had_answers_clash = options.has_answers_clash() catch _ { false }
  options.save(:mats, chosen.mats_html(options.hints else 0))

  {
    if had_one_destination or options.has_one_destination() { fail OneDestination.keys }
    if options.key is not none { options.save(:keys, chosen.keys_html()) }
  } catch io.Error(cause) {
    fail Unfinished { cause, unwritten: options.asked_for([:keys, :answers]) }
  }

  {
    if had_answers_clash or options.has_answers_clash() { fail OneDestination.answers }
    if options.answers is not none { options.save(:answers, answers.svg(chosen)) }
  } catch io.Error(cause) {
    fail Unfinished { cause, unwritten: options.asked_for([:answers]) }
  }
}

fn Options.asked_for(self, among: [Output]) -> List<Output> {
  among.filter(output => @file(output) is not none)
}

// Saves to the output's file, or prints if it has none.
fn Options.save(self, output: Output, contents: Str) {
  // Where `save_or_print` prints, a closed pipe ends the program in silence. That won't do once
  // there are new mats.
  if output != :mats and @file(output)?.path() is some(path) and is_piped_stdout(path) {
    io.write_stdout(contents)
  } else {
    io.save_or_print(@file(output)?.path(), add => add(contents))
  }
}

fn is_piped_stdout(path: Path) -> Bool {
  io.stat(path)?.kind is some(:pipe | :socket) and io.is_same_file(path, "/dev/stdout")
}

// Whether the mat and the key are both sent to one file or stream that exists now.
fn Options.has_one_destination(self) -> Bool {
  key_path = @key?.path() else return false
  io.is_same_file(@out?.path() else "/dev/stdout", key_path)
}

// Whether the answers are sent to a file or stream that exists now, and that the mats or the keys
// are sent to as well.
fn Options.has_answers_clash(self) -> Bool {
  answers_path = @answers?.path() else return false
  io.is_same_file(@out?.path() else "/dev/stdout", answers_path)
    or (@key?.path() is some(key_path) and io.is_same_file(key_path, answers_path))
}

fn main() -> u8 {
  options = cli.read<Options>("pizza-cuts") catch e { return cli.report(e) }
  if options.ending_problem() is some(problem) {
    return cli.report(cli.invalid("pizza-cuts", problem))
  }

  order = options.first_order()
  {
    if options.pack is some(size) { run_pack(options, order, size) } else { run(options, order) }
  } catch e {
    return match e {
      NoPuzzle(reason) => io.report(1, "pizza-cuts: {reason.message(order, options.hints else 0)}")
      TooFewMats(reason) => io.report(1, "pizza-cuts: {reason.message()}")
      OneDestination(reason) => io.report(2, "pizza-cuts: {reason.message}")
      io.Error(reason) => io.report(3, "pizza-cuts: {reason}")
      Unfinished(stop) => {
        Log.line("pizza-cuts: {stop.cause}")
        io.report(3, "pizza-cuts: {stop.message()}")
      }
    }
  }

  0
}
