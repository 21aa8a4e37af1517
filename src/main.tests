// These tests run the real main on a simulated machine. This file has a single mat's basics, and
// the helpers that it shares with command/, where each other subject has a file.
import server/scenarios { CommandResult, read_file, read_file_bytes, run_command }
import ./diner { whole_numbers }
import ./paper { Element }

with scenarios

pub const five_toppings = "pepperoni mushroom olive pepper basil"
pub const quick_order = "--seed 7 --cuts 2 --marks 8"

// A seed that the command could draw.
pub type Drawn = Int where 0 <= it < 1_000_000

pub fn with_tool(scene: fn()) { scenarios.run(main, autostart: false, scene) }

// Runs the command with no --seed, and has it draw `seed` as the first to try.
pub fn run_drawing(seed: Int, arguments: Str) -> CommandResult {
  Random.below.answer_next(seed)
  run_command(arguments)
}

pub fn saved(path: Str) -> Text { read_file(path) else panic("the file was saved") }

pub fn has_file(path: Str) -> Bool { read_file_bytes(path) is not none }

pub fn not_written(options: Str) -> Text {
  "pizza-cuts: not written: {options}; any older copy may not match\n"
}

// The footer is the last two lines: "Seed 7, 3 cuts, 18 marks", and the toppings.
pub fn arguments_in_footer(sheet: Element) -> Text {
  [.., numbers, toppings] = sheet.find("text")[..] else panic("the sheet has a footer")
  [seed, cuts, marks] = whole_numbers(numbers.text)[..] else panic("the footer has three numbers")
  "--seed {seed} --cuts {cuts} --marks {marks} {toppings.text}"
}

test "a mat is printed or saved, and its seed decides it" {
  with_tool(() => {
    printed = run_command("--seed 7").stdout
    expect printed.starts_with("<svg ") and printed.contains("Three Straight")
    expect run_command("--seed 7 -o mat.svg") == CommandResult {}
    expect read_file("mat.svg") == printed
  })
}

test "the key is saved beside the mat, which shows no cuts" {
  with_tool(() => {
    expect run_command("--seed 7 -o mat.svg --key key.svg") == CommandResult {}
    expect read_file("key.svg")?.count("<line ") == 3
    expect read_file("mat.svg")?.count("<line ") == 0
    expect read_file("mat.svg") == run_command("--seed 7").stdout
  })
}

test "an order that's out of range is refused" {
  arguments = each(
    "--cuts 1",
    "--cuts 5",
    "--marks 5",
    "--marks 25",
    "--seed=-1",
    "--pack 0",
    "--pack 101",
    "anchovy",
    "olive olive olive olive olive olive",
  )
  with_tool(() => {
    refused = run_command(arguments)
    expect refused.exit_code == 2 and refused.stdout == ""
  })
}

test "with --seed, no other seed is tried" {
  with_tool(() => {
    expect run_command("--seed 3 --cuts 2 --marks 17 olive") == CommandResult {
      exit_code: 1,
      stderr: "pizza-cuts: every layout tried had a second answer; try fewer marks or more toppings\n",
    }
  })
}

test "nothing is saved when no puzzle is found" {
  set_time_limit(120s)
  with_tool(() => {
    expect run_command("--cuts 2 --marks 24 olive -o mat.svg") == CommandResult {
      exit_code: 1,
      stderr: "pizza-cuts: every layout tried had a second answer; try fewer marks or more toppings\n",
    }

    expect read_file("mat.svg") is none
  })
}
