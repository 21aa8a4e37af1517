// The command passes over a giveaway, unless --seed asks for it. Then it gives a warning.
import server/scenarios { CommandResult, read_file, run_command }
import ../diner { read_mat, whole_numbers }
import ../main {
  Drawn, arguments_in_footer, five_toppings, not_written, run_drawing, saved, with_tool,
}
import ../paper { read_sheet }
import ../printed_key { expect_key }

with scenarios

const warning =
  "pizza-cuts: this mat is a giveaway, as its only lanes are the answer's; try another seed\n"

fn lanes_on(mat_file: Str) -> List<(Int, Int)> { read_mat(read_sheet(mat_file)).pizza.lanes() }

// Runs the command with no --seed, and returns the seed in its footers. The mat mustn't be a
// giveaway, and its footer alone has to give both sheets again.
fn seed_kept(drawn: Int, arguments: Str) -> Int {
  expect run_drawing(drawn, "{arguments} -o mat.svg --key key.svg") == CommandResult {}
  mat_file = saved("mat.svg")
  sheet = read_sheet(mat_file)
  expect lanes_on(mat_file).size > read_mat(sheet).cut_count

  footer = arguments_in_footer(sheet)
  expect run_command("{footer} --key later.svg") == CommandResult { stdout: mat_file }
  expect read_file("later.svg") == read_file("key.svg")
  whole_numbers(footer)[0]
}

test "a giveaway isn't handed out unasked" {
  with_tool(() => {
    printed = run_drawing(4916, "--marks 10 pepper basil mushroom pepperoni").stdout
    expect lanes_on(printed) != [(1, 6), (3, 9), (4, 8)]
  })
}

test "a new crowded mat is never a giveaway" (drawn: Drawn) {
  with_tool(() => { _ = seed_kept(drawn, "--cuts 2 --marks 6 {five_toppings}") })
}

test "seeds are passed over in silence, and the footers have the one that was kept" {
  set_time_limit(120s)
  (drawn, arguments, kept) = each(
    (0, "--marks 10 {five_toppings}", 0),
    (1, "--marks 10 {five_toppings}", 2),
    (76, "--cuts 2 --marks 6 {five_toppings}", 81),  // after five giveaways
    (3, "--cuts 2 --marks 17 olive", 4),             // after a seed with no puzzle
  )
  with_tool(() => { expect seed_kept(drawn, arguments) == kept })
}

// Seed 45 gives a giveaway, and the next five give no puzzle.
test "nothing is saved when the only puzzle found is a giveaway" {
  set_time_limit(120s)
  with_tool(() => {
    expect run_drawing(45, "--marks 8 -o mat.svg --key key.svg {five_toppings}") == CommandResult {
      exit_code: 1,
      stderr: "pizza-cuts: every puzzle found was a giveaway; try fewer toppings\n",
    }

    expect read_file("mat.svg") is none and read_file("key.svg") is none
  })
}

test "a giveaway that --seed asks for is written with its key, and a warning" {
  with_tool(() => {
    expect run_command(
      "--seed 4916 --marks 10 -o mat.svg --key key.svg pepper basil mushroom pepperoni"
    ) == CommandResult { stderr: warning }

    printed = read_mat(read_sheet(saved("mat.svg")))
    key_sheet = read_sheet(saved("key.svg"))
    expect printed.pizza.lanes() == [(1, 6), (3, 9), (4, 8)]
    expect_key(key_sheet, printed, printed.pizza.lanes())
  })
}

test "only a giveaway gets the warning" {
  (arguments, stderr) = each(("--seed 2 --cuts 2 --marks 6", warning), ("--seed 0 --marks 10", ""))
  with_tool(() => {
    expect run_command("{arguments} -o mat.svg {five_toppings}") == CommandResult { stderr }
  })
}

// About a quarter of these mats are giveaways.
test "the warning comes just when a diner finds no lane but the answer's" (seed: u32) {
  with_tool(() => {
    made = run_command("--seed {seed} --cuts 2 --marks 6 {five_toppings}")
    printed = read_mat(read_sheet(made.stdout))
    is_given_away = printed.arguable_answers() == [printed.pizza.lanes()]
    expect made.exit_code == 0 and made.stderr == if is_given_away { warning } else { "" }
  })
}

test "a giveaway whose key goes to the mat's place is still warned of" {
  with_tool(() => {
    expect run_command("--seed 2 --cuts 2 --marks 6 -o a --key a {five_toppings}")
      == CommandResult {
        exit_code: 2,
        stderr: "{warning}pizza-cuts: --key is where the mat goes, so only the mat was written\n",
      }
  })
}

test "a giveaway whose key can't be saved is still warned of" {
  with_tool(() => {
    order = "--seed 4916 --marks 10 pepper basil mushroom pepperoni"
    expect run_command("{order} -o mat.svg --key missing/key.svg") == CommandResult {
      exit_code: 3,
      stderr: "{warning}pizza-cuts: \"missing/key.svg\": no such file or folder\n"
        + not_written("--key"),
    }

    expect saved("mat.svg") == run_command(order).stdout
  })
}

test "a giveaway that can't be saved gets no warning" {
  with_tool(() => {
    expect run_command("--seed 2 --cuts 2 --marks 6 -o missing/a --key b {five_toppings}")
      == CommandResult {
        exit_code: 3,
        stderr: "pizza-cuts: \"missing/a\": no such file or folder\n",
      }
  })
}
