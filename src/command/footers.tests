// A mat's footer gives that mat and its key again, however its seed was chosen.
import server/scenarios { CommandResult, run_command }
import ../diner { read_mat }
import ../main { arguments_in_footer, saved, with_tool }
import ../paper { read_sheet }
import ../printed_key { expect_key }

with scenarios

test "a new puzzle can be made again from its footer" {
  with_tool(() => {
    printed = run_command("--cuts 2 --marks 10 basil olive").stdout
    (_, some(footer)) = printed.cut_text(">Seed ") else panic("the mat has a footer")
    seed = footer.cut(',').0
    expect run_command("--seed {seed} --cuts 2 --marks 10 basil olive").stdout == printed
  })
}

test "a mat is what was asked for, and its footer alone gives its key later" {
  (arguments, title, cuts, marks, legend) = each(
    ("", "Three", 3, 18, "1 pepperoni, 1 mushroom, 1 olive"),
    ("--cuts 2 --marks 9 basil pepper basil", "Two", 2, 9, "1 pepper, 2 basil"),
    (
      "--seed 4294967295 --cuts 4 --marks 11 pineapple olive",
      "Four",
      4,
      11,
      "1 olive, 1 pineapple",
    ),
  )
  with_tool(() => {
    mat_file = run_command(arguments).stdout
    sheet = read_sheet(mat_file)
    printed = read_mat(sheet)
    expect sheet.find("text")[0].text == "{title} Straight"
    expect printed.cut_count == cuts and printed.pizza.dots.size == marks
    expect printed.legend.map(row => "{row.count} {row.name}").join(", ") == legend

    later = run_command("{arguments_in_footer(sheet)} --key key.svg")
    expect later == CommandResult { stdout: mat_file }

    key_sheet = read_sheet(saved("key.svg"))
    expect arguments_in_footer(key_sheet) == arguments_in_footer(sheet)
    [answer] = printed.arguable_answers()[..] else panic("the mat has one answer")
    expect_key(key_sheet, printed, answer)
  })
}
