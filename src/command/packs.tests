// What a pack's files hold, and when there's no pack.
import server/scenarios { CommandResult, read_file, run_command, write_file }
import ../diner { lines_after, read_mat, whole_numbers }
import ../main { arguments_in_footer, five_toppings, saved, with_tool }
import ../paper { read_sheet }
import ../printed_key { expect_key }
import ../printed_pack { pages_in, without_label }

with scenarios

// Makes a pack, holds what's printed against the rules, and returns the seeds in its footers.
fn seeds_in_pack(size: Int, arguments: Str) -> List<Int> {
  expect run_command("--pack {size} {arguments} -o mats.html --key keys.html --answers answers.svg")
    == CommandResult {}
  (mats, keys) = (pages_in(saved("mats.html")), pages_in(saved("keys.html")))
  answer_sheet = read_sheet(saved("answers.svg"))
  lines = lines_after(answer_sheet, "Mat ")
  expect mats.size == size and keys.size == size and lines.size == size

  var footers = List<Text>(), taken = List<List<(Int, Int)>>()
  for index, page in mats {
    sheet = read_sheet(page)
    printed = read_mat(sheet)
    [answer] = printed.arguable_answers()[..] else panic("the mat has one answer")
    expect not taken.has(answer) and printed.pizza.lanes() != answer
    expect_key(read_sheet(keys[index]), printed, answer)

    footer = arguments_in_footer(sheet)
    expect run_command("{footer} --key key.svg")
      == CommandResult { stdout: without_label(page, index + 1) }
    expect saved("key.svg") == without_label(keys[index], index + 1)

    [seed, cuts, marks] = whole_numbers(footer)[..] else panic("the footer has three numbers")
    toppings = footer.words().list()[6..].join(" ")
    pairs = answer.map(cut => "{cut.0}-{cut.1}").join(", ")
    expect lines[index] == "{index + 1}, seed {seed}: {pairs}"
    expect lines_after(answer_sheet, "{cuts} cuts, {marks} marks: ") == [toppings]
    footers.push(footer)
    taken.push(answer)
  }

  expect run_command("{footers[0]} --pack {size}") == CommandResult { stdout: saved("mats.html") }
  footers.map(footer => whole_numbers(footer)[0])
}

test "a pack holds its seeds' single mats and keys, with labels, and lists their answers" {
  set_time_limit(120s)
  (arguments, kept) = each(
    ("--seed 6", "6"),
    ("--seed 6", "6 7 8"),
    ("--seed 0 --cuts 2 --marks 8 pineapple pepper", "0 1 3 4 5 7 9 11"),
    ("--seed 4916 --marks 10 pepper basil mushroom pepperoni", "4917 4918 4919"),
    ("--seed 4294967294", "4294967294 4294967295 0"),
  )
  wanted = whole_numbers(kept)
  with_tool(() => { expect seeds_in_pack(wanted.size, arguments) == wanted })
}

// A quarter of these seeds give a giveaway, and nearly all give one of just two answers.
test "a crowded pack has no giveaway and no answer twice" (seed: u32) {
  set_time_limit(120s)
  with_tool(() => {
    _ = seeds_in_pack(2, "--seed {seed} --cuts 2 --marks 6 {five_toppings}")
  })
}

test "a pack with no --seed starts from a drawn one" {
  with_tool(() => {
    Random.below.answer_next(999_999)
    expect seeds_in_pack(2, "") == [999_999, 1_000_000]
  })
}

test "a pack that gives up writes and replaces nothing" {
  set_time_limit(120s)
  (arguments, message) = each(
    (
      "--pack 14 --seed 0 --cuts 2 --marks 6 pineapple pepper",
      "found only 13 of 14 mats; try --seed 0 --pack 13",
    ),
    (
      "--pack 20 --seed 76 --cuts 2 --marks 6 -o old {five_toppings}",
      "found only 3 of 20 mats; try --seed 81 --pack 3",
    ),
    (
      "--pack 2 --seed 0 --cuts 2 --marks 24 -o old olive",
      "every layout tried had a second answer; try fewer marks or more toppings",
    ),
  )
  with_tool(() => {
    write_file("old", "last week's mats")
    expect run_command("{arguments} --key keys.html --answers answers.svg")
      == CommandResult { exit_code: 1, stderr: "pizza-cuts: {message}\n" }
    expect saved("old") == "last week's mats" and read_file("keys.html") is none
    expect read_file("answers.svg") is none
  })
}

test "--answers without --pack is refused" {
  with_tool(() => {
    refused = run_command("--seed 6 --answers answers.svg")
    expect refused.exit_code == 2 and refused.stdout == "" and read_file("answers.svg") is none
    expect refused.stderr.contains("--answers needs --pack")
  })
}
