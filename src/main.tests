// These tests run the real main on a simulated machine.
import file_details
import server/scenarios {
  CommandResult, main_host, read_file, read_file_bytes, run_command, write_file,
}
import ./diner { lines_after, read_mat, whole_numbers }
import ./paper { Element, read_sheet }
import ./printed_key { expect_key }
import ./printed_pack { pages_in, without_label }

fn with_tool(scene: fn()) { scenarios.run(main, autostart: false, scene) }

test "a mat is printed or saved, and its seed decides it" with scenarios {
  with_tool(() => {
    printed = run_command("--seed 7").stdout
    expect printed.starts_with("<svg ") and printed.contains("Three Straight")
    expect run_command("--seed 7 -o mat.svg") == CommandResult {}
    expect read_file("mat.svg") == printed
  })
}

test "a new puzzle can be made again from its footer" with scenarios {
  with_tool(() => {
    printed = run_command("--cuts 2 --marks 10 basil olive").stdout
    (_, some(footer)) = printed.cut_text(">Seed ") else panic("the mat has a footer")
    seed = footer.cut(',').0
    expect run_command("--seed {seed} --cuts 2 --marks 10 basil olive").stdout == printed
  })
}

// The footer is the last two lines: "Seed 7, 3 cuts, 18 marks", and the toppings.
fn arguments_in_footer(sheet: Element) -> Text {
  [.., numbers, toppings] = sheet.find("text")[..] else panic("the sheet has a footer")
  [seed, cuts, marks] = whole_numbers(numbers.text)[..] else panic("the footer has three numbers")
  "--seed {seed} --cuts {cuts} --marks {marks} {toppings.text}"
}

test "a mat is what was asked for, and its footer alone gives its key later" with scenarios {
  (arguments, title, cuts, marks, legend) = each(
    ("", "Three", 3, 18, "1 pepperoni, 1 mushroom, 1 olive"),
    ("--cuts 2 --marks 9 basil pepper basil", "Two", 2, 9, "1 pepper, 2 basil"),
    (
      "--seed 4294967295 --cuts 4 --marks 11 pineapple olive",
      "Four",
      4,
      11,
      "1 olive, 1 pineapple",
    ),
  )
  with_tool(() => {
    mat_file = run_command(arguments).stdout
    sheet = read_sheet(mat_file)
    printed = read_mat(sheet)
    expect sheet.find("text")[0].text == "{title} Straight"
    expect printed.cut_count == cuts and printed.pizza.dots.size == marks
    expect printed.legend.map(row => "{row.count} {row.name}").join(", ") == legend

    later = run_command("{arguments_in_footer(sheet)} --key key.svg")
    expect later == CommandResult { stdout: mat_file }

    key_sheet = read_sheet(read_file("key.svg") else panic("the key was saved"))
    expect arguments_in_footer(key_sheet) == arguments_in_footer(sheet)
    [answer] = printed.arguable_answers()[..] else panic("the mat has one answer")
    expect_key(key_sheet, printed, answer)
  })
}

test "an order that's out of range is refused" with scenarios {
  arguments = each(
    "--cuts 1",
    "--cuts 5",
    "--marks 5",
    "--marks 25",
    "--seed=-1",
    "--pack 0",
    "--pack 101",
    "anchovy",
    "olive olive olive olive olive olive",
  )
  with_tool(() => {
    refused = run_command(arguments)
    expect refused.exit_code == 2 and refused.stdout == ""
  })
}

test "nothing is saved when no puzzle is found" with scenarios {
  set_time_limit(120s)
  with_tool(() => {
    expect run_command("--cuts 2 --marks 24 olive -o mat.svg") == CommandResult {
      exit_code: 1,
      stderr: "pizza-cuts: every layout tried had a second answer; try fewer marks or more toppings\n",
    }

    expect read_file("mat.svg") is none
  })
}

test "the key is saved beside the mat, which shows no cuts" with scenarios {
  with_tool(() => {
    expect run_command("--seed 7 -o mat.svg --key key.svg") == CommandResult {}
    expect read_file("key.svg")?.count("<line ") == 3
    expect read_file("mat.svg")?.count("<line ") == 0
    expect read_file("mat.svg") == run_command("--seed 7").stdout
  })
}

test "the key never replaces the mat" with scenarios {
  with_tool(() => {
    expect run_command("--seed 6 -o mat.svg --key ./mat.svg") == CommandResult {
      exit_code: 2,
      stderr: "pizza-cuts: --key is where the mat goes, so only the mat was written\n",
    }

    expect read_file("mat.svg") == run_command("--seed 6").stdout
  })
}

test "the mat is written first when its key's folder is locked" with scenarios {
  has_old_mat = each(false, true)
  with_tool(() => {
    if has_old_mat { write_file("mat.svg", "last week's mat") }
    main_host().edit_disk(disk => { disk.denied = ["locked", "locked/key.svg"] })
    mat_file = run_command("--seed 7").stdout
    refused = run_command("--seed 7 -o mat.svg --key locked/key.svg")
    expect refused.exit_code == 3 and refused.stderr.contains("locked/key.svg")
    expect read_file("mat.svg") == mat_file and read_file("locked/key.svg") is none
    expect run_command("--seed 7 --key locked/key.svg")
      == CommandResult { ..refused, stdout: mat_file }
  })
}

// Runs the command with no --seed, and has it draw `seed` as the first to try.
fn run_drawing(seed: Int, arguments: Str) -> CommandResult {
  Random.below.answer_next(seed)
  run_command(arguments)
}

fn lanes_on(mat_file: Str) -> List<(Int, Int)> { read_mat(read_sheet(mat_file)).pizza.lanes() }

test "a giveaway isn't handed out unasked" with scenarios {
  with_tool(() => {
    printed = run_drawing(4916, "--marks 10 pepper basil mushroom pepperoni").stdout
    expect lanes_on(printed) != [(1, 6), (3, 9), (4, 8)]
  })
}

const five_toppings = "pepperoni mushroom olive pepper basil"

const warning =
  "pizza-cuts: this mat is a giveaway, as its only lanes are the answer's; try another seed\n"

test "a giveaway that --seed asks for is written with its key, and a warning" with scenarios {
  with_tool(() => {
    expect run_command(
      "--seed 4916 --marks 10 -o mat.svg --key key.svg pepper basil mushroom pepperoni"
    ) == CommandResult { stderr: warning }

    printed = read_mat(read_sheet(read_file("mat.svg") else panic("the mat was saved")))
    key_sheet = read_sheet(read_file("key.svg") else panic("the key was saved"))
    expect printed.pizza.lanes() == [(1, 6), (3, 9), (4, 8)]
    expect_key(key_sheet, printed, printed.pizza.lanes())
  })
}

test "only a giveaway gets the warning" with scenarios {
  (arguments, stderr) = each(("--seed 2 --cuts 2 --marks 6", warning), ("--seed 0 --marks 10", ""))
  with_tool(() => {
    expect run_command("{arguments} -o mat.svg {five_toppings}") == CommandResult { stderr }
  })
}

// About a quarter of these mats are giveaways.
test "the warning comes just when a diner finds no lane but the answer's" (seed: u32)
    with scenarios {
  with_tool(() => {
    made = run_command("--seed {seed} --cuts 2 --marks 6 {five_toppings}")
    printed = read_mat(read_sheet(made.stdout))
    is_given_away = printed.arguable_answers() == [printed.pizza.lanes()]
    expect made.exit_code == 0 and made.stderr == if is_given_away { warning } else { "" }
  })
}

test "a giveaway whose key goes to the mat's place is still warned of" with scenarios {
  with_tool(() => {
    expect run_command("--seed 2 --cuts 2 --marks 6 -o a --key a {five_toppings}")
      == CommandResult {
        exit_code: 2,
        stderr: "{warning}pizza-cuts: --key is where the mat goes, so only the mat was written\n",
      }
  })
}

test "a giveaway whose key can't be saved is still warned of" with scenarios {
  with_tool(() => {
    order = "--seed 4916 --marks 10 pepper basil mushroom pepperoni"
    expect run_command("{order} -o mat.svg --key missing/key.svg") == CommandResult {
      exit_code: 3,
      stderr: "{warning}pizza-cuts: \"missing/key.svg\": no such file or folder\n"
        + not_written("--key"),
    }

    expect saved("mat.svg") == run_command(order).stdout
  })
}

test "a giveaway that can't be saved gets no warning" with scenarios {
  with_tool(() => {
    expect run_command("--seed 2 --cuts 2 --marks 6 -o missing/a --key b {five_toppings}")
      == CommandResult {
        exit_code: 3,
        stderr: "pizza-cuts: \"missing/a\": no such file or folder\n",
      }
  })
}

// Runs the command with no --seed, and returns the seed in its footers. The mat mustn't be a
// giveaway, and its footer alone has to give both sheets again.
fn seed_kept(drawn: Int, arguments: Str) -> Int {
  expect run_drawing(drawn, "{arguments} -o mat.svg --key key.svg") == CommandResult {}
  mat_file = read_file("mat.svg") else panic("the mat was saved")
  sheet = read_sheet(mat_file)
  expect lanes_on(mat_file).size > read_mat(sheet).cut_count

  footer = arguments_in_footer(sheet)
  expect run_command("{footer} --key later.svg") == CommandResult { stdout: mat_file }
  expect read_file("later.svg") == read_file("key.svg")
  whole_numbers(footer)[0]
}

test "seeds are passed over in silence, and the footers have the one that was kept" with scenarios {
  set_time_limit(120s)
  (drawn, arguments, kept) = each(
    (0, "--marks 10 {five_toppings}", 0),
    (1, "--marks 10 {five_toppings}", 2),
    (76, "--cuts 2 --marks 6 {five_toppings}", 81),  // after five giveaways
    (3, "--cuts 2 --marks 17 olive", 4),             // after a seed with no puzzle
  )
  with_tool(() => { expect seed_kept(drawn, arguments) == kept })
}

type Drawn = Int where 0 <= it < 1_000_000

test "a new crowded mat is never a giveaway" (drawn: Drawn) with scenarios {
  with_tool(() => { _ = seed_kept(drawn, "--cuts 2 --marks 6 {five_toppings}") })
}

test "with --seed, no other seed is tried" with scenarios {
  with_tool(() => {
    expect run_command("--seed 3 --cuts 2 --marks 17 olive") == CommandResult {
      exit_code: 1,
      stderr: "pizza-cuts: every layout tried had a second answer; try fewer marks or more toppings\n",
    }
  })
}

// Seed 45 gives a giveaway, and the next five give no puzzle.
test "nothing is saved when the only puzzle found is a giveaway" with scenarios {
  set_time_limit(120s)
  with_tool(() => {
    expect run_drawing(45, "--marks 8 -o mat.svg --key key.svg {five_toppings}") == CommandResult {
      exit_code: 1,
      stderr: "pizza-cuts: every puzzle found was a giveaway; try fewer toppings\n",
    }

    expect read_file("mat.svg") is none and read_file("key.svg") is none
  })
}

fn saved(path: Str) -> Text { read_file(path) else panic("the file was saved") }

// Makes a pack, holds what's printed against NOTES.md, and returns the seeds in its footers.
fn seeds_in_pack(size: Int, arguments: Str) -> List<Int> {
  expect run_command("--pack {size} {arguments} -o mats.html --key keys.html --answers answers.svg")
    == CommandResult {}
  (mats, keys) = (pages_in(saved("mats.html")), pages_in(saved("keys.html")))
  answer_sheet = read_sheet(saved("answers.svg"))
  lines = lines_after(answer_sheet, "Mat ")
  expect mats.size == size and keys.size == size and lines.size == size

  var footers = List<Text>(), taken = List<List<(Int, Int)>>()
  for index, page in mats {
    sheet = read_sheet(page)
    printed = read_mat(sheet)
    [answer] = printed.arguable_answers()[..] else panic("the mat has one answer")
    expect not taken.has(answer) and printed.pizza.lanes() != answer
    expect_key(read_sheet(keys[index]), printed, answer)

    footer = arguments_in_footer(sheet)
    expect run_command("{footer} --key key.svg")
      == CommandResult { stdout: without_label(page, index + 1) }
    expect saved("key.svg") == without_label(keys[index], index + 1)

    [seed, cuts, marks] = whole_numbers(footer)[..] else panic("the footer has three numbers")
    toppings = footer.words().list()[6..].join(" ")
    pairs = answer.map(cut => "{cut.0}-{cut.1}").join(", ")
    expect lines[index] == "{index + 1}, seed {seed}: {pairs}"
    expect lines_after(answer_sheet, "{cuts} cuts, {marks} marks: ") == [toppings]
    footers.push(footer)
    taken.push(answer)
  }

  expect run_command("{footers[0]} --pack {size}") == CommandResult { stdout: saved("mats.html") }
  footers.map(footer => whole_numbers(footer)[0])
}

test "a pack holds its seeds' single mats and keys, with labels, and lists their answers"
    with scenarios {
  set_time_limit(120s)
  (arguments, kept) = each(
    ("--seed 6", "6"),
    ("--seed 6", "6 7 8"),
    ("--seed 0 --cuts 2 --marks 8 pineapple pepper", "0 1 3 4 5 7 9 11"),
    ("--seed 4916 --marks 10 pepper basil mushroom pepperoni", "4917 4918 4919"),
    ("--seed 4294967294", "4294967294 4294967295 0"),
  )
  wanted = whole_numbers(kept)
  with_tool(() => { expect seeds_in_pack(wanted.size, arguments) == wanted })
}

// A quarter of these seeds give a giveaway, and nearly all give one of just two answers.
test "a crowded pack has no giveaway and no answer twice" (seed: u32) with scenarios {
  set_time_limit(120s)
  with_tool(() => {
    _ = seeds_in_pack(2, "--seed {seed} --cuts 2 --marks 6 {five_toppings}")
  })
}

test "a pack with no --seed starts from a drawn one" with scenarios {
  with_tool(() => {
    Random.below.answer_next(999_999)
    expect seeds_in_pack(2, "") == [999_999, 1_000_000]
  })
}

test "a pack that gives up writes and replaces nothing" with scenarios {
  set_time_limit(120s)
  (arguments, message) = each(
    (
      "--pack 14 --seed 0 --cuts 2 --marks 6 pineapple pepper",
      "found only 13 of 14 mats; try --seed 0 --pack 13",
    ),
    (
      "--pack 20 --seed 76 --cuts 2 --marks 6 -o old {five_toppings}",
      "found only 3 of 20 mats; try --seed 81 --pack 3",
    ),
    (
      "--pack 2 --seed 0 --cuts 2 --marks 24 -o old olive",
      "every layout tried had a second answer; try fewer marks or more toppings",
    ),
  )
  with_tool(() => {
    write_file("old", "last week's mats")
    expect run_command("{arguments} --key keys.html --answers answers.svg")
      == CommandResult { exit_code: 1, stderr: "pizza-cuts: {message}\n" }
    expect saved("old") == "last week's mats" and read_file("keys.html") is none
    expect read_file("answers.svg") is none
  })
}

test "a pack's keys never replace its mats" with scenarios {
  old_answers = each(none, some(old_copy))
  with_tool(() => {
    if old_answers is some(contents) { write_file("answers.svg", contents) }
    expect run_command("--pack 2 --seed 6 -o mats.html --key ./mats.html --answers answers.svg")
      == CommandResult {
        exit_code: 2,
        stderr: "pizza-cuts: --key is where the mats go, so only the mats were written\n",
      }

    expect saved("mats.html") == run_command("--pack 2 --seed 6").stdout
    expect read_file("answers.svg") == old_answers
  })
}

test "a pack's answers never replace its mats or its keys" with scenarios {
  path = each("./mats", "./keys")
  with_tool(() => {
    expect run_command("--pack 2 --seed 6 -o mats --key keys --answers {path}") == CommandResult {
      exit_code: 2,
      stderr: "pizza-cuts: --answers is where the mats or the keys go, so the answers weren't written\n",
    }

    expect saved("mats") == run_command("--pack 2 --seed 6 --key later.html").stdout
    expect saved("keys") == saved("later.html")
  })
}

test "--answers without --pack is refused" with scenarios {
  with_tool(() => {
    refused = run_command("--seed 6 --answers answers.svg")
    expect refused.exit_code == 2 and refused.stdout == "" and read_file("answers.svg") is none
    expect refused.stderr.contains("--answers needs --pack")
  })
}

test "a pack stops at the first file that can't be saved, and keeps those before it"
    with scenarios {
  (blocked, bad_path) = (each(0..3), each("file/inside", "locked/inside"))
  with_tool(() => {
    write_file("file", "")
    main_host().edit_disk(disk => { disk.denied = ["locked", "locked/inside"] })
    var paths: List<Text> = ["mats.html", "keys.html", "answers.svg"]
    paths[blocked] = bad_path
    expect run_command(
      "--pack 2 --seed 6 -o {paths[0]} --key {paths[1]} --answers {paths[2]}"
    ).exit_code == 3
    for index, path in paths { expect (read_file(path) is not none) == (index < blocked) }
  })
}

// Returns the lines of a mat, or of a pack's mats, that mention a hint.
fn hints_in(file: Str) -> List<Text> {
  pages: List<Text> = if file.starts_with("<svg ") { [file] } else { pages_in(file) }
  lines = pages.flat_map(page => lines_after(read_sheet(page), ""))
  lines.filter(line => line.lower_ascii().contains("hint"))
}

test "a hint gives its mat's first cuts" with scenarios {
  set_time_limit(120s)
  (arguments, hints) = each(
    ("--seed 6", ""),
    ("--seed 6 --hints 1", "Hint: cut from 2 to 11."),
    ("--seed 6 --hints 2 --key key.svg", "Hint: cut from 2 to 11, and from 4 to 15."),
    (
      "--pack 3 --seed 6 --hints 1 --key keys.html --answers answers.svg",
      "Hint: cut from 2 to 11. | Hint: cut from 5 to 16. | Hint: cut from 3 to 10.",
    ),
    ("--seed 6 --marks 24 --hints 2 {five_toppings}", "Hint: cut from 2 to 17, and from 3 to 14."),
    (
      "--seed 4294967009 --cuts 4 --marks 16 --hints 2 pepperoni pineapple",
      "Hint: cut from 4 to 12, and from 6 to 16.",
    ),
  )
  with_tool(() => {
    expect run_command("{arguments} -o mats") == CommandResult {}
    expect hints_in(saved("mats")).join(" | ") == hints
  })
}

test "a hint that's out of range, or is the whole answer, is refused" with scenarios {
  arguments = each("--hints 0", "--hints=-1", "--cuts 4 --hints 3", "--cuts 2 --hints 2")
  pack_options = each("", "--pack 2 --answers answers")
  with_tool(() => {
    refused = run_command("--seed 6 {arguments} -o mats --key keys {pack_options}")
    expect refused.exit_code == 2 and refused.stdout == "" and refused.stderr.contains("--hints")
    for path in ["mats", "keys", "answers"] { expect read_file(path) is none }
  })
}

fn without_hints(file: Str) -> Text {
  lines = file.split('\n').map(line => {
    if line.contains(">Hint: ") and line.count("<") == 2 { "" } else { line }
  })

  lines.join("\n")
}

test "a hint starts the answer that a diner finds, and changes nothing else" (drawn: Drawn)
    with scenarios {
  set_time_limit(120s)
  (cuts, hints) = each((2, 1), (3, 1), (3, 2), (4, 1), (4, 2))
  with_tool(() => {
    order = "--cuts {cuts} --marks 10 olive basil"
    plain = run_drawing(drawn, "{order} --key plain.svg")
    hinted = run_drawing(drawn, "{order} --key hinted.svg --hints {hints}")
    expect CommandResult { ..hinted, stdout: without_hints(hinted.stdout) } == plain
    expect saved("hinted.svg") == saved("plain.svg")

    [answer] = read_mat(read_sheet(hinted.stdout)).arguable_answers()[..]
      else panic("the mat has one answer")
    expect hints_in(hinted.stdout).map(line => whole_numbers(line.trim_suffix(".")))
      == [answer[..hints].flat_map(cut => [cut.0, cut.1])]
  })
}

test "hints don't change which seed is kept, or the warning about a giveaway" with scenarios {
  set_time_limit(120s)
  (drawn, arguments) = each(
    (76, "--cuts 2 --marks 6 {five_toppings}"),  // five giveaways first
    (3, "--cuts 2 --marks 17 olive"),            // a seed with no puzzle first
    (0, "--seed 2 --cuts 2 --marks 6 {five_toppings}"),
  )
  with_tool(() => {
    hinted = run_drawing(drawn, "{arguments} --hints 1")
    expect hints_in(hinted.stdout).size == 1
    expect CommandResult { ..hinted, stdout: without_hints(hinted.stdout) }
      == run_drawing(drawn, arguments)
  })
}

// Both of these packs pass over seeds.
test "each mat of a pack gets its own key's first cuts, and nothing else changes" with scenarios {
  set_time_limit(120s)
  (arguments, hints) = each(
    ("--pack 8 --seed 0 --cuts 2 --marks 8 pineapple pepper", 1),
    ("--pack 3 --seed 4916 --marks 10 pepper basil mushroom pepperoni", 2),
  )
  with_tool(() => {
    plain = run_command("{arguments} --key plain.html --answers plain.svg")
    hinted = run_command("{arguments} --key hinted.html --answers hinted.svg --hints {hints}")
    expect CommandResult { ..hinted, stdout: without_hints(hinted.stdout) } == plain
    expect saved("hinted.html") == saved("plain.html") and saved("hinted.svg") == saved("plain.svg")

    mats = pages_in(hinted.stdout)
    for index, key_page in pages_in(saved("hinted.html")) {
      cuts = lines_after(read_sheet(key_page), "Cut ")
      expect hints_in(mats[index]) == ["Hint: cut {cuts[..hints].join(", and ")}."]
    }
  })
}

test "fewer cuts aren't suggested when the hint would be all of them" with scenarios {
  set_time_limit(120s)
  with_tool(() => {
    expect run_command("--seed 46 --marks 8 --hints 2 -o mat.svg {five_toppings}")
      == CommandResult {
        exit_code: 1,
        stderr: "pizza-cuts: every layout tried had a piece too thin for its toppings; try fewer toppings or more marks\n",
      }

    expect read_file("mat.svg") is none
  })
}

fn has_file(path: Str) -> Bool { read_file_bytes(path) is not none }

test "a name with the other format's ending is refused, and nothing is written" with scenarios {
  (arguments, problem) = each(
    ("--pack 3 -o mats.svg", "--out is saved as HTML, so end its name in .html"),
    ("-o mat.html", "--out is saved as SVG, so end its name in .svg"),
    ("-o mat.svg --key key.HTML", "--key is saved as SVG, so end its name in .svg"),
    (
      "--pack 3 -o mats.html --key keys.html --answers answers.htm",
      "--answers is saved as SVG, so end its name in .svg",
    ),
    (
      "--pack 3 --answers answers.html --key .svg",
      "--key is saved as HTML, so end its name in .html",
    ),
    // A search for this order would fail, and exit with 1.
    ("--cuts 2 --marks 24 -o mat.htm olive", "--out is saved as SVG, so end its name in .svg"),
  )
  with_tool(() => {
    expect run_command("--seed 6 {arguments}")
      == CommandResult { exit_code: 2, stderr: "pizza-cuts: {problem} (see --help)\n" }
    expect not arguments.words().any(word => has_file(word))
  })
}

test "any other ending, or none, is accepted" with scenarios {
  with_tool(() => {
    expect run_command("--pack 3 --seed 6 -o mats.svg.html --key keys --answers answers.SVG")
      == CommandResult {}
    expect pages_in(saved("mats.svg.html")).size == 3 and pages_in(saved("keys")).size == 3
    expect saved("answers.SVG").contains(">Mat 1, seed 6: 2-11, 4-15, 9-17<")
  })
}

const quick_order = "--seed 7 --cuts 2 --marks 8"
const output_options: List<Text> = ["--out", "--key", "--answers"]

// Returns the ending that `contents` need, if a browser would take them for something else.
fn ending_needed(name: Str, contents: Str) -> Text? {
  match name.lower_ascii().cut_last('.').1 else "" {
    "svg" if not contents.starts_with("<svg ") => ".html"
    "html" | "htm" if not contents.starts_with("<!doctype html>") => ".svg"
    else => none
  }
}

// Gives each option in turn a name with one of these endings, or leaves it out. The files have to
// be saved if a browser would read each as what it is, and otherwise none may be.
fn expect_saved_or_refused(pack_option: Str, endings: [Text?]) {
  var plain = "", named = "", asked = List<(Size, Text)>()
  for index, ending in endings {
    plain.add(" {output_options[index]} plain{index}")
    name = "file{index}{ending else continue}"
    named.add(" {output_options[index]} {name}")
    asked.push((index, name))
  }

  expect run_command("{quick_order} {pack_option} {plain}") == CommandResult {}
  made = run_command("{quick_order} {pack_option} {named}")
  for (index, name) in asked {
    needed = ending_needed(name, saved("plain{index}")) else continue
    expect made.exit_code == 2 and made.stdout == "" and not asked.any(file => has_file(file.1))
    expect output_options.filter(option => made.stderr.contains(option)) == [output_options[index]]
    expect made.stderr.contains(needed)
    return
  }

  expect made.exit_code == 0 and made.stderr == ""
  for (index, name) in asked { expect saved(name) == saved("plain{index}") }
}

test "with any mix of endings, every file opens or the first that wouldn't is named"
    with scenarios {
  set_time_limit(120s)
  (pack_option, output_count) = each(("", 2), ("--pack 2", 3))
  var endings = List<Text?>()
  for _ in 0..output_count { endings.push(each(none, some(".svg"), some(".html"))) }
  with_tool(() => expect_saved_or_refused(pack_option, endings))
}

test "only a name's last ending counts, in any capitals" with scenarios {
  set_time_limit(120s)
  (pack_option, index) = each(("", 0), ("", 1), ("--pack 2", 0), ("--pack 2", 1), ("--pack 2", 2))
  var endings = List<Text?>.filled(index, none)
  endings.push(
    each(".sVG .HtmL .hTm .svg.htm .html.svg svg html .svgz .xhtml .svg.".words().list())
  )
  with_tool(() => expect_saved_or_refused(pack_option, endings))
}

const old_copy = "old\n"

fn long_name() -> Text { "k".repeat(300) }

test "a key's name that's too long doesn't hold up the mat" with scenarios {
  with_tool(() => {
    write_file("mat.svg", old_copy)
    expect run_command("--seed 6 -o mat.svg --key {long_name()}").exit_code == 3
    expect saved("mat.svg") == run_command("--seed 6").stdout
  })
}

test "an answers' name that's too long doesn't hold up the mats or the keys" with scenarios {
  with_tool(() => {
    for path in ["mats.html", "keys.html"] { write_file(path, old_copy) }
    made = run_command("--pack 2 --seed 6 -o mats.html --key keys.html --answers {long_name()}")
    expect made.exit_code == 3 and made.stdout == ""
    expect saved("mats.html") == run_command("--pack 2 --seed 6 --key later.html").stdout
    expect saved("keys.html") == saved("later.html")
  })
}

type Obstacle =
  | missing_folder
  | file_as_folder
  | locked_folder
  | folder_as_file
  | long_name
  | link_to_itself
  | looping_folder

// Sets up the disk, and returns a name that can't be saved to.
fn Obstacle.set_up(self) -> Text {
  write_file("folder/file", "")
  file_details.make_symlink("loop", "loop")
  main_host().edit_disk(disk => { disk.denied = ["locked", "locked/inside"] })
  match self {
    :missing_folder => "missing/inside"
    :file_as_folder => "folder/file/inside"
    :locked_folder => "locked/inside"
    :folder_as_file => "folder"
    :long_name => long_name()
    :link_to_itself => "loop"
    :looping_folder => "loop/inside"
  }
}

test "whatever stops a save, earlier files are new, and the rest are untouched and listed"
    with scenarios {
  set_time_limit(120s)
  (order, option_list) = each(
    (quick_order, "--out --key"),
    ("{quick_order} --pack 2", "--out --key"),
    ("{quick_order} --pack 2", "--out --answers"),
    ("{quick_order} --pack 2", "--out --key --answers"),
  )
  options = option_list.words().list()
  (blocked, obstacle, has_old_copies) =
    (each(0..options.size), each(Obstacle.all), each(false, true))
  with_tool(() => {
    bad_name = obstacle.set_up()
    var plain = "", named = ""
    for index, option in options {
      plain.add(" {option} plain{index}")
      named.add(if index == blocked { " {option} {bad_name}" } else { " {option} file{index}" })
      if has_old_copies { write_file("file{index}", old_copy) }
    }

    expect run_command("{order} {plain}").exit_code == 0
    made = run_command("{order} {named}")
    expect made.exit_code == 3 and made.stdout == "" and made.stderr.contains(bad_name)
    if blocked == 0 {
      expect not made.stderr.contains("not written")
    } else {
      expect made.stderr.cut('\n').1 == not_written(options[blocked..].join(", "))
    }

    for index in 0..blocked { expect read_file("file{index}") == saved("plain{index}") }
    for index in blocked + 1..options.size {
      expect read_file("file{index}") == if has_old_copies { some(old_copy) } else { none }
    }
  })
}

fn not_written(options: Str) -> Text {
  "pizza-cuts: not written: {options}; any older copy may not match\n"
}

test "I'm told when new mats are left beside old answers" with scenarios {
  with_tool(() => {
    for path in ["mats.html", "answers.svg"] { write_file(path, old_copy) }
    order = "--pack 3 --seed 100"
    expect run_command("{order} -o mats.html --key missing/keys.html --answers answers.svg")
      == CommandResult {
        exit_code: 3,
        stderr: "pizza-cuts: \"missing/keys.html\": no such file or folder\n"
          + not_written("--key, --answers"),
      }

    expect saved("mats.html") == run_command(order).stdout and saved("answers.svg") == old_copy
  })
}

test "old keys are left alone when the mats can't be saved" with scenarios {
  with_tool(() => {
    write_file("keys.html", old_copy)
    expect run_command("--pack 2 --seed 6 -o missing/mats.html --key keys.html") == CommandResult {
      exit_code: 3,
      stderr: "pizza-cuts: \"missing/mats.html\": no such file or folder\n",
    }

    expect saved("keys.html") == old_copy
  })
}
