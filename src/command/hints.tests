// A hint gives its mat's first cuts, and changes nothing else.
import server/scenarios { CommandResult, read_file, run_command }
import ../diner { lines_after, read_mat, whole_numbers }
import ../main { Drawn, five_toppings, run_drawing, saved, with_tool }
import ../paper { read_sheet }
import ../printed_pack { pages_in }

with scenarios

// Returns the lines of a mat, or of a pack's mats, that mention a hint.
fn hints_in(file: Str) -> List<Text> {
  pages: List<Text> = if file.starts_with("<svg ") { [file] } else { pages_in(file) }
  lines = pages.flat_map(page => lines_after(read_sheet(page), ""))
  lines.filter(line => line.lower_ascii().contains("hint"))
}

fn without_hints(file: Str) -> Text {
  lines = file.split('\n').map(line => {
    if line.contains(">Hint: ") and line.count("<") == 2 { "" } else { line }
  })

  lines.join("\n")
}

test "a hint gives its mat's first cuts" {
  set_time_limit(120s)
  (arguments, hints) = each(
    ("--seed 6", ""),
    ("--seed 6 --hints 1", "Hint: cut from 2 to 11."),
    ("--seed 6 --hints 2 --key key.svg", "Hint: cut from 2 to 11, and from 4 to 15."),
    (
      "--pack 3 --seed 6 --hints 1 --key keys.html --answers answers.svg",
      "Hint: cut from 2 to 11. | Hint: cut from 5 to 16. | Hint: cut from 3 to 10.",
    ),
    ("--seed 6 --marks 24 --hints 2 {five_toppings}", "Hint: cut from 2 to 17, and from 3 to 14."),
    (
      "--seed 4294967009 --cuts 4 --marks 16 --hints 2 pepperoni pineapple",
      "Hint: cut from 4 to 12, and from 6 to 16.",
    ),
  )
  with_tool(() => {
    expect run_command("{arguments} -o mats") == CommandResult {}
    expect hints_in(saved("mats")).join(" | ") == hints
  })
}

test "a hint starts the answer that a diner finds, and changes nothing else" (drawn: Drawn) {
  set_time_limit(120s)
  (cuts, hints) = each((2, 1), (3, 1), (3, 2), (4, 1), (4, 2))
  with_tool(() => {
    order = "--cuts {cuts} --marks 10 olive basil"
    plain = run_drawing(drawn, "{order} --key plain.svg")
    hinted = run_drawing(drawn, "{order} --key hinted.svg --hints {hints}")
    expect CommandResult { ..hinted, stdout: without_hints(hinted.stdout) } == plain
    expect saved("hinted.svg") == saved("plain.svg")

    [answer] = read_mat(read_sheet(hinted.stdout)).arguable_answers()[..]
      else panic("the mat has one answer")
    expect hints_in(hinted.stdout).map(line => whole_numbers(line.trim_suffix(".")))
      == [answer[..hints].flat_map(cut => [cut.0, cut.1])]
  })
}

// Both of these packs pass over seeds.
test "each mat of a pack gets its own key's first cuts, and nothing else changes" {
  set_time_limit(120s)
  (arguments, hints) = each(
    ("--pack 8 --seed 0 --cuts 2 --marks 8 pineapple pepper", 1),
    ("--pack 3 --seed 4916 --marks 10 pepper basil mushroom pepperoni", 2),
  )
  with_tool(() => {
    plain = run_command("{arguments} --key plain.html --answers plain.svg")
    hinted = run_command("{arguments} --key hinted.html --answers hinted.svg --hints {hints}")
    expect CommandResult { ..hinted, stdout: without_hints(hinted.stdout) } == plain
    expect saved("hinted.html") == saved("plain.html") and saved("hinted.svg") == saved("plain.svg")

    mats = pages_in(hinted.stdout)
    for index, key_page in pages_in(saved("hinted.html")) {
      cuts = lines_after(read_sheet(key_page), "Cut ")
      expect hints_in(mats[index]) == ["Hint: cut {cuts[..hints].join(", and ")}."]
    }
  })
}

test "hints don't change which seed is kept, or the warning about a giveaway" {
  set_time_limit(120s)
  (drawn, arguments) = each(
    (76, "--cuts 2 --marks 6 {five_toppings}"),  // five giveaways first
    (3, "--cuts 2 --marks 17 olive"),            // a seed with no puzzle first
    (0, "--seed 2 --cuts 2 --marks 6 {five_toppings}"),
  )
  with_tool(() => {
    hinted = run_drawing(drawn, "{arguments} --hints 1")
    expect hints_in(hinted.stdout).size == 1
    expect CommandResult { ..hinted, stdout: without_hints(hinted.stdout) }
      == run_drawing(drawn, arguments)
  })
}

test "a hint that's out of range, or is the whole answer, is refused" {
  arguments = each("--hints 0", "--hints=-1", "--cuts 4 --hints 3", "--cuts 2 --hints 2")
  pack_options = each("", "--pack 2 --answers answers")
  with_tool(() => {
    refused = run_command("--seed 6 {arguments} -o mats --key keys {pack_options}")
    expect refused.exit_code == 2 and refused.stdout == "" and refused.stderr.contains("--hints")
    for path in ["mats", "keys", "answers"] { expect read_file(path) is none }
  })
}

test "fewer cuts aren't suggested when the hint would be all of them" {
  set_time_limit(120s)
  with_tool(() => {
    expect run_command("--seed 46 --marks 8 --hints 2 -o mat.svg {five_toppings}")
      == CommandResult {
        exit_code: 1,
        stderr: "pizza-cuts: every layout tried had a piece too thin for its toppings; try fewer toppings or more marks\n",
      }

    expect read_file("mat.svg") is none
  })
}
