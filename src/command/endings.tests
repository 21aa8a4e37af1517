// A name is refused just when a browser would misread its file.
import server/scenarios { CommandResult, run_command }
import ../main { has_file, quick_order, saved, with_tool }
import ../printed_pack { pages_in }

with scenarios

const output_options: List<Text> = ["--out", "--key", "--answers"]

// Returns the ending that `contents` need, if a browser would take them for something else.
fn ending_needed(name: Str, contents: Str) -> Text? {
  match name.lower_ascii().cut_last('.').1 else "" {
    "svg" if not contents.starts_with("<svg ") => ".html"
    "html" | "htm" if not contents.starts_with("<!doctype html>") => ".svg"
    else => none
  }
}

// Gives each option in turn a name with one of these endings, or leaves it out. The files have to
// be saved if a browser would read each as what it is, and otherwise none may be.
fn expect_saved_or_refused(pack_option: Str, endings: [Text?]) {
  var plain = "", named = "", asked = List<(Size, Text)>()
  for index, ending in endings {
    plain.add(" {output_options[index]} plain{index}")
    name = "file{index}{ending else continue}"
    named.add(" {output_options[index]} {name}")
    asked.push((index, name))
  }

  expect run_command("{quick_order} {pack_option} {plain}") == CommandResult {}
  made = run_command("{quick_order} {pack_option} {named}")
  for (index, name) in asked {
    needed = ending_needed(name, saved("plain{index}")) else continue
    expect made.exit_code == 2 and made.stdout == "" and not asked.any(file => has_file(file.1))
    expect output_options.filter(option => made.stderr.contains(option)) == [output_options[index]]
    expect made.stderr.contains(needed)
    return
  }

  expect made.exit_code == 0 and made.stderr == ""
  for (index, name) in asked { expect saved(name) == saved("plain{index}") }
}

test "a name with the other format's ending is refused, and nothing is written" {
  (arguments, problem) = each(
    ("--pack 3 -o mats.svg", "--out is saved as HTML, so end its name in .html"),
    ("-o mat.html", "--out is saved as SVG, so end its name in .svg"),
    ("-o mat.svg --key key.HTML", "--key is saved as SVG, so end its name in .svg"),
    (
      "--pack 3 -o mats.html --key keys.html --answers answers.htm",
      "--answers is saved as SVG, so end its name in .svg",
    ),
    (
      "--pack 3 --answers answers.html --key .svg",
      "--key is saved as HTML, so end its name in .html",
    ),
    // A search for this order would fail, and exit with 1.
    ("--cuts 2 --marks 24 -o mat.htm olive", "--out is saved as SVG, so end its name in .svg"),
  )
  with_tool(() => {
    expect run_command("--seed 6 {arguments}")
      == CommandResult { exit_code: 2, stderr: "pizza-cuts: {problem} (see --help)\n" }
    expect not arguments.words().any(word => has_file(word))
  })
}

test "any other ending, or none, is accepted" {
  with_tool(() => {
    expect run_command("--pack 3 --seed 6 -o mats.svg.html --key keys --answers answers.SVG")
      == CommandResult {}
    expect pages_in(saved("mats.svg.html")).size == 3 and pages_in(saved("keys")).size == 3
    expect saved("answers.SVG").contains(">Mat 1, seed 6: 2-11, 4-15, 9-17<")
  })
}

test "with any mix of endings, every file opens or the first that wouldn't is named" {
  set_time_limit(120s)
  (pack_option, output_count) = each(("", 2), ("--pack 2", 3))
  var endings = List<Text?>()
  for _ in 0..output_count { endings.push(each(none, some(".svg"), some(".html"))) }
  with_tool(() => expect_saved_or_refused(pack_option, endings))
}

test "only a name's last ending counts, in any capitals" {
  set_time_limit(120s)
  (pack_option, index) = each(("", 0), ("", 1), ("--pack 2", 0), ("--pack 2", 1), ("--pack 2", 2))
  var endings = List<Text?>.filled(index, none)
  endings.push(
    each(".sVG .HtmL .hTm .svg.htm .html.svg svg html .svgz .xhtml .svg.".words().list())
  )
  with_tool(() => expect_saved_or_refused(pack_option, endings))
}
