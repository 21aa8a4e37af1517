// What's written and what's said when two outputs go to one place, or a file can't be saved. The
// scripts in test/ try the cases that need a real standard output.
import file_details
import server/scenarios { CommandResult, main_host, read_file, run_command, write_file }
import ../main { has_file, not_written, quick_order, saved, with_tool }

with scenarios

const old_copy = "old\n"

type Obstacle =
  | missing_folder
  | file_as_folder
  | locked_folder
  | folder_as_file
  | long_name
  | link_to_itself
  | looping_folder

// Sets up the disk, and returns a name that can't be saved to.
fn Obstacle.set_up(self) -> Text {
  write_file("folder/file", "")
  file_details.make_symlink("loop", "loop")
  main_host().edit_disk(disk => { disk.denied = ["locked", "locked/inside"] })
  match self {
    :missing_folder => "missing/inside"
    :file_as_folder => "folder/file/inside"
    :locked_folder => "locked/inside"
    :folder_as_file => "folder"
    :long_name => "k".repeat(300)
    :link_to_itself => "loop"
    :looping_folder => "loop/inside"
  }
}

test "the key never replaces the mat" {
  with_tool(() => {
    expect run_command("--seed 6 -o mat.svg --key ./mat.svg") == CommandResult {
      exit_code: 2,
      stderr: "pizza-cuts: --key is where the mat goes, so only the mat was written\n",
    }

    expect read_file("mat.svg") == run_command("--seed 6").stdout
  })
}

test "a pack's keys never replace its mats" {
  old_answers = each(none, some(old_copy))
  with_tool(() => {
    if old_answers is some(contents) { write_file("answers.svg", contents) }
    expect run_command("--pack 2 --seed 6 -o mats.html --key ./mats.html --answers answers.svg")
      == CommandResult {
        exit_code: 2,
        stderr: "pizza-cuts: --key is where the mats go, so only the mats were written\n",
      }

    expect saved("mats.html") == run_command("--pack 2 --seed 6").stdout
    expect read_file("answers.svg") == old_answers
  })
}

test "a pack's answers never replace its mats or its keys" {
  path = each("./mats", "./keys")
  with_tool(() => {
    expect run_command("--pack 2 --seed 6 -o mats --key keys --answers {path}") == CommandResult {
      exit_code: 2,
      stderr: "pizza-cuts: --answers is where the mats or the keys go, so the answers weren't written\n",
    }

    expect saved("mats") == run_command("--pack 2 --seed 6 --key later.html").stdout
    expect saved("keys") == saved("later.html")
  })
}

test "whatever stops a save, earlier files are new, and the rest are untouched and listed" {
  set_time_limit(120s)
  (order, option_list) = each(
    (quick_order, "--out --key"),
    ("{quick_order} --pack 2", "--out --key"),
    ("{quick_order} --pack 2", "--out --answers"),
    ("{quick_order} --pack 2", "--out --key --answers"),
  )
  options = option_list.words().list()
  (blocked, obstacle, has_old_copies) =
    (each(0..options.size), each(Obstacle.all), each(false, true))
  with_tool(() => {
    bad_name = obstacle.set_up()
    var plain = "", named = ""
    for index, option in options {
      plain.add(" {option} plain{index}")
      named.add(if index == blocked { " {option} {bad_name}" } else { " {option} file{index}" })
      if has_old_copies { write_file("file{index}", old_copy) }
    }

    expect run_command("{order} {plain}").exit_code == 0
    made = run_command("{order} {named}")
    expect made.exit_code == 3 and made.stdout == "" and made.stderr.contains(bad_name)
    if blocked == 0 {
      expect not made.stderr.contains("not written")
    } else {
      expect made.stderr.cut('\n').1 == not_written(options[blocked..].join(", "))
    }

    expect not has_file(bad_name)
    for index in 0..blocked { expect read_file("file{index}") == saved("plain{index}") }
    for index in blocked + 1..options.size {
      expect read_file("file{index}") == if has_old_copies { some(old_copy) } else { none }
    }
  })
}

test "the mat is written first when its key's folder is locked" {
  has_old_mat = each(false, true)
  with_tool(() => {
    if has_old_mat { write_file("mat.svg", "last week's mat") }
    main_host().edit_disk(disk => { disk.denied = ["locked", "locked/key.svg"] })
    mat_file = run_command("--seed 7").stdout
    refused = run_command("--seed 7 -o mat.svg --key locked/key.svg")
    expect refused.exit_code == 3 and refused.stderr.contains("locked/key.svg")
    expect read_file("mat.svg") == mat_file and read_file("locked/key.svg") is none
    expect run_command("--seed 7 --key locked/key.svg")
      == CommandResult { ..refused, stdout: mat_file }
  })
}

test "I'm told when new mats are left beside old answers" {
  with_tool(() => {
    for path in ["mats.html", "answers.svg"] { write_file(path, old_copy) }
    order = "--pack 3 --seed 100"
    expect run_command("{order} -o mats.html --key missing/keys.html --answers answers.svg")
      == CommandResult {
        exit_code: 3,
        stderr: "pizza-cuts: \"missing/keys.html\": no such file or folder\n"
          + not_written("--key, --answers"),
      }

    expect saved("mats.html") == run_command(order).stdout and saved("answers.svg") == old_copy
  })
}

test "old keys are left alone when the mats can't be saved" {
  with_tool(() => {
    write_file("keys.html", old_copy)
    expect run_command("--pack 2 --seed 6 -o missing/mats.html --key keys.html") == CommandResult {
      exit_code: 3,
      stderr: "pizza-cuts: \"missing/mats.html\": no such file or folder\n",
    }

    expect saved("keys.html") == old_copy
  })
}
