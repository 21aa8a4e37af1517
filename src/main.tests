// These tests run the real main on a simulated machine.
import server/scenarios { CommandResult, read_file, run_command }

fn with_tool(scene: fn()) { scenarios.run(main, autostart: false, scene) }

test "a mat is printed or saved, and its seed decides it" with scenarios {
  with_tool(() => {
    printed = run_command("--seed 7").stdout
    expect printed.starts_with("<svg ") and printed.contains("Three Straight")
    expect run_command("--seed 7 -o mat.svg") == CommandResult {}
    expect read_file("mat.svg") == printed
  })
}

test "a new puzzle can be made again from its footer" with scenarios {
  with_tool(() => {
    printed = run_command("--cuts 2 --marks 10 basil olive").stdout
    (_, some(footer)) = printed.cut_text(">Seed ") else panic("the mat has a footer")
    seed = footer.cut(',').0
    expect run_command("--seed {seed} --cuts 2 --marks 10 basil olive").stdout == printed
  })
}

test "an order that's out of range is refused" with scenarios {
  arguments = each(
    "--cuts 1",
    "--cuts 5",
    "--marks 5",
    "--marks 25",
    "--seed=-1",
    "anchovy",
    "olive olive olive olive olive olive",
  )
  with_tool(() => {
    refused = run_command(arguments)
    expect refused.exit_code == 2 and refused.stdout == ""
  })
}

test "nothing is saved when no puzzle is found" with scenarios {
  with_tool(() => {
    expect run_command("--cuts 2 --marks 24 olive -o mat.svg") == CommandResult {
      exit_code: 1,
      stderr: "pizza-cuts: every layout tried had a second answer; try fewer marks or more toppings\n",
    }

    expect read_file("mat.svg") is none
  })
}

test "the key is saved beside the mat, which shows no cuts" with scenarios {
  with_tool(() => {
    expect run_command("--seed 7 -o mat.svg --key key.svg") == CommandResult {}
    expect read_file("key.svg")?.count("<line ") == 3
    expect read_file("mat.svg")?.count("<line ") == 0
    expect read_file("mat.svg") == run_command("--seed 7").stdout
  })
}

test "the key never replaces the mat" with scenarios {
  with_tool(() => {
    expect run_command("--seed 7 -o mat.svg --key ./mat.svg").exit_code == 2
    expect read_file("mat.svg") == run_command("--seed 7").stdout
  })
}
