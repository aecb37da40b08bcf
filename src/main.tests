// These tests run the real main on a simulated machine.
import server/scenarios { CommandResult, read_file, run_command }

const supper = "floors 2\n19:00 Ann: lights 1A for soup\n"

fn supper_poster() -> Text { poster.draw(logbook.parse(supper)) }

fn with_tool(scene: fn()) {
  scenarios.run(main, autostart: false, files: [("supper.log", supper)], scene)
}

test "a log comes from a file or from standard input" with scenarios {
  with_tool(() => {
    expect run_command("supper.log") == CommandResult { stdout: supper_poster() }
    expect run_command("", input: supper) == CommandResult { stdout: supper_poster() }
  })
}

test "a seed's poster is the poster of the log that it invents" with scenarios {
  with_tool(() => {
    log = run_command("--seed 3 --print-log").stdout
    expect log.starts_with("house ")
    expect run_command("--seed 3") == CommandResult { stdout: poster.draw(logbook.parse(log)) }
    expect run_command("supper.log --seed 3").exit_code == 2
  })
}

test "--out saves the poster, but never over the log" with scenarios {
  with_tool(() => {
    expect run_command("supper.log -o supper.svg") == CommandResult {}
    expect read_file("supper.svg") == supper_poster()
    expect run_command("supper.log -o ./supper.log")
      == CommandResult { exit_code: 2, stderr: "upstairs: --out would overwrite the log\n" }
    expect read_file("supper.log") == supper
  })
}

test "--out doesn't overwrite a log that came by standard input" with scenarios {
  with_tool(() => {
    expect run_command("-o supper.log", input: supper)
      == CommandResult { exit_code: 2, stderr: "upstairs: --out would overwrite the log\n" }
    expect read_file("supper.log") == supper
  })
}

test "--why writes the findings in place of the poster, from a log or a seed" with scenarios {
  with_tool(() => {
    text = "Nobody smelled a thing.\nTonight the house has no more kitchens than it should.\n"
    expect run_command("--why", input: supper) == CommandResult { stdout: text }
    expect run_command("supper.log --why -o supper.txt") == CommandResult {}
    expect read_file("supper.txt") == text

    log = run_command("--seed 3 --print-log").stdout
    expect run_command("--seed 3 --why")
      == CommandResult { stdout: findings.write(logbook.parse(log)) }
  })
}

test "--why fails as the poster does, and doesn't go with --print-log" with scenarios {
  with_tool(() => {
    for arguments in ["supper.log -o supper.log", "supper.log -o nowhere/supper.txt", "x"] {
      expect run_command("--why {arguments}") == run_command(arguments)
    }

    expect run_command("--why", input: "floors 0") == run_command("", input: "floors 0")
    refusal = run_command("--seed 1 --why --print-log")
    expect refusal.exit_code == 2 and refusal.stdout == ""
    expect refusal.stderr.contains("give --why or --print-log, but not both")
  })
}

test "a comment after a dish is refused" with scenarios {
  with_tool(() => {
    expect run_command("", input: "floors 4\n19:00 Ann: lights 3A for onions # again\n")
      == CommandResult {
        exit_code: 1,
        stderr: "upstairs: line 2: a dish can't have `#` in it: a comment needs its own line\n",
      }
  })
}

test "each kind of trouble has its message and its exit code" with scenarios {
  with_tool(() => {
    expect run_command("", input: "floors 2\n19:00 Ann: opens 3A")
      == CommandResult { exit_code: 1, stderr: "upstairs: line 2: the house has no such floor\n" }
    expect run_command("supper.log -o nowhere/supper.svg").exit_code == 3
    expect run_command("x")
      == CommandResult { exit_code: 2, stderr: "upstairs: \"x\": no such file or folder\n" }
  })
}
