// These tests run the real main on a simulated machine.
import server/scenarios { CommandResult, read_file, read_file_bytes, run_command, write_file }
import ./evenings

const supper = "floors 2\n19:00 Ann: lights 1A for soup\n"

const overwrite_refused = CommandResult {
  exit_code: 2,
  stderr: "upstairs: --out would overwrite the log\n",
}

fn supper_poster() -> Text { poster.draw(logbook.parse(supper)) }

fn with_tool(scene: fn()) {
  scenarios.run(main, autostart: false, files: [("supper.log", supper)], scene)
}

test "a log comes from a file or from standard input" with scenarios {
  with_tool(() => {
    expect run_command("supper.log") == CommandResult { stdout: supper_poster() }
    expect run_command("", input: supper) == CommandResult { stdout: supper_poster() }
  })
}

test "a seed's poster is the poster of the log that it invents" with scenarios {
  with_tool(() => {
    log = run_command("--seed 3 --print-log").stdout
    expect log.starts_with("house ")
    expect run_command("--seed 3") == CommandResult { stdout: poster.draw(logbook.parse(log)) }
    expect run_command("supper.log --seed 3").exit_code == 2
  })
}

test "--out saves the poster, but never over the log" with scenarios {
  with_tool(() => {
    expect run_command("supper.log -o supper.svg") == CommandResult {}
    expect read_file("supper.svg") == supper_poster()
    expect run_command("supper.log -o ./supper.log") == overwrite_refused
    expect read_file("supper.log") == supper
  })
}

test "--out doesn't overwrite a log that came by standard input" with scenarios {
  with_tool(() => {
    expect run_command("-o supper.log", input: supper) == overwrite_refused
    expect read_file("supper.log") == supper
  })
}

test "--out doesn't replace a tidy log with itself" with scenarios {
  with_tool(() => {
    write_file("log", "floors 2\n19:00 Ann: opens 1A\n")
    expect run_command("log --print-log -o log") == overwrite_refused
  })
}

test "--out doesn't replace another evening's log, even one with mistakes" with scenarios {
  with_tool(() => {
    monday = "Monday, to be tidied\nfloors 3\n19:00 Ann: opens 9A\n"
    write_file("monday", monday)
    expect run_command("-o monday", input: "floors 2\n19:00 Ann: opens 1A\n") == overwrite_refused
    expect read_file("monday") == monday
  })
}

test "--out is refused for the file that's being read before its mistakes are" with scenarios {
  with_tool(() => {
    draft = "Tuesday\n19:00 Ann: opens 9A\n"
    write_file("draft", draft)
    expect run_command("draft -o draft") == overwrite_refused
    expect read_file("draft") == draft
  })
}

test "a mistake in the input is reported before --out is refused for another log" with scenarios {
  with_tool(() => {
    monday = "floors 3\n19:00 Ann: opens 3A\n"
    write_file("monday", monday)
    expect run_command("-o monday", input: "floors 2\n19:00 Ann: opens 3A\n")
      == CommandResult { exit_code: 1, stderr: "upstairs: line 2: the house has no such floor\n" }
    expect read_file("monday") == monday
  })
}

const floors_lines: List<Text> = [
  "floors 2",
  "floors",
  "floors six of them",
  " \tfloors\t3 ",
  "\u{a0}floors\u{3000}3",
  "floors 2\u{7}",
  "\u{200f} flo\u{2066}ors\u{200e} 2",
  "floors 2\r19:00 Ann: opens 1A",
]

const other_lines: List<Text> = [
  "",
  "Monday",
  "house of floors",
  "# floors 2",
  "#floors 2",
  "Floors 2",
  "floors2",
  "floors: 2",
  "19:00 Ann: opens 1A",
  "<text>floors 2</text>",
]

// Returns files that have this line: alone, first, last, and among lines that aren't UTF-8.
fn files_with(line: Str) -> List<List<u8>> {
  latin: List<u8> = [0xe9, '\r', '\n']
  [
    concat([line]),
    concat(["\u{feff}{line}\n19:00 Ann: opens 9A\n"]),
    concat(["Monday\n".repeat(10_000), line]),
    concat([latin, "{line} ", latin]),
  ]
}

test "whatever is written, --out replaces a file unless it has a `floors` line" with scenarios {
  command = "{each("", "supper.log", "--seed 3")} {each("", "--why", "--print-log")}"
  with_tool(() => {
    for file in floors_lines.flat_map(line => files_with(line)) {
      write_file("old", file)
      expect run_command("{command} -o old", input: supper) == overwrite_refused
      expect read_file_bytes("old") == file
    }

    output = run_command(command, input: supper).stdout
    for file in other_lines.flat_map(line => files_with(line)) {
      write_file("old", file)
      expect run_command("{command} -o old", input: supper) == CommandResult {}
      expect read_file("old") == output
    }
  })
}

// README.md gives these as limits.
test "--out doesn't recognize a log in UTF-16, or a `floors` line after a bare CR" with scenarios {
  utf16 = "floors 2\n".bytes.flat_map(byte => [byte, 0])
  byte_order_mark: List<u8> = [0xff, 0xfe]
  file = each(concat([byte_order_mark, utf16]), concat(["house Rose Court\rfloors 2\r"]))
  with_tool(() => {
    write_file("old", file)
    expect run_command("old -o old") == overwrite_refused
    expect run_command("supper.log -o old") == CommandResult {}
    expect read_file("old") == supper_poster()
  })
}

test "an earlier poster or --why is replaced, however often its log says floors" with scenarios {
  with_tool(() => {
    name = "floors ".repeat(30)
    log = "house {name}\nfloors 2\n19:00 {name}: smells {name} on 1\n"
    command = "-o old {each("", "--why")}"
    for _ in 0..2 { expect run_command(command, input: log) == CommandResult {} }
  })
}

test "--why writes the findings in place of the poster, from a log or a seed" with scenarios {
  with_tool(() => {
    text = "Nobody smelled a thing.\nTonight the house has no more kitchens than it should.\n"
    expect run_command("--why", input: supper) == CommandResult { stdout: text }
    expect run_command("supper.log --why -o supper.txt") == CommandResult {}
    expect read_file("supper.txt") == text

    log = run_command("--seed 3 --print-log").stdout
    expect run_command("--seed 3 --why")
      == CommandResult { stdout: findings.write(logbook.parse(log)) }
  })
}

test "--why fails as the poster does, and doesn't go with --print-log" with scenarios {
  with_tool(() => {
    for arguments in ["supper.log -o supper.log", "supper.log -o nowhere/supper.txt", "x"] {
      expect run_command("--why {arguments}") == run_command(arguments)
    }

    expect run_command("--why", input: "floors 0") == run_command("", input: "floors 0")
    refusal = run_command("--seed 1 --why --print-log")
    expect refusal.exit_code == 2 and refusal.stdout == ""
    expect refusal.stderr.contains("give --why or --print-log, but not both")
  })
}

const two_dishes = """
  floors 4
  19:00 Ann: lights 1A for onions
  19:00 Ann: opens 1A
  19:02 Ed: lights 3B for toast
  19:02 Ed: opens 3B
  19:05 Bo: smells toast on 4
  19:06 Cy: smells onions on 2
  19:07 Ed: shuts stairs 3
  19:08 Di: smells toast on 3
  19:12 Di: smells onions on 3
  """

test "--dish follows one dish, on the poster or in --why" with scenarios {
  with_tool(() => {
    evening = logbook.parse(two_dishes)
    toast = evenings.focus_on(evening, "toast")
    expect run_command("--dish toast -o poster.svg", input: two_dishes) == CommandResult {}
    expect read_file("poster.svg") == poster.draw(evening, toast)
    expect run_command("--why --dish Toast!", input: two_dishes)
      == CommandResult { stdout: findings.write(evening, toast) }
  })
}

test "--dish follows a seed's dish as it does in the log that the seed invents" with scenarios {
  with_tool(() => {
    log = run_command("--seed 3 --print-log").stdout
    :smells(_, name) = evenings.whiffs_in(logbook.parse(log))[0].action else never
    options = "--dish {name.replace(" ", "")}{each("", " --why")}"
    followed = run_command("--seed 3 {options}")
    expect followed.exit_code == 0 and followed == run_command(options, input: log)
  })
}

test "a dish that nobody smells is refused, and nothing is written" with scenarios {
  with_tool(() => {
    log = """
      floors 2
      19:00 Ann: lights 1A for onions
      19:00 Ann: opens 1A
      19:01 Ed: lights 2B for cabbage
      19:05 Bo: smells onions on 1
      """
    refusal = CommandResult {
      exit_code: 2,
      stderr: "upstairs: nobody in the log smells \"cabbage\"\n",
    }

    for options in ["", "--why", "-o new.svg", "-o supper.log"] {
      expect run_command("--dish cabbage {options}", input: log) == refusal
    }

    expect read_file("new.svg") is none and read_file("supper.log") == supper
    expect run_command("--seed 1 --dish gravel")
      == CommandResult { exit_code: 2, stderr: "upstairs: nobody in the log smells \"gravel\"\n" }
  })
}

test "--dish doesn't go with --print-log" with scenarios {
  with_tool(() => {
    expect run_command("--seed 1 --dish onions --print-log{each("", " --why")}") == CommandResult {
      exit_code: 2,
      stderr: "upstairs: give --print-log without --dish or --why (see --help)\n",
    }
  })
}

test "a mistake in the log is refused, whichever dish is followed" with scenarios {
  with_tool(() => {
    log = """
      floors 2
      19:00 Ann: lights 1A for onions
      19:00 Ann: opens 1A
      19:05 Bo: smells onions on 1
      19:06 Cy: smells toast on 3
      """
    expect run_command("--why --dish {each("onions", "cabbage")}", input: log)
      == CommandResult { exit_code: 1, stderr: "upstairs: line 5: the house has no such floor\n" }
  })
}

test "each kind of trouble has its message and its exit code" with scenarios {
  with_tool(() => {
    expect run_command("", input: "floors 2\n19:00 Ann: opens 3A")
      == CommandResult { exit_code: 1, stderr: "upstairs: line 2: the house has no such floor\n" }
    expect run_command("supper.log -o nowhere/supper.svg").exit_code == 3
    expect run_command("x")
      == CommandResult { exit_code: 2, stderr: "upstairs: \"x\": no such file or folder\n" }
  })
}
