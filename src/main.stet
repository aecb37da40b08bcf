// The command: reads an evening's log, and prints it tidily.
import cli
import io
import system
import ./house { Evening }
import ./logbook

// Reads an apartment house's log.
data Options { file: cli.File? }

Options is cli.Cli { file as "LOG" }

table Trouble | exit_code: u8 {
  bad_log     | 1
  cant_read   | 2
  cant_write  | 3
}

data Failure { trouble: Trouble, message: Text }

fn read_evening(file: cli.File?) -> Evening {
  bytes = io.reader_or_stdin(file?.path()).read_all() catch e {
    fail Failure { trouble: :cant_read, message: "{e}" }
  }

  text = bytes.utf8() else fail Failure { trouble: :bad_log, message: "the log isn't UTF-8" }
  logbook.parse(text) catch bad {
    fail Failure { trouble: :bad_log, message: "line {bad.number}: {bad.problem.message}" }
  }
}

fn run(options: Options) {
  output = logbook.write(read_evening(options.file))
  io.with_stdout(add => add(output)) catch e {
    fail Failure { trouble: :cant_write, message: "{e}" }
  }
}

fn main() -> u8 {
  options = cli.read<Options>("upstairs") catch e { return cli.report(e) }
  run(options) catch failure {
    return io.report(failure.trouble.exit_code, "upstairs: {system.unquoted_line(failure.message)}")
  }

  0
}
