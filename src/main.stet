// The command: reads or invents an evening's log, and prints or saves its poster or its findings.
import cli
import io
import system
import ./findings
import ./focus { Focus }
import ./house { Evening }
import ./invent
import ./logbook
import ./poster

// Draws an apartment house's evening of doors, pans and smells as an SVG poster.
data Options {
  file: cli.File?,  // the log, which is otherwise read from standard input
  seed: Int?,       // invent an evening from this number, in place of reading a log
  print_log: Bool,  // write the evening's log in place of its poster
  why: Bool,        // write each smell's times and reasons in place of the poster
  dish: Text?,      // follow this dish, and leave the whiffs of others untraced
  out: cli.File?,   // save to FILE in place of printing
}
  where dish is none or not print_log, "give --print-log without --dish or --why",
    not (why and print_log), "give --why or --print-log, but not both",
    file is none or seed is none, "give a log or --seed, but not both"

Options is cli.Cli { file as "LOG", dish as "--dish NAME", out as "-o --out FILE" }

table Trouble | exit_code: u8 {
  bad_log     | 1
  cant_start  | 2
  cant_write  | 3
}

data Failure { trouble: Trouble, message: Text }

fn read_log(file: cli.File?) -> List<u8> {
  io.reader_or_stdin(file?.path()).read_all() catch e {
    fail Failure { trouble: :cant_start, message: "{e}" }
  }
}

fn parse_log(log: [u8]) -> Evening {
  text = log.utf8() else fail Failure { trouble: :bad_log, message: "the log isn't UTF-8" }
  logbook.parse(text) catch bad {
    fail Failure { trouble: :bad_log, message: "line {bad.number}: {bad.problem.message}" }
  }
}

fn is_the_log(out: Path, file: cli.File?, log: [u8]) -> Bool {
  if file is some(named) and io.is_same_file(named.path(), out) { return true }

  // A log that came down a pipe can only be known by its contents.
  stat = io.stat(out) else return false
  stat.kind == :file and stat.size == log.size and io.read(out) == log
}

fn refuse_to_overwrite_log(options: Options, log: [u8]) {
  out = options.out else return
  is_log = is_the_log(out.path(), options.file, log) catch e {
    fail Failure { trouble: :cant_write, message: "{e}" }
  }

  if is_log {
    fail Failure { trouble: :cant_start, message: "--out would overwrite the log" }
  }
}

fn focus_of(options: Options, evening: Evening) -> Focus {
  name = options.dish else return :every_dish
  Focus.on(evening, name)
    else fail Failure { trouble: :cant_start, message: "nobody in the log smells \"{name}\"" }
}

fn render(options: Options, evening: Evening) -> Text {
  if options.print_log { return logbook.write(evening) }
  focus = focus_of(options, evening)
  if options.why { findings.write(evening, focus) } else { poster.draw(evening, focus) }
}

fn make_output(options: Options) -> Text {
  if options.seed is some(seed) { return render(options, invent.evening_from(seed)) }

  log = read_log(options.file)
  output = render(options, parse_log(log))

  // With --print-log the two may be the same, and then nothing can be lost.
  if output.bytes != log { refuse_to_overwrite_log(options, log) }
  output
}

fn run(options: Options) {
  output = make_output(options)
  io.save_or_print(options.out?.path(), add => add(output)) catch e {
    fail Failure { trouble: :cant_write, message: "{e}" }
  }
}

fn main() -> u8 {
  options = cli.read<Options>("upstairs") catch e { return cli.report(e) }
  run(options) catch failure {
    return io.report(failure.trouble.exit_code, "upstairs: {system.unquoted_line(failure.message)}")
  }

  0
}
