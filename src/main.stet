// The command: reads or invents an evening's log, and prints or saves its poster or its findings.
import cli
import io
import system
import ./findings
import ./focus { Focus }
import ./house { Evening }
import ./invent
import ./logbook
import ./poster

// No file is changed unless it has been looked at first, and found not to hold a log.
claim never uses files except [files.read, io.save_or_print]

claim before io.save_or_print(out, _) {
  if out is some(path) { last holds_a_log(path) returned false }
}

// Draws an apartment house's evening of doors, pans and smells as an SVG poster.
data Options {
  file: cli.File?,  // the log, which is otherwise read from standard input
  seed: Int?,       // invent an evening from this number, in place of reading a log
  print_log: Bool,  // write the evening's log in place of its poster
  why: Bool,        // write each smell's times and reasons in place of the poster
  dish: Text?,      // follow this dish, and leave the whiffs of others untraced
  out: cli.File?,   // save to FILE in place of printing
}
  where dish is none or not print_log, "give --print-log without --dish or --why",
    not (why and print_log), "give --why or --print-log, but not both",
    file is none or seed is none, "give a log or --seed, but not both"

Options is cli.Cli { file as "LOG", dish as "--dish NAME", out as "-o --out FILE" }

table Trouble | exit_code: u8 {
  bad_log     | 1
  cant_start  | 2
  cant_write  | 3
}

data Failure { trouble: Trouble, message: Text }

const would_overwrite = Failure { trouble: :cant_start, message: "--out would overwrite the log" }

fn read_log(file: cli.File?) -> List<u8> {
  io.reader_or_stdin(file?.path()).read_all() catch e {
    fail Failure { trouble: :cant_start, message: "{e}" }
  }
}

fn parse_log(log: [u8]) -> Evening {
  text = log.utf8() else fail Failure { trouble: :bad_log, message: "the log isn't UTF-8" }
  logbook.parse(text) catch bad { fail Failure { trouble: :bad_log, message: bad.message() } }
}

fn is_being_read(out: Path, file: cli.File?) -> Bool {
  if file is some(named) { return io.is_same_file(named.path(), out) }

  // A terminal may be both the input and the output.
  io.stat(out)?.kind == :file and io.is_same_file("/dev/stdin", out)
}

fn holds_a_log(out: Path) -> Bool {
  // Reading a pipe or a terminal would wait, and use up someone else's input.
  if io.stat(out)?.kind != :file { return false }

  var is_log = false
  io.open(out).each_line(line => {
    if logbook.is_floors_line(line.utf8_lossy()) { is_log = true }
  })

  is_log
}

fn focus_of(options: Options, evening: Evening) -> Focus {
  name = options.dish else return :every_dish
  Focus.on(evening, name)
    else fail Failure { trouble: :cant_start, message: "nobody in the log smells \"{name}\"" }
}

fn render(options: Options, evening: Evening, focus: Focus) -> Text {
  if options.print_log { return logbook.write(evening) }
  if options.why { findings.write(evening, focus) } else { poster.draw(evening, focus) }
}

// The steps are in the order of their complaints, and only the first complaint is made.
fn run(options: Options) {
  out = options.out?.path()
  evening = if options.seed is some(seed) {
    invent.evening_from(seed)
  } else {
    log = read_log(options.file)
    if out is some(path) and is_being_read(path, options.file) { fail would_overwrite }
    parse_log(log)
  }

  focus = focus_of(options, evening)
  output = render(options, evening, focus)

  // This comes last, since a log may have been begun there while the output was being made.
  if out is some(path) and holds_a_log(path) { fail would_overwrite }
  io.save_or_print(out, add => add(output))
}

fn main() -> u8 {
  options = cli.read<Options>("upstairs") catch e { return cli.report(e) }
  run(options) catch e {
    failure = match e {
      Failure(known) => known
      // read_log words its own, so any other trouble with a file is with the output.
      io.Error(error) => Failure { trouble: :cant_write, message: "{error}" }
    }

    return io.report(failure.trouble.exit_code, "upstairs: {system.unquoted_line(failure.message)}")
  }

  0
}
