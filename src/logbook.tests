import server/scenarios { CommandResult }
import ./command
import ./evenings

const every_kind = """
  house 12 Quince Street
  floors 3
  19:00 Mrs Okafor: lights 2A for fried onions
  19:05 Mrs Okafor: opens 2A
  19:06 Mr Bell: shuts stairs 3
  19:06 Mr Bell: smells beans on toast on 3
  19:30 Mrs Okafor: turns off 2A

  """

fn minutes(lines: Str) -> List<Int> { parse("floors 1\n{lines}").events.map(event => event.minute) }

fn problem_with(line: Str) -> Problem? {
  _ = parse("floors 3\n19:00 Ann: opens 1A\n{line}") catch bad {
    expect bad.number == 3
    return bad.problem
  }

  none
}

test "every kind of line is read" {
  evening = parse(every_kind)
  flat = Flat { floor: 2, side: :left }
  expect evening.address == "12 Quince Street" and evening.floors == 3
  expect evening.events == [
    Event { minute: 1140, who: "Mrs Okafor", action: :lights(flat, "fried onions") },
    Event { minute: 1145, who: "Mrs Okafor", action: :opens(:flat(flat)) },
    Event { minute: 1146, who: "Mr Bell", action: :shuts(:stairs(3)) },
    Event { minute: 1146, who: "Mr Bell", action: :smells(3, "beans on toast") },
    Event { minute: 1170, who: "Mrs Okafor", action: :turns_off(flat) },
  ]
}

test "a log is written as it was read" { expect write(parse(every_kind)) == every_kind }

test "comments, blank lines and spacing don't matter" {
  expect write(parse("\u{feff}# Tuesday\r\n\r\n floors\t2\r\n7:05  Ann  Lee :opens 2b "))
    == "floors 2\n07:05 Ann Lee: opens 2B\n"
}

test "the address may follow the floors, and is written first" {
  log = "\u{feff}# Tuesday\r\n\r\n floors\t3\r\nhouse  3 Rose   Court\r\n"
    + "7:05  Ann  Lee :opens 2b \r\n7:06 Bo: smells beans on toast on 3"
  expect write(parse(log)) == """
    house 3 Rose Court
    floors 3
    07:05 Ann Lee: opens 2B
    07:06 Bo: smells beans on toast on 3

    """
}

test "an evening may run past midnight, but not round the clock" {
  expect minutes("23:59 Ann: opens 1A\n00:00 Ann: shuts 1A\n01:00 Ann: opens 1A")
    == [1439, 1440, 1500]
  expect minutes("23:50 Ann: opens 1A\n00:05 Ann: shuts 1A\n23:40 Ann: opens 1A") fails BadLine {
    number: 4,
    problem: :too_far_ahead,
    ..,
  }

  expect minutes(
    "06:00 A: opens 1A\n15:00 A: shuts 1A\n23:00 A: opens 1A\n06:00 A: shuts 1A"
  ) fails BadLine { number: 5, problem: :too_long, .. }
}

test "a time may be twelve hours ahead of the one before it, but no more" {
  expect minutes("07:00 Ann: opens 1A\n19:00 Ann: shuts 1A") == [420, 1140]
  (first, second) = each(("07:00", "19:01"), ("00:05", "23:58"))
  log = "floors 4\n{first} Bo: smells onions on 3\n{second} Ann: lights 3A for onions\n"
  expect parse(log) fails BadLine { number: 3, problem: :too_far_ahead, .. }
}

test "every gap is read as it was, or else refused at its line" {
  start = each(0, 5, 719, 720, 721, 1140, 1439)
  for gap in 0..minutes_per_day {
    lines =
      [start, start + gap].map(minute => "{house.clock_time(minute)} Ann: opens 1A\n").join("")

    // Across midnight, exactly twelve hours looks like a step back.
    if gap < 720 or (gap == 720 and start + gap < minutes_per_day) {
      expect minutes(lines) == [start, start + gap]
    } else {
      expect minutes(lines) fails BadLine { number: 3, .. }
    }
  }
}

test "a bad line is refused with its number and its problem" {
  expect problem_with("19:00 Ann: opens 3B") is none
  expect problem_with("18:59 Ann: opens 1A") == :out_of_order
  expect problem_with("{each("24:00", "19:60", "19:5", "1900", "+9:00")} Ann: opens 1A")
    == :bad_time
  expect problem_with("19:01 Ann opens 1A") == :no_name
  expect problem_with("19:01 : opens 1A") == :no_name
  expect problem_with("19:01 Ann: sings") == :bad_action
  expect problem_with("19:01 Ann: lights 1A for") == :bad_action
  expect problem_with("19:01 Ann: smells on 2") == :bad_action
  expect problem_with("19:01 Ann: smells soup#2 on 2") == :comment_in_dish
  expect problem_with("19:01 Ann: smells soup on 4") == :no_such_floor
  expect problem_with("19:01 Ann: opens 0A") == :no_such_floor
  expect problem_with("19:01 Ann: opens 1C") == :no_such_flat
  expect problem_with("19:01 Ann: shuts stairs 1") == :no_stair_door
  expect problem_with("19:01 A\u{1b}nn: opens 1A") == :unprintable
  expect problem_with("floors 4") == :late_heading
  expect problem_with("house Rose Court") == :late_heading
}

const direction_marks =
  "\u{61c}\u{200e}\u{200f}\u{202a}\u{202b}\u{202c}\u{202d}\u{202e}\u{2066}\u{2067}\u{2068}\u{2069}"

// Returns the log as it's written out again, or else where and why it's refused.
fn reading_of(log: Str) -> Text {
  write(parse(log)) catch bad { bad.message() }
}

test "a log that's pasted with direction marks is read without them" with scenarios {
  log = """
    \u{200e}floors 2
    \u{200f}# 18:59 Ann: opens 1B
    19:00 Ann: lights 1A for 7:30 stew
    19:00 Ann: lights 1A for soup: leek
    \u{200e}19:01 \u{2068}Ann\u{2069}: opens \u{202a}1A\u{202c}
    19:05 Bo: smells onions\u{200e} on 1\u{61c}
    """
  stdout = """
    floors 2
    19:00 Ann: lights 1A for 7:30 stew
    19:00 Ann: lights 1A for soup: leek
    19:01 Ann: opens 1A
    19:05 Bo: smells onions on 1

    """
  expect command.run("--print-log", input: log) == CommandResult { stdout }
}

test "a direction mark makes no difference, wherever it stands" {
  log = each(
    "\u{feff}# Tuesday\r\n\r\n{every_kind}",
    "floors 1\n19:00 A: lights 1A for jam19:01 A: opens 1A",
    "house Rose Court\n",
  )
  chars = log.char_list().map(c => "{c}")
  for mark in direction_marks.chars {
    for place in 0..=chars.size {
      marked = "{chars[..place].join("")}{mark}{chars[place..].join("")}"
      expect reading_of(marked) == reading_of(log)
    }
  }
}

test "no invisible character gets a dish refused" {
  for code in 0..0x110000 {
    c = Char.of(u32(code)) else continue
    if unicode.is_default_ignorable(c) {
      expect problem_with("19:01 Ann: smells oni{c}ons{c} on 1") is none
    }
  }
}

test "a character that can't be printed is refused by its code" with scenarios {
  log = "floors 2\n19:05 Bo: smells\u{200e} oni\u{7}ons on 1\n"
  expect command.run("--why", input: log) == CommandResult {
    exit_code: 1,
    stderr: "upstairs: line 2: the line has a character that can't be printed (U+0007)\n",
  }
}

test "any other character that can't be printed is refused, and the first is named" {
  for code in 0..0x110000 {
    c = Char.of(u32(code)) else continue
    if not c.is_unsafe_to_print() or c is '\t' | '\n' or direction_marks.contains("{c}") {
      continue
    }

    log = "floors 1\n19:00\tAnn: smells\u{200e} oni{c}ons\u{1}\u{b} on 1"
    expect parse(log) fails BadLine { number: 2, character, .. } and character == c
  }

  expect reading_of("house \u{ffff}")
    == "line 1: the line has a character that can't be printed (U+FFFF)"
  expect reading_of("# a\u{7}\u{b}b")
    == "line 1: the line has a break inside it that isn't LF or CR LF (U+000B)"
  expect reading_of("# a\u{7}\nfloors 1") == "floors 1\n"
}

test "an event can't hide in a comment or a dish, behind an odd line break" {
  expect problem_with("# airing\r19:01 Ann: opens 2A") == :odd_line_break
  expect problem_with("19:01 Ann: lights 2A for soup\u{2028}19:01 Ann: opens 2A") == :odd_line_break
}

test "whatever ends a line, every event is read, or else that line is refused" (
  seed: Int,
  position: u8,
) {
  evening = evenings.busy_evening(seed)
  lines = write(evening).replace("\n", "\n# and then\n").lines().map(line => copy line)
  odd_one = Int(position) % lines.size
  for ending in [
    "\n",
    "\r\n",
    "\r\r\n",
    "\n\u{c}",
    "\r",
    "\u{b}",
    "\u{c}",
    "\u{85}",
    "\u{2028}",
    "\u{2029}",
  ] {
    log = lines[..odd_one + 1].join("\n") + ending + lines[odd_one + 1..].join("\n")
    parsed = parse(log) catch bad {
      expect not ending.has('\n') and bad.number == odd_one + 1
      continue
    }

    expect parsed == evening
  }
}

test "two lines that run together are refused" with scenarios {
  log = "floors 2\n19:00 Ann: lights 1A for jam19:01 Ann: opens 1A\n19:05 Bo: smells jam on 1\n"
  expect command.run("--why", input: log) == CommandResult {
    exit_code: 1,
    stderr: "upstairs: line 2: two lines seem to run together: each event needs its own line\n",
  }
}

test "whichever line an event runs on from, that line is refused" (seed: Int) {
  log = write(Evening { ..evenings.busy_evening(seed), address: "12 Quince Street" })
  var lines = log.lines().map(line => copy line)

  // With `floors` first, an event can follow the address too.
  lines.swap(0, 1)
  for number in 1..lines.size {
    for gap in ["", " ", "\t", ", ", "\u{200b}"] {
      joined = lines[..number].join("\n") + gap + lines[number..].join("\n")
      expect parse(joined) fails BadLine { number: refused, .. } and refused == number
    }
  }
}

test "a dish or an address may have a time or a colon, but not a colon after a time" {
  (start, end) =
    each(("house ", ""), ("19:00 A: lights 1A for ", ""), ("19:00 A: smells ", " on 1"))
  for name in ["7:30 stew", "soup: leek", "soup: 7:30", "7:3 a: b", "a:30 b: c", "7: 30:", "::"] {
    expect write(parse("floors 1\n{start}{name}{end}")).contains(name)
  }

  for name in ["7:30:", "7:30 stew: leek", "a: 99:999 é:b", "7:30 or 8:30", "a19:01 Guest #2: b"] {
    expect parse("floors 1\n{start}{name}{end}") fails BadLine {
      number: 2,
      problem: :run_together,
      ..,
    }
  }
}

test "a comment after a dish is refused" with scenarios {
  expect command.run("", input: "floors 4\n19:00 Ann: lights 3A for onions # again\n")
    == CommandResult {
      exit_code: 1,
      stderr: "upstairs: line 2: a dish can't have `#` in it: a comment needs its own line\n",
    }
}

test "a comment may have an event in it, but still needs its own line" {
  expect problem_with("# 19:01 Ann: opens 1A") is none
  expect problem_with("19:01 Ann: lights 1A for jam # 19:01 Ann: opens 1A") == :comment_in_dish
}

test "no event takes in a comment, wherever in its action that begins" {
  lines = every_kind.lines().map(line => copy line)
  index = each(2..lines.size)
  (line, comment) = (lines[index], each("#", " # again ", " # as on 1"))
  action_start = (line.find_last(':') else never) + 1
  for place in action_start..=line.size {
    var commented = copy lines
    commented[index].insert(place, comment)
    expect parse(commented.join("\n")) fails BadLine { number, .. } and number == index + 1
  }
}

test "a person or a house may have a # in its name" {
  log = """
    house Block #4
    floors 4
    07:00 Guest #2: opens 2A
    19:00 Ann: lights 2A for stir-fry!
    00:05 Ann: shuts 2A

    """
  expect write(parse(log)) == log
}

test "is_floors_line overlooks as many byte order marks as parse does" {
  (marks, is_overlooked) = each((0, true), (1, true), (2, true), (3, false))
  line = "{"\u{feff}".repeat(marks)}floors 2"
  expect is_floors_line(line) == is_overlooked
  expect (reading_of(line) == "floors 2\n") == is_overlooked
}

test "a house line needs its address" {
  expect parse("house\nfloors 2") fails BadLine { number: 1, problem: :no_address, .. }
}

test "a log has to say how many floors there are" {
  expect parse("") fails BadLine { number: 1, problem: :no_floors, .. }
  expect parse("19:00 Ann: opens 1A") fails BadLine { number: 1, problem: :no_floors, .. }
  expect parse("floors {each("0", "100", "six", "")}") fails BadLine {
    number: 1,
    problem: :bad_floors,
    ..,
  }
}

test "a damaged log is refused, or else survives being written out" (position: u16, new_byte: u8?) {
  var damaged = copy every_kind.bytes
  index = Int(position) % damaged.size
  if new_byte is some(byte) { damaged[index] = byte } else { damaged.truncate(index) }
  evening = parse(damaged.utf8_lossy()) catch _ { return }
  expect parse(write(evening)) == evening
}
