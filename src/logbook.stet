// Reads and writes an evening's log. README.md describes the format.
import unicode
import ./house { Action, Door, Evening, Event, Flat, Floor, Minute, Side, minutes_per_day }

const byte_order_mark = "\u{feff}"

pub table Problem | message: Str {
  unprintable     | "the line has a character that can't be printed"
  odd_line_break  | "the line has a break inside it that isn't LF or CR LF"
  no_address      | "expected an address after `house`"
  no_floors       | "expected a line such as `floors 6` before any events"
  bad_floors      | "expected a number of floors from 1 to 99"
  late_heading    | "`house` and `floors` each come once, before the events"
  bad_time        | "expected a time from 00:00 to 23:59"
  out_of_order    | "this time is earlier than the one before it"
  too_far_ahead   | "this time is earlier than the one before it, or more than twelve hours after it"
  too_long        | "a log has to cover less than 24 hours"
  no_name         | "expected a name and a colon after the time"
  bad_action      | "expected `lights 2A for DISH`, `turns off 2A`, `opens 2A`, `shuts stairs 3` or `smells DISH on 4`"
  comment_in_dish | "a dish can't have `#` in it: a comment needs its own line"
  run_together    | "two lines seem to run together: each event needs its own line"
  no_such_floor   | "the house has no such floor"
  no_such_flat    | "expected a flat such as 2A or 2B"
  no_stair_door   | "floor 1 has no stair door"
}

pub data BadLine { number: Int, problem: Problem, character: Char? = none }

pub fn BadLine.message(self) -> Text {
  message = "line {@number}: {@problem.message}"
  c = @character else return message
  "{message} (U+{Int(c).hex(4).upper_ascii()})"
}

// What the lines so far have said.
type Draft { address: Text? = none, floors: Floor? = none, events: List<Event> = [] }
  // Whatever the text is, no event is accepted out of order or on a floor that the house lacks.
  claim if @floors is some(floors) {
    house.is_valid_log(@events, floors)
  } else {
    @events.is_empty()
  }

pub fn parse(text: Str) -> Evening uses nothing {
  var draft = Draft {}
  unmarked = without_marks(text)
  lines = unmarked.lines()
  for index, line in lines {
    number = index + 1
    content = unicode.trim(line)
    is_comment = content.starts_with("#")
    for c in content.chars {
      if problem_with_character(c, is_comment) is some(problem) {
        fail BadLine { number, problem, character: c }
      }
    }

    if is_comment or content.is_empty() { continue }
    draft.add_line(content) catch problem { fail BadLine { number, problem } }
  }

  floors = draft.floors else fail BadLine { number: max(lines.size, 1), problem: :no_floors }
  Evening { address: draft.address, floors, events: draft.events }
}

// Says whether `parse` would take this for the `floors` line, be the rest of it right or wrong.
pub fn is_floors_line(line: Str) -> Bool {
  // `parse` overlooks a second byte order mark too, since `lines` drops one.
  unicode.words(without_marks(line).trim_prefix(byte_order_mark)).first() == "floors"
}

// Leaves out every direction mark, and a byte order mark at the start.
fn without_marks(text: Str) -> Text {
  unicode.split_where(text, is_direction_mark).join("").trim_prefix(byte_order_mark)
}

fn is_direction_mark(c: Char) -> Bool {
  c is '\u{61c}' | '\u{200e}' | '\u{200f}' | '\u{202a}'..='\u{202e}' | '\u{2066}'..='\u{2069}'
}

fn problem_with_character(c: Char, is_in_comment: Bool) -> Problem? {
  // What follows such a break may be an event, so even a comment can't have one.
  if is_line_break(c) { return :odd_line_break }
  if is_unprintable(c) and not c.is_space() and not is_in_comment { :unprintable } else { none }
}

fn is_line_break(c: Char) -> Bool { c is '\n'..='\r' | '\u{85}' | '\u{2028}' | '\u{2029}' }

// XML can't hold the last two.
fn is_unprintable(c: Char) -> Bool { c.is_unsafe_to_print() or c is '\u{fffe}' | '\u{ffff}' }

// Takes in a line that's neither blank nor a comment.
fn Draft.add_line(edit self, line: Str) {
  words = unicode.words(line)
  match words[0] {
    "house" => {
      if @address is not none or not @events.is_empty() { fail Problem.late_heading }
      if words.size == 1 { fail Problem.no_address }
      address = words[1..].join(" ")
      if find_event(address) is not none { fail Problem.run_together }
      @address = address
    }
    "floors" => {
      if @floors is not none { fail Problem.late_heading }
      [_, count] = words else fail Problem.bad_floors
      @floors = parse_floor(count, house.max_floors) catch _ { fail Problem.bad_floors }
    }
    else => {
      floors = @floors else fail Problem.no_floors
      minute = next_minute(@events, parse_time(words[0]) else fail Problem.bad_time)
      rest = words[1..].join(" ")
      (name, some(action)) = rest.cut(':') else fail Problem.no_name
      if name.is_blank() { fail Problem.no_name }
      @events.push(Event { minute, who: name.trim(), action: parse_action(action, floors) })
    }
  }
}

fn parse_time(word: Str) -> Int? {
  (hour_digits, some(minute_digits)) = word.cut(':') else return none
  if hour_digits.size > 2 or minute_digits.size != 2 { return none }
  hour = try hour_digits.parse_digits(10)
  minute = try minute_digits.parse_digits(10)
  if hour < 24 and minute < 60 { Int(hour) * 60 + Int(minute) } else { none }
}

// A step back of more than twelve hours is midnight passing, and a smaller one is a mistake. So is
// a step forward of more than twelve, which may really be a step back across midnight.
fn next_minute(earlier: [Event], time_of_day: Int) -> Minute {
  previous = earlier.last()?.minute else return Minute(time_of_day)
  var step = time_of_day - previous % minutes_per_day
  if step < -minutes_per_day / 2 { step += minutes_per_day }
  if step < 0 { fail Problem.out_of_order }
  if step > minutes_per_day / 2 { fail Problem.too_far_ahead }
  if previous + step >= earlier[0].minute + minutes_per_day { fail Problem.too_long }
  Minute(previous + step)
}

fn parse_action(text: Str, floors: Floor) -> Action {
  words = unicode.words(text)
  match words {
    ["lights", flat, "for", _, ..] => :lights(parse_flat(flat, floors), parse_dish(words[3..]))
    ["turns", "off", flat] => :turns_off(parse_flat(flat, floors))
    ["opens", ..] => :opens(parse_door(words[1..], floors))
    ["shuts", ..] => :shuts(parse_door(words[1..], floors))
    ["smells", _, _, _, ..] if words[words.size - 2] == "on" =>
      :smells(parse_floor(words[words.size - 1], floors), parse_dish(words[1..words.size - 2]))
    else => fail Problem.bad_action
  }
}

fn parse_dish(words: [Str]) -> Text {
  name = words.join(" ")
  event_at = find_event(name)

  // An event may have a # in it, and a comment a time, so whichever begins first is named.
  if name.bytes[..(event_at else name.size)].has('#') { fail Problem.comment_in_dish }
  if event_at is not none { fail Problem.run_together }
  name
}

// Returns where another event seems to begin: at a time that has a colon anywhere after it.
fn find_event(text: Str) -> Int? {
  last_colon = try text.find_last(':')
  for at in 0..last_colon {
    if starts_with_time(text.bytes[at..last_colon]) { return at }
  }

  none
}

// One digit of the hour is enough, since a time may be written as 7:05.
fn starts_with_time(bytes: [u8]) -> Bool {
  [hour, ':', tens, ones, ..] = bytes else return false
  hour.is_digit() and tens.is_digit() and ones.is_digit()
}

fn parse_door(words: [Str], floors: Floor) -> Door {
  match words {
    ["stairs", number] => {
      floor = parse_floor(number, floors)
      if floor == 1 { fail Problem.no_stair_door }
      :stairs(floor)
    }
    [flat] => :flat(parse_flat(flat, floors))
    else => fail Problem.bad_action
  }
}

fn parse_flat(word: Str, floors: Floor) -> Flat {
  name = word.upper_ascii()
  for side in Side.all {
    if name.strip_suffix(side.letter) is some(number) {
      return Flat { floor: parse_floor(number, floors), side }
    }
  }

  fail Problem.no_such_flat
}

fn parse_floor(word: Str, floors: Floor) -> Floor {
  number = word.parse_digits(10) else fail Problem.no_such_floor
  if number < 1 or number > floors { fail Problem.no_such_floor }
  Floor(number)
}

// Returns the log that `parse` reads as this evening.
pub fn write(evening: Evening) -> Text {
  var text = ""
  if evening.address is some(address) { text.add("house {address}\n") }
  text.add("floors {evening.floors}\n")
  for event in evening.events {
    text.add("{house.clock_time(event.minute)} {event.who}: {action_text(event.action)}\n")
  }

  text
}

fn action_text(action: Action) -> Text {
  match action {
    :lights(flat, dish) => "lights {flat.name()} for {dish}"
    :turns_off(flat) => "turns off {flat.name()}"
    :opens(door) => "opens {door_text(door)}"
    :shuts(door) => "shuts {door_text(door)}"
    :smells(floor, dish) => "smells {dish} on {floor}"
  }
}

fn door_text(door: Door) -> Text {
  match door {
    :flat(flat) => flat.name()
    :stairs(floor) => "stairs {floor}"
  }
}
