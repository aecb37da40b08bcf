import ./evenings
import ./findings
import ./focus { Focus }
import ./house { Evening }
import ./logbook
import ./picture { Panel, Picture }
import ./slow_model

test "each event has its time and its sentence, and a whiff says where it came from" {
  expect picture.of_log(evenings.soup).lettering("event") == [
    "19:00 Ann lights the stove in 1A for soup",
    "19:01 Ann opens the door of 1A",
    "19:05 Bo smells soup on landing 2 from 1A, footprints 1–11"
      + " left the pan at 19:02 passed the door of 1A at 19:03",
  ]
}

test "each kind of event has its own sentence, and each whiff its own note" {
  drawn = picture.of_log("""
    floors 3
    23:50 Ann: lights 1B for soup
    23:50 Ann: opens 1B
    23:51 Bo: shuts stairs 3
    23:55 Cy: smells soup on 2
    23:56 Di: smells soup on 3
    23:57 Ann: smells soup on 1
    23:58 Ann: turns off 1B
    23:59 Ann: shuts 1B
    00:01 Bo: opens stairs 3
    """)
  expect drawn.lettering("event") == [
    "23:50 Ann lights the stove in 1B for soup",
    "23:50 Ann opens the door of 1B",
    "23:51 Bo shuts the stair door to 3",
    "23:55 Cy smells soup on landing 2 from 1B, footprints 1–14"
      + " left the pan at 23:52 passed the door of 1B at 23:53",
    "23:56 Di smells soup on landing 3 from 3½, footprints 15–21"
      + " left the pan at 23:53 passed the door of 3½ at 23:54"
      + " not from 1B: held back by the stair door to 3",
    "23:57 Ann smells soup on landing 1 from 1B, footprints 1–6"
      + " left the pan at 23:56 passed the door of 1B at 23:57",
    "23:58 Ann turns off the stove in 1B",
    "23:59 Ann shuts the door of 1B",
    "00:01 Bo opens the stair door to 3",
  ]
}

test "each whiff's card names the flat that's to blame, or else an extra kitchen" (seed: Int) {
  evening = evenings.of_each_kind(seed)
  notes = Picture(evening).notes()
  whiffs = evenings.whiffs_in(evening)
  expect notes.size == whiffs.size
  for index, whiff in whiffs {
    :smells(floor, dish) = whiff.action else never
    expect notes[index].landing == floor
    if slow_model.culprit(evening, floor, dish, whiff.minute) is some(flat) {
      expect notes[index].kitchen == flat.name()
    } else {
      expect notes[index].kitchen.ends_with("½")
    }
  }
}

// Expects the poster to say what --why does, up to three reasons and hints for each whiff.
fn expect_agreement(evening: Evening, focus: Focus = :every_dish) {
  drawn = Picture(evening, focus)
  parts = findings.write(evening, focus).split_text("\n\n").list()
  expect drawn.lettering("caption") == [parts[parts.size - 1].trim().replace("\n", " ")]

  notes = drawn.notes()
  expect notes.size == parts.size - 1
  for index, note in notes {
    lines = parts[index].lines().map(line => copy line.trim())
    expect lines[0].ends_with(" on landing {note.landing}, from {note.kitchen}")

    room = 3 + lines.count(line => line.starts_with("left ") or line.starts_with("passed "))
    var shown = copy lines[1..].first_items(room)
    if lines.size - 1 > room { shown.push("and {lines.size - 1 - room} more") }
    expect note.findings == shown.join(" ")
  }
}

test "the cards and the caption say what --why does" (seed: Int) {
  expect_agreement(evenings.of_each_kind(seed))
}

test "they agree when one dish is followed, too" (seed: Int) {
  (evening, _, focus) = evenings.following_a_dish(seed) else return
  expect_agreement(evening, focus)
}

test "an untraced whiff's card has just its time and its sentence" (seed: Int) {
  (evening, dish, focus) = evenings.following_a_dish(seed) else return
  cards = Picture(evening, focus).lettering("event")
  expect cards.size == evening.events.size
  for index, event in evening.events {
    bare = "{house.clock_time(event.minute)} {wording.sentence(event)}"
    if event.action is :smells(_, name) and name == dish {
      expect cards[index].starts_with("{bare} from ")
    } else {
      expect cards[index] == bare
    }
  }
}

test "a card shows three reasons and hints, and counts the rest" {
  (cooks, lookalikes) = (each(0..6), each(0..6))
  var log = "floors 5\n"
  for floor in 1..=cooks { log.add("19:00 Ann: lights {floor}A for soup\n") }
  for floor in 1..=lookalikes { log.add("19:00 Cy: lights {floor}B for pea soup\n") }
  evening = logbook.parse("{log}19:10 Bo: smells soup on 1")
  expect_agreement(evening)

  // Having no cook is itself a reason.
  left_out = max(cooks, 1) + lookalikes - 3
  expect Picture(evening).notes()[0].findings.ends_with(" and {left_out} more") == (left_out > 0)
}

test "a long dish stays inside the card that hints at it" {
  long = each("W".repeat(200), "mm ".repeat(70), "王".repeat(90))
  drawn = picture.of_log("floors 6\n19:00 Ann: lights 1A for {long}jam\n19:01 Bo: smells jam on 2")
  expect drawn.panels("event")[1].words().ends_with("counts as another dish")
  drawn.panels("event")[1].expect_legible()
}

test "every event is on the poster once, inside a card that overlaps no other" (seed: Int) {
  var evening = evenings.busy_evening(seed)
  for index, edit event in evening.events { event.who = "Ann {"la ".repeat(index % 11)}{index}" }
  drawn = Picture(evening)
  cards = drawn.panels("event")
  expect cards.size == evening.events.size
  for index, card in cards {
    event = evening.events[index]
    expect card.words().starts_with("{house.clock_time(event.minute)} {wording.sentence(event)}")

    bottom = card.top + card.height
    expect bottom < drawn.height()
    for line in card.lines { expect card.top + line.size <= line.y < bottom }
    card.expect_legible()

    for later in cards[index + 1..] {
      expect later.left > card.left + card.width or later.top > bottom
    }
  }
}

// Returns the log's cards as someone reads them: in rows from the top, and each from the left.
fn rows_of(drawn: Picture) -> List<List<Panel>> {
  drawn.panels("event").sorted_by(card => (card.top, card.left)).group_by(card => card.top).values()
}

test "the example's cards read across in order of time" {
  rows = rows_of(Picture(evenings.quince_street()))
  expect rows[..2].map(row => row.map(card => copy card.words()[..5]))
    == [["18:40", "18:52", "18:53"], ["18:55", "18:58", "19:01"]]
}

test "the cards run from left to right, and fill each row before the next" (seed: Int) {
  drawn = Picture(evenings.of_each_kind(seed))
  cards = drawn.panels("event")
  expect rows_of(drawn) == cards.chunks(3).map(row => copy row)
  for index, card in cards {
    expect card.left == cards[index % 3].left
    expect card.height == cards[index - index % 3].height
  }
}

// Returns the lines on the cards that begin with a number, apart from the events' own times.
fn numbered_lines(drawn: Picture) -> List<Text> {
  drawn.panels("event")
    .flat_map(card => card.lines[1..].map(line => line.words))
    .filter(line => line[0].is_digit())
}

test "a card keeps each floor, flat and time with the word before it" (seed: Int) {
  var evening = evenings.of_each_kind(seed)
  for index, edit event in evening.events { event.who = "An{"n".repeat(index % 23)}" }
  expect numbered_lines(Picture(evening))
    .all(line => line.cut(' ').0.contains("–") and line.has(' '))
}

test "a list of footprints that's wider than a card leaves no run alone on a line" {
  // Each floor's stairs are numbered before those below, so the last trail has a run for each.
  floors = each(8..16)
  var log = "floors {floors}\n19:00 Ann: lights 1A for jam\n19:00 Ann: opens 1A\n"
  for floor in reverse 2..floors {
    log.add("19:00 Cy: lights {floor}A for soup {floor}\n19:00 Cy: opens {floor}A\n")
  }

  for floor in reverse 2..floors { log.add("19:30 Bo: smells soup {floor} on {floor + 1}\n") }

  lines = numbered_lines(picture.of_log("{log}19:30 Bo: smells jam on {floors}"))
  expect not lines.is_empty() and lines.all(line => line.has(' '))
}
