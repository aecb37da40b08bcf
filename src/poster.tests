import ./evenings
import ./picture { Panel, Picture }
import ./slow_model

test "each event has its time and its sentence, and a whiff says where it came from" {
  expect picture.of_log(evenings.soup).lettering("event") == [
    "19:00 Ann lights the stove in 1A for soup",
    "19:01 Ann opens the door of 1A",
    "19:05 Bo smells soup on landing 2 from 1A, footprints 1–11"
      + " left the pan at 19:02 passed the door of 1A at 19:03",
  ]
}

test "the house shows who cooked, who smelled something and how the doors were left" {
  drawn = picture.of_log(
    "{evenings.soup}\n19:06 Bo: shuts stairs 3\n19:07 Bo: opens 2B\n19:08 Bo: shuts 2B"
  )
  expect drawn.count("stove") == 12 and drawn.count("pan") == 1
  expect drawn.count("neighbor") == 1
  expect drawn.count("open_door") == 1 and drawn.count("shut_door") == 11
  expect drawn.count("open_stair_door") == 4 and drawn.count("shut_stair_door") == 1
}

test "the extra kitchen is drawn, with one chair pulled out" {
  expect picture.of_log(evenings.plums).count("pulled_chair") == 1
  expect picture.of_log(evenings.plums).rooms_with("pulled_chair") == ["4½"]
  expect picture.of_log(evenings.soup).count("pulled_chair") == 0
}

test "a poster has an extra room exactly when smell from the flats misses a whiff" (seed: Int) {
  evening = evenings.busy_evening(seed)
  has_stray = evening.events.any(event => {
    event.action is :smells(floor, dish)
      and slow_model.freshest_from_flats(evening, floor, dish, event.minute) is none
  })

  drawn = Picture(evening)
  expect (drawn.count("pulled_chair") > 0) == has_stray
  expect drawn.count("pulled_chair")
    == drawn.lettering("caption")[0].count("Its door must have opened")
}

test "the example has its kitchen between the fourth floor and the fifth" {
  drawn = Picture(evenings.quince_street())
  caption = drawn.lettering("caption")[0]
  expect caption.contains("between the fourth floor and the fifth.")
    and caption.contains("by 19:41.")
  expect drawn.panels("event").size == 18 and drawn.count("pulled_chair") == 1
}

test "the heading ends with the dish that's followed, as its first whiff spells it" {
  log = """
    house 3 Pigeon Court
    floors 2
    19:00 Ann: lights 1A for Stir Fry
    19:05 Bo: smells stir-fry on 1
    19:06 Bo: smells STIR FRY on 1
    """
  heading = "Someone Is Cooking Upstairs An evening at 3 Pigeon Court"
  expect picture.of_log(log).lettering("heading") == [heading]
  expect picture.of_dish("Stirfry!", log).lettering("heading")
    == ["{heading} On the trail of stir-fry"]
}

test "a long dish stays inside the heading" {
  long = each("W".repeat(200), "mm ".repeat(70), "王".repeat(90))
  drawn = picture.of_dish(long, "floors 2\n19:00 Bo: smells {long} on 2")
  drawn.panels("heading")[0].expect_legible()
}

test "a name can't become markup" {
  expect picture.of_log("floors 6\n19:00 <b>&: opens 1A")
    .lettering("event")[0]
    .contains("&lt;b&gt;&amp; opens")
}

test "long names, dishes and addresses stay inside their cards and plaques" {
  long = each("W".repeat(200), "mm ".repeat(70), "王".repeat(90))
  drawn = picture.of_log("house {long}\nfloors 2\n19:00 {long}: smells {long} on 2")
  for class in ["heading", "caption", "event"] { drawn.panels(class)[0].expect_legible() }
}

test "a long dish stays inside the card that hints at it" {
  long = each("W".repeat(200), "mm ".repeat(70), "王".repeat(90))
  drawn = picture.of_log("floors 6\n19:00 Ann: lights 1A for {long}jam\n19:01 Bo: smells jam on 2")
  expect drawn.panels("event")[1].words().ends_with("counts as another dish")
  drawn.panels("event")[1].expect_legible()
}

test "every event is on the poster once, inside a card that overlaps no other" (seed: Int) {
  var evening = evenings.busy_evening(seed)
  for index, edit event in evening.events { event.who = "Ann {"la ".repeat(index % 11)}{index}" }
  drawn = Picture(evening)
  cards = drawn.panels("event")
  expect cards.size == evening.events.size
  for index, card in cards {
    event = evening.events[index]
    expect card.words().starts_with("{house.clock_time(event.minute)} {wording.sentence(event)}")

    bottom = card.top + card.height
    expect bottom < drawn.height()
    for line in card.lines { expect card.top + line.size <= line.y < bottom }
    card.expect_legible()

    for later in cards[index + 1..] {
      expect later.left > card.left + card.width or later.top > bottom
    }
  }
}

// Returns the log's cards as someone reads them: in rows from the top, and each from the left.
fn rows_of(drawn: Picture) -> List<List<Panel>> {
  drawn.panels("event").sorted_by(card => (card.top, card.left)).group_by(card => card.top).values()
}

test "the example's cards read across in order of time" {
  rows = rows_of(Picture(evenings.quince_street()))
  expect rows[..2].map(row => row.map(card => copy card.words()[..5]))
    == [["18:40", "18:52", "18:53"], ["18:55", "18:58", "19:01"]]
}

test "the cards run from left to right, and fill each row before the next" (seed: Int) {
  drawn = Picture(evenings.of_each_kind(seed))
  cards = drawn.panels("event")
  expect rows_of(drawn) == cards.chunks(3).map(row => copy row)
  for index, card in cards {
    expect card.left == cards[index % 3].left
    expect card.height == cards[index - index % 3].height
  }
}

// Returns the lines on the cards that begin with a number, apart from the events' own times.
fn numbered_lines(drawn: Picture) -> List<Text> {
  drawn.panels("event")
    .flat_map(card => card.lines[1..].map(line => line.words))
    .filter(line => line[0].is_digit())
}

test "a card keeps each floor, flat and time with the word before it" (seed: Int) {
  var evening = evenings.of_each_kind(seed)
  for index, edit event in evening.events { event.who = "An{"n".repeat(index % 23)}" }
  expect numbered_lines(Picture(evening))
    .all(line => line.cut(' ').0.contains("–") and line.has(' '))
}

test "a list of footprints that's wider than a card leaves no run alone on a line" {
  // Each floor's stairs are numbered before those below, so the last trail has a run for each.
  floors = each(8..16)
  var log = "floors {floors}\n19:00 Ann: lights 1A for jam\n19:00 Ann: opens 1A\n"
  for floor in reverse 2..floors {
    log.add("19:00 Cy: lights {floor}A for soup {floor}\n19:00 Cy: opens {floor}A\n")
  }

  for floor in reverse 2..floors { log.add("19:30 Bo: smells soup {floor} on {floor + 1}\n") }

  lines = numbered_lines(picture.of_log("{log}19:30 Bo: smells jam on {floors}"))
  expect not lines.is_empty() and lines.all(line => line.has(' '))
}
