import ./evenings
import ./picture { Panel, Picture }
import ./slow_model

fn poster_of(lines: Str) -> Picture { picture.of_log("floors 6\n{lines}") }

const plums = "19:42 Ann: smells plums on 5\n19:43 Bo: smells plums on 4"
const soup = "19:00 Ann: lights 1A for soup\n19:01 Ann: opens 1A\n19:05 Bo: smells soup on 2"

test "the caption says where the extra kitchen is, and when its door opened" {
  expect poster_of(plums).lettering("caption") == [
    "There is another kitchen, between the fourth floor and the fifth. Its door must have opened by 19:41. On its stove: plums",
  ]
}

test "each of several kitchens has its own floor and time, even across midnight" {
  expect picture.of_log("""
    floors 6
    22:00 Ann: shuts stairs 3
    22:00 Ann: shuts stairs 6
    23:30 Bo: smells jam on 6
    00:00 Cy: smells jam on 2
    00:20 Di: smells jam on 4
    """)
      .lettering("caption")
    == [
      [
        "Here is one way it could have been. Each time depends on the others.",
        "There is another kitchen, between the first floor and the second.",
        "Its door must have opened by 23:59.",
        "On its stove: jam",
        "There is another kitchen, between the third floor and the fourth.",
        "Its door must have opened by 00:19.",
        "On its stove: jam",
        "There is another kitchen, between the sixth floor and the roof.",
        "Its door must have opened by 23:28.",
        "On its stove: jam",
      ].join(" "),
    ]
}

test "the caption's kitchens are the ones drawn, and its times are the latest that work" (
  seed: Int,
) {
  evening = evenings.of_each_kind(seed)
  drawn = Picture(evening)
  kitchens = drawn.kitchens_in_caption(evening.floors)
  expect kitchens.map(kitchen => kitchen.above).is_sorted()
  expect kitchens.map(kitchen => "{kitchen.above}½").sorted() == drawn.rooms_with("pulled_chair")
  expect drawn.lettering("caption")[0].starts_with("Here is one way") == (kitchens.size > 1)

  // A card only blames a kitchen whose smell gets there in time, by the caption's own account.
  notes = drawn.notes()
  for index, whiff in evenings.whiffs_in(evening) {
    if not notes[index].kitchen.ends_with("½") { continue }
    blamed = kitchens.filter(kitchen => "{kitchen.above}½" == notes[index].kitchen)
    expect slow_model.serves_all(evening, blamed, [(whiff.action.floor(), Int(whiff.minute))])
  }

  strays = slow_model.stray_whiffs(evening)
  for index in 0..kitchens.size {
    var later = copy kitchens
    later[index].opens += 1
    expect not slow_model.serves_all(evening, later, strays)
  }
}

test "the caption says when nothing needs explaining" {
  expect poster_of(soup).lettering("caption")[0].contains("Every whiff leads back to a known pan.")
  expect poster_of("").lettering("caption")[0].contains("Nobody smelled a thing.")
}

test "each event has its time and its sentence, and a whiff says where it came from" {
  expect poster_of(soup).lettering("event") == [
    "19:00 Ann lights the stove in 1A for soup",
    "19:01 Ann opens the door of 1A",
    "19:05 Bo smells soup on landing 2 from 1A, footprints 1–11"
      + " left the pan at 19:02 passed the door of 1A at 19:03",
  ]
}

test "the house shows who cooked, who smelled something and how the doors were left" {
  drawn = poster_of("{soup}\n19:06 Bo: shuts stairs 3\n19:07 Bo: opens 2B\n19:08 Bo: shuts 2B")
  expect drawn.count("stove") == 12 and drawn.count("pan") == 1
  expect drawn.count("neighbor") == 1
  expect drawn.count("open_door") == 1 and drawn.count("shut_door") == 11
  expect drawn.count("open_stair_door") == 4 and drawn.count("shut_stair_door") == 1
}

test "the extra kitchen is drawn, with one chair pulled out" {
  expect poster_of(plums).count("pulled_chair") == 1
  expect poster_of(plums).rooms_with("pulled_chair") == ["4½"]
  expect poster_of(soup).count("pulled_chair") == 0
}

test "a poster has an extra room exactly when smell from the flats misses a whiff" (seed: Int) {
  evening = evenings.busy_evening(seed)
  has_stray = evening.events.any(event => {
    event.action is :smells(floor, dish)
      and slow_model.freshest_from_flats(evening, floor, dish, event.minute) is none
  })

  drawn = Picture(evening)
  expect (drawn.count("pulled_chair") > 0) == has_stray
  expect drawn.count("pulled_chair")
    == drawn.lettering("caption")[0].count("Its door must have opened")
}

const quince_street: [u8] = embed "../examples/quince-street.log"

test "the example has its kitchen between the fourth floor and the fifth" {
  drawn = picture.of_log(quince_street.utf8_lossy())
  caption = drawn.lettering("caption")[0]
  expect caption.contains("between the fourth floor and the fifth.")
    and caption.contains("by 19:41.")
  expect drawn.panels("event").size == 18 and drawn.count("pulled_chair") == 1
}

test "the heading ends with the dish that's followed, as its first whiff spells it" {
  log = """
    house 3 Pigeon Court
    floors 2
    19:00 Ann: lights 1A for Stir Fry
    19:05 Bo: smells stir-fry on 1
    19:06 Bo: smells STIR FRY on 1
    """
  heading = "Someone Is Cooking Upstairs An evening at 3 Pigeon Court"
  expect picture.of_log(log).lettering("heading") == [heading]
  expect picture.of_dish("Stirfry!", log).lettering("heading")
    == ["{heading} On the trail of stir-fry"]
}

test "a long dish stays inside the heading" {
  long = each("W".repeat(200), "mm ".repeat(70), "王".repeat(90))
  drawn = picture.of_dish(long, "floors 2\n19:00 Bo: smells {long} on 2")
  drawn.panels("heading")[0].expect_legible()
}

test "a name can't become markup" {
  expect poster_of("19:00 <b>&: opens 1A").lettering("event")[0].contains("&lt;b&gt;&amp; opens")
}

test "a caption for several kitchens says that it's one way, and sets each kitchen apart" {
  drawn = picture.of_log("""
    floors 4
    18:00 Bo: smells toast on 3
    18:10 Ann: shuts stairs 3
    20:00 Cy: smells toast on 1
    20:00 Di: smells toast on 4
    """)
  sign = drawn.panels("caption")[0]
  expect sign.words()
    == [
      "Here is one way it could have been. Each time depends on the others.",
      "There is another kitchen, between the second floor and the third.",
      "Its door must have opened by 17:59.",
      "On its stove: toast",
      "There is another kitchen, between the third floor and the fourth.",
      "Its door must have opened by 19:59.",
      "On its stove: toast",
    ].join(" ")
  sign.expect_legible()

  // There's room for a whole line above each kitchen, and nowhere else.
  lines = sign.lines
  for index in 1..lines.size {
    gap = lines[index].extent().top - lines[index - 1].extent().bottom
    expect (gap >= 34) == lines[index].words.contains("There is another kitchen")
  }
}

test "long names, dishes and addresses stay inside their cards and plaques" {
  long = each("W".repeat(200), "mm ".repeat(70), "王".repeat(90))
  drawn = picture.of_log("house {long}\nfloors 2\n19:00 {long}: smells {long} on 2")
  for class in ["heading", "caption", "event"] { drawn.panels(class)[0].expect_legible() }
}

test "a long dish stays inside the card that hints at it" {
  long = each("W".repeat(200), "mm ".repeat(70), "王".repeat(90))
  drawn = poster_of("19:00 Ann: lights 1A for {long}jam\n19:01 Bo: smells jam on 2")
  expect drawn.panels("event")[1].words().ends_with("counts as another dish")
  drawn.panels("event")[1].expect_legible()
}

test "every event is on the poster once, inside a card that overlaps no other" (seed: Int) {
  var evening = evenings.busy_evening(seed)
  for index, edit event in evening.events { event.who = "Ann {"la ".repeat(index % 11)}{index}" }
  drawn = Picture(evening)
  cards = drawn.panels("event")
  expect cards.size == evening.events.size
  for index, card in cards {
    event = evening.events[index]
    expect card.words().starts_with("{house.clock_time(event.minute)} {wording.sentence(event)}")

    bottom = card.top + card.height
    expect bottom < drawn.height()
    for line in card.lines { expect card.top + line.size <= line.y < bottom }
    card.expect_legible()

    for later in cards[index + 1..] {
      expect later.left > card.left + card.width or later.top > bottom
    }
  }
}

// Returns the log's cards as someone reads them: in rows from the top, and each from the left.
fn rows_of(drawn: Picture) -> List<List<Panel>> {
  drawn.panels("event").sorted_by(card => (card.top, card.left)).group_by(card => card.top).values()
}

test "the example's cards read across in order of time" {
  rows = rows_of(picture.of_log(quince_street.utf8_lossy()))
  expect rows[..2].map(row => row.map(card => copy card.words()[..5]))
    == [["18:40", "18:52", "18:53"], ["18:55", "18:58", "19:01"]]
}

test "the cards run from left to right, and fill each row before the next" (seed: Int) {
  drawn = Picture(evenings.of_each_kind(seed))
  cards = drawn.panels("event")
  expect rows_of(drawn) == cards.chunks(3).map(row => copy row)
  for index, card in cards {
    expect card.left == cards[index % 3].left
    expect card.height == cards[index - index % 3].height
  }
}

// Returns the lines on the cards that begin with a number, apart from the events' own times.
fn numbered_lines(drawn: Picture) -> List<Text> {
  drawn.panels("event")
    .flat_map(card => card.lines[1..].map(line => line.words))
    .filter(line => line[0].is_digit())
}

test "a card keeps each floor, flat and time with the word before it" (seed: Int) {
  var evening = evenings.of_each_kind(seed)
  for index, edit event in evening.events { event.who = "An{"n".repeat(index % 23)}" }
  expect numbered_lines(Picture(evening))
    .all(line => line.cut(' ').0.contains("–") and line.has(' '))
}

test "a list of footprints that's wider than a card leaves no run alone on a line" {
  // Each floor's stairs are numbered before those below, so the last trail has a run for each.
  floors = each(8..16)
  var log = "floors {floors}\n19:00 Ann: lights 1A for jam\n19:00 Ann: opens 1A\n"
  for floor in reverse 2..floors {
    log.add("19:00 Cy: lights {floor}A for soup {floor}\n19:00 Cy: opens {floor}A\n")
  }

  for floor in reverse 2..floors { log.add("19:30 Bo: smells soup {floor} on {floor + 1}\n") }

  lines = numbered_lines(picture.of_log("{log}19:30 Bo: smells jam on {floors}"))
  expect not lines.is_empty() and lines.all(line => line.has(' '))
}
