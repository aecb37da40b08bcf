import ./evenings
import ./logbook
import ./picture { Picture }
import ./smell { ExtraKitchen }

// Returns what's inside each group of this class. Such a group has none inside it.
fn groups(svg: Str, class: Str) -> List<Text> {
  svg.split_text("<g class=\"{class}\">").list()[1..].map(rest => copy rest.cut_text("</g>").0)
}

// Returns the lines of lettering in a piece of SVG, joined by spaces.
fn words_in(svg: Str) -> Text {
  svg.split_text("<text ")
    .list()[1..]
    .map(rest => copy (rest.cut('>').1 else "").cut('<').0)
    .join(" ")
}

fn number_in(svg: Str, attribute: Str) -> Int {
  rest = svg.cut_text(" {attribute}=\"").1 else panic("no {attribute}")
  rest.cut('"').0.to_int() else panic("{attribute} isn't a number")
}

fn poster_of(lines: Str) -> Text { draw(logbook.parse("floors 6\n{lines}")) }

const plums = "19:42 Ann: smells plums on 5\n19:43 Bo: smells plums on 4"
const soup = "19:00 Ann: lights 1A for soup\n19:01 Ann: opens 1A\n19:05 Bo: smells soup on 2"

test "the caption says where the extra kitchen is, and when its door opened" {
  expect groups(poster_of(plums), "caption").map(group => words_in(group)) == [
    "There is another kitchen, between the fourth floor and the fifth. Its door must have opened by 19:41. On its stove: plums",
  ]
}

test "each of several kitchens has its own floor and time, even across midnight" {
  expect picture.of_log("""
    floors 6
    22:00 Ann: shuts stairs 3
    22:00 Ann: shuts stairs 6
    23:30 Bo: smells jam on 6
    00:00 Cy: smells jam on 2
    00:20 Di: smells jam on 4
    """)
      .lettering("caption")
    == [
      [
        "Here is one way it could have been. Each time depends on the others.",
        "There is another kitchen, between the first floor and the second.",
        "Its door must have opened by 23:59.",
        "On its stove: jam",
        "There is another kitchen, between the third floor and the fourth.",
        "Its door must have opened by 00:19.",
        "On its stove: jam",
        "There is another kitchen, between the sixth floor and the roof.",
        "Its door must have opened by 23:28.",
        "On its stove: jam",
      ].join(" "),
    ]
}

// Reads the kitchens back out of a caption. Their times have to be before midnight.
fn kitchens_in_caption(drawn: Picture, floors: Int) -> List<ExtraKitchen> {
  var names =
    "first second third fourth fifth sixth seventh eighth ninth tenth eleventh twelfth".words()
      .list()
  names.extend(["thirteenth", "14th", "15th", "16th", "17th", "18th"])
  names.truncate(floors)
  names.push("roof")
  caption = drawn.lettering("caption")[0]
  caption.split_text("There is another kitchen, between the ").list()[1..].map(remark => {
    index = names.find(remark.cut(' ').0) else panic("no floor in: {remark}")
    time = remark.trim().strip_prefix(
      "{names[index]} floor and the {names[index + 1]}. Its door must have opened by "
    )
    [hour, minute] = (time else "").cut_text(". On its stove: ").0
        .split(':')
        .filter_map(digits => digits.to_int())
      else panic("can't read: {remark}")
    ExtraKitchen { above: index + 1, opens: 60 * hour + minute }
  })
}

test "the caption's kitchens are the ones drawn, and its times are the latest that work" (
  seed: Int,
) {
  evening = evenings.of_each_kind(seed)
  drawn = Picture(evening)
  kitchens = kitchens_in_caption(drawn, evening.floors)
  expect kitchens.map(kitchen => kitchen.above).is_sorted()
  expect kitchens.map(kitchen => "{kitchen.above}½").sorted() == drawn.rooms_with("pulled_chair")
  expect drawn.lettering("caption")[0].starts_with("Here is one way") == (kitchens.size > 1)

  // A card only blames a kitchen whose smell gets there in time, by the caption's own account.
  notes = drawn.notes()
  for index, whiff in evenings.whiffs_in(evening) {
    if not notes[index].kitchen.ends_with("½") { continue }
    blamed = kitchens.filter(kitchen => "{kitchen.above}½" == notes[index].kitchen)
    expect evenings.serves_all(evening, blamed, [(whiff.action.floor(), Int(whiff.minute))])
  }

  strays = evenings.stray_whiffs(evening)
  for index in 0..kitchens.size {
    var later = copy kitchens
    later[index].opens += 1
    expect not evenings.serves_all(evening, later, strays)
  }
}

test "the caption says when nothing needs explaining" {
  expect poster_of(soup).contains("Every whiff leads back to a known pan.")
  expect poster_of("").contains("Nobody smelled a thing.")
}

test "a capital letter or an invisible character doesn't call for an extra kitchen" {
  (cooked, smelled) = each(("İmam bayıldı", "imam bayıldı"), ("onions\u{200b}", "onions"))
  svg = poster_of(
    "19:00 Ann: lights 1A for {cooked}\n19:01 Ann: opens 1A\n19:05 Bo: smells {smelled} on 2"
  )
  expect count_of(svg, :pulled_chair) == 0
}

// Ann cooks the first of each pair with her door open, and Bo smells the second just outside.
fn cooked_and_smelled(pairs: [(Str, Str)]) -> Picture {
  var log = "floors 4\n"
  for (cooked, _) in pairs { log.add("19:00 Ann: lights 3A for {cooked}\n") }
  log.add("19:00 Ann: opens 3A\n")
  for (_, smelled) in pairs { log.add("19:10 Bo: smells {smelled} on 3\n") }
  picture.of_log(log)
}

test "spaces and punctuation don't call for an extra kitchen, and stay on the cards" {
  pairs = [
    ("shepherd’s pie", "shepherd's pie"),
    ("onions.", "Onions"),
    ("stir-fry", "stir fry"),
    ("meat balls", "“meatballs”"),
    ("???", "???"),
  ]
  drawn = cooked_and_smelled(pairs)
  expect drawn.notes().map(note => note.kitchen) == ["3A", "3A", "3A", "3A", "3A"]
  expect drawn.rooms_with("pulled_chair").is_empty()
  expect drawn.lettering("event")[0] == "19:00 Ann lights the stove in 3A for shepherd’s pie"
  expect drawn.lettering("event")[9].starts_with("19:10 Bo smells “meatballs” on landing 3")
}

test "letters, accents, digits, emoji and bare punctuation tell dishes apart" {
  drawn = cooked_and_smelled([
    ("onion", "onions"),
    ("pâté", "pate"),
    ("soup 1", "soup 2"),
    ("🧅 stew", "🐟 stew"),
    ("?", "!"),
  ])
  expect drawn.notes().map(note => note.kitchen) == ["2½", "2½", "2½", "2½", "2½"]
  expect kitchens_in_caption(drawn, 4) == [ExtraKitchen { above: 2, opens: 19 * 60 + 9 }]
}

test "a stair door that's shut behind a sinking smell doesn't call for an extra kitchen" {
  drawn = picture.of_log("""
    floors 4
    19:00 Ann: lights 3A for onions
    19:00 Ann: opens 3A
    {each("19:02", "19:03")} Cy: shuts stairs 3
    19:10 Bo: smells onions on 2
    """)
  expect drawn.notes().map(note => note.kitchen) == ["3A"]
  expect drawn.rooms_with("pulled_chair").is_empty()
}

test "smell that waited behind a stair door takes four minutes to sink a floor" {
  drawn = picture.of_log("""
    floors 4
    18:00 Cy: shuts stairs 3
    19:00 Ann: lights 3A for onions
    19:00 Ann: opens 3A
    19:10 Cy: opens stairs 3
    19:11 Cy: shuts stairs 3
    19:13 Bo: smells onions on 2
    19:14 Di: smells onions on 2
    """)
  expect drawn.notes().map(note => note.kitchen) == ["1½", "3A"]
  expect kitchens_in_caption(drawn, 4) == [ExtraKitchen { above: 1, opens: 19 * 60 + 12 }]
}

test "each event has its time and its sentence, and a whiff says where it came from" {
  expect groups(poster_of(soup), "event").map(group => words_in(group)) == [
    "19:00 Ann lights the stove in 1A for soup",
    "19:01 Ann opens the door of 1A",
    "19:05 Bo smells soup on landing 2 from 1A, footprints 1–11"
      + " left the pan at 19:02 passed the door of 1A at 19:03",
  ]
}

fn count_of(svg: Str, prop: props.Prop) -> Int { svg.count("href='#{prop.name}'") }

test "the house shows who cooked, who smelled something and how the doors were left" {
  svg = poster_of("{soup}\n19:06 Bo: shuts stairs 3\n19:07 Bo: opens 2B\n19:08 Bo: shuts 2B")
  expect count_of(svg, :stove) == 12 and count_of(svg, :pan) == 1
  expect count_of(svg, :neighbor) == 1
  expect count_of(svg, :open_door) == 1 and count_of(svg, :shut_door) == 11
  expect count_of(svg, :open_stair_door) == 4 and count_of(svg, :shut_stair_door) == 1
}

test "the extra kitchen is drawn, with one chair pulled out" {
  expect count_of(poster_of(plums), :pulled_chair) == 1 and poster_of(plums).contains(">4½</text>")
  expect count_of(poster_of(soup), :pulled_chair) == 0
}

test "a poster has an extra room exactly when smell from the flats misses a whiff" (seed: Int) {
  evening = evenings.busy_evening(seed)
  has_stray = evening.events.any(event => {
    event.action is :smells(floor, dish)
      and evenings.freshest_from_flats(evening, floor, dish, event.minute) is none
  })

  svg = draw(evening)
  expect (count_of(svg, :pulled_chair) > 0) == has_stray
  expect count_of(svg, :pulled_chair) == svg.count("Its door must have opened")
}

const quince_street: [u8] = embed "../examples/quince-street.log"

test "the example has its kitchen between the fourth floor and the fifth" {
  svg = draw(logbook.parse(quince_street.utf8_lossy()))
  expect svg.contains("between the fourth floor and the fifth.") and svg.contains("by 19:41.")
  expect groups(svg, "event").size == 18 and count_of(svg, :pulled_chair) == 1
}

test "the heading ends with the dish that's followed, as its first whiff spells it" {
  log = """
    house 3 Pigeon Court
    floors 2
    19:00 Ann: lights 1A for Stir Fry
    19:05 Bo: smells stir-fry on 1
    19:06 Bo: smells STIR FRY on 1
    """
  heading = "Someone Is Cooking Upstairs An evening at 3 Pigeon Court"
  expect picture.of_log(log).lettering("heading") == [heading]
  expect picture.of_dish("Stirfry!", log).lettering("heading")
    == ["{heading} On the trail of stir-fry"]
}

test "a long dish stays inside the heading" {
  long = each("W".repeat(200), "mm ".repeat(70), "王".repeat(90))
  svg = picture.of_dish(long, "floors 2\n19:00 Bo: smells {long} on 2").svg
  expect_legible(groups(svg, "heading")[0])
}

test "a name can't become markup" {
  expect poster_of("19:00 <b>&: opens 1A").contains("&lt;b&gt;&amp; opens")
}

// The space that a line of lettering takes, by its estimated width.
data Extent { left: F64, right: F64, top: Int, bottom: Int }

fn extent_of(line: Str) -> Extent {
  (x, y, size) = (F64(number_in(line, "x")), number_in(line, "y"), number_in(line, "font-size"))
  width = Style { size }.width_of((line.cut('>').1 else "").cut('<').0)
  left = if line.contains(`text-anchor="middle"`) { x - width / 2.0 } else { x }
  Extent { left, right: left + width, top: y - size, bottom: y }
}

// Expects a card's or a plaque's lettering to be big enough, inside it, and clear of itself.
fn expect_legible(card: Str) {
  (left, top) = (number_in(card, "x"), number_in(card, "y"))
  extents = card.split_text("<text").list()[1..].map(extent_of)
  for index, extent in extents {
    expect extent.bottom - extent.top >= 16
    expect F64(left) < extent.left and extent.right < F64(left + number_in(card, "width"))
    expect top <= extent.top and extent.bottom < top + number_in(card, "height")
    for earlier in extents[..index] {
      expect earlier.right < extent.left or earlier.bottom < extent.top
    }
  }
}

test "a caption for several kitchens says that it's one way, and sets each kitchen apart" {
  svg = draw(logbook.parse("""
    floors 4
    18:00 Bo: smells toast on 3
    18:10 Ann: shuts stairs 3
    20:00 Cy: smells toast on 1
    20:00 Di: smells toast on 4
    """))
  caption = groups(svg, "caption")[0]
  expect words_in(caption)
    == [
      "Here is one way it could have been. Each time depends on the others.",
      "There is another kitchen, between the second floor and the third.",
      "Its door must have opened by 17:59.",
      "On its stove: toast",
      "There is another kitchen, between the third floor and the fourth.",
      "Its door must have opened by 19:59.",
      "On its stove: toast",
    ].join(" ")
  expect_legible(caption)

  // There's room for a whole line above each kitchen, and nowhere else.
  lines = caption.split_text("<text").list()[1..]
  for index in 1..lines.size {
    gap = extent_of(lines[index]).top - extent_of(lines[index - 1]).bottom
    expect (gap >= 34) == lines[index].contains("There is another kitchen")
  }
}

test "long names, dishes and addresses stay inside their cards and plaques" {
  long = each("W".repeat(200), "mm ".repeat(70), "王".repeat(90))
  svg = draw(logbook.parse("house {long}\nfloors 2\n19:00 {long}: smells {long} on 2"))
  for class in ["heading", "caption", "event"] { expect_legible(groups(svg, class)[0]) }
}

test "a long dish stays inside the card that hints at it" {
  long = each("W".repeat(200), "mm ".repeat(70), "王".repeat(90))
  svg = poster_of("19:00 Ann: lights 1A for {long}jam\n19:01 Bo: smells jam on 2")
  expect words_in(groups(svg, "event")[1]).ends_with("counts as another dish")
  expect_legible(groups(svg, "event")[1])
}

test "every event is on the poster once, inside a card that overlaps no other" (seed: Int) {
  var evening = evenings.busy_evening(seed)
  for index, edit event in evening.events { event.who = "Ann {"la ".repeat(index % 11)}{index}" }
  svg = draw(evening)
  cards = groups(svg, "event")
  expect cards.size == evening.events.size
  for index, card in cards {
    event = evening.events[index]
    expect words_in(card).starts_with("{house.clock_time(event.minute)} {wording.sentence(event)}")

    (x, top) = (number_in(card, "x"), number_in(card, "y"))
    bottom = top + number_in(card, "height")
    expect bottom < number_in(svg, "height")
    for line in card.split_text("<text").list()[1..] {
      expect top + number_in(line, "font-size") <= number_in(line, "y") < bottom
    }

    expect_legible(card)

    for later in cards[index + 1..] {
      expect number_in(later, "x") > x + number_in(card, "width") or number_in(later, "y") > bottom
    }
  }
}

// Returns the log's cards as someone reads them: in rows from the top, and each from the left.
fn rows_of(svg: Str) -> List<List<Text>> {
  groups(svg, "event")
    .sorted_by(card => (number_in(card, "y"), number_in(card, "x")))
    .group_by(card => number_in(card, "y"))
    .values()
}

test "the example's cards read across in order of time" {
  rows = rows_of(draw(logbook.parse(quince_street.utf8_lossy())))
  expect rows[..2].map(row => row.map(card => copy words_in(card)[..5]))
    == [["18:40", "18:52", "18:53"], ["18:55", "18:58", "19:01"]]
}

test "the cards run from left to right, and fill each row before the next" (seed: Int) {
  svg = draw(evenings.of_each_kind(seed))
  cards = groups(svg, "event")
  expect rows_of(svg) == cards.chunks(3).map(row => copy row)
  for index, card in cards {
    expect number_in(card, "x") == number_in(cards[index % 3], "x")
    expect number_in(card, "height") == number_in(cards[index - index % 3], "height")
  }
}

// Returns the lines on the cards that begin with a number, apart from the events' own times.
fn numbered_lines(svg: Str) -> List<Text> {
  groups(svg, "event")
    .flat_map(card => card.split_text("<text ").list()[2..].map(line => words_in("<text {line}")))
    .filter(line => line[0].is_digit())
}

test "a card keeps each floor, flat and time with the word before it" (seed: Int) {
  var evening = evenings.of_each_kind(seed)
  for index, edit event in evening.events { event.who = "An{"n".repeat(index % 23)}" }
  expect numbered_lines(draw(evening)).all(line => line.cut(' ').0.contains("–") and line.has(' '))
}

test "a list of footprints that's wider than a card leaves no run alone on a line" {
  // Each floor's stairs are numbered before those below, so the last trail has a run for each.
  floors = each(8..16)
  var log = "floors {floors}\n19:00 Ann: lights 1A for jam\n19:00 Ann: opens 1A\n"
  for floor in reverse 2..floors {
    log.add("19:00 Cy: lights {floor}A for soup {floor}\n19:00 Cy: opens {floor}A\n")
  }

  for floor in reverse 2..floors { log.add("19:30 Bo: smells soup {floor} on {floor + 1}\n") }

  lines = numbered_lines(draw(logbook.parse("{log}19:30 Bo: smells jam on {floors}")))
  expect not lines.is_empty() and lines.all(line => line.has(' '))
}
