import ./evenings
import ./findings { why }
import ./logbook
import ./picture
import ./slow_model

// Returns the flat that onions on this landing are traced to, at this minute past midnight.
fn culprit(lines: Str, floor: Floor, minute: Minute) -> Text? {
  timeline = Timeline(logbook.parse("floors 20\n{lines}"))
  trail = try trace_to_flat(timeline, Whiff { floor, minute, dish: Dish("onions") })
  :flat(flat) = trail.source else panic("only flats were searched")
  flat.name()
}

const frying = "00:00 Ann: lights 3A for onions\n00:10 Ann: opens 3A\n"

test "smell is on the landing as soon as the door opens" {
  expect culprit(frying, 3, 9) is none
  expect culprit(frying, 3, 10) == "3A"
}

test "smell climbs a floor in two minutes, and sinks one in four" {
  expect culprit(frying, 4, 11) is none
  expect culprit(frying, 4, 12) == "3A"
  expect culprit(frying, 2, 13) is none
  expect culprit(frying, 2, 14) == "3A"
}

test "nothing is smelled before its cooking starts" {
  log = "00:00 Ann: opens 3A\n00:10 Ann: lights 3A for onions"
  expect culprit(log, 3, each(9, 10)) is none
  expect culprit(log, 3, 11) == "3A"
}

test "a shut stair door holds the smell until it's opened" {
  log = "{frying}00:11 Bo: shuts stairs 4\n00:20 Bo: opens stairs 4"
  expect culprit(log, 4, 19) is none
  expect culprit(log, 4, 20) == "3A"
}

test "smell passes a stair door only in the minute that it's on that door's landing" {
  // The door of landing 3 is open for just this minute. The kitchens' doors open at 00:10.
  ajar = each(5..20)
  time = "00:{ajar.zero_pad(2)}"
  door = "{time} Bo: opens stairs 3\n{time} Bo: shuts stairs 3\n"

  // Each has the minute that its smell can be at the door, and how long it takes from there.
  (flat, floor, at_door, onward) =
    each(("3A", 2, 10, 4), ("3A", 1, 10, 8), ("4A", 2, 14, 4), ("2A", 3, 12, 0), ("1A", 4, 14, 2))
  airing = "00:10 Ann: opens {flat}\n"
  log = "00:00 Bo: shuts stairs 3\n00:00 Ann: lights {flat} for onions\n"
    + if ajar < 10 { door + airing } else { airing + door }
  for minute in 0..30 {
    expect (culprit(log, Floor(floor), minute) == flat)
      == (ajar >= at_door and minute >= ajar + onward)
  }
}

test "a stair door that's shut behind a sinking smell doesn't call for an extra kitchen" {
  drawn = picture.of_log("""
    floors 4
    19:00 Ann: lights 3A for onions
    19:00 Ann: opens 3A
    {each("19:02", "19:03")} Cy: shuts stairs 3
    19:10 Bo: smells onions on 2
    """)
  expect drawn.notes().map(note => note.kitchen) == ["3A"]
  expect drawn.rooms_with("pulled_chair").is_empty()
}

test "smell that waited behind a stair door takes four minutes to sink a floor" {
  drawn = picture.of_log("""
    floors 4
    18:00 Cy: shuts stairs 3
    19:00 Ann: lights 3A for onions
    19:00 Ann: opens 3A
    19:10 Cy: opens stairs 3
    19:11 Cy: shuts stairs 3
    19:13 Bo: smells onions on 2
    19:14 Di: smells onions on 2
    """)
  expect drawn.notes().map(note => note.kitchen) == ["1½", "3A"]
  expect drawn.kitchens_in_caption(4) == [ExtraKitchen { above: 1, opens: 19 * 60 + 12 }]
}

test "what got through a door stays there after it's shut" {
  expect culprit("{frying}00:13 Bo: shuts stairs 4", 5, 25) == "3A"
}

test "smell fades half an hour after it leaves the pan" {
  log = "{frying}00:11 Ann: turns off 3A"
  expect culprit(log, 3, 40) == "3A"
  expect culprit(log, 3, 41) is none
  expect culprit(frying, 17, 600) == "3A"
  expect culprit(frying, 18, 600) is none
}

test "the nearer of two kitchens gets the blame" {
  expect culprit("{frying}00:10 Bo: lights 5B for onions\n00:10 Bo: opens 5B", 6, 30) == "5B"
}

test "of flats whose smells are equally fresh, a card blames the lowest, and then A" {
  var log = "floors 4\n"
  for flat in ["4A", "1B", "1A"] {
    log.add("19:00 Ann: lights {flat} for soup\n19:00 Ann: opens {flat}\n")
  }

  // Two floors up takes as long as one floor down.
  expect picture.of_log("{log}19:20 Bo: smells soup on 3").notes()[0].kitchen == "1A"
}

test "the freshest smell gets the blame, then the lowest flat, and then A" {
  expect why("""
    floors 4
    19:00 Di: lights 4A for soup
    19:00 Di: opens 4A
    19:00 Cy: lights 1B for soup
    19:00 Cy: opens 1B
    19:00 Ann: lights 1A for soup
    19:00 Ann: opens 1A
    19:20 Bo: smells soup on 3
    19:21 Ed: smells soup on 4
    """)
    == """
      19:20 Bo smells soup on landing 3, from 1A
        left the pan at 19:15
        passed the door of 1A at 19:16

      19:21 Ed smells soup on landing 4, from 4A
        left the pan at 19:20
        passed the door of 4A at 19:21

      Every whiff leads back to a known pan.
      Tonight the house has no more kitchens than it should.

      """
}

test "tracing backward agrees with letting the smell spread forward" (seed: Int) {
  evening = evenings.busy_evening(seed)
  timeline = Timeline(evening)
  for event in evening.events {
    :smells(floor, dish) = event.action else continue
    trail = trace_to_flat(timeline, Whiff { floor, minute: event.minute, dish: Dish(dish) })
    expect trail?.cooked == slow_model.freshest_from_flats(evening, floor, dish, event.minute)
  }
}
