import ./evenings
import ./findings
import ./focus { Focus }
import ./house { Evening }
import ./logbook
import ./picture { Picture }
import ./plan { Point }
import ./slow_model

test "each kind of event has its own sentence, and each whiff its own note" {
  drawn = picture.of_log("""
    floors 3
    23:50 Ann: lights 1B for soup
    23:50 Ann: opens 1B
    23:51 Bo: shuts stairs 3
    23:55 Cy: smells soup on 2
    23:56 Di: smells soup on 3
    23:57 Ann: smells soup on 1
    23:58 Ann: turns off 1B
    23:59 Ann: shuts 1B
    00:01 Bo: opens stairs 3
    """)
  expect drawn.lettering("event") == [
    "23:50 Ann lights the stove in 1B for soup",
    "23:50 Ann opens the door of 1B",
    "23:51 Bo shuts the stair door to 3",
    "23:55 Cy smells soup on landing 2 from 1B, footprints 1–14"
      + " left the pan at 23:52 passed the door of 1B at 23:53",
    "23:56 Di smells soup on landing 3 from 3½, footprints 15–21"
      + " left the pan at 23:53 passed the door of 3½ at 23:54"
      + " not from 1B: held back by the stair door to 3",
    "23:57 Ann smells soup on landing 1 from 1B, footprints 1–6"
      + " left the pan at 23:56 passed the door of 1B at 23:57",
    "23:58 Ann turns off the stove in 1B",
    "23:59 Ann shuts the door of 1B",
    "00:01 Bo opens the stair door to 3",
  ]
}

test "each whiff's card names the flat that's to blame, or else an extra kitchen" (seed: Int) {
  evening = evenings.of_each_kind(seed)
  notes = Picture(evening).notes()
  whiffs = evenings.whiffs_in(evening)
  expect notes.size == whiffs.size
  for index, whiff in whiffs {
    :smells(floor, dish) = whiff.action else never
    expect notes[index].landing == floor
    if slow_model.culprit(evening, floor, dish, whiff.minute) is some(flat) {
      expect notes[index].kitchen == flat.name()
    } else {
      expect notes[index].kitchen.ends_with("½")
    }
  }
}

// Expects the poster to say what --why does, up to three reasons and hints for each whiff.
fn expect_agreement(evening: Evening, focus: Focus = :every_dish) {
  drawn = Picture(evening, focus)
  parts = findings.write(evening, focus).split_text("\n\n").list()
  expect drawn.lettering("caption") == [parts[parts.size - 1].trim().replace("\n", " ")]

  notes = drawn.notes()
  expect notes.size == parts.size - 1
  for index, note in notes {
    lines = parts[index].lines().map(line => copy line.trim())
    expect lines[0].ends_with(" on landing {note.landing}, from {note.kitchen}")

    room = 3 + lines.count(line => line.starts_with("left ") or line.starts_with("passed "))
    var shown = copy lines[1..].first_items(room)
    if lines.size - 1 > room { shown.push("and {lines.size - 1 - room} more") }
    expect note.findings == shown.join(" ")
  }
}

test "the cards and the caption say what --why does" (seed: Int) {
  expect_agreement(evenings.of_each_kind(seed))
}

test "they agree when one dish is followed, too" (seed: Int) {
  (evening, _, focus) = evenings.following_a_dish(seed) else return
  expect_agreement(evening, focus)
}

test "an untraced whiff's card has just its time and its sentence" (seed: Int) {
  (evening, dish, focus) = evenings.following_a_dish(seed) else return
  cards = Picture(evening, focus).lettering("event")
  expect cards.size == evening.events.size
  for index, event in evening.events {
    bare = "{house.clock_time(event.minute)} {wording.sentence(event)}"
    if event.action is :smells(_, name) and name == dish {
      expect cards[index].starts_with("{bare} from ")
    } else {
      expect cards[index] == bare
    }
  }
}

test "a card shows three reasons and hints, and counts the rest" {
  (cooks, lookalikes) = (each(0..6), each(0..6))
  var log = "floors 5\n"
  for floor in 1..=cooks { log.add("19:00 Ann: lights {floor}A for soup\n") }
  for floor in 1..=lookalikes { log.add("19:00 Cy: lights {floor}B for pea soup\n") }
  evening = logbook.parse("{log}19:10 Bo: smells soup on 1")
  expect_agreement(evening)

  // Having no cook is itself a reason.
  left_out = max(cooks, 1) + lookalikes - 3
  expect Picture(evening).notes()[0].findings.ends_with(" and {left_out} more") == (left_out > 0)
}

// No stride is as long as a flight of stairs, and no stretch would be shorter the other way round.
fn is_in_walking_order(walk: [Point]) -> Bool {
  every first in 1..walk.size {
    walk[first - 1].distance_to(walk[first]) < 200.0 and every last in first + 1..walk.size - 1 {
      (before, after) = (walk[first - 1], walk[last + 1])
      before.distance_to(walk[first]) + walk[last].distance_to(after)
        < before.distance_to(walk[last]) + walk[first].distance_to(after)
    }
  }
}

fn expect_footprints_as_noted(drawn: Picture) {
  var cited = Set<Int>()
  for note in drawn.notes() {
    cited.extend(note.footprints)
    steps = note.footprints.map(
      number => drawn.footprints.get(number) else panic("no footprint {number}")
    )
    expect drawn.room_at(steps[0]) == note.kitchen

    // Footprints that climb to a landing stop at its door, so the nose ends the walk.
    walk = steps + [drawn.nose_on(note.landing).moved(0, -14)]
    var rooms = walk.filter_map(step => drawn.room_at(step))
    rooms.dedup()

    // An A flat's door is beside the stair door, so the way down needn't touch its own landing.
    home = picture.floor_of(note.kitchen)
    if note.kitchen.ends_with("A") and note.landing < home and not rooms.has("landing {home}") {
      rooms.insert(1, "landing {home}")
    }

    expect rooms == note.rooms()
    expect is_in_walking_order(walk)
  }

  expect cited == Set.of(drawn.footprints.keys())
}

test "a card's footprints lead from its kitchen to its landing, and none is left over" (seed: Int) {
  expect_footprints_as_noted(Picture(evenings.of_each_kind(seed)))
}

test "only the dish that's followed has footprints, and they're numbered from 1" (seed: Int) {
  (evening, _, focus) = evenings.following_a_dish(seed) else return
  drawn = Picture(evening, focus)
  expect_footprints_as_noted(drawn)
  expect drawn.notes()[0].footprints[0] == 1
  expect drawn.footprints.keys() == List.filled_by(drawn.footprints.size, before => before + 1)
}
