import server/scenarios { CommandResult }
import ./command
import ./evenings
import ./house { Flat, Floor }
import ./logbook
import ./picture
import ./slow_model

pub fn why(log: Str) -> Text { write(logbook.parse(log)) }

// Returns the lines of each whiff's block, without their indentation.
pub fn blocks_in(text: Str) -> List<List<Text>> {
  parts = text.split_text("\n\n").list()
  parts[..parts.size - 1].map(block => block.lines().map(line => copy line.trim_prefix("  ")))
}

test "the times follow the freshest smell, past each stair door that's ever shut" {
  expect why("""
    floors 5
    23:40 Ann: lights 3A for onions
    23:45 Ann: opens 3A
    23:50 Ann: turns off 3A
    23:55 Ann: shuts 3A
    23:58 Cy: shuts stairs 3
    00:01 Cy: shuts stairs 5
    00:10 Bo: smells Onions! on 1
    00:19 Di: smells onions on 5
    00:30 Cy: shuts stairs 2
    """)
    == """
      00:10 Bo smells Onions! on landing 1, from 3A
        left the pan at 23:49
        passed the door of 3A at 23:54
        passed the stair door to 3 at 23:57
        passed the stair door to 2 at 00:06

      00:19 Di smells onions on landing 5, from 3A
        left the pan at 23:49
        passed the door of 3A at 23:54
        passed the stair door to 5 at 00:00

      Every whiff leads back to a known pan.
      Tonight the house has no more kitchens than it should.

      """
}

test "a whiff from an extra kitchen has a reason for each flat, the nearest first" {
  expect why("""
    floors 5
    18:00 Ed: lights 4B for onions
    18:00 Ed: opens 4B
    18:30 Cy: shuts stairs 2
    18:40 Ed: turns off 4B
    18:45 Ann: lights 1A for onions
    18:45 Ann: opens 1A
    18:50 Flo: lights 4A for onions
    19:08 Gus: lights 2B for onions
    19:08 Gus: opens 2B
    19:10 Bo: smells onions on 3
    19:11 Di: smells onions on 3
    19:30 Hal: lights 3B for onions
    """)
    == """
      19:10 Bo smells onions on landing 3, from 2½
        left the pan at 19:08
        passed the door of 2½ at 19:09
        not from 3B: it was lit too late
        not from 2B: it was lit too late
        not from 4A: held back by the door of 4A
        not from 4B: its smell had faded
        not from 1A: held back by the stair door to 2

      19:11 Di smells onions on landing 3, from 2B
        left the pan at 19:08
        passed the door of 2B at 19:09

      There is another kitchen, between the second floor and the third.
      Its door must have opened by 19:09.
      On its stove: onions

      """
}

test "the first door that rules a flat out is named" {
  expect why("""
    floors 4
    18:00 Cy: shuts stairs 2
    18:00 Cy: shuts stairs 4
    19:00 Ann: lights 1A for soup
    19:00 Ann: opens 1A
    19:00 Ed: lights 1B for soup
    19:10 Cy: shuts stairs 3
    19:12 Cy: opens stairs 2
    19:15 Ed: opens 1B
    19:20 Bo: smells soup on 4
    """)
    == """
      19:20 Bo smells soup on landing 4, from 4½
        left the pan at 19:17
        passed the door of 4½ at 19:18
        not from 1A: held back by the stair door to 3
        not from 1B: held back by the door of 1B

      There is another kitchen, between the fourth floor and the roof.
      Its door must have opened by 19:18.
      On its stove: soup

      """
}

test "a flat may be too far away, and a dish may be lit again" {
  expect why("""
    floors 9
    17:00 Ed: lights 2A for fish
    17:00 Ed: opens 2A
    17:00 Flo: lights 2B for fish
    17:10 Ed: turns off 2A
    17:10 Flo: turns off 2B
    18:00 Ann: lights 9A for fish
    18:00 Ann: opens 9A
    18:00 Gus: lights 8B for fish
    18:58 Ed: lights 2A for fish
    19:00 Bo: smells fish on 1
    19:01 Flo: lights 2B for fish
    """)
    == """
      19:00 Bo smells fish on landing 1, from 1½
        left the pan at 18:57
        passed the door of 1½ at 18:58
        not from 2A: it was lit too late
        not from 2B: its smell had faded
        not from 8B: held back by the door of 8B
        not from 9A: it is too far away

      There is another kitchen, between the first floor and the second.
      Its door must have opened by 18:58.
      On its stove: fish

      """
}

test "each of several extra kitchens has its own whiffs and its own stove" {
  expect why("""
    floors 4
    18:00 Bo: smells toast on 3
    18:10 Ann: shuts stairs 3
    20:00 Cy: smells toast on 1
    20:00 Di: smells toast on 4
    20:05 Ann: opens stairs 3
    20:20 Di: smells jam on 4
    """)
    == """
      18:00 Bo smells toast on landing 3, from 2½
        left the pan at 17:58
        passed the door of 2½ at 17:59
        passed the stair door to 3 at 18:00
        no flat cooks this dish

      20:00 Cy smells toast on landing 1, from 2½
        left the pan at 19:53
        passed the door of 2½ at 19:54
        no flat cooks this dish

      20:00 Di smells toast on landing 4, from 3½
        left the pan at 19:58
        passed the door of 3½ at 19:59
        no flat cooks this dish

      20:20 Di smells jam on landing 4, from 3½
        left the pan at 20:18
        passed the door of 3½ at 20:19
        no flat cooks this dish

      Here is one way it could have been. Each time depends on the others.
      There is another kitchen, between the second floor and the third.
      Its door must have opened by 17:59.
      On its stove: toast
      There is another kitchen, between the third floor and the fourth.
      Its door must have opened by 19:59.
      On its stove: toast, jam

      """
}

test "hints name the dishes that are nearly the whiff's, once each and in the order lit" {
  expect why("""
    floors 3
    19:00 Ann: lights 2A for fried onions
    19:00 Ann: opens 2A
    19:01 Ed: lights 1B for Onion
    19:02 Ann: lights 2A for Fried-Onions
    19:10 Bo: smells plum jam on 2
    19:11 Bo: smells onions on 2
    19:12 Di: smells Plum-Jam on 2
    19:13 Di: smells fried onions on 2
    """)
    == """
      19:10 Bo smells plum jam on landing 2, from 1½
        left the pan at 19:08
        passed the door of 1½ at 19:09
        no flat cooks this dish

      19:11 Bo smells onions on landing 2, from 1½
        left the pan at 19:09
        passed the door of 1½ at 19:10
        no flat cooks this dish
        2A cooks fried onions, which counts as another dish
        1B cooks Onion, which counts as another dish

      19:12 Di smells Plum-Jam on landing 2, from 1½
        left the pan at 19:10
        passed the door of 1½ at 19:11
        no flat cooks this dish

      19:13 Di smells fried onions on landing 2, from 2A
        left the pan at 19:12
        passed the door of 2A at 19:13

      There is another kitchen, between the first floor and the second.
      Its door must have opened by 19:09.
      On its stove: plum jam, onions

      """
}

test "hints follow the reasons, and each flat has its own spelling, even if it's lit later" {
  expect blocks_in(why("""
    floors 3
    19:00 Ann: lights 3B for Pea Soup
    19:00 Cy: lights 1A for soup
    19:10 Bo: smells soup on 2
    19:20 Cy: lights 1A for pea-soup
    19:21 Ann: lights 3B for soups
    """))[0][3..]
    == [
      "not from 1A: held back by the door of 1A",
      "3B cooks Pea Soup, which counts as another dish",
      "1A cooks pea-soup, which counts as another dish",
      "3B cooks soups, which counts as another dish",
    ]
}

test "with no whiffs, there's only the caption" {
  expect why("floors 1\n19:00 Ann: lights 1A for toast\n")
    == "Nobody smelled a thing.\nTonight the house has no more kitchens than it should.\n"
}

test "a smell may have left its pan on the day before the log" {
  expect blocks_in(why("floors 1\n00:00 Ann: smells jam on 1"))[0][1..3]
    == ["left the pan at 23:57", "passed the door of 1½ at 23:58"]
}

fn why_of(dish: Str, log: Str) -> Text {
  evening = logbook.parse(log)
  write(evening, evenings.focus_on(evening, dish))
}

test "following a dish leaves out the blocks of the others" {
  expect why_of(
    "onions",
    """
      floors 4
      19:00 Ann: lights 1A for onions
      19:00 Ann: opens 1A
      19:02 Ed: lights 3B for toast
      19:02 Ed: opens 3B
      19:05 Bo: smells toast on 4
      19:06 Cy: smells onions on 2
      19:07 Ed: shuts stairs 3
      19:08 Di: smells toast on 3
      19:12 Di: smells onions on 3
      """,
  ) == """
    19:06 Cy smells onions on landing 2, from 1A
      left the pan at 19:03
      passed the door of 1A at 19:04

    19:12 Di smells onions on landing 3, from 1A
      left the pan at 19:01
      passed the door of 1A at 19:02
      passed the stair door to 3 at 19:06

    Every whiff leads back to a known pan.
    Tonight the house has no more kitchens than it should.

    """
}

test "a dish is followed however it's spelled, but not into a longer name" {
  expect why_of(
    "Stirfry!",
    """
      floors 2
      23:55 Ann: lights 1A for stir fry
      23:55 Ann: opens 1A
      23:56 Ed: lights 2B for stir fry noodles
      23:56 Ed: opens 2B
      23:59 Bo: smells stir-fry on 1
      00:01 Bo: smells stir fry noodles on 2
      00:02 Cy: smells STIR FRY on 2
      """,
  ) == """
    23:59 Bo smells stir-fry on landing 1, from 1A
      left the pan at 23:58
      passed the door of 1A at 23:59

    00:02 Cy smells STIR FRY on landing 2, from 1A
      left the pan at 23:59
      passed the door of 1A at 00:00

    Every whiff leads back to a known pan.
    Tonight the house has no more kitchens than it should.

    """
}

test "a dish that's followed keeps its reasons, and its hints at other dishes" {
  expect why_of(
    "onions",
    """
      floors 3
      19:00 Ann: lights 2A for fried onions
      19:00 Ann: opens 2A
      19:01 Ed: lights 1B for onions
      19:08 Di: smells fried onions on 3
      19:11 Bo: smells onions on 2
      """,
  ) == """
    19:11 Bo smells onions on landing 2, from 1½
      left the pan at 19:09
      passed the door of 1½ at 19:10
      not from 1B: held back by the door of 1B
      2A cooks fried onions, which counts as another dish

    There is another kitchen, between the first floor and the second.
    Its door must have opened by 19:10.
    On its stove: onions

    """
}

const two_strays = "floors 5\n19:42 Zhu: smells onions on 5\n19:50 Zhu: smells plum jam on 5\n"

test "an extra kitchen's stove names only the dish that's followed" {
  expect why_of("onions", two_strays) == """
    19:42 Zhu smells onions on landing 5, from 4½
      left the pan at 19:40
      passed the door of 4½ at 19:41
      no flat cooks this dish

    There is another kitchen, between the fourth floor and the fifth.
    Its door must have opened by 19:41.
    On its stove: onions

    """
}

test "an extra door still opens in time for a whiff that's left untraced" {
  expect why_of("plum jam", two_strays)
    .ends_with("Its door must have opened by 19:41.\nOn its stove: plum jam\n")
}

test "with --dish, an extra kitchen's place and time are those of the whole log" with scenarios {
  log = """
    floors 5
    18:00 Ann: smells toast on 5
    20:10 Bo: smells jam on 1
    """
  stdout = """
    20:10 Bo smells jam on landing 1, from 4½
      left the pan at 19:55
      passed the door of 4½ at 19:56
      no flat cooks this dish

    There is another kitchen, between the fourth floor and the fifth.
    Its door must have opened by 17:59.
    On its stove: jam

    """
  expect command.run("--why --dish jam", input: log) == CommandResult { stdout }
}

test "a kitchen that only another dish needs is still there, with no word about its stove" {
  expect why_of(
    "soup",
    """
      floors 5
      19:00 Ann: lights 1A for soup
      19:00 Ann: opens 1A
      19:05 Bo: smells soup on 1
      19:42 Zhu: smells onions on 5
      """,
  ) == """
    19:05 Bo smells soup on landing 1, from 1A
      left the pan at 19:04
      passed the door of 1A at 19:05

    There is another kitchen, between the fourth floor and the fifth.
    Its door must have opened by 19:41.

    """
}

test "of several extra kitchens, only those that cook the dish have a word about their stoves" {
  expect why_of(
    "PLUM JAM",
    """
      floors 4
      18:00 Ann: shuts stairs 3
      19:00 Bo: smells toast on 1
      19:02 Di: smells Plum-Jam on 4
      19:03 Ann: opens 2A
      19:04 Di: smells toast on 4
      19:05 Di: smells plum jam on 3
      """,
  ) == """
    19:02 Di smells Plum-Jam on landing 4, from 3½
      left the pan at 19:00
      passed the door of 3½ at 19:01
      no flat cooks this dish

    19:05 Di smells plum jam on landing 3, from 3½
      left the pan at 19:02
      passed the door of 3½ at 19:03
      no flat cooks this dish

    Here is one way it could have been. Each time depends on the others.
    There is another kitchen, between the first floor and the second.
    Its door must have opened by 18:58.
    There is another kitchen, between the third floor and the fourth.
    Its door must have opened by 19:01.
    On its stove: Plum-Jam

    """
}

test "following a dish only takes out the others' blocks, and their names on a stove" (seed: Int) {
  (evening, dish, focus) = evenings.following_a_dish(seed) else return
  parts = write(evening).split_text("\n\n").map(part => copy part)
  var expected = ""
  for block in parts[..parts.size - 1] {
    if block.contains(" smells {dish} on ") { expected.add("{block}\n\n") }
  }

  for line in parts[parts.size - 1].lines() {
    if line.strip_prefix("On its stove: ") is some(names) {
      if names.split_text(", ").has(dish) { expected.add("On its stove: {dish}\n") }
    } else {
      expected.add("{line}\n")
    }
  }

  expect write(evening, focus) == expected
}

// A door on a smell's way, and the minutes that it takes to get there from the pan without waiting.
data Gate { door: Door, distance: Int }

// Returns the stair doors from a kitchen, such as "2A" or "4½", to a landing, and how many minutes
// the whole way takes.
fn way_from(kitchen: Str, landing: Floor) -> (List<Gate>, Int) {
  var level = 2 * picture.floor_of(kitchen) + if kitchen.ends_with("½") { 1 } else { 0 }
  var gates = List<Gate>(), distance = 1
  while level < 2 * landing {
    level += 1
    distance += 1
    if level % 2 == 0 { gates.push(Gate { door: :stairs(level / 2), distance }) }
  }

  while level > 2 * landing {
    if level % 2 == 0 { gates.push(Gate { door: :stairs(level / 2), distance }) }
    level -= 1
    distance += 2
  }

  (gates, distance)
}

// Says whether a smell that sets out then, and waits at each of these doors while it's shut, loses
// so little time that it might as well have set out by `last_start`.
fn gets_through(evening: Evening, gates: [Gate], start: Int, last_start: Int) -> Bool {
  var delayed = start
  for gate in gates {
    while delayed <= last_start
        and not slow_model.was_open(evening, gate.door, delayed + gate.distance) {
      delayed += 1
    }
  }

  delayed <= last_start
}

// Reads the time from a line that has to begin with these words. It has to be before midnight.
fn minute_after(words: Str, line: Str) -> Int {
  time = line.strip_prefix("{words} at ") else panic("expected `{words}`, but got `{line}`")
  [hour, minute] = time.split(':').filter_map(digits => digits.to_int()) else panic("no time")
  60 * hour + minute
}

test "a smell can keep to the times that are written, and to none that are later" (seed: Int) {
  evening = evenings.of_each_kind(seed)
  blocks = blocks_in(write(evening))
  whiffs = evenings.whiffs_in(evening)
  expect blocks.size == whiffs.size
  for index, whiff in whiffs {
    :smells(floor, dish) = whiff.action else never
    kitchen = blocks[index][0].cut_text(", from ").1 else panic("no kitchen")
    cooked = minute_after("left the pan", blocks[index][1])
    passed = blocks[index].filter(line => line.starts_with("passed "))
    escaped = minute_after("passed the door of {kitchen}", passed[0])
    expect whiff.minute - 30 <= cooked < escaped

    (stair_doors, distance) = way_from(kitchen, floor)
    last_start = whiff.minute - distance
    var gates =
      stair_doors.filter(gate => evening.events.any(event => event.action == :shuts(gate.door)))
    expect passed.size == 1 + gates.size

    // For each door, when a smell that never waited would have set out to pass it at that time.
    var starts: List<Int> = [escaped - 1]
    for at, gate in gates {
      :stairs(upper) = gate.door else never
      starts.push(minute_after("passed the stair door to {upper}", passed[at + 1]) - gate.distance)
    }

    expect (starts + [last_start]).is_sorted()
    if slow_model.culprit(evening, floor, dish, whiff.minute) is some(flat) {
      expect kitchen == flat.name() and slow_model.was_cooking(evening, flat, dish, cooked)
      expect cooked == slow_model.freshest_from_flats(evening, floor, dish, whiff.minute)
      gates.insert(0, Gate { door: :flat(flat), distance: 1 })
    } else {
      expect starts.remove(0) == cooked
      expect not gets_through(evening, gates, cooked + 1, last_start)
    }

    for at, gate in gates {
      expect slow_model.was_open(evening, gate.door, starts[at] + gate.distance)
      expect not gets_through(evening, gates[at..], starts[at] + 1, last_start)
    }
  }
}
