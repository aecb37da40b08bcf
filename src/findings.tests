import ./evenings
import ./house { Flat, Floor }
import ./logbook
import ./picture

fn why(log: Str) -> Text { write(logbook.parse(log)) }

// Returns the lines of each whiff's block, without their indentation.
pub fn blocks_in(text: Str) -> List<List<Text>> {
  parts = text.split_text("\n\n").list()
  parts[..parts.size - 1].map(block => block.lines().map(line => copy line.trim_prefix("  ")))
}

test "the times follow the freshest smell, past each stair door that's ever shut" {
  expect why("""
    floors 5
    23:40 Ann: lights 3A for onions
    23:45 Ann: opens 3A
    23:50 Ann: turns off 3A
    23:55 Ann: shuts 3A
    23:58 Cy: shuts stairs 3
    00:01 Cy: shuts stairs 5
    00:10 Bo: smells Onions! on 1
    00:19 Di: smells onions on 5
    00:30 Cy: shuts stairs 2
    """)
    == """
      00:10 Bo smells Onions! on landing 1, from 3A
        left the pan at 23:49
        passed the door of 3A at 23:54
        passed the stair door to 3 at 23:57
        passed the stair door to 2 at 00:06

      00:19 Di smells onions on landing 5, from 3A
        left the pan at 23:49
        passed the door of 3A at 23:54
        passed the stair door to 5 at 00:00

      Every whiff leads back to a known pan.
      Tonight the house has no more kitchens than it should.

      """
}

test "with no whiffs, there's only the caption" {
  expect why("floors 1\n19:00 Ann: lights 1A for toast\n")
    == "Nobody smelled a thing.\nTonight the house has no more kitchens than it should.\n"
}

test "a smell may have left its pan on the day before the log" {
  expect blocks_in(why("floors 1\n00:00 Ann: smells jam on 1"))[0][1..3]
    == ["left the pan at 23:57", "passed the door of 1½ at 23:58"]
}

// A door on a smell's way, and the minutes that it takes to get there from the pan without waiting.
pub data Gate { door: Door, distance: Int }

// Returns the stair doors from a kitchen, such as "2A" or "4½", to a landing, and how many minutes
// the whole way takes.
pub fn way_from(kitchen: Str, landing: Floor) -> (List<Gate>, Int) {
  var level = 2 * picture.floor_of(kitchen) + if kitchen.ends_with("½") { 1 } else { 0 }
  var gates = List<Gate>(), distance = 1
  while level < 2 * landing {
    level += 1
    distance += 1
    if level % 2 == 0 { gates.push(Gate { door: :stairs(level / 2), distance }) }
  }

  while level > 2 * landing {
    if level % 2 == 0 { gates.push(Gate { door: :stairs(level / 2), distance }) }
    level -= 1
    distance += 2
  }

  (gates, distance)
}

// Says whether a smell that sets out then, and waits at each of these doors while it's shut, loses
// so little time that it might as well have set out by `last_start`.
pub fn gets_through(evening: Evening, gates: [Gate], start: Int, last_start: Int) -> Bool {
  var delayed = start
  for gate in gates {
    while delayed <= last_start
        and not evenings.was_open(evening, gate.door, delayed + gate.distance) {
      delayed += 1
    }
  }

  delayed <= last_start
}

// Reads the time from a line that has to begin with these words. It has to be before midnight.
fn minute_after(words: Str, line: Str) -> Int {
  time = line.strip_prefix("{words} at ") else panic("expected `{words}`, but got `{line}`")
  [hour, minute] = time.split(':').filter_map(digits => digits.to_int()) else panic("no time")
  60 * hour + minute
}

test "a smell can keep to the times that are written, and to none that are later" (seed: Int) {
  evening = evenings.of_each_kind(seed)
  blocks = blocks_in(write(evening))
  sniffs = evening.events.filter(event => event.action is :smells(_, _))
  expect blocks.size == sniffs.size
  for index, sniff in sniffs {
    :smells(floor, dish) = sniff.action else never
    kitchen = blocks[index][0].cut_text(", from ").1 else panic("no kitchen")
    cooked = minute_after("left the pan", blocks[index][1])
    passed = blocks[index].filter(line => line.starts_with("passed "))
    escaped = minute_after("passed the door of {kitchen}", passed[0])
    expect sniff.minute - 30 <= cooked < escaped

    (stair_doors, distance) = way_from(kitchen, floor)
    last_start = sniff.minute - distance
    var gates =
      stair_doors.filter(gate => evening.events.any(event => event.action == :shuts(gate.door)))
    expect passed.size == 1 + gates.size

    // For each door, when a smell that never waited would have set out to pass it at that time.
    var starts: List<Int> = [escaped - 1]
    for at, gate in gates {
      :stairs(upper) = gate.door else never
      starts.push(minute_after("passed the stair door to {upper}", passed[at + 1]) - gate.distance)
    }

    expect (starts + [last_start]).is_sorted()
    if evenings.culprit(evening, floor, dish, sniff.minute) is some(flat) {
      expect kitchen == flat.name() and evenings.was_cooking(evening, flat, dish, cooked)
      expect cooked == evenings.freshest_from_flats(evening, floor, dish, sniff.minute)
      gates.insert(0, Gate { door: :flat(flat), distance: 1 })
    } else {
      expect starts.remove(0) == cooked
      expect not gets_through(evening, gates, cooked + 1, last_start)
    }

    for at, gate in gates {
      expect evenings.was_open(evening, gate.door, starts[at] + gate.distance)
      expect not gets_through(evening, gates[at..], starts[at] + 1, last_start)
    }
  }
}
