import ./evenings
import ./findings { why }
import ./house { Side }
import ./logbook
import ./slow_model

const flat = Flat { floor: 1, side: :left }

// Returns the minutes from 00:00 to 00:09 for which `is_on` holds.
fn minutes_where(lines: Str, is_on: fn(Timeline, Int) -> Bool) -> List<Int> {
  timeline = Timeline(logbook.parse("floors 2\n{lines}"))
  List.filled_by(10, minute => Int(minute)).filter(minute => is_on(timeline, minute))
}

test "a door is shut from the minute in which it's shut" {
  expect minutes_where(
    "00:02 Ann: opens 1A\n00:05 Ann: shuts 1A",
    (timeline, minute) => timeline.is_open(:flat(flat), minute),
  ) == [2, 3, 4]
}

test "a door that's opened and shut within a minute is open for that minute" {
  expect minutes_where(
    "00:02 Ann: opens 1A\n00:02 Ann: shuts 1A",
    (timeline, minute) => timeline.is_open(:flat(flat), minute),
  ) == [2]
}

test "opening an open door only matters if it's shut in that same minute" {
  for (opened_again, expected) in [("00:01", 2), ("00:02", 3)] {
    expect minutes_where(
      "{opened_again} Ann: opens stairs 2\n00:02 Ann: shuts stairs 2",
      (timeline, minute) => timeline.is_open(:stairs(2), minute),
    ).size == expected
  }
}

test "a stair door is open until it's shut" {
  expect minutes_where(
    "00:02 Ann: shuts stairs 2\n00:08 Ann: opens stairs 2",
    (timeline, minute) => timeline.is_open(:stairs(2), minute),
  ) == [0, 1, 8, 9]
}

test "a second pan leaves the first on, and turning the stove off stops both" {
  expect minutes_where(
    "00:01 Ann: lights 1A for ONIONS\n00:02 Ann: lights 1A for rice\n00:04 Ann: turns off 1A",
    (timeline, minute) => timeline.is_cooking(flat, Dish("onions"), minute),
  ) == [1, 2, 3]
}

test "turning a stove off stops every pan, and their smells get out by a door that's open a minute" {
  expect why("""
    floors 2
    19:00 Ann: lights 1A for onions
    19:01 Ann: lights 1A for rice
    19:05 Ann: turns off 1A
    19:10 Ann: opens 1A
    19:10 Ann: shuts 1A
    19:12 Bo: smells rice on 2
    19:34 Cy: smells onions on 1
    19:35 Cy: smells onions on 1
    """)
    == """
      19:12 Bo smells rice on landing 2, from 1A
        left the pan at 19:04
        passed the door of 1A at 19:10

      19:34 Cy smells onions on landing 1, from 1A
        left the pan at 19:04
        passed the door of 1A at 19:10

      19:35 Cy smells onions on landing 1, from 1½
        left the pan at 19:32
        passed the door of 1½ at 19:33
        not from 1A: its smell had faded

      There is another kitchen, between the first floor and the second.
      Its door must have opened by 19:33.
      On its stove: onions

      """
}

test "the timeline agrees with a slow reading of the log" (seed: Int) {
  evening = evenings.busy_evening(seed)
  timeline = Timeline(evening)
  for minute in evenings.first_minute - 1..evenings.first_minute + 100 {
    for floor in 1..=min(evening.floors, 4) {
      here = Flat { floor, side: Side.all[minute % 2] }
      for door in [Door.flat(here), Door.stairs(floor)] {
        expect timeline.is_open(door, minute) == slow_model.was_open(evening, door, minute)
      }

      expect timeline.is_cooking(here, Dish("onions"), minute)
        == slow_model.was_cooking(evening, here, "onions", minute)
    }
  }
}
