import server/scenarios { CommandResult }
import ./command
import ./evenings
import ./explain { explain }
import ./findings { why }
import ./logbook
import ./slow_model { stray_whiffs }

fn extras_in(lines: Str, floors: Floor = 6) -> List<(Int, Text)> {
  evening = logbook.parse("floors {floors}\n{lines}")
  explain(evening).extras.map(kitchen => (Int(kitchen.above), house.clock_time(kitchen.opens)))
}

test "an evening that explains itself needs no extra kitchen" {
  expect extras_in("").is_empty()
  expect extras_in("19:00 A: lights 1A for soup\n19:01 A: opens 1A\n19:05 B: smells Soup on 3")
    .is_empty()
}

test "three whiffs fix a kitchen between the fourth floor and the fifth" {
  expect extras_in(
    "19:42 A: smells plums on 5\n19:43 B: smells plums on 4\n19:44 C: smells plums on 6"
  ) == [(4, "19:41")]
}

test "onions behind a shut door don't explain onions on the landing" {
  expect extras_in("19:00 A: lights 2A for onions\n19:10 B: smells onions on 2") == [(1, "19:09")]
}

test "a shut stair door puts the kitchen above the landing, even in the attic" {
  expect extras_in("18:00 A: shuts stairs 6\n19:00 B: smells toast on 6") == [(6, "18:58")]
}

test "one kitchen can cook several dishes" {
  expect extras_in("19:00 A: smells toast on 3\n21:00 B: smells fish on 6") == [(2, "18:59")]
}

test "whiffs on both sides of a shut stair door need a kitchen each" {
  expect extras_in("18:00 A: shuts stairs 4\n19:00 A: smells jam on 2\n19:00 B: smells jam on 6")
    == [(1, "18:59"), (5, "18:59")]
}

test "a kitchen isn't kept from its best place by a whiff that its neighbor explains" {
  expect extras_in("""
    18:00 A: shuts stairs 3
    19:10 A: smells jam on 1
    19:11 B: smells jam on 6
    19:16 A: opens stairs 3
    19:17 C: smells jam on 3
    """)
    == [(1, "19:08"), (5, "19:10")]
}

test "on a tie, an extra kitchen goes nearer its whiffs" with scenarios {
  log = """
    floors 5
    19:00 Bo: smells jam on 2
    19:04 Bo: shuts stairs 4
    19:15 Bo: smells jam on 4
    19:39 Bo: opens stairs 4
    19:40 Bo: smells jam on 5
    19:42 Bo: smells jam on 2
    19:44 Bo: smells jam on 3
    """
  stdout = """
    19:00 Bo smells jam on landing 2, from 2½
      left the pan at 18:57
      passed the door of 2½ at 18:58
      no flat cooks this dish

    19:15 Bo smells jam on landing 4, from 2½
      left the pan at 18:59
      passed the door of 2½ at 19:00
      passed the stair door to 4 at 19:03
      no flat cooks this dish

    19:40 Bo smells jam on landing 5, from 4½
      left the pan at 19:38
      passed the door of 4½ at 19:39
      no flat cooks this dish

    19:42 Bo smells jam on landing 2, from 2½
      left the pan at 19:39
      passed the door of 2½ at 19:40
      no flat cooks this dish

    19:44 Bo smells jam on landing 3, from 2½
      left the pan at 19:42
      passed the door of 2½ at 19:43
      no flat cooks this dish

    Here is one way it could have been. Each time depends on the others.
    There is another kitchen, between the second floor and the third.
    Its door must have opened by 18:58.
    On its stove: jam
    There is another kitchen, between the fourth floor and the fifth.
    Its door must have opened by 19:39.
    On its stove: jam

    """
  expect command.run("--why", input: log) == CommandResult { stdout }
}

test "settling a tie may let another kitchen's door open later" {
  // From 2½, which ties with 1½, the lower kitchen reaches landing 4 in time, and frees the upper.
  expect extras_in("""
    18:00 A: shuts stairs 4
    18:38 A: opens stairs 4
    18:39 A: shuts stairs 6
    18:42 A: smells jam on 3
    18:42 A: smells jam on 6
    18:43 A: smells jam on 4
    18:45 A: smells jam on 1
    18:51 A: smells jam on 3
    """)
    == [(2, "18:39"), (6, "18:40")]
}

test "a tie that's settled can change another kitchen's place and time" {
  expect why("""
    floors 6
    18:00 Ann: shuts stairs 4
    18:38 Ann: opens stairs 4
    18:39 Ann: shuts stairs 6
    18:42 Bo: smells jam on 3
    18:42 Cy: smells jam on 6
    18:43 Di: smells jam on 4
    18:45 Ed: smells jam on 1
    18:51 Bo: smells jam on 3
    """)
    == """
      18:42 Bo smells jam on landing 3, from 2½
        left the pan at 18:40
        passed the door of 2½ at 18:41
        no flat cooks this dish

      18:42 Cy smells jam on landing 6, from 6½
        left the pan at 18:39
        passed the door of 6½ at 18:40
        no flat cooks this dish

      18:43 Di smells jam on landing 4, from 2½
        left the pan at 18:39
        passed the door of 2½ at 18:40
        passed the stair door to 4 at 18:43
        no flat cooks this dish

      18:45 Ed smells jam on landing 1, from 2½
        left the pan at 18:38
        passed the door of 2½ at 18:39
        no flat cooks this dish

      18:51 Bo smells jam on landing 3, from 2½
        left the pan at 18:49
        passed the door of 2½ at 18:50
        no flat cooks this dish

      Here is one way it could have been. Each time depends on the others.
      There is another kitchen, between the second floor and the third.
      Its door must have opened by 18:39.
      On its stove: jam
      There is another kitchen, between the sixth floor and the roof.
      Its door must have opened by 18:40.
      On its stove: jam

      """
}

// In the next two, no kitchen of the other answer could do better by moving alone either.
test "where places tie, a kitchen starts out nearest to its own whiffs, and not lowest" {
  // From the lowest places, they would stay at 1½ and 4½.
  expect extras_in("""
    18:00 A: shuts stairs 4
    19:00 A: smells jam on 3
    19:00 B: smells jam on 6
    19:01 A: smells jam on 3
    19:01 B: smells jam on 6
    19:02 B: smells jam on 6
    19:03 C: smells jam on 1
    19:03 D: smells jam on 4
    19:10 A: opens stairs 4
    19:10 A: shuts stairs 6
    20:00 D: smells jam on 4
    """)
    == [(2, "18:57"), (5, "18:57")]
}

test "where places tie for a later opening, a kitchen goes nearest to its own whiffs too" {
  // By way of the lowest place, they would end up at 1½ and 4½.
  expect extras_in(
    """
      18:00 A: shuts stairs 4
      18:38 A: opens stairs 4
      18:40 B: smells jam on 5
      18:41 B: smells jam on 3
      18:41 B: smells jam on 6
      18:42 B: smells jam on 3
      18:44 B: smells jam on 1
      18:44 B: smells jam on 7
      18:45 B: smells jam on 4
      """,
    floors: 9,
  ) == [(2, "18:38"), (5, "18:38")]
}

test "the door may have opened on the day before" {
  expect extras_in("00:00 A: smells jam on 1") == [(1, "23:58")]
}

// The rest is checked against slow_model.tests, where smell spreads forward.
test "the extra kitchens explain every stray whiff, and no door could open later" (seed: Int) {
  evening = evenings.of_each_kind(seed)
  strays = stray_whiffs(evening)
  extras = explain(evening).extras
  expect extras.is_empty() == strays.is_empty()
  expect slow_model.serves_all(evening, extras, strays)

  // That goes for where each kitchen is, and for every other place that it could be moved to.
  for index, kitchen in extras {
    others = extras[..index] + extras[index + 1..]
    own = strays.filter(stray => not slow_model.serves_all(evening, others, [stray]))
    for above in 1..=evening.floors {
      expect not slow_model.serves_all(
        evening,
        [ExtraKitchen { above, opens: kitchen.opens + 1 }],
        own,
      )
    }
  }
}

// No kitchen could open as late nearer to the whiffs, or as near and lower.
fn expect_nearest(evening: Evening) {
  strays = stray_whiffs(evening)
  explanation = explain(evening)

  // This is the total of the times that --why gives.
  var total = 0
  for explained in explanation.whiffs {
    if explained.trail.source is :extra(_) {
      total += explained.whiff.minute - explained.trail.stops[0].minute
    }
  }

  expect slow_model.total_delay(evening, explanation.extras, strays) == total
  for index, kitchen in explanation.extras {
    for above in 1..=evening.floors {
      var moved = copy explanation.extras
      moved[index].above = above
      rival_total = slow_model.total_delay(evening, moved, strays) else continue
      expect (total, kitchen.above) <= (rival_total, above)
    }
  }
}

test "each extra kitchen is as near to the whiffs as its door's time allows" (seed: Int) {
  expect_nearest(evenings.of_each_kind(seed))
}

// Even among these, few ties are hard to settle, so a handful of drawn seeds wouldn't do.
test "that goes for evenings in which places tie" {
  expect_nearest(evenings.tied_evening(each(0..100)))
}

test "no smaller set of extra kitchens would do" (seed: Int) {
  evening = evenings.of_each_kind(seed)

  // For each stray whiff, a bit for each turn of the stair that can reach it.
  reaches = stray_whiffs(evening).map(((floor, now)) => {
    var turns = 0
    for above in 1..=evening.floors {
      if slow_model.extra_reaches(evening, above, 0, floor, now) { turns += 1 << (above - 1) }
    }

    turns
  })

  count = explain(evening).extras.size
  for turns in 0..(1 << evening.floors) {
    if u32(turns).count_ones() < count { expect reaches.any(reach => (reach & turns) == 0) }
  }
}
