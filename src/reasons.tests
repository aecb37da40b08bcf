import random
import ./dish { Dish }
import ./evenings
import ./house { Evening, Floor }
import ./logbook
import ./slow_model

// Returns what rules out 9A, for a whiff of soup at 20:00.
fn reason_in(lines: Str, floor: Floor) -> Reason? {
  timeline = Timeline(logbook.parse("floors 30\n{lines}"))
  alibis(timeline, Whiff { floor, minute: 20 * 60, dish: Dish("soup") }).first()?.reason
}

const behind_its_door = Reason.held_back(:flat(Flat { floor: 9, side: :left }))

test "fifteen floors up or eight down is too far, whatever else applies" {
  for (near, far) in [(23, 24), (2, 1)] {
    expect reason_in("19:00 Ann: lights 9A for soup", near) == behind_its_door
    expect reason_in("{each("19:00", "21:00")} Ann: lights 9A for soup", far) == :too_far
  }
}

test "a smell has faded once its dish was last cooking over 30 minutes ago" {
  lit = "19:00 Ann: lights 9A for soup\n"
  expect reason_in("{lit}19:31 Ann: turns off 9A", 9) == behind_its_door
  expect reason_in("{lit}19:30 Ann: turns off 9A", 9) == :faded

  // Lighting it again only counts up to the whiff's own minute.
  again = "Ann: lights 9A for soup"
  expect reason_in("{lit}19:30 Ann: turns off 9A\n20:00 {again}", 9) == :lit_too_late
  expect reason_in("{lit}19:30 Ann: turns off 9A\n20:01 {again}", 9) == :faded
}

test "a pan is lit too late if no open door would help" {
  expect reason_in("19:55 Ann: lights 9A for soup", 8) == behind_its_door
  expect reason_in("{each("19:56", "20:00", "23:00")} Ann: lights 9A for soup", 8) == :lit_too_late
}

test "a door that only delays a smell isn't named, if a later one then shuts it out" {
  log = "19:00 Ann: lights 9A for soup\n19:45 Bo: shuts stairs 8\n"
  expect reason_in("{log}19:51 Ann: opens 9A", 7) == :held_back(:stairs(8))
  expect reason_in("{log}19:53 Ann: opens 9A", 7) == behind_its_door
}

fn expect_slow_reasons(evening: Evening, floor: Floor, now: Int) -> List<Alibi> {
  cooks = Set.of(evening.events.filter_map(event => {
    if event.action is :lights(flat, dish) and dish == "onions" { flat } else { none }
  }))

  expected = cooks.keys()
    .sorted_by(flat => ((flat.floor - floor).abs(), flat.floor, flat.side.letter))
    .filter_map(flat => Alibi {
      flat,
      reason: try slow_model.reason_against(evening, flat, floor, now),
    })

  expect alibis(Timeline(evening), Whiff { floor, minute: now, dish: Dish("onions") }) == expected
  expected
}

test "each flat that cooks the dish gets the first reason that applies, in order" (seed: Int) {
  evening = evenings.of_each_kind(seed)
  if evenings.whiffs_in(evening).last() is some(whiff) {
    _ = expect_slow_reasons(evening, whiff.action.floor(), whiff.minute)
  }
}

test "the door that's named is the first to rule a flat out, going up or down" {
  var rng = random.new(1), seen = Set<Reason>()
  for _ in 0..1000 {
    evening = evenings.drafty_evening(edit rng)
    (floor, now) = (Floor(rng.between(1, 4)), evenings.first_minute + rng.below(70))
    for alibi in expect_slow_reasons(evening, floor, now) { _ = seen.add(alibi.reason) }
  }

  // Those are the four flats' doors, the three stair doors, fading and being lit too late.
  expect seen.size == 9
}
