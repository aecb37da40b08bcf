import ./evenings
import ./explain
import ./house { Evening }
import ./logbook
import ./scene { Scene }

fn walk(evening: Evening) -> (Footprints, List<Trail>) {
  explanation = explain.explain(evening)
  plan = Plan(evening.floors, 0, explanation.extras.map(kitchen => kitchen.above))
  trails = explanation.whiffs.map(explained => explained.trail)
  (Footprints(plan, Scene(evening, explanation, :every_dish).legs), trails)
}

test "a later trail reuses the footprints of an earlier one" {
  (footprints, trails) = walk(logbook.parse("""
    floors 3
    19:00 Ann: lights 1A for onions
    19:00 Ann: opens 1A
    19:00 Bo: lights 1B for toast
    19:00 Bo: opens 1B
    19:05 Cy: smells onions on 2
    19:06 Cy: smells toast on 3
    """))
  expect trails.map(trail => footprints.numbers_along(trail)) == ["1–11", "12–17, 4–11, 18–25"]
}

test "footprints are numbered from 1, and none covers another's number" (seed: Int) {
  prints = walk(evenings.busy_evening(seed)).0.by_leg.values().flat_map(leg => leg)
  for index, print in prints {
    expect print.number == index + 1
    for other in prints[..index] { expect print.center.distance_to(other.center) >= 23.0 }
  }
}
