import ./evenings
import ./explain
import ./house { Evening }
import ./logbook
import ./picture { Picture }
import ./scene { Scene }

fn walk(evening: Evening) -> (Footprints, List<Trail>) {
  explanation = explain.explain(evening)
  plan = Plan(evening.floors, 0, explanation.extras.map(kitchen => kitchen.above))
  trails = explanation.whiffs.map(explained => explained.trail)
  (Footprints(plan, Scene(evening, explanation, :every_dish).legs), trails)
}

test "a later trail reuses the footprints of an earlier one" {
  (footprints, trails) = walk(logbook.parse("""
    floors 3
    19:00 Ann: lights 1A for onions
    19:00 Ann: opens 1A
    19:00 Bo: lights 1B for toast
    19:00 Bo: opens 1B
    19:05 Cy: smells onions on 2
    19:06 Cy: smells toast on 3
    """))
  expect trails.map(trail => footprints.numbers_along(trail)) == ["1–11", "12–17, 4–11, 18–25"]
}

test "footprints are numbered from 1, and none covers another's number" (seed: Int) {
  prints = walk(evenings.busy_evening(seed)).0.by_leg.values().flat_map(leg => leg)
  for index, print in prints {
    expect print.number == index + 1
    for other in prints[..index] { expect print.center.distance_to(other.center) >= 23.0 }
  }
}

// No stride is as long as a flight of stairs, and no stretch would be shorter the other way round.
fn is_in_walking_order(walk: [Point]) -> Bool {
  every first in 1..walk.size {
    walk[first - 1].distance_to(walk[first]) < 200.0 and every last in first + 1..walk.size - 1 {
      (before, after) = (walk[first - 1], walk[last + 1])
      before.distance_to(walk[first]) + walk[last].distance_to(after)
        < before.distance_to(walk[last]) + walk[first].distance_to(after)
    }
  }
}

fn expect_footprints_as_noted(drawn: Picture) {
  var cited = Set<Int>()
  for note in drawn.notes() {
    cited.extend(note.footprints)
    steps = note.footprints.map(
      number => drawn.footprints.get(number) else panic("no footprint {number}")
    )
    expect drawn.room_at(steps[0]) == note.kitchen

    // Footprints that climb to a landing stop at its door, so the nose ends the walk.
    walk = steps + [drawn.nose_on(note.landing).moved(0, -14)]
    var rooms = walk.filter_map(step => drawn.room_at(step))
    rooms.dedup()

    // An A flat's door is beside the stair door, so the way down needn't touch its own landing.
    home = picture.floor_of(note.kitchen)
    if note.kitchen.ends_with("A") and note.landing < home and not rooms.has("landing {home}") {
      rooms.insert(1, "landing {home}")
    }

    expect rooms == note.rooms()
    expect is_in_walking_order(walk)
  }

  expect cited == Set.of(drawn.footprints.keys())
}

test "a card's footprints lead from its kitchen to its landing, and none is left over" (seed: Int) {
  expect_footprints_as_noted(Picture(evenings.of_each_kind(seed)))
}

test "only the dish that's followed has footprints, and they're numbered from 1" (seed: Int) {
  (evening, _, focus) = evenings.following_a_dish(seed) else return
  drawn = Picture(evening, focus)
  expect_footprints_as_noted(drawn)
  expect drawn.notes()[0].footprints[0] == 1
  expect drawn.footprints.keys() == List.filled_by(drawn.footprints.size, before => before + 1)
}
