// Boils a whole evening down to the one state in which the house is drawn.
import ./dish { Dish }
import ./explain { Explanation }
import ./focus { Focus }
import ./house { Door, Evening, Flat, Floor }
import ./route { Leg }
import ./rules

pub data Scene {
  legs: Set<Leg> = Set(),
  lit_stoves: Set<Flat> = Set(),
  glazed_stoves: Set<Flat> = Set(),  // those that cook a dish that's followed
  whiff_landings: Set<Floor> = Set(),
  doors_left_open: Map<Door, Bool> = Map(),
}

pub fn Scene.new(evening: Evening, explanation: Explanation, focus: Focus) -> Scene {
  // When one dish is followed, the legs and the neighbors are those of its whiffs, and no others.
  claim if focus is :one_dish(dish, _) {
    every leg: Leg {
      result.legs.has(leg) == any explained in explanation.whiffs {
        explained.whiff.dish == dish and route.legs_of(explained.trail).has(leg)
      }
    }
  }

  claim if focus is :one_dish(dish, _) {
    every floor: Floor {
      result.whiff_landings.has(floor) == any explained in explanation.whiffs {
        explained.whiff.dish == dish and explained.whiff.floor == floor
      }
    }
  }

  // A stove then has glaze just if the log lights it for that dish.
  claim if focus is :one_dish(dish, _) {
    every flat: Flat {
      result.glazed_stoves.has(flat) == rules.ever_lights(evening, flat, dish)
    }
  }

  var scene = Scene {}

  // Each leg is listed once, in the order in which the trails first take them.
  for explained in explanation.whiffs {
    if not focus.follows(explained.whiff.dish) { continue }
    scene.legs.extend(route.legs_of(explained.trail))
    _ = scene.whiff_landings.add(explained.whiff.floor)
  }

  for at, event in evening.events {
    invariant if focus is :one_dish(dish, _) {
      every flat: Flat {
        scene.glazed_stoves.has(flat)
          == any earlier in evening.events[..at] { rules.lights(earlier, flat, dish) }
      }
    }

    match event.action {
      :lights(flat, name) => {
        _ = scene.lit_stoves.add(flat)
        if focus.follows(Dish(name)) { _ = scene.glazed_stoves.add(flat) }
      }
      :opens(door) => scene.doors_left_open[door] = true
      :shuts(door) => scene.doors_left_open[door] = false
      :turns_off(_) | :smells(_, _) => {}
    }
  }

  scene
}

// A door that a smell went through is drawn open, and any other as the log leaves it.
pub fn Scene.shows_open(self, door: Door) -> Bool {
  @legs.any(leg => leg.door() == door) or (@doors_left_open.get(door) else (door is :stairs(_)))
}
