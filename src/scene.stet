// Boils a whole evening down to the one state in which the house is drawn.
import ./explain { Explanation }
import ./focus { Focus }
import ./house { Door, Evening, Flat, Floor }
import ./route { Leg }
import ./timeline { Dish }

pub data Scene {
  legs: Set<Leg> = Set(),
  lit_stoves: Set<Flat> = Set(),
  glazed_stoves: Set<Flat> = Set(),  // those that cook a dish that's followed
  sniffed_landings: Set<Floor> = Set(),
  doors_left_open: Map<Door, Bool> = Map(),
}

pub fn Scene.new(evening: Evening, explanation: Explanation, focus: Focus) -> Scene {
  var scene = Scene {}

  // Each leg is listed once, in the order in which the trails first take them.
  for index, whiff in explanation.whiffs {
    if not focus.follows(whiff.dish) { continue }
    scene.legs.extend(route.legs_of(explanation.trails[index]))
    _ = scene.sniffed_landings.add(whiff.floor)
  }

  for event in evening.events {
    match event.action {
      :lights(flat, name) => {
        _ = scene.lit_stoves.add(flat)
        if focus.follows(Dish(name)) { _ = scene.glazed_stoves.add(flat) }
      }
      :opens(door) => scene.doors_left_open[door] = true
      :shuts(door) => scene.doors_left_open[door] = false
      :turns_off(_) | :smells(_, _) => {}
    }
  }

  scene
}

// A door that a smell went through is drawn open, and any other as the log leaves it.
pub fn Scene.shows_open(self, door: Door) -> Bool {
  @legs.any(leg => leg.door() == door) or (@doors_left_open.get(door) else (door is :stairs(_)))
}
