// Boils a whole evening down to the one state in which the house is drawn.
import ./house { Door, Evening, Flat, Floor }
import ./route { Leg }
import ./smell { Trail }

pub data Scene {
  legs: Set<Leg>,
  lit_stoves: Set<Flat> = Set(),
  sniffed_landings: Set<Floor> = Set(),
  doors_left_open: Map<Door, Bool> = Map(),
}

pub fn Scene.new(evening: Evening, trails: [Trail]) -> Scene {
  var scene = Scene { legs: route.all_legs(trails) }
  for event in evening.events {
    match event.action {
      :lights(flat, _) => _ = scene.lit_stoves.add(flat)
      :turns_off(_) => {}
      :opens(door) => scene.doors_left_open[door] = true
      :shuts(door) => scene.doors_left_open[door] = false
      :smells(floor, _) => _ = scene.sniffed_landings.add(floor)
    }
  }

  scene
}

// A door that a smell went through is drawn open, and any other as the log leaves it.
pub fn Scene.shows_open(self, door: Door) -> Bool {
  @legs.any(leg => leg.door() == door) or (@doors_left_open.get(door) else (door is :stairs(_)))
}
