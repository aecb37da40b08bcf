// Boils a whole evening down to the one state in which the house is drawn.
import ./house { Door, Evening, Flat, Floor }

pub data Scene {
  lit_stoves: Set<Flat> = Set(),
  sniffed_landings: Set<Floor> = Set(),
  doors_left_open: Map<Door, Bool> = Map(),
}

pub fn Scene.new(evening: Evening) -> Scene {
  var scene = Scene {}
  for event in evening.events {
    match event.action {
      :lights(flat, _) => _ = scene.lit_stoves.add(flat)
      :turns_off(_) => {}
      :opens(door) => scene.doors_left_open[door] = true
      :shuts(door) => scene.doors_left_open[door] = false
      :smells(floor, _) => _ = scene.sniffed_landings.add(floor)
    }
  }

  scene
}

pub fn Scene.shows_open(self, door: Door) -> Bool {
  @doors_left_open.get(door) else (door is :stairs(_))
}
