import ./evenings
import ./explain
import ./house { Door, Evening }
import ./logbook

fn scene_of(evening: Evening) -> Scene { Scene(evening, explain.explain(evening).trails) }

fn glazed_rooms(lines: Str) -> List<Room> {
  pools_by_room(Plan(4, 0, []), scene_of(logbook.parse("floors 4\n{lines}"))).keys()
}

const flat_1b = Flat { floor: 1, side: :right }
const frying = "19:00 Ann: lights 1B for onions\n"

test "the glaze stays in a kitchen whose door is shut" {
  expect glazed_rooms(frying) == [:flat(flat_1b)]
}

test "the glaze climbs from the pan to the nose" {
  expect glazed_rooms("{frying}19:01 Ann: opens 1B\n19:09 Bo: smells onions on 3")
    == [:flat(flat_1b), :stairwell(1), :stairwell(2), :stairwell(3)]
}

test "the glaze stops at a shut stair door" {
  expect glazed_rooms("18:00 Bo: shuts stairs 3\n{frying}19:09 Bo: smells onions on 3")
    == [:flat(flat_1b), :extra(3), :stairwell(3)]
}

// Says which door is between two neighboring rooms, without asking the leg that joins them.
fn door_between(rooms: [Room]) -> Door? {
  match rooms {
    [:flat(kitchen), :stairwell(_)] => Door.flat(kitchen)
    [:stairwell(lower), :stairwell(upper)] => Door.stairs(max(lower, upper))
    else => none
  }
}

test "where the glaze crosses a door, it's drawn open, and was open before a whiff" (seed: Int) {
  evening = evenings.busy_evening(seed)
  scene = scene_of(evening)
  whiffs = explain.explain(evening).whiffs
  for leg in scene.legs {
    door = door_between(leg.rooms().keys()) else continue
    expect scene.shows_open(door)
    expect whiffs.any(whiff => {
      List
        .filled_by(30, ago => whiff.minute - ago)
        .any(then => evenings.was_open(evening, door, then))
    })
  }
}
