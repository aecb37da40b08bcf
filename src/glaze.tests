import ./evenings
import ./explain
import ./house { Door, Evening }
import ./logbook
import ./picture { Picture }
import ./slow_model

fn scene_of(evening: Evening) -> Scene { Scene(evening, explain.explain(evening), :every_dish) }

fn glazed_rooms(lines: Str) -> List<Room> {
  pools_by_room(Plan(4, 0, []), scene_of(logbook.parse("floors 4\n{lines}"))).keys()
}

const flat_1b = Flat { floor: 1, side: :right }
const frying = "19:00 Ann: lights 1B for onions\n"

test "the glaze stays in a kitchen whose door is shut" {
  expect glazed_rooms(frying) == [:flat(flat_1b)]
}

test "the glaze climbs from the pan to the nose" {
  expect glazed_rooms("{frying}19:01 Ann: opens 1B\n19:09 Bo: smells onions on 3")
    == [:flat(flat_1b), :stairwell(1), :stairwell(2), :stairwell(3)]
}

test "the glaze stops at a shut stair door" {
  expect glazed_rooms("18:00 Bo: shuts stairs 3\n{frying}19:09 Bo: smells onions on 3")
    == [:flat(flat_1b), :extra(3), :stairwell(3)]
}

// Says which door is between two neighboring rooms, without asking the leg that joins them.
fn door_between(rooms: [Room]) -> Door? {
  match rooms {
    [:flat(kitchen), :stairwell(_)] => Door.flat(kitchen)
    [:stairwell(lower), :stairwell(upper)] => Door.stairs(max(lower, upper))
    else => none
  }
}

test "where the glaze crosses a door, it's drawn open, and was open before a whiff" (seed: Int) {
  evening = evenings.busy_evening(seed)
  scene = scene_of(evening)
  whiffs = explain.explain(evening).whiffs.map(explained => explained.whiff)
  for leg in scene.legs {
    door = door_between(leg.rooms().keys()) else continue
    expect scene.shows_open(door)
    expect whiffs.any(whiff => {
      List
        .filled_by(30, ago => whiff.minute - ago)
        .any(then => slow_model.was_open(evening, door, then))
    })
  }
}

// The rest look at the glaze as it's drawn, after clipping.
fn yellow_rooms(pools: [Set<Text>]) -> List<Text> {
  Set.of(pools.flat_map(rooms => rooms.keys())).keys().sorted()
}

test "glaze that would spill over a wall, a floor or a shut door is clipped" {
  drawn = picture.of_log("""
    floors 3
    18:00 Bo: shuts stairs 3
    19:00 Ann: lights 1B for onions
    19:01 Ann: opens 1B
    19:02 Cy: lights 2A for toast
    19:09 Bo: smells onions on 2
    19:20 Bo: smells jam on 3
    """)
  expect yellow_rooms(drawn.rooms_of_pools())
    == ["1B", "2A", "3½", "landing 1", "landing 2", "landing 3"]
}

// Says whether these rooms are on the two sides of a door that's drawn open.
fn share_an_open_door(drawn: Picture, rooms: Set<Text>) -> Bool {
  drawn.rooms_with("open_door")
      .any(kitchen => rooms == Set.of([kitchen, "landing {picture.floor_of(kitchen)}"]))
    or drawn.rooms_with("open_stair_door")
      .any(upper => rooms == Set.of([upper, "landing {picture.floor_of(upper) - 1}"]))
}

fn expect_yellow_only_for(drawn: Picture, evening: Evening, is_followed: fn(Str) -> Bool) {
  var expected = Set<Text>()
  for event in evening.events {
    if event.action is :lights(flat, dish) and is_followed(dish) { _ = expected.add(flat.name()) }
  }

  for note in drawn.notes() { expected.extend(note.rooms()) }
  pools = drawn.rooms_of_pools()
  expect yellow_rooms(pools) == expected.keys().sorted()

  var crossings = List<Set<Text>>()
  for rooms in pools {
    if rooms.size > 1 { _ = crossings.push_unique(rooms) }
  }

  for rooms in crossings { expect share_an_open_door(drawn, rooms) }
}

test "yellow only shows over pans and along trails, and only crosses open doors" (seed: Int) {
  evening = evenings.of_each_kind(seed)
  expect_yellow_only_for(Picture(evening), evening, _ => true)
}

test "when a dish is followed, yellow only shows over its pans and along its trails" (seed: Int) {
  (evening, followed, focus) = evenings.following_a_dish(seed) else return
  expect_yellow_only_for(Picture(evening, focus), evening, dish => dish == followed)
}

test "other dishes' pans have no glaze, in a flat or in an extra kitchen" {
  drawn = picture.of_dish(
    "Onions!",
    """
      floors 4
      19:00 Ann: lights 1B for toast
      19:00 Ann: lights 1B for onions
      19:00 Ann: opens 1B
      19:00 Cy: lights 2A for fried onions
      19:00 Cy: opens 2A
      19:00 Di: lights 4A for ONIONS
      19:09 Bo: smells fried onions on 3
      19:10 Bo: smells onions on 2
      19:20 Bo: smells jam on 4
      """,
  )
  expect drawn.rooms_with("pan") == ["1B", "2A", "3½", "4A"]
  expect yellow_rooms(drawn.rooms_of_pools()) == ["1B", "4A", "landing 1", "landing 2"]
}
