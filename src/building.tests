import ./evenings
import ./picture { Picture }
import ./slow_model

test "the house shows who cooked, who smelled something and how the doors were left" {
  drawn = picture.of_log(
    "{evenings.soup}\n19:06 Bo: shuts stairs 3\n19:07 Bo: opens 2B\n19:08 Bo: shuts 2B"
  )
  expect drawn.count("stove") == 12 and drawn.count("pan") == 1
  expect drawn.count("neighbor") == 1
  expect drawn.count("open_door") == 1 and drawn.count("shut_door") == 11
  expect drawn.count("open_stair_door") == 4 and drawn.count("shut_stair_door") == 1
}

test "the doors that are drawn open are the ones that the smell passed, or that were left open" {
  drawn = picture.of_log("""
    floors 4
    19:00 Ann: lights 1B for soup
    19:01 Ann: opens 1B
    19:02 Bo: opens 3A
    19:03 Cy: opens 2A
    19:04 Cy: shuts 2A
    19:05 Cy: smells soup on 2
    19:06 Ann: shuts 1B
    19:06 Cy: shuts stairs 2
    19:07 Bo: shuts stairs 3
    """)
  expect drawn.rooms_with("open_door") == ["1B", "3A"]
  expect drawn.rooms_with("shut_door") == ["1A", "2A", "2B", "3B", "4A", "4B"]
  expect drawn.rooms_with("open_stair_door") == ["landing 2", "landing 4"]
  expect drawn.rooms_with("shut_stair_door") == ["landing 3"]
}

// Returns the rooms that a line down the poster passes through.
fn rooms_down(drawn: Picture, x: F64) -> List<Text> {
  var rooms =
    List.filled_by(100, y => drawn.room_at(Point { x, y: 10.0 * F64(y) })).filter_map(room => room)
  rooms.dedup()
  rooms
}

test "the plates are on the right rooms, with A on the left" {
  drawn = picture.of_log("floors 2\n19:00 Ann: smells jam on 2")
  expect rooms_down(drawn, 300.0) == ["outdoors", "2A", "1A", "outdoors"]
  expect rooms_down(drawn, 1100.0) == ["outdoors", "2B", "1½", "1B", "outdoors"]
}

test "each door is drawn once, and is open just if a trail passes it or it's left open" (
  seed: Int,
) {
  evening = evenings.of_each_kind(seed)
  drawn = Picture(evening)
  notes = drawn.notes()
  next_day = evenings.first_minute + house.minutes_per_day

  // An extra kitchen's door is always open.
  var expected = Map<Text, List<Text>>()
  expected["open_door"] =
    Set.of(notes.map(note => note.kitchen).filter(name => name.ends_with("½"))).keys()
  for floor in 1..=evening.floors {
    for side in Side.all {
      flat = Flat { floor, side }
      is_open = notes.any(note => note.kitchen == flat.name())
        or slow_model.was_open(evening, :flat(flat), next_day)
      expected.get_or_insert(if is_open { "open_door" } else { "shut_door" }, []).push(flat.name())
    }

    if floor == 1 { continue }
    is_open = notes.any(
      note => ["landing {floor - 1}", "landing {floor}"].all(room => note.rooms().has(room))
    ) or slow_model.was_open(evening, :stairs(floor), next_day)
    expected.get_or_insert(if is_open { "open_stair_door" } else { "shut_stair_door" }, [])
      .push("landing {floor}")
  }

  for door in ["open_door", "shut_door", "open_stair_door", "shut_stair_door"] {
    expect drawn.rooms_with(door) == expected.get_or_insert(door, []).sorted()
  }
}

test "the pans and the neighbors are in the rooms where the log puts them" (seed: Int) {
  evening = evenings.of_each_kind(seed)
  drawn = Picture(evening)
  var kitchens = Set.of(drawn.notes().map(note => note.kitchen)), landings = Set<Text>()
  for event in evening.events {
    if event.action is :lights(flat, _) { _ = kitchens.add(flat.name()) }
    if event.action is :smells(floor, _) { _ = landings.add("landing {floor}") }
  }

  expect drawn.rooms_with("pan") == kitchens.keys().sorted()
  expect drawn.rooms_with("neighbor") == landings.keys().sorted()
}

test "when a dish is followed, every pan stays, and only its whiffs have neighbors" (seed: Int) {
  (evening, dish, focus) = evenings.following_a_dish(seed) else return
  (drawn, whole) = (Picture(evening, focus), Picture(evening))
  for prop in ["pan", "pulled_chair"] { expect drawn.rooms_with(prop) == whole.rooms_with(prop) }

  var landings = Set<Text>()
  for event in evening.events {
    if event.action is :smells(floor, name) and name == dish { _ = landings.add("landing {floor}") }
  }

  expect drawn.rooms_with("neighbor") == landings.keys().sorted()
}

test "a door that only an untraced smell passed is drawn as the log leaves it" {
  (dish, open_door) = each(("soup", "1A"), ("toast", "1B"))
  drawn = picture.of_dish(dish, """
    floors 1
    19:00 Ann: lights 1A for soup
    19:00 Ann: opens 1A
    19:00 Cy: lights 1B for toast
    19:00 Cy: opens 1B
    19:05 Bo: smells soup on 1
    19:05 Bo: smells toast on 1
    19:06 Ann: shuts 1A
    19:06 Cy: shuts 1B
    """)
  expect drawn.rooms_with("open_door") == [open_door]
}

test "a ledge leads into an extra kitchen, or else stops well short of the wall" (seed: Int) {
  evening = evenings.of_each_kind(seed)
  drawn = Picture(evening)
  extras = drawn.rooms_with("pulled_chair")
  expect drawn.rooms_off_ledges() == List.filled_by(evening.floors, below => {
    if extras.has("{below + 1}½") { "{below + 1}½" } else { "landing {below + 1}" }
  })
}
