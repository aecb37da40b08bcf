// Evenings for tests, fixed and generated, and ways to pick out an evening's whiffs and dishes.
import random
import ./focus { Focus }
import ./house { Action, Door, Evening, Event, Flat, Floor, Side }
import ./logbook

pub const first_minute = 19 * 60

// Two logs of six floors. The plums need an extra kitchen, and the soup doesn't.
pub const plums = "floors 6\n19:42 Ann: smells plums on 5\n19:43 Bo: smells plums on 4"

pub const soup =
  "floors 6\n19:00 Ann: lights 1A for soup\n19:01 Ann: opens 1A\n19:05 Bo: smells soup on 2"

const example_log: [u8] = embed "../examples/quince-street.log"

pub fn quince_street() -> Evening { logbook.parse(example_log.utf8_lossy()) }

// There are few flats and two dishes, so that the events get in each other's way.
pub fn busy_evening(seed: Int) -> Evening {
  var rng = random.new(seed), events = List<Event>(), minute = first_minute
  floors = Floor(if rng.chance(0.2) { rng.between(8, 18) } else { rng.between(1, 4) })
  for _ in 0..rng.below(30) {
    minute += [0, 0, 1, 1, 2, 3, 9][rng.below(7)]
    events.push(Event { minute, who: "Ann", action: any_action(edit rng, floors) })
  }

  Evening { address: none, floors, events }
}

fn any_action(edit rng: random.Rng, floors: Floor) -> Action {
  floor = Floor(rng.between(1, floors))
  side: Side = if rng.chance(0.8) { :left } else { :right }
  flat = Flat { floor: if rng.chance(0.5) { 1 } else { floor }, side }
  dish = if rng.chance(0.8) { "onions" } else { "toast" }
  match rng.below(12) {
    0..=1 => :lights(flat, dish)
    2 => :turns_off(flat)
    3..=4 => :opens(:flat(flat))
    5 => :shuts(:flat(flat))
    6 if floor > 1 => :opens(:stairs(floor))
    7..=8 if floor > 1 => :shuts(:stairs(floor))
    else => :smells(floor, dish)
  }
}

// Nobody cooks, and stair doors stay shut for long spells, so it often takes several extra
// kitchens. Between those spells, a whiff may be in reach of more than one.
pub fn haunted_evening(seed: Int) -> Evening {
  var rng = random.new(seed), events = List<Event>(), minute = first_minute
  floors = Floor(rng.between(3, 7))
  doors = List.filled_by(rng.between(1, 3), _ => Door.stairs(Floor(rng.between(2, floors))))
  for _ in 0..rng.between(2, 5) {
    for door in doors {
      action: Action = if rng.chance(0.6) { :shuts(door) } else { :opens(door) }
      events.push(Event { minute, who: "Ann", action })
    }

    minute += rng.between(20, 45)
    for _ in 0..rng.between(1, 2) {
      events.push(Event {
        minute,
        who: "Bo",
        action: :smells(Floor(rng.between(1, floors)), "jam"),
      })

      minute += rng.below(3)
    }
  }

  Evening { address: none, floors, events }
}

// Shut stair doors part the house into sections of three floors. In each, a whiff at the top is
// followed by one at the bottom, often three minutes later, which lets a door open as late on
// either turn between them. Then the stair doors open, and later whiffs are in reach of several
// kitchens.
pub fn tied_evening(seed: Int) -> Evening {
  var rng = random.new(seed), deeds = List<(Int, Action)>()
  floors = 3 * rng.between(2, 3)
  for bottom in 1..floors by 3 {
    minute = 40 + rng.below(5)
    deeds.push((minute, :smells(Floor(bottom + 2), "jam")))
    deeds.push((minute + [2, 3, 3, 3, 4][rng.below(5)], :smells(Floor(bottom), "jam")))
    if bottom > 1 {
      deeds.push((0, :shuts(:stairs(Floor(bottom)))))
      deeds.push((rng.between(45, 55), :opens(:stairs(Floor(bottom)))))
    }
  }

  for _ in 0..rng.between(1, 6) {
    deeds.push((rng.between(50, 65), :smells(Floor(rng.between(1, floors)), "jam")))
  }

  events = deeds
    .sorted_by(deed => deed.0)
    .map(((minute, action)) => Event { minute: first_minute + minute, who: "Bo", action })
  Evening { address: none, floors, events }
}

// Several flats cook with their doors open, so that they compete for the blame, and their trails
// share the stairs in both directions.
fn crowded_evening(seed: Int) -> Evening {
  var rng = random.new(seed), events = List<Event>(), minute = first_minute
  floors = Floor(rng.between(2, 5))
  for _ in 0..rng.between(2, 6) {
    flat = Flat { floor: Floor(rng.between(1, floors)), side: Side.all[rng.below(2)] }
    for action in [Action.lights(flat, ["onions", "toast"][rng.below(2)]), :opens(:flat(flat))] {
      events.push(Event { minute, who: "Ann", action })
    }
  }

  for _ in 0..rng.between(4, 12) {
    minute += rng.below(6)
    events.push(Event { minute, who: "Bo", action: any_action(edit rng, floors) })
  }

  Evening { address: none, floors, events }
}

// One flat cooks on and off, while its door and the stair doors keep opening and shutting.
pub fn drafty_evening(edit rng: random.Rng) -> Evening {
  var events = List<Event>(), minute = first_minute
  flat = Flat { floor: Floor(rng.between(1, 4)), side: :right }
  for _ in 0..25 {
    door: Door = if rng.chance(0.3) { :flat(flat) } else { :stairs(Floor(rng.between(2, 4))) }
    action: Action = match rng.below(10) {
      0 => :lights(flat, "onions")
      1 => :turns_off(flat)
      2..=5 => :opens(door)
      else => :shuts(door)
    }

    events.push(Event { minute, who: "Ann", action })
    minute += rng.below(5)
  }

  Evening { address: none, floors: 4, events }
}

// A test that calls this runs on every kind of evening.
pub fn of_each_kind(seed: Int) -> Evening {
  each(busy_evening(seed), haunted_evening(seed), crowded_evening(seed))
}

// Returns the focus on a dish that somebody smells in this evening.
pub fn focus_on(evening: Evening, dish: Str) -> Focus {
  Focus.on(evening, dish) else panic("nobody smells {dish}")
}

// Returns an evening of each kind, the name of a dish that's smelled in it and the focus on that
// dish, or none if nobody smells a thing. Some whiffs are made toast, so that even a haunted
// evening has two dishes.
pub fn following_a_dish(seed: Int) -> (Evening, Text, Focus)? {
  var rng = random.new(seed), names = List<Text>()
  plain = of_each_kind(seed)
  var events = copy plain.events
  for edit event in events {
    :smells(floor, dish) = copy event.action else continue
    name: Text = if rng.chance(0.3) { "toast" } else { dish }
    event.action = :smells(floor, name)
    names.push(name)
  }

  evening = Evening { ..plain, events }
  name = try rng.choice(names)
  (evening, name, focus_on(evening, name))
}

// Returns the events in which someone smells something.
pub fn whiffs_in(evening: Evening) -> List<Event> {
  evening.events.filter(event => event.action is :smells(_, _))
}
