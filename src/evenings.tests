// Small, busy evenings for generated tests, and a slow reading of them that README.md describes.
import random
import ./focus { Focus }
import ./house { Action, Door, Evening, Event, Flat, Floor, Side }
import ./smell { ExtraKitchen }

pub const first_minute = 19 * 60

// There are few flats and two dishes, so that the events get in each other's way.
pub fn busy_evening(seed: Int) -> Evening {
  var rng = random.new(seed), events = List<Event>(), minute = first_minute
  floors = Floor(if rng.chance(0.2) { rng.between(8, 18) } else { rng.between(1, 4) })
  for _ in 0..rng.below(30) {
    minute += [0, 0, 1, 1, 2, 3, 9][rng.below(7)]
    events.push(Event { minute, who: "Ann", action: any_action(edit rng, floors) })
  }

  Evening { address: none, floors, events }
}

fn any_action(edit rng: random.Rng, floors: Floor) -> Action {
  floor = Floor(rng.between(1, floors))
  side: Side = if rng.chance(0.8) { :left } else { :right }
  flat = Flat { floor: if rng.chance(0.5) { 1 } else { floor }, side }
  dish = if rng.chance(0.8) { "onions" } else { "toast" }
  match rng.below(12) {
    0..=1 => :lights(flat, dish)
    2 => :turns_off(flat)
    3..=4 => :opens(:flat(flat))
    5 => :shuts(:flat(flat))
    6 if floor > 1 => :opens(:stairs(floor))
    7..=8 if floor > 1 => :shuts(:stairs(floor))
    else => :smells(floor, dish)
  }
}

// Nobody cooks, and stair doors stay shut for long spells, so it often takes several extra
// kitchens. Between those spells, a whiff may be in reach of more than one.
pub fn haunted_evening(seed: Int) -> Evening {
  var rng = random.new(seed), events = List<Event>(), minute = first_minute
  floors = Floor(rng.between(3, 7))
  doors = List.filled_by(rng.between(1, 3), _ => Door.stairs(Floor(rng.between(2, floors))))
  for _ in 0..rng.between(2, 5) {
    for door in doors {
      action: Action = if rng.chance(0.6) { :shuts(door) } else { :opens(door) }
      events.push(Event { minute, who: "Ann", action })
    }

    minute += rng.between(20, 45)
    for _ in 0..rng.between(1, 2) {
      events.push(Event {
        minute,
        who: "Bo",
        action: :smells(Floor(rng.between(1, floors)), "jam"),
      })

      minute += rng.below(3)
    }
  }

  Evening { address: none, floors, events }
}

// Shut stair doors part the house into sections of three floors. In each, a whiff at the top is
// followed by one at the bottom, often three minutes later, which lets a door open as late on
// either turn between them. Then the stair doors open, and later whiffs are in reach of several
// kitchens.
pub fn tied_evening(seed: Int) -> Evening {
  var rng = random.new(seed), deeds = List<(Int, Action)>()
  floors = 3 * rng.between(2, 3)
  for bottom in 1..floors by 3 {
    minute = 40 + rng.below(5)
    deeds.push((minute, :smells(Floor(bottom + 2), "jam")))
    deeds.push((minute + [2, 3, 3, 3, 4][rng.below(5)], :smells(Floor(bottom), "jam")))
    if bottom > 1 {
      deeds.push((0, :shuts(:stairs(Floor(bottom)))))
      deeds.push((rng.between(45, 55), :opens(:stairs(Floor(bottom)))))
    }
  }

  for _ in 0..rng.between(1, 6) {
    deeds.push((rng.between(50, 65), :smells(Floor(rng.between(1, floors)), "jam")))
  }

  events = deeds
    .sorted_by(deed => deed.0)
    .map(((minute, action)) => Event { minute: first_minute + minute, who: "Bo", action })
  Evening { address: none, floors, events }
}

// Several flats cook with their doors open, so that they compete for the blame, and their trails
// share the stairs in both directions.
fn crowded_evening(seed: Int) -> Evening {
  var rng = random.new(seed), events = List<Event>(), minute = first_minute
  floors = Floor(rng.between(2, 5))
  for _ in 0..rng.between(2, 6) {
    flat = Flat { floor: Floor(rng.between(1, floors)), side: Side.all[rng.below(2)] }
    for action in [Action.lights(flat, ["onions", "toast"][rng.below(2)]), :opens(:flat(flat))] {
      events.push(Event { minute, who: "Ann", action })
    }
  }

  for _ in 0..rng.between(4, 12) {
    minute += rng.below(6)
    events.push(Event { minute, who: "Bo", action: any_action(edit rng, floors) })
  }

  Evening { address: none, floors, events }
}

// A test that calls this runs on every kind of evening.
pub fn of_each_kind(seed: Int) -> Evening {
  each(busy_evening(seed), haunted_evening(seed), crowded_evening(seed))
}

// Returns an evening of each kind, the name of a dish that's smelled in it and the focus on that
// dish, or none if nobody smells a thing. Some whiffs are made toast, so that even a haunted
// evening has two dishes.
pub fn following_a_dish(seed: Int) -> (Evening, Text, Focus)? {
  var rng = random.new(seed), names = List<Text>()
  plain = of_each_kind(seed)
  var events = copy plain.events
  for edit event in events {
    :smells(floor, dish) = copy event.action else continue
    name: Text = if rng.chance(0.3) { "toast" } else { dish }
    event.action = :smells(floor, name)
    names.push(name)
  }

  evening = Evening { ..plain, events }
  name = try rng.choice(names)
  (evening, name, Focus.on(evening, name) else panic("{name} is smelled"))
}

// Returns the events in which someone smells something.
pub fn whiffs_in(evening: Evening) -> List<Event> {
  evening.events.filter(event => event.action is :smells(_, _))
}

pub fn was_open(evening: Evening, door: Door, minute: Int) -> Bool {
  was_on(evening, minute, door is :stairs(_), :opens(door), :shuts(door))
}

pub fn was_cooking(evening: Evening, flat: Flat, dish: Str, minute: Int) -> Bool {
  was_on(evening, minute, false, :lights(flat, dish), :turns_off(flat))
}

fn was_on(evening: Evening, minute: Int, at_first: Bool, on: Action, off: Action) -> Bool {
  var is_on = at_first
  for event in evening.events {
    if event.minute == minute and event.action == on { return true }
    if event.minute <= minute and event.action == on { is_on = true }
    if event.minute <= minute and event.action == off { is_on = false }
  }

  is_on
}

// Lets a smell spread forward a minute at a time, where the program searches backward. The result
// says, for each minute and each half flight, when the freshest smell there left its pan.
// `released` gives the same for the smell that comes out of a kitchen onto that level in that
// minute.
fn spread(evening: Evening, until: Int, released: fn(Int, Int) -> Int?) -> Map<(Int, Int), Int> {
  var freshest = Map<(Int, Int), Int>()
  for minute in until - 30..=until {
    for level in 0..2 * evening.floors {
      var arrivals = [
        freshest.get((minute - 1, level)) else 0,
        released(minute, level) else 0,
        0,
        0,
      ]
      if level % 2 == 1 or was_open(evening, :stairs(level / 2 + 1), minute) {
        arrivals[2] = freshest.get((minute - 1, level - 1)) else 0
      }

      // A sinking smell passes the door in the minute that it leaves the landing.
      left_at = minute - 2
      if level % 2 == 0 or was_open(evening, :stairs(level / 2 + 2), left_at) {
        arrivals[3] = freshest.get((left_at, level + 1)) else 0
      }

      freshest[(minute, level)] = arrivals.max() else 0
    }
  }

  freshest
}

// Returns when the freshest smell of this dish on a landing left a flat's pan, unless it has faded.
pub fn freshest_from_flats(evening: Evening, floor: Floor, dish: Str, now: Int) -> Int? {
  freshest_from(evening, floor, dish, now, _ => true)
}

// Returns the flat that gets the blame: the one with the freshest smell, then the lowest, then A.
pub fn culprit(evening: Evening, floor: Floor, dish: Str, now: Int) -> Flat? {
  cooked = try freshest_from_flats(evening, floor, dish, now)
  for home in 1..=evening.floors {
    for side in [Side.left, :right] {
      suspect = Flat { floor: home, side }
      if was_cooking(evening, suspect, dish, cooked)
          and freshest_from(evening, floor, dish, now, flat => flat == suspect) == cooked {
        return suspect
      }
    }
  }

  panic("the smell came from nowhere")
}

pub fn freshest_from(
  evening: Evening,
  floor: Floor,
  dish: Str,
  now: Int,
  is_suspect: fn(Flat) -> Bool,
) -> Int? {
  freshest = spread(evening, now, (minute, level) => {
    if level % 2 == 1 { return none }
    var cooked: Int? = none
    for earlier in now - 30..minute {
      for side in Side.all {
        flat = Flat { floor: level / 2 + 1, side }
        if not is_suspect(flat) { continue }
        if was_open(evening, :flat(flat), minute) and was_cooking(evening, flat, dish, earlier) {
          cooked = earlier
        }
      }
    }

    cooked
  })

  cooked = try freshest.get((now, 2 * (floor - 1)))
  if now - cooked <= 30 { cooked } else { none }
}

// Says whether a kitchen at the turn above this floor, whose door opens then, reaches a landing.
pub fn extra_reaches(evening: Evening, above: Int, opens: Int, floor: Floor, now: Int) -> Bool {
  freshest_from_extra(evening, above, opens, floor, now) is not none
}

// Returns when the freshest smell on a landing left such a kitchen's pan, unless it has faded.
pub fn freshest_from_extra(
  evening: Evening,
  above: Int,
  opens: Int,
  floor: Floor,
  now: Int,
) -> Int? {
  freshest = spread(evening, now, (minute, level) => {
    if level == 2 * above - 1 and minute >= opens { minute - 1 } else { none }
  })

  cooked = try freshest.get((now, 2 * (floor - 1)))
  if now - cooked <= 30 { cooked } else { none }
}

// Returns the floor and the minute of each whiff that no flat's smell reaches.
pub fn stray_whiffs(evening: Evening) -> List<(Floor, Int)> {
  evening.events.filter_map(event => {
    :smells(floor, dish) = event.action else return none
    if freshest_from_flats(evening, floor, dish, event.minute) is not none { return none }
    (floor, Int(event.minute))
  })
}

pub fn serves_all(evening: Evening, extras: [ExtraKitchen], strays: [(Floor, Int)]) -> Bool {
  strays.all(((floor, now)) => {
    extras.any(kitchen => extra_reaches(evening, kitchen.above, kitchen.opens, floor, now))
  })
}
