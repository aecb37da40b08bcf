// A slow reading of an evening, as README.md describes it, for tests to compare the program with.
// It deliberately shares no helper with the code that it checks.
import ./evenings
import ./house { Action, Door, Evening, Event, Flat, Floor, Side }
import ./reasons { Reason }
import ./smell { ExtraKitchen }

pub fn was_open(evening: Evening, door: Door, minute: Int) -> Bool {
  was_on(evening, minute, door is :stairs(_), :opens(door), :shuts(door))
}

pub fn was_cooking(evening: Evening, flat: Flat, dish: Str, minute: Int) -> Bool {
  was_on(evening, minute, false, :lights(flat, dish), :turns_off(flat))
}

fn was_on(evening: Evening, minute: Int, at_first: Bool, on: Action, off: Action) -> Bool {
  var is_on = at_first
  for event in evening.events {
    if event.minute == minute and event.action == on { return true }
    if event.minute <= minute and event.action == on { is_on = true }
    if event.minute <= minute and event.action == off { is_on = false }
  }

  is_on
}

// Lets a smell spread forward a minute at a time, where the program searches backward. The result
// says, for each minute and each half flight, when the freshest smell there left its pan.
// `released` gives the same for the smell that comes out of a kitchen onto that level in that
// minute.
fn spread(evening: Evening, until: Int, released: fn(Int, Int) -> Int?) -> Map<(Int, Int), Int> {
  var freshest = Map<(Int, Int), Int>()
  for minute in until - 30..=until {
    for level in 0..2 * evening.floors {
      var arrivals = [
        freshest.get((minute - 1, level)) else 0,
        released(minute, level) else 0,
        0,
        0,
      ]
      if level % 2 == 1 or was_open(evening, :stairs(level / 2 + 1), minute) {
        arrivals[2] = freshest.get((minute - 1, level - 1)) else 0
      }

      // A sinking smell passes the door in the minute that it leaves the landing.
      left_at = minute - 2
      if level % 2 == 0 or was_open(evening, :stairs(level / 2 + 2), left_at) {
        arrivals[3] = freshest.get((left_at, level + 1)) else 0
      }

      freshest[(minute, level)] = arrivals.max() else 0
    }
  }

  freshest
}

// Returns when the freshest smell of this dish on a landing left a flat's pan, unless it has faded.
pub fn freshest_from_flats(evening: Evening, floor: Floor, dish: Str, now: Int) -> Int? {
  freshest_from(evening, floor, dish, now, _ => true)
}

// Returns the flat that gets the blame: the one with the freshest smell, then the lowest, then A.
pub fn culprit(evening: Evening, floor: Floor, dish: Str, now: Int) -> Flat? {
  cooked = try freshest_from_flats(evening, floor, dish, now)
  for home in 1..=evening.floors {
    for side in [Side.left, :right] {
      suspect = Flat { floor: home, side }
      if was_cooking(evening, suspect, dish, cooked)
          and freshest_from(evening, floor, dish, now, flat => flat == suspect) == cooked {
        return suspect
      }
    }
  }

  panic("the smell came from nowhere")
}

fn freshest_from(
  evening: Evening,
  floor: Floor,
  dish: Str,
  now: Int,
  is_suspect: fn(Flat) -> Bool,
) -> Int? {
  freshest = spread(evening, now, (minute, level) => {
    if level % 2 == 1 { return none }
    var cooked: Int? = none
    for earlier in now - 30..minute {
      for side in Side.all {
        flat = Flat { floor: level / 2 + 1, side }
        if not is_suspect(flat) { continue }
        if was_open(evening, :flat(flat), minute) and was_cooking(evening, flat, dish, earlier) {
          cooked = earlier
        }
      }
    }

    cooked
  })

  cooked = try freshest.get((now, 2 * (floor - 1)))
  if now - cooked <= 30 { cooked } else { none }
}

// Says whether a kitchen at the turn above this floor, whose door opens then, reaches a landing.
pub fn extra_reaches(evening: Evening, above: Int, opens: Int, floor: Floor, now: Int) -> Bool {
  freshest_from_extra(evening, above, opens, floor, now) is not none
}

// Returns when the freshest smell on a landing left such a kitchen's pan, unless it has faded.
pub fn freshest_from_extra(
  evening: Evening,
  above: Int,
  opens: Int,
  floor: Floor,
  now: Int,
) -> Int? {
  freshest = spread(evening, now, (minute, level) => {
    if level == 2 * above - 1 and minute >= opens { minute - 1 } else { none }
  })

  cooked = try freshest.get((now, 2 * (floor - 1)))
  if now - cooked <= 30 { cooked } else { none }
}

// Returns the floor and the minute of each whiff that no flat's smell reaches.
pub fn stray_whiffs(evening: Evening) -> List<(Floor, Int)> {
  evening.events.filter_map(event => {
    :smells(floor, dish) = event.action else return none
    if freshest_from_flats(evening, floor, dish, event.minute) is not none { return none }
    (floor, Int(event.minute))
  })
}

pub fn serves_all(evening: Evening, extras: [ExtraKitchen], strays: [(Floor, Int)]) -> Bool {
  strays.all(((floor, now)) => {
    extras.any(kitchen => extra_reaches(evening, kitchen.above, kitchen.opens, floor, now))
  })
}

// Adds up the minutes from door to nose, each by the freshest smell, or returns none if some whiff
// has no kitchen.
pub fn total_delay(evening: Evening, extras: [ExtraKitchen], strays: [(Floor, Int)]) -> Int? {
  var total = 0
  for (floor, now) in strays {
    smells = extras.filter_map(kitchen => {
      freshest_from_extra(evening, kitchen.above, kitchen.opens, floor, now)
    })

    total += now - (try smells.max() + 1)
  }

  total
}

// Returns the evening as it would be if the flat's door and every stair door were always open,
// apart from those that are to stay as logged.
fn propped_open(evening: Evening, flat: Flat, as_logged: [Door]) -> Evening {
  var events =
    evening.events.filter(event => not (event.action is :shuts(door) and not as_logged.has(door)))
  if not as_logged.has(:flat(flat)) {
    events.insert(0, Event { minute: 0, who: "Ann", action: :opens(:flat(flat)) })
  }

  Evening { ..evening, events }
}

// Follows the reasons' definitions to the letter, by letting smell spread through altered logs.
pub fn reason_against(evening: Evening, flat: Flat, floor: Floor, now: Int) -> Reason? {
  all_day = Event { minute: 0, who: "Ann", action: :lights(flat, "onions") }
  if not fits(propped_open(Evening { ..evening, events: [all_day] }, flat, []), flat, floor, now) {
    return :too_far
  }

  if fits(propped_open(evening, flat, []), flat, floor, now) {
    var doors: List<Door> = [:flat(flat)]
    for upper in flat.floor + 1..=floor { doors.push(:stairs(upper)) }
    for upper in reverse floor + 1..flat.floor + 1 { doors.push(:stairs(upper)) }
    for at, door in doors {
      if not fits(propped_open(evening, flat, doors[..at + 1]), flat, floor, now) {
        return :held_back(door)
      }
    }

    return none
  }

  for minute in reverse evenings.first_minute..now + 1 {
    if was_cooking(evening, flat, "onions", minute) {
      return if now - minute > 30 { :faded } else { :lit_too_late }
    }
  }

  :lit_too_late
}

fn fits(evening: Evening, flat: Flat, floor: Floor, now: Int) -> Bool {
  freshest_from(evening, floor, "onions", now, suspect => suspect == flat) is not none
}
