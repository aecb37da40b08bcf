// What must never happen, said of the log's own lines. These follow from rules.stet, so a slip in
// its terms can't quietly let smell through a shut door, or hold it back at an open one.
import ./house { Door, Evening, Event, Flat, Floor, Minute }
import ./reasons { Reason }
import ./rules
import ./smell { Stop, Trail, Whiff }

// Nobody smells a flat's dish unless the log has it lit there in an earlier minute.
pub proof fn is_lit_first(evening: Evening, trail: Trail, whiff: Whiff, flat: Flat) {
  require rules.explains(evening, trail, whiff), trail.source == :flat(flat)
  claim any event in evening.events {
    rules.lights(event, flat, whiff.dish) and event.minute < whiff.minute
  }

  walks_forward(evening, trail.stops, 0)
}

// Nothing is smelled from a flat until the log has opened its door.
pub proof fn is_opened_first(evening: Evening, trail: Trail, whiff: Whiff, flat: Flat) {
  require rules.explains(evening, trail, whiff), trail.source == :flat(flat)
  claim any event in evening.events {
    event.action == :opens(:flat(flat)) and event.minute <= whiff.minute
  }

  walks_forward(evening, trail.stops, 0)
}

// The log shuts this door by the minute `from`, and doesn't open it between then and `until`.
pub spec fn stays_shut(events: [Event], door: Door, from: Int, until: Int) -> Bool {
  any shutting in events {
    shutting.action == :shuts(door) and shutting.minute <= from and every event in events {
      event.action != :opens(door) or event.minute < shutting.minute or event.minute > until
    }
  }
}

// No smell gets out of a flat whose door was shut all the while.
pub proof fn stays_in_its_flat(evening: Evening, trail: Trail, whiff: Whiff, flat: Flat) {
  require rules.explains(evening, trail, whiff)
  require stays_shut(evening.events, :flat(flat), trail.cooked, whiff.minute)
  claim trail.source != :flat(flat)

  walks_forward(evening, trail.stops, 0)
  is_never_open(evening, :flat(flat), trail.cooked, whiff.minute, trail.stops[0].minute)
}

// If a stair door was shut all the while, the kitchen and the nose are on the same side of it.
pub proof fn stays_on_its_side(evening: Evening, trail: Trail, whiff: Whiff, floor: Floor) {
  require rules.explains(evening, trail, whiff)
  require stays_shut(evening.events, :stairs(floor), trail.cooked, whiff.minute)
  claim match trail.source {
    :flat(flat) => (flat.floor < floor) == (whiff.floor < floor)
    :extra(kitchen) => (kitchen.above < floor) == (whiff.floor < floor)
  }

  prove every minute in trail.cooked..whiff.minute + 1 {
    not rules.was_open(evening.events, :stairs(floor), minute)
  } by {
    is_never_open(evening, :stairs(floor), trail.cooked, whiff.minute, minute)
  }

  never_crosses(evening, trail.stops, floor, trail.stops.size - 1)
}

// Smell from above a stair door has passed it, while it was open, early enough to sink the rest of
// the way at four minutes a floor.
pub proof fn sinks_from_an_open_door(evening: Evening, trail: Trail, whiff: Whiff, floor: Floor) {
  require rules.explains(evening, trail, whiff), whiff.floor < floor
  require match trail.source {
    :flat(flat) => flat.floor >= floor
    :extra(kitchen) => kitchen.above >= floor
  }

  claim any minute in trail.cooked + 1..whiff.minute - 4 * (floor - whiff.floor) + 1 {
    rules.was_open(evening.events, :stairs(floor), minute)
  }

  sinks_past(evening, trail.stops, floor, trail.stops.size - 1)
}

// A fresh smell that's beside an open stair door can be downstairs four minutes later, whatever
// becomes of that door, so a whiff of it there needs no extra kitchen.
pub proof fn is_not_shut_in(
  evening: Evening,
  whiff: Whiff,
  flat: Flat,
  cooked: Minute,
  escapes: Minute,
  leaves: Minute,
) {
  require flat.floor <= evening.floors, whiff.floor == flat.floor - 1
  require rules.was_cooking(evening.events, flat, whiff.dish, cooked)
  require rules.was_open(evening.events, :flat(flat), escapes)
  require rules.was_open(evening.events, :stairs(flat.floor), leaves)
  require cooked < escapes <= leaves, leaves + 4 <= whiff.minute <= cooked + 30
  claim not rules.fits_no_flat(evening, whiff)

  landing = 2 * flat.floor - 2
  stops: List<Stop> = [
    Stop { level: landing, minute: escapes },
    Stop { level: landing - 1, minute: leaves + 2 },
    Stop { level: landing - 2, minute: leaves + 4 },
  ]
  prove rules.explains(evening, Trail { source: :flat(flat), cooked, stops }, whiff)
}

// Whatever the reason, a flat that's ruled out is one that the smell can't have come from.
pub proof fn is_innocent(evening: Evening, trail: Trail, whiff: Whiff, flat: Flat, reason: Reason) {
  require rules.is_first_reason(evening, whiff, flat, reason), rules.explains(evening, trail, whiff)
  claim trail.source != :flat(flat)

  if trail.source == :flat(flat) {
    keeps_time(evening, trail.stops, whiff, 0)
    match reason {
      :held_back(:flat(_)) => fits_on_the_way(evening, trail, whiff, flat, 2 * flat.floor - 2)
      :held_back(:stairs(floor)) => {
        fits_on_the_way(evening, trail, whiff, flat, 2 * floor - 2)
        fits_on_the_way(evening, trail, whiff, flat, 2 * floor - 3)
      }
      :too_far | :faded | :lit_too_late => {}
    }
  }
}

proof fn fits_on_the_way(evening: Evening, trail: Trail, whiff: Whiff, flat: Flat, level: Int) {
  require rules.explains(evening, trail, whiff), trail.source == :flat(flat)
  require 2 * min(flat.floor, whiff.floor) - 2 <= level <= 2 * max(flat.floor, whiff.floor) - 2
  claim rules.fits_as_far_as(evening, whiff, flat, level)

  index = trail.stops.find_where(stop => stop.level == level) else never
  keeps_time(evening, trail.stops, whiff, index)
  prove rules.sets_out(evening, whiff, flat, Trail { ..trail, stops: trail.stops[..index + 1] })
}

proof fn keeps_time(evening: Evening, stops: [Stop], whiff: Whiff, index: Int) {
  require rules.is_walk(evening, stops), 0 <= index < stops.size
  require stops[stops.size - 1].level == 2 * whiff.floor - 2
  claim stops[index].minute + rules.least_minutes(stops[index].level, whiff)
    <= stops[stops.size - 1].minute
  decreases stops.size - index

  if index + 1 < stops.size { keeps_time(evening, stops, whiff, index + 1) }
}

proof fn sinks_past(evening: Evening, stops: [Stop], floor: Floor, index: Int) {
  require rules.is_walk(evening, stops), 0 <= index < stops.size
  require stops[index].level < 2 * floor - 2 <= stops[0].level
  claim any minute: Int {
    rules.was_open(evening.events, :stairs(floor), minute)
      and stops[0].minute <= minute
      and minute + 2 * (2 * floor - 2 - stops[index].level) <= stops[index].minute
  }

  walks_forward(evening, stops, index - 1)
  if stops[index - 1].level < 2 * floor - 2 { sinks_past(evening, stops, floor, index - 1) }
}

proof fn never_crosses(evening: Evening, stops: [Stop], floor: Floor, index: Int) {
  require rules.is_walk(evening, stops), 0 <= index < stops.size
  require every minute in stops[0].minute..stops[stops.size - 1].minute + 1 {
    not rules.was_open(evening.events, :stairs(floor), minute)
  }

  claim (stops[index].level < 2 * floor - 2) == (stops[0].level < 2 * floor - 2)

  if index > 0 {
    never_crosses(evening, stops, floor, index - 1)
    walks_forward(evening, stops, index - 1)
  }
}

proof fn walks_forward(evening: Evening, stops: [Stop], index: Int) {
  require rules.is_walk(evening, stops), 0 <= index < stops.size
  claim stops[0].minute <= stops[index].minute <= stops[stops.size - 1].minute
}

proof fn is_never_open(evening: Evening, door: Door, from: Int, until: Int, minute: Int) {
  require stays_shut(evening.events, door, from, until), from <= minute <= until
  claim not rules.was_open(evening.events, door, minute)
}
