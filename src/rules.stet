// What a log says of doors and pans, and what it means for a trail to explain a whiff. The claims
// are stated in these terms, which follow README.md. They read the events themselves, and
// deliberately share no helper or constant with the search in smell.stet.
import ./house { Door, Evening, Event, Flat }
import ./smell { ExtraKitchen, Stop, Trail, Whiff }
import ./timeline { Dish }

// A door is open in any minute in which it's opened, however briefly, and in any that it ends open.
pub spec fn was_open(events: [Event], door: Door, minute: Int) -> Bool {
  opaque

  is_opened_in(events, door, minute) or is_left_open(events, door, minute)
}

pub spec fn is_opened_in(events: [Event], door: Door, minute: Int) -> Bool {
  any event in events { event.minute == minute and event.action == :opens(door) }
}

// The last line about it so far decides. If there's none, only a stair door is open.
pub spec fn is_left_open(events: [Event], door: Door, minute: Int) -> Bool {
  last = events.last() else return door is :stairs(_)
  if last.minute <= minute and last.action == :opens(door) { return true }
  if last.minute <= minute and last.action == :shuts(door) { return false }
  is_left_open(events[..events.size - 1], door, minute)
}

// The same goes for a pan, which is on from when it's lit until its stove is turned off.
pub spec fn was_cooking(events: [Event], flat: Flat, dish: Dish, minute: Int) -> Bool {
  opaque

  is_lit_in(events, flat, dish, minute) or is_left_cooking(events, flat, dish, minute)
}

pub spec fn is_lit_in(events: [Event], flat: Flat, dish: Dish, minute: Int) -> Bool {
  any event in events { event.minute == minute and lights(event, flat, dish) }
}

pub spec fn is_left_cooking(events: [Event], flat: Flat, dish: Dish, minute: Int) -> Bool {
  last = events.last() else return false
  if last.minute <= minute and lights(last, flat, dish) { return true }
  if last.minute <= minute and last.action == :turns_off(flat) { return false }
  is_left_cooking(events[..events.size - 1], flat, dish, minute)
}

pub spec fn lights(event: Event, flat: Flat, dish: Dish) -> Bool {
  event.action is :lights(lit, name) and lit == flat and dish.is_named(name)
}

// Smell moves half a flight at a time, in at least a minute upward or two downward. A stair door
// is at the top of its flight, so it has to be open as a climb ends, or as the two minutes of
// sinking begin. The stairs end under the roof.
pub spec fn is_move(evening: Evening, from: Stop, to: Stop) -> Bool {
  if to.level == from.level + 1 {
    to.level < 2 * evening.floors
      and to.minute >= from.minute + 1
      and if to.level % 2 == 0 {
        was_open(evening.events, :stairs(to.level / 2 + 1), to.minute)
      }
  } else {
    to.level == from.level - 1
      and to.minute >= from.minute + 2
      and if from.level % 2 == 0 {
        was_open(evening.events, :stairs(from.level / 2 + 1), to.minute - 2)
      }
  }
}

pub spec fn is_walk(evening: Evening, stops: [Stop]) -> Bool {
  every i in 1..stops.size { is_move(evening, stops[i - 1], stops[i]) }
}

// The dish is cooking, and later its smell comes out through the kitchen's open door.
pub spec fn leaves_kitchen(evening: Evening, whiff: Whiff, trail: Trail, first: Stop) -> Bool {
  trail.cooked < first.minute and match trail.source {
    :flat(flat) => flat.floor <= evening.floors
      and first.level == 2 * flat.floor - 2
      and was_cooking(evening.events, flat, whiff.dish, trail.cooked)
      and was_open(evening.events, :flat(flat), first.minute)
    :extra(kitchen) => kitchen.above <= evening.floors
      and first.level == 2 * kitchen.above - 1
      and kitchen.opens <= first.minute
  }
}

// The smell is on the landing in time, and hasn't faded.
pub spec fn reaches_nose(whiff: Whiff, trail: Trail, last: Stop) -> Bool {
  last.level == 2 * whiff.floor - 2
    and last.minute <= whiff.minute
    and whiff.minute - trail.cooked <= 30
}

// A trail may wait anywhere, and wander up and down as it likes.
pub spec fn explains(evening: Evening, trail: Trail, whiff: Whiff) -> Bool {
  trail.stops.size > 0
    and leaves_kitchen(evening, whiff, trail, trail.stops[0])
    and is_walk(evening, trail.stops)
    and reaches_nose(whiff, trail, trail.stops[trail.stops.size - 1])
}

pub spec fn fits_no_flat(evening: Evening, whiff: Whiff) -> Bool {
  every trail: Trail {
    if trail.source is :flat(_) { not explains(evening, trail, whiff) }
  }
}

pub spec fn can_cause(evening: Evening, kitchen: ExtraKitchen, whiff: Whiff) -> Bool {
  any trail: Trail {
    trail.source == :extra(kitchen) and explains(evening, trail, whiff)
  }
}

// With these extra kitchens beside the flats, no whiff is left unexplained.
pub spec fn are_enough(evening: Evening, kitchens: [ExtraKitchen], whiffs: [Whiff]) -> Bool {
  every whiff in whiffs {
    if fits_no_flat(evening, whiff) {
      any kitchen in kitchens { can_cause(evening, kitchen, whiff) }
    }
  }
}

// The whiffs are the log's own, in its order.
pub spec fn are_whiffs_of(events: [Event], whiffs: [Whiff]) -> Bool {
  sniffs = events.filter(event => event.action is :smells(_, _))
  whiffs.size == sniffs.size and every i in 0..sniffs.size {
    sniffs[i].action is :smells(floor, name)
      and whiffs[i].floor == floor
      and whiffs[i].minute == sniffs[i].minute
      and whiffs[i].dish.is_named(name)
  }
}
