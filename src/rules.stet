// What a log says of doors and pans, and what it means for a trail to explain a whiff. The claims
// are stated in these terms, which follow README.md. They read the events themselves, and
// deliberately share no helper or constant with the search in smell.stet or reasons.stet.
import ./dish { Dish }
import ./house { Door, Evening, Event, Flat, Floor }
import ./reasons { Reason }
import ./smell { ExtraKitchen, Stop, Trail, Whiff }

// A door is open in any minute in which it's opened, however briefly, and in any that it ends open.
pub spec fn was_open(events: [Event], door: Door, minute: Int) -> Bool {
  opaque

  is_opened_in(events, door, minute) or is_left_open(events, door, minute)
}

pub spec fn is_opened_in(events: [Event], door: Door, minute: Int) -> Bool {
  any event in events { event.minute == minute and event.action == :opens(door) }
}

// The last line about it so far decides. If there's none, only a stair door is open.
pub spec fn is_left_open(events: [Event], door: Door, minute: Int) -> Bool {
  last = events.last() else return door is :stairs(_)
  if last.minute <= minute and last.action == :opens(door) { return true }
  if last.minute <= minute and last.action == :shuts(door) { return false }
  is_left_open(events[..events.size - 1], door, minute)
}

// The same goes for a pan, which is on from when it's lit until its stove is turned off.
pub spec fn was_cooking(events: [Event], flat: Flat, dish: Dish, minute: Int) -> Bool {
  opaque

  is_lit_in(events, flat, dish, minute) or is_left_cooking(events, flat, dish, minute)
}

pub spec fn is_lit_in(events: [Event], flat: Flat, dish: Dish, minute: Int) -> Bool {
  any event in events { event.minute == minute and lights(event, flat, dish) }
}

pub spec fn is_left_cooking(events: [Event], flat: Flat, dish: Dish, minute: Int) -> Bool {
  last = events.last() else return false
  if last.minute <= minute and lights(last, flat, dish) { return true }
  if last.minute <= minute and last.action == :turns_off(flat) { return false }
  is_left_cooking(events[..events.size - 1], flat, dish, minute)
}

pub spec fn lights(event: Event, flat: Flat, dish: Dish) -> Bool {
  event.action is :lights(lit, name) and lit == flat and dish.is_named(name)
}

// Smell moves half a flight at a time, in at least a minute upward or two downward. A stair door
// is at the top of its flight, so it has to be open as a climb ends, or as the two minutes of
// sinking begin. The stairs end under the roof.
pub spec fn is_move(evening: Evening, from: Stop, to: Stop) -> Bool {
  if to.level == from.level + 1 {
    to.level < 2 * evening.floors
      and to.minute >= from.minute + 1
      and if to.level % 2 == 0 {
        was_open(evening.events, :stairs(to.level / 2 + 1), to.minute)
      }
  } else {
    to.level == from.level - 1
      and to.minute >= from.minute + 2
      and if from.level % 2 == 0 {
        was_open(evening.events, :stairs(from.level / 2 + 1), to.minute - 2)
      }
  }
}

pub spec fn is_walk(evening: Evening, stops: [Stop]) -> Bool {
  every i in 1..stops.size { is_move(evening, stops[i - 1], stops[i]) }
}

// The dish is cooking, and later its smell comes out through the kitchen's open door.
pub spec fn leaves_kitchen(evening: Evening, whiff: Whiff, trail: Trail, first: Stop) -> Bool {
  trail.cooked < first.minute and match trail.source {
    :flat(flat) => flat.floor <= evening.floors
      and first.level == 2 * flat.floor - 2
      and was_cooking(evening.events, flat, whiff.dish, trail.cooked)
      and was_open(evening.events, :flat(flat), first.minute)
    :extra(kitchen) => kitchen.above <= evening.floors
      and first.level == 2 * kitchen.above - 1
      and kitchen.opens <= first.minute
  }
}

// The smell is on the landing in time, and hasn't faded.
pub spec fn reaches_nose(whiff: Whiff, trail: Trail, last: Stop) -> Bool {
  last.level == 2 * whiff.floor - 2
    and last.minute <= whiff.minute
    and whiff.minute - trail.cooked <= 30
}

// A trail may wait anywhere, and wander up and down as it likes.
pub spec fn explains(evening: Evening, trail: Trail, whiff: Whiff) -> Bool {
  trail.stops.size > 0
    and leaves_kitchen(evening, whiff, trail, trail.stops[0])
    and is_walk(evening, trail.stops)
    and reaches_nose(whiff, trail, trail.stops[trail.stops.size - 1])
}

pub spec fn fits_no_flat(evening: Evening, whiff: Whiff) -> Bool {
  every trail: Trail {
    if trail.source is :flat(_) { not explains(evening, trail, whiff) }
  }
}

pub spec fn can_cause(evening: Evening, kitchen: ExtraKitchen, whiff: Whiff) -> Bool {
  any trail: Trail {
    trail.source == :extra(kitchen) and explains(evening, trail, whiff)
  }
}

// With these extra kitchens beside the flats, no whiff is left unexplained.
pub spec fn are_enough(evening: Evening, kitchens: [ExtraKitchen], whiffs: [Whiff]) -> Bool {
  every whiff in whiffs {
    if fits_no_flat(evening, whiff) {
      any kitchen in kitchens { can_cause(evening, kitchen, whiff) }
    }
  }
}

// A smell from one of these kitchens can pass its door as late as this, and still cause the whiff.
pub spec fn can_leave_at(
  evening: Evening,
  kitchens: [ExtraKitchen],
  whiff: Whiff,
  minute: Int,
) -> Bool {
  any kitchen in kitchens {
    kitchen.opens <= minute <= whiff.minute
      and can_cause(evening, ExtraKitchen { ..kitchen, opens: minute }, whiff)
  }
}

// The fewest minutes from a smell's passing one of these kitchens' doors to the whiff, counting up
// from `least`. It's 30 if none of them can cause it.
pub spec fn delay(evening: Evening, kitchens: [ExtraKitchen], whiff: Whiff, least: Int) -> Int {
  decreases 30 - least

  if least >= 30 or can_leave_at(evening, kitchens, whiff, whiff.minute - least) { return least }
  delay(evening, kitchens, whiff, least + 1)
}

pub spec fn total_delay(evening: Evening, kitchens: [ExtraKitchen], whiffs: [Whiff]) -> Int {
  whiffs.sum(whiff => if fits_no_flat(evening, whiff) {
    delay(evening, kitchens, whiff, 0)
  } else {
    0
  })
}

// If one kitchen can move with its door opening as late, and leave no whiff unexplained, then that
// adds to the whiffs' delays in all, or else leaves them equal and doesn't put the kitchen lower.
pub spec fn are_nearest(evening: Evening, kitchens: [ExtraKitchen], whiffs: [Whiff]) -> Bool {
  every i in 0..kitchens.size {
    every above: Floor {
      moved = kitchens.with_item_at(i, ExtraKitchen { ..kitchens[i], above })
      gain = total_delay(evening, kitchens, whiffs) - total_delay(evening, moved, whiffs)
      if are_enough(evening, moved, whiffs) {
        gain < 0 or (gain == 0 and above >= kitchens[i].above)
      }
    }
  }
}

// The event is somebody's smelling this very whiff.
pub spec fn logs(event: Event, whiff: Whiff) -> Bool {
  event.action is :smells(floor, name)
    and whiff.floor == floor
    and whiff.minute == event.minute
    and whiff.dish.is_named(name)
}

// The whiffs are the log's own, in its order.
pub spec fn are_whiffs_of(events: [Event], whiffs: [Whiff]) -> Bool {
  logged = events.filter(event => event.action is :smells(_, _))
  whiffs.size == logged.size and every i in 0..logged.size { logs(logged[i], whiffs[i]) }
}

// How long smell takes from a level to the nose if every door is open.
pub spec fn least_minutes(level: Int, whiff: Whiff) -> Int {
  nose = 2 * whiff.floor - 2
  if level <= nose { nose - level } else { 2 * (level - nose) }
}

// Whatever leaves this flat's pan any later can't arrive in time.
pub spec fn last_start(whiff: Whiff, flat: Flat) -> Int {
  whiff.minute - least_minutes(2 * flat.floor - 2, whiff) - 1
}

pub spec fn fits_with_doors_open(evening: Evening, whiff: Whiff, flat: Flat) -> Bool {
  any minute in whiff.minute - 30..last_start(whiff, flat) + 1 {
    was_cooking(evening.events, flat, whiff.dish, minute)
  }
}

// The trail comes from this flat through the doors as they're logged, and is fresh enough for the
// whiff. It may end anywhere.
pub spec fn sets_out(evening: Evening, whiff: Whiff, flat: Flat, trail: Trail) -> Bool {
  trail.source == :flat(flat)
    and trail.stops.size > 0
    and leaves_kitchen(evening, whiff, trail, trail.stops[0])
    and is_walk(evening, trail.stops)
    and whiff.minute - trail.cooked <= 30
}

// The flat would fit, taking the doors as logged as far as this level, and as open from there on.
pub spec fn fits_as_far_as(evening: Evening, whiff: Whiff, flat: Flat, level: Int) -> Bool {
  any trail: Trail {
    sets_out(evening, whiff, flat, trail)
      and trail.stops[trail.stops.size - 1].level == level
      and trail.stops[trail.stops.size - 1].minute + least_minutes(level, whiff) <= whiff.minute
  }
}

// The door is on the way from the flat to the nose, and is the first that rules the flat out.
pub spec fn holds_back(evening: Evening, whiff: Whiff, flat: Flat, door: Door) -> Bool {
  match door {
    :flat(own) => own == flat and not fits_as_far_as(evening, whiff, flat, 2 * flat.floor - 2)
    :stairs(floor) => if flat.floor < floor {
      floor <= whiff.floor
        and fits_as_far_as(evening, whiff, flat, 2 * floor - 3)
        and not fits_as_far_as(evening, whiff, flat, 2 * floor - 2)
    } else {
      whiff.floor < floor
        and fits_as_far_as(evening, whiff, flat, 2 * floor - 2)
        and not fits_as_far_as(evening, whiff, flat, 2 * floor - 3)
    }
  }
}

// As of the whiff's minute, the dish was last cooking there over 30 minutes ago.
pub spec fn has_faded(evening: Evening, whiff: Whiff, flat: Flat) -> Bool {
  (any minute: Int {
    minute < whiff.minute - 30 and was_cooking(evening.events, flat, whiff.dish, minute)
  })
    and every minute in whiff.minute - 30..whiff.minute + 1 {
      not was_cooking(evening.events, flat, whiff.dish, minute)
    }
}

// The reason is true of the flat, and no earlier one is.
pub spec fn is_first_reason(evening: Evening, whiff: Whiff, flat: Flat, reason: Reason) -> Bool {
  is_near = whiff.minute - last_start(whiff, flat) <= 30
  match reason {
    :too_far => not is_near
    :held_back(door) =>
      fits_with_doors_open(evening, whiff, flat) and holds_back(evening, whiff, flat, door)
    :faded => is_near and has_faded(evening, whiff, flat)
    :lit_too_late => is_near
      and not fits_with_doors_open(evening, whiff, flat)
      and not has_faded(evening, whiff, flat)
      and any minute: Int {
        minute > last_start(whiff, flat) and was_cooking(evening.events, flat, whiff.dish, minute)
      }
  }
}

pub spec fn ever_lights(evening: Evening, flat: Flat, dish: Dish) -> Bool {
  any event in evening.events { lights(event, flat, dish) }
}
