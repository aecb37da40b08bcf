// The terms and the lemmas for the claims in reasons.stet.
part of reasons

// The flat's dish is cooking in this minute, and in no earlier one that's fresh enough.
spec fn is_first_cooked(evening: Evening, whiff: Whiff, flat: Flat, cooked: Int) -> Bool {
  cooked >= whiff.minute - 30
    and rules.was_cooking(evening.events, flat, whiff.dish, cooked)
    and every earlier in whiff.minute - 30..cooked {
      not rules.was_cooking(evening.events, flat, whiff.dish, earlier)
    }
}

// However it wanders, no fresh smell from the flat is on this level before this minute.
spec fn is_never_before(
  evening: Evening,
  whiff: Whiff,
  flat: Flat,
  level: Int,
  minute: Int,
) -> Bool {
  every trail: Trail {
    if rules.sets_out(evening, whiff, flat, trail) {
      every stop in trail.stops {
        if stop.level == level { stop.minute >= minute }
      }
    }
  }
}

proof fn waits_indoors(evening: Evening, whiff: Whiff, flat: Flat, cooked: Int, until: Int) {
  require is_first_cooked(evening, whiff, flat, cooked)
  require every minute in cooked + 1..until {
    not rules.was_open(evening.events, :flat(flat), minute)
  }

  claim is_never_before(evening, whiff, flat, landing_of(flat.floor), until)

  prove every trail: Trail {
    if rules.sets_out(evening, whiff, flat, trail) {
      every stop in trail.stops { stop.minute >= until }
    }
  }
}

// A smell that can't be at `from` before `reached` can't be at the next level out while the way is
// blocked.
proof fn waits_on_stairs(
  timeline: Timeline,
  whiff: Whiff,
  flat: Flat,
  from: Level,
  to: Level,
  reached: Int,
  until: Int,
) {
  require (to == from + 1 and landing_of(flat.floor) <= from)
    or (to == from - 1 and landing_of(flat.floor) >= from)
  require is_never_before(timeline.evening, whiff, flat, from, reached)
  require every minute in reached + minutes_between(from, to)..until {
    not smell.is_passable(timeline, from, to, minute)
  }

  claim is_never_before(timeline.evening, whiff, flat, to, until)

  prove every trail: Trail {
    if rules.sets_out(timeline.evening, whiff, flat, trail) {
      every stop in trail.stops {
        if stop.level == to { stop.minute >= until }
      }
    }
  } by {
    if rules.sets_out(timeline.evening, whiff, flat, trail) {
      prove every index in 0..trail.stops.size {
        if trail.stops[index].level == to { trail.stops[index].minute >= until }
      } by {
        if trail.stops[index].level == to { crosses(timeline, trail.stops, from, to, index) }
      }
    }
  }
}

// A walk that begins on one side of a half flight and gets to the other has taken it on the way.
proof fn crosses(timeline: Timeline, stops: [Stop], from: Level, to: Level, index: Int) {
  require rules.is_walk(timeline.evening, stops), 0 <= index < stops.size
  require (to == from + 1 and stops[0].level <= from < stops[index].level)
    or (to == from - 1 and stops[0].level >= from > stops[index].level)
  claim any at in 1..index + 1 {
    stops[at - 1].level == from
      and stops[at - 1].minute + minutes_between(from, to)
        <= stops[at].minute
        <= stops[index].minute
      and smell.is_passable(timeline, from, to, stops[at].minute)
  }

  if (stops[index - 1].level - from) * (to - from) > 0 {
    crosses(timeline, stops, from, to, index - 1)
  }
}
