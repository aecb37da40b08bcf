// How smell moves through the house, and how a whiff is traced back to a pan.
import ./dish { Dish }
import ./house { Door, Evening, Flat, Floor, Minute, Side, max_floors, minutes_per_day }
import ./rules
import ./timeline { Timeline }

// A smell can't be noticed once it has been out of its pan for longer than this many minutes.
pub const lifetime = 30

// A place on the stairs, counted in half flights. The even levels are the floors' landings, and the
// odd ones are the turns of the stair. The top floor has a turn above it, on the way to the attic.
pub type Level = Int where 0 <= it < 2 * max_floors

pub fn landing_of(floor: Floor) -> Level { 2 * (floor - 1) }
pub fn turn_above(floor: Floor) -> Level { 2 * floor - 1 }
pub fn floor_of(level: Level) -> Floor { level / 2 + 1 }

pub data Whiff { floor: Floor, minute: Minute, dish: Dish }

// A kitchen that the log doesn't mention, at the turn of the stair above a floor. It has been
// cooking for a while when its door opens, and the door then stays open.
pub data ExtraKitchen { above: Floor, opens: Int }

pub type Source = flat(Flat) | extra(ExtraKitchen)

// The smell reaches `level` in this minute, and may linger there.
pub data Stop { level: Level, minute: Int }

// The smell leaves its pan in the minute `cooked`, and the first stop is outside that kitchen.
pub data Trail { source: Source, cooked: Int, stops: List<Stop> }

pub fn Source.level(self) -> Level {
  match self {
    :flat(flat) => landing_of(flat.floor)
    :extra(kitchen) => turn_above(kitchen.above)
  }
}

pub fn Source.floor(self) -> Floor { floor_of(@level()) }

fn Source.is_open(self, timeline: Timeline, minute: Int) -> Bool {
  match self {
    :flat(flat) => timeline.is_open(:flat(flat), minute)
    :extra(kitchen) => minute >= kitchen.opens
  }
}

fn Source.is_cooking(self, timeline: Timeline, dish: Dish, minute: Int) -> Bool {
  match self {
    :flat(flat) => timeline.is_cooking(flat, dish, minute)
    :extra(_) => true
  }
}

// Warm air climbs half a flight in a minute, and takes two to sink as far.
pub fn minutes_between(from: Level, to: Level) -> Int {
  if to > from { 1 } else { 2 }
}

// Returns when a move that ends in the minute `arrival` is at its upper end, where a door would be.
fn minute_at_top(from: Level, to: Level, arrival: Int) -> Int {
  if to > from { arrival } else { arrival - minutes_between(from, to) }
}

// The smell goes through `door` in this minute.
pub data Passing { door: Door, minute: Int }

// Returns the stair doors that a trail passes, in order.
pub fn Trail.stair_doors(self) -> List<Passing> {
  // If the log allows the trail, it has each of these doors open in the minute that's given.
  claim every evening: Evening {
    if rules.is_walk(evening, @stops) {
      every passing in result { rules.was_open(evening.events, passing.door, passing.minute) }
    }
  }

  var passings = List<Passing>()
  for index in 1..@stops.size {
    (from, to) = (@stops[index - 1], @stops[index])
    upper = max(from.level, to.level)
    if upper % 2 == 1 { continue }
    minute = minute_at_top(from.level, to.level, to.minute)
    passings.push(Passing { door: :stairs(floor_of(upper)), minute })
  }

  passings
}

// Says whether smell can finish a move between two neighboring levels in the minute `arrival`.
pub fn can_pass(timeline: Timeline, from: Level, to: Level, arrival: Int) -> Bool {
  claim result == is_passable(timeline, from, to, arrival)

  upper = max(from, to)
  upper % 2 == 1 or timeline.is_open(:stairs(floor_of(upper)), minute_at_top(from, to, arrival))
}

pub spec fn is_passable(timeline: Timeline, from: Level, to: Level, arrival: Int) -> Bool {
  upper = max(from, to)
  upper % 2 == 1
    or rules.was_open(
      timeline.evening.events,
      :stairs(upper / 2 + 1),
      minute_at_top(from, to, arrival),
    )
}

pub fn Whiff.level(self) -> Level { landing_of(@floor) }

// Whatever left its pan before this minute has faded by the time of the whiff.
pub fn Whiff.horizon(self) -> Int { @minute - lifetime }

// Returns the last minute from `low` to `high` that fits, or else some minute before `low`.
fn last_minute(low: Int, high: Int, fits: fn(Int) -> Bool) -> Int {
  claim min(low - 1, high) <= result <= high
  claim result < low or fits(result)
  claim every later in result + 1..high + 1 { not fits(later) }

  var minute = high
  while minute >= low and not fits(minute) { minute -= 1 }

  minute
}

// A whiff, with the last minute at which its smell can have been on each level. A deadline that's
// before the whiff's horizon means that the smell can't have come that way.
pub type Search { pub readonly whiff: Whiff, deadlines: List<Int> }
  claim @deadlines.size == 2 * max_floors
  claim every deadline in @deadlines { deadline <= @whiff.minute }

// Says that `departure` is the last that gets to the next level by `due`, unless it's too stale.
spec fn is_last_departure(
  timeline: Timeline,
  whiff: Whiff,
  from: Level,
  to: Level,
  due: Int,
  departure: Int,
) -> Bool {
  arrival = departure + minutes_between(from, to)
  min(whiff.horizon() - 1, due) <= arrival <= due
    and (arrival < whiff.horizon() or is_passable(timeline, from, to, arrival))
    and every later in arrival + 1..due + 1 { not is_passable(timeline, from, to, later) }
}

spec fn is_settled(timeline: Timeline, whiff: Whiff, deadlines: [Int], level: Level) -> Bool {
  -lifetime - 1 - 2 * (level - whiff.level()).abs() <= deadlines[level] <= whiff.minute
    and if level < whiff.level() {
      is_last_departure(timeline, whiff, level, level + 1, deadlines[level + 1], deadlines[level])
    } else if level > whiff.level() {
      is_last_departure(timeline, whiff, level, level - 1, deadlines[level - 1], deadlines[level])
    } else {
      deadlines[level] == whiff.minute
    }
}

pub spec fn Search.is_for(self, timeline: Timeline, whiff: Whiff) -> Bool {
  @whiff == whiff
    and whiff.floor <= timeline.floors
    and every level in 0..2 * max_floors { is_settled(timeline, whiff, @deadlines, level) }
}

// Works outward from the nose, in both directions. Smell can wait, so later is never worse.
pub fn Search.new(timeline: Timeline, whiff: Whiff) -> Search {
  proved require whiff.floor <= timeline.floors
  claim result.is_for(timeline, whiff)
  claim never panics

  var deadlines = List.filled(2 * max_floors, Int(whiff.minute))
  for level in reverse 0..whiff.level() {
    // The levels between here and the nose are done.
    invariant every done in level..whiff.level() + 1 {
      is_settled(timeline, whiff, deadlines, done)
    }

    deadlines[level] = last_departure(timeline, whiff, level, level + 1, deadlines[level + 1])
  }

  for level in whiff.level() + 1..2 * max_floors {
    invariant every done in 0..level { is_settled(timeline, whiff, deadlines, done) }

    deadlines[level] = last_departure(timeline, whiff, level, level - 1, deadlines[level - 1])
  }

  Search { whiff, deadlines }
}

fn last_departure(timeline: Timeline, whiff: Whiff, from: Level, to: Level, due: Int) -> Int {
  claim is_last_departure(timeline, whiff, from, to, due, result)

  arrival = last_minute(whiff.horizon(), due, minute => can_pass(timeline, from, to, minute))
  arrival - minutes_between(from, to)
}

// However a smell wanders on its way to the nose, it meets every deadline.
proof fn meets_deadlines(search: Search, timeline: Timeline, stops: [Stop], index: Int) {
  require search.is_for(timeline, search.whiff), rules.is_walk(timeline.evening, stops)
  require 0 <= index < stops.size
  require stops[stops.size - 1].level == search.whiff.level()
  require stops[stops.size - 1].minute <= search.whiff.minute
  claim stops[index].minute <= search.deadlines[stops[index].level]
  decreases stops.size - index

  prove is_settled(timeline, search.whiff, search.deadlines, stops[index].level)

  if index + 1 < stops.size {
    meets_deadlines(search, timeline, stops, index + 1)
    prove rules.is_move(timeline.evening, stops[index], stops[index + 1])
  }
}

// Returns the trail by which the freshest smell from this source reaches the nose, if any does.
pub fn Search.trail_from(self, timeline: Timeline, source: Source) -> Trail? {
  proved require @is_for(timeline, @whiff)
  proved require source.floor() <= timeline.floors
  claim never panics
  claim terminates
  claim if result is some(trail) {
    trail.source == source and rules.explains(timeline.evening, trail, @whiff)
  }

  claim if result is none {
    every trail: Trail {
      if trail.source == source { not rules.explains(timeline.evening, trail, @whiff) }
    }
  }

  claim if source is :extra(kitchen) { (result is not none) == @allows(kitchen) }

  horizon = @whiff.horizon()
  start = source.level()
  escaped = last_minute(horizon, @deadlines[start], minute => source.is_open(timeline, minute))
  cooked =
    last_minute(horizon, escaped - 1, minute => source.is_cooking(timeline, @whiff.dish, minute))
  if cooked < horizon {
    prove if source is :flat(flat) {
      every later in escaped + 1..@deadlines[start] + 1 {
        not rules.was_open(timeline.evening.events, :flat(flat), later)
      }
    }

    prove if source is :flat(flat) {
      every later in cooked + 1..escaped {
        not rules.was_cooking(timeline.evening.events, flat, @whiff.dish, later)
      }
    }

    prove every trail: Trail {
      if trail.source == source and rules.explains(timeline.evening, trail, @whiff) {
        trail.stops[0].minute <= @deadlines[start]
      }
    } by {
      if trail.source == source and rules.explains(timeline.evening, trail, @whiff) {
        meets_deadlines(self, timeline, trail.stops, 0)
      }
    }

    return none
  }

  var stops: List<Stop> = [Stop { level: start, minute: escaped }], level = start
  while level != @whiff.level() {
    invariant stops[stops.size - 1].level == level
    invariant horizon <= stops[stops.size - 1].minute <= @deadlines[level]
    invariant stops.size + (level - @whiff.level()).abs() <= 2 * max_floors
    decreases (level - @whiff.level()).abs()

    next: Level = if level < @whiff.level() { level + 1 } else { level - 1 }
    stops.push(Stop { level: next, minute: @deadlines[level] + minutes_between(level, next) })
    level = next
  }

  Trail { source, cooked, stops }
}

// An extra door may have had to open before the midnight that the minutes are counted from.
pub type Opening = Int where -lifetime < it < 2 * minutes_per_day

// Returns the last minute in which a door at this turn of the stair could open and cause the whiff.
pub fn Search.latest_opening(self, above: Floor) -> Opening? {
  claim never panics

  deadline = @deadlines[turn_above(above)]
  if deadline > @whiff.horizon() { deadline } else { none }
}

// Says that this kitchen's door opens in time, and near enough for its smell to be fresh.
pub spec fn Search.allows(self, kitchen: ExtraKitchen) -> Bool {
  deadline = @deadlines[2 * kitchen.above - 1]
  deadline > @whiff.minute - lifetime and kitchen.opens <= deadline
}

// The deadlines say exactly which extra kitchens can cause the whiff.
pub proof fn settles_kitchen(search: Search, timeline: Timeline, kitchen: ExtraKitchen) {
  require search.is_for(timeline, search.whiff)
  claim rules.can_cause(timeline.evening, kitchen, search.whiff)
    == (kitchen.above <= timeline.floors and search.allows(kitchen))

  if kitchen.above <= timeline.floors {
    found = search.trail_from(timeline, :extra(kitchen))
    prove (found is not none) == search.allows(kitchen)
    if found is some(trail) { prove rules.explains(timeline.evening, trail, search.whiff) }
  }
}

// The farther a level is from the nose, the earlier its deadline.
proof fn deadlines_fall(search: Search, timeline: Timeline, near: Level, far: Level) {
  require search.is_for(timeline, search.whiff)
  require search.whiff.level() <= near <= far or far <= near <= search.whiff.level()
  claim search.deadlines[far] <= search.deadlines[near]
  decreases (far - near).abs()

  if far != near {
    deadlines_fall(search, timeline, near, if far > near { far - 1 } else { far + 1 })
  }
}

// The turns from which a whiff can have come are an unbroken run, with the whiff's own floor in it.
pub proof fn turns_are_unbroken(search: Search, timeline: Timeline, far: Floor, near: Floor) {
  require search.is_for(timeline, search.whiff)
  claim search.latest_opening(search.whiff.floor) is not none
  claim if search.latest_opening(far) is not none
      and (far <= near <= search.whiff.floor or search.whiff.floor <= near <= far) {
    search.latest_opening(near) is not none
  }

  if far <= near < search.whiff.floor or search.whiff.floor <= near <= far {
    deadlines_fall(search, timeline, turn_above(near), turn_above(far))
  }
}

// Traces a whiff to one of the house's flats. If several fit, the freshest smell wins, and then the
// lowest flat.
pub fn trace_to_flat(timeline: Timeline, whiff: Whiff) -> Trail? {
  proved require whiff.floor <= timeline.floors
  claim if result is some(trail) {
    trail.source is :flat(_) and rules.explains(timeline.evening, trail, whiff)
  }

  claim if result is none { rules.fits_no_flat(timeline.evening, whiff) }

  search = Search(timeline, whiff)
  var best: Trail? = none
  for floor in 1..timeline.floors + 1 {
    // If nothing has turned up yet, no trail at all can start on a lower floor.
    invariant if best is none {
      every trail: Trail {
        if trail.source is :flat(flat) and flat.floor < floor {
          not rules.explains(timeline.evening, trail, whiff)
        }
      }
    }

    for side in Side.all {
      trail = search.trail_from(timeline, :flat(Flat { floor, side })) else continue
      if best is some(other) and other.cooked >= trail.cooked { continue }
      best = trail
    }
  }

  best
}
