// Why a whiff can't have come from the flats that cook its dish.
import ./house { Door, Flat, Side }
import ./smell { Level, Whiff, can_pass, floor_of, landing_of, minutes_between }
import ./timeline { Timeline }

pub type Reason = too_far | held_back(Door) | faded | lit_too_late

pub data Alibi { flat: Flat, reason: Reason }

// Returns an alibi for each flat that ever lights the dish, unless it fits the whiff. The nearest
// floor comes first, then the lower, then A.
pub fn alibis(timeline: Timeline, whiff: Whiff) -> List<Alibi> {
  var found = List<Alibi>()
  for floor in 1..timeline.floors + 1 {
    for side in Side.all {
      flat = Flat { floor, side }
      if reason_against(timeline, whiff, flat) is some(reason) {
        found.push(Alibi { flat, reason })
      }
    }
  }

  found.sort_by(alibi => (alibi.flat.floor - whiff.floor).abs())
  found
}

// Returns the first reason that applies, or none if the flat fits or never lights the dish.
fn reason_against(timeline: Timeline, whiff: Whiff, flat: Flat) -> Reason? {
  lit = try timeline.first_lit(flat, whiff.dish)
  last_start = due_at(whiff, landing_of(flat.floor)) - 1
  if last_start < whiff.horizon() { return :too_far }

  cooked = first_minute(
    whiff.horizon(),
    whiff.minute,
    minute => timeline.is_cooking(flat, whiff.dish, minute),
  ) else return if lit < whiff.horizon() { :faded } else { :lit_too_late }
  if cooked > last_start { return :lit_too_late }
  :held_back(try door_in_the_way(timeline, whiff, flat, cooked))
}

// Follows the smell that leaves the pan in the minute `cooked`, through each door as soon as it's
// open. Returns the first door that makes it too late for the whiff, if any does.
fn door_in_the_way(timeline: Timeline, whiff: Whiff, flat: Flat, cooked: Int) -> Door? {
  var level = landing_of(flat.floor)
  var reached = first_minute(
    cooked + 1,
    due_at(whiff, level),
    minute => timeline.is_open(:flat(flat), minute),
  ) else return :flat(flat)
  while level != whiff.level() {
    next: Level = if level < whiff.level() { level + 1 } else { level - 1 }
    reached = first_minute(
      reached + minutes_between(level, next),
      due_at(whiff, next),
      minute => can_pass(timeline, level, next, minute),
    ) else return :stairs(floor_of(max(level, next)))
    level = next
  }

  none
}

// Returns the last minute at which the whiff's smell could be on a level, with every door open.
fn due_at(whiff: Whiff, level: Level) -> Int {
  whiff.minute - (whiff.level() - level).abs() * minutes_between(level, whiff.level())
}

// Returns the first minute from `low` to `high` that fits.
fn first_minute(low: Int, high: Int, fits: fn(Int) -> Bool) -> Int? {
  for minute in low..high + 1 {
    if fits(minute) { return minute }
  }

  none
}
