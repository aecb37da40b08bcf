// Why a whiff can't have come from the flats that cook its dish.
part proofs/reasons

import ./house { Door, Evening, Flat, Side }
import ./rules
import ./smell { Level, Stop, Trail, Whiff, can_pass, floor_of, landing_of, minutes_between }
import ./timeline { Timeline }

pub type Reason = too_far | held_back(Door) | faded | lit_too_late

pub data Alibi { flat: Flat, reason: Reason }

// Returns an alibi for each flat that ever lights the dish, unless it fits the whiff. The nearest
// floor comes first, then the lower, then A.
pub fn alibis(timeline: Timeline, whiff: Whiff) -> List<Alibi> {
  require whiff.floor <= timeline.floors

  // Only a flat that lights the dish is named, and it fails for the reason that's given.
  claim every alibi in result {
    rules.ever_lights(timeline.evening, alibi.flat, whiff.dish)
      and rules.is_first_reason(timeline.evening, whiff, alibi.flat, alibi.reason)
  }

  // If the whiff needs an extra kitchen, no such flat is left out.
  claim if rules.fits_no_flat(timeline.evening, whiff) {
    every flat: Flat {
      if flat.floor <= timeline.floors and rules.ever_lights(timeline.evening, flat, whiff.dish) {
        any alibi in result { alibi.flat == flat }
      }
    }
  }

  var found = List<Alibi>()
  for floor in 1..timeline.floors + 1 {
    for side in Side.all {
      flat = Flat { floor, side }
      if reason_against(timeline, whiff, flat) is some(reason) {
        found.push(Alibi { flat, reason })
      }
    }
  }

  found.sort_by(alibi => (alibi.flat.floor - whiff.floor).abs())
  found
}

// Returns the first reason that applies, or none if the flat fits or never lights the dish.
fn reason_against(timeline: Timeline, whiff: Whiff, flat: Flat) -> Reason? {
  proved require whiff.floor <= timeline.floors, flat.floor <= timeline.floors
  claim if result is some(reason) {
    rules.ever_lights(timeline.evening, flat, whiff.dish)
      and rules.is_first_reason(timeline.evening, whiff, flat, reason)
  }

  claim if result is none and rules.ever_lights(timeline.evening, flat, whiff.dish) {
    not rules.fits_no_flat(timeline.evening, whiff)
  }

  lit = try timeline.first_lit(flat, whiff.dish)
  last_start = due_at(whiff, landing_of(flat.floor)) - 1
  if last_start < whiff.horizon() { return :too_far }

  cooked = first_minute(
    whiff.horizon(),
    whiff.minute,
    minute => timeline.is_cooking(flat, whiff.dish, minute),
  ) else return if lit < whiff.horizon() { :faded } else { :lit_too_late }
  if cooked > last_start { return :lit_too_late }
  :held_back(try door_in_the_way(timeline, whiff, flat, cooked))
}

// Follows the smell that leaves the pan in the minute `cooked`, through each door as soon as it's
// open. Returns the first door that makes it too late for the whiff, if any does.
fn door_in_the_way(timeline: Timeline, whiff: Whiff, flat: Flat, cooked: Int) -> Door? {
  proved require whiff.floor <= timeline.floors, flat.floor <= timeline.floors
  proved require is_first_cooked(timeline.evening, whiff, flat, cooked)
  claim if result is some(door) { rules.holds_back(timeline.evening, whiff, flat, door) }
  claim if result is none { not rules.fits_no_flat(timeline.evening, whiff) }

  home = landing_of(flat.floor)
  escaped =
    first_minute(cooked + 1, due_at(whiff, home), minute => timeline.is_open(:flat(flat), minute))
  proof waits_indoors(timeline.evening, whiff, flat, cooked, escaped else (due_at(whiff, home) + 1))

  var level = home, reached = escaped else return :flat(flat)
  spec var trail = Trail { source: :flat(flat), cooked, stops: [Stop { level, minute: reached }] }
  while level != whiff.level() {
    invariant home <= level <= whiff.level() or whiff.level() <= level <= home
    invariant reached <= due_at(whiff, level)

    // One trail gets here in the minute `reached`, and none gets here sooner.
    invariant trail.stops.size == (level - home).abs() + 1
    invariant rules.sets_out(timeline.evening, whiff, flat, trail)
    invariant trail.stops[trail.stops.size - 1] == Stop { level, minute: reached }
    invariant is_never_before(timeline.evening, whiff, flat, level, reached)

    next: Level = if level < whiff.level() { level + 1 } else { level - 1 }
    due = due_at(whiff, next)
    passed = first_minute(
      reached + minutes_between(level, next),
      due,
      minute => can_pass(timeline, level, next, minute),
    )
    prove rules.fits_as_far_as(timeline.evening, whiff, flat, level)
    proof waits_on_stairs(timeline, whiff, flat, level, next, reached, passed else (due + 1))

    reached = passed else return :stairs(floor_of(max(level, next)))
    level = next
    spec trail = Trail { ..trail, stops: trail.stops + [Stop { level, minute: reached }] }
  }

  prove rules.explains(timeline.evening, trail, whiff)
  none
}

// Returns the last minute at which the whiff's smell could be on a level, with every door open.
fn due_at(whiff: Whiff, level: Level) -> Int {
  claim result == whiff.minute - rules.least_minutes(level, whiff)

  whiff.minute - (whiff.level() - level).abs() * minutes_between(level, whiff.level())
}

// Returns the first minute from `low` to `high` that fits.
fn first_minute(low: Int, high: Int, fits: fn(Int) -> Bool) -> Int? {
  claim if result is some(first) { low <= first <= high and fits(first) }
  claim every earlier in low..(result else (high + 1)) { not fits(earlier) }

  for minute in low..high + 1 {
    if fits(minute) { return minute }
  }

  none
}
