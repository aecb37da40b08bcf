// Explains a whole evening: a trail for every whiff, and the extra kitchens that this takes.
import ./dish { Dish }
import ./house { Evening, Event }
import ./rules
import ./siting
import ./smell { ExtraKitchen, Search, Trail, Whiff }
import ./timeline { Timeline }

// A whiff, with the event that logs it, that event's place in the log, and the trail behind it.
pub data ExplainedWhiff { whiff: Whiff, event: Event, event_index: Int, trail: Trail }

// The whiffs are in the log's order.
pub data Explanation { whiffs: List<ExplainedWhiff>, extras: List<ExtraKitchen> }

pub spec fn Explanation.bare_whiffs(self) -> [Whiff] { @whiffs.map(explained => explained.whiff) }

data LoggedWhiff { whiff: Whiff, event_index: Int }

fn whiffs_of(evening: Evening) -> List<LoggedWhiff> {
  claim rules.are_whiffs_of(evening.events, result.map(logged => logged.whiff))
  claim every logged in result {
    logged.whiff.floor <= evening.floors
      and 0 <= logged.event_index < evening.events.size
      and rules.logs(evening.events[logged.event_index], logged.whiff)
  }

  var whiffs = List<LoggedWhiff>()
  for event_index, event in evening.events {
    :smells(floor, dish) = event.action else continue
    whiff = Whiff { floor, minute: event.minute, dish: Dish(dish) }
    whiffs.push(LoggedWhiff { whiff, event_index })
  }

  whiffs
}

pub fn explain(evening: Evening) -> Explanation {
  // Every whiff in the log is listed, with the event that logs it.
  claim rules.are_whiffs_of(evening.events, result.bare_whiffs())
  claim every explained in result.whiffs {
    evening.events.get(explained.event_index) == explained.event
      and rules.logs(explained.event, explained.whiff)
  }

  // Each is traced to a pan that was cooking, through doors that were open.
  claim every explained in result.whiffs {
    rules.explains(evening, explained.trail, explained.whiff)
  }

  // No whiff is blamed on an extra kitchen that isn't listed, or if a flat could have caused it.
  claim every explained in result.whiffs {
    if explained.trail.source is :extra(kitchen) {
      result.extras.has(kitchen) and rules.fits_no_flat(evening, explained.whiff)
    }
  }

  // There's an extra kitchen exactly when no conceivable trail from a flat explains some whiff.
  claim (result.extras.size > 0)
    == any whiff in result.bare_whiffs() { rules.fits_no_flat(evening, whiff) }

  // Each is above a floor that the house has.
  claim every kitchen in result.extras { kitchen.above <= evening.floors }

  // The doors open in time to explain every whiff. If any one opened later, whether that kitchen
  // stayed where it is or moved anywhere else, some whiff would have no explanation.
  claim rules.are_enough(evening, result.extras, result.bare_whiffs())
  claim every i in 0..result.extras.size {
    every rival: ExtraKitchen {
      if rival.opens > result.extras[i].opens {
        not rules.are_enough(evening, result.extras.with_item_at(i, rival), result.bare_whiffs())
      }
    }
  }

  // Where a door could open as late in several places, its kitchen is nearest to the whiffs.
  claim rules.are_nearest(evening, result.extras, result.bare_whiffs())

  // No smaller set of extra kitchens would do, wherever they were and whenever they opened.
  claim every rivals: List<ExtraKitchen> {
    if rules.are_enough(evening, rivals, result.bare_whiffs()) { rivals.size >= result.extras.size }
  }

  // There's always an answer.
  claim never panics
  claim terminates

  timeline = Timeline(evening)
  logged = whiffs_of(evening)
  extras = siting.extra_kitchens(timeline, logged.map(each => each.whiff))
  whiffs = logged.map(each => ExplainedWhiff {
    whiff: each.whiff,
    event: evening.events[each.event_index],
    event_index: each.event_index,
    trail: find_trail(timeline, extras, each.whiff),
  })

  Explanation { whiffs, extras }
}

// A flat gets the blame whenever one fits. Otherwise the freshest smell wins, and then the first of
// the extra kitchens, which is the lowest.
fn find_trail(timeline: Timeline, extras: [ExtraKitchen], whiff: Whiff) -> Trail {
  proved require whiff.floor <= timeline.floors
  proved require every kitchen in extras { kitchen.above <= timeline.floors }
  proved require if rules.fits_no_flat(timeline.evening, whiff) {
    any kitchen in extras { rules.can_cause(timeline.evening, kitchen, whiff) }
  }

  claim never panics
  claim rules.explains(timeline.evening, result, whiff)
  claim if result.source is :extra(kitchen) {
    extras.has(kitchen) and rules.fits_no_flat(timeline.evening, whiff)
  }

  if smell.trace_to_flat(timeline, whiff) is some(trail) { return trail }
  search = Search(timeline, whiff)
  var best: Trail? = none
  for at, kitchen in extras {
    invariant if best is none {
      every tried in extras[..at] { not rules.can_cause(timeline.evening, tried, whiff) }
    }

    trail = search.trail_from(timeline, :extra(kitchen)) else continue
    if best is some(other) and other.cooked >= trail.cooked { continue }
    best = trail
  }

  best else never
}
