// Explains a whole evening: a trail for every whiff, and the extra kitchens that this takes.
import ./house { Evening }
import ./rules
import ./siting
import ./smell { ExtraKitchen, Search, Trail, Whiff }
import ./timeline { Dish, Timeline }

// There's a trail for each whiff, in the log's order.
pub data Explanation { whiffs: List<Whiff>, trails: List<Trail>, extras: List<ExtraKitchen> }

fn whiffs_of(evening: Evening) -> List<Whiff> {
  claim rules.are_whiffs_of(evening.events, result)
  claim every whiff in result { whiff.floor <= evening.floors }

  evening.events.filter_map(event => {
    :smells(floor, dish) = event.action else return none
    Whiff { floor, minute: event.minute, dish: Dish(dish) }
  })
}

pub fn explain(evening: Evening) -> Explanation {
  // Every whiff in the log is traced to a pan that was cooking, through doors that were open.
  claim rules.are_whiffs_of(evening.events, result.whiffs)
  claim result.trails.size == result.whiffs.size
  claim every i, whiff in result.whiffs { rules.explains(evening, result.trails[i], whiff) }

  // No whiff is blamed on an extra kitchen that isn't listed, or if a flat could have caused it.
  claim every i, whiff in result.whiffs {
    if result.trails[i].source is :extra(kitchen) {
      result.extras.has(kitchen) and rules.fits_no_flat(evening, whiff)
    }
  }

  // There's an extra kitchen exactly when no conceivable trail from a flat explains some whiff.
  claim (result.extras.size > 0)
    == any whiff in result.whiffs { rules.fits_no_flat(evening, whiff) }

  // Each is above a floor that the house has.
  claim every kitchen in result.extras { kitchen.above <= evening.floors }

  // The doors open in time to explain every whiff. If any one opened later, whether that kitchen
  // stayed where it is or moved anywhere else, some whiff would have no explanation.
  claim rules.are_enough(evening, result.extras, result.whiffs)
  claim every i in 0..result.extras.size {
    every rival: ExtraKitchen {
      if rival.opens > result.extras[i].opens {
        not rules.are_enough(evening, result.extras.with_item_at(i, rival), result.whiffs)
      }
    }
  }

  // Where a door could open as late in several places, its kitchen is nearest to the whiffs.
  claim rules.are_nearest(evening, result.extras, result.whiffs)

  // No smaller set of extra kitchens would do, wherever they were and whenever they opened.
  claim every rivals: List<ExtraKitchen> {
    if rules.are_enough(evening, rivals, result.whiffs) { rivals.size >= result.extras.size }
  }

  // There's always an answer.
  claim never panics
  claim terminates

  timeline = Timeline(evening)
  whiffs = whiffs_of(evening)
  extras = siting.extra_kitchens(timeline, whiffs)
  trails = whiffs.map(whiff => find_trail(timeline, extras, whiff))
  Explanation { whiffs, trails, extras }
}

// A flat gets the blame whenever one fits. Otherwise the freshest smell wins, and then the first of
// the extra kitchens, which is the lowest.
fn find_trail(timeline: Timeline, extras: [ExtraKitchen], whiff: Whiff) -> Trail {
  proved require whiff.floor <= timeline.floors
  proved require every kitchen in extras { kitchen.above <= timeline.floors }
  proved require if rules.fits_no_flat(timeline.evening, whiff) {
    any kitchen in extras { rules.can_cause(timeline.evening, kitchen, whiff) }
  }

  claim never panics
  claim rules.explains(timeline.evening, result, whiff)
  claim if result.source is :extra(kitchen) {
    extras.has(kitchen) and rules.fits_no_flat(timeline.evening, whiff)
  }

  if smell.trace_to_flat(timeline, whiff) is some(trail) { return trail }
  search = Search(timeline, whiff)
  var best: Trail? = none
  for at, kitchen in extras {
    invariant if best is none {
      every tried in extras[..at] { not rules.can_cause(timeline.evening, tried, whiff) }
    }

    trail = search.trail_from(timeline, :extra(kitchen)) else continue
    if best is some(other) and other.cooked >= trail.cooked { continue }
    best = trail
  }

  best else never
}
