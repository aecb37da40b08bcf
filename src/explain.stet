// Explains a whole evening: a trail for every whiff, and the extra kitchens that this takes.
import ./house { Evening }
import ./rules
import ./siting
import ./smell { ExtraKitchen, Search, Trail, Whiff }
import ./timeline { Dish, Timeline }

// There's a trail for each whiff, in the log's order.
pub data Explanation { extras: List<ExtraKitchen>, trails: List<Trail> }

pub fn whiffs_of(evening: Evening) -> List<Whiff> {
  evening.events.filter_map(event => {
    :smells(floor, dish) = event.action else return none
    Whiff { floor, minute: event.minute, dish: Dish(dish) }
  })
}

pub fn explain(timeline: Timeline, whiffs: [Whiff]) -> Explanation {
  // Every whiff is traced to a pan that was cooking, through doors that were open.
  claim result.trails.size == whiffs.size
  claim every i in 0..whiffs.size { rules.explains(timeline, result.trails[i], whiffs[i]) }

  // No whiff is blamed on an extra kitchen that isn't listed, or if a flat could have caused it.
  claim every i in 0..whiffs.size {
    if result.trails[i].source is :extra(kitchen) {
      result.extras.has(kitchen) and rules.fits_no_flat(timeline, whiffs[i])
    }
  }

  // There's an extra kitchen exactly when no conceivable trail from a flat explains some whiff.
  claim (result.extras.size > 0) == any whiff in whiffs { rules.fits_no_flat(timeline, whiff) }

  strays = whiffs.filter(whiff => smell.trace_to_flat(timeline, whiff) is none)
  extras = siting.extra_kitchens(timeline, strays)
  Explanation { extras, trails: whiffs.map(whiff => find_trail(timeline, extras, whiff)) }
}

// A flat gets the blame whenever one fits.
fn find_trail(timeline: Timeline, extras: [ExtraKitchen], whiff: Whiff) -> Trail {
  claim rules.explains(timeline, result, whiff)
  claim if result.source is :extra(kitchen) {
    extras.has(kitchen) and rules.fits_no_flat(timeline, whiff)
  }

  if smell.trace_to_flat(timeline, whiff) is some(trail) { return trail }
  search = Search(timeline, whiff)
  for kitchen in extras {
    if search.trail_from(timeline, :extra(kitchen)) is some(trail) { return trail }
  }

  panic("the extra kitchens were sited to reach every stray whiff")
}
