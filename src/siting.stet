// Works out where extra kitchens would have to be, for the whiffs that fit no flat.
import ./house { Floor }
import ./smell { ExtraKitchen, Search, Whiff }
import ./timeline { Timeline }

// The turns of the stair from which a whiff can have come, and the last minute at which a door on
// each could have opened. They're an unbroken run, and never empty, since no door comes between a
// landing and the turn above it.
data Reach { lowest: Floor, latest_openings: List<Int> }

fn Reach.new(timeline: Timeline, whiff: Whiff) -> Reach {
  search = Search(timeline, whiff)
  var lowest = whiff.floor, latest_openings = List<Int>()
  for above in 1..=timeline.floors {
    minute = search.latest_opening(above) else continue
    lowest = min(lowest, above)
    latest_openings.push(minute)
  }

  Reach { lowest, latest_openings }
}

fn Reach.highest(self) -> Floor { @lowest + @latest_openings.size - 1 }

fn Reach.latest_opening(self, above: Floor) -> Int? { @latest_openings.get(above - @lowest) }

fn Reach.is_served_by(self, kitchen: ExtraKitchen) -> Bool {
  @latest_opening(kitchen.above) is some(latest) and kitchen.opens <= latest
}

// Returns as few kitchens as will explain these whiffs, from the lowest up. Each is in the place
// where its door can stay shut longest, given the others.
pub fn extra_kitchens(timeline: Timeline, whiffs: [Whiff]) -> List<ExtraKitchen> {
  reaches = whiffs.map(whiff => Reach(timeline, whiff))
  var kitchens = group(reaches).map(members => best_site(members))

  // A kitchen may also serve some of its neighbor's whiffs, which lets that door open later,
  // perhaps in another place. From there it may take over other whiffs in turn.
  loop {
    var has_moved = false
    for index in 0..kitchens.size {
      best = best_site(left_to(reaches, kitchens, index))
      if best.opens > kitchens[index].opens {
        kitchens[index] = best
        has_moved = true
      }
    }

    if not has_moved { return kitchens }
  }
}

// Splits the reaches into the fewest groups that each have a turn in common. The reach that ends
// lowest needs a kitchen no higher than its end, so it shares with all that begin by there.
fn group(reaches: [Reach]) -> List<List<Reach>> {
  var groups = List<List<Reach>>()
  for reach in reaches.sorted_by(each => each.highest()) {
    if edit groups.last() is some(last) and reach.lowest <= last[0].highest() {
      last.push(reach)
    } else {
      groups.push([reach])
    }
  }

  groups
}

// Returns the reaches that this kitchen serves, and no other does.
fn left_to(reaches: [Reach], kitchens: [ExtraKitchen], index: Int) -> List<Reach> {
  reaches.filter(reach => {
    reach.is_served_by(kitchens[index]) and every other in 0..kitchens.size {
      other == index or not reach.is_served_by(kitchens[other])
    }
  })
}

// Of the turns that serve all these reaches, picks the one whose door can open last. A tie goes to
// the one that's nearest to the whiffs in all, and then to the lowest.
fn best_site(reaches: [Reach]) -> ExtraKitchen {
  var sites = List<(ExtraKitchen, Int)>()
  for above in reaches[0].lowest..=reaches[0].highest() {
    openings = latest_openings(reaches, above)
    if openings.size == reaches.size and openings.min() is some(opens) {
      sites.push((ExtraKitchen { above, opens }, openings.sum()))
    }
  }

  best = sites.min_by(((kitchen, total)) => (-kitchen.opens, -total))
    else panic("one kitchen serves them all")
  best.0
}

fn latest_openings(reaches: [Reach], above: Floor) -> List<Int> {
  reaches.filter_map(reach => reach.latest_opening(above))
}
