// Works out where extra kitchens would have to be, for the whiffs that fit no flat.
import ./house { Floor }
import ./smell { ExtraKitchen, Search, Whiff }
import ./timeline { Timeline }

// The turns of the stair from which a whiff can have come, and the last minute at which a door on
// each could have opened. They're an unbroken run, and never empty, since no door comes between a
// landing and the turn above it.
data Reach { lowest: Floor, latest_openings: List<Int> }

fn Reach.new(timeline: Timeline, whiff: Whiff) -> Reach {
  search = Search(timeline, whiff)
  var lowest = whiff.floor, latest_openings = List<Int>()
  for above in 1..=timeline.floors {
    minute = search.latest_opening(above) else continue
    lowest = min(lowest, above)
    latest_openings.push(minute)
  }

  Reach { lowest, latest_openings }
}

fn Reach.highest(self) -> Floor { @lowest + @latest_openings.size - 1 }

fn Reach.latest_opening(self, above: Floor) -> Int? { @latest_openings.get(above - @lowest) }

fn Reach.is_served_by(self, kitchen: ExtraKitchen) -> Bool {
  @latest_opening(kitchen.above) is some(latest) and kitchen.opens <= latest
}

// Returns as few kitchens as will explain these whiffs, from the lowest up. Each door stays shut
// for as long as it can.
pub fn extra_kitchens(timeline: Timeline, whiffs: [Whiff]) -> List<ExtraKitchen> {
  reaches = whiffs.map(whiff => Reach(timeline, whiff))
  var kitchens = group(reaches).map(best_site)

  // A kitchen may also serve some of its neighbor's whiffs, which lets that door open later.
  for index in 0..kitchens.size {
    above = kitchens[index].above
    others = kitchens.filter(other => other.above != above)
    own = reaches.filter(reach => not others.any(other => reach.is_served_by(other)))
    kitchens[index].opens = latest_openings(own, above).min() else panic("no kitchen is spare")
  }

  kitchens
}

// Splits the reaches into the fewest groups that each have a turn in common. The reach that ends
// lowest needs a kitchen no higher than its end, so it shares with all that begin by there.
fn group(reaches: [Reach]) -> List<List<Reach>> {
  var groups = List<List<Reach>>()
  for reach in reaches.sorted_by(each => each.highest()) {
    if edit groups.last() is some(last) and reach.lowest <= last[0].highest() {
      last.push(reach)
    } else {
      groups.push([reach])
    }
  }

  groups
}

// Of the turns that serve a whole group, picks the one whose door can open last. A tie goes to the
// one that's nearest to the whiffs in all, and then to the lowest.
fn best_site(reaches: List<Reach>) -> ExtraKitchen {
  var sites = List<(ExtraKitchen, Int)>()
  for above in reaches[0].lowest..=reaches[0].highest() {
    openings = latest_openings(reaches, above)
    if openings.size == reaches.size and openings.min() is some(opens) {
      sites.push((ExtraKitchen { above, opens }, openings.sum()))
    }
  }

  best = sites.min_by(((kitchen, total)) => (-kitchen.opens, -total))
    else panic("a group has a turn in common")
  best.0
}

fn latest_openings(reaches: [Reach], above: Floor) -> List<Int> {
  reaches.filter_map(reach => reach.latest_opening(above))
}
