// Works out where extra kitchens would have to be, for the whiffs that fit no flat.
part proofs/siting

import ./house { Evening, Floor, Minute, max_floors, minutes_per_day }
import ./rules
import ./smell { ExtraKitchen, Opening, Search, Whiff }
import ./timeline { Timeline }

// The turns of the stair from which a whiff can have come, and the last minute at which a door on
// each could have opened. They're an unbroken run, and never empty, since no door comes between a
// landing and the turn above it.
type Reach { smelled: Minute, lowest: Floor, latest_openings: List<Opening> }
  claim 0 < @latest_openings.size <= max_floors + 1 - @lowest
  claim every latest in @latest_openings { latest <= @smelled }

fn Reach.new(timeline: Timeline, whiff: Whiff) -> Reach {
  proved require whiff.floor <= timeline.floors
  claim result.is_for(timeline.evening, whiff)

  search = Search(timeline, whiff)
  var lowest = whiff.floor, latest_openings = List<Opening>()
  for above in 1..timeline.floors + 1 {
    invariant if latest_openings.is_empty() {
      lowest == whiff.floor >= above
    } else {
      lowest <= whiff.floor and lowest + latest_openings.size <= above
    }

    invariant every done in 1..above {
      search.latest_opening(done) == latest_openings.get(done - lowest)
    }

    proof smell.turns_are_unbroken(search, timeline, above, max(above - 1, 1))
    proof smell.turns_are_unbroken(search, timeline, lowest, max(above - 1, 1))
    minute = search.latest_opening(above) else continue
    lowest = min(lowest, above)
    latest_openings.push(minute)
  }

  reach = Reach { smelled: whiff.minute, lowest, latest_openings }
  prove every kitchen: ExtraKitchen {
    reach.is_served_by(kitchen) == rules.can_cause(timeline.evening, kitchen, whiff)
  } by {
    smell.settles_kitchen(search, timeline, kitchen)
  }

  reach
}

fn Reach.highest(self) -> Floor { @lowest + @latest_openings.size - 1 }

fn Reach.latest_opening(self, above: Floor) -> Opening? { @latest_openings.get(above - @lowest) }

fn Reach.is_served_by(self, kitchen: ExtraKitchen) -> Bool {
  @latest_opening(kitchen.above) is some(latest) and kitchen.opens <= latest
}

// Returns the minutes from door to nose for the freshest smell that any of these kitchens can send.
fn Reach.delay(self, kitchens: [ExtraKitchen]) -> Int {
  claim 0 <= result <= smell.lifetime
  claim every kitchen in kitchens {
    if @is_served_by(kitchen) {
      not @is_served_by(ExtraKitchen { ..kitchen, opens: @smelled - result + 1 })
    }
  }

  claim result == smell.lifetime or any kitchen in kitchens {
    @is_served_by(kitchen) and @latest_opening(kitchen.above) == @smelled - result
  }

  claim never panics
  claim terminates

  var least = smell.lifetime
  for kitchen in kitchens {
    latest = @latest_opening(kitchen.above) else continue
    if kitchen.opens <= latest { least = min(least, @smelled - latest) }
  }

  least
}

fn total_delay(kitchens: [ExtraKitchen], reaches: [Reach]) -> Int {
  claim result >= 0
  claim never panics
  claim terminates

  reaches.sum(reach => reach.delay(kitchens))
}

// Returns as few kitchens as will explain the stray whiffs, from the lowest up. Each is in the
// place where its door can stay shut longest, given the others. Of several such places, it's in the
// one that makes the whiffs' delays least in all, and then the lowest.
pub fn extra_kitchens(timeline: Timeline, whiffs: [Whiff]) -> List<ExtraKitchen> {
  proved require every whiff in whiffs { whiff.floor <= timeline.floors }
  claim every kitchen in result { kitchen.above <= timeline.floors }
  claim rules.are_enough(timeline.evening, result, whiffs)
  claim (result.size > 0) == any whiff in whiffs { rules.fits_no_flat(timeline.evening, whiff) }
  claim every i in 0..result.size {
    every rival: ExtraKitchen {
      if rival.opens > result[i].opens {
        not rules.are_enough(timeline.evening, result.with_item_at(i, rival), whiffs)
      }
    }
  }

  claim rules.are_nearest(timeline.evening, result, whiffs)
  claim every rivals: List<ExtraKitchen> {
    if rules.are_enough(timeline.evening, rivals, whiffs) { rivals.size >= result.size }
  }

  serve(stray_reaches(timeline, whiffs))
}

fn stray_reaches(timeline: Timeline, whiffs: [Whiff]) -> List<Reach> {
  proved require every whiff in whiffs { whiff.floor <= timeline.floors }
  claim are_stray_reaches(timeline.evening, result, whiffs)
  claim every kitchens: List<ExtraKitchen> {
    total_delay(kitchens, result) == rules.total_delay(timeline.evening, kitchens, whiffs)
  }

  var reaches = List<Reach>()
  for at, whiff in whiffs {
    invariant every kitchens: List<ExtraKitchen> {
      total_delay(kitchens, reaches) == rules.total_delay(timeline.evening, kitchens, whiffs[..at])
    }

    if smell.trace_to_flat(timeline, whiff) is not none { continue }
    reach = Reach(timeline, whiff)
    prove every kitchens: List<ExtraKitchen> {
      reach.delay(kitchens) == rules.delay(timeline.evening, kitchens, whiff, 0)
    } by {
      delays_agree(reach, timeline.evening, whiff, kitchens, 0)
    }

    reaches.push(reach)
  }

  reaches
}

// From here on, only the reaches matter, and not the log.
fn serve(reaches: [Reach]) -> List<ExtraKitchen> {
  claim covers(result, reaches) and needs_at_least(reaches, result.size)
  claim every index in 0..result.size { opens_last(result, index, reaches) }
  claim every index in 0..result.size { is_nearest(result, index, reaches) }
  claim every kitchen in result {
    any reach in reaches { reach.is_served_by(kitchen) }
  }

  var kitchens = fewest_kitchens(reaches)
  loop {
    decreases (slack(kitchens), total_delay(kitchens, reaches), height(kitchens))

    // A late door matters more than a short way, so ties wait until no door can open later.
    // Settling one may let a door open later after all, so then both stages run again.
    open_doors_later(edit kitchens, reaches)
    if not settle_ties(edit kitchens, reaches) { return kitchens }
  }
}

// Decides how many kitchens there are: one for each group of whiffs, in that group's best place.
// The later stages only move them.
fn fewest_kitchens(reaches: [Reach]) -> List<ExtraKitchen> {
  claim covers(result, reaches) and needs_at_least(reaches, result.size)

  groups = group(reaches)
  prove every rivals: List<ExtraKitchen> {
    if covers(rivals, reaches) { rivals.size >= groups.size }
  } by {
    one_for_each_group(groups, rivals, groups.size)
  }

  groups.map(members => best_site(members))
}

// Moves kitchens until no door can open later. A kitchen may also serve some of its neighbor's
// whiffs, which lets that door open later, perhaps in another place. From there the neighbor may
// take over other whiffs in turn.
fn open_doors_later(edit kitchens: List<ExtraKitchen>, reaches: [Reach]) {
  proved require covers(kitchens, reaches) and needs_at_least(reaches, kitchens.size)
  claim kitchens.size == (old kitchens).size and covers(kitchens, reaches)
  claim kitchens == old kitchens or slack(kitchens) < slack(old kitchens)
  claim every index in 0..kitchens.size { opens_last(kitchens, index, reaches) }
  claim every index in 0..kitchens.size {
    any reach in reaches { reach.is_served_by(kitchens[index]) }
  } by {
    none_is_spare(kitchens, index, reaches)
  }

  loop {
    decreases slack(kitchens)
    invariant kitchens.size == (old kitchens).size and covers(kitchens, reaches)

    spec before = kitchens
    var has_moved = false
    for index in 0..kitchens.size {
      invariant slack(kitchens) <= slack(before) - if has_moved { 1 } else { 0 }
      invariant has_moved
        or (kitchens == before and every done in 0..index { opens_last(kitchens, done, reaches) })

      if move_later(edit kitchens, index, reaches) { has_moved = true }
    }

    if not has_moved { return }
  }
}

// Gives each kitchen, from the lowest up, one turn to move nearer to the whiffs with its door
// opening as late. Unlike `best_site`, this weighs every stray whiff. Returns false if none moved.
fn settle_ties(edit kitchens: List<ExtraKitchen>, reaches: [Reach]) -> Bool {
  proved require covers(kitchens, reaches)
  claim kitchens.size == (old kitchens).size and covers(kitchens, reaches)
  claim if result { is_nearer(kitchens, old kitchens, reaches) }
  claim result
    or (kitchens == old kitchens
      and every index in 0..kitchens.size { is_nearest(kitchens, index, reaches) })

  var has_moved = false
  for index in 0..kitchens.size {
    invariant if has_moved {
      is_nearer(kitchens, old kitchens, reaches)
    } else {
      kitchens == old kitchens and every done in 0..index { is_nearest(kitchens, done, reaches) }
    }

    if move_nearer(edit kitchens, index, reaches) { has_moved = true }
  }

  has_moved
}

// Moves a kitchen to where its door can open last. Returns false if it can't open any later.
fn move_later(edit kitchens: List<ExtraKitchen>, index: Int, reaches: [Reach]) -> Bool {
  proved require 0 <= index < kitchens.size
  proved require covers(kitchens, reaches) and needs_at_least(reaches, kitchens.size)
  claim if result { slack(kitchens) < slack(old kitchens) }
  claim kitchens == (old kitchens).with_item_at(index, kitchens[index])
  claim covers(kitchens, reaches)
  claim result or (kitchens == old kitchens and opens_last(kitchens, index, reaches))
  claim any reach in reaches { reach.is_served_by(kitchens[index]) }

  own = left_to(reaches, kitchens, index)
  proof none_is_spare(kitchens, index, reaches)
  best = best_site(own)
  if best.opens <= kitchens[index].opens { return false }
  kitchens[index] = best
  true
}

// Moves a kitchen to the best place where its door can open as late. Returns false if it's there.
fn move_nearer(edit kitchens: List<ExtraKitchen>, index: Int, reaches: [Reach]) -> Bool {
  proved require 0 <= index < kitchens.size and covers(kitchens, reaches)
  claim kitchens.size == (old kitchens).size and covers(kitchens, reaches)
  claim if result { is_nearer(kitchens, old kitchens, reaches) }
  claim result or (kitchens == old kitchens and is_nearest(kitchens, index, reaches))

  own = left_to(reaches, kitchens, index)
  var has_moved = false
  for above in 1..max_floors + 1 {
    invariant if has_moved {
      is_nearer(kitchens, old kitchens, reaches)
    } else {
      kitchens == old kitchens
        and every tried in 1..above { is_no_better(kitchens, index, tried, reaches) }
    }

    here = kitchens[index].above
    rival = ExtraKitchen { ..kitchens[index], above }
    if above == here or not own.all(reach => reach.is_served_by(rival)) { continue }

    var moved = copy kitchens
    moved[index] = rival
    if (total_delay(moved, reaches), above) < (total_delay(kitchens, reaches), here) {
      kitchens = moved
      has_moved = true
    }
  }

  has_moved
}

// Splits the reaches into the fewest groups that each have a turn in common. The reach that ends
// lowest needs a kitchen no higher than its end, so it shares with all that begin by there.
fn group(reaches: [Reach]) -> List<List<Reach>> {
  claim every reach in reaches {
    any members in result { members.has(reach) }
  }

  claim every members in result {
    members.size > 0 and every reach in members { reaches.has(reach) }
  }

  claim are_apart(result)
  claim every members in result { share_a_turn(members) }

  var groups = List<List<Reach>>()
  sorted = reaches.sorted_by(each => each.highest())
  for at, reach in sorted {
    invariant are_apart(groups)
    invariant every members in groups { share_a_turn(members) }
    invariant groups.size == 0
      or (at > 0 and groups[groups.size - 1][0].highest() <= sorted[at - 1].highest())
    invariant every done in sorted[..at] {
      any members in groups { members.has(done) }
    }

    invariant every members in groups {
      members.size > 0 and every member in members { reaches.has(member) }
    }

    if edit groups.last() is some(last) and reach.lowest <= last[0].highest() {
      last.push(reach)
    } else {
      groups.push([reach])
    }
  }

  groups
}

// Returns the reaches that this kitchen serves, and no other does.
fn left_to(reaches: [Reach], kitchens: [ExtraKitchen], index: Int) -> List<Reach> {
  proved require 0 <= index < kitchens.size
  claim every reach: Reach {
    result.has(reach)
      == (reaches.has(reach)
        and reach.is_served_by(kitchens[index])
        and not is_served_by_another(reach, kitchens, index))
  }

  reaches.filter(reach => {
    reach.is_served_by(kitchens[index]) and every other in 0..kitchens.size {
      other == index or not reach.is_served_by(kitchens[other])
    }
  })
}

// Of the turns that serve all these reaches, picks the one whose door can open last. A tie goes to
// the one that's nearest to just these whiffs, and then to the lowest.
//
// `move_nearer` has the last word on ties, but this choice still decides some answers. Kitchens
// only move one at a time, so with several, where they end up can depend on where they start.
fn best_site(reaches: [Reach]) -> ExtraKitchen {
  proved require reaches.size > 0 and any kitchen: ExtraKitchen { serves_all(kitchen, reaches) }
  claim serves_all(result, reaches)
  claim never panics
  claim every rival: ExtraKitchen {
    if serves_all(rival, reaches) { rival.opens <= result.opens }
  }

  var sites = List<(ExtraKitchen, Int)>()
  for above in reaches[0].lowest..reaches[0].highest() + 1 {
    invariant every site in sites { serves_all(site.0, reaches) }
    invariant every rival: ExtraKitchen {
      if rival.above < above and serves_all(rival, reaches) {
        any site in sites { rival.opens <= site.0.opens }
      }
    }

    openings = latest_openings(reaches, above)
    if openings.size == reaches.size and openings.min() is some(opens) {
      sites.push((ExtraKitchen { above, opens }, openings.sum()))
    }
  }

  // The later the whiffs' smells can all set out, the less is their delay.
  best = sites.min_by(((kitchen, total)) => (-kitchen.opens, -total)) else never
  best.0
}

fn latest_openings(reaches: [Reach], above: Floor) -> List<Opening> {
  reaches.filter_map(reach => reach.latest_opening(above))
}
