// The terms and the lemmas for the claims in siting.stet.
part of siting

spec fn Reach.is_for(self, evening: Evening, whiff: Whiff) -> Bool {
  @smelled == whiff.minute and @highest() <= evening.floors and every kitchen: ExtraKitchen {
    @is_served_by(kitchen) == rules.can_cause(evening, kitchen, whiff)
  }
}

spec fn serves_all(kitchen: ExtraKitchen, reaches: [Reach]) -> Bool {
  every reach in reaches { reach.is_served_by(kitchen) }
}

spec fn covers(kitchens: [ExtraKitchen], reaches: [Reach]) -> Bool {
  every reach in reaches {
    any kitchen in kitchens { reach.is_served_by(kitchen) }
  }
}

// Any kitchen that opened later than this one would miss a reach that none of the others serves.
spec fn opens_last(kitchens: [ExtraKitchen], index: Int, reaches: [Reach]) -> Bool {
  every rival: ExtraKitchen {
    if rival.opens > kitchens[index].opens {
      not covers(kitchens.with_item_at(index, rival), reaches)
    }
  }
}

// Moving this kitchen there would miss a reach, add to the delays, or leave them and not lower it.
spec fn is_no_better(kitchens: [ExtraKitchen], index: Int, above: Floor, reaches: [Reach]) -> Bool {
  moved = kitchens.with_item_at(index, ExtraKitchen { ..kitchens[index], above })
  gain = total_delay(kitchens, reaches) - total_delay(moved, reaches)
  if covers(moved, reaches) { gain < 0 or (gain == 0 and above >= kitchens[index].above) }
}

spec fn is_nearest(kitchens: [ExtraKitchen], index: Int, reaches: [Reach]) -> Bool {
  every above: Floor { is_no_better(kitchens, index, above, reaches) }
}

spec fn needs_at_least(reaches: [Reach], count: Int) -> Bool {
  every rivals: List<ExtraKitchen> {
    if covers(rivals, reaches) { rivals.size >= count }
  }
}

// There's a reach for each whiff that fits no flat, and for nothing else.
spec fn are_stray_reaches(evening: Evening, reaches: [Reach], whiffs: [Whiff]) -> Bool {
  (every whiff in whiffs {
    if rules.fits_no_flat(evening, whiff) {
      any reach in reaches { reach.is_for(evening, whiff) }
    }
  })
    and every reach in reaches {
      any whiff in whiffs {
        rules.fits_no_flat(evening, whiff) and reach.is_for(evening, whiff)
      }
    }
}

// How much later the doors could conceivably open, in all. Every move uses some of it up.
spec fn slack(kitchens: [ExtraKitchen]) -> Int {
  kitchens.sum(kitchen => max(2 * minutes_per_day - kitchen.opens, 0))
}

spec fn height(kitchens: [ExtraKitchen]) -> Int { kitchens.sum(kitchen => kitchen.above) }

// Settling a tie makes this kind of progress, so that can't go on forever either.
spec fn is_nearer(after: [ExtraKitchen], before: [ExtraKitchen], reaches: [Reach]) -> Bool {
  gain = total_delay(before, reaches) - total_delay(after, reaches)
  slack(after) == slack(before) and (gain > 0 or (gain == 0 and height(after) < height(before)))
}

// A reach's delay is the one that the log's own trails give.
proof fn delays_agree(
  reach: Reach,
  evening: Evening,
  whiff: Whiff,
  kitchens: List<ExtraKitchen>,
  least: Int,
) {
  require reach.is_for(evening, whiff), 0 <= least <= reach.delay(kitchens)
  claim rules.delay(evening, kitchens, whiff, least) == reach.delay(kitchens)
  decreases smell.lifetime - least

  if least < reach.delay(kitchens) { delays_agree(reach, evening, whiff, kitchens, least + 1) }
}

spec fn is_served_by_another(reach: Reach, kitchens: [ExtraKitchen], index: Int) -> Bool {
  any other in 0..kitchens.size { other != index and reach.is_served_by(kitchens[other]) }
}

// If a kitchen had no reach to itself, the others would do without it.
proof fn none_is_spare(kitchens: List<ExtraKitchen>, index: Int, reaches: [Reach]) {
  require 0 <= index < kitchens.size,
    covers(kitchens, reaches),
    needs_at_least(reaches, kitchens.size)
  claim any reach in reaches {
    reach.is_served_by(kitchens[index]) and not is_served_by_another(reach, kitchens, index)
  }

  others = kitchens.without(index)
  prove not covers(others, reaches)
  prove every other in 0..kitchens.size {
    if other != index { others.has(kitchens[other]) }
  }
}

// They'd all be served from the highest turn of the first, by a door that opened early enough.
spec fn share_a_turn(members: [Reach]) -> Bool {
  members.size > 0
    and serves_all(ExtraKitchen { above: members[0].highest(), opens: -smell.lifetime }, members)
}

// The groups' first reaches come one above another, with no turn in common.
spec fn are_apart(groups: [List<Reach>]) -> Bool {
  (every members in groups { members.size > 0 })
    and every i in 1..groups.size { groups[i - 1][0].highest() < groups[i][0].lowest }
}

// So the lowest `count` groups take that many kitchens.
proof fn one_for_each_group(groups: [List<Reach>], kitchens: [ExtraKitchen], count: Int) {
  require are_apart(groups), 0 <= count <= groups.size
  require every members in groups {
    any kitchen in kitchens { members[0].is_served_by(kitchen) }
  }

  claim if count > 0 {
    kitchens.count(kitchen => kitchen.above <= groups[count - 1][0].highest()) >= count
  }

  if count > 0 { one_for_each_group(groups, kitchens, count - 1) }
}
