// What it means for a trail to explain a whiff. The claims are stated in these terms, which follow
// README.md and deliberately share no helper or constant with the search in smell.stet.
import ./smell { Stop, Trail, Whiff }
import ./timeline { Timeline }

// Smell moves half a flight at a time, in at least a minute upward or two downward. A stair door
// lies just below its landing, and has to be open as the move ends.
pub spec fn is_move(timeline: Timeline, from: Stop, to: Stop) -> Bool {
  if to.level == from.level + 1 {
    to.minute >= from.minute + 1
      and if to.level % 2 == 0 { timeline.is_open(:stairs(to.level / 2 + 1), to.minute) }
  } else {
    to.level == from.level - 1
      and to.minute >= from.minute + 2
      and if from.level % 2 == 0 { timeline.is_open(:stairs(from.level / 2 + 1), to.minute) }
  }
}

pub spec fn is_walk(timeline: Timeline, stops: [Stop]) -> Bool {
  every i in 1..stops.size { is_move(timeline, stops[i - 1], stops[i]) }
}

// The dish is cooking, and later its smell comes out through the kitchen's open door.
pub spec fn leaves_kitchen(timeline: Timeline, whiff: Whiff, trail: Trail, first: Stop) -> Bool {
  trail.cooked < first.minute and match trail.source {
    :flat(flat) => flat.floor <= timeline.floors
      and first.level == 2 * flat.floor - 2
      and timeline.is_cooking(flat, whiff.dish, trail.cooked)
      and timeline.is_open(:flat(flat), first.minute)
    :extra(kitchen) => first.level == 2 * kitchen.above - 1 and kitchen.opens <= first.minute
  }
}

// The smell is on the landing in time, and hasn't faded.
pub spec fn reaches_nose(whiff: Whiff, trail: Trail, last: Stop) -> Bool {
  last.level == 2 * whiff.floor - 2
    and last.minute <= whiff.minute
    and whiff.minute - trail.cooked <= 30
}

// A trail may wait anywhere, and wander up and down as it likes.
pub spec fn explains(timeline: Timeline, trail: Trail, whiff: Whiff) -> Bool {
  trail.stops.size > 0
    and leaves_kitchen(timeline, whiff, trail, trail.stops[0])
    and is_walk(timeline, trail.stops)
    and reaches_nose(whiff, trail, trail.stops[trail.stops.size - 1])
}

pub spec fn fits_no_flat(timeline: Timeline, whiff: Whiff) -> Bool {
  every trail: Trail {
    if trail.source is :flat(_) { not explains(timeline, trail, whiff) }
  }
}
