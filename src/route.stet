// Cuts trails into legs, which are the pieces that get drawn. Trails that share a leg share its
// glaze and its footprints, so the stairs stay readable however many whiffs there are.
import ./house { Door, Flat, Floor }
import ./smell { Level, Source, Trail, floor_of }

// A flight is named by the level at its bottom.
pub type Leg = out_of(Source) | up(Level) | down(Level)

// A space with no door inside it. A floor's stairwell is its landing and the two flights above.
pub type Room = flat(Flat) | extra(above: Floor) | stairwell(Floor)

pub fn legs_of(trail: Trail) -> List<Leg> {
  var legs: List<Leg> = [:out_of(trail.source)]
  for index in 1..trail.stops.size {
    (from, to) = (trail.stops[index - 1].level, trail.stops[index].level)
    legs.push(if to > from { :up(from) } else { :down(to) })
  }

  legs
}

pub fn Leg.rooms(self) -> Set<Room> {
  Set.of(match self {
    :out_of(:flat(flat)) => [Room.flat(flat), :stairwell(flat.floor)]
    :out_of(:extra(kitchen)) => [Room.extra(kitchen.above), :stairwell(kitchen.above)]
    :up(level) | :down(level) => [Room.stairwell(floor_of(level)), :stairwell(floor_of(level + 1))]
  })
}

// Returns the door that this leg passes, if it's one that a log can name.
pub fn Leg.door(self) -> Door? {
  match self {
    :out_of(:flat(flat)) => Door.flat(flat)
    :out_of(:extra(_)) => none
    :up(level) | :down(level) => if level % 2 == 1 {
      Door.stairs(floor_of(level + 1))
    } else {
      none
    }
  }
}
