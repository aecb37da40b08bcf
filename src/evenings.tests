// Small, busy evenings for generated tests, and a slow reading of them that README.md describes.
import random
import ./house { Action, Door, Evening, Event, Flat, Floor, Side }

pub const first_minute = 19 * 60

// There are few flats and two dishes, so that the events get in each other's way.
pub fn busy_evening(seed: Int) -> Evening {
  var rng = random.new(seed), events = List<Event>(), minute = first_minute
  floors = Floor(if rng.chance(0.2) { rng.between(8, 18) } else { rng.between(1, 4) })
  for _ in 0..rng.below(30) {
    minute += [0, 0, 1, 1, 2, 3, 9][rng.below(7)]
    events.push(Event { minute, who: "Ann", action: any_action(edit rng, floors) })
  }

  Evening { address: none, floors, events }
}

fn any_action(edit rng: random.Rng, floors: Floor) -> Action {
  floor = Floor(rng.between(1, floors))
  side: Side = if rng.chance(0.8) { :left } else { :right }
  flat = Flat { floor: if rng.chance(0.5) { 1 } else { floor }, side }
  dish = if rng.chance(0.8) { "onions" } else { "toast" }
  match rng.below(12) {
    0..=1 => :lights(flat, dish)
    2 => :turns_off(flat)
    3..=4 => :opens(:flat(flat))
    5 => :shuts(:flat(flat))
    6 if floor > 1 => :opens(:stairs(floor))
    7..=8 if floor > 1 => :shuts(:stairs(floor))
    else => :smells(floor, dish)
  }
}

pub fn was_open(evening: Evening, door: Door, minute: Int) -> Bool {
  was_on(evening, minute, door is :stairs(_), :opens(door), :shuts(door))
}

pub fn was_cooking(evening: Evening, flat: Flat, dish: Str, minute: Int) -> Bool {
  was_on(evening, minute, false, :lights(flat, dish), :turns_off(flat))
}

fn was_on(evening: Evening, minute: Int, at_first: Bool, on: Action, off: Action) -> Bool {
  var is_on = at_first
  for event in evening.events {
    if event.minute == minute and event.action == on { return true }
    if event.minute <= minute and event.action == on { is_on = true }
    if event.minute <= minute and event.action == off { is_on = false }
  }

  is_on
}
