// Says which doors were open and which pans were cooking in any minute of an evening.
import ./dish { Dish }
import ./house { Door, Evening, Event, Flat, Floor, Minute }
import ./rules

// A minute in which a door or a pan was touched. It counts as on during that minute if it was
// turned on then, even briefly, or if the minute ended with it on.
data Change { minute: Minute, is_on_during: Bool, is_on_after: Bool }

// In order of time, with at most one change for each minute.
type History { changes: List<Change> = [] }
  claim every j in 0..@changes.size {
    every i in 0..j { @changes[i].minute < @changes[j].minute }
  }
  claim every change in @changes { change.is_on_during or not change.is_on_after }

spec fn History.ends_by(self, minute: Int) -> Bool {
  every change in @changes { change.minute <= minute }
}

spec fn History.is_turned_on_in(self, minute: Int) -> Bool {
  any change in @changes { change.minute == minute and change.is_on_during }
}

// How this minute ends, or none before the first change.
spec fn state_after(changes: [Change], minute: Int) -> Bool? {
  last = try changes.last()
  if last.minute <= minute {
    last.is_on_after
  } else {
    state_after(changes[..changes.size - 1], minute)
  }
}

// Says that the only difference is that it was turned on or off in this minute.
spec fn is_turned(before: History, after: History, minute: Int, is_on: Bool) -> Bool {
  after.ends_by(minute) and every other: Int {
    after.is_turned_on_in(other) == (before.is_turned_on_in(other) or (is_on and other == minute))
      and state_after(after.changes, other)
        == if other >= minute { is_on } else { state_after(before.changes, other) }
  }
}

fn History.turn(edit self, minute: Minute, is_on: Bool) {
  proved require @ends_by(minute)
  claim is_turned(old self, self, minute, is_on)

  if edit @changes.last() is some(last) and last.minute == minute {
    last.is_on_during = last.is_on_during or is_on
    last.is_on_after = is_on
  } else {
    @changes.push(Change { minute, is_on_during: is_on, is_on_after: is_on })
  }
}

// Returns none before the first change.
fn History.state_at(self, minute: Int) -> Bool? {
  claim result == if @is_turned_on_in(minute) { true } else { state_after(@changes, minute) }

  change = try @changes.get(@changes.partition_point(each => each.minute <= minute) - 1)
  if change.minute == minute { change.is_on_during } else { change.is_on_after }
}

// The evening is kept only for the claims, which say that every answer agrees with its log.
pub type Timeline {
  pub readonly evening: ProofOnly<Evening>,
  pub readonly floors: Floor,
  doors: Map<Door, History>,
  pans: Pans,
}
  claim @floors == @evening.floors
  claim has_doors_of(@doors, @evening.events)
  claim has_pans_of(@pans, @evening.events)

pub fn Timeline.new(evening: Evening) -> Timeline {
  claim result.evening == evening

  Timeline {
    evening: proof_only(evening),
    floors: evening.floors,
    doors: door_histories(evening),
    pans: pan_histories(evening),
  }
}

spec fn has_doors_of(doors: Map<Door, History>, events: [Event]) -> Bool {
  every door: Door, minute: Int {
    history = doors.get(door) else History {}
    history.is_turned_on_in(minute) == rules.is_opened_in(events, door, minute)
      and (state_after(history.changes, minute) else (door is :stairs(_)))
        == rules.is_left_open(events, door, minute)
  }
}

fn door_histories(evening: Evening) -> Map<Door, History> {
  claim has_doors_of(result, evening.events)

  var doors = Map<Door, History>()
  for at, event in evening.events {
    invariant has_doors_of(doors, evening.events[..at])
    invariant every _, history in doors {
      at > 0 and history.ends_by(evening.events[at - 1].minute)
    }

    match event.action {
      :opens(door) => doors.get_or_insert(door, History {}).turn(event.minute, true)
      :shuts(door) => doors.get_or_insert(door, History {}).turn(event.minute, false)
      :lights(_, _) | :turns_off(_) | :smells(_, _) => {}
    }
  }

  doors
}

type Pans = Map<Dish, Map<Flat, History>>

spec fn pan_history(pans: Pans, flat: Flat, dish: Dish) -> History {
  by_flat = pans.get(dish) else return History {}
  by_flat.get(flat) else History {}
}

spec fn has_pans_of(pans: Pans, events: [Event]) -> Bool {
  every flat: Flat, dish: Dish, minute: Int {
    history = pan_history(pans, flat, dish)
    history.is_turned_on_in(minute) == rules.is_lit_in(events, flat, dish, minute)
      and (state_after(history.changes, minute) else false)
        == rules.is_left_cooking(events, flat, dish, minute)
  }
}

fn pan_histories(evening: Evening) -> Pans {
  claim has_pans_of(result, evening.events)

  var pans = Pans(), on_stove = Map<Flat, List<Dish>>()
  for at, event in evening.events {
    invariant has_pans_of(pans, evening.events[..at])
    invariant every flat: Flat, dish: Dish {
      pan_history(pans, flat, dish).ends_by(if at > 0 { evening.events[at - 1].minute } else { 0 })
    }

    // Whatever is still cooking is listed on its stove, so turning that off misses nothing.
    invariant every flat: Flat, dish: Dish, minute: Int {
      if (at == 0 or minute >= evening.events[at - 1].minute)
          and state_after(pan_history(pans, flat, dish).changes, minute) == true {
        on_stove.get(flat) is some(dishes) and dishes.has(dish)
      }
    }

    match event.action {
      :lights(flat, name) => {
        dish = Dish(name)
        turn_pans(edit pans, flat, [dish], event.minute, true)
        on_stove.get_or_insert(flat, []).push(dish)
      }
      :turns_off(flat) => if on_stove.swap_remove(flat) is some(dishes) {
        turn_pans(edit pans, flat, dishes, event.minute, false)
      }
      :opens(_) | :shuts(_) | :smells(_, _) => {}
    }
  }

  pans
}

spec fn are_turned(
  before: Pans,
  after: Pans,
  stove: Flat,
  dishes: [Dish],
  minute: Int,
  is_on: Bool,
) -> Bool {
  every flat: Flat, dish: Dish {
    if flat == stove and dishes.has(dish) {
      is_turned(pan_history(before, flat, dish), pan_history(after, flat, dish), minute, is_on)
    } else {
      pan_history(after, flat, dish) == pan_history(before, flat, dish)
    }
  }
}

fn turn_pans(edit pans: Pans, stove: Flat, dishes: [Dish], minute: Minute, is_on: Bool) {
  proved require every dish: Dish { pan_history(pans, stove, dish).ends_by(minute) }
  claim are_turned(old pans, pans, stove, dishes, minute, is_on)

  for at, dish in dishes {
    invariant are_turned(old pans, pans, stove, dishes[..at], minute, is_on)

    pans.get_or_insert(dish, Map()).get_or_insert(stove, History {}).turn(minute, is_on)
  }
}

// Until the log says otherwise, the flats' doors are shut and the stair doors are propped open.
pub fn Timeline.is_open(self, door: Door, minute: Int) -> Bool {
  claim result == rules.was_open(@evening.events, door, minute)

  @doors.get(door)?.state_at(minute) else (door is :stairs(_))
}

pub fn Timeline.is_cooking(self, flat: Flat, dish: Dish, minute: Int) -> Bool {
  claim result == rules.was_cooking(@evening.events, flat, dish, minute)

  spec history = pan_history(@pans, flat, dish)
  prove history.is_turned_on_in(minute) == rules.is_lit_in(@evening.events, flat, dish, minute)
  by_flat = @pans.get(dish) else return false
  by_flat.get(flat)?.state_at(minute) else false
}

// Returns the minute in which the flat first lights this dish, if it ever does.
pub fn Timeline.first_lit(self, flat: Flat, dish: Dish) -> Minute? {
  claim (result is not none) == rules.ever_lights(@evening, flat, dish)
  claim if result is some(lit) {
    rules.was_cooking(@evening.events, flat, dish, lit) and every earlier: Int {
      if earlier < lit { not rules.was_cooking(@evening.events, flat, dish, earlier) }
    }
  }

  spec known = pan_history(@pans, flat, dish)
  prove every minute: Int {
    known.is_turned_on_in(minute) == rules.is_lit_in(@evening.events, flat, dish, minute)
  }

  prove every event in @evening.events {
    if rules.lights(event, flat, dish) { known.is_turned_on_in(event.minute) }
  }

  prove every minute: Int {
    if rules.was_cooking(@evening.events, flat, dish, minute) {
      any change in known.changes { change.is_on_during and change.minute <= minute }
    }
  } by {
    was_lit_by(@evening.events, flat, dish, minute)
  }

  history = try (try @pans.get(dish)).get(flat)
  lit = (try history.changes.first_where(change => change.is_on_during)).minute
  prove known.is_turned_on_in(lit) and rules.is_lit_in(@evening.events, flat, dish, lit)
  lit
}

proof fn was_lit_by(events: [Event], flat: Flat, dish: Dish, minute: Int) {
  claim if rules.is_left_cooking(events, flat, dish, minute) {
    any event in events { rules.lights(event, flat, dish) and event.minute <= minute }
  }

  if events.size > 0 { was_lit_by(events[..events.size - 1], flat, dish, minute) }
}
