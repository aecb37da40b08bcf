// Says which doors were open and which pans were cooking in any minute of an evening.
import unicode
import ./house { Door, Evening, Flat, Floor, Minute }

// Two dishes are the same if they differ only in case, or in how an accent was typed.
pub type Dish { key: Text }

pub fn Dish.new(name: Str) -> Dish { Dish { key: unicode.name_key(name) } }

// A minute in which a door or a pan was touched. It counts as on during that minute if it was
// turned on then, even briefly, or if the minute ended with it on.
data Change { minute: Minute, is_on_during: Bool, is_on_after: Bool }

// In order of time, with at most one change for each minute.
type History { changes: List<Change> = [] }

fn History.turn(edit self, minute: Minute, is_on: Bool) {
  if edit @changes.last() is some(last) and last.minute == minute {
    last.is_on_during = last.is_on_during or is_on
    last.is_on_after = is_on
  } else {
    @changes.push(Change { minute, is_on_during: is_on, is_on_after: is_on })
  }
}

// Returns none before the first change.
fn History.state_at(self, minute: Int) -> Bool? {
  change = try @changes.get(@changes.partition_point(each => each.minute <= minute) - 1)
  if change.minute == minute { change.is_on_during } else { change.is_on_after }
}

pub type Timeline {
  pub readonly floors: Floor,
  doors: Map<Door, History>,
  pans: Map<Dish, Map<Flat, History>>,
}

pub fn Timeline.new(evening: Evening) -> Timeline {
  var timeline = Timeline { floors: evening.floors, doors: Map(), pans: Map() }
  var on_stove = Map<Flat, List<Dish>>()
  for event in evening.events {
    match event.action {
      :lights(flat, name) => {
        timeline.turn_pan(flat, Dish(name), event.minute, true)
        on_stove.get_or_insert(flat, []).push(Dish(name))
      }
      :turns_off(flat) => if on_stove.swap_remove(flat) is some(dishes) {
        for dish in dishes { timeline.turn_pan(flat, dish, event.minute, false) }
      }
      :opens(door) => timeline.doors.get_or_insert(door, History {}).turn(event.minute, true)
      :shuts(door) => timeline.doors.get_or_insert(door, History {}).turn(event.minute, false)
      :smells(_, _) => {}
    }
  }

  timeline
}

fn Timeline.turn_pan(edit self, flat: Flat, dish: Dish, minute: Minute, is_on: Bool) {
  @pans.get_or_insert(dish, Map()).get_or_insert(flat, History {}).turn(minute, is_on)
}

// Until the log says otherwise, the flats' doors are shut and the stair doors are propped open.
pub fn Timeline.is_open(self, door: Door, minute: Int) -> Bool {
  @doors.get(door)?.state_at(minute) else (door is :stairs(_))
}

pub fn Timeline.is_cooking(self, flat: Flat, dish: Dish, minute: Int) -> Bool {
  by_flat = @pans.get(dish) else return false
  by_flat.get(flat)?.state_at(minute) else false
}
