// The parts of an apartment house, and what can happen in it during an evening.

// A flat's name has room for two digits. Floor 1 is at street level.
pub const max_floors = 99
pub const minutes_per_day = 24 * 60

pub type Floor = Int where 1 <= it <= max_floors

// Counted from the midnight before the log begins, so that it keeps rising past the next one.
pub type Minute = Int where 0 <= it < 2 * minutes_per_day

pub table Side | letter: Str {
  left         | "A"
  right        | "B"
}

pub data Flat { floor: Floor, side: Side }

pub fn Flat.name(self) -> Text { "{@floor}{@side.letter}" }

// A stair door stands at the top of the flight that climbs to its floor, so floor 1 has none.
pub type Door = flat(Flat) | stairs(Floor)

pub type Action =
  | lights(Flat, dish: Text)
  | turns_off(Flat)
  | opens(Door)
  | shuts(Door)
  | smells(Floor, dish: Text)

pub fn Action.floor(self) -> Floor {
  match self {
    :lights(flat, _) | :turns_off(flat) | :opens(:flat(flat)) | :shuts(:flat(flat)) => flat.floor
    :opens(:stairs(floor)) | :shuts(:stairs(floor)) | :smells(floor, _) => floor
  }
}

pub data Event { minute: Minute, who: Text, action: Action }

pub data Evening { address: Text?, floors: Floor, events: List<Event> }
  where is_valid_log(events, floors)

// The events are in the order in which they happened, and on floors that the house has.
pub fn is_valid_log(events: [Event], floors: Floor) -> Bool {
  (every i in 1..events.size { events[i - 1].minute <= events[i].minute })
    and events.all(event => event.action.floor() <= floors)
}

test "a log can't go back in time, or above the top floor" {
  first = Event { minute: 5, who: "Ann", action: :opens(:stairs(2)) }
  expect is_valid_log([first, first], 2)
  expect not is_valid_log([first, Event { ..first, minute: 4 }], 2)
  expect not is_valid_log([first], 1)
}

// Returns the time of day, such as "19:05". A minute below 0 is on the day before.
pub fn clock_time(minute: Int) -> Text {
  of_day = minute.floor_mod(minutes_per_day)
  "{(of_day / 60).zero_pad(2)}:{(of_day % 60).zero_pad(2)}"
}

expect clock_time(19 * 60 + 5) == "19:05"
expect clock_time(minutes_per_day + 1) == "00:01"
expect clock_time(-1) == "23:59"

test "a whole day's clock times count up a minute at a time" {
  var minute = each(-minutes_per_day, 0, minutes_per_day)
  for hour in 0..24 {
    for past in 0..60 {
      expect clock_time(minute) == "{hour / 10}{hour % 10}:{past / 10}{past % 10}"
      minute += 1
    }
  }
}
