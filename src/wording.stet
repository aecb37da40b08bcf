// The sentences of the poster and of --why.
import ./house { Door, Event, Flat, Floor }
import ./reasons { Alibi }
import ./smell { ExtraKitchen, Passing, Source, Trail }

pub const title = "Someone Is Cooking Upstairs"

pub fn evening_at(address: Str) -> Text { "An evening at {address}" }

pub fn on_the_trail(dish: Str) -> Text { "On the trail of {dish}" }

pub fn sentence(event: Event) -> Text {
  deed = match event.action {
    :lights(flat, dish) => "lights the stove in {flat.name()} for {dish}"
    :turns_off(flat) => "turns off the stove in {flat.name()}"
    :opens(door) => "opens {door_name(door)}"
    :shuts(door) => "shuts {door_name(door)}"
    :smells(floor, dish) => "smells {dish} on landing {floor}"
  }

  "{event.who} {deed}"
}

fn door_name(door: Door) -> Text {
  match door {
    :flat(flat) => "the door of {flat.name()}"
    :stairs(floor) => "the stair door to {floor}"
  }
}

pub fn kitchen_name(source: Source) -> Text {
  match source {
    :flat(flat) => flat.name()
    :extra(kitchen) => "{kitchen.above}½"
  }
}

// Returns the first line of a whiff's block in --why.
pub fn traced_whiff(event: Event, source: Source) -> Text {
  "{house.clock_time(event.minute)} {sentence(event)}, from {kitchen_name(source)}"
}

// Returns what follows a whiff's sentence on the poster.
pub fn note(source: Source, footprints: Str) -> Text {
  "from {kitchen_name(source)}, footprints {footprints}"
}

// Returns the two lines that say when a smell left its pan, and then its kitchen.
pub fn departure(trail: Trail) -> List<Text> {
  [
    "left the pan at {house.clock_time(trail.cooked)}",
    "passed the door of {kitchen_name(trail.source)} at {house.clock_time(trail.stops[0].minute)}",
  ]
}

pub fn passing(passed: Passing) -> Text {
  "passed {door_name(passed.door)} at {house.clock_time(passed.minute)}"
}

pub fn alibi(ruled_out: Alibi) -> Text {
  reason: Text = match ruled_out.reason {
    :too_far => "it is too far away"
    :held_back(door) => "held back by {door_name(door)}"
    :faded => "its smell had faded"
    :lit_too_late => "it was lit too late"
  }

  "not from {ruled_out.flat.name()}: {reason}"
}

pub const no_cook = "no flat cooks this dish"

pub fn hint(flat: Flat, dish: Str) -> Text {
  "{flat.name()} cooks {dish}, which counts as another dish"
}

pub fn more(count: Int) -> Text { "and {count} more" }

// Begins the caption if there are several extra kitchens, since others might explain the log too.
pub const one_way = "Here is one way it could have been. Each time depends on the others."

// Returns the caption's first lines about an extra kitchen: where it is, and when its door opened.
pub fn discovery(kitchen: ExtraKitchen, floors: Floor) -> (Text, Text) {
  upper = if kitchen.above == floors { "roof" } else { ordinal(kitchen.above + 1) }
  (
    "There is another kitchen, between the {ordinal(kitchen.above)} floor and the {upper}.",
    "Its door must have opened by {house.clock_time(kitchen.opens)}.",
  )
}

pub fn menu(dishes: [Text]) -> Text { "On its stove: {dishes.join(", ")}" }

// Returns the caption's two lines for a house with no extra kitchen.
pub fn all_clear(has_whiffs: Bool) -> (Text, Text) {
  (
    if has_whiffs { "Every whiff leads back to a known pan." } else { "Nobody smelled a thing." },
    "Tonight the house has no more kitchens than it should.",
  )
}

const ordinal_words: List<Text> = [
  "first", "second", "third", "fourth", "fifth", "sixth", "seventh", "eighth", "ninth", "tenth",
  "eleventh", "twelfth", "thirteenth",
]

fn ordinal(number: Int) -> Text {
  if ordinal_words.get(number - 1) is some(word) { return word }
  match number % 10 {
    1 => "{number}st"
    2 => "{number}nd"
    3 => "{number}rd"
    else => "{number}th"
  }
}

expect [4, 12, 14, 21, 22, 93].map(ordinal) == ["fourth", "twelfth", "14th", "21st", "22nd", "93rd"]

expect discovery(ExtraKitchen { above: 2, opens: 0 }, 2).0
  == "There is another kitchen, between the second floor and the roof."
