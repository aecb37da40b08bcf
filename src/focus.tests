import ./logbook

fn focus_on(name: Str) -> Focus? {
  evening = logbook.parse("""
    floors 2
    19:00 Ann: lights 1A for Stir Fry
    19:00 Ann: lights 1A for cabbage
    19:01 Bo: smells stir fry noodles on 1
    19:02 Bo: smells stir-fry on 1
    19:03 Bo: smells STIR FRY on 2
    19:04 Bo: smells ? ? on 2
    """)
  Focus.on(evening, name)
}

test "a name matches as it would in a log, and takes the spelling of its first whiff" {
  name = each("Stirfry!", "STIR FRY", "`stir−fry´ʼ", " stir\u{a0}fry\u{200b} ")
  expect focus_on(name) == :one_dish(Dish("stir fry"), "stir-fry")
  expect focus_on(" ?  ?") == :one_dish(Dish("? ?"), "? ?")
}

test "a dish that nobody smells can't be followed, even if it's cooked or is part of a name" {
  expect focus_on(each("cabbage", "stir", "stir fry noodles too", "??", "")) is none
}
