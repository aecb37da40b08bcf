import ./evenings
import ./picture { Picture }

test "the example has its kitchen between the fourth floor and the fifth" {
  drawn = Picture(evenings.quince_street())
  caption = drawn.lettering("caption")[0]
  expect caption.contains("between the fourth floor and the fifth.")
    and caption.contains("by 19:41.")
  expect drawn.panels("event").size == 18 and drawn.count("pulled_chair") == 1
}

test "the heading ends with the dish that's followed, as its first whiff spells it" {
  log = """
    house 3 Pigeon Court
    floors 2
    19:00 Ann: lights 1A for Stir Fry
    19:05 Bo: smells stir-fry on 1
    19:06 Bo: smells STIR FRY on 1
    """
  heading = "Someone Is Cooking Upstairs An evening at 3 Pigeon Court"
  expect picture.of_log(log).lettering("heading") == [heading]
  expect picture.of_dish("Stirfry!", log).lettering("heading")
    == ["{heading} On the trail of stir-fry"]
}

test "a long dish stays inside the heading" {
  long = each("W".repeat(200), "mm ".repeat(70), "王".repeat(90))
  drawn = picture.of_dish(long, "floors 2\n19:00 Bo: smells {long} on 2")
  drawn.panels("heading")[0].expect_legible()
}

test "a name can't become markup" {
  expect picture.of_log("floors 6\n19:00 <b>&: opens 1A")
    .lettering("event")[0]
    .contains("&lt;b&gt;&amp; opens")
}

test "long names, dishes and addresses stay inside their cards and plaques" {
  long = each("W".repeat(200), "mm ".repeat(70), "王".repeat(90))
  drawn = picture.of_log("house {long}\nfloors 2\n19:00 {long}: smells {long} on 2")
  for class in ["heading", "caption", "event"] { drawn.panels(class)[0].expect_legible() }
}
