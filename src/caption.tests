import ./evenings
import ./explain
import ./logbook
import ./picture { Picture }
import ./slow_model

test "the caption says where the extra kitchen is, and when its door opened" {
  expect picture.of_log(evenings.plums).lettering("caption") == [
    "There is another kitchen, between the fourth floor and the fifth. Its door must have opened by 19:41. On its stove: plums",
  ]
}

test "each of several kitchens has its own floor and time, even across midnight" {
  expect picture.of_log("""
    floors 6
    22:00 Ann: shuts stairs 3
    22:00 Ann: shuts stairs 6
    23:30 Bo: smells jam on 6
    00:00 Cy: smells jam on 2
    00:20 Di: smells jam on 4
    """)
      .lettering("caption")
    == [
      [
        "Here is one way it could have been. Each time depends on the others.",
        "There is another kitchen, between the first floor and the second.",
        "Its door must have opened by 23:59.",
        "On its stove: jam",
        "There is another kitchen, between the third floor and the fourth.",
        "Its door must have opened by 00:19.",
        "On its stove: jam",
        "There is another kitchen, between the sixth floor and the roof.",
        "Its door must have opened by 23:28.",
        "On its stove: jam",
      ].join(" "),
    ]
}

test "the caption's kitchens are the ones drawn, and its times are the latest that work" (
  seed: Int,
) {
  evening = evenings.of_each_kind(seed)
  drawn = Picture(evening)
  kitchens = drawn.kitchens_in_caption(evening.floors)
  expect kitchens.map(kitchen => kitchen.above).is_sorted()
  expect kitchens.map(kitchen => "{kitchen.above}½").sorted() == drawn.rooms_with("pulled_chair")
  expect drawn.lettering("caption")[0].starts_with("Here is one way") == (kitchens.size > 1)

  // A card only blames a kitchen whose smell gets there in time, by the caption's own account.
  notes = drawn.notes()
  for index, whiff in evenings.whiffs_in(evening) {
    if not notes[index].kitchen.ends_with("½") { continue }
    blamed = kitchens.filter(kitchen => "{kitchen.above}½" == notes[index].kitchen)
    expect slow_model.serves_all(evening, blamed, [(whiff.action.floor(), Int(whiff.minute))])
  }

  strays = slow_model.stray_whiffs(evening)
  for index in 0..kitchens.size {
    var later = copy kitchens
    later[index].opens += 1
    expect not slow_model.serves_all(evening, later, strays)
  }
}

test "the caption says when nothing needs explaining" {
  expect picture.of_log(evenings.soup)
    .lettering("caption")[0]
    .contains("Every whiff leads back to a known pan.")
  expect picture.of_log("floors 6").lettering("caption")[0].contains("Nobody smelled a thing.")
}

test "a caption for several kitchens says that it's one way, and sets each kitchen apart" {
  drawn = picture.of_log("""
    floors 4
    18:00 Bo: smells toast on 3
    18:10 Ann: shuts stairs 3
    20:00 Cy: smells toast on 1
    20:00 Di: smells toast on 4
    """)
  sign = drawn.panels("caption")[0]
  expect sign.words()
    == [
      "Here is one way it could have been. Each time depends on the others.",
      "There is another kitchen, between the second floor and the third.",
      "Its door must have opened by 17:59.",
      "On its stove: toast",
      "There is another kitchen, between the third floor and the fourth.",
      "Its door must have opened by 19:59.",
      "On its stove: toast",
    ].join(" ")
  sign.expect_legible()

  // There's room for a whole line above each kitchen, and nowhere else.
  lines = sign.lines
  for index in 1..lines.size {
    gap = lines[index].extent().top - lines[index - 1].extent().bottom
    expect (gap >= 34) == lines[index].words.contains("There is another kitchen")
  }
}

test "a stove lists each dish that's blamed on it once, as it was first smelled from there" {
  evening = logbook.parse("""
    floors 4
    18:00 Ann: shuts stairs 3
    18:00 Ann: lights 1A for soup
    18:00 Ann: opens 1A
    19:00 Bo: smells soup on 1
    19:01 Bo: smells Plum-Jam on 1
    19:02 Di: smells toast on 4
    19:03 Di: smells SOUP! on 4
    19:04 Di: smells plum jam on 4
    19:05 Di: smells Toast on 4
    """)
  caption = lines(evening, explain.explain(evening), :every_dish)
  expect caption.filter(line => line.role == :menu).map(line => line.text)
    == ["On its stove: Plum-Jam", "On its stove: toast, SOUP!, plum jam"]
}
