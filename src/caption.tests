import ./explain
import ./logbook

test "a stove lists each dish that's blamed on it once, as it was first smelled from there" {
  evening = logbook.parse("""
    floors 4
    18:00 Ann: shuts stairs 3
    18:00 Ann: lights 1A for soup
    18:00 Ann: opens 1A
    19:00 Bo: smells soup on 1
    19:01 Bo: smells Plum-Jam on 1
    19:02 Di: smells toast on 4
    19:03 Di: smells SOUP! on 4
    19:04 Di: smells plum jam on 4
    19:05 Di: smells Toast on 4
    """)
  caption = lines(evening, explain.explain(evening), :every_dish)
  expect caption.filter(line => line.role == :menu).map(line => line.text)
    == ["On its stove: Plum-Jam", "On its stove: toast, SOUP!, plum jam"]
}
