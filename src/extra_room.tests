import ./evenings
import ./picture { Picture }
import ./slow_model

test "the extra kitchen is drawn, with one chair pulled out" {
  expect picture.of_log(evenings.plums).count("pulled_chair") == 1
  expect picture.of_log(evenings.plums).rooms_with("pulled_chair") == ["4½"]
  expect picture.of_log(evenings.soup).count("pulled_chair") == 0
}

test "a poster has an extra room exactly when smell from the flats misses a whiff" (seed: Int) {
  evening = evenings.busy_evening(seed)
  has_stray = evening.events.any(event => {
    event.action is :smells(floor, dish)
      and slow_model.freshest_from_flats(evening, floor, dish, event.minute) is none
  })

  drawn = Picture(evening)
  expect (drawn.count("pulled_chair") > 0) == has_stray
  expect drawn.count("pulled_chair")
    == drawn.lettering("caption")[0].count("Its door must have opened")
}
