import ./evenings
import ./logbook
import ./slow_model

test "of extra kitchens that fit a whiff, the freshest wins, and then the lowest" {
  (landing, above) = each((3, 1), (4, 1), (5, 5))
  evening = logbook.parse("""
    floors 6
    18:00 A: shuts stairs 4
    19:00 A: smells jam on 2
    19:00 B: smells jam on 6
    19:05 A: opens stairs 4
    20:00 A: shuts stairs 4
    20:00 C: smells jam on {landing}
    """)

  // On landing 4, both smells left their pans at 19:53.
  expect explain(evening).whiffs[2].trail.source.floor() == above
}

test "a stray whiff is blamed on the freshest of the extra kitchens, then the lowest" (seed: Int) {
  evening = evenings.of_each_kind(seed)
  explanation = explain(evening)
  for explained in explanation.whiffs {
    (whiff, trail) = (explained.whiff, explained.trail)
    :extra(blamed) = trail.source else continue
    ranks = explanation.extras.filter_map(kitchen => {
      cooked = try slow_model.freshest_from_extra(
        evening, kitchen.above, kitchen.opens, whiff.floor, whiff.minute,
      )
      (whiff.minute - cooked, kitchen.above)
    })

    expect ranks.min() == (whiff.minute - trail.cooked, blamed.above)
  }
}
