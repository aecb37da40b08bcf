import ./explain
import ./logbook

fn extras_for(seed: Int) -> List<ExtraKitchen> {
  evening = evening_from(seed)
  explain.explain(evening).extras
}

test "an invented evening is a valid log, with one extra kitchen at most" (seed: Int) {
  evening = evening_from(seed)
  expect logbook.parse(logbook.write(evening)) == evening
  expect not explain.explain(evening).whiffs.is_empty()
  expect extras_for(seed).size <= 1
}

test "a seed repeats its evening, and the next seed doesn't" {
  expect evening_from(7) == evening_from(7)
  expect evening_from(7) != evening_from(8)
}

test "most invented evenings need an extra kitchen, but not all" {
  expect 60 <= List.filled_by(100, seed => extras_for(seed).size).sum() <= 90
}
