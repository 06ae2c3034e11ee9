import ./model { Sketch }

test "the earliest dates are those that a day-by-day search finds" (sketches: List<Sketch>) {
  few = sketches.first_items(8)
  expect model.plan_of(few).earliest() == model.dates_of(few)
}
