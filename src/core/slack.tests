import ./model { Sketch }

fn finish_of(sketches: [Sketch], dates: [Span], is_second: Bool) -> Day? {
  var days = List<Day>()
  for at, sketch in sketches {
    if sketch.is_in_second_project == is_second { days.push(dates[at].finish) }
  }

  days.max()
}

fn finishes_of(sketches: [Sketch], dates: [Span]) -> (Day?, Day?) {
  (finish_of(sketches, dates, false), finish_of(sketches, dates, true))
}

test "a task can slip by its slack, and not a day more" (sketches: List<Sketch>) {
  few = sketches.first_items(7)
  whole = model.plan_of(few)
  found = schedule(whole)
  on_time = finishes_of(few, model.dates_of(few))
  expect (found.finishes.get(0), found.finishes.get(1)) == on_time

  for at, node in whole.nodes {
    days = days_of_slack(node, found.earliest[at], found.latest[at]) else {
      expect few[at].state is :done(_, _) and found.latest[at] == found.earliest[at]
      continue
    }

    expect days >= 0
    slipped = model.dates_of(few, at, days)
    expect slipped[at] == found.latest[at] and finishes_of(few, slipped) == on_time
    expect finishes_of(few, model.dates_of(few, at, days + 1)) != on_time
  }
}
