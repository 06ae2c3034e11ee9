import ./model { Sketch }
import ./slack

type DueDay = Int where 0 <= it <= 80

test "a task can slip by its due slack and not a day more, and it's negative just if work is late" (
  drawn: List<(Sketch, DueDay?)>,
) {
  few = drawn.first_items(7).map(each => each.0)
  due_on = drawn.first_items(7).map(each => each.1.map(day => Int(day)))
  whole = model.plan_of(few)
  dates = model.dates_of(few)
  var has_negative = false, is_missed = false
  for at, found in needs(whole, due_on) {
    is_done = few[at].state is :done(_, _)
    if not is_done and due_on[at] is some(day) and dates[at].finish > day { is_missed = true }

    need = found else {
      expect lateness_on(model.dates_of(few, at, 100), due_on) == lateness_on(dates, due_on)
      continue
    }

    days = slack.days_of_slack(whole.nodes[at], dates[at], need.span) else panic("it's unfinished")
    if days < 0 {
      has_negative = true
      continue
    }

    expect lateness_on(model.dates_of(few, at, days), due_on) == lateness_on(dates, due_on)
    expect lateness_on(model.dates_of(few, at, days + 1), due_on)[need.set_by] > 0
  }

  expect has_negative == is_missed
}

fn lateness_on(dates: [Span], due_on: [Day?]) -> List<Int> {
  List.filled_by(dates.size, at => max(dates[at].finish - (due_on[at] else return 0), 0))
}
