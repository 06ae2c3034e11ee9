// Day 0 is a Monday, and day 2 is a day off.
fn taking(duration: WorkDays, progress: Progress = :unstarted) -> Task {
  week = [true, true, true, true, true, false, false]
  office = Calendar.of(week, [2]) else panic("it has working days")
  Task { calendar: Frozen.of(office), duration, not_before: 0, progress }
}

fn days(start: Day, finish: Day) -> Span { Span { start, finish } }

test "an unstarted task steps over days off" {
  expect taking(5).earliest(days(0, 0), today: 0) == days(0, 7)
  expect taking(1).earliest(days(0, 0), today: 5) == days(7, 7)
  expect taking(0).earliest(days(2, 0), today: 0) == days(3, 3)
  expect taking(3).latest(days(6, 6)) == days(1, 4)
  expect taking(3).latest(days(2, 20)) == days(1, 4)
}

test "a task that has to finish later starts later" {
  expect taking(2).earliest(days(0, 5), today: 0) == days(4, 7)
}

test "a task that's underway keeps its start, and can't finish in the past" {
  task = taking(9, :underway(Underway { started_on: -1, counted_from: 1, days_left: 2 }))
  expect task.earliest(days(20, 0), today: 1) == days(-1, 3)
  expect task.earliest(days(0, 0), today: 12) == days(-1, 14)
  expect task.latest(days(-9, 13)) == days(-1, 11)
}

test "a finished task keeps its dates, even on days off" {
  task = taking(9, :finished(days(2, 5)))
  expect task.earliest(days(20, 20), today: 30) == days(2, 5)
  expect task.latest(days(40, 40)) == days(2, 5)
}
