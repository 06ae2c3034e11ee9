import ./calendar { Calendar }

const today: Day = 10
const begun: Progress = :underway(Underway { started_on: 7, counted_from: 9, days_left: 2 })
const done: Progress = :finished(Span { start: 7, finish: 9 })

fn reported(progress: Progress, report: Report, duration: WorkDays = 5) -> Progress {
  every_day = Calendar.of([true; 7], []) else panic("it has working days")
  apply(Task { calendar: Frozen.of(every_day), duration, not_before: 0, progress }, report, today)
}

test "the work left is the duration from the start, until someone says otherwise" {
  expect reported(:unstarted, Report { started_on: 7 })
    == :underway(Underway { started_on: 7, counted_from: 7, days_left: 5 })
  expect reported(begun, Report { days_left: 3 })
    == :underway(Underway { started_on: 7, counted_from: today, days_left: 3 })
  expect reported(begun, Report { started_on: 7 }) == begun
}

test "a task can be finished in one report or two, and a report can be repeated" {
  expect reported(begun, Report { finished_on: 9 }) == done
  expect reported(each(:unstarted, begun, done), Report { started_on: 7, finished_on: 9 }) == done
}

test "a milestone is reached on one day" {
  expect reported(:unstarted, Report { finished_on: 9 }, 0)
    == :finished(Span { start: 9, finish: 9 })
  expect reported(:unstarted, Report { started_on: 9 }, 0) fails :milestone_only_finishes
}

test "a report that can't be true is refused" {
  expect reported(begun, Report { started_on: 8 }) fails :actual_date_recorded
  expect reported(done, Report { finished_on: 10 }) fails :actual_date_recorded
  expect reported(:unstarted, Report { started_on: 11 }) fails :in_the_future
  expect reported(begun, Report { finished_on: 11 }) fails :in_the_future
  expect reported(:unstarted, Report { finished_on: 9 }) fails :not_started
  expect reported(:unstarted, Report { days_left: 1 }) fails :not_started
  expect reported(begun, Report { finished_on: 6 }) fails :finish_before_start
  expect reported(done, Report { days_left: 1 }) fails :nothing_left
}
