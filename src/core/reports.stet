// What a report of progress does to a task.
import ./calendar { Day }
import ./task { Progress, Span, Task, Underway, WorkDays }

pub type DaysLeft = WorkDays where it >= 1

// `days_left` counts today, if that's a working day.
pub data Report { started_on: Day? = none, finished_on: Day? = none, days_left: DaysLeft? = none }

pub type Refusal =
  | actual_date_recorded
  | in_the_future
  | not_started
  | finish_before_start
  | nothing_left
  | milestone_only_finishes

// Returns the task's progress once the report is taken in. Repeating an actual date is harmless.
pub fn apply(work: Task, report: Report, today: Day) -> Progress {
  // An actual date never moves, and is never forgotten.
  claim every end: task.End {
    if succeeds and work.progress.actual(end) is some(day) { result.actual(end) == day }
  }

  // A reported date is recorded as it was given, and isn't in the future.
  claim if succeeds and report.started_on is some(day) {
    result.actual(:start) == day and day <= today
  }

  claim if succeeds and report.finished_on is some(day) {
    result.actual(:finish) == day and day <= today
  }

  if work.is_milestone() and (report.started_on is not none or report.days_left is not none) {
    fail Refusal.milestone_only_finishes
  }

  reported_start = if work.is_milestone() { report.finished_on } else { report.started_on }
  start =
    recorded(work.progress.actual(:start), reported_start, today) else fail Refusal.not_started

  if recorded(work.progress.actual(:finish), report.finished_on, today) is some(finish) {
    if finish < start { fail Refusal.finish_before_start }
    if report.days_left is not none { fail Refusal.nothing_left }
    return :finished(Span { start, finish })
  }

  if report.days_left is some(days_left) {
    // Today is only before the start if the server's clock or time zone has been put back.
    return :underway(Underway { started_on: start, counted_from: max(today, start), days_left })
  }

  if work.progress is :underway(_) { return work.progress }
  :underway(Underway { started_on: start, counted_from: start, days_left: work.duration })
}

fn recorded(actual: Day?, reported: Day?, today: Day) -> Day? {
  day = reported else return actual
  if actual is not none and actual != day { fail Refusal.actual_date_recorded }
  if day > today { fail Refusal.in_the_future }
  day
}
