// What a report of progress does to a task.
import ./calendar { Day }
import ./task { End, Progress, Span, Task, Underway, WorkDays }

pub type DaysLeft = WorkDays where it >= 1

// `days_left` counts today, if that's a working day.
pub data Report { started_on: Day? = none, finished_on: Day? = none, days_left: DaysLeft? = none }

pub type Refusal =
  | actual_date_recorded
  | in_the_future
  | not_started
  | finish_before_start
  | nothing_left
  | milestone_only_finishes

// The actual date that this end would have, by the record or else by the report. A milestone is
// reached on one day, so its finish is its start too.
spec fn known(end: End, work: Task, report: Report) -> Day? {
  work.progress.actual(end)
    else if end is :start and work.duration > 0 { report.started_on } else { report.finished_on }
}

// Whether this end has an actual date, and the reported one is different.
spec fn would_move(end: End, work: Task, reported: Day?) -> Bool {
  work.progress.actual(end) is some(actual) and reported is some(day) and day != actual
}

// Whether the report gives this reason to refuse it.
spec fn has_fault(fault: Refusal, work: Task, report: Report, today: Int) -> Bool {
  (start, finish) = (known(:start, work, report), known(:finish, work, report))
  match fault {
    :actual_date_recorded => would_move(:start, work, report.started_on)
      or would_move(:finish, work, report.finished_on)
      or (work.duration == 0 and would_move(:start, work, report.finished_on))
    :in_the_future => (report.started_on is some(day) and day > today)
      or (report.finished_on is some(day) and day > today)
    :not_started => work.duration > 0 and start is none
    :finish_before_start => start is some(first) and finish is some(last) and last < first
    :nothing_left => finish is not none and report.days_left is not none
    :milestone_only_finishes => work.duration == 0
      and (start is none or report.started_on is not none or report.days_left is not none)
  }
}

// Returns the task's progress once the report is taken in. Repeating an actual date is harmless.
pub fn apply(work: Task, report: Report, today: Day) -> Progress {
  // A report is refused just when something is wrong with it, and the reason given is true.
  claim every fault: Refusal {
    if has_fault(fault, work, report, today) { fails }
  }

  claim if fails fault { has_fault(fault, work, report, today) }

  // An actual date never moves, and is never forgotten.
  claim every end: End {
    if succeeds and work.progress.actual(end) is some(day) { result.actual(end) == day }
  }

  // A reported date is recorded as it was given, and isn't in the future.
  claim if succeeds and report.started_on is some(day) {
    result.actual(:start) == day and day <= today
  }

  claim if succeeds and report.finished_on is some(day) {
    result.actual(:finish) == day and day <= today
  }

  // No actual date is made up, so a task is never closed by a report that didn't finish it.
  claim every end: End {
    if succeeds { result.actual(end) == known(end, work, report) }
  }

  // The days left are as reported, from today. If none are reported, an earlier estimate stands, or
  // else the task takes its duration from its start.
  claim if succeeds and result is :underway(now) {
    if report.days_left is some(days) {
      now.days_left == days and now.counted_from == max(today, now.started_on)
    } else if work.progress is :underway(was) {
      now == was
    } else {
      now.days_left == work.duration and now.counted_from == now.started_on
    }
  }

  claim if succeeds and report.days_left is not none { result is :underway(_) }

  if work.is_milestone() and (report.started_on is not none or report.days_left is not none) {
    fail Refusal.milestone_only_finishes
  }

  reported_start = if work.is_milestone() { report.finished_on } else { report.started_on }
  start = recorded(work.progress.actual(:start), reported_start, today) else {
    fail if work.is_milestone() { Refusal.milestone_only_finishes } else { Refusal.not_started }
  }

  if recorded(work.progress.actual(:finish), report.finished_on, today) is some(finish) {
    if finish < start { fail Refusal.finish_before_start }
    if report.days_left is not none { fail Refusal.nothing_left }
    return :finished(Span { start, finish })
  }

  if report.days_left is some(days_left) {
    // Today is only before the start if the server's clock or time zone has been put back.
    return :underway(Underway { started_on: start, counted_from: max(today, start), days_left })
  }

  if work.progress is :underway(_) { return work.progress }
  :underway(Underway { started_on: start, counted_from: start, days_left: work.duration })
}

fn recorded(actual: Day?, reported: Day?, today: Day) -> Day? {
  day = reported else return actual
  if actual is not none and actual != day { fail Refusal.actual_date_recorded }
  if day > today { fail Refusal.in_the_future }
  day
}

// Whatever has been reported, work that's underway can be closed today, so no task is stuck open.
pub proof fn can_always_be_finished(work: Task, today: Day) {
  require work.duration > 0 and work.progress is :underway(begun) and begun.started_on <= today
  claim apply(work, Report { finished_on: today }, today).actual(:finish) == today
}

// Whoever is told to send a date can send it. An unstarted task then takes today's.
pub proof fn a_refusal_can_be_acted_on(work: Task, report: Report, today: Day) {
  require work.progress is :unstarted
  claim if apply(work, report, today) fails :not_started {
    apply(work, Report { started_on: today }, today) returns _
  }

  claim if apply(work, report, today) fails :milestone_only_finishes {
    apply(work, Report { finished_on: today }, today) returns _
  }
}

// A report that's sent twice in a day is accepted twice, and the second changes nothing.
pub proof fn a_repeat_is_harmless(work: Task, report: Report, today: Day) {
  claim if apply(work, report, today) returns progress {
    apply(Task { ..work, progress }, report, today) == progress
  }
}
