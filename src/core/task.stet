// One task: the days that it could take, and the earliest and the latest of those.
import ./calendar { Calendar, Day }

// A task's first and last days. A milestone's are the same day.
pub data Span { start: Day, finish: Day }

pub type End = start | finish

pub fn Span.at(self, end: End) -> Day {
  match end {
    :start => @start
    :finish => @finish
  }
}

// Whether neither end is later than the other span's.
pub spec fn Span.is_by(self, other: Span) -> Bool {
  @start <= other.start and @finish <= other.finish
}

// A number of working days. A task that takes none is a milestone.
pub type WorkDays = Int where 0 <= it <= 10_000

// The work that's left begins on `counted_from`, and goes on whether or not anyone reports again.
pub data Underway { started_on: Day, counted_from: Day, days_left: WorkDays }
  where started_on <= counted_from

pub type Actual = Span where it.start <= it.finish

pub type Progress = unstarted | underway(Underway) | finished(Actual)

pub fn Progress.actual(self, end: End) -> Day? {
  claim if self is :unstarted { result is none }
  claim if self is :underway(work) {
    if end is :start { result == work.started_on } else { result is none }
  }

  claim if self is :finished(span) {
    if end is :start { result == span.start } else { result == span.finish }
  }

  match self {
    :unstarted => none
    :underway(work) => if end is :start { work.started_on } else { none }
    :finished(actual) => actual.at(end)
  }
}

pub data Task {
  calendar: Frozen<Calendar>,
  duration: WorkDays,
  not_before: Day,
  progress: Progress = :unstarted,
}

pub fn Task.is_milestone(self) -> Bool { @duration == 0 }

// Whether this end is a forecast, and not an actual date.
pub fn Task.can_move(self, end: End) -> Bool { @progress.actual(end) is none }

// Whether the task could take these days, leaving its links aside.
pub spec fn Task.fits(self, span: Span, today: Int) -> Bool {
  match @progress {
    :unstarted => span.start >= max(today, @not_before)
      and @calendar.works(span.start)
      and @calendar.works(span.finish)
      and @calendar.rank(span.finish) - @calendar.rank(span.start) + 1 == max(@duration, 1)
    :underway(work) => span.start == work.started_on
      and span.finish >= today
      and @calendar.works(span.finish)
      and @calendar.rank(span.finish) - @calendar.rank(work.counted_from) + 1
        >= max(work.days_left, 1)
    :finished(actual) => span == actual
  }
}

pub proof fn never_finishes_before_it_starts(task: Task) {
  claim every span: Span, today: Int {
    if task.fits(span, today) { span.start <= span.finish }
  }

  calendar.ranks_are_in_order(task.calendar)
}

// Whether, at each end that can move, `first` is no later than `second`.
pub spec fn Task.in_order(self, first: Span, second: Span) -> Bool {
  (not @can_move(:start) or first.start <= second.start)
    and (not @can_move(:finish) or first.finish <= second.finish)
}

// Whether the task couldn't be any sooner than this, even with no links.
pub spec fn Task.is_soonest(self, span: Span, today: Int) -> Bool {
  every other: Span {
    if @fits(other, today) { span.is_by(other) }
  }
}

// Whether this end is a forecast, and is on the first working day from `day` on.
pub spec fn Task.is_held_to(self, day: Int, end: End, span: Span) -> Bool {
  @can_move(end) and @calendar.rank(span.at(end)) == @calendar.rank(day)
}

// Returns the earliest days that the task could take with neither end before `floor`'s.
pub fn Task.earliest(self, floor: Span, today: Day) -> Span {
  claim @fits(result, today) and @in_order(floor, result)
  claim every other: Span {
    if @fits(other, today) and @in_order(floor, other) { result.is_by(other) }
  }

  claim @is_soonest(result, today)
    or (floor.start > today and @is_held_to(floor.start, :start, result))
    or (floor.finish > today and @is_held_to(floor.finish, :finish, result))

  proof calendar.ranks_are_in_order(@calendar)
  match @progress {
    :unstarted => {
      by_start = @last_number(max(floor.start, max(today, @not_before)), @duration)
      @ending_on(max(by_start, @calendar.number_of(floor.finish)))
    }
    :underway(work) => {
      by_work = @last_number(work.counted_from, work.days_left)
      @ending_on(max(by_work, @calendar.number_of(max(floor.finish, today))))
    }
    :finished(actual) => actual
  }
}

// Returns the latest days that the task could take with neither end after `ceiling`'s.
pub fn Task.latest(self, ceiling: Span) -> Span {
  claim every other: Span, today: Int {
    if @fits(other, today) and @in_order(other, ceiling) {
      other.is_by(result) and @fits(result, today) and @in_order(result, ceiling)
    }
  }

  proof calendar.ranks_are_in_order(@calendar)
  by_finish = @calendar.number_of(ceiling.finish + 1) - 1
  if not @can_move(:start) { return @ending_on(by_finish) }

  last_start = @calendar.number_of(ceiling.start + 1) - 1
  @ending_on(min(by_finish, last_start + max(@duration, 1) - 1))
}

// Whether the task is unfinished, and its forecast ends could be these if it could be done at any
// time.
pub spec fn Task.could_span(self, span: Span) -> Bool {
  match @progress {
    :unstarted => @calendar.works(span.start)
      and @calendar.works(span.finish)
      and @calendar.rank(span.finish) - @calendar.rank(span.start) + 1 == max(@duration, 1)
    :underway(_) => @calendar.works(span.finish)
    :finished(_) => false
  }
}

pub proof fn ends_move_together(task: Task) {
  claim every one: Span, other: Span {
    if task.could_span(one) and task.could_span(other) and task.can_move(:start) {
      (one.start <= other.start) == (one.finish <= other.finish)
    }
  }

  calendar.ranks_are_in_order(task.calendar)
}

// Returns the latest days that the task could take with this end on or before `day`, even if
// they're in the past.
pub fn Task.latest_by(self, end: End, day: Day) -> Span {
  require @can_move(end)
  claim @could_span(result) and result.at(end) <= day
  claim every other: Span {
    if @could_span(other) and other.at(end) <= day { other.finish <= result.finish }
  }

  proof calendar.ranks_are_in_order(@calendar)
  number = @calendar.number_of(day + 1) - 1
  @ending_on(if end is :start { number + max(@duration, 1) - 1 } else { number })
}

// Returns the progress to hand over with the task: the work that's left, counted from today. The
// days gone by were worked on this calendar, and mustn't be counted again on the next holder's.
pub fn Task.handed_over(self, today: Day) -> Progress {
  claim every end: End { result.actual(end) == @progress.actual(end) }
  claim if result is :underway(work) { work.counted_from >= today }

  // No work is lost or added, so on the same calendar the task could take just the same days.
  claim every span: Span {
    Task { ..self, progress: result }.fits(span, today) == @fits(span, today)
  }

  proof calendar.ranks_are_in_order(@calendar)
  :underway(work) = @progress else return @progress
  counted_from = max(today, work.counted_from)
  worked = @calendar.number_of(counted_from) - @calendar.number_of(work.counted_from)
  :underway(Underway { ..work, counted_from, days_left: max(work.days_left - worked, 1) })
}

// Returns the number of the working day on which work ends, if it begins as soon as `from`.
fn Task.last_number(self, from: Day, days: WorkDays) -> Int {
  @calendar.number_of(from) + max(days, 1) - 1
}

// Returns the task's days if it ends on the working day with this number. Actual dates stay put.
fn Task.ending_on(self, number: Int) -> Span {
  match @progress {
    :unstarted => Span {
      start: @calendar.working_day(number - max(@duration, 1) + 1),
      finish: @calendar.working_day(number),
    }
    :underway(work) => Span { start: work.started_on, finish: @calendar.working_day(number) }
    :finished(actual) => actual
  }
}
