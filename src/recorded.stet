// A task's progress, as it's stored.
import sql { Row }
import time { Date }
import ./core/calendar { day_of }
import ./core/task { Progress, Span, Underway, WorkDays }
import ./dates

// The last two are set just while the task is underway.
pub data Recorded is Row {
  started_on: Date? = none,
  finished_on: Date? = none,
  counted_from: Date? = none,
  days_left: WorkDays? = none,
}

spec fn is_on(date: Date?, day: Int) -> Bool { date is some(stored) and day_of(stored) == day }

// Whether this is how that progress is stored. No other progress is stored the same way.
pub spec fn Recorded.says(self, progress: Progress) -> Bool {
  match progress {
    :unstarted => @started_on is none
    :underway(work) => is_on(@started_on, work.started_on)
      and @finished_on is none
      and is_on(@counted_from, work.counted_from)
      and @days_left == work.days_left
    :finished(actual) => is_on(@started_on, actual.start) and is_on(@finished_on, actual.finish)
  }
}

pub fn Recorded.of(progress: Progress) -> Recorded {
  claim result.says(progress)

  match progress {
    :unstarted => Recorded {}
    :underway(work) => Recorded {
      started_on: dates.stored(work.started_on),
      counted_from: dates.stored(work.counted_from),
      days_left: work.days_left,
    }
    :finished(actual) => Recorded {
      started_on: dates.stored(actual.start),
      finished_on: dates.stored(actual.finish),
    }
  }
}

pub fn Recorded.progress(self) -> Progress {
  claim @says(result)

  start = day_of(@started_on else return :unstarted)
  if @finished_on is some(finish) { return :finished(Span { start, finish: day_of(finish) }) }

  (some(from), some(days_left)) =
    (@counted_from, @days_left) else panic("a constraint gives a task that's underway both")

  :underway(Underway { started_on: start, counted_from: day_of(from), days_left })
}
