// What a change of calendar does to the days that have gone by on work that's underway.
import ./calendar { Calendar, Day, Week }
import ./task { End, Progress, Task }

// `corrected` has the old weekdays, and the days off of both lists, so it says which past days were
// really worked. `dropped` has the days off that fell on an old weekday and are no longer listed.
pub type Change { corrected: Frozen<Calendar>, has_new_week: Bool, dropped: List<Day> }

// It takes the days off as listed, since a new Calendar would forget those outside its own week.
pub fn Change.of(was: Calendar, week: Week, days_off: [Day]) -> Change {
  claim every day: Int {
    result.corrected.works(day) == (was.works(day) and not days_off.has(day))
  }

  claim result.has_new_week == (week != was.week)
  claim every day: Day {
    result.dropped.has(day) == (was.days_off.has(day) and not days_off.has(day))
  }

  corrected = Calendar.of(was.week, was.days_off + days_off) else panic("a week has a working day")
  Change {
    corrected: Frozen.of(corrected),
    has_new_week: week != was.week,
    dropped: was.days_off.filter(day => not days_off.has(day)),
  }
}

// Returns the task's progress after the change. It's left alone unless the new calendar would count
// its past wrongly, since a sick day can only be entered late for days that aren't settled.
pub fn Change.settle(self, work: Task, today: Day) -> Progress {
  claim every end: End { result.actual(end) == work.progress.actual(end) }

  :underway(begun) = work.progress else return work.progress
  if @has_new_week or @dropped.any(day => begun.counted_from <= day < today) {
    Task { ..work, calendar: @corrected }.handed_over(today)
  } else {
    work.progress
  }
}

// The days of work that are left from today on, if the days gone by are counted on this calendar.
pub spec fn days_left(progress: Progress, own: Calendar, today: Int) -> Int {
  :underway(work) = progress else return 0
  max(work.days_left - (own.rank(max(today, work.counted_from)) - own.rank(work.counted_from)), 1)
}

// A new calendar leaves just the work that wasn't really done. Unless it lists a past working day
// as off, that's the same work as before, whatever weekdays it has and whatever days off it drops.
pub proof fn the_work_left_is_kept(work: Task, week: Week, days_off: [Day], today: Day) {
  spec change = Change.of(work.calendar, week, days_off)
  spec settled = change.settle(work, today)

  claim if Calendar.of(week, days_off) is some(next) {
    days_left(settled, next, today) == days_left(work.progress, change.corrected, today)
  }

  claim if Calendar.of(week, days_off) is some(next)
      and every day in days_off { day >= today or not work.calendar.works(day) } {
    days_left(settled, next, today) == days_left(work.progress, work.calendar, today)
  }

  if work.progress is :underway(begun) and Calendar.of(week, days_off) is some(next) {
    calendar.same_days_count_the_same(change.corrected, next, begun.counted_from, today)
    calendar.same_days_count_the_same(change.corrected, work.calendar, begun.counted_from, today)
  }
}
