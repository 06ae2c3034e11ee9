// Working calendars. A calendar numbers its working days in order, so that adding or counting
// working days is plain arithmetic on those numbers, however far apart the days are.
part proofs/calendar

import time { Date }

// Days since Monday 0001-01-01, so `day.floor_mod(7)` is 0 for a Monday.
pub type Day = Int

const unix_epoch: Day = 719_162

pub fn day_of(date: Date) -> Day { date.day_number() + unix_epoch }

// Returns none outside the years 0 to 9999.
pub fn date_of(day: Day) -> Date? {
  Date.from_day_number(try time.DayNumber.of(day - unix_epoch))
}

// Whether each weekday is worked, from Monday.
pub type Week = [Bool; 7]

pub type Calendar { pub readonly week: Week, pub readonly days_off: List<Day> }
  claim weekdays_before(@week, 7) > 0
  claim every i in 0..@days_off.size {
    every j in 0..i { @days_off[j] < @days_off[i] }
  }
  claim every day in @days_off { @week[day.floor_mod(7)] }

pub spec fn Calendar.works(self, day: Int) -> Bool {
  @week[day.floor_mod(7)] and not @days_off.has(day)
}

// The number of the first working day that's on or after `day`.
pub spec fn Calendar.rank(self, day: Int) -> Int {
  day.floor_div(7) * weekdays_before(@week, 7)
    + weekdays_before(@week, day.floor_mod(7))
    - @days_off.count(off => off < day)
}

// The days off may be in any order. Returns none if no weekday is worked.
pub fn Calendar.of(week: Week, days_off: [Day]) -> Calendar? {
  claim (result is not none) == week.has(true)
  claim if result is some(calendar) {
    every day: Int {
      calendar.works(day) == (week[day.floor_mod(7)] and not days_off.has(day))
    }
  }

  if not week.has(true) { return none }
  var lost = days_off.filter(day => week[day.floor_mod(7)]).sorted()
  lost.dedup()
  Calendar { week, days_off: lost }
}

fn weekdays_before(week: Week, weekday: Int) -> Int {
  require 0 <= weekday <= 7

  week[..weekday].count(is_worked => is_worked)
}

// Returns the number of the first working day that's on or after `day`.
pub fn Calendar.number_of(self, day: Day) -> Int {
  claim result == @rank(day)

  lost = @days_off.partition_point(off => off < day)
  day.floor_div(7) * weekdays_before(@week, 7) + weekdays_before(@week, day.floor_mod(7)) - lost
}

// Returns the working day that has this number.
pub fn Calendar.working_day(self, number: Int) -> Day {
  claim @works(result) and @rank(result) == number

  per_week = weekdays_before(@week, 7)
  var low = number.floor_div(per_week) * 7
  var high = ((number + @days_off.size).floor_div(per_week) + 1) * 7
  while high - low > 1 {
    invariant low < high and @rank(low) <= number < @rank(high)

    middle = low + (high - low) / 2
    if @number_of(middle) <= number { low = middle } else { high = middle }
  }

  proof rank_counts_working_days(self, low)
  low
}
