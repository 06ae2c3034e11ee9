// A person's or a project's calendar, as it's sent and stored.
import json { Json }
import sql { Row }
import ./core/calendar { Calendar, day_of }
import ./core/settling { Change }
import ./fields { PlanDate }

pub type Weekday = mon | tue | wed | thu | fri | sat | sun
pub Weekday is Json
pub Weekday is Row

pub type Weekdays = List<Weekday> where not it.is_empty(), "needs at least one day"
pub type DaysOff = List<PlanDate> where it.size <= 1_000, "can have at most 1000 days"

pub data WorkingDays is Json, Row { weekdays: Weekdays, days_off: DaysOff }

// Each list is stored in order, and without repeats.
pub fn WorkingDays.columns<T: sql.Named>(self) -> sql.Assign<T, sql.Everyone> {
  weekdays = Weekday.all.filter(day => @weekdays.has(day))
  var days_off = @days_off.sorted()
  days_off.dedup()
  "weekdays = {weekdays}::text[], days_off = {days_off}::date[]"
}

// Whether the calendar works just the days that were entered.
pub spec fn WorkingDays.describes(self, own: Calendar) -> Bool {
  every day: Int {
    own.works(day)
      == (@weekdays.any(weekday => Int(weekday) == day.floor_mod(7))
        and not @days_off.any(date => day_of(date) == day))
  }
}

pub fn WorkingDays.calendar(self) -> Calendar {
  claim @describes(result)

  var week = [false; 7]
  for at, day in @weekdays {
    invariant every i in 0..7 { week[i] == @weekdays[..at].any(weekday => Int(weekday) == i) }

    week[Int(day)] = true
  }

  Calendar.of(week, @days_off.map(date => day_of(date))) else panic("a week has a working day")
}

pub fn WorkingDays.change_to(self, next: WorkingDays) -> Change {
  Change.of(@calendar(), next.calendar().week, next.days_off.map(date => day_of(date)))
}
