// Between the scheduler's days and the dates that people see.
import error
import settings
import time { Date }
import zone { Zone }
import ./core/calendar { Day }

// The date in the organization's time zone, which main gives.
pub fn today() -> Day {
  calendar.day_of(settings.Given<Zone>.get().to_local(Clock.now()).date)
}

pub fn shown(day: Day) -> Date {
  calendar.date_of(day)
    else fail error.conflict("the plan runs past the year 9999", code: "too_late")
}
