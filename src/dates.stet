// Between the scheduler's days and the dates that people see.
import settings
import time { Date }
import zone { Zone }
import ./core/calendar { Day }

// The date in the organization's time zone, which main gives.
pub fn today() -> Day {
  calendar.day_of(settings.Given<Zone>.get().to_local(Clock.now()).date)
}

pub fn stored(day: Day) -> Date {
  calendar.date_of(day) else panic("only today and dates that were entered are stored")
}

// After these, the months and days repeat.
const days_in_400_years = 146_097

// Reports have no limit, so a forecast can run past 9999, where a Date ends. Its year gets longer.
// Working back from a due date through such a plan can end before the year 0. So sort by the day,
// and never by this text.
pub fn shown(day: Day) -> Text {
  date = calendar.date_of(day.floor_mod(days_in_400_years)) else panic("it's by the year 400")
  year = date.year + 400 * day.floor_div(days_in_400_years)
  sign = if year < 0 { "-" } else { "" }
  "{sign}{year.abs().zero_pad(4)}-{date.month.zero_pad(2)}-{date.day.zero_pad(2)}"
}

expect shown(calendar.day_of(Date { year: 9999, month: 12, day: 31 }) + 60) == "10000-02-29"
expect shown(calendar.day_of(Date { year: 0, month: 1, day: 1 }) - 1) == "-0001-12-31"

test "a day is shown as its date" (date: Date) { expect shown(calendar.day_of(date)) == "{date}" }
