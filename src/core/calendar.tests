type Near = Int where -30 <= it <= 30

expect Calendar.of([false; 7], []) is none

test "a day's number agrees with its date, and its weekday" {
  for text in ["1900-01-01", "1970-01-01", "2027-03-01", "2028-02-29", "9999-12-31"] {
    date = Date.parse(text) else panic("it's a date")
    expect date_of(day_of(date)) == date
    expect day_of(date).floor_mod(7) + 1 == date.weekday()
  }

  expect date_of(4_000_000) is none
}

test "working days are numbered as a walk through the days would" (week: Week, off: List<Near>) {
  calendar = Calendar.of(week, off.map(day => Int(day))) else return
  var number = calendar.number_of(-40)
  for day in -40..40 {
    expect calendar.number_of(day) == number
    if week[day.floor_mod(7)] and not off.any(each => each == day) {
      expect calendar.working_day(number) == day
      number += 1
    } else {
      expect calendar.working_day(number) > day
    }
  }
}
