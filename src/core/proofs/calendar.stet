part of calendar

// This is what a rank means: it goes up by one after each working day, and after no other.
pub proof fn rank_counts_working_days(calendar: Calendar, day: Int) {
  claim calendar.rank(day + 1) == calendar.rank(day) + Int(calendar.works(day))
}

pub proof fn rank_keeps_order(calendar: Calendar, a: Int, b: Int) {
  claim if a <= b { calendar.rank(a) <= calendar.rank(b) }
  claim if a < b and calendar.works(a) { calendar.rank(a) < calendar.rank(b) }
  decreases b - a

  if a < b {
    rank_counts_working_days(calendar, b - 1)
    rank_keeps_order(calendar, a, b - 1)
  }
}
