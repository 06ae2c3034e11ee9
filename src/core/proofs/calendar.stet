part of calendar

// This is what a rank means: it goes up by one after each working day, and after no other.
pub proof fn rank_counts_working_days(calendar: Calendar, day: Int) {
  claim calendar.rank(day + 1) == calendar.rank(day) + Int(calendar.works(day))
}

pub proof fn rank_keeps_order(calendar: Calendar, a: Int, b: Int) {
  claim if a <= b { calendar.rank(a) <= calendar.rank(b) }
  claim if a < b and calendar.works(a) { calendar.rank(a) < calendar.rank(b) }
  decreases b - a

  if a < b {
    rank_counts_working_days(calendar, b - 1)
    rank_keeps_order(calendar, a, b - 1)
  }
}

// The same, for every two days at once.
pub proof fn ranks_are_in_order(calendar: Calendar) {
  claim every a: Int, b: Int {
    (a > b or calendar.rank(a) <= calendar.rank(b))
      and (a >= b or not calendar.works(a) or calendar.rank(a) < calendar.rank(b))
  } by {
    rank_keeps_order(calendar, a, b)
  }
}

pub proof fn same_days_count_the_same(one: Calendar, other: Calendar, from: Int, to: Int) {
  claim if from <= to and every day in from..to { one.works(day) == other.works(day) } {
    one.rank(to) - one.rank(from) == other.rank(to) - other.rank(from)
  }

  decreases to - from

  if from < to {
    rank_counts_working_days(one, to - 1)
    rank_counts_working_days(other, to - 1)
    same_days_count_the_same(one, other, from, to - 1)
  }
}
