// Due dates. They're no part of a Plan, so they can't change its schedule.
import ./calendar { Day }

// Returns the calendar days by which a finish misses a due date, or 0 if it meets it.
pub fn days_late(due_on: Day, finish: Day) -> Int { max(finish - due_on, 0) }

expect days_late(10, 9) == 0 and days_late(10, 10) == 0 and days_late(10, 13) == 3
