// The limits on a plan and on a reply. fields.stet has those on a request's fields.
import error
import time { Date }
import ./core/calendar
import ./fields
import ./forecast { Forecast }
import ./linked { Linked }

// Each request works out a whole group of linked projects, so a group has limits.
pub fn check_size(group: Linked) {
  check_count("projects", group.projects.size, most: 200)
  check_count("assignees", group.people.size, most: 1_000)
  check_count("tasks", group.tasks.size, most: 10_000)
  check_count("links", group.links.size, most: 30_000)
}

fn check_count(things: Literal, count: Int, most: Int) {
  if count > most {
    fail error.conflict("linked projects can have at most {most} {things}", code: "too_large")
  }
}

// A project that reports or passing days have carried over the limit can still be changed and
// shortened.
pub fn check_finishes(before: Forecast, after: Forecast) {
  last_day = calendar.day_of(Date { year: fields.last_year, month: 12, day: 31 })
  for id, finish in after.schedule.finishes {
    if finish > max(last_day, before.schedule.finishes.get(id) else last_day) {
      fail error.conflict("project {id} would finish after {fields.last_year}", code: "too_late")
    }
  }
}

// Thousands of milestones could each have a chain of thousands of tasks.
const max_chains = 100

// Returns the chain for the item at this position in a reply's list. Past the limit it's none, and
// isn't worked out.
pub fn chain_at(position: Int, find_chain: fn() -> List<Int>) -> List<Int>? {
  if position < max_chains { find_chain() } else { none }
}
