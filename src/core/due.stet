// Due dates. They're no part of a Plan, so they can't change its schedule.
import ./calendar { Day }
import ./plan { Plan, gap }
import ./task { End, Span, Task }

// Returns the calendar days by which a finish misses a due date, or 0 if it meets it.
pub fn days_late(due_on: Day, finish: Day) -> Int { max(finish - due_on, 0) }

expect days_late(10, 9) == 0 and days_late(10, 10) == 0 and days_late(10, 13) == 3

// The last days that a task could take and let every due date that depends on it be met. `set_by`
// is the position of a task that would be late otherwise.
pub data Need { span: Span, set_by: Size }

// Returns what's needed of each task, given the day by which each is due. Going backward, a task
// adds its own due date to what later tasks need of it, and then passes that back by its links.
pub fn needs(plan: Plan, due_on: [Day?]) -> List<Need?> {
  require due_on.size == plan.nodes.size

  var found: List<Need?> = List.filled(plan.nodes.size, none)
  for at, node in reverse plan.nodes {
    if due_on[at] is some(day) and node.task.can_move(:finish) {
      found[at] = tightened(found[at], node.task, :finish, day, at)
    }

    need = found[at] else continue
    for link in node.links {
      if not plan.joins_forecasts(node, link) { continue }
      last_day = need.span.at(link.kind.to_end) - gap(link.kind, node.task)
      source = plan.nodes[link.from].task
      found[link.from] =
        tightened(found[link.from], source, link.kind.from_end, last_day, need.set_by)
    }
  }

  found
}

// Returns what's needed of the task once this end also has to be on or before `day`.
fn tightened(need: Need?, work: Task, end: End, day: Day, set_by: Size) -> Need {
  if need is some(kept) and kept.span.at(end) <= day { return kept }
  Need { span: work.latest_by(end, day), set_by }
}
