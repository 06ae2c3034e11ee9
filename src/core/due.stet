// Due dates. They're no part of a Plan, so they can't change its schedule.
part proofs/due

import ./calendar { Day }
import ./plan { Link, Node, Plan, gap, is_kept }
import ./slack
import ./task { End, Span, Task }

// Returns the calendar days by which a finish misses a due date, or 0 if it meets it.
pub fn days_late(due_on: Day, finish: Day) -> Int {
  claim if finish <= due_on { result == 0 } else { due_on + result == finish }

  max(finish - due_on, 0)
}

expect days_late(10, 9) == 0 and days_late(10, 10) == 0 and days_late(10, 13) == 3

// The last days that a task could take and let every due date that depends on it be met. `set_by`
// is the position of a task that would be late otherwise.
pub data Need { span: Span, set_by: Size }

// Whether, on these dates, the task at this position is unfinished and misses its due date.
pub spec fn is_late(plan: Plan, due_on: [Day?], dates: [Span], at: Int) -> Bool {
  plan.nodes.get(at) is some(node)
    and node.task.can_move(:finish)
    and due_on.get(at) is some(some(day))
    and dates.get(at) is some(span)
    and span.finish > day
}

// Whether the need is no sooner than it has to be. However the work is done, a later finish for
// the task at `at` makes the one at `set_by` late.
spec fn Need.is_forced(self, plan: Plan, due_on: [Day?], at: Int) -> Bool {
  plan.nodes.get(at) is some(node) and node.task.could_span(@span) and every dates: [Span] {
    if plan.allows(dates) and dates[at].finish > @span.finish {
      is_late(plan, due_on, dates, @set_by)
    }
  }
}

// Whether the need of the task at `at` meets its own due date, and is allowed by the needs of the
// tasks that it waits for.
spec fn is_enough(plan: Plan, due_on: [Day?], found: [Need?], at: Int) -> Bool {
  node = plan.nodes.get(at) else return false
  due = due_on.get(at) else return false
  own = found.get(at) else return false
  match own {
    some(need) => (if due is some(day) { need.span.finish <= day } else { true })
      and every link in node.links { is_passed_back(plan, found, node.task, need, link) }
    none => due is none or not node.task.can_move(:finish)
  }
}

spec fn is_passed_back(plan: Plan, found: [Need?], later: Task, need: Need, link: Link) -> Bool {
  source = plan.nodes.get(link.from) else return false
  not source.task.can_move(link.kind.from_end)
    or not later.can_move(link.kind.to_end)
    or (found.get(link.from) is some(some(earlier))
      and is_kept(link, earlier.span, need.span, later))
}

spec fn are_forced(plan: Plan, due_on: [Day?], found: [Need?]) -> Bool {
  found.size == plan.nodes.size and every at, each in found {
    if each is some(need) { need.is_forced(plan, due_on, at) }
  }
}

pub spec fn are_needs(plan: Plan, due_on: [Day?], found: [Need?]) -> Bool {
  are_forced(plan, due_on, found)
    and every at in 0..found.size { is_enough(plan, due_on, found, at) }
}

// Returns what's needed of each task, given the day by which each is due. Going backward, a task
// adds its own due date to what later tasks need of it, and then passes that back by its links.
pub fn needs(plan: Plan, due_on: [Day?]) -> List<Need?> {
  require due_on.size == plan.nodes.size
  claim are_needs(plan, due_on, result)

  var found: List<Need?> = List.filled(plan.nodes.size, none)
  for at, node in reverse plan.nodes {
    // No need is ever too soon, and those of the tasks that are done are soon enough.
    invariant are_forced(plan, due_on, found)
    invariant every done in at..found.size { is_enough(plan, due_on, found, done) }

    if due_on[at] is some(day) and node.task.can_move(:finish) {
      found[at] = tightened(found[at], node.task, :finish, day, at)
    }

    need = found[at] else continue
    for count, link in node.links {
      invariant are_forced(plan, due_on, found) and found[at] == need
      invariant every done in at + 1..found.size { is_enough(plan, due_on, found, done) }
      invariant every done in node.links[..count] {
        is_passed_back(plan, found, node.task, need, done)
      }

      if not plan.joins_forecasts(node, link) { continue }
      last_day = need.span.at(link.kind.to_end) - gap(link, node.task)
      source = plan.nodes[link.from].task
      passed = tightened(found[link.from], source, link.kind.from_end, last_day, need.set_by)
      prove every dates: [Span] {
        if plan.allows(dates) {
          source.could_span(dates[link.from])
            and (dates[link.from].at(link.kind.from_end) <= last_day
              or dates[at].finish > need.span.finish)
        }
      } by {
        task.ends_move_together(node.task)
      }

      found[link.from] = passed
    }
  }

  found
}

// Returns what's needed of the task once this end also has to be on or before `day`.
fn tightened(need: Need?, work: Task, end: End, day: Day, set_by: Size) -> Need {
  proved require if need is some(last) { work.could_span(last.span) }
  proved require work.can_move(end)
  claim work.could_span(result.span) and result.span.at(end) <= day
  claim if need is some(last) { work.in_order(result.span, last.span) }
  claim need == result
    or (result.set_by == set_by and every other: Span {
      if work.could_span(other) and other.at(end) <= day { other.finish <= result.span.finish }
    })

  if need is some(kept) and kept.span.at(end) <= day { return kept }
  Need { span: work.latest_by(end, day), set_by }
}
