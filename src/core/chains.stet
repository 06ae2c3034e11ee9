// Finds the chain of tasks that's responsible for a move between two schedules.
//
// A delay goes back through the link that's most to blame for it, and so on, until a task that no
// link pushed. A move to an earlier date is explained the same way, with the sides swapped: its
// chain is the one that used to hold the task back. blame.stet judges each link.
part causes

import ./blame { has_slipped, is_most_to_blame, may_blame, slip_cost_a_day }
import ./calendar
import ./plan { Kind, Link, Plan }
import ./sides { Side, cuts_wait_short, has_link, has_wait }
import ./slack
import ./snapshot { Entry, Snapshot, Tie }
import ./task { End, Span, Task }

// `link` leads to the next step, and is none on the last.
pub data Step { id: Int, link: Kind? }

// The end of the step's task that the chain is about.
pub spec fn Step.end(self) -> End { @link?.from_end else :finish }

// Whether the two steps are joined by the link that's most to blame for the second.
pub spec fn leads_to(cause: Step, effect: Step, late: Side, early: Side) -> Bool {
  late.find(effect.id) is some(entry) and any tie in entry.ties {
    late.entries.get(tie.from)?.id == cause.id
      and cause.link == tie.kind
      and is_most_to_blame(tie, entry, effect.end(), late, early)
  }
}

// Whether none of the task's links may be blamed, so that a chain can go back no further.
pub spec fn is_origin(step: Step, late: Side, early: Side) -> Bool {
  late.find(step.id) is some(entry)
    and every tie in entry.ties { not may_blame(tie, entry, step.end(), late, early) }
}

pub spec fn is_chain_to(id: Int, steps: [Step], late: Side, early: Side) -> Bool {
  steps.size >= 1
    and is_origin(steps[0], late, early)
    and steps[steps.size - 1] == Step { id, link: none }
    and every i in 1..steps.size { leads_to(steps[i - 1], steps[i], late, early) }
}

// Returns the chain from the cause to the task, which has to be in `after`. It's empty if the
// task's finish hasn't moved. For a task that's new, it's the chain that sets its finish, which is
// found by comparing with nothing, so that every task before it counts as new too.
pub fn responsible_for(id: Int, before: Side, after: Side) -> List<Step> {
  claim after.find(id) is some(now)
    and if before.find(id) is none {
      is_chain_to(id, result, late: after, early: Side.of(Snapshot {}))
    } else if has_slipped(now, :finish, before) {
      is_chain_to(id, result, late: after, early: before)
    } else if before.find(id) is some(was) and has_slipped(was, :finish, after) {
      is_chain_to(id, result, late: before, early: after)
    } else {
      result.is_empty()
    }

  now = after.span_of(id) else panic("the task is in the later snapshot")
  match before.span_of(id) {
    none => trace_back(id, late: after, early: Side.of(Snapshot {}))
    some(was) if was.finish == now.finish => []
    some(was) if was.finish > now.finish => trace_back(id, late: before, early: after)
    else => trace_back(id, late: after, early: before)
  }
}

// Follows the links back from the task, and returns the chain from the cause.
fn trace_back(id: Int, late: Side, early: Side) -> List<Step> {
  claim is_chain_to(id, result, late, early)
  claim terminates

  var at = late.position_of(id) else panic("the task is on the late side")
  var end = End.finish, steps: List<Step> = [Step { id, link: none }]
  while blame.pushed_by(late.entries[at], end, late, early) is some(tie) {
    invariant steps[steps.size - 1].id == late.entries[at].id and steps[steps.size - 1].end() == end
    invariant every i in 1..steps.size { leads_to(steps[i], steps[i - 1], late, early) }
    decreases at

    at = tie.from
    end = tie.kind.from_end
    steps.push(Step { id: late.entries[at].id, link: tie.kind })
  }

  steps.reversed()
}
