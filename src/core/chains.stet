// Compares two snapshots, and finds the chain of tasks that's responsible for a move.
//
// A task is late because of the link that pushed it furthest past its old date, and so on back,
// until a task that no link pushed. A move to an earlier date is explained the same way, with the
// snapshots swapped: its chain is the one that used to hold the task back.
part causes

import ./calendar
import ./plan { Kind, Link, Plan }
import ./sides { Side, has_link, has_wait }
import ./slack
import ./snapshot { Entry, Snapshot, Tie }
import ./task { End, Span, Task }

// `link` leads to the next step, and is none on the last.
pub data Step { id: Int, link: Kind? }

// The end of the step's task that the chain is about.
pub spec fn Step.end(self) -> End { @link?.from_end else :finish }

// Whether this end of the task is later than it is on the other side, or isn't on that side.
pub spec fn has_slipped(entry: Entry, end: End, early: Side) -> Bool {
  other = early.find(entry.id) else return true
  match end {
    :start => other.span.start < entry.span.start
    :finish => other.span.finish < entry.span.finish
  }
}

// How many days the link has made the task wait past its date on the other side.
pub spec fn days_lost(tie: Tie, entry: Entry, early: Side) -> Int {
  other = early.find(entry.id) else return 0
  match tie.kind.to_end {
    :start => min(tie.first_day, entry.span.start) - other.span.start
    :finish => min(tie.first_day, entry.span.finish) - other.span.finish
  }
}

// Whether the end that the link holds back came before the end that it was to wait for, plus the
// lag.
pub spec fn went_ahead(tie: Tie, entry: Entry, source: Entry) -> Bool {
  entry.span.at(tie.kind.to_end) < source.span.at(tie.kind.from_end) + tie.lag_days
}

// The same on the early side, which is the present when a date has come forward. It goes by the
// link's lag there, or by this one if the link is gone. A forecast can be sooner than a link that's
// gone would allow, so the end has to have happened.
pub spec fn went_ahead_since(tie: Tie, entry: Entry, source: Entry, early: Side) -> Bool {
  other = early.find(entry.id) else return false
  source_span = early.known_span(source.id) else return false
  room = other.span.at(tie.kind.to_end) - source_span.at(tie.kind.from_end)
  other.has_happened(tie.kind.to_end)
    and if has_link(early.entries, source.id, entry.id, tie.kind) {
      has_wait(early.entries, source.id, entry.id, tie.kind, room + 1)
    } else {
      room < tie.lag_days
    }
}

// Whether the source's slip has put off the first working day that the link allows.
pub spec fn slip_cost_a_day(tie: Tie, source: Entry, early: Side) -> Bool {
  other = early.find(source.id) else return true
  source.span.at(tie.kind.from_end) - other.span.at(tie.kind.from_end) > tie.idle_days
}

// Whether this end of the task has slipped, and the link may be blamed for it. It has to have cost
// the task its other date. Its source has to have slipped too, unless the link itself is new or its
// lag is longer, and by enough to cost a working day, unless the task went ahead. Going ahead, on
// either side, clears a new link or a longer lag, but not a source's slip on a link that's on both.
pub spec fn may_blame(tie: Tie, entry: Entry, end: End, late: Side, early: Side) -> Bool {
  source = late.entries.get(tie.from) else return false
  has_source_slipped = has_slipped(source, tie.kind.from_end, early)
  is_old_link = has_link(early.entries, source.id, entry.id, tie.kind)
  is_old_wait = has_wait(early.entries, source.id, entry.id, tie.kind, tie.lag_days)
  has_slipped(entry, end, early)
    and (end is :finish or tie.kind.to_end is :start or not entry.has_started)
    and if early.find(entry.id) is none {
      tie.grip is :tight and has_source_slipped
    } else if went_ahead(tie, entry, source) {
      days_lost(tie, entry, early) > 0 and has_source_slipped and is_old_link
    } else {
      tie.grip is not :loose
        and days_lost(tie, entry, early) > 0
        and if went_ahead_since(tie, entry, source, early) {
          has_source_slipped and is_old_link
        } else {
          not is_old_wait or (has_source_slipped and slip_cost_a_day(tie, source, early))
        }
    }
}

// Whether the link sets this end of the task. The two ends only move together until it has started.
pub spec fn sets_date(tie: Tie, entry: Entry, end: End) -> Bool {
  tie.grip is :tight and (tie.kind.to_end == end or not entry.has_started)
}

// A link that sets the date is more to blame than one that doesn't, and then one that cost more.
pub spec fn is_most_to_blame(tie: Tie, entry: Entry, end: End, late: Side, early: Side) -> Bool {
  may_blame(tie, entry, end, late, early) and every other in entry.ties {
    if may_blame(other, entry, end, late, early) {
      if sets_date(tie, entry, end) == sets_date(other, entry, end) {
        days_lost(tie, entry, early) >= days_lost(other, entry, early)
      } else {
        sets_date(tie, entry, end)
      }
    }
  }
}

// Whether the two steps are joined by the link that's most to blame for the second.
pub spec fn leads_to(cause: Step, effect: Step, late: Side, early: Side) -> Bool {
  late.find(effect.id) is some(entry) and any tie in entry.ties {
    late.entries.get(tie.from)?.id == cause.id
      and cause.link == tie.kind
      and is_most_to_blame(tie, entry, effect.end(), late, early)
  }
}

// Whether none of the task's links may be blamed, so that a chain can go back no further.
pub spec fn is_origin(step: Step, late: Side, early: Side) -> Bool {
  late.find(step.id) is some(entry)
    and every tie in entry.ties { not may_blame(tie, entry, step.end(), late, early) }
}

pub spec fn is_chain_to(id: Int, steps: [Step], late: Side, early: Side) -> Bool {
  steps.size >= 1
    and is_origin(steps[0], late, early)
    and steps[steps.size - 1] == Step { id, link: none }
    and every i in 1..steps.size { leads_to(steps[i - 1], steps[i], late, early) }
}

// Returns the chain from the cause to the task, which has to be in `after`. It's empty if the
// task's finish hasn't moved. For a task that's new, it's the chain that sets its finish, which is
// found by comparing with nothing, so that every task before it counts as new too.
pub fn responsible_for(id: Int, before: Side, after: Side) -> List<Step> {
  claim after.find(id) is some(now)
    and if before.find(id) is none {
      is_chain_to(id, result, late: after, early: Side.of(Snapshot {}))
    } else if has_slipped(now, :finish, before) {
      is_chain_to(id, result, late: after, early: before)
    } else if before.find(id) is some(was) and has_slipped(was, :finish, after) {
      is_chain_to(id, result, late: before, early: after)
    } else {
      result.is_empty()
    }

  now = after.span_of(id) else panic("the task is in the later snapshot")
  match before.span_of(id) {
    none => trace_back(id, late: after, early: Side.of(Snapshot {}))
    some(was) if was.finish == now.finish => []
    some(was) if was.finish > now.finish => trace_back(id, late: before, early: after)
    else => trace_back(id, late: after, early: before)
  }
}

// Whether this end of the task is later than it is on the other side, or isn't on that side.
fn is_late(entry: Entry, end: End, early: Side) -> Bool {
  claim result == has_slipped(entry, end, early)

  (early.span_of(entry.id) else return true).at(end) < entry.span.at(end)
}

// Follows the links back from the task, and returns the chain from the cause.
fn trace_back(id: Int, late: Side, early: Side) -> List<Step> {
  claim is_chain_to(id, result, late, early)
  claim terminates

  var at = late.position_of(id) else panic("the task is on the late side")
  var end = End.finish, steps: List<Step> = [Step { id, link: none }]
  while pushed_by(late.entries[at], end, late, early) is some(tie) {
    invariant steps[steps.size - 1].id == late.entries[at].id and steps[steps.size - 1].end() == end
    invariant every i in 1..steps.size { leads_to(steps[i], steps[i - 1], late, early) }
    decreases at

    at = tie.from
    end = tie.kind.from_end
    steps.push(Step { id: late.entries[at].id, link: tie.kind })
  }

  steps.reversed()
}

// Returns the link that did most to make this end of a task late, if any did.
fn pushed_by(entry: Entry, end: End, late: Side, early: Side) -> Tie? {
  claim if result is some(tie) {
    entry.ties.has(tie) and is_most_to_blame(tie, entry, end, late, early)
  } else {
    every tie in entry.ties { not may_blame(tie, entry, end, late, early) }
  }

  if not is_late(entry, end, early) { return none }

  // A link to the finish drags the start along, but only until the task has started.
  has_fixed_start = end is :start and entry.has_started
  pushes = entry.ties.filter_map(tie => {
    if has_fixed_start and tie.kind.to_end is :finish { return none }
    (tie, try days_pushed(entry, tie, late.entries[tie.from], early))
  })

  // Nor does a link to the start set the finish from then on, though it may still have cost most.
  pushes.max_by(((tie, days)) => {
    (tie.grip is :tight and (tie.kind.to_end == end or not entry.has_started), days)
  })?.0
}

// Returns how far past the task's other date this link pushed it, or none if it isn't to blame.
fn days_pushed(entry: Entry, tie: Tie, source: Entry, early: Side) -> Int? {
  is_source_late = is_late(source, tie.kind.from_end, early)

  // A new task has no date to be pushed past, and only passes on a delay that it directly follows.
  other_at = early.position_of(entry.id)
    else return if tie.grip is :tight and is_source_late { 0 } else { none }

  other = early.entries[other_at]
  (from, end) = (tie.kind.from_end, tie.kind.to_end)
  days = min(tie.first_day, entry.span.at(end)) - other.span.at(end)
  if days <= 0 { return none }

  other_lag = early.lag_of(source.id, entry.id, tie.kind)
  other_day = early.known_span(source.id)?.at(from)
  has_gone_ahead = entry.span.at(end) < source.span.at(from) + tie.lag_days
  if tie.grip is :loose and not has_gone_ahead { return none }

  has_gone_ahead_since = other.has_happened(end)
    and other_day is some(day)
    and other.span.at(end) < day + (other_lag else tie.lag_days)

  is_to_blame = if has_gone_ahead or has_gone_ahead_since {
    is_source_late and other_lag is not none
  } else if other_lag is some(lag) and lag >= tie.lag_days and other_day is some(day) {
    is_source_late and source.span.at(from) - day > tie.idle_days
  } else {
    true
  }

  if is_to_blame { days } else { none }
}
