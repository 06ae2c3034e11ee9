// The milestones that have moved, each with the chain responsible. Every change to a plan replies
// with these, and with the due dates that it has made more or less late.
import error
import json { Json }
import time { Date }
import server/db { Tx }
import server/row_ids
import ./core/calendar
import ./core/chains
import ./core/milestones
import ./core/sides { Side }
import ./dates
import ./fields
import ./forecast { Forecast }
import ./lateness { LateChange }
import ./linked

// Thousands of milestones could each have a chain of thousands of tasks.
pub const max_chains = 100

// `chain` has the tasks' ids, from the cause to the milestone.
pub data MovedMilestone is Json { task_id: Int, was: Text, now: Text, chain: List<Int>? }

// These are dates, and not a row's text, so a repeat may show them after the task has been deleted.
pub MovedMilestone is row_ids.Searchable {
  skip was
  skip now
}

// `id` is that of the row that the change added, if any.
pub data Moves is Json {
  id: Int? = none,
  moved_milestones: List<MovedMilestone> = [],
  late_changes: List<LateChange> = [],
}

// Call this after a write, with the forecast from before it. It fails if the plan no longer fits.
pub fn since(edit tx: Tx, before: Forecast, added_id: Int? = none) -> Moves {
  stored = linked.load(edit tx, before.project_ids)
  stored.check_size()
  after = forecast.of(stored, before.plan.today)
  check_finishes(before, after)
  var found = Moves { id: added_id }
  found.add_change(before, after)
  found
}

// The same after a report of progress. That says what's happening, so no limit can refuse it.
pub fn since_report(edit tx: Tx, before: Forecast) -> Moves {
  after = forecast.of(linked.load(edit tx, before.project_ids), before.plan.today)
  var found = Moves {}
  found.add_change(before, after)
  found
}

pub fn Moves.add_change(edit self, before: Forecast, after: Forecast) {
  // Whatever the plans hold, saying what has moved is never a reason to refuse a request.
  claim succeeds

  (old_side, new_side) = (Side.of(before.snapshot()), Side.of(after.snapshot()))
  for move in milestones.moved(old_side, new_side) { @add(move, old_side, new_side) }
  @late_changes += lateness.changes(before, after)
}

pub fn Moves.add(edit self, move: milestones.Move, before: Side, after: Side) {
  chain = if @moved_milestones.size < max_chains {
    chains.responsible_for(move.id, before, after).map(step => step.id)
  } else {
    none
  }

  (was, now) = (dates.shown(move.was), dates.shown(move.now))
  @moved_milestones.push(MovedMilestone { task_id: move.id, was, now, chain })
}

// A project that reports or passing days have carried over the limit can still be changed and
// shortened.
pub fn check_finishes(before: Forecast, after: Forecast) {
  last_day = calendar.day_of(Date { year: fields.last_year, month: 12, day: 31 })
  for id, finish in after.schedule.finishes {
    if finish > max(last_day, before.schedule.finishes.get(id) else last_day) {
      fail error.conflict("project {id} would finish after {fields.last_year}", code: "too_late")
    }
  }
}
