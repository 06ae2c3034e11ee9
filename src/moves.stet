// The milestones that have moved, each with the chain responsible. Every change to a plan replies
// with these, and with the due dates that it has made more or less late.
import json { Json }
import server/db { Tx }
import server/row_ids
import ./core/chains
import ./core/milestones { Move }
import ./core/sides { Side }
import ./dates
import ./forecast { Forecast }
import ./lateness { LateChange }
import ./limits
import ./linked

// `chain` has the tasks' ids, from the cause to the milestone.
pub data MovedMilestone is Json { task_id: Int, was: Text, now: Text, chain: List<Int>? }

// These are dates, and not a row's text, so a repeat may show them after the task has been deleted.
pub MovedMilestone is row_ids.Searchable {
  skip was
  skip now
}

// Returns the moves as a reply lists them, after the `listed` that it has already.
pub fn with_chains(
  moved: [Move],
  before: Side,
  after: Side,
  listed: Int = 0,
) -> List<MovedMilestone> {
  List.filled_by(moved.size, at => {
    move = moved[at]
    MovedMilestone {
      task_id: move.id,
      was: dates.shown(move.was),
      now: dates.shown(move.now),
      chain: limits.chain_at(listed + at, () => {
        chains.responsible_for(move.id, before, after).map(step => step.id)
      }),
    }
  })
}

// The reply to a change. `id` is that of the row that it added, if any.
pub data Moves is Json {
  id: Int? = none,
  moved_milestones: List<MovedMilestone> = [],
  late_changes: List<LateChange> = [],
}

// Call this after a write, with the forecast from before it. It fails if the plan no longer fits
// the limits.
pub fn since(edit tx: Tx, before: Forecast, added_id: Int? = none) -> Moves {
  stored = linked.load(edit tx, before.project_ids)
  limits.check_size(stored)
  after = forecast.of(stored, before.plan.today)
  limits.check_finishes(before, after)
  between(before, after, added_id)
}

pub fn between(before: Forecast, after: Forecast, added_id: Int? = none) -> Moves {
  var tally = Tally()
  tally.add(before, after)
  tally.reply(added_id)
}

// Gathers what one change has done to each group of linked projects.
pub type Tally { moved: List<MovedMilestone>, late_changes: List<LateChange> }

pub fn Tally.new() -> Tally { Tally { moved: [], late_changes: [] } }

pub fn Tally.add(edit self, before: Forecast, after: Forecast) {
  // Whatever the plans hold, saying what has moved is never a reason to refuse a request.
  claim succeeds

  (old_side, new_side) = (Side.of(before.snapshot()), Side.of(after.snapshot()))
  moved = milestones.moved(old_side, new_side)
  @moved.append(with_chains(moved, old_side, new_side, listed: @moved.size))
  @late_changes.append(lateness.changes(before, after))
}

pub fn Tally.reply(take self, added_id: Int? = none) -> Moves {
  Moves { id: added_id, late_changes: lateness.in_order(@late_changes), moved_milestones: @moved }
}
