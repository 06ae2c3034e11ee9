// Makes the two sides that compare a baseline with the present, with all that blame is judged by.
import server/db { Tx }
import ./core/blame
import ./core/sides { Side }
import ./core/snapshot { Snapshot }
import ./core/task { Span }
import ./forecast { Forecast }
import ./linked

// Returns the baseline's side and the present's. `project_of` takes the id of a saved task.
//
// Removing a link can unlink its source's project, but going ahead of that link is still judged by
// the source's present dates. So this also schedules the projects that have such sources.
pub fn with_baseline(
  edit tx: Tx,
  take saved: Snapshot,
  found: Forecast,
  project_of: fn(Int) -> Int,
) -> (Side, Side) {
  (past, present) = (Side.of(saved), Side.of(found.snapshot()))
  still_linked = Set.of(found.project_ids)
  apart = blame.sources_of_early_work(past, present)
    .map(id => project_of(id))
    .filter(project_id => not still_linked.has(project_id))

  var unlinked = Map<Int, Span>()
  linked.each_group(edit tx, apart, (_, group) => {
    other = forecast.of(group, found.plan.today)
    for at, row in other.rows {
      if past.position_of(row.id) is not none { unlinked[row.id] = other.schedule.earliest[at] }
    }
  })

  (past, present.with_unlinked(unlinked))
}
