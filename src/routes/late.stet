// What a lead has to chase: the due dates that unfinished work misses, and what's holding each.
import json { Json }
import server/db { Tx }
import server/http { SignedIn }
import server/verbs { Verbs }
import ../access { Bearer }
import ../core/holding
import ../dates
import ../forecast
import ../lateness
import ../limits

pub fn add_routes(edit router: http.Router<Bearer>) {
  router.query("GET /projects/:id/late", show_late)
}

// A `task_id` that's none is null, but a `chain` that's none is left out, as a moved milestone's
// is.
data MissView { task_id: Int?, due_on: Text, finish: Text, days_late: Int, chain: List<Int>?? }
MissView is Json { writes_null = true }

data LateView is Json { late: List<MissView> }

fn show_late(_: SignedIn<Bearer>, edit tx: Tx, id: Int) -> LateView {
  access.check_project(edit tx, id)
  found = forecast.load(edit tx, [id])
  ids = found.rows.map(row => row.id)
  held_by = holding.holders(found.plan, found.schedule.earliest, ids)
  var late = List<MissView>()
  for (missed, last) in lateness.misses(found, id) {
    chain = limits.chain_at(late.size, () => holding.chain_to(last, held_by).map(at => ids[at]))
    late.push(MissView {
      task_id: missed.task_id,
      due_on: dates.shown(missed.due_on),
      finish: dates.shown(missed.finish),
      days_late: missed.days_late(),
      chain: if chain is none { none } else { some(chain) },
    })
  }

  LateView { late }
}
