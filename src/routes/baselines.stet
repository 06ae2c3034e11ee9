// A baseline is the schedule as a lead saved it. Comparing with it shows sponsors what has moved,
// whether by many changes or just by days passing.
import error
import json { Json }
import sql { Row }
import time { Date }
import server/db { Tx }
import server/http { SignedIn }
import server/verbs { Verbs }
import ../access { Bearer, Editor }
import ../comparison
import ../core/chains
import ../core/milestones
import ../core/plan { Kind }
import ../core/sides { Side }
import ../core/snapshot { Snapshot }
import ../dates
import ../forecast { Forecast }
import ../moves { MovedMilestone }

pub fn add_routes(edit router: http.Router<Bearer>) {
  router.change("PUT /projects/:id/baseline", save_baseline)
  router.query("GET /projects/:id/moves", show_moves)
  router.query("GET /tasks/:id/chain", show_chain)
}

data Label { project_id: Int, name: Text }

// It covers the linked projects too. `labels` can name a task after it has been deleted.
data Baseline { snapshot: Snapshot = Snapshot {}, labels: Map<Int, Label> = Map() }
Baseline is Json { is_saved = true }

data BaselineRow is Row { saved_on: Date, content: json.AsText<Baseline> }

fn labels_in(found: Forecast) -> Map<Int, Label> {
  Map.of(found.rows, row => (row.id, Label { project_id: row.project_id, name: row.name }))
}

fn find_baseline(edit tx: Tx, project_id: Int) -> BaselineRow? {
  tx.one<BaselineRow>(
    "select saved_on, content from {access.baselines()} where project_id = {project_id}"
  )
}

fn save_baseline(editor: Editor, edit tx: Tx, id: Int) {
  lead = editor.as_lead(edit tx, id)
  found = forecast.load(edit tx, [id])
  content = json.AsText(Baseline { snapshot: found.snapshot(), labels: labels_in(found) })
  tx.execute("delete from {lead.baseline()} where project_id = {id}")
  tx.execute("""
    insert into {lead.baseline()} (project_id, saved_on, content)
    values ({id}, {dates.stored(found.plan.today)}, {content})
    """)
}

fn Baseline.compare(self, edit tx: Tx, found: Forecast) -> (Side, Side) {
  comparison.with_baseline(edit tx, @snapshot, found, id => @labels[id].project_id)
}

data MovesView is Json { baseline_saved_on: Date, moved_milestones: List<MovedMilestone> }

fn show_moves(_: SignedIn<Bearer>, edit tx: Tx, id: Int) -> MovesView {
  access.check_project(edit tx, id)
  saved = find_baseline(edit tx, id)
    else fail error.conflict("the project's lead hasn't saved a baseline", code: "no_baseline")

  found = forecast.load(edit tx, [id])
  (before, after) = saved.content.value.compare(edit tx, found)
  own = milestones.moved(before, after)
    .filter(move => found.rows[found.position_of(move.id)].project_id == id)

  MovesView {
    baseline_saved_on: saved.saved_on,
    moved_milestones: moves.with_chains(own, before, after),
  }
}

data SpanView { start: Text, finish: Text }
data StepView { id: Int, project_id: Int, name: Text, was: SpanView?, now: SpanView?, link: Kind? }
StepView is Json { writes_null = true }

data ChainView { baseline_saved_on: Date?, chain: List<StepView> }
ChainView is Json { writes_null = true }

// With no baseline every task counts as new, so the chain is the one that sets the task's finish.
fn show_chain(_: SignedIn<Bearer>, edit tx: Tx, id: Int) -> ChainView {
  project_id = error.found(access.project_of(edit tx, id))
  saved = find_baseline(edit tx, project_id)
  baseline = saved?.content.value else Baseline {}
  found = forecast.load(edit tx, [project_id])
  (before, after) = baseline.compare(edit tx, found)
  labels = labels_in(found)
  chain = chains.responsible_for(id, before, after).map(step => {
    label = labels.get(step.id) else baseline.labels.get(step.id) else panic("it's on one side")
    StepView {
      id: step.id,
      project_id: label.project_id,
      name: label.name,
      was: span_on(before, step.id),
      now: span_on(after, step.id),
      link: step.link,
    }
  })

  ChainView { baseline_saved_on: saved?.saved_on, chain }
}

fn span_on(side: Side, task_id: Int) -> SpanView? {
  span = try side.span_of(task_id)
  SpanView { start: dates.shown(span.start), finish: dates.shown(span.finish) }
}
