// A baseline is the schedule as a lead saved it. Comparing with it shows sponsors what has moved,
// whether by many changes or just by days passing.
import error
import json { Json }
import sql { Row }
import time { Date }
import server/db { Tx }
import server/http { SignedIn }
import server/verbs { Verbs }
import ../access { Bearer, Editor }
import ../core/chains
import ../core/milestones
import ../core/plan { Kind }
import ../core/sides { Side }
import ../core/snapshot { Snapshot }
import ../core/task { Span }
import ../dates
import ../forecast { Forecast }
import ../linked
import ../moves { MovedMilestone, Moves }

pub fn add_routes(edit router: http.Router<Bearer>) {
  router.change("PUT /projects/:id/baseline", save_baseline)
  router.query("GET /projects/:id/moves", show_moves)
  router.query("GET /tasks/:id/chain", show_chain)
}

data Label { project_id: Int, name: Text }

// It covers the linked projects too. `labels` can name a task after it has been deleted.
data Baseline { snapshot: Snapshot = Snapshot {}, labels: Map<Int, Label> = Map() }
Baseline is Json { is_saved = true }

data BaselineRow is Row { saved_on: Date, content: json.AsText<Baseline> }

fn labels_in(found: Forecast) -> Map<Int, Label> {
  Map.of(found.rows, row => (row.id, Label { project_id: row.project_id, name: row.name }))
}

fn find_baseline(edit tx: Tx, project_id: Int) -> BaselineRow? {
  tx.one<BaselineRow>(
    "select saved_on, content from {access.baselines()} where project_id = {project_id}"
  )
}

fn save_baseline(editor: Editor, edit tx: Tx, id: Int) {
  lead = editor.as_lead(edit tx, id)
  found = forecast.load(edit tx, [id])
  content = json.AsText(Baseline { snapshot: found.snapshot(), labels: labels_in(found) })
  tx.execute("delete from {lead.baseline()} where project_id = {id}")
  tx.execute("""
    insert into {lead.baseline()} (project_id, saved_on, content)
    values ({id}, {dates.stored(found.plan.today)}, {content})
    """)
}

fn sides(edit tx: Tx, baseline: Baseline, found: Forecast) -> (Side, Side) {
  (Side.of(baseline.snapshot), Side.of(found.snapshot(), unlinked_dates(edit tx, baseline, found)))
}

// Removing a link can unlink its source's project, but going ahead of that link is still judged by
// the source's present dates. Each such group of projects is worked out by itself, so that only one
// is in memory at a time.
fn unlinked_dates(edit tx: Tx, baseline: Baseline, found: Forecast) -> Map<Int, Span> {
  var spans = Map<Int, Span>(), done = Set.of(found.project_ids)
  for id in sources_of_early_work(baseline.snapshot, found) {
    project_id = baseline.labels[id].project_id
    if done.has(project_id) { continue }
    apart = forecast.of(linked.load(edit tx, [project_id]), found.plan.today)
    for at, row in apart.rows {
      if baseline.labels.has(row.id) { spans[row.id] = apart.schedule.earliest[at] }
    }

    done.extend(apart.project_ids)
  }

  spans
}

// Returns the id of each saved link's source, if the end that it held back has happened early.
fn sources_of_early_work(saved: Snapshot, found: Forecast) -> List<Int> {
  var ids = List<Int>()
  for entry in saved.entries {
    progress = found.plan.nodes[found.positions.get(entry.id) else continue].task.progress
    for tie in entry.ties {
      end = tie.kind.to_end
      if progress.actual(end) is some(day) and day < entry.span.at(end) {
        ids.push(saved.entries[tie.from].id)
      }
    }
  }

  ids
}

data MovesView is Json { baseline_saved_on: Date, moved_milestones: List<MovedMilestone> }

fn show_moves(_: SignedIn<Bearer>, edit tx: Tx, id: Int) -> MovesView {
  access.check_project(edit tx, id)
  saved = find_baseline(edit tx, id)
    else fail error.conflict("the project's lead hasn't saved a baseline", code: "no_baseline")

  found = forecast.load(edit tx, [id])
  (before, after) = sides(edit tx, saved.content.value, found)
  var own = Moves {}
  for move in milestones.moved(before, after) {
    if found.rows[found.position_of(move.id)].project_id == id { own.add(move, before, after) }
  }

  MovesView { baseline_saved_on: saved.saved_on, moved_milestones: own.moved_milestones }
}

data SpanView { start: Text, finish: Text }
data StepView { id: Int, project_id: Int, name: Text, was: SpanView?, now: SpanView?, link: Kind? }
StepView is Json { writes_null = true }

data ChainView { baseline_saved_on: Date?, chain: List<StepView> }
ChainView is Json { writes_null = true }

// With no baseline every task counts as new, so the chain is the one that sets the task's finish.
fn show_chain(_: SignedIn<Bearer>, edit tx: Tx, id: Int) -> ChainView {
  project_id = error.found(access.project_of(edit tx, id))
  saved = find_baseline(edit tx, project_id)
  baseline = saved?.content.value else Baseline {}
  found = forecast.load(edit tx, [project_id])
  (before, after) = sides(edit tx, baseline, found)
  labels = labels_in(found)
  chain = chains.responsible_for(id, before, after).map(step => {
    label = labels.get(step.id) else baseline.labels.get(step.id) else panic("it's on one side")
    StepView {
      id: step.id,
      project_id: label.project_id,
      name: label.name,
      was: span_on(before, step.id),
      now: span_on(after, step.id),
      link: step.link,
    }
  })

  ChainView { baseline_saved_on: saved?.saved_on, chain }
}

fn span_on(side: Side, task_id: Int) -> SpanView? {
  span = try side.span_of(task_id)
  SpanView { start: dates.shown(span.start), finish: dates.shown(span.finish) }
}
