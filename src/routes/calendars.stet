// Each person has a working calendar. So does each project, for the tasks that nobody has.
import error
import sql
import server/db { Tx }
import server/http { SignedIn }
import server/verbs { Verbs }
import ../access { Bearer, Editor }
import ../core/settling { Change }
import ../dates
import ../forecast { Forecast }
import ../lateness
import ../linked { TaskRow }
import ../moves { Moves }
import ../recorded { Recorded }
import ../working_days { WorkingDays }

pub fn add_routes(edit router: http.Router<Bearer>) {
  router.read("GET /accounts/:id/calendar", show_for_person)
  router.change("PUT /accounts/:id/calendar", set_for_person)
  router.read("GET /projects/:id/calendar", show_for_project)
  router.change("PUT /projects/:id/calendar", set_for_project)
}

fn show_for_person(_: SignedIn<Bearer>, id: Int) -> WorkingDays {
  error.found(
    db.one<WorkingDays>("select weekdays, days_off from {access.accounts()} where id = {id}")
  )
}

fn show_for_project(_: SignedIn<Bearer>, id: Int) -> WorkingDays {
  error.found(
    db.one<WorkingDays>("select weekdays, days_off from {access.projects()} where id = {id}")
  )
}

// A person may work in many projects that aren't linked. Each linked group is worked out by itself,
// so that only one is in memory at a time.
fn set_for_person(editor: Editor, edit tx: Tx, id: Int, sent: WorkingDays) -> Moves {
  owner = editor.as_calendar_owner(id)
  change = error.found(tx.find<linked.PersonRow>(access.accounts(), id)).days.change_to(sent)
  project_ids = tx.all<Int>("""
    select distinct project_id from {access.tasks()}
    where assignee_id = {id} and finished_on is null order by project_id
    """)

  today = dates.today()
  var found = Moves {}, done = Set<Int>()
  for project_id in project_ids {
    if done.has(project_id) { continue }
    var stored = linked.load(edit tx, [project_id])
    before = forecast.of(stored, today)
    settled = settle(edit tx, owner.tasks(), before, change, row => row.assignee_id == id)
    for edit row in stored.tasks {
      if settled.get(row.id) is some(progress) { row.recorded = progress }
    }

    for edit person in stored.people {
      if person.id == id { person.days = sent }
    }

    after = forecast.of(stored, today)
    moves.check_finishes(before, after)
    found.add_change(before, after)
    done.extend(before.project_ids)
  }

  tx.must_change(owner.set_calendar(sent))
  found.late_changes = lateness.in_order(found.late_changes)
  found
}

fn set_for_project(editor: Editor, edit tx: Tx, id: Int, sent: WorkingDays) -> Moves {
  lead = editor.as_lead(edit tx, id)
  change = error.found(tx.find<linked.ProjectRow>(access.projects(), id)).days.change_to(sent)
  before = forecast.load(edit tx, [id])
  _ = settle(edit tx, lead.tasks(), before, change, row => {
    row.project_id == id and row.assignee_id is none
  })

  tx.must_change("update {lead.project()} set {sent.columns<access.Projects>()} where id = {id}")
  moves.since(edit tx, before)
}

// Saves the progress of each task whose past days the change settles, and returns it by task id.
fn settle(
  edit tx: Tx,
  tasks: sql.Writable<access.Tasks, sql.Everyone>,
  before: Forecast,
  change: Change,
  is_on_calendar: fn(TaskRow) -> Bool,
) -> Map<Int, Recorded> {
  var settled = Map<Int, Recorded>()
  for row in before.rows {
    if not is_on_calendar(row) { continue }
    work = before.task(row.id)
    progress = change.settle(work, before.plan.today)
    if progress == work.progress { continue }
    kept = Recorded.of(progress)
    tx.must_change("""
      update {tasks} set counted_from = {kept.counted_from}, days_left = {kept.days_left}
      where id = {row.id}
      """)

    settled[row.id] = kept
  }

  settled
}
