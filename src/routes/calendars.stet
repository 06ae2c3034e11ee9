// Each person has a working calendar. So does each project, for the tasks that nobody has.
import error
import server/db { Tx }
import server/http { SignedIn }
import server/verbs { Verbs }
import ../access { Bearer, Editor }
import ../dates
import ../forecast
import ../linked
import ../moves { Moves }
import ../working_days { WorkingDays }

pub fn add_routes(edit router: http.Router<Bearer>) {
  router.read("GET /accounts/:id/calendar", show_for_person)
  router.change("PUT /accounts/:id/calendar", set_for_person)
  router.read("GET /projects/:id/calendar", show_for_project)
  router.change("PUT /projects/:id/calendar", set_for_project)
}

fn show_for_person(_: SignedIn<Bearer>, id: Int) -> WorkingDays {
  error.found(
    db.one<WorkingDays>("select weekdays, days_off from {access.accounts()} where id = {id}")
  )
}

fn show_for_project(_: SignedIn<Bearer>, id: Int) -> WorkingDays {
  error.found(
    db.one<WorkingDays>("select weekdays, days_off from {access.projects()} where id = {id}")
  )
}

// A person may work in many projects that aren't linked. Each linked group is worked out by itself,
// so that only one is in memory at a time.
fn set_for_person(editor: Editor, edit tx: Tx, id: Int, sent: WorkingDays) -> Moves {
  update = editor.set_calendar(id, sent)
  project_ids = tx.all<Int>("""
    select distinct project_id from {access.tasks()}
    where assignee_id = {id} and finished_on is null order by project_id
    """)

  today = dates.today()
  var found = Moves {}, done = Set<Int>()
  for project_id in project_ids {
    if done.has(project_id) { continue }
    var stored = linked.load(edit tx, [project_id])
    before = forecast.of(stored, today)
    for edit person in stored.people {
      if person.id == id { person.days = sent }
    }

    found.add_change(before, forecast.of(stored, today))
    done.extend(before.project_ids)
  }

  tx.must_change(update)
  found
}

fn set_for_project(editor: Editor, edit tx: Tx, id: Int, sent: WorkingDays) -> Moves {
  lead = editor.as_lead(edit tx, id)
  before = forecast.load(edit tx, [id])
  tx.must_change("update {lead.project()} set {sent.columns<access.Projects>()} where id = {id}")
  moves.since(edit tx, before)
}
