// Each person has a working calendar. So does each project, for the tasks that nobody has.
import error
import server/db { Tx }
import server/http { SignedIn }
import server/verbs { Verbs }
import ../access { Editor }
import ../working_days { WorkingDays }

pub fn add_routes(edit router: http.Router<Text>) {
  router.read("GET /accounts/:id/calendar", show_for_person)
  router.change("PUT /accounts/:id/calendar", set_for_person)
  router.read("GET /projects/:id/calendar", show_for_project)
  router.change("PUT /projects/:id/calendar", set_for_project)
}

fn show_for_person(_: SignedIn<Text>, id: Int) -> WorkingDays {
  error.found(
    db.one<WorkingDays>("select weekdays, days_off from {access.accounts()} where id = {id}")
  )
}

fn show_for_project(_: SignedIn<Text>, id: Int) -> WorkingDays {
  error.found(
    db.one<WorkingDays>("select weekdays, days_off from {access.projects()} where id = {id}")
  )
}

fn set_for_person(editor: Editor, edit tx: Tx, id: Int, sent: WorkingDays) {
  tx.must_change(editor.set_calendar(id, sent))
}

fn set_for_project(editor: Editor, edit tx: Tx, id: Int, sent: WorkingDays) {
  lead = editor.as_lead(edit tx, id)
  tx.must_change("update {lead.project()} set {sent.columns<access.Projects>()} where id = {id}")
}
