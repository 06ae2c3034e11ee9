// Each person has a working calendar. So does each project, for the tasks that nobody has.
import error
import server/db { Tx }
import server/http { SignedIn }
import server/verbs { Verbs }
import ../access { Bearer, Editor }
import ../calendar_changes
import ../moves { Moves }
import ../working_days { WorkingDays }

pub fn add_routes(edit router: http.Router<Bearer>) {
  router.read("GET /accounts/:id/calendar", show_for_person)
  router.change("PUT /accounts/:id/calendar", set_for_person)
  router.read("GET /projects/:id/calendar", show_for_project)
  router.change("PUT /projects/:id/calendar", set_for_project)
}

fn show_for_person(_: SignedIn<Bearer>, id: Int) -> WorkingDays {
  error.found(
    db.one<WorkingDays>("select weekdays, days_off from {access.accounts()} where id = {id}")
  )
}

fn show_for_project(_: SignedIn<Bearer>, id: Int) -> WorkingDays {
  error.found(
    db.one<WorkingDays>("select weekdays, days_off from {access.projects()} where id = {id}")
  )
}

fn set_for_person(editor: Editor, edit tx: Tx, id: Int, sent: WorkingDays) -> Moves {
  calendar_changes.set_for_person(edit tx, editor.as_calendar_owner(id), sent)
}

fn set_for_project(editor: Editor, edit tx: Tx, id: Int, sent: WorkingDays) -> Moves {
  lead = editor.as_lead(edit tx, id)
  calendar_changes.set_for_project(edit tx, lead, sent)
}
