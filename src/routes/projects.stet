// Leads start projects, change them and hand them over.
import error
import json { Json }
import sql { Row }
import time { Date }
import server/db { Page, Tx }
import server/http { Created, SignedIn }
import server/row
import server/row_ids { Id }
import server/verbs { Verbs }
import ../access { Bearer, Editor, Projects }
import ../fields { Name, Paging, PlanDate }
import ../forecast
import ../moves { Moves }

pub fn add_routes(edit router: http.Router<Bearer>) {
  router.change("POST /projects", add_project)
  router.read("GET /projects", list_projects)
  router.read("GET /projects/:id", show_project)
  router.change("PATCH /projects/:id", change_project)
}

data Project is Row { id: Id<Projects>, name: Text, lead_id: Int, starts_on: Date, due_on: Date? }
Project is Json { writes_null = true }

data NewProject is Json { name: Name, starts_on: PlanDate, due_on: PlanDate? = none }

fn add_project(editor: Editor, edit tx: Tx, new: NewProject) -> Created<Project> {
  Created(row.required(tx.execute_one<Project>("""
    insert into {access.own_projects(editor)} (name, lead_id, starts_on, due_on)
    values ({new.name}, {editor.id}, {new.starts_on}, {new.due_on}) returning *
    """)))
}

fn list_projects(_: SignedIn<Bearer>, paging: Paging) -> Page<Project> {
  db.page<Project>(access.projects(), "id", paging.page())
}

fn show_project(_: SignedIn<Bearer>, id: Int) -> Project {
  error.found(db.find<Project>(access.projects(), id))
}

data Details is Json, Row { name: Name, lead_id: Int, starts_on: PlanDate, due_on: PlanDate? }
data Editable is Row { id: Int, details: Details }

fn change_project(editor: Editor, edit tx: Tx, id: Int, patch: http.Patch<Details>) -> Moves {
  lead = editor.as_lead(edit tx, id)
  saved = row.required(tx.find<Editable>(access.projects(), id))
  details = patch.applied_to(saved.details)
  if not (access.role_of(edit tx, details.lead_id) is some(role) and role.can_lead()) {
    fail error.with_field(error.bad_request("must be a lead's or an admin's account"), "lead_id")
  }

  before = forecast.load(edit tx, [id])
  tx.save(lead.project(), saved, Editable { id, details })
  moves.since(edit tx, before)
}
