// A link belongs to the project of the task that waits, and may come from a task in any project.
import error
import json { Json }
import sql { Row }
import server/db { Page, Tx }
import server/http { Created, SignedIn }
import server/verbs { Verbs }
import ../access { Bearer, Editor }
import ../core/loops
import ../core/plan { Kind, LagDays }
import ../fields { Paging }
import ../forecast { Forecast }
import ../linked { LinkRow }
import ../moves { Moves }
import ../refusals { LoopTask }

pub fn add_routes(edit router: http.Router<Bearer>) {
  router.change("POST /links", add_link)
  router.change("PATCH /links/:id", change_link)
  router.change("DELETE /links/:id", delete_link)
  router.query("GET /projects/:id/links", list_links)
}

data NewLink is Json {
  from_task_id: Int,
  to_task_id: Int,
  kind: Kind = :finish_to_start,
  lag_days: LagDays = 0,
}

fn add_link(editor: Editor, edit tx: Tx, new: NewLink) -> Created<Moves> {
  to_project_id = error.found(access.project_of(edit tx, new.to_task_id))
  lead = editor.as_lead(edit tx, to_project_id)
  from_project_id = error.found(access.project_of(edit tx, new.from_task_id))
  before = forecast.load(edit tx, [from_project_id, to_project_id])
  check_for_loop(before, new)
  id = tx.execute_one<Int>("""
    insert into {lead.links()}
      (from_project_id, from_task_id, to_project_id, to_task_id, kind, lag_days)
    values ({from_project_id}, {new.from_task_id}, {to_project_id}, {new.to_task_id}, {new.kind},
      {new.lag_days})
    on conflict (to_task_id, from_task_id, kind) do nothing returning id
    """)
    else fail error.conflict("those tasks already have that link", code: "already_linked")

  Created(moves.since(edit tx, before, id))
}

fn check_for_loop(current: Forecast, new: NewLink) {
  (from, to) = (current.position_of(new.from_task_id), current.position_of(new.to_task_id))
  path = loops.closed_by(current.plan, from, to) else return
  fail refusals.loop_of(path.map(at => {
    task = current.rows[at]
    LoopTask { id: task.id, project_id: task.project_id, name: task.name }
  }))
}

data Wait is Json, Row { lag_days: LagDays }
data Editable is Row { id: Int, to_project_id: Int, wait: Wait }

fn change_link(editor: Editor, edit tx: Tx, id: Int, patch: http.Patch<Wait>) -> Moves {
  saved = error.found(tx.find<Editable>(access.links(), id))
  lead = editor.as_lead(edit tx, saved.to_project_id)
  wait = patch.applied_to(saved.wait)
  before = forecast.load(edit tx, [saved.to_project_id])
  tx.save(lead.links(), saved, Editable { ..saved, wait })
  moves.since(edit tx, before)
}

fn delete_link(editor: Editor, edit tx: Tx, id: Int) -> Moves {
  project_id =
    error.found(tx.one<Int>("select to_project_id from {access.links()} where id = {id}"))
  lead = editor.as_lead(edit tx, project_id)
  before = forecast.load(edit tx, [project_id])
  tx.must_change("delete from {lead.links()} where id = {id}")
  moves.since(edit tx, before)
}

// The links into and out of a project's tasks.
fn list_links(_: SignedIn<Bearer>, edit tx: Tx, id: Int, paging: Paging) -> Page<LinkRow> {
  access.check_project(edit tx, id)
  links = access.links().where_any(["to_project_id = {id}", "from_project_id = {id}"])
  tx.page<LinkRow>(links, "id", paging.page())
}
