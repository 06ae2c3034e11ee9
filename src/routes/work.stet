// Leads add, change and delete their projects' tasks.
import error
import json { Json }
import sql { Row }
import time { Date }
import server/db { Tx }
import server/http { Created }
import server/row
import server/verbs { Verbs }
import ../access { Bearer, Editor }
import ../core/task { WorkDays }
import ../fields { Name, PlanDate }
import ../forecast
import ../moves { Moves }
import ../recorded { Recorded }

pub fn add_routes(edit router: http.Router<Bearer>) {
  router.change("POST /projects/:id/tasks", add_task)
  router.change("PATCH /tasks/:id", change_task)
  router.change("DELETE /tasks/:id", delete_task)
}

data Details is Json, Row {
  name: Name,
  duration_days: WorkDays,
  assignee_id: Int? = none,
  not_before: PlanDate? = none,
  due_on: PlanDate? = none,
}

data Editable is Row { id: Int, project_id: Int, started_on: Date?, details: Details }

fn add_task(editor: Editor, edit tx: Tx, id: Int, new: Details) -> Created<Moves> {
  lead = editor.as_lead(edit tx, id)
  check_assignee(edit tx, new)
  before = forecast.load(edit tx, [id])
  task_id = row.required(tx.execute_one<Int>("""
    insert into {lead.tasks()} (project_id, name, duration_days, assignee_id, not_before, due_on)
    values ({id}, {new.name}, {new.duration_days}, {new.assignee_id}, {new.not_before},
      {new.due_on})
    returning id
    """))

  Created(moves.since(edit tx, before, task_id))
}

fn change_task(editor: Editor, edit tx: Tx, id: Int, patch: http.Patch<Details>) -> Moves {
  saved = error.found(tx.find<Editable>(access.tasks(), id))
  lead = editor.as_lead(edit tx, saved.project_id)
  details = patch.applied_to(saved.details)
  check_assignee(edit tx, details)
  if saved.started_on is not none and details.duration_days != saved.details.duration_days {
    fail error.conflict("the task has started, so report its days_left instead", code: "started")
  }

  before = forecast.load(edit tx, [saved.project_id])
  tx.save(lead.tasks(), saved, Editable { ..copy saved, details })
  if details.assignee_id != saved.details.assignee_id {
    progress = before.task(id).handed_over(before.plan.today)
    reporter = editor.as_reporter(edit tx, id)
    tx.must_change(reporter.record(Recorded.of(progress)))
  }

  moves.since(edit tx, before)
}

fn delete_task(editor: Editor, edit tx: Tx, id: Int) -> Moves {
  saved = error.found(tx.find<Editable>(access.tasks(), id))
  lead = editor.as_lead(edit tx, saved.project_id)
  if saved.started_on is not none {
    fail error.conflict("the task has started, and its actual dates are kept", code: "started")
  }

  awaiting = tx.one<Int>("""
    select id from {access.links()}
    where from_task_id = {id} and to_project_id <> from_project_id limit 1
    """)

  // Its links go with it, and that one isn't this lead's to remove.
  if awaiting is some(link_id) {
    fail error.conflict("another project waits for this task, by link {link_id}", code: "awaited")
  }

  before = forecast.load(edit tx, [saved.project_id])
  tx.must_change("delete from {lead.tasks()} where id = {id}")
  moves.since(edit tx, before)
}

fn check_assignee(edit tx: Tx, details: Details) {
  id = details.assignee_id else return
  if access.role_of(edit tx, id) is none | some(:sponsor) {
    fail error.with_field(
      error.bad_request("must be an account that isn't a sponsor's"),
      "assignee_id",
    )
  }
}
