// Takes an action on both the plain model and the real server, and checks the server's reply.
import json { Json }
import time { Date }
import server/scenarios { Reply, TestClient }
import ../core/plan { Kind }
import ../scenes { add_account, add_lead, ints_at, start_project }
import ./actions { Action }
import ./judge { Outlook }
import ./plain { Calendar, Model, date_of, maybe_date }
import ./replies { check_late_changes, check_loop, check_moves }

// One lead has all three projects, and `link_ids` has what the server called each link.
pub data Team {
  lead: TestClient,
  members: Map<Int, TestClient>,
  link_ids: Map<(Int, Int, Kind), Int> = Map(),
}

pub fn set_up_team() -> Team {
  members = Map.of(["mo", "max"], name => {
    (client, id) = add_account(name, "member")
    (id, client)
  })

  lead = add_lead()
  for _ in 0..3 { _ = start_project(lead) }
  Team { lead, members }
}

data SentTask is Json {
  name: Text,
  duration_days: Int,
  assignee_id: Int?,
  not_before: Date?,
  due_on: Date?,
}

data SentReport is Json { started_on: Date?, finished_on: Date?, days_left: Int? }

fn body_of(days: Calendar) -> Text {
  days_off = days.days_off.map(day => date_of(day))
  json.object().put("weekdays", days.weekdays).put("days_off", days_off).finish()
}

// Returns none if the action isn't a request.
pub fn Team.send(edit self, action: Action, model: Model) -> Reply? {
  match action {
    :add_task(task) => @lead.post("/projects/{task.project}/tasks", json.encode(SentTask {
      name: "Task",
      duration_days: task.duration,
      assignee_id: task.assignee,
      not_before: maybe_date(task.not_before),
      due_on: maybe_date(task.due_on),
    }))
    :set_duration(id, days) => @patch("/tasks/{id}", "duration_days", json.encode(days))
    :set_assignee(id, person) => @patch("/tasks/{id}", "assignee_id", json.encode(person))
    :set_not_before(id, day) => @patch("/tasks/{id}", "not_before", json.encode(maybe_date(day)))
    :set_task_due(id, day) => @patch("/tasks/{id}", "due_on", json.encode(maybe_date(day)))
    :delete_task(id) => @lead.delete("/tasks/{id}")
    :report(id, report) => {
      reporter = if model.tasks[id].assignee is some(person) { @members[person] } else { @lead }
      (started_on, finished_on) = (maybe_date(report.started_on), maybe_date(report.finished_on))
      sent = SentReport { started_on, finished_on, days_left: report.days_left }
      scenes.report(reporter, id, json.encode(sent))
    }
    :add_link(link) => {
      reply = scenes.link(@lead, link.from, link.to, link.kind.name, link.lag)
      if reply.status() == 201 { @link_ids[link.key()] = reply.int_at("id") }
      reply
    }
    :set_lag(link) => @patch("/links/{@link_ids[link.key()]}", "lag_days", json.encode(link.lag))
    :delete_link(link) => @lead.delete("/links/{@link_ids[link.key()]}")
    :set_start(id, day) => @patch("/projects/{id}", "starts_on", json.encode(date_of(day)))
    :set_project_due(id, day) => @patch("/projects/{id}", "due_on", json.encode(maybe_date(day)))
    :set_project_calendar(id, days) => @lead.put("/projects/{id}/calendar", body_of(days))
    :set_person_calendar(id, days) => @members[id].put("/accounts/{id}/calendar", body_of(days))
    :pass_days(count) => {
      scenarios.move_clock(scenarios.day * count)
      none
    }
  }
}

fn Team.patch(self, path: Str, field: Str, value: Str) -> Reply {
  @lead.patch(path, json.object().raw(field, value).finish())
}

pub fn take_action(edit team: Team, edit model: Model, action: Action) {
  Log.line("{action}")
  before = copy model
  reasons = actions.act(edit model, action)
  reply = team.send(action, before) else return
  if not reasons.is_empty() {
    expect reply.status() == 409 and reasons.has(reply.text_at("code"))
    if action is :add_link(link) and reasons.has("loop") {
      check_loop(ints_at(reply, "loop", ".id"), link, model)
    }

    return
  }

  expect reply.status() == if action is :add_task(_) | :add_link(_) { 201 } else { 200 }
  check_moves(reply, model.projects.keys(), Outlook.of(before), Outlook.of(model))
  check_late_changes(reply, before, model)
}
