import json
import server/scenarios { TestClient }
import ./scenes { add_lead, enter_task, link, report, set_today, start_project, with_server }

with scenarios

const dig = 1
const pour = 2
const fence = 3
const done = 4

// Enters project 1, and returns its lead. Pour waits for Dig, and Done for Pour and Fence.
fn site_plan(starts_on: Str = "2040-01-02") -> TestClient {
  lea = add_lead()
  project = start_project(lea, starts_on: starts_on)
  set_today("2027-01-06")
  for days in [5, 10, 13, 0] { _ = enter_task(lea, project, days) }
  for (from, to) in [(dig, pour), (pour, done), (fence, done)] { _ = link(lea, from, to) }
  lea
}

fn due_by(date: Str) -> Text { json.object().put("due_on", date).finish() }

fn days_late_at(client: TestClient, path: Str) -> Text { client.get(path).json_at("days_late") }

test "a task is late by calendar days, and only against its own due date" {
  with_server(() => {
    lea = site_plan()
    for (date, days) in [("2040-01-29", "0"), ("2040-01-20", "0"), ("2040-01-15", "5")] {
      _ = lea.patch("/tasks/{done}", due_by(date))
      expect days_late_at(lea, "/tasks/{done}") == days
      expect days_late_at(lea, "/tasks/{dig}") == "null"
      expect days_late_at(lea, "/projects/1/schedule") == "null"
    }

    _ = lea.patch("/projects/1", due_by("2040-01-18"))
    expect days_late_at(lea, "/projects/1/schedule") == "2"
    expect days_late_at(lea, "/tasks/{pour}") == "null"
  })
}

test "a project with no tasks isn't late" {
  with_server(() => {
    lea = add_lead()
    _ = lea.patch("/projects/{start_project(lea)}", due_by("2020-01-01"))
    expect days_late_at(lea, "/projects/1/schedule") == "null"
  })
}

test "finished work stays as late as it was" {
  with_server(() => {
    lea = add_lead()
    id = enter_task(lea, start_project(lea), 5)
    _ = report(lea, id, `{"started_on":"2027-02-22","finished_on":"2027-02-27"}`)
    _ = lea.patch("/tasks/{id}", due_by("2027-02-25"))
    _ = lea.patch("/projects/1", due_by("2027-02-26"))
    expect days_late_at(lea, "/tasks/{id}") == "2"
    expect days_late_at(lea, "/projects/1/schedule") == "1"
  })
}
