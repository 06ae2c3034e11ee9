import json
import tasks
import server/scenarios { Reply, TestClient }
import ./scenes {
  add_account, add_lead, enter_task, ints_at, link, report, set_today, start_project, with_server,
}

with scenarios

const dig = 1
const pour = 2
const fence = 3
const done = 4

// Enters project 1, and returns its lead. Pour waits for Dig, and Done for Pour and Fence.
fn site_plan(starts_on: Str = "2040-01-02") -> TestClient {
  lea = add_lead()
  project = start_project(lea, starts_on: starts_on)
  set_today("2027-01-06")
  for days in [5, 10, 13, 0] { _ = enter_task(lea, project, days) }
  for (from, to) in [(dig, pour), (pour, done), (fence, done)] { _ = link(lea, from, to) }
  lea
}

fn due_by(date: Str) -> Text { json.object().put("due_on", date).finish() }

fn days_late_at(client: TestClient, path: Str) -> Text { client.get(path).json_at("days_late") }

// Returns each as its project, its task and its days late, as in "1/4: 0 to 5".
fn changes_in(reply: Reply) -> List<Text> {
  List.filled_by(reply.int_at("late_changes.size"), i => {
    at = "late_changes.{i}"
    ids = "{reply.int_at("{at}.project_id")}/{reply.json_at("{at}.task_id")}"
    "{ids}: {reply.int_at("{at}.was")} to {reply.int_at("{at}.now")}"
  })
}

// Returns what a task needs, as in "2040-01-13 (5) for 4".
fn need_of(client: TestClient, id: Int) -> Text {
  task = client.get("/tasks/{id}")
  day = task.json_at("needed_by").replace(`"`, "")
  "{day} ({task.json_at("due_slack_days")}) for {task.json_at("needed_for")}"
}

const no_need: Str = "null (null) for null"

// Returns a project's missed dates, as in "4: 2040-01-15 to 2040-01-20 (5) by [1,2,4]".
fn late_in(client: TestClient, project: Int) -> List<Text> {
  reply = client.get("/projects/{project}/late")
  List.filled_by(reply.int_at("late.size"), i => {
    (due_on, finish) = (reply.text_at("late.{i}.due_on"), reply.text_at("late.{i}.finish"))
    (id, days) = (reply.json_at("late.{i}.task_id"), reply.int_at("late.{i}.days_late"))
    "{id}: {due_on} to {finish} ({days}) by {reply.json_at("late.{i}.chain")}"
  })
}

test "a task is late by calendar days, and only against its own due date" {
  with_server(() => {
    lea = site_plan()
    for (date, days) in [("2040-01-29", "0"), ("2040-01-20", "0"), ("2040-01-15", "5")] {
      _ = lea.patch("/tasks/{done}", due_by(date))
      expect days_late_at(lea, "/tasks/{done}") == days
      expect days_late_at(lea, "/tasks/{dig}") == "null"
      expect days_late_at(lea, "/projects/1/schedule") == "null"
    }

    _ = lea.patch("/projects/1", due_by("2040-01-18"))
    expect days_late_at(lea, "/projects/1/schedule") == "2"
    expect days_late_at(lea, "/tasks/{pour}") == "null"
  })
}

test "a project with no tasks isn't late" {
  with_server(() => {
    lea = add_lead()
    _ = lea.patch("/projects/{start_project(lea)}", due_by("2020-01-01"))
    expect days_late_at(lea, "/projects/1/schedule") == "null" and late_in(lea, 1) == []
  })
}

test "finished work stays as late as it was, but isn't there to chase" {
  with_server(() => {
    lea = add_lead()
    id = enter_task(lea, start_project(lea), 5)
    _ = report(lea, id, `{"started_on":"2027-02-22","finished_on":"2027-02-27"}`)
    _ = lea.patch("/tasks/{id}", due_by("2027-02-25"))
    _ = lea.patch("/projects/1", due_by("2027-02-26"))
    expect days_late_at(lea, "/tasks/{id}") == "2"
    expect days_late_at(lea, "/projects/1/schedule") == "1"
    expect late_in(lea, 1) == []
  })
}

test "a change replies with each days_late that it changed" {
  with_server(() => {
    lea = site_plan()
    expect changes_in(lea.patch("/tasks/{done}", due_by("2040-01-29"))) == []
    sooner = lea.patch("/tasks/{done}", due_by("2040-01-15"))
    expect scenes.moves_in(sooner) == [] and changes_in(sooner) == ["1/4: 0 to 5"]
    expect changes_in(lea.patch("/tasks/{pour}", `{"duration_days":5}`)) == ["1/4: 5 to 3"]

    mended = match each(0..3) {
      0 => lea.patch("/tasks/{done}", `{"due_on":null}`)
      1 => lea.delete("/tasks/{done}")
      else => lea.patch("/tasks/{fence}", `{"duration_days":10}`)
    }

    expect changes_in(mended) == ["1/4: 3 to 0"] and late_in(lea, 1) == []
  })
}

test "a report replies with each days_late that it changed" {
  with_server(() => {
    lea = site_plan(starts_on: "2026-12-28")
    for id in [dig, fence] { _ = report(lea, id, `{"started_on":"2026-12-28"}`) }
    _ = lea.patch("/tasks/{dig}", due_by("2027-01-01"))
    _ = lea.patch("/tasks/{done}", due_by("2027-01-15"))

    expect changes_in(report(lea, dig, `{"days_left":3}`)) == ["1/1: 5 to 7", "1/4: 5 to 7"]
    expect need_of(lea, dig).starts_with("2027-01-01 (-5)")
    expect changes_in(report(lea, pour, `{"started_on":"2027-01-04"}`)) == ["1/4: 7 to 0"]
    expect changes_in(report(lea, dig, `{"finished_on":"2027-01-06"}`)) == ["1/1: 7 to 5"]
    expect days_late_at(lea, "/tasks/{dig}") == "5" and need_of(lea, dig) == no_need
    expect late_in(lea, 1) == []
  })
}

test "a person's calendar lists its changes by project, across groups that aren't linked" {
  with_server(() => {
    (lea, (mo, mo_id)) = (add_lead(), add_account("mo", "member"))
    for _ in 0..3 {
      project = start_project(lea)
      _ = lea.patch("/projects/{project}", due_by("2027-03-01"))
      _ = enter_task(lea, project, 1, mo_id)
    }

    _ = link(lea, 1, 3, "start_to_start")
    _ = lea.patch("/tasks/1", due_by("2027-02-28"))
    once = mo.with_header("idempotency-key", "tuesdays")
    for _ in 0..2 {
      reply = once.put("/accounts/{mo_id}/calendar", `{"weekdays":["tue"],"days_off":[]}`)
      expect changes_in(reply)
        == ["1/null: 0 to 1", "1/1: 1 to 2", "2/null: 0 to 1", "3/null: 0 to 1"]
    }
  })
}

test "of reports that arrive together, each is told just the lateness that it added" {
  with_server(() => {
    lea = add_lead()
    project = start_project(lea)
    ids = [1, 1, 1].map(days => enter_task(lea, project, days))
    _ = lea.patch("/projects/{project}", due_by("2027-03-01"))
    added = tasks.map(ids, id => {
      reply = report(lea, id, "\{\"started_on\":\"2027-03-01\",\"days_left\":{id + 1}}")
      ints_at(reply, "late_changes", ".now").sum() - ints_at(reply, "late_changes", ".was").sum()
    })

    expect added.sum() == 3 and days_late_at(lea, "/projects/1/schedule") == "3"
  })
}

test "a milestone's due date gives time to the work before it, or takes it away" {
  with_server(() => {
    lea = site_plan()
    all = [dig, pour, fence, done]
    for id in all {
      expect need_of(lea, id) == no_need and days_late_at(lea, "/tasks/{id}") == "null"
    }

    _ = lea.patch("/tasks/{done}", due_by("2040-01-29"))
    expect all.map(id => need_of(lea, id)) == [
      "2040-01-13 (5) for 4",
      "2040-01-27 (5) for 4",
      "2040-01-27 (7) for 4",
      "2040-01-27 (5) for 4",
    ]

    _ = lea.patch("/tasks/{done}", due_by("2040-01-15"))
    expect all.map(id => need_of(lea, id)) == [
      "2039-12-30 (-5) for 4",
      "2040-01-13 (-5) for 4",
      "2040-01-13 (-3) for 4",
      "2040-01-13 (-5) for 4",
    ]
    expect all.map(id => lea.get("/tasks/{id}").int_at("slack_days")) == [0, 0, 2, 0]

    _ = lea.patch("/tasks/{pour}", `{"duration_days":5}`)
    expect need_of(lea, dig) == "2040-01-06 (0) for 4"
  })
}

test "a task is needed by the sooner of its own due date and its project's" {
  with_server(() => {
    lea = site_plan()
    _ = lea.patch("/projects/1", due_by("2040-01-18"))
    _ = lea.patch("/tasks/{dig}", due_by("2040-01-03"))
    expect need_of(lea, dig) == "2040-01-03 (-3) for 1"
    expect need_of(lea, pour).starts_with("2040-01-18 (-2)")
    expect need_of(lea, fence).starts_with("2040-01-18 (0)")
  })
}

test "a supplier sees when another lead's project needs their work" {
  with_server(() => {
    (lea, max, (mo, mo_id)) = (add_lead(), add_lead("max"), add_account("mo", "member"))
    _ = mo.put("/accounts/{mo_id}/calendar", `{"weekdays":["mon","tue"],"days_off":[]}`)
    steel = enter_task(lea, start_project(lea, starts_on: "2040-01-02"), 3, mo_id)
    erect = enter_task(max, start_project(max, starts_on: "2040-01-02"), 5)
    _ = max.patch("/projects/2", due_by("2040-03-09"))
    _ = max.patch("/tasks/{erect}", `{"not_before":"2040-03-01"}`)
    _ = link(max, steel, erect)
    expect scenes.dates_of(lea, steel) == "2040-01-02 to 2040-01-09, slack 0"
    expect need_of(lea, steel) == "2040-02-28 (15) for 2"

    expect changes_in(lea.patch("/tasks/{steel}", `{"duration_days":18}`)) == []
    longer = lea.patch("/tasks/{steel}", `{"duration_days":19}`)
    expect longer.status() == 200 and changes_in(longer) == ["2/null: 0 to 3"]
    expect need_of(lea, steel) == "2040-02-28 (-1) for 2"
    expect late_in(lea, 2) == ["null: 2040-03-09 to 2040-03-12 (3) by [1,2]"]
      and late_in(lea, 1) == []
  })
}

test "each kind of link carries a due date back" {
  with_server(() => {
    lea = add_lead()
    project = start_project(lea, starts_on: "2040-01-02")
    for (kind, need) in [
      ("finish_to_start", "2040-01-10 (2)"),
      ("start_to_start", "2040-01-17 (7)"),
      ("finish_to_finish", "2040-01-13 (5)"),
      ("start_to_finish", "2040-01-19 (9)"),
    ] {
      (first, second) = (enter_task(lea, project, 5), enter_task(lea, project, 3))
      _ = lea.patch("/tasks/{second}", due_by("2040-01-13"))
      _ = link(lea, first, second, kind)
      expect need_of(lea, first) == "{need} for {second}"
    }
  })
}

test "a late milestone is listed with the work that's holding it now" {
  with_server(() => {
    lea = site_plan()
    expect late_in(lea, 1) == []
    _ = lea.patch("/tasks/{done}", due_by("2040-01-15"))
    expect late_in(lea, 1) == ["4: 2040-01-15 to 2040-01-20 (5) by [1,2,4]"]
    _ = lea.patch("/tasks/{pour}", `{"duration_days":5}`)
    expect late_in(lea, 1) == ["4: 2040-01-15 to 2040-01-18 (3) by [3,4]"]

    // Now Pour and Fence both hold it, and Pour has the lower id.
    _ = lea.patch("/tasks/{pour}", `{"duration_days":8}`)
    expect late_in(lea, 1) == ["4: 2040-01-15 to 2040-01-18 (3) by [1,2,4]"]
  })
}

test "the most days late comes first, then the project's own date, then the lowest id" {
  with_server(() => {
    lea = site_plan()
    _ = lea.patch("/projects/1", due_by("2040-01-18"))
    _ = lea.patch("/tasks/{dig}", due_by("2040-01-03"))
    worst: List<Text> = [
      "1: 2040-01-03 to 2040-01-06 (3) by [1]",
      "null: 2040-01-18 to 2040-01-20 (2) by [1,2]",
    ]
    expect late_in(lea, 1) == worst

    _ = lea.patch("/tasks/{fence}", due_by("2040-01-16"))
    _ = lea.patch("/tasks/{pour}", due_by("2040-01-18"))
    expect late_in(lea, 1)
      == worst
        + ["2: 2040-01-18 to 2040-01-20 (2) by [1,2]", "3: 2040-01-16 to 2040-01-18 (2) by [3]"]
  })
}

test "any account reads what's late" {
  with_server(() => {
    _ = start_project(add_lead())
    for role in ["member", "sponsor", "lead"] {
      (reader, _) = add_account(role, role)
      expect reader.get("/projects/1/late").status() == 200
      expect reader.get("/projects/99/late").status() == 404
    }
  })
}

test "only the first 100 late dates have chains" {
  with_server(() => {
    lea = add_lead()
    path = "/projects/{start_project(lea)}"
    for _ in 0..101 {
      _ = lea.post("{path}/tasks", `{"name":"Dig","duration_days":1,"due_on":"2027-02-28"}`)
    }

    reply = lea.get("{path}/late")
    expect reply.json_at("late.99.chain") == "[100]"
    expect reply.json_at("late.100")
      == `{"task_id":101,"due_on":"2027-02-28","finish":"2027-03-01","days_late":1}`
  })
}

test "work that's underway can be needed before the day that it started" {
  with_server(() => {
    lea = add_lead()
    ids = scenes.enter_chain(lea, start_project(lea), [2, 1])
    _ = report(lea, ids[0], `{"started_on":"2027-03-01"}`)
    _ = lea.patch("/tasks/{ids[1]}", due_by("2027-02-24"))
    expect need_of(lea, ids[0]) == "2027-02-23 (-5) for 2"
  })
}
