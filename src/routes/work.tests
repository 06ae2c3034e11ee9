import server/scenarios
import ../scenes {
  add_account, add_lead, dates_of, enter_task, report, skip_days, start_project, with_server,
}
import ../site { Site }

with scenarios

test "only a project's lead adds, changes and deletes its tasks" {
  with_server(() => {
    lea = add_lead()
    project = start_project(lea)
    id = enter_task(lea, project, 2)
    for role in ["lead", "member", "sponsor"] {
      (other, _) = add_account(role, role)
      expect other.post("/projects/{project}/tasks", `{"name":"x","duration_days":1}`).status()
        == 403
      expect other.patch("/tasks/{id}", `{"duration_days":9}`).status() == 403
      expect other.delete("/tasks/{id}").status() == 403
      expect dates_of(other, id) == "2027-03-01 to 2027-03-02, slack 0"
    }

    expect scenes.admin().patch("/tasks/{id}", `{"duration_days":3}`).status() == 200
    expect dates_of(lea, id) == "2027-03-01 to 2027-03-03, slack 0"
    expect lea.delete("/tasks/{id}").status() == 200
    expect lea.get("/tasks/{id}").status() == 404
  })
}

test "a task's fields are checked" {
  with_server(() => {
    (lea, _) = (add_lead(), add_account("sam", "sponsor"))
    id = enter_task(lea, start_project(lea), 2)
    for bad in [
      `{"duration_days":-1}`,
      `{"duration_days":10001}`,
      `{"duration_days":1.5}`,
      `{"name":""}`,
      `{"assignee_id":3}`,
      `{"assignee_id":99}`,
      `{"not_before":"3000-01-01"}`,
      `{"project_id":2}`,
    ] {
      expect lea.patch("/tasks/{id}", bad).status() == 400
    }
  })
}

test "a name's limit counts characters, and not bytes" {
  with_server(() => {
    lea = add_lead()
    path = "/projects/{start_project(lea)}/tasks"
    task = json.object().put("duration_days", 1)
    expect lea.post(path, task.put("name", "é".repeat(200)).finish()).status() == 201
    refused = lea.post(path, task.put("name", "é".repeat(201)).finish())
    expect refused.status() == 400 and refused.text_at("field") == "name"
  })
}

test "a task that changes hands keeps the work that was left" {
  with_server(() => {
    (lea, (mo, mo_id), (_, max_id)) =
      (add_lead(), add_account("mo", "member"), add_account("max", "member"))
    id = enter_task(lea, start_project(lea), 6, mo_id)
    _ = report(mo, id, `{"started_on":"2027-03-01"}`)

    // Mo works on Monday, and is then off sick for the rest of the week.
    skip_days(7)
    sick = `{"weekdays":["mon","tue","wed","thu","fri"],`
      + `"days_off":["2027-03-02","2027-03-03","2027-03-04","2027-03-05"]}`
    _ = mo.put("/accounts/{mo_id}/calendar", sick)
    expect dates_of(lea, id) == "2027-03-01 to 2027-03-12, slack 0"

    for assignee in ["{max_id}", "null", "{mo_id}"] {
      expect lea.patch("/tasks/{id}", "\{\"assignee_id\":{assignee}}").status() == 200
      expect dates_of(lea, id) == "2027-03-01 to 2027-03-12, slack 0"
    }
  })
}

test "once a task has changed hands, only its new assignee's days to come can move it" {
  (days_off, finish) = each(
    (List<(Str, Str)>(), "2027-01-15"),
    ([("mo", "2027-01-05")], "2027-01-15"),
    ([("mo", "2027-01-05"), ("max", "2027-01-05")], "2027-01-15"),
    ([("mo", "2027-01-05"), ("max", "2027-01-08")], "2027-01-18"),
  )

  with_server(() => {
    var site = Site.new("2027-01-04", today: "2027-01-07")
    for member in ["mo", "max"] { site.add_person(member) }
    site.add("Dig", 10, assignee: "mo")
    _ = site.report("Dig", `{"started_on":"2027-01-04"}`)
    site.assign("Dig", "max")
    for (member, day) in days_off {
      expect site.set_calendar(member, scenes.leave(day, day)).status() == 200
    }

    expect site.get("Dig").text_at("earliest_finish") == finish
  })
}

test "a retry doesn't add a task twice, even if a reply is lost" {
  with_server(() => {
    lea = add_lead()
    path = "/projects/{start_project(lea)}"
    retrying = lea.with_header("idempotency-key", "k")
    body = `{"name":"Dig","duration_days":1}`
    _ = simulate(only: [:lost_reply], () => retrying.post("{path}/tasks", body))
    expect retrying.post("{path}/tasks", body).status() == 201
    expect lea.get("{path}/schedule").int_at("tasks.size") == 1
  })
}

test "a task may be added with a due date" {
  with_server(() => {
    lea = add_lead()
    path = "/projects/{start_project(lea)}"
    body = `{"name":"Dig","duration_days":1,"due_on":"2027-03-07"}`
    expect lea.post("{path}/tasks", body.replace("2027", "3000")).status() == 400
    expect lea.post("{path}/tasks", body).status() == 201
    expect lea.get("{path}/schedule").text_at("tasks.0.due_on") == "2027-03-07"
  })
}

test "only its lead or an admin sets or clears a due date, even on finished work" {
  with_server(() => {
    (lea, (mo, mo_id)) = (add_lead(), add_account("mo", "member"))
    id = enter_task(lea, start_project(lea), 2, mo_id)
    if each(false, true) {
      expect report(mo, id, `{"started_on":"2027-03-01","finished_on":"2027-03-01"}`).status()
        == 200
    }

    others = [mo, add_account("sam", "sponsor").0, add_lead("max")]
    for path in ["/tasks/1", "/projects/1"] {
      expect lea.patch(path, `{"due_on":"1900-01-01"}`).status() == 200
      for other in others {
        expect other.patch(path, `{"due_on":"2040-01-29"}`).status() == 403
      }

      for date in ["1899-12-31", "3000-01-01", "2040-02-30"] {
        refused = lea.patch(path, "\{\"due_on\":\"{date}\"}")
        expect refused.status() == 400 and refused.text_at("field") == "due_on"
      }

      expect lea.patch(path, `{"name":"Renamed"}`).status() == 200
      expect mo.get(path).text_at("due_on") == "1900-01-01"
      expect scenes.admin().patch(path, `{"due_on":"2999-12-31"}`).status() == 200
      expect mo.get(path).text_at("due_on") == "2999-12-31"
      expect lea.patch(path, `{"due_on":null}`).status() == 200
      expect mo.get(path).json_at("due_on") == "null"
    }
  })
}
