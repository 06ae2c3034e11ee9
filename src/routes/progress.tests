import sql
import tasks
import server/scenarios
import ../scenes {
  add_account, add_lead, dates_of, enter_chain, enter_task, report, skip_days, start_project,
  with_server,
}

with scenarios

test "reports move the tasks that follow, on the reporter's own calendar" {
  with_server(() => {
    (lea, (mo, mo_id)) = (add_lead(), add_account("mo", "member"))
    project = start_project(lea)
    (dig, pour) = (enter_task(lea, project, 2, mo_id), enter_task(lea, project, 1))
    _ = scenes.link(lea, dig, pour)
    _ = mo.put("/accounts/{mo_id}/calendar", `{"weekdays":["mon","wed","sat"],"days_off":[]}`)
    expect report(mo, dig, `{"started_on":"2027-03-01"}`).status() == 200

    skip_days(2)
    expect dates_of(lea, dig) == "2027-03-01 to 2027-03-03, slack 0"
    expect report(mo, dig, `{"days_left":2}`).status() == 200
    expect dates_of(lea, dig) == "2027-03-01 to 2027-03-06, slack 0"
    expect dates_of(lea, pour) == "2027-03-08 to 2027-03-08, slack 0"

    // Nobody has said that it's done, so it finishes on Mo's next working day at the soonest.
    skip_days(6)
    expect dates_of(lea, dig) == "2027-03-01 to 2027-03-10, slack 0"
    expect report(mo, dig, `{"finished_on":"2027-03-07"}`).status() == 200
    expect dates_of(lea, dig) == "2027-03-01 to 2027-03-07, slack null"
    expect dates_of(lea, pour) == "2027-03-09 to 2027-03-09, slack 0"
  })
}

test "only the assignee, the lead or an admin reports" {
  with_server(() => {
    (lea, (mo, mo_id)) = (add_lead(), add_account("mo", "member"))
    id = enter_task(lea, start_project(lea), 2, mo_id)
    started = `{"started_on":"2027-03-01"}`
    for role in ["lead", "member", "sponsor"] {
      expect report(add_account(role, role).0, id, started).status() == 403
    }

    for allowed in [mo, lea, scenes.admin()] { expect report(allowed, id, started).status() == 200 }
    expect report(mo, 99, started).status() == 404
    expect mo.patch("/tasks/{id}", `{"name":"Mine"}`).status() == 403
  })
}

test "an empty report is told what its own kind of task needs" {
  with_server(() => {
    lea = add_lead()
    project = start_project(lea)
    (milestone, work) = (enter_task(lea, project, 0), enter_task(lea, project, 3))
    for (id, code) in [(milestone, "milestone_only_finishes"), (work, "not_started")] {
      refused = report(lea, id, `{}`)
      expect refused.status() == 409 and refused.text_at("code") == code
    }

    _ = report(lea, milestone, `{"finished_on":"2027-03-01"}`)
    expect report(lea, milestone, `{}`).status() == 200
  })
}

test "no change moves an actual date" {
  with_server(() => {
    lea = add_lead()
    project = start_project(lea)
    [first, second] = enter_chain(lea, project, [9, 2]) else panic("there are two")
    _ = report(lea, second, `{"started_on":"2027-02-27","finished_on":"2027-02-28"}`)

    expect report(lea, second, `{"started_on":"2027-02-26"}`).text_at("code")
      == "actual_date_recorded"
    expect report(lea, second, `{"finished_on":null}`).status() == 400
    expect lea.patch("/tasks/{second}", `{"duration_days":5}`).text_at("code") == "started"
    expect lea.delete("/tasks/{second}").text_at("code") == "started"

    _ = lea.patch("/tasks/{first}", `{"duration_days":20}`)
    _ = lea.patch("/tasks/{second}", `{"not_before":"2027-06-01"}`)
    _ = lea.patch("/projects/{project}", `{"starts_on":"2027-05-01"}`)
    _ = lea.put("/projects/{project}/calendar", `{"weekdays":["tue"],"days_off":[]}`)
    expect dates_of(lea, second) == "2027-02-27 to 2027-02-28, slack null"
    expect lea.get("/tasks/{second}").text_at("finished_on") == "2027-02-28"
  })
}

test "of two starts that are reported at once, one is kept and the other refused" {
  with_server(() => {
    lea = add_lead()
    id = enter_task(lea, start_project(lea), 2)
    dates = ["2027-02-25", "2027-02-26"]
    statuses = tasks.map_index(2, i => {
      report(lea, id, json.object().put("started_on", dates[i]).finish()).status()
    })

    expect statuses.sorted() == [200, 409]
    expect lea.get("/tasks/{id}").text_at("started_on") == dates[Int(statuses[0] == 409)]
  })
}

// Returns what the log would say of a write that the database refuses.
fn refusal_of(statement: sql.Statement) -> Text {
  scenes.run_sql(statement) catch e { return e.operator_message() }
  "not refused"
}

test "the database itself refuses to move or delete an actual date" {
  with_server(() => {
    lea = add_lead()
    id = enter_task(lea, start_project(lea), 2)
    _ = report(lea, id, `{"started_on":"2027-02-25","finished_on":"2027-02-26"}`)
    rule = "actual_dates_never_move"
    expect refusal_of("update task set started_on = '2027-02-24'").contains(rule)
    expect refusal_of("update task set finished_on = '2027-02-27'").contains(rule)
    expect refusal_of("update task set started_on = null, finished_on = null").contains(rule)
    expect refusal_of("delete from task").contains("started_tasks_stay")
    expect refusal_of("update task set name = 'Renamed'") == "not refused"
    expect dates_of(lea, id) == "2027-02-25 to 2027-02-26, slack null"
  })
}
