import server/scenarios
import ./scenes {
  add_account, add_lead, dates_of, enter_chain, enter_task, link, moves_in, report, set_today,
  start_project, with_server,
}

with scenarios

test "a change to a task replies with the milestones that it moved, in any project" {
  with_server(() => {
    (lea, max) = (add_lead(), add_lead("max"))
    _ = enter_chain(lea, start_project(lea), [1, 2, 0])
    _ = enter_chain(max, start_project(max), [7, 0])
    expect moves_in(link(max, 2, 5)) == []
    expect moves_in(lea.patch("/tasks/2", `{"name":"Pour"}`)) == []
    expect moves_in(lea.patch("/tasks/2", `{"duration_days":3}`))
      == ["2027-03-03 to 2027-03-04 by [2,3]"]
    expect moves_in(report(lea, 1, `{"started_on":"2027-03-01","days_left":6}`))
      == ["2027-03-04 to 2027-03-11 by [1,2,3]", "2027-03-09 to 2027-03-11 by [1,2,5]"]
    expect moves_in(report(lea, 1, `{"finished_on":"2027-03-01"}`))
      == ["2027-03-11 to 2027-03-04 by [1,2,3]", "2027-03-11 to 2027-03-09 by [1,2,5]"]
  })
}

test "a repeat under the same idempotency key gets the same moves" {
  with_server(() => {
    lea = add_lead()
    _ = enter_chain(lea, start_project(lea), [1, 0])
    once = lea.with_header("idempotency-key", "first-report")
    for _ in 0..2 {
      expect moves_in(report(once, 1, `{"started_on":"2027-03-01","days_left":2}`))
        == ["2027-03-01 to 2027-03-02 by [1,2]"]
    }
  })
}

test "adding or removing a link or a task moves a milestone" {
  with_server(() => {
    lea = add_lead()
    _ = enter_chain(lea, start_project(lea), [1, 0])
    other = enter_task(lea, start_project(lea), 4)
    added = link(lea, other, 1)
    expect moves_in(added) == ["2027-03-01 to 2027-03-05 by [3,1,2]"]
    expect moves_in(lea.delete("/links/{added.int_at("id")}"))
      == ["2027-03-05 to 2027-03-01 by [3,1,2]"]
    _ = lea.patch("/tasks/1", `{"duration_days":3}`)
    expect moves_in(lea.delete("/tasks/1")) == ["2027-03-03 to 2027-03-01 by [1,2]"]
  })
}

test "a project's start or calendar moves a milestone" {
  with_server(() => {
    lea = add_lead()
    _ = enter_chain(lea, start_project(lea), [2, 0])
    expect moves_in(lea.patch("/projects/1", `{"starts_on":"2027-03-03"}`))
      == ["2027-03-02 to 2027-03-04 by [1,2]"]
    expect moves_in(lea.put("/projects/1/calendar", `{"weekdays":["fri"],"days_off":[]}`))
      == ["2027-03-04 to 2027-03-12 by [1,2]"]
  })
}

test "a day off moves milestones in each of a person's projects, once" {
  with_server(() => {
    (lea, (mo, mo_id)) = (add_lead(), add_account("mo", "member"))
    for _ in 0..3 {
      project = start_project(lea)
      _ = link(lea, enter_task(lea, project, 2, mo_id), enter_task(lea, project, 0))
    }

    _ = link(lea, 1, 3, "start_to_start")
    away = `{"weekdays":["mon","tue","wed"],"days_off":["2027-03-02"]}`
    expect moves_in(mo.put("/accounts/{mo_id}/calendar", away)) == [
      "2027-03-02 to 2027-03-03 by [1,2]",
      "2027-03-02 to 2027-03-03 by [3,4]",
      "2027-03-02 to 2027-03-03 by [5,6]",
    ]
  })
}

test "a day off moves the milestone after work that's already underway" {
  with_server(() => {
    (lea, (mo, mo_id)) = (add_lead(), add_account("mo", "member"))
    project = start_project(lea)
    _ = link(lea, enter_task(lea, project, 2, mo_id), enter_task(lea, project, 0))
    _ = report(mo, 1, `{"started_on":"2027-03-01"}`)
    away = `{"weekdays":["mon","tue","wed"],"days_off":["2027-03-02"]}`
    expect moves_in(mo.put("/accounts/{mo_id}/calendar", away))
      == ["2027-03-02 to 2027-03-03 by [1,2]"]
  })
}

test "a change that would end a project after 2999 is refused, and saves nothing" {
  with_server(() => {
    (lea, id) = add_account("lea", "lead")
    project = start_project(lea, starts_on: "2999-12-30")
    (first, second) = (enter_task(lea, project, 2, id), enter_task(lea, project, 1))
    for refused in [
      lea.patch("/tasks/{first}", `{"duration_days":3}`),
      link(lea, first, second),
      lea.put("/accounts/{id}/calendar", `{"weekdays":["mon"],"days_off":[]}`),
    ] {
      expect refused.status() == 409 and refused.text_at("code") == "too_late"
    }

    expect dates_of(lea, first) == "2999-12-30 to 2999-12-31, slack 0"
  })
}

test "a report may push another lead's project past 2999, and they can still shorten it" {
  with_server(() => {
    (lea, max) = (add_lead(), add_lead("max"))
    project = start_project(lea, starts_on: "2027-01-06")
    set_today("2027-01-06")
    mine = enter_task(lea, project, 5)
    durations = List.filled(25, 10_000) + [3835]
    theirs = enter_chain(max, start_project(max, starts_on: "2027-01-06"), durations)
    _ = link(max, mine, theirs[0])
    expect max.get("/projects/2/schedule").text_at("finish") == "2999-12-31"

    expect report(lea, mine, `{"started_on":"2027-01-06","days_left":9}`).status() == 200
    expect dates_of(lea, mine) == "2027-01-06 to 2027-01-18, slack 0"
    expect max.get("/projects/2/schedule").text_at("finish") == "3000-01-06"

    longer = max.patch("/tasks/{theirs[25]}", `{"duration_days":3836}`)
    expect longer.status() == 409 and longer.text_at("code") == "too_late"
    expect max.patch("/tasks/{theirs[25]}", `{"duration_days":3834}`).status() == 200
    expect max.get("/projects/2/schedule").text_at("finish") == "3000-01-03"
  })
}

test "reports can carry a project past 9999, and it can still be read and shortened" {
  with_server(() => {
    lea = add_lead()
    project = start_project(lea)
    _ = lea.put("/projects/1/calendar", `{"weekdays":["mon"],"days_off":[]}`)
    var first = enter_task(lea, project, 0)
    _ = lea.put("/projects/1/baseline", "")

    // Each report adds 191 years, which leaves room for the next two tasks.
    for _ in 0..42 {
      added = enter_chain(lea, project, [1, 9_999])
      expect link(lea, added[1], first).status() == 201
      expect report(lea, added[0], `{"started_on":"2027-03-01","days_left":10000}`).status() == 200
      first = added[1]
    }

    expect lea.get("/projects/1/schedule").text_at("finish") == "10267-06-10"
    expect lea.get("/tasks/1").text_at("latest_finish") == "10267-06-10"
    expect lea.get("/projects/1/moves").text_at("moved_milestones.0.now") == "10267-06-10"
    expect lea.get("/tasks/1/chain").text_at("chain.43.now.finish") == "10267-06-10"
    expect lea.put("/projects/1/baseline", "").status() == 204
    expect lea.patch("/tasks/3", `{"duration_days":10000}`).text_at("code") == "too_late"
    expect moves_in(lea.patch("/tasks/3", `{"duration_days":9998}`))
      == ["10267-06-10 to 10267-06-03 by [3,1]"]

    // Working back through those 42 * 9,999 - 1 Mondays ends long before the year 0.
    expect lea.patch("/tasks/1", `{"due_on":"1900-01-01"}`).status() == 200
    expect lea.get("/tasks/{first - 1}").text_at("needed_by") == "-6149-05-19"
  })
}
